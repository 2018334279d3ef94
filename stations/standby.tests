// README.md's switch to a standby line and back.
import unsent { Timing }
import ../tests/fixtures { main_line }
import ./rig { FakeSite, Rig, Setup, Wire }

const standby = Timing { max_age: 8, max_lead: 1, max_silence: 6 }

fn on_main_line() -> Rig {
  var rig = Rig.new(Setup { is_shared: true })
  _ = rig.run(110)
  rig
}

// Whatever was on the other line is lost.
fn cut_over(edit rig: Rig, trip: Int) {
  rig.set_trip(trip)
  rig.lose_frames()
}

test "a standby line of three cycles each way loses the link, if the timing stays" {
  var rig = on_main_line()
  cut_over(edit rig, 3)
  _ = rig.run(100)
  expect rig.run(100).size == 100
}

test "README's switch to the standby line and back keeps the link live throughout" {
  var rig = on_main_line()
  expect rig.run(each(0..25)) == []
  cut_over(edit rig, 3)
  rig.to_standby(standby)
  expect rig.run(300) == []

  cut_over(edit rig, 1)
  rig.to_main_line()
  while rig.timing() != main_line { expect rig.run(1) == [] }
  expect rig.run(300) == []
}

test "back on the main line, messages look as old as before until the next exchange" {
  var rig = on_main_line()
  cut_over(edit rig, 5)
  rig.to_standby(Timing { ..standby, max_age: 12 })
  expect rig.run(300) == []

  now = rig.world.box_site.now
  frame = rig.cabinet.sender.seal("go", now + 5000)
  :stepped(box, _) = edit rig.box else panic("the box is stepped")
  box.receiver.change_timing(main_line, now)
  expect box.receiver.receive(frame, now + 1) fails :stale(_)
}

// Frames that are on the standby line still arrive.
fn switch_back(edit rig: Rig) {
  rig.set_trip(1)
  rig.to_main_line()
}

test "the switch back keeps the link live, from four or six cycles each way" {
  trip = each(4, 6)
  timing = Timing { max_age: u16(2 * trip + 2), max_lead: 1, max_silence: u32(2 * trip - 1) }
  to_box = Wire { trip, reverses: each(false, true) }
  var rig =
    Rig.new(Setup { timing, to_box, to_cabinet: Wire { trip, reverses: each(false, true) } })
  _ = rig.run_to(99)
  expect rig.run_to(each(200..=224) - 1) == []
  switch_back(edit rig)
  expect rig.run(50) == [] and rig.timing() == main_line
  expect rig.run(51) == []
}

test "the switch back works in the last 100 cycles of the box's count" {
  wire = Wire { trip: 3 }
  box_site = FakeSite { now: 4_294_967_000 }
  var rig = Rig.new(Setup { timing: standby, box_site, to_box: wire, to_cabinet: wire })
  _ = rig.run_to(19)
  expect rig.run_to(199) == []
  switch_back(edit rig)
  expect rig.run_to(250) == [] and rig.timing() == main_line
}

type Trip = Int where 1 <= it <= 40
type Spare = Int where 0 <= it <= 3

// The route may fall back again at any time, even before the timing has been tightened.
data Episode { cycles_on_standby: u8, cycles_on_main_line: u8 }

test "the link stays live through any switches, with any standby line that fits its timing" (
  trips: (Trip, Trip),
  spare_age: Spare,
  reverses: (Bool, Bool),
  episodes: [Episode; 2],
) {
  to_box = Wire { reverses: reverses.0 }
  var rig = Rig.new(Setup { to_box, to_cabinet: Wire { reverses: reverses.1 } })
  _ = rig.run(20)

  max_age = u16(trips.0 + trips.1 + spare_age)
  for episode in episodes {
    rig.world.to_box.trip = trips.0
    rig.world.to_cabinet.trip = trips.1
    rig.to_standby(Timing { max_age, max_lead: 1, max_silence: u32(trips.0) })
    expect rig.run(episode.cycles_on_standby) == []
    switch_back(edit rig)
    expect rig.run(episode.cycles_on_main_line) == []
  }

  expect rig.run(max_age + 30) == [] and rig.timing() == main_line
  expect rig.run(100) == []
}

test "the switch back keeps the link live if the main line is narrow, or standby frames are lost" {
  trip = each(3, 6, 30)
  timing = Timing { max_age: u16(2 * trip + 2), max_lead: 1, max_silence: u32(2 * trip - 1) }
  var rig = Rig.new(Setup { timing, to_box: Wire { trip }, to_cabinet: Wire { trip } })
  _ = rig.run(each(200..225))
  if each(true, false) { rig.lose_frames() }
  rig.world.to_box.speed = each(22, 1000)
  rig.world.to_cabinet.speed = rig.world.to_box.speed
  switch_back(edit rig)
  expect rig.run(200) == [] and rig.timing() == main_line
}
