// README.md's switch to a standby line and back.
import unsent { Timing }
import ../tests/fixtures { main_line }
import ./rig { Rig, Setup }

const standby = Timing { max_age: 8, max_lead: 1, max_silence: 6 }

fn on_main_line() -> Rig {
  var rig = Rig.new(Setup { is_shared: true })
  rig.run(110)
  rig
}

fn on_standby_line(trip: Int, timing: Timing, box_count: u32 = 0) -> Rig {
  var rig = Rig.new(Setup { timing, box_count })
  rig.set_trip(trip)
  rig
}

// Whatever was on the other line is lost.
fn cut_over(edit rig: Rig, trip: Int) {
  rig.set_trip(trip)
  rig.lose_frames()
}

test "a standby line of three cycles each way loses the link, if the timing stays" {
  var rig = on_main_line()
  cut_over(edit rig, 3)
  rig.run(100)
  first = copy rig.time
  rig.run(100)
  expect rig.restrictive_cycles(since: first).size == 100
}

test "README's switch to the standby line and back keeps the link live throughout" {
  var rig = on_main_line()
  rig.expect_live_for(each(0..25))
  cut_over(edit rig, 3)
  rig.to_standby(standby)
  rig.expect_live_for(300)

  cut_over(edit rig, 1)
  rig.to_main_line()
  while rig.timing() != main_line { rig.expect_live_for(1) }
  rig.expect_live_for(300)
}

test "back on the main line, messages look as old as before until the next exchange" {
  var rig = on_main_line()
  cut_over(edit rig, 5)
  rig.to_standby(Timing { ..standby, max_age: 12 })
  rig.expect_live_for(300)

  now = rig.box_count
  frame = rig.cabinet.sender.seal("go", now + 5000)
  :stepped(box, _) = edit rig.box else panic("the box is stepped")
  box.receiver.change_timing(main_line, now)
  expect box.receiver.receive(frame, now + 1) fails :stale(_)
}

// Frames that are on the standby line still arrive.
fn switch_back(edit rig: Rig) {
  rig.set_trip(1)
  rig.to_main_line()
}

test "the switch back keeps the link live, from four or six cycles each way" {
  trip = each(4, 6)
  timing = Timing { max_age: u16(2 * trip + 2), max_lead: 1, max_silence: u32(2 * trip - 1) }
  var rig = on_standby_line(trip, timing)
  rig.to_box.reverses = each(false, true)
  rig.to_cabinet.reverses = each(false, true)
  rig.run_to(99)
  rig.expect_live_to(each(200..=224) - 1)
  switch_back(edit rig)
  rig.expect_live_for(50)
  expect rig.timing() == main_line
  rig.expect_live_for(51)
}

test "the switch back waits for an exchange that begins after the standby max_age" {
  (back_at, tightens_in) = each((201, 212), (202, 237))
  var rig = on_standby_line(3, standby)
  rig.run(20)
  rig.expect_live_to(back_at - 1)
  switch_back(edit rig)
  rig.expect_live_to(tightens_in - 1)
  expect rig.timing() == standby
  rig.expect_live_for(1)
  expect rig.timing() == main_line
  rig.expect_live_for(100)
}

test "the switch back works in the last 100 cycles of the box's count" {
  var rig = on_standby_line(3, standby, box_count: 4_294_967_000)
  rig.run_to(19)
  rig.expect_live_to(199)
  switch_back(edit rig)
  rig.expect_live_to(250)
  expect rig.timing() == main_line
}

type Trip = Int where 1 <= it <= 40
type Spare = Int where 0 <= it <= 3

// The route may fall back again at any time, even before the timing has been tightened.
data Episode { cycles_on_standby: u8, cycles_on_main_line: u8 }

test "the link stays live through any switches, with any standby line that fits its timing" (
  trips: (Trip, Trip),
  spare_age: Spare,
  reverses: (Bool, Bool),
  episodes: [Episode; 2],
) {
  var rig = Rig.new()
  rig.to_box.reverses = reverses.0
  rig.to_cabinet.reverses = reverses.1
  rig.run(20)

  max_age = u16(trips.0 + trips.1 + spare_age)
  for episode in episodes {
    rig.to_box.trip = trips.0
    rig.to_cabinet.trip = trips.1
    rig.to_standby(Timing { max_age, max_lead: 1, max_silence: u32(trips.0) })
    rig.expect_live_for(episode.cycles_on_standby)
    switch_back(edit rig)
    rig.expect_live_for(episode.cycles_on_main_line)
  }

  rig.expect_live_for(max_age + 30)
  expect rig.timing() == main_line
  rig.expect_live_for(100)
}

test "the switch back keeps the link live if the main line is narrow, or standby frames are lost" {
  trip = each(3, 6, 30)
  timing = Timing { max_age: u16(2 * trip + 2), max_lead: 1, max_silence: u32(2 * trip - 1) }
  var rig = on_standby_line(trip, timing)
  rig.run(each(200..225))
  if each(true, false) { rig.lose_frames() }
  rig.set_speed(each(22, 1000))
  switch_back(edit rig)
  rig.expect_live_for(200)
  expect rig.timing() == main_line
}
