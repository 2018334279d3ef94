// README.md's switch to a standby line and back.
import unsent { Timing }
import ./rig { Rig, Setup, main_line }

const standby = Timing { max_age: 8, max_lead: 1, max_silence: 6 }

fn on_main_line() -> Rig {
  var rig = Rig.new(Setup { is_shared: true })
  _ = rig.run(110)
  rig
}

// Whatever was on the other line is lost.
fn cut_over(edit rig: Rig, trip: Int) {
  rig.set_trip(trip)
  rig.lose_frames()
}

test "a standby line of three cycles each way loses the link, if the timing stays" {
  var rig = on_main_line()
  cut_over(edit rig, 3)
  _ = rig.run(100)
  expect rig.run(100).size == 100
}

test "README's switch to the standby line and back keeps the link live throughout" {
  var rig = on_main_line()
  expect rig.run(each(0..25)) == []
  cut_over(edit rig, 3)
  rig.to_standby(standby)
  expect rig.run(300) == []

  cut_over(edit rig, 1)
  rig.to_main_line()
  while rig.timing() != main_line { expect rig.run(1) == [] }
  expect rig.run(300) == []
}

test "back on the main line, messages look as old as before until the next exchange" {
  var rig = on_main_line()
  cut_over(edit rig, 5)
  rig.to_standby(Timing { ..standby, max_age: 12 })
  expect rig.run(300) == []

  now = rig.world.box_site.now
  frame = rig.cabinet.sender.seal("go", now + 5000)
  :stepped(box, _) = edit rig.box else panic("the box is stepped")
  box.receiver.change_timing(main_line, now)
  expect box.receiver.receive(frame, now + 1) fails :stale(_)
}
