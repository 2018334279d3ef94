// When README.md's stepped box sends its requests.
import ../tests/fixtures { timing }
import ./rig { Rig, Setup }

test "a box asks every 25 cycles while its requests are answered" {
  var rig = Rig.new()
  rig.run(100)
  expect rig.asked_at == [0, 25, 50, 75]
}

test "a box asks again five cycles after a request that's lost" {
  var rig = Rig.new()
  rig.run_to(25)
  rig.to_cabinet.lose_frames()
  rig.run_to(99)
  expect rig.asked_at == [0, 25, 30, 55, 80]
}

test "a box that hears nothing asks every fifth cycle" {
  var rig = Rig.new()
  rig.to_box.is_down = true
  rig.run(100)
  expect rig.asked_at == List.filled_by(20, n => u32(5 * n))
}

test "a box asks twice each time, if a round trip takes over five cycles" {
  var rig = Rig.new(Setup { timing: timing(8, 1, 6) })
  rig.set_trip(3)
  rig.run(100)
  expect rig.asked_at == [0, 5, 30, 35, 60, 65, 90, 95]
}

test "a box whose count goes back falls back at once, and obeys again after its next exchange" {
  var rig = Rig.new()
  rig.run_to(59)
  expect rig.signal.in_force == "go"

  rig.box_count = 58
  for _ in 58..=64 {
    rig.step()
    expect rig.signal.in_force is none
  }

  expect rig.asked_at == [0, 25, 50, 63]
  rig.step()
  expect rig.signal.in_force == "go"
}
