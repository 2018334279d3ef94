// README.md's stations on a narrow line.
import ./rig { Rig }

fn on_line(speed: Int, buffer_size: Int, command_size: Size) -> Rig {
  var rig = Rig.new()
  rig.set_speed(speed)
  rig.to_box.buffer_size = buffer_size
  rig.to_cabinet.buffer_size = buffer_size
  rig.panel.order = "x".repeat(command_size)
  rig
}

// Loses what reaches the box from cycle 1,000 to `last_lost`.
fn expect_to_come_back(edit rig: Rig, last_lost: Int) {
  rig.run_to(999)
  rig.to_box.is_down = true
  rig.run_to(last_lost)
  rig.to_box.is_down = false
  rig.run(20)
  rig.expect_live_to(5000)
}

test "a line of 30 bytes a cycle comes back after an outage" {
  var rig = on_line(speed: 30, buffer_size: 256, command_size: 2)
  expect_to_come_back(edit rig, last_lost: each(1009, 1199))
}

test "a line of 24 bytes a cycle comes up" {
  var rig = on_line(speed: 24, buffer_size: 256, command_size: 2)
  rig.run(20)
  rig.expect_live_to(5000)
}

test "a line of 96 bytes a cycle comes back after an outage, with commands of 64 bytes" {
  var rig = on_line(speed: 96, buffer_size: 1024, command_size: 64)
  expect_to_come_back(edit rig, last_lost: 1049)
}

// What README.md asks of a line.
fn least_speed(command_size: Size) -> Int { command_size + 20 }

fn least_buffer(command_size: Size) -> Int { 2 * command_size + 48 }

type Direction = to_box | to_cabinet | both
type Few = Int where 0 <= it <= 30
data Outage { after: Few, length: u8, direction: Direction }

fn expect_live_after_20_cycles(edit rig: Rig) {
  rig.run(20)
  rig.expect_live_for(130)
}

fn suffer(edit rig: Rig, outage: Outage) {
  rig.run(outage.after)
  rig.to_box.is_down = outage.direction is not :to_cabinet
  rig.to_cabinet.is_down = outage.direction is not :to_box
  rig.run(outage.length)
  rig.to_box.is_down = false
  rig.to_cabinet.is_down = false
}

test "a line that's fast enough is live within 20 cycles of the start, and of any outage" (
  command_size: u8,
  spare_speed: Few,
  spare_buffer: u8,
  outages: [Outage; 3],
) {
  speed = least_speed(command_size) + each(0, spare_speed)
  var rig = on_line(speed, least_buffer(command_size) + spare_buffer, command_size)
  expect_live_after_20_cycles(edit rig)
  for outage in outages {
    suffer(edit rig, outage)
    expect_live_after_20_cycles(edit rig)
  }
}

test "the slowest line that's fast enough is live within 20 cycles, whenever an outage ends" {
  command_size = each(0, 2, 64)
  var rig = on_line(least_speed(command_size), least_buffer(command_size), command_size)
  suffer(edit rig, Outage { after: 30, length: u8(each(1..130)), direction: each(Direction.all) })
  expect_live_after_20_cycles(edit rig)
}

test "a line that stalls, and keeps its frames, comes back once its buffers have emptied" (
  command_size: u8,
  length: u8,
  direction: Direction,
) {
  speed = least_speed(command_size)
  var rig = on_line(speed, 1024, command_size)
  rig.run(30)
  if direction is not :to_cabinet { rig.to_box.speed = 0 }
  if direction is not :to_box { rig.to_cabinet.speed = 0 }
  rig.run(length)
  rig.set_speed(speed)

  // Each buffer takes its turn on the way to the box, which has over 5 bytes a cycle to spare.
  rig.run(2 * 1024 / 5)
  rig.expect_live_for(130)
}

test "the least speed is enough for commands of 64 KB too" {
  var rig = on_line(least_speed(65_536), least_buffer(65_536), 65_536)
  suffer(edit rig, Outage { after: 30, length: 110, direction: :both })
  expect_live_after_20_cycles(edit rig)
}
