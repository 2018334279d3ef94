// README.md's stations on a narrow line.
import ./rig { FakeSite, Rig, Setup, Wire }

fn on_line(speed: Int, buffer_size: Int, command_size: Size) -> Rig {
  wire = Wire { speed, buffer_size }
  cabinet_site = FakeSite { now: 5000, order: "x".repeat(command_size) }
  Rig.new(Setup { cabinet_site, to_box: wire, to_cabinet: wire })
}

// Loses what reaches the box from cycle 1,000 to `last_lost`.
fn expect_to_come_back(edit rig: Rig, last_lost: Int) {
  _ = rig.run_to(999)
  rig.world.to_box.is_down = true
  _ = rig.run_to(last_lost)
  rig.world.to_box.is_down = false
  _ = rig.run(20)
  expect rig.run_to(5000).size == 0
}

test "case 4: a line of 30 bytes a cycle comes back after an outage" {
  var rig = on_line(speed: 30, buffer_size: 256, command_size: 2)
  expect_to_come_back(edit rig, last_lost: each(1009, 1199))
}

test "case 5: one of 24 bytes a cycle comes up" {
  var rig = on_line(speed: 24, buffer_size: 256, command_size: 2)
  _ = rig.run(20)
  expect rig.run_to(5000).size == 0
}

test "case 5: one of 96 bytes a cycle comes back, with commands of 64 bytes" {
  var rig = on_line(speed: 96, buffer_size: 1024, command_size: 64)
  expect_to_come_back(edit rig, last_lost: 1049)
}
