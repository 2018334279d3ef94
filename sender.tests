import codec
import ./plain { plain_frame }

const west = Route { sender: 11, receiver: 1 }

test "a frame is the payload and the two CRCs" (route: Route, payload: List<u8>, cycle: u32) {
  var sender = Sender.new(Plan.new([route]), route)
  expect sender.seal(payload, cycle) == plain_frame(payload, cycle, route.sender, route.receiver)
}

// This was worked out in Python. If it changes, stations that are already in service will reject
// every frame from an updated one.
test "the wire format is pinned by README.md's example" {
  var sender = Sender.new(Plan.new([west]), west)
  expect codec.hex(sender.seal("go", 1)) == "676f2894c06dc4ea300d"
}

test "a cycle is only sealed once, and the count doesn't wrap around" {
  var sender = Sender.new(Plan.new([west]), west)
  expect sender.seal("proceed", 0) succeeds
  expect sender.seal("stop", 0) fails CycleUsed { cycle: 0, last_cycle: 0 }
  expect sender.seal("stop", 0xffff_ffff) succeeds
  expect sender.seal("stop", 0) fails CycleUsed { cycle: 0, last_cycle: 0xffff_ffff }
}

test "a route that the plan hasn't checked can't send" {
  expect Sender.new(Plan.new([west]), Route { sender: 12, receiver: 1 }) fails NotInPlan { .. }
}

test "a refusal's text names the route or the cycles at fault" {
  plan = Plan.new([west])
  expect Sender.new(plan, Route { sender: 12, receiver: 1 }) fails missing
    and "{missing}" == "route 12 to 1 isn't in the plan"

  var sender = Sender.new(plan, west)
  expect sender.seal("proceed", 9) succeeds
  expect sender.seal("stop", 7) fails used
    and "{used}" == "can't seal cycle 7, since cycle 9 has been sealed"
}
