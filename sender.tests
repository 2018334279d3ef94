import codec
import ./tests/fixtures { east, last_cycle, message, new_sender, new_stepped, west }
import ./tests/plain { plain_frame, plain_reply, plain_request }

test "a frame is the payload and the two CRCs" (route: Route, payload: List<u8>, cycle: u32) {
  var sender = Sender.new(Plan.new([route]), route)
  expect sender.seal(payload, cycle) == plain_frame(payload, cycle, route.sender, route.receiver)
}

// This was worked out in Python. If it changes, stations that are already in service will reject
// every frame from an updated one.
test "the wire format is pinned by REFERENCE.md's example" {
  var sender = new_sender()
  expect codec.hex(sender.seal("go", 1)) == "676f2894c06dc4ea300d"
}

test "a cycle is only sealed once, and the count doesn't wrap around" {
  var sender = new_sender()
  expect sender.seal("proceed", 0) succeeds
  expect sender.seal("stop", 0) fails CycleUsed { cycle: 0, last_cycle: 0 }
  expect sender.seal("stop", 0xffff_ffff) succeeds
  expect sender.seal("stop", 0) fails CycleUsed { cycle: 0, last_cycle: 0xffff_ffff }
}

test "a route that the plan hasn't checked can't send" {
  expect Sender.new(Plan.new([west]), east) fails NotInPlan { .. }
}

test "a refusal's text names the route or the cycles at fault" {
  plan = Plan.new([west])
  expect Sender.new(plan, east) fails missing and "{missing}" == "route 12 to 1 isn't in the plan"

  var sender = Sender.new(plan, west)
  expect sender.seal("proceed", 9) succeeds
  expect sender.seal("stop", 7) fails used
    and "{used}" == "can't seal cycle 7, since cycle 9 has been sealed"
}

fn request(count: u32) -> List<u8> { plain_request((11, 1), 7, 3, 10, count) }

fn reply(count: u32) -> List<u8> { plain_reply((11, 1), 7, 3, 10, count) }

test "a request moves the link count up, and never down" {
  var sender = new_sender()
  expect sender.reply(request(10), 50)[..] == reply(50)
  expect sender.link_count(50) == 50
  expect sender.reply(request(5031), 51)[..] == reply(5031)
  expect sender.reply(request(10), 52)[..] == reply(5032)
  expect sender.link_count(53) == 5033
  expect sender.seal("go", 53) == message(5033)
}

test "a cycle of the sender's own count is sealed once, even if the link count moves in it" {
  var sender = new_sender()
  expect sender.seal("go", 3) succeeds
  expect sender.reply(request(5031), 3) succeeds
  expect sender.seal("go", 3) fails CycleUsed { cycle: 3, last_cycle: 3 }
}

test "a sender doesn't reply below a count at which it has sealed or replied" {
  var sender = new_sender()
  if each(true, false) { _ = sender.seal("go", 20) } else { _ = sender.reply(request(0), 20) }
  expect sender.reply(request(5000), 19) fails :clock_went_back
  expect sender.link_count(20) == 20
  expect sender.reply(request(0), 20)[..] == reply(20)
}

test "sealing at a lower count doesn't let a sender reply there" {
  var sender = new_sender()
  expect sender.reply(request(0), 20) succeeds
  expect sender.seal("go", 18) == message(18)
  expect sender.reply(request(0), 19) fails :clock_went_back
}

test "past the last cycle of the link count, a sender neither seals nor replies" {
  var sender = new_sender()
  expect sender.reply(request(last_cycle - 1), 5)[..] == reply(last_cycle - 1)
  expect sender.seal("go", 7) fails Refusal.out_of_cycles
  expect sender.trailer("go", last_cycle) fails Refusal.out_of_cycles
  expect sender.reply(request(0), 7) fails :out_of_cycles
  expect sender.link_count(7) == 1 << 32
  expect sender.seal("go", 6) == message(last_cycle)
  expect sender.reply(request(0), 6)[..] == reply(last_cycle)
}

test "a sender says what any other frame is, and is unchanged by it" {
  var sender = new_sender()
  others: List<(List<u8>, Refusal)> = [
    (copy request(5000)[..7], :too_short),
    (copy request(5000)[..31], :damaged),
    (plain_request((13, 1), 7, 3, 10, 5000), :damaged),
    (plain_request((12, 1), 7, 3, 10, 5000), :stray_request(east)),
    (reply(5000), :stray_reply(west)),
    (plain_frame(request(5000), 5000, 11, 1), :stray_message(west)),
    (plain_frame("", 5000, 12, 1), :stray_message(east)),
  ]

  for (frame, expected) in others {
    expect sender.reply(frame, 20) fails refusal and refusal == expected
  }

  expect sender.reply(request(0), 1)[..] == reply(1)
}

test "a sender doesn't reply on a route whose requests could be another's messages" {
  rival = Route { sender: 11 ^ 0x4c49_4e4b, receiver: 1 }
  var sender = Sender.new(Plan.new([west, rival]), west)
  expect sender.reply(request(5000), 20) fails refusal and refusal == :stray_message(rival)
  expect sender.seal("go", 20) == message(20)
}

test "a sender seals nothing up to the saved cycle, and keeps its caller's count" {
  var sender = new_sender(:cycle(90))
  expect sender.seal("stop", 0) fails CycleUsed { cycle: 0, last_cycle: 90 }
  expect sender.trailer("stop", 90) fails CycleUsed { cycle: 90, last_cycle: 90 }
  expect sender.seal("stop", 91) == plain_frame("stop", 91, 11, 1)
}

test "a sender's first reply takes it past the saved cycle, even if the request is below that" {
  var sender = new_sender(:cycle(90))
  expect sender.seal("stop", 5) fails CycleUsed { .. }
  expect sender.reply(request(40), 5)[..] == reply(91)
  expect sender.seal("stop", 4) fails CycleUsed { cycle: 4, last_cycle: 4 }
  expect sender.seal("stop", 5) == plain_frame("stop", 91, 11, 1)
  expect sender.reply(request(200), 6)[..] == reply(200)
}

test "with the last cycle saved, a sender neither seals nor replies" {
  var sender = new_sender(:cycle(last_cycle))
  expect sender.seal("stop", each(0, last_cycle)) fails CycleUsed { .. }
  expect sender.reply(request(0), 0) fails :out_of_cycles
}

test "with one cycle left after the saved one, a sender replies and seals in just that cycle" {
  var sender = new_sender(:cycle(last_cycle - 1)), receiver = new_stepped()
  expect sender.seal("go", 5) fails CycleUsed { cycle: 5, last_cycle: 4_294_967_294 }
  expect sender.reply(receiver.ask(0), 5)[..] == plain_reply((11, 1), 7, 0, 0, last_cycle)
  expect sender.seal("go", 5) == message(last_cycle)
  expect sender.seal("go", 6) fails Refusal.out_of_cycles
}
