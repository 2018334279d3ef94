// A stepped receiver and its sender, a call at a time. Times are by the count of the end that acts.
import unsent { NoExchange, NotInPlan, Plan, Receiver, Route, Sender, SteppedReceiver }
import ./fixtures {
  back_to_west, east, last_cycle, main_line, message, network, new_sender, new_stepped, west,
}

// The link count that a request or a reply carries.
fn count_in(frame: [u8]) -> u32 { frame.load_le32(20) }

type Link { sender: Sender, receiver: SteppedReceiver, first_reply: [u8; 32] }

// The sender's count is 5,000 ahead. It replies to the request of 10, and "go" is delivered at 13.
fn after_first_exchange() -> Link {
  var sender = new_sender(), receiver = new_stepped()
  expect receiver.receive(sender.seal("go", 5001), 2) fails :out_of_step(5001)
  first_reply = sender.reply(receiver.ask(10), 5011)
  expect count_in(first_reply) == 5011
  expect receiver.receive(first_reply, 12) is none
  expect receiver.link_count(12) == 5013
  expect receiver.state(12) is :restrictive and receiver.deadline() == 0
  expect receiver.receive(sender.seal("go", 5011), 12) fails :before_start(5011)
  frame = sender.seal("go", 5012)
  expect receiver.receive(frame, 13) is some(got) and got.cycle == 5012 and got.payload == "go"
  expect receiver.deadline() == 17
  Link { sender, receiver, first_reply }
}

// The sender starts again with nothing saved. The request of 30 brings it back, with no reply.
fn Link.reboot_sender(edit self) {
  @sender = new_sender()
  expect @receiver.receive(@sender.seal("go", 1), 30) fails :stale(1)
  request = @receiver.ask(30)
  expect count_in(request) == 5031 and count_in(@sender.reply(request, 3)) == 5031
  expect @receiver.receive(@sender.seal("go", 4), 33)?.cycle == 5032
}

test "one exchange brings a receiver up to its sender's count" { _ = after_first_exchange() }

test "a request brings a rebooted sender back, even if the reply is lost" {
  var link = after_first_exchange()
  link.reboot_sender()
}

test "a restarted receiver brings its sender up to the saved cycle" {
  var link = after_first_exchange()
  link.reboot_sender()
  var receiver = new_stepped(saved: :cycle(6000), start_number: 8)
  request = receiver.ask(10)
  expect count_in(request) == 6010
  expect receiver.receive(link.first_reply, 11) fails :unasked
  reply = link.sender.reply(request, 21)
  expect count_in(reply) == 6010
  expect receiver.receive(reply, 12) is none and receiver.link_count(12) == 6012
  expect receiver.receive(link.sender.seal("go", 22), 13)?.cycle == 6011
  expect receiver.receive(message(5032), 13) fails :stale(5032)
}

test "a reply to any request is accepted, unless it's late" {
  var sender = new_sender(), receiver = new_stepped()
  first = sender.reply(receiver.ask(10), 5011)
  second = sender.reply(receiver.ask(11), 5012)
  _ = sender.reply(receiver.ask(12), 5013)
  expect receiver.receive(first, 15) fails :late
  expect receiver.last_in_step is none and receiver.link_count(15) == 15
  expect receiver.receive(sender.seal("go", 5014), 15) fails :out_of_step(5014)
  for _ in 0..2 {
    expect receiver.receive(second, 15) is none
    expect receiver.link_count(15) == 5016 and receiver.last_in_step == 111
    expect receiver.deadline() == 0
  }
}

test "the step runs out, and neither that nor a reply moves the deadline" {
  var link = after_first_exchange()
  expect link.receiver.receive(link.sender.seal("go", 5109), 110)?.cycle == 5109
  expect link.receiver.deadline() == 114
  expect link.receiver.receive(link.sender.seal("go", 5110), 111) fails :out_of_step(5110)
  expect link.receiver.deadline() == 114
  reply = link.sender.reply(link.receiver.ask(111), 5112)
  expect link.receiver.deadline() == 114
  expect link.receiver.receive(reply, 113) is none and link.receiver.last_in_step == 211
  expect link.receiver.deadline() == 114
  expect link.receiver.state(113) is :live and link.receiver.state(114) is :restrictive
}

test "a count that goes back ends a receiver's step, and its requests" {
  var link = after_first_exchange()
  reply = link.sender.reply(link.receiver.ask(20), 5021)
  expect link.receiver.ask(19) fails :clock_went_back
  expect link.receiver.receive(reply, 22) fails :unasked
  expect link.receiver.receive(link.sender.seal("go", 5021), 22) fails :out_of_step(5021)
  request = link.receiver.ask(22)
  expect link.sender.reply(request, 5020) fails :clock_went_back
  expect link.receiver.receive(link.sender.reply(request, 5023), 24) is none
  expect link.receiver.receive(link.sender.seal("go", 5024), 25)?.cycle == 5024
}

test "a receiver can't ask past the last cycle" {
  var receiver = new_stepped(saved: :cycle(last_cycle))
  expect count_in(receiver.ask(0)) == last_cycle
  expect receiver.ask(1) fails :out_of_cycles
}

test "each end says what a frame is, if it's for another" {
  var link = after_first_exchange()
  var ordinary = Receiver.new(network(), back_to_west, main_line, 0, :nothing)
  var east_sender = new_sender(route: east), back_sender = new_sender(route: back_to_west)
  request = link.receiver.ask(14)
  expect ordinary.receive(request, 14) fails :stray_request(route) and route == west
  expect east_sender.reply(request, 14) fails :stray_request(route) and route == west
  expect link.receiver.receive(request, 14) fails :stray_request(route) and route == west

  var east_receiver = SteppedReceiver.new(network(), east, main_line, 0, :nothing, 100, 7)
  east_reply = east_sender.reply(east_receiver.ask(14), 9000)
  expect link.receiver.receive(east_reply, 14) fails :stray_reply(route) and route == east
  expect link.sender.reply(back_sender.seal("go", 9000), 5015) fails :stray_message(route)
    and route == back_to_west

  expect ordinary.link_count(0) == 0 and east_sender.link_count(0) == 0
  expect link.sender.link_count(0) == 0 and link.receiver.link_count(0) == 5001
}

test "a flipped bit is damage, and a reply can be a payload" {
  var link = after_first_exchange()
  request = link.receiver.ask(14)
  reply = link.sender.reply(request, 5015)
  intact = each(reply, request)
  for bit in 0..256 {
    var flipped = copy intact
    flipped[bit / 8] ^= u8(1) << (bit % 8)
    expect link.receiver.receive(flipped, 16) fails :damaged
    expect link.sender.reply(flipped, 5015) fails :damaged
  }

  frame = link.sender.seal(reply, 5015)
  expect link.receiver.receive(frame, 16)?.payload == reply[..]
  expect link.receiver.last_in_step == 110
}

test "a route whose exchange could be confused can only have an ordinary receiver" {
  rival = Route { sender: 11 ^ 0x4c49_4e4b, receiver: 1 }
  crowded = Plan.new([west, east, rival])
  expect SteppedReceiver.new(crowded, west, main_line, 0, :nothing, 100, 7) fails NoExchange(
    refusal
  )
    and "{refusal}"
      == "an exchange on route 11 to 1 could be confused with messages on {rival}: renumber a station"

  expect SteppedReceiver.new(crowded, rival, main_line, 0, :nothing, 100, 7) fails NoExchange { .. }
  expect SteppedReceiver.new(
    crowded,
    back_to_west,
    main_line,
    0,
    :nothing,
    100,
    7,
  ) fails NotInPlan { .. }
  expect SteppedReceiver.new(crowded, east, main_line, 0, :nothing, 100, 7) succeeds
  var ordinary = Receiver.new(crowded, west, main_line, 0, :nothing)
  expect ordinary.receive(message(5), 5).cycle == 5
}

test "a request made again in the same cycle, after the count went back, is told from the first" {
  var link = after_first_exchange()
  before = link.sender.reply(link.receiver.ask(20), 5021)
  match each("ask", "receive", "state") {
    "ask" => expect link.receiver.ask(19) fails :clock_went_back
    "receive" => expect link.receiver.receive(before, 19) fails :clock_went_back
    else => expect link.receiver.state(19) is :restrictive
  }

  expect link.receiver.last_in_step is none and link.receiver.deadline() == 0
  after = link.sender.reply(link.receiver.ask(20), 5021)
  expect link.receiver.receive(before, 20) fails :unasked
  expect link.receiver.receive(after, 20) is none and link.receiver.last_in_step == 120
  expect link.receiver.receive(before, 99) fails :unasked
}

test "only the first reply bars cycles, and an older one doesn't shorten the step" {
  var link = after_first_exchange()
  overtaken = link.sender.seal("go", 5014)
  older = link.sender.reply(link.receiver.ask(14), 5015)
  newer = link.sender.reply(link.receiver.ask(15), 5016)
  expect link.receiver.receive(newer, 16) is none and link.receiver.receive(older, 16) is none
  expect link.receiver.last_in_step == 115
  expect link.receiver.receive(overtaken, 16)?.cycle == 5014
}

test "max_lead bars nothing in a stepped receiver" {
  var sender = new_sender(), receiver = new_stepped()
  expect receiver.receive(sender.reply(receiver.ask(0), 0), 0) is none
  expect receiver.receive(sender.seal("go", 0), 0) fails :before_start(0)
  expect receiver.receive(sender.seal("go", 1), 0)?.cycle == 1
}

test "a reply that outlasts the step life moves the count, but isn't a step" {
  var sender = new_sender(), receiver = new_stepped(step_life: 1)
  expect receiver.receive(sender.reply(receiver.ask(10), 5011), 12) is none
  expect receiver.link_count(12) == 5013 and receiver.last_in_step == 11
  expect receiver.receive(sender.seal("go", 5012), 12) fails :out_of_step(5012)
}

test "a start number that's used twice doesn't let a message in again" {
  var link = after_first_exchange()
  var receiver = new_stepped(saved: :cycle(5012), start_number: 7)
  _ = receiver.ask(10)
  expect receiver.receive(link.first_reply, 12) fails :unasked
  expect receiver.receive(message(5012), 12) fails :out_of_step(5012)
}

test "a start number that's used twice doesn't let in a reply to a request that's still to come" {
  var link = after_first_exchange()
  var receiver = new_stepped(start_number: 7)
  now = u32(each(9, 10))
  if now == 9 { _ = receiver.ask(9) }
  expect receiver.receive(link.first_reply, now) fails :unasked
}

test "a reply can take the link count past the last cycle, which is still delivered" {
  var sender = new_sender(), receiver = new_stepped(step_life: last_cycle)
  expect receiver.receive(sender.reply(receiver.ask(10), last_cycle - 1), 13) is none
  expect receiver.link_count(13) == Int(last_cycle) + 2
  expect receiver.last_in_step == Int(last_cycle) + 10
  expect receiver.ask(13) fails :out_of_cycles
  expect receiver.receive(message(1), 13) fails :stale(1)
  expect receiver.receive(sender.seal("go", last_cycle), 13)?.cycle == last_cycle
}

test "nothing is lost over 100,000 cycles, though the sender's count drifts" {
  drift = each(1, -1)
  var sender = new_sender(), receiver = new_stepped()
  var to_sender = List<List<u8>>(), to_receiver = List<(List<u8>, Int)>()
  var previous = u32(0), first_count: u32? = none, delivered = 0
  for now in u32(0)..100_000 {
    count = u32(5000 + Int(now) + drift * (Int(now) / 10_000))
    for (frame, cycle) in replace(edit to_receiver, []) {
      if frame.size == 32 {
        expect receiver.receive(frame, now) is none
        if first_count is none { first_count = count_in(frame) }
      } else if first_count is some(first) and cycle > first {
        expect receiver.receive(frame, now) is some(delivery) and delivery.cycle == cycle
        delivered += 1
      } else {
        expect receiver.receive(frame, now) fails
      }
    }

    for frame in replace(edit to_sender, []) {
      to_receiver.push((copy sender.reply(frame, count)[..], 0))
    }

    if count != previous {
      to_receiver.push((sender.seal("go", count), sender.link_count(count)))
    }

    previous = count
    if now % 50 == 0 { to_sender.push(copy receiver.ask(now)[..]) }
  }

  // Two are barred, the last is still on its way, and a slow count stands still nine times.
  expect delivered == 100_000 - 3 - if drift < 0 { 9 } else { 0 }
}

test "a request's trip and a message's trip share max_age, and the reply's doesn't count" {
  trip = u32(each(0..=4))
  var sender = new_sender(), receiver = new_stepped()
  expect receiver.receive(sender.reply(receiver.ask(10), 5010 + trip), 14) is none
  expect receiver.receive(sender.seal("go", 5020), 24 - trip)?.cycle == 5020
  expect receiver.receive(sender.seal("go", 5030), 35 - trip) fails :stale(5030)

  // A quicker exchange gives the slack back.
  expect receiver.receive(sender.reply(receiver.ask(40), 5040), 40) is none
  expect receiver.receive(sender.seal("go", 5050), 54)?.cycle == 5050 + trip
}
