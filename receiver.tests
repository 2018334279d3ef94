import ./tests/fixtures {
  back_to_west, east, last_cycle, message, new_receiver, timing, west, west_to_yard,
}
import ./tests/plain { plain_frame, plain_reply, plain_request }

const usual = timing(3, 1, 5)

test "a fresh message is delivered as it was sent" (payload: List<u8>) {
  var receiver = new_receiver(usual)
  sent = plain_frame(payload, 100, 11, 1)
  delivery = receiver.receive(sent, 100)
  expect delivery.cycle == 100 and delivery.payload == payload
}

test "the window includes both of its ends" {
  var receiver = new_receiver(usual)
  expect receiver.receive(message(96), 100) fails :stale(96)
  expect receiver.receive(message(102), 100) fails :early(102)
  expect receiver.receive(message(97), 100) succeeds
  expect receiver.receive(message(101), 100) succeeds
}

test "a repeat is told apart from a message that was overtaken" {
  var receiver = new_receiver(usual)
  expect receiver.receive(message(97), 100) succeeds
  expect receiver.receive(message(101), 100) succeeds
  expect receiver.receive(message(101), 100) fails :repeated(101)
  expect receiver.receive(message(97), 100) fails :repeated(97)
  expect receiver.receive(message(98), 100) fails :out_of_order(98)
  expect receiver.receive(message(97), 101) fails :stale(97)
}

test "a misrouted message is traced to its route, however old it is" (cycle: u32) {
  var receiver = new_receiver(usual)
  expect receiver.receive(message(cycle, east), 100) fails :wrong_sender(Route {
    sender: 12,
    receiver: 1,
  })

  expect receiver.receive(message(cycle, west_to_yard), 100) fails :wrong_receiver(Route {
    sender: 11,
    receiver: 2,
  })

  expect receiver.receive(message(cycle, back_to_west), 100) fails :wrong_receiver(Route {
    sender: 1,
    receiver: 11,
  })
}

test "a request or a reply is named as one, even on the receiver's own route" (count: u32) {
  var receiver = new_receiver(usual)
  route = each(west, east, back_to_west)
  stations = (route.sender, route.receiver)
  expect receiver.receive(plain_request(stations, 7, 0, 100, count), 100) fails rejection
    and rejection == :stray_request(route)
  expect receiver.receive(plain_reply(stations, 7, 0, 100, count), 100) fails rejection
    and rejection == :stray_reply(route)
  expect receiver.receive(plain_reply((13, 1), 7, 0, 100, count), 100) fails :damaged
  expect receiver.deadline == 0
  expect receiver.receive(message(100), 100) succeeds
}

test "a cabinet that isn't in the plan is never accepted" (sender: u32, cycle: u32) {
  if sender == west.sender or sender == east.sender { return }
  var receiver = new_receiver(usual)
  expect receiver.receive(message(cycle, Route { sender, receiver: 1 }), cycle) fails :damaged
}

test "a frame that's cut short, padded or flipped anywhere is rejected" {
  var receiver = new_receiver(usual)
  intact = plain_frame("proceed", 100, 11, 1)
  for size in 0..8 {
    expect receiver.receive(intact[..size], 100) fails :too_short
  }

  for size in 8..intact.size { expect receiver.receive(intact[..size], 100) fails :damaged }
  expect receiver.receive(intact + [0], 100) fails :damaged
  expect receiver.receive(concat([[0], intact]), 100) fails :damaged
  for bit in 0..8 * intact.size {
    var flipped = copy intact
    flipped[bit / 8] ^= u8(1) << (bit % 8)
    expect receiver.receive(flipped, 100) fails :damaged
  }

  expect receiver.receive(intact, 100) succeeds
}

test "a line that's stuck high or low isn't a message" {
  var receiver = new_receiver(usual)
  for size in 8..100 {
    expect receiver.receive(List.filled(size, u8(0)), 100) fails :damaged
    expect receiver.receive(List.filled(size, u8(0xff)), 100) fails :damaged
  }
}

test "a restart doesn't let a message in again" {
  var before = new_receiver(usual)
  expect before.receive(message(101), 100) succeeds
  var after = new_receiver(usual, now: 100)
  expect after.receive(message(101), 100) fails :before_start(101)
  expect after.receive(message(102), 101) succeeds
}

test "a restart doesn't let in a message that was overtaken" {
  var before = new_receiver(usual)
  expect before.receive(message(101), 100) succeeds
  var after = new_receiver(Timing { ..usual, max_age: 50 }, now: 100)
  expect after.receive(message(99), 100) fails :before_start(99)
}

test "a receiver that's started ahead of the count rejects everything until the count gets there" {
  var before = new_receiver(Timing { ..usual, max_lead: 5 })
  expect before.receive(message(105), 100) succeeds
  var after = new_receiver(Timing { ..usual, max_lead: 1 }, now: 100 + 4)
  expect after.receive(message(101), 100) fails :clock_went_back
  expect after.state(100) is :restrictive
  expect after.receive(message(104), 104) fails :before_start(104)
  expect after.receive(message(105), 104) fails :before_start(105)
  expect after.receive(message(106), 105) succeeds
}

test "the last cycle is delivered, and the count doesn't wrap around" {
  var receiver = new_receiver(usual, now: last_cycle - 5)
  expect receiver.receive(message(last_cycle), last_cycle) succeeds
  expect receiver.receive(message(0), last_cycle) fails :stale(0)
  expect receiver.receive(message(0), 0) fails :clock_went_back
}

test "the narrowest and the widest windows" {
  var narrow = new_receiver(Timing { max_age: 0, max_lead: 0, max_silence: 0 })
  expect narrow.receive(message(1), 1) succeeds
  expect narrow.receive(message(1), 1) fails :repeated(1)
  expect narrow.receive(message(2), 3) fails :stale(2)

  var wide = new_receiver(Timing { max_age: 65_535, max_lead: 65_535, max_silence: 0 })
  expect wide.receive(message(200_000 - 65_535), 200_000) succeeds
  expect wide.receive(message(200_001), 200_000) succeeds
  expect wide.receive(message(200_000 + 65_535), 200_000) succeeds
  expect wide.receive(message(200_000 - 65_535), 200_000) fails :repeated(_)
  expect wide.receive(message(200_000), 200_000) fails :out_of_order(_)
}

test "a route that the plan hasn't checked can't receive" {
  expect Receiver.new(Plan.new([west]), east, usual, 0, :nothing) fails NotInPlan { .. }
}

test "the link is restrictive at first, and after silence, until a fresh message comes" {
  var receiver = new_receiver(usual)
  expect receiver.state(0) is :restrictive
  expect receiver.receive(message(98), 100) succeeds
  expect receiver.state(105) is :live
  expect receiver.state(106) is :restrictive
  expect receiver.receive(message(200), 200) succeeds
  expect receiver.state(200) is :live
}

test "the oldest message is in force until max_age + max_silence cycles after its own" {
  var receiver = new_receiver(usual)
  expect receiver.receive(message(100), 100 + 3) succeeds
  expect receiver.state(100 + 3 + 5) is :live
  expect receiver.state(100 + 3 + 5 + 1) is :restrictive
}

test "a receiver that's started ahead of the count has no deadline still to come" {
  expect new_receiver(usual, now: 100 + 4).deadline <= 100
}

test "no kind of rejected message postpones the deadline" {
  var receiver = new_receiver(usual, now: 97)
  expect receiver.receive(message(100), 100) succeeds
  goes_back_from = each(100..=110)
  for now in u32(100)..110 {
    mistimed: List<List<u8>> = [message(100), message(99), message(98), message(now + 2)]
    for bad in mistimed + [message(now, east), message(now, west_to_yard), message(now) + [0], []] {
      expect receiver.receive(bad, now) fails
    }

    if now >= goes_back_from {
      expect receiver.receive(message(now), now - 1) fails :clock_went_back
    }

    deadline = if now < goes_back_from { 106 } else { 0 }
    expect receiver.deadline == deadline
    expect receiver.state(now) == if now < deadline { :live } else { :restrictive }
  }
}

test "turning the count back doesn't revive a silent link" {
  var receiver = new_receiver(usual)
  expect receiver.receive(message(100), 100) succeeds
  expect receiver.state(106) is :restrictive
  expect receiver.state(101) is :restrictive
  expect receiver.receive(message(101), 101) fails :clock_went_back
}

test "a count that goes back and catches up doesn't revive the last command" {
  var receiver = new_receiver(usual)
  expect receiver.receive(message(1000), 1000) succeeds

  is_polled = each(true, false)
  for now in u32(0)..1000 {
    if is_polled {
      expect receiver.state(now) is :restrictive
    } else {
      expect receiver.receive(message(1001 + now), now) fails :clock_went_back
    }
  }

  expect receiver.state(1000) is :restrictive
  expect receiver.receive(message(1001), 1001) succeeds
  expect receiver.state(1001) is :live
}

test "a count that wraps around leaves the link restrictive" {
  var receiver = new_receiver(Timing { ..usual, max_silence: last_cycle })
  expect receiver.receive(message(last_cycle), last_cycle) succeeds
  expect receiver.state(last_cycle) is :live
  expect receiver.state(0) is :restrictive
}

fn text_of(rejection: Rejection) -> Text { "{rejection}" }

// An operator acts on these words, so they have to be as true as the case that they stand for.
test text_of {
  :clock_went_back              => "the receiver's cycle count went backward"
  :too_short                    => "too short to hold its checks"
  :damaged                      => "damaged, or from a route that isn't in the plan"
  :wrong_sender(east)           => "misrouted: it's from station 12"
  :wrong_receiver(west_to_yard) => "misrouted: it's from station 11 to 2"
  :stray_request(east)          => "not for this end: it's a request on route 12 to 1"
  :stray_reply(east)            => "not for this end: it's a reply on route 12 to 1"
  :unasked                      => "unasked: it's a reply to no request that still stands"
  :late                         => "late: it's a reply to a request that's too old"
  :out_of_step(7)               => "out of step: there's no telling how old cycle 7 is"
  :stale(7)                     => "stale: it was sealed in cycle 7"
  :early(7)                     => "early: it was sealed for cycle 7"
  :before_start(7)              => "cycle 7 may have been delivered before this receiver started"
  :repeated(7)                  => "repeated: cycle 7 has already been delivered"
  :out_of_order(7)              => "out of order: cycle 7 was overtaken by a later one"
}
