// Laws about whether one undamaged message is delivered, and the reason that's given if it isn't.
part of receiver

// A message that's sealed on any route of the plan is delivered, unchanged, exactly if it's fresh
// and on the receiver's own route. If it's on another, the rejection names that one.
pub fn sealed_message_is_judged_truly(
  edit receiver: Receiver,
  route: Route,
  payload: [u8],
  cycle: u32,
  now: u32,
) -> Bool {
  require receiver.plan.has(route), now >= receiver.clock
  claim succeeds and result

  timing = receiver.timing
  link_count = Int(now) + receiver.shift
  is_fresh = cycle > receiver.newest_cycle
    and link_count - timing.max_age <= cycle <= link_count + timing.max_lead
  own = receiver.route

  var sender = Sender.new(receiver.plan, route)
  frame = sender.seal(payload, cycle)
  delivery = receiver.receive(frame, now) catch rejection {
    if route.receiver != own.receiver { return rejection == :wrong_receiver(route) }
    if route.sender != own.sender { return rejection == :wrong_sender(route) }
    return not is_fresh
  }

  route == own and is_fresh and delivery.cycle == cycle and delivery.payload == payload
}

// Another cabinet's message to this station is never accepted, and nor is a third cabinet blamed
// for it, even if its sender was set up from a different plan and isn't in the receiver's.
pub fn wrong_cabinet_is_rejected(
  edit receiver: Receiver,
  cabinet: u32,
  payload: [u8],
  cycle: u32,
  now: u32,
) -> Bool {
  proved require cabinet != receiver.route.sender
  claim succeeds and result

  route = Route { sender: cabinet, receiver: receiver.route.receiver }
  proof senders_differ(cabinet, receiver.route.sender, route.receiver)
  var sender = Sender.new(Plan.new([route]), route)
  frame = sender.seal(payload, cycle)
  _ = receiver.receive(frame, now) catch rejection {
    :wrong_sender(blamed) = rejection else return true
    proof if blamed != route { senders_differ(cabinet, blamed.sender, route.receiver) }
    return blamed == route
  }

  false
}

// Whatever has happened since a receiver started, a message on its route is delivered as it was
// sealed, or else gets the first rejection in REFERENCE.md's table that applies. What's expected
// comes only from what a caller has seen, and not from the receiver's own records.
pub fn first_true_reason_is_given(
  plan: Plan,
  route: Route,
  timing: Timing,
  started: u32,
  saved: Saved,
  events: [Event],
  payload: [u8],
  cycle: u32,
  now: u32,
) -> Bool {
  proved require plan.has(route) and started <= now
  proved require every event in events { event.now() <= now }
  claim succeeds and result

  var receiver = Receiver.new(plan, route, timing, started, saved), delivered = List<u32>()
  var caller = Caller { timing, highest: started }
  for event in events {
    invariant receiver.history == delivered and receiver.clock <= now
    invariant receiver.route == route and caller == Caller.of(receiver)

    caller.note(event)
    if handle(edit receiver, event) is some(earlier) { delivered.push(earlier) }
  }

  expected: Rejection? = if cycle < Int(now) - caller.timing.max_age {
    :stale(cycle)
  } else if cycle > Int(now) + caller.timing.max_lead {
    :early(cycle)
  } else if cycle <= Int(started) + timing.max_lead or covers(saved, cycle) {
    :before_start(cycle)
  } else if delivered.has(cycle) {
    :repeated(cycle)
  } else if delivered.any(other => other > cycle) {
    :out_of_order(cycle)
  } else {
    none
  }

  var sender = Sender.new(plan, route)
  frame = sender.seal(payload, cycle)
  delivery = receiver.receive(frame, now) catch rejection { return expected == rejection }
  expected is none and delivery.cycle == cycle and delivery.payload == payload
}
