// Rules about whole histories of calls. These functions are only here to be proved.
part of receiver

// A message that's sealed on any route of the plan is delivered, unchanged, exactly if it's fresh
// and on the receiver's own route. If it's on another, the rejection names that one.
pub fn sealed_message_is_judged_truly(
  edit receiver: Receiver,
  route: Route,
  payload: [u8],
  cycle: u32,
  now: u32,
) -> Bool {
  require receiver.plan.has(route), now >= receiver.clock
  claim succeeds and result

  timing = receiver.timing
  link_count = Int(now) + receiver.shift
  is_fresh = cycle > receiver.newest_cycle
    and link_count - timing.max_age <= cycle <= link_count + timing.max_lead
  own = receiver.route

  var sender = Sender.new(receiver.plan, route)
  frame = sender.seal(payload, cycle)
  delivery = receiver.receive(frame, now) catch rejection {
    if route.receiver != own.receiver { return rejection == :wrong_receiver(route) }
    if route.sender != own.sender { return rejection == :wrong_sender(route) }
    return not is_fresh
  }

  route == own and is_fresh and delivery.cycle == cycle and delivery.payload == payload
}

// Another cabinet's message to this station is never accepted, and nor is a third cabinet blamed
// for it, even if its sender was set up from a different plan and isn't in the receiver's.
pub fn wrong_cabinet_is_rejected(
  edit receiver: Receiver,
  cabinet: u32,
  payload: [u8],
  cycle: u32,
  now: u32,
) -> Bool {
  proved require cabinet != receiver.route.sender
  claim succeeds and result

  route = Route { sender: cabinet, receiver: receiver.route.receiver }
  proof senders_differ(cabinet, receiver.route.sender, route.receiver)
  var sender = Sender.new(Plan.new([route]), route)
  frame = sender.seal(payload, cycle)
  _ = receiver.receive(frame, now) catch rejection {
    :wrong_sender(blamed) = rejection else return true
    proof if blamed != route { senders_differ(cabinet, blamed.sender, route.receiver) }
    return blamed == route
  }

  false
}

// An ordinary receiver can't ask, so it's polled instead.
pub type Event = arrival(List<u8>, u32) | poll(u32) | ask(u32) | change(Timing, u32)

// Makes one call, and returns the cycle of the message that it delivered, if any.
fn handle(edit receiver: Receiver, event: Event) -> u32? {
  match event {
    :arrival(frame, now) => {
      delivery = receiver.receive(frame, now) catch _ { return none }
      delivery.cycle
    }
    :poll(now) | :ask(now) => {
      _ = receiver.state(now)
      none
    }
    :change(timing, now) => {
      receiver.change_timing(timing, now) catch _ {}
      none
    }
  }
}

fn Event.now(self) -> u32 {
  match self {
    :arrival(_, now) | :poll(now) | :ask(now) | :change(_, now) => now
  }
}

// The timing in use and the highest count, as a caller can tell them from its own calls.
data Caller { timing: Timing, highest: u32 }

fn Caller.of(receiver: Receiver) -> Caller {
  Caller { timing: receiver.timing, highest: receiver.clock }
}

fn Caller.note(edit self, event: Event) {
  if event is :change(timing, now) and now >= @highest { @timing = timing }
  @highest = max(@highest, event.now())
}

fn covers(saved: Saved, cycle: u32) -> Bool { saved is :cycle(stored) and cycle <= stored }

// Whatever has happened since a receiver started, a message on its route is delivered as it was
// sealed, or else gets the first rejection in README.md's table that applies. What's expected comes
// only from what a caller has seen, and not from the receiver's own records.
pub fn first_true_reason_is_given(
  plan: Plan,
  route: Route,
  timing: Timing,
  started: u32,
  saved: Saved,
  events: [Event],
  payload: [u8],
  cycle: u32,
  now: u32,
) -> Bool {
  proved require plan.has(route) and started <= now
  proved require every event in events { event.now() <= now }
  claim succeeds and result

  var receiver = Receiver.new(plan, route, timing, started, saved), delivered = List<u32>()
  var caller = Caller { timing, highest: started }
  for event in events {
    invariant receiver.history == delivered and receiver.clock <= now
    invariant receiver.route == route and caller == Caller.of(receiver)

    caller.note(event)
    if handle(edit receiver, event) is some(earlier) { delivered.push(earlier) }
  }

  expected: Rejection? = if cycle < Int(now) - caller.timing.max_age {
    :stale(cycle)
  } else if cycle > Int(now) + caller.timing.max_lead {
    :early(cycle)
  } else if cycle <= Int(started) + timing.max_lead or covers(saved, cycle) {
    :before_start(cycle)
  } else if delivered.has(cycle) {
    :repeated(cycle)
  } else if delivered.any(other => other > cycle) {
    :out_of_order(cycle)
  } else {
    none
  }

  var sender = Sender.new(plan, route)
  frame = sender.seal(payload, cycle)
  delivery = receiver.receive(frame, now) catch rejection { return expected == rejection }
  expected is none and delivery.cycle == cycle and delivery.payload == payload
}

pub fn deliveries_are_in_order(edit receiver: Receiver, events: [Event]) -> List<u32> {
  claim every i in 0..result.size {
    every j in 0..i { result[j] < result[i] }
  }

  var cycles = List<u32>()
  for event in events {
    invariant every cycle in cycles { cycle <= receiver.newest_cycle }

    if handle(edit receiver, event) is some(cycle) { cycles.push(cycle) }
  }

  cycles
}

// One receiver, from its start until it's replaced.
pub data Run { plan: Plan, timing: Timing, started: u32, saved: Saved, events: List<Event> }

pub data Stepping { life: u32, start_number: u64 }

// If each start's saved cycle covers all that the station has acted on, it never acts on a cycle
// twice or out of order, whatever the counts, the timings and the plans are. `dropped` gives the
// run and the event of each delivery that it didn't act on, as when it crashed before it could
// save. Any of the receivers may be stepped. The frames and the start numbers may be anything, so
// this covers whatever a sender does.
pub fn saving_keeps_the_order(
  route: Route,
  runs: [(Run, Stepping?)],
  dropped: [(Int, Int)],
) -> List<u32> {
  claim every i in 0..result.size {
    every j in 0..i { result[j] < result[i] }
  }

  var acted_on = List<u32>()
  for run_at, (run, stepping) in runs {
    if not acted_on.all(cycle => covers(run.saved, cycle)) { break }
    if stepping is some(Stepping { life, start_number }) {
      var stepped = SteppedReceiver.new(
        run.plan, route, run.timing, run.started, run.saved, life, start_number,
      ) catch _ {
        continue
      }

      for at, event in run.events {
        invariant every cycle in acted_on { cycle <= stepped.receiver.newest_cycle }

        if handle_stepped(edit stepped, event) is some(cycle) and not dropped.has((run_at, at)) {
          acted_on.push(cycle)
        }
      }

      continue
    }

    var receiver = Receiver.new(run.plan, route, run.timing, run.started, run.saved) catch _ {
      continue
    }

    for at, event in run.events {
      invariant every cycle in acted_on { cycle <= receiver.newest_cycle }

      if handle(edit receiver, event) is some(cycle) and not dropped.has((run_at, at)) {
        acted_on.push(cycle)
      }
    }
  }

  acted_on
}

// Even with nothing saved, or too low a cycle, deliveries stay in order through any number of
// restarts, with any change of plan or timing, up to the first one that moves the window's leading
// end back past a cycle that was delivered.
pub fn restarts_keep_the_order(route: Route, runs: [Run]) -> List<u32> {
  claim every i in 0..result.size {
    every j in 0..i { result[j] < result[i] }
  }

  var cycles = List<u32>(), window_end = 0
  for run in runs {
    invariant every cycle in cycles { cycle <= window_end }

    new_end = Int(run.started) + run.timing.max_lead
    if new_end < window_end and cycles.any(cycle => cycle > new_end) { break }
    var receiver = Receiver.new(run.plan, route, run.timing, run.started, run.saved) catch _ {
      continue
    }

    window_end = new_end
    for event in run.events {
      invariant every cycle in cycles { cycle <= receiver.newest_cycle }

      if handle(edit receiver, event) is some(cycle) { cycles.push(cycle) }
      window_end = max(window_end, Int(receiver.clock) + receiver.timing.max_lead)
    }
  }

  cycles
}

// Once a frame is accepted, it's rejected ever after, even if the receiver is restarted in between
// with other timing, as long as its cycle was saved or the window's leading end doesn't move back.
pub fn replay_is_rejected(
  edit receiver: Receiver,
  plan: Plan,
  frame: [u8],
  now: u32,
  restart: (u32, Timing, Saved)?,
  events: [Event],
  later: u32,
) -> Bool {
  claim result

  cycle = (receiver.receive(frame, now) catch _ { return true }).cycle
  spec residue = receiver.residue
  window_end = Int(now) + receiver.shift + receiver.timing.max_lead
  if restart is some((at, timing, saved))
      and (covers(saved, cycle) or Int(at) + timing.max_lead >= window_end) {
    receiver = Receiver.new(plan, receiver.route, timing, at, saved) catch _ { return true }
  }

  for event in events {
    invariant cycle <= receiver.newest_cycle and receiver.residue == residue

    _ = handle(edit receiver, event)
  }

  _ = receiver.receive(frame, later) catch _ { return true }
  false
}

// Whether an event's count is below `start`, or below an earlier event's.
spec fn goes_back(start: u32, events: [Event]) -> Bool {
  any at in 0..events.size {
    events[at].now() < start or any earlier in events[..at] { events[at].now() < earlier.now() }
  }
}

spec fn has_a_change(events: [Event]) -> Bool {
  any event in events { event is :change(_, _) }
}

// Whatever is rejected after a delivery, the link is restrictive once the max_silence in use has
// passed, and not before unless the count goes back or the timing changes. That also limits how old
// a command can get.
pub fn rejections_do_not_keep_it_live(
  edit receiver: Receiver,
  frame: [u8],
  now: u32,
  events: [Event],
  later: u32,
) -> State? {
  claim has_a_change(events) or receiver.timing == old receiver.timing
  claim if later > now + receiver.timing.max_silence { result is not some(:live) }
  claim if result is some(:live) {
    cycle_of(frame, old receiver.residue) is some(cycle)
      and later <= cycle + old receiver.timing.max_age + receiver.timing.max_silence
  }

  claim if result is some(:restrictive) {
    later > now + old receiver.timing.max_silence
      or later < now
      or any event in events { later < event.now() }
      or goes_back(now, events)
      or has_a_change(events)
  }

  _ = receiver.receive(frame, now) catch _ { return none }
  spec deadline = receiver.deadline
  for at, event in events {
    invariant receiver.is_silent() or receiver.deadline == now + receiver.timing.max_silence + 1
    invariant receiver.deadline == deadline or goes_back(now, events) or has_a_change(events)
    invariant receiver.clock == now
      or any earlier in events[..at] { receiver.clock == earlier.now() }

    if handle(edit receiver, event) is not none { return none }
  }

  receiver.state(later)
}

// Only a delivery ends a silence, whatever cycle numbers the caller gives.
pub fn silence_lasts(edit receiver: Receiver, events: [Event], later: u32) -> State? {
  proved require receiver.is_silent()
  claim result is not some(:live)

  for event in events {
    if handle(edit receiver, event) is not none { return none }
  }

  receiver.state(later)
}

// Once a caller has been told that the link is restrictive, for whatever reason, only a delivery
// makes it live.
pub fn restrictive_lasts(edit receiver: Receiver, now: u32, events: [Event], later: u32) -> State? {
  claim result is not some(:live)

  if receiver.state(now) is :live { return none }
  silence_lasts(edit receiver, events, later)
}

// Whenever `now` changes, in either direction, at least a cycle has passed. A command never stays
// in force through more of those changes than the max_silence in use.
pub fn no_count_prolongs_a_command(
  edit receiver: Receiver,
  frame: [u8],
  now: u32,
  events: [Event],
) -> Bool {
  claim result

  _ = receiver.receive(frame, now) catch _ { return true }
  var caller = Caller.of(receiver), latest = now, changes = 0
  for event in events {
    invariant caller == Caller.of(receiver)
    invariant receiver.is_silent()
      or (receiver.clock == latest
        and changes + receiver.deadline - latest <= caller.timing.max_silence + 1)

    caller.note(event)
    if handle(edit receiver, event) is not none { return true }
    if event.now() != latest { changes += 1 }
    latest = event.now()
  }

  changes <= caller.timing.max_silence or receiver.state(latest) is :restrictive
}
