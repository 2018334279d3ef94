// Laws about when the link is live, and about the window, through any changes of timing.
part of receiver

// `arrival` is that of the last delivery, for as long as it should be in force.
data Watcher { caller: Caller, arrival: u32? = none }

fn Watcher.note(edit self, event: Event, was_delivered: Bool) {
  now = event.now()
  if now < @caller.highest or not @expects_live(now) { @arrival = none }
  @caller.note(event)
  if was_delivered { @arrival = now }
  if not @expects_live(now) { @arrival = none }
}

fn Watcher.expects_live(self, now: u32) -> Bool {
  @arrival is some(arrival) and Int(now) - arrival <= @caller.timing.max_silence
}

fn Watcher.has_in_window(self, cycle: u32, link_count: Size) -> Bool {
  link_count - @caller.timing.max_age <= cycle <= link_count + @caller.timing.max_lead
}

spec fn Watcher.agrees_with(self, receiver: Receiver) -> Bool {
  @caller == Caller.of(receiver)
    and if @arrival is some(arrival) {
      receiver.deadline == arrival + @caller.timing.max_silence + 1
    } else {
      receiver.is_silent()
    }
}

// No message is delivered outside the window in use, and the link is never live when the last
// delivery arrived more than the max_silence in use ago. After a delivery, it's live until that
// first happens or the count goes back.
pub fn the_timing_in_use_is_obeyed(
  plan: Plan,
  route: Route,
  timing: Timing,
  started: u32,
  saved: Saved,
  events: [Event],
  later: u32,
) -> Bool {
  proved require plan.has(route)
  claim succeeds and result

  var receiver = Receiver.new(plan, route, timing, started, saved)
  var watcher = Watcher { caller: Caller { timing, highest: started } }
  for event in events {
    invariant watcher.agrees_with(receiver)

    delivered = handle(edit receiver, event)
    if delivered is some(cycle) and not watcher.has_in_window(cycle, event.now()) { return false }
    watcher.note(event, delivered is not none)
  }

  watcher.note(:poll(later), false)
  (receiver.state(later) is :live) == watcher.expects_live(later)
}

// The same goes for a stepped receiver, whose window follows its link count.
pub fn the_timing_in_use_is_obeyed_when_stepped(
  plan: Plan,
  route: Route,
  timing: Timing,
  started: u32,
  saved: Saved,
  stepping: Stepping,
  events: [Event],
  later: u32,
) -> Bool {
  proved require plan.has(route) and rival_of(plan, route) is none
  claim succeeds and result

  var receiver =
    SteppedReceiver.new(plan, route, timing, started, saved, stepping.life, stepping.start_number)
  var watcher = Watcher { caller: Caller { timing, highest: started } }
  for event in events {
    invariant watcher.agrees_with(receiver.receiver)

    link_count = receiver.link_count(event.now())
    delivered = handle_stepped(edit receiver, event)
    if delivered is some(cycle) and not watcher.has_in_window(cycle, link_count) { return false }
    watcher.note(event, delivered is not none)
  }

  watcher.note(:poll(later), false)
  (receiver.state(later) is :live) == watcher.expects_live(later)
}

// Whether an event's count is below `start`, or below an earlier event's.
spec fn goes_back(start: u32, events: [Event]) -> Bool {
  any at in 0..events.size {
    events[at].now() < start or any earlier in events[..at] { events[at].now() < earlier.now() }
  }
}

spec fn has_a_change(events: [Event]) -> Bool {
  any event in events { event is :change(_, _) }
}

// Whatever is rejected after a delivery, the link is restrictive once the max_silence in use has
// passed, and not before unless the count goes back or the timing changes. That also limits how old
// a command can get.
pub fn rejections_do_not_keep_it_live(
  edit receiver: Receiver,
  frame: [u8],
  now: u32,
  events: [Event],
  later: u32,
) -> State? {
  claim has_a_change(events) or receiver.timing == old receiver.timing
  claim if later > now + receiver.timing.max_silence { result is not some(:live) }
  claim if result is some(:live) {
    cycle_of(frame, old receiver.residue) is some(cycle)
      and later <= cycle + old receiver.timing.max_age + receiver.timing.max_silence
  }

  claim if result is some(:restrictive) {
    later > now + old receiver.timing.max_silence
      or later < now
      or any event in events { later < event.now() }
      or goes_back(now, events)
      or has_a_change(events)
  }

  _ = receiver.receive(frame, now) catch _ { return none }
  spec deadline = receiver.deadline
  for at, event in events {
    invariant receiver.is_silent() or receiver.deadline == now + receiver.timing.max_silence + 1
    invariant receiver.deadline == deadline or goes_back(now, events) or has_a_change(events)
    invariant receiver.clock == now
      or any earlier in events[..at] { receiver.clock == earlier.now() }

    if handle(edit receiver, event) is not none { return none }
  }

  receiver.state(later)
}

// Only a delivery ends a silence, whatever cycle numbers the caller gives.
pub fn silence_lasts(edit receiver: Receiver, events: [Event], later: u32) -> State? {
  proved require receiver.is_silent()
  claim result is not some(:live)

  for event in events {
    if handle(edit receiver, event) is not none { return none }
  }

  receiver.state(later)
}

// Once a caller has been told that the link is restrictive, for whatever reason, only a delivery
// makes it live.
pub fn restrictive_lasts(edit receiver: Receiver, now: u32, events: [Event], later: u32) -> State? {
  claim result is not some(:live)

  if receiver.state(now) is :live { return none }
  silence_lasts(edit receiver, events, later)
}

// Whenever `now` changes, in either direction, at least a cycle has passed. A command never stays
// in force through more of those changes than the max_silence in use.
pub fn no_count_prolongs_a_command(
  edit receiver: Receiver,
  frame: [u8],
  now: u32,
  events: [Event],
) -> Bool {
  claim result

  _ = receiver.receive(frame, now) catch _ { return true }
  var caller = Caller.of(receiver), latest = now, changes = 0
  for event in events {
    invariant caller == Caller.of(receiver)
    invariant receiver.is_silent()
      or (receiver.clock == latest
        and changes + receiver.deadline - latest <= caller.timing.max_silence + 1)

    caller.note(event)
    if handle(edit receiver, event) is not none { return true }
    if event.now() != latest { changes += 1 }
    latest = event.now()
  }

  changes <= caller.timing.max_silence or receiver.state(latest) is :restrictive
}

// Without a delivery, no mix of requests, replies and rejections makes the link live past the
// deadline that it had, or live again once a caller has been told that it's restrictive. A change
// of timing only moves that deadline by as much as it moves max_silence.
pub fn exchanges_do_not_keep_it_live(
  edit receiver: SteppedReceiver,
  now: u32,
  events: [Event],
  later: u32,
) -> Bool {
  claim result

  arrival = receiver.deadline() - receiver.timing().max_silence - 1
  was_live = receiver.state(now) is :live
  var caller = Caller.of(receiver.receiver)
  for event in events {
    invariant caller == Caller.of(receiver.receiver)
    invariant receiver.receiver.is_silent()
      or (was_live and receiver.deadline() == arrival + caller.timing.max_silence + 1)

    caller.note(event)
    if handle_stepped(edit receiver, event) is not none { return true }
  }

  receiver.state(later) is :restrictive
    or (was_live and later <= arrival + caller.timing.max_silence)
}
