// Rules about whole histories of calls that change the timing. These functions are only here to be
// proved. What they expect comes from what a caller has seen.
part of receiver

// `arrival` is that of the last delivery, for as long as it should be in force.
data Watcher { caller: Caller, arrival: u32? = none }

fn Watcher.note(edit self, event: Event, was_delivered: Bool) {
  now = event.now()
  if now < @caller.highest or not @expects_live(now) { @arrival = none }
  @caller.note(event)
  if was_delivered { @arrival = now }
  if not @expects_live(now) { @arrival = none }
}

fn Watcher.expects_live(self, now: u32) -> Bool {
  @arrival is some(arrival) and Int(now) - arrival <= @caller.timing.max_silence
}

fn Watcher.has_in_window(self, cycle: u32, link_count: Size) -> Bool {
  link_count - @caller.timing.max_age <= cycle <= link_count + @caller.timing.max_lead
}

spec fn Watcher.agrees_with(self, receiver: Receiver) -> Bool {
  @caller == Caller.of(receiver)
    and if @arrival is some(arrival) {
      receiver.deadline == arrival + @caller.timing.max_silence + 1
    } else {
      receiver.is_silent()
    }
}

// No message is delivered outside the window in use, and the link is never live when the last
// delivery arrived more than the max_silence in use ago. After a delivery, it's live until that
// first happens or the count goes back.
pub fn the_timing_in_use_is_obeyed(
  plan: Plan,
  route: Route,
  timing: Timing,
  started: u32,
  saved: Saved,
  events: [Event],
  later: u32,
) -> Bool {
  proved require plan.has(route)
  claim succeeds and result

  var receiver = Receiver.new(plan, route, timing, started, saved)
  var watcher = Watcher { caller: Caller { timing, highest: started } }
  for event in events {
    invariant watcher.agrees_with(receiver)

    delivered = handle(edit receiver, event)
    if delivered is some(cycle) and not watcher.has_in_window(cycle, event.now()) { return false }
    watcher.note(event, delivered is not none)
  }

  watcher.note(:poll(later), false)
  (receiver.state(later) is :live) == watcher.expects_live(later)
}

// The same goes for a stepped receiver, whose window follows its link count.
pub fn the_timing_in_use_is_obeyed_when_stepped(
  plan: Plan,
  route: Route,
  timing: Timing,
  started: u32,
  saved: Saved,
  stepping: Stepping,
  events: [Event],
  later: u32,
) -> Bool {
  proved require plan.has(route) and rival_of(plan, route) is none
  claim succeeds and result

  var receiver =
    SteppedReceiver.new(plan, route, timing, started, saved, stepping.life, stepping.start_number)
  var watcher = Watcher { caller: Caller { timing, highest: started } }
  for event in events {
    invariant watcher.agrees_with(receiver.receiver)

    link_count = receiver.link_count(event.now())
    delivered = handle_stepped(edit receiver, event)
    if delivered is some(cycle) and not watcher.has_in_window(cycle, link_count) { return false }
    watcher.note(event, delivered is not none)
  }

  watcher.note(:poll(later), false)
  (receiver.state(later) is :live) == watcher.expects_live(later)
}
