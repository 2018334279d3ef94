// Laws about when the link is live, and about the window, through any changes of timing.
part of receiver

// What a caller should expect, going by its own calls and not by the receiver's records. `arrival`
// is that of the last delivery, until a call finds that the command has ended.
data Watcher { caller: Caller, arrival: u32? }

fn Watcher.of(receiver: Receiver) -> Watcher {
  caller = Caller.of(receiver)
  if receiver.deadline <= caller.highest { return Watcher { caller, arrival: none } }
  Watcher { caller, arrival: u32(receiver.deadline - caller.timing.max_silence - 1) }
}

fn Watcher.note(edit self, event: Event, was_delivered: Bool) {
  now = event.now()

  // This comes before any change of timing, so that a longer max_silence can't revive a command.
  if now < @caller.highest or not @expects_live(now) { @arrival = none }
  @caller.note(event)
  if was_delivered { @arrival = now }
}

fn Watcher.expects_live(self, now: u32) -> Bool {
  @arrival is some(arrival) and Int(now) - arrival <= @caller.timing.max_silence
}

fn Watcher.has_in_window(self, cycle: u32, link_count: Size) -> Bool {
  link_count - @caller.timing.max_age <= cycle <= link_count + @caller.timing.max_lead
}

spec fn Watcher.agrees_with(self, receiver: Receiver) -> Bool {
  @caller == Caller.of(receiver)
    and if @arrival is some(arrival) {
      receiver.deadline == arrival + @caller.timing.max_silence + 1
    } else {
      receiver.is_silent()
    }
}

// No message is delivered outside the window in use. After a delivery, the link is live until that
// arrived more than the max_silence in use ago, or the count goes back. It's then restrictive until
// the next, whatever is rejected and however the timing changes. `new` claims that it starts so.
pub fn the_timing_in_use_is_obeyed(edit receiver: Receiver, events: [Event], later: u32) -> Bool {
  claim result

  var watcher = Watcher.of(receiver)
  for event in events {
    invariant watcher.agrees_with(receiver)

    link_count = receiver.link_count(event.now())
    delivered = handle(edit receiver, event)
    if delivered is some(cycle) and not watcher.has_in_window(cycle, link_count) { return false }
    watcher.note(event, delivered is not none)
  }

  watcher.note(:poll(later), false)
  (receiver.state(later) is :live) == watcher.expects_live(later)
    and receiver.timing == watcher.caller.timing
}

// The same goes for a stepped receiver, so no request or reply makes the link live or keeps it so.
pub fn the_timing_in_use_is_obeyed_when_stepped(
  edit receiver: SteppedReceiver,
  events: [Event],
  later: u32,
) -> Bool {
  claim result

  var watcher = Watcher.of(receiver.receiver)
  for event in events {
    invariant watcher.agrees_with(receiver.receiver)

    link_count = receiver.link_count(event.now())
    delivered = handle_stepped(edit receiver, event)
    if delivered is some(cycle) and not watcher.has_in_window(cycle, link_count) { return false }
    watcher.note(event, delivered is not none)
  }

  watcher.note(:poll(later), false)
  (receiver.state(later) is :live) == watcher.expects_live(later)
    and receiver.timing() == watcher.caller.timing
}

// The last two laws are about the harm, which is an old command that's still in force. They measure
// its age in other ways than from its arrival, and don't use a Watcher.

// A command is never in force more than max_age + max_silence cycles after its own. That's the
// max_age when it arrived, and the max_silence in use.
pub fn no_command_outlasts_both_limits(
  edit receiver: Receiver,
  frame: [u8],
  now: u32,
  events: [Event],
  later: u32,
) -> State? {
  claim if result is some(:live) {
    cycle_of(frame, old receiver.residue) is some(cycle)
      and later <= cycle + old receiver.timing.max_age + receiver.timing.max_silence
  }

  _ = receiver.receive(frame, now) catch _ { return none }
  for event in events {
    invariant receiver.is_silent() or receiver.deadline == now + receiver.timing.max_silence + 1

    if handle(edit receiver, event) is not none { return none }
  }

  receiver.state(later)
}

// Whenever `now` changes, in either direction, at least a cycle has passed. A command never stays
// in force through more of those changes than the max_silence in use.
pub fn no_count_prolongs_a_command(
  edit receiver: Receiver,
  frame: [u8],
  now: u32,
  events: [Event],
) -> Bool {
  claim result

  _ = receiver.receive(frame, now) catch _ { return true }
  var caller = Caller.of(receiver), latest = now, changes = 0
  for event in events {
    invariant caller == Caller.of(receiver)
    invariant receiver.is_silent()
      or (receiver.clock == latest
        and changes + receiver.deadline - latest <= caller.timing.max_silence + 1)

    caller.note(event)
    if handle(edit receiver, event) is not none { return true }
    if event.now() != latest { changes += 1 }
    latest = event.now()
  }

  changes <= caller.timing.max_silence or receiver.state(latest) is :restrictive
}
