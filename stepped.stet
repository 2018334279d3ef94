// A receiving end that agrees on a count with its sender over the link.
part of receiver

// The route's requests and replies would be intact messages of its rival.
pub data NoExchange { route: Route, rival: Route }

NoExchange is Shown {
  fn text(self) -> Text {
    "an exchange on {@route} could be confused with messages on {@rival}: renumber a station"
  }
}

pub unique type SteppedReceiver {
  receiver: Receiver,
  step_life: u32,
  start_number: u64,
  // It covers the saved cycle, and no request carries less. It's the bar until the first reply.
  link_count_at_start: u32,
  // The requests from `first_standing` up to `requests` were made since the count last went back.
  first_standing: Int,
  requests: Int,
  has_had_reply: Bool,
  // The last cycle of the caller's own count in which it's in step. It's none before the first
  // reply, and after the count goes back.
  pub readonly last_in_step: Int?,
}
  claim 0 <= @first_standing <= @requests
  claim rival_of(@receiver.plan, @receiver.route) is none
  claim @link_count_at_start <= @receiver.last_barred
  claim @has_had_reply
    or (@last_in_step is none
      and @receiver.history.is_empty()
      and @receiver.last_barred == @link_count_at_start)

// Makes a receiver that starts out restrictive and out of step. A reply keeps it in step until
// `step_life` cycles after its request. No earlier start on the route may have had `start_number`.
pub fn SteppedReceiver.new(
  plan: Plan,
  route: Route,
  timing: Timing,
  now: u32,
  saved: Saved,
  step_life: u32,
  start_number: u64,
) -> SteppedReceiver fails NotInPlan | NoExchange {
  claim succeeds == (plan.has(route) and rival_of(plan, route) is none)
  claim if succeeds {
    identical(result.receiver.plan, plan)
      and result.receiver.route == route
      and result.receiver.timing == timing
      and result.receiver.clock == now
      and result.step_life == step_life
      and result.start_number == start_number
  }

  claim if succeeds {
    result.link_count(now) == result.link_count_at_start
      and result.link_count_at_start
        == if saved is :cycle(cycle) and cycle > now { cycle } else { now }
  }

  claim if succeeds {
    result.requests == 0 and not result.has_had_reply and result.deadline() == 0
  }

  link_count_at_start = u32(max(Int(now), last_barred_by(saved)))
  shift = link_count_at_start - now
  receiver = Receiver.start(plan, route, timing, now, shift, last_barred: link_count_at_start)
  if rival_of(plan, route) is some(rival) { fail NoExchange { route, rival } }
  SteppedReceiver {
    receiver,
    step_life,
    start_number,
    link_count_at_start,
    first_standing: 0,
    requests: 0,
    has_had_reply: false,
    last_in_step: none,
  }
}

// Returns a request to send to the route's sender. Earlier ones still stand.
pub fn SteppedReceiver.ask(edit self, now: u32) -> [u8; exchange_size] fails Refusal {
  claim if now < old @receiver.clock {
    fails :clock_went_back
  } else if old @link_count(now) > 0xffff_ffff {
    fails :out_of_cycles
  } else {
    succeeds
  }

  claim if succeeds {
    is_frame_of(result, @receiver.plan, :request, @receiver.route)
      and Contents.of(result).link_count == @link_count(now)
      and Contents.of(result).asked_at == now
      and Contents.of(result).start_number == @start_number
      and Contents.of(result).serial == old @requests
  }

  claim @requests == old @requests + if succeeds { 1 } else { 0 }
  claim @follows(old self, now) and @has_only_observed(old self, now)
  claim never allocates

  @observe(now)
  if now < @receiver.clock { fail :clock_went_back }
  link_count = u32.of(@link_count(now)) else fail :out_of_cycles
  serial = u64(@requests)
  @requests += 1
  request = Contents { start_number: @start_number, serial, asked_at: now, link_count }
  request.as_request(@receiver.route)
}

// Takes any frame that arrived in cycle `now`. It returns the delivery for a message, and none for
// a reply that it accepts, or fails with the reason that the frame can't be used.
pub fn SteppedReceiver.receive(edit self, frame: [u8], now: u32) -> Delivery? fails Rejection {
  from frame

  spec before = old self
  spec went_back = now < before.receiver.clock
  spec timing = before.receiver.timing

  // It delivers exactly the messages that come in step, for a new cycle in the window.
  spec sealed_in = cycle_of(frame, before.receiver.residue)
  claim (succeeds and result is not none)
    == (not went_back
      and before.last_in_step is some(last)
      and now <= last
      and sealed_in is some(cycle)
      and cycle > before.receiver.newest_cycle
      and before.link_count(now) - timing.max_age
        <= cycle
        <= before.link_count(now) + timing.max_lead)

  claim if succeeds and result is some(delivery) {
    sealed_in == some(delivery.cycle)
      and delivery.payload == frame[..frame.size - 8]
      and @receiver.history == before.receiver.history + [delivery.cycle]
      and @deadline() == now + timing.max_silence + 1
      and @receiver.shift == before.receiver.shift
      and @receiver.last_barred == before.receiver.last_barred
      and @last_in_step == before.last_in_step
  }

  // It accepts exactly the replies to requests that stand, and are at most max_age cycles old.
  claim (succeeds and result is none)
    == (not went_back
      and before.is_answered_by(frame, now)
      and now - Contents.of(frame).asked_at <= timing.max_age)

  claim if succeeds and result is none { @has_taken_reply(before, Contents.of(frame), now) }

  // The reason that it gives is true, and a rejection changes no more than `state` would.
  claim if went_back { fails :clock_went_back }
  claim if fails rejection { before.is_true_of(rejection, frame, now) }
  claim if fails { @has_only_observed(before, now) }

  claim @follows(before, now) and @requests == before.requests
  claim never allocates
  claim never panics

  @observe(now)
  message = @receiver.read_message(frame, now) catch rejection {
    if rejection != :stray_reply(@receiver.route) { fail rejection }
    @accept_reply(Contents.of(frame))
    return none
  }

  is_in_step = @last_in_step is some(last) and now <= last
  if not is_in_step { fail :out_of_step(message.cycle) }
  @receiver.accept(message.cycle)
  message
}

// Returns the link's state in cycle `now`, as `Receiver.state` does. The link can be live while
// the receiver is out of step.
pub fn SteppedReceiver.state(edit self, now: u32) -> State {
  claim (result is :live) == (now < @deadline())
  claim @follows(old self, now) and @has_only_observed(old self, now) and @requests == old @requests
  claim never allocates
  claim never panics

  @observe(now)
  @receiver.state(now)
}

// Uses a new timing from cycle `now` on, as `Receiver.change_timing` does. The new `max_age` also
// decides whether a reply is late, even to an earlier request.
pub fn SteppedReceiver.change_timing(edit self, timing: Timing, now: u32) fails Refusal {
  claim if now < old @receiver.clock { fails :clock_went_back } else { succeeds }
  claim @receiver.has_changed_timing(old @receiver, timing, now)

  // The step and the requests stand, unless the count went back.
  claim if succeeds {
    identical(self, SteppedReceiver { ..old self, receiver: @receiver })
  }

  claim if fails {
    @follows(old self, now) and @has_only_observed(old self, now) and @requests == old @requests
  }

  claim never allocates
  claim never panics

  @observe(now)
  @receiver.change_timing(timing, now)
}

// Returns the timing in use.
pub fn SteppedReceiver.timing(self) -> Timing { @receiver.timing }

// Returns the first cycle of the caller's own count in which the link is restrictive, as things
// stand. It's 0 before the first delivery, and after the count goes back. No reply moves it.
pub fn SteppedReceiver.deadline(self) -> Int { @receiver.deadline }

// Returns the link count when the caller's own is `now`. It may be past the last cycle.
pub fn SteppedReceiver.link_count(self, now: u32) -> Int { @receiver.link_count(now) }

// Once the caller's count has gone back, it no longer says how old a request or the step is.
fn SteppedReceiver.observe(edit self, now: u32) {
  if now < @receiver.clock {
    @last_in_step = none
    @first_standing = @requests
  }

  @receiver.observe(now)
}

fn SteppedReceiver.accept_reply(edit self, reply: Contents) fails Rejection {
  if not @has_asked_for(reply) { fail :unasked }
  if @receiver.clock - reply.asked_at > @receiver.timing.max_age { fail :late }

  // The reply may have been made at any time since its request. Supposing the earliest can make a
  // message look older than it is. It only looks younger, by one cycle, if the sender's count ticks
  // partway through this end's cycles.
  if reply.link_count > @link_count(reply.asked_at) {
    @receiver.shift = reply.link_count - reply.asked_at
  }

  if not @has_had_reply { @receiver.bar_up_to(reply.link_count) }
  @has_had_reply = true
  step_end = Int(reply.asked_at) + @step_life
  @last_in_step = max(step_end, @last_in_step else step_end)
}

// The last two tests only matter if a start number is used twice. They keep a reply to the earlier
// start from lifting the bar on the saved cycle, or from answering a request that's still to come.
fn SteppedReceiver.has_asked_for(self, reply: Contents) -> Bool {
  reply.start_number == @start_number
    and @first_standing <= reply.serial < @requests
    and reply.link_count >= @link_count_at_start
    and reply.asked_at <= @receiver.clock
}

// Replaces the bar of a receiver that has yet to deliver.
fn Receiver.bar_up_to(edit self, cycle: u32) {
  proved require @history.is_empty()

  @last_barred = cycle
  @newest_cycle = cycle
}

// What every call in cycle `now` does and leaves alone, unless it changes the timing.
spec fn SteppedReceiver.follows(self, before: SteppedReceiver, now: u32) -> Bool {
  went_back = now < before.receiver.clock
  @receiver.clock == max(before.receiver.clock, now)
    and @first_standing == (if went_back { before.requests } else { before.first_standing })
    and identical(@receiver.plan, before.receiver.plan)
    and @receiver.route == before.receiver.route
    and @receiver.timing == before.receiver.timing
    and @step_life == before.step_life
    and @start_number == before.start_number
    and @link_count_at_start == before.link_count_at_start
}

// What's so after a call that takes neither a message nor a reply.
spec fn SteppedReceiver.has_only_observed(self, before: SteppedReceiver, now: u32) -> Bool {
  went_back = now < before.receiver.clock
  @receiver.deadline == (if went_back { 0 } else { before.receiver.deadline })
    and @last_in_step == (if went_back { none } else { before.last_in_step })
    and @has_had_reply == before.has_had_reply
    and @receiver.shift == before.receiver.shift
    and @receiver.last_barred == before.receiver.last_barred
    and @receiver.history == before.receiver.history
}

// What's so after it accepts a reply.
spec fn SteppedReceiver.has_taken_reply(
  self,
  before: SteppedReceiver,
  reply: Contents,
  now: u32,
) -> Bool {
  step_end = reply.asked_at + @step_life
  @link_count(now) == max(before.link_count(now), reply.link_count + (now - reply.asked_at))
    and @last_in_step is some(last)
    and last
      == (if before.last_in_step is some(earlier) { max(earlier, step_end) } else { step_end })
    and @has_had_reply
    and @receiver.last_barred
      == (if before.has_had_reply { before.receiver.last_barred } else { Int(reply.link_count) })
    and @receiver.deadline == before.receiver.deadline
    and @receiver.history == before.receiver.history
}
