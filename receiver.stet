// The receiving end of a route.
part reasons, stepped
part laws/age, laws/calls, laws/order, laws/silence, laws/verdicts

import ./checks { Residue, cycle_of, senders_differ, take_apart }
import ./exchange_frames {
  Contents, exchange_size, identify, is_foreign_to, is_frame_of, is_sealed_as, rival_of,
}
import ./plan { NotInPlan, Plan, Route, residue_of }
import ./recent { Recent, reach }
import ./refusal { Refusal }
import ./saved { Saved, last_barred_by }
import ./sender { Sender }

// All of these are counts of cycles.
pub data Timing {
  // How far a message's cycle may be behind the receiver's, through delay or a slow sender's count.
  // If the two ends' cycles don't begin together, a message can really be one cycle older.
  max_age: u16,
  // How far it may be ahead, when the sender's count is ahead of the receiver's.
  max_lead: u16,
  // How long the link stays live after the cycle in which a message was accepted.
  max_silence: u32,
}

// The number in a case is the cycle in which the message was sealed.
pub type Rejection =
  | clock_went_back
  | too_short
  | damaged
  | wrong_sender(Route)
  | wrong_receiver(Route)
  | stray_request(Route)
  | stray_reply(Route)
  | unasked
  | late
  | out_of_step(u32)
  | stale(u32)
  | early(u32)
  | before_start(u32)
  | repeated(u32)
  | out_of_order(u32)

Rejection is Shown {
  fn text(self) -> Text {
    match self {
      :clock_went_back => "the receiver's cycle count went backward"
      :too_short => "too short to hold its checks"
      :damaged => "damaged, or from a route that isn't in the plan"
      :wrong_sender(route) => "misrouted: it's from station {route.sender}"
      :wrong_receiver(route) => "misrouted: it's from station {route.sender} to {route.receiver}"
      :stray_request(route) => "not for this end: it's a request on {route}"
      :stray_reply(route) => "not for this end: it's a reply on {route}"
      :unasked => "unasked: it's a reply to no request that still stands"
      :late => "late: it's a reply to a request that's too old"
      :out_of_step(cycle) => "out of step: there's no telling how old cycle {cycle} is"
      :stale(cycle) => "stale: it was sealed in cycle {cycle}"
      :early(cycle) => "early: it was sealed for cycle {cycle}"
      :before_start(cycle) => "cycle {cycle} may have been delivered before this receiver started"
      :repeated(cycle) => "repeated: cycle {cycle} has already been delivered"
      :out_of_order(cycle) => "out of order: cycle {cycle} was overtaken by a later one"
    }
  }
}

// The payload borrows from the frame.
pub data Delivery { cycle: u32, payload: [u8] }

// The last delivery may only be acted on while the link is live. An earlier one never may, even if
// the last couldn't be saved.
pub type State = live | restrictive

// It's unique because a copy would accept each message a second time.
pub unique type Receiver {
  plan: Plan,
  route: Route,
  residue: Residue,
  pub readonly timing: Timing,
  // The latest cycle that the caller has given as `now`.
  clock: u32,
  // How far the link count is ahead of the caller's own. Only a SteppedReceiver moves it from 0.
  shift: u32,
  // An earlier receiver for the route may have accepted any cycle of the link count up to this one.
  last_barred: Int,
  // Only a later cycle than this can be accepted.
  newest_cycle: Int,
  delivered: Recent,
  // Every cycle that this receiver has delivered, in order.
  history: ProofOnly<List<u32>>,
  // The first cycle in which the link is restrictive, unless another message is accepted or the
  // timing is changed. It's 0 before the first delivery, and after the count goes back.
  pub readonly deadline: Int,
}
  claim @residue == residue_of(@route) and @plan.has(@route)

  // The newest delivery may be ahead of the window in use, but not of the widest.
  claim @last_barred <= @newest_cycle <= max(@last_barred, @clock + @shift + u16.max_value())
  claim every cycle in @history { @last_barred < cycle <= @newest_cycle }
  claim @newest_cycle == if @history.last() is some(last) { Int(last) } else { @last_barred }

  // Only a delivery can put the deadline ahead of a caller's count.
  claim if @history.is_empty() { @deadline == 0 } else { @deadline >= 0 }
  claim @is_silent() or 0 <= @deadline - @timing.max_silence - 1 <= @clock

  // It remembers nothing but deliveries, and only forgets those that no window can reach.
  claim @delivered.lowest_open() <= (@history.last() else 0)
  claim every cycle: u32 {
    if @delivered.has(cycle) { @history.has(cycle) }
  }

  claim every cycle in @history {
    if cycle >= @newest_cycle - reach { @delivered.has(cycle) }
  }

// Makes a receiver that starts out restrictive, and accepts cycles after both the saved one and
// `now + timing.max_lead`. One that ran before a restart could have accepted any of the others.
// With nothing saved, that sum mustn't be less than any earlier receiver's was at its highest.
pub fn Receiver.new(plan: Plan, route: Route, timing: Timing, now: u32, saved: Saved) -> Receiver
    fails NotInPlan {
  claim succeeds == plan.has(route)
  claim if succeeds {
    identical(result.plan, plan) and result.route == route and result.timing == timing
  }

  claim if succeeds {
    result.clock == now and result.shift == 0 and result.is_silent()
  }

  claim if succeeds {
    result.newest_cycle == result.last_barred and result.history.is_empty()
  }

  claim if succeeds {
    result.last_barred
      == if saved is :cycle(cycle) and cycle > now + timing.max_lead {
        Int(cycle)
      } else {
        now + timing.max_lead
      }
  }

  last_barred = max(Int(now) + timing.max_lead, last_barred_by(saved))
  Receiver.start(plan, route, timing, now, shift: 0, last_barred: last_barred)
}

// The two kinds of receiver differ in the shift and the bar that they start with.
inline fn Receiver.start(
  plan: Plan,
  route: Route,
  timing: Timing,
  now: u32,
  shift: u32,
  last_barred: Int,
) -> Receiver fails NotInPlan {
  if not plan.has(route) { fail NotInPlan { route } }
  Receiver {
    plan,
    route,
    residue: residue_of(route),
    timing,
    clock: now,
    shift,
    last_barred,
    newest_cycle: last_barred,
    delivered: Recent.new(),
    history: proof_only([]),
    deadline: 0,
  }
}

// Delivers a frame that arrived in cycle `now`, or fails with the reason that it can't be used.
pub fn Receiver.receive(edit self, frame: [u8], now: u32) -> Delivery fails Rejection {
  from frame

  // It accepts exactly the frames whose checks fit this route and a new cycle in the window.
  spec sealed_in = cycle_of(frame, old @residue)
  claim succeeds
    == (now >= old @clock
      and sealed_in is some(cycle)
      and cycle > old @newest_cycle
      and now + @shift - @timing.max_age <= cycle <= now + @shift + @timing.max_lead)
  claim if succeeds {
    sealed_in == some(result.cycle) and result.payload == frame[..frame.size - 8]
  }

  claim if succeeds {
    @newest_cycle == result.cycle and @deadline == now + @timing.max_silence + 1
  }

  claim if succeeds { @history == old @history + [result.cycle] }

  // The reason that it gives is true.
  claim if now < old @clock { fails :clock_went_back }
  claim if fails rejection { (old self).is_true_of(rejection, frame, now) }

  // A rejection never postpones the deadline, and only cuts it short if the count went back.
  claim if fails {
    identical(self, Receiver { ..old self, clock: @clock, deadline: @deadline })
      and @deadline <= old @deadline
      and @deadline == if now < old @clock { 0 } else { old @deadline }
  }

  claim @clock == max(old @clock, now) and @last_barred == old @last_barred and @shift == old @shift
  claim identical(@plan, old @plan) and @route == old @route and @timing == old @timing
  claim never allocates
  claim never panics

  @observe(now)
  message = @read_message(frame, now)
  @accept(message.cycle)
  message
}

// Returns what a frame holds, if it's an intact message of this route, however old.
inline fn Receiver.read_message(self, frame: [u8], now: u32) -> Delivery fails Rejection {
  from frame

  if now < @clock { fail :clock_went_back }
  (payload, residue) = take_apart(frame) else fail :too_short
  cycle = residue.cycle_on(@residue) else fail @explain_mismatch(frame, residue)
  Delivery { cycle, payload }
}

// Records the delivery of an intact message of this route, or fails if it isn't fresh.
inline fn Receiver.accept(edit self, cycle: u32) fails Rejection {
  if @objection_to(cycle) is some(rejection) { fail rejection }

  @delivered.add(cycle)
  @newest_cycle = cycle
  @history = proof_only(@history + [cycle])
  @deadline = Int(@clock) + @timing.max_silence + 1
}

// Returns the link count when the caller's own is `now`. The window follows it.
pub fn Receiver.link_count(self, now: u32) -> Int { Int(now) + @shift }

// Returns the link's state in cycle `now`. It records `now`, so that a count that goes backward or
// wraps around can't bring a silent link back to life.
pub fn Receiver.state(edit self, now: u32) -> State {
  claim (result is :live) == (now < @deadline)
  claim @deadline == if now < old @clock { 0 } else { old @deadline }
  claim identical(self, Receiver { ..old self, clock: max(old @clock, now), deadline: @deadline })
  claim never allocates
  claim never panics

  @observe(now)
  if now < @deadline { :live } else { :restrictive }
}

// Uses a new timing from cycle `now` on. A command that's in force gets a new deadline, counted
// from its arrival. One whose deadline has come stays ended, since only a delivery ends a silence.
pub fn Receiver.change_timing(edit self, timing: Timing, now: u32) fails Refusal {
  claim if now < old @clock { fails :clock_went_back } else { succeeds }
  claim @has_changed_timing(old self, timing, now)
  claim never allocates
  claim never panics

  @observe(now)
  if now < @clock { fail :clock_went_back }
  if now < @deadline { @deadline += Int(timing.max_silence) - @timing.max_silence }
  @timing = timing
}

// Records the caller's count. Once that has gone back, it no longer says how old the last delivery
// is, even after it catches up, so the link stays restrictive until the next one.
fn Receiver.observe(edit self, now: u32) {
  if now < @clock { @deadline = 0 } else { @clock = now }
}

fn Receiver.explain_mismatch(self, frame: [u8], residue: Residue) -> Rejection {
  proved require residue.is_left_by(frame)

  (kind, other) = identify(@plan, frame, residue) else return :damaged
  match kind {
    :message if other.receiver == @route.receiver => :wrong_sender(other)
    :message => :wrong_receiver(other)
    :request => :stray_request(other)
    :reply => :stray_reply(other)
  }
}

// Returns what's wrong with an intact message of this route, if it isn't fresh.
fn Receiver.objection_to(self, cycle: u32) -> Rejection? {
  age = @link_count(@clock) - cycle
  if age > @timing.max_age { return :stale(cycle) }
  if -age > @timing.max_lead { return :early(cycle) }
  if cycle > @newest_cycle { return none }
  if cycle <= @last_barred { return :before_start(cycle) }
  if @delivered.has(cycle) { :repeated(cycle) } else { :out_of_order(cycle) }
}

spec fn Receiver.is_silent(self) -> Bool { @deadline <= @clock }

// What's so after a call of change_timing, whether or not it was refused.
spec fn Receiver.has_changed_timing(self, before: Receiver, timing: Timing, now: u32) -> Bool {
  if now < before.clock { return identical(self, Receiver { ..before, deadline: 0 }) }
  arrival = before.deadline - before.timing.max_silence - 1
  identical(self, Receiver { ..before, timing, clock: now, deadline: @deadline })
    and @deadline
      == (if now < before.deadline { arrival + timing.max_silence + 1 } else { before.deadline })
}
