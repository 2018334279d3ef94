// A receiving end that agrees on a count with its sender over the link.
part of receiver

// The route's requests and replies would be intact messages of its rival.
pub data NoExchange { route: Route, rival: Route }

NoExchange is Shown {
  fn text(self) -> Text {
    "an exchange on {@route} could be confused with messages on {@rival}: renumber a station"
  }
}

pub unique type SteppedReceiver {
  receiver: Receiver,
  step_life: u32,
  start_number: u64,
  // The link count at the start, which covers the saved cycle. No request carries less.
  first_count: u32,
  // The requests from `first_standing` up to `requests` were made since the count last went back.
  first_standing: Int,
  requests: Int,
  has_had_reply: Bool,
  // The last cycle of the caller's own count in which it's in step. It's none before the first
  // reply, and after the count goes back.
  pub readonly last_in_step: Int?,
}
  claim 0 <= @first_standing <= @requests
  claim rival_of(@receiver.plan, @receiver.route) is none
  claim @first_count <= @receiver.start_cycle
  claim @has_had_reply
    or (@last_in_step is none
      and @receiver.history.is_empty()
      and @receiver.start_cycle == @first_count)

// Makes a receiver that starts out restrictive and out of step. A reply keeps it in step until
// `step_life` cycles after its request. No earlier start on the route may have had `start_number`.
pub fn SteppedReceiver.new(
  plan: Plan,
  route: Route,
  timing: Timing,
  now: u32,
  saved: Saved,
  step_life: u32,
  start_number: u64,
) -> SteppedReceiver fails NotInPlan | NoExchange {
  var receiver = Receiver.new(plan, route, timing, now, saved)
  if rival_of(plan, route) is some(rival) { fail NoExchange { route, rival } }
  first_count = match saved {
    :nothing => now
    :cycle(cycle) => max(now, cycle)
  }

  receiver.shift = first_count - now
  receiver.bar_up_to(first_count)
  SteppedReceiver {
    receiver,
    step_life,
    start_number,
    first_count,
    first_standing: 0,
    requests: 0,
    has_had_reply: false,
    last_in_step: none,
  }
}

// Returns a request to send to the route's sender. Earlier ones still stand.
pub fn SteppedReceiver.ask(edit self, now: u32) -> [u8; exchange_size] fails Refusal {
  @observe(now)
  if now < @receiver.clock { fail :clock_went_back }
  link_count = u32.of(@link_count(now)) else fail :out_of_cycles
  serial = u64(@requests)
  @requests += 1
  request = Contents { start_number: @start_number, serial, asked_at: now, link_count }
  request.as_request(@receiver.route)
}

// Takes any frame that arrived in cycle `now`. It returns the delivery for a message, and none for
// a reply that it accepts, or fails with the reason that the frame can't be used.
pub fn SteppedReceiver.receive(edit self, frame: [u8], now: u32) -> Delivery? fails Rejection {
  from frame

  @observe(now)
  message = @receiver.read_message(frame, now) catch rejection {
    if rejection != :stray_reply(@receiver.route) { fail rejection }
    @accept_reply(Contents.of(frame))
    return none
  }

  is_in_step = @last_in_step is some(last) and now <= last
  if not is_in_step { fail :out_of_step(message.cycle) }
  @receiver.accept(message.cycle)
  message
}

// These three are as they are for a Receiver.
pub fn SteppedReceiver.state(edit self, now: u32) -> State {
  @observe(now)
  @receiver.state(now)
}

pub fn SteppedReceiver.deadline(self) -> Int { @receiver.deadline }

pub fn SteppedReceiver.link_count(self, now: u32) -> Int { @receiver.link_count(now) }

// Once the caller's count has gone back, it no longer says how old a request or the step is.
fn SteppedReceiver.observe(edit self, now: u32) {
  if now < @receiver.clock {
    @last_in_step = none
    @first_standing = @requests
  }

  @receiver.observe(now)
}

fn SteppedReceiver.accept_reply(edit self, reply: Contents) fails Rejection {
  if not @has_asked_for(reply) { fail :unasked }
  if @receiver.clock - reply.asked_at > @receiver.timing.max_age { fail :late }

  // The reply may have been made at any time since its request. Supposing the earliest can make a
  // message look older than it is, but never younger.
  if reply.link_count > @link_count(reply.asked_at) {
    @receiver.shift = reply.link_count - reply.asked_at
  }

  if not @has_had_reply { @receiver.bar_up_to(reply.link_count) }
  @has_had_reply = true
  step_end = Int(reply.asked_at) + @step_life
  @last_in_step = max(step_end, @last_in_step else step_end)
}

// The last two tests only matter if a start number is used twice. They keep a reply to the earlier
// start from lifting the bar on the saved cycle, or from answering a request that's still to come.
fn SteppedReceiver.has_asked_for(self, reply: Contents) -> Bool {
  reply.start_number == @start_number
    and @first_standing <= reply.serial < @requests
    and reply.link_count >= @first_count
    and reply.asked_at <= @receiver.clock
}

// Replaces the bar of a receiver that has yet to deliver.
fn Receiver.bar_up_to(edit self, cycle: u32) {
  proved require @history.is_empty()

  @start_cycle = cycle
  @newest_cycle = cycle
}
