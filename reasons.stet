// What each rejection means, in terms of what has really been delivered. Only claims use this, and
// it mustn't share the receiver's own way of deciding.
part of receiver

// Whether what the rejection says about a frame that arrives in cycle `now` is so.
spec fn Receiver.is_true_of(self, rejection: Rejection, frame: [u8], now: u32) -> Bool {
  sealed_in = cycle_of(frame, residue_of(@route))
  match rejection {
    :clock_went_back => now < @clock
    :too_short => frame.size < 8
    :damaged => frame.size >= 8 and is_foreign_to(frame, @plan)
    :wrong_sender(route) => @plan.has(route)
      and fits(frame, route)
      and route.receiver == @route.receiver
      and route.sender != @route.sender
    :wrong_receiver(route) =>
      @plan.has(route) and fits(frame, route) and route.receiver != @route.receiver
    :stray_request(route) => is_frame_of(frame, @plan, :request, route)
    :stray_reply(route) => is_frame_of(frame, @plan, :reply, route)
    :unasked | :late | :out_of_step(_) => false  // Only a SteppedReceiver gives these.
    :stale(cycle) => sealed_in == some(cycle) and cycle < now + @shift - @timing.max_age
    :early(cycle) => sealed_in == some(cycle) and cycle > now + @shift + @timing.max_lead
    :before_start(cycle) => sealed_in == some(cycle) and cycle <= @last_barred
    :repeated(cycle) => sealed_in == some(cycle) and @history.has(cycle)
    :out_of_order(cycle) => sealed_in == some(cycle)
      and not @history.has(cycle)
      and any later in @history { later > cycle }
  }
}

spec fn fits(frame: [u8], route: Route) -> Bool { cycle_of(frame, residue_of(route)) is not none }

spec fn SteppedReceiver.is_true_of(self, rejection: Rejection, frame: [u8], now: u32) -> Bool {
  is_own_reply = is_frame_of(frame, @receiver.plan, :reply, @receiver.route)
  is_in_step = @last_in_step is some(last) and now <= last
  match rejection {
    :unasked => is_own_reply and not @is_answered_by(frame, now)
    :late =>
      @is_answered_by(frame, now) and now - Contents.of(frame).asked_at > @receiver.timing.max_age
    :out_of_step(cycle) =>
      cycle_of(frame, residue_of(@receiver.route)) == some(cycle) and not is_in_step
    :stale(_) | :early(_) | :before_start(_) | :repeated(_) | :out_of_order(_) =>
      is_in_step and @receiver.is_true_of(rejection, frame, now)
    else => @receiver.is_true_of(rejection, frame, now)
  }
}

// Whether the frame could be a reply to a request of this start, since the count last went back.
spec fn SteppedReceiver.is_answered_by(self, frame: [u8], now: u32) -> Bool {
  if not is_frame_of(frame, @receiver.plan, :reply, @receiver.route) { return false }
  reply = Contents.of(frame)
  reply.start_number == @start_number
    and @first_standing <= reply.serial < @requests
    and reply.asked_at <= now
    and reply.link_count >= @link_count_at_start
}
