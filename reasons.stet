// What each rejection means, in terms of what has really been delivered. Only claims use this, and
// it mustn't share the receiver's own way of deciding.
part of receiver

// Whether what the rejection says about a frame that arrives in cycle `now` is so.
spec fn Receiver.is_true_of(self, rejection: Rejection, frame: [u8], now: u32) -> Bool {
  sealed_in = cycle_of(frame, residue_of(@route))
  match rejection {
    :clock_went_back => now < @clock
    :too_short => frame.size < 8
    :damaged => frame.size >= 8 and is_foreign_to(frame, @plan)
    :wrong_sender(route) => @plan.has(route)
      and fits(frame, route)
      and route.receiver == @route.receiver
      and route.sender != @route.sender
    :wrong_receiver(route) =>
      @plan.has(route) and fits(frame, route) and route.receiver != @route.receiver
    :stray_request(route) => is_frame_of(frame, @plan, :request, route)
    :stray_reply(route) => is_frame_of(frame, @plan, :reply, route)
    :unasked | :late | :out_of_step(_) => false  // Only a SteppedReceiver gives these.
    :stale(cycle) => sealed_in == some(cycle) and cycle < now + @shift - @timing.max_age
    :early(cycle) => sealed_in == some(cycle) and cycle > now + @shift + @timing.max_lead
    :before_start(cycle) => sealed_in == some(cycle) and cycle <= @start_cycle
    :repeated(cycle) => sealed_in == some(cycle) and @history.has(cycle)
    :out_of_order(cycle) => sealed_in == some(cycle)
      and not @history.has(cycle)
      and any later in @history { later > cycle }
  }
}

spec fn fits(frame: [u8], route: Route) -> Bool { cycle_of(frame, residue_of(route)) is not none }
