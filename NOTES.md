# Notes

## Rules that must always hold
1. **Order.** A receiver never accepts an undamaged message twice, or after one of a later cycle, in
   cycles 0 to 2^32 - 1. Given a saved cycle at each start, none is acted on twice or out of that
   order through any exchanges and restarts of either end, whatever happens to the count, the timing
   or the plan.
2. **What's rejected.** A message is never delivered if it's outside the window that's in use when
   it arrives. Nor is one that's damaged, from the wrong cabinet or for another cabinet, short of a
   chance match of both checks. The checks cover the payload's size too, and they guard requests and
   replies as well as they do messages.
3. **What's delivered.** A fresh, intact message from the right cabinet is always delivered, exactly
   as it was sent, unless its cycle is barred or a stepped receiver is out of step. An ordinary
   receiver bars the cycles up to the greater of the saved one and its first `now + max_lead`. A
   stepped one bars those up to the count in the first reply that it accepts. Neither bars others.
4. **Silence.** The link is restrictive once the last delivery arrived more than the `max_silence`
   in use ago, by the receiver's own count, or once that count has gone back by even one step. No
   rejected frame or reply postpones that. The next delivery ends it, with no operator, and nothing
   else does, so a longer `max_silence` never brings back a command whose deadline has passed.
5. **Confusion.** A plan is refused if two senders' check values could be confused at any two
   cycles, even outside the window. No undamaged request, reply or message of the plan is taken for
   another kind, or for another route's. Where one could be, that route's exchange is refused, and
   not the plan.
6. **Reasons.** The reason that either end gives for rejecting an undamaged frame of the plan is a
   true one, even for a cycle that a wider window has brought back into view.
7. **Age.** While both counts tick at one rate and neither end restarts, a stepped receiver never
   delivers a message more than `max_age + 1` cycles after it was sealed, by the `max_age` in use,
   however frames are lost, delayed or repeated. If the ends' cycles begin together, it's `max_age`.
8. **Link counts.** An end's link count is its own count plus a shift that never shrinks. It never
   wraps: past 2^32 - 1, an end refuses to seal, ask or reply.

For stations that follow README.md:

9. **Failed saves.** A command never stays in force once a later delivery couldn't be saved. The box
   falls back in that cycle, and stays so until it acts on a later one.
10. **The order of sealing.** The box never acts on a command that was sealed before one that it has
    already acted on, through any restarts of either end. For that, a sender never seals a cycle up
    to its saved one.
11. **Outages.** On a line as fast as README.md asks, the link comes back by itself after any
    outage. That takes at most 20 cycles on a line that loses its frames. One that keeps them has to
    empty its buffers first.

## Other rules
- With a `max_lead` of 20,000, a burst of 37 bits can be delivered as a later cycle, and true
  messages are then rejected until the count passes that one. If it was saved, a restart won't help.
- With random station numbers, about 1% of plans of 10,000 routes are refused, and most of 100,000.
- A delivery that wasn't saved, and so wasn't acted on, may be delivered again after a restart.
- Cycle 0 can be sealed but is never delivered, since even a receiver that starts at 0 bars it.
- After cycle 2^32 - 1 of the link count, start both ends again at 0 with new station numbers, or
  old messages would be fresh again. The new routes have nothing saved.
- While `now` is below the highest that a receiver has been given, it's restrictive and rejects
  everything. A `now` that's far in the future by mistake therefore calls for a new receiver.
  That one starts at the true count. If a message was acted on under the mistaken one, the saved
  cycle keeps the link down until the count gets there, or the route has new station numbers.
- A route that isn't in the plan isn't checked against it. If it's to another station, it has a
  chance of one in 2^32 of clashing with each route that is. Its requests and replies have that
  chance wherever it goes. If it's a listed route but for 0x4c494e4b xored into its sender, its
  24-byte messages in cycles 1 and 2 pass for that route's request and reply.
- With nothing saved, a new sender doesn't know which cycles the last one sealed. If it seals one
  again, at most one of the two messages is delivered, even if their payloads differ. The other is
  called a repeat.
- A cabinet that can't save still replies.
- A payload may be empty, and a station may have a route to itself. Avoid route 0 to 0, whose empty
  message in the last cycle is eight bytes of 0xff, just like a line that's stuck high.
- With an exchange, a count that's far in the future by mistake spreads to the other end. To undo
  that, restart both ends with new station numbers, since both may have saved that count, and frames
  with it may still be about.
- A reply whose count is below the receiver's first link count is unasked, since no request of this
  start could have had it. So rule 1 holds even if a start number is used twice.
- A reply that's accepted after more than the step life moves the link count, but doesn't bring the
  receiver into step.
- Falling out of step doesn't end a command that's in force. Only the deadline does.
- A sender may seal at an own count below one at which it has replied. Only replying is refused.
- A sender replies to every copy of a request, however old, since it can't tell a request's age.
