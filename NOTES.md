# Notes

## Open questions about the spec
1. Should the 20 cycles in which a narrow line comes back also hold if it keeps its frames through
   an outage, and doesn't lose them? They're taken not to, since a full buffer alone can take longer
   than that to empty. Such a line still comes back by itself.

## Rules that must always hold
1. A receiver never accepts an undamaged message twice, or after a later one, in cycles 0 to
   2^32 - 1. Given a saved cycle at each start, none is acted on twice or out of order through any
   number of exchanges and restarts of either end, whatever happens to the count, the timing or the
   plan. "Later" and "out of order" mean by cycle. Rule 13 is about when a message was sealed.
2. A message that's damaged, from the wrong cabinet, for another cabinet or outside the receive
   window is never acted on, short of a chance match of both checks. The checks cover the payload's
   size too. Requests and replies are guarded as well as messages are.
3. A plan is refused if two senders' check values could be confused at any two cycles, even outside
   the receive window. No undamaged request, reply or message of the plan is taken for another kind,
   or for another route's. Where one could be, that route's exchange is refused, and not the plan.
4. A rejected frame or a reply never postpones the silence deadline, which counts from the last
   delivery's arrival, by the receiver's own count.
5. After silence, or a count that went back by even one step, the link is restrictive, and stays so
   until a fresh message is accepted. That ends it, with no operator. A change of timing doesn't, so
   a longer `max_silence` never brings back a command whose deadline has passed.
6. A fresh, intact message from the right cabinet is always delivered, exactly as it was sent,
   unless its cycle is barred or a stepped receiver is out of step. An ordinary receiver bars those
   up to the greater of the saved cycle and its first `now + max_lead`, and no others. A stepped one
   bars those up to the count in the first reply that it accepts, and no others.
7. The reason that either end gives for rejecting an undamaged frame of the plan is a true one,
   even for a cycle that a wider window has brought back into view.
8. While both counts tick at one rate and neither end restarts, a stepped receiver never delivers a
   message more than `max_age + 1` cycles after it was sealed, by the `max_age` in use, however
   frames are lost, delayed or repeated. If the two ends' cycles begin together, it's `max_age`.
9. An end's link count is its own count plus a shift that never shrinks. It never wraps: past
   2^32 - 1, an end refuses to seal, ask or reply.
10. No message is delivered outside the window that's in use when it arrives.
11. The link is never live when the last delivery arrived more than the `max_silence` in use ago.

For stations that follow README.md:

12. A command never stays in force once a later delivery couldn't be saved. The box falls back in
    that cycle, and stays so until it acts on a later one.
13. The box never acts on a command that was sealed before one that it has already acted on, through
    any restarts of either end. For that, a sender never seals a cycle up to its saved one.
14. On a line as fast as README.md asks, the link comes back by itself after any outage.

## Other rules
- `max_age` and `max_lead` may each be up to 65,535, though a wide window lets more damage pass.
  With a `max_lead` of 20,000, a burst of 37 bits can be delivered as a later cycle, and true
  messages are then rejected until the count passes that one. If it was saved, a restart won't help.
- The caller supplies the count at both ends, and watches that it doesn't stop.
- With random station numbers, about 1% of plans of 10,000 routes are refused, and most of 100,000.
- A delivery that wasn't saved, and so wasn't acted on, may be delivered again after a restart.
- Cycle 0 can be sealed but is never delivered, since even a receiver that starts at 0 bars it.
- After cycle 2^32 - 1 of the link count, start both ends again at 0 with new station numbers, or
  old messages would be fresh again. The new routes have nothing saved.
- While `now` is below the highest that a receiver has been given, it's restrictive and rejects
  everything. A `now` that's far in the future by mistake therefore calls for a new receiver.
  That one starts at the true count. If a message was acted on under the mistaken one, the saved
  cycle keeps the link down until the count gets there, or the route has new station numbers.
- A route that isn't in the plan isn't checked against it. If it's to another station, it has a
  chance of one in 2^32 of clashing with each route that is. Its requests and replies have that
  chance wherever it goes. If it's a listed route but for 0x4c494e4b xored into its sender, its
  24-byte messages in cycles 1 and 2 pass for that route's request and reply.
- With nothing saved, a new sender doesn't know which cycles the last one sealed. If it seals one
  again, at most one of the two messages is delivered, even if their payloads differ. The other is
  called a repeat.
- A cabinet that can't save sends no messages, so its box falls back by silence. It still replies.
- A payload may be empty, and a station may have a route to itself. Avoid route 0 to 0, whose empty
  message in the last cycle is eight bytes of 0xff, just like a line that's stuck high.
- With an exchange, a count that's far in the future by mistake spreads to the other end. To undo
  that, restart both ends with new station numbers, since both may have saved that count, and frames
  with it may still be about.
- A reply whose count is below the receiver's first link count is unasked, since no request of this
  start could have had it. So rule 1 holds even if a start number is used twice.
- A reply that's both unasked and late is called unasked. One that's accepted after more than the
  step life moves the link count, but doesn't bring the receiver into step.
- Falling out of step doesn't end a command that's in force. Only the deadline does.
- A sender may seal at an own count below one at which it has replied. Only replying is refused.
- A sender replies to every copy of a request, however old, since it can't tell a request's age.
- A change of timing while the link is restrictive leaves the deadline where it was.
- A narrower window doesn't end a command that's in force, and a lower `max_age` doesn't end a step.
