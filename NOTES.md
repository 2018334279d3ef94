# Notes

## Open questions about the spec
- **May the checks cover the payload's size too?** The spec only names the sender, the receiver and
  the cycle. With just those, a payload that starts `ff ff ff ff 00` could lose or gain a zero and
  still be delivered, every time. So the size is folded in, unsent. Frames don't grow, but their
  checks differ from those of earlier versions, so both ends of a link have to be updated together.
- **Should a clash outside the receive window also be refused?** The spec only asks about clashes
  within it. But if two senders clash at far-apart cycles, a message that one sent long ago could
  be accepted again as the other's. So a plan is refused if two routes clash at any two cycles.
  With random station numbers, that refuses about 1% of plans of 10,000 routes, and most of 100,000.
  Stations that are numbered below 65,536 never clash.
- **Should the window be limited more tightly?** Each cycle in it is another chance for damage to
  pass. With a `max_lead` of 20,000, a burst of 37 bits can be delivered as a later cycle, and true
  messages are then rejected until the count passes that one. Any width is allowed here.
- **Should silence count from a message's arrival, or from its sealing?** Here it's from arrival,
  so a command can be in force until `max_age + max_silence` cycles after its own. Counting from
  sealing would make that `max_silence`, but a slow link would drop sooner.
- **Does the restrictive state need an operator to clear it?** The spec doesn't say. Here the next
  fresh message ends it.
- **Should one step back in the count drop the link?** The spec doesn't say. Here it's restrictive
  until the next fresh message, since a caller's slip looks just like a count that was reset. The
  alternative is to forgive small steps, each of which could keep a command in force for longer.
- **Who keeps the cycle count?** The spec doesn't say. Here both ends are given it by their caller,
  and the receive window allows for the difference between their counts. If a receiver's count
  stops, a live link stays live, so the caller needs a watchdog on it.

## Rules that must always hold
1. An undamaged message is never accepted twice, or after a later one, in cycles 0 to 2^32 - 1.
   Given a saved cycle at each start, none is acted on twice or out of order through any number of
   restarts, whatever happens to the count, the timing or the plan.
2. A message that's damaged, from the wrong cabinet, for another cabinet or outside the receive
   window is never acted on, short of a chance match of both checks.
3. A plan is refused if two senders' check values could be confused.
4. A rejected message never postpones the silence deadline.
5. After silence, or a count that went back, the link is restrictive, and stays so until a fresh
   message is accepted.
6. A fresh, intact message from the right cabinet is always delivered, exactly as it was sent,
   unless its cycle is barred. A new receiver bars those up to the greater of the saved cycle and
   its first `now + max_lead`, and no others.
7. The reason that's given for rejecting an undamaged message is the true one.

## Other rules
- A delivery that wasn't saved, and so wasn't acted on, may be delivered again after a restart.
- Cycle 0 can be sealed but is never delivered, since even a receiver that starts at 0 bars it.
- The count doesn't wrap around. After cycle 2^32 - 1, start again at 0 with new station numbers,
  or old messages would be fresh again. The new routes have nothing saved.
- While `now` is below the highest that a receiver has been given, it's restrictive and rejects
  everything. A `now` that's far in the future by mistake therefore calls for a new receiver.
  That one starts at the true count. If a message was acted on under the mistaken one, the saved
  cycle keeps the link down until the count gets there, or the route has new station numbers.
- A route that isn't in the plan isn't checked against it. If it's to another station, it has a
  chance of one in 2^32 of clashing with each route that is.
- A new sender doesn't know which cycles the last one sealed. If it seals one again, at most one of
  the two messages is delivered, even if their payloads differ. The other is called a repeat.
- A payload may be empty, and a station may have a route to itself. Avoid route 0 to 0, whose empty
  message in the last cycle is eight bytes of 0xff, just like a line that's stuck high.
