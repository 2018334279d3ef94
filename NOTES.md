# Notes

## Open questions about the spec
- **May the checks cover the payload's size too?** The spec only names the sender, the receiver and
  the cycle. With just those, a payload that starts `ff ff ff ff 00` could lose or gain a zero and
  still be delivered, every time. So the size is folded in, unsent. Frames don't grow, but their
  checks differ from those of earlier versions, so both ends of a link have to be updated together.
- **Who keeps rule 1 across a restart?** The spec doesn't mention restarts, and the package saves
  nothing. A new receiver bars the cycles up to its `now + max_lead`, which is enough unless the
  caller has set the count back or lowered `max_lead`. It can't see either, so those are left to the
  caller, and README.md says how to lower `max_lead` safely. Ruling them out would take storage.
- **Should a clash outside the receive window also be refused?** The spec only asks about clashes
  within it. But if two senders clash at far-apart cycles, a message that one sent long ago could
  be accepted again as the other's. So a plan is refused if two routes clash at any two cycles.
- **Does the restrictive state need an operator to clear it?** The spec doesn't say. Here the next
  fresh message ends it.
- **Should one step back in the count drop the link?** The spec doesn't say. Here it's restrictive
  until the next fresh message, since a caller's slip looks just like a count that was reset. The
  alternative is to forgive small steps, each of which could keep a command in force for longer.
- **Who keeps the cycle count?** The spec doesn't say. Here both ends are given it by their caller,
  and the receive window allows for the difference between their counts.

## Rules that must always hold
1. An undamaged message is never accepted twice, or after a later one, in cycles 0 to 2^32 - 1.
   That includes across restarts, for which the caller must never lower `now + max_lead`.
2. A message that's damaged, from the wrong cabinet, for another cabinet or outside the receive
   window is never acted on, short of a chance match of both checks.
3. A plan is refused if two senders' check values could be confused.
4. A rejected message never postpones the silence deadline.
5. After silence, or a count that went back, the link is restrictive, and stays so until a fresh
   message is accepted.
6. A fresh, intact message from the right cabinet is always delivered, exactly as it was sent.
7. The reason that's given for rejecting an undamaged message is the true one.

## Other rules
- The silence deadline counts from the cycle in which a message arrived, and not the one in which
  it was sealed. So a command can be in force until `max_age + max_silence` cycles after its own.
- The count doesn't wrap around. After cycle 2^32 - 1, start again at 0 with new station numbers,
  or old messages would be fresh again.
- While `now` is below the highest that a receiver has been given, it's restrictive and rejects
  everything. A `now` that's far in the future by mistake therefore calls for a new receiver.
  That one may start at the true count, if nothing was delivered under the mistaken one.
- A route that isn't in the plan isn't checked against it. If it's to another station, it has a
  chance of one in 2^32 of clashing with each route that is.
- A new sender doesn't know which cycles the last one sealed. If it seals one again, at most one of
  the two messages is delivered, even if their payloads differ.
- A payload may be empty, and a station may have a route to itself.
