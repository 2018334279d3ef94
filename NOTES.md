# Notes

## Open questions about the spec
- **Should a clash outside the receive window also be refused?** The spec only asks about clashes
  within it. But if two senders clash at far-apart cycles, a message that one sent long ago could
  be accepted again as the other's. So a plan is refused if two routes clash at any two cycles.
- **Does the restrictive state need an operator to clear it?** The spec doesn't say. Here the next
  fresh message ends it.
- **Who keeps the cycle count?** The spec doesn't say. Here both ends are given it by their caller,
  and the receive window allows for the difference between their counts.

## Rules that must always hold
1. An undamaged message is never accepted twice, or after a later one, in cycles 0 to 2^32 - 1.
2. A message that's damaged, from the wrong cabinet, for another cabinet or outside the receive
   window is never acted on.
3. A plan is refused if two senders' check values could be confused.
4. A rejected message never postpones the silence deadline.
5. After silence the link is restrictive, and stays so until a fresh message is accepted.
6. A fresh, intact message from the right cabinet is always delivered, exactly as it was sent.
7. The reason that's given for rejecting an undamaged message is the true one.
