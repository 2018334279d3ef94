# Reviews

## 2027-01-09, second review, at 6a3ebf3
**One bug, in the station loops that README.md gives.** No call of the package gave a wrong answer.
This review looked where the first one, below, didn't. Unless it says otherwise, the route is 11 to
1, and the box is stepped, with README's (4, 1, 3) and a step life of 100.

### The bug
**On a narrow line, README's loops never bring the link back after a short outage.**
- **Input.** Run both loops under Getting into step, with a command of two bytes and the cabinet's
  count 5,000 ahead. Each direction carries 30 bytes a cycle (2,400 bit/s at ten cycles a second).
  Frames go in order, from a send buffer of 256 bytes that drops any that don't fit. Lose what
  reaches the box in cycles 1,000 to 1,009, and do nothing else to the line.
- **The right answer.** The link is live again soon after 1,010. SPEC.md is about a narrow wire, the
  messages use a third of this one, and the link was live for 994 of the first 1,000 cycles. README
  says to ask in every cycle while restrictive, and names no least speed for the line.
- **What happened.** The link was restrictive from 1,003 until the run ended at 100,000, and the box
  was still calling replies late. At 24 bytes a cycle it never came up at all, with no outage. It
  also stayed down at 96 bytes a cycle, with commands of 64 bytes, a buffer of 1,024 and an outage
  of 50 cycles. The link worked in all three if the restrictive box asked only every fifth cycle.

### What else was tried
- `stet release` of a copy, then `stet add` in a new project, and README's first example as printed.
- The same 3 million random steps in a normal build on four cores that share a plan, a `--dev`
  build, JavaScript and Wasm, with unaligned frames and counts around 2^31 and 2^32. All four
  agreed. An ARM build couldn't be made here.
- The benchmark's `every-cycle`, which delivered all 2^32 - 1 messages.
- Two stations that talk both ways on one line, for 8 million cycles at a time, with ticks that
  don't begin together, drift of up to 0.2%, jitter, loss and repeats.
- Five more ways for an importer to copy a receiver or change its timing from outside, and reusing a
  frame's buffer while its delivery is held. The compiler refused each.
- A search of damage past README's limits, in a separate model. The smallest payload in which flips
  keep a route's checks, for another cycle, is 367 bytes for three and 24,366 for two. The package
  called the first of those early. With each byte's highest bit first, a burst of 23 bits can keep
  them within README's 64 bytes.

### For the owner to decide
Each of these was seen, and none is in the first review's list. The worst come first.

1. **If saving keeps failing, "go" can stay in force for good.** README's loop says "If this fails,
   don't act", but the delivery has already postponed the deadline. Take a box that then goes on to
   the next frame, with an `ahead` of 0 and a store that fails from cycle 40. The cabinet sends
   "stop" from 50. At 99,999 the signal is still "go", and the link is live, so `fall_back` isn't
   called. Should README say to fall back when a save fails?
2. **A start number that's used twice lets in a message of any age, even with a saved cycle.** A box
   starts at 0 with 40 saved and number 7, and asks. The reply at 5,001 and the "go" of 5,002 are
   held up. Any time later it restarts in the same way and asks, and accepts the reply at 2 and the
   "go" at 3. README forbids the reuse without saying what it costs, and the package can't notice
   it.
3. **Out of step, "stop" is refused while "go" stays in force.** With a `max_silence` of 50 and the
   last answered request at 10, "go" is delivered at 110. "stop" is out of step at 111, and the link
   is live until 160. NOTES.md has this rule.
4. **Ticks that don't begin together can make a message look younger.** The box asks at 10. The
   cabinet replies late in its cycle 5,000, and seals "go" in 5,001, both within the box's cycle 10.
   It's delivered at 15, five cycles later, with a `max_age` of 4. The ticket's arithmetic requires
   that, though rule 8 in NOTES.md only asks for "one rate". README's "allow one more" reads as
   advice to raise `max_age`, and a safety limit needs it lowered.
5. **A delayed copy of a request makes fresh messages stale.** The request of 10 is answered at
   5,011 and accepted at 12. A copy is answered at 5,013 and accepted at 14. "stop" of 5,014 is then
   stale at 16, and is delivered without the copy. In the two-way runs, with (6, 1, 3) and nothing
   lost, copies of requests and replies kept the link restrictive for 2,102 cycles, against none
   without.
6. **README's switch back can drop the link if the standby line is slower than its example.** Take
   four cycles each way and (10, 1, 7), and switch back at 203, with the request of 200 on its way
   and read after the new one. The link is restrictive for two cycles. Also, that example's
   `asked_at + 100` is a u32, so it panics in the last 100 cycles of the box's own count.
7. **A route that's left out of the plan can be delivered as another.** 74,079 to 61,767 seals "go"
   in cycle 3,107,760,479. An ordinary receiver whose plan has just 11 to 1 delivers it at 100. A
   plan with both is refused, so this needs stations that each list only some routes.

## 2027-01-09, at c41ffcf
**No bug found.** A timing is written as (max_age, max_lead, max_silence), and the route is 11 to 1.

### What was tried
- 4 million calls from a program that imports the package, against a separate model in Python, with
  both kinds of receiver. They mixed loss, repeats, damage, misrouting, restarts, changes of timing,
  the edges of each window, counts that jump or go back, and the last cycles. The answers agreed,
  except where a payload began with a whole frame and was cut to just that. It's then taken for that
  frame, as it has to be.
- The checks of every payload size up to 2,199 bytes, of 1 MB, and (CRC-32 only) of 2^32 + 5 bytes.
  Lines stuck at five byte values, and a search for the shortest bursts that keep a route's checks.
- README's loops, in 2,000 runs each of reboots under jitter, and of the standby switch with the
  other line's frames lost or still arriving. No delivery was repeated or too old, no switch dropped
  the link, and it was up within ten cycles of each reboot.
- Plans of a million routes with regular numbering, the demo and the benchmark.

### For the owner to decide
Each of these was seen, and follows from the rules as written. All but the third are already named
in README.md or NOTES.md. The worst come first.

1. **A "go" from before a restart can replace a newer "stop", however old it is.** A cabinet seals
   "go" at 90, and the frame is held up. Both ends restart at 0, the box stepped with (4, 1, 3) and
   40 saved, and exchange at 5. "stop" is delivered at 49 as cycle 89, and the old "go" at 50. If
   just the cabinet restarts, a "go" that's up to `max_age` old can do the same. Order is by cycle,
   as you decided, but README's cabinet loop takes neither of the precautions that README describes.
2. **One request can stop a cabinet for good.** A box whose count reads 2^32 - 1 by mistake asks
   once. The cabinet replies at 10, and from 11 on every `seal` fails with `:out_of_cycles`. After a
   reboot, a copy of that request does it again. So does a message of 24 bytes of 0xff in cycle 1,
   from the unlisted station 11 xor 0x4c494e4b. Should a sender limit how far a request moves it?
3. **Going back from a stepped receiver to an ordinary one leaves the sender ahead.** Both ends keep
   the same count. A stepped box starts at 100 with 1,100 saved, and exchanges. At 200 it's replaced
   by an ordinary one with (4, 1, 3). A message sealed at 201 is `:early(1201)`, and one sealed at
   100,000 is still early. But the first is delivered if it arrives at 1,201, 1,000 cycles late.
   README only says that a `Receiver` needs its sender to keep the same count, and here it does.
4. **A wide `max_lead` lets damage through, and then shuts out true messages.** With (2, 27321, 3),
   seal 800 zero bytes at 65,536, and xor 0x135d2d3c0d (37 bits) into the frame from bit 1,401,
   lowest first. It's delivered as cycle 92,857, and the true message at 65,537 is out of order.
5. **Lowering `max_lead` can keep a command in force while newer ones are refused.** With
   (2, 100, 3), "go" of cycle 300 is delivered at 200, and the timing is changed to (2, 0, 1000).
   "stop" of cycle 201 is then out of order, and the link stays live on "go".
6. **With nothing saved, a restart after `max_lead` was raised delivers a message twice.** Change
   (2, 0, 3) to (2, 5, 3) at 10, and deliver cycle 15. Restart at 11 with (2, 0, 3). The same frame
   is delivered again at 15.
7. **A receiver whose timing never changes costs more than it did,** though the ticket says that it
   keeps its speed. Making 100,000 with (2, 0, 3) took 8 ms and 17 MB before that ticket, and takes
   1.6 s and 2.4 GB now.
8. **Loosening the timing in the deadline's own cycle loses the command.** With (2, 0, 3) and a
   delivery at 10, a change to (2, 0, 8) at 14 succeeds, but the link is restrictive. That's the
   open question in NOTES.md, and it errs on the safe side.

### What's called proved
The claims let a stepped receiver call a late or unasked reply of its own route `:stray_reply`. With
that slip in a copy, `SteppedReceiver.receive` was still proved. The code is right and tests cover
it, so only README.md needed correcting.
