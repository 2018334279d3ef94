# Reviews

## 2027-01-09, at c41ffcf
**No bug found.** A timing is written as (max_age, max_lead, max_silence), and the route is 11 to 1.

### What was tried
- 4 million calls from a program that imports the package, against a separate model in Python, with
  both kinds of receiver. They mixed loss, repeats, damage, misrouting, restarts, changes of timing,
  the edges of each window, counts that jump or go back, and the last cycles. The answers agreed,
  except where a payload began with a whole frame and was cut to just that. It's then taken for that
  frame, as it has to be.
- The checks of every payload size up to 2,199 bytes, of 1 MB, and (CRC-32 only) of 2^32 + 5 bytes.
  Lines stuck at five byte values, and a search for the shortest bursts that keep a route's checks.
- README's loops, in 2,000 runs each of reboots under jitter, and of the standby switch with the
  other line's frames lost or still arriving. No delivery was repeated or too old, no switch dropped
  the link, and it was up within ten cycles of each reboot.
- Plans of a million routes with regular numbering, the demo and the benchmark.

### For the owner to decide
Each of these was seen, and follows from the rules as written. All but the third are already named
in README.md or NOTES.md. The worst come first.

1. **A "go" from before a restart can replace a newer "stop", however old it is.** A cabinet seals
   "go" at 90, and the frame is held up. Both ends restart at 0, the box stepped with (4, 1, 3) and
   40 saved, and exchange at 5. "stop" is delivered at 49 as cycle 89, and the old "go" at 50. If
   just the cabinet restarts, a "go" that's up to `max_age` old can do the same. Order is by cycle,
   as you decided, but README's cabinet loop takes neither of the precautions that README describes.
2. **One request can stop a cabinet for good.** A box whose count reads 2^32 - 1 by mistake asks
   once. The cabinet replies at 10, and from 11 on every `seal` fails with `:out_of_cycles`. After a
   reboot, a copy of that request does it again. So does a message of 24 bytes of 0xff in cycle 1,
   from the unlisted station 11 xor 0x4c494e4b. Should a sender limit how far a request moves it?
3. **Going back from a stepped receiver to an ordinary one leaves the sender ahead.** Both ends keep
   the same count. A stepped box starts at 100 with 1,100 saved, and exchanges. At 200 it's replaced
   by an ordinary one with (4, 1, 3). A message sealed at 201 is `:early(1201)`, and one sealed at
   100,000 is still early. But the first is delivered if it arrives at 1,201, 1,000 cycles late.
   README only says that a `Receiver` needs its sender to keep the same count, and here it does.
4. **A wide `max_lead` lets damage through, and then shuts out true messages.** With (2, 27321, 3),
   seal 800 zero bytes at 65,536, and xor 0x135d2d3c0d (37 bits) into the frame from bit 1,401,
   lowest first. It's delivered as cycle 92,857, and the true message at 65,537 is out of order.
5. **Lowering `max_lead` can keep a command in force while newer ones are refused.** With
   (2, 100, 3), "go" of cycle 300 is delivered at 200, and the timing is changed to (2, 0, 1000).
   "stop" of cycle 201 is then out of order, and the link stays live on "go".
6. **With nothing saved, a restart after `max_lead` was raised delivers a message twice.** Change
   (2, 0, 3) to (2, 5, 3) at 10, and deliver cycle 15. Restart at 11 with (2, 0, 3). The same frame
   is delivered again at 15.
7. **A receiver whose timing never changes costs more than it did,** though the ticket says that it
   keeps its speed. Making 100,000 with (2, 0, 3) took 8 ms and 17 MB before that ticket, and takes
   1.6 s and 2.4 GB now.
8. **Loosening the timing in the deadline's own cycle loses the command.** With (2, 0, 3) and a
   delivery at 10, a change to (2, 0, 8) at 14 succeeds, but the link is restrictive. That's the
   open question in NOTES.md, and it errs on the safe side.

### What's called proved
The claims let a stepped receiver call a late or unasked reply of its own route `:stray_reply`. With
that slip in a copy, `SteppedReceiver.receive` was still proved. The code is right and tests cover
it, so only README.md needed correcting.
