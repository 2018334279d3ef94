# Reference
This page has the detail that [README.md](README.md) leaves out. Read that first.

## Calls
Stations and cycles are `u32`s. `max_age` and `max_lead` can each be up to 65,535.

| Call | What it does |
|-|-|
| `Plan.new(routes)` | Checks a network's routes. List them all, since only a listed route can be recognized. |
| `Sender.new(plan, route, saved)` | Makes the sending end of a route. `saved` is a `Saved`: `:cycle(n)`, or `:nothing` if you leave it out. |
| `sender.seal(payload, cycle)` | Returns a frame. Each cycle has to be later than the last, and than the saved one, or it fails with `CycleUsed`. |
| `sender.trailer(payload, cycle)` | The same, but returns just the eight bytes, for your own buffer. |
| `Receiver.new(plan, route, timing, now, saved)` | Makes the receiving end. It listens to one route, and starts out restrictive. |
| `receiver.receive(frame, now)` | Returns the payload and its cycle, or fails with a `Rejection`. |
| `receiver.state(now)` | Returns `:live` for `max_silence` cycles after the one in which a message was accepted, and then `:restrictive`. |
| `receiver.deadline` | The first cycle in which it will be restrictive. It's 0 before the first delivery, and after `now` goes back. |
| `receiver.change_timing(timing, now)` | Uses a new timing from here on, or fails with `Refusal.clock_went_back`. |
| `receiver.timing` | The timing in use. |

A rejection is the first of these that applies.

| Rejection | Meaning |
|-|-|
| `:clock_went_back` | `now` is less than one that you passed before. In any call, that makes the link restrictive until the next delivery. |
| `:too_short` | The frame has fewer than eight bytes. |
| `:damaged` | The checks fit no route of the plan. |
| `:wrong_receiver(route)` | It's a message for another station. |
| `:wrong_sender(route)` | It's a message for this station, from another cabinet. |
| `:stray_request(route)`, `:stray_reply(route)` | It's a request or a reply that isn't for this end. |
| `:unasked` | Stepped only. It's a reply to another start, or to a request from before `now` went back. |
| `:late` | Stepped only. It's a reply to a request that's more than `max_age` cycles old. |
| `:out_of_step(cycle)` | Stepped only. It's a message of this route, but the receiver isn't in step. |
| `:stale(cycle)`, `:early(cycle)` | It was sealed before or after the window. |
| `:before_start(cycle)` | It's barred, since it could have been accepted before a restart. |
| `:repeated(cycle)` | That cycle has been delivered. |
| `:out_of_order(cycle)` | That cycle hasn't been delivered, but a later one has. |

## The exchange
Each end's shift never shrinks. Messages are sealed in the sender's link count, and the window, a
delivery's cycle and the saved cycle are in the receiver's. Silence, the deadline and the step
follow the receiver's own count.

The receiver asks. The sender moves up to the request's count, and past its own saved cycle, and
replies with its link count. The receiver then moves up to that, plus the cycles since it asked.
Requests need no route of their own.

| Call | What it does |
|-|-|
| `SteppedReceiver.new(plan, route, timing, now, saved, step_life, start_number)` | Makes a receiver that's restrictive and out of step. Its link count begins at `now`, or at the saved cycle if that's greater. It fails with `NoExchange` if the route's requests and replies could be confused with another's messages. |
| `stepped.ask(now)` | Returns a request, or fails with a `Refusal`. |
| `sender.reply(frame, now)` | Takes any frame. Returns the reply if it's a request on this route, or fails with a `Refusal`. |
| `stepped.receive(frame, now)` | Takes any frame. Returns a delivery, or none for a reply that it accepts, or fails with a `Rejection`. |
| `stepped.state(now)`, `stepped.deadline()` | As for a `Receiver`. A reply never makes the link live or postpones the deadline. |
| `stepped.change_timing(timing, now)`, `stepped.timing()` | As for a `Receiver`. |
| `stepped.last_in_step` | The last cycle in step, which is `step_life` after the latest request that was answered in time. It's none before the first reply, and after `now` goes back. |
| `link_count(now)` | Any end's link count. It's an Int, since it never wraps. |

| Refusal | Meaning |
|-|-|
| `:too_short`, `:damaged` | As for a receiver. |
| `:stray_message(route)`, `:stray_request(route)`, `:stray_reply(route)` | The frame is intact, but isn't for this sender. |
| `:clock_went_back` | A receiver's `now` is less than one that you passed before, or a sender's is less than one at which it has sealed or replied. |
| `:out_of_cycles` | The link count is past 2^32 - 1, or a reply would take it there. `seal` and `trailer` fail with this too. |

**Why the round trip comes out of `max_age`.** The receiver can't tell when a reply was made, so it
supposes the earliest. That puts its link count ahead of the sender's by the request's trip, and
every message looks that much older until the next exchange. With one cycle each way, a message
arrives looking 2 cycles old. If trips vary, each exchange can push both link counts ahead by the
difference, which uses cycles up sooner.

**Why a message can be one cycle older.** If the cabinet's count ticks partway through the box's
cycle, a message can look one cycle younger than it is. Ages are in whole cycles of the box's count,
and a cabinet's count that runs fast adds what it has gained.

## Restarts
A box's saved cycle is any that's at or above every delivery that it has acted on, and a cabinet's
is any that's at or above every message that it has sent. Each end bars the cycles up to one of
these, and no others.

| End | The last cycle that it bars |
|-|-|
| `Sender` | Its saved cycle. It fails with `CycleUsed` until its count or its first reply takes it past that. |
| `Receiver` | The greater of its saved cycle and its first `now + max_lead`. |
| `SteppedReceiver` | The count in the first reply that it accepts, which is at least its saved cycle. |

An exchange jumps past both saved cycles, so with a stepped receiver, saving ahead uses up cycles
but doesn't keep the link down.

**With nothing saved,** an ordinary receiver keeps the order as long as its first `now + max_lead`
is at or above every earlier delivery. If the count was set back or `max_lead` was once higher, a
message can be delivered twice or out of order. A cabinet that doesn't save can give new messages
lower cycles than its old ones, and an old one that's held up can then follow them at any age.

**A message doesn't say which start sealed it.** Each of these puts the sender's link count ahead of
a stepped receiver's, and its messages then look younger by the difference, until the receiver
accepts a reply from it or the step runs out.
- A sender restarts with a count that's ahead, or its count jumps ahead.
- A restarted sender jumps past its saved cycle, and that reply is lost or late.
- The receiver restarts with a lower link count, and a request from before that is held up.

## Changing the timing
- **The new window** applies to every message that arrives from then on, whenever it was sealed, so
  one that was stale or early may be delivered if it comes again. The new `max_age` also decides
  whether a reply is late, even to an earlier request.
- **The command in force** gets a new deadline, counted from its arrival, and only that ends it. It
  may be later, earlier or already past. Once the link is restrictive, no command is in force and
  the deadline stays, so loosen the timing before then.
- **It isn't a restart.** The barred cycles, the link count, the step, the step life and the
  standing requests stay. So does the order: if you lower `max_lead` after a message was delivered
  ahead of the count, nothing more is delivered until a later cycle is in the window.
- **If `now` has gone back,** the change is refused and the timing stays. As in any other call, that
  makes the link restrictive, and ends the step and the requests.

README.md's switch waits before it tightens, because messages look older by the standby line's trip
until the next exchange, and a request that's still on that line can undo an exchange. After the
standby `max_age`, any reply to such a request is late, and the switch tightens within about 30 more
cycles. An ordinary receiver can tighten as soon as its messages come by the main line.

## The wire
A frame is `payload, CRC-32, CRC-32C`. Both are the standard CRCs of `payload, cycle, sender,
receiver, size`, and every number is four bytes, lowest first. So "go" from station 11 to station 1
in cycle 1 is `676f2894c06dc4ea300d` in hex. Marking where frames end is the link's job.

The size is the payload's, modulo 2^32. Without it, the CRCs would miss a zero that's lost or gained
after a payload's leading `ff ff ff ff`. Earlier versions left it out, so update both ends of a link
together. Until then they reject each other's frames as damaged.

A request or a reply is 32 bytes. It's sealed like a message on its route, but with the sender's
number xored with 0x4c494e4b, and with 1 for a request or 2 for a reply in the cycle's place. Its
payload is the start number (8 bytes), how many requests that start made before (8), the receiver's
own count when it asked (4) and the link count (4). A reply copies the first three. So start 7's
first request on route 11 to 1, at count 10, is
`070000000000000000000000000000000a0000000a0000007629c95677fc2946`. Earlier versions call these
frames damaged.

Those frames could be messages of another route, though never if all stations are numbered below
32,768. Neither route then has an exchange, and the plan and their messages are unaffected. Two
routes' messages are never confused if all stations are numbered below 65,536.

The receiver reads the payload once. It compares what's left of the checks with each route's
precomputed remainder by one lookup, which also gives the cycle, so a wide window or a large plan
adds no steps. checks.stet explains how.

Random bytes are accepted with a chance of one in 2^64 for each cycle in the window, so keep it as
narrow as the link allows. They're given a reason other than `:damaged` with a chance of one in 2^32
for each route in the plan, and pass for a route's request, or its reply, with one in 2^64.

## Speed
bench/main.stet times sealing a message and receiving it. On one core of a Xeon server, the two
together take about 35 ns for 8 or 64 bytes, 60 ns for 1 KB and 2 µs for 64 KB. Tracing a misrouted
one takes about 10 ns more. A plan of a million routes is checked in 0.1 s.

A receiver takes 24 KB whatever its timing, since it has to know a repeat in any window that it may
be given. Making one in fresh memory takes about 15 µs, and a change of timing about 2 ns.
