# unsent
A message guard for a narrow link, such as one between railway signaling cabinets. It folds the
sender, the receiver, the cycle number and the size into two CRCs without sending them, so a frame
is just its payload and eight bytes. The receiver delivers fresh messages, says why it rejects the
others, and turns restrictive after silence.

Add it to a project with `stet add PATH/TO/THIS/FOLDER rail/unsent`.

```stet
import rail/unsent { Plan, Receiver, Route, Sender, Timing }

fn main() {
  west = Route { sender: 11, receiver: 1 }
  east = Route { sender: 12, receiver: 1 }
  plan = Plan.new([west, east])  // This fails if two routes could be confused.

  var west_cabinet = Sender.new(plan, west), east_cabinet = Sender.new(plan, east)
  timing = Timing { max_age: 2, max_lead: 0, max_silence: 3 }

  // This is the route's first start. At a later one, pass the `:cycle(n)` that you stored.
  var box = Receiver.new(plan, west, timing, now: 0, saved: :nothing)

  frame = west_cabinet.seal("go", 1)
  for arrival in [frame, frame, east_cabinet.seal("go", 1)] {
    delivery = box.receive(arrival, now: 1) catch rejection {
      Console.print("{rejection}")
      continue
    }

    // Store `delivery.cycle` here, before you act on it. See Restarts.
    Console.print("delivered: {delivery.payload.utf8_lossy()}")
  }

  // Ask in every cycle, and only act on the last delivery while the link is live.
  Console.print("cycle 4: {box.state(4)}, cycle 5: {box.state(5)}")
}
```
```text
delivered: go
repeated: cycle 1 has already been delivered
misrouted: it's from station 12
cycle 4: live, cycle 5: restrictive
```

demo/main.stet runs a signal box over a simulated bad cable. To see it:
`stet build demo/main.stet -o tmp/demo && tmp/demo`.

## Calls
Stations and cycles are `u32`s. The package reads no clock, so you pass it the cycle. Keep a
watchdog on that count, because a live link stays live if it stops.

| Call | What it does |
|-|-|
| `Plan.new(routes)` | Checks a network's routes. List them all, since only a listed route can be recognized. |
| `Sender.new(plan, route)` | Makes the sending end of a route. |
| `sender.seal(payload, cycle)` | Returns a frame. Each cycle has to be later than the last. |
| `sender.trailer(payload, cycle)` | The same, but returns just the eight bytes, for your own buffer. |
| `Receiver.new(plan, route, timing, now, saved)` | Makes the receiving end. It listens to one route, and starts out restrictive. `saved` is a `Saved`: `:cycle(n)` or `:nothing`. |
| `receiver.receive(frame, now)` | Returns the payload and its cycle, or fails with a `Rejection`. |
| `receiver.state(now)` | Returns `:live` for `max_silence` cycles after the one in which a message was accepted, and then `:restrictive`. |
| `receiver.deadline` | The first cycle in which it will be restrictive. It's 0 before the first delivery, and after `now` goes back. |

Silence counts from a message's arrival, so a command can be in force until `max_age + max_silence`
cycles after its own.

The receive window runs from `now - max_age` to `now + max_lead`, and each of those limits can be
up to 65,535. A rejection is the first of these that applies.

| Rejection | Meaning |
|-|-|
| `:clock_went_back` | `now` is less than one that you passed before. Here or in `state`, that makes the link restrictive until the next delivery. |
| `:too_short` | The frame has fewer than eight bytes. |
| `:damaged` | The checks fit no route of the plan. |
| `:wrong_receiver(route)` | It was sealed for another station. |
| `:wrong_sender(route)` | It was sealed for this station, by another cabinet. |
| `:stale(cycle)`, `:early(cycle)` | It was sealed before or after the window. |
| `:before_start(cycle)` | It could have been accepted before a restart. A new receiver only takes cycles after both the saved one and its first `now + max_lead`. |
| `:repeated(cycle)` | That cycle has been delivered. |
| `:out_of_order(cycle)` | That cycle hasn't been delivered, but a later one has. |

## Restarts
The package stores nothing, so keep a saved cycle for each route. That's any cycle at or above every
delivery that the station has acted on. **Store it before you act,** and pass it at every start,
with the true count. No message is then acted on twice or out of order, whatever happens to the
count, the timing or the plan.

```stet
// `load`, `store` and `act_on` are yours. `load` returns `:nothing` until the first `store`.
var saved: Saved = load()
var box = Receiver.new(plan, west, timing, now, saved)

// For each delivery:
is_saved = saved is :cycle(cycle) and delivery.cycle <= cycle
if not is_saved {
  next: Saved = :cycle(delivery.cycle.saturating_add(ahead))
  store(next)  // If this fails, don't act.
  saved = next
}

act_on(delivery.payload)
```

A new receiver bars every cycle up to the greater of the saved one and its first `now + max_lead`,
and no others. Stop using the old receiver. A write that's cut short has to leave the old cycle or
the new one, and storage that can't be read isn't `:nothing`.

**To spare flash memory,** save well ahead. With an `ahead` of 0, that code writes for every
delivery, and with 1,000, at most once in 1,001 cycles. The price is that after a restart, the link
stays down until a message that was sealed after the saved cycle arrives in the window.
- If the counts keep going, that loses the messages of up to `ahead` cycles after the last delivery.
  At ten cycles a second, 1,000 ahead can keep the link down for about 100 seconds.
- If a count is set back, the link is also down while it climbs again. From 0, that takes as long as
  it did the first time, so restore the count if you can.
- With 2^32 - 1 saved, the route never delivers again.

**With `:nothing` saved,** a receiver can't know what came before, and only bars the cycles up to
its first `now + max_lead`. If that's less than an earlier receiver's highest, because the count was
set back or `max_lead` was lowered, a message can be delivered twice or out of order. So when a
station that has already run begins to save, first store the highest `now + max_lead` that it ever
reached, capped at 2^32 - 1.

## The wire
A frame is `payload, CRC-32, CRC-32C`. Both are the standard CRCs of `payload, cycle, sender,
receiver, size`, and every number is four bytes, lowest first. So "go" from station 11 to station 1
in cycle 1 is `676f2894c06dc4ea300d` in hex. Marking where frames end is the link's job.

The size is the payload's, modulo 2^32. Without it, the CRCs would miss a zero that's lost or gained
after a payload's leading `ff ff ff ff`. Earlier versions left it out, so update both ends of a link
together. Until then they reject each other's frames as damaged.

The receiver reads the payload once. It compares what's left of the checks with each route's
precomputed remainder by one lookup, which also gives the cycle, so a wide window or a large plan
adds no steps. checks.stet explains how.

CRCs catch accidents, and not forgery. Random bytes are accepted with a chance of one in 2^64 for
each cycle in the window, and are given a reason other than `:damaged` with a chance of one in 2^32
for each route in the plan. So keep the window as narrow as the link allows.

## Speed
bench/main.stet times sealing a message and receiving it. On one core of a Xeon server, the two
together take about 35 ns for 8 or 64 bytes, 60 ns for 1 KB and 2 µs for 64 KB. Tracing a misrouted
one takes about 10 ns more. A plan of a million routes is checked in 0.1 s.

## What's proved
- A receiver's deliveries have strictly rising cycles, and an accepted frame is never accepted
  again, whatever arrives and whatever `now` is.
- If each start's saved cycle is at or above all that the station has acted on, it never acts on a
  message twice or out of order, through any number of restarts, with any count, timing or plan.
  Storing that cycle is the caller's job.
- With nothing saved, deliveries stay in order through any number of restarts, with any change of
  plan or timing, if none takes `now + max_lead` below a cycle that was delivered.
- A new receiver bars exactly the cycles up to the greater of the saved one and its first
  `now + max_lead`. A saved cycle never causes `:clock_went_back`, and never makes the link live.
- An undamaged message on the receiver's route is delivered, with the payload and cycle that were
  sealed, exactly when it's in the window and later than every cycle that was delivered or that's
  barred after a start. One on another route of the plan is rejected, and that route is named. Both
  suppose that `now` hasn't gone back.
- An undamaged message from another cabinet to the same station is never accepted, or blamed on
  a third cabinet that sends there, even if its sender is missing from the plan.
- The reason for every rejection is true of the route and cycle that the frame's checks fit. In
  particular, `:repeated` is only given for a cycle that this receiver delivered, `:out_of_order`
  for one that it didn't, and `:damaged` when the checks fit no route of the plan. After any history
  of calls, an undamaged message of a listed route gets the first reason in the table that applies.
- A plan is refused exactly when some frame could fit two of its entries, at any cycles, and
  the refusal names two such entries. A sender or a receiver is made exactly for a listed route.
- A rejection never postpones the deadline. Unless `now` went back, it changes nothing in the
  receiver but its record of `now`.
- The link is restrictive at first, once `now` is more than `max_silence` cycles past a delivery,
  and once `now` has gone back. In each case only a delivery ends that. Otherwise it's live.
- A command is never in force more than `max_age + max_silence` cycles after its own, by the
  receiver's count.
- However `now` jumps about, a delivery is never in force after `now` has changed more than
  `max_silence` times. If `now` stops changing, the receiver can't tell that time is passing.
- A sender refuses exactly the cycles that aren't later than its last.
- `receive` and `state` never panic, and they and `trailer` never allocate.

The proofs stop at whether a frame's checks fit. They show that a sealed frame's do, but not that a
damaged one's don't, which a CRC can only make likely. They're about one receiver for a route at a
time, and nothing stops you from making two.

## What's only tested
- That the checks are the standard CRC-32 and CRC-32C, against a version that goes a bit at a time.
- That damage is caught.
  - For every payload of up to 64 bytes, a frame is rejected if one, two or three bits are flipped,
    or any within 26 in a row, counting each byte's lowest bit first.
  - Bytes are lost and gained at every place in a frame, on long runs and short bitmaps of 0x00 and
    0xff and on generated payloads.
  - Longer bursts, a stuck line, frames that are split or run together and scattered flips are
    tried on generated payloads, and single flips on one of 16 MB.
- That routes never clash if all their stations are numbered below 65,536.
- That saving ahead, as under Restarts, keeps deliveries in order, and what it costs in writes and
  lost messages.
- The text of each rejection and refusal.
- That the compiler stops an importer from copying a sender or a receiver, or changing their fields.
  The proofs rely on that.
- That the compiler refuses a call of `Receiver.new` that doesn't say what was saved.

The whole link is also compared with a model, under loss, delay, repeats, damage, misrouting and
restarts.
