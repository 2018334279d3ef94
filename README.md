# unsent
A message guard for a narrow link, such as one between railway signaling cabinets. It folds the
sender, the receiver, the cycle number and the size into two CRCs without sending them, so a frame
is just its payload and eight bytes. The receiver delivers fresh messages, says why it rejects the
others, and turns restrictive after silence. Ends that have no count in common can agree on one over
the link, as under Getting into step.

Add it to a project with `stet add PATH/TO/THIS/FOLDER rail/unsent`.

```stet
import rail/unsent { Plan, Receiver, Route, Sender, Timing }

fn main() {
  west = Route { sender: 11, receiver: 1 }
  east = Route { sender: 12, receiver: 1 }
  plan = Plan.new([west, east])  // This fails if two routes could be confused.

  timing = Timing { max_age: 2, max_lead: 0, max_silence: 3 }

  // This is each end's first start. At a later one, pass the `:cycle(n)` that it stored.
  var west_cabinet = Sender.new(plan, west, saved: :nothing)
  var east_cabinet = Sender.new(plan, east, saved: :nothing)
  var box = Receiver.new(plan, west, timing, now: 0, saved: :nothing)

  // Store a message's cycle before you send it. See Restarts.
  frame = west_cabinet.seal("go", 1)
  for arrival in [frame, frame, east_cabinet.seal("go", 1)] {
    delivery = box.receive(arrival, now: 1) catch rejection {
      Console.print("{rejection}")
      continue
    }

    // Store `delivery.cycle` before you act on it, and fall back if that fails. See Restarts.
    Console.print("delivered: {delivery.payload.utf8_lossy()}")
  }

  // Ask in every cycle, and only act on the last delivery while the link is live.
  Console.print("cycle 4: {box.state(4)}, cycle 5: {box.state(5)}")
}
```
```text
delivered: go
repeated: cycle 1 has already been delivered
misrouted: it's from station 12
cycle 4: live, cycle 5: restrictive
```

demo/main.stet runs a signal box over a simulated bad cable. To see it:
`stet build demo/main.stet -o tmp/demo && tmp/demo`.

## Calls
Stations and cycles are `u32`s. The package reads no clock, so you pass it the cycle. Keep a
watchdog on that count, because a live link stays live if it stops.

| Call | What it does |
|-|-|
| `Plan.new(routes)` | Checks a network's routes. List them all, since only a listed route can be recognized. |
| `Sender.new(plan, route, saved)` | Makes the sending end of a route. `saved` is a `Saved`: `:cycle(n)`, or `:nothing` if you leave it out. |
| `sender.seal(payload, cycle)` | Returns a frame. Each cycle has to be later than the last, and than the saved one, or it fails with `CycleUsed`. |
| `sender.trailer(payload, cycle)` | The same, but returns just the eight bytes, for your own buffer. |
| `Receiver.new(plan, route, timing, now, saved)` | Makes the receiving end. It listens to one route, and starts out restrictive. |
| `receiver.receive(frame, now)` | Returns the payload and its cycle, or fails with a `Rejection`. |
| `receiver.state(now)` | Returns `:live` for `max_silence` cycles after the one in which a message was accepted, and then `:restrictive`. |
| `receiver.deadline` | The first cycle in which it will be restrictive. It's 0 before the first delivery, and after `now` goes back. |
| `receiver.change_timing(timing, now)` | Uses a new timing from here on, or fails with `Refusal.clock_went_back`. See Changing the timing. |
| `receiver.timing` | The timing in use. |

Silence counts from a message's arrival, so a command can be in force until `max_age + max_silence`
cycles after its own. That's the `max_age` when it arrived, and the `max_silence` in use. If the two
ends' cycles don't begin together, it may have been sealed one cycle before that, so a safety limit
calls for lowering `max_age` by one.

The receive window runs from `now - max_age` to `now + max_lead`, and each of those limits can be
up to 65,535. A rejection is the first of these that applies.

| Rejection | Meaning |
|-|-|
| `:clock_went_back` | `now` is less than one that you passed before. In any call, that makes the link restrictive until the next delivery. |
| `:too_short` | The frame has fewer than eight bytes. |
| `:damaged` | The checks fit no route of the plan. |
| `:wrong_receiver(route)` | It's a message for another station. |
| `:wrong_sender(route)` | It's a message for this station, from another cabinet. |
| `:stray_request(route)`, `:stray_reply(route)` | It's a request or a reply that isn't for this end. |
| `:unasked` | Stepped only. It's a reply to another start, or to a request from before `now` went back. |
| `:late` | Stepped only. It's a reply to a request that's more than `max_age` cycles old. |
| `:out_of_step(cycle)` | Stepped only. It's a message of this route, but the receiver isn't in step. |
| `:stale(cycle)`, `:early(cycle)` | It was sealed before or after the window. |
| `:before_start(cycle)` | It could have been accepted before a restart. An ordinary receiver only takes cycles after both the saved one and its first `now + max_lead`, and a stepped one, after its first reply's. |
| `:repeated(cycle)` | That cycle has been delivered. |
| `:out_of_order(cycle)` | That cycle hasn't been delivered, but a later one has. |

## Restarts
The package stores nothing, so keep a saved cycle at each end of each route, and pass it at every
start, with the true count.
- A box's is any cycle at or above every delivery that it has acted on. **Store it before you act.**
  No message is then acted on twice or out of the order of its cycles, whatever happens to the
  count, the timing or the plan.
- A cabinet's is any cycle at or above every message that it has sent. **Store it before you send.**
  Its cycles then rise through all of its restarts, so the box never acts on a command that was
  sealed before one that it has already acted on.

Here are a signal box and a cabinet that do so. Make one at each start, and call its `run_cycle` in
every cycle. The calls that this page doesn't define, such as `load`, `store`, `arrivals` and
`act_on`, are yours. `load` returns `:nothing` until the first `store`. stations/stations.stet has
all the code from here on, and the tests run it.

```stet
// Makes sure that the stored cycle is at or above this one. It fails if `store` does.
fn save(edit saved: Saved, cycle: u32, ahead: u32) {
  if saved is :cycle(stored) and cycle <= stored { return }
  next: Saved = :cycle(cycle.saturating_add(ahead))
  store(next)
  saved = next
}

fn obey(delivery: Delivery, edit saved: Saved, ahead: u32) {
  save(edit saved, delivery.cycle, ahead) catch problem {
    fall_back()  // This delivery has replaced the command in force, and keeps the link live.
    report("{problem}")
    return
  }

  act_on(delivery.payload)
}

pub data OrdinaryBox { receiver: Receiver, saved: Saved, ahead: u32 }

pub fn OrdinaryBox.new(
  plan: Plan,
  route: Route,
  timing: Timing,
  now: u32,
  ahead: u32,
) -> OrdinaryBox {
  saved = load()
  OrdinaryBox { receiver: Receiver.new(plan, route, timing, now, saved), saved, ahead }
}

pub fn OrdinaryBox.run_cycle(edit self, now: u32) {
  for frame in arrivals() {
    delivery = @receiver.receive(frame, now) catch rejection {
      report("{rejection}")
      continue
    }

    obey(delivery, edit @saved, @ahead)
  }

  if @receiver.state(now) is :restrictive { fall_back() }
}
```
```stet
pub data Cabinet { sender: Sender, saved: Saved, ahead: u32 }

pub fn Cabinet.new(plan: Plan, route: Route, ahead: u32) -> Cabinet {
  saved = load()
  Cabinet { sender: Sender.new(plan, route, saved), saved, ahead }
}

pub fn Cabinet.run_cycle(edit self, now: u32) {
  for frame in arrivals() {
    reply = @sender.reply(frame, now) catch _ { continue }  // Most frames are for another end.
    send(reply)
  }

  {
    message = @sender.seal(command(), now)
    save(edit @saved, u32(@sender.link_count(now)), @ahead)  // If this fails, nothing is sent.
    send(message)
  } catch problem {
    report("{problem}")
  }
}
```

**If a box's save fails, fall back** in that cycle, and stay so until you act on a later delivery.
`state` won't tell you to, since the link is still live. So `fall_back` has to last until the next
`act_on`.

Stop using the old sender or receiver. A write that's cut short has to leave the old cycle or the
new one, and storage that can't be read isn't `:nothing`. When a cabinet that has already run begins
to save, first store the highest link count that it ever reached.

All that goes for a stepped receiver too, but the rest of this section is about an ordinary one.
That bars every cycle up to the greater of the saved one and its first `now + max_lead`, and no
others. Its cabinet seals nothing until the count is past the cabinet's saved cycle. Saving keeps
the order, but not the age: if the box's count is set back, a message from before that's held up is
delivered if it arrives as the count passes its cycle, however old it is, unless it's barred.

**To spare flash memory,** save well ahead. With an `ahead` of 0, a station writes for every
message, and with 1,000, at most once in 1,001 cycles. The price is that after either end restarts,
the link stays down until a message that was sealed after its saved cycle arrives in the window.
- If the counts keep going, that loses the messages of up to `ahead` cycles after the last delivery.
  At ten cycles a second, 1,000 ahead can keep the link down for about 100 seconds.
- If a count is set back, the link is also down while it climbs again. From 0, that takes as long as
  it did the first time, so restore the count if you can.
- With 2^32 - 1 saved, the route never delivers again.

**With `:nothing` saved,** a receiver can't know what came before, and only bars the cycles up to
its first `now + max_lead`. If that's less than an earlier receiver's highest, because the count was
set back or `max_lead` is lower than one that it started with or was changed to, a message can be
delivered twice or out of order. So when a station that has already run begins to save, first store
the highest `now + max_lead` that it ever reached, capped at 2^32 - 1.

## Getting into step
A `Receiver` needs its sender to keep the same count. A `SteppedReceiver` doesn't. Each end still
takes your own count, and adds a shift that never shrinks, which gives its *link count*. Messages
are sealed in the sender's link count, and the window, a delivery's cycle and the saved cycle are in
the receiver's. Silence, the deadline and the step follow the receiver's own count.

The receiver asks. The sender moves up to the request's count, and past its own saved cycle, and
replies with its link count. The receiver then moves up to that, plus the cycles since it asked.
Requests need no route of their own.

| Call | What it does |
|-|-|
| `SteppedReceiver.new(plan, route, timing, now, saved, step_life, start_number)` | Makes a receiver that's restrictive and out of step. Its link count begins at `now`, or at the saved cycle if that's greater. It fails with `NoExchange` if the route's requests and replies could be confused with another's messages. |
| `stepped.ask(now)` | Returns a request, or fails with a `Refusal`. |
| `sender.reply(frame, now)` | Takes any frame. Returns the reply if it's a request on this route, or fails with a `Refusal`. |
| `stepped.receive(frame, now)` | Takes any frame. Returns a delivery, or none for a reply that it accepts, or fails with a `Rejection`. |
| `stepped.state(now)`, `stepped.deadline()` | As for a `Receiver`. A reply never makes the link live or postpones the deadline. |
| `stepped.change_timing(timing, now)`, `stepped.timing()` | As for a `Receiver`. |
| `stepped.last_in_step` | The last cycle in step, which is `step_life` after the latest request that was answered in time. It's none before the first reply, and after `now` goes back. |
| `link_count(now)` | Any end's link count. It's an Int, since it never wraps. |

| Refusal | Meaning |
|-|-|
| `:too_short`, `:damaged` | As for a receiver. |
| `:stray_message(route)`, `:stray_request(route)`, `:stray_reply(route)` | The frame is intact, but isn't for this sender. |
| `:clock_went_back` | A receiver's `now` is less than one that you passed before, or a sender's is less than one at which it has sealed or replied. |
| `:out_of_cycles` | The link count is past 2^32 - 1, or a reply would take it there. `seal` and `trailer` fail with this too. |

Each station hands every frame to each of its ends, so `arrivals` has to give each of them all of
that cycle's frames. The cabinet is the one under Restarts, and here's the box. On a line of one
cycle each way, give it `Timing { max_age: 4, max_lead: 1, max_silence: 3 }`.

```stet
const step_life = 100

// The box asks this often, so that a few lost frames don't end the step.
const usual_ask_gap = 25

// Asking more often than this can fill a narrow line, and make every reply late.
const least_ask_gap = 5

pub data SteppedBox { receiver: SteppedReceiver, saved: Saved, ahead: u32, next_ask: Int = 0 }

pub fn SteppedBox.new(
  plan: Plan,
  route: Route,
  timing: Timing,
  now: u32,
  ahead: u32,
) -> SteppedBox {
  // No earlier start on the route may have had this start number, so store a count of starts
  // before you ask, or draw 64 truly random bits.
  start_number = next_start()
  saved = load()
  receiver = SteppedReceiver.new(plan, route, timing, now, saved, step_life, start_number)
  SteppedBox { receiver, saved, ahead }
}

pub fn SteppedBox.run_cycle(edit self, now: u32) {
  for frame in arrivals() {
    heard = @receiver.receive(frame, now) catch rejection {
      report("{rejection}")
      continue
    }

    delivery = heard else continue  // It was a reply.
    obey(delivery, edit @saved, @ahead)
  }

  is_restrictive = @receiver.state(now) is :restrictive
  if is_restrictive { fall_back() }

  has_recent_reply = @has_reply_to_request_after(Int(now) - usual_ask_gap)
  if (is_restrictive or not has_recent_reply) and now >= @next_ask {
    @next_ask = Int(now) + least_ask_gap
    { send(@receiver.ask(now)) } catch refusal { report("{refusal}") }
  }
}

// The step ends `step_life` cycles after the latest request that was answered.
fn SteppedBox.has_reply_to_request_after(self, cycle: Int) -> Bool {
  @receiver.last_in_step is some(last) and last > cycle + step_life
}
```

**When to ask.** Ask several times in each step life, and again if no reply comes, so that lost
frames don't end the step. Ask while the link is restrictive too, since that's what brings up a new
receiver or a rebooted sender. But **ask at most every fifth cycle.** Keep the step life short
enough that the counts drift by less than a cycle in it.

**How fast a line has to be.** For commands of up to `n` bytes, these loops need **`n + 20` bytes a
cycle** in each direction, and a send buffer of `2n + 48` bytes. So two bytes need 22 a cycle, and
64 need 84. Eight of the 20 are the checks, and the rest make room for requests and replies of 32.
That's for one route with the timing above, where a frame arrives in the cycle after its last byte
goes, so add what the link needs to mark frames. Below 32 bytes a cycle, a round trip takes all four
cycles of that `max_age`, and any drift or further delay calls for a higher one.

On such a line, the link is live within 20 cycles of the start, or of the end of an outage of any
length. If the line keeps its frames through the outage, its buffers have to empty first. Where
every frame takes one cycle, the link is up within ten cycles of any reboot.

**How much of `max_age` the round trip uses.** The receiver can't tell when a reply was made, so it
supposes the earliest. That puts its link count ahead of the sender's by the request's trip, up to
the moment of the reply, and every message looks that much older until the next exchange. The
message's own trip takes the place of the reply's. So **a whole round trip comes out of `max_age`,**
and only the rest is left for delay. With one cycle each way and a `max_age` of 4, a message arrives
looking 2 cycles old, and has 2 to spare. Leave one for drift, and a `max_lead` of at least 1.

If trips vary, each exchange can push both link counts ahead by the difference, which uses cycles up
sooner.

**How old a message can be.** Unless the two ends' cycles begin together, the cabinet's count ticks
partway through the box's cycle, and a message can look one cycle younger than it is. So **the true
limit is `max_age + 1`,** for either kind of receiver. If you have a safety limit, **lower `max_age`
by one:** for a limit of four cycles, use 3. That leaves one less for the round trip. Ages are in
whole cycles of the box's count, and a cabinet's count that runs fast adds what it has gained.

**After a restart,** a stepped receiver bars the cycles up to the count in the first reply that it
accepts, and no others. The sender jumps to the box's saved cycle and past its own, so saving ahead
uses up cycles but doesn't keep the link down. Until it's asked, a restarted cabinet may report
`CycleUsed`. Commands are acted on in the order of their sealing. But a message doesn't say which
start sealed it, so **a restart can still make one look younger than it is,** by putting the
sender's link count ahead of the receiver's:
- A sender restarts with a count that's ahead, or its count jumps ahead.
- A restarted sender jumps past its saved cycle, and that reply is lost or late.
- The receiver restarts with a lower link count, and a request from before that is held up.

The sender's messages then look younger by the difference, until the receiver accepts a reply from
it or the step runs out. So one that's held up can be delivered about a step life after it was
sealed. If the sender restarts again before the receiver has caught up, its last messages can be
delivered just after the next exchange, however old they are. None follows a newer command.

A cabinet that doesn't save loses the order too. Its new messages can get lower cycles than its old
ones, and an old one that's held up can then be delivered after them, however old it is.

## Changing the timing
Either kind of receiver can take any new timing while it runs, any number of times. Here the
stepped box above falls back to a slower line, and keeps its command. For three cycles each way,
`standby` could be `Timing { max_age: 8, max_lead: 1, max_silence: 6 }`. Make a `Switch` at each
start, and start the box with the timing of the line that's in use.

```stet
pub data Switch { main_line: Timing, standby: Timing, back_at: u32? = none }

// Call this when the route falls back to the standby line, and before the deadline.
pub fn Switch.to_standby(edit self, edit box: SteppedBox, now: u32) {
  @back_at = none
  box.receiver.change_timing(@standby, now) catch refusal { report("{refusal}") }
}

// Call this when the main line is back.
pub fn Switch.to_main_line(edit self, now: u32) { @back_at = now }

// Call this in every cycle, after the box's own `run_cycle`.
pub fn Switch.run_cycle(edit self, edit box: SteppedBox, now: u32) {
  back_at = @back_at else return

  // A request on the standby line may be answered until this cycle, so wait for a later exchange.
  standby_ends = Int(back_at) + @standby.max_age
  if box.has_reply_to_request_after(standby_ends) {
    box.receiver.change_timing(@main_line, now) catch refusal {
      report("{refusal}")
      return
    }

    @back_at = none
  }
}
```

The wait is there because messages look older by the standby line's trip until the next exchange,
and a request that's still on that line can undo an exchange. After the standby `max_age`, any reply
to such a request is late, so the next exchange lasts. The box asks every 25 cycles, so it tightens
within about 30 more. The standby line has to fit its timing, with the round trip within `max_age`
and well within the step life, and a message's trip within `max_silence`. An ordinary receiver can
tighten as soon as its messages come by the main line.

- **The window** applies to every message that arrives from then on, whenever it was sealed, so one
  that was stale or early may be delivered if it comes again. The new `max_age` also decides whether
  a reply is late, even to an earlier request.
- **The command in force** gets a new deadline, counted from its arrival. That may be later, earlier
  or already past. But once the link is restrictive, no command is in force, and only a delivery
  makes it live. So loosen the timing before the deadline.
- **It isn't a restart.** The barred cycles, the link count, the step, the step life and the
  standing requests stay. So does the order: if you lower `max_lead` after a message was delivered
  ahead of the count, nothing more is delivered until a later cycle is in the window.
- **If `now` has gone back,** the change is refused and the timing stays. As in any other call, that
  makes the link restrictive, and ends the step and the requests.

## The wire
A frame is `payload, CRC-32, CRC-32C`. Both are the standard CRCs of `payload, cycle, sender,
receiver, size`, and every number is four bytes, lowest first. So "go" from station 11 to station 1
in cycle 1 is `676f2894c06dc4ea300d` in hex. Marking where frames end is the link's job.

The size is the payload's, modulo 2^32. Without it, the CRCs would miss a zero that's lost or gained
after a payload's leading `ff ff ff ff`. Earlier versions left it out, so update both ends of a link
together. Until then they reject each other's frames as damaged.

A request or a reply is 32 bytes. It's sealed like a message on its route, but with the sender's
number xored with 0x4c494e4b, and with 1 for a request or 2 for a reply in the cycle's place. Its
payload is the start number (8 bytes), how many requests that start made before (8), the receiver's
own count when it asked (4) and the link count (4). A reply copies the first three. So start 7's
first request on route 11 to 1, at count 10, is
`070000000000000000000000000000000a0000000a0000007629c95677fc2946`. Earlier versions call these
frames damaged.

Those frames could be messages of another route, though never if all stations are numbered below
32,768. Neither route then has an exchange, and the plan and their messages are unaffected.

The receiver reads the payload once. It compares what's left of the checks with each route's
precomputed remainder by one lookup, which also gives the cycle, so a wide window or a large plan
adds no steps. checks.stet explains how.

CRCs catch accidents, and not forgery. Random bytes are accepted with a chance of one in 2^64 for
each cycle in the window, and are given a reason other than `:damaged` with a chance of one in 2^32
for each route in the plan. So keep the window as narrow as the link allows. They pass for a route's
request, or its reply, with a chance of one in 2^64.

## Speed
bench/main.stet times sealing a message and receiving it. On one core of a Xeon server, the two
together take about 35 ns for 8 or 64 bytes, 60 ns for 1 KB and 2 µs for 64 KB. Tracing a misrouted
one takes about 10 ns more. A plan of a million routes is checked in 0.1 s.

A receiver takes 24 KB whatever its timing, since it has to know a repeat in any window that it may
be given. Making one in fresh memory takes about 15 µs, and a change of timing about 2 ns.

## What's proved
These rules hold through any changes of timing, and a limit means the one in use unless it says
otherwise. They share three gaps:
- **Damage.** It's proved that a sealed frame passes its checks. That a damaged one fails them is
  only tested, since a CRC can only make that likely.
- **Order and age go by cycle numbers,** and not by when a message was really sealed. The two orders
  are only the same if the cabinet saves. After a restart, or if the sender's link count is ahead of
  the receiver's, an old message can look young. See Getting into step. Only the exchange's first
  rule, below, is about real age.
- **One receiver for a route at a time.** Nothing stops you from making two.

Of plans, senders and ordinary receivers:
- A receiver's deliveries have strictly rising cycles, and an accepted frame is never accepted
  again, whatever arrives and whatever `now` is.
- If each start's saved cycle is at or above all that the station has acted on, it never acts on a
  message twice or out of order, through any number of restarts, with any count, timing or plan.
  Storing that cycle is the caller's job.
- If each sender's saved cycle is at or above all that the cabinet has sent, a message that's sealed
  later has a later cycle, through any number of restarts, with any counts, requests or plans.
- With nothing saved, deliveries stay in order through any number of restarts, as long as each
  start's `now + max_lead` is at or above every cycle that was delivered before it.
- A new receiver bars exactly the cycles up to the greater of the saved one and its first
  `now + max_lead`. A saved cycle never causes `:clock_went_back`, and never makes the link live.
- Unless `now` has gone back, an undamaged message on the receiver's route is delivered exactly when
  it's in the window, isn't barred, and is later than every earlier delivery. It comes with the
  payload and the cycle that were sealed.
- An undamaged message on another route of the plan is rejected. Unless `now` has gone back, the
  rejection names that route.
- An undamaged message from another cabinet to the same station is never accepted, or blamed on
  a third cabinet that sends there, even if its sender is missing from the plan.
- An undamaged frame of the plan is only rejected for a true reason, and is never called damaged.
  For a message, that's the first reason in the table that applies. So `:repeated` is only given for
  a cycle that this receiver delivered, and `:out_of_order` for one that it didn't.
- A plan is refused exactly when one frame could pass for a message on two of its entries, at any
  cycles. The refusal names two such entries.
- A sender or a receiver can be made for any route in the plan, and for no other.
- A rejection never postpones the deadline. Unless `now` went back, it changes nothing in the
  receiver but its record of `now`.
- The link is restrictive at first, once `now` is more than `max_silence` cycles past a delivery,
  and once `now` has gone back. In each case only a delivery ends that. Otherwise it's live.
- A command is never in force more than `max_age + max_silence` cycles after its own, by the
  receiver's count and the `max_age` when it arrived.
- However `now` jumps about, a command ends once `now` has changed more than `max_silence` times
  since it arrived. If `now` stops changing, the receiver can't tell that time is passing.
- A sender refuses to seal exactly the cycles that aren't later than its last, and those whose link
  count isn't past the saved cycle, or is past 2^32 - 1. It seals the others in its link count.
- `receive` and `state` never panic, and they and `trailer` never allocate.

Of the exchange:
- While both counts tick at one rate and neither end restarts, a stepped receiver never delivers a
  message more than `max_age + 1` cycles after it was sealed, however frames are lost, delayed or
  repeated. If their cycles begin together, it's `max_age`. That supposes that none of the route's
  frames is left over from an earlier start.
- No undamaged request, reply or message of the plan is taken for another kind or another route's.
  Any end that turns one down gives a true reason, and never calls it damaged. But for a stepped
  receiver, it's only tested that the reason is the first that applies, and that a reply on its own
  route is called late or unasked, and not stray.
- With a saved cycle at each start, nothing is acted on twice or out of order, through any mix of
  ordinary and stepped starts, with any frames and any start numbers.
- Unless `now` has gone back, a stepped receiver delivers a message exactly when it arrives in step,
  is in the window, isn't barred, and is later than every earlier delivery.
- Unless `now` has gone back, it accepts exactly the replies on its route that are neither unasked
  nor late. They set its link count, its step and its barred cycles as Getting into step says.
- No mix of requests, replies and rejections makes the link live, or keeps it so past its deadline.
  A count that goes back ends the step and the requests, and makes the link restrictive.
- An end asks or replies exactly when no refusal in the table applies. A sender's link count moves
  up to the request's or just past its saved cycle, and no further, and a refusal changes nothing in
  the sender.
- `reply` and a stepped receiver's `receive` and `state` never panic, and they and `ask` never
  allocate.

Of a change of timing, for both kinds of receiver:
- No message is delivered outside the window that's in use when it arrives.
- The link is never live when the last delivery arrived more than the `max_silence` in use ago.
  After a delivery, it's live until that first happens or `now` goes back, and no change revives it.
- A change is refused exactly when `now` has gone back, and the timing then stays. Otherwise it sets
  the timing, records `now`, moves the deadline of a command in force, and changes nothing else.
- `change_timing` never panics or allocates.

Of the stations on this page:
- Once one has started, none of its calls panics or fails, whatever arrives and whatever `now` is.
  That leaves out your own calls, and `ask`, whose count of requests would overflow at 2^63.

## What's only tested
- That the checks are the standard CRC-32 and CRC-32C, against a version that goes a bit at a time.
- That damage is caught.
  - For every payload of up to 64 bytes, a frame is rejected if one, two or three bits are flipped,
    or any within 26 in a row, counting each byte's lowest bit first.
  - Bytes are lost and gained at every place in a frame, on long runs and short bitmaps of 0x00 and
    0xff and on generated payloads.
  - Longer bursts, a stuck line, frames that are split or run together and scattered flips are
    tried on generated payloads, and single flips on one of 16 MB.
  - The same one to three flips, or 26 bits in a row, never leave a request or a reply valid, turn
    it into its route's message, or turn such a message into one.
- That routes never clash if all their stations are numbered below 65,536, and that no exchange is
  refused if they're below 32,768.
- The bytes of a request and a reply.
- That the stations bring the link up after reboots, and after outages on a line that's as fast as
  this page asks.
- That nothing is lost under a drift of 100 ppm, and what Getting into step says of round trips and
  of looking younger.
- That the stations above save as they should, so that either kind of box acts on commands in the
  order of their sealing, through restarts of either end.
- That either kind of box falls back when a save fails, until it acts on a later delivery.
- That the switch to a standby line and back keeps the link live, with trips of up to 40 cycles.
- That saving ahead, as under Restarts, keeps deliveries in order, and what it costs in writes and
  lost messages.
- The text of each rejection and refusal.
- That the compiler stops an importer from copying a sender or a receiver, or changing their fields.
  The proofs rely on that.
- That the compiler refuses a call of `Receiver.new` that doesn't say what was saved.

The whole link is also compared with a model, under loss, delay, repeats, damage, misrouting,
restarts and changes of timing. So is the exchange, under loss, delay, repeats, restarts of either
end, changes of timing and counts that jump.
