# unsent
This package guards messages on a narrow link, such as one from a railway cabinet to a signal box.
It folds the sender, the receiver and the cycle number into two CRCs without sending them, so a
frame is just its payload and eight bytes. The receiver delivers fresh messages, says why it rejects
the others, and turns restrictive after silence. It catches accidents, and not forgery.

The package reads no clock and stores nothing. You give each end a count of cycles, and the kind of
receiver that you need depends on those counts.
- Choose an ordinary **`Receiver`** if both ends keep the same count, even through restarts.
- Choose a **`SteppedReceiver`** if they don't. It gets into step by sending a request that the
  sender replies to, so it needs a line in each direction.

[REFERENCE.md](REFERENCE.md) has every call and rejection, the wire format and the speed.

## A first program
Add the package to your project with `stet add PATH/TO/THIS/FOLDER rail/unsent`. Put this in
src/main.stet, and run it with `stet run src/main.stet`.

```stet
import rail/unsent { Plan, Receiver, Route, Sender, Timing }

fn main() {
  west = Route { sender: 11, receiver: 1 }
  east = Route { sender: 12, receiver: 1 }
  plan = Plan.new([west, east])  // This fails if two routes could be confused.

  timing = Timing { max_age: 2, max_lead: 0, max_silence: 3 }

  // This is each end's first start. At a later one, pass the `:cycle(n)` that it stored.
  var west_cabinet = Sender.new(plan, west, saved: :nothing)
  var east_cabinet = Sender.new(plan, east, saved: :nothing)
  var box = Receiver.new(plan, west, timing, now: 0, saved: :nothing)

  // Store a message's cycle before you send it.
  frame = west_cabinet.seal("go", 1)
  for arrival in [frame, frame, east_cabinet.seal("go", 1)] {
    delivery = box.receive(arrival, now: 1) catch rejection {
      Console.print("{rejection}")
      continue
    }

    // Store `delivery.cycle` before you act on it, and fall back if that fails.
    Console.print("delivered: {delivery.payload.utf8_lossy()}")
  }

  // Ask in every cycle, and only act on the last delivery while the link is live.
  Console.print("cycle 4: {box.state(4)}, cycle 5: {box.state(5)}")
}
```
```text
delivered: go
repeated: cycle 1 has already been delivered
misrouted: it's from station 12
cycle 4: live, cycle 5: restrictive
```

A message is fresh if its cycle is in the *window*, from `now - max_age` to `now + max_lead`, and is
later than the last delivery's. The link is then live for `max_silence` more cycles. To watch a box
on a bad cable, run `stet run demo/main.stet` in this folder.

## Stations to copy
A real station also has to survive a restart, so copy these from stations/stations.stet. Make one at
each start, with the true count, and call its `run_cycle` in every cycle. The calls that aren't
defined here are yours, and they have to keep these promises.
- `arrivals` gives each of a station's ends all of that cycle's frames.
- `load` returns `:nothing` until the first `store`, and never for storage that can't be read.
- A `store` that's cut short leaves either the old cycle or the new one.
- `fall_back` lasts until the next `act_on`, even while the link is live.

### The ordinary box and the cabinet
A box stores a cycle before it acts, and falls back if it can't. A cabinet stores one before it
sends. That keeps an old "go" from following a newer "stop", however either of them restarts.

```stet
// Makes sure that the stored cycle is at or above this one. It fails if `store` does.
fn save(edit saved: Saved, cycle: u32, ahead: u32) {
  if saved is :cycle(stored) and cycle <= stored { return }
  next: Saved = :cycle(cycle.saturating_add(ahead))
  store(next)
  saved = next
}

fn obey(delivery: Delivery, edit saved: Saved, ahead: u32) {
  save(edit saved, delivery.cycle, ahead) catch problem {
    fall_back()  // This delivery has replaced the command in force, and keeps the link live.
    report("{problem}")
    return
  }

  act_on(delivery.payload)
}

pub data OrdinaryBox { receiver: Receiver, saved: Saved, ahead: u32 }

pub fn OrdinaryBox.new(
  plan: Plan,
  route: Route,
  timing: Timing,
  now: u32,
  ahead: u32,
) -> OrdinaryBox {
  saved = load()
  OrdinaryBox { receiver: Receiver.new(plan, route, timing, now, saved), saved, ahead }
}

pub fn OrdinaryBox.run_cycle(edit self, now: u32) {
  for frame in arrivals() {
    delivery = @receiver.receive(frame, now) catch rejection {
      report("{rejection}")
      continue
    }

    obey(delivery, edit @saved, @ahead)
  }

  if @receiver.state(now) is :restrictive { fall_back() }
}

pub data Cabinet { sender: Sender, saved: Saved, ahead: u32 }

pub fn Cabinet.new(plan: Plan, route: Route, ahead: u32) -> Cabinet {
  saved = load()
  Cabinet { sender: Sender.new(plan, route, saved), saved, ahead }
}

pub fn Cabinet.run_cycle(edit self, now: u32) {
  for frame in arrivals() {
    reply = @sender.reply(frame, now) catch _ { continue }  // Most frames are for another end.
    send(reply)
  }

  {
    message = @sender.seal(command(), now)
    save(edit @saved, u32(@sender.link_count(now)), @ahead)  // If this fails, nothing is sent.
    send(message)
  } catch problem {
    report("{problem}")
  }
}
```

- **Keep a watchdog on the count,** because a live link stays live if the count stops.
- **For a safety limit on age, lower `max_age` by one.** Unless the two ends' cycles begin together,
  a message can be `max_age + 1` cycles old, and then it's in force for `max_silence` more.
- **Use one sender and one receiver for a route,** and stop using the old one when you make another.
- **Save ahead to spare flash memory.** With an `ahead` of 1,000, a station writes at most once in
  1,001 cycles. But after either end restarts, an ordinary box is down until the count passes that
  end's saved cycle. If 2^32 - 1 is saved, the route never delivers again.
- **Restore the count after a restart.** If it's set back, an ordinary box is down while it climbs
  again, and a held-up message can be delivered as the count passes its cycle, however old it is.
- **If a station has already run without saving,** first store the highest `now + max_lead` that the
  box ever reached, capped at 2^32 - 1, or the highest link count that the cabinet did.

### The stepped box
This box works with the same cabinet. Each end adds a shift to its own count, which gives the *link
count* that messages are sealed in. A reply keeps the box in step for `step_life` cycles, so choose
one in which the counts drift by less than a cycle.

```stet
const step_life = 100

// The box asks this often, so that a few lost frames don't end the step.
const usual_ask_gap = 25

// Asking more often than this can fill a narrow line, and make every reply late.
const least_ask_gap = 5

pub data SteppedBox { receiver: SteppedReceiver, saved: Saved, ahead: u32, next_ask: Int = 0 }

pub fn SteppedBox.new(
  plan: Plan,
  route: Route,
  timing: Timing,
  now: u32,
  ahead: u32,
) -> SteppedBox {
  // No earlier start on the route may have had this start number, so store a count of starts
  // before you ask, or draw 64 truly random bits.
  start_number = next_start()
  saved = load()
  receiver = SteppedReceiver.new(plan, route, timing, now, saved, step_life, start_number)
  SteppedBox { receiver, saved, ahead }
}

pub fn SteppedBox.run_cycle(edit self, now: u32) {
  for frame in arrivals() {
    heard = @receiver.receive(frame, now) catch rejection {
      report("{rejection}")
      continue
    }

    delivery = heard else continue  // It was a reply.
    obey(delivery, edit @saved, @ahead)
  }

  is_restrictive = @receiver.state(now) is :restrictive
  if is_restrictive { fall_back() }

  has_recent_reply = @has_reply_to_request_after(Int(now) - usual_ask_gap)
  if (is_restrictive or not has_recent_reply) and now >= @next_ask {
    @next_ask = Int(now) + least_ask_gap
    { send(@receiver.ask(now)) } catch refusal { report("{refusal}") }
  }
}

// The step ends `step_life` cycles after the latest request that was answered.
fn SteppedBox.has_reply_to_request_after(self, cycle: Int) -> Bool {
  @receiver.last_in_step is some(last) and last > cycle + step_life
}
```

- **A whole round trip comes out of `max_age`.** Leave a cycle for drift too, and a `max_lead` of at
  least 1. For one cycle each way, use `Timing { max_age: 4, max_lead: 1, max_silence: 3 }`.
- **With that timing, a route needs `n + 20` bytes a cycle** each way for commands of `n` bytes, and
  a send buffer of `2n + 48`. Add what the line needs to mark frames. Below 32 bytes a cycle, the
  round trip uses all of that `max_age`, so any drift or further delay calls for a higher one.
- **Never use a start number twice,** since that lets in a message of any age, even with a saved
  cycle.
- **A sender that has replied no longer suits an ordinary receiver,** since it may be ahead of its
  own count. Its fresh messages are then early, and one that's held up can pass as fresh.
- **A delayed copy of a request can make fresh messages stale,** since the reply to it pushes the
  box's link count ahead until the next exchange.
- **A restart of either end, or a jump in the cabinet's count, can make a message look young.** One
  that's held up can then be delivered about a step life late, or at any age if the cabinet restarts
  twice between exchanges. It still never follows a newer command.

### Switching to a standby line
Either kind of receiver can change its timing while it runs. This switch keeps a stepped box's
command in force while the route moves to a slower line and back. For three cycles each way,
`standby` could be `Timing { max_age: 8, max_lead: 1, max_silence: 6 }`.

```stet
pub data Switch { main_line: Timing, standby: Timing, back_at: u32? = none }

// Call this when the route falls back to the standby line, and before the deadline.
pub fn Switch.to_standby(edit self, edit box: SteppedBox, now: u32) {
  @back_at = none
  box.receiver.change_timing(@standby, now) catch refusal { report("{refusal}") }
}

// Call this when the main line is back.
pub fn Switch.to_main_line(edit self, now: u32) { @back_at = now }

// Call this in every cycle, after the box's own `run_cycle`.
pub fn Switch.run_cycle(edit self, edit box: SteppedBox, now: u32) {
  back_at = @back_at else return

  // A request on the standby line may be answered until this cycle, so wait for a later exchange.
  standby_ends = Int(back_at) + @standby.max_age
  if box.has_reply_to_request_after(standby_ends) {
    box.receiver.change_timing(@main_line, now) catch refusal {
      report("{refusal}")
      return
    }

    @back_at = none
  }
}
```

- **Make a `Switch` at each start,** and start the box with the timing of the line that's in use.
- **The standby line has to fit its timing.** Its round trip has to be within `max_age` and well
  within the step life, and a message's trip within `max_silence`.

## What's proved
These hold for both kinds of receiver unless one is named, through any changes of timing.
- **Delivery.** An undamaged message is delivered, unchanged, exactly when it's on the receiver's
  route, is fresh and isn't barred by a restart. The count mustn't have gone back, and a stepped
  receiver has to be in step.
- **Order.** No message is accepted twice, or after one of a later cycle. If both ends' saved cycles
  cover all that they've sent and acted on, then through any restarts, the box acts on commands at
  most once and in the order of their sealing. That the stations save so is only tested.
- **Silence.** The link is live exactly from a delivery until `max_silence` has passed or the count
  goes back. Nothing but another delivery revives it, and no rejection or reply prolongs it.
- **Age.** No message is delivered outside the window. A stepped receiver never delivers one more
  than `max_age + 1` cycles after it was really sealed, however frames are lost, delayed or
  repeated, or `max_age` if the ends' cycles begin together. That needs counts that tick at one
  rate, no restart and no frame from an earlier start. Otherwise age only goes by cycle numbers.
- **Confusion.** A plan is refused exactly when one frame could pass for a message on two of its
  entries. No undamaged request, reply or message of the plan is taken for another kind or route.
- **Reasons.** An undamaged frame of the plan is only turned down for a true reason. An ordinary
  receiver gives a message the first one in REFERENCE.md's table that applies.
- **No crashes.** `receive`, `state`, `reply` and `change_timing` never panic or allocate. A station
  that has started never panics or fails, apart from in your own calls or after 2^63 requests.

REFERENCE.md's rules for when each end seals, asks, replies and accepts a reply are proved too, and
so are the link counts and barred cycles that result. The claims are on those calls and in laws/.

## What's only tested
- **Damage is caught,** which a CRC can only make likely. For payloads of up to 64 bytes, and for
  requests and replies, the tests cover every flip of up to three bits, and all damage within 26
  bits in a row, counting each byte's lowest bit first. They only sample longer bursts, lost and
  gained bytes, and frames that are split or run together.
- **The stations save and fall back as they should.** A stepped box is live within ten cycles of a
  reboot on a line of one cycle each way, and within 20 of an outage that loses frames on the
  slowest line above. The switch keeps the link live with trips of up to 40 cycles.
- **The advice above** on line speed, round trips, drift and restarts is right in simulated runs.
- **The wire format and the texts** are as given, and small station numbers never clash.
- **A stepped receiver gives the first reason that applies,** and calls its own route's reply late
  or unasked, and not stray.
- **Both kinds of receiver agree with a plain model,** under loss, delay, repeats and restarts.
- **The compiler stops you from copying an end or changing its fields,** which the proofs rely on.
