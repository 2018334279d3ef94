// Runs an ordinary receiver over a hostile link, beside a model that's told the truth about each
// frame and so needs no checks.
import random
import unsent { Delivery, Plan, Receiver, Rejection, Route, Saved, Sender, State, Timing }
import ./fixtures { east, kind_of, last_cycle, routes, west, west_to_yard }

data Sent { route: Route, cycle: u32, payload: List<u8>, frame: List<u8> }

// `accepted` outlives a restart, as the effects of those messages would.
type Model {
  timing: Timing,
  // The first `now + max_lead` of the latest start.
  barred: Int,
  saved: Saved = :nothing,
  accepted: List<u32> = [],
  heard: Int? = none,
}

fn Model.rejection(self, sent: Sent, now: Int) -> Rejection? {
  if sent.route.receiver != 1 { return :wrong_receiver(sent.route) }
  if sent.route.sender != 11 { return :wrong_sender(sent.route) }
  if sent.cycle < now - @timing.max_age { return :stale(sent.cycle) }
  if sent.cycle > now + @timing.max_lead { return :early(sent.cycle) }
  if sent.cycle <= @barred { return :before_start(sent.cycle) }
  if @saved is :cycle(saved) and sent.cycle <= saved { return :before_start(sent.cycle) }
  if @accepted.has(sent.cycle) { return :repeated(sent.cycle) }
  if @accepted.any(cycle => cycle > sent.cycle) { return :out_of_order(sent.cycle) }
  none
}

fn Model.state(self, now: Int) -> State {
  if @heard is some(heard) and now - heard <= @timing.max_silence { :live } else { :restrictive }
}

// A command that's no longer in force is forgotten, so no timing can bring it back.
fn Model.change_timing(edit self, timing: Timing, now: Int) {
  if @state(now) is :restrictive { @heard = none }
  @timing = timing
}

fn damage(frame: [u8], edit rng: random.Rng) -> List<u8> {
  var damaged = copy frame
  for bit in rng.sample(List.filled_by(8 * frame.size, n => n), rng.below(12) + 1) {
    damaged[bit / 8] ^= u8(1) << (bit % 8)
  }

  damaged
}

// Returns the kinds of state and of rejection that it saw.
fn run_link(
  seed: u32,
  timing: Timing,
  first_cycle: u32,
  cycles: Size,
  saves: Bool,
  changes_timing: Bool,
) -> Set<Text> {
  plan = Plan.new(routes)
  var rng = random.new(seed), wire = List<Sent>(), outcomes = Set<Text>()
  var senders = routes.map(route => Sender.new(plan, route))
  var receiver = Receiver.new(plan, west, timing, first_cycle, :nothing)
  var model = Model { timing, barred: Int(first_cycle) + timing.max_lead }

  // The senders' counts run ahead, so that picking a recent frame gives an early or a late one.
  lead = rng.below(Int(timing.max_lead) + 3)
  for step in 0..cycles {
    now = u32(Int(first_cycle) + step)
    if u32.of(Int(now) + lead) is some(cycle) {
      for i, route in routes {
        payload = rng.bytes(rng.below(20))
        wire.push(Sent { route, cycle, payload, frame: senders[i].seal(payload, cycle) })
      }
    }

    if rng.chance(0.02) {
      // Only a station that saves can safely lower max_lead, or start with its count set back.
      lowest_lead = if saves { 0 } else { Int(model.timing.max_lead) }
      started = if saves { [now, now.saturating_sub(3), 0][rng.below(3)] } else { now }
      changed = Timing {
        max_age: u16(rng.below(Int(timing.max_age) + 2)),
        max_lead: u16(lowest_lead + rng.below(model.timing.max_lead + 2 - lowest_lead)),
        max_silence: u32(rng.below(Int(timing.max_silence) + 2)),
      }

      next_timing = if rng.chance(0.5) { changed } else { model.timing }
      saved: Saved = if saves and model.accepted.max() is some(newest) {
        :cycle(newest.saturating_add(u32(rng.below(4))))
      } else {
        :nothing
      }

      receiver = Receiver.new(plan, west, next_timing, started, saved)
      barred = Int(started) + next_timing.max_lead
      model = Model { timing: next_timing, barred, saved, accepted: model.accepted }
    }

    recent = wire.last_items(routes.size * (lead + timing.max_age + 3))
    for _ in 0..rng.below(8) {
      if changes_timing and rng.chance(0.05) {
        // With nothing saved, max_lead stays, since the next start has to be at the highest.
        changed = Timing {
          max_age: u16(rng.below(if rng.chance(0.2) { 65_536 } else { 8 })),
          max_lead: if saves { u16(rng.below(lead + 2)) } else { model.timing.max_lead },
          max_silence: u32(rng.below(8)),
        }

        receiver.change_timing(changed, now)
        model.change_timing(changed, now)
      }

      sent = rng.choice(if rng.chance(0.9) { recent } else { wire[..] }) else break
      if rng.chance(0.2) {
        expect receiver.receive(damage(sent.frame, edit rng), now) fails :damaged
      } else if model.rejection(sent, now) is some(expected) {
        expect receiver.receive(sent.frame, now) fails rejection and rejection == expected
        outcomes.add(kind_of("{expected}"))
      } else {
        expect receiver.receive(sent.frame, now)
          == Delivery { cycle: sent.cycle, payload: sent.payload }
        model.accepted.push(sent.cycle)
        model.heard = now
      }
    }

    expect receiver.state(now) == model.state(now) and receiver.timing == model.timing
    outcomes.add(model.state(now).name)
  }

  expect every i in 1..model.accepted.size { model.accepted[i - 1] < model.accepted[i] }
  outcomes
}

type Few = u16 where it <= 9

const cycles_per_run = 60

test "an ordinary receiver agrees with the model" (
  seed: u32,
  max_age: Few,
  max_lead: Few,
  max_silence: Few,
  start: u32,
) {
  // A run that would pass the last cycle ends on it instead.
  first_cycle = min(start, last_cycle - (cycles_per_run - 1))
  timing = Timing { max_age, max_lead, max_silence }
  saves = each(false, true)
  _ = run_link(seed, timing, first_cycle, cycles_per_run, saves, changes_timing: each(false, true))
}

test "long runs agree with the model, and reach both states and every reason to reject a message" {
  timing = Timing { max_age: 3, max_lead: 1, max_silence: 4 }
  saves = each(false, true)
  changes_timing = each(false, true)
  var outcomes = Set<Text>()
  for seed in u32(0)..8 {
    outcomes.add_all(run_link(seed, timing, 0xffff - 200, 400, saves, changes_timing))
  }

  rejections: List<Rejection> = [
    :wrong_sender(east),
    :wrong_receiver(west_to_yard),
    :stale(0),
    :early(0),
    :before_start(0),
    :repeated(0),
    :out_of_order(0),
  ]

  reasons = rejections.map(rejection => kind_of("{rejection}"))
  expect outcomes == Set.of(reasons + ["live", "restrictive"])
}
