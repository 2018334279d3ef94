// Times the package. With the argument `every-cycle`, it sends a message in each cycle from 1 to
// the last, which takes a few minutes.
import random
import unsent { Plan, Receiver, Route, Sender, Timing }

const stations = 1000
const own = Route { sender: 1, receiver: 0 }
const other = Route { sender: 2, receiver: 0 }
const timing = Timing { max_age: 65_535, max_lead: 0, max_silence: 10 }

fn main() {
  start = Clock.monotonic()
  plan = Plan.new(List.filled_by(stations * stations, n => Route {
    sender: u32(n / stations),
    receiver: u32(n % stations),
  }))

  Console.print("a plan of {stations * stations} routes: {Clock.monotonic() - start}")

  if Env.args() is ["every-cycle"] {
    time_link("delivered", plan, own, 8, 0xffff_ffff)
    return
  }

  for size in [2, 8, 64, 1024, 65_536] {
    cycles = u32(2_000_000_000 / (size + 200))
    time_link("delivered", plan, own, size, cycles)
    time_link("misrouted", plan, other, size, cycles)
  }
}

// Seals a message on the route in each cycle from 1 to the last, and has it received.
fn time_link(name: Str, plan: Plan, route: Route, size: Size, last_cycle: u32) {
  var sender = Sender.new(plan, route), receiver = Receiver.new(plan, own, timing, 0, :nothing)
  var rng = random.new(1)
  var frame = rng.bytes(size + 8), delivered = 0

  start = Clock.monotonic()
  for cycle in 1..=last_cycle {
    trailer = sender.trailer(frame[..size], cycle)
    frame[size..].copy_from(trailer)
    _ = receiver.receive(frame, cycle) catch _ { continue }
    delivered += 1
  }

  nanoseconds = (Clock.monotonic() - start).float_seconds() * 1e9 / F64(last_cycle)
  Console.print(
    "{size} bytes, {name}: {nanoseconds.to_fixed(1)} ns to seal and receive ({delivered} of {last_cycle} accepted)"
  )
}
