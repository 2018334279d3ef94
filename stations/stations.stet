// The stations that README.md prints. Users copy them, so a test checks that all the code below the
// imports is the same in both places.
import unsent { Delivery, Plan, Receiver, Route, Saved, Sender, SteppedReceiver, Timing }
import ./site { act_on, arrivals, command, fall_back, load, next_start, report, send, store }

// Makes sure that the stored cycle is at or above this one. It fails if `store` does.
fn save(edit saved: Saved, cycle: u32, ahead: u32) {
  if saved is :cycle(stored) and cycle <= stored { return }
  next: Saved = :cycle(cycle.saturating_add(ahead))
  store(next)
  saved = next
}

fn obey(delivery: Delivery, edit saved: Saved, ahead: u32) {
  save(edit saved, delivery.cycle, ahead) catch problem {
    fall_back()  // This delivery has replaced the command in force, and keeps the link live.
    report("{problem}")
    return
  }

  act_on(delivery.payload)
}

pub data OrdinaryBox { receiver: Receiver, saved: Saved, ahead: u32 }

pub fn OrdinaryBox.new(
  plan: Plan,
  route: Route,
  timing: Timing,
  now: u32,
  ahead: u32,
) -> OrdinaryBox {
  saved = load()
  OrdinaryBox { receiver: Receiver.new(plan, route, timing, now, saved), saved, ahead }
}

pub fn OrdinaryBox.run_cycle(edit self, now: u32) {
  for frame in arrivals() {
    delivery = @receiver.receive(frame, now) catch rejection {
      report("{rejection}")
      continue
    }

    obey(delivery, edit @saved, @ahead)
  }

  if @receiver.state(now) is :restrictive { fall_back() }
}

pub data Cabinet { sender: Sender, saved: Saved, ahead: u32 }

pub fn Cabinet.new(plan: Plan, route: Route, ahead: u32) -> Cabinet {
  saved = load()
  Cabinet { sender: Sender.new(plan, route, saved), saved, ahead }
}

pub fn Cabinet.run_cycle(edit self, now: u32) {
  for frame in arrivals() {
    reply = @sender.reply(frame, now) catch _ { continue }  // Most frames are for another end.
    send(reply)
  }

  {
    message = @sender.seal(command(), now)
    save(edit @saved, u32(@sender.link_count(now)), @ahead)  // If this fails, nothing is sent.
    send(message)
  } catch problem {
    report("{problem}")
  }
}

const step_life = 100

// The box asks this often, so that a few lost frames don't end the step.
const usual_ask_gap = 25

// Asking more often than this can fill a narrow line, and make every reply late.
const least_ask_gap = 5

pub data SteppedBox { receiver: SteppedReceiver, saved: Saved, ahead: u32, next_ask: Int = 0 }

pub fn SteppedBox.new(
  plan: Plan,
  route: Route,
  timing: Timing,
  now: u32,
  ahead: u32,
) -> SteppedBox {
  // No earlier start on the route may have had this start number, so store a count of starts
  // before you ask, or draw 64 truly random bits.
  start_number = next_start()
  saved = load()
  receiver = SteppedReceiver.new(plan, route, timing, now, saved, step_life, start_number)
  SteppedBox { receiver, saved, ahead }
}

pub fn SteppedBox.run_cycle(edit self, now: u32) {
  for frame in arrivals() {
    heard = @receiver.receive(frame, now) catch rejection {
      report("{rejection}")
      continue
    }

    delivery = heard else continue  // It was a reply.
    obey(delivery, edit @saved, @ahead)
  }

  is_restrictive = @receiver.state(now) is :restrictive
  if is_restrictive { fall_back() }

  has_recent_reply = @has_reply_to_request_after(Int(now) - usual_ask_gap)
  if (is_restrictive or not has_recent_reply) and now >= @next_ask {
    @next_ask = Int(now) + least_ask_gap
    { send(@receiver.ask(now)) } catch refusal { report("{refusal}") }
  }
}

// The step ends `step_life` cycles after the latest request that was answered.
fn SteppedBox.has_reply_to_request_after(self, cycle: Int) -> Bool {
  @receiver.last_in_step is some(last) and last > cycle + step_life
}

pub data Switch { main_line: Timing, standby: Timing, back_at: u32? = none }

// Call this when the route falls back to the standby line, and before the deadline.
pub fn Switch.to_standby(edit self, edit box: SteppedBox, now: u32) {
  @back_at = none
  box.receiver.change_timing(@standby, now) catch refusal { report("{refusal}") }
}

// Call this when the main line is back.
pub fn Switch.to_main_line(edit self, now: u32) { @back_at = now }

// Call this in every cycle, after the box's own `run_cycle`.
pub fn Switch.run_cycle(edit self, edit box: SteppedBox, now: u32) {
  back_at = @back_at else return

  // A request on the standby line may be answered until this cycle, so wait for a later exchange.
  standby_ends = Int(back_at) + @standby.max_age
  if box.has_reply_to_request_after(standby_ends) {
    box.receiver.change_timing(@main_line, now) catch refusal {
      report("{refusal}")
      return
    }

    @back_at = none
  }
}
