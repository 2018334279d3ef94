// Laws about the order of deliveries, through any calls and restarts.
part of receiver

// A receiver's deliveries have rising cycles, whatever arrives and whatever the count does.
pub fn deliveries_are_in_order(edit receiver: Receiver, events: [Event]) -> List<u32> {
  claim every i in 0..result.size {
    every j in 0..i { result[j] < result[i] }
  }

  var cycles = List<u32>()
  for event in events {
    invariant every cycle in cycles { cycle <= receiver.newest_cycle }

    if handle(edit receiver, event) is some(cycle) { cycles.push(cycle) }
  }

  cycles
}

// One receiver, from its start until it's replaced.
pub data Run { plan: Plan, timing: Timing, started: u32, saved: Saved, events: List<Event> }

// If each start's saved cycle covers all that the station has acted on, it never acts on a cycle
// twice or out of order, whatever the counts, the timings and the plans are. `dropped` gives the
// run and the event of each delivery that it didn't act on, as when it crashed before it could
// save. Any of the receivers may be stepped. The frames and the start numbers may be anything, so
// this covers whatever a sender does.
pub fn saving_keeps_the_order(
  route: Route,
  runs: [(Run, Stepping?)],
  dropped: [(Int, Int)],
) -> List<u32> {
  claim every i in 0..result.size {
    every j in 0..i { result[j] < result[i] }
  }

  var acted_on = List<u32>()
  for run_at, (run, stepping) in runs {
    if not acted_on.all(cycle => covers(run.saved, cycle)) { break }
    if stepping is some(Stepping { life, start_number }) {
      var stepped = SteppedReceiver.new(
        run.plan, route, run.timing, run.started, run.saved, life, start_number,
      ) catch _ {
        continue
      }

      for at, event in run.events {
        invariant every cycle in acted_on { cycle <= stepped.receiver.newest_cycle }

        if handle_stepped(edit stepped, event) is some(cycle) and not dropped.has((run_at, at)) {
          acted_on.push(cycle)
        }
      }

      continue
    }

    var receiver = Receiver.new(run.plan, route, run.timing, run.started, run.saved) catch _ {
      continue
    }

    for at, event in run.events {
      invariant every cycle in acted_on { cycle <= receiver.newest_cycle }

      if handle(edit receiver, event) is some(cycle) and not dropped.has((run_at, at)) {
        acted_on.push(cycle)
      }
    }
  }

  acted_on
}

// Even with nothing saved, or too low a cycle, deliveries stay in order through any number of
// restarts, with any change of plan or timing, up to the first one that moves the window's leading
// end back past a cycle that was delivered.
pub fn restarts_keep_the_order(route: Route, runs: [Run]) -> List<u32> {
  claim every i in 0..result.size {
    every j in 0..i { result[j] < result[i] }
  }

  var cycles = List<u32>(), window_end = 0
  for run in runs {
    invariant every cycle in cycles { cycle <= window_end }

    new_end = Int(run.started) + run.timing.max_lead
    if new_end < window_end and cycles.any(cycle => cycle > new_end) { break }
    var receiver = Receiver.new(run.plan, route, run.timing, run.started, run.saved) catch _ {
      continue
    }

    window_end = new_end
    for event in run.events {
      invariant every cycle in cycles { cycle <= receiver.newest_cycle }

      if handle(edit receiver, event) is some(cycle) { cycles.push(cycle) }
      window_end = max(window_end, Int(receiver.clock) + receiver.timing.max_lead)
    }
  }

  cycles
}

// Once a frame is accepted, it's rejected ever after, even if the receiver is restarted in between
// with other timing, as long as its cycle was saved or the window's leading end doesn't move back.
pub fn replay_is_rejected(
  edit receiver: Receiver,
  plan: Plan,
  frame: [u8],
  now: u32,
  restart: (u32, Timing, Saved)?,
  events: [Event],
  later: u32,
) -> Bool {
  claim result

  cycle = (receiver.receive(frame, now) catch _ { return true }).cycle
  spec residue = receiver.residue
  window_end = Int(now) + receiver.shift + receiver.timing.max_lead
  if restart is some((at, timing, saved))
      and (covers(saved, cycle) or Int(at) + timing.max_lead >= window_end) {
    receiver = Receiver.new(plan, receiver.route, timing, at, saved) catch _ { return true }
  }

  for event in events {
    invariant cycle <= receiver.newest_cycle and receiver.residue == residue

    _ = handle(edit receiver, event)
  }

  _ = receiver.receive(frame, later) catch _ { return true }
  false
}
