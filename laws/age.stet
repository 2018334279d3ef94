// The law about how old a message can really be when a stepped receiver delivers it.
part of receiver

// Frames that are handed over are picked from all that were ever sent, so any can be lost, delayed
// or repeated, or reach the end that made it.
pub type Happening =
  | tick
  | seal(List<u8>)
  | ask
  | poll
  | change(Timing)
  | other_traffic(List<u8>)
  | to_sender(Int)
  | to_receiver(Int)

pub type Ticking = together | sender_next | receiver_next

// `at` is by the receiver's own count.
data Sent { frame: List<u8>, at: u32 }

// While both counts tick at one rate and neither end restarts, no message is delivered more than
// the max_age in use after it was sealed, or one cycle more if their cycles don't begin together.
// The two ends then tick in turn, and anything may happen in between.
pub fn no_delivery_is_older_than_promised(
  plan: Plan,
  route: Route,
  timing: Timing,
  saved: Saved,
  stepping: Stepping,
  sender_saved: Saved,
  sender_started: u32,
  started: u32,
  ticking: Ticking,
  happenings: [Happening],
) -> Bool {
  proved require plan.has(route) and rival_of(plan, route) is none
  proved require every happening in happenings {
    if happening is :other_traffic(frame) { is_not_of(frame, route) }
  }

  claim succeeds and result

  var sender = Sender.new(plan, route, sender_saved), wire = List<Sent>()
  var receiver =
    SteppedReceiver.new(plan, route, timing, started, saved, stepping.life, stepping.start_number)
  var now = started, sender_now = sender_started, in_use = timing, turn = ticking
  slack = if ticking is :together { 0 } else { 1 }
  for happening in happenings {
    invariant (turn is :together) == (ticking is :together)
    invariant receiver.timing() == in_use and receiver.receiver.clock <= now

    // Only its first reply takes the sender past the saved cycle, so it can't jump ahead later.
    invariant not (sender.is_waiting(sender_now) and receiver.has_had_reply)
    invariant not sender.is_waiting(sender_now)
      or every sent in wire { not is_sealed_as(sent.frame, :reply, route) }

    // Once a reply has been accepted, only the slack can put the sender's link count ahead.
    invariant not receiver.has_had_reply
      or lead_of(sender, sender_now, now, turn) <= receiver.receiver.shift + slack
    invariant every sent in wire {
      sent.is_honest(
        route,
        lead_of(sender, sender_now, now, turn),
        receiver.receiver.shift,
        slack,
        now,
      )
    }

    match happening {
      :tick => if max(now, sender_now) < 0xffff_ffff {
        if turn is not :sender_next { now += 1 }
        if turn is not :receiver_next { sender_now += 1 }
        turn = match turn {
          :together => :together
          :sender_next => :receiver_next
          :receiver_next => :sender_next
        }
      }
      :seal(payload) => {
        frame = sender.seal(payload, sender_now) catch _ { continue }
        wire.push(Sent { frame, at: now })
      }
      :ask => {
        request = receiver.ask(now) catch _ { continue }
        wire.push(Sent { frame: copy request[..], at: now })
      }
      :poll => _ = receiver.state(now)
      :change(changed) => {
        receiver.change_timing(changed, now)
        in_use = changed
      }
      :other_traffic(frame) => wire.push(Sent { frame, at: now })
      :to_sender(index) => {
        sent = wire.get(index) else continue
        reply = sender.reply(sent.frame, sender_now) catch _ { continue }
        wire.push(Sent { frame: copy reply[..], at: now })
      }
      :to_receiver(index) => {
        sent = wire.get(index) else continue
        delivery = receiver.receive(sent.frame, now) catch _ { continue }
        if delivery is not none and Int(now) - sent.at > in_use.max_age + slack { return false }
      }
    }
  }

  true
}

spec fn is_not_of(frame: [u8], route: Route) -> Bool {
  not is_sealed_as(frame, :message, route)
    and not is_sealed_as(frame, :request, route)
    and not is_sealed_as(frame, :reply, route)
}

spec fn lead_of(sender: Sender, sender_now: u32, now: u32, turn: Ticking) -> Int {
  sender.link_count(sender_now) - now + if turn is :sender_next { 1 } else { 0 }
}

// Why no frame on the wire can make a message look younger by more than the slack. The leads are
// how far each end's link count is ahead of the receiver's own count, at the end of that cycle.
spec fn Sent.is_honest(
  self,
  route: Route,
  sender_lead: Int,
  receiver_lead: Int,
  slack: Int,
  now: u32,
) -> Bool {
  if cycle_of(@frame, residue_of(route)) is some(cycle) { return cycle <= @at + sender_lead }
  if is_not_of(@frame, route) { return true }
  contents = Contents.of(@frame)
  lead = contents.link_count - contents.asked_at
  if is_sealed_as(@frame, :request, route) {
    contents.asked_at <= now and lead <= receiver_lead
  } else {
    sender_lead <= max(lead, receiver_lead) + slack
  }
}
