// The sending end of a route.
part laws/sealing

import ./checks { Residue, checks_for, checks_size, cycle_of, take_apart }
import ./exchange_frames { Contents, exchange_size, identify, is_foreign_to, is_frame_of }
import ./plan { NotInPlan, Plan, Route, residue_of }
import ./refusal { Refusal }
import ./saved { LastBarred, Saved, last_barred_by }

// It's unique because a copy could seal a second message in the same cycle.
pub unique type Sender {
  plan: Plan,
  route: Route,
  residue: Residue,
  // How far the link count is ahead of the caller's own.
  shift: u32,
  // An earlier sender for the route may have sealed any cycle of the link count up to this one.
  last_barred: LastBarred,
  // The caller's own count at the last seal, and at the last reply, or 0 if there was none.
  sealed_at: u32?,
  replied_at: u32,
}
  claim @residue == residue_of(@route) and @plan.has(@route)

// A receiver takes one message for each cycle, in order, so it would have dropped this one. The
// saved cycle counts as sealed. Both numbers are in the caller's own count.
pub data CycleUsed { cycle: u32, last_cycle: u32 }

CycleUsed is Shown {
  fn text(self) -> Text {
    "can't seal cycle {@cycle}, since cycle {@last_cycle} has been sealed"
  }
}

// Makes a sender that only seals cycles after the saved one, so that no message from before a
// restart can pass for a later one. Its first reply takes the link count past that cycle. If nobody
// asks, as an ordinary receiver doesn't, it waits for the caller's count to get there.
pub fn Sender.new(plan: Plan, route: Route, saved: Saved = :nothing) -> Sender fails NotInPlan {
  claim succeeds == plan.has(route)
  claim if succeeds {
    identical(result.plan, plan) and result.route == route and result.shift == 0
  }

  claim if succeeds { result.sealed_at is none and result.replied_at == 0 }
  claim if succeeds {
    result.last_barred == if saved is :cycle(cycle) { Int(cycle) } else { -1 }
  }

  if not plan.has(route) { fail NotInPlan { route } }
  last_barred = last_barred_by(saved)
  residue = residue_of(route)
  Sender { plan, route, residue, shift: 0, last_barred, sealed_at: none, replied_at: 0 }
}

// Returns the link count when the caller's own is `now`. It may be past the last cycle.
pub fn Sender.link_count(self, now: u32) -> Int { Int(now) + @shift }

// Returns the frame to send, which is the payload and eight more bytes. Cycles may be skipped, but
// each has to be later than the last, and than the saved one. `cycle` is the caller's own count,
// and the message is sealed in the link count.
pub fn Sender.seal(edit self, payload: [u8], cycle: u32) -> List<u8> fails CycleUsed | Refusal {
  claim succeeds == (old self).may_seal(cycle)
  claim @sealed_at == if succeeds { some(cycle) } else { old @sealed_at }
  claim identical(self, Sender { ..old self, sealed_at: @sealed_at })
  claim if succeeds {
    result.size == payload.size + 8 and result[..payload.size] == payload
  }

  claim if succeeds {
    cycle_of(result, @residue) is some(sealed_in) and sealed_in == cycle + @shift
  }

  trailer = @trailer(payload, cycle)
  var frame = List<u8>()
  frame.reserve(payload.size + checks_size)
  frame.extend(payload)
  frame.extend(trailer)
  frame
}

// Like seal, but returns only the bytes to send after the payload, for a caller with its own
// buffer.
pub fn Sender.trailer(edit self, payload: [u8], cycle: u32) -> [u8; checks_size]
    fails CycleUsed | Refusal {
  claim succeeds == (old self).may_seal(cycle)
  claim @sealed_at == if succeeds { some(cycle) } else { old @sealed_at }
  claim if succeeds {
    Residue.of_frame(payload, result.load_le64(0)).cycle_on(@residue) is some(sealed_in)
      and sealed_in == cycle + @shift
  }

  claim identical(self, Sender { ..old self, sealed_at: @sealed_at })
  claim never allocates

  if @sealed_at is some(sealed_at) and cycle <= sealed_at {
    fail CycleUsed { cycle, last_cycle: sealed_at }
  }

  link_count = u32.of(@link_count(cycle)) else fail Refusal.out_of_cycles
  if link_count <= @last_barred {
    fail CycleUsed { cycle, last_cycle: u32(@last_barred - @shift) }
  }

  @sealed_at = cycle
  checks_for(payload, @residue, link_count).le_bytes()
}

// Takes any frame that arrived in cycle `now`. If it's a request on this route, this moves the link
// count up to the request's and past the saved cycle, and returns the reply to send.
pub fn Sender.reply(edit self, frame: [u8], now: u32) -> [u8; exchange_size] fails Refusal {
  spec went_back = now < old @replied_at or (old @sealed_at is some(last) and now < last)
  claim succeeds
    == (is_frame_of(frame, @plan, :request, @route)
      and not went_back
      and max(now + old @shift, @last_barred + 1) <= 0xffff_ffff)

  claim if succeeds {
    now + @shift == max(max(now + old @shift, @last_barred + 1), Contents.of(frame).link_count)
      and @replied_at == now
  }

  claim if succeeds {
    is_frame_of(result, @plan, :reply, @route)
      and Contents.of(result).link_count == now + @shift
      and Contents.of(result).start_number == Contents.of(frame).start_number
      and Contents.of(result).serial == Contents.of(frame).serial
      and Contents.of(result).asked_at == Contents.of(frame).asked_at
  }

  // The reason that it gives is true.
  claim if fails refusal {
    match refusal {
      :clock_went_back => went_back
      :out_of_cycles => max(now + @shift, @last_barred + 1) > 0xffff_ffff
      :too_short => frame.size < 8
      :damaged => frame.size >= 8 and is_foreign_to(frame, @plan)
      :stray_message(route) => is_frame_of(frame, @plan, :message, route)
      :stray_request(route) => is_frame_of(frame, @plan, :request, route) and route != @route
      :stray_reply(route) => is_frame_of(frame, @plan, :reply, route)
    }
  }

  claim if fails { identical(self, old self) }
  claim identical(self, Sender { ..old self, shift: @shift, replied_at: @replied_at })
  claim never allocates
  claim never panics

  request = @read_request(frame)

  // The reply has to be at or above every cycle that was sealed, since the receiver bars up to it.
  if now < @replied_at or (@sealed_at is some(sealed_at) and now < sealed_at) {
    fail :clock_went_back
  }

  lowest = max(@last_barred + 1, Int(request.link_count))
  link_count = u32.of(max(@link_count(now), lowest)) else fail :out_of_cycles
  @shift = link_count - now
  @replied_at = now
  Contents { ..request, link_count }.as_reply(@route)
}

fn Sender.read_request(self, frame: [u8]) -> Contents fails Refusal {
  (_, residue) = take_apart(frame) else fail :too_short
  (kind, route) = identify(@plan, frame, residue) else fail :damaged
  match kind {
    :request if route == @route => Contents.of(frame)
    :request => fail :stray_request(route)
    :reply => fail :stray_reply(route)
    :message => fail :stray_message(route)
  }
}

spec fn Sender.may_seal(self, cycle: u32) -> Bool {
  not (@sealed_at is some(last) and cycle <= last) and @last_barred < cycle + @shift <= 0xffff_ffff
}

// Whether the link count has yet to pass the saved cycle.
pub spec fn Sender.is_waiting(self, now: u32) -> Bool { now + @shift <= @last_barred }

pub spec fn Sender.sends_on(self, plan: Plan, route: Route) -> Bool {
  identical(@plan, plan) and @route == route
}
