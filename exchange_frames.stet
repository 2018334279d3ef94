// The two frames by which the ends of a route agree on a count, and how to tell them from messages.
//
// A message can have any payload and any cycle, so only a signature can set another kind of frame
// apart. A request or a reply is therefore sealed like a message from the route's twin, whose
// sender has some bits flipped. Its kind takes the cycle's place, and every number that varies is
// in its payload, so that all 64 bits of the checks guard it.
import ./checks { Residue, checks_for, cycle_of, flipping_the_sender }
import ./plan { Plan, Route, residue_of }

pub const exchange_size = 32
const contents_size = 24

// Most numbers wouldn't do. exchange_frames.tests shows that slight damage can't change a signature
// by this one, and that small station numbers leave every twin out of the plan.
const twin_bits: u32 = 0x4c49_4e4b

pub type Kind = message | request | reply

// These are sealed where a message has its cycle.
const request_code: u32 = 1
const reply_code: u32 = 2

// A reply is its request with the sender's link count in place of the receiver's. It brings the
// other fields back, so the receiver needs no list of what it has asked.
pub data Contents {
  start_number: u64,
  // How many requests came before this one since the start. A count that goes back and catches up
  // can give two requests the same `asked_at`.
  serial: u64,
  // The receiver's own count.
  asked_at: u32,
  link_count: u32,
}

pub fn Contents.of(frame: [u8]) -> Contents {
  require frame.size == exchange_size

  Contents {
    start_number: frame.load_le64(0),
    serial: frame.load_le64(8),
    asked_at: frame.load_le32(16),
    link_count: frame.load_le32(20),
  }
}

pub fn Contents.as_request(self, route: Route) -> [u8; exchange_size] {
  claim is_sealed_as(result, :request, route) and Contents.of(result) == self

  @sealed(route, request_code)
}

pub fn Contents.as_reply(self, route: Route) -> [u8; exchange_size] {
  claim is_sealed_as(result, :reply, route) and Contents.of(result) == self

  @sealed(route, reply_code)
}

fn Contents.sealed(self, route: Route, code: u32) -> [u8; exchange_size] {
  claim cycle_of(result, residue_of(twin_of(route))) == some(code) and Contents.of(result) == self

  var frame = [u8(0); exchange_size]
  frame.store_le64(0, @start_number)
  frame.store_le64(8, @serial)
  frame.store_le32(16, @asked_at)
  frame.store_le32(20, @link_count)
  checks = checks_for(frame[..contents_size], residue_of(twin_of(route)), code)
  frame.store_le64(contents_size, checks)
  frame
}

fn twin_of(route: Route) -> Route { Route { ..route, sender: route.sender ^ twin_bits } }

// Whether a frame's size and checks fit that kind of frame on the route.
pub spec fn is_sealed_as(frame: [u8], kind: Kind, route: Route) -> Bool {
  code = cycle_of(frame, residue_of(twin_of(route)))
  match kind {
    :message => cycle_of(frame, residue_of(route)) is not none
    :request => frame.size == 32 and code == some(request_code)
    :reply => frame.size == 32 and code == some(reply_code)
  }
}

// Whether it's that kind of frame on a route of the plan, which only has those kinds that can't be
// confused with a message.
pub spec fn is_frame_of(frame: [u8], plan: Plan, kind: Kind, route: Route) -> Bool {
  plan.has(route)
    and is_sealed_as(frame, kind, route)
    and (kind is :message or rival_of(plan, route) is none)
}

// Whether it's no frame of the plan at all.
pub spec fn is_foreign_to(frame: [u8], plan: Plan) -> Bool {
  every route: Route {
    not plan.has(route)
      or not (is_sealed_as(frame, :message, route)
        or is_sealed_as(frame, :request, route)
        or is_sealed_as(frame, :reply, route))
  }
}

// Returns the route whose messages could be confused with this route's requests and replies. If
// there's one, this route has no exchange.
pub fn rival_of(plan: Plan, route: Route) -> Route? {
  plan.route_that_left(residue_of(twin_of(route)))
}

// Returns the kind and the route of a frame that left this residue, or none if it's no frame of the
// plan. A message comes first, which keeps a route that has a rival from exchanging.
pub fn identify(plan: Plan, frame: [u8], residue: Residue) -> (Kind, Route)? {
  proved require residue.is_left_by(frame)
  claim if result is some((kind, route)) {
    is_frame_of(frame, plan, kind, route)
  } else {
    is_foreign_to(frame, plan)
  }

  // No frame of the plan is taken for another kind, or for another route's.
  claim every kind: Kind {
    every route: Route {
      if is_frame_of(frame, plan, kind, route) { result == some((kind, route)) }
    }
  }

  prove every route: Route {
    residue.with_sender_flipped(twin_bits).cycle_on(residue_of(route))
      == residue.cycle_on(residue_of(twin_of(route)))
  } by {
    flipping_the_sender(route.sender, route.receiver, twin_bits, residue)
  }

  if plan.route_that_left(residue) is some(route) { return (:message, route) }
  if frame.size != exchange_size { return none }
  of_twin = residue.with_sender_flipped(twin_bits)
  route = try plan.route_that_left(of_twin)
  code = of_twin.cycle_on(residue_of(route))
  if code == request_code { return (:request, route) }
  if code == reply_code { (:reply, route) } else { none }
}

// Whatever a frame holds, it's at most one kind of frame, on at most one of a plan's routes.
pub proof fn no_frame_is_two_things(frame: [u8], plan: Plan, a: (Kind, Route), b: (Kind, Route)) {
  require is_frame_of(frame, plan, a.0, a.1), is_frame_of(frame, plan, b.0, b.1)

  claim a == b

  spec residue = Residue.of_frame(frame[..frame.size - 8], frame.load_le64(frame.size - 8))
  prove identify(plan, frame, residue) == some(a) and identify(plan, frame, residue) == some(b)
}
