// The two cyclic checks, and how to get the unsent context back out of them.
//
// A frame is its payload, and then the CRC-32 and the CRC-32C of
//
//   payload, cycle, sender, receiver, the payload's size
//
// where every number is four bytes, lowest first. The last four aren't sent.
//
// The size is there because a CRC can't count zeros while its register is clear, as it is after a
// payload's first four bytes if they're all 0xff. One could then be lost or gained unnoticed.
//
// The two polynomials have no common factor, so a pair of checks stands for exactly one remainder
// of division by their product. That allows one pass over the payload in place of two. Division is
// linear, so the remainder is four parts xored together:
//
//   the payload's remainder ^ the size's remainder ^ the route's remainder ^ the cycle
//
// Taking out the first two leaves the residue. The cycle can only reach its low half, so the
// high half (the signature) says which route the frame was sealed for, and the low half then gives
// the cycle. This is the same as trying every cycle of every route in turn.
import crc
import ./linear { LinearMap, inverse }

pub const checks_size = 8

// All polynomials here have their bits reversed, and leave out their highest term.
const crc32_polynomial: u32 = 0xedb8_8320
const crc32c_polynomial: u32 = 0x82f6_3b78
const both_checks = crc.Crc64.of(product(crc32_polynomial, crc32c_polynomial))

// Where these are in the unsent bytes, which start with the cycle and the sender.
const receiver_at = 8
const size_at = 12
const context_size = 16

// Both CRCs start by inverting the first four bytes.
const first_register: u64 = 0xffff_ffff

const remainder_to_checks = LinearMap.of(checks_of_each_bit())
const checks_to_remainder = LinearMap.of(inverse(checks_of_each_bit()))
const size_to_remainder = LinearMap.of(remainder_of_each_size_bit())

// What's left of a frame's checks once its payload is accounted for.
pub type Residue { bits: u64 }

// Returns the residue of every frame that's sealed for this route in cycle 0.
pub fn Residue.of_route(sender: u32, receiver: u32) -> Residue {
  var context = [u8(0); context_size]
  context.store_le32(receiver_at, receiver)

  // Both CRCs end by inverting the result. A remainder lines up with the first eight unsent bytes,
  // so the sender goes straight into its high half, as the cycle does into its low half.
  Residue { bits: checks_to_remainder.apply(~raw_checks(context)) ^ (u64(sender) << 32) }
}

pub proof fn senders_differ(a: u32, b: u32, receiver: u32) {
  require a != b

  claim Residue.of_route(a, receiver).signature() != Residue.of_route(b, receiver).signature()
}

pub inline fn Residue.of_frame(payload: [u8], checks: u64) -> Residue {
  Residue { bits: remainder_of(payload) ^ checks_to_remainder.apply(checks) }
}

// Returns a frame's payload and its residue, or none if it's too short to hold its checks.
pub inline fn take_apart(frame: [u8]) -> ([u8], Residue)? {
  if frame.size < checks_size { return none }
  payload = frame[..frame.size - checks_size]
  (payload, Residue.of_frame(payload, frame.load_le64(payload.size)))
}

// This is the same in every cycle. Two routes can be confused exactly when theirs are equal.
pub fn Residue.signature(self) -> u32 { u32(@bits >> 32) }

// Returns the residue that the frame would have left if these bits of its sender had been flipped.
pub fn Residue.with_sender_flipped(self, bits: u32) -> Residue {
  Residue { bits: @bits ^ (u64(bits) << 32) }
}

pub proof fn flipping_the_sender(sender: u32, receiver: u32, bits: u32, left: Residue) {
  spec route = Residue.of_route(sender, receiver)
  spec flipped = Residue.of_route(sender ^ bits, receiver)
  claim left.with_sender_flipped(bits).cycle_on(route) == left.cycle_on(flipped)

  prove flipped.bits == route.bits ^ (u64(bits) << 32)
  prove left.with_sender_flipped(bits).bits ^ route.bits == left.bits ^ flipped.bits
}

// Returns the cycle in which the route would leave this residue, or none if it never would.
pub fn Residue.cycle_on(self, route: Residue) -> u32? {
  claim (result is not none) == (@signature() == route.signature()) by bits

  u32.of(@bits ^ route.bits)
}

// Returns the CRC-32 in the low half, and the CRC-32C in the high half.
pub inline fn checks_for(payload: [u8], route: Residue, cycle: u32) -> u64 {
  claim Residue.of_frame(payload, result).cycle_on(route) == some(cycle)

  payload_part = remainder_of(payload)
  remainder = payload_part ^ route.bits ^ u64(cycle)
  proof checks_give_back(remainder)

  // The proof finds this by itself, but only after a long search.
  prove payload_part ^ remainder ^ route.bits == u64(cycle) by bits
  remainder_to_checks.apply(remainder)
}

proof fn checks_give_back(remainder: u64) {
  claim checks_to_remainder.apply(remainder_to_checks.apply(remainder)) == remainder by bits
}

pub spec fn Residue.is_left_by(self, frame: [u8]) -> Bool {
  frame.size >= 8
    and self == Residue.of_frame(frame[..frame.size - 8], frame.load_le64(frame.size - 8))
}

// The cycle for which a frame's checks fit the route, if there is one.
pub spec fn cycle_of(frame: [u8], route: Residue) -> u32? {
  if frame.size < 8 { return none }
  Residue.of_frame(frame[..frame.size - 8], frame.load_le64(frame.size - 8)).cycle_on(route)
}

// The part of the remainder that comes from the payload and its size.
inline fn remainder_of(payload: [u8]) -> u64 {
  both_checks.update_raw(first_register, payload) ^ remainder_of_size(payload.size)
}

inline fn remainder_of_size(size: Size) -> u64 { size_to_remainder.apply(u64(u32.wrap(size))) }

// Both CRCs without their inversions, which makes them linear.
fn raw_checks(bytes: [u8]) -> u64 {
  low = ~crc.crc32(~u32(0), bytes)
  high = ~crc.crc32c(~u32(0), bytes)
  u64(low) | (u64(high) << 32)
}

// A remainder acts as if it were xored into the first eight of the unsent bytes.
fn checks_of_each_bit() -> [u64; 64] {
  var images = [u64(0); 64]
  for bit in 0..64 {
    var context = [u8(0); context_size]
    context.store_le64(0, u64(1) << bit)
    images[bit] = raw_checks(context)
  }

  images
}

fn remainder_of_each_size_bit() -> [u64; 64] {
  var images = [u64(0); 64]
  for bit in 0..32 {
    var context = [u8(0); context_size]
    context.store_le32(size_at, u32(1) << bit)
    images[bit] = checks_to_remainder.apply(raw_checks(context))
  }

  images
}

// Multiplies two polynomials of degree 32.
fn product(a: u32, b: u32) -> u64 {
  // These two are the products with the highest terms.
  var sum = u64(a) ^ u64(b)
  for bit in 0..32 {
    if (b >> bit) & 1 == 1 { sum ^= u64(a) << (bit + 1) }
  }

  sum
}
