import random
import ./tests/plain { plain_frame }

fn plain_checks(payload: [u8], cycle: u32, sender: u32, receiver: u32) -> u64 {
  plain_frame(payload, cycle, sender, receiver).load_le64(payload.size)
}

fn expect_plain_results(payload: [u8], cycle: u32, sender: u32, receiver: u32) {
  route = Residue.of_route(sender, receiver)
  checks = plain_checks(payload, cycle, sender, receiver)
  expect checks_for(payload, route, cycle) == checks

  residue = Residue.of_frame(payload, checks)
  expect residue.signature() == route.signature()
  expect residue.cycle_on(route) == cycle
}

test "the checks are the two standard CRCs, and give back their context" (
  payload: List<u8>,
  cycle: u32,
  sender: u32,
  receiver: u32,
) {
  expect_plain_results(payload, cycle, sender, receiver)
}

// The library divides short and long inputs by different methods.
test "every payload size up to 300 bytes, and two long ones" {
  var rng = random.new(1)
  for size in List.filled_by(301, n => n) + [5000, 70_000] {
    expect_plain_results(
      rng.bytes(size),
      u32.wrap(rng.next()),
      u32.wrap(rng.next()),
      u32.wrap(rng.next()),
    )
  }
}

// The tables are linear, so this covers every word.
test "each bit of a remainder comes back from its checks" {
  for bit in 0..64 {
    expect checks_to_remainder.apply(remainder_to_checks.apply(u64(1) << bit)) == u64(1) << bit
  }
}

test "zeros are counted wherever the register happens to be clear" (start: List<u8>, zeros: u16) {
  if zeros == 0 { return }
  cleared = concat([start, both_checks.update_raw(first_register, start).le_bytes()])
  longer = cleared + List.filled(zeros, u8(0))
  expect both_checks.update_raw(first_register, cleared) == 0
  expect both_checks.update_raw(first_register, longer) == 0
  expect Residue.of_frame(longer, 0).signature() != Residue.of_frame(cleared, 0).signature()
}

test "two senders to one receiver never share a signature" (a: u32, b: u32, receiver: u32) {
  expect Residue.of_route(a, receiver).signature() ^ Residue.of_route(b, receiver).signature()
    == a ^ b
}

// Returns how the signature changes when each bit of a frame is flipped, in the order that they're
// sent. That depends only on how far the bit is from the frame's end, and the changes combine by
// xor. So what's true of these is true of every payload of up to this size.
pub fn signature_changes(size: Size) -> List<u32> {
  intact = Residue.of_frame(List.filled(size, u8(0)), 0).signature()
  List.filled_by(8 * (size + checks_size), bit => {
    var frame = List.filled(size + checks_size, u8(0))
    frame[bit / 8] = u8(1) << (bit % 8)
    Residue.of_frame(frame[..size], frame.load_le64(size)).signature() ^ intact
  })
}

// Whether no choice of one or more of the changes cancels out, by Gaussian elimination.
pub fn never_cancel(changes: [u32]) -> Bool {
  var reduced = List<u32>()
  for change in changes {
    var rest = change
    for earlier in reduced { rest = min(rest, rest ^ earlier) }
    if rest == 0 { return false }
    reduced.push(rest)
  }

  true
}

expect never_cancel([3, 5, 7]) and not never_cancel([3, 5, 6])

test "flipping one, two or three bits always changes the signature" {
  changes = signature_changes(64)
  singles = Set.of(changes)
  expect not singles.has(0)
  expect singles.size == changes.size
  for i, change in changes {
    expect changes[..i].all(other => not singles.has(change ^ other))
  }
}

test "any damage within 26 bits in a row changes the signature" {
  changes = signature_changes(64)
  for start in 0..=changes.size - 26 { expect never_cancel(changes[start..start + 26]) }
}

// Two senders below 65,536 only differ in the signature's low half, so they can't make up for this.
test "receivers below 65,536 all differ in the signature's high half" {
  halves = List.filled_by(65_536, n => Residue.of_route(0, u32(n)).signature() >> 16)
  expect Set.of(halves).size == 65_536
}

// So however many zeros a clear register hides, the size gives them away.
test "no two sizes change the signature alike" {
  expect never_cancel(List.filled_by(32, bit => u32(remainder_of_size(1 << bit) >> 32)))
}

test "a size's remainder gives the checks of its four bytes, however large it is" (size: u32) {
  zeros = List.filled(12, u8(0))
  expect remainder_to_checks.apply(remainder_of_size(size))
    == raw_checks(concat([zeros, size.le_bytes()]))
}
