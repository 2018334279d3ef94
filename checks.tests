import random
import ./plain { plain_frame }

fn plain_checks(payload: [u8], cycle: u32, sender: u32, receiver: u32) -> u64 {
  plain_frame(payload, cycle, sender, receiver).load_le64(payload.size)
}

fn expect_plain_results(payload: [u8], cycle: u32, sender: u32, receiver: u32) {
  route = Residue.of_route(sender, receiver)
  checks = plain_checks(payload, cycle, sender, receiver)
  expect checks_for(payload, route, cycle) == checks

  residue = Residue.of_frame(payload, checks)
  expect residue.signature() == route.signature()
  expect residue.cycle_on(route) == cycle
}

test "the checks are the two standard CRCs, and give back their context" (
  payload: List<u8>,
  cycle: u32,
  sender: u32,
  receiver: u32,
) {
  expect_plain_results(payload, cycle, sender, receiver)
}

// The library divides short and long inputs by different methods.
test "every payload size up to 300 bytes, and two long ones" {
  var rng = random.new(1)
  for size in List.filled_by(301, n => n) + [5000, 70_000] {
    expect_plain_results(
      rng.bytes(size),
      u32.wrap(rng.next()),
      u32.wrap(rng.next()),
      u32.wrap(rng.next()),
    )
  }
}

// The tables are linear, so this covers every word.
test "each bit of a remainder comes back from its checks" {
  for bit in 0..64 {
    expect checks_to_remainder.apply(remainder_to_checks.apply(u64(1) << bit)) == u64(1) << bit
  }
}

test "zeros are counted wherever the register happens to be clear" (start: List<u8>, zeros: u16) {
  if zeros == 0 { return }
  cleared = concat([start, both_checks.update_raw(first_register, start).le_bytes()])
  longer = cleared + List.filled(zeros, u8(0))
  expect both_checks.update_raw(first_register, cleared) == 0
  expect both_checks.update_raw(first_register, longer) == 0
  expect Residue.of_frame(longer, 0).signature() != Residue.of_frame(cleared, 0).signature()
}

test "two senders to one receiver never share a signature" (a: u32, b: u32, receiver: u32) {
  expect Residue.of_route(a, receiver).signature() ^ Residue.of_route(b, receiver).signature()
    == a ^ b
}

// Damage changes the signature in a way that depends only on how far each flipped bit is from the
// frame's end, and the changes combine by xor. So this covers every payload of up to 64 bytes.
test "flipping one, two or three bits always changes the signature" {
  size = 64
  intact = Residue.of_frame(List.filled(size, u8(0)), 0).signature()
  changes = List.filled_by(8 * (size + checks_size), bit => {
    var frame = List.filled(size + checks_size, u8(0))
    frame[bit / 8] = u8(1) << (bit % 8)
    Residue.of_frame(frame[..size], frame.load_le64(size)).signature() ^ intact
  })

  singles = Set.of(changes)
  expect not singles.has(0)
  expect singles.size == changes.size
  for i, change in changes {
    expect changes[..i].all(other => not singles.has(change ^ other))
  }
}
