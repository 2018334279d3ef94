// The kinds of damage that a serial link does, on the payloads that it really carries.
import unsent { Receiver }
import ./fixtures { new_receiver, new_sender, timing }

const now: u32 = 127

// A fresh frame, and a receiver that's ready to deliver it.
type Link { receiver: Receiver, intact: List<u8> }

fn Link.carrying(payload: [u8]) -> Link {
  var sender = new_sender()
  Link { receiver: new_receiver(timing(3, 1, 5)), intact: sender.seal(payload, now) }
}

// Any other reason would mean that the checks fit some route and cycle, and so that the frame could
// have been accepted at another time or place.
fn Link.expect_caught(edit self, damaged: [u8]) {
  expect @receiver.receive(damaged, now) fails rejection
    and rejection == if damaged.size < 8 { :too_short } else { :damaged }
}

// Loses or gains up to `most` bytes in a row, at every place in the frame.
fn expect_slips_caught(payload: [u8], most: Size) {
  var link = Link.carrying(payload)
  frame = copy link.intact
  for at in 0..=frame.size {
    for count in 1..=most {
      for byte in [u8(0), 0xff] {
        link.expect_caught(concat([frame[..at], List.filled(count, byte), frame[at..]]))
      }

      if at + count <= frame.size {
        link.expect_caught(concat([frame[..at], frame[at + count..]]))
        link.expect_caught(concat([frame[..at + count], frame[at..]]))
      }
    }
  }

  expect link.receiver.receive(frame, now).payload == payload
}

// Four bytes of 0xff clear a CRC's register, and zeros then leave it clear however many there are.
test "a zero that's lost or gained after four bytes of 0xff is caught" {
  var link = Link.carrying([0xff, 0xff, 0xff, 0xff, 0, 0, 1])
  checks = copy link.intact[7..]
  link.expect_caught(concat([[0xff, 0xff, 0xff, 0xff, 0, 1], checks]))
  link.expect_caught(concat([[0xff, 0xff, 0xff, 0xff, 0, 0, 0, 1], checks]))
}

// But for the size, these are the checks of three bytes of 0xff in cycle 128.
test "a lost 0xff doesn't pass as a message of the next cycle" {
  var link = Link.carrying([0xff, 0xff, 0xff, 0xff])
  link.expect_caught(copy link.intact[1..])
}

test "lost or gained bytes are caught in every bitmap of up to eight 0x00s and 0xffs" {
  for size in 0..=8 {
    for pattern in 0..1 << size {
      expect_slips_caught(List.filled_by(size, at => u8(0xff * ((pattern >> at) & 1))), most: 2)
    }
  }
}

test "lost or gained bytes are caught in long runs" {
  ones = List.filled(each(0, 3, 4, 5, 8, 70), u8(0xff))
  zeros = List.filled(each(1, 8, 70), u8(0))
  expect_slips_caught(concat([ones, zeros, [1]]), most: 9)
  expect_slips_caught(concat([zeros, ones]), most: 9)
}

type Payload = List<u8> where it.size <= 40

test "lost or gained bytes are caught in any payload" (payload: Payload) {
  expect_slips_caught(payload, most: 2)
}

// Tries noise, and a line that's stuck low or high, for spells that start at every bit.
fn expect_bursts_caught(payload: [u8], noise: u64) {
  var link = Link.carrying(payload)
  bits = 8 * link.intact.size
  for length in [9, 32, 33, 64, 65, bits] {
    for start in 0..=bits - length {
      var noisy = copy link.intact, low = copy link.intact, high = copy link.intact
      for bit in start..start + length {
        mask = u8(1) << (bit % 8)
        if bit == start or (noise >> ((bit - start) % 64)) & 1 == 1 { noisy[bit / 8] ^= mask }
        low[bit / 8] &= ~mask
        high[bit / 8] |= mask
      }

      for damaged in [noisy, low, high] {
        if damaged != link.intact { link.expect_caught(damaged) }
      }
    }
  }
}

test "bursts are caught in any payload" (payload: Payload, noise: u64) {
  expect_bursts_caught(payload, noise)
}

test "bursts are caught in long runs" {
  ones = List.filled(each(0, 4, 20), u8(0xff))
  zeros = List.filled(each(0, 20), u8(0))
  expect_bursts_caught(ones + zeros, noise: ~u64(0))
}

test "frames whose ends are marked in the wrong place are caught" (first: Payload, next: Payload) {
  var link = Link.carrying(first)
  both = link.intact + Link.carrying(next).intact
  for at in 0..=both.size {
    if at == link.intact.size { continue }
    for piece in [both[..at], both[at..]] { link.expect_caught(piece) }
  }
}

test "a payload with another message's checks is caught" (first: Payload, next: Payload) {
  if first == next { return }
  var link = Link.carrying(first)
  link.expect_caught(concat([next, link.intact[first.size..]]))
}

test "a flipped bit is caught at the start, the middle and the end of a payload of over 16 MB" {
  size = (1 << 24) + 3
  var link = Link.carrying(List.filled(size, u8(0x5a)))
  for at in [0, size / 2, size - 1] {
    var flipped = copy link.intact
    flipped[at] ^= 1
    link.expect_caught(flipped)
  }

  expect link.receiver.receive(link.intact, now).payload.size == size
}
