// The wire format as REFERENCE.md gives it, a bit at a time. It shares nothing with the package.

pub fn plain_crc(polynomial: u32, bytes: [u8]) -> u32 {
  var register: u32 = 0xffff_ffff
  for byte in bytes {
    register ^= u32(byte)
    for _ in 0..8 {
      register = (register >> 1) ^ (if register & 1 == 1 { polynomial } else { 0 })
    }
  }

  ~register
}

pub fn plain_frame(payload: [u8], cycle: u32, sender: u32, receiver: u32) -> List<u8> {
  var covered = copy payload
  for number in [cycle, sender, receiver, u32.wrap(payload.size)] { covered.put_le32(number) }

  var frame = copy payload
  frame.put_le32(plain_crc(0xedb8_8320, covered))
  frame.put_le32(plain_crc(0x82f6_3b78, covered))
  frame
}

// A route is its sender and its receiver.
pub fn plain_request(route: (u32, u32), start: u64, serial: u64, at: u32, count: u32) -> List<u8> {
  plain_frame(plain_contents(start, serial, at, count), 1, route.0 ^ 0x4c49_4e4b, route.1)
}

pub fn plain_reply(route: (u32, u32), start: u64, serial: u64, at: u32, count: u32) -> List<u8> {
  plain_frame(plain_contents(start, serial, at, count), 2, route.0 ^ 0x4c49_4e4b, route.1)
}

fn plain_contents(start: u64, serial: u64, at: u32, count: u32) -> List<u8> {
  concat([start.le_bytes(), serial.le_bytes(), at.le_bytes(), count.le_bytes()])
}

test "the plain CRCs give the published check values" {
  expect plain_crc(0xedb8_8320, "123456789") == 0xcbf4_3926
  expect plain_crc(0x82f6_3b78, "123456789") == 0xe306_9283
}
