// The bytes of a request and a reply, and how they're told from other frames.
import codec
import ./checks { never_cancel, signature_changes, take_apart }
import ./tests/fixtures { east, west }
import ./tests/plain { plain_frame, plain_reply, plain_request }

fn kind_of(plan: Plan, frame: [u8]) -> (Kind, Route)? {
  (_, residue) = take_apart(frame) else panic("the frame is too short")
  identify(plan, frame, residue)
}

test "requests and replies are as REFERENCE.md gives them, and read back" (
  route: Route,
  contents: Contents,
) {
  Contents { start_number, serial, asked_at, link_count } = contents
  request = contents.as_request(route)
  reply = contents.as_reply(route)
  stations = (route.sender, route.receiver)
  expect request[..] == plain_request(stations, start_number, serial, asked_at, link_count)
  expect reply[..] == plain_reply(stations, start_number, serial, asked_at, link_count)
  expect Contents.of(request) == contents and Contents.of(reply) == contents

  plan = Plan.new([route])
  expect kind_of(plan, request) == (Kind.request, route)
  expect kind_of(plan, reply) == (Kind.reply, route)
}

// This was worked out in Python. If it changes, stations in service can't get into step with an
// updated one.
test "the wire format is pinned by REFERENCE.md's example" {
  contents = Contents { start_number: 7, serial: 0, asked_at: 10, link_count: 10 }
  expect codec.hex(contents.as_request(west))
    == "070000000000000000000000000000000a0000000a0000007629c95677fc2946"
}

test "a message is a message, whatever its payload and its cycle" (contents: Contents) {
  reply = contents.as_reply(west)
  frame = plain_frame(reply[..each(24, 32)], each(request_code, reply_code), 11, 1)
  expect kind_of(Plan.new([west, east]), frame) == (Kind.message, west)
}

test "a twin's frame of another size or code is no frame of the plan" (size: u8, code: u32) {
  plan = Plan.new([west])
  twin = twin_of(west)
  if size != 24 {
    payload = List.filled(size, u8(0))
    expect kind_of(plan, plain_frame(payload, each(1, 2), twin.sender, 1)) is none
  }

  if code != 1 and code != 2 {
    expect kind_of(plan, plain_frame([0; 24], code, twin.sender, 1)) is none
  }
}

test "a rival's message is never taken for a request or a reply" (
  contents: Contents,
  receiver: u32,
) {
  signature = residue_of(twin_of(west)).signature()
  rival = Route { sender: signature ^ Residue.of_route(0, receiver).signature(), receiver }
  plan = Plan.new([west, east, rival])
  expect rival_of(plan, west) == rival and rival_of(plan, rival) == west
  expect rival_of(plan, east) is none
  expect kind_of(plan, contents.as_request(west)) == (Kind.message, rival)
  expect kind_of(plan, contents.as_reply(west)) == (Kind.message, rival)
}

// checks.tests shows that such damage always changes the signature. So a request or a reply can't
// stay one, and these show that it can't become its route's message either, or the other way round.
test "flipping one, two or three bits never gives the twin's signature" {
  changes = signature_changes(contents_size) + [0]
  singles = Set.of(changes)
  for change in changes {
    expect changes.all(other => not singles.has(change ^ other ^ twin_bits))
  }
}

test "damage within 26 bits in a row never gives the twin's signature" {
  changes = signature_changes(contents_size)
  for start in 0..=changes.size - 26 {
    expect never_cancel(changes[start..start + 26] + [twin_bits])
  }
}

test "no route has a rival if all stations are numbered below 32,768" {
  zero = Residue.of_route(0, 0).signature()
  senders = List.filled_by(15, bit => Residue.of_route(u32(1) << bit, 0).signature() ^ zero)
  receivers = List.filled_by(15, bit => Residue.of_route(0, u32(1) << bit).signature() ^ zero)
  expect never_cancel(senders + receivers + [twin_bits])
}
