// What can make a message look younger or older than it is.
import ./fixtures { main_line, new_receiver, new_sender, new_stepped, timing }

test "a sender that restarts ahead looks young, until one of its replies is accepted" {
  var sender = new_sender(), receiver = new_stepped()
  expect receiver.receive(sender.reply(receiver.ask(10), 10), 10) is none
  sender = new_sender()
  held = sender.seal("go", 50)  // The receiver's count is 20.
  if each(true, false) {
    expect receiver.receive(held, 50)?.cycle == 50
  } else {
    expect receiver.receive(sender.reply(receiver.ask(25), 55), 25) is none
    expect receiver.receive(held, 50) fails :stale(50)
  }
}

test "a sender looks young if it jumps past its saved cycle, in a reply that's lost" {
  var sender = new_sender(), receiver = new_stepped()
  expect receiver.receive(sender.reply(receiver.ask(10), 10), 10) is none
  sender = new_sender(:cycle(89))
  expect sender.reply(receiver.ask(20), 0) succeeds
  held = sender.seal("go", 0)
  if each(true, false) {
    expect receiver.receive(held, 90)?.cycle == 90
  } else {
    expect receiver.receive(sender.reply(receiver.ask(25), 5), 25) is none
    expect receiver.receive(held, 90) fails :stale(90)
  }
}

test "if a sender restarts twice between exchanges, its last message can be of any age" {
  var sender = new_sender(), receiver = new_stepped()
  expect receiver.receive(sender.reply(receiver.ask(10), 10), 10) is none
  sender = new_sender(:cycle(10))
  held = sender.seal("go", 5000)  // The receiver's count is 20.
  sender = new_sender(:cycle(5000))
  expect receiver.receive(sender.reply(receiver.ask(3000), 0), 3000) is none
  expect receiver.receive(held, 3000)?.cycle == 5000
}

test "a sender looks young if it hears a request from before the receiver's restart" {
  var sender = new_sender(), receiver = new_stepped(now: 50)
  old_request = receiver.ask(50)
  receiver = new_stepped(start_number: 8)
  expect receiver.receive(sender.reply(receiver.ask(10), 10), 10) is none
  expect sender.reply(old_request, 20) succeeds
  held = sender.seal("go", 20)
  if each(true, false) {
    expect receiver.receive(held, 50)?.cycle == 50
  } else {
    expect receiver.receive(sender.reply(receiver.ask(25), 25), 25) is none
    expect receiver.receive(held, 50) fails :stale(50)
  }
}

test "with nothing saved, an old sender's message is delivered when both new counts get there" {
  var sender = new_sender()
  held = sender.seal("go", 90)
  sender = new_sender()
  var receiver = new_stepped(saved: :cycle(40), start_number: 8)
  expect receiver.receive(sender.reply(receiver.ask(45), 45), 45) is none
  expect receiver.receive(held, 50)?.cycle == 90
}

test "with nothing saved, an old sender's message can follow a new one's, for max_age cycles" {
  var sender = new_sender(), receiver = new_stepped()
  expect receiver.receive(sender.reply(receiver.ask(10), 10), 10) is none
  slow_request = receiver.ask(17)
  held = sender.seal("go", 20)

  // It restarts when the receiver's count is 20.
  sender = new_sender()
  expect sender.reply(slow_request, 0) succeeds
  if each(true, false) {
    expect receiver.receive(sender.seal("stop", 1), 21)?.cycle == 18
    expect receiver.receive(held, 22)?.cycle == 20
  } else {
    expect receiver.receive(sender.seal("stop", 5), 25)?.cycle == 22
    expect receiver.receive(held, 25) fails :stale(20)
  }
}

test "an ordinary receiver whose count is set back delivers a held message when it gets there" {
  var sender = new_sender()
  held = sender.seal("go", 90)
  var receiver = new_receiver(main_line, saved: :cycle(40))
  expect receiver.receive(held, 90).cycle == 90
}

// The most cycles after its sealing that NOTES.md says a message can be delivered.
fn promised_age(max_age: u16) -> u32 { u32(max_age) + 1 }

test "with cycles that don't begin together, the promised age is the true limit" {
  max_age = u16(each(4, 3))
  var sender = new_sender(), receiver = new_stepped()
  receiver.change_timing(timing(max_age, 1, 3), 0)

  // The cabinet's cycle 5,001 begins during the box's cycle 10.
  reply = sender.reply(receiver.ask(10), 5000)
  frame = sender.seal("go", 5001)
  expect receiver.receive(reply, 10) is none

  last_chance = 10 + promised_age(max_age)
  if each(true, false) {
    expect receiver.receive(frame, last_chance)?.cycle == 5001
  } else {
    expect receiver.receive(frame, last_chance + 1) fails :stale(5001)
  }
}

test "a start number that's used twice lets in a message of any age" {
  var sender = new_sender(), receiver = new_stepped(saved: :cycle(40), start_number: 7)
  held_reply = sender.reply(receiver.ask(0), 5001)
  held = sender.seal("go", 5002)

  start_number = u64(each(7, 8))
  receiver = new_stepped(saved: :cycle(40), start_number: start_number)
  _ = receiver.ask(0)
  if start_number == 7 {
    expect receiver.receive(held_reply, 2) is none
    expect receiver.receive(held, 3) is some(got) and got.cycle == 5002 and got.payload == "go"
  } else {
    expect receiver.receive(held_reply, 2) fails :unasked
    expect receiver.receive(held, 3) fails :out_of_step(5002)
  }
}

test "a sender that has replied can be too far ahead for an ordinary receiver" {
  var sender = new_sender(), stepped = new_stepped(now: 100, saved: :cycle(1100))
  expect sender.reply(stepped.ask(100), 100) succeeds
  var ordinary = new_receiver(main_line, now: 200)
  expect ordinary.receive(sender.seal("go", 201), 201) fails :early(1201)
}

test "a delayed copy of a request can make a fresh message stale" {
  var sender = new_sender(), receiver = new_stepped()
  request = receiver.ask(10)
  expect receiver.receive(sender.reply(request, 5011), 12) is none
  if each(true, false) {
    expect receiver.receive(sender.reply(request, 5013), 14) is none
    expect receiver.receive(sender.seal("stop", 5014), 16) fails :stale(5014)
  } else {
    frame = sender.seal("stop", 5014)
    expect receiver.receive(frame, 16) is some(got) and got.cycle == 5014 and got.payload == "stop"
  }
}
