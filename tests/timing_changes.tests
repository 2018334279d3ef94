// Changing either kind of receiver's timing while it runs.
import ./fixtures { message, new_receiver, new_sender, new_stepped, timing }

test "a message that was stale is delivered once max_age is raised" {
  var receiver = new_receiver(timing(2, 0, 3))
  expect receiver.receive(message(10), 14) fails :stale(10)
  receiver.change_timing(timing(6, 0, 3), 14)
  expect receiver.timing == timing(6, 0, 3)
  expect receiver.receive(message(7), 14) fails :stale(7)
  expect receiver.receive(message(10), 14).cycle == 10
  expect receiver.deadline == 18
}

test "a message that was early is delivered once max_lead is raised" {
  var receiver = new_receiver(timing(2, 0, 3))
  expect receiver.receive(message(22), 20) fails :early(22)
  receiver.change_timing(timing(2, 2, 3), 20)
  expect receiver.receive(message(23), 20) fails :early(23)
  expect receiver.receive(message(22), 20).cycle == 22
}

test "a lower max_age applies to messages that were sealed before it" {
  var receiver = new_receiver(timing(6, 0, 3))
  expect receiver.receive(message(10), 10).cycle == 10
  receiver.change_timing(timing(1, 0, 3), 13)
  expect receiver.receive(message(11), 13) fails :stale(11)
  expect receiver.receive(message(12), 13).cycle == 12
}

test "a longer max_silence postpones the deadline of the command in force" {
  var receiver = new_receiver(timing(2, 0, 3))
  expect receiver.receive(message(10), 10).cycle == 10
  expect receiver.deadline == 14
  receiver.change_timing(timing(2, 0, 8), 12)
  expect receiver.deadline == 19
  expect receiver.state(18) is :live
  expect receiver.state(19) is :restrictive
}

test "a shorter max_silence brings the deadline forward, even into the past" {
  var receiver = new_receiver(timing(2, 0, 10))
  expect receiver.receive(message(10), 10).cycle == 10
  expect receiver.deadline == 21
  receiver.change_timing(timing(2, 0, 5), 12)
  expect receiver.deadline == 16 and receiver.state(12) is :live
  receiver.change_timing(timing(2, 0, 1), 14)
  expect receiver.deadline == 12 and receiver.state(14) is :restrictive
  expect receiver.receive(message(15), 15).cycle == 15
  expect receiver.deadline == 17
}

test "a change of timing at a count that has gone back is refused" {
  var receiver = new_receiver(timing(2, 0, 3))
  expect receiver.state(20) is :restrictive
  expect receiver.change_timing(timing(6, 0, 3), 19) fails :clock_went_back
  expect receiver.timing == timing(2, 0, 3)
  expect receiver.receive(message(17), 20) fails :stale(17)
}

test "a reply that was late is accepted once max_age is raised, and the step is kept" {
  var sender = new_sender(), receiver = new_stepped()
  reply = sender.reply(receiver.ask(10), 5013)
  expect receiver.receive(reply, 16) fails :late
  receiver.change_timing(timing(8, 1, 3), 16)
  expect receiver.timing() == timing(8, 1, 3)
  expect receiver.receive(reply, 16) is none
  expect receiver.link_count(16) == 5019 and receiver.last_in_step == 110
  expect receiver.receive(sender.seal("go", 5014), 17)?.cycle == 5014
  receiver.change_timing(timing(4, 1, 3), 17)
  expect receiver.link_count(17) == 5020 and receiver.last_in_step == 110
  expect receiver.deadline() == 21
  expect receiver.receive(sender.seal("go", 5015), 18) fails :stale(5015)
}

test "the loosest timing of all has the widest window, and a deadline that doesn't wrap" {
  var receiver = new_receiver(timing(2, 0, 3))
  expect receiver.receive(message(10), 10).cycle == 10
  receiver.change_timing(timing(65_535, 65_535, 4_294_967_295), 11)
  expect receiver.deadline == 4_294_967_306
  expect receiver.state(100_000) is :live
  expect receiver.receive(message(34_464), 100_000) fails :stale(34_464)
  expect receiver.receive(message(34_465), 100_000).cycle == 34_465
  expect receiver.receive(message(165_536), 100_000) fails :early(165_536)
  expect receiver.receive(message(165_535), 100_000).cycle == 165_535
}

test "a longer max_silence doesn't revive a command, even if nobody saw it end" {
  var receiver = new_receiver(timing(2, 0, 3))
  expect receiver.receive(message(10), 10) succeeds
  if each(true, false) { expect receiver.state(14) is :restrictive }
  receiver.change_timing(timing(2, 0, 8), 14)
  expect receiver.deadline == 14 and receiver.state(14) is :restrictive
  expect receiver.receive(message(15), 15) succeeds
  expect receiver.deadline == 24
}

test "a longer max_silence doesn't revive a command that a shorter one ended in the same cycle" {
  var receiver = new_receiver(timing(2, 0, 3))
  expect receiver.receive(message(10), 10) succeeds
  receiver.change_timing(timing(2, 0, 1), 12)
  receiver.change_timing(timing(2, 0, 3), 12)
  expect receiver.deadline == 12 and receiver.state(12) is :restrictive
}

test "a longer max_silence doesn't make a new receiver live" {
  var receiver = new_receiver(timing(2, 0, 3))
  receiver.change_timing(timing(2, 0, 100), 0)
  expect receiver.deadline == 0 and receiver.state(0) is :restrictive
}

test "a change of timing records the count, and a refused one ends the command for good" {
  var receiver = new_receiver(timing(2, 0, 3))
  expect receiver.receive(message(10), 10) succeeds
  receiver.change_timing(timing(2, 0, 5), 12)
  expect receiver.change_timing(timing(2, 0, 8), 11) fails :clock_went_back
  receiver.change_timing(timing(2, 0, 100), 12)
  expect receiver.deadline == 0 and receiver.state(12) is :restrictive
}

test "a change of timing bars no more cycles, and no fewer" {
  var receiver = new_receiver(timing(2, 5, 3))
  receiver.change_timing(timing(9, each(0, 20), 3), 5)
  expect receiver.receive(message(5), 6) fails :before_start(5)
  expect receiver.receive(message(6), 6) succeeds

  var restarted = new_receiver(timing(2, 0, 3), saved: :cycle(50))
  restarted.change_timing(timing(100, 0, 3), 60)
  expect restarted.receive(message(50), 60) fails :before_start(50)
  expect restarted.receive(message(51), 60) succeeds
}

test "a delivery that a lower max_lead leaves ahead of the window still bars those before it" {
  var receiver = new_receiver(timing(2, 5, 3))
  expect receiver.receive(message(15), 10) succeeds
  receiver.change_timing(timing(2, 0, 3), 10)
  expect receiver.state(10) is :live
  expect receiver.receive(message(15), 11) fails :early(15)
  expect receiver.receive(message(11), 11) fails :out_of_order(11)
  expect receiver.receive(message(15), 15) fails :repeated(15)
  expect receiver.receive(message(16), 16) succeeds
}

test "a repeat is told from an overtaken message across a window that was once the narrowest" {
  var receiver = new_receiver(timing(0, 0, 3))
  for cycle in u32(1)..=200_000 {
    if cycle % 3 != 0 { expect receiver.receive(message(cycle), cycle) succeeds }
  }

  receiver.change_timing(timing(65_535, 65_535, 3), 200_000)
  expect receiver.receive(message(265_535), 200_000) succeeds
  for cycle in u32(200_000 - 65_535)..=200_000 {
    if cycle % 3 != 0 {
      expect receiver.receive(message(cycle), 200_000) fails :repeated(_)
    } else {
      expect receiver.receive(message(cycle), 200_000) fails :out_of_order(_)
    }
  }
}

test "a lower max_age makes a reply late, though its request came before the change" {
  var sender = new_sender(), receiver = new_stepped()
  reply = sender.reply(receiver.ask(10), 5011)
  receiver.change_timing(timing(1, 1, 3), 11)
  expect receiver.receive(reply, 12) fails :late
}

test "a stepped receiver's deadline moves by its own count, and a passed one stays" {
  var sender = new_sender(), receiver = new_stepped()
  expect receiver.receive(sender.reply(receiver.ask(10), 5011), 12) is none
  expect receiver.receive(sender.seal("go", 5012), 13) succeeds
  receiver.change_timing(timing(4, 1, 8), 16)
  expect receiver.deadline() == 22 and receiver.state(21) is :live
  receiver.change_timing(timing(4, 1, 100), 22)
  expect receiver.deadline() == 22 and receiver.state(22) is :restrictive
}

test "a refused change ends the step and the requests, as any count that goes back does" {
  var sender = new_sender(), receiver = new_stepped()
  reply = sender.reply(receiver.ask(10), 5011)
  expect receiver.receive(reply, 12) is none
  expect receiver.receive(sender.seal("go", 5012), 13) succeeds
  expect receiver.change_timing(timing(8, 1, 3), 12) fails :clock_went_back
  expect receiver.timing() == timing(4, 1, 3)
  expect receiver.last_in_step is none and receiver.state(13) is :restrictive
  expect receiver.receive(reply, 13) fails :unasked
}
