// An ordinary receiver across restarts, with a saved cycle and without one.
import unsent { Rejection, Saved }
import ./fixtures { east, last_cycle, message, new_receiver, timing }

test "a restart with a lower max_lead doesn't let a message in again" {
  var before = new_receiver(timing(2, 5, 3), now: 90)
  expect before.receive(message(105), 100) succeeds
  var after = new_receiver(timing(2, 1, 3), now: 101, saved: :cycle(105))
  expect after.receive(message(105), 104) fails :before_start(105)
  expect after.receive(message(105), 105) fails :before_start(105)
  expect after.state(105) is :restrictive
  expect after.receive(message(106), 105).cycle == 106
  expect after.deadline == 109
}

test "a reboot with the count at 0 doesn't let a message in again" {
  var before = new_receiver(timing(2, 1, 3), now: 0)
  expect before.receive(message(1000), 1000) succeeds
  var after = new_receiver(timing(2, 1, 3), now: 0, saved: :cycle(1000))
  echoes: List<(u32, Rejection)> = [
    (0, :early(1000)),
    (1000, :before_start(1000)),
    (1003, :stale(1000)),
  ]

  for (now, expected) in echoes {
    expect after.receive(message(1000), now) fails rejection and rejection == expected
    expect after.state(now) is :restrictive and after.deadline == 0
  }

  expect after.receive(message(1003), 1003).cycle == 1003
}

test "before the count reaches the saved cycle, each rejection has its own reason" {
  var receiver = new_receiver(timing(2, 1, 3), now: 101, saved: :cycle(105))
  expect receiver.receive(message(102, east), 102) fails :wrong_sender(route) and route == east
  expect receiver.receive([0], 102) fails :too_short
  expect receiver.receive(message(103), 102) fails :before_start(103)
  expect receiver.receive(message(102), 101) fails :clock_went_back
}

test "a saved cycle that's long past bars as much as nothing saved does" {
  var receiver =
    new_receiver(timing(2, 2, 3), now: 200, saved: each(Saved.cycle(50), Saved.nothing))
  expect receiver.receive(message(202), 202) fails :before_start(202)
  expect receiver.receive(message(203), 202).cycle == 203
}

test "a second restart with the same saved cycle bars no more and no less" {
  var receiver = new_receiver(timing(2, 1, 3), now: 101, saved: :cycle(105))
  expect receiver.state(101) is :restrictive
  receiver = new_receiver(timing(2, 0, 3), now: 102, saved: :cycle(105))
  expect receiver.receive(message(105), 105) fails :before_start(105)
  expect receiver.receive(message(106), 106).cycle == 106
  expect receiver.receive(message(106), 106) fails :repeated(106)
}

test "a cycle that's saved ahead bars those that were never delivered too" {
  var receiver = new_receiver(timing(2, 1, 3), now: 1501, saved: :cycle(2000))
  expect receiver.receive(message(2000), 2000) fails :before_start(2000)
  expect receiver.receive(message(2001), 2000).cycle == 2001
  expect receiver.receive(message(1999), 2000) fails :before_start(1999)
}

test "the first cycle and the last ones can be saved" {
  var first = new_receiver(timing(2, 0, 3), now: 0, saved: :cycle(0))
  expect first.receive(message(0), 0) fails :before_start(0)
  expect first.receive(message(1), 1).cycle == 1

  var one_left = new_receiver(timing(2, 1, 3), now: 0, saved: :cycle(last_cycle - 1))
  expect one_left.receive(message(last_cycle), last_cycle).cycle == last_cycle

  var none_left = new_receiver(timing(2, 1, 3), now: 0, saved: :cycle(last_cycle))
  expect none_left.receive(message(last_cycle), last_cycle) fails :before_start(0xffff_ffff)
}

test "a restart after max_lead was raised lets a message in again, unless it was saved" {
  var before = new_receiver(timing(2, 1, 3), now: 90)
  before.change_timing(timing(2, 5, 3), 100)
  expect before.receive(message(105), 100) succeeds
  var saved = new_receiver(timing(2, 1, 3), now: 101, saved: :cycle(105))
  expect saved.receive(message(105), 104) fails :before_start(105)
  var unsaved = new_receiver(timing(2, 1, 3), now: 101)
  expect unsaved.receive(message(105), 104) succeeds
}
