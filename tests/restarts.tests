// An ordinary receiver across restarts, with a saved cycle and without one.
import unsent { Receiver, Rejection, Saved }
import ./fixtures { east, last_cycle, message, new_receiver, timing }

test "a restart with a lower max_lead doesn't let a message in again" {
  var before = new_receiver(timing(2, 5, 3), now: 90)
  expect before.receive(message(105), 100) succeeds
  var after = new_receiver(timing(2, 1, 3), now: 101, saved: :cycle(105))
  expect after.receive(message(105), 104) fails :before_start(105)
  expect after.receive(message(105), 105) fails :before_start(105)
  expect after.state(105) is :restrictive
  expect after.receive(message(106), 105).cycle == 106
  expect after.deadline == 109
}

test "a reboot with the count at 0 doesn't let a message in again" {
  var before = new_receiver(timing(2, 1, 3), now: 0)
  expect before.receive(message(1000), 1000) succeeds
  var after = new_receiver(timing(2, 1, 3), now: 0, saved: :cycle(1000))
  echoes: List<(u32, Rejection)> = [
    (0, :early(1000)),
    (1000, :before_start(1000)),
    (1003, :stale(1000)),
  ]

  for (now, expected) in echoes {
    expect after.receive(message(1000), now) fails rejection and rejection == expected
    expect after.state(now) is :restrictive and after.deadline == 0
  }

  expect after.receive(message(1003), 1003).cycle == 1003
}

test "before the count reaches the saved cycle, each rejection has its own reason" {
  var receiver = new_receiver(timing(2, 1, 3), now: 101, saved: :cycle(105))
  expect receiver.receive(message(102, east), 102) fails :wrong_sender(route) and route == east
  expect receiver.receive([0], 102) fails :too_short
  expect receiver.receive(message(103), 102) fails :before_start(103)
  expect receiver.receive(message(102), 101) fails :clock_went_back
}

test "a saved cycle that's long past bars as much as nothing saved does" {
  var receiver =
    new_receiver(timing(2, 2, 3), now: 200, saved: each(Saved.cycle(50), Saved.nothing))
  expect receiver.receive(message(202), 202) fails :before_start(202)
  expect receiver.receive(message(203), 202).cycle == 203
}

test "a second restart with the same saved cycle bars no more and no less" {
  var receiver = new_receiver(timing(2, 1, 3), now: 101, saved: :cycle(105))
  expect receiver.state(101) is :restrictive
  receiver = new_receiver(timing(2, 0, 3), now: 102, saved: :cycle(105))
  expect receiver.receive(message(105), 105) fails :before_start(105)
  expect receiver.receive(message(106), 106).cycle == 106
  expect receiver.receive(message(106), 106) fails :repeated(106)
}

test "a cycle that's saved ahead bars those that were never delivered too" {
  var receiver = new_receiver(timing(2, 1, 3), now: 1501, saved: :cycle(2000))
  expect receiver.receive(message(2000), 2000) fails :before_start(2000)
  expect receiver.receive(message(2001), 2000).cycle == 2001
  expect receiver.receive(message(1999), 2000) fails :before_start(1999)
}

test "the first cycle and the last ones can be saved" {
  var first = new_receiver(timing(2, 0, 3), now: 0, saved: :cycle(0))
  expect first.receive(message(0), 0) fails :before_start(0)
  expect first.receive(message(1), 1).cycle == 1

  var one_left = new_receiver(timing(2, 1, 3), now: 0, saved: :cycle(last_cycle - 1))
  expect one_left.receive(message(last_cycle), last_cycle).cycle == last_cycle

  var none_left = new_receiver(timing(2, 1, 3), now: 0, saved: :cycle(last_cycle))
  expect none_left.receive(message(last_cycle), last_cycle) fails :before_start(0xffff_ffff)
}

// It saves as README.md says, and only the receiver is lost in a restart.
type Station {
  now: u32,
  max_lead: u16,
  ahead: u32,
  saved: Saved = :nothing,
  writes: Int = 0,
  receiver: Receiver,
}

fn Station.new(now: u32, max_lead: u16, ahead: u32 = 0) -> Station {
  Station { now, max_lead, ahead, receiver: new_receiver(timing(9, max_lead, 3)) }
}

fn Station.restart(edit self, max_lead: u16) {
  @max_lead = max_lead
  @receiver = new_receiver(timing(9, max_lead, 3), @now, @saved)
}

fn Station.accepts(edit self, cycle: u32) -> Bool {
  delivery = @receiver.receive(message(cycle), @now) catch _ { return false }
  is_saved = @saved is :cycle(saved) and delivery.cycle <= saved
  if not is_saved {
    @saved = :cycle(delivery.cycle.saturating_add(@ahead))
    @writes += 1
  }

  true
}

test "a crash soon after max_lead is lowered doesn't let a message in again" {
  var station = Station.new(now: 100, max_lead: 5)
  expect station.accepts(105)
  station.restart(max_lead: 1)
  station.now = 101
  station.restart(max_lead: 1)
  station.now = 105
  expect not station.accepts(105)
  expect station.accepts(106)
}

type Lead = u16 where it <= 9
type Ahead = u32 where it <= 30
type Step = tick | crash | change_lead(Lead)

test "no mix of crashes and changes of max_lead lets a message in again" (
  first_lead: Lead,
  ahead: Ahead,
  steps: List<Step>,
) {
  var station = Station.new(now: 100, max_lead: first_lead, ahead: ahead), newest = u32(0)
  for step in steps {
    match step {
      :tick => station.now += 1
      :crash => station.restart(station.max_lead)
      :change_lead(max_lead) => station.restart(max_lead)
    }

    for cycle in station.now - 9..=station.now + 9 {
      if station.accepts(cycle) {
        expect cycle > newest
        newest = cycle
      }
    }
  }

  // The link is back once the greatest lead, and what was saved ahead, have passed.
  station.now += 9 + ahead + 1
  expect station.accepts(station.now)
}

test "no restart with the count set back lets a message in again" (
  ahead: Ahead,
  starts: List<(u8, Lead)>,
) {
  var station = Station.new(now: 0, max_lead: 0, ahead: ahead), newest = u32(0)
  for (now, max_lead) in starts {
    station.now = now
    station.restart(max_lead)
    for _ in 0..20 {
      station.now += 1
      cycle = station.now + max_lead
      if station.accepts(cycle) {
        expect cycle > newest
        newest = cycle
      }
    }
  }

  station.now = max(station.now, newest + ahead) + 1
  expect station.accepts(station.now)
}

test "saving 1,000 ahead writes once in 1,001 cycles, and a restart loses up to 1,000" {
  var station = Station.new(now: 0, max_lead: 1, ahead: 1000)
  for now in u32(2)..=2004 {
    station.now = now
    expect station.accepts(now)
  }

  // The worst time to restart is just after a write, as here.
  expect station.writes == 3 and station.saved == :cycle(3004)
  station.now = each(2004, 0)
  station.restart(max_lead: 1)
  while station.now < 3004 {
    station.now += 1
    expect not station.accepts(station.now)
  }

  expect station.accepts(3005)
}

test "saving ahead stops at the last cycle, and doesn't wrap around" {
  var station = Station.new(now: last_cycle - 5, max_lead: 1, ahead: 1000)
  expect station.accepts(last_cycle - 4)
  expect station.saved == :cycle(last_cycle)
  station.restart(max_lead: 0)
  station.now += 1
  expect not station.accepts(last_cycle - 4)
}

test "a restart after max_lead was raised lets a message in again, unless it was saved" {
  var before = new_receiver(timing(2, 1, 3), now: 90)
  before.change_timing(timing(2, 5, 3), 100)
  expect before.receive(message(105), 100) succeeds
  var saved = new_receiver(timing(2, 1, 3), now: 101, saved: :cycle(105))
  expect saved.receive(message(105), 104) fails :before_start(105)
  var unsaved = new_receiver(timing(2, 1, 3), now: 101)
  expect unsaved.receive(message(105), 104) succeeds
}
