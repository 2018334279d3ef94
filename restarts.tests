// Rule 1 across restarts, for a caller that does just what README.md says.
import ./plain { plain_frame }
import ./unsent { Plan, Receiver, Route, Saved, Timing }

const west = Route { sender: 11, receiver: 1 }

fn receiver_at(now: u32, max_lead: u16, saved: Saved = :nothing) -> Receiver {
  Receiver.new(Plan.new([west]), west, Timing { max_age: 9, max_lead, max_silence: 5 }, now, saved)
}

fn frame(cycle: u32, route: Route = west) -> List<u8> {
  plain_frame("go", cycle, route.sender, route.receiver)
}

test "a restart with a lower max_lead doesn't let a message in again" {
  var before = receiver_at(90, max_lead: 5)
  expect before.receive(frame(105), 100) succeeds
  var after = receiver_at(101, max_lead: 1, saved: :cycle(105))
  expect after.receive(frame(105), 105) fails :before_start(105)
  expect after.state(105) is :restrictive
}

test "a reboot with the count at 0 doesn't let a message in again" {
  var before = receiver_at(0, max_lead: 1)
  expect before.receive(frame(1000), 1000) succeeds
  var after = receiver_at(0, max_lead: 1, saved: :cycle(1000))
  expect after.receive(frame(1000), 1000) fails :before_start(1000)
  expect after.state(1000) is :restrictive
}

// Only the receiver is lost in a restart.
type Station { now: u32, max_lead: u16, floor: u32 = 0, receiver: Receiver }

fn Station.new(now: u32, max_lead: u16) -> Station {
  Station { now, max_lead, receiver: receiver_at(0, max_lead) }
}

fn Station.restart(edit self, max_lead: u16) {
  if max_lead < @max_lead { @floor = max(@floor, @now + @max_lead) }
  @max_lead = max_lead
  @receiver = receiver_at(max(@now, @floor), max_lead)
}

fn Station.accepts(edit self, cycle: u32) -> Bool {
  frame = plain_frame("proceed", cycle, west.sender, west.receiver)
  _ = @receiver.receive(frame, @now) catch _ { return false }
  true
}

test "a crash soon after max_lead is lowered doesn't let a message in again" {
  var station = Station.new(now: 100, max_lead: 5)
  expect station.accepts(105)
  station.restart(max_lead: 1)
  station.now = 101
  station.restart(max_lead: 1)
  station.now = 105
  expect not station.accepts(105)
}

type Lead = u16 where it <= 9
type Step = tick | crash | change_lead(Lead)

test "no mix of crashes and changes of max_lead lets a message in again" (
  first_lead: Lead,
  steps: List<Step>,
) {
  var station = Station.new(now: 100, max_lead: first_lead), newest = u32(0)
  for step in steps {
    match step {
      :tick => station.now += 1
      :crash => station.restart(station.max_lead)
      :change_lead(max_lead) => station.restart(max_lead)
    }

    for cycle in station.now - 9..=station.now + 9 {
      if station.accepts(cycle) {
        expect cycle > newest
        newest = cycle
      }
    }
  }

  // The link is back once the old lead and the new one have both passed.
  station.now += 9 + 9 + 1
  expect station.accepts(station.now)
}

test "saving each delivery as the floor covers a count that's set back too" (
  starts: List<(u8, Lead)>,
) {
  var station = Station.new(now: 0, max_lead: 0)
  for (now, max_lead) in starts {
    station.now = now
    station.receiver = receiver_at(max(station.now, station.floor), max_lead)
    for _ in 0..20 {
      station.now += 1
      cycle = station.now + max_lead
      if station.accepts(cycle) {
        expect cycle > station.floor
        station.floor = cycle
      }
    }
  }

  station.now = max(station.now, station.floor) + 9 + 1
  expect station.accepts(station.now)
}
