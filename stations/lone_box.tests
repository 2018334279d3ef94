// README.md's ordinary box through its own restarts. It has no cabinet here, so that a test can
// hand it a message of any cycle at any time.
import ../tests/fixtures { last_cycle, message, network, timing, west }
import ./fakes { FakeSignal, FakeSite }
import ./site { SignalSite, Site }
import ./stations { OrdinaryBox }

type LoneBox { now: u32, max_lead: u16, ahead: u32, site: FakeSite, station: OrdinaryBox }

// The box first started at 0, and its count is at `now`.
fn LoneBox.new(now: u32, max_lead: u16, ahead: u32 = 0) -> LoneBox {
  var site = FakeSite {}
  station = start_box(edit site, 0, max_lead, ahead)
  LoneBox { now, max_lead, ahead, site, station }
}

fn LoneBox.restart(edit self, max_lead: u16) {
  @max_lead = max_lead
  @station = start_box(edit @site, @now, max_lead, @ahead)
}

fn start_box(edit site: FakeSite, now: u32, max_lead: u16, ahead: u32) -> OrdinaryBox {
  with Site = edit site {
    OrdinaryBox.new(network(), west, timing(9, max_lead, 3), now, ahead)
  }
}

// Hands the box a message of that cycle, and returns whether it acted on it.
fn LoneBox.obeys(edit self, cycle: u32) -> Bool {
  var signal = FakeSignal {}
  @site.inbox.push(message(cycle))
  with Site = edit @site, SignalSite = edit signal { @station.run_cycle(@now) }
  not signal.acted_on.is_empty()
}

test "a crash soon after max_lead is lowered doesn't let a message in again" {
  var box = LoneBox.new(now: 100, max_lead: 5)
  expect box.obeys(105)
  box.restart(max_lead: 1)
  box.now = 101
  box.restart(max_lead: 1)
  box.now = 105
  expect not box.obeys(105)
  expect box.obeys(106)
}

type Lead = u16 where it <= 9
type Ahead = u32 where it <= 30
type Step = tick | crash | change_lead(Lead)

test "no mix of crashes and changes of max_lead lets a message in again" (
  first_lead: Lead,
  ahead: Ahead,
  steps: List<Step>,
) {
  var box = LoneBox.new(now: 100, max_lead: first_lead, ahead: ahead), newest = u32(0)
  for step in steps {
    match step {
      :tick => box.now += 1
      :crash => box.restart(box.max_lead)
      :change_lead(max_lead) => box.restart(max_lead)
    }

    for cycle in box.now - 9..=box.now + 9 {
      if box.obeys(cycle) {
        expect cycle > newest
        newest = cycle
      }
    }
  }

  // The link is back once the greatest lead, and what was saved ahead, have passed.
  box.now += 9 + ahead + 1
  expect box.obeys(box.now)
}

test "no restart with the count set back lets a message in again" (
  ahead: Ahead,
  starts: List<(u8, Lead)>,
) {
  var box = LoneBox.new(now: 0, max_lead: 0, ahead: ahead), newest = u32(0)
  for (now, max_lead) in starts {
    box.now = now
    box.restart(max_lead)
    for _ in 0..20 {
      box.now += 1
      cycle = box.now + max_lead
      if box.obeys(cycle) {
        expect cycle > newest
        newest = cycle
      }
    }
  }

  box.now = max(box.now, newest + ahead) + 1
  expect box.obeys(box.now)
}

test "saving 1,000 ahead writes once in 1,001 cycles, and a restart loses up to 1,000" {
  var box = LoneBox.new(now: 0, max_lead: 1, ahead: 1000)
  for now in u32(2)..=2004 {
    box.now = now
    expect box.obeys(now)
  }

  // The worst time to restart is just after a write, as here.
  expect box.site.writes == 3 and box.site.stored == :cycle(3004)
  box.now = each(2004, 0)
  box.restart(max_lead: 1)
  while box.now < 3004 {
    box.now += 1
    expect not box.obeys(box.now)
  }

  expect box.obeys(3005)
}

test "saving ahead stops at the last cycle, and doesn't wrap around" {
  var box = LoneBox.new(now: last_cycle - 5, max_lead: 1, ahead: 1000)
  expect box.obeys(last_cycle - 4)
  expect box.site.stored == :cycle(last_cycle)
  box.restart(max_lead: 0)
  box.now += 1
  expect not box.obeys(last_cycle - 4)
}
