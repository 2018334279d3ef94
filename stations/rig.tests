// Runs README.md's stations on a simulated line, a cycle at a time. A test makes a Rig from a
// Setup, and then runs it, upsets it and looks at it in turn.
import unsent { State, Timing }
import ../tests/fixtures { main_line, network, west }
import ./fakes { FakePanel, FakeSignal, FakeSite }
import ./site { Panel, SignalSite, Site }
import ./stations { Cabinet, OrdinaryBox, SteppedBox, Switch }
import ./wire { Wire }

pub type Kind = ordinary | stepped

// How the stations start. None of it changes as they run.
pub data Setup {
  kind: Kind = :stepped,
  timing: Timing = main_line,
  box_count: u32 = 0,
  cabinet_count: u32 = 5000,
  // How far ahead each station saves.
  box_ahead: u32 = 1000,
  cabinet_ahead: u32 = 1000,
  // On a shared line, each station also hears its own frames.
  is_shared: Bool = false,
}

pub type AnyBox = ordinary(OrdinaryBox) | stepped(SteppedBox, Switch)

pub type Rig {
  setup: Setup,
  // Few tests need to go round the stations' own loops, by calling their ends.
  pub box: AnyBox,
  pub cabinet: Cabinet,
  // The next cycle to run. It's counted from the first start, whatever the stations' counts do.
  pub readonly time: Int = 0,
  // The cycles that ended with the link restrictive.
  restrictive: List<Int> = [],
  // The box's own count at each request that it sent.
  pub readonly asked_at: List<u32> = [],

  // What's around the stations, which a test may change between cycles.
  pub box_count: u32,
  pub box_site: FakeSite,
  pub signal: FakeSignal,
  pub cabinet_count: u32,
  pub cabinet_site: FakeSite,
  pub panel: FakePanel = FakePanel {},
  pub to_box: Wire = Wire.new(),
  pub to_cabinet: Wire = Wire.new(),
}

pub fn Rig.new(setup: Setup = Setup {}) -> Rig {
  Setup { box_count, cabinet_count, .. } = setup
  var box_site = FakeSite {}, signal = FakeSignal {}, cabinet_site = FakeSite {}
  box = start_box(setup, box_count, edit box_site, edit signal)
  cabinet = start_cabinet(setup, edit cabinet_site)
  Rig { setup, box, cabinet, box_count, box_site, signal, cabinet_count, cabinet_site }
}

fn start_box(setup: Setup, now: u32, edit site: FakeSite, edit signal: FakeSignal) -> AnyBox {
  Setup { timing, box_ahead, .. } = setup
  switch = Switch { main_line, standby: timing }
  with Site = edit site, SignalSite = edit signal {
    match setup.kind {
      :ordinary => :ordinary(OrdinaryBox.new(network(), west, timing, now, box_ahead))
      :stepped => :stepped(SteppedBox.new(network(), west, timing, now, box_ahead), switch)
    }
  }
}

fn start_cabinet(setup: Setup, edit site: FakeSite) -> Cabinet {
  with Site = edit site { Cabinet.new(network(), west, setup.cabinet_ahead) }
}

// Runs one cycle.
pub fn Rig.step(edit self) {
  for_box = @to_box.arrivals(@time)
  for_cabinet = @to_cabinet.arrivals(@time)
  @box_site.inbox.extend(if @setup.is_shared { for_cabinet + for_box } else { for_box })
  @cabinet_site.inbox.extend(if @setup.is_shared { for_cabinet + for_box } else { for_cabinet })

  with Site = edit @cabinet_site, Panel = edit @panel { @cabinet.run_cycle(@cabinet_count) }
  if @run_box() is :restrictive { @restrictive.push(@time) }
  for _ in @box_site.outbox { @asked_at.push(@box_count) }

  @to_box.carry(replace(edit @cabinet_site.outbox, []), @time)
  @to_cabinet.carry(replace(edit @box_site.outbox, []), @time)
  @cabinet_count += 1
  @box_count += 1
  @time += 1
}

fn Rig.run_box(edit self) -> State {
  now = copy @box_count
  with Site = edit @box_site, SignalSite = edit @signal {
    match edit @box {
      :ordinary(box) => {
        box.run_cycle(now)
        box.receiver.state(now)
      }
      :stepped(box, switch) => {
        box.run_cycle(now)
        switch.run_cycle(edit box, now)
        box.receiver.state(now)
      }
    }
  }
}

pub fn Rig.run(edit self, cycles: Int) {
  for _ in 0..cycles { @step() }
}

// Runs up to and including cycle `last`.
pub fn Rig.run_to(edit self, last: Int) { @run(last + 1 - @time) }

// Runs that many cycles, and expects each to end with the link live.
pub fn Rig.expect_live_for(edit self, cycles: Int) {
  first = copy @time
  @run(cycles)
  expect @restrictive_cycles(since: first) == []
}

pub fn Rig.expect_live_to(edit self, last: Int) { @expect_live_for(last + 1 - @time) }

pub fn Rig.restrictive_cycles(self, since: Int) -> List<Int> {
  @restrictive.filter(time => time >= since)
}

// Whether the latest cycle ended with the link live.
pub fn Rig.is_live(self) -> Bool { @restrictive.last() != @time - 1 }

pub fn Rig.timing(self) -> Timing {
  match @box {
    :ordinary(box) => box.receiver.timing
    :stepped(box, _) => box.receiver.timing()
  }
}

pub fn Rig.restart_box(edit self, now: u32) {
  @box_count = now
  @box = start_box(@setup, now, edit @box_site, edit @signal)
}

pub fn Rig.restart_cabinet(edit self, now: u32) {
  @cabinet_count = now
  @cabinet = start_cabinet(@setup, edit @cabinet_site)
}

// The box reads these frames in the next cycle, ahead of any from the line.
pub fn Rig.hand_to_box(edit self, frames: [List<u8>]) { @box_site.inbox.extend(frames) }

// These three act on both directions of the line.

pub fn Rig.set_trip(edit self, trip: Int) {
  @to_box.trip = trip
  @to_cabinet.trip = trip
}

pub fn Rig.set_speed(edit self, speed: Int) {
  @to_box.speed = speed
  @to_cabinet.speed = speed
}

pub fn Rig.lose_frames(edit self) {
  @to_box.lose_frames()
  @to_cabinet.lose_frames()
}

// These two tell a stepped box's Switch which line is in use. They don't change the line.

pub fn Rig.to_standby(edit self, standby: Timing) {
  now = copy @box_count
  :stepped(box, switch) = edit @box else panic("only a stepped box has a switch")
  switch.standby = standby
  with Site = edit @box_site { switch.to_standby(edit box, now) }
}

pub fn Rig.to_main_line(edit self) {
  now = copy @box_count
  :stepped(_, switch) = edit @box else panic("only a stepped box has a switch")
  switch.to_main_line(now)
}
