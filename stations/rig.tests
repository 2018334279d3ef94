// Runs README.md's stations on a simulated line, a cycle at a time.
import unsent { Plan, Saved, Timing }
import ../tests/fixtures { main_line, west }
import ./site { Site, StoreFailed }
import ./stations { Cabinet, SignalBox, SteppedBox, Switch }

// What's around one station, and outlasts its restarts.
pub data FakeSite {
  now: u32,
  ahead: u32 = 1000,
  inbox: List<List<u8>> = [],
  outbox: List<List<u8>> = [],
  stored: Saved = :nothing,
  writes: Int = 0,
  is_store_broken: Bool = false,
  // Whether a store has failed since the last command was acted on.
  has_missed_a_save: Bool = false,
  starts: u64 = 0,
  // What a cabinet has to send, and the command that's in force at a box.
  order: Text = "go",
  signal: Text? = none,
  acted_on: List<Text> = [],
}

pub FakeSite is Site {
  fn arrivals(edit self) -> List<List<u8>> { replace(edit @inbox, []) }
  fn send(edit self, frame: [u8]) { @outbox.push(copy frame) }
  fn load(self) -> Saved { @stored }

  fn store(edit self, saved: Saved) {
    if @is_store_broken {
      @has_missed_a_save = true
      fail StoreFailed {}
    }

    @stored = saved
    @writes += 1
  }

  fn next_start(edit self) -> u64 {
    @starts += 1
    @starts
  }

  fn command(self) -> List<u8> { copy @order.bytes }

  fn act_on(edit self, command: [u8]) {
    @signal = command.utf8_lossy()
    @acted_on.push(command.utf8_lossy())
    @has_missed_a_save = false
  }

  fn fall_back(edit self) { @signal = none }
  fn report(self, _problem: Str) {}
}

// One direction of the line. Frames go in order, from a buffer that drops any that doesn't fit.
pub data Wire {
  // In bytes a cycle, and in bytes.
  speed: Int = 1_000_000,
  buffer_size: Int = 1_000_000,
  // How many cycles after its last byte has gone a frame arrives.
  trip: Int = 1,
  // While it's down, what would arrive is lost.
  is_down: Bool = false,
  // Whether frames that arrive in one cycle are read with the last one sent first.
  reverses: Bool = false,
  buffer: List<List<u8>> = [],
  // How much of the buffer's first frame has gone.
  bytes_gone: Int = 0,
  // These are on their way, and are listed with the time at which they arrive.
  frames: List<(Int, List<u8>)> = [],
}

fn Wire.carry(edit self, take sent: List<List<u8>>, time: Int) {
  for frame in take sent {
    if @buffer.sum(waiting => waiting.size) + frame.size <= @buffer_size { @buffer.push(frame) }
  }

  @bytes_gone += @speed
  while not @buffer.is_empty() and @buffer[0].size <= @bytes_gone {
    @bytes_gone -= @buffer[0].size
    @frames.push((time + @trip, @buffer.remove(0)))
  }

  if @buffer.is_empty() { @bytes_gone = 0 }
}

fn Wire.arrivals(edit self, time: Int) -> List<List<u8>> {
  arrived = @frames.filter(((at, _)) => at == time).map(((_, frame)) => frame)
  @frames.retain(((at, _)) => at > time)
  if @is_down { [] } else if @reverses { arrived.reversed() } else { arrived }
}

// Takes off the line the frame that was sent last.
pub fn Wire.hold_up(edit self) -> List<u8> { (@frames.pop() else panic("nothing was sent")).1 }

pub type Kind = ordinary | stepped

pub data Setup {
  kind: Kind = :stepped,
  timing: Timing = main_line,
  box_site: FakeSite = FakeSite { now: 0 },
  cabinet_site: FakeSite = FakeSite { now: 5000 },
  to_box: Wire = Wire {},
  to_cabinet: Wire = Wire {},
  // On a shared line, each station also hears its own frames.
  is_shared: Bool = false,
}

pub type AnyBox = ordinary(SignalBox) | stepped(SteppedBox, Switch)

// `time` is the next cycle to run, counted from the first start.
pub data Rig { time: Int = 0, world: Setup, box: AnyBox, cabinet: Cabinet, is_live: Bool = false }

pub fn Rig.new(take setup: Setup = Setup {}) -> Rig {
  var world = setup
  box = world.start_box()
  cabinet = world.start_cabinet()
  Rig { world, box, cabinet }
}

fn Setup.start_box(edit self) -> AnyBox {
  plan = Plan.new([west])
  (now, ahead) = (@box_site.now, @box_site.ahead)
  switch = Switch { main_line, standby: @timing }
  with Site = edit @box_site {
    match @kind {
      :ordinary => :ordinary(SignalBox.new(plan, west, @timing, now, ahead))
      :stepped => :stepped(SteppedBox.new(plan, west, @timing, now, ahead), switch)
    }
  }
}

fn Setup.start_cabinet(edit self) -> Cabinet {
  ahead = copy @cabinet_site.ahead
  with Site = edit @cabinet_site { Cabinet.new(Plan.new([west]), west, ahead) }
}

pub fn Rig.restart_box(edit self, now: u32) {
  @world.box_site.now = now
  @box = @world.start_box()
}

pub fn Rig.restart_cabinet(edit self, now: u32) {
  @world.cabinet_site.now = now
  @cabinet = @world.start_cabinet()
}

pub fn Rig.step(edit self) {
  edit world = @world
  for_box = world.to_box.arrivals(@time)
  for_cabinet = world.to_cabinet.arrivals(@time)
  world.box_site.inbox.extend(if world.is_shared { for_cabinet + for_box } else { for_box })
  world.cabinet_site.inbox.extend(if world.is_shared { for_cabinet + for_box } else { for_cabinet })

  cabinet_now = copy world.cabinet_site.now
  with Site = edit world.cabinet_site { @cabinet.run_cycle(cabinet_now) }

  now = copy world.box_site.now
  state = with Site = edit world.box_site {
    match edit @box {
      :ordinary(box) => {
        box.run_cycle(now)
        box.receiver.state(now)
      }
      :stepped(box, switch) => {
        box.run_cycle(now)
        switch.run_cycle(edit box, now)
        box.receiver.state(now)
      }
    }
  }

  @is_live = state is :live
  world.to_box.carry(replace(edit world.cabinet_site.outbox, []), @time)
  world.to_cabinet.carry(replace(edit world.box_site.outbox, []), @time)
  world.cabinet_site.now += 1
  world.box_site.now += 1
  @time += 1
}

// Runs up to and including cycle `last`, and returns those that ended with the link restrictive.
pub fn Rig.run_to(edit self, last: Int) -> List<Int> {
  var restrictive = List<Int>()
  for time in copy @time..=last {
    @step()
    if not @is_live { restrictive.push(time) }
  }

  restrictive
}

pub fn Rig.run(edit self, cycles: Int) -> List<Int> { @run_to(@time + cycles - 1) }

// Sends frames by another line from here on.
pub fn Rig.set_trip(edit self, trip: Int) {
  @world.to_box.trip = trip
  @world.to_cabinet.trip = trip
}

pub fn Rig.lose_frames(edit self) {
  @world.to_box.frames = []
  @world.to_cabinet.frames = []
}

pub fn Rig.to_standby(edit self, standby: Timing) {
  now = copy @world.box_site.now
  if edit @box is :stepped(box, switch) {
    switch.standby = standby
    with Site = edit @world.box_site { switch.to_standby(edit box, now) }
  }
}

pub fn Rig.to_main_line(edit self) {
  if edit @box is :stepped(_, switch) { switch.to_main_line(@world.box_site.now) }
}

pub fn Rig.timing(self) -> Timing {
  match @box {
    :ordinary(box) => box.receiver.timing
    :stepped(box, _) => box.receiver.timing()
  }
}
