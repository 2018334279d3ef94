// What README.md says of two stations that exchange: their loops, and what a restart can still do.
import ./unsent { Plan, Route, Saved, Sender, SteppedReceiver, Timing }

const west = Route { sender: 11, receiver: 1 }

fn new_sender() -> Sender { Sender.new(Plan.new([west]), west) }

fn new_receiver(now: u32, saved: Saved, start_number: u64) -> SteppedReceiver {
  timing = Timing { max_age: 4, max_lead: 1, max_silence: 3 }
  SteppedReceiver.new(Plan.new([west]), west, timing, now, saved, 100, start_number)
}

// README.md's loop for the cabinet. It returns what it sends.
fn run_cabinet(edit cabinet: Sender, arrivals: [List<u8>], now: u32) -> List<List<u8>> {
  var sent = List<List<u8>>()
  for frame in arrivals {
    reply = cabinet.reply(frame, now) catch _ { continue }
    sent.push(copy reply[..])
  }

  sent.push(cabinet.seal("go", now))
  sent
}

// And for the signal box, which saves 1,000 ahead.
fn run_box(
  edit box: SteppedReceiver,
  edit saved: Saved,
  arrivals: [List<u8>],
  now: u32,
) -> List<List<u8>> {
  for frame in arrivals {
    heard = box.receive(frame, now) catch _ { continue }
    delivery = heard else continue
    is_saved = saved is :cycle(cycle) and delivery.cycle <= cycle
    if not is_saved { saved = :cycle(delivery.cycle.saturating_add(1000)) }
  }

  if box.state(now) is :restrictive or now % 25 == 0 { [copy box.ask(now)[..]] } else { [] }
}

test "the loops bring the link up within ten cycles of any reboot, and keep it up" {
  var cabinet = new_sender(), cabinet_now = u32(each(0, 5000))
  var box = new_receiver(0, :nothing, 0), box_now = u32(0), saved: Saved = :nothing
  var to_cabinet = List<List<u8>>(), to_box = List<List<u8>>()
  for time in 0..1204 {
    // The cabinet reboots, then the box, and then both.
    if time == 301 or time == 903 {
      cabinet = new_sender()
      cabinet_now = 0
    }

    if time == 602 or time == 903 {
      box = new_receiver(0, saved, u64(time))
      box_now = 0
    }

    // They share a line, so each also hears its own frames.
    line = to_cabinet + to_box
    to_box = run_cabinet(edit cabinet, line, cabinet_now)
    to_cabinet = run_box(edit box, edit saved, line, box_now)
    if time % 301 >= 10 { expect box.state(box_now) is :live }
    cabinet_now += 1
    box_now += 1
  }
}

test "a sender that restarts ahead looks young, until one of its replies is accepted" {
  var sender = new_sender(), receiver = new_receiver(0, :nothing, 7)
  expect receiver.receive(sender.reply(receiver.ask(10), 10), 10) is none
  sender = new_sender()
  held = sender.seal("go", 50)  // The receiver's count is 20.
  if each(true, false) {
    expect receiver.receive(held, 50)?.cycle == 50
  } else {
    expect receiver.receive(sender.reply(receiver.ask(25), 55), 25) is none
    expect receiver.receive(held, 50) fails :stale(50)
  }
}

test "so does one that hears a request from before the receiver's restart" {
  var sender = new_sender(), receiver = new_receiver(50, :nothing, 7)
  old_request = receiver.ask(50)
  receiver = new_receiver(0, :nothing, 8)
  expect receiver.receive(sender.reply(receiver.ask(10), 10), 10) is none
  expect sender.reply(old_request, 20) succeeds
  held = sender.seal("go", 20)
  if each(true, false) {
    expect receiver.receive(held, 50)?.cycle == 50
  } else {
    expect receiver.receive(sender.reply(receiver.ask(25), 25), 25) is none
    expect receiver.receive(held, 50) fails :stale(50)
  }
}

test "an old sender's message that's ahead of both new counts is delivered when they get there" {
  var sender = new_sender()
  held = sender.seal("go", 90)
  sender = new_sender()
  var receiver = new_receiver(0, :cycle(40), 8)
  expect receiver.receive(sender.reply(receiver.ask(45), 45), 45) is none
  expect receiver.receive(held, 50)?.cycle == 90
}

test "an old sender's message can follow a new one's, unless that waits for max_age cycles" {
  var sender = new_sender(), receiver = new_receiver(0, :nothing, 7)
  expect receiver.receive(sender.reply(receiver.ask(10), 10), 10) is none
  slow_request = receiver.ask(17)
  held = sender.seal("go", 20)

  // It restarts when the receiver's count is 20.
  sender = new_sender()
  expect sender.reply(slow_request, 0) succeeds
  if each(true, false) {
    expect receiver.receive(sender.seal("stop", 1), 21)?.cycle == 18
    expect receiver.receive(held, 22)?.cycle == 20
  } else {
    expect receiver.receive(sender.seal("stop", 5), 25)?.cycle == 22
    expect receiver.receive(held, 25) fails :stale(20)
  }
}

// Both loops, on a line whose trip is the same each way. Frames are listed with when they arrive.
type Line {
  now: u32 = 0,
  trip: u32 = 1,
  frames: List<(u32, List<u8>)> = [],
  cabinet: Sender,
  box: SteppedReceiver,
  saved: Saved = :nothing,
}

fn Line.new() -> Line {
  var line = Line { cabinet: new_sender(), box: new_receiver(0, :nothing, 7) }
  _ = line.run(110)
  line
}

// Returns how many of the cycles ended with the link restrictive.
fn Line.run(edit self, cycles: Size) -> Int {
  var restrictive = 0
  for _ in 0..cycles {
    arrivals = @frames.filter(((at, _)) => at == @now).map(((_, frame)) => frame)
    from_cabinet = run_cabinet(edit @cabinet, arrivals, @now + 5000)
    from_box = run_box(edit @box, edit @saved, arrivals, @now)
    for frame in from_cabinet + from_box { @frames.push((@now + @trip, frame)) }
    if @box.state(@now) is :restrictive { restrictive += 1 }
    @now += 1
  }

  restrictive
}

// Whatever was on the other line is lost.
fn Line.switch(edit self, trip: u32) {
  @trip = trip
  @frames = []
}

fn Line.ask(edit self) { @frames.push((@now + @trip, copy @box.ask(@now)[..])) }

const main_line = Timing { max_age: 4, max_lead: 1, max_silence: 3 }
const standby = Timing { max_age: 8, max_lead: 1, max_silence: 6 }

test "a standby line of three cycles each way loses the link, if the timing stays" {
  var line = Line.new()
  line.switch(3)
  _ = line.run(100)
  expect line.run(100) == 100
}

test "README's switch to the standby line and back keeps the link live throughout" {
  var line = Line.new()
  expect line.run(each(0..25)) == 0
  line.switch(3)
  line.box.change_timing(standby, line.now)
  expect line.run(300) == 0

  line.switch(1)
  asked_at = copy line.now
  line.ask()
  while (line.box.last_in_step else 0) < asked_at + 100 { expect line.run(1) == 0 }
  line.box.change_timing(main_line, line.now)
  expect line.run(300) == 0
}

test "back on the main line, messages look as old as before until the next exchange" {
  var line = Line.new()
  line.switch(5)
  line.box.change_timing(Timing { ..standby, max_age: 12 }, line.now)
  expect line.run(300) == 0

  line.switch(1)
  line.box.change_timing(main_line, line.now)
  expect line.box.receive(line.cabinet.seal("go", line.now + 5000), line.now + 1) fails :stale(_)
}
