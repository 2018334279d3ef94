// Runs a sender and a stepped receiver over a hostile link, beside a model of the exchange's rules.
// The model is told the truth about each frame, so it reads none, and it lists its requests.
import random
import unsent {
  CycleUsed, Delivery, Plan, Refusal, Rejection, Saved, Sender, SteppedReceiver, Timing,
}
import ./fixtures { kind_of, last_cycle, main_line, west }

// `id` is unique among all starts, and `at` is the receiver's own count.
data Request { id: Int, at: Int, count: Int }

type Truth = message(Message) | request(Request) | reply(Request, Int)
data Message { cycle: u32, sealed_at: Int }
data Sent { truth: Truth, frame: List<u8> }

type SenderModel { saved: Int = -1, shift: Int = 0, sealed: Int = -1, used: Int = -1 }

type ReceiverModel {
  timing: Timing,
  step_life: u32,
  highest: Int,
  shift: Int,
  standing: List<Request> = [],
  answered: List<Request> = [],
  barred: Int? = none,
  delivered: List<u32> = [],
  arrival: Int = 0,
  deadline: Int = 0,
}

// Returns false while the count is below its highest.
fn ReceiverModel.keeps_up(edit self, now: Int) -> Bool {
  if now < @highest {
    @standing = []
    @answered = []
    @deadline = 0
  }

  @highest = max(@highest, now)
  now == @highest
}

fn ReceiverModel.last_in_step(self) -> Int? {
  @answered.map(request => request.at + @step_life).max()
}

fn ReceiverModel.rejects(edit self, truth: Truth, now: Int) -> Rejection? {
  if not @keeps_up(now) { return :clock_went_back }
  match truth {
    :request(_) => return :stray_request(west)
    :reply(request, count) => {
      if not @standing.has(request) { return :unasked }
      if now - request.at > @timing.max_age { return :late }
      @shift = max(now + @shift, count + (now - request.at)) - now
      @answered.push(request)
      if @barred is none { @barred = count }
    }
    :message(Message { cycle, .. }) => {
      if @answered.all(request => now > request.at + @step_life) { return :out_of_step(cycle) }
      if cycle < now + @shift - @timing.max_age { return :stale(cycle) }
      if cycle > now + @shift + @timing.max_lead { return :early(cycle) }
      if @barred is some(barred) and cycle <= barred { return :before_start(cycle) }
      if @delivered.has(cycle) { return :repeated(cycle) }
      if @delivered.any(other => other > cycle) { return :out_of_order(cycle) }
      @delivered.push(cycle)
      @arrival = now
      @deadline = now + @timing.max_silence + 1
    }
  }

  none
}

type World {
  changes_timing: Bool = false,
  time: Int = 0,
  sender_now: u32,
  receiver_now: u32,
  sender: Sender,
  receiver: SteppedReceiver,
  sender_model: SenderModel = SenderModel {},
  receiver_model: ReceiverModel,
  wire: List<Sent> = [],
  last_sealed: u32? = none,
  // Every delivery of every start, and how many cycles after its sealing it came.
  acted_on: List<u32> = [],
  ages: List<Int> = [],
  // How many of them were older than the max_age in use.
  overaged: Int = 0,
  reasons: Set<Text> = Set(),
}

fn World.new(timing: Timing, step_life: u32, sender_now: u32, receiver_now: u32) -> World {
  plan = Plan.new([west])
  World {
    sender_now,
    receiver_now,
    sender: Sender.new(plan, west),
    receiver: SteppedReceiver.new(plan, west, timing, receiver_now, :nothing, step_life, 0),
    receiver_model: ReceiverModel { timing, step_life, highest: receiver_now, shift: 0 },
  }
}

fn World.seal(edit self) {
  now = @sender_now
  cycle = now + @sender_model.shift
  if now <= @sender_model.sealed or cycle <= @sender_model.saved {
    expect @sender.seal("go", now) fails CycleUsed { .. }
  } else if cycle > last_cycle {
    expect @sender.seal("go", now) fails Refusal.out_of_cycles
  } else {
    message = Message { cycle: u32(cycle), sealed_at: @time }
    @wire.push(Sent { truth: :message(message), frame: @sender.seal("go", now) })
    @last_sealed = message.cycle
    @sender_model.sealed = now
    @sender_model.used = max(@sender_model.used, Int(now))
  }
}

fn World.ask(edit self) {
  now = @receiver_now
  request = Request { id: @wire.size, at: now, count: now + @receiver_model.shift }
  if not @receiver_model.keeps_up(now) {
    expect @receiver.ask(now) fails :clock_went_back
  } else if request.count > last_cycle {
    expect @receiver.ask(now) fails :out_of_cycles
  } else {
    @wire.push(Sent { truth: :request(request), frame: copy @receiver.ask(now)[..] })
    @receiver_model.standing.push(request)
  }
}

fn World.hand_to_sender(edit self, sent: Sent) {
  now = @sender_now
  refusal: Refusal = match sent.truth {
    :message(_) => :stray_message(west)
    :reply(_, _) => :stray_reply(west)
    :request(_) if now < @sender_model.used => :clock_went_back
    :request(_) if now + @sender_model.shift > last_cycle => :out_of_cycles
    :request(_) if @sender_model.saved == last_cycle => :out_of_cycles
    :request(request) => {
      @sender_model.shift = max(@sender_model.shift, request.count - now)
      @sender_model.shift = max(@sender_model.shift, @sender_model.saved + 1 - now)
      @sender_model.used = now
      frame = copy @sender.reply(sent.frame, now)[..]
      @wire.push(Sent { truth: :reply(request, now + @sender_model.shift), frame })
      return
    }
  }

  expect @sender.reply(sent.frame, now) fails given and given == refusal
  @reasons.add(kind_of("sender: {refusal}"))
}

fn World.hand_to_receiver(edit self, sent: Sent) {
  now = @receiver_now
  if @receiver_model.rejects(sent.truth, now) is some(rejection) {
    expect @receiver.receive(sent.frame, now) fails given and given == rejection
    @reasons.add(kind_of("{rejection}"))
  } else if sent.truth is :message(message) {
    expect @receiver.receive(sent.frame, now) == Delivery { cycle: message.cycle, payload: "go" }
    @acted_on.push(message.cycle)
    age = @time - message.sealed_at
    @ages.push(age)
    if age > @receiver_model.timing.max_age { @overaged += 1 }
  } else {
    expect @receiver.receive(sent.frame, now) is none
  }
}

fn World.change_timing(edit self, edit rng: random.Rng) {
  now = @receiver_now
  timing = Timing {
    max_age: u16(rng.below(if rng.chance(0.2) { 65_536 } else { 8 })),
    max_lead: u16(rng.below(4)),
    max_silence: u32(rng.below(8)),
  }

  edit model = @receiver_model
  if not model.keeps_up(now) {
    expect @receiver.change_timing(timing, now) fails :clock_went_back
  } else {
    @receiver.change_timing(timing, now)
    if now < model.deadline { model.deadline = model.arrival + timing.max_silence + 1 }
    model.timing = timing
  }
}

// Restarts an end or moves its count, now and then.
fn World.upset(edit self, edit rng: random.Rng) {
  plan = Plan.new([west])
  match rng.below(120) {
    0 => @sender_now = @sender_now.saturating_sub(u32(rng.below(5)))
    1 => @sender_now = @sender_now.saturating_add(u32(rng.below(5)))
    2 => @receiver_now = @receiver_now.saturating_sub(u32(rng.below(5)))
    3 => @receiver_now = @receiver_now.saturating_add(u32(rng.below(5)))
    4 | 5 => {
      if rng.chance(0.5) { @sender_now = 0 }
      cycle = @last_sealed.map(last => last.saturating_add(u32(rng.below(3))))
      if cycle is some(saved) and rng.chance(0.5) {
        @sender = Sender.new(plan, west, :cycle(saved))
        @sender_model = SenderModel { saved }
      } else {
        @sender = Sender.new(plan, west)
        @sender_model = SenderModel {}
      }
    }
    6 | 7 => {
      if rng.chance(0.5) { @receiver_now = 0 }
      now = @receiver_now
      cycle = @acted_on.last().map(last => last.saturating_add(u32(rng.below(3))))
      saved: Saved = if cycle is some(number) { :cycle(number) } else { :nothing }
      timing = copy @receiver_model.timing
      step_life = copy @receiver_model.step_life
      @receiver = SteppedReceiver.new(plan, west, timing, now, saved, step_life, u64(@time))
      shift = max(now, cycle else 0) - now
      @receiver_model = ReceiverModel { timing, step_life, highest: now, shift }
    }
    else => {}
  }
}

fn World.run(edit self, seed: u32, cycles: Size, has_upsets: Bool) {
  var rng = random.new(seed)
  for _ in 0..cycles {
    @time += 1
    @sender_now = @sender_now.checked_add(1) else break
    @receiver_now = @receiver_now.checked_add(1) else break
    if has_upsets { @upset(edit rng) }

    for _ in 0..rng.below(14) {
      if rng.chance(0.15) { @seal() }
      if rng.chance(0.06) { @ask() }
      if @changes_timing and rng.chance(0.03) { @change_timing(edit rng) }
      recent = @wire.last_items([3, 3, 8, 20, @wire.size][rng.below(5)])
      sent = copy (rng.choice(recent) else continue)
      if rng.chance(0.3) { @hand_to_sender(sent) } else { @hand_to_receiver(sent) }
    }

    now = @receiver_now
    _ = @receiver_model.keeps_up(now)
    expect (@receiver.state(now) is :live) == (now < @receiver_model.deadline)
    expect @receiver.timing() == @receiver_model.timing
    expect @receiver.deadline() == @receiver_model.deadline
    expect @receiver.last_in_step == @receiver_model.last_in_step()
    expect @receiver.link_count(now) == now + @receiver_model.shift
    expect @sender.link_count(@sender_now) == @sender_now + @sender_model.shift
  }

  // These two are about the harm, and don't rest on the model.
  expect every i in 1..@acted_on.size { @acted_on[i - 1] < @acted_on[i] }
  if not has_upsets { expect @overaged == 0 }
}

type Few = u16 where it <= 9

test "a sender and a stepped receiver agree with the model" (
  seed: u32,
  max_age: Few,
  max_lead: Few,
  step_life: u8,
  sender_now: u32,
  receiver_now: u32,
) {
  timing = Timing { max_age, max_lead, max_silence: 3 }
  var world = World.new(timing, step_life, sender_now, receiver_now)
  world.changes_timing = each(false, true)
  world.run(seed, 60, has_upsets: each(false, true))
}

// Every reason for which either end can turn down an intact frame of its route.
fn every_reason() -> Set<Text> {
  rejections: List<Rejection> = [
    :clock_went_back,
    :stray_request(west),
    :unasked,
    :late,
    :out_of_step(0),
    :stale(0),
    :early(0),
    :before_start(0),
    :repeated(0),
    :out_of_order(0),
  ]

  refusals: List<Refusal> = [
    :clock_went_back,
    :out_of_cycles,
    :stray_message(west),
    :stray_reply(west),
  ]
  Set.of(
    rejections.map(rejection => kind_of("{rejection}"))
      + refusals.map(refusal => kind_of("sender: {refusal}"))
  )
}

test "long exchanges agree with the model, and reach every reason to turn down an intact frame" {
  var reasons = Set<Text>(), ages = Set<Int>()
  for seed in u32(0)..24 {
    var world = World.new(main_line, 12, u32([5000, 0, last_cycle - 400][seed % 3]), 100)
    world.run(seed, 600, has_upsets: seed < 9)
    reasons.add_all(world.reasons)
    if seed >= 9 { ages.extend(world.ages) }
  }

  expect reasons == every_reason()
  expect ages.keys().sorted() == [0, 1, 2, 3, 4]
}

test "long exchanges agree with the model while the timing keeps changing, and reach every reason" {
  var reasons = Set<Text>()
  for seed in u32(0)..12 {
    var world = World.new(main_line, 12, u32([5000, 0, last_cycle - 400][seed % 3]), 100)
    world.changes_timing = true
    world.run(seed, 600, has_upsets: seed < 9)
    reasons.add_all(world.reasons)
  }

  expect reasons == every_reason()
}
