// The law about how old a message can really be when a stepped receiver delivers it.
part of receiver

// Frames that are handed over are picked from all that were ever sent, so any can be lost, delayed
// or repeated, or reach the end that made it.
pub type Happening =
  | tick
  | seal(List<u8>)
  | ask
  | poll
  | change(Timing)
  | other_traffic(List<u8>)
  | to_sender(Int)
  | to_receiver(Int)

pub data LinkStart {
  plan: Plan,
  route: Route,
  timing: Timing,
  stepping: Stepping,
  sender_saved: Saved,
  receiver_saved: Saved,
  counts: Counts,
}

// While both counts tick at one rate and neither end restarts, no message is delivered more than
// the max_age in use after it was sealed, or one cycle more if their cycles don't begin together.
pub fn no_delivery_is_older_than_promised(start: LinkStart, happenings: [Happening]) -> Bool {
  proved require start.plan.has(start.route) and rival_of(start.plan, start.route) is none
  proved require every happening in happenings {
    if happening is :other_traffic(frame) { is_not_of(frame, start.route) }
  }

  claim succeeds and result

  var link = Link.new(start), in_use = start.timing
  slack = start.counts.slack()
  for happening in happenings {
    invariant link.is_sound() and link.receiver.timing() == in_use

    if happening is :change(timing) { in_use = timing }
    if link.undergo(happening) is some(age) and age > in_use.max_age + slack { return false }
  }

  true
}

// If the ends' cycles don't begin together, they tick in turn, and anything may happen in between.
pub type Turn = together | sender_next | receiver_next

// Each end's own count.
pub data Counts { sender: u32, receiver: u32, turn: Turn }

fn Counts.slack(self) -> Int {
  if @turn is :together { 0 } else { 1 }
}

fn Counts.tick(edit self) {
  if max(@sender, @receiver) == 0xffff_ffff { return }
  if @turn is not :sender_next { @receiver += 1 }
  if @turn is not :receiver_next { @sender += 1 }
  @turn = match @turn {
    :together => :together
    :sender_next => :receiver_next
    :receiver_next => :sender_next
  }
}

// `at` is by the receiver's own count.
data Sent { frame: List<u8>, at: u32 }

type Link { sender: Sender, receiver: SteppedReceiver, counts: Counts, wire: List<Sent> }

fn Link.new(start: LinkStart) -> Link {
  LinkStart { plan, route, timing, stepping, sender_saved, receiver_saved, counts } = start
  Link {
    sender: Sender.new(plan, route, sender_saved),
    receiver: SteppedReceiver.new(
      plan, route, timing, counts.receiver, receiver_saved, stepping.life, stepping.start_number,
    ),
    counts,
    wire: [],
  }
}

// If that delivers a message, this returns how many cycles ago it was sealed.
fn Link.undergo(edit self, happening: Happening) -> Int? {
  proved require @is_sound()
  proved require if happening is :other_traffic(frame) { is_not_of(frame, @route()) }
  claim succeeds and @is_sound()
  claim @route() == (old self).route() and @counts.slack() == old @counts.slack()
  claim @receiver.timing() == if happening is :change(new) { new } else { old @receiver.timing() }
  claim if succeeds and result is some(age) { age <= @receiver.timing().max_age + @counts.slack() }

  now = copy @counts.receiver
  match happening {
    :tick => @counts.tick()
    :seal(payload) => @send(@sender.seal(payload, @counts.sender) catch _ { return none })
    :ask => @send(@receiver.ask(now) catch _ { return none })
    :poll => _ = @receiver.state(now)
    :change(timing) => @receiver.change_timing(timing, now)
    :other_traffic(frame) => @send(frame)
    :to_sender(index) => {
      sent = try @wire.get(index)
      @send(@sender.reply(sent.frame, @counts.sender) catch _ { return none })
    }
    :to_receiver(index) => {
      sent = try @wire.get(index)
      delivery = @receiver.receive(sent.frame, now) catch _ { return none }
      if delivery is not none { return Int(now) - sent.at }
    }
  }

  none
}

fn Link.send(edit self, frame: [u8]) {
  @wire.push(Sent { frame: copy frame, at: @counts.receiver })
}

spec fn Link.route(self) -> Route { @receiver.receiver.route }

spec fn is_not_of(frame: [u8], route: Route) -> Bool {
  not is_sealed_as(frame, :message, route)
    and not is_sealed_as(frame, :request, route)
    and not is_sealed_as(frame, :reply, route)
}

// The rest says why the law holds. An end's lead is how far its link count is ahead of the
// receiver's own count, at the end of the receiver's cycle.

spec fn Link.is_sound(self) -> Bool {
  route = @route()
  slack = @counts.slack()
  sender_lead = @sender.link_count(@counts.sender)
    - @counts.receiver
    + if @counts.turn is :sender_next { 1 } else { 0 }
  receiver_lead = @receiver.receiver.shift

  // Only its first reply takes the sender past the saved cycle, so it can't jump ahead later.
  waits_only_for_a_request = not @sender.is_waiting(@counts.sender)
    or (not @receiver.has_had_reply
      and every sent in @wire { not is_sealed_as(sent.frame, :reply, route) })

  // Once a reply has been accepted, only the slack can put the sender's link count ahead.
  is_caught_up = not @receiver.has_had_reply or sender_lead <= receiver_lead + slack

  @sender.sends_on(@receiver.receiver.plan, route)
    and @receiver.receiver.clock <= @counts.receiver
    and waits_only_for_a_request
    and is_caught_up
    and every sent in @wire {
      sent.is_honest(route, sender_lead, receiver_lead, slack, @counts.receiver)
    }
}

// No frame on the wire can make a message look younger by more than the slack.
spec fn Sent.is_honest(
  self,
  route: Route,
  sender_lead: Int,
  receiver_lead: Int,
  slack: Int,
  now: u32,
) -> Bool {
  if cycle_of(@frame, residue_of(route)) is some(cycle) { return cycle <= @at + sender_lead }
  if is_not_of(@frame, route) { return true }
  contents = Contents.of(@frame)
  lead = contents.link_count - contents.asked_at
  if is_sealed_as(@frame, :request, route) {
    contents.asked_at <= now and lead <= receiver_lead
  } else {
    sender_lead <= max(lead, receiver_lead) + slack
  }
}
