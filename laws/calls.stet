// What the receiver's laws share. A law is a function that makes a whole history of real calls, and
// claims something of the outcome. Nothing in this folder is run: it's only here to be proved.
part of receiver

// An ordinary receiver can't ask, so it's polled instead.
pub type Event = arrival(List<u8>, u32) | poll(u32) | ask(u32) | change(Timing, u32)

fn Event.now(self) -> u32 {
  match self {
    :arrival(_, now) | :poll(now) | :ask(now) | :change(_, now) => now
  }
}

// Makes one call, and returns the cycle of the message that it delivered, if any.
fn handle(edit receiver: Receiver, event: Event) -> u32? {
  match event {
    :arrival(frame, now) => {
      delivery = receiver.receive(frame, now) catch _ { return none }
      delivery.cycle
    }
    :poll(now) | :ask(now) => {
      _ = receiver.state(now)
      none
    }
    :change(timing, now) => {
      receiver.change_timing(timing, now) catch _ {}
      none
    }
  }
}

// Does the same for a stepped receiver.
fn handle_stepped(edit receiver: SteppedReceiver, event: Event) -> u32? {
  match event {
    :arrival(frame, now) => (receiver.receive(frame, now) catch _ { return none })?.cycle
    :poll(now) => {
      _ = receiver.state(now)
      none
    }
    :ask(now) => {
      _ = receiver.ask(now) catch _ {}
      none
    }
    :change(timing, now) => {
      receiver.change_timing(timing, now) catch _ {}
      none
    }
  }
}

// The timing in use and the highest count, as a caller can tell them from its own calls.
data Caller { timing: Timing, highest: u32 }

fn Caller.of(receiver: Receiver) -> Caller {
  Caller { timing: receiver.timing, highest: receiver.clock }
}

fn Caller.note(edit self, event: Event) {
  if event is :change(timing, now) and now >= @highest { @timing = timing }
  @highest = max(@highest, event.now())
}

fn covers(saved: Saved, cycle: u32) -> Bool { saved is :cycle(stored) and cycle <= stored }

// What a stepped receiver needs to start, besides what an ordinary one does.
pub data Stepping { life: u32, start_number: u64 }
