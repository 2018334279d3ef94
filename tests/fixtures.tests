// The routes, ends and messages that most tests start from.
import unsent { Plan, Receiver, Route, Saved, Sender, SteppedReceiver, Timing }
import ./plain { plain_frame }

// Two cabinets send to the signal box, which is station 1. A test is about `west` unless it says
// otherwise.
pub const west = Route { sender: 11, receiver: 1 }
pub const east = Route { sender: 12, receiver: 1 }
pub const west_to_yard = Route { sender: 11, receiver: 2 }
pub const back_to_west = Route { sender: 1, receiver: 11 }
pub const routes = [west, east, west_to_yard, back_to_west]

pub const last_cycle: u32 = 0xffff_ffff

// What README.md gives a stepped receiver on a line of one cycle each way.
pub const main_line = timing(4, 1, 3)

pub fn timing(max_age: u16, max_lead: u16, max_silence: u32) -> Timing {
  Timing { max_age, max_lead, max_silence }
}

pub fn network() -> Plan { Plan.new(routes) }

pub fn new_sender(saved: Saved = :nothing, route: Route = west) -> Sender {
  Sender.new(network(), route, saved)
}

pub fn new_receiver(first_timing: Timing, now: u32 = 0, saved: Saved = :nothing) -> Receiver {
  Receiver.new(network(), west, first_timing, now, saved)
}

pub fn new_stepped(
  now: u32 = 0,
  saved: Saved = :nothing,
  start_number: u64 = 7,
  step_life: u32 = 100,
) -> SteppedReceiver {
  SteppedReceiver.new(network(), west, main_line, now, saved, step_life, start_number)
}

// The frame for "go" in that cycle. The package has no part in making it.
pub fn message(cycle: u32, route: Route = west) -> List<u8> {
  plain_frame("go", cycle, route.sender, route.receiver)
}

// A rejection's or a refusal's text without its numbers, which stands for any of its kind.
pub fn kind_of(text: Str) -> Text { text.bytes.filter(byte => not byte.is_digit()).utf8_lossy() }
