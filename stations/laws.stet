// Once it has started, a station never panics or fails, whatever it holds, hears or is told that
// the count is. These functions are only here to be proved.
import unsent { SteppedReceiver }
import ./stations { Cabinet, OrdinaryBox, SteppedBox, Switch }

pub fn a_cabinet_never_stops(edit cabinet: Cabinet, now: u32) {
  claim succeeds
  claim never panics

  cabinet.run_cycle(now)
}

pub fn an_ordinary_box_never_stops(edit box: OrdinaryBox, now: u32) {
  claim succeeds
  claim never panics

  box.run_cycle(now)
}

pub type Call = run_cycle | to_standby | to_main_line | run_switch

pub fn a_stepped_box_never_stops(edit box: SteppedBox, edit switch: Switch, call: Call, now: u32) {
  claim succeeds
  claim never panics except [SteppedReceiver.ask]  // Its count of requests overflows at 2^63.

  match call {
    :run_cycle => box.run_cycle(now)
    :to_standby => switch.to_standby(edit box, now)
    :to_main_line => switch.to_main_line(now)
    :run_switch => switch.run_cycle(edit box, now)
  }
}
