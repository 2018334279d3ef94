// The sending end of a route.
import ./checks { Residue, checks_for, checks_size, cycle_of }
import ./plan { NotInPlan, Plan, Route, residue_of }

// It's unique because a copy could seal a second message in the same cycle.
pub unique type Sender { route: Residue, last_cycle: u32? }

// A receiver takes one message for each cycle, in order, so it would have dropped this one.
pub data CycleUsed { cycle: u32, last_cycle: u32 }

CycleUsed is Shown {
  fn text(self) -> Text {
    "can't seal cycle {@cycle}, since cycle {@last_cycle} has been sealed"
  }
}

pub fn Sender.new(plan: Plan, route: Route) -> Sender fails NotInPlan {
  claim succeeds == plan.has(route)
  claim if succeeds {
    result.route == residue_of(route) and result.last_cycle is none
  }

  if not plan.has(route) { fail NotInPlan { route } }
  Sender { route: residue_of(route), last_cycle: none }
}

// Returns the frame to send, which is the payload and eight more bytes. Cycles may be skipped, but
// each has to be later than the last.
pub fn Sender.seal(edit self, payload: [u8], cycle: u32) -> List<u8> fails CycleUsed {
  claim fails == (old @last_cycle is some(last) and cycle <= last)
  claim @last_cycle == if succeeds { some(cycle) } else { old @last_cycle }
  claim @route == old @route
  claim if succeeds {
    result.size == payload.size + 8 and result[..payload.size] == payload
  }

  claim if succeeds { cycle_of(result, @route) == some(cycle) }

  trailer = @trailer(payload, cycle)
  var frame = List<u8>()
  frame.reserve(payload.size + checks_size)
  frame.extend(payload)
  frame.extend(trailer)
  frame
}

// Like seal, but returns only the bytes to send after the payload, for a caller with its own
// buffer.
pub fn Sender.trailer(edit self, payload: [u8], cycle: u32) -> [u8; checks_size] fails CycleUsed {
  claim fails == (old @last_cycle is some(last) and cycle <= last)
  claim @last_cycle == if succeeds { some(cycle) } else { old @last_cycle }
  claim if succeeds {
    Residue.of_frame(payload, result.load_le64(0)).cycle_on(@route) == some(cycle)
  }

  claim @route == old @route
  claim never allocates

  if @last_cycle is some(last_cycle) and cycle <= last_cycle {
    fail CycleUsed { cycle, last_cycle }
  }

  @last_cycle = cycle
  checks_for(payload, @route, cycle).le_bytes()
}
