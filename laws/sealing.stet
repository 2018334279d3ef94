// The law about the order in which a route's senders seal, through any restarts.
part of sender

// A message that's withheld is sealed but never sent, as when the cabinet couldn't save its cycle.
pub type SenderCall = send(List<u8>, u32) | withhold(List<u8>, u32) | reply(List<u8>, u32)

// One sender, from its start until it's replaced.
pub data SenderRun { plan: Plan, saved: Saved, calls: List<SenderCall> }

pub data Sealed { frame: List<u8>, cycle: Int }

// If each start's saved cycle covers all that the cabinet has sent, a message that's sealed later
// has a later cycle, whatever the counts, the requests and the plans are. `saving_keeps_the_order`
// says that the box acts in the order of those cycles.
pub fn cycles_follow_the_sealing(route: Route, runs: [SenderRun]) -> List<Sealed> {
  claim every sealed in result { sealed.is_true_on(route) }
  claim every i in 0..result.size {
    every j in 0..i { result[j].cycle < result[i].cycle }
  }

  var sent = List<Sealed>()
  for run in runs {
    if not sent.all(sealed => run.saved is :cycle(saved) and sealed.cycle <= saved) { break }
    var sender = Sender.new(run.plan, route, run.saved) catch _ { continue }
    for call in run.calls {
      invariant every sealed in sent { sealed.cycle < sender.lowest_unused() }

      match call {
        :send(payload, now) => {
          frame = sender.seal(payload, now) catch _ { continue }
          sent.push(Sealed { frame, cycle: sender.link_count(now) })
        }
        :withhold(payload, now) => _ = sender.trailer(payload, now) catch _ { continue }
        :reply(frame, now) => _ = sender.reply(frame, now) catch _ { continue }
      }
    }
  }

  sent
}

spec fn Sealed.is_true_on(self, route: Route) -> Bool {
  cycle_of(@frame, residue_of(route)) is some(cycle) and cycle == @cycle
}

spec fn Sender.lowest_unused(self) -> Int {
  max(@last_barred + 1, if @sealed_at is some(last) { last + @shift + 1 } else { 0 })
}
