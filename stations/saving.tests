// README.md's boxes, with a store that fails.
import ../tests/fixtures { timing }
import ./rig { Kind, Rig, Setup }

fn new_rig(kind: Kind, box_ahead: u32) -> Rig {
  match kind {
    :ordinary => Rig.new(Setup { kind, box_ahead, timing: timing(2, 0, 3), cabinet_count: 0 })
    :stepped => Rig.new(Setup { kind, box_ahead })
  }
}

test "a box has fallen back for as long as it can't save" {
  var rig = new_rig(each(Kind.all), box_ahead: 0)
  rig.run_to(39)
  expect rig.signal.in_force == "go"

  rig.box_site.is_store_broken = true
  for time in 40..=99 {
    if time == 50 { rig.panel.order = "stop" }
    rig.step()
    expect rig.signal.in_force is none
  }

  rig.box_site.is_store_broken = false
  rig.step()
  expect rig.signal.in_force == "stop"
}

type Ahead = u32 where it <= 5
type Trip = Int where 1 <= it <= 3

// A trip that varies brings several deliveries in one cycle, and none in others.
data Cycle { is_store_broken: Bool, trip: Trip }

test "no command stays in force once a later delivery couldn't be saved" (
  kind: Kind,
  ahead: Ahead,
  cycles: List<Cycle>,
) {
  var rig = new_rig(kind, ahead), has_missed_a_save = false
  rig.run(10)
  for cycle in cycles {
    rig.panel.order = "command {rig.time}"
    rig.box_site.is_store_broken = cycle.is_store_broken
    rig.to_box.trip = cycle.trip
    failed_writes = copy rig.box_site.failed_writes
    rig.signal.acted_on.clear()
    rig.step()

    // Deliveries rise, so in one cycle, those that are already saved come before any that fails.
    if not rig.signal.acted_on.is_empty() { has_missed_a_save = false }
    if rig.box_site.failed_writes > failed_writes { has_missed_a_save = true }
    expect (rig.signal.in_force is not none) == (rig.is_live() and not has_missed_a_save)
  }

  // It obeys again once it can save.
  rig.box_site.is_store_broken = false
  rig.panel.order = "stop"
  rig.set_trip(1)
  rig.run(10)
  expect rig.signal.in_force == "stop"
}
