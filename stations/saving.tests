// README.md's boxes, with a store that fails.
import unsent { Timing }
import ./rig { FakeSite, Kind, Rig, Setup }

fn started(kind: Kind, ahead: u32) -> Rig {
  setup = Setup { kind, box_site: FakeSite { now: 0, ahead } }
  if kind is :stepped { return Rig.new(setup) }
  timing = Timing { max_age: 2, max_lead: 0, max_silence: 3 }
  Rig.new(Setup { ..setup, timing, cabinet_site: FakeSite { now: 0 } })
}

test "a box has fallen back for as long as it can't save" {
  var rig = started(each(Kind.all), ahead: 0)
  _ = rig.run_to(39)
  expect rig.world.box_site.signal == "go"

  rig.world.box_site.is_store_broken = true
  for time in 40..=99 {
    if time == 50 { rig.world.cabinet_site.order = "stop" }
    rig.step()
    expect rig.world.box_site.signal is none
  }

  rig.world.box_site.is_store_broken = false
  rig.step()
  expect rig.world.box_site.signal == "stop"
}

type Ahead = u32 where it <= 5
type Trip = Int where 1 <= it <= 3

// A trip that varies brings several deliveries in one cycle, and none in others.
data Cycle { is_store_broken: Bool, trip: Trip }

test "no command stays in force once a later delivery couldn't be saved" (
  kind: Kind,
  ahead: Ahead,
  cycles: List<Cycle>,
) {
  var rig = started(kind, ahead)
  _ = rig.run(10)
  for cycle in cycles {
    rig.world.cabinet_site.order = "command {rig.time}"
    rig.world.box_site.is_store_broken = cycle.is_store_broken
    rig.world.to_box.trip = cycle.trip
    rig.step()
    site = rig.world.box_site
    expect (site.signal is not none) == (rig.is_live and not site.has_missed_a_save)
  }

  // It obeys again once it can save.
  rig.world.box_site.is_store_broken = false
  rig.world.cabinet_site.order = "stop"
  rig.set_trip(1)
  _ = rig.run(10)
  expect rig.world.box_site.signal == "stop"
}
