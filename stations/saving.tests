// README.md's boxes, with a store that fails.
import unsent { Timing }
import ./rig { FakeSite, Kind, Rig, Setup }

fn started(kind: Kind, ahead: u32) -> Rig {
  setup = Setup { kind, box_site: FakeSite { now: 0, ahead } }
  if kind is :stepped { return Rig.new(setup) }
  timing = Timing { max_age: 2, max_lead: 0, max_silence: 3 }
  Rig.new(Setup { ..setup, timing, cabinet_site: FakeSite { now: 0 } })
}

test "case 1: a box has fallen back for as long as it can't save" {
  var rig = started(each(Kind.all), ahead: 0)
  _ = rig.run_to(39)
  expect rig.world.box_site.signal == "go"

  rig.world.box_site.is_store_broken = true
  for time in 40..=99 {
    if time == 50 { rig.world.cabinet_site.order = "stop" }
    rig.step()
    expect rig.world.box_site.signal is none
  }

  rig.world.box_site.is_store_broken = false
  rig.step()
  expect rig.world.box_site.signal == "stop"
}
