// README.md's stations, through restarts of either end.
import ./rig { FakeSite, Kind, Rig, Setup }

test "the stations bring the link up within ten cycles of any reboot, and keep it up" {
  var rig = Rig.new(Setup { cabinet_site: FakeSite { now: u32(each(0, 5000)) }, is_shared: true })
  for time in 0..1204 {
    // The cabinet reboots, then the box, and then both.
    if time == 301 or time == 903 { rig.restart_cabinet(now: 0) }
    if time == 602 or time == 903 { rig.restart_box(now: 0) }
    rig.step()
    if time % 301 >= 10 { expect rig.is_live }
  }
}

test "the link is up within ten cycles of a reboot, even if the other end has only just had one" {
  var rig = Rig.new()
  _ = rig.run(each(100..125))
  is_box_first = each(true, false)
  if is_box_first { rig.restart_box(now: 0) } else { rig.restart_cabinet(now: 0) }
  _ = rig.run(each(0..12))
  if is_box_first { rig.restart_cabinet(now: 0) } else { rig.restart_box(now: 0) }
  _ = rig.run(10)
  expect rig.run(30) == []
}

// The cabinet has just restarted. The held frame arrives `wait` cycles from now, ahead of any
// other.
fn expect_stop_to_stay(edit rig: Rig, held: [u8], wait: Int) {
  rig.world.cabinet_site.order = "stop"
  rig.world.box_site.acted_on = []
  for cycle in 0..130 {
    if cycle == wait { rig.world.box_site.inbox.push(copy held) }
    rig.step()
    if cycle >= 10 { expect rig.world.box_site.signal == "stop" }
  }

  acted_on = rig.world.box_site.acted_on
  expect not acted_on[try acted_on.find("stop")..].has("go")
}

test "a held message doesn't follow a newer one after both ends restart" {
  cabinet_site = FakeSite { now: 0, ahead: u32(each(0, 1000)) }
  var rig = Rig.new(Setup { box_site: FakeSite { now: 0, ahead: 0 }, cabinet_site })
  _ = rig.run_to(41)
  while rig.time <= 90 {
    rig.world.to_box.frames = []
    rig.step()
  }

  held = rig.world.to_box.hold_up()
  rig.lose_frames()
  rig.restart_box(now: 0)
  rig.restart_cabinet(now: 0)
  expect_stop_to_stay(edit rig, held, wait: each(0..=110))
  expect not rig.world.box_site.acted_on.has("go")
}

test "a held message doesn't follow a newer one after just the cabinet restarts" {
  var rig = Rig.new(Setup { cabinet_site: FakeSite { now: 5000, ahead: u32(each(0, 1000)) } })
  for lost in 88..=89 {
    _ = rig.run_to(lost)
    _ = rig.world.to_box.hold_up()
  }

  rig.step()
  held = rig.world.to_box.hold_up()
  rig.restart_cabinet(now: 5089)
  expect_stop_to_stay(edit rig, held, wait: each(92..=200) - 91)
}

type Count = u32 where it <= 40
type Ahead = u32 where it <= 20
type Cycles = Int where 1 <= it <= 12

type Upset =
  | restart_cabinet(Count)
  | restart_box(Count)
  | restart_both(Count)
  | outage
  | cabinet_cannot_save
  | box_cannot_save
  | calm

test "the box acts on commands in the order of their sealing, through any restarts" (
  kind: Kind,
  box_ahead: Ahead,
  cabinet_ahead: Ahead,
  upsets: List<(Upset, Cycles)>,
) {
  box_site = FakeSite { now: 0, ahead: box_ahead }
  var rig =
    Rig.new(Setup { kind, box_site, cabinet_site: FakeSite { now: 0, ahead: cabinet_ahead } })
  var held = List<List<u8>>()
  for (upset, cycles) in upsets + [(:calm, 12), (:calm, 12)] {
    if upset is :restart_cabinet(now) | :restart_both(now) { rig.restart_cabinet(now) }
    if upset is :restart_box(now) | :restart_both(now) { rig.restart_box(now) }
    rig.world.cabinet_site.is_store_broken = upset is :cabinet_cannot_save
    rig.world.box_site.is_store_broken = upset is :box_cannot_save
    for _ in 0..cycles {
      // Each command says when it was sealed. The latest frames that an outage held up come again
      // in every later cycle, so none misses its chance.
      rig.world.cabinet_site.order = rig.time.zero_pad(6)
      if upset is not :outage { rig.world.box_site.inbox.extend(held.last_items(20)) }
      rig.step()
      if upset is :outage {
        for (_, frame) in replace(edit rig.world.to_box.frames, []) { held.push(frame) }
      }
    }
  }

  acted_on = rig.world.box_site.acted_on
  for i in 1..acted_on.size { expect acted_on[i - 1] < acted_on[i] }
}

test "a cabinet that saves 1,000 ahead writes as seldom as the box does" {
  var rig = Rig.new()
  _ = rig.run(3000)
  expect rig.world.cabinet_site.writes == 3 and rig.world.box_site.writes == 3
}

test "a cabinet that can't save sends nothing, so the box falls back until it can" {
  var rig = Rig.new(Setup { cabinet_site: FakeSite { now: 5000, ahead: 0 } })
  _ = rig.run_to(39)
  rig.world.cabinet_site.is_store_broken = true
  expect rig.run_to(99) == List.filled_by(56, n => 44 + n)
  rig.world.cabinet_site.is_store_broken = false
  expect rig.run_to(200) == [100]
}

test "with an ordinary box, a restarted cabinet is silent up to its saved cycle, and no longer" {
  var rig = Rig.new(Setup { kind: :ordinary, cabinet_site: FakeSite { now: 0, ahead: 100 } })
  _ = rig.run_to(49)
  rig.restart_cabinet(now: 50)
  expect rig.run_to(300) == List.filled_by(48, n => 54 + n)
}
