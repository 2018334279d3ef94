// README.md's stations, through restarts of either end.
import ../tests/fixtures { last_cycle, timing }
import ./rig { Kind, Rig, Setup }

test "the stations bring the link up within ten cycles of any reboot, and keep it up" {
  var rig = Rig.new(Setup { cabinet_count: u32(each(0, 5000)), is_shared: true })
  for time in 0..1204 {
    // The cabinet reboots, then the box, and then both.
    if time == 301 or time == 903 { rig.restart_cabinet(now: 0) }
    if time == 602 or time == 903 { rig.restart_box(now: 0) }
    rig.step()
    if time % 301 >= 10 { expect rig.is_live() }
  }
}

test "the link is up within ten cycles of a reboot, even if the other end has only just had one" {
  var rig = Rig.new()
  rig.run(each(100..125))
  is_box_first = each(true, false)
  if is_box_first { rig.restart_box(now: 0) } else { rig.restart_cabinet(now: 0) }
  rig.run(each(0..12))
  if is_box_first { rig.restart_cabinet(now: 0) } else { rig.restart_box(now: 0) }
  rig.run(10)
  rig.expect_live_for(30)
}

// The cabinet has just restarted. The held frame arrives `wait` cycles from now, ahead of any
// other.
fn expect_stop_to_stay(edit rig: Rig, held: [u8], wait: Int) {
  rig.panel.order = "stop"
  rig.signal.acted_on.clear()
  for cycle in 0..130 {
    if cycle == wait { rig.hand_to_box([copy held]) }
    rig.step()
    if cycle >= 10 { expect rig.signal.in_force == "stop" }
  }

  acted_on = rig.signal.acted_on
  expect not acted_on[try acted_on.find("stop")..].has("go")
}

test "a held message doesn't follow a newer one after both ends restart" {
  var rig = Rig.new(Setup { cabinet_count: 0, box_ahead: 0, cabinet_ahead: u32(each(0, 1000)) })
  rig.run_to(41)
  while rig.time <= 90 {
    rig.to_box.lose_frames()
    rig.step()
  }

  held = rig.to_box.hold_up()
  rig.lose_frames()
  rig.restart_box(now: 0)
  rig.restart_cabinet(now: 0)
  expect_stop_to_stay(edit rig, held, wait: each(0..=110))
  expect not rig.signal.acted_on.has("go")
}

test "a held message doesn't follow a newer one after just the cabinet restarts" {
  var rig = Rig.new(Setup { cabinet_ahead: u32(each(0, 1000)) })
  for lost in 88..=89 {
    rig.run_to(lost)
    _ = rig.to_box.hold_up()
  }

  rig.step()
  held = rig.to_box.hold_up()
  rig.restart_cabinet(now: 5089)
  expect_stop_to_stay(edit rig, held, wait: each(92..=200) - 91)
}

type Count = u32 where it <= 40
type Ahead = u32 where it <= 20
type Cycles = Int where 1 <= it <= 12

type Upset =
  | restart_cabinet(Count)
  | restart_box(Count)
  | restart_both(Count)
  | outage
  | cabinet_cannot_save
  | box_cannot_save
  | calm

test "the box acts on commands in the order of their sealing, through any restarts" (
  kind: Kind,
  box_ahead: Ahead,
  cabinet_ahead: Ahead,
  upsets: List<(Upset, Cycles)>,
) {
  var rig = Rig.new(Setup { kind, cabinet_count: 0, box_ahead, cabinet_ahead })
  var held = List<List<u8>>()
  for (upset, cycles) in upsets + [(:calm, 12), (:calm, 12)] {
    if upset is :restart_cabinet(now) | :restart_both(now) { rig.restart_cabinet(now) }
    if upset is :restart_box(now) | :restart_both(now) { rig.restart_box(now) }
    rig.cabinet_site.is_store_broken = upset is :cabinet_cannot_save
    rig.box_site.is_store_broken = upset is :box_cannot_save
    for _ in 0..cycles {
      // Each command says when it was sealed. The latest frames that an outage held up come again
      // in every later cycle, so none misses its chance.
      rig.panel.order = rig.time.zero_pad(6)
      if upset is not :outage { rig.hand_to_box(held.last_items(20)) }
      rig.step()
      if upset is :outage { held.append(rig.to_box.hold_up_all()) }
    }
  }

  acted_on = rig.signal.acted_on
  for i in 1..acted_on.size { expect acted_on[i - 1] < acted_on[i] }
}

test "a cabinet that saves 1,000 ahead writes as seldom as the box does" {
  var rig = Rig.new()
  rig.run(3000)
  expect rig.cabinet_site.writes == 3 and rig.box_site.writes == 3
}

test "a cabinet that can't save sends nothing, so the box falls back until it can" {
  var rig = Rig.new(Setup { cabinet_ahead: 0 })
  rig.run_to(39)
  rig.cabinet_site.is_store_broken = true
  rig.run_to(99)
  expect rig.restrictive_cycles(since: 40) == List.filled_by(56, n => 44 + n)
  rig.cabinet_site.is_store_broken = false
  rig.run_to(200)
  expect rig.restrictive_cycles(since: 100) == [100]
}

test "with an ordinary box, a restarted cabinet is silent up to its saved cycle, and no longer" {
  var rig = Rig.new(Setup { kind: :ordinary, cabinet_count: 0, cabinet_ahead: 100 })
  rig.run_to(49)
  rig.restart_cabinet(now: 50)
  rig.run_to(300)
  expect rig.restrictive_cycles(since: 50) == List.filled_by(48, n => 54 + n)
}

test "stations that save ahead near the last cycle store just that, and a restart bars the rest" {
  start = last_cycle - 10
  var rig = Rig.new(Setup {
    kind: :ordinary,
    timing: timing(2, 0, 3),
    box_count: start,
    cabinet_count: start,
  })

  rig.run(2)
  expect rig.signal.acted_on == []
  rig.step()
  expect rig.signal.acted_on == ["go"]

  rig.run(3)
  for site in [rig.box_site, rig.cabinet_site] {
    expect site.writes == 1 and site.stored == :cycle(last_cycle)
  }

  rig.signal.acted_on.clear()
  rig.restart_box(now: start + 6)
  rig.run(4)
  expect rig.signal.acted_on == [] and rig.signal.in_force is none
}
