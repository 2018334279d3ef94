// README.md's stations, through restarts of either end.
import ./rig { FakeSite, Rig, Setup }

test "the loops bring the link up within ten cycles of any reboot, and keep it up" {
  var rig = Rig.new(Setup { cabinet_site: FakeSite { now: u32(each(0, 5000)) }, is_shared: true })
  for time in 0..1204 {
    // The cabinet reboots, then the box, and then both.
    if time == 301 or time == 903 { rig.restart_cabinet(now: 0) }
    if time == 602 or time == 903 { rig.restart_box(now: 0) }
    rig.step()
    if time % 301 >= 10 { expect rig.is_live }
  }
}
