test "the far end of the widest window is remembered, wherever it falls in a block" {
  oldest = u32(each(0, 1, 2, 63, 64, 0xffff_ffff - 131_070))
  var recent = Recent.new()
  expect not recent.has(oldest)
  for cycle in oldest..=oldest + 131_070 { recent.add(cycle) }
  expect recent.has(oldest) and recent.has(oldest + 131_070)
}

test "a cycle isn't taken for the one that had its place in the ring" {
  lap = u32(slots * block_size)
  var recent = Recent.new()
  recent.add(5)
  recent.add(100)
  expect recent.has(5) and not recent.has(lap + 5)
  recent.add(lap + 6)
  recent.add(lap + 100)
  expect recent.has(lap + 6) and not recent.has(lap + 5) and not recent.has(6)
}

test "the recent cycles agree with a set of every cycle, over several laps of the ring" (
  gaps: List<u16>,
) {
  var recent = Recent.new(), added = Set<u32>(), newest = u32(0)
  for gap in gaps {
    newest += u32(gap) + 1
    recent.add(newest)
    added.add(newest)
  }

  for cycle in added {
    for near in [cycle - 1, cycle, cycle + 1, cycle + 64, cycle + u32(slots * block_size)] {
      if Int(newest) - near <= 131_070 { expect recent.has(near) == added.has(near) }
    }
  }
}
