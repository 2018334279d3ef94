// Remembers which of the latest cycles were delivered, to tell a repeat from a message that was
// overtaken. It doesn't depend on the timing, so it has the answer for any window.

// How far a cycle in the widest window can be behind the newest delivery.
pub const reach = 2 * 65_535

const block_size = 64
const slots = reach.ceil_div(block_size)

// It has a bit for each cycle from `number * block_size` on.
data Block { number: u32 = 0, bits: u64 = 0 }

// Most deliveries only touch the open block. The earlier ones are in a ring, where each says which
// it is, so skipped cycles leave nothing to clear.
pub type Recent { open: Block, earlier: List<Block> } where earlier.size == slots
  claim every block in @earlier { block.number <= @open.number }

pub fn Recent.new() -> Recent {
  claim result.lowest_open() == 0
  claim every cycle: u32 { not result.has(cycle) }

  Recent { open: Block {}, earlier: List.filled(slots, Block {}) }
}

pub fn Recent.has(self, cycle: u32) -> Bool {
  number = cycle / block_size
  block = if number == @open.number { @open } else { @earlier[number % slots] }
  block.number == number and block.bits & bit_of(cycle) != 0
}

pub fn Recent.add(edit self, cycle: u32) {
  proved require @lowest_open() <= cycle
  claim @lowest_open() <= cycle

  // It gains just this cycle, and forgets none that's within reach of it.
  claim @has(cycle)
  claim every other: u32 {
    if @has(other) { other == cycle or (old self).has(other) }
  }

  claim every other: u32 {
    if (old self).has(other) and other >= cycle - reach { @has(other) }
  }

  number = cycle / block_size
  if number != @open.number {
    @earlier[@open.number % slots] = @open
    @open = Block { number }
  }

  @open.bits |= bit_of(cycle)
}

// The lowest cycle that can still be added.
pub spec fn Recent.lowest_open(self) -> Int { @open.number * block_size }

fn bit_of(cycle: u32) -> u64 { u64(1) << (cycle % block_size) }
