// The cycle that a station keeps through a restart. Both ends use it in the same way: each has a
// `last_barred` in its link count, and only seals or delivers the cycles after that.

// What a station has stored for its end of a route. The cycle is any that's at or above every
// delivery that it has acted on, or every message that it has sent. This isn't an optional, so that
// a read that failed can't pass for `:nothing`.
pub type Saved = nothing | cycle(u32)

// A cycle, or -1 to bar none.
pub type LastBarred = Int where -1 <= it <= 0xffff_ffff

// Returns the last cycle that an earlier end may have used, as far as the storage tells.
pub fn last_barred_by(saved: Saved) -> LastBarred {
  match saved {
    :nothing => -1
    :cycle(cycle) => Int(cycle)
  }
}
