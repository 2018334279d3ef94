// One direction of a simulated line. Frames go in order, from a buffer that drops any that doesn't
// fit. A test may change its public fields between cycles.
pub type Wire {
  // In bytes a cycle, and in bytes.
  pub speed: Int = 1_000_000,
  pub buffer_size: Int = 1_000_000,
  // How many cycles after its last byte has gone a frame arrives.
  pub trip: Int = 1,
  // While it's down, what would arrive is lost.
  pub is_down: Bool = false,
  // Whether frames that arrive in one cycle are read with the last one sent first.
  pub reverses: Bool = false,
  buffer: List<List<u8>> = [],
  // How much of the buffer's first frame has gone.
  bytes_gone: Int = 0,
  // These are on their way, and are listed with the time at which they arrive.
  frames: List<(Int, List<u8>)> = [],
}

pub fn Wire.new() -> Wire { Wire {} }

pub fn Wire.carry(edit self, take sent: List<List<u8>>, time: Int) {
  for frame in take sent {
    if @buffer.sum(waiting => waiting.size) + frame.size <= @buffer_size { @buffer.push(frame) }
  }

  @bytes_gone += @speed
  while not @buffer.is_empty() and @buffer[0].size <= @bytes_gone {
    @bytes_gone -= @buffer[0].size
    @frames.push((time + @trip, @buffer.remove(0)))
  }

  if @buffer.is_empty() { @bytes_gone = 0 }
}

pub fn Wire.arrivals(edit self, time: Int) -> List<List<u8>> {
  arrived = @frames.filter(((at, _)) => at == time).map(((_, frame)) => frame)
  @frames.retain(((at, _)) => at > time)
  if @is_down { [] } else if @reverses { arrived.reversed() } else { arrived }
}

// Takes off the line the frame that was sent last.
pub fn Wire.hold_up(edit self) -> List<u8> { (@frames.pop() else panic("nothing was sent")).1 }

// Takes off the line every frame that's on its way.
pub fn Wire.hold_up_all(edit self) -> List<List<u8>> {
  replace(edit @frames, []).map(((_, frame)) => frame)
}

pub fn Wire.lose_frames(edit self) { @frames = [] }
