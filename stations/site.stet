// The calls that README.md leaves to its reader. Here they go to a port, so that a test can stand
// in for a station's line, storage and signal.
import unsent { Saved }

pub data StoreFailed {}

StoreFailed is Shown {
  fn text(self) -> Text { "the store failed" }
}

pub port Site {
  arrivals() -> List<List<u8>>
  send(frame: [u8])
  load() -> Saved
  store(saved: Saved) keeps fails StoreFailed
  next_start() keeps -> u64
  command() -> List<u8>
  act_on(command: [u8])
  fall_back()
  report(problem: Str)
}

pub fn arrivals() -> List<List<u8>> { Site.arrivals() }

pub fn send(frame: [u8]) { Site.send(frame) }

pub fn load() -> Saved { Site.load() }

pub fn store(saved: Saved) { Site.store(saved) }

pub fn next_start() -> u64 { Site.next_start() }

pub fn command() -> List<u8> { Site.command() }

pub fn act_on(payload: [u8]) { Site.act_on(payload) }

pub fn fall_back() { Site.fall_back() }

pub fn report(problem: Str) { Site.report(problem) }
