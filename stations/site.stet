// The calls that README.md leaves to its reader. Here they go to ports, so that a test can stand in
// for what's around a station.
import unsent { Saved }

pub data StoreFailed {}

StoreFailed is Shown {
  fn text(self) -> Text { "the store failed" }
}

// Every station has a line, storage and a log.
pub port Site {
  arrivals() -> List<List<u8>>
  send(frame: [u8])
  load() -> Saved
  store(saved: Saved) keeps fails StoreFailed
  report(problem: Str)
}

// A box also sets a signal, and counts its starts.
pub port SignalSite {
  next_start() keeps -> u64
  act_on(command: [u8])
  fall_back()
}

// A cabinet also has a panel, which gives it the command to send.
pub port Panel {
  command() -> List<u8>
}

pub fn arrivals() -> List<List<u8>> { Site.arrivals() }

pub fn send(frame: [u8]) { Site.send(frame) }

pub fn load() -> Saved { Site.load() }

pub fn store(saved: Saved) { Site.store(saved) }

pub fn next_start() -> u64 { SignalSite.next_start() }

pub fn command() -> List<u8> { Panel.command() }

pub fn act_on(payload: [u8]) { SignalSite.act_on(payload) }

pub fn fall_back() { SignalSite.fall_back() }

pub fn report(problem: Str) { Site.report(problem) }
