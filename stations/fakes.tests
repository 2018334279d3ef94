// Stand-ins for what's around a station. They outlast its restarts.
import unsent { Saved }
import ./site { Panel, SignalSite, Site, StoreFailed }

pub data FakeSite {
  inbox: List<List<u8>> = [],
  outbox: List<List<u8>> = [],
  stored: Saved = :nothing,
  is_store_broken: Bool = false,
  writes: Int = 0,
  failed_writes: Int = 0,
}

pub FakeSite is Site {
  fn arrivals(edit self) -> List<List<u8>> { replace(edit @inbox, []) }
  fn send(edit self, frame: [u8]) { @outbox.push(copy frame) }
  fn load(self) -> Saved { @stored }

  fn store(edit self, saved: Saved) {
    if @is_store_broken {
      @failed_writes += 1
      fail StoreFailed {}
    }

    @stored = saved
    @writes += 1
  }

  fn report(self, _problem: Str) {}
}

// `in_force` is none while the box has fallen back.
pub data FakeSignal { in_force: Text? = none, acted_on: List<Text> = [], starts: u64 = 0 }

pub FakeSignal is SignalSite {
  fn next_start(edit self) -> u64 {
    @starts += 1
    @starts
  }

  fn act_on(edit self, command: [u8]) {
    @in_force = command.utf8_lossy()
    @acted_on.push(command.utf8_lossy())
  }

  fn fall_back(edit self) { @in_force = none }
}

pub data FakePanel { order: Text = "go" }

pub FakePanel is Panel {
  fn command(self) -> List<u8> { copy @order.bytes }
}
