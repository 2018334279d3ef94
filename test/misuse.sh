#!/bin/sh
# The proofs are about one sender and one receiver, changed only by their own methods. This checks
# that the compiler stops an importer from copying either, or from reaching inside, and from
# starting a receiver without saying what was saved.
set -eu

mkdir -p tmp
folder=$(mktemp -d tmp/misuse_XXXXXX)
trap 'rm -r "$folder"' EXIT

# Checks a program that has the given line in it.
check_with() {
  cat > "$folder/main.stet" <<END
import unsent { Plan, Receiver, Route, Sender, SteppedReceiver, Timing }

fn main() {
  route = Route { sender: 11, receiver: 1 }
  var plan = Plan.new([route])
  var sender = Sender.new(plan, route)
  timing = Timing { max_age: 2, max_lead: 0, max_silence: 3 }
  var receiver = Receiver.new(plan, route, timing, 0, :nothing)
  var stepped = SteppedReceiver.new(plan, route, timing, 0, :nothing, 100, 7)
  $1
  _ = stepped.ask(1)
  _ = receiver.receive(sender.seal("go", 1), 1)
}
END
  stet check "$folder/main.stet" > "$folder/report" 2>&1
}

fail() {
  echo "$1"
  cat "$folder/report"
  exit 1
}

# Expects the line, which is the program's tenth, to be refused with the given error code.
refused() {
  if check_with "$2"; then fail "this was allowed: $2"; fi
  grep -q "main.stet:10:[0-9]*: error: $1:" "$folder/report" || fail "this didn't give $1: $2"
}

check_with 'Console.print("{receiver.deadline} {receiver.timing}")' || fail "a correct program was refused"

# A copy would accept a message again, or seal a cycle again.
refused unmet-trait 'var twin = copy receiver; _ = twin.state(1)'
refused unmet-trait 'var twin = copy stepped; _ = twin.state(1)'
refused unmet-trait 'var twin = copy sender; _ = twin.seal("stop", 1)'

# These would postpone the deadline, let old messages in or skip the plan's check.
refused private-field 'receiver.deadline += 1'
refused private-field 'receiver.timing.max_silence = 99'
refused private-field 'receiver.timing = timing'
refused private-field 'receiver.clock = 0'
refused private-field 'receiver.newest_cycle = 0'
refused private-field 'sender.sealed_at = none'
refused private-field 'sender.shift = 1'
refused private-field 'stepped.last_in_step = 99'
refused private-field '_ = stepped.receiver.receive("", 1)'
refused private-field '_ = Plan { ..plan }'

# A caller has to say what was saved, and an optional from a read that failed doesn't say it.
refused arg-count '_ = Receiver.new(plan, route, timing, 0)'
refused type-mismatch '_ = Receiver.new(plan, route, timing, 0, [u8(0)].le32(0))'
