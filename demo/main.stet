// A signal box listens to the west cabinet over a bad cable, and sets a signal from what it hears.
import codec
import unsent { Plan, Receiver, Route, Sender, Timing }

const west_to_box = Route { sender: 11, receiver: 1 }
const east_to_box = Route { sender: 12, receiver: 1 }
const west_to_yard = Route { sender: 11, receiver: 2 }

// What the cable does in one cycle.
table Cable    | story: Str {
  clean        | "clean"
  flipped      | "flips a bit"
  echoed       | "echoes the last frame"
  held         | "holds the frame up"
  overtaken    | "lets the held frame go"
  from_east    | "is patched to the east"
  for_the_yard | "picks up the yard's line"
  replayed     | "replays an old frame"
}

const script: List<Cable> = [
  :clean,
  :echoed,
  :flipped,
  :held,
  :clean,
  :overtaken,
  :from_east,
  :for_the_yard,
  :replayed,
  :from_east,
  :clean,
]

fn main() {
  plan = Plan.new([west_to_box, east_to_box, west_to_yard])
  var west = Sender.new(plan, west_to_box)
  var east = Sender.new(plan, east_to_box)
  var yard_line = Sender.new(plan, west_to_yard)

  timing = Timing { max_age: 2, max_lead: 0, max_silence: 3 }
  var box = Receiver.new(plan, west_to_box, timing, now: 0, saved: :nothing)
  var signal: Text = "stop"

  Console.print(row("cycle", "the cable", "on the wire", "signal", "verdict"))
  var sent = List<List<u8>>()
  for step, cable in script {
    now = u32(step + 1)
    sent.push(west.seal("go", now))
    arrival: List<u8>? = match cable {
      :clean => sent[step]
      :flipped => with_a_bit_flipped(sent[step])
      :echoed => sent[step - 1]
      :held => none
      :overtaken => sent[step - 2]
      :from_east => east.seal("go", now)
      :for_the_yard => yard_line.seal("go", now)
      :replayed => sent[0]
    }

    var wire: Text = "", verdict: Text = "nothing arrived"
    if arrival is some(frame) {
      wire = codec.hex(frame)
      {
        signal = box.receive(frame, now).payload.utf8_lossy()
        verdict = "delivered"
      } catch rejection {
        verdict = "{rejection}"
      }
    }

    // This has to be asked in every cycle, whether or not anything arrived.
    if box.state(now) is :restrictive { signal = "stop" }
    Console.print(row("{now}", cable.story, wire, signal, verdict))
  }
}

fn with_a_bit_flipped(frame: [u8]) -> List<u8> {
  var damaged = copy frame
  damaged[1] ^= 0x10
  damaged
}

fn row(cycle: Str, cable: Str, wire: Str, signal: Str, verdict: Str) -> Text {
  "{cycle.pad_start(5)}  {cable.pad_end(24)}  {wire.pad_end(20)}  {signal.pad_end(6)}  {verdict}"
}
