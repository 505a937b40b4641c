// Turns one stream of messages into positions, and into reasons for the messages that give none.
import ./message { Message, Time }
import ./outcome { Outcome }
import ./pairing { Pairing }

pub type Fuser {
  // The latest receive time so far. Time never runs backward for the stages below.
  now: Time,
  pairing: Pairing,
}

pub fn Fuser.new() -> Fuser { Fuser { now: 0, pairing: Pairing.new() } }

pub fn Fuser.add(edit self, heard: Message, edit outcomes: List<Outcome>) {
  if heard.time < @now {
    outcomes.push(:unused(heard, :late))
    return
  }

  @now = heard.time
  @pairing.add(heard, edit outcomes)
}

// Call this when no more messages will come.
pub fn Fuser.finish(edit self, edit outcomes: List<Outcome>) { @pairing.finish(edit outcomes) }
