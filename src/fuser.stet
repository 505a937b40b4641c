// Turns one stream of messages into positions, and into reasons for the messages that give none.
import ./duplicates { Duplicates }
import ./message { Message, Time }
import ./outcome { Outcome }
import ./pairing { Pairing }

pub type Fuser {
  // The latest receive time so far. Time never runs backward for the stages below.
  now: Time,
  duplicates: Duplicates,
  pairing: Pairing,
}
  claim @duplicates.now == @now

pub fn Fuser.new() -> Fuser {
  Fuser { now: 0, duplicates: Duplicates.new(), pairing: Pairing.new() }
}

pub fn Fuser.add(edit self, heard: Message, edit outcomes: List<Outcome>) {
  if heard.time < @now {
    outcomes.push(:unused(heard, :late))
    return
  }

  @now = heard.time
  if @duplicates.add(heard) is some(earliest) {
    outcomes.push(:duplicate(heard, earliest))
  } else {
    @pairing.add(heard, edit outcomes)
  }
}

// Call this when no more messages will come.
pub fn Fuser.finish(edit self, edit outcomes: List<Outcome>) { @pairing.finish(edit outcomes) }
