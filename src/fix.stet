// A decoded position, with the pair that it came from. Only this module can make one, and nothing
// else is printed as a track, so the rules for a pair are stated here.
must not panic

import ./cpr { Fields, Position }
import ./message { Message, Seconds }

// How long after one half of a pair the other may be received.
pub const pair_window: Seconds = 10

pub type Fix {
  pub readonly older: Message,
  pub readonly newer: Message,
  pub readonly position: Position,
}
  claim @older.content.transmitter == @newer.content.transmitter
  claim @older.content.parity != @newer.content.parity
  claim @older.time <= @newer.time <= @older.time + 10
  claim match @newer.content.parity {
    :even => cpr.share_a_zone(fields(@newer), fields(@older))
    :odd => cpr.share_a_zone(fields(@older), fields(@newer))
  }

pub fn are_halves(older: Message, newer: Message) -> Bool {
  older.content.transmitter == newer.content.transmitter
    and older.content.parity != newer.content.parity
    and 0 <= newer.time - older.time <= pair_window
}

fn fields(half: Message) -> Fields {
  Fields { latitude: half.content.latitude, longitude: half.content.longitude }
}

// Fails with a `cpr.Refusal` if the pair has no position.
pub fn Fix.decode(older: Message, newer: Message) -> Fix {
  proved require are_halves(older, newer)
  claim never panics

  position = match newer.content.parity {
    :even => cpr.decode(fields(newer), fields(older), :even)
    :odd => cpr.decode(fields(older), fields(newer), :odd)
  }

  Fix { older, newer, position }
}
