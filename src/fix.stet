// A decoded position, with the pair that it came from. Only this module can make one, and nothing
// else is printed as a track but a `single`, so the rules for a pair are stated here.
must not panic

import ./cpr { Fields, Place, Position }
import ./message { Message, Seconds }

// How long after one half of a pair the other may be received.
pub const pair_window: Seconds = 10

pub type Fix {
  pub readonly older: Message,
  pub readonly newer: Message,
  pub readonly position: Position,
}
  claim @older.content.transmitter == @newer.content.transmitter
  claim @older.content.parity != @newer.content.parity
  claim @older.time <= @newer.time <= @older.time + 10
  claim match @newer.content.parity {
    :even => cpr.share_a_zone(fields(@newer), fields(@older))
    :odd => cpr.share_a_zone(fields(@older), fields(@newer))
  }
  claim match @newer.content.parity {
    :even => cpr.is_position_of(@position, fields(@newer), fields(@older), :even)
    :odd => cpr.is_position_of(@position, fields(@older), fields(@newer), :odd)
  }

spec fn was_sent_from(half: Message, place: Place) -> Bool {
  cpr.sends(place, half.content.parity, half.content.latitude, half.content.longitude)
}

// Every position is where the transmitter really was when it sent the newer half. This is stated
// from the transmitter's side, and uses none of the decoder's arithmetic but the zone table.
pub proof fn position_is_true(found: Fix, start: Place, end: Place) {
  require was_sent_from(found.older, start) and was_sent_from(found.newer, end)
  require cpr.is_short_move(start, end)

  claim cpr.is_at(found.position, end)

  older = fields(found.older)
  newer = fields(found.newer)
  match found.newer.content.parity {
    :even => cpr.pair_gives_true_place(found.position, newer, older, :even, end, start)
    :odd => cpr.pair_gives_true_place(found.position, older, newer, :odd, start, end)
  }
}

pub spec fn has_position(older: Message, newer: Message) -> Bool {
  match newer.content.parity {
    :even => cpr.has_position(fields(newer), fields(older))
    :odd => cpr.has_position(fields(older), fields(newer))
  }
}

pub fn are_halves(older: Message, newer: Message) -> Bool {
  older.content.transmitter == newer.content.transmitter
    and older.content.parity != newer.content.parity
    and 0 <= newer.time - older.time <= pair_window
}

fn fields(half: Message) -> Fields {
  Fields { latitude: half.content.latitude, longitude: half.content.longitude }
}

// Fails with a `cpr.Refusal` if the pair has no position.
pub fn Fix.decode(older: Message, newer: Message) -> Fix {
  proved require are_halves(older, newer)
  claim never panics
  claim succeeds == has_position(older, newer)
  claim if succeeds { result.older == older and result.newer == newer }

  position = match newer.content.parity {
    :even => cpr.decode(fields(newer), fields(older), :even)
    :odd => cpr.decode(fields(older), fields(newer), :odd)
  }

  Fix { older, newer, position }
}

// Returns the position nearest to `track` that the message gives by itself, unless that's beyond a
// pole.
pub fn locate_single(heard: Message, track: Position) -> Position? {
  cpr.decode_near(fields(heard), heard.content.parity, track)
}

// A single is where the transmitter really was, if that's within half a zone of its track.
pub proof fn single_is_true(heard: Message, track: Position, place: Place) {
  require was_sent_from(heard, place) and cpr.is_near(place, track)

  claim locate_single(heard, track) is some(position) and cpr.is_at(position, place)

  cpr.single_gives_true_place(fields(heard), heard.content.parity, track, place)
}
