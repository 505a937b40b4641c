// What becomes of a message. Each one is named by at least one outcome.
import ./cpr
import ./fix { Fix }
import ./message { Message, Time }

// Why a message wasn't part of any pair.
pub type Reason =
  | future_time  // Its receive time is ahead of this machine's clock by more than the wait.
  | late         // Messages with later receive times had already been used.
  | too_many     // Its receiver had used up its allowance for that second of receive time.
  | superseded   // A newer one with the same flag came before the other half did.
  | no_partner   // The other half didn't come within ten seconds, or before the end.

pub type Outcome =
  | decoded(Fix)
  | refused(older: Message, newer: Message, cpr.Refusal)
  | duplicate(Message, earliest: Time)
  | unused(Message, Reason)

pub spec fn Outcome.names(self, heard: Message) -> Bool {
  match self {
    :decoded(found) => found.older == heard or found.newer == heard
    :refused(older, newer, _) => older == heard or newer == heard
    :duplicate(dropped, _) => dropped == heard
    :unused(lone, _) => lone == heard
  }
}

// Whether the message is half of a position, or has a reason why it isn't.
pub spec fn is_settled(heard: Message, outcomes: [Outcome]) -> Bool {
  any fate in outcomes { fate.names(heard) }
}

// Whether this is the pair's position, or its refusal if it has none.
pub spec fn Outcome.is_pair_of(self, older: Message, newer: Message) -> Bool {
  match self {
    :decoded(found) => found.older == older and found.newer == newer
    :refused(first, second, _) =>
      first == older and second == newer and not fix.has_position(older, newer)
    :duplicate(_, _) | :unused(_, _) => false
  }
}

// Whether this is the position or the refusal of some pair, whose newer half is the message.
pub spec fn Outcome.is_pair_ending_in(self, heard: Message) -> Bool {
  match self {
    :decoded(found) => found.newer == heard
    :refused(_, newer, _) => newer == heard
    else => false
  }
}
