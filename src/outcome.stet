// What becomes of a message. Each one is named by at least one outcome.
import ./cpr
import ./fix { Fix }
import ./message { Message, Time }

// Why a message wasn't part of any pair.
pub type Reason =
  | future_time  // Its receive time is ahead of this machine's clock by more than the wait.
  | late         // Messages with later receive times had already been used.
  | superseded   // A newer one with the same flag came before the other half did.
  | no_partner   // The other half didn't come within ten seconds, or before the end.

pub type Outcome =
  | decoded(Fix)
  | refused(older: Message, newer: Message, cpr.Refusal)
  | duplicate(Message, earliest: Time)
  | unused(Message, Reason)
