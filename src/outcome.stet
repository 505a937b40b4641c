// What becomes of a message. Each one is named by at least one outcome.
import ./cpr { Position }
import ./fix { Fix }
import ./message { Message, Time }
import ./reach { Point }

// Why a message wasn't part of any pair.
pub type Reason =
  | future_time  // Its receive time is ahead of this machine's clock by more than the wait.
  | late         // Messages with later receive times had already been used.
  | too_many     // Its receiver had used up its allowance for that second of receive time.
  | superseded   // A newer one with the same flag came before the other half did.
  | no_partner   // The other half didn't come within ten seconds, or before the end.
  | jump         // It had no partner, and was out of reach of its track.

// A line of a track, with --max-speed. With --every, thinning may then turn a `pair` into a `new`.
pub type Step =
  | pair(Fix)                  // It's within reach of the track.
  | new(Fix)                   // It's within reach of the candidate, and starts a track.
  | single(Message, Position)  // The message alone gives it, within reach of the track.

// The message that the line is printed for.
pub fn Step.message(self) -> read Message {
  match self {
    :pair(found) | :new(found) => found.newer
    :single(heard, _) => heard
  }
}

pub fn Step.point(self) -> Point {
  place = match self {
    :pair(found) | :new(found) => found.position
    :single(_, position) => position
  }

  Point { position: place, time: @message().time }
}

// Why a pair's position isn't printed, with --max-speed.
pub type Doubt =
  | jump         // It's out of reach of the track.
  | unconfirmed  // There's no track, and it doesn't start one.

// With --max-speed, a pair that has a position is `tracked` or `doubted`, in place of `decoded`.
// With --every, a position that's left out is `thinned`, in place of `decoded` or `tracked`.
pub type Outcome =
  | decoded(Fix)
  | tracked(Step)
  | thinned(Message, partner: Message?)
  | doubted(Fix, Doubt)
  | refused(older: Message, newer: Message, cpr.Refusal)
  | duplicate(Message, earliest: Time)
  | unused(Message, Reason)

pub spec fn Outcome.names(self, heard: Message) -> Bool {
  match self {
    :decoded(found) | :tracked(:pair(found) | :new(found)) | :doubted(found, _) =>
      found.older == heard or found.newer == heard
    :thinned(newer, partner) => newer == heard or partner == heard
    :refused(older, newer, _) => older == heard or newer == heard
    :duplicate(dropped, _) => dropped == heard
    :tracked(:single(lone, _)) | :unused(lone, _) => lone == heard
  }
}

// Whether the message is half of a position or a single, or has a reason why it isn't.
pub spec fn is_settled(heard: Message, outcomes: [Outcome]) -> Bool {
  any fate in outcomes { fate.names(heard) }
}

// Whether this is the pair's position, printed or not, or its refusal if it has none.
pub spec fn Outcome.is_pair_of(self, older: Message, newer: Message) -> Bool {
  match self {
    :decoded(found) | :tracked(:pair(found) | :new(found)) | :doubted(found, _) =>
      found.older == older and found.newer == newer
    :refused(first, second, _) =>
      first == older and second == newer and not fix.has_position(older, newer)
    :tracked(:single(_, _)) | :thinned(_, _) | :duplicate(_, _) | :unused(_, _) => false
  }
}

// Whether this is the position or the refusal of some pair, whose newer half is the message.
pub spec fn Outcome.is_pair_ending_in(self, heard: Message) -> Bool {
  match self {
    :decoded(found) => found.newer == heard
    :refused(_, newer, _) => newer == heard
    else => false
  }
}

// The pair whose position this prints, if it does.
pub spec fn Outcome.printed_pair(self) -> Fix? {
  match self {
    :decoded(found) | :tracked(:pair(found) | :new(found)) => found
    else => none
  }
}

// The message that this prints a line for, if it does.
pub spec fn Outcome.printed_message(self) -> Message? {
  match self {
    :decoded(found) | :tracked(:pair(found) | :new(found)) => found.newer
    :tracked(:single(heard, _)) => heard
    else => none
  }
}

// Whether the lines among these outcomes are in order of time, and none is before `start`.
pub spec fn are_in_order(outcomes: [Outcome], start: Time) -> Bool {
  every j in 0..outcomes.size {
    if outcomes[j].printed_message() is some(later) {
      start <= later.time and every i in 0..j {
        if outcomes[i].printed_message() is some(earlier) { earlier.time <= later.time }
      }
    }
  }
}

// The line of a track that the new outcomes end with, if they do.
pub spec fn last_step(before: [Outcome], after: [Outcome]) -> Step? {
  if after.size > before.size and after[after.size - 1] is :tracked(step) { step } else { none }
}

// Whether the new outcomes end with this pair's, which may have a single after it.
pub spec fn ends_with_pair(
  before: [Outcome],
  after: [Outcome],
  older: Message,
  newer: Message,
) -> Bool {
  at = after.size - if last_step(before, after) is some(:single(_, _)) { 2 } else { 1 }
  at >= before.size and after[at].is_pair_of(older, newer)
}
