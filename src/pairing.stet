// Pairs each message with its transmitter's latest message of the other flag.
import ./cpr
import ./fix { Fix, are_halves, pair_window }
import ./message { Message, Parity, Time }
import ./outcome { Outcome, Reason, is_settled }

data Slot { transmitter: Text, parity: Parity }

// A half stays available after it's been paired, so that every new message gives a position.
data Half { message: Message, has_outcome: Bool }

pub type Pairing {
  latest: Map<Slot, Half> = Map(),
  // When each slot was filled, oldest first, so that expiry needn't visit every transmitter.
  filled: Deque<(Time, Slot)> = Deque(),
}
  claim every slot, half in @latest { slot == slot_of(half.message) }
  claim every slot, half in @latest { @filled.has((half.message.time, slot)) }

spec fn slot_of(heard: Message) -> Slot {
  Slot { transmitter: heard.content.transmitter, parity: heard.content.parity }
}

// Whether the message is the latest with its id and flag, and is available as a partner.
pub spec fn Pairing.holds(self, heard: Message) -> Bool { is_held(heard, @latest) }

// Whether the message is still owed an outcome.
pub spec fn Pairing.owes(self, heard: Message) -> Bool { is_owed(heard, @latest) }

spec fn is_held(heard: Message, latest: Map<Slot, Half>) -> Bool {
  latest.get(slot_of(heard)) is some(half) and half.message == heard
}

spec fn is_owed(heard: Message, latest: Map<Slot, Half>) -> Bool {
  latest.get(slot_of(heard)) is some(half) and half.message == heard and not half.has_outcome
}

pub spec fn share_a_slot(a: Message, b: Message) -> Bool { slot_of(a) == slot_of(b) }

// The rule in SPEC.md, apart from the zone number.
pub spec fn can_pair(older: Message, newer: Message) -> Bool {
  older.content.transmitter == newer.content.transmitter
    and older.content.parity != newer.content.parity
    and older.time <= newer.time <= older.time + 10
}

pub fn Pairing.new() -> Pairing {
  claim every heard: Message { not result.holds(heard) }

  Pairing {}
}

// Returns the position or the refusal of the message's pair, or none if it has no partner. Reasons
// for the halves that are given up on go in `outcomes`. Messages have to be added in order of
// receive time.
pub fn Pairing.add(edit self, newer: Message, edit outcomes: List<Outcome>) -> Outcome? {
  claim only_adds_reasons(old outcomes, outcomes)

  // No message vanishes.
  claim if result is some(pair) { pair.is_pair_ending_in(newer) } else { @owes(newer) }
  claim every heard: Message {
    if (old self).owes(heard) {
      @owes(heard) or is_settled(heard, outcomes) or (result is some(pair) and pair.names(heard))
    }
  }

  // No pair is missed, and no partner is forgotten until it's replaced or too old.
  claim every older: Message {
    if (old self).holds(older) and can_pair(older, newer) {
      result is some(pair) and pair.is_pair_of(older, newer)
    }
  }

  claim @holds(newer)
  claim every heard: Message {
    if (old self).holds(heard)
        and newer.time <= heard.time + 10
        and not share_a_slot(heard, newer) {
      @holds(heard)
    }
  }

  // Nothing is made up.
  claim every heard: Message {
    if @holds(heard) { heard == newer or (old self).holds(heard) }
  }

  claim if result is some(:decoded(found)) { (old self).holds(found.older) }

  @expire(newer.time, edit outcomes)

  slot = Slot { transmitter: newer.content.transmitter, parity: newer.content.parity }
  other = Slot { ..slot, parity: if slot.parity is :even { :odd } else { :even } }
  empty(edit @latest, slot, :superseded, edit outcomes)

  var pair: Outcome? = none
  if edit @latest.get(other) is some(partner) and are_halves(partner.message, newer) {
    pair = decode(partner.message, newer)
    partner.has_outcome = true
  }

  @latest[slot] = Half { message: newer, has_outcome: pair is not none }
  @filled.push_back((newer.time, slot))
  pair
}

// Notes that a message has had its outcome without a partner. It stays available as one.
pub fn Pairing.settle(edit self, lone: Message) {
  proved require @holds(lone)
  claim not @owes(lone)
  claim every heard: Message { @holds(heard) == (old self).holds(heard) }
  claim every heard: Message { heard == lone or @owes(heard) == (old self).owes(heard) }

  slot = Slot { transmitter: lone.content.transmitter, parity: lone.content.parity }
  edit half = @latest.get(slot) else panic("the message is held")
  half.has_outcome = true
}

// Gives up on the messages that are still waiting for their other half.
pub fn Pairing.finish(edit self, edit outcomes: List<Outcome>) {
  claim only_adds_reasons(old outcomes, outcomes)
  claim every heard: Message {
    if (old self).owes(heard) { is_settled(heard, outcomes) }
  }

  claim every heard: Message { not @holds(heard) }

  while @filled.pop_front() is some((_, slot)) {
    invariant every key, half in @latest { @filled.has((half.message.time, key)) }
    invariant only_gives_up((old self).latest, @latest, old outcomes, outcomes)

    empty(edit @latest, slot, :no_partner, edit outcomes)
  }
}

fn decode(older: Message, newer: Message) -> Outcome {
  proved require are_halves(older, newer)
  claim result.is_pair_of(older, newer)

  :decoded(Fix.decode(older, newer) catch cpr.Refusal(why) { return :refused(older, newer, why) })
}

fn Pairing.expire(edit self, now: Time, edit outcomes: List<Outcome>) {
  claim only_gives_up((old self).latest, @latest, old outcomes, outcomes)
  claim every heard: Message {
    if (old self).holds(heard) and now <= heard.time + 10 { @holds(heard) }
  }

  while @filled.first() is some((time, slot)) and now - time > pair_window {
    invariant every key, half in @latest { @filled.has((half.message.time, key)) }
    invariant only_gives_up((old self).latest, @latest, old outcomes, outcomes)
    invariant every heard: Message {
      if (old self).holds(heard) and now <= heard.time + 10 { is_held(heard, @latest) }
    }

    // The slot may have been filled again since then.
    if @latest.get(slot) is some(half) and half.message.time == time {
      empty(edit @latest, slot, :no_partner, edit outcomes)
    }

    _ = @filled.pop_front()
  }
}

fn empty(edit latest: Map<Slot, Half>, slot: Slot, reason: Reason, edit outcomes: List<Outcome>) {
  claim only_gives_up(old latest, latest, old outcomes, outcomes)
  claim every key: Slot {
    latest.get(key) == if key == slot { none } else { (old latest).get(key) }
  }

  if latest.swap_remove(slot) is some(half) and not half.has_outcome {
    outcomes.push(:unused(half.message, reason))
  }
}

pub spec fn only_adds_reasons(before: [Outcome], after: [Outcome]) -> Bool {
  before.is_prefix_of(after) and every at in before.size..after.size { after[at] is :unused(_, _) }
}

// Whether the only change is that some halves have gone, each with a reason if it was owed one.
spec fn only_gives_up(
  was: Map<Slot, Half>,
  latest: Map<Slot, Half>,
  before: [Outcome],
  after: [Outcome],
) -> Bool {
  only_adds_reasons(before, after)
    and (every slot: Slot {
      if latest.get(slot) is some(half) { was.get(slot) == half }
    })
    and (every heard: Message {
      if is_owed(heard, was) { is_owed(heard, latest) or is_settled(heard, after) }
    })
}
