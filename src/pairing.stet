// Pairs each message with its transmitter's latest message of the other flag.
import ./cpr
import ./fix { Fix, are_halves, pair_window }
import ./message { Message, Parity, Time }
import ./outcome { Outcome, Reason }

data Slot { transmitter: Text, parity: Parity }

// A half stays available after it's been paired, so that every new message gives a position.
data Half { message: Message, was_paired: Bool }

pub type Pairing {
  latest: Map<Slot, Half> = Map(),
  // When each slot was filled, oldest first, so that expiry needn't visit every transmitter.
  filled: Deque<(Time, Slot)> = Deque(),
}

pub fn Pairing.new() -> Pairing { Pairing {} }

// Messages have to be added in order of receive time.
pub fn Pairing.add(edit self, newer: Message, edit outcomes: List<Outcome>) {
  @expire(newer.time, edit outcomes)

  slot = Slot { transmitter: newer.content.transmitter, parity: newer.content.parity }
  other = Slot { ..slot, parity: if slot.parity is :even { :odd } else { :even } }
  @empty(slot, :superseded, edit outcomes)

  var was_paired = false
  if edit @latest.get(other) is some(partner) and are_halves(partner.message, newer) {
    outcomes.push(decode(partner.message, newer))
    partner.was_paired = true
    was_paired = true
  }

  @latest[slot] = Half { message: newer, was_paired }
  @filled.push_back((newer.time, slot))
}

// Gives up on the messages that are still waiting for their other half.
pub fn Pairing.finish(edit self, edit outcomes: List<Outcome>) {
  while @filled.pop_front() is some((_, slot)) { @empty(slot, :no_partner, edit outcomes) }
}

fn decode(older: Message, newer: Message) -> Outcome {
  proved require are_halves(older, newer)

  :decoded(Fix.decode(older, newer) catch cpr.Refusal(why) { return :refused(older, newer, why) })
}

fn Pairing.expire(edit self, now: Time, edit outcomes: List<Outcome>) {
  while @filled.first() is some((time, slot)) and now - time > pair_window {
    // The slot may have been filled again since then.
    if @latest.get(slot) is some(half) and half.message.time == time {
      @empty(slot, :no_partner, edit outcomes)
    }

    _ = @filled.pop_front()
  }
}

fn Pairing.empty(edit self, slot: Slot, reason: Reason, edit outcomes: List<Outcome>) {
  if @latest.swap_remove(slot) is some(half) and not half.was_paired {
    outcomes.push(:unused(half.message, reason))
  }
}
