// Turns one stream of messages into positions, and into reasons for the messages that give none.
import ./allowance { Allowance }
import ./duplicates { CopyWindow, Duplicates, Transmission, is_copy }
import ./message { Message, Time, second_of }
import ./outcome { Outcome, ends_with_pair, is_settled, last_step }
import ./pairing { Pairing, can_pair, only_adds_reasons, share_a_slot }
import ./reach { Speed }
import ./tracks { Tracks }

pub type Fuser {
  // The latest receive time so far. Time never runs backward for the stages below.
  pub readonly now: Time,
  allowance: Allowance,
  duplicates: Duplicates,
  pairing: Pairing,
  // This is none without --max-speed.
  tracks: Tracks?,
}
  claim @duplicates.now == @now and @allowance.second == second_of(@now)
  // No receiver can fill the stages below, which only keep messages that counted, and only until
  // they expire.
  claim every receiver: Size {
    every second: Int {
      count_from(receiver, second, @history())
        <= @allowance.count(receiver, second)
        <= @allowance.per_second
    }
  }
  // Only the earliest copy of a message is ever available as a partner.
  claim every heard: Message {
    if @pairing.holds(heard) { @has_counted(heard) }
  }
  // The latest with each id and flag stays available for ten seconds.
  claim every at, sent in @history() {
    if is_latest(at, @history()) and @now <= sent.counted.time + 10 { @pairing.holds(sent.counted) }
  }
  // A candidate only comes from earliest copies too.
  claim if @tracks is some(following) {
    following.now <= @now and every found in following.doubted {
      @has_counted(found.older) and @has_counted(found.newer)
    }
  }

spec fn count_from(receiver: Size, second: Int, history: [Transmission]) -> Int {
  history.count(
    sent => sent.counted.origin.receiver == receiver and second_of(sent.counted.time) == second
  )
}

spec fn is_latest(at: Int, history: [Transmission]) -> Bool {
  0 <= at < history.size and every later in at + 1..history.size {
    not share_a_slot(history[at].counted, history[later].counted)
  }
}

// Every transmission so far, oldest first.
pub spec fn Fuser.history(self) -> [Transmission] { @duplicates.history }

spec fn Fuser.copy_window(self) -> CopyWindow { @duplicates.window }

spec fn Fuser.has_counted(self, heard: Message) -> Bool {
  any sent in @history() { sent.counted == heard }
}

// Whether the message is still owed an outcome.
pub spec fn Fuser.owes(self, heard: Message) -> Bool { @pairing.owes(heard) }

// Whether a message is in time, and within its receiver's allowance.
spec fn Fuser.will_use(self, heard: Message) -> Bool {
  heard.time >= @now and @allowance.has_room_for(heard)
}

// Whether it's also no copy of an earlier one.
spec fn Fuser.will_count(self, heard: Message) -> Bool {
  @will_use(heard) and every sent in @history() { not is_copy(heard, sent, @copy_window()) }
}

// `per_second` is each receiver's allowance of messages, which only tests change.
pub fn Fuser.new(
  copy_window: CopyWindow,
  per_second: Size = 10_000,
  max_speed: Speed? = none,
) -> Fuser {
  claim result.now == 0 and result.history().size == 0
  claim result.copy_window() == copy_window
  claim result.tracks?.max_speed == max_speed
  claim if result.tracks is some(following) { following.steps.size == 0 }
  claim result.allowance.per_second == per_second and result.allowance.allowed.size == 0

  Fuser {
    now: 0,
    allowance: Allowance.new(per_second),
    duplicates: Duplicates.new(copy_window),
    pairing: Pairing.new(),
    tracks: max_speed.map(speed => Tracks.new(speed)),
  }
}

pub fn Fuser.add(edit self, heard: Message, edit outcomes: List<Outcome>) {
  claim (old outcomes).is_prefix_of(outcomes)
  claim @copy_window() == (old self).copy_window()
  claim @allowance.per_second == old @allowance.per_second

  // No message vanishes.
  claim @owes(heard) or is_settled(heard, outcomes)
  claim every other: Message {
    if (old self).owes(other) { @owes(other) or is_settled(other, outcomes) }
  }

  // A late message gets its reason, and changes nothing.
  claim if heard.time < old @now {
    outcomes == old outcomes + [:unused(heard, :late)] and identical(self, old self)
  }

  // So does one that's too many. Only the others spend the allowance, whether or not they're
  // copies.
  claim if heard.time >= old @now and not (old self).will_use(heard) {
    outcomes == old outcomes + [:unused(heard, :too_many)] and identical(self, old self)
  }

  claim if (old self).will_use(heard) {
    @now == heard.time and @allowance.allowed == old @allowance.allowed + [heard]
  }

  // A copy gets its reason, with the time of the copy that counted, and is never paired.
  claim if (old self).will_use(heard) and not (old self).will_count(heard) {
    identical(@pairing, old @pairing)
      and identical(@tracks, old @tracks)
      and @history().size == (old self).history().size
      and any sent in (old self).history() {
        is_copy(heard, sent, @copy_window())
          and sent.counted.time <= heard.time
          and outcomes == old outcomes + [:duplicate(heard, sent.counted.time)]
      }
  }

  // Any other message counts, and pairs with the latest one of the other flag, if that's in time.
  claim if (old self).will_count(heard) {
    @history() == (old self).history() + [Transmission.of(heard)] and @pairing.holds(heard)
  }

  claim every at, sent in (old self).history() {
    if (old self).will_count(heard)
        and is_latest(at, (old self).history())
        and can_pair(sent.counted, heard) {
      ends_with_pair(old outcomes, outcomes, sent.counted, heard)
    }
  }

  // Both halves of a position are earliest copies, and each is the newer half of at most one.
  claim every at in (old outcomes).size..outcomes.size {
    if outcomes[at].printed_pair() is some(found) {
      at == outcomes.size - 1
        and found.newer == heard
        and (old self).will_count(heard)
        and (old self).has_counted(found.older)
    }
  }

  // With a speed, every line is a track's, and a message gives at most one. Without one, no line
  // is.
  claim (@tracks is none) == (old @tracks is none)
  claim every at in (old outcomes).size..outcomes.size {
    match outcomes[at] {
      :decoded(_) => @tracks is none
      :tracked(step) => @tracks is not none
        and at == outcomes.size - 1
        and step.message() == heard
        and (old self).will_count(heard)
      :doubted(_, _) => @tracks is not none
      else => true
    }
  }

  // Each line keeps the rules, given all the lines before it, and a message that's within reach
  // gives one.
  claim if old @tracks is some(before) and @tracks is some(after) {
    line = last_step(old outcomes, outcomes)
    before.records(line, after)
      and if line is some(step) {
        before.allows(step)
      } else {
        not ((old self).will_count(heard) and before.can_locate(heard))
      }
  }

  if heard.time < @now {
    outcomes.push(:unused(heard, :late))
    return
  }

  if not @allowance.spend(heard) {
    outcomes.push(:unused(heard, :too_many))
    return
  }

  @now = heard.time
  if @duplicates.add(heard) is some(earliest) {
    outcomes.push(:duplicate(heard, earliest))
    return
  }

  pair = @pairing.add(heard, edit outcomes)
  if edit @tracks is some(following) {
    is_lone = pair is none
    has_outcome = following.add(heard, pair, edit outcomes)
    if is_lone and has_outcome { @pairing.settle(heard) }
  } else if take pair is some(fate) {
    outcomes.push(fate)
  }
}

// Call this when no more messages will come. It leaves the fuser as good as new.
pub fn Fuser.finish(edit self, edit outcomes: List<Outcome>) {
  claim only_adds_reasons(old outcomes, outcomes)
  claim every heard: Message {
    if (old self).owes(heard) { is_settled(heard, outcomes) }
  }

  claim every heard: Message { not @owes(heard) }

  @pairing.finish(edit outcomes)
  self = Fuser.new(@duplicates.window, @allowance.per_second, @tracks?.max_speed)
}
