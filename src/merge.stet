// Merges the receivers' streams in order of receive time, so that the earliest copy of a message
// comes out first, whichever decoder printed it first.
//
// A message is held until every receiver has printed a later one. A receiver may have heard
// nothing, so the merge stops waiting for it after a while.
import ./message { Message, Time, second_of }

type Limit = Size where it >= 1

// A run of seconds of receive time, up to `second`, in each of which a receiver sent too many.
data Flood { began: MonotonicTime, second: Int }

data Source {
  // The time of its last message, and not its highest, so that one wrong time has no lasting
  // effect.
  reached: Time = 0,
  // What `reached` was when this round of reading began.
  round_began_at: Time = 0,
  // False once a round of reading has brought it no further, or only to a time that's late, or has
  // brought more of a long flood. A decoder that's stuck in a loop, or pours out messages that
  // can't be used, always has more to read, and would otherwise be waited for forever.
  may_have_more: Bool = false,
  last_flood: Flood? = none,
  // How many of the held messages are its own.
  held: Size = 0,
}

// When to stop waiting for messages from before `time`.
data Deadline { time: Time, due: MonotonicTime }

pub type Merge {
  wait: Duration,
  // A receiver with this many messages held is neither read nor waited for, until some have gone.
  // That bounds what's held, and rejects nothing.
  max_held: Limit,
  // The receivers whose streams haven't ended.
  sources: Map<Size, Source>,
  held: Heap<Message>,
  // These rise in both fields, and the last covers every held message.
  deadlines: Deque<Deadline>,
  // The latest time that has come out. Anything earlier is late.
  released: Time = 0,
}
  claim is_heap(@held.items(), comes_before)
  claim every receiver, source in @sources { source.held == count_from(receiver, @held.items()) }
  claim every heard in @held.items() { @deadlines.last() is some(last) and heard.time <= last.time }
  // No deadline outlives the messages that it's for, or it would cut a later one's wait short.
  claim if @deadlines.first() is some(first) {
    @held.size > 0 and @held.items()[0].time <= first.time
  }

pub spec fn Merge.waiting(self) -> [Message] { @held.items() }

// The time of the receiver's last message, or none if its stream has ended.
spec fn Merge.reached(self, receiver: Size) -> Time? { @sources.get(receiver)?.reached }

pub spec fn Merge.is_open(self, receiver: Size) -> Bool { @reached(receiver) is not none }

spec fn count_from(receiver: Size, messages: [Message]) -> Int {
  messages.count(heard => heard.origin.receiver == receiver)
}

spec fn Merge.has_room_for(self, receiver: Size) -> Bool {
  count_from(receiver, @waiting()) < @max_held
}

// Whether every receiver whose stream hasn't ended last printed a later time than this, or has its
// fill of messages waiting. Either way, if it prints in order, it has nothing from before the
// earliest of those that are waiting.
spec fn Merge.are_all_past(self, time: Time) -> Bool {
  every receiver, source in @sources { source.reached > time or not @has_room_for(receiver) }
}

// Whether the wait has run out for this time, or for a later one.
spec fn Merge.is_overdue(self, time: Time, now: MonotonicTime) -> Bool {
  any deadline in @deadlines { deadline.time >= time and deadline.due <= now }
}

// Whether every receiver's stream has got as far in both.
pub spec fn Merge.has_streams_of(self, other: Merge) -> Bool {
  every receiver: Size { @reached(receiver) == other.reached(receiver) }
}

// The receivers are numbered from 1.
pub fn Merge.new(receivers: Size, wait: Duration, max_held: Limit = 50_000) -> Merge {
  claim result.waiting().size == 0
  claim every receiver: Size { result.is_open(receiver) == (1 <= receiver <= receivers) }
  claim every _, source in result.sources { source.reached == 0 }

  var sources = Map<Size, Source>()
  for receiver in 1..=receivers { sources[receiver] = Source {} }
  Merge { wait, max_held, sources, held: Heap(), deadlines: Deque() }
}

// Ties go by origin, so that the order doesn't depend on which decoder ran first.
fn comes_before(a: Message, b: Message) -> Bool {
  (a.time, a.origin.receiver, a.origin.line) < (b.time, b.origin.receiver, b.origin.line)
}

// Returns true if a receive time would still be in the future when its wait ended. Such a message
// has to be kept out, or it would make the messages that follow it late.
pub fn Merge.is_too_far_ahead(self, time: Time, wall_clock: Moment) -> Bool {
  time.units / 1000 > (wall_clock + @wait).micros()
}

// Call this for each receiver before each round of reading. It returns false if that receiver
// should be left unread in this round.
pub fn Merge.start_round(edit self, receiver: Size) -> Bool {
  claim @waiting() == (old self).waiting() and @has_streams_of(old self)

  // No receiver can fill the merge, or keep another from being read, whatever its times are.
  claim result == (@is_open(receiver) and @has_room_for(receiver))

  edit source = @sources.get(receiver) else return false
  is_full = source.held >= @max_held
  source.round_began_at = source.reached
  source.may_have_more = is_full
  not is_full
}

pub fn Merge.add(edit self, take heard: Message, now: MonotonicTime) {
  claim is_permutation(@waiting(), (old self).waiting() + [heard])
  claim (old self).is_open(heard.origin.receiver) and @reached(heard.origin.receiver) == heard.time
  claim every other: Size {
    other == heard.origin.receiver or @reached(other) == (old self).reached(other)
  }

  edit source = @sources.get(heard.origin.receiver) else panic("a stream that has ended is silent")
  source.reached = heard.time
  source.held += 1
  source.may_have_more = heard.time > source.round_began_at and heard.time >= @released

  is_covered = @deadlines.last() is some(last) and last.time >= heard.time
  if not is_covered {
    @deadlines.push_back(Deadline { time: heard.time, due: now + @wait })
  }

  @held.push(heard, comes_before)
}

// Call this when a message that has come out proves to be too many. A backlog may have a burst in
// it, so the receiver is only taken to be quiet once its flood has lasted for the wait.
pub fn Merge.note_too_many(edit self, heard: Message, now: MonotonicTime) {
  claim @waiting() == (old self).waiting() and @has_streams_of(old self)

  edit source = @sources.get(heard.origin.receiver) else return
  second = second_of(heard.time)
  began = if source.last_flood is some(flood) and second <= flood.second + 1 {
    flood.began
  } else {
    now
  }

  source.last_flood = Flood { began, second }
  if now - began >= @wait { source.may_have_more = false }
}

// Stops waiting for a receiver whose stream has ended.
pub fn Merge.close(edit self, receiver: Size) {
  claim @waiting() == (old self).waiting()
  claim every other: Size {
    @reached(other) == if other == receiver { none } else { (old self).reached(other) }
  }

  _ = @sources.swap_remove(receiver)
}

// Returns when the earliest held message will have waited long enough, or none if none is held.
pub fn Merge.due(self) -> MonotonicTime? { @deadlines.first()?.due }

// Returns the earliest held message, if it needn't wait any longer.
pub fn Merge.next(edit self, now: MonotonicTime) -> Message? {
  claim @has_streams_of(old self)

  // No message is lost or repeated, and none overtakes an earlier one.
  claim match result {
    some(heard) => is_permutation(@waiting() + [heard], (old self).waiting())
    none => @waiting() == (old self).waiting()
  }

  claim if result is some(heard) {
    every other in @waiting() { heard.time <= other.time }
  }

  // It's only let go once no receiver can have an earlier copy, or the wait has run out.
  claim if result is some(heard) {
    (old self).are_all_past(heard.time) or (old self).is_overdue(heard.time, now)
  }

  // Nothing stays behind that every receiver is past, as they all are once their streams have
  // ended.
  claim if result is none {
    every heard in @waiting() { not @are_all_past(heard.time) }
  }

  time = try @held.peek()?.time
  is_overdue = now >= (@due() else panic("every held message has a deadline"))

  // A receiver whose output is only waiting to be read isn't quiet, however long that takes.
  can_go = @sources.all((_, source) => {
    source.reached > time or source.held >= @max_held or (is_overdue and not source.may_have_more)
  })

  if not can_go { return none }

  earliest = @held.pop(comes_before) else panic("it has just been looked at")
  if edit @sources.get(earliest.origin.receiver) is some(source) { source.held -= 1 }
  @released = max(@released, time)
  drop_unneeded(edit @deadlines, @held.peek()?.time)
  earliest
}

// `first_held` is the time of the earliest message that's still held.
fn drop_unneeded(edit deadlines: Deque<Deadline>, first_held: Time?) {
  time = first_held else {
    deadlines.clear()
    return
  }

  while deadlines.first() is some(first) and first.time < time {
    invariant if (old deadlines).last() is some(last) and last.time >= time {
      deadlines.last() == last
    }

    _ = deadlines.pop_front()
  }
}
