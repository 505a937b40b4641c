// Recognizes the copies of a message that other receivers heard.
//
// A transmitter that stands still sends the same content again and again, but a receiver hears each
// transmission at most once. So a report is a copy of the oldest recent transmission with that
// content that its receiver hasn't yet reported. If there's none, it's a new transmission.
import ./message { Content, Message, Seconds, Time }

// How much later than the earliest copy another may be received.
pub type CopyWindow = Seconds where it >= 0

// The copy of a message that counted, and every receiver that has reported it.
pub spec data Transmission { counted: Message, receivers: List<Size> }

pub spec fn Transmission.of(heard: Message) -> Transmission {
  Transmission { counted: heard, receivers: [heard.origin.receiver] }
}

spec fn Transmission.with_copy(self, heard: Message) -> Transmission {
  Transmission { ..self, receivers: @receivers + [heard.origin.receiver] }
}

// A place in the history, which has no limit on its size.
spec data Index { at: Int }

// The recent transmissions that have one content.
data Repeats {
  // Their earliest receive times, oldest first.
  times: Deque<Time> = Deque(),
  // How many of them each receiver has reported, which are always the oldest.
  reported: Map<Size, Size> = Map(),
  // Where each of them is in the history.
  indexes: ProofOnly<List<Index>> = proof_only([]),
}

pub type Duplicates {
  pub readonly window: CopyWindow,
  repeats: Map<Content, Repeats> = Map(),
  // Every recent transmission, oldest first.
  recent: Deque<(Time, Content)> = Deque(),
  // Every transmission that there has ever been, so that the claims cover what's forgotten too.
  pub readonly history: ProofOnly<List<Transmission>> = proof_only([]),
  pub readonly now: ProofOnly<Time> = proof_only(0),
}
  // Nothing counts twice: the same content only counts again within the window if it comes from a
  // receiver that has reported the earlier one too, and so heard two transmissions.
  claim every j in 0..@history.size {
    every i in 0..j {
      again = @history[j].counted
      if again.content == @history[i].counted.content
          and again.time <= @history[i].counted.time + @window {
        @history[i].receivers.has(again.origin.receiver)
      }
    }
  }
  // No receiver's own repeat is dropped as a copy.
  claim every sent in @history {
    sent.receivers.has(sent.counted.origin.receiver)
      and every receiver: Size { sent.receivers.count_of(receiver) <= 1 }
  }
  claim is_in_order(@history, @now)
  claim ends_history(@recent.items(), @history, @now, @window)
  claim are_indexed(@repeats, @history, @history.size - @recent.size)
  // Nothing is kept once it has expired.
  claim every i in 0..@recent.size { @now <= @recent[i].0 + @window }
  claim every _, same in @repeats { same.times.size > 0 }

// The rule in NOTES.md, for one report and one earlier transmission.
pub spec fn is_copy(heard: Message, sent: Transmission, window: CopyWindow) -> Bool {
  heard.content == sent.counted.content
    and heard.time <= sent.counted.time + window
    and not sent.receivers.has(heard.origin.receiver)
}

// Whether the report was put down as a copy of the transmission at `at`, the oldest that it can be.
pub spec fn joins(
  heard: Message,
  at: Int,
  before: [Transmission],
  after: [Transmission],
  window: CopyWindow,
) -> Bool {
  0 <= at < before.size
    and is_copy(heard, before[at], window)
    and (every i in 0..at { not is_copy(heard, before[i], window) })
    and after == before.with_item_at(at, before[at].with_copy(heard))
}

pub fn Duplicates.new(window: CopyWindow) -> Duplicates {
  claim result.history.size == 0 and result.now == 0 and result.window == window

  Duplicates { window }
}

// Returns the earliest receive time if the message is a copy, or none if it's new.
pub fn Duplicates.add(edit self, heard: Message) -> Time? {
  proved require @now <= heard.time
  claim @now == heard.time and @window == old @window
  claim (result is none) == every sent in old @history { not is_copy(heard, sent, @window) }
  claim if result is none { @history == old @history + [Transmission.of(heard)] }

  claim if result is some(earliest) {
    any at in 0..(old @history).size {
      joins(heard, at, old @history, @history, @window)
        and earliest == (old @history)[at].counted.time
    }
  }

  @expire(heard.time)

  spec history = @history
  spec start = history.size - @recent.size
  spec before = @repeats
  edit repeats = @repeats.get_or_insert(heard.content, Repeats {})
  spec was = repeats
  prove was.agrees(heard.content, history, start)
  edit reported = repeats.reported.get_or_insert(heard.origin.receiver, 0)
  spec rank = reported
  earliest = repeats.times.get(reported)
  reported += 1
  prove every receiver: Size {
    repeats.count(receiver)
      == was.count(receiver) + if receiver == heard.origin.receiver { 1 } else { 0 }
  }

  prove every at in 0..history.size {
    if is_copy(heard, history[at], @window) {
      rank < was.indexes.size and was.indexes[rank].at <= at
    }
  }

  if earliest is some(time) {
    spec at = repeats.indexes[rank].at
    @history = proof_only(history.with_item_at(at, history[at].with_copy(heard)))
    prove history[at].counted.time == @recent[at - start].0
    prove joins(heard, at, history, @history, @window)
    prove repeats.agrees(heard.content, @history, start)
    prove every content: Content {
      if content != heard.content and before.get(content) is some(same) {
        same.agrees(content, @history, start)
      }
    }

    return time
  }

  repeats.times.push_back(heard.time)
  repeats.indexes = proof_only(repeats.indexes + [Index { at: history.size }])
  @recent.push_back((heard.time, heard.content))
  @history = proof_only(history + [Transmission.of(heard)])
  prove repeats.agrees(heard.content, @history, start)
  prove every content: Content {
    if content != heard.content and before.get(content) is some(same) {
      same.agrees(content, @history, start)
    }
  }

  none
}

fn Duplicates.expire(edit self, now: Time) {
  proved require @now <= now
  claim @now == now and @history == old @history and @window == old @window

  @now = proof_only(now)
  while @recent.first() is some((time, content)) and now - time > @window {
    invariant ends_history(@recent.items(), @history, now, @window)
    invariant are_indexed(@repeats, @history, @history.size - @recent.size)

    edit repeats = @repeats.get(content) else panic("every recent transmission has its repeats")
    repeats.forget_oldest()
    if repeats.times.is_empty() { _ = @repeats.swap_remove(content) }
    _ = @recent.pop_front()
  }
}

fn Repeats.forget_oldest(edit self) {
  proved require @times.size > 0 and @indexes.size > 0
  claim @times.items() == (old @times).items()[1..] and @indexes == (old @indexes)[1..]
  claim every receiver: Size { @count(receiver) == max((old self).count(receiver) - 1, 0) }

  _ = @times.pop_front()
  @indexes = proof_only(@indexes[1..])
  for _, edit count in @reported {
    if count > 0 { count -= 1 }
  }
}

spec fn Repeats.count(self, receiver: Size) -> Int { @reported.get(receiver) else 0 }

spec fn is_in_order(history: [Transmission], now: Time) -> Bool {
  every j in 0..history.size {
    history[j].counted.time <= now
      and every i in 0..j { history[i].counted.time <= history[j].counted.time }
  }
}

// Whether `recent` is the end of the history, and all that comes before it has expired.
spec fn ends_history(
  recent: [(Time, Content)],
  history: [Transmission],
  now: Time,
  window: CopyWindow,
) -> Bool {
  start = history.size - recent.size
  start >= 0
    and (every i in 0..start { history[i].counted.time + window < now })
    and (every i in 0..recent.size {
      recent[i].0 == history[start + i].counted.time
        and recent[i].1 == history[start + i].counted.content
    })
}

// Whether `repeats` has just the transmissions from `start` on, each under its content.
spec fn are_indexed(repeats: Map<Content, Repeats>, history: [Transmission], start: Int) -> Bool {
  start >= 0
    and (every content: Content {
      if repeats.get(content) is some(same) { same.agrees(content, history, start) }
    })
    and (every at in start..history.size {
      repeats.get(history[at].counted.content) is some(same)
        and any i in 0..same.indexes.size { same.indexes[i].at == at }
    })
}

spec fn Repeats.agrees(self, content: Content, history: [Transmission], start: Int) -> Bool {
  start >= 0
    and @indexes.size == @times.size
    and (every receiver: Size { @count(receiver) <= @times.size })
    and (every j in 0..@indexes.size {
      every i in 0..j { @indexes[i].at < @indexes[j].at }
    })
    and (every i in 0..@indexes.size {
      at = @indexes[i].at
      start <= at < history.size
        and history[at].counted.content == content
        and history[at].counted.time == @times[i]
        and every receiver: Size {
          history[at].receivers.has(receiver) == (i < @count(receiver))
        }
    })
}
