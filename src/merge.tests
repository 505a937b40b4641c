import ./message { Content, Origin, Seconds }

fn heard(receiver: Size, second: Size, line: Size = 1) -> Message {
  heard_at(receiver, second * 1_000_000_000, line)
}

fn heard_at(receiver: Size, nanoseconds: Int, line: Size) -> Message {
  Message {
    content: Content { transmitter: "a", parity: :even, latitude: 0, longitude: 0 },
    time: Seconds.units(nanoseconds),
    origin: Origin { receiver, line },
  }
}

// Runs a round in which these messages arrive, and returns the ones that then come out.
fn Merge.round(edit self, now: MonotonicTime, arriving: [Message] = []) -> List<Message> {
  for receiver in @sources.keys() { _ = @start_round(receiver) }
  for arrival in arriving { @add(arrival, now) }
  var released = List<Message>()
  while @next(now) is some(first) { released.push(first) }
  released
}

test "a message comes out as soon as every receiver is past it" {
  var merge = Merge.new(2, 2s), start = Clock.monotonic()
  expect merge.round(start, [heard(1, 6), heard(1, 8)]) == []
  expect merge.round(start, [heard(2, 5), heard(2, 7)]) == [heard(2, 5), heard(1, 6)]
  merge.close(2)
  expect merge.round(start) == [heard(2, 7)]
}

test "a quiet receiver delays each message by the wait, and no more" {
  var merge = Merge.new(2, 2s), start = Clock.monotonic()
  expect merge.round(start, [heard(1, 5)]) == []
  expect merge.round(start + 1s, [heard(1, 6)]) == []
  expect merge.round(start + 2s - 1us) == [] and merge.due() == start + 2s
  expect merge.round(start + 2s) == [heard(1, 5)] and merge.due() == start + 3s
  expect merge.round(start + 3s) == [heard(1, 6)] and merge.due() is none
}

test "a receiver whose clock is far behind doesn't hold up the others" {
  var merge = Merge.new(2, 2s), start = Clock.monotonic()
  expect merge.round(start, [heard(1, 5000), heard(2, 1)]) == []
  expect merge.round(start + 1s, [heard(2, 2)]) == [heard(2, 1)]
  expect merge.round(start + 2s) == [heard(2, 2), heard(1, 5000)]
}

test "a receiver that's still catching up is waited for" {
  var merge = Merge.new(2, 2s), start = Clock.monotonic()
  expect merge.round(start, [heard(1, 50)]) == []
  expect merge.round(start + 1m, [heard(2, 1), heard(2, 2)]) == [heard(2, 1)]
}

test "a receiver that's stuck in a loop isn't taken to be catching up" {
  // Each round reads the next `per_round` lines of a loop that has `length` different times.
  (length, per_round) = (each(1, 2, 3), each(1, 2, 3))
  var merge = Merge.new(2, 2s), start = Clock.monotonic(), released = List<Message>()
  expect merge.round(start, [heard(1, 50)]) == []
  for round in 0..=length {
    lines = List.filled_by(per_round, at => heard(2, 1 + (round * per_round + at) % length))
    released.append(merge.round(start + 2s, lines))
  }

  expect released.has(heard(1, 50))
}

test "a receiver that pours out late messages isn't waited for, even if their times rise" {
  var merge = Merge.new(2, 2s), start = Clock.monotonic()
  expect merge.round(start, [heard(1, 50)]) == []
  expect merge.round(start + 2s, [heard(1, 52)]) == [heard(1, 50)]
  expect merge.round(start + 4s, [heard(2, 1), heard(2, 2)]).has(heard(1, 52))
}

test "one time that's far ahead of its neighbors stays behind them" {
  var merge = Merge.new(1, 2s), start = Clock.monotonic()
  expect merge.round(start, [heard(1, 5), heard(1, 9000)]) == [heard(1, 5)]
  expect merge.round(start, [heard(1, 6), heard(1, 7)]) == [heard(1, 6)]
}

test "receivers that are far ahead are left unread, and aren't taken to be quiet" {
  var merge = Merge.new(3, 2s), start = Clock.monotonic()
  backlog = List.filled_by(merge.max_held, index => heard(1, index + 1))
  expect merge.round(start, backlog + [heard(2, 10)]) == []
  expect not merge.start_round(1) and merge.start_round(2) and merge.start_round(3)
  expect merge.round(start + 2s).size == 50_000
  expect merge.round(start + 2s) == [heard(1, 50_000)]
}

type Receiver = Int where 1 <= it <= 3
type Small = Int where 0 <= it <= 3
data Arrival { receiver: Receiver, ticks_later: Small, pause: Small }

// How finely the receivers' clocks count.
table Tick   | nanoseconds: Int {
  second     | 1_000_000_000
  tenth      | 100_000_000
  nanosecond | 1
}

test "streams that are each in order come out in order, however they interleave" (
  arrivals: List<Arrival>,
  tick: Tick,
) {
  var merge = Merge.new(3, forever), now = Clock.monotonic(), clocks = [0, 0, 0]
  var given = List<Message>(), released = List<Message>()
  for line, arrival in arrivals {
    clocks[arrival.receiver - 1] += arrival.ticks_later * tick.nanoseconds
    now += arrival.pause * 1s
    next = heard_at(arrival.receiver, clocks[arrival.receiver - 1], line)
    given.push(next)
    released.append(merge.round(now, [next]))
  }

  for receiver in 1..=3 { merge.close(receiver) }
  released.append(merge.round(now))
  expect released == given.sorted_by(one => (one.time, one.origin.receiver, one.origin.line))
}

test "streams that keep filling the merge still come out in order of time, and never jam it" (
  steps: (List<Small>, List<Small>, List<Small>),
  limit: Small,
  batch: Small,
) {
  var unread = List.filled(3, Deque<Message>()), given = List<Message>()
  for at, gaps in [steps.0, steps.1, steps.2] {
    var time = 0
    for line, gap in gaps {
      time += gap / 2
      given.push(heard_at(at + 1, time, line))
      unread[at].push_back(heard_at(at + 1, time, line))
    }
  }

  // No wait ever runs out, so each round has to read something or end a stream.
  var merge = Merge.new(3, forever, limit + 1), now = Clock.monotonic(), released = List<Message>()
  for _ in 0..given.size + 3 {
    for receiver in 1..=3 {
      if not merge.start_round(receiver) { continue }
      if unread[receiver - 1].is_empty() { merge.close(receiver) }
      for _ in 0..=batch { merge.add(unread[receiver - 1].pop_front() else break, now) }
    }

    while merge.next(now) is some(first) { released.push(first) }
  }

  expect released.map(one => one.time).is_sorted()
  expect released.sorted_by(one => (one.origin.receiver, one.origin.line)) == given
}

test "whatever the receive times, each message comes out once, by the end of its wait" (
  arrivals: List<(Receiver, u8, Small)>,
  tick: Tick,
) {
  var merge = Merge.new(3, 2s), now = Clock.monotonic()
  var arrived = List<MonotonicTime>(), released = Set<Size>()
  for line, (receiver, ticks, pause) in arrivals {
    arrived.push(now)
    next = heard_at(receiver, ticks * tick.nanoseconds, line)
    for one in merge.round(now, [next]) + merge.round(now + pause * 1s) {
      expect released.add(one.origin.line)
    }

    now += pause * 1s
    for earlier, at in arrived { expect released.has(earlier) or now - at < 2s }
  }
}

test "a receiver whose messages are all late delays the others no more than a quiet one" (
  rounds: List<(Small, List<u8>)>,
) {
  var quiet = Merge.new(2, 2s), now = Clock.monotonic() + 2s
  expect quiet.round(now - 2s, [heard(1, 256)]) + quiet.round(now) == [heard(1, 256)]

  var noisy = copy quiet
  for round, (pause, late_times) in rounds {
    good = heard(1, 257 + round)
    late = late_times.map(second => heard(2, second))
    expect noisy.round(now, [good] + late).filter(one => one.origin.receiver == 1)
      == quiet.round(now, [good])
    now += pause * 1s
  }
}
