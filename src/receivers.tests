// These tests play the event loop's rounds by hand, since a scripted decoder can't be one that
// always has more to read.
import ./message { Content, Seconds, Time }

// Receiver 1 has a long backlog, and receiver 2 has printed one message from after all of it.
const other_time: Time = 1_000_000

const wait = 2s

type Replay { feed: Feed, now: MonotonicTime }

fn heard_by(receiver: Size, time: Time) -> Message {
  Message {
    content: Content { transmitter: "a", parity: :even, latitude: 0, longitude: 0 },
    time,
    origin: Origin { receiver, line: 1 },
  }
}

fn Replay.new(per_second: Size) -> Replay {
  var feed = Feed {
    decoders: Children<Size>.new(0),
    readers: Map(),
    merge: Merge.new(2, wait),
    fuser: Fuser.new(0.5, per_second),
  }

  now = Clock.monotonic()
  feed.merge.add(heard_by(2, other_time), now)
  feed.merge.close(2)
  Replay { feed, now }
}

// Reads these times from the backlog, in a round that takes a tenth of a second.
fn Replay.round(edit self, nanoseconds: [Int]) {
  expect @feed.merge.start_round(1)
  for time in nanoseconds { @feed.merge.add(heard_by(1, Seconds.units(time)), @now) }
  @feed.publish_ready(@now)
  @now += 100ms
}

fn Replay.has_used_other(self) -> Bool { @feed.fuser.now == other_time }

test "a flood whose times creep upward doesn't hold up the other receiver" {
  var replay = Replay.new(per_second: 10)
  for round in 0..30 { replay.round(List.filled_by(20, at => round * 20 + at)) }
  expect replay.has_used_other()
}

// Times this many nanoseconds apart put at least three in every second.
type FloodStep = Int where 0 <= it <= 333_333_333
type Batch = Int where 1 <= it <= 15

test "nor does any other flood, for much longer than the wait" (step: FloodStep, batch: Batch) {
  var replay = Replay.new(per_second: 2)
  for round in 0..30 {
    expect round > 19 or not replay.has_used_other()
    replay.round(List.filled_by(batch, at => (round * batch + at) * step))
  }

  expect replay.has_used_other()
}

test "a backlog is waited for however long it takes, even with bursts that are too many" (
  bursts: List<Batch>,
) {
  // Each burst is read in less than the wait, and the second after it is within the allowance.
  var replay = Replay.new(per_second: 2)
  for at, size in bursts {
    start = at * 2_000_000_000
    for line in 1..=size { replay.round([start + line]) }
    replay.round([start + 1_000_000_000])
    expect not replay.has_used_other()
  }
}
