import ./cpr { Position }
import ./fix { Fix }
import ./fuser { Fuser }
import ./message { Message }
import ./samples { pair_at, traffic }

test "lines are forgotten, however many transmitters come and go" {
  speed: Speed? = each(none, 400)
  lifetime = if speed is none { 30 } else { 60 }
  var thinning = Thinning.new(30, speed)
  for second in 0..500 {
    var outcomes: List<Outcome> = [:decoded(pair_at("a{second}", Seconds(second), 1))]
    thinning.thin(edit outcomes)
    expect min(second, lifetime) < thinning.latest.size <= lifetime + 11
  }
}

// A slow model of thinning, which takes a whole run's outcomes and never forgets a line.
fn model(unthinned: [Outcome], interval: Seconds, speed: Speed?) -> List<Outcome> {
  var said = List<Outcome>(), printed = List<(Text, Point)>()
  for fate in unthinned {
    (heard, position, pair): (Message, Position, Fix?) = match fate {
      :decoded(found) | :tracked(:pair(found) | :new(found)) => (found.newer, found.position, found)
      :tracked(:single(lone, place)) => (lone, place, none)
      else => {
        said.push(fate)
        continue
      }
    }

    point = Point { position, time: heard.time }
    earlier = printed.filter(line => line.0 == heard.content.transmitter).map(line => line.1)
    is_due = earlier.all(past => heard.time >= past.time + interval)
    breaks_rule_10 = speed is some(limit)
      and fate is not :tracked(:new(_))
      and not (earlier.last() is some(last)
        and heard.time <= last.time + 60
        and is_within_reach(last, point, limit))
    if is_due and not breaks_rule_10 {
      said.push(fate)
    } else if is_due and pair is some(found) {
      said.push(:tracked(:new(found)))
    } else {
      said.push(:thinned(heard, pair?.older))
      continue
    }

    printed.push((heard.content.transmitter, point))
  }

  said
}

test "every position meets the fate that a slow model of thinning gives it" (seed: u64) {
  speed: Speed? = each(none, 1, 400)
  var fuser = Fuser.new(0.5, max_speed: speed), rounds = List<List<Outcome>>()
  for round in traffic(seed).chunks(7) {
    var outcomes = List<Outcome>()
    for heard in round { fuser.add(heard, edit outcomes) }
    rounds.push(outcomes)
  }

  unthinned = rounds.flat_map(round => round)
  intervals: List<Interval> = [0, 0.000000001, 1, 10, 30]
  for interval in intervals {
    var thinning = Thinning.new(interval, speed), thinned = copy rounds
    for edit outcomes in thinned { thinning.thin(edit outcomes) }
    expect thinned.flat_map(round => round) == model(unthinned, interval, speed)
  }

  // The event loop has no thinning at 0s.
  expect model(unthinned, 0, speed) == unthinned
}
