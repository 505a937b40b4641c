import ./cpr { Degrees, Position }
import ./fuser { Fuser }
import ./samples { pair_at, traffic }

test "tracks and candidates are forgotten, however many transmitters come and go" {
  var tracks = Tracks.new(400), outcomes = List<Outcome>()
  for second in 0..500 {
    // One transmitter gets a track, and the other only a candidate.
    for at, id in ["a{second}", "a{second}", "b{second}"] {
      found = pair_at(id, Seconds(second), second * 6 + at * 2)
      _ = tracks.add(found.newer, :decoded(found), edit outcomes)
    }

    expect min(second, 60) < tracks.latest.size <= 71
    expect min(second, 60) < tracks.candidates.size <= 71
  }
}

// A slow model of the rules for tracks, which never forgets anything. It rewrites what a fuser
// without a speed says, since messages count and pair in the same way. It leaves distances to
// reach.tests, and the position that one message gives to cpr.tests.
data Model {
  speed: Speed,
  lines: List<(Message, Position)> = [],
  // Each pair that became a candidate, and none wherever one was cleared.
  candidates: List<(Text, Fix?)> = [],
  // The messages that were a single or a jump by themselves.
  answered: List<Message> = [],
}

fn Model.reaches(self, from: (Message, Position), to: (Message, Position)) -> Bool {
  is_within_reach(
    Point { position: from.1, time: from.0.time },
    Point { position: to.1, time: to.0.time },
    @speed,
  )
}

fn Model.rewrite(edit self, plain: [Outcome], heard: Message?) -> List<Outcome> {
  var said = plain.filter(fate => match fate {
    :unused(lone, :no_partner | :superseded) => not @answered.has(lone)
    :decoded(_) => false
    else => true
  })

  counted = heard else return said
  if plain.last() is some(:duplicate(_, _) | :unused(_, :late | :too_many)) { return said }

  id = counted.content.transmitter
  var track: (Message, Position)? = none, candidate: Fix? = none
  for line in @lines {
    if line.0.content.transmitter == id and counted.time <= line.0.time + 60 { track = line }
  }

  for (owner, pair) in @candidates {
    if owner == id { candidate = pair }
  }

  if candidate is some(pair) and counted.time > pair.newer.time + 60 { candidate = none }

  if plain.last() is some(:decoded(found)) {
    place = (counted, found.position)
    shares = candidate is some(pair)
      and [pair.older, pair.newer].any(half => half == found.older or half == found.newer)
    is_pair = track is some(last) and @reaches(last, place)
    is_new = candidate is some(pair) and @reaches((pair.newer, pair.position), place) and not shares
    if is_pair or is_new {
      @lines.push(place)
      @candidates.push((id, none))
      return said + [:tracked(if is_pair { :pair(found) } else { :new(found) })]
    }

    if not shares { @candidates.push((id, found)) }
    said.push(:doubted(found, if track is none { :unconfirmed } else { :jump }))
  }

  last = track else return said
  if fix.locate_single(counted, last.1) is some(position) and @reaches(last, (counted, position)) {
    @lines.push((counted, position))
    @answered.push(counted)
    said.push(:tracked(:single(counted, position)))
  } else if not (plain.last() is some(:decoded(_) | :refused(_, _, _))) {
    @answered.push(counted)
    said.push(:unused(counted, :jump))
  }

  said
}

test "every message meets the fate that a slow model of tracks gives it" (seed: u64) {
  speed: Speed = each(1, 400, 1000)
  var plain = Fuser.new(0.5, 3), following = Fuser.new(0.5, 3, speed), model = Model { speed }
  for heard in traffic(seed) {
    var before = List<Outcome>(), after = List<Outcome>()
    plain.add(heard, edit before)
    following.add(heard, edit after)
    expect after == model.rewrite(before, heard)
  }

  var before = List<Outcome>(), after = List<Outcome>()
  plain.finish(edit before)
  following.finish(edit after)
  expect after == model.rewrite(before, none)
}
