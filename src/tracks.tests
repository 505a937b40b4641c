import random
import ./cpr { Degrees, Position }
import ./fuser { Fuser }

fn pair_at(id: Str, time: Time, line: Size) -> Fix {
  older = message.parse("{id} even 91750 51118 {time}", Origin { receiver: 1, line })
  newer = message.parse("{id} odd 72745 49698 {time}", Origin { receiver: 1, line: line + 1 })
  if not fix.are_halves(older, newer) { panic("they have one id and one time") }
  Fix.decode(older, newer)
}

test "tracks and candidates are forgotten, however many transmitters come and go" {
  var tracks = Tracks.new(400), outcomes = List<Outcome>()
  for second in 0..500 {
    // One transmitter gets a track, and the other only a candidate.
    for at, id in ["a{second}", "a{second}", "b{second}"] {
      found = pair_at(id, Seconds(second), second * 6 + at * 2)
      _ = tracks.add(found.newer, :decoded(found), edit outcomes)
    }

    expect min(second, 60) < tracks.latest.size <= 71
    expect min(second, 60) < tracks.candidates.size <= 71
  }
}

// A slow model of the rules for tracks, which never forgets anything. It rewrites what a fuser
// without a speed says, since messages count and pair in the same way. It leaves distances to
// reach.tests, and the position that one message gives to cpr.tests.
data Model {
  speed: Speed,
  lines: List<(Message, Position)> = [],
  // Each pair that became a candidate, and none wherever one was cleared.
  candidates: List<(Text, Fix?)> = [],
  // The messages that were a single or a jump by themselves.
  answered: List<Message> = [],
}

fn Model.reaches(self, from: (Message, Position), to: (Message, Position)) -> Bool {
  is_within_reach(
    Point { position: from.1, time: from.0.time },
    Point { position: to.1, time: to.0.time },
    @speed,
  )
}

fn Model.rewrite(edit self, plain: [Outcome], heard: Message?) -> List<Outcome> {
  var said = plain.filter(fate => match fate {
    :unused(lone, :no_partner | :superseded) => not @answered.has(lone)
    :decoded(_) => false
    else => true
  })

  counted = heard else return said
  if plain.last() is some(:duplicate(_, _) | :unused(_, :late | :too_many)) { return said }

  id = counted.content.transmitter
  var track: (Message, Position)? = none, candidate: Fix? = none
  for line in @lines {
    if line.0.content.transmitter == id and counted.time <= line.0.time + 60 { track = line }
  }

  for (owner, pair) in @candidates {
    if owner == id { candidate = pair }
  }

  if candidate is some(pair) and counted.time > pair.newer.time + 60 { candidate = none }

  if plain.last() is some(:decoded(found)) {
    place = (counted, found.position)
    shares = candidate is some(pair)
      and [pair.older, pair.newer].any(half => half == found.older or half == found.newer)
    is_pair = track is some(last) and @reaches(last, place)
    is_new = candidate is some(pair) and @reaches((pair.newer, pair.position), place) and not shares
    if is_pair or is_new {
      @lines.push(place)
      @candidates.push((id, none))
      return said + [:tracked(if is_pair { :pair(found) } else { :new(found) })]
    }

    if not shares { @candidates.push((id, found)) }
    said.push(:doubted(found, if track is none { :unconfirmed } else { :jump }))
  }

  last = track else return said
  if fix.locate_single(counted, last.1) is some(position) and @reaches(last, (counted, position)) {
    @lines.push((counted, position))
    @answered.push(counted)
    said.push(:tracked(:single(counted, position)))
  } else if not (plain.last() is some(:decoded(_) | :refused(_, _, _))) {
    @answered.push(counted)
    said.push(:unused(counted, :jump))
  }

  said
}

// Fields on either side of a zone's edge at 10.47 N, then 2 km and 9 km to the north, then far
// away.
const even_fields = ["97649 0", "97670 0", "98063 0", "99418 0", "8738 36482"]
const odd_fields = ["93837 0", "93858 0", "94244 0", "95577 0", "122188 32185"]

// Most gaps are whole seconds, so that they often add up to exactly 10 or 60.
const gaps: [Seconds] = [-1, 0, 0, 0.000000001, 0.3, 1, 1, 1, 1, 2, 2, 5, 10, 20, 30, 60]

// Two transmitters, each of which mostly stays where it was.
fn traffic(seed: u64) -> List<Message> {
  var rng = random.new(seed), time: Seconds = 1000, places = [0, 0], messages = List<Message>()
  for line in 1..=300 {
    transmitter = rng.below(4) / 3
    if rng.below(12) == 0 { places[transmitter] = rng.below(5) }
    place = if rng.below(8) == 0 { rng.below(5) } else { places[transmitter] }
    fields = if rng.below(2) == 0 { "even {even_fields[place]}" } else { "odd {odd_fields[place]}" }
    time += gaps[rng.below(gaps.size)]
    origin = Origin { receiver: 1 + rng.below(2), line }
    messages.push(message.parse("id{transmitter} {fields} {time}", origin))
  }

  messages
}

test "every message meets the fate that a slow model of tracks gives it" (seed: u64) {
  speed: Speed = each(1, 400, 1000)
  var plain = Fuser.new(0.5, 3), following = Fuser.new(0.5, 3, speed), model = Model { speed }
  for heard in traffic(seed) {
    var before = List<Outcome>(), after = List<Outcome>()
    plain.add(heard, edit before)
    following.add(heard, edit after)
    expect after == model.rewrite(before, heard)
  }

  var before = List<Outcome>(), after = List<Outcome>()
  plain.finish(edit before)
  following.finish(edit after)
  expect after == model.rewrite(before, none)
}
