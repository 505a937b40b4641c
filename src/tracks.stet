// Follows each transmitter, for --max-speed, and only lets through the positions that it could have
// reached.
import ./fix { Fix }
import ./message { Id, Message, Origin, Seconds, Time }
import ./outcome { Outcome, Step, ends_with_pair, is_settled, last_step }
import ./reach { Point, Speed, is_within_reach }

// How long a track or a candidate lasts, from its own time.
pub const lifetime: Seconds = 60

// How often the expired ones are removed. That only frees memory, since they're never used.
const sweep_interval: Seconds = 10

// A pair's unprinted position. Its halves are known by the lines that they came from.
data Candidate { point: Point, older: Origin, newer: Origin }

fn Candidate.of(found: Fix) -> Candidate {
  Candidate { point: point_of(found), older: found.older.origin, newer: found.newer.origin }
}

fn Candidate.has(self, half: Message) -> Bool { half.origin == @older or half.origin == @newer }

fn point_of(found: Fix) -> Point { Point { position: found.position, time: found.newer.time } }

fn has_expired(point: Point, now: Time) -> Bool { now - point.time > lifetime }

pub type Tracks {
  pub readonly max_speed: Speed,
  // Each transmitter's last position. Here that counts as a line, even if --every leaves it out.
  latest: Map<Id, Point> = Map(),
  candidates: Map<Id, Candidate> = Map(),
  swept_at: Time = 0,
  // Every line and every candidate's pair so far, so that the claims cover what's forgotten too.
  pub readonly steps: ProofOnly<List<Step>> = proof_only([]),
  pub readonly doubted: ProofOnly<List<Fix>> = proof_only([]),
  pub readonly now: ProofOnly<Time> = proof_only(0),
}
  // A track is its transmitter's previous line, and isn't forgotten until it has expired.
  claim every id: Id {
    if @latest.get(id) is some(track) { previous(id, @steps) == track }
  }
  claim every id: Id {
    if previous(id, @steps) is some(track) and @now <= track.time + 60 { @latest.get(id) == track }
  }
  claim every id, candidate in @candidates {
    any found in @doubted {
      found.newer.content.transmitter == id and Candidate.of(found) == candidate
    }
  }
  // Nothing is kept for more than 70 seconds.
  claim @swept_at <= @now <= @swept_at + 10
  claim every _, track in @latest { @swept_at - 60 <= track.time <= @now }
  claim every _, candidate in @candidates { @swept_at - 60 <= candidate.point.time <= @now }

// Where and when the transmitter's last line was.
spec fn previous(id: Id, steps: [Step]) -> Point? {
  step = steps.last() else return none
  if step.message().content.transmitter == id {
    step.point()
  } else {
    previous(id, steps[..steps.size - 1])
  }
}

spec fn Tracks.can_follow(self, earlier: Point, later: Point) -> Bool {
  earlier.time <= later.time <= earlier.time + 60 and is_within_reach(earlier, later, @max_speed)
}

spec fn Tracks.confirms(self, first: Fix, second: Fix) -> Bool {
  first.newer.content.transmitter == second.newer.content.transmitter
    and first.older != second.older
    and first.older != second.newer
    and first.newer != second.older
    and first.newer != second.newer
    and @can_follow(
      Point { position: first.position, time: first.newer.time },
      Point { position: second.position, time: second.newer.time },
    )
}

// The rules in NOTES.md that every line has to keep.
pub spec fn Tracks.allows(self, step: Step) -> Bool {
  track = previous(step.message().content.transmitter, @steps)
  match step {
    :new(second) => any first in @doubted { @confirms(first, second) }
    :pair(_) => track is some(last) and @can_follow(last, step.point())
    :single(heard, position) => track is some(last)
      and @can_follow(last, step.point())
      and fix.locate_single(heard, last.position) == position
  }
}

// Whether the message alone gives a position within reach of its transmitter's previous line.
pub spec fn Tracks.can_locate(self, heard: Message) -> Bool {
  previous(heard.content.transmitter, @steps) is some(last)
    and fix.locate_single(heard, last.position) is some(position)
    and @can_follow(last, Point { position, time: heard.time })
}

// Whether `after` is this with the line, if there is one, added to its history.
pub spec fn Tracks.records(self, line: Step?, after: Tracks) -> Bool {
  after.max_speed == @max_speed
    and after.steps == if line is some(step) { @steps + [step] } else { @steps }
}

pub fn Tracks.new(max_speed: Speed) -> Tracks {
  claim result.max_speed == max_speed and result.now == 0
  claim result.steps.size == 0 and result.doubted.size == 0

  Tracks { max_speed }
}

// Takes each message that counts, in order of receive time, with what its pair gave, if it has one.
// Returns false if there's nothing to say of it yet, since it has neither a partner nor a track.
pub fn Tracks.add(
  edit self,
  heard: Message,
  take pair: Outcome?,
  edit outcomes: List<Outcome>,
) -> Bool {
  proved require @now <= heard.time
  proved require if pair is some(fate) { fate.is_pair_ending_in(heard) }
  claim @now == heard.time and (old outcomes).is_prefix_of(outcomes)

  // No message vanishes.
  claim if result { is_settled(heard, outcomes) }
  claim every half: Message {
    if old pair is some(fate) and fate.names(half) { is_settled(half, outcomes) }
  }

  claim every older: Message {
    if old pair is some(fate) and fate.is_pair_of(older, heard) {
      ends_with_pair(old outcomes, outcomes, older, heard)
    }
  }

  // A message gives at most one line, which keeps the rules.
  claim every at in (old outcomes).size..outcomes.size {
    outcomes[at] is not :decoded(_) and (at == outcomes.size - 1 or outcomes[at] is not :tracked(_))
  }

  claim (old self).records(last_step(old outcomes, outcomes), self)
  claim if last_step(old outcomes, outcomes) is some(step) {
    step.message() == heard and (old self).allows(step)
  }

  claim if last_step(old outcomes, outcomes) is some(:pair(found) | :new(found)) {
    old pair == :decoded(found)
  }

  claim @doubted == old @doubted
    or (old pair is some(:decoded(found)) and @doubted == old @doubted + [found])

  // A track isn't lost while its messages are within reach.
  claim if (old self).can_locate(heard) { last_step(old outcomes, outcomes) is not none }
  claim if old pair is some(:decoded(found)) and (old self).allows(:pair(found)) {
    last_step(old outcomes, outcomes) == :pair(found)
  }

  @sweep(heard.time)
  track = @track_for(heard)
  has_partner = pair is not none
  if take pair is some(fate) {
    outcomes.push(match take fate {
      :decoded(found) => @judge(found, track)
      refusal => refusal
    })

    if outcomes.last() is some(:tracked(_)) { return true }
  }

  last = track else return has_partner
  if fix.locate_single(heard, last.position) is some(position)
      and is_within_reach(last, Point { position, time: heard.time }, @max_speed) {
    outcomes.push(@move_to(:single(heard, position)))
  } else if not has_partner {
    outcomes.push(:unused(heard, :jump))
  }

  true
}

fn Tracks.track_for(self, heard: Message) -> Point? {
  proved require heard.time == @now
  claim result
    == if previous(heard.content.transmitter, @steps) is some(last)
        and heard.time <= last.time + 60 {
          last
        } else {
          none
        }

  claim if result is some(last) { last.time <= heard.time }

  track = try @latest.get(heard.content.transmitter)
  if has_expired(track, heard.time) { none } else { track }
}

// Decides whether a pair's position is printed, and otherwise whether it becomes the candidate.
fn Tracks.judge(edit self, take found: Fix, track: Point?) -> Outcome {
  proved require found.newer.time == @now and track == @track_for(found.newer)
  claim @now == old @now and (@doubted == old @doubted or @doubted == old @doubted + [old found])
  claim match result {
    :tracked(step) => (step == :pair(old found) or step == :new(old found))
      and (old self).allows(step)
      and (old self).records(step, self)
    :doubted(rejected, _) => rejected == old found and (old self).records(none, self)
    else => false
  }

  claim if (old self).allows(:pair(old found)) { result == :tracked(:pair(old found)) }

  point = point_of(found)
  if track is some(last) and is_within_reach(last, point, @max_speed) {
    return @move_to(:pair(found))
  }

  why = if track is none { outcome.Doubt.unconfirmed } else { :jump }
  id = found.newer.content.transmitter
  if @candidates.get(id) is some(candidate) and not has_expired(candidate.point, point.time) {
    if candidate.has(found.older) or candidate.has(found.newer) { return :doubted(found, why) }
    if is_within_reach(candidate.point, point, @max_speed) { return @move_to(:new(found)) }
  }

  @candidates[id] = Candidate.of(found)
  @doubted = proof_only(@doubted + [found])
  :doubted(found, why)
}

fn Tracks.move_to(edit self, take step: Step) -> Outcome {
  proved require step.message().time == @now

  id = step.message().content.transmitter
  @latest[id] = step.point()
  if step is not :single(_, _) { _ = @candidates.swap_remove(id) }
  @steps = proof_only(@steps + [step])
  :tracked(step)
}

fn Tracks.sweep(edit self, now: Time) {
  proved require @now <= now
  claim @now == now and @doubted == old @doubted and (old self).records(none, self)

  @now = proof_only(now)
  if now - @swept_at <= sweep_interval { return }

  @latest.retain((_, track) => not has_expired(track, now))
  @candidates.retain((_, candidate) => not has_expired(candidate.point, now))
  @swept_at = now
}
