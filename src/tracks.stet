// Follows each transmitter, for --max-speed, and only lets through the positions that it could have
// reached.
import ./fix { Fix }
import ./message { Id, Message, Origin, Seconds, Time }
import ./outcome { Outcome, Step }
import ./reach { Point, Speed, is_within_reach }

// How long a track or a candidate lasts, from its own time.
const lifetime: Seconds = 60

// How often the expired ones are removed. That only frees memory, since they're never used.
const sweep_interval: Seconds = 10

// A pair's unprinted position. Its halves are known by the lines that they came from.
data Candidate { point: Point, older: Origin, newer: Origin }

fn Candidate.of(found: Fix) -> Candidate {
  Candidate { point: point_of(found), older: found.older.origin, newer: found.newer.origin }
}

fn Candidate.has(self, half: Message) -> Bool { half.origin == @older or half.origin == @newer }

fn point_of(found: Fix) -> Point { Point { position: found.position, time: found.newer.time } }

fn has_expired(point: Point, now: Time) -> Bool { now - point.time > lifetime }

pub type Tracks {
  pub readonly max_speed: Speed,
  // Each transmitter's last printed position.
  latest: Map<Id, Point> = Map(),
  candidates: Map<Id, Candidate> = Map(),
  swept_at: Time = 0,
}

pub fn Tracks.new(max_speed: Speed) -> Tracks { Tracks { max_speed } }

// Takes each message that counts, in order of receive time, with what its pair gave, if it has one.
// Returns false if there's nothing to say of it yet, since it has neither a partner nor a track.
pub fn Tracks.add(
  edit self,
  heard: Message,
  take pair: Outcome?,
  edit outcomes: List<Outcome>,
) -> Bool {
  @sweep(heard.time)
  track = @track_for(heard)
  has_partner = pair is not none
  if take pair is some(fate) {
    outcomes.push(match take fate {
      :decoded(found) => @judge(found, track)
      refusal => refusal
    })

    if outcomes.last() is some(:tracked(_)) { return true }
  }

  last = track else return has_partner
  if fix.locate_single(heard, last.position) is some(position)
      and is_within_reach(last, Point { position, time: heard.time }, @max_speed) {
    outcomes.push(@move_to(:single(heard, position)))
  } else if not has_partner {
    outcomes.push(:unused(heard, :jump))
  }

  true
}

fn Tracks.track_for(self, heard: Message) -> Point? {
  track = try @latest.get(heard.content.transmitter)
  if has_expired(track, heard.time) { none } else { track }
}

// Decides whether a pair's position is printed, and otherwise whether it becomes the candidate.
fn Tracks.judge(edit self, take found: Fix, track: Point?) -> Outcome {
  point = point_of(found)
  if track is some(last) and is_within_reach(last, point, @max_speed) {
    return @move_to(:pair(found))
  }

  why = if track is none { outcome.Doubt.unconfirmed } else { :jump }
  id = found.newer.content.transmitter
  if @candidates.get(id) is some(candidate) and not has_expired(candidate.point, point.time) {
    if candidate.has(found.older) or candidate.has(found.newer) { return :doubted(found, why) }
    if is_within_reach(candidate.point, point, @max_speed) { return @move_to(:new(found)) }
  }

  @candidates[id] = Candidate.of(found)
  :doubted(found, why)
}

fn Tracks.move_to(edit self, take step: Step) -> Outcome {
  id = step.message().content.transmitter
  @latest[id] = step.point()
  if step is not :single(_, _) { _ = @candidates.swap_remove(id) }
  :tracked(step)
}

fn Tracks.sweep(edit self, now: Time) {
  if now - @swept_at <= sweep_interval { return }

  @latest.retain((_, track) => not has_expired(track, now))
  @candidates.retain((_, candidate) => not has_expired(candidate.point, now))
  @swept_at = now
}
