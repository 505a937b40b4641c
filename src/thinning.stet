// Leaves positions out, for --every. It comes after the fuser, so it can't change how messages pair
// or where a track goes.
import ./message { Id, Seconds, Time }
import ./outcome { Outcome }
import ./reach { Point, Speed, is_within_reach }
import ./tracks

// The least time between a transmitter's lines.
pub type Interval = Seconds where 0 <= it <= 30

// How often the lines that no longer matter are removed. That only frees memory.
const sweep_interval: Seconds = 10

// Whose line an outcome gives, and where and when it is.
data Line { id: Id, point: Point }

fn Line.of(fate: Outcome) -> Line? {
  match fate {
    :decoded(found) => Line {
      id: found.newer.content.transmitter,
      point: Point { position: found.position, time: found.newer.time },
    }
    :tracked(step) => Line { id: step.message().content.transmitter, point: step.point() }
    :thinned(_, _) | :doubted(_, _) | :refused(_, _, _) | :duplicate(_, _) | :unused(_, _) => none
  }
}

fn left_out(fate: Outcome) -> Outcome {
  match fate {
    :decoded(found) | :tracked(:pair(found) | :new(found)) => :thinned(found.newer, found.older)
    :tracked(:single(heard, _)) => :thinned(heard, none)
    else => panic("only a position is left out")
  }
}

pub type Thinning {
  pub readonly interval: Interval,
  pub readonly max_speed: Speed?,
  // Each transmitter's last printed line.
  latest: Map<Id, Point> = Map(),
  swept_at: Time = 0,
}

pub fn Thinning.new(interval: Interval, max_speed: Speed?) -> Thinning {
  Thinning { interval, max_speed }
}

// Takes the fuser's outcomes, in order, and replaces each position that's left out with its reason.
pub fn Thinning.thin(edit self, edit outcomes: List<Outcome>) {
  for edit fate in outcomes { @judge(edit fate) }
}

fn Thinning.judge(edit self, edit fate: Outcome) {
  line = Line.of(fate) else return
  @sweep(line.point.time)

  // A track moves with the positions that are left out, so it may have got away from its last line.
  // By rule 10 in NOTES.md, only a `new` may be printed then, and that takes a pair.
  if @is_too_soon(line) or (fate is :tracked(:single(_, _)) and not @follows_last(line)) {
    fate = left_out(fate)
    return
  }

  if fate is :tracked(:pair(found)) and not @follows_last(line) { fate = :tracked(:new(found)) }
  @latest[line.id] = line.point
}

fn Thinning.is_too_soon(self, line: Line) -> Bool {
  @latest.get(line.id) is some(last) and line.point.time - last.time < @interval
}

fn Thinning.follows_last(self, line: Line) -> Bool {
  speed = @max_speed else panic("there are only tracks with a speed")
  @latest.get(line.id) is some(last)
    and line.point.time - last.time <= tracks.lifetime
    and is_within_reach(last, line.point, speed)
}

fn Thinning.sweep(edit self, now: Time) {
  if now - @swept_at <= sweep_interval { return }

  lifetime: Seconds = if @max_speed is none { @interval } else { tracks.lifetime }
  @latest.retain((_, last) => now - last.time <= lifetime)
  @swept_at = now
}
