// Leaves positions out, for --every. It comes after the fuser, so it can't change how messages pair
// or where a track goes.
import ./message { Id, Seconds, Time }
import ./outcome { Outcome }
import ./reach { Point }

// The least time between a transmitter's lines.
pub type Interval = Seconds where 0 <= it <= 30

// How often the lines that no longer matter are removed. That only frees memory.
const sweep_interval: Seconds = 10

// Whose line an outcome gives, and where and when it is.
data Line { id: Id, point: Point }

fn Line.of(fate: Outcome) -> Line? {
  match fate {
    :decoded(found) => Line {
      id: found.newer.content.transmitter,
      point: Point { position: found.position, time: found.newer.time },
    }
    :tracked(step) => Line { id: step.message().content.transmitter, point: step.point() }
    :thinned(_, _) | :doubted(_, _) | :refused(_, _, _) | :duplicate(_, _) | :unused(_, _) => none
  }
}

fn left_out(fate: Outcome) -> Outcome {
  match fate {
    :decoded(found) | :tracked(:pair(found) | :new(found)) => :thinned(found.newer, found.older)
    :tracked(:single(heard, _)) => :thinned(heard, none)
    else => panic("only a position is left out")
  }
}

pub type Thinning {
  pub readonly interval: Interval,
  // Each transmitter's last printed line.
  latest: Map<Id, Point> = Map(),
  swept_at: Time = 0,
}

pub fn Thinning.new(interval: Interval) -> Thinning { Thinning { interval } }

// Takes the fuser's outcomes, in order, and replaces each position that's left out with its reason.
pub fn Thinning.thin(edit self, edit outcomes: List<Outcome>) {
  for edit fate in outcomes { @judge(edit fate) }
}

fn Thinning.judge(edit self, edit fate: Outcome) {
  line = Line.of(fate) else return
  @sweep(line.point.time)
  if @latest.get(line.id) is some(last) and line.point.time - last.time < @interval {
    fate = left_out(fate)
    return
  }

  @latest[line.id] = line.point
}

fn Thinning.sweep(edit self, now: Time) {
  if now - @swept_at <= sweep_interval { return }

  lifetime = @interval
  @latest.retain((_, last) => now - last.time <= lifetime)
  @swept_at = now
}
