// Leaves positions out, for --every. It comes after the fuser, so it can't change how messages pair
// or where a track goes.
import ./message { Id, Message, Seconds, Time }
import ./outcome { Outcome, are_in_order, is_settled }
import ./reach { Point, Speed, is_within_reach }
import ./tracks

// The least time between a transmitter's lines.
pub type Interval = Seconds where 0 <= it <= 30

// How often the lines that no longer matter are removed. That only frees memory.
const sweep_interval: Seconds = 10

// Whose line an outcome gives, and where and when it is.
data Line { id: Id, point: Point }

fn Line.of(fate: Outcome) -> Line? {
  match fate {
    :decoded(found) => Line {
      id: found.newer.content.transmitter,
      point: Point { position: found.position, time: found.newer.time },
    }
    :tracked(step) => Line { id: step.message().content.transmitter, point: step.point() }
    :thinned(_, _) | :doubted(_, _) | :refused(_, _, _) | :duplicate(_, _) | :unused(_, _) => none
  }
}

fn left_out(fate: Outcome) -> Outcome {
  match fate {
    :decoded(found) | :tracked(:pair(found) | :new(found)) => :thinned(found.newer, found.older)
    :tracked(:single(heard, _)) => :thinned(heard, none)
    else => panic("only a position is left out")
  }
}

pub type Thinning {
  pub readonly interval: Interval,
  pub readonly max_speed: Speed?,
  // Each transmitter's last printed line.
  latest: Map<Id, Point> = Map(),
  swept_at: Time = 0,
  // Every outcome that has been passed on, so that the claims cover what's forgotten too.
  pub readonly passed: ProofOnly<List<Outcome>> = proof_only([]),
  pub readonly now: ProofOnly<Time> = proof_only(0),
}
  // Any two lines of a transmitter are at least the interval apart.
  claim every j in 0..@passed.size {
    every i in 0..j {
      if @passed[i].printed_message() is some(earlier)
          and @passed[j].printed_message() is some(later)
          and earlier.content.transmitter == later.content.transmitter {
        earlier.time + @interval <= later.time
      }
    }
  }
  // Rule 10 in NOTES.md holds of the lines that are left.
  claim every at in 0..@passed.size {
    if @passed[at] is :tracked(:pair(_) | :single(_, _)) {
      can_follow(@passed[..at], @passed[at], @max_speed)
    }
  }
  // A transmitter's last line isn't forgotten while it matters.
  claim every id, last in @latest { previous(id, @passed) == last }
  claim every id: Id {
    if previous(id, @passed) is some(last)
        and @now <= last.time + if @max_speed is none { @interval } else { 60 } {
      @latest.get(id) == last
    }
  }
  claim every fate in @passed {
    if fate.printed_message() is some(heard) {
      previous(heard.content.transmitter, @passed) is some(last) and heard.time <= last.time <= @now
    }
  }
  // No line is kept for more than 70 seconds.
  claim @swept_at <= @now <= @swept_at + 10
  claim every _, last in @latest { @swept_at - 60 <= last.time <= @now }

// Where and when the transmitter's last line was.
spec fn previous(id: Id, outcomes: [Outcome]) -> Point? {
  fate = outcomes.last() else return none
  match fate {
    :decoded(found) if found.newer.content.transmitter == id => Point {
      position: found.position,
      time: found.newer.time,
    }
    :tracked(step) if step.message().content.transmitter == id => step.point()
    else => previous(id, outcomes[..outcomes.size - 1])
  }
}

// Whether a track's line is within reach of the previous one, and at most 60 seconds after it.
spec fn can_follow(before: [Outcome], fate: Outcome, max_speed: Speed?) -> Bool {
  fate is :tracked(step)
    and max_speed is some(speed)
    and previous(step.message().content.transmitter, before) is some(last)
    and last.time <= step.point().time <= last.time + 60
    and is_within_reach(last, step.point(), speed)
}

// What README.md says becomes of one of the fuser's outcomes, given all that was passed on before.
spec fn Thinning.fate_of(self, fate: Outcome, before: [Outcome]) -> Outcome {
  heard = fate.printed_message() else return fate
  is_due = not (previous(heard.content.transmitter, before) is some(last)
    and heard.time < last.time + @interval)
  match fate {
    :decoded(_) | :tracked(:new(_)) if is_due => fate
    :tracked(_) if is_due and can_follow(before, fate, @max_speed) => fate
    :tracked(:pair(found)) if is_due => :tracked(:new(found))
    else => :thinned(heard, fate.printed_pair()?.older)
  }
}

pub fn Thinning.new(interval: Interval, max_speed: Speed?) -> Thinning {
  claim result.interval == interval and result.max_speed == max_speed
  claim result.now == 0 and result.passed.size == 0

  Thinning { interval, max_speed }
}

// Takes the fuser's outcomes, in order, and replaces each position that's left out with its reason.
pub fn Thinning.thin(edit self, edit outcomes: List<Outcome>) {
  proved require are_in_order(outcomes, @now)
  claim @interval == old @interval and @max_speed == old @max_speed
  claim @now == old @now or any fate in old outcomes { fate.printed_message()?.time == @now }
  claim @passed == old @passed + outcomes and outcomes.size == (old outcomes).size
  claim every at in 0..outcomes.size {
    outcomes[at] == (old self).fate_of((old outcomes)[at], old @passed + outcomes[..at])
  }

  // No message vanishes.
  claim every heard: Message {
    if is_settled(heard, old outcomes) { is_settled(heard, outcomes) }
  }

  for at in 0..outcomes.size {
    invariant every i in at..outcomes.size {
      if outcomes[i].printed_message() is some(heard) { @now <= heard.time }
    }

    // Each outcome is judged by those before it, as they were passed on.
    invariant @passed == old @passed + outcomes[..at]
    invariant every i in 0..at {
      outcomes[i] == (old self).fate_of((old outcomes)[i], old @passed + outcomes[..i])
    }

    @judge(edit outcomes[at])
  }
}

fn Thinning.judge(edit self, edit fate: Outcome) {
  proved require if fate.printed_message() is some(heard) { @now <= heard.time }
  claim fate == (old self).fate_of(old fate, old @passed) and @passed == old @passed + [fate]
  claim @now == ((old fate).printed_message()?.time else old @now)

  line = Line.of(fate) else {
    @passed = proof_only(@passed + [fate])
    return
  }

  @sweep(line.point.time)

  // A track moves with the positions that are left out, so it may have got away from its last line.
  // By rule 10 in NOTES.md, only a `new` may be printed then, and that takes a pair.
  if @is_too_soon(line) or (fate is :tracked(:single(_, _)) and not @follows_last(line)) {
    fate = left_out(fate)
  } else {
    if fate is :tracked(:pair(found)) and not @follows_last(line) { fate = :tracked(:new(found)) }
    @latest[line.id] = line.point
  }

  @passed = proof_only(@passed + [fate])
}

fn Thinning.is_too_soon(self, line: Line) -> Bool {
  @latest.get(line.id) is some(last) and line.point.time - last.time < @interval
}

fn Thinning.follows_last(self, line: Line) -> Bool {
  speed = @max_speed else panic("there are only tracks with a speed")
  @latest.get(line.id) is some(last)
    and line.point.time - last.time <= tracks.lifetime
    and is_within_reach(last, line.point, speed)
}

fn Thinning.sweep(edit self, now: Time) {
  proved require @now <= now
  claim @now == now and @passed == old @passed

  @now = proof_only(now)
  if now - @swept_at <= sweep_interval { return }

  lifetime: Seconds = if @max_speed is none { @interval } else { tracks.lifetime }
  @latest.retain((_, last) => now - last.time <= lifetime)
  @swept_at = now
}
