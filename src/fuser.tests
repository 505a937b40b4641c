import ./message { Origin, Seconds }

// The fields of a pair that decodes to 52.26 N, 3.92 E.
const even = "even 93000 51372"
const odd = "odd 74158 50194"

// Fuses lines that each come with their receiver's number. The result names messages by their
// places in the list, from 1.
fn fuse(
  lines: [(Size, Text)],
  window: CopyWindow = 0.5,
  per_second: Size = 10_000,
  max_speed: Speed? = none,
) -> Text {
  var fuser = Fuser.new(window, per_second, max_speed), outcomes = List<Outcome>()
  for index, (receiver, line) in lines {
    fuser.add(message.parse(line, Origin { receiver, line: index + 1 }), edit outcomes)
  }

  fuser.finish(edit outcomes)
  outcomes.map(outcome => summary(outcome)).join(", ")
}

fn time_text(time: Seconds) -> Text { time.text().without_trailing_zeros() }

fn summary(result: Outcome) -> Text {
  match result {
    :decoded(fix) => "{fix.older.origin.line}+{fix.newer.origin.line}"
    :tracked(:pair(fix)) => "{fix.older.origin.line}+{fix.newer.origin.line} pair"
    :tracked(:new(fix)) => "{fix.older.origin.line}+{fix.newer.origin.line} new"
    :tracked(:single(heard, _)) => "{heard.origin.line} single"
    :thinned(_, _) => panic("thinning comes after the fuser")
    :doubted(fix, why) => "{fix.older.origin.line}+{fix.newer.origin.line} {why.name}"
    :refused(older, newer, why) => "{older.origin.line}+{newer.origin.line} {why.name}"
    :duplicate(heard, earliest) => "{heard.origin.line} heard at {time_text(earliest)}"
    :unused(heard, why) => "{heard.origin.line} {why.name}"
  }
}

test "halves pair up to exactly ten seconds apart, in either order" {
  (first, second) = each((even, odd), (odd, even))
  expect fuse([(1, "a {first} 5"), (2, "a {second} 5")]) == "1+2"
  expect fuse([(1, "a {first} 5"), (2, "a {second} 15")]) == "1+2"
  expect fuse([(1, "a {first} 5"), (2, "a {second} 15.000000001")]) == "1 no_partner, 2 no_partner"
}

test "different transmitters never pair" {
  expect fuse([(1, "a {even} 1"), (1, "b {odd} 2")]) == "1 no_partner, 2 no_partner"
}

test "each message pairs with the latest one of the other flag" {
  expect fuse([(1, "a {even} 1"), (1, "a {even} 2"), (1, "a {odd} 3"), (1, "a {even} 4")])
    == "1 superseded, 2+3, 3+4"
}

test "a newer half outlives the one that it replaced" {
  expect fuse([(1, "a {even} 1"), (1, "a {even} 9"), (1, "a {odd} 18")]) == "1 superseded, 2+3"
}

test "a track picks up again after it crosses into another zone" {
  // The first is at 10.470 N, and the others are at 10.471 N.
  expect fuse([(1, "a even 97649 0 1"), (1, "a odd 93858 0 2"), (1, "a even 97670 0 3")])
    == "1+2 different_zones, 2+3"
}

test "a message from before one that's been used is late" {
  expect fuse([(1, "a {even} 2"), (2, "a {odd} 1"), (2, "a {odd} 3")]) == "2 late, 1+3"
}

test "a message is late by as little as a nanosecond, but a tie isn't late" {
  early = each("2.499999999", "2.4", "2.000000001", "2", "0")
  expect fuse([(1, "a {even} 2.5"), (2, "a {odd} {early}")]) == "2 late, 1 no_partner"
  expect fuse([(1, "a {even} 2.5"), (2, "a {even} {early}")]) == "2 late, 1 no_partner"
  expect fuse([(1, "a {even} 2.5"), (2, "a {odd} 2.5")]) == "1+2"
}

test "a late message doesn't turn time back for the next one" {
  expect fuse([(1, "a {even} 2.5"), (2, "a {odd} 2.3"), (2, "a {odd} 2.4")])
    == "2 late, 3 late, 1 no_partner"
}

test "a message that three receivers heard counts once" {
  expect fuse([(1, "a {even} 1"), (2, "a {odd} 2"), (3, "a {odd} 2"), (1, "a {odd} 3")], window: 1)
    == "1+2, 3 heard at 2, 4 heard at 2"
}

test "a later copy doesn't stretch the ten seconds" {
  expect fuse([(1, "a {even} 1"), (2, "a {even} 2"), (1, "a {odd} 11.5")], window: 1)
    == "2 heard at 1, 1 no_partner, 3 no_partner"
}

test "a copy is known for exactly the window" {
  expect fuse([(1, "a {even} 1"), (2, "a {even} 1.5")]) == "2 heard at 1, 1 no_partner"
  expect fuse([(1, "a {even} 1"), (2, "a {even} 1.500000001")]) == "1 superseded, 2 no_partner"
  expect fuse([(1, "a {even} 1"), (2, "a {even} 11")], window: 10) == "2 heard at 1, 1 no_partner"
  expect fuse([(1, "a {even} 1"), (2, "a {even} 11.000000001")], window: 10)
    == "1 no_partner, 2 no_partner"
}

test "messages that differ in any part aren't copies" {
  other = each("b even 1 1", "a odd 1 1", "a even 2 1", "a even 1 2")
  expect not fuse([(1, "a even 1 1 5"), (2, "{other} 5")]).contains("heard at")
}

test "each repeat from a transmitter that stands still counts once" {
  expect fuse([
    (1, "a {even} 1"),
    (1, "a {odd} 2"),
    (2, "a {odd} 2.1"),
    (2, "a {odd} 3"),
    (1, "a {odd} 3.1"),
  ]) == "1+2, 3 heard at 2, 1+4, 5 heard at 3"
}

test "the allowance is for one receiver, from a whole second up to the next" {
  lines: List<(Size, Text)> = [
    (1, "a {even} 5"),
    (2, "a {odd} 5.5"),
    (1, "a {odd} 5.999999999"),
    (1, "a {even} 6"),
  ]

  expect fuse(lines, per_second: 1) == "1+2, 3 too_many, 2+4"
}

test "a duplicate spends the allowance, and a late message doesn't" {
  expect fuse([(1, "a {even} 5"), (2, "a {even} 5"), (2, "a {odd} 5")], per_second: 1)
    == "2 heard at 5, 3 too_many, 1 no_partner"
  expect fuse(
    [(1, "a {even} 5.5"), (2, "a {odd} 5"), (2, "a {odd} 5.5"), (2, "a {odd} 5")],
    per_second: 1,
  ) == "2 late, 1+3, 4 late"
}

test "a message that's too many supersedes nothing, and makes nothing late" {
  expect fuse([(1, "a {even} 5"), (1, "a {even} 5.9"), (2, "a {odd} 5.5")], per_second: 1)
    == "2 too_many, 1+3"
}

// The halves of a transmitter that stands still at 52.2 N, 3.9 E, and of one that's 700 km away.
const here = ["even 91750 51118", "odd 72745 49698"]
const there = ["even 8738 36482", "odd 122188 32185"]

// One receiver's lines, with flags that alternate, for each place and time.
fn visits(stops: [([Str; 2], Time)]) -> List<(Size, Text)> {
  List.filled_by(stops.size, at => (1, "a {stops[at].0[at % 2]} {stops[at].1}"))
}

fn follow(stops: [([Str; 2], Time)]) -> Text { fuse(visits(stops), max_speed: 400) }

test "a track starts from two pairs that share no message" {
  expect follow([(here, 1), (here, 2), (here, 3), (here, 4), (here, 5)])
    == "1+2 unconfirmed, 2+3 unconfirmed, 3+4 new, 4+5 pair"
}

test "a pair that has either half of the candidate's doesn't confirm it" {
  lines: List<(Size, Text)> = [
    (1, "a {here[0]} 1"),
    (1, "a {here[1]} 2"),
    (1, "a {here[1]} 3"),
    (1, "a {here[0]} 4"),
  ]
  expect fuse(lines, max_speed: 400) == "1+2 unconfirmed, 1+3 unconfirmed, 3+4 new"
}

test "a candidate lasts exactly 60 seconds" {
  expect follow([(here, 1), (here, 2), (here, 61), (here, 62)]) == "1+2 unconfirmed, 3+4 new"
  expect follow([(here, 1), (here, 2), (here, 61), (here, 62.000000001)])
    == "1+2 unconfirmed, 3+4 unconfirmed"
}

test "a pair that doesn't agree with the candidate replaces it" {
  expect follow([(here, 1), (here, 2), (there, 20), (there, 21), (here, 40), (here, 41)])
    == "1+2 unconfirmed, 3+4 unconfirmed, 5+6 unconfirmed"
}

// The fates of the messages that come after a track has started here, at 4 seconds.
fn follow_on(stops: [([Str; 2], Time)]) -> Text {
  start: List<([Str; 2], Time)> = [(here, 1), (here, 2), (here, 3), (here, 4)]
  follow(start + stops).trim_prefix("1+2 unconfirmed, 2+3 unconfirmed, 3+4 new, ")
}

test "a track lasts exactly 60 seconds from its last line, even a single" {
  expect follow_on([(here, 64), (here, 124)]) == "5 single, 6 single"
  expect follow_on([(here, 64.000000001)]) == "5 no_partner"
  expect follow_on([(there, 50), (here, 64.000000001)]) == "5 jump, 6 no_partner"
}

test "a single or a jump gets no second reason, and can still be a partner" {
  expect follow_on([(here, 20), (here, 21)]) == "5 single, 5+6 pair"
  expect follow_on([(there, 20), (there, 21)]) == "5 jump, 5+6 jump"

  lines = visits([(here, 1), (here, 2), (here, 3), (here, 4)])
    + [(1, "a {here[0]} 20"), (1, "a {there[0]} 21"), (1, "a {here[0]} 22")]
  expect fuse(lines, max_speed: 400).ends_with("3+4 new, 5 single, 6 jump, 7 single")
}

test "a pair clears the candidate, and a single doesn't" {
  expect follow_on([(there, 15), (there, 16), (here, 27), (here, 38), (there, 49), (there, 50)])
    == "5 jump, 5+6 jump, 7 single, 8 single, 9 jump, 9+10 new"
  expect follow_on([(there, 15), (there, 16), (here, 27), (here, 28), (there, 49), (there, 50)])
    == "5 jump, 5+6 jump, 7 single, 7+8 pair, 9 jump, 9+10 jump"
}

test "messages that don't count confirm nothing" {
  lines: List<(Size, Text)> = [
    (1, "a {even} 1"),
    (1, "a {odd} 1"),
    (2, "a {even} 1.1"),
    (2, "a {odd} 1.1"),
    (1, "a {even} 1.2"),
    (1, "a {odd} 1.2"),
    (3, "a {even} 0.5"),
    (3, "a {odd} 0.5"),
  ]

  expect fuse(lines, per_second: 2, max_speed: 400)
    == "1+2 unconfirmed, 3 heard at 1, 4 heard at 1, 5 too_many, 6 too_many, 7 late, 8 late"
}

// There are few of each thing, so that generated messages often meet. The second and third places
// are on either side of a zone's edge.
table Place | even: Str          | odd: Str {
  holland   | "even 93000 51372" | "odd 74158 50194"
  south     | "even 97649 0"     | "odd 93837 0"
  north     | "even 97670 0"     | "odd 93858 0"
}

type Id = a | b
type Receiver = Int where 1 <= it <= 3
type Step = Int where -1 <= it <= 6

// What's added to a step's whole seconds, so that times fall on each limit and just beside it.
table Nudge     | nanoseconds: Int {
  exact         | 0
  tick_later    | 1
  tick_sooner   | -1
  half_later    | 500_000_000
  little_sooner | -300_000_000
}

data Report { id: Id, is_even: Bool, place: Place, receiver: Receiver, after: Step, nudge: Nudge }

// The model's times are in nanoseconds.
const one_second = 1_000_000_000

table Window | nanoseconds: Int {
  zero       | 0
  usual      | 500_000_000
  wide       | 3_000_000_000
  widest     | 10_000_000_000
}

fn Report.delay(self) -> Int { @after * one_second + @nudge.nanoseconds }

// A transmission, as the model remembers it. It never forgets one.
data Sent { number: Int, report: Report, time: Int, heard_by: List<Int>, was_paired: Bool = false }

// A slow model of the rules, which returns a line for each outcome, in no particular order. It says
// which messages pair, and leaves their decoding to cpr.tests.
fn model(reports: [Report], window: Int, per_second: Size) -> List<Text> {
  var sent = List<Sent>(), said = List<Text>(), time = 1000 * one_second, latest = 0
  var allowed = List<(Int, Int)>()
  for index, report in reports {
    number = index + 1
    time += report.delay()
    if time < latest {
      said.push("{number} late")
      continue
    }

    share = (Int(report.receiver), time / one_second)
    if allowed.count(past => past == share) >= per_second {
      said.push("{number} too_many")
      continue
    }

    allowed.push(share)
    latest = time
    indexes = List.filled_by(sent.size, at => at)
    is_near = sent.map(past => past.report.id == report.id and time - past.time <= 10 * one_second)
    original = indexes.first_where(at => {
      time - sent[at].time <= window
        and sent[at].report.id == report.id
        and sent[at].report.is_even == report.is_even
        and sent[at].report.place == report.place
        and not sent[at].heard_by.has(report.receiver)
    })

    if original is some(at) {
      sent[at].heard_by.push(report.receiver)
      said.push("{number} heard at {time_text(Seconds.units(sent[at].time))}")
      continue
    }

    partner =
      indexes.last_where(at => { is_near[at] and sent[at].report.is_even != report.is_even })
    if partner is some(at) {
      sent[at].was_paired = true
      said.push("{sent[at].number}+{number}")
    }

    was_paired = partner is not none
    sent.push(Sent { number, report, time, heard_by: [report.receiver], was_paired })
  }

  for at, lone in sent {
    if lone.was_paired { continue }
    has_successor = sent[at + 1..].any(next => {
      next.report.id == lone.report.id and next.time - lone.time <= 10 * one_second
    })

    said.push("{lone.number} {if has_successor { "superseded" } else { "no_partner" }}")
  }

  said
}

fn expect_fates_of_model(reports: [Report], window: Window, per_second: Size) {
  var lines = List<(Size, Text)>(), time = 1000 * one_second
  for report in reports {
    time += report.delay()
    fields = if report.is_even { report.place.even } else { report.place.odd }
    lines.push((report.receiver, "{report.id.name} {fields} {Seconds.units(time)}"))
  }

  fates = fuse(lines, Seconds.units(window.nanoseconds), per_second)
    .replace(" different_zones", "")
    .replace(" latitude_out_of_range", "")
  expect fates.split(',').map(fate => copy fate.trim()).sorted().join(", ")
    == model(reports, window.nanoseconds, per_second).sorted().join(", ")
}

test "every message meets the fate that a slow model gives it" (reports: List<Report>) {
  window = each(Window.all)
  expect_fates_of_model(reports, window, 10_000)

  // Whole seconds give many more ties, and gaps of exactly ten seconds.
  expect_fates_of_model(reports.map(report => Report { ..report, nudge: :exact }), window, 10_000)
}

test "so does every message of a flood" (reports: List<Report>, window: Window) {
  // Only the longest step moves on by a second, so that the messages crowd together.
  crowded = reports.map(report => Report { ..report, after: report.after / 6 })
  expect_fates_of_model(crowded, window, each(1, 2, 3))
}

test "a lone message is given up on after ten seconds, without waiting for the end" {
  var fuser = Fuser.new(0.5), outcomes = List<Outcome>()
  for second in 0..100 {
    fuser.add(
      message.parse("id{second} {even} {second}", Origin { receiver: 1, line: 1 }),
      edit outcomes,
    )
  }

  expect outcomes.size == 89
}
