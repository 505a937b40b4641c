// These tests run the real main on a simulated machine, with scripted decoders.
import exec { Script, ScriptStep }
import server/scenarios { CommandResult, run_command, start_command }

with scenarios

// The fields of a pair, and the position that it gives when the even or the odd half is the newer.
const even = "even 93000 51372"
const odd = "odd 74158 50194"
const place = "52.257202 3.919373"
const odd_place = "52.265780 3.938913"

fn decoder(command: Str, steps: List<ScriptStep>, code: Int = 0) {
  Exec.register("/bin/sh", Script { steps, code }, [command])
}

fn on_machine(scene: fn()) { scenarios.run(main, autostart: false, scene) }

test "positions are printed, and everything else is logged with its reason" {
  lines = """
    a {odd} 1
    a {even} 1.5\r

    a odd 131072 2 3
    b even 97649 0 4
    b odd 93858 0 5
    c odd 0 0 6
    """
  on_machine(() => {
    decoder("north", [:stdout(lines)])
    expect run_command("north") == CommandResult {
      stdout: "1.5 a {place}\n",
      stderr: """
        warn: line rejected reason="latitude_over_17_bits" from="1:4" text="a odd 131072 2 3"
        info: decoder finished receiver=1
        warn: pair rejected reason="different_zones" from="1:6" id="b" received="5" partner="1:5"
        warn: message rejected reason="no_partner" from="1:7" id="c" received="6"

        """,
    }
  })
}

test "the position and the time are the newer half's" {
  on_machine(() => {
    decoder("north", [:stdout("a {even} 1\na {odd} 2\na {even} 3\n")])
    expect run_command("north").stdout == "2 a {odd_place}\n3 a {place}\n"
  })
}

test "the earliest copy counts, whichever decoder prints first" {
  (first, second) = each((0s, 1s), (1s, 0s), (0s, 0s))
  on_machine(() => {
    decoder("north", [:sleep(first), :stdout("a {odd} 1\na {even} 2.5\n"), :sleep(1m)])
    decoder("south", [:sleep(second), :stdout("a {even} 2.25\n"), :sleep(1m)])
    result = run_command("north south")
    expect result.stdout == "2.25 a {place}\n"
    expect result.stderr.contains(
      `info: message dropped reason="duplicate" from="1:2" id="a" received="2.5" earliest="2.25"`
    )
  })
}

test "a repeat counts at its earliest time, even for a receiver that missed the one before" {
  on_machine(() => {
    decoder("north", [:stdout("a {even} 1\na {odd} 2\na {odd} 8.1\n")])
    decoder("south", [:stdout("a {odd} 8\n")])
    result = run_command("north south")
    expect result.exit_code == 0 and result.stdout == "2 a {odd_place}\n8 a {odd_place}\n"
    expect result.stderr.contains(
      `reason="duplicate" from="1:3" id="a" received="8.1" earliest="8"`
    )
  })
}

test "a copy comes at most half a second after the one that counted, or --copy-window after it" {
  (option, last_copy, repeat) = each(
    ("", "2.5", "2.500000001"),
    ("--copy-window 0s", "2", "2.000000001"),
    ("--copy-window 3s", "5", "5.1"),
    ("--copy-window 10s", "12", "12.000000001"),
  )

  on_machine(() => {
    decoder("north", [:stdout("a {even} 1\na {odd} 2\n")])
    decoder("south", [:stdout("a {odd} {last_copy}\n")])
    decoder("west", [:stdout("a {odd} {repeat}\n")])
    result = run_command("{option} north south west")
    expect result.exit_code == 0 and result.stderr.count("duplicate") == 1
    expect result.stderr.contains(`reason="duplicate" from="2:1"`)

    // The last repeat counts too, but the even half is too old for it.
    second_track = if last_copy == "12" { "" } else { "{repeat} a {odd_place}\n" }
    expect result.stdout == "2 a {odd_place}\n{second_track}"
  })
}

test "pairs keep their ten seconds, however short the copy window is" {
  on_machine(() => {
    decoder("north", [:stdout("a {even} 1\na {odd} 11\n")])
    decoder("south", [:stdout("a {odd} 11\n")])
    result = run_command("--copy-window 0s north south")
    expect result.stdout == "11 a {odd_place}\n" and result.stderr.contains("duplicate")
  })
}

// When each of three receivers heard a message, in milliseconds after it was sent, if it did.
type Lag = Int where 0 <= it < 400
data Broadcast { lags: (Lag?, Lag?, Lag?), waits: (Lag, Lag, Lag) }
type Broadcasts = List<Broadcast> where it.size <= 12

fn time_text(ms: Int) -> Text {
  "{ms / 1000}.{(ms % 1000).zero_pad(3)}".without_trailing_zeros()
}

test "three decoders at once give each position once, at its earliest time, whatever their delays" (
  broadcasts: Broadcasts,
  stands_still: Bool,
) {
  // The transmitter alternates its flag each half second. If it stands still, it repeats the same
  // two messages. Otherwise its longitude field counts them, so that no two are the same.
  var steps = List.filled(3, List<ScriptStep>()), counted = List<(Int, Int)>(), copies = 0
  for number, broadcast in broadcasts {
    fields = if number % 2 == 0 { "even 93000" } else { "odd 74158" }
    longitude = if stands_still { 0 } else { number }
    lags = [broadcast.lags.0, broadcast.lags.1, broadcast.lags.2]
    waits = [broadcast.waits.0, broadcast.waits.1, broadcast.waits.2]
    var times = List<Int>()
    for receiver in 0..3 {
      lag = lags[receiver] else continue
      time = 1000 + number * 500 + lag
      times.push(time)
      steps[receiver].push(:sleep(waits[receiver] * 1ms))
      steps[receiver].push(:stdout("a {fields} {longitude} {time_text(time)}\n"))
    }

    counted.push((number % 2, times.min() else continue))
    copies += times.size - 1
  }

  // All of it happens within ten seconds, so a message pairs if the other flag has been heard.
  var expected = List<Text>()
  for at, (flag, time) in counted {
    if counted[..at].any(earlier => earlier.0 != flag) { expected.push(time_text(time)) }
  }

  on_machine(() => {
    for receiver, script in steps { decoder("receiver{receiver}", script) }
    result = run_command("--wait 10s receiver0 receiver1 receiver2")
    expect result.exit_code == 0 and not result.stderr.contains("late")
    expect result.stdout.lines().map(line => copy line.cut(' ').0) == expected
    expect result.stderr.count(`reason="duplicate"`) == copies
  })
}

test "lines may arrive in pieces, from several decoders at once" {
  on_machine(() => {
    decoder("north", [:stdout("a odd 741"), :sleep(200ms), :stdout("58 50194 1\n")])
    decoder("south", [:stdout("a ev"), :sleep(100ms), :stdout("en 93000 51372 2\n")])
    expect run_command("north south").stdout == "2 a {place}\n"
  })
}

test "a quiet receiver only delays the feed by the wait" {
  on_machine(() => {
    decoder("north", [:stdout("a {odd} 1\na {even} 2\n"), :sleep(1h)])
    decoder("south", [:sleep(1h)])
    process = start_command("north south")
    expect process.wait_for_exit(1.9s) is none and process.stdout() == ""
    expect process.wait_for_exit(200ms) is none and process.stdout() == "2 a {place}\n"
  })
}

test "a copy that misses the wait is late, and a longer wait lets it in" {
  on_machine(() => {
    decoder("north", [:stdout("a {odd} 1\na {even} 2.5\n")])
    decoder("south", [:sleep(5s), :stdout("a {even} 2\n")])
    hurried = run_command("north south")
    expect hurried.stdout == "2.5 a {place}\n"
      and hurried.stderr.contains(`reason="late" from="2:1"`)
    expect run_command("--wait 6s north south").stdout == "2 a {place}\n"
  })
}

test "a line that its decoder prints out of order is late, however long the wait" {
  on_machine(() => {
    decoder("north", [
      :stdout("a {odd} 1\nb odd 1 1 3\nb odd 1 2 3.1\n"),
      :sleep(100ms),
      :stdout("a {even} 2.9\n"),
    ])

    result = run_command("--wait 1h north")
    expect result.stdout == "" and result.stderr.contains(`reason="late" from="1:4"`)
  })
}

test "a receiver that's far ahead is left unread until the other catches up, and loses nothing" {
  set_time_limit(120s)

  // The bad line is logged as soon as it's read, and is well past the 50,000 that may be held.
  var backlog = ""
  for second in 1..=60_000 {
    backlog.add("a {if second % 2 == 0 { even } else { odd }} {second}\n")
  }

  on_machine(() => {
    decoder("north", [:stdout(backlog), :stdout("nonsense\n"), :sleep(1h)])
    decoder("south", [:sleep(1m)])
    process = start_command("--wait 10m north south")
    expect process.wait_for_exit(59s) is none and process.stderr() == ""
    expect process.wait_for_exit(2h) == 0 and process.stderr().contains(`from="1:60001"`)
    expect process.stdout().count("\n") == 59_999
  })
}

test "a decoder that floods one receive time is left unread, and the others aren't" {
  set_time_limit(120s)

  // A bad line is logged as soon as it's read, so the log shows how far each decoder has been read.
  on_machine(() => {
    decoder("north", [:stdout("x {odd} 1\n".repeat(60_000)), :stdout("nonsense\n"), :sleep(1h)])
    decoder("south", [:sleep(1s), :stdout("a {odd} 2\n"), :sleep(1s), :stdout("?\n"), :sleep(1h)])
    decoder("quiet", [:sleep(1h)])
    process = start_command("--wait 10m north south quiet")
    expect process.wait_for_exit(1m) is none
    expect process.stderr()
      == `warn: line rejected reason="not_five_words" from="2:2" text="?"` + "\n"
  })
}

// The even half is the receiver's 10,000th message in its second, and the odd half is one too many.
fn one_too_many() -> Text {
  "x even 1 1 5\n".repeat(9999) + "a {even} 5.5\na {odd} 5.9\n"
}

test "a receiver may send 10,000 messages in a second, and starts afresh in the next" {
  set_time_limit(120s)

  on_machine(() => {
    decoder("north", [:stdout(one_too_many()), :stdout("a {odd} 6\n")])
    result = run_command("--wait 1h north")
    expect result.exit_code == 0 and result.stdout == "6 a {odd_place}\n"
    expect result.stderr.lines().filter(line => line.contains("too_many"))
      == [`warn: message rejected reason="too_many" from="1:10001" id="a" received="5.9"`]
  })
}

test "a message that's one too many doesn't make another receiver's a duplicate" {
  set_time_limit(120s)

  on_machine(() => {
    decoder("north", [:stdout(one_too_many())])
    decoder("south", [:stdout("a {odd} 5.95\n")])
    result = run_command("--wait 1h north south")
    expect result.exit_code == 0 and result.stdout == "5.95 a {odd_place}\n"
    expect result.stderr.count("too_many") == 1
  })
}

test "bad lines and times in the future don't spend the allowance, and keep their reasons" {
  set_time_limit(120s)

  on_machine(() => {
    // The flood is read at first, when its time is too far ahead, and the pair when it no longer
    // is.
    time = Clock.now().seconds() + 60
    flood = "x {even} {time}\nx even 1 131072 {time}\n".repeat(10_001)
    decoder("north", [:stdout(flood), :sleep(1m), :stdout("a {odd} {time}\na {even} {time}\n")])
    result = run_command("north")
    expect result.stdout == "{time} a {place}\n" and not result.stderr.contains("too_many")
    expect result.stderr.count("future_time") == 10_001 and result.stderr.count("17_bits") == 10_001
  })
}

test "the others carry on when a decoder fails" {
  on_machine(() => {
    decoder("north", [:stdout("a {odd} 1\n")], code: 7)
    decoder("south", [:sleep(1m), :stdout("a {even} 2\n")])
    expect run_command("north south") == CommandResult {
      exit_code: 1,
      stdout: "2 a {place}\n",
      stderr: """
        error: decoder failed receiver=1 reason="exit code 7"
        info: decoder finished receiver=2

        """,
    }
  })
}

test "a line that a dying decoder didn't finish isn't used" {
  on_machine(() => {
    decoder("north", [:stdout("a {odd} 1\na {even} 2")], code: 1)
    result = run_command("north")
    expect result.stdout == "" and result.stderr.contains(`reason="cut_off" from="1:2"`)
  })
}

test "a line may have up to 1 MiB, and a longer one is logged and skipped" {
  line = "a {odd} 1\n".pad_start(1 << 20)
  on_machine(() => {
    decoder("north", [:stdout("{line} {line}a {even} 2\nnonsense\n  {line.trim_suffix("\n")}")])
    expect run_command("north") == CommandResult {
      stdout: "2 a {place}\n",
      stderr: """
        warn: line rejected reason="too_long" from="1:2" text=""
        warn: line rejected reason="not_five_words" from="1:4" text="nonsense"
        info: decoder finished receiver=1
        warn: line rejected reason="too_long" from="1:5" text=""

        """,
    }
  })
}

test "an id may have up to 64 bytes, however few characters they make" {
  id = "é".repeat(32)
  on_machine(() => {
    decoder("north", [:stdout("{id} {even} 1\n{id} {odd} 2\n{id}x {even} 3\n{id}x {odd} 4\n")])
    result = run_command("north")
    expect result.exit_code == 0 and result.stdout == "2 {id} {odd_place}\n"
    expect result.stderr.count(`reason="bad_id"`) == 2
  })
}

test "a time in the future is rejected, and doesn't make what follows late" {
  on_machine(() => {
    now = Clock.now().seconds()
    decoder("north", [:stdout("b {odd} {now + each(4, 1_000_000_000)}\n")])
    decoder("south", [:sleep(3s), :stdout("a {odd} {now + 2}\na {even} {now + 3}\n")])
    result = run_command("north south")
    expect result.stdout == "{now + 3} a {place}\n"
    expect result.stderr.contains(`reason="future_time" from="1:1"`)
  })
}

test "a clock that's ahead by less than the wait is accepted" {
  on_machine(() => {
    now = Clock.now().seconds()
    decoder("north", [:stdout("a {odd} {now}\na {even} {now + 2}\n")])
    expect run_command("north").stdout == "{now + 2} a {place}\n"
  })
}

test "a signal uses what's held, gives reasons for the rest, and stops the decoders" {
  number = each(1, 2, 15)
  on_machine(() => {
    decoder("north", [:stdout("a {odd} 1\na {even} 2\nb {odd} 3\nb {even} 4"), :sleep(1h)])
    decoder("south", [:sleep(1h)])
    process = start_command("north south")
    expect process.wait_for_exit(1s) is none and process.stdout() == ""
    process.signal(match number {
      1 => :hup
      2 => :int
      else => :term
    })

    expect process.wait_for_exit(1s) == 128 + number and process.stdout() == "2 a {place}\n"
    expect process.stderr().contains(`reason="no_partner" from="1:3"`)
    expect process.stderr().contains(`reason="cut_off" from="1:4"`)

    // Each decoder is asked to stop, and woken in case it's suspended, before its group is killed.
    expect Exec.signals == [:term, :cont, :term, :cont, :kill, :kill]
  })
}

test "a reader that goes away stops the decoders" {
  on_machine(() => {
    decoder("north", [:stdout("a {odd} 1\na {even} 2\n"), :sleep(1h)])
    process = start_command("north")
    process.close_output()
    expect process.wait_for_exit(1m) == 141 and Exec.signals == [:term, :cont, :kill]
  })
}

test "a copy window that isn't from 0s to 10s is a wrong command line" {
  window = each("10001ms", "10.000001s", "-1us", "1h", "3", "soon")
  on_machine(() => {
    result = run_command("--copy-window={window} north")
    expect result.exit_code == 2 and result.stdout == "" and result.stderr.contains("--copy-window")
  })
}

// Runs one decoder that prints these lines, with --max-speed.
fn run_at_speed(speed: Int, lines: Str) -> CommandResult {
  decoder("north", [:stdout(lines)])
  run_command("--max-speed {speed} north")
}

test "one corrupted message doesn't start a track" {
  on_machine(() => {
    lines = """
      a even 91750 51118 1
      a odd 72745 57890 2
      a even 91750 51118 3
      a odd 72745 49698 4
      a even 91750 51118 5
      a odd 72745 49698 6

      """
    expect run_at_speed(400, lines) == CommandResult {
      stdout: "6 a 52.200002 3.899990 new\n",
      stderr: """
        info: decoder finished receiver=1
        warn: pair rejected reason="unconfirmed" from="1:2" id="a" received="2" partner="1:1"
        warn: pair rejected reason="unconfirmed" from="1:3" id="a" received="3" partner="1:2"
        warn: pair rejected reason="unconfirmed" from="1:4" id="a" received="4" partner="1:3"
        warn: pair rejected reason="unconfirmed" from="1:5" id="a" received="5" partner="1:4"

        """,
    }
  })
}

test "two pairs that agree replace a track that's far away" {
  on_machine(() => {
    result = run_at_speed(400, """
      a even 91750 51118 1
      a odd 72745 49698 2
      a even 91750 51118 3
      a odd 72745 49698 4
      a even 8738 36482 20
      a odd 122188 32185 21
      a even 8738 36482 22
      a odd 122188 32185 23
      a even 8782 36482 24
      """)
    expect result.exit_code == 0 and result.stdout == """
      4 a 52.200002 3.899990 new
      23 a 48.399989 11.799967 new
      24 a 48.402008 11.800021 pair

      """
    expect result.stderr.contains(
      `pair rejected reason="jump" from="1:6" id="a" received="21" partner="1:5"`
    )
  })
}

test "a track goes on by pairs and singles, from the copies that count" {
  on_machine(() => {
    decoder("north", [
      :stdout("""
        a even 91750 51118 1
        a odd 72788 49698 2
        a even 91838 51118 3
        a odd 72874 49698 4.2
        a even 91925 51118 5
        a even 92799 51118 25.3

        """),
    ])
    decoder("south", [
      :stdout("""
        a odd 72788 49698 2.1
        a even 91838 51118 3.1
        a odd 72874 49698 4
        a even 92799 51118 25

        """),
    ])
    result = run_command("--max-speed 400 north south")
    expect result.exit_code == 0 and result.stdout == """
      4 a 52.206007 3.899990 new
      5 a 52.207993 3.899994 pair
      25 a 52.248001 3.899994 single

      """
    expect result.stderr.count("unconfirmed") == 2 and not result.stderr.contains("no_partner")
  })
}

test "each transmitter's track and candidate last 60 seconds" {
  on_machine(() => {
    decoder("north", [
      :stdout("""
        a even 45875 76022 1
        a odd 58218 20972 2
        a even 45875 76022 3
        a odd 58218 20972 4
        a odd 56070 20972 64
        a odd 53922 20972 124.000000001

        """),
    ])
    decoder("south", [
      :stdout("""
        b even 100489 101581 1
        c even 100489 101581 1
        b odd 85707 128451 2
        c odd 85707 128451 2
        b even 102673 101581 61
        c even 102673 101581 61
        b odd 87855 128451 62
        c odd 87855 128451 62.000000001

        """),
    ])
    result = run_command("--max-speed 400 north south")
    expect result.exit_code == 0 and result.stdout == """
      4 a -33.899991 151.200027 new
      62 b 40.700016 -73.799973 new
      64 a -33.999986 151.200027 single

      """
    expect result.stderr.contains(`reason="no_partner" from="1:6"`)
  })
}

test "a corrupted message is a jump, and the good half of its next pair is a single" {
  on_machine(() => {
    result = run_at_speed(400, """
      a even 91750 51118 1
      a odd 72745 49698 2
      a even 91750 51118 3
      a odd 72745 49698 4
      a even 91750 59310 5
      a odd 72788 49698 6
      a even 91838 51118 7
      a odd 72831 49698 8
      a even 91838 59310 9

      """)
    expect result.exit_code == 0 and result.stdout == """
      4 a 52.200002 3.899990 new
      6 a 52.202004 3.899990 single
      7 a 52.204010 3.899994 pair
      8 a 52.204005 3.899990 pair

      """
    expect result.stderr.count(`pair rejected reason="jump"`) == 3
    expect not result.stderr.contains("message rejected")
  })
}

test "singles carry a track over a zone's edge and the date line" {
  on_machine(() => {
    result = run_at_speed(400, """
      a even 97627 36409 1
      a odd 93815 29127 2
      a even 97627 36409 3
      a odd 93815 29127 4
      a even 97692 29127 5
      a odd 93923 21845 6
      b even 10923 65328 11
      b odd 17294 130868 12
      b even 10923 65328 13
      b odd 17294 130868 14
      b odd 17294 408 30

      """)
    expect result.exit_code == 0 and result.stdout == """
      4 a 10.468993 19.999995 new
      5 a 10.471985 19.999995 single
      6 a 10.474021 19.999984 pair
      14 b -17.500010 179.989995 new
      30 b -17.500010 -179.979989 single

      """
    expect result.stderr.contains(`reason="different_zones" from="1:5"`)
  })
}

test "reach is the same to the north and to the east" {
  on_machine(() => {
    result = run_at_speed(100, """
      a even 10923 105586 1
      b even 10923 105586 1
      c even 10923 105586 1
      d even 10923 105586 1
      a odd 119967 101945 2
      b odd 119967 101945 2
      c odd 119967 101945 2
      d odd 119967 101945 2
      a even 10923 105586 3
      b even 10923 105586 3
      c even 10923 105586 3
      d even 10923 105586 3
      a odd 119967 101945 4
      b odd 119967 101945 4
      c odd 119967 101945 4
      d odd 119967 101945 4
      a odd 120448 101945 24
      b odd 120453 101945 24
      c odd 119967 102408 24
      d odd 119967 102414 24

      """)
    expect result.exit_code == 0 and result.stdout == """
      4 a 60.499987 10.000011 new
      4 b 60.499987 10.000011 new
      4 c 60.499987 10.000011 new
      4 d 60.499987 10.000011 new
      24 a 60.522378 10.000011 single
      24 c 60.499987 10.045428 single

      """
    expect result.stderr.contains(`message rejected reason="jump" from="1:18" id="b" received="24"`)
    expect result.stderr.count("message rejected") == 2
  })
}

test "a speed is a whole number from 1 to 1000, and anything else is a wrong command line" {
  speed = each("0", "1001", "-1", "400.5", "400.0", "4e2", "0x10", "1_000", "400m", "fast", "")
  on_machine(() => {
    result = run_command("--max-speed={speed} north")
    expect result.exit_code == 2 and result.stdout == "" and result.stderr.contains("--max-speed")
    expect run_at_speed(1, "").exit_code == 0 and run_at_speed(1000, "").exit_code == 0
  })
}

// Runs one decoder that prints these lines.
fn run_with(options: Str, lines: Str) -> CommandResult {
  decoder("north", [:stdout(lines)])
  run_command("{options} north")
}

test "a position is left out until exactly --every after the last printed line" {
  on_machine(() => {
    result = run_with(
      "--every 5s",
      """
        a even 91794 51118 1
        a odd 72831 49698 2
        a even 91925 51118 4
        a odd 73046 49698 6.999999999
        a even 92056 51118 7
        a odd 73218 49698 11
        a even 92318 51118 13
        a odd 73475 49698 17
        a even 92537 51118 18
        a odd 73604 49698 20

        """,
    )
    expect result.exit_code == 0 and result.stdout == """
      2 a 52.204005 3.899990
      7 a 52.213989 3.899994
      13 a 52.225983 3.899994
      18 a 52.236008 3.899994

      """
    expect result.stderr == """
      info: decoder finished receiver=1
      info: position dropped reason="thinned" from="1:3" id="a" received="4" partner="1:2"
      info: position dropped reason="thinned" from="1:4" id="a" received="6.999999999" partner="1:3"
      info: position dropped reason="thinned" from="1:6" id="a" received="11" partner="1:5"
      info: position dropped reason="thinned" from="1:8" id="a" received="17" partner="1:7"
      info: position dropped reason="thinned" from="1:10" id="a" received="20" partner="1:9"

      """
  })
}

test "each transmitter is thinned by itself, and a thinned message's copy is still a duplicate" {
  on_machine(() => {
    decoder("north", [
      :stdout("""
        a even 91794 51118 1
        a odd 72831 49698 2
        a even 92047 51118 6.8
        a odd 73089 49698 8

        """),
    ])
    decoder("south", [
      :stdout("""
        b even 45963 76022 2
        b odd 58347 20972 3
        b even 46181 76022 7
        a even 92047 51118 7.1
        b odd 58583 20972 8.5

        """),
    ])
    result = run_command("--every 5s north south")
    expect result.exit_code == 0 and result.stdout == """
      2 a 52.204005 3.899990
      3 b -33.893986 151.200027
      8 a 52.216016 3.899990
      8.5 b -33.883000 151.200027

      """
    expect result.stderr.count("thinned") == 2
    expect result.stderr.contains(`reason="duplicate" from="2:4"`)
  })
}

test "a thinned track's lines keep their words, and a thinned single has no partner" {
  on_machine(() => {
    result = run_with(
      "--every 10s --max-speed 400",
      """
        a even 91794 51118 1
        a odd 72831 49698 2
        a even 91881 51118 3
        a odd 72917 49698 4
        a even 91969 51118 5
        a odd 73132 49698 9
        a even 92362 51118 14
        a even 92624 51118 20
        a even 92843 51118 25
        a odd 74034 49698 30
        a even 93280 51118 35

        """,
    )
    expect result.exit_code == 0 and result.stdout == """
      4 a 52.208009 3.899990 new
      14 a 52.227997 3.899994 pair
      25 a 52.250015 3.899994 single
      35 a 52.270020 3.899994 pair

      """
    expect result.stderr.contains(`reason="thinned" from="1:8" id="a" received="20"` + "\n")
    expect result.stderr.count("thinned") == 4 and not result.stderr.contains("message rejected")
  })
}

test "a position that's left out still moves its track" {
  on_machine(() => {
    result = run_with(
      "--every 20s --max-speed 400",
      """
        a even 91750 51118 1
        a odd 72745 49698 2
        a even 91750 51118 3
        a odd 72745 49698 4
        a even 91750 51118 22
        a odd 72745 49698 23
        a odd 73257 49698 24
        a odd 72745 49698 25

        """,
    )
    expect result.exit_code == 0 and result.stdout == """
      4 a 52.200002 3.899990 new
      25 a 52.200002 3.899990 pair

      """
    expect result.stderr.contains(`reason="jump" from="1:7"`)
  })
}

test "--every 0s leaves nothing out, even at the same time" {
  on_machine(() => {
    result = run_with(
      "--every 0s",
      """
        a even 91750 51118 1
        a odd 72745 49698 2
        a even 91753 51118 2
        a odd 72749 49698 2.1

        """,
    )
    expect result.exit_code == 0 and result.stdout == """
      2 a 52.200002 3.899990
      2 a 52.200119 3.899994
      2.1 a 52.200188 3.899990

      """
  })
}

test "a refused pair doesn't start the interval" {
  on_machine(() => {
    result = run_with(
      "--every 30s",
      """
        a even 97655 83777 1
        a odd 93850 80937 2
        a even 97668 82357 3
        a odd 93880 80937 10
        a even 97758 82357 32
        a odd 93966 80937 33

        """,
    )
    expect result.exit_code == 0 and result.stdout == """
      3 a 10.470886 3.900004
      33 a 10.476022 3.900002

      """
    expect result.stderr.contains(`reason="different_zones" from="1:2"`)
  })
}

test "the interval goes by receive time, however the lines arrive" {
  on_machine(() => {
    decoder("north", [
      :stdout("a {odd} 1\na {even} 2\n"),
      :sleep(1m),
      :stdout("a {even} 2.4\n"),
      :sleep(1m),
      :stdout("a {even} 2.5\n"),
    ])
    expect run_command("--every 500ms north").stdout == "2 a {place}\n2.5 a {place}\n"
  })
}

// Runs a decoder whose lines come after a track has started at 4 seconds, and returns the result
// without that first line.
fn run_after_start(options: Str, lines: Str) -> CommandResult {
  start = "a even 91750 51118 1\na odd 72745 49698 2\na even 91750 51118 3\na odd 72745 49698 4\n"
  result = run_with(options, start + lines)
  rest = result.stdout.strip_prefix("4 a 52.200002 3.899990 new\n") else panic("a track starts")
  CommandResult { ..result, stdout: rest }
}

test "a track that restarted far away between two lines is printed as new, and never as a pair" {
  lines = """
    a even 8738 36482 20
    a odd 122188 32185 21
    a even 8738 36482 22
    a odd 122188 32185 23
    a even 8782 36482 24
    a even 8782 36482 44
    """
  on_machine(() => {
    expect run_after_start("--every 20s --max-speed 400", lines).stdout
      == "24 a 48.402008 11.800021 new\n44 a 48.402008 11.800021 single\n"
  })
}

test "over 60 seconds after the last line, a single is left out, and a pair is printed as new" {
  (time, printed) = each(
    ("64", "64 a 52.199982 3.899994 single\n"),
    ("64.000000001", "65 a 52.200002 3.899990 new\n"),
  )

  on_machine(() => {
    result = run_after_start(
      "--every 20s --max-speed 400",
      "a even 91750 51118 20\na even 91750 51118 {time}\na odd 72745 49698 65\n",
    )
    expect result.stdout == printed
    expect result.stderr.count("thinned") == 2 and not result.stderr.contains("message rejected")
  })
}

test "steps that are each within reach don't add up to a pair or a single that isn't" {
  // Each message is about 400 metres north of the one before.
  (lines, printed) = each(
    ("a even 91830 51118 5\na odd 72902 49698 6\n", "6 a 52.207311 3.899990 new\n"),
    ("a even 91830 51118 5\na even 91910 51118 16\n", ""),
  )

  on_machine(() => {
    expect run_after_start("--every 2s --max-speed 1", lines).stdout == printed
  })
}

test "a pair keeps its word after a new that was left out, if it follows from the last line" {
  // The track restarts 700 km away, and then again where it began.
  lines = """
    a even 8738 36482 15
    a odd 122188 32185 15
    a even 8738 36482 16
    a odd 122188 32185 16
    a even 91750 51118 27
    a odd 72745 49698 27
    a even 91750 51118 28
    a odd 72745 49698 28
    a odd 72745 49698 34
    """
  on_machine(() => {
    result = run_after_start("--every 30s --max-speed 400", lines)
    expect result.stdout == "34 a 52.200002 3.899990 pair\n" and result.stderr.count("thinned") == 2
  })
}

test "an interval that isn't from 0s to 30s is a wrong command line" {
  interval = each("30001ms", "30.000001s", "-1us", "1m", "3", "often", "")
  on_machine(() => {
    result = run_with("--every={interval}", "a {odd} 1\na {even} 2\n")
    expect result.exit_code == 2 and result.stdout == "" and result.stderr.contains("--every")
  })
}

test "a wrong command line exits with 2" {
  on_machine(() => {
    expect run_command("").exit_code == 2
    expect run_command("--wait=-1s north").exit_code == 2
    expect run_command("--help").stdout.contains("DECODER")
  })
}
