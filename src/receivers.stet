// The event loop. It runs every receiver's decoder, and passes what they print through the merge
// and the fuser, and then through the thinning.
import children { Children }
import exec
import streams { LineReader, LineTooLong }
import tasks
import ./duplicates { CopyWindow }
import ./fuser { Fuser }
import ./merge { Merge }
import ./message { Flaw, Message, Origin }
import ./outcome { Outcome, are_in_order, is_settled }
import ./reach { Speed }
import ./report
import ./thinning { Interval, Thinning }

// How long a decoder has to release its radio, between SIGTERM and SIGKILL.
pub const grace = 2s

// A decoder that never ends its line would otherwise use up the memory that every receiver needs.
// A message takes about 50 bytes.
const max_line_bytes = 1 << 20

type Feed {
  decoders: Children<Size>,
  // There's one for each receiver whose stream hasn't ended.
  readers: Map<Size, LineReader>,
  merge: Merge,
  fuser: Fuser,
  // This is none if nothing is to be left out.
  thinning: Thinning? = none,
  has_failed_decoder: Bool = false,
}

spec fn was_parsed(heard: Message) -> Bool {
  any message.parse(_, _) returned parsed { parsed == heard }
}

// Whether the calls so far have handed the report a position or a reason for the message.
spec fn is_reported(heard: Message) -> Bool {
  (any report.log_unused(logged, _) returned _ { logged == heard })
    or (any report.publish(outcomes) returned _ { is_settled(heard, outcomes) })
}

// Whether the message is still on its way through the merge or the fuser.
spec fn Feed.holds(self, heard: Message) -> Bool {
  @merge.waiting().has(heard) or @fuser.owes(heard)
}

// Whether every message that was in `before`, or has been parsed since, is held or reported.
spec fn Feed.accounts_for_all(self, before: Feed) -> Bool {
  (every heard: Message {
    if before.holds(heard) { @holds(heard) or is_reported(heard) }
  }) and (every heard: Message { not was_parsed(heard) or @holds(heard) or is_reported(heard) })
}

// Whether the merge only waits for streams that are being read.
spec fn Feed.reads_all(self) -> Bool {
  every receiver: Size {
    if @merge.is_open(receiver) { @readers.has(receiver) }
  }
}

// Whether the thinning has seen no line from after the fuser's time.
spec fn Feed.is_in_step(self) -> Bool {
  if @thinning is some(thinner) { thinner.now <= @fuser.now }
}

// Runs the shell commands until they've all ended, or the task is canceled. Returns false if any of
// them failed, and fails if the tracks can't be written.
pub fn run(
  commands: [Text],
  wait: Duration,
  copy_window: CopyWindow,
  max_speed: Speed?,
  interval: Interval,
) -> Bool {
  // No message vanishes, even after a signal.
  claim if succeeds {
    every heard: Message { not was_parsed(heard) or is_reported(heard) }
  }

  // Tracks only come from the fuser's outcomes.
  claim never uses Stdout except [report.publish]

  var feed = Feed {
    decoders: Children<Size>.new(0),  // They're sent no input.
    readers: Map(),
    merge: Merge.new(commands.size, wait),
    fuser: Fuser.new(copy_window, max_speed: max_speed),
    thinning: if interval > 0 { Thinning.new(interval, max_speed) } else { none },
  }

  for index, command in commands {
    invariant every receiver: Size {
      if feed.merge.is_open(receiver) {
        feed.readers.has(receiver) or index < receiver <= commands.size
      }
    }

    feed.start(index + 1, command)
  }

  feed.follow() catch e {
    feed.decoders.stop_all()
    fail e
  }

  feed.decoders.stop_all()
  not feed.has_failed_decoder
}

fn Feed.start(edit self, receiver: Size, command: Str) {
  // As a tree, every part of a pipeline is stopped along with its shell. It gets its grace period
  // even if this program is killed before it can stop the decoders.
  options = exec.Start {
    output: :pipe,
    error: :inherit,
    group: :tree(0s),
    parent_death_signal: :term,
    ends_group: :after(grace),
  }

  started = exec.start(exec.any_shell("/bin/sh", command), options)
  if not @decoders.add(receiver, started, stop: exec.StopOptions { grace }) {
    panic("each receiver has its own number")
  }

  @readers[receiver] = LineReader.new(max_line_bytes)
}

fn Feed.follow(edit self) {
  proved require @reads_all() and @is_in_step()
  claim if succeeds {
    every heard: Message { not was_parsed(heard) or is_reported(heard) }
  }

  while not @decoders.is_empty() and not tasks.is_canceled() {
    invariant @reads_all() and @is_in_step()
    invariant every heard: Message { not was_parsed(heard) or @holds(heard) or is_reported(heard) }

    @run_round()
  }

  // After a signal, the messages that are still held get their positions or their reasons too.
  open = @readers.keys()
  for at, receiver in open {
    invariant every other: Size {
      if @merge.is_open(other) { open[at..].has(other) }
    }

    invariant every heard: Message { not was_parsed(heard) or @holds(heard) or is_reported(heard) }

    @close(receiver, is_finished: false)
  }

  @publish_ready(Clock.monotonic())

  var outcomes = List<Outcome>()
  @fuser.finish(edit outcomes)
  report.publish(outcomes)
}

fn Feed.run_round(edit self) {
  proved require @is_in_step()
  claim @is_in_step()
  claim if succeeds { @accounts_for_all(old self) }
  claim if (old self).reads_all() { @reads_all() }

  // However long the program is held up, the merge is only given a time after which the decoders
  // were polled. So the hold-up can't make a receiver look quiet.
  claim before Merge.next(_, now) {
    not after read_clock() returned time { time < now or Children.wait never called }
  }

  began = read_clock()
  @read_round()
  @publish_ready(began)
}

// This has a name so that a claim can tell it from the readings that `Children.wait` takes.
fn read_clock() -> MonotonicTime { Clock.monotonic() }

// Waits until a decoder has news or a held message is due.
fn Feed.read_round(edit self) {
  claim @accounts_for_all(old self)
  claim if (old self).reads_all() { @reads_all() }

  for receiver in @readers.keys() {
    @decoders.pause(receiver, :output, not @merge.start_round(receiver))
  }

  time_left = if @merge.due() is some(due) { max(due - Clock.monotonic(), 0s) } else { forever }
  tasks.limit_waits(time_left, () => @decoders.wait())
  while @decoders.next() is some(event) {
    invariant @accounts_for_all(old self)

    match take event {
      :output(receiver, bytes) => @read_lines(receiver, bytes)
      :exited(receiver, result) => {
        report.log_exit(receiver, result)
        if result.status is not :exited(0) { @has_failed_decoder = true }
        @close(receiver, is_finished: result.output_if_ok() is not none)
      }
      :error(_, _) | :writable(_) => panic("only a decoder's output is a pipe")
    }
  }
}

// The last line may have no line ending. Unless the decoder finished, it may then have lost some
// digits of its time, and still look like a message.
fn Feed.close(edit self, receiver: Size, is_finished: Bool) {
  claim @accounts_for_all(old self)
  claim every other: Size {
    @merge.is_open(other) == (other != receiver and (old @merge).is_open(other))
  }

  claim if (old self).reads_all() { @reads_all() }

  var reader = @readers.swap_remove(receiver) else panic("a stream only ends once")
  var no_bytes = List<u8>()
  if next_line(edit reader, edit no_bytes, receiver, has_ended: true) {
    origin = Origin { receiver, line: reader.number }
    if is_finished {
      admit(edit @merge, reader.line(), origin)
    } else {
      report.log_bad_line(reader.line(), origin, :cut_off)
    }
  }

  @merge.close(receiver)
}

fn Feed.read_lines(edit self, receiver: Size, take bytes: List<u8>) {
  claim @accounts_for_all(old self)
  claim if (old self).reads_all() { @reads_all() }

  edit reader = @readers.get(receiver) else panic("a stream that has ended is silent")
  while next_line(edit reader, edit bytes, receiver, has_ended: false) {
    admit(edit @merge, reader.line(), Origin { receiver, line: reader.number })
  }
}

// Adds a line's message to the merge, or logs why it can't be used.
fn admit(edit merging: Merge, line: [u8], origin: Origin) {
  claim line.trim().is_empty() or message.parse returned _ or report.log_bad_line called
  claim every heard: Message {
    not was_parsed(heard) or merging.waiting().has(heard) or is_reported(heard)
  }

  claim every heard in (old merging).waiting() { merging.waiting().has(heard) }
  claim every receiver: Size { merging.is_open(receiver) == (old merging).is_open(receiver) }

  if line.trim().is_empty() { return }
  heard = message.parse(line, origin) catch Flaw(flaw) {
    return report.log_bad_line(line, origin, flaw)
  }

  if merging.is_too_far_ahead(heard.time, Clock.now()) {
    return report.log_unused(heard, :future_time)
  }

  merging.add(heard, Clock.monotonic())
}

// Moves to the next line that isn't too long. Returns false if there's none yet.
fn next_line(
  edit reader: LineReader,
  edit bytes: List<u8>,
  receiver: Size,
  has_ended: Bool,
) -> Bool {
  loop {
    return reader.next_from_buffer(edit bytes, has_ended) catch LineTooLong(long) {
      report.log_bad_line([], Origin { receiver, line: long.number }, :too_long)
      continue
    }
  }
}

fn Feed.publish_ready(edit self, now: MonotonicTime) {
  proved require @is_in_step()
  claim @is_in_step()
  claim if succeeds { @accounts_for_all(old self) }
  claim @merge.has_streams_of(old @merge)
  claim if every receiver: Size { not @merge.is_open(receiver) } { @merge.waiting().size == 0 }

  // The fuser is given just what leaves the merge, each message once and in that order, and its
  // outcomes are reported once.
  claim before Fuser.add(_, heard, _) {
    last Merge.next returned some(released)
      and released == heard
      and Fuser.add.calls.size + 1 == Merge.next.calls.size
  }

  claim if succeeds { Fuser.add.calls.size + 1 == Merge.next.calls.size }
  claim report.publish.calls.size == 1

  // With --every, what's reported is just what the thinning passed on.
  claim if succeeds and old @thinning is some(before) {
    @thinning is some(after)
      and any report.publish(reported) returned _ { after.passed == before.passed + reported }
  }

  var outcomes = List<Outcome>()
  while @merge.next(now) is some(heard) {
    invariant every held: Message {
      if (old self).holds(held) { @holds(held) or is_settled(held, outcomes) }
    }

    invariant old @fuser.now <= @fuser.now and are_in_order(outcomes, old @fuser.now)
    invariant every fate in outcomes {
      if fate.printed_message() is some(printed) { printed.time <= @fuser.now }
    }

    @fuser.add(heard, edit outcomes)
    if outcomes.last() is some(:unused(rejected, :too_many)) and rejected == heard {
      @merge.note_too_many(heard, now)
    }
  }

  if edit @thinning is some(thinner) { thinner.thin(edit outcomes) }
  report.publish(outcomes)
}
