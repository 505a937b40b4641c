// The event loop. It runs every receiver's decoder, and passes what they print through the merge
// and the fuser.
import children { Children }
import exec
import streams { LineReader }
import system
import tasks
import ./fuser { Fuser }
import ./merge { Merge }
import ./message { Flaw, Origin }
import ./outcome { Outcome }
import ./report

// How long a decoder has to release its radio, between SIGTERM and SIGKILL.
const grace = 2s

type Feed {
  decoders: Children<Size>,
  // There's one for each receiver whose stream hasn't ended.
  readers: Map<Size, LineReader>,
  merge: Merge,
  fuser: Fuser,
  has_failed_decoder: Bool = false,
}

// Runs the shell commands until they've all ended. Returns false if any of them failed, and fails
// if the tracks can't be written.
pub fn run(commands: [Text], wait: Duration) -> Bool {
  var feed = Feed {
    decoders: Children<Size>.new(0),  // They're sent no input.
    readers: Map(),
    merge: Merge.new(commands.size, wait),
    fuser: Fuser.new(),
  }

  for index, command in commands { feed.start(index + 1, command) }
  feed.follow()
  not feed.has_failed_decoder
}

fn Feed.start(edit self, receiver: Size, command: Str) {
  // As a tree, every part of a pipeline is stopped along with its shell.
  options = exec.Start { output: :pipe, error: :inherit, group: :tree(0s) }
  started = exec.start(exec.any_shell("/bin/sh", command), options)
  if not @decoders.add(receiver, started, stop: exec.StopOptions { grace }) {
    panic("each receiver has its own number")
  }

  @readers[receiver] = LineReader.new(system.no_limit)
}

fn Feed.follow(edit self) {
  while not @decoders.is_empty() {
    @read_round()
    @publish_ready()
  }

  var outcomes = List<Outcome>()
  @fuser.finish(edit outcomes)
  report.publish(outcomes)
}

// Waits until a decoder has news or a held message is due.
fn Feed.read_round(edit self) {
  for receiver in @readers.keys() {
    @decoders.pause(receiver, :output, not @merge.start_round(receiver))
  }

  time_left = if @merge.due() is some(due) { max(due - Clock.monotonic(), 0s) } else { forever }
  tasks.limit_waits(time_left, () => @decoders.wait())
  while @decoders.next() is some(event) {
    match take event {
      :output(receiver, bytes) => @read_lines(receiver, bytes, has_ended: false)
      :exited(receiver, result) => {
        report.log_exit(receiver, result.status)
        if result.status is not :exited(0) { @has_failed_decoder = true }
        @close(receiver)
      }
      :error(_, _) | :writable(_) => panic("only a decoder's output is a pipe")
    }
  }
}

fn Feed.close(edit self, receiver: Size) {
  @read_lines(receiver, [], has_ended: true)
  _ = @readers.swap_remove(receiver)
  @merge.close(receiver)
}

fn Feed.read_lines(edit self, receiver: Size, take bytes: List<u8>, has_ended: Bool = false) {
  edit reader = @readers.get(receiver) else panic("a stream that has ended is silent")
  now = Clock.monotonic()
  while next_line(edit reader, edit bytes, has_ended) {
    line = reader.line()
    if line.trim().is_empty() { continue }
    origin = Origin { receiver, line: reader.number }
    heard = message.parse(line, origin) catch Flaw(flaw) {
      report.log_bad_line(line, origin, flaw)
      continue
    }

    @merge.add(heard, now)
  }
}

fn next_line(edit reader: LineReader, edit bytes: List<u8>, has_ended: Bool) -> Bool {
  reader.next_from_buffer(edit bytes, has_ended) catch _ { panic("a line may be of any length") }
}

fn Feed.publish_ready(edit self) {
  var outcomes = List<Outcome>()
  now = Clock.monotonic()
  while @merge.next(now) is some(heard) { @fuser.add(heard, edit outcomes) }
  report.publish(outcomes)
}
