// What the user sees: tracks on standard output, and reasons in the log.
import exec
import io
import logging
import tasks
import ./fix { Fix }
import ./message { Flaw, Message, Origin, Time }
import ./outcome { Outcome, Reason }

fn label(origin: Origin) -> Text { "{origin.receiver}:{origin.line}" }

fn time_text(time: Time) -> Text { time.text().without_trailing_zeros() }

fn track_line(found: Fix) -> Text {
  place = found.position
  "{time_text(found.newer.time)} {found.newer.content.transmitter} {place.latitude} {place.longitude}\n"
}

pub fn log_bad_line(line: [u8], origin: Origin, flaw: Flaw) {
  claim logging.warn called

  logging.warn("line rejected", [
    ("reason", "{flaw.name}"),
    ("from", "{label(origin)}"),
    ("text", "{line.utf8_lossy()}"),
  ])
}

pub fn log_exit(receiver: Size, ended: exec.RunResult) {
  how: Text = match ended.status {
    :exited(0) if ended.complete =>
      return logging.info("decoder finished", [("receiver", "{receiver}")])
    :exited(0) =>
      return logging.warn("decoder's background processes stopped", [("receiver", "{receiver}")])
    :exited(code) => "exit code {code}"
    :killed(signal) => "killed by signal {signal}"
    :not_runnable => "the shell can't be run"
    :failed(cause) => "{cause}"
    :needs_terminal => "it needed the terminal"
    :timed_out | :too_large | :canceled => "it was stopped"
  }

  logging.error("decoder failed", [("receiver", "{receiver}"), ("reason", "{how}")])
}

fn rejection(reason: Str, heard: Message) -> List<(LogLine, LogLine)> {
  [
    ("reason", "{reason}"),
    ("from", "{label(heard.origin)}"),
    ("id", "{heard.content.transmitter}"),
    ("received", "{time_text(heard.time)}"),
  ]
}

pub fn log_unused(heard: Message, why: Reason) {
  claim logging.warn.calls.size == 1

  logging.warn("message rejected", rejection(why.name, heard))
}

pub fn publish(outcomes: [Outcome]) {
  // Each position is printed once, in order, and every other outcome gets a line in the log.
  claim if succeeds {
    io.printed() == outcomes.flat_map(fate => if fate is :decoded(found) {
      track_line(found).bytes
    } else {
      []
    })
  }

  claim logging.warn.calls.size + logging.info.calls.size
    == outcomes.count(fate => fate is not :decoded(_))

  var tracks = ""
  for fate in outcomes {
    match fate {
      :decoded(found) => tracks.add(track_line(found))
      :refused(older, newer, why) => {
        var fields = rejection(why.name, newer)
        fields.push(("partner", "{label(older.origin)}"))
        logging.warn("pair rejected", fields)
      }
      :duplicate(heard, earliest) => {
        var fields = rejection("duplicate", heard)
        fields.push(("earliest", "{time_text(earliest)}"))
        logging.info("message dropped", fields)
      }
      :unused(heard, why) => log_unused(heard, why)
    }
  }

  // A signal mustn't lose positions that have already been decoded.
  if not tracks.is_empty() { tasks.uncanceled(forever, () => io.write_stdout(tracks)) }
}
