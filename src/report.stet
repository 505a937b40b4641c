// What the user sees: tracks on standard output, and reasons in the log.
import exec
import io
import logging
import tasks
import ./cpr { Position }
import ./message { Flaw, Message, Origin, Time }
import ./outcome { Outcome, Reason, Step }

fn label(origin: Origin) -> Text { "{origin.receiver}:{origin.line}" }

fn time_text(time: Time) -> Text { time.text().without_trailing_zeros() }

fn track_line(heard: Message, place: Position, ending: Str) -> Text {
  "{time_text(heard.time)} {heard.content.transmitter} {place.latitude} {place.longitude}{ending}"
}

fn step_line(step: Step) -> Text {
  track_line(step.message(), step.point().position, match step {
    :pair(_) => " pair\n"
    :new(_) => " new\n"
    :single(_, _) => " single\n"
  })
}

// Returns the outcome's line of output, which is empty if it goes in the log.
fn printed_line(fate: Outcome) -> Text {
  // `publish` and its claim both call this, so it has claims of its own.
  claim if fate is :decoded(found) { result == track_line(found.newer, found.position, "\n") }
  claim if fate is :tracked(step) { result == step_line(step) }
  claim fate is :decoded(_) | :tracked(_) or result.is_empty()

  match fate {
    :decoded(found) => track_line(found.newer, found.position, "\n")
    :tracked(step) => step_line(step)
    :thinned(_, _) | :doubted(_, _) | :refused(_, _, _) | :duplicate(_, _) | :unused(_, _) => ""
  }
}

pub fn log_bad_line(line: [u8], origin: Origin, flaw: Flaw) {
  claim logging.warn called

  logging.warn("line rejected", [
    ("reason", "{flaw.name}"),
    ("from", "{label(origin)}"),
    ("text", "{line.utf8_lossy()}"),
  ])
}

pub fn log_exit(receiver: Size, ended: exec.RunResult) {
  how: Text = match ended.status {
    :exited(0) if ended.complete =>
      return logging.info("decoder finished", [("receiver", "{receiver}")])
    :exited(0) =>
      return logging.warn("decoder's background processes stopped", [("receiver", "{receiver}")])
    :exited(code) => "exit code {code}"
    :killed(signal) => "killed by signal {signal}"
    :not_runnable => "the shell can't be run"
    :failed(cause) => "{cause}"
    :needs_terminal => "it needed the terminal"
    :timed_out | :too_large | :canceled => "it was stopped"
  }

  logging.error("decoder failed", [("receiver", "{receiver}"), ("reason", "{how}")])
}

fn rejection(reason: Str, heard: Message) -> List<(LogLine, LogLine)> {
  [
    ("reason", "{reason}"),
    ("from", "{label(heard.origin)}"),
    ("id", "{heard.content.transmitter}"),
    ("received", "{time_text(heard.time)}"),
  ]
}

pub fn log_unused(heard: Message, why: Reason) {
  claim logging.warn.calls.size == 1

  logging.warn("message rejected", rejection(why.name, heard))
}

fn log_pair(older: Message, newer: Message, reason: Str) {
  claim logging.warn.calls.size == 1

  var fields = rejection(reason, newer)
  fields.push(("partner", "{label(older.origin)}"))
  logging.warn("pair rejected", fields)
}

fn log_thinned(heard: Message, partner: Message?) {
  claim logging.info.calls.size == 1

  var fields = rejection("thinned", heard)
  if partner is some(older) { fields.push(("partner", "{label(older.origin)}")) }
  logging.info("position dropped", fields)
}

pub fn publish(outcomes: [Outcome]) {
  // Each position is printed once, in order, and every other outcome gets a line in the log.
  claim if succeeds {
    io.printed() == outcomes.flat_map(fate => printed_line(fate).bytes)
  }

  claim logging.warn.calls.size + logging.info.calls.size
    == outcomes.count(fate => not (fate is :decoded(_) | :tracked(_)))

  var tracks = ""
  for fate in outcomes {
    tracks.add(printed_line(fate))
    match fate {
      :decoded(_) | :tracked(_) => {}
      :thinned(heard, partner) => log_thinned(heard, partner)
      :doubted(found, why) => log_pair(found.older, found.newer, why.name)
      :refused(older, newer, why) => log_pair(older, newer, why.name)
      :duplicate(heard, earliest) => {
        var fields = rejection("duplicate", heard)
        fields.push(("earliest", "{time_text(earliest)}"))
        logging.info("message dropped", fields)
      }
      :unused(heard, why) => log_unused(heard, why)
    }
  }

  // A signal mustn't lose positions that have already been decoded.
  if not tracks.is_empty() { tasks.uncanceled(forever, () => io.write_stdout(tracks)) }
}
