// What the user sees: tracks on standard output, and reasons in the log.
import io
import logging
import ./fix { Fix }
import ./message { Flaw, Origin, Time }
import ./outcome { Outcome }

fn label(origin: Origin) -> Text { "{origin.receiver}:{origin.line}" }

fn time_text(time: Time) -> Text { time.text().without_trailing_zeros() }

fn track_line(found: Fix) -> Text {
  place = found.position
  "{time_text(found.newer.time)} {found.newer.content.transmitter} {place.latitude} {place.longitude}\n"
}

pub fn log_bad_line(line: [u8], origin: Origin, flaw: Flaw) {
  logging.warn("line rejected", [
    ("reason", "{flaw.name}"),
    ("from", "{label(origin)}"),
    ("text", "{line.utf8_lossy()}"),
  ])
}

pub fn publish(outcomes: [Outcome]) {
  var tracks = ""
  for result in outcomes {
    match result {
      :decoded(found) => tracks.add(track_line(found))
      :refused(older, newer, why) => logging.warn("pair rejected", [
        ("reason", "{why.name}"),
        ("from", "{label(newer.origin)}"),
        ("id", "{newer.content.transmitter}"),
        ("received", "{time_text(newer.time)}"),
        ("partner", "{label(older.origin)}"),
      ])
      :duplicate(heard, earliest) => logging.info("message dropped", [
        ("reason", "duplicate"),
        ("from", "{label(heard.origin)}"),
        ("id", "{heard.content.transmitter}"),
        ("received", "{time_text(heard.time)}"),
        ("earliest", "{time_text(earliest)}"),
      ])
      :unused(heard, why) => logging.warn("message rejected", [
        ("reason", "{why.name}"),
        ("from", "{label(heard.origin)}"),
        ("id", "{heard.content.transmitter}"),
        ("received", "{time_text(heard.time)}"),
      ])
    }
  }

  if not tracks.is_empty() { io.write_stdout(tracks) }
}
