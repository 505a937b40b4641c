// What the user sees: the reasons in the log.
import logging
import ./message { Flaw, Origin }

fn label(origin: Origin) -> Text { "{origin.receiver}:{origin.line}" }

pub fn log_bad_line(line: [u8], origin: Origin, flaw: Flaw) {
  logging.warn("line rejected", [
    ("reason", "{flaw.name}"),
    ("from", "{label(origin)}"),
    ("text", "{line.utf8_lossy()}"),
  ])
}
