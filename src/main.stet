// Reads one decoder's messages from standard input, and logs the lines that it can't use.
import io
import ./message { Flaw, Origin }
import ./report

fn main() {
  var line_number: Size = 0
  io.each_stdin_line(line => {
    line_number += 1
    origin = Origin { receiver: 1, line: line_number }
    _ = message.parse(line, origin) catch Flaw(flaw) { report.log_bad_line(line, origin, flaw) }
  })
}
