// Reads one decoder's messages from standard input, and prints their positions.
import io
import ./fuser { Fuser }
import ./message { Flaw, Origin }
import ./outcome { Outcome }
import ./report

fn main() {
  var fusing = Fuser.new(), outcomes = List<Outcome>(), line_number: Size = 0
  io.each_stdin_line(line => {
    line_number += 1
    origin = Origin { receiver: 1, line: line_number }
    heard = message.parse(line, origin) catch Flaw(flaw) {
      report.log_bad_line(line, origin, flaw)
      return
    }

    fusing.add(heard, edit outcomes)
  })

  fusing.finish(edit outcomes)
  report.publish(outcomes)
}
