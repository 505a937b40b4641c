// fuser [--wait DURATION] [--copy-window DURATION] [--max-speed SPEED] [--every DURATION]
//       DECODER...
//
// Runs each receiver's decoder, and prints one feed of positions.
import cli
import io
import sockets
import ./message { Seconds }
import ./reach { Speed }
import ./receivers

// Merges compact position messages from several receivers, and prints where each transmitter is.
data Options {
  decoders: Commands,  // a shell command that prints lines of: ID even|odd LATITUDE LONGITUDE TIME
  wait: Wait = 2s,  // how long to hold a message, in case a slower receiver heard an earlier one
  copy_window: Window = 500ms,  // how much later another receiver may hear the same message
  max_speed: Speed?,  // follow each track, and refuse jumps beyond this many metres a second
  interval: Interval = 0s,  // leave out a position this soon after its transmitter's last line
}

Options is cli.Cli {
  decoders as "DECODER"
  wait as "--wait DURATION"
  copy_window as "--copy-window DURATION"
  max_speed as "--max-speed SPEED"
  interval as "--every DURATION"
}

type Commands = List<Text> where it.size > 0
type Wait = Duration where it >= 0s, "can't be negative"
type Window = Duration where 0s <= it <= 10s, "has to be from 0s to 10s"
type Interval = Duration where 0s <= it <= 30s, "has to be from 0s to 30s"

fn in_seconds(span: Duration) -> Seconds { Seconds.units(span.micros() * 1000) }

fn fuse(options: Options) -> u8 {
  all_succeeded = receivers.run(
    options.decoders,
    options.wait,
    in_seconds(options.copy_window),
    options.max_speed,
    in_seconds(options.interval),
  ) catch e {
    // A reader that goes away, as `head` does, gets the exit code that shells expect.
    if e.reason is :closed { return 141 }
    return io.report(3, "fuser: the output is incomplete: {e}")
  }

  if all_succeeded { 0 } else { 1 }
}

fn main() -> u8 {
  options = cli.read<Options>("fuser") catch e { return cli.report(e) }

  // A signal cancels the work, which then needs long enough to stop the decoders.
  (exit_code, received) =
    sockets.until_signal([:int, :term, :hup], receivers.grace * 2, () => fuse(options))
  if received is some(signal) { Signals.exit_with_signal(signal) }
  exit_code
}
