// These tests run the real main on a simulated machine.
import server/scenarios { CommandResult, run_command }

test "a line that isn't a message is logged with its reason" with scenarios {
  scenarios.run(main, autostart: false, () => {
    expect run_command("", input: "a even 1 2 3\na odd 131072 2 3\n") == CommandResult {
      stderr: "warn: line rejected reason=\"latitude_over_17_bits\" from=\"1:2\" text=\"a odd 131072 2 3\"\n",
    }
  })
}
