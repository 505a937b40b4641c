// These tests run the real main on a simulated machine.
import server/scenarios { CommandResult, run_command }

test "positions are printed, and everything else is logged with its reason" with scenarios {
  input = """
    a odd 74158 50194 1
    a even 93000 51372 1.5
    a odd 131072 2 3
    b even 97649 0 4
    b odd 93858 0 5
    c odd 0 0 6
    """
  scenarios.run(main, autostart: false, () => {
    expect run_command("", input: input) == CommandResult {
      stdout: "1.5 a 52.257202 3.919373\n",
      stderr: """
        warn: line rejected reason="latitude_over_17_bits" from="1:3" text="a odd 131072 2 3"
        warn: pair rejected reason="different_zones" from="1:5" id="b" received="5" partner="1:4"
        warn: message rejected reason="no_partner" from="1:6" id="c" received="6"

        """,
    }
  })
}
