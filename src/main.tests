// These tests run the real main on a simulated machine.
import server/scenarios { CommandResult, run_command }

fn with_tool(scene: fn()) { scenarios.run(main, autostart: false, scene) }

fn refused(message: Str) -> CommandResult {
  CommandResult { exit_code: 1, stderr: "linecode: {message}\n" }
}

test "a rate above capacity is refused with the capacity" with scenarios {
  with_tool(() => {
    expect run_command("compile -d 2 -k 7 -r 2/3") == refused(
      "rate 2/3 = 0.666667 is above capacity: no code with the limits (2,7) can carry more than 0.517370 data bits in a cell"
    )
    expect run_command("compile -d 3 -k 3 -r 1/9")
      == refused("rate 1/9 is above capacity: runs of only one length carry no data")
    for rate in ["1/1", "3/2", "9223372036854775807/1"] {
      expect run_command("compile -d 0 -k 255 -r {rate}").stderr.contains("above capacity")
    }
  })
}

test "a construction that's too large is refused with its limit" with scenarios {
  with_tool(() => {
    expect run_command("compile -d 0 -k 256 -r 1/2")
      == refused("too large: the longest run can be at most 255")
    expect run_command("compile -d 0 -k 3 -r 1/25")
      == refused("too large: a codeword can have at most 24 bits")
  })
}

test "a wrong command line exits with 2" with scenarios {
  with_tool(() => {
    for options in [
      "-d 3 -k 2 -r 1/2", "-d -1 -k 2 -r 1/2", "-d 1 -k 3 -r 0/2", "-d 1 -k 3 -r 1/0",
      "-d 1 -k 3 -r 0.5",
    ] {
      expect run_command("compile {options}").exit_code == 2
    }
  })
}
