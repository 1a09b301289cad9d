// Runs the real main on a simulated machine. This file tests its arguments, input and output, and
// the main_*.tests files use its helpers to test what it prints.
import server/scenarios { CommandResult, run_command, start_command }

const message = """
  (SNOWTAM 0149
  EADD
  02170055 09L 5/2/3 100/50/75 NR/06/12 WET/SLUSH/WET SNOW 35
  Plowing until 0300.)
  """

pub fn with_tool(scene: fn()) {
  scenarios.run(main, autostart: false, files: [("message.txt", message)], scene)
}

// Runs the command once, and expects exactly this result.
pub fn expect_output(args: Str, input: Str, stdout: Str, exit_code: Int = 0, stderr: Str = "") {
  with_tool(() => {
    expect run_command(args, input: input) == CommandResult { exit_code, stdout, stderr }
  })
}

test "a message is read from a file or from standard input" with scenarios {
  stdout = """
    === EADD, SNOWTAM 0149 ===

    Runway 09L, assessed 17 Feb 00:55 UTC
      Third        Code              Coverage  Depth         Surface
      1 (09L end)  5 good            100%      not reported  wet
      2 (middle)   2 medium to poor  50%       6 mm          slush
      3 (27R end)  3 medium          75%       12 mm         wet snow
      The codes apply to a width of 35 m

    Aprons
      No apron report found

    Not decoded, shown as written
      line 4: Plowing until 0300.

    """
  with_tool(() => {
    expect run_command("message.txt") == CommandResult { stdout }
    expect run_command("", input: message) == CommandResult { stdout }
    expect run_command("-", input: message) == CommandResult { stdout }
  })
}

test "no input, a missing file and help" with scenarios {
  with_tool(() => {
    expect run_command("")
      == CommandResult { exit_code: 1, stderr: "snowtam: the input has no runway line\n" }
    expect run_command("x")
      == CommandResult { exit_code: 2, stderr: "snowtam: \"x\": no such file or folder\n" }
    expect run_command("--fast").exit_code == 2
    expect run_command("--help").stdout.contains("usage")
  })
}

test "a reader that goes away ends the tool with 141" with scenarios {
  with_tool(() => {
    process = start_command("message.txt")
    process.close_output()
    expect process.wait_for_exit(1m) == 141
  })
}

test "--at takes only a possible time, in its one form" with scenarios {
  input = "EDDM 01060450 08L 5/5/5 100/100/100 NR/NR/NR WET/WET/WET\n"
  with_tool(() => {
    briefed = run_command("--at 2027-01-06T06:30", input: input)
    expect briefed.stdout.starts_with("=== Briefing for 6 Jan 2027 06:30 UTC ===\n\n")

    for args in ["--at 2027-02-29T06:30", "--at 2027-01-06T06:30Z", "--at"] {
      CommandResult { exit_code, stdout, stderr } = run_command(args, input: input)
      expect exit_code == 2 and stdout == "" and stderr.contains("--at")
    }
  })
}

test "--at may be given twice, and the last time counts" with scenarios {
  with_tool(() => {
    expect run_command("--at 2027-01-05T01:00 --at 2027-01-06T06:30 message.txt")
      == run_command("--at 2027-01-06T06:30 message.txt")
  })
}

test "--landing takes one runway end, once" with scenarios {
  input = "EFHK 01060512 04L 5/3/2 100/75/50 NR/04/12 WET/WET SNOW/SLUSH\n"
  value =
    each("EFHK/37", "efhk/22r", "", "EFHK/22R --landing EFHK/22R", "EFHK/22R --landing=EKCH/04L")
  with_tool(() => {
    CommandResult { exit_code, stdout, stderr } = run_command("--landing {value}", input: input)
    expect exit_code == 2 and stdout == "" and stderr.contains("--landing")
  })
}
