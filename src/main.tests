// These tests run the real main on a simulated machine.
import server/scenarios { CommandResult, run_command, start_command, write_file }
import ./ship

fn with_tool(scene: fn()) {
  files = [("tanks", ship.tank_list), ("verbs", ship.verb_list), ("log", "Ballasted APT 5 m3\n")]
  scenarios.run(main, autostart: false, files: files.map(x => (x.0, x.1.bytes)), scene)
}

fn run_on(logs: Str) -> CommandResult { run_command("--tanks tanks --verbs verbs {logs}") }

fn refusal(message: Str) -> CommandResult {
  CommandResult { exit_code: 2, stderr: "decklog: {message}\n" }
}

test "logs are read in the order given, and each counts its own lines" with scenarios {
  with_tool(() => {
    write_file("later", "\u{feff}\r\nDeballasted APT 2 m3")
    run = run_on("log later")
    expect run.exit_code == 0 and run.stderr == ""
    expect run.stdout.contains("""
      Tank APT (capacity 150,000 L)
        Line     Change  Level
        opening              0
        log:1    +5,000  5,000  from sea
        later:2  -2,000  3,000  to sea
      """)

    swapped = run_on("later log")
    expect swapped.exit_code == 1
    expect swapped.stdout.contains("""
      Levels out of range
        later:2: leaves APT 2,000 L below zero
          "Deballasted APT 2 m3"
      """)
  })
}

test "control characters in an entry don't reach the terminal" with scenarios {
  with_tool(() => {
    write_file("log", "FPT\tleaks\u{1b}[2J")
    expect run_on("log").stdout.contains("\"FPT leaks\u{fffd}[2J\"")
  })
}

test "input that can't be used prints no report" with scenarios {
  with_tool(() => {
    expect run_on("").exit_code == 2
    expect run_on("log missing") == refusal("\"missing\": no such file or folder")
    write_file("verbs", "3p")
    expect run_on("log") == refusal("'3p' is both an alias of No.3 DB Port and a transfer verb")
    write_file("verbs", "")
    expect run_on("log") == refusal("verbs: there are no verbs")
    write_file("tanks", "name\nFPT")
    expect run_on("log") == refusal("tanks: line 2: the tank has no capacity_litres")
  })
}

test "a log can't be counted twice" with scenarios {
  with_tool(() => {
    expect run_on("log ./log") == refusal("./log: this log is given twice")
  })
}

test "a reader that goes away ends the tool with 141" with scenarios {
  with_tool(() => {
    process = start_command("--tanks tanks --verbs verbs log")
    process.close_output()
    expect process.wait_for_exit(1m) == 141
  })
}
