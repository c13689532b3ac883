// The command line and the files. These tests run the real main on a simulated machine, as do those
// in end_to_end/, which are about what the logs say.
import server/scenarios { run_command, start_command, write_file }
import ./end_to_end/harness { Ship, common, refusal, section_of, transfers_in, wings }
import ./end_to_end/reasons

// Runs the scene on a machine that has the tool and no files.
pub fn with_tool(scene: fn()) { scenarios.run(main, autostart: false, scene: scene) }

const one_transfer: List<Text> = ["Ballasted APT 5 m3\n"]

test "logs are read in the order given, and each counts its own lines" with scenarios {
  with_tool(() => {
    write_file("later", "\u{feff}\r\nDeballasted APT 2 m3")
    run = common.run(one_transfer, "log later")
    expect run.exit_code == 0 and run.stderr == ""
    expect run.stdout.contains("""
      Tank APT (capacity 150,000 L)
        Line     Change  Level
        opening              0
        log:1    +5,000  5,000  from sea
        later:2  -2,000  3,000  to sea
      """)

    swapped = common.run(one_transfer, "later log")
    expect swapped.exit_code == 1
    expect swapped.stdout.contains("""
      Levels out of range
        later:2: leaves APT 2,000 L below zero
          "Deballasted APT 2 m3"
      """)
  })
}

// What else a log may hold. Each takes up a line, however the lines end.
table Filler | typed: Str          | is_entry: Bool {
  empty      | ""                  | false
  blank      | " \t"               | false
  remark     | "Wind NW 5"         | true
  valve      | " Opened APT valve" | true
  transfer   | "Ballasted APT 1 L" | true
}

test "lines are counted from 1 in each log" (logs: [[Filler]; 2], has_crs: Bool) with scenarios {
  with_tool(() => {
    var transfers = List<Text>(), valves = List<Text>(), entries = 0
    for index, log in logs {
      write_file(
        "log{index}",
        log.map(line => line.typed).join(if has_crs { "\r\n" } else { "\n" }),
      )
      entries += log.count(line => line.is_entry)
      for at, line in log {
        if line is :transfer { transfers.push("log{index}:{at + 1} 1 sea APT") }
        if line is :valve { valves.push("log{index}:{at + 1}: Opened APT valve") }
      }
    }

    report = common.run([], "log0 log1").stdout
    expect transfers_in(report) == transfers
    expect section_of(report, "Valve") == valves
    expect report.contains("\n{entries.with_noun("entry", "entries")} read: ")
  })
}

test "a line may end in CR LF or nothing, but a lone CR doesn't end one" with scenarios {
  log: List<Text> = [
    "0800 Ballasted FPT 50 m3\r",
    "\r",
    " \t\r",
    "  0900 FPT\tleaks\u{1b}[2J  \r",
    "1000 Anchored\r1100 Ballasted APT 5 m3\r",
    "1200 Deballasted APT 2 m3",
  ]
  with_tool(() => {
    run = wings.run(log)
    expect transfers_in(run.stdout) == ["log:1 50,000 sea Fore Peak", "log:6 2,000 Aft Peak sea"]
    expect section_of(run.stdout, "Unresolved") == [
      "log:4: {reasons.no_verb}",
      "\"0900 FPT leaks\u{fffd}[2J\"",
      "log:5: {reasons.not_text}",
      "\"1000 Anchored\u{fffd}1100 Ballasted APT 5 m3\"",
    ]
    expect run.stdout.ends_with(
      "4 entries read: 2 transfers, 2 unresolved, 0 levels out of range.\n"
    )
    expect run.exit_code == 1
  })
}

test "input that can't be used prints no report" with scenarios {
  with_tool(() => {
    expect common.run(one_transfer, "").exit_code == 2
    expect common.run(one_transfer, "log missing") == refusal("\"missing\": no such file or folder")
    expect Ship { ..common, verbs: "3p" }.run(one_transfer)
      == refusal("'3p' is both an alias of No.3 DB Port and a transfer verb")
    expect Ship { ..common, verbs: "" }.run(one_transfer) == refusal("verbs: there are no verbs")
    expect Ship { tanks: "name\nFPT", verbs: "" }.run(one_transfer)
      == refusal("tanks: line 2: the tank has no capacity_litres")
  })
}

test "a misspelled column, or an alias of two tanks, stops the run" with scenarios {
  (tanks, message) = each(
    (
      wings.tanks.replace("opening_litres", "opening_liters"),
      "tanks: unknown column 'opening_liters'; "
        + "the columns are name, aliases, capacity_litres, opening_litres",
    ),
    (
      wings.tanks.replace("APT", "APT; fpt"),
      "'fpt' is both an alias of Fore Peak and an alias of Aft Peak",
    ),
  )
  with_tool(() => {
    expect Ship { ..wings, tanks }.run(one_transfer) == refusal(message)
  })
}

test "a log can't be counted twice" with scenarios {
  with_tool(() => {
    expect common.run(one_transfer, "log ./log") == refusal("./log: this log is given twice")
  })
}

test "a reader that goes away ends the tool with 141" with scenarios {
  with_tool(() => {
    common.write_files(one_transfer)
    process = start_command("--tanks tanks --verbs verbs log")
    process.close_output()
    expect process.wait_for_exit(1m) == 141
  })
}

test "the help gives every meaning" with scenarios {
  with_tool(() => {
    help = run_command("--help").stdout
    for meaning in lists.Meaning.all { expect help.contains(meaning.name) }
  })
}
