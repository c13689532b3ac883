// What the report prints.
import server/scenarios { write_file }
import /src/main { with_tool }
import ./harness { Ship, common, peaks, section_of }
import ./reasons

test "each entry is quoted with the reason that fits it" with scenarios {
  (entry, reason) = each(
    ("FPT\u{0}", reasons.not_text),
    ("Sounded FPT", reasons.no_verb),
    ("Ballasted deballasted FPT 5 m3", reasons.opposite_verbs),
    ("Ballasted FPT 5 m3 (5 t)", reasons.weight),
    ("Ballasted FPT 5 m3, 5 m3", reasons.several_quantities),
    ("Pumped 2 L from FPT, 1 L in APT", "its quantities don't balance: 2 L against 1 L"),
    ("Ballasted 5 m3", reasons.no_tank),
    ("Pumped 5 m3 into FPT", reasons.no_source),
    ("Pumped 5 m3 from FPT", reasons.no_destination),
    ("Deballasted FPT 5 m3 to barge", reasons.unknown_place),
    ("Ballasted FPT APT 5 m3", reasons.several_places),
    ("Ballasted 5 m3, checked FPT", reasons.stray_tank),
    ("Pumped 5 m3 from FPT to FPT", reasons.same_place),
    ("Ballasted 5 m3 from FPT to sea", reasons.against_verb),
    ("FPT not ballasted 5 m3", reasons.denied),
    ("Ballasted FPT with 1 200 L", reasons.number_before_quantity),
    ("Ballasted FPT stbd 5 m3", reasons.unclear_tank),
  )
  with_tool(() => {
    expect section_of(peaks.run([entry]).stdout, "Unresolved")
      == ["log:1: {reason}", "\"{entry.replace("\u{0}", "\u{fffd}")}\""]
  })
}

test "a tank filled to the brim or emptied is in range" with scenarios {
  log: List<Text> = ["Ballasted APT 400 m3", "Deballasted APT 500 m3", "Ballasted APT 0 L"]
  with_tool(() => {
    run = peaks.run(log)
    expect section_of(run.stdout, "Tank Aft Peak")[2..]
      == ["log:1 +400,000 500,000 from sea", "log:2 -500,000 0 to sea", "log:3 0 0 with sea"]
    expect run.exit_code == 0
  })
}

test "control characters in an entry don't reach the terminal" with scenarios {
  with_tool(() => {
    expect common.run(["FPT\tleaks\u{1b}[2J"]).stdout.contains("\"FPT leaks\u{fffd}[2J\"")
  })
}

test "nor do those in a valve entry, a tank's name or a log's name" with scenarios {
  with_tool(() => {
    tanks = "name,capacity_litres,aliases\n\"A\u{1b}[2J\nB\",5,APT"
    write_file("log\u{1b}", "Ballasted APT 6 L\nOpened APT\u{1b}[2J\nGauged APT 6 L")
    report = Ship { ..common, tanks }.run([], "log\u{1b}").stdout
    expect not report.has(0x1b)
    expect section_of(report, "Levels out of range")[0]
      == "log\u{fffd}:1: leaves A\u{fffd}[2J\u{fffd}B 1 L over capacity"
    expect section_of(report, "Valve") == ["log\u{fffd}:2: Opened APT\u{fffd}[2J"]
  })
}
