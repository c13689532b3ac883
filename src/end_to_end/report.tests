// What the report prints.
import server/scenarios { CommandResult, write_file }
import /src/main { with_tool }
import ./harness { Ship, common, peaks, reasons_in, section_of, transfers_in, wings }
import ./reasons

test "each entry is quoted with the reason that fits it" with scenarios {
  (entry, reason) = each(
    ("FPT\u{0}", reasons.not_text),
    ("Sounded FPT", reasons.no_verb),
    ("Ballasted deballasted FPT 5 m3", reasons.opposite_verbs),
    ("Ballasted FPT 5 m3 (5 t)", reasons.weight),
    ("Ballasted FPT 5 m3, 5 m3", reasons.several_quantities),
    ("Pumped 2 L from FPT, 1 L in APT", "its quantities don't balance: 2 L against 1 L"),
    ("Ballasted 5 m3", reasons.no_tank),
    ("Pumped 5 m3 into FPT", reasons.no_source),
    ("Pumped 5 m3 from FPT", reasons.no_destination),
    ("Deballasted FPT 5 m3 to barge", reasons.unknown_place),
    ("Ballasted FPT APT 5 m3", reasons.several_places),
    ("Ballasted 5 m3, checked FPT", reasons.stray_tank),
    ("Pumped 5 m3 from FPT to FPT", reasons.same_place),
    ("Ballasted 5 m3 from FPT to sea", reasons.against_verb),
    ("FPT not ballasted 5 m3", reasons.denied),
    ("Ballasted FPT with 1 200 L", reasons.number_before_quantity),
    ("Ballasted FPT stbd 5 m3", reasons.unclear_tank),
  )
  with_tool(() => {
    expect section_of(peaks.run([entry]).stdout, "Unresolved")
      == ["log:1: {reason}", "\"{entry.replace("\u{0}", "\u{fffd}")}\""]
  })
}

test "each unresolved entry of a log has its own reason" with scenarios {
  log: List<Text> = [
    "0800 Ballasted and deballasted FPT 50 m3",
    "0900 Ballasted aft peek 40 m3",
    "1000 Deballasted FPT 5 m3, crew working in APT",
    "1100 Ballasted 5 m3 from FPT to sea",
    "1200 Ballasted FPT with 1 200 L",
    "1300 Pumped out bilges near FPT 2 m3",
    "1400 Ballasted FPT 50 m3, FW hose connected",
  ]
  verbs = "pumped out, discharge\nFW, ignore\npumped out bilges, ignore"
  with_tool(() => {
    run = wings.with_verbs(verbs).run(log)
    expect reasons_in(run.stdout) == [
      "log:1: {reasons.opposite_verbs}",
      "log:2: {reasons.no_tank}",
      "log:3: {reasons.end_in_remark}",
      "log:4: {reasons.against_verb}",
      "log:5: {reasons.number_before_quantity}",
      "log:6: {reasons.mixed_liquids}",
    ]
    expect transfers_in(run.stdout) == ["log:7 50,000 sea Fore Peak"]
    expect run.exit_code == 1
  })
}

test "a tank filled to the brim or emptied is in range" with scenarios {
  log: List<Text> = ["Ballasted APT 400 m3", "Deballasted APT 500 m3", "Ballasted APT 0 L"]
  with_tool(() => {
    run = peaks.run(log)
    expect section_of(run.stdout, "Tank Aft Peak")[2..]
      == ["log:1 +400,000 500,000 from sea", "log:2 -500,000 0 to sea", "log:3 0 0 with sea"]
    expect run.exit_code == 0
  })
}

test "each entry that leaves a tank out of range is reported, tank by tank" with scenarios {
  small = Ship {
    tanks: "name,capacity_litres\nFore Peak,100000\nAft Peak,50000\n",
    verbs: "# Our verbs\n\nballasted, fill\nshifted\n",
  }

  log: List<Text> = [
    "0800 Ballasted Fore Peak 100 m3",
    "0900 Shifted 100,001 L from Fore Peak to Aft Peak",
    "1000 Shifted 1 m3 from Fore Peak to Aft Peak",
    "1100 Ballasted Fore Peak 1,001 L",
  ]
  report = """
    Transfers
      Line         Litres  From       To
      deck.log:1  100,000  sea        Fore Peak
      deck.log:2  100,001  Fore Peak  Aft Peak
      deck.log:3    1,000  Fore Peak  Aft Peak
      deck.log:4    1,001  sea        Fore Peak

    Tank Fore Peak (capacity 100,000 L)
      Line          Change    Level
      opening                     0
      deck.log:1  +100,000  100,000  from sea
      deck.log:2  -100,001       -1  to Aft Peak, BELOW ZERO
      deck.log:3    -1,000   -1,001  to Aft Peak, BELOW ZERO
      deck.log:4    +1,001        0  from sea

    Tank Aft Peak (capacity 50,000 L)
      Line          Change    Level
      opening                     0
      deck.log:2  +100,001  100,001  from Fore Peak, OVER CAPACITY
      deck.log:3    +1,000  101,001  from Fore Peak, OVER CAPACITY

    Levels out of range
      deck.log:2: leaves Fore Peak 1 L below zero
        "0900 Shifted 100,001 L from Fore Peak to Aft Peak"
      deck.log:3: leaves Fore Peak 1,001 L below zero
        "1000 Shifted 1 m3 from Fore Peak to Aft Peak"
      deck.log:2: leaves Aft Peak 50,001 L over capacity
        "0900 Shifted 100,001 L from Fore Peak to Aft Peak"
      deck.log:3: leaves Aft Peak 51,001 L over capacity
        "1000 Shifted 1 m3 from Fore Peak to Aft Peak"

    Unresolved entries
      none

    Valve entries with no quantity
      none

    Water balance
      On board at the start        0 L
      Taken from the sea     101,001 L
      Discharged to the sea        0 L
      On board at the end    101,001 L

    4 entries read: 4 transfers, 0 unresolved, 4 levels out of range.

    """
  with_tool(() => {
    write_file("deck.log", log.join("\n"))
    expect small.run([], "deck.log") == CommandResult { exit_code: 1, stdout: report }
  })
}

test "control characters in an entry don't reach the terminal" with scenarios {
  with_tool(() => {
    expect common.run(["FPT\tleaks\u{1b}[2J"]).stdout.contains("\"FPT leaks\u{fffd}[2J\"")
  })
}

test "nor do those in a valve entry, a tank's name or a log's name" with scenarios {
  with_tool(() => {
    tanks = "name,capacity_litres,aliases\n\"A\u{1b}[2J\nB\",5,APT"
    write_file("log\u{1b}", "Ballasted APT 6 L\nOpened APT\u{1b}[2J\nGauged APT 6 L")
    report = Ship { ..common, tanks }.run([], "log\u{1b}").stdout
    expect not report.has(0x1b)
    expect section_of(report, "Levels out of range")[0]
      == "log\u{fffd}:1: leaves A\u{fffd}[2J\u{fffd}B 1 L over capacity"
    expect section_of(report, "Valve") == ["log\u{fffd}:2: Opened APT\u{fffd}[2J"]
  })
}
