// These tests run the real main on a simulated machine.
import server/scenarios { run_command, start_command, write_file }
import ./end_to_end/harness {
  Ship, common, peaks, sounded_wings, reasons_in, refusal, section_of, transfers_in, wings,
}
import ./end_to_end/reasons
import ./ship

// Runs the scene on a machine that has the tool and no files.
pub fn with_tool(scene: fn()) { scenarios.run(main, autostart: false, scene: scene) }

const one_transfer: List<Text> = ["Ballasted APT 5 m3\n"]

test "logs are read in the order given, and each counts its own lines" with scenarios {
  with_tool(() => {
    write_file("later", "\u{feff}\r\nDeballasted APT 2 m3")
    run = common.run(one_transfer, "log later")
    expect run.exit_code == 0 and run.stderr == ""
    expect run.stdout.contains("""
      Tank APT (capacity 150,000 L)
        Line     Change  Level
        opening              0
        log:1    +5,000  5,000  from sea
        later:2  -2,000  3,000  to sea
      """)

    swapped = common.run(one_transfer, "later log")
    expect swapped.exit_code == 1
    expect swapped.stdout.contains("""
      Levels out of range
        later:2: leaves APT 2,000 L below zero
          "Deballasted APT 2 m3"
      """)
  })
}

test "control characters in an entry don't reach the terminal" with scenarios {
  with_tool(() => {
    expect common.run(["FPT\tleaks\u{1b}[2J"]).stdout.contains("\"FPT leaks\u{fffd}[2J\"")
  })
}

test "nor do those in a valve entry, a tank's name or a log's name" with scenarios {
  with_tool(() => {
    tanks = "name,capacity_litres,aliases\n\"A\u{1b}[2J\nB\",5,APT"
    write_file("log\u{1b}", "Ballasted APT 6 L\nOpened APT\u{1b}[2J\nGauged APT 6 L")
    report = Ship { ..common, tanks }.run([], "log\u{1b}").stdout
    expect not report.has(0x1b)
    expect section_of(report, "Levels out of range")[0]
      == "log\u{fffd}:1: leaves A\u{fffd}[2J\u{fffd}B 1 L over capacity"
    expect section_of(report, "Valve") == ["log\u{fffd}:2: Opened APT\u{fffd}[2J"]
  })
}

test "input that can't be used prints no report" with scenarios {
  with_tool(() => {
    expect common.run(one_transfer, "").exit_code == 2
    expect common.run(one_transfer, "log missing") == refusal("\"missing\": no such file or folder")
    expect Ship { ..common, verbs: "3p" }.run(one_transfer)
      == refusal("'3p' is both an alias of No.3 DB Port and a transfer verb")
    expect Ship { ..common, verbs: "" }.run(one_transfer) == refusal("verbs: there are no verbs")
    expect Ship { tanks: "name\nFPT", verbs: "" }.run(one_transfer)
      == refusal("tanks: line 2: the tank has no capacity_litres")
  })
}

test "a log can't be counted twice" with scenarios {
  with_tool(() => {
    expect common.run(one_transfer, "log ./log") == refusal("./log: this log is given twice")
  })
}

test "a reader that goes away ends the tool with 141" with scenarios {
  with_tool(() => {
    common.write_files(one_transfer)
    process = start_command("--tanks tanks --verbs verbs log")
    process.close_output()
    expect process.wait_for_exit(1m) == 141
  })
}

test "what a tank or the ship holds isn't booked as moved" with scenarios {
  log: List<Text> = [
    "1030 Completed ballasting FPT, final quantity 500 m3",
    "1900 Completed deballasting FPT. Ballast on board 1,300 m3",
    "0800 Deballasting FPT, initial quantity 400 m3",
    "0900 Deballasted FPT, contents 20 m3",
    "1000 Ballasting APT, target 300 m3",
    "1100 Ballasting APT, 50 m3 so far",
    "1200 Completed ballasting APT, 900 m3 onboard",
    "1300 Ballasted APT 20 m3; ballasted FPT, 950 m3 aboard",
  ]
  with_tool(() => peaks.expect_all_unresolved(log, reasons.qualified))
}

test "an abbreviation's point doesn't part a level from its word" with scenarios {
  log: List<Text> = [
    "Completed ballasting FPT, final qty. 500 m3",
    "Deballasting FPT, Initial Vol. Approx. 400 m3",
    "Ballasted APT, 50 m3 approx. on board at noon",
  ]
  with_tool(() => peaks.expect_all_unresolved(log, reasons.qualified))
}

test "a word for what is held does no harm in a remark or a listed verb" with scenarios {
  log: List<Text> = [
    "0800 Ballasted FPT 50 m3, pilot on board",
    "0900 Pumped 20 m3 from FPT to APT. Final checks made",
    "1000 Took on board 30 m3 into APT",
    "1100 Pilot on board",
  ]
  with_tool(() => peaks.expect_booked(log, [
    "log:1 50,000 sea Fore Peak",
    "log:2 20,000 Fore Peak Aft Peak",
    "log:3 30,000 sea Aft Peak",
  ]))
}

test "a time in L.T. or L/T isn't booked as litres" with scenarios {
  log: List<Text> = [
    "1430 L.T. Completed ballasting FPT",
    "1500 L/T Completed ballasting APT",
    "Completed ballasting FPT at 1630 l.t.",
    "1700 (L.T) Completed deballasting APT",
  ]
  with_tool(() => peaks.expect_all_unresolved(log, reasons.no_quantity))
}

test "a time in L.T. or L/T doesn't spoil the rest of its entry" with scenarios {
  log: List<Text> = [
    "0830 L.T. Opened FPT valve",
    "1430 L.T. Ballasted FPT 50 m3",
    "15:10 L/T Pumped 1500 L from FPT to APT",
    "1600 L.T. Pilot away",
  ]
  with_tool(() => {
    peaks.expect_booked(log, ["log:2 50,000 sea Fore Peak", "log:3 1,500 Fore Peak Aft Peak"])
    expect section_of(peaks.run(log).stdout, "Valve") == ["log:1: 0830 L.T. Opened FPT valve"]
  })
}

test "a time with a bare L isn't booked as litres" with scenarios {
  log: List<Text> = [
    "1430L Completed ballasting FPT",
    "2027-01-07 1500 (L) Completed ballasting APT",
    "Completed deballasting FPT at 2400 L",
    "1200 L pumped from FPT to APT",
  ]
  with_tool(() => peaks.expect_all_unresolved(log, reasons.unreadable_quantity))
}

test "litres that can be told from a time are booked" with scenarios {
  log: List<Text> = [
    "0800 Ballasted FPT 1430 L",
    "1,430 L pumped from FPT to APT",
    "1430 ltrs pumped from APT to sea",
    "1475 L pumped from FPT to APT",
    "2500 L pumped from sea to APT",
  ]
  with_tool(() => peaks.expect_booked(log, [
    "log:1 1,430 sea Fore Peak",
    "log:2 1,430 Fore Peak Aft Peak",
    "log:3 1,430 Aft Peak sea",
    "log:4 1,475 Fore Peak Aft Peak",
    "log:5 2,500 sea Aft Peak",
  ]))
}

test "a word processor's quotes and hyphens don't cut an alias short" with scenarios {
  name = each("No.3 DB “Port”", "No.3 DB ‘Port’", "No.3 DB\u{2011}Port", "No.3 DB \{Port}")
  with_tool(() => {
    common.expect_booked(["Ballasted {name} 5 m3"], ["log:1 5,000 sea No.3 DB Port"])
  })
}

test "a sign or a small word inside a name doesn't cut it short" with scenarios {
  name = each(
    "No.3 DB\\Port",
    "No.3 DB ballast tank Port",
    "No.3 DB on the port side",
    "No.3 DB tks P&S",
    "No.3 DB | Stbd",
    "No.3 DB (SB)",
  )
  tanks = "name,capacity_litres,aliases\nNo.3 DB,9,\nNo.3 DB Port,9,No.3 DB P"
  with_tool(() => {
    Ship { ..common, tanks }.expect_all_unresolved(
      ["Ballasted 5 L into {name}"],
      reasons.unclear_tank,
    )
  })
}

test "the end of a sum, a range or a decimal isn't booked by itself" with scenarios {
  sums: List<Text> = [
    "Ballasted FPT with 20 + 30 m3",
    "Ballasted FPT with 50 +/- 5 m3",
    "Ballasted FPT with 50 ~ 60 m3",
  ]
  others: List<Text> = [
    "Ballasted FPT 1000 - 1200 L",
    "Ballasted FPT 1000 + 200 L",
    "5000 - 6000 L pumped from FPT to APT",
    "Ballasted FPT:.5 m3",
  ]
  with_tool(() => {
    peaks.expect_all_unresolved(sums, reasons.number_before_quantity)
    peaks.expect_all_unresolved(others, reasons.unreadable_quantity)
  })
}

test "a rate isn't booked, and a weight isn't passed over, in their usual spellings"
    with scenarios {
  rates: List<Text> = [
    "Ballasting FPT at 200 L/sec",
    "Ballasting FPT at 200 m3 p/h",
    "Ballasting FPT at 200 m3h",
    "Ballasting FPT at 900 ltrs. per minute",
  ]
  weights: List<Text> = ["Ballasted FPT 50 m3 + 20 M/T", "Ballasted FPT 50 m3, then 20 metric tons"]
  with_tool(() => {
    peaks.expect_all_unresolved(rates, reasons.no_quantity)
    peaks.expect_all_unresolved(weights, reasons.weight)
  })
}

test "what looks like a rate doesn't swallow a second tank and the first one's quantity"
    with scenarios {
  log: List<Text> = [
    "0800 Ballasted FPT 50 m3 / D.T. 60 m3",
    "0900 Ballasted FPT 5 m3 - H.T. 6 m3",
    "1000 Took 60 m3 H.T.",
    "1100 Ballasted 1P 50 m3 / S 60 m3",
    "1200 Ballasted FPT 50 m3 / second run 20 m3",
    "1300 Ballasted D.T. 10 m3 at 200 m3/h",
    "1400 Ballasted 1P 20 m3 at 60 L/s",
    "1500 Ballasted 1P at 60 L/s",
  ]
  tanks = "{wings.tanks}\nDeep Tank,500000,100000,D.T.\nHeeling Tank,500000,100000,H.T."
  with_tool(() => {
    run = Ship { ..common, tanks }.run(log)
    expect reasons_in(run.stdout) == [
      "log:3: {reasons.no_verb}",
      "log:4: {reasons.several_quantities}",
      "log:5: {reasons.several_quantities}",
      "log:8: {reasons.no_quantity}",
    ]
    expect transfers_in(run.stdout) == [
      "log:1 50,000 sea Fore Peak",
      "log:1 60,000 sea Deep Tank",
      "log:2 5,000 sea Fore Peak",
      "log:2 6,000 sea Heeling Tank",
      "log:6 10,000 sea Deep Tank",
      "log:7 20,000 sea No.1 WBT Port",
    ]
    expect run.exit_code == 1
  })
}

test "an operation that is denied or planned in short form isn't booked" with scenarios {
  log: List<Text> = [
    "FPT hadn't been ballasted 50 m3",
    "Ballasting FPT 50 m3 didnt go ahead",
    "We'll be ballasting FPT 50 m3",
  ]
  with_tool(() => peaks.expect_all_unresolved(log, reasons.denied))
}

test "a time of day isn't a tank, and a boat's number isn't litres" with scenarios {
  entry = each(
    "Ballasted aft peek 40 m3 at 3 p.m.",
    "Deballasted FPT 40 m3 up to 3 P.M.",
    "Completed ballasting, FPT filled, No.2 L/B lowered",
  )
  with_tool(() => {
    report = common.run([entry]).stdout
    expect section_of(report, "Transfers").is_empty()
    expect section_of(report, "Unresolved").last() == "\"{entry}\""
  })
}

test "a remark doesn't decide where the water came from or went" with scenarios {
  log: List<Text> = [
    "Deballasted FPT 5 m3, in APT all well",
    "Deballasted FPT 5 m3, crew working in APT",
    "Ballasted FPT 5 m3. Sample taken from APT",
    "Pumped 5 m3 from FPT. Man overboard drill",
  ]
  with_tool(() => peaks.expect_all_unresolved(log, reasons.end_in_remark))
}

test "two equal runs of a pump aren't booked as one" with scenarios {
  log: List<Text> = [
    "Pumped FPT to APT, 50 m3 from FPT at 0800, 50 m3 from FPT at 0900",
    "Pumped from FPT, 50 m3 into APT, then another 50 m3 into APT",
    "Pumped 50 m3 from FPT to APT plus 50 m3 by gravity",
  ]
  with_tool(() => peaks.expect_all_unresolved(log, reasons.several_quantities))
}

test "a side before a tank's name isn't passed over" with scenarios {
  with_tool(() => {
    common.expect_all_unresolved(["Ballasted port side No.3 DB 5 m3"], reasons.unclear_tank)
  })
}

const double_bottoms = """
  name,capacity_litres,opening_litres,aliases
  Fore Peak,1000000,400000,FPT
  No.3 DB,600000,100000,3C
  No.3 DB Port,400000,100000,3P
  No.3 DB Stbd,400000,100000,3S; Stbd No.3 DB
  """

test "a side tank's water doesn't go to the centre tank" with scenarios {
  log: List<Text> = [
    "0800 Ballasted No.3 DB WBT Port 100 m3",
    "0810 Ballasted No.3 DB on the starboard side 100 m3",
    "0820 Ballasted port side of No.3 DB 100 m3",
    "0830 Ballasted No.3 DB 100 m3 (P)",
    "0840 Stbd. No.3 DB ballasted 100 m3",
    "0850 Ballasted No.3 DB 100 m3 in port",
    "0900 Sounded No.3 DB 100 m3, portside",
    "1000 Ballasted 3C 50 m3 in port",
    "1100 Ballasted FPT 50 m3. Pilot ladder rigged port side",
    "1200 Transferred 20 m3 from No.3 DB to No.3 DB Port",
    "Ballasted No.3 DB 10 m3 at 3 p.m.",
  ]
  with_tool(() => {
    run = Ship { ..sounded_wings, tanks: double_bottoms }.run(log)
    expect reasons_in(run.stdout)
      == List.filled_by(6, at => "log:{at + 1}: {reasons.unclear_tank}")
        + ["log:7: {reasons.unclear_sounding}"]
    expect transfers_in(run.stdout) == [
      "log:8 50,000 sea No.3 DB",
      "log:9 50,000 sea Fore Peak",
      "log:10 20,000 No.3 DB No.3 DB Port",
      "log:11 10,000 sea No.3 DB",
    ]
    expect run.exit_code == 1
  })
}

test "a quantity in a remark isn't booked" with scenarios {
  log: List<Text> = [
    "1030 Completed ballasting FPT. FW consumption 12 m3",
    "1200 Completed deballasting APT, 60 m3 fresh water received",
    "1300 Bunkered 300 m3 VLSFO, completed ballasting FPT",
    "1400 Ballasted FPT 50 m3; deballasted APT. Sludge 2 m3 landed",
    "0800 Completed ballasting FPT, FW cons. 12 m3",
    "0900 Completed ballasting FPT, final quantity, 500 m3",
    "1000 Completed ballasting FPT, final fig. 500 m3",
    "1100 Completed ballasting FPT, 50 m3 taken",
    "1200 Completed ballasting FPT, tank volume 500 m3",
    "1300 Discharged FPT, 50 m3 ashore",
  ]
  with_tool(() => {
    peaks.expect_all_unresolved(log, reasons.quantity_in_remark)
    peaks.expect_all_unresolved(
      ["1300 Completed ballasting FPT. FW consumption 12,5 m3"],
      reasons.unreadable_quantity,
    )
  })
}

test "a quantity can follow its operation in a phrase of its own" with scenarios {
  log: List<Text> = [
    "0800 Completed ballasting FPT, qty. 50 m3",
    "0900 Completed ballasting APT, about 20 m3 by gravity. Pilot away",
    "Completed deballasting FPT, 1030 hrs, quantity: 5 m3",
    "Pumped APT, 1,500 L overboard at 1130 LT",
    "1200 Ballasted FPT, 7 m3; deballasted APT, abt. 3 m3",
    "1300 Stopped deballasting FPT, another 30 m3 discharged",
    "1400 Pumped 20 m3 from FPT, 20,000 L received in APT",
  ]
  with_tool(() => peaks.expect_booked(log, [
    "log:1 50,000 sea Fore Peak",
    "log:2 20,000 sea Aft Peak",
    "log:3 5,000 Fore Peak sea",
    "log:4 1,500 Aft Peak sea",
    "log:5 7,000 sea Fore Peak",
    "log:5 3,000 Aft Peak sea",
    "log:6 30,000 Fore Peak sea",
    "log:7 20,000 Fore Peak Aft Peak",
  ]))
}

test "water that may have been landed isn't booked to the sea" with scenarios {
  log: List<Text> = [
    "0800 Discharged FPT 50 m3 ashore",
    "0900 Discharged FPT 50 m3 onto barge",
    "1000 Deballasted APT 10 m3, ashore",
    "1100 Ballasted FPT 50 m3 by shore hose",
    "1200 Discharged FPT 50 m3 in slop tank",
  ]
  with_tool(() => {
    peaks.expect_all_unresolved(log, reasons.sea_in_doubt)
    peaks.expect_all_unresolved(["1400 Discharged FPT ashore"], reasons.no_quantity)
  })
}

test "a word for the shore does no harm in a remark, an alias or a full route" with scenarios {
  log: List<Text> = [
    "0800 Deballasted FPT 50 m3, crew ashore",
    "0900 Pumped out FPT 10 m3 overboard with barge alongside",
    "1000 Pumped 20 m3 from FPT to APT with barge alongside",
    "1100 Pumped out FPT 5 m3 in slop tank",
    "1200 Barge alongside. Master ashore",
  ]
  with_tool(() => {
    common.with_tanks("Slop Tank,100000,0,").expect_booked(log, [
      "log:1 50,000 FPT sea",
      "log:2 10,000 FPT sea",
      "log:3 20,000 FPT APT",
      "log:4 5,000 FPT Slop Tank",
    ])
  })
}

test "an order or a limit isn't booked as done" with scenarios {
  orders: List<Text> = [
    "0800 FPT must be ballasted 50 m3",
    "0900 APT may be deballasted 20 m3",
    "1000 APT can be ballasted 20 m3",
  ]
  limits: List<Text> = [
    "1100 Ballasted FPT upto 500 m3",
    "1200 Ballasted FPT till 500 m3",
    "1300 Ballasted FPT max. 500 m3",
  ]
  with_tool(() => {
    peaks.expect_all_unresolved(orders, reasons.denied)
    peaks.expect_all_unresolved(limits, reasons.qualified)
  })
}

test "a month, or a remark with an order or a limit, does no harm" with scenarios {
  log: List<Text> = [
    "7 May 0800 Ballasted FPT 50 m3",
    "0900 Ballasted APT 20 m3, waiting till daylight",
    "1000 Deballasted FPT 5 m3, bunker R.O.B. checked",
    "1100 Pilot must be called",
    "1200 Ballasted APT 1 m3 over the top",
  ]
  with_tool(() => peaks.expect_booked(log, [
    "log:1 50,000 sea Fore Peak",
    "log:2 20,000 sea Aft Peak",
    "log:3 5,000 Fore Peak sea",
    "log:5 1,000 sea Aft Peak",
  ]))
}

test "what remains on board isn't booked, though it's written with points" with scenarios {
  log: List<Text> = [
    "1400 Completed ballasting FPT R.O.B. 500 m3",
    "1500 Completed ballasting FPT, r.o.b 500 m3",
  ]
  with_tool(() => peaks.expect_all_unresolved(log, reasons.qualified))
}

test "an operation with no quantity doesn't vanish into the next" with scenarios {
  log: List<Text> = [
    "0800 Completed ballasting FPT. Transferred 30 m3 from FPT to APT",
    "0900 Deballasted 40 cubes from FPT; pumped 20 m3 into APT",
    "1000 Completed deballasting FPT, transferred 30 m3 from FPT to APT",
    "1100 Stopped deballasting FPT. Discharged 50 m3",
    "1200 Stopped deballasting 1P. Discharged 40 m3 from 1P",
    "1300 Stopped deballasting. Discharged 30 m3 from 1S",
    "1400 Opened FPT valve, pumped 20 m3 from FPT to APT",
  ]
  with_tool(() => {
    run = wings.run(log)
    expect reasons_in(run.stdout) == List.filled_by(3, at => "log:{at + 1}: {reasons.no_quantity}")
    expect transfers_in(run.stdout) == [
      "log:4 50,000 Fore Peak sea",
      "log:5 40,000 No.1 WBT Port sea",
      "log:6 30,000 No.1 WBT Stbd sea",
      "log:7 20,000 Fore Peak Aft Peak",
    ]
    expect run.exit_code == 1
  })
}

test "the last word of a listed verb doesn't send water the wrong way" with scenarios {
  log: List<Text> = [
    "0800 50 m3 discharged to APT",
    "0900 FPT pumped into the sea 50 m3",
    "1000 FPT pumped from sea 50 m3",
    "1100 FPT discharged to lighter 50 m3",
    "1200 FPT discharged to APT 40 m3",
    "1300 FPT discharged to sea 30 m3",
    "1400 20 m3 pumped into APT",
    "1500 10 m3 pumped from 1P to 1S",
  ]
  verbs = "pumped into, fill\npumped from, discharge\ndischarged to, discharge"
  with_tool(() => {
    run = wings.with_verbs(verbs).run(log)
    expect reasons_in(run.stdout) == [
      "log:1: {reasons.no_source}",
      "log:2: {reasons.several_places}",
      "log:3: {reasons.several_places}",
      "log:4: {reasons.unknown_place}",
    ]
    expect transfers_in(run.stdout) == [
      "log:5 40,000 Fore Peak Aft Peak",
      "log:6 30,000 Fore Peak sea",
      "log:7 20,000 sea Aft Peak",
      "log:8 10,000 No.1 WBT Port No.1 WBT Stbd",
    ]
    expect run.exit_code == 1
  })
}

test "a series is booked once for each of its tanks" with scenarios {
  log: List<Text> = [
    "0945 Stopped deballasting 1P and 1S, 350 m3 each",
    "1130 Stripped 1S 25 m3 and 1P 20 m3",
    "1400 Ballasted 1P/1S 300 m3 each by gravity",
    "1500 Completed ballasting FPT: 50 m3; APT: 12,500 L",
    "1600 Transferred from FPT to 1P and 1S, 20 m3 each",
    "1700 Ballasted FPT, 1P & 1S 5 m3 each; deballasted APT 10 m3",
    "1800 Pumped from FPT 20 m3, to APT 20 m3",
  ]
  with_tool(() => {
    run = wings.run(log)
    expect transfers_in(run.stdout) == [
      "log:1 350,000 No.1 WBT Port sea",
      "log:1 350,000 No.1 WBT Stbd sea",
      "log:2 25,000 No.1 WBT Stbd sea",
      "log:2 20,000 No.1 WBT Port sea",
      "log:3 300,000 sea No.1 WBT Port",
      "log:3 300,000 sea No.1 WBT Stbd",
      "log:4 50,000 sea Fore Peak",
      "log:4 12,500 sea Aft Peak",
      "log:5 20,000 Fore Peak No.1 WBT Port",
      "log:5 20,000 Fore Peak No.1 WBT Stbd",
      "log:6 5,000 sea Fore Peak",
      "log:6 5,000 sea No.1 WBT Port",
      "log:6 5,000 sea No.1 WBT Stbd",
      "log:6 10,000 Aft Peak sea",
      "log:7 20,000 Fore Peak Aft Peak",
    ]
    expect run.stdout.ends_with(
      "7 entries read: 15 transfers, 0 unresolved, 0 levels out of range.\n"
    )
    expect run.exit_code == 0
  })
}

test "a series that is in doubt for one tank counts for none" with scenarios {
  log: List<Text> = [
    "0800 Commenced deballasting 1P and 1S, 350 m3 each",
    "0900 Deballasted 1P 20 m3, 1S 20 m3 remaining",
    "1000 Discharged 1P 20 m3, 1S 25 m3 ashore",
    "1100 Ballasted 1P 20 m3, 1S 12,5 m3",
    "1200 Transferred from 1P to 1S and 1P, 20 m3 each",
    "1300 Ballasted 1P and 1S, 700 m3",
    "1400 Ballasted 1P and 1P, 350 m3 each",
    "1500 Ballasted 1P 20 m3, 4S 25 m3",
    "1600 Ballasted 1P 200 m3, 1S 201 m3",
  ]
  with_tool(() => {
    run = wings.run(log)
    expect reasons_in(run.stdout) == [
      "log:1: {reasons.qualified}",
      "log:2: {reasons.qualified}",
      "log:3: {reasons.sea_in_doubt}",
      "log:4: {reasons.unreadable_quantity}",
      "log:5: {reasons.same_place}",
      "log:6: {reasons.stray_tank}",
      "log:7: {reasons.qualified}",
      "log:8: {reasons.several_quantities}",
    ]
    expect transfers_in(run.stdout)
      == ["log:9 200,000 sea No.1 WBT Port", "log:9 201,000 sea No.1 WBT Stbd"]
    expect section_of(run.stdout, "Levels out of range")
      == ["log:9: leaves No.1 WBT Stbd 1,000 L over capacity", "\"{log[8]}\""]
    expect run.exit_code == 1
  })
}

test "a series that doesn't add up to the quantity at its other end moves no water" with scenarios {
  log: List<Text> = [
    "0800 Pumped 20 m3 from FPT, received in 1P 20 m3, 1S 20 m3",
    "0900 Pumped 50 m3 from FPT, into 1P and 1S, 50 m3 each",
    "1000 Pumped from FPT 20 m3 and APT 20 m3, 20 m3 received in 1P",
    "1100 Pumped 45 m3 from FPT, received in 1P 20 m3, 1S 24,999 L",
    "1200 Pumped 1 L from FPT, into 1P and 1S, 9,000,000,000,000,000,000 L each",
  ]
  with_tool(() => {
    run = wings.run(log)
    expect reasons_in(run.stdout) == [
      "log:1: its quantities don't balance: 20,000 L against 40,000 L",
      "log:2: its quantities don't balance: 50,000 L against 100,000 L",
      "log:3: its quantities don't balance: 40,000 L against 20,000 L",
      "log:4: its quantities don't balance: 45,000 L against 44,999 L",
      "log:5: its quantities don't balance: 1 L against 18,000,000,000,000,000,000 L",
    ]
    expect section_of(run.stdout, "Transfers").is_empty()
    expect run.exit_code == 1
  })
}

test "a series that adds up to the quantity at its other end is booked" with scenarios {
  log: List<Text> = [
    "0800 Pumped 45 m3 from FPT, received in 1P 20 m3, 1S 25 m3",
    "0900 Pumped 100 m3 from FPT, into 1P and 1S, 50 m3 each",
    "1000 Pumped from FPT 20 m3 and APT 5 m3, 25,000 L received in 1P",
    "1100 Transferred from FPT to 1P and 1S, 10 m3 each",
  ]
  with_tool(() => {
    wings.expect_booked(log, [
      "log:1 20,000 Fore Peak No.1 WBT Port",
      "log:1 25,000 Fore Peak No.1 WBT Stbd",
      "log:2 50,000 Fore Peak No.1 WBT Port",
      "log:2 50,000 Fore Peak No.1 WBT Stbd",
      "log:3 20,000 Fore Peak No.1 WBT Port",
      "log:3 5,000 Aft Peak No.1 WBT Port",
      "log:4 10,000 Fore Peak No.1 WBT Port",
      "log:4 10,000 Fore Peak No.1 WBT Stbd",
    ])
  })
}

test "soundings follow the histories, and one beyond the tolerance is marked" with scenarios {
  log: List<Text> = [
    "0800 Sounded FPT 410 m3, APT 95 m3",
    "0900 Sounded FPT 410,001 L, APT 94,999 L",
    "1000 Deballasted FPT 330 m3",
  ]
  with_tool(() => {
    write_file("day2", "0800 Sounded FPT 20 m3\n0900 Ballasted FPT 100 m3\n1000 Sounded FPT 120 m3")
    run = sounded_wings.run(log, "log day2")
    expect run.stdout.contains("""
        opening          400,000

      Soundings
        Line    Tank       Sounded  Computed  Difference      New
        log:1   Fore Peak  410,000   400,000     +10,000  +10,000
        log:1   Aft Peak    95,000   100,000      -5,000   -5,000
        log:2   Fore Peak  410,001   400,000     +10,001       +1  OFF
        log:2   Aft Peak    94,999   100,000      -5,001       -1  OFF
        day2:1  Fore Peak   20,000    70,000     -50,000  -60,001  OFF
        day2:3  Fore Peak  120,000   170,000     -50,000        0  OFF

      Levels out of range
      """)
    expect run.stdout.ends_with("0 unresolved, 0 levels out of range, 6 soundings, 4 off.\n")
    expect run.exit_code == 1
  })
}

test "soundings within the tolerance are no finding" with scenarios {
  log: List<Text> = [
    "0630 Soundings: FPT 401 m3, APT 100 m3, 1P 400 m3, 1S 398.5 m3",
    "0700 Sounded fog signal",
    "0945 Deballasted 1P and 1S, 350 m3 each",
    "1000 Sounded 1P & 1S, 50 m3 each",
    "1100 Deballasted APT 100 m3, 1P 48 m3",
    "1200 Final soundings: APT empty / 1P nil / 1S = 50,000 L",
    "1300 FPT gauged 400 m3. Pilot on board",
    "1400 Sounded FPT 4.2 m (400 m3), 1S 85 cm, 49 m3",
  ]
  with_tool(() => {
    run = sounded_wings.run(log)
    expect section_of(run.stdout, "Soundings")[1..] == [
      "log:1 Fore Peak 401,000 400,000 +1,000 +1,000",
      "log:1 Aft Peak 100,000 100,000 0 0",
      "log:1 No.1 WBT Port 400,000 400,000 0 0",
      "log:1 No.1 WBT Stbd 398,500 400,000 -1,500 -1,500",
      "log:4 No.1 WBT Port 50,000 50,000 0 0",
      "log:4 No.1 WBT Stbd 50,000 50,000 0 +1,500",
      "log:6 Aft Peak 0 0 0 0",
      "log:6 No.1 WBT Port 0 2,000 -2,000 -2,000",
      "log:6 No.1 WBT Stbd 50,000 50,000 0 0",
      "log:7 Fore Peak 400,000 400,000 0 -1,000",
      "log:8 Fore Peak 400,000 400,000 0 0",
      "log:8 No.1 WBT Stbd 49,000 50,000 -1,000 -1,000",
    ]
    expect run.stdout.ends_with(
      "4 transfers, 0 unresolved, 0 levels out of range, 12 soundings, 0 off.\n"
    )
    expect run.exit_code == 0
  })
}

test "the tolerance can be set to a whole percentage" with scenarios {
  log: List<Text> = [
    "0800 Sounded FPT 350 m3, APT 125,001 L",
    "0900 Deballasted APT 110 m3",
    "1000 Sounded APT 15 m3",
  ]
  with_tool(() => {
    expect section_of(sounded_wings.run(log, "--tolerance 5 log").stdout, "Soundings")[1..] == [
      "log:1 Fore Peak 350,000 400,000 -50,000 -50,000",
      "log:1 Aft Peak 125,001 100,000 +25,001 +25,001 OFF",
      "log:3 Aft Peak 15,000 -10,000 +25,000 -1",
    ]

    a_litre_over: List<Text> = ["0800 Sounded FPT 400,001 L"]
    exact = sounded_wings.run(a_litre_over, "--tolerance 0 log")
    expect exact.exit_code == 1 and exact.stdout.ends_with(", 1 sounding, 1 off.\n")
    expect sounded_wings.run(a_litre_over, "--tolerance 100 log").exit_code == 0
    for value in ["101", "-1", "1.5", "5%", "many"] {
      run = sounded_wings.run(a_litre_over, "--tolerance {value} log")
      expect run.exit_code == 2 and run.stdout == "" and run.stderr.contains("tolerance")
    }
  })
}

test "a sounding that can't be read is listed, and none is booked as a transfer" with scenarios {
  log: List<Text> = [
    "0800 Sounded FPT",
    "0810 Sounded FPT 4.2 m, APT 100 m3",
    "0820 Soundings: FPT 400 m3, APT 100 m3, total 500 m3",
    "0830 Soundings: FPT 400 m3, APT 12,5 m3",
    "0840 Soundings: FPT 400 m3, FPT 100 m3",
    "0850 Sounded FPT 400 m3, reading in error",
    "0900 Sounded fresh water 120 m3",
    "1000 Completed ballasting FPT, gauged 450 m3",
    "1100 Soundings after ballasting: FPT 400 m3, APT 100 m3",
    "1200 Ballasted FPT 50 m3, sounded all tanks",
  ]
  with_tool(() => {
    run = sounded_wings.run(log)
    expect reasons_in(run.stdout) == List.filled_by(9, at => {
      "log:{at + 1}: {if at < 7 { reasons.unclear_sounding } else { reasons.qualified }}"
    })

    expect transfers_in(run.stdout) == ["log:10 50,000 sea Fore Peak"]
    expect run.stdout.contains("\nSoundings\n  none\n")
    expect run.stdout.ends_with("9 unresolved, 0 levels out of range, 0 soundings, 0 off.\n")
  })
}

test "without a sounding verb, the report doesn't speak of soundings" with scenarios {
  with_tool(() => {
    expect not wings.run(["Ballasted FPT 5 L"]).stdout.lower_ascii().contains("sounding")
  })
}

const ignoring_verbs = """
  ballasted, fill
  deballasted, discharge
  pumped out, discharge
  transferred, transfer
  opened, valve
  {ship.ignored_words}
  """

const ignoring = Ship { tanks: wings.tanks, verbs: ignoring_verbs }

test "entries about other liquids are counted, and show nowhere else" with scenarios {
  log: List<Text> = [
    "0600 Soundings: FPT 400 m3, APT 100 m3",
    "0945 Deballasted 1P and 1S, 350 m3 each",
    "1700 Bunkered 300 m3 VLSFO from barge",
    "1730 Received 60 m3 fresh water",
    "1800 Transferred 40 m3 from FPT to APT",
    "1900 Wind SW 4, overcast",
  ]
  sounded = ignoring.with_verbs("soundings, sounding")
  with_tool(() => {
    run = sounded.run(log)
    expect run == sounded.run(log[..2] + ["Rain", "Fog"] + log[4..])
    expect run.exit_code == 0
      and run.stdout.ends_with(
        "6 entries read: 3 transfers, 0 unresolved, 0 levels out of range, 2 soundings, 0 off.\n"
      )
  })
}

test "an ignored word counts anywhere, whatever the quantity and the doubts" with scenarios {
  log: List<Text> = [
    "1200 Noon ROB: FW 120 m3",
    "1300 Will take 12,5 m3 fresh water",
    "1400 Bunkered 285 MT, total 300 m3",
    "1500 Bunkered 40 m3 MGO; received 60 m3 FW",
    "1600 Fresh water hose disconnected",
  ]
  with_tool(() => {
    run = ignoring.run(log)
    expect run == ignoring.run(log.map(_ => "Rain"))
    expect run.exit_code == 0
  })
}

test "ignored words match whole words, whatever their case and spacing" with scenarios {
  log: List<Text> = [
    "0800 FWD draught 5.2 m. Ballasted FPT 50 m3",
    "0900 Received 60 m3 freshwater",
    "1000 Received 60 m3 FRESH   WATER",
    "1100 Consumed 12 m3 (fw)",
    "1200 Landed 8 m3 sludge",
  ]
  with_tool(() => {
    run = ignoring.run(log)
    expect transfers_in(run.stdout) == ["log:1 50,000 sea Fore Peak"]
    expect reasons_in(run.stdout) == ["log:2: {reasons.no_verb}", "log:5: {reasons.no_verb}"]
    expect run.exit_code == 1
  })
}

test "of an ignored word and a verb or an alias, the longer is taken" with scenarios {
  log: List<Text> = [
    "0800 Pumped out bilges 2 m3",
    "0900 Pumped out APT 2 m3",
    "1000 Ballasted FW trim tank 10 m3",
    "1100 FW consumption 10 m3",
  ]
  with_tool(() => {
    ignoring.with_tanks("FW Trim Tank,80000,0,FTT")
      .expect_booked(log, ["log:2 2,000 Aft Peak sea", "log:3 10,000 sea FW Trim Tank"])
  })
}

test "findings about ballast are still reported among ignored entries" with scenarios {
  log: List<Text> = [
    "0800 Bunkered 300 m3 VLSFO",
    "0900 Ballasted APT 450 m3",
    "1000 Deballasted FPT 150 MT",
    "1100 FW consumption 12 m3",
    "1200 Opened FPT suction valve",
  ]
  with_tool(() => {
    run = ignoring.run(log)
    expect run == wings.run(["Rain", log[1], log[2], "Fog", log[4]])
    expect run.stdout.ends_with("5 entries read: 1 transfer, 1 unresolved, 1 level out of range.\n")
    expect run.exit_code == 1
  })
}

test "no word is ignored unless it's listed" with scenarios {
  log: List<Text> = ["1700 Bunkered 300 m3 VLSFO from barge", "1730 Received 60 m3 fresh water"]
  with_tool(() => peaks.expect_all_unresolved(log, reasons.no_verb))
}

test "an ignored word can't have another meaning" with scenarios {
  (phrase, role) = each(
    ("pumped out", "a discharge verb"),
    ("fpt", "an alias of Fore Peak"),
    ("sea", "a built-in word"),
  )
  with_tool(() => {
    expect ignoring.with_verbs("{phrase}, ignore").run(["0800 Ballasted FPT 40 m3"])
      == refusal("'{phrase}' is both {role} and an ignored word")
  })
}

test "an ignored word doesn't hide an entry about ballast" with scenarios {
  log: List<Text> = [
    "0800 Ballasted FPT 50 m3, FW hose connected",
    "0900 Ballasted APT. FW consumption 12 m3",
    "1000 Ballasted aft peek 40 m3 fresh water",
    "1100 Pumped out bilges near FPT 2 m3",
    "1200 Opened FW valve",
  ]
  with_tool(() => {
    run = ignoring.run(log)
    expect transfers_in(run.stdout) == ["log:1 50,000 sea Fore Peak"]
    expect reasons_in(run.stdout) == [
      "log:2: {reasons.quantity_in_remark}",
      "log:3: {reasons.no_tank}",
      "log:4: {reasons.mixed_liquids}",
    ]
    expect section_of(run.stdout, "Valve") == ["log:5: 1200 Opened FW valve"]
    expect run.exit_code == 1
  })
}

test "the help gives every meaning" with scenarios {
  with_tool(() => {
    help = run_command("--help").stdout
    for meaning in lists.Meaning.all { expect help.contains(meaning.name) }
  })
}

test "each entry is quoted with the reason that fits it" with scenarios {
  (entry, reason) = each(
    ("FPT\u{0}", reasons.not_text),
    ("Sounded FPT", reasons.no_verb),
    ("Ballasted deballasted FPT 5 m3", reasons.opposite_verbs),
    ("Ballasted FPT 5 m3 (5 t)", reasons.weight),
    ("Ballasted FPT 5 m3, 5 m3", reasons.several_quantities),
    ("Pumped 2 L from FPT, 1 L in APT", "its quantities don't balance: 2 L against 1 L"),
    ("Ballasted 5 m3", reasons.no_tank),
    ("Pumped 5 m3 into FPT", reasons.no_source),
    ("Pumped 5 m3 from FPT", reasons.no_destination),
    ("Deballasted FPT 5 m3 to barge", reasons.unknown_place),
    ("Ballasted FPT APT 5 m3", reasons.several_places),
    ("Ballasted 5 m3, checked FPT", reasons.stray_tank),
    ("Pumped 5 m3 from FPT to FPT", reasons.same_place),
    ("Ballasted 5 m3 from FPT to sea", reasons.against_verb),
    ("FPT not ballasted 5 m3", reasons.denied),
    ("Ballasted FPT with 1 200 L", reasons.number_before_quantity),
    ("Ballasted FPT stbd 5 m3", reasons.unclear_tank),
  )
  with_tool(() => {
    expect section_of(peaks.run([entry]).stdout, "Unresolved")
      == ["log:1: {reason}", "\"{entry.replace("\u{0}", "\u{fffd}")}\""]
  })
}

// What else a log may hold. Each takes up a line, however the lines end.
table Filler | typed: Str          | is_entry: Bool {
  empty      | ""                  | false
  blank      | " \t"               | false
  remark     | "Wind NW 5"         | true
  valve      | " Opened APT valve" | true
  transfer   | "Ballasted APT 1 L" | true
}

test "lines are counted from 1 in each log" (logs: [[Filler]; 2], has_crs: Bool) with scenarios {
  with_tool(() => {
    var transfers = List<Text>(), valves = List<Text>(), entries = 0
    for index, log in logs {
      write_file(
        "log{index}",
        log.map(line => line.typed).join(if has_crs { "\r\n" } else { "\n" }),
      )
      entries += log.count(line => line.is_entry)
      for at, line in log {
        if line is :transfer { transfers.push("log{index}:{at + 1} 1 sea APT") }
        if line is :valve { valves.push("log{index}:{at + 1}: Opened APT valve") }
      }
    }

    report = common.run([], "log0 log1").stdout
    expect transfers_in(report) == transfers
    expect section_of(report, "Valve") == valves
    expect report.contains("\n{entries.with_noun("entry", "entries")} read: ")
  })
}

test "a tank filled to the brim or emptied is in range" with scenarios {
  log: List<Text> = ["Ballasted APT 400 m3", "Deballasted APT 500 m3", "Ballasted APT 0 L"]
  with_tool(() => {
    run = peaks.run(log)
    expect section_of(run.stdout, "Tank Aft Peak")[2..]
      == ["log:1 +400,000 500,000 from sea", "log:2 -500,000 0 to sea", "log:3 0 0 with sea"]
    expect run.exit_code == 0
  })
}

// The rest of this file writes a log from known operations, and checks the report against them.
table End   | name_in_report: Str | typed: Str       | capacity: Int | opening: Int {
  sea       | "sea"               | "the sea"        | 0             | 0
  fore      | "FPT"               | "fore peak"      | 200_000       | 100_000
  bottom    | "No.3 DB"           | "No. 3 DB"       | 300_000       | 0
  port_side | "No.3 DB Port"      | "no.3 db (port)" | 300_000       | 0
}

type Wording = quantity_first | quantity_last | destination_first | cancelled | no_unit
type Amount = Int where 1 <= it <= 7
data Operation { from: End, to: End, amount: Amount, wording: Wording }

fn Operation.litres(self) -> Int { @amount * 50_000 }

fn Operation.entry(self) -> Text {
  (from, to, litres) = (@from.typed, @to.typed, @litres())
  match @wording {
    :quantity_first => "0800 Pumped {litres / 1000} m3 from {from} to {to}"
    :quantity_last => "Transferred from {from} into {to}, {litres.with_commas()} ltrs."
    :destination_first => "{litres}L pumped to {to} ex {from}"
    :cancelled => "Pumped {litres} L from {from} to {to} - cancelled"
    :no_unit => "Pumped {litres} from {from} to {to}"
  }
}

fn Operation.counts(self) -> Bool { @from != @to and @wording is not (:cancelled | :no_unit) }

test "the report matches the operations that were logged" (log: [Operation]) with scenarios {
  var transfers = List<Text>(), unresolved = List<Text>()
  for index, op in log {
    if op.counts() {
      ends = "{op.from.name_in_report} {op.to.name_in_report}"
      transfers.push("log:{index + 1} {op.litres().with_commas()} {ends}")
    } else {
      unresolved.push("log:{index + 1}")
      unresolved.push("\"{op.entry()}\"")
    }
  }

  with_tool(() => {
    run = common.run(log.map(op => op.entry()))
    expect transfers_in(run.stdout) == transfers
    expect section_of(run.stdout, "Unresolved").map(row => "{row.cut_text(": ").0}") == unresolved

    var breaches = List<Text>()
    for tank in End.all[1..] {
      (rows, reported) = expected_history(log, tank)
      expect section_of(run.stdout, "Tank {tank.name_in_report} (")[2..] == rows
      breaches.extend(reported)
    }

    expect section_of(run.stdout, "Levels out of range") == breaches
    expect section_of(run.stdout, "Water balance") == expected_balance(log)

    counts = [
      "{log.size.with_noun("entry", "entries")} read: ",
      "{transfers.size.with_noun("transfer", "transfers")}, ",
      "{unresolved.size / 2} unresolved, ",
      "{(breaches.size / 2).with_noun("level", "levels")} out of range, ",
      "0 soundings, 0 off.",
    ]
    expect run.stdout.ends_with("\n\n{counts.join("")}\n")
    expect run.exit_code == if unresolved.is_empty() and breaches.is_empty() { 0 } else { 1 }
  })
}

fn expected_balance(log: [Operation]) -> List<Text> {
  opening = End.all.sum(end => end.opening)
  taken = log.sum(op => if op.counts() and op.from is :sea { op.litres() } else { 0 })
  discharged = log.sum(op => if op.counts() and op.to is :sea { op.litres() } else { 0 })
  [
    "On board at the start {opening.with_commas()} L",
    "Taken from the sea {taken.with_commas()} L",
    "Discharged to the sea {discharged.with_commas()} L",
    "On board at the end {(opening + taken - discharged).with_commas()} L",
  ]
}

// Returns the rows of a tank's history, and its lines under "Levels out of range".
fn expected_history(log: [Operation], tank: End) -> (List<Text>, List<Text>) {
  var level = tank.opening, rows = List<Text>(), reported = List<Text>()
  for index, op in log {
    if not op.counts() or (op.from != tank and op.to != tank) { continue }

    level += if op.to == tank { op.litres() } else { -op.litres() }
    (line, moved, now) = ("log:{index + 1}", op.litres().with_commas(), level.with_commas())
    var row = if op.to == tank {
      "{line} +{moved} {now} from {op.from.name_in_report}"
    } else {
      "{line} -{moved} {now} to {op.to.name_in_report}"
    }

    (gap, fault) = if level < 0 {
      (-level, "below zero")
    } else {
      (level - tank.capacity, "over capacity")
    }

    if gap > 0 {
      row.add(", {fault.upper_ascii()}")
      reported.push("{line}: leaves {tank.name_in_report} {gap.with_commas()} L {fault}")
      reported.push("\"{op.entry()}\"")
    }

    rows.push(row)
  }

  (rows, reported)
}

// A sounding is a whole percentage of the capacity from the level, give or take a litre.
type Percent = Int where -3 <= it <= 3
type Nudge = Int where -1 <= it <= 1
type Event = moved(Operation) | sounded(End, Percent, Nudge)

fn with_sign(litres: Int) -> Text { "{if litres > 0 { "+" } else { "" }}{litres.with_commas()}" }

test "the soundings match a model, and change nothing else" (events: [Event], percent: Percent)
    with scenarios {
  tolerance = percent.abs()
  var levels = End.all.map(end => end.opening), previous = End.all.map(_ => 0)
  var log = List<Text>(), without = List<Text>(), rows = List<Text>()
  for event in events {
    without.push(if event is :moved(op) { op.entry() } else { "Pilot away" })
    match event {
      :moved(op) => {
        log.push(op.entry())
        if op.counts() {
          levels[Int(op.from)] -= op.litres()
          levels[Int(op.to)] += op.litres()
        }
      }
      :sounded(:sea, _, _) => log.push("Gauged the sea")
      :sounded(tank, away, nudge) => {
        level = levels[Int(tank)]
        litres = max(level + tank.capacity / 100 * away + nudge, 0)
        log.push("Gauged {tank.typed}: {litres} ltrs")
        figures = "{litres.with_commas()} {level.with_commas()} {with_sign(litres - level)}"
        new = with_sign(litres - level - replace(edit previous[Int(tank)], litres - level))
        mark = if (litres - level).abs() > tank.capacity / 100 * tolerance { " OFF" } else { "" }
        rows.push("log:{log.size} {tank.name_in_report} {figures} {new}{mark}")
      }
    }
  }

  with_tool(() => {
    unsounded = common.run(without)
    run = common.run(log, "--tolerance {tolerance} log")
    expect section_of(run.stdout, "Soundings").filter(row => row.starts_with("log:")) == rows
    for title in ["Transfers", "Tank FPT", "Tank No.3 DB Port", "Levels", "Unresolved", "Water"] {
      expect section_of(run.stdout, title) == section_of(unsounded.stdout, title)
    }

    off = rows.count(row => row.ends_with("OFF"))
    expect run.stdout.ends_with(", {rows.size.with_noun("sounding", "soundings")}, {off} off.\n")
    expect run.exit_code == if off > 0 { 1 } else { unsounded.exit_code }
  })
}
