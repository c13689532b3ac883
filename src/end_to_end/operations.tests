// Which quantity and which ends belong to an operation.
import server/scenarios
import /src/main { with_tool }
import ./harness { common, peaks, reasons_in, section_of, transfers_in, wings }
import ./reasons

test "an operation can be worded in many ways" with scenarios {
  log: List<Text> = [
    "0800 Pumped 20 m3 from FPT to APT via 1P",
    "0900 Pumped 1.5 m³, 1P -> 1S",
    "1000 Pumped into APT ex FPT, 2,500 litres",
    "1100 Opened crossover, 3 cbm from 1S to 1P",
    "1200 Pumped 4 cubic metres out of APT overside",
    "1300 Ballasted no 1 wbt (port) 0.125 m3",
    "1400 Closed crossover",
  ]
  with_tool(() => {
    run = wings.with_verbs("closed, valve").run(log)
    expect transfers_in(run.stdout) == [
      "log:1 20,000 Fore Peak Aft Peak",
      "log:2 1,500 No.1 WBT Port No.1 WBT Stbd",
      "log:3 2,500 Fore Peak Aft Peak",
      "log:4 3,000 No.1 WBT Stbd No.1 WBT Port",
      "log:5 4,000 Aft Peak sea",
      "log:6 125 sea No.1 WBT Port",
    ]
    expect section_of(run.stdout, "Valve") == ["log:7: 1400 Closed crossover"]
    expect run.exit_code == 0
  })
}

test "an operation with no quantity doesn't vanish into the next" with scenarios {
  log: List<Text> = [
    "0800 Completed ballasting FPT. Transferred 30 m3 from FPT to APT",
    "0900 Deballasted 40 cubes from FPT; pumped 20 m3 into APT",
    "1000 Completed deballasting FPT, transferred 30 m3 from FPT to APT",
    "1100 Stopped deballasting FPT. Discharged 50 m3",
    "1200 Stopped deballasting 1P. Discharged 40 m3 from 1P",
    "1300 Stopped deballasting. Discharged 30 m3 from 1S",
    "1400 Opened FPT valve, pumped 20 m3 from FPT to APT",
  ]
  with_tool(() => {
    run = wings.run(log)
    expect reasons_in(run.stdout) == List.filled_by(3, at => "log:{at + 1}: {reasons.no_quantity}")
    expect transfers_in(run.stdout) == [
      "log:4 50,000 Fore Peak sea",
      "log:5 40,000 No.1 WBT Port sea",
      "log:6 30,000 No.1 WBT Stbd sea",
      "log:7 20,000 Fore Peak Aft Peak",
    ]
    expect run.exit_code == 1
  })
}

test "two equal runs of a pump aren't booked as one" with scenarios {
  log: List<Text> = [
    "Pumped FPT to APT, 50 m3 from FPT at 0800, 50 m3 from FPT at 0900",
    "Pumped from FPT, 50 m3 into APT, then another 50 m3 into APT",
    "Pumped 50 m3 from FPT to APT plus 50 m3 by gravity",
  ]
  with_tool(() => peaks.expect_all_unresolved(log, reasons.several_quantities))
}

test "a quantity in a remark isn't booked" with scenarios {
  log: List<Text> = [
    "1030 Completed ballasting FPT. FW consumption 12 m3",
    "1200 Completed deballasting APT, 60 m3 fresh water received",
    "1300 Bunkered 300 m3 VLSFO, completed ballasting FPT",
    "1400 Ballasted FPT 50 m3; deballasted APT. Sludge 2 m3 landed",
    "0800 Completed ballasting FPT, FW cons. 12 m3",
    "0900 Completed ballasting FPT, final quantity, 500 m3",
    "1000 Completed ballasting FPT, final fig. 500 m3",
    "1100 Completed ballasting FPT, 50 m3 taken",
    "1200 Completed ballasting FPT, tank volume 500 m3",
    "1300 Discharged FPT, 50 m3 ashore",
  ]
  with_tool(() => {
    peaks.expect_all_unresolved(log, reasons.quantity_in_remark)
    peaks.expect_all_unresolved(
      ["1300 Completed ballasting FPT. FW consumption 12,5 m3"],
      reasons.unreadable_quantity,
    )
  })
}

test "a quantity can follow its operation in a phrase of its own" with scenarios {
  log: List<Text> = [
    "0800 Completed ballasting FPT, qty. 50 m3",
    "0900 Completed ballasting APT, about 20 m3 by gravity. Pilot away",
    "Completed deballasting FPT, 1030 hrs, quantity: 5 m3",
    "Pumped APT, 1,500 L overboard at 1130 LT",
    "1200 Ballasted FPT, 7 m3; deballasted APT, abt. 3 m3",
    "1300 Stopped deballasting FPT, another 30 m3 discharged",
    "1400 Pumped 20 m3 from FPT, 20,000 L received in APT",
  ]
  with_tool(() => peaks.expect_booked(log, [
    "log:1 50,000 sea Fore Peak",
    "log:2 20,000 sea Aft Peak",
    "log:3 5,000 Fore Peak sea",
    "log:4 1,500 Aft Peak sea",
    "log:5 7,000 sea Fore Peak",
    "log:5 3,000 Aft Peak sea",
    "log:6 30,000 Fore Peak sea",
    "log:7 20,000 Fore Peak Aft Peak",
  ]))
}

test "a remark doesn't decide where the water came from or went" with scenarios {
  log: List<Text> = [
    "Deballasted FPT 5 m3, in APT all well",
    "Deballasted FPT 5 m3, crew working in APT",
    "Ballasted FPT 5 m3. Sample taken from APT",
    "Pumped 5 m3 from FPT. Man overboard drill",
  ]
  with_tool(() => peaks.expect_all_unresolved(log, reasons.end_in_remark))
}

test "the last word of a listed verb doesn't send water the wrong way" with scenarios {
  log: List<Text> = [
    "0800 50 m3 discharged to APT",
    "0900 FPT pumped into the sea 50 m3",
    "1000 FPT pumped from sea 50 m3",
    "1100 FPT discharged to lighter 50 m3",
    "1200 FPT discharged to APT 40 m3",
    "1300 FPT discharged to sea 30 m3",
    "1400 20 m3 pumped into APT",
    "1500 10 m3 pumped from 1P to 1S",
  ]
  verbs = "pumped into, fill\npumped from, discharge\ndischarged to, discharge"
  with_tool(() => {
    run = wings.with_verbs(verbs).run(log)
    expect reasons_in(run.stdout) == [
      "log:1: {reasons.no_source}",
      "log:2: {reasons.several_places}",
      "log:3: {reasons.several_places}",
      "log:4: {reasons.unknown_place}",
    ]
    expect transfers_in(run.stdout) == [
      "log:5 40,000 Fore Peak Aft Peak",
      "log:6 30,000 Fore Peak sea",
      "log:7 20,000 sea Aft Peak",
      "log:8 10,000 No.1 WBT Port No.1 WBT Stbd",
    ]
    expect run.exit_code == 1
  })
}

test "water that may have been landed isn't booked to the sea" with scenarios {
  log: List<Text> = [
    "0800 Discharged FPT 50 m3 ashore",
    "0900 Discharged FPT 50 m3 onto barge",
    "1000 Deballasted APT 10 m3, ashore",
    "1100 Ballasted FPT 50 m3 by shore hose",
    "1200 Discharged FPT 50 m3 in slop tank",
  ]
  with_tool(() => {
    peaks.expect_all_unresolved(log, reasons.sea_in_doubt)
    peaks.expect_all_unresolved(["1400 Discharged FPT ashore"], reasons.no_quantity)
  })
}

test "a word for the shore does no harm in a remark, an alias or a full route" with scenarios {
  log: List<Text> = [
    "0800 Deballasted FPT 50 m3, crew ashore",
    "0900 Pumped out FPT 10 m3 overboard with barge alongside",
    "1000 Pumped 20 m3 from FPT to APT with barge alongside",
    "1100 Pumped out FPT 5 m3 in slop tank",
    "1200 Barge alongside. Master ashore",
  ]
  with_tool(() => {
    common.with_tanks("Slop Tank,100000,0,").expect_booked(log, [
      "log:1 50,000 FPT sea",
      "log:2 10,000 FPT sea",
      "log:3 20,000 FPT APT",
      "log:4 5,000 FPT Slop Tank",
    ])
  })
}
