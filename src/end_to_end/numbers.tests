// Telling a quantity from a time, a rate, a weight or the end of a longer number.
import server/scenarios
import /src/main { with_tool }
import ./harness { Ship, common, peaks, reasons_in, section_of, transfers_in, wings }
import ./reasons

test "a time in L.T. or L/T isn't booked as litres" with scenarios {
  log: List<Text> = [
    "1430 L.T. Completed ballasting FPT",
    "1500 L/T Completed ballasting APT",
    "Completed ballasting FPT at 1630 l.t.",
    "1700 (L.T) Completed deballasting APT",
  ]
  with_tool(() => peaks.expect_all_unresolved(log, reasons.no_quantity))
}

test "a time in L.T. or L/T doesn't spoil the rest of its entry" with scenarios {
  log: List<Text> = [
    "0830 L.T. Opened FPT valve",
    "1430 L.T. Ballasted FPT 50 m3",
    "15:10 L/T Pumped 1500 L from FPT to APT",
    "1600 L.T. Pilot away",
  ]
  with_tool(() => {
    peaks.expect_booked(log, ["log:2 50,000 sea Fore Peak", "log:3 1,500 Fore Peak Aft Peak"])
    expect section_of(peaks.run(log).stdout, "Valve") == ["log:1: 0830 L.T. Opened FPT valve"]
  })
}

test "a time with a bare L isn't booked as litres" with scenarios {
  log: List<Text> = [
    "1430L Completed ballasting FPT",
    "2027-01-07 1500 (L) Completed ballasting APT",
    "Completed deballasting FPT at 2400 L",
    "1200 L pumped from FPT to APT",
  ]
  with_tool(() => peaks.expect_all_unresolved(log, reasons.unreadable_quantity))
}

test "litres that can be told from a time are booked" with scenarios {
  log: List<Text> = [
    "0800 Ballasted FPT 1430 L",
    "1,430 L pumped from FPT to APT",
    "1430 ltrs pumped from APT to sea",
    "1475 L pumped from FPT to APT",
    "2500 L pumped from sea to APT",
  ]
  with_tool(() => peaks.expect_booked(log, [
    "log:1 1,430 sea Fore Peak",
    "log:2 1,430 Fore Peak Aft Peak",
    "log:3 1,430 Aft Peak sea",
    "log:4 1,475 Fore Peak Aft Peak",
    "log:5 2,500 sea Aft Peak",
  ]))
}

test "a time of day isn't a tank, and a boat's number isn't litres" with scenarios {
  entry = each(
    "Ballasted aft peek 40 m3 at 3 p.m.",
    "Deballasted FPT 40 m3 up to 3 P.M.",
    "Completed ballasting, FPT filled, No.2 L/B lowered",
  )
  with_tool(() => {
    report = common.run([entry]).stdout
    expect section_of(report, "Transfers").is_empty()
    expect section_of(report, "Unresolved").last() == "\"{entry}\""
  })
}

test "the end of a sum, a range or a decimal isn't booked by itself" with scenarios {
  sums: List<Text> = [
    "Ballasted FPT with 20 + 30 m3",
    "Ballasted FPT with 50 +/- 5 m3",
    "Ballasted FPT with 50 ~ 60 m3",
  ]
  others: List<Text> = [
    "Ballasted FPT 1000 - 1200 L",
    "Ballasted FPT 1000 + 200 L",
    "5000 - 6000 L pumped from FPT to APT",
    "Ballasted FPT:.5 m3",
  ]
  with_tool(() => {
    peaks.expect_all_unresolved(sums, reasons.number_before_quantity)
    peaks.expect_all_unresolved(others, reasons.unreadable_quantity)
  })
}

test "a rate isn't booked, and a weight isn't passed over, in their usual spellings"
    with scenarios {
  rates: List<Text> = [
    "Ballasting FPT at 200 L/sec",
    "Ballasting FPT at 200 m3 p/h",
    "Ballasting FPT at 200 m3h",
    "Ballasting FPT at 900 ltrs. per minute",
  ]
  weights: List<Text> = ["Ballasted FPT 50 m3 + 20 M/T", "Ballasted FPT 50 m3, then 20 metric tons"]
  with_tool(() => {
    peaks.expect_all_unresolved(rates, reasons.no_quantity)
    peaks.expect_all_unresolved(weights, reasons.weight)
  })
}

test "what looks like a rate doesn't swallow a second tank and the first one's quantity"
    with scenarios {
  log: List<Text> = [
    "0800 Ballasted FPT 50 m3 / D.T. 60 m3",
    "0900 Ballasted FPT 5 m3 - H.T. 6 m3",
    "1000 Took 60 m3 H.T.",
    "1100 Ballasted 1P 50 m3 / S 60 m3",
    "1200 Ballasted FPT 50 m3 / second run 20 m3",
    "1300 Ballasted D.T. 10 m3 at 200 m3/h",
    "1400 Ballasted 1P 20 m3 at 60 L/s",
    "1500 Ballasted 1P at 60 L/s",
  ]
  tanks = "{wings.tanks}\nDeep Tank,500000,100000,D.T.\nHeeling Tank,500000,100000,H.T."
  with_tool(() => {
    run = Ship { ..common, tanks }.run(log)
    expect reasons_in(run.stdout) == [
      "log:3: {reasons.no_verb}",
      "log:4: {reasons.several_quantities}",
      "log:5: {reasons.several_quantities}",
      "log:8: {reasons.no_quantity}",
    ]
    expect transfers_in(run.stdout) == [
      "log:1 50,000 sea Fore Peak",
      "log:1 60,000 sea Deep Tank",
      "log:2 5,000 sea Fore Peak",
      "log:2 6,000 sea Heeling Tank",
      "log:6 10,000 sea Deep Tank",
      "log:7 20,000 sea No.1 WBT Port",
    ]
    expect run.exit_code == 1
  })
}
