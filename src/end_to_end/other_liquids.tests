// Ignored words, which keep fuel and fresh water out of the report.
import server/scenarios
import /src/main { with_tool }
import /src/ship
import ./harness { Ship, peaks, reasons_in, refusal, section_of, transfers_in, wings }
import ./reasons

const ignoring_verbs = """
  ballasted, fill
  deballasted, discharge
  pumped out, discharge
  transferred, transfer
  opened, valve
  {ship.ignored_words}
  """

const ignoring = Ship { tanks: wings.tanks, verbs: ignoring_verbs }

test "entries about other liquids are counted, and show nowhere else" with scenarios {
  log: List<Text> = [
    "0600 Soundings: FPT 400 m3, APT 100 m3",
    "0945 Deballasted 1P and 1S, 350 m3 each",
    "1700 Bunkered 300 m3 VLSFO from barge",
    "1730 Received 60 m3 fresh water",
    "1800 Transferred 40 m3 from FPT to APT",
    "1900 Wind SW 4, overcast",
  ]
  sounded = ignoring.with_verbs("soundings, sounding")
  with_tool(() => {
    run = sounded.run(log)
    expect run == sounded.run(log[..2] + ["Rain", "Fog"] + log[4..])
    expect run.exit_code == 0
      and run.stdout.ends_with(
        "6 entries read: 3 transfers, 0 unresolved, 0 levels out of range, 2 soundings, 0 off.\n"
      )
  })
}

test "an ignored word counts anywhere, whatever the quantity and the doubts" with scenarios {
  log: List<Text> = [
    "1200 Noon ROB: FW 120 m3",
    "1300 Will take 12,5 m3 fresh water",
    "1400 Bunkered 285 MT, total 300 m3",
    "1500 Bunkered 40 m3 MGO; received 60 m3 FW",
    "1600 Fresh water hose disconnected",
  ]
  with_tool(() => {
    run = ignoring.run(log)
    expect run == ignoring.run(log.map(_ => "Rain"))
    expect run.exit_code == 0
  })
}

test "ignored words match whole words, whatever their case and spacing" with scenarios {
  log: List<Text> = [
    "0800 FWD draught 5.2 m. Ballasted FPT 50 m3",
    "0900 Received 60 m3 freshwater",
    "1000 Received 60 m3 FRESH   WATER",
    "1100 Consumed 12 m3 (fw)",
    "1200 Landed 8 m3 sludge",
  ]
  with_tool(() => {
    run = ignoring.run(log)
    expect transfers_in(run.stdout) == ["log:1 50,000 sea Fore Peak"]
    expect reasons_in(run.stdout) == ["log:2: {reasons.no_verb}", "log:5: {reasons.no_verb}"]
    expect run.exit_code == 1
  })
}

test "of an ignored word and a verb or an alias, the longer is taken" with scenarios {
  log: List<Text> = [
    "0800 Pumped out bilges 2 m3",
    "0900 Pumped out APT 2 m3",
    "1000 Ballasted FW trim tank 10 m3",
    "1100 FW consumption 10 m3",
  ]
  with_tool(() => {
    ignoring.with_tanks("FW Trim Tank,80000,0,FTT")
      .expect_booked(log, ["log:2 2,000 Aft Peak sea", "log:3 10,000 sea FW Trim Tank"])
  })
}

test "findings about ballast are still reported among ignored entries" with scenarios {
  log: List<Text> = [
    "0800 Bunkered 300 m3 VLSFO",
    "0900 Ballasted APT 450 m3",
    "1000 Deballasted FPT 150 MT",
    "1100 FW consumption 12 m3",
    "1200 Opened FPT suction valve",
  ]
  with_tool(() => {
    run = ignoring.run(log)
    expect run == wings.run(["Rain", log[1], log[2], "Fog", log[4]])
    expect run.stdout.ends_with("5 entries read: 1 transfer, 1 unresolved, 1 level out of range.\n")
    expect run.exit_code == 1
  })
}

test "no word is ignored unless it's listed" with scenarios {
  log: List<Text> = ["1700 Bunkered 300 m3 VLSFO from barge", "1730 Received 60 m3 fresh water"]
  with_tool(() => peaks.expect_all_unresolved(log, reasons.no_verb))
}

test "an ignored word can't have another meaning" with scenarios {
  (wording, role) = each(
    ("pumped out", "a discharge verb"),
    ("fpt", "an alias of Fore Peak"),
    ("sea", "a built-in word"),
  )
  with_tool(() => {
    expect ignoring.with_verbs("{wording}, ignore").run(["0800 Ballasted FPT 40 m3"])
      == refusal("'{wording}' is both {role} and an ignored word")
  })
}

test "an ignored word doesn't hide an entry about ballast" with scenarios {
  log: List<Text> = [
    "0800 Ballasted FPT 50 m3, FW hose connected",
    "0900 Ballasted APT. FW consumption 12 m3",
    "1000 Ballasted aft peek 40 m3 fresh water",
    "1100 Pumped out bilges near FPT 2 m3",
    "1200 Opened FW valve",
  ]
  with_tool(() => {
    run = ignoring.run(log)
    expect transfers_in(run.stdout) == ["log:1 50,000 sea Fore Peak"]
    expect reasons_in(run.stdout) == [
      "log:2: {reasons.quantity_in_remark}",
      "log:3: {reasons.no_tank}",
      "log:4: {reasons.mixed_liquids}",
    ]
    expect section_of(run.stdout, "Valve") == ["log:5: 1200 Opened FW valve"]
    expect run.exit_code == 1
  })
}
