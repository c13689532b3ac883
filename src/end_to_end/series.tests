// Operations that give several tanks a quantity apiece.
import server/scenarios
import /src/main { with_tool }
import ./harness { reasons_in, section_of, transfers_in, wings }
import ./reasons

test "a series is booked once for each of its tanks" with scenarios {
  log: List<Text> = [
    "0945 Stopped deballasting 1P and 1S, 350 m3 each",
    "1130 Stripped 1S 25 m3 and 1P 20 m3",
    "1400 Ballasted 1P/1S 300 m3 each by gravity",
    "1500 Completed ballasting FPT: 50 m3; APT: 12,500 L",
    "1600 Transferred from FPT to 1P and 1S, 20 m3 each",
    "1700 Ballasted FPT, 1P & 1S 5 m3 each; deballasted APT 10 m3",
    "1800 Pumped from FPT 20 m3, to APT 20 m3",
  ]
  with_tool(() => {
    run = wings.run(log)
    expect transfers_in(run.stdout) == [
      "log:1 350,000 No.1 WBT Port sea",
      "log:1 350,000 No.1 WBT Stbd sea",
      "log:2 25,000 No.1 WBT Stbd sea",
      "log:2 20,000 No.1 WBT Port sea",
      "log:3 300,000 sea No.1 WBT Port",
      "log:3 300,000 sea No.1 WBT Stbd",
      "log:4 50,000 sea Fore Peak",
      "log:4 12,500 sea Aft Peak",
      "log:5 20,000 Fore Peak No.1 WBT Port",
      "log:5 20,000 Fore Peak No.1 WBT Stbd",
      "log:6 5,000 sea Fore Peak",
      "log:6 5,000 sea No.1 WBT Port",
      "log:6 5,000 sea No.1 WBT Stbd",
      "log:6 10,000 Aft Peak sea",
      "log:7 20,000 Fore Peak Aft Peak",
    ]
    expect run.stdout.ends_with(
      "7 entries read: 15 transfers, 0 unresolved, 0 levels out of range.\n"
    )
    expect run.exit_code == 0
  })
}

test "a series that is in doubt for one tank counts for none" with scenarios {
  log: List<Text> = [
    "0800 Commenced deballasting 1P and 1S, 350 m3 each",
    "0900 Deballasted 1P 20 m3, 1S 20 m3 remaining",
    "1000 Discharged 1P 20 m3, 1S 25 m3 ashore",
    "1100 Ballasted 1P 20 m3, 1S 12,5 m3",
    "1200 Transferred from 1P to 1S and 1P, 20 m3 each",
    "1300 Ballasted 1P and 1S, 700 m3",
    "1400 Ballasted 1P and 1P, 350 m3 each",
    "1500 Ballasted 1P 20 m3, 4S 25 m3",
    "1600 Ballasted 1P 200 m3, 1S 201 m3",
  ]
  with_tool(() => {
    run = wings.run(log)
    expect reasons_in(run.stdout) == [
      "log:1: {reasons.qualified}",
      "log:2: {reasons.qualified}",
      "log:3: {reasons.sea_in_doubt}",
      "log:4: {reasons.unreadable_quantity}",
      "log:5: {reasons.same_place}",
      "log:6: {reasons.stray_tank}",
      "log:7: {reasons.qualified}",
      "log:8: {reasons.several_quantities}",
    ]
    expect transfers_in(run.stdout)
      == ["log:9 200,000 sea No.1 WBT Port", "log:9 201,000 sea No.1 WBT Stbd"]
    expect section_of(run.stdout, "Levels out of range")
      == ["log:9: leaves No.1 WBT Stbd 1,000 L over capacity", "\"{log[8]}\""]
    expect run.exit_code == 1
  })
}

test "a series that doesn't add up to the quantity at its other end moves no water" with scenarios {
  log: List<Text> = [
    "0800 Pumped 20 m3 from FPT, received in 1P 20 m3, 1S 20 m3",
    "0900 Pumped 50 m3 from FPT, into 1P and 1S, 50 m3 each",
    "1000 Pumped from FPT 20 m3 and APT 20 m3, 20 m3 received in 1P",
    "1100 Pumped 45 m3 from FPT, received in 1P 20 m3, 1S 24,999 L",
    "1200 Pumped 1 L from FPT, into 1P and 1S, 9,000,000,000,000,000,000 L each",
  ]
  with_tool(() => {
    run = wings.run(log)
    expect reasons_in(run.stdout) == [
      "log:1: its quantities don't balance: 20,000 L against 40,000 L",
      "log:2: its quantities don't balance: 50,000 L against 100,000 L",
      "log:3: its quantities don't balance: 40,000 L against 20,000 L",
      "log:4: its quantities don't balance: 45,000 L against 44,999 L",
      "log:5: its quantities don't balance: 1 L against 18,000,000,000,000,000,000 L",
    ]
    expect section_of(run.stdout, "Transfers").is_empty()
    expect run.exit_code == 1
  })
}

test "a series that adds up to the quantity at its other end is booked" with scenarios {
  log: List<Text> = [
    "0800 Pumped 45 m3 from FPT, received in 1P 20 m3, 1S 25 m3",
    "0900 Pumped 100 m3 from FPT, into 1P and 1S, 50 m3 each",
    "1000 Pumped from FPT 20 m3 and APT 5 m3, 25,000 L received in 1P",
    "1100 Transferred from FPT to 1P and 1S, 10 m3 each",
  ]
  with_tool(() => {
    wings.expect_booked(log, [
      "log:1 20,000 Fore Peak No.1 WBT Port",
      "log:1 25,000 Fore Peak No.1 WBT Stbd",
      "log:2 50,000 Fore Peak No.1 WBT Port",
      "log:2 50,000 Fore Peak No.1 WBT Stbd",
      "log:3 20,000 Fore Peak No.1 WBT Port",
      "log:3 5,000 Aft Peak No.1 WBT Port",
      "log:4 10,000 Fore Peak No.1 WBT Port",
      "log:4 10,000 Fore Peak No.1 WBT Stbd",
    ])
  })
}

test "a series can share its entry with another operation" with scenarios {
  log: List<Text> = [
    "0800 Ballasted 1P 20 m3, 1S 25 m3; APT 10 m3 deballasted",
    "0900 Ballasted FPT 50 m3, APT 20 m3 deballasted",
    "1000 Ballasted FPT 5 m3. 1P 6 m3, 1S 7 m3 deballasted",
    "1100 Ballasted 1P and 1S, 8 m3 each. Deballasted APT, at 1130, 9 m3",
    "1200 Ballasted 1P 1 m3, 1S 2 m3. Deballasted APT, FW, 9 m3",
  ]
  with_tool(() => {
    run = wings.run(log)
    expect transfers_in(run.stdout) == [
      "log:1 20,000 sea No.1 WBT Port",
      "log:1 25,000 sea No.1 WBT Stbd",
      "log:1 10,000 Aft Peak sea",
      "log:2 50,000 sea Fore Peak",
      "log:2 20,000 Aft Peak sea",
      "log:3 5,000 sea Fore Peak",
      "log:3 6,000 No.1 WBT Port sea",
      "log:3 7,000 No.1 WBT Stbd sea",
      "log:4 8,000 sea No.1 WBT Port",
      "log:4 8,000 sea No.1 WBT Stbd",
      "log:4 9,000 Aft Peak sea",
    ]
    expect reasons_in(run.stdout) == ["log:5: {reasons.quantity_in_remark}"]
    expect run.exit_code == 1
  })
}
