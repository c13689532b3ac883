// Which tank an entry names.
import server/scenarios
import /src/main { with_tool }
import ./harness { Ship, common, reasons_in, sounded_wings, transfers_in }
import ./reasons

test "a word processor's quotes and hyphens don't cut an alias short" with scenarios {
  name = each("No.3 DB “Port”", "No.3 DB ‘Port’", "No.3 DB\u{2011}Port", "No.3 DB \{Port}")
  with_tool(() => {
    common.expect_booked(["Ballasted {name} 5 m3"], ["log:1 5,000 sea No.3 DB Port"])
  })
}

test "a sign or a small word inside a name doesn't cut it short" with scenarios {
  name = each(
    "No.3 DB\\Port",
    "No.3 DB ballast tank Port",
    "No.3 DB on the port side",
    "No.3 DB tks P&S",
    "No.3 DB | Stbd",
    "No.3 DB (SB)",
  )
  tanks = "name,capacity_litres,aliases\nNo.3 DB,9,\nNo.3 DB Port,9,No.3 DB P"
  with_tool(() => {
    Ship { ..common, tanks }.expect_all_unresolved(
      ["Ballasted 5 L into {name}"],
      reasons.unclear_tank,
    )
  })
}

test "a side before a tank's name isn't passed over" with scenarios {
  with_tool(() => {
    common.expect_all_unresolved(["Ballasted port side No.3 DB 5 m3"], reasons.unclear_tank)
  })
}

const double_bottoms = """
  name,capacity_litres,opening_litres,aliases
  Fore Peak,1000000,400000,FPT
  No.3 DB,600000,100000,3C
  No.3 DB Port,400000,100000,3P
  No.3 DB Stbd,400000,100000,3S; Stbd No.3 DB
  """

test "a side tank's water doesn't go to the centre tank" with scenarios {
  log: List<Text> = [
    "0800 Ballasted No.3 DB WBT Port 100 m3",
    "0810 Ballasted No.3 DB on the starboard side 100 m3",
    "0820 Ballasted port side of No.3 DB 100 m3",
    "0830 Ballasted No.3 DB 100 m3 (P)",
    "0840 Stbd. No.3 DB ballasted 100 m3",
    "0850 Ballasted No.3 DB 100 m3 in port",
    "0900 Sounded No.3 DB 100 m3, portside",
    "1000 Ballasted 3C 50 m3 in port",
    "1100 Ballasted FPT 50 m3. Pilot ladder rigged port side",
    "1200 Transferred 20 m3 from No.3 DB to No.3 DB Port",
    "Ballasted No.3 DB 10 m3 at 3 p.m.",
  ]
  with_tool(() => {
    run = Ship { ..sounded_wings, tanks: double_bottoms }.run(log)
    expect reasons_in(run.stdout)
      == List.filled_by(6, at => "log:{at + 1}: {reasons.unclear_tank}")
        + ["log:7: {reasons.unclear_sounding}"]
    expect transfers_in(run.stdout) == [
      "log:8 50,000 sea No.3 DB",
      "log:9 50,000 sea Fore Peak",
      "log:10 20,000 No.3 DB No.3 DB Port",
      "log:11 10,000 sea No.3 DB",
    ]
    expect run.exit_code == 1
  })
}
