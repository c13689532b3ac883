// Checking the levels against the soundings.
import server/scenarios { write_file }
import /src/main { with_tool }
import ./harness { reasons_in, section_of, sounded_wings, transfers_in, wings }
import ./reasons

test "soundings follow the histories, and one beyond the tolerance is marked" with scenarios {
  log: List<Text> = [
    "0800 Sounded FPT 410 m3, APT 95 m3",
    "0900 Sounded FPT 410,001 L, APT 94,999 L",
    "1000 Deballasted FPT 330 m3",
  ]
  with_tool(() => {
    write_file("day2", "0800 Sounded FPT 20 m3\n0900 Ballasted FPT 100 m3\n1000 Sounded FPT 120 m3")
    run = sounded_wings.run(log, "log day2")
    expect run.stdout.contains("""
        opening          400,000

      Soundings
        Line    Tank       Sounded  Computed  Difference      New
        log:1   Fore Peak  410,000   400,000     +10,000  +10,000
        log:1   Aft Peak    95,000   100,000      -5,000   -5,000
        log:2   Fore Peak  410,001   400,000     +10,001       +1  OFF
        log:2   Aft Peak    94,999   100,000      -5,001       -1  OFF
        day2:1  Fore Peak   20,000    70,000     -50,000  -60,001  OFF
        day2:3  Fore Peak  120,000   170,000     -50,000        0  OFF

      Levels out of range
      """)
    expect run.stdout.ends_with("0 unresolved, 0 levels out of range, 6 soundings, 4 off.\n")
    expect run.exit_code == 1
  })
}

test "soundings within the tolerance are no finding" with scenarios {
  log: List<Text> = [
    "0630 Soundings: FPT 401 m3, APT 100 m3, 1P 400 m3, 1S 398.5 m3",
    "0700 Sounded fog signal",
    "0945 Deballasted 1P and 1S, 350 m3 each",
    "1000 Sounded 1P & 1S, 50 m3 each",
    "1100 Deballasted APT 100 m3, 1P 48 m3",
    "1200 Final soundings: APT empty / 1P nil / 1S = 50,000 L",
    "1300 FPT gauged 400 m3. Pilot on board",
    "1400 Sounded FPT 4.2 m (400 m3), 1S 85 cm, 49 m3",
  ]
  with_tool(() => {
    run = sounded_wings.run(log)
    expect section_of(run.stdout, "Soundings")[1..] == [
      "log:1 Fore Peak 401,000 400,000 +1,000 +1,000",
      "log:1 Aft Peak 100,000 100,000 0 0",
      "log:1 No.1 WBT Port 400,000 400,000 0 0",
      "log:1 No.1 WBT Stbd 398,500 400,000 -1,500 -1,500",
      "log:4 No.1 WBT Port 50,000 50,000 0 0",
      "log:4 No.1 WBT Stbd 50,000 50,000 0 +1,500",
      "log:6 Aft Peak 0 0 0 0",
      "log:6 No.1 WBT Port 0 2,000 -2,000 -2,000",
      "log:6 No.1 WBT Stbd 50,000 50,000 0 0",
      "log:7 Fore Peak 400,000 400,000 0 -1,000",
      "log:8 Fore Peak 400,000 400,000 0 0",
      "log:8 No.1 WBT Stbd 49,000 50,000 -1,000 -1,000",
    ]
    expect run.stdout.ends_with(
      "4 transfers, 0 unresolved, 0 levels out of range, 12 soundings, 0 off.\n"
    )
    expect run.exit_code == 0
  })
}

test "the tolerance can be set to a whole percentage" with scenarios {
  log: List<Text> = [
    "0800 Sounded FPT 350 m3, APT 125,001 L",
    "0900 Deballasted APT 110 m3",
    "1000 Sounded APT 15 m3",
  ]
  with_tool(() => {
    expect section_of(sounded_wings.run(log, "--tolerance 5 log").stdout, "Soundings")[1..] == [
      "log:1 Fore Peak 350,000 400,000 -50,000 -50,000",
      "log:1 Aft Peak 125,001 100,000 +25,001 +25,001 OFF",
      "log:3 Aft Peak 15,000 -10,000 +25,000 -1",
    ]

    a_litre_over: List<Text> = ["0800 Sounded FPT 400,001 L"]
    exact = sounded_wings.run(a_litre_over, "--tolerance 0 log")
    expect exact.exit_code == 1 and exact.stdout.ends_with(", 1 sounding, 1 off.\n")
    expect sounded_wings.run(a_litre_over, "--tolerance 100 log").exit_code == 0
    for value in ["101", "-1", "1.5", "5%", "many"] {
      run = sounded_wings.run(a_litre_over, "--tolerance {value} log")
      expect run.exit_code == 2 and run.stdout == "" and run.stderr.contains("tolerance")
    }
  })
}

test "a sounding that can't be read is listed, and none is booked as a transfer" with scenarios {
  log: List<Text> = [
    "0800 Sounded FPT",
    "0810 Sounded FPT 4.2 m, APT 100 m3",
    "0820 Soundings: FPT 400 m3, APT 100 m3, total 500 m3",
    "0830 Soundings: FPT 400 m3, APT 12,5 m3",
    "0840 Soundings: FPT 400 m3, FPT 100 m3",
    "0850 Sounded FPT 400 m3, reading in error",
    "0900 Sounded fresh water 120 m3",
    "1000 Completed ballasting FPT, gauged 450 m3",
    "1100 Soundings after ballasting: FPT 400 m3, APT 100 m3",
    "1200 Ballasted FPT 50 m3, sounded all tanks",
  ]
  with_tool(() => {
    run = sounded_wings.run(log)
    expect reasons_in(run.stdout) == List.filled_by(9, at => {
      "log:{at + 1}: {if at < 7 { reasons.unclear_sounding } else { reasons.qualified }}"
    })

    expect transfers_in(run.stdout) == ["log:10 50,000 sea Fore Peak"]
    expect run.stdout.contains("\nSoundings\n  none\n")
    expect run.stdout.ends_with("9 unresolved, 0 levels out of range, 0 soundings, 0 off.\n")
  })
}

test "without a sounding verb, the report doesn't speak of soundings" with scenarios {
  with_tool(() => {
    expect not wings.run(["Ballasted FPT 5 L"]).stdout.lower_ascii().contains("sounding")
  })
}
