// Levels, limits, orders and plans, which look like operations.
import server/scenarios
import /src/main { with_tool }
import ./harness { peaks }
import ./reasons

test "what a tank or the ship holds isn't booked as moved" with scenarios {
  log: List<Text> = [
    "1030 Completed ballasting FPT, final quantity 500 m3",
    "1900 Completed deballasting FPT. Ballast on board 1,300 m3",
    "0800 Deballasting FPT, initial quantity 400 m3",
    "0900 Deballasted FPT, contents 20 m3",
    "1000 Ballasting APT, target 300 m3",
    "1100 Ballasting APT, 50 m3 so far",
    "1200 Completed ballasting APT, 900 m3 onboard",
    "1300 Ballasted APT 20 m3; ballasted FPT, 950 m3 aboard",
  ]
  with_tool(() => peaks.expect_all_unresolved(log, reasons.qualified))
}

test "an abbreviation's point doesn't part a level from its word" with scenarios {
  log: List<Text> = [
    "Completed ballasting FPT, final qty. 500 m3",
    "Deballasting FPT, Initial Vol. Approx. 400 m3",
    "Ballasted APT, 50 m3 approx. on board at noon",
  ]
  with_tool(() => peaks.expect_all_unresolved(log, reasons.qualified))
}

test "what remains on board isn't booked, though it's written with points" with scenarios {
  log: List<Text> = [
    "1400 Completed ballasting FPT R.O.B. 500 m3",
    "1500 Completed ballasting FPT, r.o.b 500 m3",
  ]
  with_tool(() => peaks.expect_all_unresolved(log, reasons.qualified))
}

test "a word for what is held does no harm in a remark or a listed verb" with scenarios {
  log: List<Text> = [
    "0800 Ballasted FPT 50 m3, pilot on board",
    "0900 Pumped 20 m3 from FPT to APT. Final checks made",
    "1000 Took on board 30 m3 into APT",
    "1100 Pilot on board",
  ]
  with_tool(() => peaks.expect_booked(log, [
    "log:1 50,000 sea Fore Peak",
    "log:2 20,000 Fore Peak Aft Peak",
    "log:3 30,000 sea Aft Peak",
  ]))
}

test "an operation that is denied or planned in short form isn't booked" with scenarios {
  log: List<Text> = [
    "FPT hadn't been ballasted 50 m3",
    "Ballasting FPT 50 m3 didnt go ahead",
    "We'll be ballasting FPT 50 m3",
  ]
  with_tool(() => peaks.expect_all_unresolved(log, reasons.denied))
}

test "an order or a limit isn't booked as done" with scenarios {
  orders: List<Text> = [
    "0800 FPT must be ballasted 50 m3",
    "0900 APT may be deballasted 20 m3",
    "1000 APT can be ballasted 20 m3",
  ]
  limits: List<Text> = [
    "1100 Ballasted FPT upto 500 m3",
    "1200 Ballasted FPT till 500 m3",
    "1300 Ballasted FPT max. 500 m3",
  ]
  with_tool(() => {
    peaks.expect_all_unresolved(orders, reasons.denied)
    peaks.expect_all_unresolved(limits, reasons.qualified)
  })
}

test "a month, or a remark with an order or a limit, does no harm" with scenarios {
  log: List<Text> = [
    "7 May 0800 Ballasted FPT 50 m3",
    "0900 Ballasted APT 20 m3, waiting till daylight",
    "1000 Deballasted FPT 5 m3, bunker R.O.B. checked",
    "1100 Pilot must be called",
    "1200 Ballasted APT 1 m3 over the top",
  ]
  with_tool(() => peaks.expect_booked(log, [
    "log:1 50,000 sea Fore Peak",
    "log:2 20,000 sea Aft Peak",
    "log:3 5,000 Fore Peak sea",
    "log:5 1,000 sea Aft Peak",
  ]))
}
