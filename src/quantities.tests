import ./entries { aft, fore, moves, reading_of }
import ./readings { interpret }
import ./ship { ship_scanner }

test "quantities reported at both ends have to balance" {
  expect reading_of("Pumped 50 m3 from FPT, 50,000 L received in APT") == moves(fore, aft, 50_000)
  expect reading_of("Pumped from FPT 50 m3 into APT 49.999 m3")
    == :unresolved(:unbalanced(50_000, 49_999))
}

test "a second quantity is neither dropped nor added" {
  entry = each("Pumped 5 m3 from FPT to APT, another 5 m3", "Ballasted FPT 5 m3, FPT 5 m3")
  expect reading_of(entry) == :unresolved(:several_quantities)
}

test "two quantities in one phrase are booked once only if each has its own tank" {
  scanner = ship_scanner()
  (first, second) = (each(0..3), each(0..3))
  var parts: List<Text> = ["", "from FPT", "", "into APT", ""]
  parts[2 * first].add(" 5 L")
  parts[2 * second].add(" 5 L")
  expect interpret(scanner.scan("Pumped {parts.join(" ")}"))
    == if (first - second).abs() == 1 {
      moves(fore, aft, 5)
    } else {
      :unresolved(:several_quantities)
    }
}

test "quantities and verbs that can't be used" {
  expect reading_of("Ballasted FPT 50") == :unresolved(:no_quantity)
  expect reading_of("Ballasted FPT 50 t") == :unresolved(:weight)
  expect reading_of("Ballasted FPT {each("50-60", "-5", "12,5", "1O5")} m3")
    == :unresolved(:unreadable_quantity)
  expect reading_of("Deballasted/ballasted FPT 5 m3") == :unresolved(:opposite_verbs)
}

test "a time, a rate or a mistyped number is never booked as the quantity" {
  expect reading_of("0800 LT Pilot on board") == :unrelated
  expect reading_of("0800 LT Ballasted FPT 1 m3") == moves(:sea, fore, 1000)
  quantity = each("0800 L", "O.5 m3", "l50 m3", "5 m3/hrs", "5 m3 ph", "rate 5 m3")
  expect reading_of("Ballasted FPT {quantity}") is :unresolved(_)
}

test "a quantity that may have been taken for a rate per second isn't replaced by the next" {
  scanner = ship_scanner()
  for rate in ["m3 / S", "L/s", "ltrs./sec", "cbm per second", "m3 a second", "t/s"] {
    for wording in [
      "Ballasted 3P 50 ~ 60 m3",
      "Ballasted 3P at 50 ~ by gravity 60 m3",
      "Pumped from FPT 60 m3 into 3P 50 ~ 60 m3",
      "Pumped from FPT 50 ~ into APT 50 m3",
      "Pumped 60 m3 from FPT, received in 3P 50 ~ 60 m3",
      "Ballasted at 50 ~ FPT 5 L, APT 6 L",
      "Deballasted APT 5 L; ballasted 3P 50 ~ 60 m3",
    ] {
      entry = wording.replace("~", rate)
      expect (entry, interpret(scanner.scan(entry))) == (entry, :unresolved(:several_quantities))
    }
  }
}

test "any other rate is passed over" {
  entry = each(
    "Ballasted FPT 5 L at 60 L/s",
    "At 60 L/s, ballasted FPT 5 L",
    "Ballasted FPT at {each("60 L/min", "200 m3/h", "9 t/d")} 5 L",
  )
  expect reading_of(entry) == moves(:sea, fore, 5)
}

test "a rate per second is otherwise read as any rate is" {
  entry = each(
    "Gauged at 6 ~ FPT 5 L",
    "Gauged 3P 5 ~ 6 L",
    "Ballasted port 6 ~ FPT, 5 L",
    "Ballasted 5 L into FPT and 6 ~",
    "Ballasted 6 ~ and FPT 5 L",
    "Opened FPT, 6 ~",
    "Pump tested, 6 ~",
  )
  expect reading_of(entry.replace("~", "L/s")) == reading_of(entry.replace("~", "L/h"))
}

test "no part of a range, a sum, a decimal or a signed number is booked as the quantity" {
  number = each("50~60", "1000—1200", "1000−1200", "20+30", "1·5", "+5", "±5")
  expect reading_of("Ballasted FPT with {number} m3") == :unresolved(:unreadable_quantity)
}

test "the second of two numbers is never booked by itself, whatever sign is between them" {
  scanner = ship_scanner()
  (first, second) = each(("20", "30"), ("50", "5"), ("1000", "1200"), ("5000", "60"))
  for sign in ship.signs() {
    // A time of day can end a phrase, so "1000, 1200 ltrs" is a time and a quantity.
    if first == "1000" and sign is ',' | ';' | '.' { continue }
    for gap in ["{sign}", " {sign}", "{sign} ", " {sign} ", " +{sign}- "] {
      entry = "Ballasted FPT with {first}{gap}{second} ltrs"
      expect (entry, interpret(scanner.scan(entry))) is (_, :unresolved(_))
    }
  }
}

test "no sign before a number makes it lose its start" {
  scanner = ship_scanner()
  number = each(".5", "·5", "O.5", "l50")
  for sign in ship.signs() {
    if sign == '.' { continue }  // In "FPT...5 m3", the points only lead to the number.
    entry = "Ballasted FPT{sign}{number} m3"
    expect (entry, interpret(scanner.scan(entry))) is (_, :unresolved(_))
  }
}

test "a time can stand just before a quantity" {
  entry = each(
    "1000 - 1500 ltrs ballasted in FPT",
    "Ballasted FPT at 1000 - 1500 ltrs",
    "Ballasted FPT 0800 - 1500 ltrs",
    "Ballasted FPT 1000, 1500 ltrs",
    "Ballasted FPT 1630 - 1500 ltrs",
    "Ballasted FPT from 1400 to 1630 / 1500 ltrs",
    "2027-01-07 | 1500 ltrs ballasted in FPT",
    "Ballasted FPT...1500 ltrs",
  )
  expect reading_of(entry) == moves(:sea, fore, 1500)
}
