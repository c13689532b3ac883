import /src/entries { moves, reading_of, with_word_in_each_gap }
import /src/readings { Reading, interpret }
import /src/ship

// These are written out again, so that a word can't be lost from the scanner unnoticed.
const port_or_starboard: List<Text> = [
  "P", "PS", "port", "Portside", "S", "SB", "SS", "stb", "STBD", "starboard",
]

// The name of a tank that is listed beside No.4 DB, with a ~ for a side.
table Sibling | typed: Str        | is_by_side: Bool {
  after       | "No.4 DB ~"       | true
  bracketed   | "No.4 DB (~)"     | true
  after_comma | "No.4 DB, ~"      | true
  before      | "~ No.4 DB"       | true
  abbreviated | "~. No.4 DB"      | true
  centre      | "No.4 DB Centre"  | false
  further     | "No.4 DB Outer ~" | false
  other_tank  | "No.9 Wing ~"     | false
}

// Entries that are booked or sounded, with N for the tank's name. A ~ marks each gap.
const side_gaps: List<Text> = [
  "~ 0800 ~ Ballasted ~ N ~ with ~ 5 m3 ~ at 3 p.m. ~",
  "~ Pumped 5 m3 ~ at 60 L/s (200 m3 p/h) ~ from N ~ to FPT ~",
  "Pumped 5 m3, N to FPT ~. Master's orders ~",
  "~ Deballasted FPT 5 L, N 6 L ~",
  "Ballasted N and FPT, 5 L each ~; deballasted Port Wing 1 L ~",
  "Ballasted FPT 5 L via N, closed valves ~",
  "~ Gauged ~ N 5 L ~",
  "~ Gauged FPT empty, N 4 m (5 L), Port Wing nil ~",
]

test "a stray side stops just the names that a side would turn into another tank's" {
  (sibling, listed_side) = (each(Sibling.all), each(port_or_starboard))
  names: List<(Text, List<Text>)> = [
    ("FPT", ["FPT {listed_side}"]),
    ("Port Wing", []),
    ("No.4 DB", ["4C"]),
    (sibling.typed.replace("~", listed_side), []),
  ]
  tanks = names.map(((name, aliases)) => lists.Tank { name, aliases, capacity: 9, opening: 0 })
  scanner = Scanner.new(tanks, lists.read_verbs(ship.verb_list))
  for gapped in side_gaps {
    for name in ["No.4 DB", "4C"] {
      named = gapped.replace("N", name)
      without_side = interpret(scanner.scan(named.replace("~", "")))
      expect (named, without_side) is (_, :resolved(_) | :sounded(_))

      expected: Reading = if not sibling.is_by_side or name == "4C" {
        without_side
      } else {
        :unresolved(if without_side is :sounded(_) { :unclear_sounding } else { :unclear_tank })
      }

      // These words keep the side from standing next to a name, where another rule would catch it.
      for side in port_or_starboard {
        for entry in with_word_in_each_gap(named, " as seen {side} by crew ") {
          expect (entry, interpret(scanner.scan(entry))) == (entry, expected)
        }
      }
    }
  }
}

test "a side is stray wherever it's outside a name, a time or a rate" {
  verbs = lists.read_verbs("{ship.verb_list}\nballasted port, fill")
  scanner = Scanner.new(lists.read_tanks(ship.tank_list), verbs)
  entry = each(
    "Ballasted port No.3 DB 5 L",
    "Ballasted No.3 DB 5 L 'S'",
    "Ballasted No.3 DB WBT'S' 5 L",
    "Ballasted No.3 DB WBT‑Stbd 5 L",
    "Ballasted No.3 DB 5 L. Wind S 4",
    "Ballasted No.3 DB, FW, 5 L in port",
    "Ballasted No.3 DB 5 L ashore in port",
  )
  expect interpret(scanner.scan(entry)) == :unresolved(:unclear_tank)
}

test "another side, or a possessive, raises no doubt from afar" {
  remark = each("crew fwd", "centre pump", "on Master’s orders", "C/O's watch", "portable pump")
  expect reading_of("Ballasted No.3 DB 5 L, {remark}") == moves(:sea, :tank(2), 5)
}

test "a stray side doesn't unsettle an entry that moves no water anyway" {
  expect reading_of("Opened No.3 DB valve in port") == :valve_only
  expect reading_of("Ballasted No.3 DB in port") == :unresolved(:no_quantity)
}
