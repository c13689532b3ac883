import /src/entries { fore, moves, reading_of }
import /src/logged_operations { Logged }
import /src/readings { Reading, interpret }
import /src/ship { ship_scanner }

// What may stand near a loose quantity, and whether it's allowed to. A bar parts the choices.
table Nearby   | is_allowed: Bool | typed: Str {
  sign         | true             | "~|=|@|(≈)|:"
  time         | true             | "0830|2400 hrs|8:30|10:30:15|0830-0900|10.30 hrs|3 p.m.|9.15am"
  time_word    | true             | "at|hrs|LT|L.T.|L/T"
  name         | true             | "quantity|Volume|amount|about|approximately"
  abbreviation | true             | "qty|q'ty|qnty|qtty|quant|vol|amt|approx|apprx|appr|abt|ca|est|calc"
  way          | true             | "by gravity|to sea|to the sea|into sea|overboard|overside"
  remark       | false            | "FW|consumption|taken|received|ballast|fig|due to|200 m3/h|7 bar"
  part_of_way  | false            | "by hose|gravity|at sea|in|via|to 0900|q h|at pm"
  filler       | false            | "tank|tk|the amount"
  no_time      | false            | "2027-01-07|2500 hrs|1075 hrs|24:01|1:3|4.20 abt|13 pm|2 hrs"
}

fn Nearby.choice(self, pick: u8) -> Text {
  choices = @typed.split('|').list()
  choices[Int(pick) % choices.size]
}

// What may part two words that stand before a loose quantity.
table Break | is_allowed: Bool | typed: Str {
  space     | true             | " "
  comma     | true             | ", "
  semicolon | true             | "; "
  stop      | true             | ". "
  slash     | true             | " / "
  and_word  | false            | " and "
  then_word | false            | " then "
}

type Lead = List<(Nearby, u8, Break)> where it.size <= 3

test "a loose quantity is booked just if every word around it is allowed" (lead: Lead) {
  scanner = ship_scanner()
  start = lead.map(((word, pick, gap)) => "{word.choice(pick)}{gap.typed}").join("")
  is_lead_allowed = lead.all(((word, _, gap)) => word.is_allowed and gap.is_allowed)
  for nearby in Nearby.all {
    for word in nearby.typed.split('|') {
      for end in ["{word}, 5 m3", "5 m3 {word}", "5 m3 {word}. FW checked"] {
        entry = "Deballasted FPT at dawn, {start}{end}"
        expect (entry, interpret(scanner.scan(entry)))
          == if is_lead_allowed and nearby.is_allowed {
            (entry, moves(fore, :sea, 5000))
          } else {
            (entry, Reading.unresolved(:quantity_in_remark))
          }
      }
    }
  }
}

test "a quantity in a remark never completes an operation" (before: [Logged], logged: Logged) {
  scanner = ship_scanner()
  start = before.map(operation => "{operation.text()}; ").join("")
  unmeasured = logged.unmeasured()
  for remark in ["FW consumption 12 m3", "12 m3 of sludge", "FW, qty. 12 m3", "tank 12 m3"] {
    for entry in ["{start}{unmeasured}, {remark}", "{start}{remark}. {unmeasured}"] {
      expect (entry, interpret(scanner.scan(entry))) is (_, :unresolved(_))
    }
  }
}

test "a loose quantity goes with the last phrase before it that has a tank or a verb" {
  entry = each(
    "Ballasted FPT, 5 m3 {each("from sea", "fm the sea")}",
    "Pilot away, FW checked, ballasted FPT, 5 m3",
    "Ballasted FPT, pilot away, closed valves, 5 m3",
    "Ballasted FPT, pilot away, FPT checked, 5 m3",
    "Ballasted FPT, closed valves after 5 m3",
  )
  expect reading_of(entry) == moves(:sea, fore, 5000)
  expect reading_of(each("5 m3, ballasted FPT", "0800 qty. 5 m3. Ballasted FPT"))
    == :unresolved(:quantity_in_remark)
}

test "a word that may stand with a quantity is no companion once it's listed" {
  verbs = lists.read_verbs("{ship.verb_list}\nvolume, sounding")
  scanner = Scanner.new(lists.read_tanks(ship.tank_list), verbs)
  entry = "Ballasted FPT, volume at 0800, 5 L"
  expect ship_scanner().scan(entry).bare_phrases.keys() == [1, 2]
  expect scanner.scan(entry).bare_phrases.keys() == [2]
}
