import ./entries { aft, fore, moves, reading_of }
import ./logged_operations { Logged, ShipTank, tank_names }
import ./readings { interpret }
import ./scanner { Scanner }
import ./ship { ship_scanner }

fn route_of(entry: Str, meaning: Meaning) -> Route {
  route(ship_scanner().scan(entry).tokens, meaning)
}

test "from the sea" {
  entry = each("ballasted FPT", "FPT filled from sea", "filled in FPT from 0800 to 09:30 at sea")
  expect route_of(entry, :fill) == Route { from: :sea, to: :tank(0) }
  expect route_of("pumped FPT from the sea", :transfer) == Route { from: :sea, to: :tank(0) }
}

test "to the sea" {
  entry = each("deballasted FPT in port", "pumped out of FPT", "deballasted FPT to correct trim")
  expect route_of(entry, :discharge) == Route { from: :tank(0), to: :sea }
  expect route_of(
    each("pumped FPT overboard", "pumped from FPT to sea", "pumped, FPT to sea"),
    :transfer,
  ) == Route { from: :tank(0), to: :sea }
}

test "from tank to tank" {
  expected = Route { from: :tank(0), to: :tank(1) }
  entry = each(
    "pumped from FPT to APT",
    "pumped into APT ex FPT",
    "pumped, FPT -> APT",
    "pumped APT from FPT",
    "opened APT valve, pumped FPT to APT via 3P",
  )
  expect route_of(entry, :transfer) == expected
  expect route_of("filled APT from FPT", :fill) == expected
  expect route_of("pumped out FPT into APT", :discharge) == expected
}

test "a missing end isn't guessed" {
  expect route_of("ballasted No.9", :fill) fails :no_tank
  expect route_of("pumped into FPT at sea", :transfer) fails :no_source
  expect route_of("pumped FPT", :transfer) fails :no_destination
  expect route_of("ballasted FPT from Aft Paek", :fill) fails :unknown_place
  expect route_of("deballasted FPT to barge", :discharge) fails :unknown_place
}

test "a tank that is only mentioned isn't an end" {
  expect route_of("checked FPT, ballasted No.9", :fill) fails :stray_tank
  expect route_of("opened FPT valve, ballasted No.9", :fill) fails :stray_tank
  expect route_of("pumped to APT by FPT line", :transfer) fails :stray_tank
  expect route_of("pumped FPT APT", :transfer) fails :stray_tank
}

test "ends that conflict are refused" {
  expect route_of("ballasted FPT APT", :fill) fails :several_places
  expect route_of("pumped FPT to APT and to sea", :transfer) fails :several_places
  expect route_of("pumped from FPT to forepeak", :transfer) fails :same_place
  expect route_of("ballasted from FPT to sea", :fill) fails :against_verb
  expect route_of("deballasted from sea to FPT", :discharge) fails :against_verb
}

// Remarks that name a place, which a ~ stands for if it's a tank.
table Remark | typed: Str {
  crew       | "crew working in ~"
  all_well   | "in ~ all well"
  sample     | "sample taken from ~"
  entered    | "bosun went into ~"
  valve      | "closed valve to ~"
  line       | "FPT to ~ valve closed"
  drill      | "man overboard drill"
  outlet     | "overboard valve closed"
  rescue     | "buoy recovered from the sea"
}

test "a remark never adds to what is booked, or changes it" (logged: Logged, tank: ShipTank) {
  scanner = ship_scanner()
  unclear: List<Text> = ["Ballasted 5 m3", "Pumped 5 m3 from FPT at sea", "Pumped 5 m3 into APT"]
  for operation in [logged.text()] + unclear {
    alone = interpret(scanner.scan(operation))
    for remark in Remark.all.map(remark => remark.typed.replace("~", tank_names[tank])) {
      for entry in ["{operation}, {remark}", "{remark}; {operation}", "{operation} and {remark}"] {
        reading = interpret(scanner.scan(entry))
        expect reading is :unresolved(_) or (entry, reading) == (entry, alone)
      }
    }
  }
}

test "an end can have a phrase of its own, and a remark can repeat it" {
  entry = each(
    "Pumped 5 m3 from FPT, to APT for trim",
    "Pumped 5 m3, from FPT to APT by gravity",
    "Pumped 5 m3, FPT to APT by gravity",
    "Pumped 5 m3 from FPT, in APT",
    "Opened valve from FPT to APT, 5 m3",
    "Opened valve to APT, pumped 5 m3 from FPT to APT, crew standing by in APT",
  )
  expect reading_of(entry) == moves(fore, aft, 5000)
  expect reading_of(
    each("Pumped FPT 5 L, overboard", "Deballasted FPT 5 L, closed overboard valve")
  ) == moves(fore, :sea, 5)
}

// What may stand on either side of a verb and its last word.
table Around | typed: Str {
  nothing    | ""
  fore       | "FPT"
  aft        | "APT"
  sea        | "the sea"
  quantity   | "5 m3"
  marked     | "from 3P"
  trim       | "correct trim"
  time       | "0900"
  unknown    | "lighter"
  comma      | ","
}

type Words = List<Around> where it.size <= 3

test "a 'to', 'into' or 'from' is obeyed, even as the last word of a listed verb" (
  meaning: Meaning,
  entries: [(Words, Words)],
) {
  if meaning is :ignore { return }  // An ignored word is no verb.

  tanks = lists.read_tanks(ship.tank_list)
  verb_alone = Scanner.new(tanks, [lists.Verb { wording: "let run", meaning }])
  wordings: List<Text> = ["Let run TO", "let-run into.", "let run (from)"]
  scanner = Scanner.new(tanks, wordings.map(wording => lists.Verb { wording, meaning }))
  for (before, after) in entries {
    (start, end) =
      (before.map(word => word.typed).join(" "), after.map(word => word.typed).join(" "))
    for word in ["to", "into", "from"] {
      for entry in ["{start} let run {word} {end}", "5 m3 {start} let run {word} {end}"] {
        reading = interpret(scanner.scan(entry))
        expect (entry, reading) == (entry, interpret(verb_alone.scan(entry)))

        place: Place = match after.first() {
          some(:fore) => fore
          some(:aft) => aft
          some(:sea) => :sea
          else => continue
        }

        :resolved(movements) = reading else continue
        expect movements.all(moved => place == if word == "from" { moved.from } else { moved.to })
      }
    }
  }
}

test "a verb that ends in another word is taken whole" {
  verb = each("pumped in", "pumped onto", "pumped to sea", "filled ex", "from hose")
  scanner = Scanner.new(lists.read_tanks(ship.tank_list), lists.read_verbs("{verb}, fill"))
  expect scanner.scan("{verb} FPT").tokens == [:verb(:fill), :tank(0)]
}
