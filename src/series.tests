import ./entries { aft, expect_listed_meaning, fore, moves, reading_of }
import ./ledger { Movement, Place }
import ./logged_operations { ShipTank, Skip, tank_names }
import ./problems { Problem }
import ./readings { Reading, interpret }
import ./scanner { Scanner }
import ./ship { ship_scanner }

// Each series as its tanks' positions in the list, with their litres.
fn series_in(entry: Str) -> Text {
  scanned = ship_scanner().scan(entry)
  find(scanned.series_parts)
    .map(span => {
      tokens = scanned.tokens[span.start..span.end]
      if not are_tanks_different(tokens) { return "repeated" }
      shares(tokens).map(share => "{share.tank}:{share.litres else -1}").join(" ")
    })
    .join(" | ")
}

test series_in {
  "FPT 5 L, APT 6 L"                 => "0:5 1:6"
  "3P, FPT and APT, 7 L each"        => "3:7 0:7 1:7"
  "FPT 5 L, APT 1,5 L"               => "0:5 1:-1"
  "from FPT to APT and 3P, 7 L each" => "1:7 3:7"
  "FPT, APT 5 L, 3P 6 L, No.3 DB"    => "1:5 3:6"
  "FPT 5 L, APT and 3P 7 L each"     => "0:5 | 1:7 3:7"
  "FPT 5 L. APT 6 L, 3P 7 L each"    => "0:5 | 1:6 3:7"
  "FPT and APT, 7 L"                 => "1:7"
  "FPT and APT, 7 L in each"         => "1:7"
  "FPT and APT each 7 L"             => ""
  "5 L FPT, 6 L APT"                 => "0:6"
  "FPT, APT and fore peak 7 L each"  => "repeated"
  "FPT 5 L, APT 6 L, forepeak 5 L"   => "repeated"
}

// An operation with a ~ in the place of its series, or of one tank and its quantity.
table Frame      | typed: Str {
  fill           | "Ballasted ~"
  verb_last      | "0800, ~ filled by gravity"
  from_tank      | "Transferred from FPT to ~"
  to_tank        | "Pumped out ~ into APT, closed valves"
  one_end        | "Pumped ~"
  started        | "Started No.2 pump, deballasted ~ remaining"
  final_quantity | "Final qty. ~ ballasted"
  landed         | "Deballasted ~, ashore"
  overboard      | "Deballasted ~ overboard by barge"
  side           | "Ballasted stbd ~"
  planned        | "Will have ballasted ~"
  extra_quantity | "Ballasted ~, 9 L"
}

// What else the entry may hold, with a ~ in the place of that operation.
table Setting | typed: Str {
  alone       | "~"
  loose_after | "~. Ballasted APT, at 0900, 5 L"
  remark      | "~. Ballasted APT, FW, 5 L"
  loose_first | "Ballasted APT, qty. 5 L. Pilot away. ~"
}

const links: List<Text> = [
  " ", ", ", "; ", ": ", " / ", " & ", " = ", " and ", " - ", " (", "), and ",
]

// A tank, and two picks for its quantity and for the links around it.
type Member = (ShipTank, u8, u8)
type Members = List<Member> where it.size <= 3

// A few of these can't be read.
fn quantity_for(pick: u8) -> Text {
  if pick % 16 == 15 { "1,5 m3" } else { "{pick % 4} L" }
}

test "a series is read as if its operation were written once for each tank" (
  first: Member,
  skip: Skip,
  others: Members,
  has_each: Bool,
) {
  scanner = ship_scanner()
  var members: List<Member> = [first, ((first.0 + skip) % 4, first.2, first.1)]
  for other in others {
    if not members.any(member => member.0 == other.0) { members.push(other) }
  }

  var written = "", singles = List<Text>()
  for at, (tank, amount, pick) in members {
    (name, link) = (tank_names[tank], links[Int(pick) % links.size])
    quantity = quantity_for(if has_each { first.1 } else { amount })
    singles.push("{name} {quantity}")
    written.add(if at == 0 { name } else { "{links[Int(amount) % links.size]}{name}" })
    if not has_each or at == members.size - 1 { written.add("{link}{quantity}") }
  }

  if has_each { written.add(" each") }
  for frame in Frame.all {
    for setting in Setting.all {
      entry = setting.typed.replace("~", frame.typed.replace("~", written))

      // Before a verb, a semicolon may part two operations, which operations.tests is about.
      if setting is :loose_first and frame is :verb_last | :final_quantity and written.has(';') {
        continue
      }

      spelled_out = singles.map(single => frame.typed.replace("~", single)).join(". ")
      expect (entry, interpret(scanner.scan(entry)))
        == (entry, interpret(scanner.scan(setting.typed.replace("~", spelled_out))))
    }
  }
}

// Transfers between APT, whose quantity is Q, and the series that a ~ stands for.
table BothEnds   | typed: Str                         | is_apt_source: Bool {
  received       | "Pumped Q from APT, received in ~" | true
  in_turns       | "Transferred from APT Q to ~"      | true
  source_last    | "Ballasted ~ from APT Q"           | true
  gathered       | "Pumped from ~, Q received in APT" | false
  gathered_first | "Filled APT Q from ~"              | false
  valve          | "Opened valves from ~; into APT Q" | false
}

type Amount = Int where 0 <= it <= 3
type Amounts = List<Amount> where 2 <= it.size <= 3

test "what leaves one end of a transfer is what reaches the other" (
  amounts: Amounts,
  has_each: Bool,
) {
  scanner = ship_scanner()
  tanks = [0, 3, 2][..amounts.size]
  parts = amounts.map(amount => if has_each { amounts[0] } else { amount })
  sum = parts.sum(part => Int(part))
  written = if has_each {
    "{tanks.map(tank => tank_names[tank]).join(" and ")}, {parts[0]} L each"
  } else {
    List.filled_by(tanks.size, at => "{tank_names[tanks[at]]} {parts[at]} L").join(", ")
  }

  for wording in BothEnds.all {
    movements = List.filled_by(tanks.size, at => {
      other: Place = :tank(tanks[at])
      (from, to) = if wording.is_apt_source { (aft, other) } else { (other, aft) }
      Movement { from, to, litres: parts[at] }
    })

    is_series_first = wording.typed.cut('Q').0.has('~')
    for whole in 0..10 {
      expected: Reading = if whole == sum {
        :resolved(movements)
      } else {
        :unresolved(if is_series_first { :unbalanced(sum, whole) } else { :unbalanced(whole, sum) })
      }

      operation = wording.typed.replace("Q", "{whole} L").replace("~", written)
      expect (operation, interpret(scanner.scan(operation))) == (operation, expected)

      // Another operation's quantity is no part of the sum.
      entry = "{operation}. Deballasted FPT, qty. 1 L"
      last = Movement { from: fore, to: :sea, litres: 1 }
      expect (entry, interpret(scanner.scan(entry)))
        == (entry, if whole == sum { :resolved(movements + [last]) } else { expected })
    }
  }
}

test "a series that adds up can still be unresolved" {
  (entry, problem): (Str, Problem) = each(
    ("Pumped 3 L from APT to FPT 1 L, 3P 2 L", :several_quantities),
    ("Ballasted FPT 1 L, 3P 2 L, 3 L from sea", :several_quantities),
    ("Pumped 3 L from APT, into FPT 1 L, 3P 2 L, 3 L", :several_quantities),
    ("Pumped 3 L from APT, into FPT 1 L, 3P 2,0 L", :unreadable_quantity),
    ("Pumped 3,0 L from APT, into FPT 1 L, 3P 2 L", :unreadable_quantity),
    ("Pumped 3 L from APT, into FPT 1 L, APT 2 L", :same_place),
    ("Pumped 3 L total from APT, into FPT 1 L, 3P 2 L", :qualified),
  )
  expect reading_of(entry) == :unresolved(problem)
}

test "a series can follow a valve verb" {
  expect reading_of("Opened valves from sea to FPT and APT, 5 L each") == :resolved([
    Movement { from: :sea, to: fore, litres: 5 },
    Movement { from: :sea, to: aft, litres: 5 },
  ])
}

test "no part of a series is booked without the rest" {
  entry = each(
    "Ballasted FPT 5 L, APT 6 L, 3P",
    "Ballasted FPT 5 L, APT 6 L, FPT 7 L",
    "Ballasted FPT 5 L, APT 6 L each",
    "Ballasted FPT 5 L, APT 6 L then 3P 7 L",
    "Ballasted FPT 5 L, APT 6 L, 3P 7 t",
    "Ballasted FPT 5 L, APT and 3P 6 L each",
    "Ballasted FPT and APT 5 L each, 3P and No.3 DB 6 L each",
    "Pumped from FPT and APT 5 L each to 3P and No.3 DB 5 L each",
    "Ballasted No.9 and FPT and APT, 5 L each",
    "Ballasted FPT and APT, 5 L each twice",
    "Ballasted FPT via APT 5 L, 3P 6 L",
    "Ballasted FPT via FPT 5 L, APT 6 L",
  )
  expect reading_of(entry) is :unresolved(_)
}

test "a doubt about the name of any tank stops its series" {
  tanks = lists.read_tanks("name,capacity_litres\nFPT,9\nWBT,9\nWBT 2,9")
  scanner = Scanner.new(tanks, lists.read_verbs(ship.verb_list))
  expect interpret(scanner.scan("Ballasted FPT 5 L, WBT 2,100 L")) == :unresolved(:unclear_tank)
  expect interpret(scanner.scan("Ballasted FPT 5 L, WBT 3,100 L")) is :resolved([_, _])
}

test "an entry that can be booked without a series is" {
  expect reading_of("Filled from FPT 5 L APT 5 L") == moves(fore, aft, 5)
  expect reading_of("Ballasted FPT 5 L, APT 6 L deballasted") == :resolved([
    Movement { from: :sea, to: fore, litres: 5 },
    Movement { from: aft, to: :sea, litres: 6 },
  ])
}

test "a word that a series uses can be listed" {
  expect_listed_meaning("", each("each", "empty", "nil", "m", "cm"))
}
