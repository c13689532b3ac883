import ./ledger { Place }
import ./lists { Meaning }
import ./scanner { Scanner }
import ./ship { ship_scanner }
import ./volumes { Litres }

const fore: Place = :tank(0)
const aft: Place = :tank(1)

fn reading_of(entry: Str) -> Reading { interpret(ship_scanner().scan(entry)) }

fn moves(from: Place, to: Place, litres: Litres) -> Reading {
  :resolved([Movement { from, to, litres }])
}

test "the three kinds of transfer" {
  expect reading_of("0800 Ballasted FPT 50 m3 at 200 m3/h") == moves(:sea, fore, 50_000)
  expect reading_of("Opened valves, pumped out 1,200 L from APT") == moves(aft, :sea, 1200)
  expect reading_of("Transferred 0.5 m3 FPT to APT.") == moves(fore, aft, 500)
}

test "an entry with no tank, verb or volume is unrelated" {
  expect reading_of(each("", "Wind NW 5, sea moderate", "Loaded 5000 t of grain")) == :unrelated
}

test "a misspelling doesn't hide an entry" {
  expect reading_of("Balasted FPT") == :unresolved(:no_verb)
  expect reading_of("Balasted frepeak 50 m3") == :unresolved(:no_verb)
  expect reading_of("Ballasted frepeak 50 m3") == :unresolved(:no_tank)
  expect reading_of("Ballasted frepeak") == :unresolved(:no_quantity)
}

test "a valve entry moves water only if it has a quantity and both ends" {
  expect reading_of("Opened FPT suction") == :valve_only
  expect reading_of("Opened crossover, 5 m3 from FPT to APT") == moves(fore, aft, 5000)
  expect reading_of("Opened FPT 5 m3") == :unresolved(:no_destination)
}

test "quantities reported at both ends have to balance" {
  expect reading_of("Pumped 50 m3 from FPT, 50,000 L received in APT") == moves(fore, aft, 50_000)
  expect reading_of("Pumped from FPT 50 m3 into APT 49.999 m3")
    == :unresolved(:unbalanced(50_000, 49_999))
}

test "a second quantity is neither dropped nor added" {
  entry = each("Pumped 5 m3 from FPT to APT, another 5 m3", "Ballasted FPT 5 m3, FPT 5 m3")
  expect reading_of(entry) == :unresolved(:several_quantities)
}

test "two quantities in one phrase are booked once only if each has its own tank" {
  scanner = ship_scanner()
  (first, second) = (each(0..3), each(0..3))
  var parts: List<Text> = ["", "from FPT", "", "into APT", ""]
  parts[2 * first].add(" 5 L")
  parts[2 * second].add(" 5 L")
  expect interpret(scanner.scan("Pumped {parts.join(" ")}"))
    == if (first - second).abs() == 1 {
      moves(fore, aft, 5)
    } else {
      :unresolved(:several_quantities)
    }
}

test "quantities and verbs that can't be used" {
  expect reading_of("Ballasted FPT 50") == :unresolved(:no_quantity)
  expect reading_of("Ballasted FPT 50 t") == :unresolved(:weight)
  expect reading_of("Ballasted FPT {each("50-60", "-5", "12,5", "1O5")} m3")
    == :unresolved(:unreadable_quantity)
  expect reading_of("Deballasted/ballasted FPT 5 m3") == :unresolved(:opposite_verbs)
}

test "an entry can hold several operations" {
  joint = each("; ", ", then ", ". ", " and ", ";; ")
  expect reading_of("Ballasted FPT, 5 m3{joint}2 m3 pumped FPT to APT{joint}deballasted APT 1 m3")
    == :resolved([
      Movement { from: :sea, to: fore, litres: 5000 },
      Movement { from: fore, to: aft, litres: 2000 },
      Movement { from: aft, to: :sea, litres: 1000 },
    ])
}

test "only a pump verb after a verb and a quantity begins another operation" {
  expect reading_of(each("5 L into FPT, ballasted", "Ballasted FPT 5 L, closed valves"))
    == moves(:sea, fore, 5)
  expect reading_of("Ballasted FPT 5 L, deballasted APT, pumped out 1 L") == :resolved([
    Movement { from: :sea, to: fore, litres: 5 },
    Movement { from: aft, to: :sea, litres: 1 },
  ])
}

test "if one operation is unresolved, the whole entry is" {
  expect reading_of("Ballasted FPT 5 m3, then pumped it out") == :unresolved(:no_quantity)
  expect reading_of("Ballasted No.9 5 m3; ballasted FPT 5 m3") == :unresolved(:no_tank)
}

test "an entry in doubt moves no water" {
  expect reading_of("Ballasted FPT 5 m3; APT not deballasted 5 m3") == :unresolved(:denied)
  expect reading_of("Ballasted No.3 DB Stbd, 5 m3") == :unresolved(:unclear_tank)
}

test "no sign parts a tank from the side that follows it" {
  scanner = ship_scanner()
  for sign in ship.signs() {
    for side in ["Stbd", "S", "SB", "PS", "SS"] {
      entry = "Ballasted 5 m3 into No.3 DB {sign} {side}"
      expect (entry, interpret(scanner.scan(entry))) is (_, :unresolved(_))
    }
  }
}

test "no sign or single word parts a tank from the side before it" {
  scanner = ship_scanner()
  gaps: List<Text> = ["side", "wing", "side tank", "ballast tk"]
  for side in ["Port", "Stbd", "P", "SB", "centre", "fwd", "upper"] {
    for gap in gaps + ["", "~", "|", "= ="] {
      entry = "Ballasted {side} {gap} No.3 DB 5 m3"
      expect (entry, interpret(scanner.scan(entry))) == (entry, :unresolved(:unclear_tank))
    }
  }

  expect reading_of("Ballasted by port pump into FPT 5 m3") == moves(:sea, fore, 5000)
}

test "a time, a rate or a mistyped number is never booked as the quantity" {
  expect reading_of("0800 LT Pilot on board") == :unrelated
  expect reading_of("0800 LT Ballasted FPT 1 m3") == moves(:sea, fore, 1000)
  quantity = each("0800 L", "O.5 m3", "l50 m3", "5 m3/hrs", "5 m3 ph", "rate 5 m3")
  expect reading_of("Ballasted FPT {quantity}") is :unresolved(_)
}

test "a quantity that may have been taken for a rate per second isn't replaced by the next" {
  scanner = ship_scanner()
  for rate in ["m3 / S", "L/s", "ltrs./sec", "cbm per second", "m3 a second", "t/s"] {
    for wording in [
      "Ballasted 3P 50 ~ 60 m3",
      "Ballasted 3P at 50 ~ by gravity 60 m3",
      "Pumped from FPT 60 m3 into 3P 50 ~ 60 m3",
      "Pumped from FPT 50 ~ into APT 50 m3",
      "Pumped 60 m3 from FPT, received in 3P 50 ~ 60 m3",
      "Ballasted at 50 ~ FPT 5 L, APT 6 L",
      "Deballasted APT 5 L; ballasted 3P 50 ~ 60 m3",
    ] {
      entry = wording.replace("~", rate)
      expect (entry, interpret(scanner.scan(entry))) == (entry, :unresolved(:several_quantities))
    }
  }
}

test "any other rate is passed over" {
  entry = each(
    "Ballasted FPT 5 L at 60 L/s",
    "At 60 L/s, ballasted FPT 5 L",
    "Ballasted FPT at {each("60 L/min", "200 m3/h", "9 t/d")} 5 L",
  )
  expect reading_of(entry) == moves(:sea, fore, 5)
}

test "a rate per second is otherwise read as any rate is" {
  entry = each(
    "Gauged at 6 ~ FPT 5 L",
    "Gauged 3P 5 ~ 6 L",
    "Ballasted port 6 ~ FPT, 5 L",
    "Ballasted 5 L into FPT and 6 ~",
    "Ballasted 6 ~ and FPT 5 L",
    "Opened FPT, 6 ~",
    "Pump tested, 6 ~",
  )
  expect reading_of(entry.replace("~", "L/s")) == reading_of(entry.replace("~", "L/h"))
}

test "no part of a range, a sum, a decimal or a signed number is booked as the quantity" {
  number = each("50~60", "1000—1200", "1000−1200", "20+30", "1·5", "+5", "±5")
  expect reading_of("Ballasted FPT with {number} m3") == :unresolved(:unreadable_quantity)
}

test "the second of two numbers is never booked by itself, whatever sign is between them" {
  scanner = ship_scanner()
  (first, second) = each(("20", "30"), ("50", "5"), ("1000", "1200"), ("5000", "60"))
  for sign in ship.signs() {
    // A time of day can end a phrase, so "1000, 1200 ltrs" is a time and a quantity.
    if first == "1000" and sign is ',' | ';' | '.' { continue }
    for gap in ["{sign}", " {sign}", "{sign} ", " {sign} ", " +{sign}- "] {
      entry = "Ballasted FPT with {first}{gap}{second} ltrs"
      expect (entry, interpret(scanner.scan(entry))) is (_, :unresolved(_))
    }
  }
}

test "no sign before a number makes it lose its start" {
  scanner = ship_scanner()
  number = each(".5", "·5", "O.5", "l50")
  for sign in ship.signs() {
    if sign == '.' { continue }  // In "FPT...5 m3", the points only lead to the number.
    entry = "Ballasted FPT{sign}{number} m3"
    expect (entry, interpret(scanner.scan(entry))) is (_, :unresolved(_))
  }
}

test "a time can stand just before a quantity" {
  entry = each(
    "1000 - 1500 ltrs ballasted in FPT",
    "Ballasted FPT at 1000 - 1500 ltrs",
    "Ballasted FPT 0800 - 1500 ltrs",
    "Ballasted FPT 1000, 1500 ltrs",
    "Ballasted FPT 1630 - 1500 ltrs",
    "Ballasted FPT from 1400 to 1630 / 1500 ltrs",
    "2027-01-07 | 1500 ltrs ballasted in FPT",
    "Ballasted FPT...1500 ltrs",
  )
  expect reading_of(entry) == moves(:sea, fore, 1500)
}

// The words that say that a quantity is a level, a goal or a running sum.
const level_words: List<Text> = [
  "total", "final", "initial", "content", "contents", "on board", "onboard", "aboard", "target",
  "so far", "On-Board", "(SO  FAR)",
]

// Operations that resolve. A ~ marks each gap in the phrase that has the quantity.
table Sound | gapped: Str {
  fill      | "~ Ballasted ~ FPT ~ 50 m3 ~"
  discharge | "Deballasted No.3 DB Port. ~ Quantity ~ 1,300 m3 ~"
  transfer  | "Pumped from FPT to APT, ~ 500 ltrs ~"
  both_ends | "Pumped 5 m3 from FPT, ~ 5,000 L ~ received ~ in APT ~"
}

fn Sound.entry(self) -> Text { @gapped.replace("~", "") }

// The text once for each ~ in it, with the word in that gap and nothing in the others.
fn with_word_in_each_gap(gapped: Str, word: Str) -> List<Text> {
  stretches = gapped.split('~').list()
  List.filled_by(stretches.size - 1, gap => {
    stretches[..=gap].join("") + word + stretches[gap + 1..].join("")
  })
}

// The text once for each place before, between or after its words, with a ~ in that place.
fn with_each_place_marked(text: Str) -> List<Text> {
  with_word_in_each_gap("~{text.words().map(word => " {word} ~").join("")}", "~")
}

expect with_word_in_each_gap("~a ~b~", "X") == ["Xa b", "a Xb", "a bX"]

expect with_each_place_marked("a b").map(text => text.words().list().join(" "))
  == ["~ a b", "a ~ b", "a b ~"]

type Few = List<Sound> where it.size <= 2

test "a quantity beside a level word moves no water" (before: Few, sound: Sound, after: Few) {
  scanner = ship_scanner()
  start = before.map(other => "{other.entry()}; ").join("")
  end = after.map(other => "; {other.entry()}").join("")
  expect interpret(scanner.scan("{start}{sound.entry()}{end}")) is :resolved(_)
  for word in level_words {
    for entry in with_word_in_each_gap(sound.gapped, word) {
      expect (entry, interpret(scanner.scan("{start}{entry}{end}")))
        == (entry, :unresolved(:qualified))
    }
  }
}

test "a level word reaches across an abbreviation's point, in either direction" {
  scanner = ship_scanner()
  short = each("qty.", "QTY.", "q'ty.", "Vol.", "amt.", "approx.", "abt.", "est. qty. abt.")
  expect interpret(scanner.scan("Ballasted FPT, {short} 5 m3")) == moves(:sea, fore, 5000)
  for word in level_words {
    for phrase in ["{word} {short} 5 m3", "5 m3 {short} ballast {word}"] {
      expect (phrase, interpret(scanner.scan("Ballasted FPT, {phrase}")))
        == (phrase, :unresolved(:qualified))
    }
  }
}

test "an abbreviation's point can still end a sentence" {
  expect reading_of("Ballasted FPT 5 m3 approx. Deballasted APT 1 m3") == :resolved([
    Movement { from: :sea, to: fore, litres: 5000 },
    Movement { from: aft, to: :sea, litres: 1000 },
  ])
  expect reading_of("Checked FPT vol. Ballasted No.9 with 5 m3") == :unresolved(:stray_tank)
}

test "every level word has the reach that 'total' has" {
  entry = each(
    "Ballasted FPT 50 m3, ~",
    "Ballasted FPT 50 m3, pilot ~",
    "Ballasted FPT 50 m3 and ~ checks made",
    "Ballasted FPT ~, 50 m3",
    "Ballasted 50 m3 into FPT and ~ checks made",
    "Ballasted FPT 50 m3, closed valve ~",
    "Opened FPT ~",
    "Pilot ~",
  )
  for word in level_words {
    expect reading_of(entry.replace("~", word)) == reading_of(entry.replace("~", "total"))
  }
}

// Lists the wording as an alias and then as a verb, and writes it after `lead` in an entry.
fn expect_listed_meaning(lead: Str, listed: Str) {
  as_alias = lists.read_tanks("name,capacity_litres\n{listed},9")
  as_verb = lists.read_verbs("{listed}, fill")
  tanks = lists.read_tanks(ship.tank_list)
  verbs = lists.read_verbs(ship.verb_list)
  expect interpret(Scanner.new(as_alias, verbs).scan("Ballasted 5 L {lead} {listed}"))
    == moves(:sea, fore, 5)
  expect interpret(Scanner.new(tanks, as_verb).scan("5 L {lead} {listed} FPT"))
    == moves(:sea, fore, 5)
}

test "a listed alias or verb keeps its meaning, though a level word overlaps it" {
  (lead, listed) = each(
    ("", "final"),
    ("", "on board"),
    ("", "target one"),
    ("on", "board"),
    ("on", "board side"),
    ("so", "far end"),
  )
  expect_listed_meaning(lead, listed)
}

// Clear ways to log an operation. A is the source, B the destination and Q the quantity.
table Wording    | typed: Str                            | from_sea: Bool | to_sea: Bool {
  fill           | "Ballasted B Q"                       | true           | false
  fill_last      | "Q filled in B at 200 m3/h"           | true           | false
  fill_marked    | "Pumped Q from the sea into B"        | true           | false
  discharge      | "A deballasted, Q"                    | false          | true
  discharge_out  | "Pumped out Q from A to correct trim" | false          | true
  overboard      | "Pumped A overboard Q"                | false          | true
  both_marked    | "Transferred Q from A to B"           | false          | false
  reversed       | "Pumped into B ex A, Q"               | false          | false
  arrow          | "Pumped Q, A -> B"                    | false          | false
  source_last    | "Pumped B from A Q"                   | false          | false
  fill_from_tank | "Filled B with Q fm A"                | false          | false
  out_to_tank    | "Pumped out A into B, Q"              | false          | false
  both_reported  | "Pumped Q from A, Q received in B"    | false          | false
}

const tank_names: List<Text> = ["fore peak", "APT", "No. 3 DB", "no.3 db (port)"]

type ShipTank = Int where 0 <= it <= 3
type Skip = Int where 1 <= it <= 3
data Logged { wording: Wording, source: ShipTank, skip: Skip, litres: Litres }

fn Logged.destination(self) -> ShipTank { (@source + @skip) % 4 }

fn Logged.text(self) -> Text {
  @wording.typed.words()
    .map(word => {
      typed: Text = match word.trim_suffix(",") {
        "A" => tank_names[@source]
        "B" => tank_names[@destination()]
        "Q" => "{@litres.with_commas()} ltrs"
        else => return "{word}"
      }

      if word.ends_with(",") { "{typed}," } else { typed }
    })
    .join(" ")
}

fn Logged.unmeasured(self) -> Text { @text().replace("{@litres.with_commas()} ltrs", "") }

fn Logged.movement(self) -> Movement {
  Movement {
    from: if @wording.from_sea { :sea } else { :tank(@source) },
    to: if @wording.to_sea { :sea } else { :tank(@destination()) },
    litres: @litres,
  }
}

// The claims about what is booked would hold if nothing ever were. So this writes entries from
// known movements, and expects to get those back.
test "clear wordings are booked as they were meant" (first: Logged, others: [Logged]) {
  scanner = ship_scanner()
  logged = [first] + others
  for joint in ["; ", ", then ", " and 0900 "] {
    entry = "0800 " + logged.map(operation => operation.text()).join(joint)
    expect (entry, interpret(scanner.scan(entry)))
      == (entry, :resolved(logged.map(operation => operation.movement())))
  }
}

fn tanks_moved(logged: [Logged]) -> Set<Place> {
  ends = logged.flat_map(operation => [operation.movement().from, operation.movement().to])
  Set.of(ends.filter(end => end is :tank(_)))
}

test "an operation with no quantity is never lost in one about other tanks" (
  before: FewLogged,
  lost: Logged,
  also_lost: FewLogged,
  next: Logged,
) {
  scanner = ship_scanner()
  run = [lost] + also_lost + [next]
  has_other_tanks = List
    .filled_by(run.size - 1, at => at + 1)
    .any(cut => tanks_moved(run[..cut]) != tanks_moved(run[cut..]))
  texts = before.map(operation => operation.text())
    + run[..run.size - 1].map(operation => operation.unmeasured())
    + [next.text()]
  for joint in ["; ", ". ", ", then ", " and 0900 "] {
    entry = texts.join(joint)
    expect (entry, interpret(scanner.scan(entry)) == :unresolved(:no_quantity))
      == (entry, has_other_tanks)
  }
}

test "an operation can be told twice, if its quantity comes last" (logged: Logged) {
  entry = "{logged.unmeasured()}. {logged.text()}"
  expect (entry, reading_of(entry)) == (entry, :resolved([logged.movement()]))
}

// Remarks that name a place, which a ~ stands for if it's a tank.
table Remark | typed: Str {
  crew       | "crew working in ~"
  all_well   | "in ~ all well"
  sample     | "sample taken from ~"
  entered    | "bosun went into ~"
  valve      | "closed valve to ~"
  line       | "FPT to ~ valve closed"
  drill      | "man overboard drill"
  outlet     | "overboard valve closed"
  rescue     | "buoy recovered from the sea"
}

test "a remark never adds to what is booked, or changes it" (logged: Logged, tank: ShipTank) {
  scanner = ship_scanner()
  unclear: List<Text> = ["Ballasted 5 m3", "Pumped 5 m3 from FPT at sea", "Pumped 5 m3 into APT"]
  for operation in [logged.text()] + unclear {
    alone = interpret(scanner.scan(operation))
    for remark in Remark.all.map(remark => remark.typed.replace("~", tank_names[tank])) {
      for entry in ["{operation}, {remark}", "{remark}; {operation}", "{operation} and {remark}"] {
        reading = interpret(scanner.scan(entry))
        expect reading is :unresolved(_) or (entry, reading) == (entry, alone)
      }
    }
  }
}

test "an end can have a phrase of its own, and a remark can repeat it" {
  entry = each(
    "Pumped 5 m3 from FPT, to APT for trim",
    "Pumped 5 m3, from FPT to APT by gravity",
    "Pumped 5 m3, FPT to APT by gravity",
    "Pumped 5 m3 from FPT, in APT",
    "Opened valve from FPT to APT, 5 m3",
    "Opened valve to APT, pumped 5 m3 from FPT to APT, crew standing by in APT",
  )
  expect reading_of(entry) == moves(fore, aft, 5000)
  expect reading_of(
    each("Pumped FPT 5 L, overboard", "Deballasted FPT 5 L, closed overboard valve")
  ) == moves(fore, :sea, 5)
}

// What may stand near a loose quantity, and whether it's allowed to. A bar parts the choices.
table Nearby   | is_allowed: Bool | typed: Str {
  sign         | true             | "~|=|@|(≈)|:"
  time         | true             | "0830|2400 hrs|8:30|10:30:15|0830-0900|10.30 hrs|3 p.m.|9.15am"
  time_word    | true             | "at|hrs|LT|L.T.|L/T"
  name         | true             | "quantity|Volume|amount|about|approximately"
  abbreviation | true             | "qty|q'ty|qnty|qtty|quant|vol|amt|approx|apprx|appr|abt|ca|est|calc"
  way          | true             | "by gravity|to sea|to the sea|into sea|overboard|overside"
  remark       | false            | "FW|consumption|taken|received|ballast|fig|due to|200 m3/h|7 bar"
  part_of_way  | false            | "by hose|gravity|at sea|in|via|to 0900|q h|at pm"
  filler       | false            | "tank|tk|the amount"
  no_time      | false            | "2027-01-07|2500 hrs|1075 hrs|24:01|1:3|4.20 abt|13 pm|2 hrs"
}

fn Nearby.choice(self, pick: u8) -> Text {
  choices = @typed.split('|').list()
  choices[Int(pick) % choices.size]
}

// What may part two words that stand before a loose quantity.
table Break | is_allowed: Bool | typed: Str {
  space     | true             | " "
  comma     | true             | ", "
  semicolon | true             | "; "
  stop      | true             | ". "
  slash     | true             | " / "
  and_word  | false            | " and "
  then_word | false            | " then "
}

type Lead = List<(Nearby, u8, Break)> where it.size <= 3

test "a loose quantity is booked just if every word around it is allowed" (lead: Lead) {
  scanner = ship_scanner()
  start = lead.map(((word, pick, gap)) => "{word.choice(pick)}{gap.typed}").join("")
  is_lead_allowed = lead.all(((word, _, gap)) => word.is_allowed and gap.is_allowed)
  for nearby in Nearby.all {
    for word in nearby.typed.split('|') {
      for end in ["{word}, 5 m3", "5 m3 {word}", "5 m3 {word}. FW checked"] {
        entry = "Deballasted FPT at dawn, {start}{end}"
        expect (entry, interpret(scanner.scan(entry)))
          == if is_lead_allowed and nearby.is_allowed {
            (entry, moves(fore, :sea, 5000))
          } else {
            (entry, Reading.unresolved(:quantity_in_remark))
          }
      }
    }
  }
}

test "a quantity in a remark never completes an operation" (before: [Logged], logged: Logged) {
  scanner = ship_scanner()
  start = before.map(operation => "{operation.text()}; ").join("")
  unmeasured = logged.unmeasured()
  for remark in ["FW consumption 12 m3", "12 m3 of sludge", "FW, qty. 12 m3", "tank 12 m3"] {
    for entry in ["{start}{unmeasured}, {remark}", "{start}{remark}. {unmeasured}"] {
      expect (entry, interpret(scanner.scan(entry))) is (_, :unresolved(_))
    }
  }
}

test "a loose quantity goes with the last phrase before it that has a tank or a verb" {
  entry = each(
    "Ballasted FPT, 5 m3 {each("from sea", "fm the sea")}",
    "Pilot away, FW checked, ballasted FPT, 5 m3",
    "Ballasted FPT, pilot away, closed valves, 5 m3",
    "Ballasted FPT, pilot away, FPT checked, 5 m3",
    "Ballasted FPT, closed valves after 5 m3",
  )
  expect reading_of(entry) == moves(:sea, fore, 5000)
  expect reading_of(each("5 m3, ballasted FPT", "0800 qty. 5 m3. Ballasted FPT"))
    == :unresolved(:quantity_in_remark)
}

const shore_words: List<Text> = ["ashore", "shore", "Barge", "slop", "SLOPS"]

// Whether a movement has the sea at an end, though its wording doesn't name it. A word between a
// number and its unit can leave the edited operation without a quantity, and it then joins the
// next.
fn is_sea_assumed(logged: [Logged], edited: Size, movements: [Movement]) -> Bool {
  var are_named = logged.map(operation => operation.wording is :fill_marked | :overboard)
  if movements.size < logged.size {
    next = are_named.remove(edited + 1)
    are_named[edited] = are_named[edited] or next
  }

  for at, movement in movements {
    if (movement.from is :sea or movement.to is :sea) and not are_named[at] { return true }
  }

  false
}

type FewLogged = List<Logged> where it.size <= 2

// Remarks for the end of an entry, so that a word is also tried outside the operations.
table Tail     | typed: Str {
  nothing      | ""
  alone        | ","
  crew         | ", crew working"
  valve        | ". Closed valves"
  abbreviation | " approx. Pilot away"
}

test "a word for the shore stops an entry just if 'total' would, and the sea is assumed" (
  first: Logged,
  others: FewLogged,
  tail: Tail,
  pick: u8,
) {
  scanner = ship_scanner()
  logged = [first] + others
  word = shore_words[Int(pick) % shore_words.size]
  text = logged.map(operation => operation.text()).join("; ") + tail.typed
  for gapped in with_each_place_marked(text) {
    with_unknown = interpret(scanner.scan(gapped.replace("~", "quay")))
    counts = interpret(scanner.scan(gapped.replace("~", "total"))) == :unresolved(:qualified)
    edited = gapped.cut('~').0.count(";")
    is_stopped =
      counts and with_unknown is :resolved(movements) and is_sea_assumed(logged, edited, movements)
    expected: Reading = if is_stopped { :unresolved(:sea_in_doubt) } else { with_unknown }
    entry = gapped.replace("~", word)
    expect (entry, interpret(scanner.scan(entry))) == (entry, expected)
  }
}

test "a remark that names the sea doesn't settle where landed water went" {
  word = each(shore_words)
  entry = each(
    "Deballasted FPT 5 m3 {word}, closed overboard valve",
    "Deballasted FPT 5 m3 {word}. Man overboard drill",
    "Ballasted FPT 5 m3 by {word} hose, buoy recovered from the sea",
    "Ballasted FPT 5 m3 at sea by {word} hose",
  )
  expect reading_of(entry) == :unresolved(:sea_in_doubt)
  expect reading_of("Deballasted FPT 5 L clear of {word}, {each("overboard", "to sea")}")
    == moves(fore, :sea, 5)
  expect reading_of("Opened FPT to sea, 5 L, {word}") == moves(fore, :sea, 5)
}

test "where an unknown word would stop an entry, a word for the shore gives the same reason" {
  entry = each(
    "Deballasted ~ and FPT 5 m3",
    "Deballasted 5 m3 FPT and ~",
    "Deballasted port ~ FPT 5 m3",
    "Deballasted FPT 5 m3 to ~",
    "Deballasted FPT 5 m3 ~; pumped APT",
    "Deballasted FPT, 5 m3 ~",
    "Opened FPT ~",
    "Master ~",
  )
  expect reading_of(entry.replace("~", each(shore_words))) == reading_of(entry.replace("~", "quay"))
}

test "a word for the shore, or one that goes with a quantity, can be listed" {
  expect_listed_meaning("", each(shore_words + ["shore side", "at", "gravity", "volume", "LT"]))
}

// Words that are treated just as another is.
table Synonym | typed: Str | model: Str {
  obliged     | "must"     | "should"
  possible    | "might"    | "should"
  able        | "COULD"    | "should"
  allowed     | "May be"   | "should"
  free        | "can-be"   | "should"
  up_to       | "upto"     | "until"
  till        | "till"     | "until"
  at_most     | "Max"      | "until"
  month       | "May"      | "quay"
  tin         | "can"      | "quay"
  above       | "over"     | "quay"
}

test "a word for an order or a limit is treated as 'should' or 'until' is" (
  logged: Logged,
  tail: Tail,
) {
  scanner = ship_scanner()
  for gapped in with_each_place_marked("{logged.text()}{tail.typed}") {
    for word in Synonym.all {
      entry = gapped.replace("~", word.typed)
      expect (entry, interpret(scanner.scan(entry)))
        == (entry, interpret(scanner.scan(gapped.replace("~", word.model))))
    }
  }
}

test "'max' is a limit, and its point is still an abbreviation's" {
  entry = each(
    "Ballast max. 5 m3 pumped from FPT to APT",
    "Final qty max. 5 m3 pumped from FPT to APT",
    "Ballasted FPT, qty max. 5 m3",
  )
  expect reading_of(entry) == :unresolved(:qualified)
  expect reading_of("Ballasted FPT, {each("max", "until")} qty, 5 m3")
    == :unresolved(:quantity_in_remark)
}

test "a word for an order or a limit can be listed, and so can a part of one" {
  expect_listed_meaning("", each(Synonym.all).typed)
  expect_listed_meaning(each("may", "can"), each("be", "BE side"))
  tanks = lists.read_tanks("name,capacity_litres\nCan,9")
  expect Scanner.new(tanks, []).scan("Can be").tokens == [:tank(0), :other]
}

// An operation with a ~ in the place of its series, or of one tank and its quantity.
table Frame      | typed: Str {
  fill           | "Ballasted ~"
  verb_last      | "0800, ~ filled by gravity"
  from_tank      | "Transferred from FPT to ~"
  to_tank        | "Pumped out ~ into APT, closed valves"
  one_end        | "Pumped ~"
  started        | "Started No.2 pump, deballasted ~ remaining"
  final_quantity | "Final qty. ~ ballasted"
  landed         | "Deballasted ~, ashore"
  overboard      | "Deballasted ~ overboard by barge"
  side           | "Ballasted stbd ~"
  planned        | "Will have ballasted ~"
  extra_quantity | "Ballasted ~, 9 L"
}

// What else the entry may hold, with a ~ in the place of that operation.
table Setting | typed: Str {
  alone       | "~"
  loose_after | "~. Ballasted APT, at 0900, 5 L"
  remark      | "~. Ballasted APT, FW, 5 L"
  loose_first | "Ballasted APT, qty. 5 L. Pilot away. ~"
}

const links: List<Text> = [
  " ", ", ", "; ", ": ", " / ", " & ", " = ", " and ", " - ", " (", "), and ",
]

// A tank, and two picks for its quantity and for the links around it.
type Member = (ShipTank, u8, u8)
type Members = List<Member> where it.size <= 3

// A few of these can't be read.
fn quantity_for(pick: u8) -> Text {
  if pick % 16 == 15 { "1,5 m3" } else { "{pick % 4} L" }
}

test "a series is read as if its operation were written once for each tank" (
  first: Member,
  skip: Skip,
  others: Members,
  has_each: Bool,
) {
  scanner = ship_scanner()
  var members: List<Member> = [first, ((first.0 + skip) % 4, first.2, first.1)]
  for other in others {
    if not members.any(member => member.0 == other.0) { members.push(other) }
  }

  var written = "", singles = List<Text>()
  for at, (tank, amount, pick) in members {
    (name, link) = (tank_names[tank], links[Int(pick) % links.size])
    quantity = quantity_for(if has_each { first.1 } else { amount })
    singles.push("{name} {quantity}")
    written.add(if at == 0 { name } else { "{links[Int(amount) % links.size]}{name}" })
    if not has_each or at == members.size - 1 { written.add("{link}{quantity}") }
  }

  if has_each { written.add(" each") }
  for frame in Frame.all {
    for setting in Setting.all {
      entry = setting.typed.replace("~", frame.typed.replace("~", written))

      // Before a verb, a semicolon may part two operations, which `ends_in` is tested on.
      if setting is :loose_first and frame is :verb_last | :final_quantity and written.has(';') {
        continue
      }

      spelled_out = singles.map(single => frame.typed.replace("~", single)).join(". ")
      expect (entry, interpret(scanner.scan(entry)))
        == (entry, interpret(scanner.scan(setting.typed.replace("~", spelled_out))))
    }
  }
}

// Transfers between APT, whose quantity is Q, and the series that a ~ stands for.
table BothEnds   | typed: Str                         | is_apt_source: Bool {
  received       | "Pumped Q from APT, received in ~" | true
  in_turns       | "Transferred from APT Q to ~"      | true
  source_last    | "Ballasted ~ from APT Q"           | true
  gathered       | "Pumped from ~, Q received in APT" | false
  gathered_first | "Filled APT Q from ~"              | false
  valve          | "Opened valves from ~; into APT Q" | false
}

type Amount = Int where 0 <= it <= 3
type Amounts = List<Amount> where 2 <= it.size <= 3

test "what leaves one end of a transfer is what reaches the other" (
  amounts: Amounts,
  has_each: Bool,
) {
  scanner = ship_scanner()
  tanks = [0, 3, 2][..amounts.size]
  parts = amounts.map(amount => if has_each { amounts[0] } else { amount })
  sum = parts.sum(part => Int(part))
  written = if has_each {
    "{tanks.map(tank => tank_names[tank]).join(" and ")}, {parts[0]} L each"
  } else {
    List.filled_by(tanks.size, at => "{tank_names[tanks[at]]} {parts[at]} L").join(", ")
  }

  for wording in BothEnds.all {
    movements = List.filled_by(tanks.size, at => {
      other: Place = :tank(tanks[at])
      (from, to) = if wording.is_apt_source { (aft, other) } else { (other, aft) }
      Movement { from, to, litres: parts[at] }
    })

    is_series_first = wording.typed.cut('Q').0.has('~')
    for whole in 0..10 {
      expected: Reading = if whole == sum {
        :resolved(movements)
      } else {
        :unresolved(if is_series_first { :unbalanced(sum, whole) } else { :unbalanced(whole, sum) })
      }

      operation = wording.typed.replace("Q", "{whole} L").replace("~", written)
      expect (operation, interpret(scanner.scan(operation))) == (operation, expected)

      // Another operation's quantity is no part of the sum.
      entry = "{operation}. Deballasted FPT, qty. 1 L"
      last = Movement { from: fore, to: :sea, litres: 1 }
      expect (entry, interpret(scanner.scan(entry)))
        == (entry, if whole == sum { :resolved(movements + [last]) } else { expected })
    }
  }
}

test "a series that adds up can still be unresolved" {
  (entry, problem): (Str, Problem) = each(
    ("Pumped 3 L from APT to FPT 1 L, 3P 2 L", :several_quantities),
    ("Ballasted FPT 1 L, 3P 2 L, 3 L from sea", :several_quantities),
    ("Pumped 3 L from APT, into FPT 1 L, 3P 2 L, 3 L", :several_quantities),
    ("Pumped 3 L from APT, into FPT 1 L, 3P 2,0 L", :unreadable_quantity),
    ("Pumped 3,0 L from APT, into FPT 1 L, 3P 2 L", :unreadable_quantity),
    ("Pumped 3 L from APT, into FPT 1 L, APT 2 L", :same_place),
    ("Pumped 3 L total from APT, into FPT 1 L, 3P 2 L", :qualified),
  )
  expect reading_of(entry) == :unresolved(problem)
}

test "a series can follow a valve verb" {
  expect reading_of("Opened valves from sea to FPT and APT, 5 L each") == :resolved([
    Movement { from: :sea, to: fore, litres: 5 },
    Movement { from: :sea, to: aft, litres: 5 },
  ])
}

test "no part of a series is booked without the rest" {
  entry = each(
    "Ballasted FPT 5 L, APT 6 L, 3P",
    "Ballasted FPT 5 L, APT 6 L, FPT 7 L",
    "Ballasted FPT 5 L, APT 6 L each",
    "Ballasted FPT 5 L, APT 6 L then 3P 7 L",
    "Ballasted FPT 5 L, APT 6 L, 3P 7 t",
    "Ballasted FPT 5 L, APT and 3P 6 L each",
    "Ballasted FPT and APT 5 L each, 3P and No.3 DB 6 L each",
    "Pumped from FPT and APT 5 L each to 3P and No.3 DB 5 L each",
    "Ballasted No.9 and FPT and APT, 5 L each",
    "Ballasted FPT and APT, 5 L each twice",
    "Ballasted FPT via APT 5 L, 3P 6 L",
    "Ballasted FPT via FPT 5 L, APT 6 L",
  )
  expect reading_of(entry) is :unresolved(_)
}

test "a doubt about the name of any tank stops its series" {
  tanks = lists.read_tanks("name,capacity_litres\nFPT,9\nWBT,9\nWBT 2,9")
  scanner = Scanner.new(tanks, lists.read_verbs(ship.verb_list))
  expect interpret(scanner.scan("Ballasted FPT 5 L, WBT 2,100 L")) == :unresolved(:unclear_tank)
  expect interpret(scanner.scan("Ballasted FPT 5 L, WBT 3,100 L")) is :resolved([_, _])
}

test "an entry that can be booked without a series is" {
  expect reading_of("Filled from FPT 5 L APT 5 L") == moves(fore, aft, 5)
  expect reading_of("Ballasted FPT 5 L, APT 6 L deballasted") == :resolved([
    Movement { from: :sea, to: fore, litres: 5 },
    Movement { from: aft, to: :sea, litres: 6 },
  ])
}

// Each movement as its ends' positions in the tank list, with s for the sea.
fn ends_in(entry: Str) -> Text {
  :resolved(movements) = reading_of(entry) else return "unresolved"
  movements
    .map(movement => {
      ends = [movement.from, movement.to].map(end => if end is :tank(id) { "{id}" } else { "s" })
      ends.join(">")
    })
    .join(" ")
}

test "the halves of an operation are compared with all the tanks of its series" {
  expect ends_in("Stopped, deballasted. Pumped out FPT 5 L, APT 6 L") == "0>s 1>s"
  expect reading_of("Deballasted FPT and APT. Pumped out FPT 5 L, APT 6 L")
    == :unresolved(:stray_tank)
  entry = each(
    "Ballasted FPT. Pumped from FPT to APT and 3P, 5 L each",
    "Deballasted FPT. Pumped out FPT 5 L, APT 6 L",
    "Filled FPT 5 L, APT 6 L; deballasted 3P; pumped 1 L into APT",
  )
  expect reading_of(entry) == :unresolved(:no_quantity)
}

// A series is followed by the verb of another operation.
test ends_in {
  "Filled FPT 5 L, APT 6 L; 3P 7 L deballasted"                     => "s>0 s>1 3>s"
  "Filled FPT 5 L; APT 6 L and 3P 7 L deballasted"                  => "s>0 1>s 3>s"
  "Filled FPT 5 L. APT 6 L, 3P 7 L deballasted"                     => "s>0 1>s 3>s"
  "Filled FPT 5 L; APT and 3P, 7 L each deballasted"                => "s>0 1>s 3>s"
  "Deballasted FPT 5 L, 3P 6 L; No.3 DB 7 L pumped to APT"          => "0>s 3>s 2>1"
  "Pumped 5 L from FPT to APT; 3P and FPT 5 L each deballasted"     => "0>1 3>s 0>s"
  "Filled FPT 5 L, APT 6 L deballasted, filled 3P/FPT 7 L each"     => "s>0 1>s s>3 s>0"
  "Filled FPT 5 L, APT 6 L, 3P 7 L deballasted"                     => "unresolved"
  "Filled FPT 5 L; APT 6 L; 3P 7 L deballasted"                     => "unresolved"
  "Deballasted FPT 5 L, 3P 6 L, No.3 DB 7 L pumped to APT"          => "unresolved"
  "Pumped 5 L from FPT to APT, 3P and No.3 DB 5 L each deballasted" => "unresolved"
}

test "beside a pump or valve verb, a sounding verb is read as 'total' is" (
  logged: Logged,
  tail: Tail,
) {
  scanner = ship_scanner()
  for operation in [logged.text(), "Opened FPT", "Pilot away, 1430 L pumped from FPT to APT"] {
    for gapped in with_each_place_marked("{operation}{tail.typed}") {
      expect (gapped, interpret(scanner.scan(gapped.replace("~", "gauged"))))
        == (gapped, interpret(scanner.scan(gapped.replace("~", "total"))))
    }
  }
}

test "a sounding verb is about ballast only with a tank or a volume" {
  expect reading_of(each("Gauged", "Draught not gauged", "Gauged 5 t", "Gauged bilges, nil"))
    == :unrelated
  expect reading_of(each("Gauged FPT", "Gauged fresh water 5 m3")) == :unresolved(:unclear_sounding)
}

test "only a sounding can have a depth, or a word for 0 L" {
  entry = each("FPT 5 L, APT nil", "FPT 5 L, APT empty", "FPT 4 m (5 L), APT 3 m (6 L)")
  expect reading_of("Ballasted {entry}") is :unresolved(_)
  expect reading_of("Gauged {entry}") is :sounded([_, _])
}

test "a word that a series uses can be listed" {
  expect_listed_meaning("", each("each", "empty", "nil", "m", "cm"))
}

// These are written out again, so that a word can't be lost from the scanner unnoticed.
const port_or_starboard: List<Text> = [
  "P", "PS", "port", "Portside", "S", "SB", "SS", "stb", "STBD", "starboard",
]

// The name of a tank that is listed beside No.4 DB, with a ~ for a side.
table Sibling | typed: Str        | is_by_side: Bool {
  after       | "No.4 DB ~"       | true
  bracketed   | "No.4 DB (~)"     | true
  after_comma | "No.4 DB, ~"      | true
  before      | "~ No.4 DB"       | true
  abbreviated | "~. No.4 DB"      | true
  centre      | "No.4 DB Centre"  | false
  further     | "No.4 DB Outer ~" | false
  other_tank  | "No.9 Wing ~"     | false
}

// Entries that are booked or sounded, with N for the tank's name. A ~ marks each gap.
const side_gaps: List<Text> = [
  "~ 0800 ~ Ballasted ~ N ~ with ~ 5 m3 ~ at 3 p.m. ~",
  "~ Pumped 5 m3 ~ at 60 L/s (200 m3 p/h) ~ from N ~ to FPT ~",
  "Pumped 5 m3, N to FPT ~. Master's orders ~",
  "~ Deballasted FPT 5 L, N 6 L ~",
  "Ballasted N and FPT, 5 L each ~; deballasted Port Wing 1 L ~",
  "Ballasted FPT 5 L via N, closed valves ~",
  "~ Gauged ~ N 5 L ~",
  "~ Gauged FPT empty, N 4 m (5 L), Port Wing nil ~",
]

test "a stray side stops just the names that a side would turn into another tank's" {
  (sibling, listed_side) = (each(Sibling.all), each(port_or_starboard))
  names: List<(Text, List<Text>)> = [
    ("FPT", ["FPT {listed_side}"]),
    ("Port Wing", []),
    ("No.4 DB", ["4C"]),
    (sibling.typed.replace("~", listed_side), []),
  ]
  tanks = names.map(((name, aliases)) => lists.Tank { name, aliases, capacity: 9, opening: 0 })
  scanner = Scanner.new(tanks, lists.read_verbs(ship.verb_list))
  for gapped in side_gaps {
    for name in ["No.4 DB", "4C"] {
      named = gapped.replace("N", name)
      without_side = interpret(scanner.scan(named.replace("~", "")))
      expect (named, without_side) is (_, :resolved(_) | :sounded(_))

      expected: Reading = if not sibling.is_by_side or name == "4C" {
        without_side
      } else {
        :unresolved(if without_side is :sounded(_) { :unclear_sounding } else { :unclear_tank })
      }

      // These words keep the side from standing next to a name, where another rule would catch it.
      for side in port_or_starboard {
        for entry in with_word_in_each_gap(named, " as seen {side} by crew ") {
          expect (entry, interpret(scanner.scan(entry))) == (entry, expected)
        }
      }
    }
  }
}

test "a side is stray wherever it's outside a name, a time or a rate" {
  verbs = lists.read_verbs("{ship.verb_list}\nballasted port, fill")
  scanner = Scanner.new(lists.read_tanks(ship.tank_list), verbs)
  entry = each(
    "Ballasted port No.3 DB 5 L",
    "Ballasted No.3 DB 5 L 'S'",
    "Ballasted No.3 DB WBT'S' 5 L",
    "Ballasted No.3 DB WBT‑Stbd 5 L",
    "Ballasted No.3 DB 5 L. Wind S 4",
    "Ballasted No.3 DB, FW, 5 L in port",
    "Ballasted No.3 DB 5 L ashore in port",
  )
  expect interpret(scanner.scan(entry)) == :unresolved(:unclear_tank)
}

test "another side, or a possessive, raises no doubt from afar" {
  remark = each("crew fwd", "centre pump", "on Master’s orders", "C/O's watch", "portable pump")
  expect reading_of("Ballasted No.3 DB 5 L, {remark}") == moves(:sea, :tank(2), 5)
}

test "a stray side doesn't unsettle an entry that moves no water anyway" {
  expect reading_of("Opened No.3 DB valve in port") == :valve_only
  expect reading_of("Ballasted No.3 DB in port") == :unresolved(:no_quantity)
}

// What may stand on either side of a verb and its last word.
table Around | typed: Str {
  nothing    | ""
  fore       | "FPT"
  aft        | "APT"
  sea        | "the sea"
  quantity   | "5 m3"
  marked     | "from 3P"
  trim       | "correct trim"
  time       | "0900"
  unknown    | "lighter"
  comma      | ","
}

type Words = List<Around> where it.size <= 3

test "a 'to', 'into' or 'from' is obeyed, even as the last word of a listed verb" (
  meaning: Meaning,
  entries: [(Words, Words)],
) {
  if meaning is :ignore { return }  // An ignored word is no verb.

  tanks = lists.read_tanks(ship.tank_list)
  verb_alone = Scanner.new(tanks, [lists.Verb { wording: "let run", meaning }])
  wordings: List<Text> = ["Let run TO", "let-run into.", "let run (from)"]
  scanner = Scanner.new(tanks, wordings.map(wording => lists.Verb { wording, meaning }))
  for (before, after) in entries {
    (start, end) =
      (before.map(word => word.typed).join(" "), after.map(word => word.typed).join(" "))
    for word in ["to", "into", "from"] {
      for entry in ["{start} let run {word} {end}", "5 m3 {start} let run {word} {end}"] {
        reading = interpret(scanner.scan(entry))
        expect (entry, reading) == (entry, interpret(verb_alone.scan(entry)))

        place: Place = match after.first() {
          some(:fore) => fore
          some(:aft) => aft
          some(:sea) => :sea
          else => continue
        }

        :resolved(movements) = reading else continue
        expect movements.all(moved => place == if word == "from" { moved.from } else { moved.to })
      }
    }
  }
}

test "a verb that ends in another word is taken whole" {
  verb = each("pumped in", "pumped onto", "pumped to sea", "filled ex", "from hose")
  scanner = Scanner.new(lists.read_tanks(ship.tank_list), lists.read_verbs("{verb}, fill"))
  expect scanner.scan("{verb} FPT").tokens == [:verb(:fill), :tank(0)]
}
