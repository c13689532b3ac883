import ./entries {
  aft, expect_listed_meaning, fore, moves, reading_of, with_each_place_marked,
  with_word_in_each_gap,
}
import ./ledger { Movement }
import ./lists
import ./logged_operations { Logged, Tail }
import ./readings { interpret }
import ./scanner { Scanner }
import ./ship { ship_scanner }

fn doubt_in(entry: Str) -> Problem? { first_doubt(ship_scanner().scan(entry).tokens) }

test "an operation that may not have happened" {
  entry = each(
    "FPT not ballasted 50 m3",
    "Will have ballasted FPT 50 m3",
    "Ballasted FPT 50 m3, cancelled",
    "Ballasted FPT 50 m3?",
  )
  expect doubt_in(entry) == :denied
}

test "every contraction of 'not' or 'will' denies, however its apostrophe is typed" {
  scanner = ship_scanner()
  apostrophe = each("'", "’", "`", "")
  stems = "is|are|ai|was|were|has|have|had|do|does|did|ca|could|wo|would|sha|should|might|must|need"
  var contractions = stems.split('|').map(stem => "{stem}n{apostrophe}t")
  if not apostrophe.is_empty() {
    contractions.extend("I|we|you|he|she|it|they".split('|').map(who => "{who}{apostrophe}ll"))
  }

  for word in contractions {
    expect (word, first_doubt(scanner.scan("{word} ballasted FPT 5 m3").tokens)) == (word, :denied)
  }
}

test "a quantity that may not be the amount moved" {
  entry = each(
    "Ballasted FPT, now 50 m3",
    "Ballasted FPT 2 x 50 m3",
    "Ballasted FPT 50 m3, twice",
    "Started, FPT ballasted 50 m3",
    "De-ballasted FPT 50 m3",
    "Half deballasted, 50 m3 from FPT",
    "Half pumped, 50 m3 from FPT to APT",
    "Ballasted 50 m3, into FPT and APT each",
  )
  expect doubt_in(entry) == :qualified
  expect doubt_in("Ballasted FPT {each("1 200", "50 - 60", "1, 200", "1,,200", "12. 5")} m3")
    == :number_before_quantity
}

test "a tank that may be another" {
  name = each(
    "No.3 DB Stbd",
    "No.3 DB portside",
    "No.3 DB, P",
    "No.3 DB Prot",
    "FPT 2 with",
    "No.5 Fore Peak",
    "Stbd No.3 DB",
    "No.3 DB Port & Stbd",
    "3P/S",
    "FPT and No.9",
    "1 and 3P",
    "frepeak and 3P",
  )
  expect doubt_in("Ballasted {name} 50 m3") == :unclear_tank
}

test "of a doubtful quantity and an unclear name, the first gives the reason" {
  expect doubt_in("Ballasted 1 200 L into FPT stbd") == :number_before_quantity
  expect doubt_in("Ballasted FPT stbd with 1 200 L") == :unclear_tank

  // A number beside a tank is looked for last.
  expect doubt_in("Ballasted FPT 1 200 L") == :number_before_quantity
}

fn doubt_among_wings(entry: Str) -> Problem? {
  names = ["No.4 Stbd", "No.4 Stbd. Wing", "No.5 Stbd", "No.5 Stbd Wing Inner", "WBT", "WBT 2"]
  tanks = lists.read_tanks("name,capacity_litres\n" + names.map(name => "{name},9\n").join(""))
  first_doubt(Scanner.new(tanks, lists.read_verbs(ship.verb_list)).scan(entry).tokens)
}

test "a longer alias that is punctuated differently doesn't pass for the shorter" {
  name = each(
    "No.4 Stbd Wing",
    "No.4 Stbd, wing",
    "No.5 Stbd. Wing Inner",
    "No.5 Stbd. Wing. Inner",
    "No.5 Stbd tank wing inner",
    "No.5 Stbd tk wing inner",
    "No.5 Stbd tk. wing inner",
    "WBT. 2",
  )
  expect doubt_among_wings("Ballasted 5 L into {name}") == :unclear_tank
}

// What a watchkeeper may put between two words of a name.
table Insert | typed: Str {
  comma      | ","
  stop       | ". "
  semicolon  | ";"
  backslash  | "\\"
  bullet     | " • "
  tank       | " tank "
  tks        | " tks "
  ballast    | " ballast "
  on_the     | " on the "
}

type Inserts = List<Insert> where it.size <= 3

fn typed(inserts: Inserts) -> Text { inserts.map(insert => insert.typed).join("") }

test "a longer alias with something put in or left out doesn't pass for the shorter" (
  listed: Inserts,
  logged: Inserts,
) {
  (shorter, rest) = each(("No.4 Wing", "Outer"), ("No.3 DB", "Port"))
  tanks = ["{shorter}", "{shorter} {typed(listed)} {rest}"].map(name => {
    lists.Tank { name, aliases: [], capacity: 9, opening: 0 }
  })

  entry = "5 L into {shorter} {typed(logged)} {rest}"
  tokens = Scanner.new(tanks, []).scan(entry).tokens
  expect tokens.has(:tank(1)) or (entry, first_doubt(tokens)) == (entry, :unclear_tank)
}

test "a numbered alias doesn't pass for the one without a number" {
  expect doubt_among_wings("Ballasted {each("WBT No.2 with 5", "WBT No.9 with 5", "WBT 2,100")} L")
    == :unclear_tank
}

test "a shorter alias can end a phrase, and a longer one can have a point" {
  entry = each(
    "Ballasted 5 L into No.4 Stbd. Wing",
    "Ballasted 5 L into No.4 Stbd. Wind NW",
    "Ballasted 5 L into No.5 Stbd, weather fine",
    "Ballasted No.5 Stbd tank with 5 L",
    "Ballasted WBT, 2 m3",
  )
  expect doubt_among_wings(entry) is none
}

test "two aliases of one tank raise no doubt about each other" {
  tanks = lists.read_tanks("name,capacity_litres,aliases\nWBT,5,WBT Main")
  expect first_doubt(Scanner.new(tanks, []).scan("WBT, main pump, WBT manually").tokens) is none
}

test "ordinary remarks raise no doubt" {
  entry = each(
    "0800 50 m3 ballasted in FPT, no leaks",
    "Started No.1 pump, ballasted FPT 50 m3, sounding 4.2 m",
    "Ballasted FPT 50 m3 by No. 2 pump to correct port list",
    "No.3 DB pumped out 50 m3",
    "Ballasted No.3 DB with 50 m3",
    "Pumped 50 m3 from FPT to APT and closed valves",
  )
  expect doubt_in(entry) is none
}

test "the officer's lists may take over a doubtful word" {
  tanks = lists.read_tanks("name,capacity_litres\nAft,5")
  tokens = Scanner.new(tanks, lists.read_verbs("started, valve")).scan("started aft").tokens
  expect tokens == [:verb(:valve), :tank(0)]
}

test "no sign parts a tank from the side that follows it" {
  scanner = ship_scanner()
  for sign in ship.signs() {
    for side in ["Stbd", "S", "SB", "PS", "SS"] {
      entry = "Ballasted 5 m3 into No.3 DB {sign} {side}"
      expect (entry, interpret(scanner.scan(entry))) is (_, :unresolved(_))
    }
  }
}

test "no sign or single word parts a tank from the side before it" {
  scanner = ship_scanner()
  gaps: List<Text> = ["side", "wing", "side tank", "ballast tk"]
  for side in ["Port", "Stbd", "P", "SB", "centre", "fwd", "upper"] {
    for gap in gaps + ["", "~", "|", "= ="] {
      entry = "Ballasted {side} {gap} No.3 DB 5 m3"
      expect (entry, interpret(scanner.scan(entry))) == (entry, :unresolved(:unclear_tank))
    }
  }

  expect reading_of("Ballasted by port pump into FPT 5 m3") == moves(:sea, fore, 5000)
}

// The words that say that a quantity is a level, a goal or a running sum.
const level_words: List<Text> = [
  "total", "final", "initial", "content", "contents", "on board", "onboard", "aboard", "target",
  "so far", "On-Board", "(SO  FAR)",
]

// Operations that resolve. A ~ marks each gap in the phrase that has the quantity.
table Sound | gapped: Str {
  fill      | "~ Ballasted ~ FPT ~ 50 m3 ~"
  discharge | "Deballasted No.3 DB Port. ~ Quantity ~ 1,300 m3 ~"
  transfer  | "Pumped from FPT to APT, ~ 500 ltrs ~"
  both_ends | "Pumped 5 m3 from FPT, ~ 5,000 L ~ received ~ in APT ~"
}

fn Sound.entry(self) -> Text { @gapped.replace("~", "") }

expect with_each_place_marked("a b").map(text => text.words().list().join(" "))
  == ["~ a b", "a ~ b", "a b ~"]

type Few = List<Sound> where it.size <= 2

test "a quantity beside a level word moves no water" (before: Few, sound: Sound, after: Few) {
  scanner = ship_scanner()
  start = before.map(other => "{other.entry()}; ").join("")
  end = after.map(other => "; {other.entry()}").join("")
  expect interpret(scanner.scan("{start}{sound.entry()}{end}")) is :resolved(_)
  for word in level_words {
    for entry in with_word_in_each_gap(sound.gapped, word) {
      expect (entry, interpret(scanner.scan("{start}{entry}{end}")))
        == (entry, :unresolved(:qualified))
    }
  }
}

test "a level word reaches across an abbreviation's point, in either direction" {
  scanner = ship_scanner()
  short = each("qty.", "QTY.", "q'ty.", "Vol.", "amt.", "approx.", "abt.", "est. qty. abt.")
  expect interpret(scanner.scan("Ballasted FPT, {short} 5 m3")) == moves(:sea, fore, 5000)
  for word in level_words {
    for phrase in ["{word} {short} 5 m3", "5 m3 {short} ballast {word}"] {
      expect (phrase, interpret(scanner.scan("Ballasted FPT, {phrase}")))
        == (phrase, :unresolved(:qualified))
    }
  }
}

test "an abbreviation's point can still end a sentence" {
  expect reading_of("Ballasted FPT 5 m3 approx. Deballasted APT 1 m3") == :resolved([
    Movement { from: :sea, to: fore, litres: 5000 },
    Movement { from: aft, to: :sea, litres: 1000 },
  ])
  expect reading_of("Checked FPT vol. Ballasted No.9 with 5 m3") == :unresolved(:stray_tank)
}

test "every level word has the reach that 'total' has" {
  entry = each(
    "Ballasted FPT 50 m3, ~",
    "Ballasted FPT 50 m3, pilot ~",
    "Ballasted FPT 50 m3 and ~ checks made",
    "Ballasted FPT ~, 50 m3",
    "Ballasted 50 m3 into FPT and ~ checks made",
    "Ballasted FPT 50 m3, closed valve ~",
    "Opened FPT ~",
    "Pilot ~",
  )
  for word in level_words {
    expect reading_of(entry.replace("~", word)) == reading_of(entry.replace("~", "total"))
  }
}

test "a listed alias or verb keeps its meaning, though a level word overlaps it" {
  (lead, listed) = each(
    ("", "final"),
    ("", "on board"),
    ("", "target one"),
    ("on", "board"),
    ("on", "board side"),
    ("so", "far end"),
  )
  expect_listed_meaning(lead, listed)
}

// Words that are treated just as another is.
table Synonym | typed: Str | model: Str {
  obliged     | "must"     | "should"
  possible    | "might"    | "should"
  able        | "COULD"    | "should"
  allowed     | "May be"   | "should"
  free        | "can-be"   | "should"
  up_to       | "upto"     | "until"
  till        | "till"     | "until"
  at_most     | "Max"      | "until"
  month       | "May"      | "quay"
  tin         | "can"      | "quay"
  above       | "over"     | "quay"
}

test "a word for an order or a limit is treated as 'should' or 'until' is" (
  logged: Logged,
  tail: Tail,
) {
  scanner = ship_scanner()
  for gapped in with_each_place_marked("{logged.text()}{tail.typed}") {
    for word in Synonym.all {
      entry = gapped.replace("~", word.typed)
      expect (entry, interpret(scanner.scan(entry)))
        == (entry, interpret(scanner.scan(gapped.replace("~", word.model))))
    }
  }
}

test "'max' is a limit, and its point is still an abbreviation's" {
  entry = each(
    "Ballast max. 5 m3 pumped from FPT to APT",
    "Final qty max. 5 m3 pumped from FPT to APT",
    "Ballasted FPT, qty max. 5 m3",
  )
  expect reading_of(entry) == :unresolved(:qualified)
  expect reading_of("Ballasted FPT, {each("max", "until")} qty, 5 m3")
    == :unresolved(:quantity_in_remark)
}

test "a word for an order or a limit can be listed, and so can a part of one" {
  expect_listed_meaning("", each(Synonym.all).typed)
  expect_listed_meaning(each("may", "can"), each("be", "BE side"))
  tanks = lists.read_tanks("name,capacity_litres\nCan,9")
  expect Scanner.new(tanks, []).scan("Can be").tokens == [:tank(0), :other]
}
