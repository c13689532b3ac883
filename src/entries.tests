// Helpers for the tests that read whole entries, whichever module they are about.
import ./ledger { Movement, Place }
import ./lists
import ./readings { Reading, interpret }
import ./scanner { Scanner }
import ./ship { ship_scanner }
import ./volumes { Litres }

pub const fore: Place = :tank(0)
pub const aft: Place = :tank(1)

pub fn reading_of(entry: Str) -> Reading { interpret(ship_scanner().scan(entry)) }

pub fn moves(from: Place, to: Place, litres: Litres) -> Reading {
  :resolved([Movement { from, to, litres }])
}

// Lists the wording as an alias and then as a verb, and writes it after `lead` in an entry.
pub fn expect_listed_meaning(lead: Str, listed: Str) {
  as_alias = lists.read_tanks("name,capacity_litres\n{listed},9")
  as_verb = lists.read_verbs("{listed}, fill")
  tanks = lists.read_tanks(ship.tank_list)
  verbs = lists.read_verbs(ship.verb_list)
  expect interpret(Scanner.new(as_alias, verbs).scan("Ballasted 5 L {lead} {listed}"))
    == moves(:sea, fore, 5)
  expect interpret(Scanner.new(tanks, as_verb).scan("5 L {lead} {listed} FPT"))
    == moves(:sea, fore, 5)
}

// The text once for each ~ in it, with the word in that gap and nothing in the others.
pub fn with_word_in_each_gap(gapped: Str, word: Str) -> List<Text> {
  stretches = gapped.split('~').list()
  List.filled_by(stretches.size - 1, gap => {
    stretches[..=gap].join("") + word + stretches[gap + 1..].join("")
  })
}

// The text once for each place before, between or after its words, with a ~ in that place.
pub fn with_each_place_marked(text: Str) -> List<Text> {
  with_word_in_each_gap("~{text.words().map(word => " {word} ~").join("")}", "~")
}

expect with_word_in_each_gap("~a ~b~", "X") == ["Xa b", "a Xb", "a bX"]
