import ./ship { ship_scanner }

fn scan(entry: Str) -> List<Token> { ship_scanner().scan(entry) }

test "an entry is scanned into tokens" {
  expect scan("0830 Pumped 12.5 m3 from the Fore Peak tank to sea, pump 2") == [
    :time,
    :verb(:transfer),
    :volume(12_500),
    :marker(:from),
    :tank(0),
    :marker(:to),
    :sea,
    :pause,
    :other,
    :number,
  ]
}

test "the longer alias or verb is taken" {
  expect scan("No.3 DB Port") == [:tank(3)]
  expect scan("no 3 db  (port) No.3 DB") == [:tank(3), :tank(2)]
  expect scan("pumped out pumped") == [:verb(:discharge), :verb(:transfer)]
}

test "only whole words match" {
  expect scan("captain unballasted") == [:other, :other]
  expect scan("No.3 DB portable pump") == [:tank(2), :side, :other]
  expect not scan("13P No.33 DB").any(token => token is :tank(_))
}

test "a quantity is a number and its unit" {
  expect scan(each("2m3", "2 M³", "2 cu.m", "2,000 ltrs", "2000L")) == [:volume(2000)]
  expect scan("12,5 m3") == [:volume(none)]
  expect scan("50 tonnes") == [:weight]
  expect scan(each("200 m3/h", "200 t per hour")) == [:other]
  expect scan("No.3 DB m3") == [:tank(2), :other]
}

fn tanks_named(names: [Text]) -> List<Tank> {
  names.map(name => Tank { name, aliases: [], capacity: 1, opening: 0 })
}

test "a phrase can't have two meanings" {
  expect Scanner.new(tanks_named(["3P", "3 p"]), []) fails Mistake {
    message: "'3 p' is both the name of tank 1 in the list and the name of tank 2 in the list",
  }

  expect Scanner.new(tanks_named(["Sea"]), []) fails Mistake { .. }
  expect Scanner.new(tanks_named(["()"]), []) fails Mistake { .. }
  expect Scanner.new([], lists.read_verbs("pumped, fill\nPumped")) fails Mistake {
    message: "'Pumped' is both a fill verb and a transfer verb",
  }
}

// Few words, and some that begin with others, so that aliases often overlap.
type Syllable = a | ab | b
type Name = List<Syllable> where 1 <= it.size <= 3

fn spelled(syllables: [Syllable]) -> Text { syllables.map(syllable => syllable.name).join(" ") }

test "matches a model that tries every alias at every word" (drawn: [Name], entry: [Syllable]) {
  var names = List<Name>()
  for name in drawn { names.push_unique(name) }

  var expected = List<Token>(), at = 0
  while at < entry.size {
    var token: Token = :other, size = 0
    for id, name in names {
      if name.size > size and entry[at..].first_items(name.size) == name {
        token = :tank(id)
        size = name.size
      }
    }

    expected.push(token)
    at += max(size, 1)
  }

  tanks = tanks_named(names.map(name => spelled(name)))
  found = Scanner.new(tanks, []).scan(spelled(entry))

  // Which of the words outside an alias raise a doubt is for doubts.tests.
  expect found.map(token => if token is :side { :other } else { token }) == expected
}
