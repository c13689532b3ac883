import ./ship { ship_scanner }

fn scan(entry: Str) -> List<Token> { ship_scanner().scan(entry) }

test "an entry is scanned into tokens" {
  expect scan("0830 Pumped 12.5 m3 from the Fore Peak tank to sea, pump 2") == [
    :time,
    :verb(:transfer),
    :volume(12_500),
    :marker(:from),
    :tank(0),
    :marker(:to),
    :sea,
    :pause,
    :other,
    :number,
  ]
}

test "the longer alias or verb is taken" {
  expect scan("No.3 DB Port") == [:tank(3)]
  expect scan("no 3 db  (port) No.3 DB") == [:tank(3), :tank(2)]
  expect scan("pumped out pumped") == [:verb(:discharge), :verb(:transfer)]
}

test "only whole words match" {
  expect scan("captain unballasted") == [:other, :other]
  expect scan("No.3 DB portable pump") == [:tank(2), :side, :other]
  expect not scan("13P No.33 DB").any(token => token is :tank(_))
}

test "a quantity is a number and its unit" {
  expect scan(each("2m3", "2 M³", "2 cu.m", "2,000 ltrs")) == [:volume(2000)]
  expect scan("FPT 2000L") == [:tank(0), :volume(2000)]
  expect scan("12,5 m3") == [:volume(none)]
  expect scan("50 tonnes") == [:weight]
  expect scan(each("200 m3/h", "200 t per hour")) == [:other]
  expect scan("No.3 DB m3") == [:tank(2), :other]
}

fn tanks_named(names: [Text]) -> List<Tank> {
  names.map(name => Tank { name, aliases: [], capacity: 1, opening: 0 })
}

test "a phrase can't have two meanings" {
  expect Scanner.new(tanks_named(["3P", "3 p"]), []) fails Mistake {
    message: "'3 p' is both the name of tank 1 in the list and the name of tank 2 in the list",
  }

  expect Scanner.new(tanks_named(["Sea"]), []) fails Mistake { .. }
  expect Scanner.new(tanks_named(["()"]), []) fails Mistake { .. }
  expect Scanner.new([], lists.read_verbs("pumped, fill\nPumped")) fails Mistake {
    message: "'Pumped' is both a fill verb and a transfer verb",
  }
}

// Few words, and some that begin with others, so that aliases often overlap.
type Syllable = a | ab | b
type Name = List<Syllable> where 1 <= it.size <= 3

fn spelled(syllables: [Syllable]) -> Text { syllables.map(syllable => syllable.name).join(" ") }

test "matches a model that tries every alias at every word" (drawn: [Name], entry: [Syllable]) {
  var names = List<Name>()
  for name in drawn { names.push_unique(name) }

  var expected = List<Token>(), at = 0
  while at < entry.size {
    var token: Token = :other, size = 0
    for id, name in names {
      if name.size > size and entry[at..].first_items(name.size) == name {
        token = :tank(id)
        size = name.size
      }
    }

    expected.push(token)
    at += max(size, 1)
  }

  tanks = tanks_named(names.map(name => spelled(name)))
  found = Scanner.new(tanks, []).scan(spelled(entry))

  // Which of the words outside an alias raise a doubt is for doubts.tests.
  expect found.map(token => if token is :side { :other } else { token }) == expected
}

// Parts of an entry, with a ~ for the mark of local time.
table Piece | typed: Str {
  spaced    | "1430 ~"
  joined    | "2215~"
  bracketed | "0830 (~)"
  after_at  | "at 14:30 [~]"
  mark      | "~"
  verb      | "Ballasted"
  tank      | "No.3 D.B."
  volume    | "1500 L"
  marker    | "to"
}

table Gap | typed: Str {
  space   | " "
  comma   | ", "
  stop    | ". "
  point   | "."
  dash    | "-"
  slash   | "/"
}

test "every spelling of LT is scanned as LT is" (pieces: [(Piece, Gap)]) {
  reader = ship_scanner()
  entry = pieces.map(((piece, gap)) => "{piece.typed}{gap.typed}").join("")
  for spelling in ["L.T.", "l.t.", "L.T", "l.T", "L/T", "l/t"] {
    // L.T with a full stop after it is the very same text as L.T. without one.
    meant = if spelling.lower_ascii() == "l.t" { entry.replace("~. ", "~ ") } else { "{entry}" }
    expect reader.scan(entry.replace("~", spelling)) == reader.scan(meant.replace("~", "LT"))
  }
}

test "every spelling of LT finds an alias that has any other" {
  spellings: List<Text> = ["LT", "L.T.", "L.T", "L/T"]
  reader = Scanner.new(tanks_named(["No.1 {each(spellings)}"]), [])
  expect reader.scan("No.1 {each(spellings)} 5 L") == [:tank(0), :volume(5)]
}

test "an L before a word that only begins with T is litres" {
  expect scan("FPT 1500 L.To APT") == [:tank(0), :volume(1500), :marker(:to), :tank(1)]
  expect scan("FPT 1500 L/Tank") == [:tank(0), :volume(1500), :conjunction]
}

fn volumes_in(tokens: [Token]) -> List<Token> { tokens.filter(token => token is :volume(_)) }

test "before a bare L, exactly the times of day are refused" {
  var times = Set.of([2400])
  for hour in 0..24 {
    for minute in 0..60 { times.add(hour * 100 + minute) }
  }

  reader = ship_scanner()
  for number in List.filled_by(1700, i => 900 + i) + [9959, 11_430, 14_300] {
    is_refused = number >= 1000 and times.has(number)
    expect reader.scan("{number}L") == [:volume(if is_refused { none } else { number })]
  }
}

// What may stand before a quantity in an entry.
table Lead | typed: Str   | is_listed: Bool {
  date     | "2027-01-07" | false
  remark   | "Boat"       | false
  at       | "AT"         | false
  comma    | ","          | false
  sea      | "from sea"   | false
  tank     | "FPT"        | true
  pump     | "pumped"     | true
  valve    | "opened"     | true
}

test "a time with a bare L is refused just where a time is likely" (leads: [Lead]) {
  reader = ship_scanner()
  start = leads.map(lead => "{lead.typed} ").join("")
  is_refused = not leads.any(lead => lead.is_listed) or leads.last() == :at
  for time in ["1430L", "1430 l", "1430 (L)", "1430[L]", "(1430 L)"] {
    expect volumes_in(reader.scan("{start}{time} ballasted APT"))
      == [:volume(if is_refused { none } else { 1430 })]
  }

  for litres in ["1,430 L", "1430 ltrs", "1430 litres", "1.430 m3"] {
    expect volumes_in(reader.scan("{start}{litres} ballasted APT")) == [:volume(1430)]
  }
}
