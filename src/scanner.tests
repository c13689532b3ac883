import ./ship { ship_scanner }

fn scan(entry: Str) -> List<Token> { ship_scanner().scan(entry).tokens }

test "an entry is scanned into tokens" {
  expect scan("0830 Pumped 12.5 m3 from the Fore Peak tank to sea, pump 2") == [
    :time,
    :verb(:transfer),
    :volume(12_500),
    :marker(:from),
    :tank(0),
    :marker(:to),
    :sea,
    :pause,
    :other,
    :number,
  ]
}

test "the longer alias or verb is taken" {
  expect scan("No.3 DB Port") == [:tank(3)]
  expect scan("no 3 db  (port) No.3 DB") == [:tank(3), :tank(2)]
  expect scan("pumped out pumped") == [:verb(:discharge), :verb(:transfer)]
}

test "only whole words match" {
  expect scan("captain unballasted") == [:other, :other]
  expect scan("No.3 DB portable pump") == [:tank(2), :side, :other]
  expect not scan("13P No.33 DB").any(token => token is :tank(_))
}

test "a quantity is a number and its unit" {
  expect scan(each("2m3", "2 M³", "2 cu.m", "2,000 ltrs")) == [:volume(2000)]
  expect scan("FPT 2000L") == [:tank(0), :volume(2000)]
  expect scan("12,5 m3") == [:volume(none)]
  expect scan("50 tonnes") == [:weight]
  expect scan(each("200 m3/h", "200 t per hour")) == [:other]
  expect scan("No.3 DB m3") == [:tank(2), :other]
}

// All that can follow a unit to make a rate.
fn rate_endings() -> List<Text> {
  var rates: List<Text> = [" ph", " p/h", " p.h", " h", " hr", " hour", " hourly", " an hour"]
  for period in "h|hr|hrs|hour|hours|m|min|mins|minute|minutes|s|sec|second|d|day".split('|') {
    for link in ["/", " / ", "./", " per ", ". per "] { rates.push("{link}{period}") }
  }

  rates.extend([" a second", " a minute", " a day"])
  rates
}

test "every unit has its own size, and none is a quantity in a rate" {
  scanner = ship_scanner()
  units: List<(Text, Token)> = [
    ("L|ltr|ltrs|litre|litres|liter|liters", :volume(7)),
    ("m3|m³|m^3|cbm|cum|cu m|cubic metre|cubic metres|cubic meter|cubic meters", :volume(7000)),
    ("t|MT|M/T|M.T|ton|tons|tonne|tonnes|kg", :weight),
    ("metric ton|metric tons|metric tonne|metric tonnes", :weight),
  ]
  rates = rate_endings()
  for (names, token) in units {
    for unit in names.split('|') {
      expect (unit, scanner.scan("7 {unit}").tokens) == (unit, [token])
      for rate in rates {
        is_per_second = words.key(rate).words().last() is some("s" | "sec" | "second")
        expect (unit, rate, scanner.scan("7 {unit}{rate}").tokens)
          == (unit, rate, [if is_per_second { :per_second } else { :other }])
      }
    }
  }
}

// These are written out again, so that a word can't be lost from the scanner unnoticed.
test "every built-in word is known" {
  scanner = ship_scanner()
  (wordings, token): (Str, Token) = each(
    ("from|fm|ex|out of", :marker(:from)),
    ("to|into|->|→", :marker(:to)),
    ("via|through", :marker(:via)),
    ("overboard|overside", :overboard),
    (",|;|. |then", :pause),
    ("and|&|+|/", :conjunction),
    ("to correct|to adjust|to improve|to reduce|due to|prior to|according to", :other),
    ("not|never|cannot|didn't|wasn't|weren't|couldn't|can't|won't|hasn't|isn't|?", :denial),
    ("unable|failed|cancelled|canceled|aborted|postponed|correction|disregard|error", :denial),
    ("will|shall|should|would|if|plan|planned|planning|intend|intended", :denial),
    ("ordered|requested|scheduled|tomorrow|must|might|could", :denial),
    ("no|nil|de|un|start|started|starting|commence|commenced|commencing|began", :qualifier),
    ("level|sounding|sounded|ullage|ROB|remaining|remains|left|leaving|now", :qualifier),
    ("holds|contains|capacity|until|each|both|per|twice|half|x|×|*", :qualifier),
    ("or|between|less|than|<|rate|upto|till|max", :qualifier),
    ("ashore|shore|barge|slop|slops", :shore),
    ("P|PS|port|portside|S|SB|SS|stb|stbd|starboard|C|ctr|centre|center", :side),
    ("fwd|forward|aft|upper|lower", :side),
  )
  for wording in wordings.split('|') {
    expect (wording, scanner.scan(wording).tokens) == (wording, [token])
  }
}

test "only the point of a built-in abbreviation is told from a full stop" {
  scanner = ship_scanner()
  for short in "qty|qnty|qtty|quant|vol|amt|approx|apprx|appr|abt|ca|est|calc".split('|') {
    expect (short, scanner.scan("{short}. 5 L").tokens) == (short, [:other, :point, :volume(5)])
  }

  expect scanner.scan("max. 5 L until. ").tokens
    == [:qualifier, :point, :volume(5), :qualifier, :pause]
  expect scanner.scan("done. qty, qty FPT. ").tokens
    == [:other, :pause, :other, :pause, :other, :tank(0), :pause]
}

fn bare_phrases_of(entry: Str) -> List<Size> { ship_scanner().scan(entry).bare_phrases.keys() }

test bare_phrases_of {
  "Ballasted FPT, qty. 5 cu.m at 3 p.m."      => [1, 2]
  "5 L; FW; 10:30 ~ 11:00 1200/1230;; 5 L FW" => [0, 2, 3]
  "5 L and 5 L & 5 L then 5 L"                => [0, 2]
  "tank 5 L, the 5 L, 5 L from the sea"       => [2]
  "5 L 2027-01-07, 5 L at 9 m3/h, 5 L m3"     => []
}

// Each part's role and position. A bar stands before one that isn't joined to the last.
fn series_parts_of(entry: Str) -> Text {
  ship_scanner()
    .scan(entry).series_parts
    .map(found => "{if found.joint is :parted { "|" } else { "" }}{found.role.name}@{found.at}")
    .join(" ")
}

test series_parts_of {
  "Filled FPT: 5 m3; APT = 1,5 L"       => "|tank@1 quantity@2 tank@4 quantity@6"
  "the FPT & APT (5 cu.m each) each"    => "|tank@0 tank@2 quantity@3 each@4 each@5"
  "FPT tank 5 L then APT 5 t 5 L total" => "|tank@0 |quantity@1 |tank@3 |quantity@5"
  "9 m3/h m3 No.3 DB, port FPT/APT"     => "|tank@2 |tank@6 tank@8"
}

test "only the listed signs, and 'and', join the parts of a series" {
  scanner = ship_scanner()
  allowed = ",;:/&=()[]\{}-" + "'\"`#_"  // The last few are ignored wherever they stand.
  for sign in ship.signs() {
    parts = scanner.scan("FPT 5 L {sign} APT {sign} 6 L, 3P/FPT").series_parts
    is_allowed = allowed.chars.any(c => c == sign)
    expect (sign, parts[2].joint is :parted, parts[3].joint is :parted)
      == (sign, not is_allowed, not is_allowed)
  }

  for word in ["and", "AND", "then", "the", "tk", "to", "or", "with", "0800", "approx."] {
    expect (word, scanner.scan("FPT 5 L {word} APT 6 L, 3P/FPT").series_parts[2].joint is :parted)
      == (word, word.lower_ascii() != "and")
  }
}

fn tanks_named(names: [Text]) -> List<Tank> {
  names.map(name => Tank { name, aliases: [], capacity: 1, opening: 0 })
}

test "a name that begins as a rate ends is scanned as any other name is" {
  unit = each("m3", "ltrs", "cu m", "M/T")
  endings = rate_endings()
  names = endings.map(ending => "{words.key(ending).words().last() else ""}.Q.")
  tanks = tanks_named(Set.of(names).keys())
  scanner = Scanner.new(tanks, lists.read_verbs(ship.verb_list))
  for at, ending in endings {
    id = tanks.find_where(tank => tank.name == names[at]) else panic("it's listed")
    link = ending[..ending.size - names[at].size + 3]
    entry = "Filled 50 {unit}{ending}.Q. 60 m3"
    expected = scan("Filled 50 {unit}{link}FPT 60 m3")
      .map(token => if token is :tank(_) { :tank(id) } else { token })
    expect (entry, scanner.scan(entry).tokens) == (entry, expected)
  }
}

test "a rate gives way only to a name that goes on past it" {
  verbs = lists.read_verbs("H.F.O., ignore\nD.T. oil, ignore\nday filled, fill")
  scanner = Scanner.new(tanks_named(["H", "D.T.", "P/H Wing"]), verbs)
  expect scanner.scan(each("5 m3/h", "5 m3 H", "5 m3/d", "5 m3 p/h")).tokens == [:other]
  expect scanner.scan("5 m3 H.F.O.").tokens == [:other, :other, :other]
  expect scanner.scan("5 m3/day filled").tokens == [:other, :other]
  expect scanner.scan("5 m3 p/h wing").tokens == [:volume(5000), :tank(2)]
  expect scanner.scan("5 m3 / D.T. oil").tokens == [:volume(5000), :conjunction, :verb(:ignore)]
}

test "a wording can't have two meanings" {
  expect Scanner.new(tanks_named(["3P", "3 p"]), []) fails Mistake {
    message: "'3 p' is both the name of tank 1 in the list and the name of tank 2 in the list",
  }

  expect Scanner.new(tanks_named(["Sea"]), []) fails Mistake { .. }
  expect Scanner.new(tanks_named(["()"]), []) fails Mistake { .. }
  expect Scanner.new([], lists.read_verbs("pumped, fill\nPumped")) fails Mistake {
    message: "'Pumped' is both a fill verb and a transfer verb",
  }
}

// Few words, and some that begin with others, so that aliases often overlap.
type Syllable = a | ab | b
type Name = List<Syllable> where 1 <= it.size <= 3

fn spelled(syllables: [Syllable]) -> Text { syllables.map(syllable => syllable.name).join(" ") }

test "matches a model that tries every alias at every word" (drawn: [Name], entry: [Syllable]) {
  var names = List<Name>()
  for name in drawn { names.push_unique(name) }

  var expected = List<Token>(), at = 0
  while at < entry.size {
    var token: Token = :other, size = 0
    for id, name in names {
      if name.size > size and entry[at..].first_items(name.size) == name {
        token = :tank(id)
        size = name.size
      }
    }

    expected.push(token)
    at += max(size, 1)
  }

  tanks = tanks_named(names.map(name => spelled(name)))
  found = Scanner.new(tanks, []).scan(spelled(entry)).tokens

  // Which of the words outside an alias raise a doubt is for doubts.tests.
  expect without_sides(found.filter(token => token is not :runs_on)) == expected
}

// The same again, but now verbs, built-in words, numbers and punctuation overlap the aliases.
table Word  | typed: Str | number: Int? {
  db        | "DB"       | none
  wing      | "Wing"     | none
  three     | "3"        | 3
  fifty     | "50"       | 50
  no        | "No."      | none
  port_side | "port"     | none
  to        | "to"       | none
  correct   | "correct"  | none
  out       | "out"      | none
  of        | "of"       | none
  on        | "on"       | none
  board     | "board"    | none
  tank      | "tank"     | none
  m3        | "m3"       | none
  comma     | ","        | none
}

// None of these may matter. The last makes the entry other than ASCII.
table Spacing | typed: Str {
  space       | " "
  tab         | " \t"
  dash        | " - "
  bracket     | " ("
  no_break    | " \u{a0}"
}

type Words = List<Word> where 1 <= it.size <= 3
type Sense = plain(Token) | cubic_metres | nothing
data Known { words: List<Word>, sense: Sense }

// A wording for the lists. It may carry on from the one before, and it's an alias unless it has a
// meaning.
data Listing { words: Words, carries_on: Bool, meaning: Meaning? }
type Listings = List<Listing> where it.size <= 6

// A part of an entry: one word, or all of a known wording but for perhaps an added word.
type Part = word(Word) | wording(u8) | broken(u8, Word)

const reserved: List<Known> = [
  Known { words: [:to], sense: :plain(:marker(:to)) },
  Known { words: [:to, :correct], sense: :plain(:other) },
  Known { words: [:out, :of], sense: :plain(:marker(:from)) },
  Known { words: [:comma], sense: :plain(:pause) },
  Known { words: [:tank], sense: :nothing },
  Known { words: [:m3], sense: :cubic_metres },
]

fn typed(wording: [Word]) -> Text { wording.map(word => word.typed).join(" ") }

// The first wording that is known with these words is the one that counts.
fn longest_known(known: [Known], rest: [Word]) -> Known? {
  var best: Known? = none
  for candidate in known {
    size = candidate.words.size
    if rest.first_items(size) == candidate.words and size > (best?.words.size else 0) {
      best = candidate
    }
  }

  best
}

fn with_doubts(listed: [Known]) -> List<Known> {
  listed + [
    Known { words: [:no], sense: :plain(:qualifier) },
    Known { words: [:on, :board], sense: :plain(:qualifier) },
    Known { words: [:port_side], sense: :plain(:side) },
  ]
}

// Whether the words after this tank's alias may carry it on into another's.
fn is_near_miss(known: [Known], alias: [Word], after: [Word]) -> Bool {
  known.any(longer => {
    size = alias.size
    is_longer = longer.words.size > size and longer.words[..size] == alias
    if longer.sense is not :plain(:tank(_)) or not is_longer { return false }

    rest = longer.words[size..]
    next = rest.first_where(word => word is not (:tank | :on | :comma)) else rest[rest.size - 1]
    List.filled_by(min(after.size, 9), at => at).any(at => {
      is_next = if next.number is none {
        after[at] == next
      } else {
        after[at] is :no or (after[at] == next and after.get(at - 1) != :comma)
      }

      is_next and after[..at].all(word => word is :tank | :on | :comma)
    })
  })
}

fn model_scan(known: [Known], entry: [Word]) -> List<Token> {
  var tokens = List<Token>(), at = 0, number: Int? = none, numberings = Set<Size>()
  while at < entry.size {
    found = longest_known(known, entry[at..])
    gives_way = entry[at..] is [:on, :board, ..]
      and found?.sense == :plain(:qualifier)
      and longest_known(known, entry[at + 1..]) is not none
    if found is none or gives_way {
      number = entry[at].number
      tokens.push(if number is none { :other } else { :number })
      at += 1
      continue
    }

    wording = found else panic("it was found")
    is_numbering = entry[at] is :no and entry.get(at + 1)?.number is not none
    if is_numbering { numberings.add(tokens.size) }
    match wording.sense {
      :plain(:qualifier) if is_numbering => tokens.push(:other)
      :plain(token) => tokens.push(token)
      :nothing => {}
      :cubic_metres => if number is some(count) {
        is_numbered = entry.get(at - 2) == :no
        tokens[tokens.size - 1] = :volume(if is_numbered { none } else { count * 1000 })
      } else {
        tokens.push(:other)
      }
    }

    number = none
    at += wording.words.size

    // A verb's last "to" is a word of its own. An ignored word is no verb.
    if wording.sense is :plain(:verb(meaning))
        and meaning is not :ignore
        and wording.words.last() == :to {
      at -= 1
    }

    if wording.sense is :plain(:tank(_)) and is_near_miss(known, wording.words, entry[at..]) {
      tokens.push(:runs_on)
    }
  }

  // Beside any other verb, a sounding verb is a qualifier, unless it begins as "No.2" does. An
  // ignored word is no verb.
  if tokens.any(token => token is :verb(meaning) and meaning is not (:sounding | :ignore)) {
    for index in 0..tokens.size {
      if tokens[index] is :verb(:sounding) {
        tokens[index] = if numberings.has(index) { :other } else { :qualifier }
      }
    }
  }

  tokens
}

fn without_sides(tokens: [Token]) -> List<Token> {
  tokens.map(token => if token is :side { :other } else { token })
}

test "matches a model that tries every wording at every word" (
  listings: Listings,
  parts: [(Part, Spacing)],
) {
  var listed = copy reserved, tanks = List<Tank>(), verbs = List<Verb>()
  for listing in listings {
    start = if listing.carries_on { listed[listed.size - 1].words[..] } else { [] }
    wording = start + listing.words
    if listed.any(other => other.words == wording) { continue }
    if listing.meaning is some(meaning) {
      listed.push(Known { words: wording, sense: :plain(:verb(meaning)) })
      verbs.push(Verb { wording: typed(wording), meaning })
    } else {
      listed.push(Known { words: wording, sense: :plain(:tank(tanks.size)) })
      tanks.push(Tank {
        name: "Z{tanks.size}z",
        aliases: [typed(wording)],
        capacity: 1,
        opening: 0,
      })
    }
  }

  known = with_doubts(listed)
  var entry = List<Word>(), text = ""
  for (part, spacing) in parts {
    added: List<Word> = match part {
      :word(word) => [word]
      :wording(pick) => known[(reserved.size + pick) % known.size].words
      :broken(pick, word) => {
        whole = known[(reserved.size + pick) % known.size].words
        whole[..whole.size - 1] + [word] + whole[whole.size - 1..]
      }
    }

    entry.extend(added)
    for word in added { text.add("{spacing.typed}{word.typed}") }
  }

  scanner = Scanner.new(tanks, verbs)
  expected = without_sides(model_scan(known, entry))
  for variant in [text, text.upper_ascii()] {
    expect (variant, without_sides(scanner.scan(variant).tokens)) == (variant, expected)
  }

  // Every word is in one piece, in order. Every token has its words, apart from the mark.
  plain = words.plain(text)
  pieces = scanner.cut_into_pieces(plain)
  expect pieces.filter_map(piece => piece.token) == scanner.scan(text).tokens
  expect pieces.flat_map(piece => piece.text.words().list()) == plain.words().list()
  for piece in pieces {
    expect plain[piece.start..].starts_with(piece.text)
    expect piece.text.is_empty() == (piece.token == :runs_on)
  }
}

test "beside a pump verb, a sounding verb that begins as 'No.2' does is an unknown word" {
  scanner = Scanner.new([], lists.read_verbs("50, fill\nNo., sounding"))
  expect scanner.scan("(No. 50").tokens == [:other, :verb(:fill)]
  expect scanner.scan("50 No.").tokens == [:verb(:fill), :qualifier]
}

// Parts of an entry, with a ~ for initials, such as the mark of local time.
table Fragment | typed: Str {
  spaced       | "1430 ~"
  joined       | "2215~"
  bracketed    | "0830 (~)"
  after_at     | "at 14:30 [~]"
  mark         | "~"
  verb         | "Ballasted"
  tank         | "No.3 D.B."
  volume       | "1500 L"
  marker       | "to"
}

table Gap | typed: Str {
  space   | " "
  comma   | ", "
  stop    | ". "
  point   | "."
  dash    | "-"
  slash   | "/"
}

test "every spelling of LT is scanned as LT is" (fragments: [(Fragment, Gap)]) {
  scanner = ship_scanner()
  entry = fragments.map(((fragment, gap)) => "{fragment.typed}{gap.typed}").join("")
  for spelling in ["L.T.", "l.t.", "L.T", "l.T", "L/T", "l/t"] {
    // L.T with a full stop after it is the very same text as L.T. without one.
    meant = if spelling.lower_ascii() == "l.t" { entry.replace("~. ", "~ ") } else { "{entry}" }
    expect scanner.scan(entry.replace("~", spelling)) == scanner.scan(meant.replace("~", "LT"))
  }
}

test "every spelling of LT finds an alias that has any other" {
  spellings: List<Text> = ["LT", "L.T.", "L.T", "L/T"]
  scanner = Scanner.new(tanks_named(["No.1 {each(spellings)}"]), [])
  expect scanner.scan("No.1 {each(spellings)} 5 L").tokens == [:tank(0), :volume(5)]
}

test "every spelling of ROB is scanned as ROB is" (fragments: [(Fragment, Gap)]) {
  scanner = ship_scanner()
  entry = fragments.map(((fragment, gap)) => "{fragment.typed}{gap.typed}").join("")
  for spelling in ["R.O.B.", "r.o.b.", "R.O.B", "R.o.b"] {
    // R.O.B with a full stop after it is the very same text as R.O.B. without one.
    meant = if spelling.ends_with(".") { "{entry}" } else { entry.replace("~. ", "~ ") }
    expect scanner.scan(entry.replace("~", spelling)) == scanner.scan(meant.replace("~", "ROB"))
  }
}

test "every spelling of ROB finds an alias that has any other" {
  spellings: List<Text> = ["ROB", "R.O.B.", "R.O.B"]
  scanner = Scanner.new(tanks_named([each(spellings)]), [])
  expect scanner.scan("{each(spellings)} 5 L").tokens == [:tank(0), :volume(5)]
}

test "initials that only begin as R.O.B. does aren't ROB" {
  expect not scan(each("R.O.Boiler", "for.o.b", "R.O. plant")).has(:qualifier)
}

test "no time on the 12-hour clock is a tank" {
  names = List.filled_by(60, n => "{n}P") + List.filled_by(60, n => "{n}A")
  scanner = Scanner.new(tanks_named(names), [])
  for hour in 1..=12 {
    for mark in ["pm", " pm", "p.m.", " P.M.", " p.m", " (p.m.)", "am", " a.m.", "A.M"] {
      for time in ["{hour}{mark}", "{hour}.30{mark}", "{hour} 30{mark}"] {
        expect (time, scanner.scan("at {time} today").tokens.any(token => token is :tank(_)))
          == (time, false)
      }
    }
  }
}

test "a number after 'No.' is never read as a volume" (number: u16) {
  scanner = ship_scanner()
  for name in ["No.{number} L/B", "No. {number} L.O. pump", "NO{number} cum", "no {number} m3"] {
    expect (name, scanner.scan("FPT, {name}").tokens.any(token => token is :volume(some(_))))
      == (name, false)
  }
}

test "an L before a word that only begins with T is litres" {
  expect scan("FPT 1500 L.To APT") == [:tank(0), :volume(1500), :marker(:to), :tank(1)]
  expect scan("FPT 1500 L/Tank") == [:tank(0), :volume(1500), :conjunction]
}

fn volumes_in(tokens: [Token]) -> List<Token> { tokens.filter(token => token is :volume(_)) }

test "before a bare L, exactly the times of day are refused" {
  var times = Set.of([2400])
  for hour in 0..24 {
    for minute in 0..60 { times.add(hour * 100 + minute) }
  }

  scanner = ship_scanner()
  for number in List.filled_by(1700, i => 900 + i) + [9959, 11_430, 14_300] {
    is_refused = number >= 1000 and times.has(number)
    expect scanner.scan("{number}L").tokens == [:volume(if is_refused { none } else { number })]
  }
}

// What may stand before a quantity in an entry.
table Lead | typed: Str   | is_listed: Bool {
  date     | "2027-01-07" | false
  remark   | "Boat"       | false
  at       | "AT"         | false
  comma    | ","          | false
  sea      | "from sea"   | false
  tank     | "FPT"        | true
  pump     | "pumped"     | true
  valve    | "opened"     | true
}

test "a time with a bare L is refused just where a time is likely" (leads: [Lead]) {
  scanner = ship_scanner()
  start = leads.map(lead => "{lead.typed} ").join("")
  is_refused = not leads.any(lead => lead.is_listed) or leads.last() == :at
  for time in ["1430L", "1430 l", "1430 (L)", "1430[L]", "(1430 L)"] {
    expect volumes_in(scanner.scan("{start}{time} ballasted APT").tokens)
      == [:volume(if is_refused { none } else { 1430 })]
  }

  for litres in ["1,430 L", "1430 ltrs", "1430 litres", "1.430 m3"] {
    expect volumes_in(scanner.scan("{start}{litres} ballasted APT").tokens) == [:volume(1430)]
  }
}
