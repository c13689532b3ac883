import ./lists
import ./ship { ship_reader, ship_scanner }

// What becomes of an entry if the verb list has no ignored word.
fn read_without_ignored(entry: Str) -> Reading { readings.interpret(ship_scanner().scan(entry)) }

test "a sounding of another liquid is passed over, unless it names a listed tank" {
  expect ship_reader().read("Gauged FW 120 m3") == :unrelated
  expect ship_reader().read("Gauged FPT 40 m3 fresh water") is :sounded([_])
  expect ship_reader().read("Gauged FPT 40 m3, FW 120 m3") == :unresolved(:unclear_sounding)
}

test "an ignored wording doesn't cover a doubt about an operation" {
  (wording, entry) = each(
    ("ROB", "Ballasted FPT ROB 500 m3"),
    ("FW total", "Ballasted FPT FW total 120 m3"),
    ("slops", "Deballasted FPT 5 m3 slops"),
    ("to sludge tank", "Deballasted FPT 5 m3, all to sludge tank"),
    ("will bunker", "Ballasted FPT 5 m3, will bunker"),
    ("potable", "Ballasted 5 m3 into No.3 DB potable"),
  )
  reading = ship_reader("{wording}, ignore").read(entry)
  expect reading is :unresolved(_) and reading == read_without_ignored(entry)
}

test "a tank inside an ignored wording isn't booked" {
  reader = ship_reader("FW tank 3P, ignore")
  expect reader.read("FW tank 3P 5 m3") == :unrelated
  expect reader.read("Filled FW tank 3P 5 m3") == :unresolved(:mixed_liquids)
}

type Kind = ballast | ignored | ignored_over_verb | neither

// No two of these make a known wording together.
table Piece  | typed: Str           | kind: Kind {
  operation  | "Ballasted FPT 5 m3" | :ballast
  series     | "APT 5 L, 3P 6 L"    | :ballast
  tank       | "No.3 DB"            | :ballast
  pump       | "pumped out"         | :ballast
  valve      | "opened"             | :ballast
  bunkered   | "BUNKERED"           | :ignored
  fresh      | "fresh \t water"     | :ignored
  fw         | "(fw)"               | :ignored
  bilges     | "pumped out bilges"  | :ignored_over_verb
  sounding   | "gauged"             | :neither
  volume     | "12 m3"              | :neither
  unreadable | "12,5 m3"            | :neither
  weight     | "285 MT"             | :neither
  denial     | "will"               | :neither
  qualifier  | "total"              | :neither
  near_miss  | "FWD freshwater"     | :neither
  comma      | ","                  | :neither
}

type Pieces = List<Piece> where it.size <= 6

test "an entry is passed over, or else is read as if no word were ignored" (entries: [Pieces]) {
  (reader, without_ignored) = (ship_reader(), ship_scanner())
  for pieces in entries {
    entry = pieces.map(piece => piece.typed).join(" ")
    kinds = pieces.map(piece => piece.kind)
    expected: Reading = if (kinds.has(:ignored) or kinds.has(:ignored_over_verb))
        and not kinds.has(:ballast) {
      :unrelated
    } else if kinds.has(:ignored_over_verb) {
      :unresolved(:mixed_liquids)
    } else {
      readings.interpret(without_ignored.scan(entry))
    }

    expect (entry, reader.read(entry)) == (entry, expected)
  }
}

// These begin or end aliases, verbs and built-in wordings, so that an ignored one may overlap them.
const overlapping: List<Text> =
  "No.3|DB|Port|FPT|pumped|out|of|on|board|to|5|m3|each|may|be|,|oil".split('|')
    .map(word => Text(word))

type Picks = List<u8> where 1 <= it.size <= 3

fn spelled(picks: [u8]) -> Text {
  picks.map(pick => overlapping[pick % overlapping.size]).join(" ")
}

test "wordings that are ignored don't disturb the others" (
  wordings: [Picks; 3],
  entries: [[Picks]],
) {
  tanks = lists.read_tanks(ship.tank_list)
  ignored = wordings.map(picks => Verb { wording: spelled(picks), meaning: :ignore })
  reader = Reader.new(tanks, lists.read_verbs(ship.verb_list) + ignored[..]) catch mistake {
    expect mistake.message.ends_with(" and an ignored word")
    return
  }

  with_ignored = reader.with_ignored else panic("three wordings are ignored")
  without_ignored = ship_scanner()
  for parts in entries {
    entry = parts.map(picks => spelled(picks)).join(" ")
    scanned = with_ignored.scan(entry)
    if not scanned.tokens.has(:verb(:ignore)) {
      expect (entry, scanned) == (entry, without_ignored.scan(entry))
    }

    // Whatever is ignored beside it, an operation is read as if nothing were, or else is listed.
    operation = "Ballasted APT 9 m3 {entry}"
    reading = reader.read(operation)
    expect reading == :unresolved(:mixed_liquids)
      or reading == readings.interpret(without_ignored.scan(operation))
  }
}
