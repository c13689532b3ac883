import ./entries { expect_listed_meaning, fore, moves, reading_of, with_each_place_marked }
import ./logged_operations { FewLogged, Logged, Tail }
import ./readings { Reading, interpret }
import ./ship { ship_scanner }

test "if one operation is unresolved, the whole entry is" {
  expect reading_of("Ballasted FPT 5 m3, then pumped it out") == :unresolved(:no_quantity)
  expect reading_of("Ballasted No.9 5 m3; ballasted FPT 5 m3") == :unresolved(:no_tank)
}

test "an entry in doubt moves no water" {
  expect reading_of("Ballasted FPT 5 m3; APT not deballasted 5 m3") == :unresolved(:denied)
  expect reading_of("Ballasted No.3 DB Stbd, 5 m3") == :unresolved(:unclear_tank)
}

const shore_words: List<Text> = ["ashore", "shore", "Barge", "slop", "SLOPS"]

// Whether a movement has the sea at an end, though its wording doesn't name it. A word between a
// number and its unit can leave the edited operation without a quantity, and it then joins the
// next.
fn is_sea_assumed(logged: [Logged], edited: Size, movements: [Movement]) -> Bool {
  var are_named = logged.map(operation => operation.wording is :fill_marked | :overboard)
  if movements.size < logged.size {
    next = are_named.remove(edited + 1)
    are_named[edited] = are_named[edited] or next
  }

  for at, movement in movements {
    if (movement.from is :sea or movement.to is :sea) and not are_named[at] { return true }
  }

  false
}

test "a word for the shore stops an entry just if 'total' would, and the sea is assumed" (
  first: Logged,
  others: FewLogged,
  tail: Tail,
  pick: u8,
) {
  scanner = ship_scanner()
  logged = [first] + others
  word = shore_words[Int(pick) % shore_words.size]
  text = logged.map(operation => operation.text()).join("; ") + tail.typed
  for gapped in with_each_place_marked(text) {
    with_unknown = interpret(scanner.scan(gapped.replace("~", "quay")))
    counts = interpret(scanner.scan(gapped.replace("~", "total"))) == :unresolved(:qualified)
    edited = gapped.cut('~').0.count(";")
    is_stopped =
      counts and with_unknown is :resolved(movements) and is_sea_assumed(logged, edited, movements)
    expected: Reading = if is_stopped { :unresolved(:sea_in_doubt) } else { with_unknown }
    entry = gapped.replace("~", word)
    expect (entry, interpret(scanner.scan(entry))) == (entry, expected)
  }
}

test "a remark that names the sea doesn't settle where landed water went" {
  word = each(shore_words)
  entry = each(
    "Deballasted FPT 5 m3 {word}, closed overboard valve",
    "Deballasted FPT 5 m3 {word}. Man overboard drill",
    "Ballasted FPT 5 m3 by {word} hose, buoy recovered from the sea",
    "Ballasted FPT 5 m3 at sea by {word} hose",
  )
  expect reading_of(entry) == :unresolved(:sea_in_doubt)
  expect reading_of("Deballasted FPT 5 L clear of {word}, {each("overboard", "to sea")}")
    == moves(fore, :sea, 5)
  expect reading_of("Opened FPT to sea, 5 L, {word}") == moves(fore, :sea, 5)
}

test "where an unknown word would stop an entry, a word for the shore gives the same reason" {
  entry = each(
    "Deballasted ~ and FPT 5 m3",
    "Deballasted 5 m3 FPT and ~",
    "Deballasted port ~ FPT 5 m3",
    "Deballasted FPT 5 m3 to ~",
    "Deballasted FPT 5 m3 ~; pumped APT",
    "Deballasted FPT, 5 m3 ~",
    "Opened FPT ~",
    "Master ~",
  )
  expect reading_of(entry.replace("~", each(shore_words))) == reading_of(entry.replace("~", "quay"))
}

test "a word for the shore, or one that goes with a quantity, can be listed" {
  expect_listed_meaning("", each(shore_words + ["shore side", "at", "gravity", "volume", "LT"]))
}
