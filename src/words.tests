test "case, spacing and light punctuation make no difference" {
  typed = each("No.3 DB Port", "NO. 3  DB (PORT)", "no3 db-port.", "No 3\u{a0}DB\tPort")
  expect plain(typed) == " no 3 db port "
  expect plain("TRÆNK É") == plain("trænk e\u{301}")
}

test "a number is parted from the letters around it" {
  expect plain("WBT3P 50m3 7l 2m³") == " wbt 3 p 50 m3 7 l 2 m ³ "
  expect plain("4.2 m 3P") == " 4.2 m 3 p "
}

test "a number of any form stays whole" {
  number = each("1,200.5", "08:30", "50-60", "1/2", "1o5", "2x50", "1'200", "-5", ".5", "12,5")
  expect plain("a {number} b") == " a {number} b "
  expect is_number(number)
}

test "stops, commas and other signs are words of their own" {
  expect plain("Done. Next, a;b -> c?") == " done . next , a ; b > c ? "
  expect plain("No. 3 D.B. Port") == " no 3 d b port "
  expect key("3 Stbd.") == " 3 stbd "
}

test plain {
  "#3 DB"               => " 3 db "
  "FPT \u{200b}5 L"     => " fpt 5 l "
  "Genoa to Livorno. 3" => " genoa to livorno . 3 "
  "m35"                 => " m 35 "
  "(.5) (-5) I50"       => " .5 -5 i50 "
}

// Every character in one of Unicode's general categories.
fn chars_in(category: Str) -> List<Char> {
  ranges = unicode.category_ranges(category) else panic("the category exists")
  var chars = List<Char>()
  for range in ranges.chunks(2) {
    for code in range[0]..=range[1] { chars.push(Char.of(u32(code)) else panic("it's assigned")) }
  }

  chars
}

test "every dash, bracket and quote is read as the plain one is" {
  (simple, marks) = each(
    ("-", chars_in("Pd") + ['−']),
    ("(", chars_in("Ps")),
    (")", chars_in("Pe")),
    ("'", chars_in("Pi") + chars_in("Pf") + ['`', '´', '′', 'ʼ']),
  )
  for mark in marks {
    for text in ["DB~Port", "DB ~Port~", "50~60 m3", "FPT ~5 m3", "FPT~.5 m3", "wasn~t"] {
      typed = text.replace("~", "{mark}")
      expect (typed, plain(typed)) == (typed, plain(text.replace("~", simple)))
    }
  }
}

test "every word has exactly one space on each side" (text: Text) {
  words = plain(text)
  expect words.starts_with(" ") and words.ends_with(" ") and not words.contains("  ")
}
