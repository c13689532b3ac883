// Puts text into one plain form, so that "No.3 DB (Port)" and "no 3  db port" are the same.
import unicode

// Returns the words, numbers and signs of the text in lower case, each with one space before it
// and one after. A search for " db port " therefore finds only whole words.
pub fn plain(text: Str) -> Text { spaced(plain_chars(text)) }

// In the plain form, the end of "master's" is a word, and would pass for the S of starboard. This
// is the same but for an x in its place, so every word is where it is in the plain form.
pub fn plain_without_possessives(text: Str) -> Text {
  var chars = plain_chars(text)
  for at in 2..chars.size {
    is_last = not letter_at(chars, at + 1) and chars.get(at + 1) != '\''
    if letter_at(chars, at - 2) and chars[at - 1..=at] == ['\'', 's'] and is_last {
      chars[at] = 'x'
    }
  }

  spaced(chars)
}

fn plain_chars(text: Str) -> List<Char> {
  var chars =
    (if text.is_ascii() { text.lower_ascii() } else { unicode.name_key(text) }).char_list()
  for edit c in chars { c = plain_mark(c) }
  chars
}

fn spaced(chars: [Char]) -> Text {
  var out = " ", start = 0
  out.reserve(chars.size + 1)
  while start < chars.size {
    end = word_end(chars, start)
    if initials_size(chars, start) is not none {
      for at in start..end by 2 { out.push_char(chars[at]) }
      out.push(' ')
    } else if end > start + 1 or is_kept_alone(chars, start) {
      for c in chars[start..end] { out.push_char(c) }
      out.push(' ')
    }

    start = end
  }

  out
}

// Returns the plain form of an alias or a verb. The stop that may end it, as in "Stbd.", is left
// out, since a log needn't have it.
pub fn key(wording: Str) -> Text { plain(wording.trim_suffix(".")) }

pub fn is_number(word: Str) -> Bool { word.bytes.any(byte => byte.is_digit()) and word != "m3" }

pub fn is_sign(word: Str) -> Bool {
  not is_number(word) and not word.chars.any(c => unicode.is_letter(c))
}

// Parts plain text, without its last space, into its words and the signs that follow them.
pub fn cut_last_signs(text: Str) -> (Str, Str) {
  var start = text
  while start.cut_last(' ') is (before, some(word)) and is_sign(word) { start = before }
  (start, text[start.size..])
}

// A word processor puts in its own dashes and quotes, which mean what the keyboard's do.
fn plain_mark(c: Char) -> Char {
  match c {
    '[' | '{' => '('
    ']' | '}' => ')'
    '−' => '-'
    '`' | '´' | '′' | 'ʼ' => '\''
    ' '..='~' => c
    else => match unicode.category(c) {
      :dash_punctuation => '-'
      :open_punctuation => '('
      :close_punctuation => ')'
      :initial_punctuation | :final_punctuation => '\''
      else => c
    }
  }
}

fn word_end(chars: [Char], start: Size) -> Size {
  var end = start + 1
  if starts_number(chars, start) {
    while digit_at(chars, end) or (digit_at(chars, end + 1) and joins_digits(chars[end])) {
      end += 1
    }
  } else if chars[start..].first_items(2) == ['m', '3'] and not digit_at(chars, start + 2) {
    end += 1  // This stays one word, so that the 3 is never taken for a tank's number.
  } else if initials_size(chars, start) is some(size) {
    end = start + size
  } else if letter_at(chars, start) {
    while letter_at(chars, end) { end += 1 }
  }

  end
}

// L.T and L/T are the one word LT, or their L would pass for litres. So is p.m one word, or 3 p.m.
// would pass for tank 3P, and R.O.B is ROB. A last point is dropped, as after any initials.
fn initials_size(chars: [Char], at: Size) -> Size? {
  size = match chars[at..] {
    ['l', '.' | '/', 't', ..] | ['a' | 'p', '.', 'm', ..] => 3
    ['r', '.', 'o', '.', 'b', ..] => 5
    else => return none
  }

  if letter_at(chars, at + size) { none } else { size }
}

// The sign of -5 and the point of .5 belong to the number, but those of DB-5 and No.5 don't.
// So do the letters typed for digits in O.5 and l50, or the rest would pass for the quantity.
fn starts_number(chars: [Char], at: Size) -> Bool {
  if digit_at(chars, at) { return true }
  follows_space = at == 0 or chars[at - 1].is_space() or chars[at - 1] == '('
  follows_word = letter_at(chars, at - 1) or digit_at(chars, at - 1) or chars.get(at - 1) == '.'
  match chars[at] {
    '-' | '+' | '±' | ',' if follows_space => digit_at(chars, at + 1)
    '.' | '·' if not follows_word => digit_at(chars, at + 1)
    'o' | 'l' | 'i' if not follows_word =>
      digit_at(chars, if chars.get(at + 1) == '.' { at + 2 } else { at + 1 })
    else => false
  }
}

// 08:30, 50-60, 1/2 and the mistyped 1o5 each stay whole, so that no part passes for a quantity.
fn joins_digits(c: Char) -> Bool {
  c is '.' | '·' | ',' | ':' | '/' | '-' | '~' | '+' | '\'' | '_' or (c is 'a'..='z' and c != 'm')
}

fn is_kept_alone(chars: [Char], at: Size) -> Bool {
  match chars[at] {
    '.' => is_full_stop(chars, at)
    '(' | ')' | '-' | '_' | '\'' | '"' | '#' | ':' => false
    c => not c.is_space() and not unicode.is_default_ignorable(c)
  }
}

// A point before a space ends a sentence, except in "No. 3" and after initials such as "D.B.".
fn is_full_stop(chars: [Char], at: Size) -> Bool {
  if not (chars.get(at + 1) is some(next) and next.is_space()) { return false }
  ends_no = chars[..at].last_items(2) == ['n', 'o'] and not letter_at(chars, at - 3)
  ends_initials = letter_at(chars, at - 1) and chars.get(at - 2) == '.'
  not ends_no and not ends_initials
}

fn digit_at(chars: [Char], at: Int) -> Bool { chars.get(at) is some('0'..='9') }
fn letter_at(chars: [Char], at: Int) -> Bool { chars.get(at) is some(c) and unicode.is_letter(c) }
