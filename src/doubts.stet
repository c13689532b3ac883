// Wording that makes an entry unsafe to book, though it has a verb, a route and a quantity.
import ./problems { Problem }
import ./scanner { Scanned }
import ./tokens { Token, has_pump_verb, has_tank, has_tank_or_verb, has_volume, phrases_in }

pub fn first_doubt(tokens: [Token]) -> Problem? {
  claim if result is none {
    not tokens.has(:denial) and keeps_qualifiers_from_volumes(tokens)
  }

  proof splitting_keeps_apart(tokens)
  if tokens.has(:denial) { return :denied }
  if counts(tokens, :qualifier) { return :qualified }

  // Of a doubtful quantity and an unclear name, the one that comes first gives the reason.
  unclear_name = find_unclear_name(tokens)
  if has_number_before_volume(tokens[..(unclear_name else tokens.size)]) {
    return :number_before_quantity
  }

  if unclear_name is not none or has_number_beside_tank(tokens) { :unclear_tank } else { none }
}

pub spec fn keeps_qualifiers_from_volumes(tokens: [Token]) -> Bool {
  every word in 0..tokens.size {
    every volume in 0..tokens.size {
      if tokens[word] is :qualifier and tokens[volume] is :volume(_) {
        any at in min(word, volume)..max(word, volume) { tokens[at] is :pause | :conjunction }
      }
    }
  }
}

proof fn splitting_keeps_apart(tokens: [Token]) {
  decreases tokens.size
  claim if not tokens
      .split_where(token => token is :pause | :conjunction)
      .any(phrase => phrase.has(:qualifier) and phrase.any(token => token is :volume(_))) {
    keeps_qualifiers_from_volumes(tokens)
  }

  if tokens.find_where(token => token is :pause | :conjunction) is some(end) {
    splitting_keeps_apart(tokens[end + 1..])
  }
}

// Whether a kind of word bears on the entry's operations. A qualifier does in "FPT now 50 m3", but
// not in a remark, such as "no leaks".
pub fn counts(tokens: [Token], word: Token) -> Bool {
  claim result == is_counted(tokens, word)

  proof splitting_adds_nothing(tokens, word)
  tokens.has(word)
    and (phrases_in(tokens).any(phrase => counts_in_phrase(phrase, word))
      or reaches_volume(tokens, word))
}

// It stands alone, or in a phrase with a tank, a volume or a pump verb, or only the points of
// abbreviations part it from a volume.
pub spec fn is_counted(tokens: [Token], word: Token) -> Bool {
  (any phrase in phrases_in(tokens) {
    phrase.has(word)
      and ((every token in phrase { token == word }) or any token in phrase {
        token is :tank(_) | :volume(_) | :verb(:fill | :discharge | :transfer)
      })
  })
    or any stretch in tokens.split_where(token => token is :pause | :conjunction) {
      stretch.has(word) and any token in stretch { token is :volume(_) }
    }
}

proof fn splitting_adds_nothing(tokens: [Token], word: Token) {
  decreases tokens.size
  claim if not tokens.has(word) {
    not tokens.split_where(token => token is :pause | :conjunction).any(part => part.has(word))
  }

  if tokens.find_where(token => token is :pause | :conjunction) is some(end) {
    splitting_adds_nothing(tokens[end + 1..], word)
  }
}

fn counts_in_phrase(phrase: [Token], word: Token) -> Bool {
  is_alone = phrase.all(token => token == word)
  phrase.has(word) and (is_alone or has_tank(phrase) or has_volume(phrase) or has_pump_verb(phrase))
}

// An abbreviation's point needn't end a phrase, so "final" reaches across that of "final qty. 5
// m3".
fn reaches_volume(tokens: [Token], word: Token) -> Bool {
  tokens
    .split_where(token => token is :pause | :conjunction)
    .any(phrase => phrase.has(word) and has_volume(phrase))
}

// As in "1 200 L", "1, 200 L" or "20 + 30 m3".
fn has_number_before_volume(tokens: [Token]) -> Bool {
  for at, token in tokens {
    if token is not :volume(_) { continue }
    previous = tokens[..at].last_where(each => each is not (:pause | :conjunction | :sign))
    if previous is some(:number) { return true }
  }

  false
}

pub fn has_unclear_tank(tokens: [Token]) -> Bool {
  find_unclear_name(tokens) is not none or has_number_beside_tank(tokens)
}

fn find_unclear_name(tokens: [Token]) -> Size? {
  for at, token in tokens {
    if token is :tank(_) and is_name_unclear(tokens[..at], tokens[at + 1..]) { return at }
  }

  none
}

// If only "No.3 DB" is listed, it mustn't be taken for "No.3 DB Stbd" or "No.3 DB and No.4".
fn is_name_unclear(before: [Token], after: [Token]) -> Bool {
  after is [:runs_on, ..]
    or before.last_where(token => token is not :sign) == :side
    or after.first_where(token => token is not (:sign | :pause)) == :side
    or before is [.., :side, :shore | :per_second | :other]
    or before is [.., :side | :number | :sign | :shore | :per_second | :other, :conjunction]
    or after is [:conjunction, :side | :number | :sign | :shore | :per_second | :other, ..]
}

// In "WBT 9" or "No.5 DB Port", the number is likely to belong to a name that isn't listed.
fn has_number_beside_tank(tokens: [Token]) -> Bool {
  for at in 0..tokens.size {
    if tokens[at..] is [:tank(_), :number, ..] | [:number, :tank(_), ..] { return true }
  }

  false
}

// A volume is loose if its phrase has no tank and no verb. It may then belong to a remark, as in
// "Ballasted FPT. FW consumption 12 m3", unless only bare phrases lead to it from one that has.
pub fn has_volume_in_remark(scanned: Scanned) -> Bool {
  claim result == not ties_every_volume(phrases_in(scanned.tokens), scanned.bare_phrases)

  var is_tied = false
  phrases = phrases_in(scanned.tokens)
  for at, phrase in phrases {
    invariant is_tied == is_tied_at(phrases, scanned.bare_phrases, at - 1)
    invariant every done in 0..at {
      if phrases[done].any(token => token is :volume(_)) {
        is_tied_at(phrases, scanned.bare_phrases, done)
      }
    }

    is_tied = has_tank_or_verb(phrase) or (is_tied and scanned.bare_phrases.has(at))
    if not is_tied and has_volume(phrase) { return true }
  }

  false
}

pub spec fn ties_every_volume(phrases: [[Token]], bare: Set<Size>) -> Bool {
  every at, phrase in phrases {
    if phrase.any(token => token is :volume(_)) { is_tied_at(phrases, bare, at) }
  }
}

// This phrase or an earlier one has a tank or a verb, and those after it, as far as this, are bare.
spec fn is_tied_at(phrases: [[Token]], bare: Set<Size>, at: Int) -> Bool {
  any anchor, phrase in phrases {
    anchor <= at
      and phrase.any(token => token is :tank(_) | :verb(_))
      and every later in anchor + 1..at + 1 { bare.has(later) }
  }
}
