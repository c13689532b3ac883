// Finds the tanks, verbs and quantities of an entry in one pass.
part scanner/built_in_words, scanner/vocabulary, scanner/search, scanner/false_rates
part scanner/amounts, scanner/longer_names
part scanner/bare_phrases, scanner/series_parts, scanner/stray_sides

import extra/multi_search { Match }
import ./lists { Meaning, Mistake, Tank, TankId, Verb }
import ./times
import ./tokens { Token, has_tank }
import ./volumes { Unit }
import ./words

pub data Scanned {
  tokens: List<Token>,
  // Of the tokens' phrases, those with no words but a volume and ones such as "qty" or "at 0800".
  // They're only looked for in an entry that has a loose volume.
  bare_phrases: Set<Size>,
  // Its tanks, its quantities and each "each". They're only looked for where there may be a series.
  series_parts: List<SeriesPart> = [],
  // It has a name that a side would turn into another tank's, and a stray word for a side.
  is_side_in_doubt: Bool,
}

// What a wording stands for. A wording is one or more words that are searched for as a whole, such
// as an alias, a verb or "out of".
type Term = token(Token) | volume_unit(Unit) | weight_unit | rate_unit(Period) | filler

pub type Scanner {
  searcher: multi_search.Searcher,
  keys: List<Text>,   // Every wording that is searched for, in its plain form.
  terms: List<Term>,  // What each of those stands for.
  // Where an alias begins another tank's, this has it and the next byte, as in " no 3 db p".
  stems: Set<List<u8>>,
  // For each such alias, the words that would carry it on into the other tank's.
  next_words: Map<Text, Set<Text>>,
  // The aliases that a word for port or starboard would turn into another tank's.
  sided_names: Set<Text>,
}
  claim searcher_for(@keys) is some(searcher) and identical(searcher, @searcher)
  claim @terms.size == @keys.size
  claim every one, key in @keys {
    every other in 0..one { @keys[other] != key }
  }

fn searcher_for(keys: [Text]) -> multi_search.Searcher? {
  multi_search.compile(keys.map(key => key.bytes), :longest, ignore_case: false)
}

// Fails if a wording would have two meanings, since either choice could book water to the wrong
// tank.
pub fn Scanner.new(tanks: [Tank], verbs: [Verb]) -> Scanner {
  // Every name, alias and verb is searched for, and stands for just what the lists say.
  claim if succeeds {
    every id, tank in tanks {
      every name in [tank.name] + tank.aliases {
        if words.key(name) returns key { result.reads(key, :token(:tank(id))) }
      }
    }
  }

  claim if succeeds {
    every verb in verbs {
      result.reads(words.key(verb.wording), :token(:verb(verb.meaning)))
    }
  }

  var vocabulary = Vocabulary.built_in()
  vocabulary.define_tanks(tanks)
  spec with_tanks = vocabulary
  vocabulary.define_verbs(verbs)

  // These come last, since the officer's lists may use the same words, such as "started" or "aft".
  vocabulary.define_doubts()
  scanner = vocabulary.compile()
  prove every key: Text {
    every term: Term {
      if with_tanks.has(key, term) { scanner.reads(key, term) }
    }
  }

  scanner
}

// The key is searched for, and has no meaning but this one.
spec fn Scanner.reads(self, key: Str, term: Term) -> Bool {
  opaque
  (any known in @keys { known == key }) and every index, known in @keys {
    if known == key { @terms[index] == term }
  }
}

pub fn Scanner.scan(self, entry: Str) -> Scanned {
  // The tanks and verbs are those of the wordings that were found, in order, and there are no
  // others. A sounding verb isn't one of them if the entry has another kind.
  spec taken = @find_wordings(words.plain(entry))
  claim tanks_and_verbs(result.tokens)
    == taken.flat_map(found => listed_in(in_entry(@terms[found.index], @has_operation_verb(taken))))

  text = words.plain(entry)
  var tokens = List<Token>(), at = 0, follows_stem = false, saw_tank_or_verb = false
  matches = @find_wordings(text)
  has_operation_verb = @has_operation_verb(matches)
  for done, found in matches {
    invariant tanks_and_verbs(tokens) == matches[..done].flat_map(
      each => listed_in(in_entry(@terms[each.index], has_operation_verb))
    )

    unknown = text[at..found.start].words().list()
    add_unknown(edit tokens, unknown, follows_stem)
    follows_stem = @stems.has(text.bytes[found.start..].first_items(found.end - found.start + 1))
    at = last_space(found)
    term = in_entry(@terms[found.index], has_operation_verb)
    if term is :token(:qualifier) and is_numbering(text[found.start..]) {
      tokens.push(:other)
    } else if term is :volume_unit(unit)
        and unknown.last() is some(number)
        and words.is_number(number)
        and is_amount_in_doubt(
          number,
          text[..found.start],
          @keys[found.index],
          unit,
          saw_tank_or_verb,
        ) {
      tokens[tokens.size - 1] = :volume(none)
    } else if term is :token(:pause)
        and @keys[found.index] == " . "
        and ends_in_abbreviation(text[..found.start], unknown, tokens) {
      tokens.push(:point)
    } else {
      add_term(edit tokens, term, unknown.last())
    }

    if term is :token(:tank(_))
        and @next_words.get(@keys[found.index]) is some(next_words)
        and may_carry_on(next_words, text[at..]) {
      tokens.push(:runs_on)
    }

    saw_tank_or_verb = saw_tank_or_verb or term is :token(:tank(_) | :verb(_))
  }

  add_unknown(edit tokens, text[at..].words().list(), follows_stem)
  bare_phrases = if has_loose_volume(tokens) { @bare_phrases(text, matches) } else { Set<Size>() }

  series_parts = if may_have_series(tokens) {
    find_series_parts(tokens, @spell(text, matches, tokens))
  } else {
    List<SeriesPart>()
  }

  is_side_in_doubt = @is_side_in_doubt(entry, text, matches)
  Scanned { tokens, bare_phrases, series_parts, is_side_in_doubt }
}

fn Scanner.has_operation_verb(self, matches: [Match]) -> Bool {
  matches.any(found => @terms[found.index] is :token(token) and token.is_pump_or_valve_verb())
}

// Beside a pump or valve verb, a sounding verb is read just as "total" is.
fn in_entry(term: Term, has_operation_verb: Bool) -> Term {
  claim result == term or (term is :token(:verb(:sounding)) and result is :token(:qualifier))

  if has_operation_verb and term is :token(:verb(:sounding)) { :token(:qualifier) } else { term }
}

spec fn tanks_and_verbs(tokens: [Token]) -> [Token] {
  tokens.filter(token => token is :tank(_) | :verb(_))
}

spec fn listed_in(term: Term) -> [Token] {
  match term {
    :token(:tank(id)) => [:tank(id)]
    :token(:verb(meaning)) => [:verb(meaning)]
    else => []
  }
}

// `unknown` has the last words of the text that aren't in a known wording, and `tokens` has them
// all.
fn ends_in_abbreviation(text: Str, unknown: [Str], tokens: [Token]) -> Bool {
  word = unknown.last() else return tokens.last() == :qualifier and text.ends_with(" max")
  abbreviations.split('|').has(word)
}

// The "no" of "No.2 pump" denies nothing.
fn is_numbering(text: Str) -> Bool {
  text.strip_prefix(" no ") is some(rest) and rest.get(0) is some('0'..='9')
}

// `previous` is the word just before the term, unless that was part of a known wording.
fn add_term(edit tokens: List<Token>, term: Term, previous: Str?) {
  proved require previous is none
    or tokens.last() is some(:time | :number | :side | :sign | :shore | :other)
  claim tanks_and_verbs(tokens) == tanks_and_verbs(old tokens) + listed_in(term)

  number = if previous is some(word) and words.is_number(word) { word } else { "" }
  token: Token = match term {
    :filler => return
    :token(known) => return tokens.push(known)
    :rate_unit(:second) if number.is_empty() => return tokens.push(:per_second)
    _ if number.is_empty() => return tokens.push(:other)
    :volume_unit(unit) => :volume(volumes.to_litres(number, unit))
    :weight_unit => :weight
    :rate_unit(:second) => :per_second
    :rate_unit(:longer) => :other
  }

  tokens[tokens.size - 1] = token  // The number and its unit make one token.
}

// After a stem, a word may be the misspelled rest of the longer alias, as in "No.3 DB Prot".
fn add_unknown(edit tokens: List<Token>, unknown: [Str], follows_stem: Bool) {
  claim tanks_and_verbs(tokens) == tanks_and_verbs(old tokens)
  claim unknown.is_empty()
    or tokens.last() is some(:time | :number | :side | :sign | :shore | :other)

  for index, word in unknown {
    if words.is_number(word) {
      tokens.push(if times.looks_like_time(word) { :time } else { :number })
    } else if starts_two_word_denial(unknown[index..]) {
      tokens.push(:denial)
    } else if index == 0 and follows_stem {
      tokens.push(:side)
    } else if is_shore_word(word) {
      tokens.push(:shore)
    } else {
      tokens.push(if words.is_sign(word) { :sign } else { :other })
    }
  }
}
