// Finds the tanks, verbs and quantities of an entry in one pass. The known wordings are searched
// for, the text is cut into pieces around them, and all that is returned is read from those pieces.
part scanner/built_in_words, scanner/vocabulary, scanner/search, scanner/false_rates
part scanner/pieces, scanner/amounts, scanner/longer_names
part scanner/bare_phrases, scanner/series_parts, scanner/stray_sides

import extra/multi_search { Match }
import ./lists { Meaning, Mistake, Tank, TankId, Verb }
import ./times
import ./tokens { Token, has_tank }
import ./volumes { Litres, Unit }
import ./words

pub data Scanned {
  tokens: List<Token>,
  // Of the tokens' phrases, those with no words but a volume and ones such as "qty" or "at 0800".
  // They're only looked for in an entry that has a loose volume.
  bare_phrases: Set<Size>,
  // Its tanks, its quantities and each "each". They're only looked for where there may be a series.
  series_parts: List<SeriesPart> = [],
  // It has a name that a side would turn into another tank's, and a stray word for a side.
  is_side_in_doubt: Bool,
}

// What a wording stands for. A wording is one or more words that are searched for as a whole, such
// as an alias, a verb or "out of".
type Term = token(Token) | volume_unit(Unit) | weight_unit | rate_unit(Period) | filler

pub type Scanner {
  searcher: multi_search.Searcher,
  keys: List<Text>,   // Every wording that is searched for, in its plain form.
  terms: List<Term>,  // What each of those stands for.
  // Where an alias begins another tank's, this has it and the next byte, as in " no 3 db p".
  stems: Set<List<u8>>,
  // For each such alias, the words that would carry it on into the other tank's.
  next_words: Map<Text, Set<Text>>,
  // The aliases that a word for port or starboard would turn into another tank's.
  sided_names: Set<Text>,
}
  claim searcher_for(@keys) is some(searcher) and identical(searcher, @searcher)
  claim @terms.size == @keys.size
  claim every one, key in @keys {
    every other in 0..one { @keys[other] != key }
  }

fn searcher_for(keys: [Text]) -> multi_search.Searcher? {
  multi_search.compile(keys.map(key => key.bytes), :longest, ignore_case: false)
}

// Fails if a wording would have two meanings, since either choice could book water to the wrong
// tank.
pub fn Scanner.new(tanks: [Tank], verbs: [Verb]) -> Scanner {
  // Every name, alias and verb is searched for, and stands for just what the lists say.
  claim if succeeds {
    every id, tank in tanks {
      every name in [tank.name] + tank.aliases {
        if words.key(name) returns key { result.reads(key, :token(:tank(id))) }
      }
    }
  }

  claim if succeeds {
    every verb in verbs {
      result.reads(words.key(verb.wording), :token(:verb(verb.meaning)))
    }
  }

  var vocabulary = Vocabulary.built_in()
  vocabulary.define_tanks(tanks)
  spec with_tanks = vocabulary
  vocabulary.define_verbs(verbs)

  // These come last, since the officer's lists may use the same words, such as "started" or "aft".
  vocabulary.define_doubts()
  scanner = vocabulary.compile()
  prove every key: Text {
    every term: Term {
      if with_tanks.has(key, term) { scanner.reads(key, term) }
    }
  }

  scanner
}

// The key is searched for, and has no meaning but this one.
spec fn Scanner.reads(self, key: Str, term: Term) -> Bool {
  opaque
  (any known in @keys { known == key }) and every index, known in @keys {
    if known == key { @terms[index] == term }
  }
}

pub fn Scanner.scan(self, entry: Str) -> Scanned {
  // The tanks and verbs are those of the wordings that were found, in order, and there are no
  // others. A sounding verb isn't one of them if the entry has another kind.
  spec taken = @find_wordings(words.plain(entry))
  claim tanks_and_verbs(result.tokens) == taken.flat_map(
    found => listed_in(in_entry(@terms[found.index], @has_pump_or_valve_verb(taken)))
  )

  text = words.plain(entry)
  pieces = @cut_into_pieces(text)
  tokens = tokens_of(pieces)
  bare_phrases = if has_loose_volume(tokens) { find_bare_phrases(pieces) } else { Set<Size>() }
  series_parts = if may_have_series(tokens) {
    find_series_parts(pieces, tokens.has(:verb(:sounding)))
  } else {
    List<SeriesPart>()
  }

  Scanned { tokens, bare_phrases, series_parts, is_side_in_doubt: @is_side_in_doubt(entry, pieces) }
}

spec fn tanks_and_verbs(tokens: [Token]) -> [Token] {
  tokens.filter(token => token is :tank(_) | :verb(_))
}

spec fn listed_in(term: Term) -> [Token] {
  match term {
    :token(:tank(id)) => [:tank(id)]
    :token(:verb(meaning)) => [:verb(meaning)]
    else => []
  }
}
