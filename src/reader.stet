// Reads an entry, unless one of the officer's ignored words shows that it's about another liquid.
import ./lists { Tank, Verb }
import ./readings { Reading }
import ./scanner { Scanner }
import ./tokens { Token }

pub type Reader {
  without_ignored: Scanner,
  with_ignored: Scanner?,  // None if the verb list has no ignored word.
}

pub fn Reader.new(tanks: [Tank], verbs: [Verb]) -> Reader {
  // One scanner has the whole verb list, and the other has all but its ignored words.
  claim if succeeds {
    Scanner.new(tanks, verbs.filter(verb => verb.meaning is not :ignore)) returns scanner
      and identical(scanner, result.without_ignored)
  }

  claim if succeeds {
    if result.with_ignored is some(with_ignored) {
      Scanner.new(tanks, verbs) returns scanner and identical(scanner, with_ignored)
    } else {
      every verb in verbs { verb.meaning is not :ignore }
    }
  }

  others = verbs.filter(verb => verb.meaning is not :ignore)
  Reader {
    without_ignored: Scanner.new(tanks, others),
    with_ignored: if others.size < verbs.size { Scanner.new(tanks, verbs) } else { none },
  }
}

pub fn Reader.read(self, entry: Str) -> Reading {
  claim if @is_about_other_liquid(entry) { result is :unrelated }
  claim if not @tokens_of(entry).has(:verb(:ignore)) {
    result == readings.interpret((@with_ignored else @without_ignored).scan(entry))
  }

  // No entry with a listed tank, or a pump or valve verb, goes missing.
  claim if result is :unrelated {
    every token in @tokens_of(entry) {
      token is not (:tank(_) | :verb(:fill | :discharge | :transfer | :valve))
    }
  }

  // An ignored word can keep an entry from being booked, but never changes what is booked.
  claim if @tokens_of(entry).has(:verb(:ignore)) {
    result is :unrelated | :unresolved(:mixed_liquids)
      or result == readings.interpret(@without_ignored.scan(entry))
  }

  with_ignored = @with_ignored else return readings.interpret(@without_ignored.scan(entry))
  scanned = with_ignored.scan(entry)
  if not scanned.tokens.has(:verb(:ignore)) { return readings.interpret(scanned) }
  if not scanned.tokens.any(token => shows_ballast(token)) { return :unrelated }

  // An entry about ballast mustn't go missing. It's scanned again, since an ignored wording such as
  // "FW ROB" or "to slops" may cover a word that leaves it in doubt.
  uncovered = @without_ignored.scan(entry)
  if ballast_tokens(uncovered.tokens) != ballast_tokens(scanned.tokens) {
    return :unresolved(:mixed_liquids)  // "Pumped out bilges" mustn't be read as "pumped out".
  }

  readings.interpret(uncovered)
}

spec fn Reader.tokens_of(self, entry: Str) -> [Token] {
  (@with_ignored else @without_ignored).scan(entry).tokens
}

// It has an ignored word, and no tank, pump verb or valve verb.
pub spec fn Reader.is_about_other_liquid(self, entry: Str) -> Bool {
  @with_ignored is some(scanner)
    and scanner.scan(entry).tokens.has(:verb(:ignore))
    and every token in scanner.scan(entry).tokens {
      token is not (:tank(_) | :verb(:fill | :discharge | :transfer | :valve))
    }
}

// A verb is enough, since its tank may be misspelled. Any liquid has a volume, and can be sounded.
fn shows_ballast(token: Token) -> Bool { token is :tank(_) or token.is_pump_or_valve_verb() }

// The tanks and verbs, without the ignored words.
fn ballast_tokens(tokens: [Token]) -> List<Token> {
  tokens.filter(token => token.is_tank_or_verb() and token is not :verb(:ignore))
}
