// Reads an entry, unless one of the officer's ignored words shows that it's about another liquid.
import ./lists { Tank, Verb }
import ./readings { Reading }
import ./scanner { Scanner, Token }

pub type Reader {
  without_ignored: Scanner,
  with_ignored: Scanner?,  // None if the verb list has no ignored word.
}

pub fn Reader.new(tanks: [Tank], verbs: [Verb]) -> Reader {
  others = verbs.filter(verb => verb.meaning is not :ignore)
  Reader {
    without_ignored: Scanner.new(tanks, others),
    with_ignored: if others.size < verbs.size { Scanner.new(tanks, verbs) } else { none },
  }
}

pub fn Reader.read(self, entry: Str) -> Reading {
  with_ignored = @with_ignored else return readings.interpret(@without_ignored.scan(entry))
  scanned = with_ignored.scan(entry)
  if not scanned.tokens.has(:verb(:ignore)) { return readings.interpret(scanned) }
  if not scanned.tokens.any(token => shows_ballast(token)) { return :unrelated }

  // An entry about ballast mustn't go missing. It's scanned again, since an ignored phrase such as
  // "FW ROB" or "to slops" may cover a word that leaves it in doubt.
  uncovered = @without_ignored.scan(entry)
  if tanks_and_verbs(uncovered.tokens) != tanks_and_verbs(scanned.tokens) {
    return :unresolved(:mixed_liquids)  // "Pumped out bilges" mustn't be read as "pumped out".
  }

  readings.interpret(uncovered)
}

// A verb is enough, since its tank may be misspelled. Any liquid has a volume, and can be sounded.
fn shows_ballast(token: Token) -> Bool {
  token is :tank(_) | :verb(:fill | :discharge | :transfer | :valve)
}

fn tanks_and_verbs(tokens: [Token]) -> List<Token> {
  tokens.filter(token => token is :tank(_) | :verb(_) and token is not :verb(:ignore))
}
