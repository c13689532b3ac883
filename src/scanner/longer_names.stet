// Where one tank's alias begins another's, as "No.3 DB" begins "No.3 DB Port", the words after the
// shorter may be the rest of the longer, misspelled or differently punctuated.
part of scanner

// An alias of one tank, which the rest would turn into an alias of another.
type Fork { alias: Text, rest: Text }

fn Vocabulary.forks(self) -> List<Fork> {
  var forks = List<Fork>()
  for key, longer in @definitions {
    for end in 1..key.size {
      if key[end - 1] != ' ' or longer.term is not :token(:tank(_)) { continue }
      shorter = @definitions.get(key[..end]) else continue
      if shorter.term is :token(:tank(_)) and shorter.term != longer.term {
        forks.push(Fork { alias: key[..end], rest: key[end..] })
      }
    }
  }

  forks
}

fn Fork.stem(self) -> List<u8> { concat([@alias.bytes, @rest.bytes[..1]]) }

// The first word of the rest that isn't padding. A number may have "No." put before it.
fn Fork.next_words(self) -> List<Text> {
  rest = @rest.words().list()
  next = rest.first_where(word => not is_padding(word)) else rest[rest.size - 1]
  if words.is_number(next) { [next, "no"] } else { [next] }
}

// Whether the match is such an alias, and the next word starts as the rest of the longer one does.
fn Scanner.is_stem(self, text: Str, found: Match) -> Bool {
  @stems.has(text.bytes[found.start..].first_items(found.end - found.start + 1))
}

// Whether the match is such an alias, and the words after it may carry it on into the longer one.
fn Scanner.runs_on(self, text: Str, found: Match) -> Bool {
  @terms[found.index] is :token(:tank(_))
    and @next_words.get(@keys[found.index]) is some(next_words)
    and may_carry_on(next_words, text[last_space(found)..])
}

// Whether the text after an alias may be the rest of a longer one, as in "No.3 DB, ballast tank
// Port". Only a few words are looked at, so that the work can't grow faster than the text.
fn may_carry_on(next_words: Set<Text>, after: Str) -> Bool {
  var previous: Str = "", looked_at = 0
  for word in after.words() {
    // "WBT 2,100 m3" may mean "WBT 2", but "WBT, 2 m3" doesn't.
    if words.is_number(word) {
      return previous is not ("," | ";") and next_words.has(word.cut(',').0)
    }

    if next_words.has(word) { return true }
    looked_at += 1
    if looked_at > 8 or not is_padding(word) { return false }
    previous = word
  }

  false
}
