// Finds the known wordings of a plain text in one pass, taking the longest that starts at a place.
part of scanner

// A match has a space at each end, as every word of a plain text has. The one that ends it also
// begins whatever comes next, so that's where the text goes on. The claims spell this out for
// themselves.
fn last_space(found: Match) -> Int { found.end - 1 }

// The known wordings of a plain text, from left to right.
fn Scanner.find_wordings(self, text: Str) -> List<Match> {
  claim every found in result {
    @is_longest_at_its_start(text, found) and found.end == found.start + @size_taken(found.index)
  }

  // They share no word.
  claim every at in 1..result.size { result[at - 1].end - 1 <= result[at].start }

  // None is passed over, unless it begins inside what was taken, or where a qualifier does.
  claim every at in 0..text.size {
    @can_pass_over(text, at) or result.any(found => found.start <= at < found.end - 1)
  }

  // A rate hides no part of a tank's name, unless it hides all of it.
  claim every found in result { not @is_false_rate(text, found.index, found.start) }

  var matches = List<Match>(), from = 0
  while @next_wording(text, from) is some(longest) {
    invariant matches.is_empty() or last_space(matches[matches.size - 1]) == from
    invariant every at in 0..from {
      @can_pass_over(text, at) or matches.any(each => each.start <= at < last_space(each))
    }

    whole = if @hides_name(text, longest) { @before_name(text, longest.start) } else { longest }
    found = Match { ..whole, end: whole.start + @size_taken(whole.index) }
    matches.push(found)
    from = last_space(found)
  }

  matches
}

// How much of a wording is taken from the text. A verb leaves a last "to", "into" or "from" to be
// read as that word always is.
fn Scanner.size_taken(self, index: Int) -> Size {
  spec whole = @keys[index][..]
  spec is_verb = @terms[index] is :token(:verb(meaning)) and meaning is not :ignore
  claim result == whole.size
    or (is_verb and whole.bytes[result..] is "to " | "into " | "from " and whole[result - 1] == ' ')
  claim if is_verb and [" to ", " into ", " from "].any(ending => whole.ends_with(ending)) {
    result < whole.size
  }

  key = @keys[index][..]
  if @terms[index] is not :token(:verb(meaning)) or meaning is :ignore { return key.size }
  for ending in [" to ", " into ", " from "] {
    if key.strip_suffix(ending) is some(verb) { return verb.size + 1 }
  }

  key.size
}

// The match is where its wording really is.
spec fn Scanner.is_match(self, text: [u8], found: Match) -> Bool {
  0 <= found.index < @keys.size
    and appears_at(text, @keys[found.index], found.start)
    and found.end == found.start + @keys[found.index].size
}

// No longer wording begins where the match does, other than a false rate.
spec fn Scanner.is_longest_at_its_start(self, text: [u8], found: Match) -> Bool {
  0 <= found.index < @keys.size
    and appears_at(text, @keys[found.index], found.start)
    and every index, key in @keys {
      if appears_at(text, key, found.start) and key.size > @keys[found.index].size {
        @is_false_rate(text, index, found.start)
      }
    }
}

spec fn Scanner.can_pass_over(self, text: [u8], at: Int) -> Bool {
  (every key in @keys { not appears_at(text, key, at) }) or any index, key in @keys {
    @terms[index] is :token(:qualifier) and appears_at(text, key, at)
  }
}

// A qualifier gives way to a listed wording that begins inside it, so that "on board" doesn't take
// the first word of a tank called "Board Side".
fn Scanner.next_wording(self, text: Str, from: Int) -> Match? {
  claim if result is some(found) {
    from <= found.start and @is_match(text, found) and @is_longest_at_its_start(text, found)
  }

  claim every at in from..(result?.start else text.size) { @can_pass_over(text, at) }

  found = try @searcher.find(text.bytes, from)
  if @terms[found.index] is not :token(:qualifier) { return found }
  next = @searcher.find(text.bytes, found.start + 1) else return found
  if next.start < last_space(found) { next } else { found }
}
