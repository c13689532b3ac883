// In "50 m3 / D.T.", the words "m3 / D" only look like a rate, and give way to the tank.
part of scanner

// The wording is a rate, but a tank's name begins inside it and goes on past its end.
spec fn Scanner.is_false_rate(self, text: [u8], wording: Int, start: Int) -> Bool {
  end = start + @keys[wording].size
  @terms[wording] is :rate_unit(_) and any at in start + 1..end - 1 {
    any index, key in @keys {
      @terms[index] is :token(:tank(_)) and appears_at(text, key, at) and at + key.size > end
    }
  }
}

fn Scanner.hides_name(self, text: Str, found: Match) -> Bool {
  proved require @is_match(text, found)
  claim result == @is_false_rate(text, found.index, found.start)

  if @terms[found.index] is not :rate_unit(_) { return false }
  for at in found.start + 1..last_space(found) {
    inside = @wordings_at(text, at)
    if inside.any(name => @terms[name.index] is :token(:tank(_)) and name.end > found.end) {
      return true
    }
  }

  false
}

// What is taken in the place of a false rate.
fn Scanner.before_name(self, text: Str, start: Int) -> Match {
  claim result.start == start and @is_longest_at_its_start(text, result)
  claim not @is_false_rate(text, result.index, start)

  @wordings_at(text, start).first_where(found => not @hides_name(text, found))
    else panic("a rate begins with its unit, which is a wording too")
}

// Every wording that begins at this place, longest first.
fn Scanner.wordings_at(self, text: Str, start: Int) -> List<Match> {
  claim every found in result { found.start == start and @is_match(text, found) }
  claim every later, found in result {
    every earlier in 0..later { result[earlier].end > found.end }
  }

  claim every index, key in @keys {
    if appears_at(text, key, start) { result.any(found => found.index == index) }
  }

  var matches = List<Match>(), end = text.size
  while @longest_at(text.bytes[..end], start) is some(found) {
    invariant end <= text.size and every each in matches { each.end > end }
    invariant every index, key in @keys {
      if appears_at(text, key, start) and start + key.size > end {
        matches.any(each => each.index == index)
      }
    }

    matches.push(found)
    end = last_space(found)
  }

  matches
}

fn Scanner.longest_at(self, text: [u8], start: Int) -> Match? {
  claim if result is some(found) { found.start == start and @is_match(text, found) }
  claim every key in @keys {
    if appears_at(text, key, start) { result is some(found) and start + key.size <= found.end }
  }

  found = try @searcher.find(text, start)
  if found.start == start { found } else { none }
}
