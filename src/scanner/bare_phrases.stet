// Finds the phrases that have no words but those that may stand with a loose quantity. This goes by
// the text, since the tokens don't tell "at" from "FW" or a time from a date, and leave out "tank".
part of scanner

// Whether a volume stands in a phrase that has no tank and no verb.
fn has_loose_volume(tokens: [Token]) -> Bool {
  var saw_volume = false, saw_tank_or_verb = false
  for token in tokens {
    if token.ends_phrase() and saw_volume and not saw_tank_or_verb { return true }
    saw_volume = token is :volume(_) or (saw_volume and not token.ends_phrase())
    saw_tank_or_verb = token.is_tank_or_verb() or (saw_tank_or_verb and not token.ends_phrase())
  }

  saw_volume and not saw_tank_or_verb
}

// Returns the bare phrases' positions among the entry's phrases. The "and" or "then" that ends one
// phrase counts as a word of the next.
fn Scanner.bare_phrases(self, text: Str, matches: [Match]) -> Set<Size> {
  var bare = Set<Size>(), position: Size = 0, is_bare = true, from = 0
  for found in matches {
    term = @terms[found.index]
    if term is :token(:tank(_) | :verb(_)) {
      is_bare = false
    } else if term is :volume_unit(_)
        and text[from..found.start].cut_last(' ') is (before, some(number))
        and words.is_number(number) {
      is_bare = is_bare and has_only_companions(text[from..=from + before.size])
      from = last_space(found)
    } else if term is :token(token) and token.ends_phrase() {
      if is_bare and has_only_companions(text[from..=found.start]) { bare.add(position) }
      position += 1
      is_bare = true
      from = found.start
    }
  }

  if is_bare and has_only_companions(text[from..]) { bare.add(position) }
  bare
}

// `text` is in the plain form.
fn has_only_companions(text: Str) -> Bool {
  var rest = text
  while rest[1..].cut(' ') is (word, some(after)) {
    next = after.cut(' ').0
    if companion_keys.first_where(key => rest.starts_with(key)) is some(key) {
      rest = rest[key.size - 1..]
    } else if next is "am" | "pm" and times.is_twelve_hour_time(word) {
      rest = after[next.size..]
    } else if words.is_sign(word) or (words.is_number(word) and times.is_clock_time(word, next)) {
      rest = rest[word.size + 1..]
    } else {
      return false
    }
  }

  true
}
