// A name such as "No.3 DB" becomes another tank's with "Port" before or after it. However far away
// such a word stands, it may have been meant for the name.
part of scanner

// The keys of the names that a word for port or starboard would turn into another tank's.
fn Vocabulary.sided_names(self) -> Set<Text> {
  var names = Set<Text>()
  for key, longer in @definitions {
    if longer.term is not :token(:tank(_)) { continue }
    for name in without_side(key) {
      shorter = @definitions.get(name) else continue
      if shorter.term is :token(:tank(_)) and shorter.term != longer.term { names.add(name) }
    }
  }

  names
}

// What is left of a key once a side is taken off either end, with or without the signs beside it.
fn without_side(key: Str) -> List<Text> {
  parts = key.words().list()
  var shorter = List<Text>()
  for cut in 1..parts.size {
    (start, end) = (parts[..cut], parts[cut..])
    if side_words.has(start[0]) and start[1..].all(word => words.is_sign(word)) {
      shorter.push(" {end.join(" ")} ")
    }

    if side_words.has(end[end.size - 1]) and end[..end.size - 1].all(word => words.is_sign(word)) {
      shorter.push(" {start.join(" ")} ")
    }
  }

  shorter
}

// Whether the entry has such a name, and a word for port or starboard outside its names and rates.
// `text` is its plain form, in which the "p.m." of a time is one word.
fn Scanner.is_side_in_doubt(self, entry: Str, text: Str, matches: [Match]) -> Bool {
  matches.any(
    found => @terms[found.index] is :token(:tank(_)) and @sided_names.has(@keys[found.index])
  )
    and @has_stray_side(text, matches)
    and @has_stray_side(words.plain_without_possessives(entry), matches)
}

// This goes by the text, since the tokens don't tell "port" from "aft", or show it inside a verb.
fn Scanner.has_stray_side(self, text: Str, matches: [Match]) -> Bool {
  var from = 0
  for found in matches {
    if @terms[found.index] is not (:token(:tank(_)) | :rate_unit(_)) { continue }
    if has_side(text[from..found.start]) { return true }
    from = last_space(found)
  }

  has_side(text[from..])
}

fn has_side(text: Str) -> Bool { text.words().any(word => side_words.has(word)) }
