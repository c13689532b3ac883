// A name such as "No.3 DB" becomes another tank's with "Port" before or after it. However far away
// such a word stands, it may have been meant for the name.
part of scanner

// The names, in the plain form, that a word for port or starboard would turn into another tank's.
fn Vocabulary.sided_names(self) -> Set<Text> {
  var names = Set<Text>()
  for key, longer in @definitions {
    if longer.term is not :token(:tank(_)) { continue }
    for name in without_side(key) {
      shorter = @definitions.get(name) else continue
      if shorter.term is :token(:tank(_)) and shorter.term != longer.term { names.add(name.trim()) }
    }
  }

  names
}

// What is left of a key once a side is taken off either end, with or without the signs beside it.
fn without_side(key: Str) -> List<Text> {
  key_words = key.words().list()
  var shorter = List<Text>()
  for cut in 1..key_words.size {
    (start, end) = (key_words[..cut], key_words[cut..])
    if side_words.has(start[0]) and start[1..].all(word => words.is_sign(word)) {
      shorter.push(" {end.join(" ")} ")
    }

    if side_words.has(end[end.size - 1]) and end[..end.size - 1].all(word => words.is_sign(word)) {
      shorter.push(" {start.join(" ")} ")
    }
  }

  shorter
}

// Whether the entry has such a name, and a word for port or starboard outside its names and rates.
fn Scanner.is_side_in_doubt(self, entry: Str, pieces: [Piece]) -> Bool {
  pieces.any(piece => piece.token is some(:tank(_)) and @sided_names.has(piece.text))
    and has_stray_side(entry, pieces)
}

fn has_stray_side(entry: Str, pieces: [Piece]) -> Bool {
  strays = pieces.filter(
    piece => piece.token is not some(:tank(_))
      and piece.origin is not :rate
      and has_side(piece.text)
  )
  if strays.is_empty() { return false }

  // The end of "master's" is among those, since the plain form has no apostrophes. Telling it from
  // an S takes another pass over the entry, which is why that's left until one has been found.
  masked = words.plain_without_possessives(entry)
  strays.any(piece => has_side(masked[piece.start..piece.start + piece.text.size]))
}

fn has_side(text: Str) -> Bool { text.words().any(word => side_words.has(word)) }
