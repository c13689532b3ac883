// Finds the phrases that have no words but those that may stand with a loose quantity.
part of scanner

// Whether a volume stands in a phrase that has no tank and no verb.
fn has_loose_volume(tokens: [Token]) -> Bool {
  var saw_volume = false, saw_tank_or_verb = false
  for token in tokens {
    if token.ends_phrase() and saw_volume and not saw_tank_or_verb { return true }
    saw_volume = token is :volume(_) or (saw_volume and not token.ends_phrase())
    saw_tank_or_verb = token.is_tank_or_verb() or (saw_tank_or_verb and not token.ends_phrase())
  }

  saw_volume and not saw_tank_or_verb
}

// Returns the bare phrases' positions among the entry's phrases. The "and" or "then" that ends one
// phrase counts as a word of the next.
fn find_bare_phrases(pieces: [Piece]) -> Set<Size> {
  var bare = Set<Size>(), position: Size = 0, start = 0
  for at, piece in pieces {
    if piece.token is not some(token) or not token.ends_phrase() { continue }
    if is_bare(pieces[start..at]) { bare.add(position) }
    position += 1
    start = at
  }

  if is_bare(pieces[start..]) { bare.add(position) }
  bare
}

fn is_bare(phrase: [Piece]) -> Bool {
  // A word such as "volume" is no companion if the officer has listed it.
  if phrase.any(piece => piece.origin is :listed) { return false }

  var rest = phrase
  while companion_size(rest) is some(size) { rest = rest[size..] }
  rest.is_empty()
}

// How many of the first pieces make a volume, or one thing that may stand with it.
fn companion_size(pieces: [Piece]) -> Size? {
  first = try pieces.first()
  (word, next) = (first.text, pieces.get(1)?.text else "")
  match first.token {
    some(:volume(_) | :overboard) => 1
    some(:marker(:from | :to)) if next == "sea" => 2
    some(:marker(:from | :to)) if next == "the" and pieces.get(2)?.text == "sea" => 3
    some(:time | :number) if times.is_twelve_hour_time(word, next) => 2
    some(:time | :number) if times.is_clock_time(word, next) => 1
    _ if are_companions(word, next) => 2
    _ if is_companion(word) or words.is_sign(word) => 1
    else => none
  }
}
