// Finds the words that a series can be made of, and what stands between them. This goes by the
// text, since the tokens don't tell a comma from "then" or "each" from "total", and leave out
// "tank".
part of scanner

pub type Role = tank | quantity | each

// What stands between a part and the one before it.
pub type Joint = joined | joined_by_semicolon | parted

// `at` is the position of the part's token.
pub data SeriesPart { at: Size, role: Role, joint: Joint }

// A word of the entry, and the position of its token. A word such as "tank" has none.
data Spelled { word: Str, at: Size? }

// A sounding needs a tank. Any other series needs two, with only signs and a volume between them.
fn may_have_series(tokens: [Token]) -> Bool {
  if tokens.has(:verb(:sounding)) { return has_tank(tokens) }

  var follows_tank = false
  for token in tokens {
    match token {
      :tank(_) => if follows_tank { return true } else { follows_tank = true }
      :runs_on | :volume(_) | :pause | :conjunction | :sign => {}
      else => follows_tank = false
    }
  }

  false
}

fn find_series_parts(tokens: [Token], spelled: [Spelled]) -> List<SeriesPart> {
  var parts = List<SeriesPart>(), joint: Joint = :parted
  is_sounding = tokens.has(:verb(:sounding))
  for index, item in spelled {
    if item.at is some(at) and role_of(tokens[at], item.word, is_sounding) is some(role) {
      parts.push(SeriesPart { at, role, joint })
      joint = :joined
    } else if is_sounding and parts.last()?.role == :tank and is_in_depth(tokens, spelled, index) {
      continue
    } else if item.at is not some(at) or not is_link(tokens[at], item.word) {
      joint = :parted
    } else if item.word == ";" and joint is :joined {
      joint = :joined_by_semicolon
    }
  }

  parts
}

fn role_of(token: Token, word: Str, is_sounding: Bool) -> Role? {
  match token {
    :tank(_) => :tank
    :volume(_) => :quantity
    :qualifier if word == "each" => :each
    :qualifier | :side | :other if is_sounding and is_word_for_empty(word) => :quantity
    else => none
  }
}

// Whether a word is the number or the unit of a depth, such as "4.2 m".
fn is_in_depth(tokens: [Token], spelled: [Spelled], index: Size) -> Bool {
  [index - 1, index].any(first => {
    at = spelled.get(first)?.at else return false
    tokens[at..] is [:number | :time, :other, ..] and is_depth_unit(spelled[first + 1].word)
  })
}

fn is_link(token: Token, word: Str) -> Bool {
  token is :verb(:sounding) or (token is :pause | :conjunction | :sign and is_link_word(word))
}

// Pairs the words and known wordings of a plain text with the tokens that they became.
fn Scanner.spell(self, text: Str, matches: [Match], tokens: [Token]) -> List<Spelled> {
  var spelled = List<Spelled>(), at: Size = 0, from = 0
  for found in matches {
    var follows_number = false
    for word in text[from..found.start].words() {
      spelled.push(Spelled { word, at })
      follows_number = words.is_number(word)
      at += 1
    }

    word = text[found.start..found.end].trim()
    term = @terms[found.index]
    if term is :filler {
      spelled.push(Spelled { word, at: none })
    } else if term is :token(_) or not follows_number {  // A unit shares its number's token.
      spelled.push(Spelled { word, at })
      at += if tokens.get(at + 1) == :runs_on { 2 } else { 1 }
    }

    from = last_space(found)
  }

  for word in text[from..].words() {
    spelled.push(Spelled { word, at })
    at += 1
  }

  spelled
}
