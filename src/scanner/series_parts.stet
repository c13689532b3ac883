// Finds the words that a series can be made of, and what stands between them.
part of scanner

pub type Role = tank | quantity | each

// What stands between a part and the one before it.
pub type Joint = joined | joined_by_semicolon | parted

// `at` is the position of the part's token.
pub data SeriesPart { at: Size, role: Role, joint: Joint }

// A sounding needs a tank. Any other series needs two, with only signs and a volume between them.
fn may_have_series(tokens: [Token]) -> Bool {
  if tokens.has(:verb(:sounding)) { return has_tank(tokens) }

  var follows_tank = false
  for token in tokens {
    match token {
      :tank(_) => if follows_tank { return true } else { follows_tank = true }
      :runs_on | :volume(_) | :pause | :conjunction | :sign => {}
      else => follows_tank = false
    }
  }

  false
}

fn find_series_parts(pieces: [Piece], is_sounding: Bool) -> List<SeriesPart> {
  var parts = List<SeriesPart>(), joint: Joint = :parted, at: Size = 0
  for index, piece in pieces {
    token = piece.token else {
      joint = :parted
      continue
    }

    if role_of(token, piece.text, is_sounding) is some(role) {
      parts.push(SeriesPart { at, role, joint })
      joint = :joined
    } else if is_link(token, piece.text) {
      if piece.text == ";" and joint is :joined { joint = :joined_by_semicolon }
    } else if not (is_sounding and parts.last()?.role == :tank and is_in_depth(pieces, index)) {
      joint = :parted
    }

    at += 1
  }

  parts
}

fn role_of(token: Token, word: Str, is_sounding: Bool) -> Role? {
  match token {
    :tank(_) => :tank
    :volume(_) => :quantity
    :qualifier if word == "each" => :each
    :qualifier | :side | :other if is_sounding and is_word_for_empty(word) => :quantity
    else => none
  }
}

// Whether a piece is the number or the unit of a depth, such as "4.2 m".
fn is_in_depth(pieces: [Piece], index: Size) -> Bool {
  starts_depth(pieces[index..]) or (index > 0 and starts_depth(pieces[index - 1..]))
}

fn starts_depth(pieces: [Piece]) -> Bool {
  [number, unit, ..] = pieces else return false
  number.is_number() and unit.token == :other and is_depth_unit(unit.text)
}

fn is_link(token: Token, word: Str) -> Bool {
  token is :runs_on | :verb(:sounding)
    or (token is :pause | :conjunction | :sign and is_link_word(word))
}
