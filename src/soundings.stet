// Reads an entry whose only verbs are sounding verbs.
import ./checks { Sounding }
import ./doubts
import ./scanner { Scanned }
import ./series { Share }
import ./tokens { Token, has_tank, has_volume }

// Returns none unless the entry's tanks and quantities form one series.
pub fn read(scanned: Scanned) -> List<Sounding>? {
  // Every tank that is named is sounded, in order, with its own quantity.
  claim if result is some(found) {
    series.are_shares_of(
      with_zeros(scanned),
      found.map(sounding => Share { tank: sounding.tank, litres: sounding.litres }),
    )
  }

  claim if result is not none {
    not scanned.tokens.has(:denial)
      and not scanned.tokens.has(:weight)
      and not scanned.is_side_in_doubt
  }

  if scanned.tokens.has(:denial) or scanned.tokens.has(:weight) { return none }
  if scanned.is_side_in_doubt { return none }

  tokens = with_zeros(scanned)
  [span] = series.find(scanned.series_parts) else return none
  (before, inside, after) = (tokens[..span.start], tokens[span.start..span.end], tokens[span.end..])
  if has_tank_or_volume(before) or has_tank_or_volume(after) { return none }
  if not series.are_tanks_different(inside) { return none }
  if doubts.has_unclear_tank(before + series.stand_in(inside) + after) { return none }

  var soundings = List<Sounding>()
  for share in series.shares(tokens) {
    soundings.push(Sounding { tank: share.tank, litres: try share.litres })
  }

  soundings
}

// The entry's tokens, with 0 L in the place of each "empty" or "nil".
fn with_zeros(scanned: Scanned) -> List<Token> {
  claim result.size == scanned.tokens.size and every at, token in scanned.tokens {
    result[at] == token or (token is :qualifier | :side | :other and result[at] == :volume(0))
  }

  var tokens = copy scanned.tokens
  for found in scanned.series_parts {
    if found.role is :quantity and tokens[found.at] is :qualifier | :side | :other {
      tokens[found.at] = :volume(0)
    }
  }

  tokens
}

fn has_tank_or_volume(tokens: [Token]) -> Bool { has_tank(tokens) or has_volume(tokens) }
