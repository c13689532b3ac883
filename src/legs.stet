// A leg is what is booked as one movement. An operation with a series has a leg for each of its
// tanks, and any other operation is one leg.
import ./operations { Operation }
import ./series { Share }
import ./tokens { Token }
import ./volumes { Litres }

pub type Leg = whole([Token]) | portion(Portion)

// An operation as if it were written for just one tank of its series.
pub data Portion {
  before: [Token],
  share: Share,
  after: [Token],
  sum: i128?,  // What the whole series adds up to, or none if one of its quantities can't be read.
} where before.last() != :marker(:via)  // Or its tank wouldn't be an end of the movement.

pub fn Leg.tokens(self) -> List<Token> {
  match self {
    :whole(tokens) => tokens
    :portion(portion) =>
      portion.before + [:tank(portion.share.tank), :volume(portion.share.litres)] + portion.after
  }
}

pub spec fn Leg.has(self, token: Token) -> Bool {
  match self {
    :whole(tokens) => tokens.has(token)
    :portion(portion) => portion.before.has(token)
      or token == :tank(portion.share.tank)
      or token == :volume(portion.share.litres)
      or portion.after.has(token)
  }
}

pub spec fn any_has(legs: [Leg], token: Token) -> Bool {
  any leg in legs { leg.has(token) }
}

pub fn of(found: [Operation]) -> List<Leg> {
  claim result == found.flat_map(operation => legs_of(operation))
  claim every operation in found {
    every share in series.shares(operation.series) {
      any leg in result { leg is :portion(portion) and portion.share == share }
    }
  }

  claim every operation in found {
    any leg in result { is_leg_of(leg, operation) }
  }

  claim operations.any_has(found, :weight) == any_has(result, :weight)
  claim every litres: Litres? {
    operations.any_has(found, :volume(litres)) == any_has(result, :volume(litres))
  }

  found.flat_map(operation => legs_of(operation))
}

fn legs_of(operation: Operation) -> List<Leg> {
  claim not result.is_empty()
  claim every leg in result { is_leg_of(leg, operation) }
  claim if operation.series.is_empty() {
    result == [:whole(operation.before)]
  } else {
    result.size == series.shares(operation.series).size
      and every at, share in series.shares(operation.series) {
        result[at] is :portion(portion) and portion.share == share
      }
  }

  claim operation.has(:weight) == any_has(result, :weight)
  claim every litres: Litres? {
    operation.has(:volume(litres)) == any_has(result, :volume(litres))
  }

  if operation.series.is_empty() { return [:whole(operation.before)] }
  shares = series.shares(operation.series)
  sum = sum_of(shares)
  shares.map(share => {
    Leg.portion(Portion { before: operation.before, share, after: operation.after, sum })
  })
}

// It has the operation's words, apart from the series, and knows what that adds up to.
pub spec fn is_leg_of(leg: Leg, operation: Operation) -> Bool {
  match leg {
    :whole(tokens) => operation.series.is_empty() and tokens == operation.before
    :portion(portion) => not operation.series.is_empty()
      and portion.before == operation.before
      and portion.after == operation.after
      and if portion.sum is some(sum) {
        sum == series.shares(operation.series).sum(share => share.litres else 0)
      }
  }
}

// Returns none if a quantity can't be read.
fn sum_of(shares: [Share]) -> i128? {
  claim if result is some(sum) { sum == shares.sum(share => share.litres else 0) }

  var sum: i128 = 0
  for share in shares { sum += try share.litres }
  sum
}
