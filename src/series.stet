// A series gives different tanks a quantity apiece, as "2P 580 m3, 2S 575 m3" and "1P and 1S, 350
// m3 each" do.
import ./lists { TankId }
import ./scanner { SeriesPart }
import ./tokens { Token, tanks_in }
import ./volumes { Litres }

// A tank of a series, and its quantity, which is none if it can't be read.
pub data Share { tank: TankId, litres: Litres? }

// The positions of a series' first token and of the one after its last.
pub data Span { start: Size, end: Size }

// The series in an entry, from left to right, each as long as it can be. One tank is enough here,
// and it may be repeated.
pub fn find(parts: [SeriesPart]) -> List<Span> {
  var found = List<Span>(), at = 0
  while at < parts.size {
    var end = at + 1
    if parts[at].role is :tank {
      while is_joined(parts, end, :tank) { end += 1 }
    }

    if end - at > 1 and is_joined(parts, end, :quantity) and is_joined(parts, end + 1, :each) {
      end += 2
      found.push(Span { start: parts[at].at, end: parts[end - 1].at + 1 })
    } else if parts[at].role is :tank and is_joined(parts, end, :quantity) {
      first = end - 1
      end += 1
      while is_joined(parts, end, :tank) and is_joined(parts, end + 1, :quantity) { end += 2 }
      found.push(Span { start: parts[first].at, end: parts[end - 1].at + 1 })
    }

    at = end
  }

  found
}

fn is_joined(parts: [SeriesPart], at: Int, role: scanner.Role) -> Bool {
  parts.get(at) is some(next) and next.role == role and next.joint is not :parted
}

pub fn are_tanks_different(series: [Token]) -> Bool {
  tanks = tanks_in(series)
  Set.of(tanks).size == tanks.size
}

fn quantities_in(tokens: [Token]) -> List<Token> { tokens.filter(token => token is :volume(_)) }

// There is a quantity for each tank, or one for them all.
fn has_matching_counts(series: [Token]) -> Bool {
  (tanks, quantities) = (tanks_in(series).size, quantities_in(series).size)
  quantities == tanks or (quantities == 1 and tanks > 1)
}

// Gives each tank of a series its quantity.
pub fn shares(series: [Token]) -> List<Share> {
  require has_matching_counts(series)
  claim are_shares_of(series, result)

  // No quantity is lost, and none is made up.
  claim every token in series {
    if token is :volume(litres) { result.any(share => share.litres == litres) }
  }

  claim every share in result { series.has(:volume(share.litres)) }

  (tanks, quantities) = (tanks_in(series), quantities_in(series))
  List.filled_by(tanks.size, at => {
    :volume(litres) =
      quantities[if quantities.size == 1 { 0 } else { at }] else panic("it's a volume")
    Share { tank: tanks[at], litres }
  })
}

// The shares are those of all the tanks, in order. The first has the first quantity, the second has
// the second, and so on, unless there is only one.
pub spec fn are_shares_of(series: [Token], found: [Share]) -> Bool {
  tanks = series.filter_map(token => if token is :tank(id) { id } else { none })
  quantities = series.filter(token => token is :volume(_))
  found.size == tanks.size and every at, share in found {
    share.tank == tanks[at]
      and quantities.get(if quantities.size == 1 { 0 } else { at }) == :volume(share.litres)
  }
}

// Nothing is lost if these tokens are replaced by their shares. The last may be an "each".
pub fn is_series(tokens: [Token]) -> Bool {
  not tanks_in(tokens).is_empty()
    and has_matching_counts(tokens)
    and tokens.last() is some(:volume(_) | :qualifier)
    and tokens[..tokens.size - 1].all(token => {
      token is :tank(_) | :runs_on | :volume(_) | :pause | :conjunction | :sign
    })
}

pub fn has_several_tanks(series: [Token]) -> Bool {
  are_tanks_different(series) and series.count(token => token is :tank(_)) > 1
}

// A doubt about the name of any of its tanks is kept.
pub fn stand_in(series: [Token]) -> List<Token> {
  first = shares(series).first() else return []
  if series.has(:runs_on) {
    [:tank(first.tank), :runs_on, :volume(first.litres)]
  } else {
    [:tank(first.tank), :volume(first.litres)]
  }
}
