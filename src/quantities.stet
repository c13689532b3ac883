// Settles how many litres a leg moves, and that the quantities at its two ends balance.
import ./ledger { Movement, Place }
import ./legs { Leg, Portion }
import ./problems { Problem }
import ./routes { Route }
import ./tokens { Token, has_quantity, has_volume, phrases_in }
import ./volumes { Litres }

// `tokens` are the leg's, and `route` is the way that its water went.
pub fn litres_moved(leg: Leg, tokens: [Token], route: Route) -> Litres {
  reported = reported_litres(tokens, route)
  match leg {
    :whole(_) => agreed_litres(reported)
    :portion(portion) => litres_of_portion(portion)
  }
}

// The litres that are booked are the ones written, and every other quantity agrees with them, or
// with the sum of their series. Only a transfer between two tanks may give a second quantity, and
// then one for each.
pub spec fn is_quantity_of(leg: Leg, movement: Movement) -> Bool {
  tokens = leg.tokens()
  times_given = tokens.count(token => token is :volume(_))
  tokens.has(:volume(movement.litres))
    and not tokens.has(:weight)
    and not tokens.has(:volume(none))
    and (match leg {
      :whole(_) => every token in tokens {
        if token is :volume(litres) { litres == movement.litres }
      }
      :portion(portion) => is_sum_at_other_end(portion)
    })
    and (times_given == 1
      or (times_given == 2
        and is_measured(tokens, movement.from)
        and is_measured(tokens, movement.to)))
}

// The place is a tank, and it shares a phrase with a volume.
spec fn is_measured(operation: [Token], place: Place) -> Bool {
  place is :tank(id) and any phrase in phrases_in(operation) {
    phrase.has(:tank(id)) and phrase.any(token => token is :volume(_))
  }
}

spec fn is_sum_at_other_end(portion: Portion) -> Bool {
  every token in portion.before + portion.after {
    if token is :volume(some(whole)) { portion.sum is some(sum) and whole == sum }
  }
}

// An operation has one quantity, or one for each of its two tanks.
fn reported_litres(tokens: [Token], route: Route) -> List<Litres> {
  if tokens.has(:volume(none)) { fail Problem.unreadable_quantity }
  if tokens.has(:per_second) and phrases_in(tokens).any(phrase => has_quantity_after_rate(phrase)) {
    fail Problem.several_quantities
  }

  reported = litres_in(tokens)
  if reported.size == 1 or (reported.size == 2 and has_quantity_for_each_tank(tokens, route)) {
    return reported
  }

  fail Problem.several_quantities
}

// In "1P 50 m3 / S 60 m3", what looks like a rate may be the first of two quantities.
fn has_quantity_after_rate(phrase: [Token]) -> Bool {
  phrase.find(:per_second) is some(at) and has_quantity(phrase[at..])
}

// This tells "5 m3 from FPT, 5 m3 into APT" from "5 m3 from FPT to APT, another 5 m3".
fn has_quantity_for_each_tank(tokens: [Token], route: Route) -> Bool {
  claim if result {
    is_measured(tokens, route.from) and is_measured(tokens, route.to)
  }

  (:tank(from), :tank(to)) = (route.from, route.to) else return false
  measured = phrases_in(tokens).filter(phrase => has_volume(phrase))
  measured.any(phrase => phrase.has(:tank(from)))
    and measured.any(phrase => phrase.has(:tank(to)))
    and measured.all(phrase => is_in_pairs(phrase))
}

// Whether tanks and volumes take turns, so that it's plain which goes with which.
fn is_in_pairs(phrase: [Token]) -> Bool {
  are_tanks = phrase.filter(token => token is :tank(_) | :volume(_)).map(token => token is :tank(_))
  are_tanks is [true, false]
    | [false, true]
    | [true, false, true, false]
    | [false, true, false, true]
}

fn litres_in(tokens: [Token]) -> List<Litres> {
  claim every token in tokens {
    if token is :volume(some(litres)) { result.has(litres) }
  }

  claim every litres in result { tokens.has(:volume(litres)) }
  claim tokens.has(:volume(none)) or result.size == tokens.count(token => token is :volume(_))

  tokens.filter_map(token => if token is :volume(litres) { litres } else { none })
}

// Two quantities have to balance.
fn agreed_litres(reported: [Litres]) -> Litres {
  if reported is [first, second] and first != second { fail Problem.unbalanced(first, second) }
  reported[0]
}

// One tank's share of a series. A quantity at the other end has to be the sum of all the shares.
fn litres_of_portion(portion: Portion) -> Litres {
  claim if succeeds {
    portion.share.litres == result and is_sum_at_other_end(portion)
  }

  share = portion.share.litres else fail Problem.unreadable_quantity
  at_other_end = litres_in(portion.before + portion.after)
  if at_other_end.is_empty() { return share }

  sum = portion.sum else fail Problem.unreadable_quantity
  whole = at_other_end.first_where(litres => litres != sum) else return share
  if has_quantity(portion.before) { fail Problem.unbalanced(whole, sum) }
  fail Problem.unbalanced(sum, whole)
}
