// Decides what an entry says, from its tokens.
import ./checks { Sounding }
import ./doubts
import ./ledger { Movement, Place }
import ./legs { Leg, Portion }
import ./lists { Meaning, TankId }
import ./operations { Operation }
import ./problems { Problem }
import ./routes { Route }
import ./scanner { Scanned }
import ./series
import ./soundings
import ./tokens { Token, has_pump_verb, has_quantity, has_volume, phrases_in }
import ./volumes { Litres }

pub type Reading =
  | unrelated   // It isn't about ballast.
  | valve_only  // A valve was worked, and nothing says that water moved.
  | resolved(List<Movement>)
  | sounded(List<Sounding>)
  | unresolved(Problem)

pub fn interpret(scanned: Scanned) -> Reading {
  // An entry is passed over only if it has no tank, no pump or valve verb and no volume.
  claim (result is :unrelated) == every token in scanned.tokens {
    token is not (:tank(_) | :verb(:fill | :discharge | :transfer | :valve) | :volume(_))
  }

  // A sounding never moves water.
  claim if result is :resolved(_) { not scanned.tokens.has(:verb(:sounding)) }
  claim if result is :resolved(movements) {
    not movements.is_empty() and not scanned.tokens.has(:denial)
  }

  // A name that a stray side may belong to is never booked or sounded.
  claim if result is :resolved(_) | :sounded(_) { not scanned.is_side_in_doubt }

  // An entry is only listed if it has a valve verb and no pump verb, and it gives no quantity.
  claim (result is :valve_only)
    == (scanned.tokens.has(:verb(:valve)) and every token in scanned.tokens {
      token is not (:verb(:fill | :discharge | :transfer) | :volume(_) | :weight)
    })

  // Nothing is booked that wasn't written.
  claim if result is :resolved(movements) { books_only(scanned.tokens, movements) }

  // An entry that can be booked as it's written is. Any other can be booked only by its series.
  // Either way, all that read_legs claims holds of it, and every quantity is booked, whole or
  // in the shares of a series.
  spec plain = read_legs(scanned, legs.of(operations.cut(scanned.tokens)))
  claim if result is :resolved(_) | :unresolved(_)
      and not scanned.tokens.has(:verb(:sounding))
      and plain is :resolved(_) {
    result == plain and result is :resolved(movements) and books_all(scanned.tokens, movements)
  }

  claim if result is :resolved(movements) and plain is not :resolved(_) {
    operations.cut_with_series(scanned) is some(found)
      and result == read_legs(operations.shortened(scanned, found), legs.of(found))
      and counts_for_every_tank(found, result)
      and books_all_of(found, movements)
      and every operation in found { is_balanced(operation) }
  }

  claim if result is :sounded(found) { soundings.read(scanned) == found }

  tokens = scanned.tokens
  if not tokens.any(token => is_about_ballast(token)) { return :unrelated }
  if tokens.has(:verb(:valve)) and not has_pump_verb(tokens) and not has_quantity(tokens) {
    return :valve_only
  }

  if tokens.has(:verb(:sounding)) {
    return :sounded(soundings.read(scanned) else return :unresolved(:unclear_sounding))
  }

  as_written = read_as_written(scanned)
  if as_written is :resolved(_) or scanned.series_parts.is_empty() { return as_written }

  found = operations.cut_with_series(scanned) else return as_written
  proof tokens_carry_over(found, tokens)
  read_with_series(scanned, found)
}

fn read_as_written(scanned: Scanned) -> Reading {
  claim result is :resolved(_) | :unresolved(_)
  claim if result is :resolved(movements) {
    not movements.is_empty()
      and not scanned.tokens.has(:denial)
      and books_only(scanned.tokens, movements)
      and books_all(scanned.tokens, movements)
  }

  found = operations.cut(scanned.tokens)
  proof tokens_carry_over(found, scanned.tokens)
  read_legs(scanned, legs.of(found))
}

fn read_with_series(scanned: Scanned, found: [Operation]) -> Reading {
  claim result is :resolved(_) | :unresolved(_)
  claim counts_for_every_tank(found, result)
  claim if result is :resolved(_) {
    every operation in found { is_balanced(operation) }
  }

  claim if result is :resolved(movements) {
    (found.is_empty() or not movements.is_empty())
      and (every operation in found { not operation.has(:denial) })
      and books_all_of(found, movements)
  }

  read_legs(operations.shortened(scanned, found), legs.of(found))
}

// A series counts for all of its tanks, each with its own quantity, or for none.
spec fn counts_for_every_tank(found: [Operation], reading: Reading) -> Bool {
  :resolved(movements) = reading else return true
  every operation in found {
    every share in series.shares(operation.series) {
      movements.any(movement => is_for(movement, share.tank, share.litres))
    }
  }
}

// Any quantity that an operation gives outside its series is what the series' tanks add up to.
spec fn is_balanced(operation: Operation) -> Bool {
  operation.series.is_empty() or every token in operation.before + operation.after {
    if token is :volume(litres) {
      litres is some(whole)
        and whole == series.shares(operation.series).sum(share => share.litres else 0)
    }
  }
}

spec fn is_for(movement: Movement, tank: TankId, litres: Litres?) -> Bool {
  litres == movement.litres and (movement.from == :tank(tank) or movement.to == :tank(tank))
}

spec fn books_only(tokens: [Token], movements: [Movement]) -> Bool {
  not tokens.has(:weight) and every movement in movements { tokens.has(:volume(movement.litres)) }
}

spec fn books_all(tokens: [Token], movements: [Movement]) -> Bool {
  every token in tokens {
    if token is :volume(litres) { movements.any(movement => litres == movement.litres) }
  }
}

// The quantities of an operation with a series are left to counts_for_every_tank and is_balanced.
spec fn books_all_of(found: [Operation], movements: [Movement]) -> Bool {
  not operations.any_has(found, :weight)
    and (every movement in movements { operations.any_has(found, :volume(movement.litres)) })
    and every operation in found {
      if operation.series.is_empty() { books_all(operation.before + operation.after, movements) }
    }
}

proof fn tokens_carry_over(found: [Operation], tokens: [Token]) {
  require operations.joined(found) == tokens
  claim every token: Token { tokens.has(token) == operations.any_has(found, token) }
}

// A fog signal can be sounded too.
fn is_about_ballast(token: Token) -> Bool {
  token is :tank(_) | :volume(_) or token.is_pump_or_valve_verb()
}

// Books the legs, unless the words of the entry that they come from raise a doubt.
fn read_legs(scanned: Scanned, found: [Leg]) -> Reading {
  claim result is :resolved(_) | :unresolved(_)
  claim if result is :resolved(_) {
    not scanned.tokens.has(:denial) and not scanned.is_side_in_doubt
  }

  // Each leg is booked once, in order, with its own quantity and direction.
  claim if result is :resolved(movements) {
    movements.size == found.size and every at, leg in found {
      is_quantity_of(leg, movements[at]) and is_direction_of(leg.tokens(), movements[at])
    }
  }

  claim if result is :resolved(movements) { books_every_leg(found, movements) }
  claim if result is :resolved(movements) {
    every at, leg in found { is_for_its_share(leg, movements[at]) }
  }

  // No water moves unless a comma, a stop or a conjunction stands between each volume and each word
  // such as "total" or "on board". An abbreviation's point isn't enough.
  claim if result is :resolved(_) { doubts.keeps_qualifiers_from_volumes(scanned.tokens) }

  // A volume whose phrase has no tank and no verb follows one that has, with only bare phrases from
  // there to the end of its own.
  claim if result is :resolved(_) {
    doubts.ties_every_volume(phrases_in(scanned.tokens), scanned.bare_phrases)
  }

  // Where a word such as "ashore" counts, water only goes to the sea or comes from it if its
  // operation says so.
  claim if result is :resolved(movements) and doubts.is_counted(scanned.tokens, :shore) {
    every at, leg in found { names_its_sea_end(leg.tokens(), movements[at]) }
  }

  // It's all or nothing, so that the officer never has to work out which part of an entry counted.
  movements = found.map(leg => read_leg(leg)) catch problem { return :unresolved(problem) }

  if doubts.first_doubt(scanned.tokens) is some(problem) { return :unresolved(problem) }
  if scanned.is_side_in_doubt { return :unresolved(:unclear_tank) }
  if doubts.has_volume_in_remark(scanned) { return :unresolved(:quantity_in_remark) }
  if doubts.counts(scanned.tokens, :shore) and assumes_sea(found, movements) {
    return :unresolved(:sea_in_doubt)
  }

  :resolved(movements)
}

// The quantities of a portion are left to is_for_its_share and is_quantity_of.
spec fn books_every_leg(found: [Leg], movements: [Movement]) -> Bool {
  not legs.any_has(found, :weight)
    and (every movement in movements { legs.any_has(found, :volume(movement.litres)) })
    and every leg in found {
      if leg is :whole(tokens) { books_all(tokens, movements) }
    }
}

spec fn is_for_its_share(leg: Leg, movement: Movement) -> Bool {
  if leg is :portion(portion) {
    is_for(movement, portion.share.tank, portion.share.litres)
  } else {
    true
  }
}

fn assumes_sea(found: [Leg], movements: [Movement]) -> Bool {
  require movements.size == found.size
  claim if not result {
    every at, leg in found { names_its_sea_end(leg.tokens(), movements[at]) }
  }

  for at, leg in found {
    tokens = leg.tokens()
    has_sea_end = movements[at].from is :sea or movements[at].to is :sea
    if has_sea_end and not routes.names_sea(tokens, has_pump_verb(tokens)) { return true }
  }

  false
}

spec fn names_its_sea_end(operation: [Token], movement: Movement) -> Bool {
  opaque
  (movement.from is :tank(_) and movement.to is :tank(_))
    or routes.is_sea_named(operation, has_pump_verb(operation))
}

fn read_leg(leg: Leg) -> Movement {
  claim if succeeds {
    is_quantity_of(leg, result)
      and is_direction_of(leg.tokens(), result)
      and is_for_its_share(leg, result)
  }

  tokens = leg.tokens()
  meaning = deciding_meaning(tokens)
  if not has_quantity(tokens) { fail Problem.no_quantity }
  if tokens.has(:weight) { fail Problem.weight }

  route = routes.route(tokens, meaning)
  if not routes.holds_without_remarks(route, tokens, meaning) { fail Problem.end_in_remark }
  reported = reported_litres(tokens, route)
  litres = match leg {
    :whole(_) => agreed_litres(reported)
    :portion(portion) => litres_of_portion(portion)
  }

  Movement { from: route.from, to: route.to, litres }
}

// The litres that are booked are the ones written, and every other quantity agrees with them, or
// with the sum of their series. Only a transfer between two tanks may give a second quantity, and
// then one for each.
spec fn is_quantity_of(leg: Leg, movement: Movement) -> Bool {
  tokens = leg.tokens()
  times_given = tokens.count(token => token is :volume(_))
  tokens.has(:volume(movement.litres))
    and not tokens.has(:weight)
    and not tokens.has(:volume(none))
    and (match leg {
      :whole(_) => every token in tokens {
        if token is :volume(litres) { litres == movement.litres }
      }
      :portion(portion) => is_sum_at_other_end(portion)
    })
    and (times_given == 1
      or (times_given == 2
        and is_measured(tokens, movement.from)
        and is_measured(tokens, movement.to)))
}

// The place is a tank, and it shares a phrase with a volume.
spec fn is_measured(operation: [Token], place: Place) -> Bool {
  place is :tank(id) and any phrase in phrases_in(operation) {
    phrase.has(:tank(id)) and phrase.any(token => token is :volume(_))
  }
}

// The water goes the way that the operation's words say, and no verb says otherwise.
spec fn is_direction_of(operation: [Token], movement: Movement) -> Bool {
  opaque
  (fills, discharges) = (operation.has(:verb(:fill)), operation.has(:verb(:discharge)))
  meaning: Meaning = if fills { :fill } else if discharges { :discharge } else { :transfer }
  operation.any(token => token is :verb(_))
    and not (fills and discharges)
    and routes.is_as_written(operation, movement.from, movement.to)
    and routes.fits_meaning(operation, meaning, movement.from, movement.to)
}

// Of an operation's verbs, the one that says most about the direction decides.
fn deciding_meaning(tokens: [Token]) -> Meaning {
  if tokens.has(:verb(:fill)) and tokens.has(:verb(:discharge)) { fail Problem.opposite_verbs }
  by_priority: [Meaning; 4] = [:fill, :discharge, :transfer, :valve]
  by_priority.first_where(meaning => tokens.has(:verb(meaning))) else fail Problem.no_verb
}

// An operation has one quantity, or one for each of its two tanks.
fn reported_litres(tokens: [Token], route: Route) -> List<Litres> {
  if tokens.has(:volume(none)) { fail Problem.unreadable_quantity }
  if tokens.has(:per_second) and phrases_in(tokens).any(phrase => has_quantity_after_rate(phrase)) {
    fail Problem.several_quantities
  }

  reported = litres_in(tokens)
  if reported.size == 1 or (reported.size == 2 and has_quantity_for_each_tank(tokens, route)) {
    return reported
  }

  fail Problem.several_quantities
}

// In "1P 50 m3 / S 60 m3", what looks like a rate may be the first of two quantities.
fn has_quantity_after_rate(phrase: [Token]) -> Bool {
  phrase.find(:per_second) is some(at) and has_quantity(phrase[at..])
}

fn litres_in(tokens: [Token]) -> List<Litres> {
  claim every token in tokens {
    if token is :volume(some(litres)) { result.has(litres) }
  }

  claim every litres in result { tokens.has(:volume(litres)) }
  claim tokens.has(:volume(none)) or result.size == tokens.count(token => token is :volume(_))

  tokens.filter_map(token => if token is :volume(litres) { litres } else { none })
}

// Two quantities have to balance.
fn agreed_litres(reported: [Litres]) -> Litres {
  if reported is [first, second] and first != second { fail Problem.unbalanced(first, second) }
  reported[0]
}

// One tank's share of a series. A quantity at the other end has to be the sum of all the shares.
fn litres_of_portion(portion: Portion) -> Litres {
  claim if succeeds {
    portion.share.litres == result and is_sum_at_other_end(portion)
  }

  share = portion.share.litres else fail Problem.unreadable_quantity
  at_other_end = litres_in(portion.before + portion.after)
  if at_other_end.is_empty() { return share }

  sum = portion.sum else fail Problem.unreadable_quantity
  whole = at_other_end.first_where(litres => litres != sum) else return share
  if has_quantity(portion.before) { fail Problem.unbalanced(whole, sum) }
  fail Problem.unbalanced(sum, whole)
}

spec fn is_sum_at_other_end(portion: Portion) -> Bool {
  every token in portion.before + portion.after {
    if token is :volume(some(whole)) { portion.sum is some(sum) and whole == sum }
  }
}

// This tells "5 m3 from FPT, 5 m3 into APT" from "5 m3 from FPT to APT, another 5 m3".
fn has_quantity_for_each_tank(tokens: [Token], route: Route) -> Bool {
  claim if result {
    is_measured(tokens, route.from) and is_measured(tokens, route.to)
  }

  (:tank(from), :tank(to)) = (route.from, route.to) else return false
  measured = phrases_in(tokens).filter(phrase => has_volume(phrase))
  measured.any(phrase => phrase.has(:tank(from)))
    and measured.any(phrase => phrase.has(:tank(to)))
    and measured.all(phrase => is_in_pairs(phrase))
}

// Whether tanks and volumes take turns, so that it's plain which goes with which.
fn is_in_pairs(phrase: [Token]) -> Bool {
  are_tanks = phrase.filter(token => token is :tank(_) | :volume(_)).map(token => token is :tank(_))
  are_tanks is [true, false]
    | [false, true]
    | [true, false, true, false]
    | [false, true, false, true]
}
