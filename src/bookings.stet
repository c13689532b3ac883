// Turns the legs of an entry into movements of water, or fails with the reason why it can't.
import ./doubts
import ./ledger { Movement }
import ./legs { Leg, any_has }
import ./lists { Meaning, TankId }
import ./problems { Problem }
import ./quantities { is_quantity_of }
import ./routes
import ./scanner { Scanned }
import ./tokens { Token, has_pump_verb, has_quantity, phrases_in }
import ./volumes { Litres }

// Books the legs, unless the words of the entry that they come from raise a doubt.
pub fn book(scanned: Scanned, legs: [Leg]) -> List<Movement> {
  claim if succeeds {
    not scanned.tokens.has(:denial) and not scanned.is_side_in_doubt
  }

  // Each leg is booked once, in order, with its own quantity and direction.
  claim if succeeds {
    result.size == legs.size and every at, leg in legs {
      is_quantity_of(leg, result[at]) and is_direction_of(leg.tokens(), result[at])
    }
  }

  claim if succeeds { books_every_leg(legs, result) }
  claim if succeeds {
    every at, leg in legs { is_for_its_share(leg, result[at]) }
  }

  // No water moves unless a comma, a stop or a conjunction stands between each volume and each word
  // such as "total" or "on board". An abbreviation's point isn't enough.
  claim if succeeds { doubts.keeps_qualifiers_from_volumes(scanned.tokens) }

  // A volume whose phrase has no tank and no verb follows one that has, with only bare phrases from
  // there to the end of its own.
  claim if succeeds {
    doubts.ties_every_volume(phrases_in(scanned.tokens), scanned.bare_phrases)
  }

  // Where a word such as "ashore" counts, water only goes to the sea or comes from it if its
  // operation says so.
  claim if succeeds and doubts.is_counted(scanned.tokens, :shore) {
    every at, leg in legs { names_its_sea_end(leg.tokens(), result[at]) }
  }

  // It's all or nothing, so that the officer never has to work out which part of an entry counted.
  movements = legs.map(leg => movement_of(leg))
  if doubts.first_doubt(scanned.tokens) is some(problem) { fail problem }
  if scanned.is_side_in_doubt { fail Problem.unclear_tank }
  if doubts.has_volume_in_remark(scanned) { fail Problem.quantity_in_remark }
  if doubts.counts(scanned.tokens, :shore) and assumes_sea(legs, movements) {
    fail Problem.sea_in_doubt
  }

  movements
}

// The quantities of a portion are left to is_for_its_share and is_quantity_of.
spec fn books_every_leg(legs: [Leg], movements: [Movement]) -> Bool {
  not any_has(legs, :weight)
    and (every movement in movements { any_has(legs, :volume(movement.litres)) })
    and every leg in legs {
      if leg is :whole(tokens) { books_all(tokens, movements) }
    }
}

pub spec fn books_all(tokens: [Token], movements: [Movement]) -> Bool {
  every token in tokens {
    if token is :volume(litres) { movements.any(movement => litres == movement.litres) }
  }
}

spec fn is_for_its_share(leg: Leg, movement: Movement) -> Bool {
  if leg is :portion(portion) {
    is_for(movement, portion.share.tank, portion.share.litres)
  } else {
    true
  }
}

pub spec fn is_for(movement: Movement, tank: TankId, litres: Litres?) -> Bool {
  litres == movement.litres and (movement.from == :tank(tank) or movement.to == :tank(tank))
}

fn movement_of(leg: Leg) -> Movement {
  claim if succeeds {
    is_quantity_of(leg, result)
      and is_direction_of(leg.tokens(), result)
      and is_for_its_share(leg, result)
  }

  tokens = leg.tokens()
  meaning = deciding_meaning(tokens)
  if not has_quantity(tokens) { fail Problem.no_quantity }
  if tokens.has(:weight) { fail Problem.weight }

  route = routes.route(tokens, meaning)
  if not routes.holds_without_remarks(route, tokens, meaning) { fail Problem.end_in_remark }
  Movement { from: route.from, to: route.to, litres: quantities.litres_moved(leg, tokens, route) }
}

// The water goes the way that the operation's words say, and no verb says otherwise.
spec fn is_direction_of(operation: [Token], movement: Movement) -> Bool {
  opaque
  (fills, discharges) = (operation.has(:verb(:fill)), operation.has(:verb(:discharge)))
  meaning: Meaning = if fills { :fill } else if discharges { :discharge } else { :transfer }
  operation.any(token => token is :verb(_))
    and not (fills and discharges)
    and routes.is_as_written(operation, movement.from, movement.to)
    and routes.fits_meaning(operation, meaning, movement.from, movement.to)
}

// Of an operation's verbs, the one that says most about the direction decides.
fn deciding_meaning(tokens: [Token]) -> Meaning {
  if tokens.has(:verb(:fill)) and tokens.has(:verb(:discharge)) { fail Problem.opposite_verbs }
  by_priority: [Meaning; 4] = [:fill, :discharge, :transfer, :valve]
  by_priority.first_where(meaning => tokens.has(:verb(meaning))) else fail Problem.no_verb
}

fn assumes_sea(legs: [Leg], movements: [Movement]) -> Bool {
  require movements.size == legs.size
  claim if not result {
    every at, leg in legs { names_its_sea_end(leg.tokens(), movements[at]) }
  }

  for at, leg in legs {
    tokens = leg.tokens()
    has_sea_end = movements[at].from is :sea or movements[at].to is :sea
    if has_sea_end and not routes.names_sea(tokens, has_pump_verb(tokens)) { return true }
  }

  false
}

spec fn names_its_sea_end(operation: [Token], movement: Movement) -> Bool {
  opaque
  (movement.from is :tank(_) and movement.to is :tank(_))
    or routes.is_sea_named(operation, has_pump_verb(operation))
}
