// Sorts an entry by what it says: nothing about ballast, a valve, soundings or transfers.
import ./bookings { books_all, is_for }
import ./checks { Sounding }
import ./ledger { Movement }
import ./legs { Leg }
import ./operations { Operation }
import ./problems { Problem }
import ./scanner { Scanned }
import ./series
import ./soundings
import ./tokens { Token, has_pump_verb, has_quantity }

pub type Reading =
  | unrelated   // It isn't about ballast.
  | valve_only  // A valve was worked, and nothing says that water moved.
  | resolved(List<Movement>)
  | sounded(List<Sounding>)
  | unresolved(Problem)

pub fn interpret(scanned: Scanned) -> Reading {
  // An entry is passed over only if it has no tank, no pump or valve verb and no volume.
  claim (result is :unrelated) == every token in scanned.tokens {
    token is not (:tank(_) | :verb(:fill | :discharge | :transfer | :valve) | :volume(_))
  }

  // A sounding never moves water.
  claim if result is :resolved(_) { not scanned.tokens.has(:verb(:sounding)) }
  claim if result is :resolved(movements) {
    not movements.is_empty() and not scanned.tokens.has(:denial)
  }

  // A name that a stray side may belong to is never booked or sounded.
  claim if result is :resolved(_) | :sounded(_) { not scanned.is_side_in_doubt }

  // An entry is only listed if it has a valve verb and no pump verb, and it gives no quantity.
  claim (result is :valve_only)
    == (scanned.tokens.has(:verb(:valve)) and every token in scanned.tokens {
      token is not (:verb(:fill | :discharge | :transfer) | :volume(_) | :weight)
    })

  // Nothing is booked that wasn't written.
  claim if result is :resolved(movements) { books_only(scanned.tokens, movements) }

  // An entry that can be booked as it's written is. Any other can be booked only by its series.
  // Either way, all that bookings.book claims holds of it, and every quantity is booked, whole or
  // in the shares of a series.
  spec plain = read_legs(scanned, legs.of(operations.cut(scanned.tokens)))
  claim if result is :resolved(_) | :unresolved(_)
      and not scanned.tokens.has(:verb(:sounding))
      and plain is :resolved(_) {
    result == plain and result is :resolved(movements) and books_all(scanned.tokens, movements)
  }

  claim if result is :resolved(movements) and plain is not :resolved(_) {
    operations.cut_with_series(scanned) is some(found)
      and result == read_legs(operations.shortened(scanned, found), legs.of(found))
      and counts_for_every_tank(found, result)
      and books_all_of(found, movements)
      and every operation in found { is_balanced(operation) }
  }

  claim if result is :sounded(found) { soundings.read(scanned) == found }

  tokens = scanned.tokens
  if not tokens.any(token => is_about_ballast(token)) { return :unrelated }
  if tokens.has(:verb(:valve)) and not has_pump_verb(tokens) and not has_quantity(tokens) {
    return :valve_only
  }

  if tokens.has(:verb(:sounding)) {
    return :sounded(soundings.read(scanned) else return :unresolved(:unclear_sounding))
  }

  as_written = read_as_written(scanned)
  if as_written is :resolved(_) or scanned.series_parts.is_empty() { return as_written }

  found = operations.cut_with_series(scanned) else return as_written
  proof tokens_carry_over(found, tokens)
  read_with_series(scanned, found)
}

// A fog signal can be sounded too.
fn is_about_ballast(token: Token) -> Bool {
  token is :tank(_) | :volume(_) or token.is_pump_or_valve_verb()
}

fn read_as_written(scanned: Scanned) -> Reading {
  claim result is :resolved(_) | :unresolved(_)
  claim if result is :resolved(movements) {
    not movements.is_empty()
      and not scanned.tokens.has(:denial)
      and books_only(scanned.tokens, movements)
      and books_all(scanned.tokens, movements)
  }

  found = operations.cut(scanned.tokens)
  proof tokens_carry_over(found, scanned.tokens)
  read_legs(scanned, legs.of(found))
}

fn read_with_series(scanned: Scanned, found: [Operation]) -> Reading {
  claim result is :resolved(_) | :unresolved(_)
  claim counts_for_every_tank(found, result)
  claim if result is :resolved(_) {
    every operation in found { is_balanced(operation) }
  }

  claim if result is :resolved(movements) {
    (found.is_empty() or not movements.is_empty())
      and (every operation in found { not operation.has(:denial) })
      and books_all_of(found, movements)
  }

  read_legs(operations.shortened(scanned, found), legs.of(found))
}

fn read_legs(scanned: Scanned, to_book: [Leg]) -> Reading {
  claim result is :resolved(_) | :unresolved(_)

  :resolved(bookings.book(scanned, to_book) catch problem { return :unresolved(problem) })
}

// A series counts for all of its tanks, each with its own quantity, or for none.
spec fn counts_for_every_tank(found: [Operation], reading: Reading) -> Bool {
  :resolved(movements) = reading else return true
  every operation in found {
    every share in series.shares(operation.series) {
      movements.any(movement => is_for(movement, share.tank, share.litres))
    }
  }
}

// Any quantity that an operation gives outside its series is what the series' tanks add up to.
spec fn is_balanced(operation: Operation) -> Bool {
  operation.series.is_empty() or every token in operation.before + operation.after {
    if token is :volume(litres) {
      litres is some(whole)
        and whole == series.shares(operation.series).sum(share => share.litres else 0)
    }
  }
}

spec fn books_only(tokens: [Token], movements: [Movement]) -> Bool {
  not tokens.has(:weight) and every movement in movements { tokens.has(:volume(movement.litres)) }
}

// The quantities of an operation with a series are left to counts_for_every_tank and is_balanced.
spec fn books_all_of(found: [Operation], movements: [Movement]) -> Bool {
  not operations.any_has(found, :weight)
    and (every movement in movements { operations.any_has(found, :volume(movement.litres)) })
    and every operation in found {
      if operation.series.is_empty() { books_all(operation.before + operation.after, movements) }
    }
}

proof fn tokens_carry_over(found: [Operation], tokens: [Token]) {
  require operations.joined(found) == tokens
  claim every token: Token { tokens.has(token) == operations.any_has(found, token) }
}
