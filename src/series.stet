// A series gives different tanks a quantity apiece, as "2P 580 m3, 2S 575 m3" and "1P and 1S, 350
// m3 each" do.
import ./lists { TankId }
import ./scanner { Scanned, SeriesPart }
import ./tokens { Token, has_volume, tanks_in }
import ./volumes { Litres }

// A tank of a series, and its quantity, which is none if it can't be read.
pub data Share { tank: TankId, litres: Litres? }

// The positions of a series' first token and of the one after its last.
pub data Span { start: Size, end: Size }

// The series in an entry, from left to right, each as long as it can be. One tank is enough here,
// and it may be repeated.
pub fn find(parts: [SeriesPart]) -> List<Span> {
  var found = List<Span>(), at = 0
  while at < parts.size {
    var end = at + 1
    if parts[at].role is :tank {
      while is_joined(parts, end, :tank) { end += 1 }
    }

    if end - at > 1 and is_joined(parts, end, :quantity) and is_joined(parts, end + 1, :each) {
      end += 2
      found.push(Span { start: parts[at].at, end: parts[end - 1].at + 1 })
    } else if parts[at].role is :tank and is_joined(parts, end, :quantity) {
      first = end - 1
      end += 1
      while is_joined(parts, end, :tank) and is_joined(parts, end + 1, :quantity) { end += 2 }
      found.push(Span { start: parts[first].at, end: parts[end - 1].at + 1 })
    }

    at = end
  }

  found
}

fn is_joined(parts: [SeriesPart], at: Int, role: scanner.Role) -> Bool {
  parts.get(at) is some(next) and next.role == role and next.joint is not :parted
}

pub fn are_tanks_different(series: [Token]) -> Bool {
  tanks = tanks_in(series)
  Set.of(tanks).size == tanks.size
}

fn quantities_in(tokens: [Token]) -> List<Token> { tokens.filter(token => token is :volume(_)) }

// There is a quantity for each tank, or one for them all.
fn has_matching_counts(series: [Token]) -> Bool {
  (tanks, quantities) = (tanks_in(series).size, quantities_in(series).size)
  quantities == tanks or (quantities == 1 and tanks > 1)
}

// Gives each tank of a series its quantity.
pub fn shares(series: [Token]) -> List<Share> {
  require has_matching_counts(series)
  claim are_shares_of(series, result)

  // No quantity is lost, and none is made up.
  claim every token in series {
    if token is :volume(litres) { result.any(share => share.litres == litres) }
  }

  claim every share in result { series.has(:volume(share.litres)) }

  (tanks, quantities) = (tanks_in(series), quantities_in(series))
  List.filled_by(tanks.size, at => {
    :volume(litres) =
      quantities[if quantities.size == 1 { 0 } else { at }] else panic("it's a volume")
    Share { tank: tanks[at], litres }
  })
}

// The shares are those of all the tanks, in order. The first has the first quantity, the second has
// the second, and so on, unless there is only one.
pub spec fn are_shares_of(series: [Token], found: [Share]) -> Bool {
  tanks = series.filter_map(token => if token is :tank(id) { id } else { none })
  quantities = series.filter(token => token is :volume(_))
  found.size == tanks.size and every at, share in found {
    share.tank == tanks[at]
      and quantities.get(if quantities.size == 1 { 0 } else { at }) == :volume(share.litres)
  }
}

// An operation's tokens, parted around its series. If it has none, they are all in `before`.
pub data Operation {
  before: [Token],
  series: List<Token>,
  after: [Token],
  // Once it's written out for one tank, what the whole series added up to, if that could be read.
  sum: i128? = none,
} where series.is_empty() or (is_series(series) and before.last() != :marker(:via))

// Nothing is lost if these tokens are replaced by their shares. The last may be an "each".
fn is_series(tokens: [Token]) -> Bool {
  not tanks_in(tokens).is_empty()
    and has_matching_counts(tokens)
    and tokens.last() is some(:volume(_) | :qualifier)
    and tokens[..tokens.size - 1].all(token => {
      token is :tank(_) | :runs_on | :volume(_) | :pause | :conjunction | :sign
    })
}

pub fn without_series(operations: [[Token]]) -> List<Operation> {
  claim result.size == operations.size
  claim result.flat_map(operation => operation.before + operation.series + operation.after)
    == operations.flat_map(tokens => tokens)
  claim every at, operation in result {
    operation.before == operations[at]
      and operation.series.is_empty()
      and operation.after.is_empty()
  }

  var found = List<Operation>()
  for tokens in operations { found.push(Operation.without_series(tokens)) }

  found
}

fn Operation.without_series(tokens: [Token]) -> Operation {
  Operation { before: tokens, series: [], after: [] }
}

pub fn Operation.tokens(self) -> List<Token> { @before + @series + @after }

pub spec fn Operation.has(self, token: Token) -> Bool {
  @before.has(token) or @series.has(token) or @after.has(token)
}

pub spec fn any_has(operations: [Operation], token: Token) -> Bool {
  any operation in operations { operation.has(token) }
}

// The operation once for each tank of its series, with just that tank and its quantity.
pub fn Operation.written_out(self) -> List<Operation> {
  claim not result.is_empty()
  claim every single in result { is_written_out_from(single, self) }
  claim if @series.is_empty() {
    result == [self]
  } else {
    result.size == shares(@series).size and every at, share in shares(@series) {
      result[at].series == [:tank(share.tank), :volume(share.litres)]
    }
  }

  claim @has(:weight) == any_has(result, :weight)
  claim every litres: Litres? { @has(:volume(litres)) == any_has(result, :volume(litres)) }

  if @series.is_empty() { return [self] }
  sum = sum_of(shares(@series))
  shares(@series).map(share => {
    Operation {
      before: @before,
      series: [:tank(share.tank), :volume(share.litres)],
      after: @after,
      sum,
    }
  })
}

// It has the same words around its series, and knows what the whole series added up to.
pub spec fn is_written_out_from(single: Operation, whole: Operation) -> Bool {
  single.before == whole.before
    and single.after == whole.after
    and single.series.is_empty() == whole.series.is_empty()
    and if single.sum is some(sum) and not whole.series.is_empty() {
      sum == shares(whole.series).sum(share => share.litres else 0)
    }
}

// Returns none if a quantity can't be read.
fn sum_of(parts: [Share]) -> i128? {
  claim if result is some(sum) { sum == parts.sum(share => share.litres else 0) }

  var sum: i128 = 0
  for share in parts { sum += try share.litres }
  sum
}

pub fn write_out(operations: [Operation]) -> List<Operation> {
  claim result == operations.flat_map(operation => operation.written_out())
  claim every operation in operations {
    every share in shares(operation.series) {
      any single in result { single.series == [:tank(share.tank), :volume(share.litres)] }
    }
  }

  claim every operation in operations {
    any single in result { is_written_out_from(single, operation) }
  }

  claim any_has(operations, :weight) == any_has(result, :weight)
  claim every litres: Litres? {
    any_has(operations, :volume(litres)) == any_has(result, :volume(litres))
  }

  operations.flat_map(operation => operation.written_out())
}

// Finds the series of several tanks in each of an entry's operations. Returns none if there are
// none, or if it's unclear which operation a tank belongs to.
pub fn find_in(scanned: Scanned, operations: [[Token]]) -> List<Operation>? {
  // No token is dropped, repeated or moved.
  claim if result is some(found) {
    not found.is_empty()
      and found.flat_map(operation => operation.before + operation.series + operation.after)
        == scanned.tokens
  }

  spans = find(scanned.series_parts)
  var found = List<Operation>(), start: Size = 0, next: Size = 0
  for operation in operations[..operations.size - 1] {
    invariant start <= scanned.tokens.size
      and found.flat_map(done => done.before + done.series + done.after) == scanned.tokens[..start]

    next += operation.size
    end = match spans.get(spans.partition_point(span => span.end <= next)) {
      some(span) if span.start < next => try settled_end(scanned, start, span, next)
      else => next
    }

    found.push(operation_in(scanned, Span { start, end }))
    start = end
  }

  found.push(operation_in(scanned, Span { start, end: scanned.tokens.size }))
  if found.all(operation => operation.series.is_empty()) { none } else { found }
}

// Where the operation that begins at `start` ends, if the last phrase of a series has the verb of
// the next one. That phrase is at `next`. In "Filled FPT 5 L, 1P 6 L, 1S 7 L discharged", 1P could
// go with either verb.
fn settled_end(scanned: Scanned, start: Size, series: Span, next: Size) -> Size? {
  tanks = parts_in(scanned, series).filter(found => found.role is :tank)
  earlier = scanned.tokens[start..series.start]
  is_earlier_complete = earlier.last() is some(last) and last.ends_phrase() and has_volume(earlier)
  match tanks[1..].filter(tank => tank.joint is :joined_by_semicolon) {
    [tank] => tank.at
    [] if is_earlier_complete => series.start
    else => if tanks.size <= 2 { next } else { none }
  }
}

fn operation_in(scanned: Scanned, whole: Span) -> Operation {
  claim whole.start <= whole.end <= scanned.tokens.size
  claim result.before + result.series + result.after == scanned.tokens[whole.start..whole.end]

  tokens = scanned.tokens
  spans =
    find(parts_in(scanned, whole)).filter(span => has_several_tanks(tokens[span.start..span.end]))

  // After "via", the quantities would be booked to other tanks than their own.
  if spans is [span] and tokens[whole.start..span.start].last() != :marker(:via) {
    Operation {
      before: tokens[whole.start..span.start],
      series: tokens[span.start..span.end],
      after: tokens[span.end..whole.end],
    }
  } else {
    Operation.without_series(tokens[whole.start..whole.end])
  }
}

fn parts_in(scanned: Scanned, span: Span) -> [SeriesPart] {
  parts = scanned.series_parts
  first = parts.partition_point(found => found.at < span.start)
  scanned.series_parts[first..parts.partition_point(found => found.at < span.end)]
}

fn has_several_tanks(series: [Token]) -> Bool {
  are_tanks_different(series) and series.count(token => token is :tank(_)) > 1
}

// The entry with each series cut down to its first tank and quantity. The words around a series
// raise the same doubts for all its tanks, so they need only be looked at once.
pub fn shortened(scanned: Scanned, operations: [Operation]) -> Scanned {
  claim result.is_side_in_doubt == scanned.is_side_in_doubt
  claim every operation in operations {
    if operation.has(:denial) { result.tokens.has(:denial) }
  }

  Scanned {
    tokens: operations.flat_map(
      operation => operation.before + stand_in(operation.series) + operation.after
    ),
    bare_phrases: renumbered(operations, scanned.bare_phrases),
    is_side_in_doubt: scanned.is_side_in_doubt,
  }
}

// A doubt about the name of any of its tanks is kept.
pub fn stand_in(series: [Token]) -> List<Token> {
  first = shares(series).first() else return []
  if series.has(:runs_on) {
    [:tank(first.tank), :runs_on, :volume(first.litres)]
  } else {
    [:tank(first.tank), :volume(first.litres)]
  }
}

// The bare phrases' positions once the phrases of each series have become one.
fn renumbered(operations: [Operation], bare_phrases: Set<Size>) -> Set<Size> {
  var bare = Set<Size>(), as_written: Size = 0, position: Size = 0
  for operation in operations {
    for (tokens, is_series) in [
      (operation.before, false),
      (operation.series[..], true),
      (operation.after, false),
    ] {
      for token in tokens {
        if not token.ends_phrase() { continue }
        as_written += 1
        if is_series { continue }
        position += 1
        if bare_phrases.has(as_written) { bare.add(position) }
      }
    }
  }

  bare
}
