// Cuts an entry into its operations.
import ./scanner { Scanned, SeriesPart }
import ./series { Span, is_series }
import ./tokens { Token, has_pump_verb, has_quantity, has_volume, phrases_in, tanks_in }

// An operation's tokens, parted around its series. If it has none, they are all in `before`.
pub data Operation { before: [Token], series: List<Token>, after: [Token] }
  where not series.is_empty() or after.is_empty(),
    series.is_empty() or (is_series(series) and before.last() != :marker(:via))

fn Operation.without_series(tokens: [Token]) -> Operation {
  Operation { before: tokens, series: [], after: [] }
}

pub spec fn Operation.has(self, token: Token) -> Bool {
  @before.has(token) or @series.has(token) or @after.has(token)
}

pub spec fn any_has(operations: [Operation], token: Token) -> Bool {
  any operation in operations { operation.has(token) }
}

pub spec fn joined(operations: [Operation]) -> [Token] {
  operations.flat_map(operation => operation.before + operation.series + operation.after)
}

// Cuts an entry as if it had no series. A phrase with a pump verb begins a new operation, once the
// one before has a verb and a quantity.
pub fn cut(tokens: [Token]) -> List<Operation> {
  // No token is dropped, repeated or moved.
  claim not result.is_empty() and joined(result) == tokens
  claim every operation in result { operation.series.is_empty() }

  var found = List<Operation>(), start = 0, at = 0
  var saw_verb = false, saw_quantity = false
  for phrase in phrases_in(tokens) {
    invariant start <= tokens.size and joined(found) == tokens[..start]

    if saw_verb and saw_quantity and has_pump_verb(phrase) {
      found.append(parted_if_two(tokens[start..at]))
      start = at
      saw_verb = false
      saw_quantity = false
    }

    saw_verb = saw_verb or phrase.any(token => token is :verb(_))
    saw_quantity = saw_quantity or has_quantity(phrase)
    at += phrase.size + 1  // One token ends each phrase.
  }

  found.append(parted_if_two(tokens[start..]))
  found
}

// A pump verb with no quantity goes with the next, as in "Stopped deballasting FPT. Discharged 50
// m3". But if the halves name different tanks, the first is an operation that lacks its quantity.
fn parted_if_two(tokens: [Token]) -> List<Operation> {
  claim not result.is_empty() and joined(result) == tokens
  claim every operation in result { operation.series.is_empty() }

  // The first half only gains tanks as the cut moves on, and the second only loses them. So if the
  // halves agree at the first cut and at the last, they agree at all.
  cuts = cuts_between_tanks(tokens)
  [first, ..] = cuts[..] else return [Operation.without_series(tokens)]
  if do_halves_agree(tokens, first) and do_halves_agree(tokens, cuts[cuts.size - 1]) {
    return [Operation.without_series(tokens)]
  }

  [Operation.without_series(tokens[..first]), Operation.without_series(tokens[first..])]
}

fn do_halves_agree(tokens: [Token], at: Size) -> Bool {
  Set.of(tanks_in(tokens[..at])) == Set.of(tanks_in(tokens[at..]))
}

// Where a phrase with another pump verb begins, if there is a tank on either side of that.
fn cuts_between_tanks(tokens: [Token]) -> List<Size> {
  if tokens.count(token => token is :verb(_)) < 2 { return [] }
  first_tank = tokens.find_where(token => token is :tank(_)) else return []
  last_tank = tokens.find_last_where(token => token is :tank(_)) else return []
  var cuts = List<Size>(), at: Size = 0, saw_pump_verb = false
  for phrase in phrases_in(tokens) {
    if has_pump_verb(phrase) {
      if saw_pump_verb and first_tank < at <= last_tank { cuts.push(at) }
      saw_pump_verb = true
    }

    at += phrase.size + 1
  }

  cuts
}

// Cuts an entry as `cut` does, except where that would part a series, and finds each operation's
// series of several tanks. Returns none if there are none, or if it's unclear which operation a
// tank belongs to.
pub fn cut_with_series(scanned: Scanned) -> List<Operation>? {
  // No token is dropped, repeated or moved.
  claim if result is some(found) { not found.is_empty() and joined(found) == scanned.tokens }

  as_written = cut(scanned.tokens)
  spans = series.find(scanned.series_parts)
  var found = List<Operation>(), start: Size = 0, next: Size = 0
  for operation in as_written[..as_written.size - 1] {
    invariant start <= scanned.tokens.size and joined(found) == scanned.tokens[..start]

    next += operation.before.size
    end = match spans.get(spans.partition_point(span => span.end <= next)) {
      some(span) if span.start < next => try settled_end(scanned, start, span, next)
      else => next
    }

    found.push(operation_in(scanned, Span { start, end }))
    start = end
  }

  found.push(operation_in(scanned, Span { start, end: scanned.tokens.size }))
  if found.all(operation => operation.series.is_empty()) { none } else { found }
}

// Where the operation that begins at `start` ends, if the last phrase of a series has the verb of
// the next one. That phrase is at `next`. In "Filled FPT 5 L, 1P 6 L, 1S 7 L discharged", 1P could
// go with either verb.
fn settled_end(scanned: Scanned, start: Size, crossed: Span, next: Size) -> Size? {
  tanks = parts_in(scanned, crossed).filter(found => found.role is :tank)
  earlier = scanned.tokens[start..crossed.start]
  is_earlier_complete = earlier.last() is some(last) and last.ends_phrase() and has_volume(earlier)
  match tanks[1..].filter(tank => tank.joint is :joined_by_semicolon) {
    [tank] => tank.at
    [] if is_earlier_complete => crossed.start
    else => if tanks.size <= 2 { next } else { none }
  }
}

fn operation_in(scanned: Scanned, whole: Span) -> Operation {
  claim whole.start <= whole.end <= scanned.tokens.size
  claim result.before + result.series + result.after == scanned.tokens[whole.start..whole.end]

  tokens = scanned.tokens
  spans = series.find(parts_in(scanned, whole))
    .filter(span => series.has_several_tanks(tokens[span.start..span.end]))

  // After "via", the quantities would be booked to other tanks than their own.
  if spans is [span] and tokens[whole.start..span.start].last() != :marker(:via) {
    Operation {
      before: tokens[whole.start..span.start],
      series: tokens[span.start..span.end],
      after: tokens[span.end..whole.end],
    }
  } else {
    Operation.without_series(tokens[whole.start..whole.end])
  }
}

fn parts_in(scanned: Scanned, span: Span) -> [SeriesPart] {
  parts = scanned.series_parts
  first = parts.partition_point(found => found.at < span.start)
  scanned.series_parts[first..parts.partition_point(found => found.at < span.end)]
}

// The entry with each series cut down to its first tank and quantity. The words around a series
// raise the same doubts for all its tanks, so they need only be looked at once.
pub fn shortened(scanned: Scanned, operations: [Operation]) -> Scanned {
  claim result.is_side_in_doubt == scanned.is_side_in_doubt
  claim every operation in operations {
    if operation.has(:denial) { result.tokens.has(:denial) }
  }

  Scanned {
    tokens: operations.flat_map(
      operation => operation.before + series.stand_in(operation.series) + operation.after
    ),
    bare_phrases: renumbered(operations, scanned.bare_phrases),
    is_side_in_doubt: scanned.is_side_in_doubt,
  }
}

// The bare phrases' positions once the phrases of each series have become one.
fn renumbered(operations: [Operation], bare_phrases: Set<Size>) -> Set<Size> {
  var bare = Set<Size>(), as_written: Size = 0, position: Size = 0
  for operation in operations {
    for (tokens, is_in_series) in [
      (operation.before, false),
      (operation.series[..], true),
      (operation.after, false),
    ] {
      for token in tokens {
        if not token.ends_phrase() { continue }
        as_written += 1
        if is_in_series { continue }
        position += 1
        if bare_phrases.has(as_written) { bare.add(position) }
      }
    }
  }

  bare
}
