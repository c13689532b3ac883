// Works out where the water of one operation came from and where it went.
import ./ledger { Place }
import ./lists { Meaning, TankId }
import ./problems { Problem }
import ./tokens { Token, has_pump_verb, has_tank, has_volume, phrases_in }

pub data Route { from: Place, to: Place } where from != to

// `meaning` is that of the operation's verb.
pub fn route(tokens: [Token], meaning: Meaning) -> Route {
  claim if succeeds { is_as_written(tokens, result.from, result.to) }
  claim if succeeds { fits_meaning(tokens, meaning, result.from, result.to) }

  if not has_tank(tokens) { fail Problem.no_tank }

  var ends = marked_ends(tokens)
  spec marked = ends
  unmarked = unmarked_tanks(tokens, ends)
  for tank in unmarked {
    invariant is_filled_in(marked.from, ends.from, tokens)
      and is_filled_in(marked.to, ends.to, tokens)
    invariant every id: TankId {
      if is_named(tokens, id) {
        _rest.has(id) or ends.from == :tank(id) or ends.to == :tank(id)
      }
    }

    invariant marked != Ends {} or match meaning {
      :fill => ends.from is none
      :discharge => ends.to is none
      else => is_first_tank(ends.from, tokens) and is_first_tank(ends.to, tokens)
    }

    ends.add(end_of_unmarked(tokens, tank, meaning, ends), :tank(tank))
  }

  if meaning is :fill and ends.from is none { ends.from = :sea }
  if meaning is :discharge and ends.to is none { ends.to = :sea }
  from = ends.from else fail Problem.no_source
  to = ends.to else fail Problem.no_destination
  if (meaning is :fill and to is :sea) or (meaning is :discharge and from is :sea) {
    fail Problem.against_verb
  }

  if from == to { fail Problem.same_place }
  Route { from, to }
}

// A remark such as "crew working in APT" may repeat an end, but it mustn't be what gives one.
pub fn holds_without_remarks(found: Route, tokens: [Token], meaning: Meaning) -> Bool {
  var kept = List<Token>()
  for phrase in phrases_in(tokens) {
    if not is_remark(phrase, meaning is not :valve) { kept.extend(phrase) }
    kept.push(:pause)
  }

  (route(kept, meaning) == found) catch _ { false }
}

// Whether the operation says "from sea", "to sea" or "overboard", other than in a remark.
pub fn names_sea(tokens: [Token], is_pumped: Bool) -> Bool {
  claim result == is_sea_named(tokens, is_pumped)

  phrases_in(tokens).any(phrase => marks_sea(phrase) and not is_remark(phrase, is_pumped))
}

pub spec fn is_sea_named(tokens: [Token], is_pumped: Bool) -> Bool {
  any phrase in phrases_in(tokens) {
    (is_marked_source(phrase, :sea) or is_marked_destination(phrase, :sea))
      and not is_remark(phrase, is_pumped)
  }
}

fn marks_sea(phrase: [Token]) -> Bool {
  claim result == (is_marked_source(phrase, :sea) or is_marked_destination(phrase, :sea))

  for at in 0..phrase.size {
    if phrase[at..] is [:marker(:from | :to), :sea, ..] | [:overboard, ..] { return true }
  }

  false
}

// `is_pumped` says whether the whole operation has a pump verb.
fn is_remark(phrase: [Token], is_pumped: Bool) -> Bool {
  if has_volume(phrase) or has_pump_verb(phrase) { return false }
  if phrase.has(:verb(:valve)) { return is_pumped }

  // These only carry on from the phrase before, as in "Pumped 5 m3, from FPT to APT".
  phrase is not ([:marker(:from | :to), ..]
    | [:tank(_) | :sea, :marker(:to), ..]
    | [:marker(:within), :tank(_)]
    | [:overboard])
}

pub spec fn is_as_written(tokens: [Token], from: Place, to: Place) -> Bool {
  // Whatever is marked as the source or the destination is that end.
  obeys_marks = every at in 0..tokens.size {
    (source_at(tokens, at) else from) == from and (destination_at(tokens, at) else to) == to
  }

  // The tanks at the ends are the ones that are named, other than after "via".
  has_named_tanks = every id: TankId {
    (from == :tank(id) or to == :tank(id)) == is_named(tokens, id)
  }

  // Which of two tanks was the source is never guessed.
  has_a_mark = from is :sea
    or to is :sea
    or is_marked_source(tokens, from)
    or is_marked_destination(tokens, to)
  obeys_marks and has_named_tanks and has_a_mark
}

// A fill ends in a tank, and a discharge begins in one. Nothing else lets the sea be assumed.
pub spec fn fits_meaning(tokens: [Token], meaning: Meaning, from: Place, to: Place) -> Bool {
  (meaning is not :fill or to is :tank(_))
    and (meaning is not :discharge or from is :tank(_))
    and (from is :tank(_) or meaning is :fill or is_marked_source(tokens, :sea))
    and (to is :tank(_) or meaning is :discharge or is_marked_destination(tokens, :sea))
}

spec fn source_at(tokens: [Token], at: Int) -> Place? {
  if tokens.get(at) != :marker(:from) { return none }
  match tokens.get(at + 1) {
    some(:tank(id)) => Place.tank(id)
    some(:sea) => Place.sea
    else => none
  }
}

spec fn destination_at(tokens: [Token], at: Int) -> Place? {
  match (tokens.get(at), tokens.get(at + 1)) {
    (some(:marker(:to | :within)), some(:tank(id))) => Place.tank(id)
    (some(:marker(:to)), some(:sea | :overboard)) | (some(:overboard), _) => Place.sea
    else => none
  }
}

spec fn is_marked_source(tokens: [Token], place: Place) -> Bool {
  any at in 0..tokens.size { source_at(tokens, at) == place }
}

spec fn is_marked_destination(tokens: [Token], place: Place) -> Bool {
  any at in 0..tokens.size { destination_at(tokens, at) == place }
}

spec fn is_named(tokens: [Token], id: TankId) -> Bool {
  any at in 0..tokens.size {
    tokens[at] == :tank(id) and tokens.get(at - 1) != :marker(:via)
  }
}

// An end is what was marked, or else a tank that is named.
spec fn is_filled_in(marked: Place?, end: Place?, tokens: [Token]) -> Bool {
  end == marked or (marked is none and end is some(:tank(id)) and is_named(tokens, id))
}

spec fn is_first_tank(end: Place?, tokens: [Token]) -> Bool {
  end is none
    or (end is some(:tank(id)) and tokens.first_where(token => token is :tank(_)) == :tank(id))
}

type End = source | destination
type Ends { from: Place? = none, to: Place? = none }

fn Ends.add(edit self, which: End, place: Place) {
  edit end = if which is :source { @from } else { @to }
  if end is some(earlier) and earlier != place { fail Problem.several_places }
  end = place
}

// The ends that the entry gives outright, as in "from FPT" or "overboard".
fn marked_ends(tokens: [Token]) -> Ends {
  claim if succeeds { holds_marks(result, tokens, tokens.size) }

  var ends = Ends {}
  for at, token in tokens {
    invariant holds_marks(ends, tokens, at)

    match (token, tokens.get(at + 1) else :pause) {
      (:marker(:from), :tank(id)) => ends.add(:source, :tank(id))
      (:marker(:from), :sea) => ends.add(:source, :sea)
      (:marker(:to | :within), :tank(id)) => ends.add(:destination, :tank(id))
      (:marker(:to), :sea | :overboard) | (:overboard, _) => ends.add(:destination, :sea)
      (:marker(:from | :to), :time) => {}
      // This may be a misspelled tank, so the sea can't be assumed in its place.
      (:marker(:from | :to), _) => fail Problem.unknown_place
      else => {}
    }
  }

  ends
}

// Whether these are exactly the ends that the first `count` tokens mark.
spec fn holds_marks(ends: Ends, tokens: [Token], count: Int) -> Bool {
  (ends.from is none or any at in 0..count { source_at(tokens, at) == ends.from })
    and (ends.to is none or any at in 0..count { destination_at(tokens, at) == ends.to })
    and every at in 0..count {
      (source_at(tokens, at) is none or source_at(tokens, at) == ends.from)
        and (destination_at(tokens, at) is none or destination_at(tokens, at) == ends.to)
    }
}

fn unmarked_tanks(tokens: [Token], ends: Ends) -> Set<TankId> {
  claim every id: TankId {
    result.has(id) == (is_named(tokens, id) and ends.from != :tank(id) and ends.to != :tank(id))
  }

  var tanks = Set<TankId>()
  for at, token in tokens {
    :tank(id) = token else continue
    is_an_end = ends.from == :tank(id) or ends.to == :tank(id)
    if not is_an_end and tokens.get(at - 1) != :marker(:via) { tanks.add(id) }
  }

  tanks
}

// A tank with no "from" or "to" before it takes its part from the words around it.
fn end_of_unmarked(tokens: [Token], tank: TankId, meaning: Meaning, ends: Ends) -> End {
  at = tokens.find(:tank(tank)) else panic("the tank was found in these tokens")
  is_beside_verb =
    phrases_in(tokens).any(phrase => { phrase.has(:tank(tank)) and phrase.has(:verb(meaning)) })

  if tokens[at + 1..] is [:marker(:to), :tank(_) | :sea, ..] { return :source }
  if not is_beside_verb { fail Problem.stray_tank }
  match meaning {
    :fill => :destination
    :discharge => :source
    :sounding | :ignore => panic("only a pump or valve verb decides an operation")
    // In "pumped 5 m3 to APT by FPT line", the later tank isn't the other end.
    :transfer | :valve if has_tank(tokens[..at]) => fail Problem.stray_tank
    :transfer | :valve => if ends.from is none { :source } else { :destination }
  }
}
