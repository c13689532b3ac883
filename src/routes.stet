// Works out where the water of one operation came from and where it went.
import ./ledger { Place }
import ./lists { Meaning, TankId }
import ./problems { Problem }
import ./scanner { Token }

pub data Route { from: Place, to: Place } where from != to

// `meaning` is that of the operation's verb.
pub fn route(tokens: [Token], meaning: Meaning) -> Route {
  if not tokens.any(token => token is :tank(_)) { fail Problem.no_tank }

  var ends = marked_ends(tokens)
  for tank in unmarked_tanks(tokens, ends) {
    ends.add(side_of_unmarked(tokens, tank, meaning, ends), :tank(tank))
  }

  if meaning is :fill and ends.from is none { ends.from = :sea }
  if meaning is :discharge and ends.to is none { ends.to = :sea }
  from = ends.from else fail Problem.no_source
  to = ends.to else fail Problem.no_destination
  if (meaning is :fill and to is :sea) or (meaning is :discharge and from is :sea) {
    fail Problem.against_verb
  }

  if from == to { fail Problem.same_place }
  Route { from, to }
}

type Side = source | destination
type Ends { from: Place? = none, to: Place? = none }

fn Ends.add(edit self, side: Side, place: Place) {
  edit end = if side is :source { @from } else { @to }
  if end is some(earlier) and earlier != place { fail Problem.several_places }
  end = place
}

// The ends that the entry gives outright, as in "from FPT" or "overboard".
fn marked_ends(tokens: [Token]) -> Ends {
  var ends = Ends {}
  for at, token in tokens {
    match (token, tokens.get(at + 1) else :pause) {
      (:marker(:from), :tank(id)) => ends.add(:source, :tank(id))
      (:marker(:from), :sea) => ends.add(:source, :sea)
      (:marker(:to | :within), :tank(id)) => ends.add(:destination, :tank(id))
      (:marker(:to), :sea | :overboard) | (:overboard, _) => ends.add(:destination, :sea)
      (:marker(:from | :to), :time) => {}
      // This may be a misspelled tank, so the sea can't be assumed in its place.
      (:marker(:from | :to), _) => fail Problem.unknown_place
      else => {}
    }
  }

  ends
}

fn unmarked_tanks(tokens: [Token], ends: Ends) -> Set<TankId> {
  var tanks = Set<TankId>()
  for at, token in tokens {
    :tank(id) = token else continue
    is_an_end = ends.from == :tank(id) or ends.to == :tank(id)
    if not is_an_end and tokens.get(at - 1) != :marker(:via) { tanks.add(id) }
  }

  tanks
}

// A tank with no "from" or "to" before it takes its part from the words around it.
fn side_of_unmarked(tokens: [Token], tank: TankId, meaning: Meaning, ends: Ends) -> Side {
  at = tokens.find(:tank(tank)) else panic("the tank was found in these tokens")
  is_beside_verb = scanner.phrases(tokens)
    .any(phrase => { phrase.has(:tank(tank)) and phrase.has(:verb(meaning)) })

  if tokens[at + 1..] is [:marker(:to), :tank(_) | :sea, ..] { return :source }
  if not is_beside_verb { fail Problem.stray_tank }
  match meaning {
    :fill => :destination
    :discharge => :source
    // In "pumped 5 m3 to APT by FPT line", the later tank isn't the other end.
    :transfer | :valve if tokens[..at].any(token => token is :tank(_)) => fail Problem.stray_tank
    :transfer | :valve => if ends.from is none { :source } else { :destination }
  }
}
