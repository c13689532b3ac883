import ./entries { aft, fore, moves, reading_of }
import ./ledger { Movement, Place }
import ./logged_operations { FewLogged, Logged }
import ./readings { interpret }
import ./ship { ship_scanner }

test "an entry can hold several operations" {
  joint = each("; ", ", then ", ". ", " and ", ";; ")
  expect reading_of("Ballasted FPT, 5 m3{joint}2 m3 pumped FPT to APT{joint}deballasted APT 1 m3")
    == :resolved([
      Movement { from: :sea, to: fore, litres: 5000 },
      Movement { from: fore, to: aft, litres: 2000 },
      Movement { from: aft, to: :sea, litres: 1000 },
    ])
}

test "only a pump verb after a verb and a quantity begins another operation" {
  expect reading_of(each("5 L into FPT, ballasted", "Ballasted FPT 5 L, closed valves"))
    == moves(:sea, fore, 5)
  expect reading_of("Ballasted FPT 5 L, deballasted APT, pumped out 1 L") == :resolved([
    Movement { from: :sea, to: fore, litres: 5 },
    Movement { from: aft, to: :sea, litres: 1 },
  ])
}

fn tanks_moved(logged: [Logged]) -> Set<Place> {
  ends = logged.flat_map(operation => [operation.movement().from, operation.movement().to])
  Set.of(ends.filter(end => end is :tank(_)))
}

test "an operation with no quantity is never lost in one about other tanks" (
  before: FewLogged,
  lost: Logged,
  also_lost: FewLogged,
  next: Logged,
) {
  scanner = ship_scanner()
  run = [lost] + also_lost + [next]
  has_other_tanks = List
    .filled_by(run.size - 1, at => at + 1)
    .any(cut => tanks_moved(run[..cut]) != tanks_moved(run[cut..]))
  texts = before.map(operation => operation.text())
    + run[..run.size - 1].map(operation => operation.unmeasured())
    + [next.text()]
  for joint in ["; ", ". ", ", then ", " and 0900 "] {
    entry = texts.join(joint)
    expect (entry, interpret(scanner.scan(entry)) == :unresolved(:no_quantity))
      == (entry, has_other_tanks)
  }
}

test "an operation can be told twice, if its quantity comes last" (logged: Logged) {
  entry = "{logged.unmeasured()}. {logged.text()}"
  expect (entry, reading_of(entry)) == (entry, :resolved([logged.movement()]))
}

// Each movement as its ends' positions in the tank list, with s for the sea.
fn ends_in(entry: Str) -> Text {
  :resolved(movements) = reading_of(entry) else return "unresolved"
  movements
    .map(movement => {
      ends = [movement.from, movement.to].map(end => if end is :tank(id) { "{id}" } else { "s" })
      ends.join(">")
    })
    .join(" ")
}

test "the halves of an operation are compared with all the tanks of its series" {
  expect ends_in("Stopped, deballasted. Pumped out FPT 5 L, APT 6 L") == "0>s 1>s"
  expect reading_of("Deballasted FPT and APT. Pumped out FPT 5 L, APT 6 L")
    == :unresolved(:stray_tank)
  entry = each(
    "Ballasted FPT. Pumped from FPT to APT and 3P, 5 L each",
    "Deballasted FPT. Pumped out FPT 5 L, APT 6 L",
    "Filled FPT 5 L, APT 6 L; deballasted 3P; pumped 1 L into APT",
  )
  expect reading_of(entry) == :unresolved(:no_quantity)
}

// A series is followed by the verb of another operation.
test ends_in {
  "Filled FPT 5 L, APT 6 L; 3P 7 L deballasted"                     => "s>0 s>1 3>s"
  "Filled FPT 5 L; APT 6 L and 3P 7 L deballasted"                  => "s>0 1>s 3>s"
  "Filled FPT 5 L. APT 6 L, 3P 7 L deballasted"                     => "s>0 1>s 3>s"
  "Filled FPT 5 L; APT and 3P, 7 L each deballasted"                => "s>0 1>s 3>s"
  "Deballasted FPT 5 L, 3P 6 L; No.3 DB 7 L pumped to APT"          => "0>s 3>s 2>1"
  "Pumped 5 L from FPT to APT; 3P and FPT 5 L each deballasted"     => "0>1 3>s 0>s"
  "Filled FPT 5 L, APT 6 L deballasted, filled 3P/FPT 7 L each"     => "s>0 1>s s>3 s>0"
  "Filled FPT 5 L, APT 6 L, 3P 7 L deballasted"                     => "unresolved"
  "Filled FPT 5 L; APT 6 L; 3P 7 L deballasted"                     => "unresolved"
  "Deballasted FPT 5 L, 3P 6 L, No.3 DB 7 L pumped to APT"          => "unresolved"
  "Pumped 5 L from FPT to APT, 3P and No.3 DB 5 L each deballasted" => "unresolved"
}
