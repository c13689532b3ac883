import ./entries { aft, fore, moves, reading_of }
import ./logged_operations { Logged }
import ./ship { ship_scanner }

test "the three kinds of transfer" {
  expect reading_of("0800 Ballasted FPT 50 m3 at 200 m3/h") == moves(:sea, fore, 50_000)
  expect reading_of("Opened valves, pumped out 1,200 L from APT") == moves(aft, :sea, 1200)
  expect reading_of("Transferred 0.5 m3 FPT to APT.") == moves(fore, aft, 500)
}

test "an entry with no tank, verb or volume is unrelated" {
  expect reading_of(each("", "Wind NW 5, sea moderate", "Loaded 5000 t of grain")) == :unrelated
}

test "a misspelling doesn't hide an entry" {
  expect reading_of("Balasted FPT") == :unresolved(:no_verb)
  expect reading_of("Balasted frepeak 50 m3") == :unresolved(:no_verb)
  expect reading_of("Ballasted frepeak 50 m3") == :unresolved(:no_tank)
  expect reading_of("Ballasted frepeak") == :unresolved(:no_quantity)
}

test "a valve entry moves water only if it has a quantity and both ends" {
  expect reading_of("Opened FPT suction") == :valve_only
  expect reading_of("Opened crossover, 5 m3 from FPT to APT") == moves(fore, aft, 5000)
  expect reading_of("Opened FPT 5 m3") == :unresolved(:no_destination)
}

// The claims about what is booked would hold if nothing ever were. So this writes entries from
// known movements, and expects to get those back.
test "clear wordings are booked as they were meant" (first: Logged, others: [Logged]) {
  scanner = ship_scanner()
  logged = [first] + others
  for joint in ["; ", ", then ", " and 0900 "] {
    entry = "0800 " + logged.map(operation => operation.text()).join(joint)
    expect (entry, interpret(scanner.scan(entry)))
      == (entry, :resolved(logged.map(operation => operation.movement())))
  }
}

test "a sounding verb is about ballast only with a tank or a volume" {
  expect reading_of(each("Gauged", "Draught not gauged", "Gauged 5 t", "Gauged bilges, nil"))
    == :unrelated
  expect reading_of(each("Gauged FPT", "Gauged fresh water 5 m3")) == :unresolved(:unclear_sounding)
}
