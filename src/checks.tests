import ./ledger { Ledger }
import ./lists { Tank }

// The rows for soundings of two tanks, each of which has this capacity and level.
fn rows_for(
  capacity: Litres,
  level: Litres,
  tolerance: Tolerance,
  soundings: [(TankId, Litres)],
) -> List<Check> {
  account = Ledger.new([Tank { name: "A", aliases: [], capacity, opening: level }]).accounts[0]
  var checks = Checks.new(tolerance)
  for (tank, litres) in soundings {
    checks.record(
      Frozen.of(Entry { log: "log", line: 1, text: "" }),
      Sounding { tank, litres },
      account,
    )
  }

  checks.rows
}

test "a tolerance that isn't a whole number of litres isn't rounded up" {
  rows = rows_for(199, 100, 1, [(0, 98), (0, 99), (0, 101), (0, 102)])
  expect rows.map(row => row.is_off) == [true, false, false, true]
}

test "what is new goes by the same tank's last sounding" {
  rows = rows_for(200, 100, 1, [(0, 105), (1, 90), (0, 105), (1, 100), (0, 0)])
  expect rows.map(row => row.new) == [5, -10, 0, 10, -105]
}

test "the largest tank and sounding don't overflow" {
  most = Int.max_value()
  expect rows_for(most, 0, 100, [(0, most)])[0].is_off == false
  expect rows_for(most, most, 99, [(0, 0)])[0].is_off
}
