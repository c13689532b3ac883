fn two_tanks() -> Ledger {
  Ledger.new([
    Tank { name: "A", aliases: [], capacity: 100, opening: 40 },
    Tank { name: "B", aliases: [], capacity: 50, opening: 0 },
  ])
}

fn Ledger.book(edit self, line: Int, from: Place, to: Place, litres: Litres) {
  @record(Frozen.of(Entry { log: "log", line, text: "" }), Movement { from, to, litres })
}

fn lines_and_levels(steps: [Step]) -> Text {
  steps.map(step => "{step.entry.line}:{step.level}").join(" ")
}

test "each tank has a row for each transfer that touched it" {
  var ledger = two_tanks()
  ledger.book(1, :sea, :tank(0), 30)
  ledger.book(2, :tank(0), :tank(1), 25)
  ledger.book(3, :tank(1), :sea, 5)
  expect lines_and_levels(ledger.accounts[0].history) == "1:70 2:45"
  expect lines_and_levels(ledger.accounts[1].history) == "2:25 3:20"
  expect ledger.from_sea == 30 and ledger.to_sea == 5
}

test "exactly full and exactly empty are in range, and a litre beyond is reported" {
  var ledger = two_tanks()
  ledger.book(1, :sea, :tank(0), 60)
  ledger.book(2, :sea, :tank(0), 1)
  ledger.book(3, :tank(0), :sea, 101)
  ledger.book(4, :tank(0), :sea, 1)
  expect lines_and_levels(ledger.accounts[0].breaches) == "2:101 4:-1"
}

test "one transfer can overdraw one tank and overfill another" {
  var ledger = two_tanks()
  ledger.book(1, :tank(0), :tank(1), 60)
  expect ledger.accounts.map(account => lines_and_levels(account.breaches)) == ["1:-20", "1:60"]
}

test "the largest quantities add up without overflow" {
  var ledger = two_tanks()
  for line in 1..=3 { ledger.book(line, :sea, :tank(1), Int.max_value()) }
  expect ledger.accounts[1].level == i128(Int.max_value()) * 3
}
