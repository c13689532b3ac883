test "a tank list is read as a spreadsheet saves it" {
  text = "\u{feff}Name, Capacity_litres ,opening_litres,aliases\r\n"
    + "Fore Peak,\"120,000\",500, FPT ; forepeak;\r\n,,,\r\nAft Peak,900,,\r\n"
  expect read_tanks(text) == [
    Tank { name: "Fore Peak", aliases: ["FPT", "forepeak"], capacity: 120_000, opening: 500 },
    Tank { name: "Aft Peak", aliases: [], capacity: 900, opening: 0 },
  ]
}

test "only a tank's name and capacity are needed" {
  expect read_tanks("capacity_litres,name\n5,A\n")
    == [Tank { name: "A", aliases: [], capacity: 5, opening: 0 }]
}

fn tank_mistake(text: Str) -> Text {
  _ = read_tanks(text) catch e { return e.message }
  "none"
}

test "mistakes in a tank list" {
  header = "name,capacity_litres,opening_litres\n"
  expect tank_mistake("") == "there are no tanks"
  expect tank_mistake(header) == "there are no tanks"
  expect tank_mistake(header + " ,5,0") == "line 2: the tank has no name"
  expect tank_mistake(header + "A,5,5\nB,,0") == "line 3: the tank has no capacity_litres"
  expect tank_mistake(header + "A,5,6") == "line 2: opening_litres is more than capacity_litres"
  expect tank_mistake(header + "A,5,-1")
    == "line 2: opening_litres is '-1', which isn't a whole number of litres"
  expect tank_mistake(header + "A,1,200,0")
    == "line 2: a row has a different number of cells than the header"
  expect tank_mistake("name,capacity_litres,openng\nA,5,5")
    == "unknown column 'openng'; the columns are name, aliases, capacity_litres, opening_litres"
}

test "a verb without a meaning is a transfer" {
  expect read_verbs("\u{feff}# pumps\r\npumped out , Discharge\r\n\r\nshifted\r\n") == [
    Verb { wording: "pumped out", meaning: :discharge },
    Verb { wording: "shifted", meaning: :transfer },
  ]
}

test "mistakes in a verb list" {
  expect read_verbs("# none\n") fails Mistake { message: "there are no verbs" }
  expect read_verbs(",fill") fails Mistake { message: "line 1: there is no verb before the comma" }
  expect read_verbs("\nfilled, in") fails Mistake {
    message: "line 2: 'in' should be fill, discharge, transfer, valve, sounding or ignore",
  }
}
