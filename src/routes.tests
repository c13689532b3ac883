import ./ship { ship_scanner }

fn route_of(entry: Str, meaning: Meaning) -> Route {
  route(ship_scanner().scan(entry).tokens, meaning)
}

test "from the sea" {
  entry = each("ballasted FPT", "FPT filled from sea", "filled in FPT from 0800 to 09:30 at sea")
  expect route_of(entry, :fill) == Route { from: :sea, to: :tank(0) }
  expect route_of("pumped FPT from the sea", :transfer) == Route { from: :sea, to: :tank(0) }
}

test "to the sea" {
  entry = each("deballasted FPT in port", "pumped out of FPT", "deballasted FPT to correct trim")
  expect route_of(entry, :discharge) == Route { from: :tank(0), to: :sea }
  expect route_of(
    each("pumped FPT overboard", "pumped from FPT to sea", "pumped, FPT to sea"),
    :transfer,
  ) == Route { from: :tank(0), to: :sea }
}

test "from tank to tank" {
  expected = Route { from: :tank(0), to: :tank(1) }
  entry = each(
    "pumped from FPT to APT",
    "pumped into APT ex FPT",
    "pumped, FPT -> APT",
    "pumped APT from FPT",
    "opened APT valve, pumped FPT to APT via 3P",
  )
  expect route_of(entry, :transfer) == expected
  expect route_of("filled APT from FPT", :fill) == expected
  expect route_of("pumped out FPT into APT", :discharge) == expected
}

test "a missing end isn't guessed" {
  expect route_of("ballasted No.9", :fill) fails :no_tank
  expect route_of("pumped into FPT at sea", :transfer) fails :no_source
  expect route_of("pumped FPT", :transfer) fails :no_destination
  expect route_of("ballasted FPT from Aft Paek", :fill) fails :unknown_place
  expect route_of("deballasted FPT to barge", :discharge) fails :unknown_place
}

test "a tank that is only mentioned isn't an end" {
  expect route_of("checked FPT, ballasted No.9", :fill) fails :stray_tank
  expect route_of("opened FPT valve, ballasted No.9", :fill) fails :stray_tank
  expect route_of("pumped to APT by FPT line", :transfer) fails :stray_tank
  expect route_of("pumped FPT APT", :transfer) fails :stray_tank
}

test "ends that conflict are refused" {
  expect route_of("ballasted FPT APT", :fill) fails :several_places
  expect route_of("pumped FPT to APT and to sea", :transfer) fails :several_places
  expect route_of("pumped from FPT to forepeak", :transfer) fails :same_place
  expect route_of("ballasted from FPT to sea", :fill) fails :against_verb
  expect route_of("deballasted from sea to FPT", :discharge) fails :against_verb
}
