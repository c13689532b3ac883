import ./ship

fn voyage_of(log: [u8]) -> Voyage {
  var voyage = Voyage.new(lists.read_tanks(ship.tank_list), 1)
  reader = ship.ship_reader()
  for index, line in log.split('\n').list() { voyage.add_line(reader, "log", index + 1, line) }
  voyage
}

test "each entry is filed under its own line" {
  voyage = voyage_of("Anchored\n\n Opened APT valve\nBallasted APT 5 m3\nBallasted APT")
  expect voyage.entry_count == 4
  expect voyage.valve_entries.map(entry => entry.text) == ["Opened APT valve"]
  expect voyage.ledger.transfers.map(transfer => transfer.entry.line) == [4]
  expect voyage.unresolved.map(item => (item.entry.line, item.problem)) == [(5, :no_quantity)]
}

test "findings are unresolved entries and levels out of range" {
  expect not voyage_of("Opened APT valve\nBallasted APT 150 m3").has_findings()
  expect voyage_of("Ballasted APT").has_findings()
  expect voyage_of("Deballasted APT 1 L\nBallasted APT 1 L").has_findings()
}

test "a sounding is compared with the level at its line, and doesn't change it" {
  voyage = voyage_of("Gauged APT 1 L\nBallasted APT 5 m3\nGauged APT 1 L, FPT 100 m3")
  expect voyage.checks.rows.map(row => (row.entry.line, row.computed, row.is_off))
    == [(1, 0, false), (3, 5000, true), (3, 100_000, false)]
  expect voyage.ledger == voyage_of("\nBallasted APT 5 m3").ledger
  expect voyage.has_findings() and not voyage_of("Gauged APT 1 L").has_findings()
}

test "a line in another encoding is listed" {
  latin_1 = concat(["Ballasted APT 5 m", [u8(0xb3)]])
  utf_16 = "Ballasted APT 5 m3".bytes.flat_map(byte => [byte, 0])
  old_mac = copy "Anchored\rBallasted APT 5 m3".bytes
  expect voyage_of(each(latin_1, utf_16, old_mac)).unresolved.map(item => item.problem)
    == [:not_text]
}

test "an ignored word doesn't hide a line that isn't plain text" {
  log = copy "Bunkered 300 m3\rBallasted APT 5 m3".bytes
  expect voyage_of(log).unresolved.map(item => item.problem) == [:not_text]
}

test "a damaged series is still booked, checked or listed" (
  position: u8,
  byte: u8,
  inserted: Text,
) {
  var entry = copy each(
    "Filled FPT 5 L, No.3 DB = 6 L; APT and 3P, 7 L each deballasted",
    "Gauged FPT 4.2 m (5 L), No.3 DB empty & APT gauged nil",
  ).bytes
  at = Int(position) % entry.size
  entry[at] = byte
  var voyage = Voyage.new(lists.read_tanks(ship.tank_list), 1)
  voyage.add_line(ship.ship_reader(), "log", 1, concat([entry[..at], inserted, entry[at..]]))
  outcomes = [voyage.ledger.transfers.size, voyage.checks.rows.size, voyage.unresolved.size]
  expect outcomes.count(size => size > 0) == 1
}

test "a damaged entry is still booked or listed" (position: u8, byte: u8, inserted: Text) {
  var entry = copy "08:00 Pumped 1,200.5 m³ from No. 3 DB to FPT; filled APT 5 L".bytes
  at = Int(position) % entry.size
  entry[at] = byte
  var voyage = Voyage.new(lists.read_tanks(ship.tank_list), 1)
  voyage.add_line(ship.ship_reader(), "log", 1, concat([entry[..at], inserted, entry[at..]]))
  expect voyage.ledger.transfers.is_empty() == (voyage.unresolved.size == 1)
}
