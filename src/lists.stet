// The officer's two lists: the tanks, and the verbs and ignored words.
import csv
import ./volumes { Litres }

pub data Tank { name: Text, aliases: List<Text>, capacity: Litres, opening: Litres }
  where opening <= capacity

// A tank's position in the tank list.
pub type TankId = Size

// What a verb says about where the water went.
pub type Meaning =
  | fill       // into a tank, from the sea unless the entry names another tank
  | discharge  // out of a tank, to the sea unless the entry names another tank
  | transfer   // the entry has to name both ends
  | valve      // may be logged without any water moving
  | sounding   // tanks were measured, and no water moved
  | ignore     // not a verb, but a word that marks another liquid

pub data Verb { wording: Text, meaning: Meaning }

// What is wrong with a list, in words for the officer.
pub data Mistake { message: Text }

const tank_columns: List<Text> = ["name", "aliases", "capacity_litres", "opening_litres"]

// Reads a CSV file that has a header row.
pub fn read_tanks(text: Str) -> List<Tank> {
  tanks = read_tank_rows(text) catch csv.ParseError(e) {
    fail at_line(e.line, "{e.kind.message()}")
  }

  if tanks.is_empty() { fail Mistake { message: "there are no tanks" } }
  tanks
}

fn read_tank_rows(text: Str) -> List<Tank> {
  var rows = csv.named_reader(text, ',')
  rows.rename_columns(name => name.trim().lower_ascii())

  // If other columns were skipped, a misspelled opening_litres would leave every tank empty.
  if rows.names.first_where(name => not tank_columns.has(name)) is some(name) {
    fail Mistake { message: "unknown column '{name}'; the columns are {tank_columns.join(", ")}" }
  }

  var tanks = List<Tank>()
  while rows.next() {
    if rows.row.all(cell => cell.is_blank()) { continue }
    tanks.push(read_tank(rows))
  }

  tanks
}

fn read_tank(row: csv.Reader) -> Tank {
  name = cell(row, "name") else fail at_line(row.line, "the tank has no name")
  capacity =
    litres_in(row, "capacity_litres") else fail at_line(row.line, "the tank has no capacity_litres")
  opening = litres_in(row, "opening_litres") else 0
  if opening > capacity {
    fail at_line(row.line, "opening_litres is more than capacity_litres")
  }

  var aliases = List<Text>()
  for alias in (cell(row, "aliases") else "").split(';') {
    if not alias.is_blank() { aliases.push(alias.trim()) }
  }

  Tank { name, aliases, capacity, opening }
}

// Returns none if the column is missing or the cell is blank.
fn cell(row: csv.Reader, column: Str) -> Text? {
  text = try row.get(column)
  if text.is_blank() { none } else { text.trim() }
}

fn litres_in(row: csv.Reader, column: Str) -> Litres? {
  number = try cell(row, column)
  volumes.to_litres(number, :litres)
    else fail at_line(row.line, "{column} is '{number}', which isn't a whole number of litres")
}

// Reads one verb from each line, which a comma and its meaning may follow.
pub fn read_verbs(text: Str) -> List<Verb> {
  var verbs = List<Verb>()
  for index, line in text.trim_prefix("\u{feff}").lines() {
    if line.is_blank() or line.trim().starts_with("#") { continue }
    (wording, after_comma) = line.cut(',')
    if wording.is_blank() { fail at_line(index + 1, "there is no verb before the comma") }

    word = (after_comma else "transfer").trim()
    meaning = Meaning.from_name(word.lower_ascii()) else fail at_line(
      index + 1,
      "'{word}' should be fill, discharge, transfer, valve, sounding or ignore",
    )
    verbs.push(Verb { wording: wording.trim(), meaning })
  }

  if verbs.is_empty() { fail Mistake { message: "there are no verbs" } }
  verbs
}

fn at_line(line: Int, message: Str) -> Mistake { Mistake { message: "line {line}: {message}" } }
