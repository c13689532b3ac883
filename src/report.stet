// The report that is shown to the inspectors.
import printf
import unicode
import ./ledger { Account, Entry, Ledger, Place, Step }
import ./volumes { grouped }
import ./voyage { Voyage }

// Passes the report to `add` a section at a time.
pub fn write<E>(voyage: Voyage, shows_soundings: Bool, add: fn([u8]) fails E) {
  book = voyage.ledger
  add(section("Transfers", transfers(book)))
  for account in book.accounts {
    title = "Tank {account.tank.name} (capacity {grouped(account.tank.capacity)} L)"
    add(section(title, history(book, account)))
  }

  if shows_soundings { add(section("Soundings", soundings(voyage))) }
  add(section("Levels out of range", breaches(book)))
  add(
    section(
      "Unresolved entries",
      voyage.unresolved.map(item => quoted(item.entry, item.problem.message())).join(""),
    )
  )
  add(
    section(
      "Valve entries with no quantity",
      voyage.valve_entries.map(entry => "{line_name(entry)}: {printable(entry.text)}\n").join(""),
    )
  )
  add(section("Water balance", balance(book)))
  add(summary(voyage, shows_soundings))
}

fn section(title: Str, body: Str) -> Text {
  var text = "{printable(title)}\n"
  if body.is_empty() { text.add("  none\n") }
  for line in body.lines() { text.add("  {line}\n") }
  text + "\n"
}

fn transfers(book: Ledger) -> Text {
  if book.transfers.is_empty() { return "" }

  var rows: List<List<Text>> = [["Line", "Litres", "From", "To"]]
  for transfer in book.transfers {
    movement = transfer.movement
    ends = [place_name(book, movement.from), place_name(book, movement.to)]
    rows.push([line_name(transfer.entry), grouped(movement.litres), ends[0], ends[1]])
  }

  unicode.format_table(rows, [:left, :right])
}

fn history(book: Ledger, account: Account) -> Text {
  var rows: List<List<Text>> = [
    ["Line", "Change", "Level"],
    ["opening", "", grouped(account.tank.opening)],
  ]
  for step in account.history {
    rows.push([
      line_name(step.entry),
      signed(step.change),
      grouped(step.level),
      remark(book, account, step),
    ])
  }

  unicode.format_table(rows, [:left, :right, :right])
}

fn remark(book: Ledger, account: Account, step: Step) -> Text {
  direction = if step.change > 0 { "from" } else if step.change < 0 { "to" } else { "with" }
  warning = if step.level < 0 {
    ", BELOW ZERO"
  } else if step.level > account.tank.capacity {
    ", OVER CAPACITY"
  } else {
    ""
  }

  "{direction} {place_name(book, step.other)}{warning}"
}

fn soundings(voyage: Voyage) -> Text {
  if voyage.checks.rows.is_empty() { return "" }

  var rows: List<List<Text>> = [["Line", "Tank", "Sounded", "Computed", "Difference", "New"]]
  for check in voyage.checks.rows {
    var row: List<Text> = [
      line_name(check.entry),
      place_name(voyage.ledger, :tank(check.sounding.tank)),
      grouped(check.sounding.litres),
      grouped(check.computed),
      signed(check.difference),
      signed(check.new),
    ]
    if check.is_off { row.push("OFF") }
    rows.push(row)
  }

  unicode.format_table(rows, [:left, :left, :right, :right, :right, :right])
}

fn breaches(book: Ledger) -> Text {
  var text = ""
  for account in book.accounts {
    for step in account.breaches {
      gap = if step.level < 0 {
        "{grouped(-step.level)} L below zero"
      } else {
        "{grouped(step.level - account.tank.capacity)} L over capacity"
      }

      text.add(quoted(step.entry, "leaves {printable(account.tank.name)} {gap}"))
    }
  }

  text
}

fn balance(book: Ledger) -> Text {
  rows: List<List<Text>> = [
    ["On board at the start", litres(book.accounts.sum(account => i128(account.tank.opening)))],
    ["Taken from the sea", litres(book.from_sea)],
    ["Discharged to the sea", litres(book.to_sea)],
    ["On board at the end", litres(book.accounts.sum(account => account.level))],
  ]
  unicode.format_table(rows, [:left, :right])
}

fn summary(voyage: Voyage, shows_soundings: Bool) -> Text {
  breach_count = voyage.ledger.accounts.sum(account => account.breaches.size)
  entries = voyage.entry_count.with_noun("entry", "entries")
  booked = voyage.ledger.transfers.size.with_noun("transfer", "transfers")
  unresolved = voyage.unresolved.size.with_commas()
  levels = breach_count.with_noun("level", "levels")
  var text = "{entries} read: {booked}, {unresolved} unresolved, {levels} out of range"
  if shows_soundings {
    rows = voyage.checks.rows
    off = rows.count(row => row.is_off).with_commas()
    text.add(", {rows.size.with_noun("sounding", "soundings")}, {off} off")
  }

  text + ".\n"
}

fn quoted(entry: Entry, reason: Str) -> Text {
  "{line_name(entry)}: {reason}\n  \"{printable(entry.text)}\"\n"
}

fn line_name(entry: Entry) -> Text { "{printable(entry.log)}:{entry.line}" }
fn litres(amount: i128) -> Text { "{grouped(amount)} L" }

fn signed(amount: i128) -> Text {
  if amount > 0 { "+{grouped(amount)}" } else { grouped(amount) }
}

fn place_name(book: Ledger, place: Place) -> Text {
  match place {
    :sea => "sea"
    :tank(id) => book.accounts[id].tank.name
  }
}

// An escape sequence in a log mustn't be able to erase or forge a part of the report.
fn printable(text: Str) -> Text { printf.replace_control_chars(text.replace("\t", " ")) }
