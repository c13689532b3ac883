// Writes logs from known operations and soundings, and checks the report against a model.
import server/scenarios
import /src/main { with_tool }
import ./harness { common, section_of, transfers_in }

table End   | name_in_report: Str | typed: Str       | capacity: Int | opening: Int {
  sea       | "sea"               | "the sea"        | 0             | 0
  fore      | "FPT"               | "fore peak"      | 200_000       | 100_000
  bottom    | "No.3 DB"           | "No. 3 DB"       | 300_000       | 0
  port_side | "No.3 DB Port"      | "no.3 db (port)" | 300_000       | 0
}

type Wording = quantity_first | quantity_last | destination_first | cancelled | no_unit
type Amount = Int where 1 <= it <= 7
data Operation { from: End, to: End, amount: Amount, wording: Wording }

fn Operation.litres(self) -> Int { @amount * 50_000 }

fn Operation.entry(self) -> Text {
  (from, to, litres) = (@from.typed, @to.typed, @litres())
  match @wording {
    :quantity_first => "0800 Pumped {litres / 1000} m3 from {from} to {to}"
    :quantity_last => "Transferred from {from} into {to}, {litres.with_commas()} ltrs."
    :destination_first => "{litres}L pumped to {to} ex {from}"
    :cancelled => "Pumped {litres} L from {from} to {to} - cancelled"
    :no_unit => "Pumped {litres} from {from} to {to}"
  }
}

fn Operation.counts(self) -> Bool { @from != @to and @wording is not (:cancelled | :no_unit) }

test "the report matches the operations that were logged" (log: [Operation]) with scenarios {
  var transfers = List<Text>(), unresolved = List<Text>()
  for index, op in log {
    if op.counts() {
      ends = "{op.from.name_in_report} {op.to.name_in_report}"
      transfers.push("log:{index + 1} {op.litres().with_commas()} {ends}")
    } else {
      unresolved.push("log:{index + 1}")
      unresolved.push("\"{op.entry()}\"")
    }
  }

  with_tool(() => {
    run = common.run(log.map(op => op.entry()))
    expect transfers_in(run.stdout) == transfers
    expect section_of(run.stdout, "Unresolved").map(row => "{row.cut_text(": ").0}") == unresolved

    var breaches = List<Text>()
    for tank in End.all[1..] {
      (rows, reported) = expected_history(log, tank)
      expect section_of(run.stdout, "Tank {tank.name_in_report} (")[2..] == rows
      breaches.extend(reported)
    }

    expect section_of(run.stdout, "Levels out of range") == breaches
    expect section_of(run.stdout, "Water balance") == expected_balance(log)

    counts = [
      "{log.size.with_noun("entry", "entries")} read: ",
      "{transfers.size.with_noun("transfer", "transfers")}, ",
      "{unresolved.size / 2} unresolved, ",
      "{(breaches.size / 2).with_noun("level", "levels")} out of range, ",
      "0 soundings, 0 off.",
    ]
    expect run.stdout.ends_with("\n\n{counts.join("")}\n")
    expect run.exit_code == if unresolved.is_empty() and breaches.is_empty() { 0 } else { 1 }
  })
}

fn expected_balance(log: [Operation]) -> List<Text> {
  opening = End.all.sum(end => end.opening)
  taken = log.sum(op => if op.counts() and op.from is :sea { op.litres() } else { 0 })
  discharged = log.sum(op => if op.counts() and op.to is :sea { op.litres() } else { 0 })
  [
    "On board at the start {opening.with_commas()} L",
    "Taken from the sea {taken.with_commas()} L",
    "Discharged to the sea {discharged.with_commas()} L",
    "On board at the end {(opening + taken - discharged).with_commas()} L",
  ]
}

// Returns the rows of a tank's history, and its lines under "Levels out of range".
fn expected_history(log: [Operation], tank: End) -> (List<Text>, List<Text>) {
  var level = tank.opening, rows = List<Text>(), reported = List<Text>()
  for index, op in log {
    if not op.counts() or (op.from != tank and op.to != tank) { continue }

    level += if op.to == tank { op.litres() } else { -op.litres() }
    (line, moved, now) = ("log:{index + 1}", op.litres().with_commas(), level.with_commas())
    var row = if op.to == tank {
      "{line} +{moved} {now} from {op.from.name_in_report}"
    } else {
      "{line} -{moved} {now} to {op.to.name_in_report}"
    }

    (gap, fault) = if level < 0 {
      (-level, "below zero")
    } else {
      (level - tank.capacity, "over capacity")
    }

    if gap > 0 {
      row.add(", {fault.upper_ascii()}")
      reported.push("{line}: leaves {tank.name_in_report} {gap.with_commas()} L {fault}")
      reported.push("\"{op.entry()}\"")
    }

    rows.push(row)
  }

  (rows, reported)
}

// A sounding is a whole percentage of the capacity from the level, give or take a litre.
type Percent = Int where -3 <= it <= 3
type Nudge = Int where -1 <= it <= 1
type Event = moved(Operation) | sounded(End, Percent, Nudge)

fn with_sign(litres: Int) -> Text { "{if litres > 0 { "+" } else { "" }}{litres.with_commas()}" }

test "the soundings match a model, and change nothing else" (events: [Event], percent: Percent)
    with scenarios {
  tolerance = percent.abs()
  var levels = End.all.map(end => end.opening), previous = End.all.map(_ => 0)
  var log = List<Text>(), without = List<Text>(), rows = List<Text>()
  for event in events {
    without.push(if event is :moved(op) { op.entry() } else { "Pilot away" })
    match event {
      :moved(op) => {
        log.push(op.entry())
        if op.counts() {
          levels[Int(op.from)] -= op.litres()
          levels[Int(op.to)] += op.litres()
        }
      }
      :sounded(:sea, _, _) => log.push("Gauged the sea")
      :sounded(tank, away, nudge) => {
        level = levels[Int(tank)]
        litres = max(level + tank.capacity / 100 * away + nudge, 0)
        log.push("Gauged {tank.typed}: {litres} ltrs")
        figures = "{litres.with_commas()} {level.with_commas()} {with_sign(litres - level)}"
        new = with_sign(litres - level - replace(edit previous[Int(tank)], litres - level))
        mark = if (litres - level).abs() > tank.capacity / 100 * tolerance { " OFF" } else { "" }
        rows.push("log:{log.size} {tank.name_in_report} {figures} {new}{mark}")
      }
    }
  }

  with_tool(() => {
    unsounded = common.run(without)
    run = common.run(log, "--tolerance {tolerance} log")
    expect section_of(run.stdout, "Soundings").filter(row => row.starts_with("log:")) == rows
    for title in ["Transfers", "Tank FPT", "Tank No.3 DB Port", "Levels", "Unresolved", "Water"] {
      expect section_of(run.stdout, title) == section_of(unsounded.stdout, title)
    }

    off = rows.count(row => row.ends_with("OFF"))
    expect run.stdout.ends_with(", {rows.size.with_noun("sounding", "soundings")}, {off} off.\n")
    expect run.exit_code == if off > 0 { 1 } else { unsounded.exit_code }
  })
}
