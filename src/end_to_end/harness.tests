// Ships to run the tool for, and ways to read its report. A run has to be inside main's
// `with_tool`.
import server/scenarios { CommandResult, run_command, write_file }
import /src/ship

// The text of a ship's two lists.
pub data Ship { tanks: Text, verbs: Text }

// The ship that the tests of single modules use too.
pub const common = Ship { tanks: ship.tank_list, verbs: ship.verb_list }

// Two peak tanks, with room for large quantities either way.
pub const peaks = Ship {
  tanks: """
    name,capacity_litres,opening_litres,aliases
    Fore Peak,1000000,400000,FPT
    Aft Peak,500000,100000,APT
    """,
  verbs: """
    ballasted, fill
    ballasting, fill
    took on board, fill
    deballasted, discharge
    deballasting, discharge
    discharged, discharge
    pumped, transfer
    opened, valve
    """,
}

// The same tanks, and a pair of wing tanks.
pub const wings = Ship {
  tanks: """
    {peaks.tanks}
    No.1 WBT Port,600000,400000,1P
    No.1 WBT Stbd,600000,400000,1S
    """,
  verbs: """
    ballasted, fill
    ballasting, fill
    deballasted, discharge
    deballasting, discharge
    discharged, discharge
    stripped, discharge
    pumped, transfer
    transferred, transfer
    opened, valve
    """,
}

pub const sounded_wings =
  wings.with_verbs("sounded, sounding\nsoundings, sounding\ngauged, sounding")

pub fn Ship.with_tanks(self, rows: Str) -> Ship { Ship { ..self, tanks: "{@tanks}\n{rows}" } }
pub fn Ship.with_verbs(self, lines: Str) -> Ship { Ship { ..self, verbs: "{@verbs}\n{lines}" } }

pub fn Ship.write_files(self, log: [Text]) {
  write_file("tanks", @tanks)
  write_file("verbs", @verbs)
  write_file("log", log.join("\n"))
}

// The entries go into a file called "log". `args` is the command line after the two lists.
pub fn Ship.run(self, log: [Text], args: Str = "log") -> CommandResult {
  @write_files(log)
  run_command("--tanks tanks --verbs verbs {args}")
}

pub fn Ship.expect_booked(self, log: [Text], transfers: [Text]) {
  run = @run(log)
  expect transfers_in(run.stdout) == transfers
  expect run.exit_code == 0
}

pub fn Ship.expect_all_unresolved(self, log: [Text], reason: Str) {
  run = @run(log)
  var quoted = List<Text>()
  for index, entry in log { quoted.extend(["log:{index + 1}: {reason}", "\"{entry}\""]) }
  expect section_of(run.stdout, "Transfers").is_empty()
  expect section_of(run.stdout, "Unresolved") == quoted
  expect run.exit_code == 1
}

pub fn refusal(message: Str) -> CommandResult {
  CommandResult { exit_code: 2, stderr: "decklog: {message}\n" }
}

// The lines of a section, with each run of spaces made one.
pub fn section_of(report: Str, title: Str) -> List<Text> {
  body = report.split_text("\n\n").first_where(part => part.starts_with(title))
    else panic("the report has every section")
  body.lines()[1..].map(line => line.words().list().join(" ")).filter(line => line != "none")
}

// The rows of the table of transfers, without its header.
pub fn transfers_in(report: Str) -> List<Text> {
  rows = section_of(report, "Transfers")
  if rows.is_empty() { rows } else { rows[1..] }
}

// Each unresolved entry's line and reason, without its text.
pub fn reasons_in(report: Str) -> List<Text> {
  section_of(report, "Unresolved").filter(row => row.starts_with("log:"))
}
