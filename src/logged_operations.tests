// Operations for tests to generate, each with its text and the movement that it records.
import ./ledger { Movement }
import ./volumes { Litres }

// Clear ways to log an operation. A is the source, B the destination and Q the quantity.
pub table Wording | typed: Str                            | from_sea: Bool | to_sea: Bool {
  fill            | "Ballasted B Q"                       | true           | false
  fill_last       | "Q filled in B at 200 m3/h"           | true           | false
  fill_marked     | "Pumped Q from the sea into B"        | true           | false
  discharge       | "A deballasted, Q"                    | false          | true
  discharge_out   | "Pumped out Q from A to correct trim" | false          | true
  overboard       | "Pumped A overboard Q"                | false          | true
  both_marked     | "Transferred Q from A to B"           | false          | false
  reversed        | "Pumped into B ex A, Q"               | false          | false
  arrow           | "Pumped Q, A -> B"                    | false          | false
  source_last     | "Pumped B from A Q"                   | false          | false
  fill_from_tank  | "Filled B with Q fm A"                | false          | false
  out_to_tank     | "Pumped out A into B, Q"              | false          | false
  both_reported   | "Pumped Q from A, Q received in B"    | false          | false
}

pub const tank_names: List<Text> = ["fore peak", "APT", "No. 3 DB", "no.3 db (port)"]

pub type ShipTank = Int where 0 <= it <= 3
pub type Skip = Int where 1 <= it <= 3
pub data Logged { wording: Wording, source: ShipTank, skip: Skip, litres: Litres }

pub fn Logged.destination(self) -> ShipTank { (@source + @skip) % 4 }

pub fn Logged.text(self) -> Text {
  @wording.typed.words()
    .map(word => {
      typed: Text = match word.trim_suffix(",") {
        "A" => tank_names[@source]
        "B" => tank_names[@destination()]
        "Q" => "{@litres.with_commas()} ltrs"
        else => return "{word}"
      }

      if word.ends_with(",") { "{typed}," } else { typed }
    })
    .join(" ")
}

pub fn Logged.unmeasured(self) -> Text { @text().replace("{@litres.with_commas()} ltrs", "") }

pub fn Logged.movement(self) -> Movement {
  Movement {
    from: if @wording.from_sea { :sea } else { :tank(@source) },
    to: if @wording.to_sea { :sea } else { :tank(@destination()) },
    litres: @litres,
  }
}

pub type FewLogged = List<Logged> where it.size <= 2

// Remarks for the end of an entry, so that a word is also tried outside the operations.
pub table Tail | typed: Str {
  nothing      | ""
  alone        | ","
  crew         | ", crew working"
  valve        | ". Closed valves"
  abbreviation | " approx. Pilot away"
}
