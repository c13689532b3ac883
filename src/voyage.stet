// Takes the lines of the logs one by one, and keeps what became of each.
import ./ledger { Entry, Ledger, Transfer }
import ./lists { Tank }
import ./problems { Problem }
import ./readings { Reading }
import ./scanner { Scanner }

pub data Unresolved { entry: Frozen<Entry>, problem: Problem }

pub type Voyage {
  pub readonly ledger: Ledger,
  pub readonly unresolved: List<Unresolved> = [],
  pub readonly valve_entries: List<Frozen<Entry>> = [],
  pub readonly entry_count: Int = 0,
}

pub fn Voyage.new(tanks: [Tank]) -> Voyage { Voyage { ledger: Ledger.new(tanks) } }

// The scanner has to come from the same tank list as the voyage.
pub fn Voyage.add_line(edit self, scanner: Scanner, log: Str, line: Int, bytes: [u8]) {
  text = bytes.trim().utf8_lossy()
  if text.is_empty() { return }

  @entry_count += 1
  reading = if is_plain_text(bytes) {
    readings.interpret(scanner.scan(text))
  } else {
    :unresolved(:not_text)
  }

  @file(Frozen.of(Entry { log, line, text }), reading)
}

// A log in UTF-16 would match no word at all, and so would pass for a voyage without ballasting.
// One whose lines end in CR alone would be read as a single entry.
fn is_plain_text(bytes: [u8]) -> Bool {
  bytes.utf8() is not none and not bytes.has(0) and not bytes.trim().has('\r')
}

fn Voyage.file(edit self, entry: Frozen<Entry>, reading: Reading) {
  // Each movement is booked once, under the entry that it was read from.
  claim if reading is :resolved(movements) {
    @ledger.transfers
      == old @ledger.transfers + movements.map(movement => Transfer { entry, movement })
  } else {
    @ledger == old @ledger
  }

  // An entry that moves no water is listed, unless it isn't about ballast.
  claim @unresolved
    == if reading is :unresolved(problem) {
      old @unresolved + [Unresolved { entry, problem }]
    } else {
      old @unresolved
    }

  claim @valve_entries
    == if reading is :valve_only { old @valve_entries + [entry] } else { old @valve_entries }

  match reading {
    :unrelated => {}
    :valve_only => @valve_entries.push(entry)
    :unresolved(problem) => @unresolved.push(Unresolved { entry, problem })
    :resolved(movements) => for movement in movements { @ledger.record(entry, movement) }
  }
}

// Whether the officer has something to explain.
pub fn Voyage.has_findings(self) -> Bool {
  claim result
    == (not @unresolved.is_empty() or any account in @ledger.accounts {
      any step in account.history { step.level < 0 or step.level > account.tank.capacity }
    })

  not @unresolved.is_empty() or @ledger.accounts.any(account => not account.breaches.is_empty())
}
