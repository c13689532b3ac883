// Takes the lines of the logs one by one, and keeps what became of each.
import ./checks { Checks, Sounding, Tolerance }
import ./ledger { Entry, Ledger, Transfer }
import ./lists { Tank }
import ./problems { Problem }
import ./reader { Reader }
import ./readings { Reading }

pub data Unresolved { entry: Frozen<Entry>, problem: Problem }

pub type Voyage {
  pub readonly ledger: Ledger,
  pub readonly checks: Checks,
  pub readonly unresolved: List<Unresolved> = [],
  pub readonly valve_entries: List<Frozen<Entry>> = [],
  pub readonly entry_count: Int = 0,
}

pub fn Voyage.new(tanks: [Tank], tolerance: Tolerance) -> Voyage {
  claim result.ledger.transfers.is_empty() and result.entry_count == 0
  claim result.unresolved.is_empty() and result.valve_entries.is_empty()
  claim result.ledger.accounts.map(account => account.tank) == tanks
  claim result.checks.rows.is_empty() and result.checks.tolerance == tolerance

  Voyage { ledger: Ledger.new(tanks), checks: Checks.new(tolerance) }
}

// The reader has to come from the same tank list as the voyage.
pub fn Voyage.add_line(edit self, reader: Reader, log: Str, line: Int, bytes: [u8]) {
  // Whatever is booked or listed has this log's name, this line's number and this line's text.
  spec entry = Frozen.of(Entry { log, line, text: bytes.trim().utf8_lossy() })
  claim if bytes.trim().is_empty() {
    identical(self, old self)
  } else if bytes.utf8() is none or bytes.has(0) or bytes.trim().has('\r') {
    is_filed(old self, self, entry, :unresolved(:not_text))
  } else {
    is_filed(old self, self, entry, reader.read(entry.text))
  }

  // An entry about another liquid moves no water, and gives the officer nothing to explain.
  claim if is_plain_text(bytes) and reader.is_about_other_liquid(entry.text) {
    @ledger == old @ledger and @has_findings() == old @has_findings()
  }

  claim @entry_count == old @entry_count + if bytes.trim().is_empty() { 0 } else { 1 }

  text = bytes.trim().utf8_lossy()
  if text.is_empty() { return }

  @entry_count += 1
  reading = if is_plain_text(bytes) { reader.read(text) } else { :unresolved(:not_text) }

  @file(Frozen.of(Entry { log, line, text }), reading)
}

// A log in UTF-16 would match no word at all, and so would pass for a voyage without ballasting.
// One whose lines end in CR alone would be read as a single entry.
fn is_plain_text(bytes: [u8]) -> Bool {
  bytes.utf8() is not none and not bytes.has(0) and not bytes.trim().has('\r')
}

fn Voyage.file(edit self, entry: Frozen<Entry>, reading: Reading) {
  claim is_filed(old self, self, entry, reading)

  match reading {
    :unrelated => {}
    :valve_only => @valve_entries.push(entry)
    :unresolved(problem) => @unresolved.push(Unresolved { entry, problem })
    :resolved(movements) => for movement in movements { @ledger.record(entry, movement) }
    :sounded(soundings) => for sounding in soundings {
      @checks.record(entry, sounding, @ledger.accounts[sounding.tank])
    }
  }
}

spec fn is_filed(before: Voyage, after: Voyage, entry: Frozen<Entry>, reading: Reading) -> Bool {
  // Each movement is booked once, under the entry that it was read from.
  is_booked = if reading is :resolved(movements) {
    after.ledger.transfers
      == before.ledger.transfers + movements.map(movement => Transfer { entry, movement })
  } else {
    after.ledger == before.ledger
  }

  // An entry that moves no water is listed, unless it isn't about ballast.
  unresolved: [Unresolved] = if reading is :unresolved(problem) {
    [Unresolved { entry, problem }]
  } else {
    []
  }

  valve_entries: [Frozen<Entry>] = if reading is :valve_only { [entry] } else { [] }
  is_booked
    and is_checked(
      before,
      after.checks,
      entry,
      if reading is :sounded(soundings) { soundings } else { [] },
    )
    and after.unresolved == before.unresolved + unresolved
    and after.valve_entries == before.valve_entries + valve_entries
}

// Each sounding gets one row, which compares it with its own tank's level at that line.
spec fn is_checked(
  before: Voyage,
  after: Checks,
  entry: Frozen<Entry>,
  soundings: [Sounding],
) -> Bool {
  (earlier, tolerance) = (before.checks.rows, before.checks.tolerance)
  after.tolerance == tolerance
    and after.rows.size == earlier.size + soundings.size
    and after.rows[..earlier.size] == earlier
    and every at, sounding in soundings {
      before.ledger.accounts.get(sounding.tank) is some(account)
        and checks.is_check_of(after.rows[earlier.size + at], entry, sounding, account, tolerance)
    }
}

// Whether the officer has something to explain.
pub fn Voyage.has_findings(self) -> Bool {
  claim result
    == (not @unresolved.is_empty()
      or (any row in @checks.rows { row.is_off })
      or any account in @ledger.accounts {
        any step in account.history { step.level < 0 or step.level > account.tank.capacity }
      })

  not @unresolved.is_empty()
    or @checks.rows.any(row => row.is_off)
    or @ledger.accounts.any(account => not account.breaches.is_empty())
}
