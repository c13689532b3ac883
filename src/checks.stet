// Compares each sounding with the level that was computed for its tank.
import ./ledger { Account, Entry }
import ./lists { TankId }
import ./volumes { Litres }

// How far a sounding may be from the computed level, as a percentage of the tank's capacity.
pub type Tolerance = Int where 0 <= it <= 100

pub data Sounding { tank: TankId, litres: Litres }

pub data Check {
  entry: Frozen<Entry>,
  sounding: Sounding,
  computed: i128,
  difference: i128,
  new: i128,  // The part of the difference that arose since the tank was last sounded.
  is_off: Bool,
}

pub type Checks {
  pub readonly tolerance: Tolerance,
  pub readonly rows: List<Check> = [],
  last_differences: Map<TankId, i128> = Map(),
}
  claim every tank: TankId {
    (@last_differences.get(tank) else 0) == last_difference(@rows, tank)
  }
  claim every at, row in @rows {
    row.new == row.difference - last_difference(@rows[..at], row.sounding.tank)
  }

spec fn last_difference(rows: [Check], tank: TankId) -> Int {
  last = rows.last() else return 0
  if last.sounding.tank == tank {
    last.difference
  } else {
    last_difference(rows[..rows.size - 1], tank)
  }
}

pub fn Checks.new(tolerance: Tolerance) -> Checks { Checks { tolerance } }

// `account` is that of the tank that was sounded.
pub fn Checks.record(edit self, entry: Frozen<Entry>, sounding: Sounding, account: Account) {
  claim @tolerance == old @tolerance
  claim @rows.last() is some(row)
    and @rows == old @rows + [row]
    and is_check_of(row, entry, sounding, account, @tolerance)

  difference = i128(sounding.litres) - account.level
  new = difference - (@last_differences.get(sounding.tank) else 0)
  is_off = difference.abs() > i128(account.tank.capacity) * @tolerance / 100
  @rows.push(Check { entry, sounding, computed: account.level, difference, new, is_off })
  @last_differences[sounding.tank] = difference
}

// The row names its line, and is marked exactly if it's beyond the tolerance, either way.
pub spec fn is_check_of(
  row: Check,
  entry: Frozen<Entry>,
  sounding: Sounding,
  account: Account,
  tolerance: Tolerance,
) -> Bool {
  allowed = account.tank.capacity * tolerance
  row.entry == entry
    and row.sounding == sounding
    and row.computed == account.level
    and row.difference == sounding.litres - account.level
    and row.is_off == not (-allowed <= 100 * row.difference <= allowed)
}
