// The water accounts: every transfer, and what it did to each tank.
import ./lists { Tank, TankId }
import ./volumes { Litres }

// One line of a log. Lines are counted from 1.
pub data Entry { log: Text, line: Int, text: Text }

pub type Place = sea | tank(TankId)
pub data Movement { from: Place, to: Place, litres: Litres } where from != to
pub data Transfer { entry: Frozen<Entry>, movement: Movement }

// A row of a tank's history. `other` is where the water came from or went. Levels and totals are
// i128s, so that no sum of the quantities in a log can overflow.
pub data Step { entry: Frozen<Entry>, other: Place, change: Int, level: i128 }

pub type Account {
  pub readonly tank: Tank,
  pub readonly level: i128,
  pub readonly history: List<Step> = [],
  pub readonly breaches: List<Step> = [],  // The steps that are reported as out of range.
}
  claim @level == @tank.opening + @history.sum(step => step.change)
  claim every at, step in @history {
    step.level == step.change + if at == 0 { @tank.opening } else { @history[at - 1].level }
  }
  claim @level == if @history.last() is some(step) { step.level } else { @tank.opening }
  claim @breaches == @history.filter(step => step.level < 0 or step.level > @tank.capacity)

fn Account.post(edit self, entry: Frozen<Entry>, other: Place, change: Int) {
  claim @tank == old @tank and @level == old @level + change
  claim @history == old @history + [Step { entry, other, change, level: @level }]

  @level += change
  step = Step { entry, other, change, level: @level }
  @history.push(step)
  if not 0 <= @level <= @tank.capacity { @breaches.push(step) }
}

pub type Ledger {
  pub readonly accounts: List<Account>,  // In the order of the tank list.
  pub readonly transfers: List<Transfer> = [],
  pub readonly from_sea: i128 = 0,
  pub readonly to_sea: i128 = 0,
}
  // The water on board changes only by what came from the sea or went to it.
  claim @accounts.sum(account => account.level)
    == @accounts.sum(account => account.tank.opening) + @from_sea - @to_sea
  claim @from_sea == @transfers.sum(transfer => taken_from(:sea, transfer.movement))
  claim @to_sea == @transfers.sum(transfer => put_into(:sea, transfer.movement))

  // A tank's history has a row for each of its transfers, in order, and no others.
  claim every id, account in @accounts {
    account.history.map(step => (step.entry, step.other, step.change))
      == @transfers.flat_map(transfer => rows_for(:tank(id), transfer))
  }

// The entry, the other end and the change that a transfer gives one place.
spec fn rows_for(place: Place, transfer: Transfer) -> [(Frozen<Entry>, Place, Int)] {
  movement = transfer.movement
  if movement.from == place { return [(transfer.entry, movement.to, -movement.litres)] }
  if movement.to == place { [(transfer.entry, movement.from, movement.litres)] } else { [] }
}

spec fn taken_from(place: Place, movement: Movement) -> Int {
  if movement.from == place { movement.litres } else { 0 }
}

spec fn put_into(place: Place, movement: Movement) -> Int {
  if movement.to == place { movement.litres } else { 0 }
}

pub fn Ledger.new(tanks: [Tank]) -> Ledger {
  claim result.transfers.is_empty() and result.accounts.size == tanks.size
  claim every id in 0..tanks.size {
    result.accounts[id].tank == tanks[id] and result.accounts[id].history.is_empty()
  }

  Ledger { accounts: tanks.map(tank => Account { tank, level: tank.opening }) }
}

// Books the movement in full, even if that leaves a tank out of range.
pub fn Ledger.record(edit self, entry: Frozen<Entry>, movement: Movement) {
  claim @transfers == old @transfers + [Transfer { entry, movement }]
  claim @accounts.size == old @accounts.size

  // One tank loses exactly what the other gains, and no other tank changes.
  claim every id in 0..@accounts.size {
    @accounts[id].level
      == (old @accounts)[id].level + put_into(:tank(id), movement) - taken_from(:tank(id), movement)
  }

  // A level changes only with a new row in that tank's history, which names this entry.
  claim every id in 0..@accounts.size {
    @accounts[id] == (old @accounts)[id]
      or has_one_more_step((old @accounts)[id], @accounts[id], entry)
  }

  match movement.from {
    :sea => @from_sea += movement.litres
    :tank(id) => @accounts[id].post(entry, movement.to, -movement.litres)
  }

  match movement.to {
    :sea => @to_sea += movement.litres
    :tank(id) => @accounts[id].post(entry, movement.from, movement.litres)
  }

  @transfers.push(Transfer { entry, movement })
}

spec fn has_one_more_step(before: Account, after: Account, entry: Frozen<Entry>) -> Bool {
  step = after.history.last() else return false
  after.tank == before.tank and after.history == before.history + [step] and step.entry == entry
}
