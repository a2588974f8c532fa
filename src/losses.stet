// How each lost bid ended, so that a late or repeated request can be told.
import server/store
import ./cargo { BidNumber, Loss }

// An award for a lost bid that's older than these is still refused, but without the reason.
pub const max_losses = 100_000

pub type Losses = store.Table<BidNumber, Loss>

// The oldest is forgotten first, so that the bid that has just ended can always be reported.
pub fn record(edit table: Losses, number: BidNumber, loss: Loss) {
  claim table.row(number) == loss
  claim every other: BidNumber {
    other == number or table.row(other) is none or table.row(other) == (old table).row(other)
  }

  claim table.size() >= (old table).size()
  claim table.size() >= max_losses or table.differs_only_at(old table, number)

  if table.size() >= max_losses {
    for oldest in table.all().limit(1).keys() { table.remove(oldest) }
  }

  table.insert(number, loss)
}

pub fn record_all(edit table: Losses, numbers: [BidNumber], loss: Loss) {
  claim every number: BidNumber {
    table.row(number) is none or table.row(number) == (old table).row(number) or numbers.has(number)
  }

  claim table.size() >= (old table).size()
  claim table.size() >= max_losses or every number: BidNumber {
    if numbers.has(number) or (old table).row(number) is not none { table.row(number) is not none }
  }

  for number in numbers { record(edit table, number, loss) }
}
