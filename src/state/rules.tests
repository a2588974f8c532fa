import server/saved_state { fake_tx, run_rules }
import ../samples { costs, day }

test "the store only lets an award go if it's recorded as released" {
  awarded = with_promises([samples.cargo("ore", :ore, "B", "C", 8, 9)])
  loss: Loss = each(:released, :rejected, :expired, :withdrawn)
  var after = copy awarded
  after.awards.remove(1)
  losses.record(edit after.losses, 1, loss)
  expect keeps_rules(awarded, after, day(1)) == (loss is :released)
}

test "the store refuses a late award, and the loss of an award" {
  var open = commissioned()
  _ = open.announce(costs, samples.cargo("ore", :ore, "B", "C", 8, 9), day(1))
  var awarded = copy open
  expect awarded.settle(:award, 1, day(1)) == :awarded

  expect keeps_rules(open, awarded, day(2) - 1ms)
  expect not keeps_rules(open, awarded, day(2))
  expect not keeps_rules(commissioned(), awarded, day(1))
  expect not keeps_rules(awarded, open, day(1))
}

test "the store refuses to count bids from an earlier number" {
  expect keeps_rules(State { next_bid: 7 }, State { next_bid: 8 }, day(1))
  expect not keeps_rules(State { next_bid: 7 }, State { next_bid: 6 }, day(1))
}

fn keeps_rules(before: State, after: State, now: Moment) -> Bool {
  var tx = fake_tx("", now)
  run_rules(before, after, edit tx)
  tx.broken_rule is none
}
