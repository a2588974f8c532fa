// Whether there's memory enough to take an award. Past bids stay in memory, so it runs out in the
// end. The runtime stops a change at 75% of the limit, and each test here leaves it room below
// that.
//
// What's in use varies a little from one start to the next, and verdicts add to it. So each stage
// allows more than the one before: a bid needs room below 70%, a start below 72%, and another start
// in the same limit below 74%. test/memory.sh and slow/past_bids.sh try these on the built program.
import serving
import server/config
import ./ship { Ship }

// This is for a new store. Most of it is for the chart, which is part of the plan, so the store
// copies it several times in each change.
pub fn has_room_for_chart(ship: Ship) -> Bool {
  chart_copies = 10
  for_bids_and_callers = 16 << 20
  config.has_memory_for_growth(chart_copies * ship.chart_bytes() + for_bids_and_callers)
}

// What one change needs, beside the saved data, when the plan has this many bids.
fn change_bytes(ship: Ship, bids: Size) -> Int {
  plan_copies = 7
  bid_bytes = 700
  for_copies = plan_copies * (ship.chart_bytes() + bids * bid_bytes)

  // The store's own work, such as rewriting its log, can crowd out any change but a small one.
  for_copies + min(for_copies, 2 << 20)
}

pub fn has_room_to_bid(ship: Ship, bids: Size) -> Bool {
  claim if result { config.has_memory_for_growth returned true }

  config.has_memory_for_growth(change_bytes(ship, bids))
}

// Call this once the saved data has been read.
pub fn has_room_to_start(ship: Ship, bids: Size, has_run_in_it: Bool) -> Bool {
  not serving.lasts_past(if has_run_in_it { 74 } else { 72 }, change_bytes(ship, bids) / 4_096)
}
