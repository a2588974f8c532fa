// Whether there's memory enough to take an award. Past bids stay in memory, so it runs out in the
// end. The runtime stops a change at 75% of the limit, and each check here keeps it below that.
//
// What's in use varies a little from one start to the next, and verdicts add to it. So each stage
// allows more than the one before: a bid has to fit in 70%, a start in 72%, and another start in
// the same limit in 74%.
//
// The sizes here were measured, not derived. test/memory.sh and the scripts in slow/ try them on
// the built program.
import error
import runtime
import serving
import system
import server/config
import server/rules
import ./ship { Ship }
import ./state { database }

// ## What's needed

// The chart is part of the plan, and the store copies the whole plan several times in each change.
// This many have to fit beside the saved data, once that has been read.
const copies_for_a_change = 7

// Before the store is opened, the copies that it keeps aren't in memory yet, so more are counted.
const copies_for_a_store = 10

fn store_bytes(ship: Ship) -> Int {
  for_bids_and_callers = 16 << 20
  copies_for_a_store * ship.chart_bytes() + for_bids_and_callers
}

// What one change needs when the plan has this many bids.
fn change_bytes(ship: Ship, bids: Size) -> Int {
  bid_bytes = 700
  for_copies = copies_for_a_change * (ship.chart_bytes() + bids * bid_bytes)

  // The store's own work, such as rewriting its log, can crowd out any change but a small one.
  for_copies + min(for_copies, 2 << 20)
}

fn is_enough_to_bid(ship: Ship, bids: Size) -> Bool {
  claim if result { config.has_memory_for_growth returned true }

  config.has_memory_for_growth(change_bytes(ship, bids))  // This allows 70%.
}

const page_bytes = 4_096  // `serving.lasts_past` counts memory in pages.

fn is_enough_to_start(ship: Ship, bids: Size, has_started_in_it: Bool) -> Bool {
  percent = if has_started_in_it { 74 } else { 72 }
  not serving.lasts_past(percent, change_bytes(ship, bids) / page_bytes)
}

// ## The checks

// Call this before the store is opened, so that a chart that's too large is never saved.
pub fn check_for_chart(ship: Ship) {
  if not config.has_memory_for_growth(store_bytes(ship)) {
    fail cannot_start("raise STET_MEMORY, or shorten \"miles\"")
  }
}

// Call this once the saved data has been read.
pub fn check_for_saved_bids(ship: Ship) {
  saved = database.state()
  has_started_in_it = runtime.read(:memory_limit) is some(limit) and saved.has_tight_limit(limit)
  if not is_enough_to_start(ship, saved.plan_size(), has_started_in_it) {
    fail cannot_start("raise STET_MEMORY, since past bids are kept in memory")
  }
}

fn cannot_start(advice: Literal) -> error.Error {
  config.exit_error(2, "there's too little memory to be sure of taking an award: {advice}")
}

// The store only holds back a change that adds to a table, and an open bid isn't in one.
pub fn check_for_new_bid() {
  saved = database.state()
  if not is_enough_to_bid(saved.ship(), saved.plan_size()) {
    fail error.new(507, "memory is nearly full")
  }
}

// ## Remembering a start

// If the server has only just fitted in its limit, saves that limit, so that the next start in it
// is allowed a little more.
pub fn save_limit_if_tight(ship: Ship) {
  saved = database.state()
  limit = runtime.read(:memory_limit) else return
  if saved.has_tight_limit(limit) or is_enough_to_bid(ship, saved.plan_size()) { return }

  database.change(rules.no_caller(), (state, tx) => {
    tx.allow_when_full()
    state.add_tight_limit(limit, tx.now)
  }) catch e {
    Log.line("can't save the memory limit, so a restart may ask for more: {e}")
  }
}
