// TOKENS=name:token,… cargo-ship --listen HOST:PORT --ship FILE [--data DIR]
//
// One ship's agent in a fleet's cargo auction. README.md describes the protocol and the ship's
// file.
import cli
import error
import json { Json }
import net
import runtime
import settings
import system
import tasks
import server/config
import server/listener
import server/rules
import server/saved_state
import ./memory
import ./pricing { Costs }
import ./ship { Position, Ship }
import ./state { Stranded, database }
import ./talk
import ./voyage { CannotRefit }

data Options is cli.Cli {
  listen: net.Address,  // where callers connect
  ship: cli.File,       // the JSON file that describes the ship
  data: cli.File?,      // the folder that holds the plan (data by default)
}

data ShipFile is Json { ship: Ship, costs_per_day: Costs, start: Position }

// The exit code is 2 for a bad setting, 3 if the data is in use, 4 if it's damaged, and 1 for any
// other failure.
fn main() {
  // It doesn't listen unless it has the memory to take an award.
  claim before serve(_, _, _) { memory.has_room_to_start returned true }

  system.private_file_modes()  // so that this machine's other users can't read the bids
  options = cli.read<Options>("cargo-ship")
  tokens = config.tokens_from_env("TOKENS")

  // allow(mass-assignment): The file is the operator's, who is meant to set every field.
  file = settings.json_file<ShipFile>(options.ship.path())
  if not memory.has_room_for_chart(file.ship) {
    fail too_little_memory("raise STET_MEMORY, or shorten \"miles\"")
  }

  data: Path = options.data?.path() else "data"
  with saved_state.Store = database.open_in(data, saved_state.Options {}) {
    check_memory_for_saved_bids(file.ship)
    commission(file)
    database.upkeep().run(() => serve(options.listen, tokens, file.costs_per_day))
  }
}

fn too_little_memory(advice: Literal) -> error.Error {
  config.exit_error(2, "there's too little memory to be sure of taking an award: {advice}")
}

fn check_memory_for_saved_bids(ship: Ship) {
  saved = database.state()
  limit = runtime.read(:memory_limit)
  has_run_in_it = limit is some(bytes) and saved.tight_limits.has(bytes)
  if not memory.has_room_to_start(ship, saved.plan_size(), has_run_in_it) {
    fail too_little_memory("raise STET_MEMORY, since past bids are kept in memory")
  }

  // If it only just fits, the next start may have to know that it did.
  if limit is some(bytes)
      and not has_run_in_it
      and not memory.has_room_to_bid(ship, saved.plan_size()) {
    database.change(rules.no_caller(), (state, tx) => {
      tx.allow_when_full()
      state.tight_limits.put(bytes, tx.now)
    }) catch e {
      Log.line("can't save the memory limit, so a restart may ask for more: {e}")
    }
  }
}

fn commission(file: ShipFile) {
  database.change(
    rules.no_caller(),
    (state, tx) => state.commission(file.ship, file.start, tx.now),
  ) catch e {
    fail match e {
      CannotRefit(_) => config.exit_error(
        2,
        "with the ship's new figures, a promise or an open bid might not be kept",
      )
      Stranded(stranded) => config.exit_error(
        2,
        "the ship is next free at {stranded.port}, which has no routes in \"miles\"",
      )
      error.Error(failure) => failure
    }
  }
}

fn serve(address: net.Address, tokens: config.Tokens, costs: Costs) {
  has_listened = listener.serve(
    address.host,
    address.port,
    talk.options,
    port => Console.line("listening on {address.line_with_port(port)}"),
    connection => talk.handle_connection(edit connection, tokens, costs),
    talk.send_goodbye,
  )
  if not has_listened { tasks.quit(1) }
}
