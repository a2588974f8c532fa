// TOKENS=name:token,… cargo-ship --listen HOST:PORT --ship FILE [--data DIR]
//
// One ship's agent in a fleet's cargo auction. README.md describes the protocol and the ship's
// file.
import cli
import error
import json { Json }
import net
import settings
import system
import tasks
import server/config
import server/listener
import server/rules
import server/saved_state
import ./memory
import ./pricing { Costs }
import ./ship { Position, Ship }
import ./state { Stranded, database }
import ./talk
import ./voyage { CannotRefit }

data Options is cli.Cli {
  listen: net.Address,  // where callers connect
  ship: cli.File,       // the JSON file that describes the ship
  data: cli.File?,      // the folder that holds the plan (data by default)
}

data ShipFile is Json { ship: Ship, costs_per_day: Costs, start: Position }

// The exit code is 2 for a bad setting, 3 if the data is in use, 4 if it's damaged, and 1 for any
// other failure.
fn main() {
  // It doesn't listen unless it has the memory to take an award.
  claim before serve(_, _, _) { memory.is_enough_to_start returned true }

  system.private_file_modes()  // so that this machine's other users can't read the bids
  options = cli.read<Options>("cargo-ship")
  tokens = config.tokens_from_env("TOKENS")

  // allow(mass-assignment): The file is the operator's, who is meant to set every field.
  file = settings.json_file<ShipFile>(options.ship.path())
  memory.check_for_chart(file.ship)

  data: Path = options.data?.path() else "data"
  with saved_state.Store = database.open_in(data, saved_state.Options {}) {
    memory.check_for_saved_bids(file.ship)
    memory.save_limit_if_tight(file.ship)
    commission(file)
    database.upkeep().run(() => serve(options.listen, tokens, file.costs_per_day))
  }
}

fn commission(file: ShipFile) {
  database.change(
    rules.no_caller(),
    (state, tx) => state.commission(file.ship, file.start, tx.now),
  ) catch e {
    fail match e {
      CannotRefit(_) => config.exit_error(
        2,
        "with the ship's new figures, a promise or an open bid might not be kept",
      )
      Stranded(stranded) => config.exit_error(
        2,
        "the ship is next free at {stranded.port}, which has no routes in \"miles\"",
      )
      error.Error(failure) => failure
    }
  }
}

fn serve(address: net.Address, tokens: config.Tokens, costs: Costs) {
  has_listened = listener.serve(
    address.host,
    address.port,
    talk.options,
    port => Console.line("listening on {address.line_with_port(port)}"),
    connection => talk.handle_connection(edit connection, tokens, costs),
    talk.send_goodbye,
  )
  if not has_listened { tasks.quit(1) }
}
