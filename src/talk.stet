// Handles one connection. A change gets its reply only once it's on disk.
import error
import net
import server/auth_throttle
import server/config
import server/listener
import server/rules
import server/saved_state
import ./cargo { CannotExtend, CannotRelease, CannotReport, Decline }
import ./memory
import ./pricing { Costs }
import ./protocol { BadRequest }
import ./replies
import ./state { State, database }

const max_line_size = 1_024

pub const options: listener.Options = listener.Options {
  request_read_timeout: 30s,
  shutdown_timeout: 4s,
}

pub fn handle_connection(
  edit connection: listener.Connection,
  tokens: config.Tokens,
  costs: Costs,
) {
  // Nothing reaches the plan until the caller has shown a token.
  claim before respond(_, _) { auth_throttle.verify_token_text returned :valid(_) }

  connection.mark_idle()
  token = protocol.parse_auth(connection.read_line(max_line_size))
    else return connection.send("ERR unauthorized\n")
  match auth_throttle.verify_token_text(connection.socket, token, tokens) {
    :valid(caller) => connection.send("OK {caller}\n")
    :invalid => return connection.send("ERR unauthorized\n")
    :try_later => return connection.send("ERR busy\n")
  }

  connection.idle_timeout = 1h  // An auctioneer may stay connected between a bid and its award.
  loop {
    connection.mark_idle()  // A shutdown doesn't wait for a connection that is between requests.
    line = connection.read_line(max_line_size)
    reply = respond(protocol.parse(line), costs) catch e {
      match e {
        // The client may be speaking another protocol, so its later lines mustn't run as commands.
        BadRequest(:unknown_command) => return connection.send("ERR unknown_command\n")
        BadRequest(reason) => "ERR {reason.name}"
        Refused(refusal) => refusal.reply
        error.Error(failure) => {
          Log.line("can't save a change: {failure}")
          return connection.send("ERR down\n")
        }
      }
    }

    connection.send("{reply}\n")
  }
}

// A change fails with this so that it saves nothing, not even the time.
data Refused { reply: Text }

fn respond(request: protocol.Request, costs: Costs) -> Text {
  // Only an announcement is turned away because memory or the disk is nearly full.
  claim before State.settle(_, _, _, _) { saved_state.Tx.allow_when_full called }
  claim before State.report(_, _, _, _) { saved_state.Tx.allow_when_full called }
  claim before State.release(_, _, _) { saved_state.Tx.allow_when_full called }
  claim before State.extend(_, _, _, _) { saved_state.Tx.allow_when_full called }

  // No bid is made with the memory that the verdicts on earlier ones may need.
  claim before State.announce(_, _, _, _) { memory.is_enough_to_bid returned true }

  // The plan is told just what the caller said.
  claim before State.settle(_, said, about, _) { request == :settle(said, about) }
  claim before State.announce(_, _, announced, _) { request == :announce(announced) }
  claim before State.report(_, aboard, reported, _) { request == :report(aboard, reported) }
  claim before State.release(_, about, _) { request == :release(about) }
  claim before State.extend(_, about, until, _) { request == :extend(about, until) }

  match request {
    :plan => replies.plan(database.state().voyage_at(Clock.now()))
    :announce(cargo) => {
      memory.check_for_new_bid()
      bid = database.change(
        rules.no_caller(),
        (state, tx) => state.announce(costs, cargo, tx.now),
      ) catch Decline(reason) {
        return replies.decline(cargo, reason)
      }

      replies.bid(bid)
    }
    :settle(verdict, number) => revise_plan("{number}", (state, now) => {
      replies.settled(verdict, number, state.settle(verdict, number, now))
    })
    :report(loaded, position) => revise_plan("report", (state, now) => {
      replies.reported(state.report(loaded, position, now))
    })
    :release(number) => revise_plan("{number}", (state, now) => {
      replies.released(number, state.release(number, now))
    })
    :extend(number, expires) => revise_plan("{number}", (state, now) => {
      state.extend(number, expires, now)
      replies.extended(number)
    })
  }
}

// Saves a change, and returns its status and then the plan. If it fails, nothing is saved, and the
// status says why `subject` was refused.
fn revise_plan(
  subject: Str,
  change: fn(edit State, Moment) -> Text fails CannotExtend | CannotReport | CannotRelease,
) -> Text {
  database.change(rules.no_caller(), (state, tx) => {
    // The ship has to stand behind its bids even when memory or disk is short.
    tx.allow_when_full()
    status = change(edit state, tx.now) catch e {
      reason = match e {
        CannotExtend(why) => replies.why_not_extended(why)
        CannotReport(why) => why.name
        CannotRelease(why) => replies.why_not_released(why)
      }

      refusal = replies.refused(subject, reason)
      fail Refused { reply: replies.with_plan(refusal, state.voyage_at(tx.now)) }
    }

    replies.with_plan(status, state.voyage_at(tx.now))
  })
}

pub fn send_goodbye(socket: net.Conn, reason: listener.EndReason) {
  match reason {
    :full => _ = Net.write(socket, "ERR busy\n")
    :too_long => _ = Net.write(socket, "ERR too_long\n")
    :draining | :idle | :stopped(_) | :closed | :aborted => {}
  }
}
