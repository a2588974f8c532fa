// Handles one connection. A change gets its reply only once it's on disk.
import net
import server/listener
import ./protocol
import ./replies
import ./state { database }

const max_line_size = 1_024

pub const options: listener.Options = listener.Options {
  idle_timeout: 1h,  // An auctioneer may stay connected between a bid and its award.
  request_read_timeout: 30s,
  shutdown_timeout: 4s,
}

pub fn handle_connection(edit connection: listener.Connection) {
  loop {
    connection.mark_idle()  // A shutdown doesn't wait for a connection that is between requests.
    line = connection.read_line(max_line_size)

    // The client may be speaking another protocol, so its later lines mustn't run as commands.
    request = protocol.parse(line) catch _ { return connection.send("ERR unknown_command\n") }
    connection.send("{respond(request)}\n")
  }
}

fn respond(request: protocol.Request) -> Text {
  match request {
    :plan => replies.plan(database.state().position())
  }
}

pub fn send_goodbye(socket: net.Conn, reason: listener.EndReason) {
  match reason {
    :full => _ = Net.write(socket, "ERR busy\n")
    :too_long => _ = Net.write(socket, "ERR too_long\n")
    :draining | :idle | :stopped(_) | :closed | :aborted => {}
  }
}
