// Handles one connection: it reads each line, and sends the reply.
import error
import net
import server/auth_throttle
import server/config
import server/listener
import ./catalog { Catalog }
import ./dialogue { Dialogue }
import ./protocol
import ./refusal { FittingInWay, Refusal, StaleUnit }
import ./reply

const max_line_size = 4_096

pub const options: listener.Options = listener.Options {
  idle_timeout: 30m,  // She may be at the shelves, with an order open.
  request_read_timeout: 2m,
  shutdown_timeout: 4s,
  files_per_connection: 0,
}

pub fn handle_connection(
  edit connection: listener.Connection,
  tokens: config.Tokens,
  parts: Catalog,
) {
  // Nobody reads or changes anything without a token.
  claim before Dialogue.respond(_, _, _, _) { auth_throttle.verify_token_text returned :valid(_) }

  connection.send(reply.ok("milking equipment parts finder, LOGIN to begin"))
  connection.mark_idle()

  // Any other first line ends the connection, since the client may be speaking another protocol.
  first_line = connection.read_line(max_line_size)
  technician = sign_in(connection.socket, first_line, tokens) catch reason {
    return connection.send(reply.refused(reason))
  }

  connection.send(reply.ok("kia ora {technician}"))
  var session = Dialogue()
  loop {
    connection.mark_idle()  // A shutdown doesn't wait for a connection that is between requests.
    line = connection.read_line(max_line_size)
    request = protocol.parse(line) catch reason {
      connection.send(reply.refused(reason))
      continue
    }

    answer = session.respond(parts, technician, request) catch e {
      match e {
        Refusal(reason) => reply.refused(reason)
        FittingInWay(fitting) => reply.in_way(fitting)
        StaleUnit(unit) => reply.stale(unit)
        error.Error(failure) => {
          Log.line("can't save a change: {failure}")
          reply.refused(if failure.had_no_effect() { :not_saved } else { :unsure })
        }
      }
    }

    connection.send(answer)
    if request is :quit { return }
  }
}

// Returns the technician's name.
fn sign_in(socket: net.Conn, line: [u8], tokens: config.Tokens) -> Text {
  request = protocol.parse(line) catch _ { fail Refusal.denied }
  :login(token) = request else fail Refusal.denied
  match auth_throttle.verify_token_text(socket, token, tokens) {
    :valid(technician) => technician
    :invalid => fail Refusal.denied
    :try_later => fail Refusal.busy
  }
}

pub fn send_goodbye(socket: net.Conn, reason: listener.EndReason) {
  match reason {
    :full => _ = Net.write(socket, reply.refused(:busy))
    :too_long => _ = Net.write(socket, reply.refused(:too_long))
    :draining | :idle | :stopped(_) | :closed | :aborted => {}
  }
}
