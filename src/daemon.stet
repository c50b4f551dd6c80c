// Serves the socket: reads each request, applies it to the board, and replies.
import net
import shared_state
import server/listener { Connection }
import ./board { Shared }
import ./facts { Report, uptime }
import ./protocol { Refusal, Request }

const options = listener.Options { files_per_connection: 0, shutdown_timeout: 4s }

// Runs until SIGTERM or SIGINT. Returns false if it couldn't listen.
pub fn serve(socket: Path) -> Bool {
  with Shared = board.new() {
    listener.serve(
      net.socket_at(socket),
      0,
      options,
      _ => Console.line("ready"),
      handle_connection,
      send_goodbye,
    )
  }
}

fn handle_connection(edit connection: Connection) {
  loop {
    connection.mark_idle()
    line = connection.read_line(protocol.max_request_size)

    // A refusal closes the connection, since the client may be speaking some other protocol.
    answer(edit connection, Request.parse(line)) catch Refusal { reason } {
      return connection.send("refused {reason}\n")
    }
  }
}

fn answer(edit connection: Connection, request: Request) {
  match request {
    :report(name, value, lifetime) => {
      report = Report { value, expires: uptime() + lifetime }
      shared_state.change(Shared, (board, _) => board.report(name, report))
      connection.send("ok\n")
    }
    :facts => connection.send(list_facts())
  }
}

fn list_facts() -> Text {
  now = uptime()
  var lines = ""
  for (name, report) in shared_state.read(Shared, board => board.current_reports(now)) {
    lines.add("fact {name} {report.value} {protocol.time_left(report.expires - now)}\n")
  }

  lines + "ok\n"
}

fn send_goodbye(socket: net.Conn, reason: listener.EndReason) {
  match reason {
    :full => _ = Net.write(socket, "failed the daemon has too many clients\n")
    :too_long => _ = Net.write(socket, "refused the request is too long\n")
    :draining | :idle | :stopped(_) | :closed | :aborted => {}
  }
}
