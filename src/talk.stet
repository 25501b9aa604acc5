// Greets a connection, and handles it until it's known who is calling.
import error
import net
import server/listener
import server/rules
import ./people { Person }
import ./protocol
import ./refusal { Refusal }
import ./registry { Search }
import ./state { database }
import ./tickets

pub const options: listener.Options = listener.Options {
  idle_timeout: 15m,  // A caller may be typing a description by hand.
  shutdown_timeout: 4s,
  files_per_connection: 0,
}

pub fn handle_connection(edit connection: listener.Connection) {
  var me: Person? = none
  loop {
    connection.mark_idle()
    line = connection.read_line(protocol.max_line_size)
    reply = respond(line, edit me) catch e {
      match e {
        // The client may be speaking another protocol, so its later lines mustn't run as commands.
        Refusal(:unknown) => return connection.send(protocol.refused(:unknown))
        Refusal(reason) => protocol.refused(reason)
        error.Error(failure) => protocol.report_unsaved(failure)
      }
    }

    connection.send(reply)
  }
}

fn respond(line: [u8], edit me: Person?) -> Text {
  request = protocol.parse(line)
  match request.verb {
    "ME" => {
      me = people.parse(request.rest)
      "OK\n"
    }
    "SEEK" => file_search(me else fail Refusal.order, people.parse(request.rest))
    else => fail Refusal.unknown
  }
}

fn file_search(caller: Person, sought: Person) -> Text {
  ticket = tickets.issue()
  _ = database.change(rules.no_caller(), (state, tx) => {
    state.registry.file(Search { ticket: tickets.hash(ticket), filed: tx.now, caller, sought })
  })

  "OK {ticket}\n"
}

pub fn send_goodbye(socket: net.Conn, reason: listener.EndReason) {
  match reason {
    :full => _ = Net.write(socket, "BYE the line is full, so call again later\n")
    :too_long => _ = Net.write(socket, "BYE that line was too long\n")
    :idle => _ = Net.write(socket, "BYE nothing was heard from you\n")
    :draining => _ = Net.write(socket, "BYE the server is stopping, so call again later\n")
    :stopped(_) | :closed | :aborted => {}
  }
}
