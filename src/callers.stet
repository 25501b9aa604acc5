// Serves a caller who has filed a search, or has come back with its ticket.
import server/listener
import ./protocol { Request }
import ./refusal { Refusal }
import ./registry { SearchId }
import ./state { change, change_even_if_full, database }
import ./switchboard { Status }

// Keeps the caller up to date, and answers their requests until their search is closed.
pub fn serve(edit connection: listener.Connection, id: SearchId) {
  connection.idle_timeout = forever  // A caller may just wait. TCP keepalive drops a dead one.
  connection.read_timeout = protocol.typing_timeout
  var told: Status? = none, last_line_sent = 0
  loop {
    // The view is read again for each line, since a send may wait, and meanwhile someone may say
    // no.
    view = database.state().view(id, last_line_sent)
    if told != view.status { connection.send(status_line(view.status)) }
    if view.status is :closed { return }
    told = view.status

    if view.next_line is some(relayed) {
      connection.send("LINE {relayed.number} {relayed.text}\n")
      last_line_sent = relayed.number
      continue
    }

    news = database.watch(state => state.view(id, last_line_sent) != view) catch _ {
      fail listener.EndReason.aborted
    }

    connection.mark_idle()
    line =
      connection.read_line_or(protocol.max_line_size, news.key, () => news.is_due()) else continue
    connection.send(protocol.answer(line, request => run(id, request)))
  }
}

fn status_line(status: Status) -> Text {
  offer = status.offer() else return "STATUS {status.word()}\n"
  "STATUS {status.word()} {offer}\n"
}

fn run(id: SearchId, request: Request) -> Text {
  match request.verb {
    "YES" => {
      offer = protocol.parse_number(request.rest)
      change(state => state.agree(id, offer))
    }
    "NO" => {
      offer = protocol.parse_number(request.rest)
      change_even_if_full(state => state.decline(id, offer))
    }
    "SAY" => {
      if request.rest.is_empty() { fail Refusal.arguments }
      change(state => state.say(id, request.rest))
    }
    "CLEAR" => {
      last = protocol.parse_number(request.rest)
      change_even_if_full(state => state.clear_lines(id, last))
    }
    "WITHDRAW" => {
      // This can't be undone, so "withdraw my answer" mustn't do it.
      if not request.rest.is_empty() { fail Refusal.arguments }
      change_even_if_full(state => state.remove_search(id))
    }
    else => fail Refusal.unknown
  }

  "OK\n"
}
