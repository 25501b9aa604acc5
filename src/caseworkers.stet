// Serves a caseworker who has signed in.
import cores
import server/listener
import ./protocol { Request }
import ./refusal { Refusal }
import ./registry { SearchId }
import ./reports
import ./review { Position, Queue }
import ./state { change, change_even_if_full, database, State }

pub fn serve(edit connection: listener.Connection, caseworker: Str) {
  loop {
    connection.mark_idle()
    line = connection.read_line(protocol.max_line_size)
    connection.send(protocol.answer(line, request => run(caseworker, request)))
  }
}

fn run(caseworker: Str, request: Request) -> Text {
  match request.verb {
    "REVIEW" => list(:promising, request.rest)
    "WEAK" => list(:weak, request.rest)
    "COMPARE" => {
      (one, other) = parse_pair(request.rest)
      report(state => reports.comparison(state, one, other))
    }
    "ASK" => {
      (id, text) = protocol.parse_numbered_message(request.rest)
      number = change(state => state.ask(SearchId(id), text))
      Log.line("{caseworker} put question {number} to search {id}")
      "OK {number}\n"
    }
    "DROP" => {
      [id, number] = request.rest.words().map(protocol.parse_number) else fail Refusal.arguments
      change_even_if_full(state => state.drop_question(SearchId(id), number))
      Log.line("{caseworker} dropped question {number} to search {id}")
      "OK\n"
    }
    "APPROVE" => {
      arguments = request.rest.upper_ascii()
      (pair, rivals) = arguments.cut_text(" OVER ")
      (one, other) = parse_pair(pair)
      passed_over = parse_ids(rivals else "")
      change(state => state.approve(one, other, passed_over))
      Log.line("{caseworker} approved searches {Int(one)} and {Int(other)}")
      "OK\n"
    }
    "REJECT" => {
      (one, other) = parse_pair(request.rest)
      change_even_if_full(state => state.reject(one, other))
      Log.line("{caseworker} rejected searches {Int(one)} and {Int(other)}")
      "OK\n"
    }
    "REOPEN" => {
      (one, other) = parse_pair(request.rest)
      change(state => state.reopen(one, other))
      Log.line("{caseworker} reopened searches {Int(one)} and {Int(other)}")
      "OK\n"
    }
    "REMOVE" => {
      [id] = parse_ids(request.rest) else fail Refusal.arguments
      change_even_if_full(state => state.remove_search(id))
      Log.line("{caseworker} removed search {Int(id)}")
      "OK\n"
    }
    else => fail Refusal.unknown
  }
}

fn list(queue: Queue, arguments: Str) -> Text {
  start = if arguments.is_empty() { Position {} } else { parse_position(arguments) }
  report(state => reports.page(state, review.page(state, queue, start)))
}

// A report may compare many searches, so callers are served while it's written.
fn report(write: pure fn(State) -> Text fails Refusal uses nothing) -> Text {
  saved = database.state()
  lines = cores.compute(() => write(saved)) else fail Refusal.later
  "{lines}OK\n"
}

fn parse_ids(text: Str) -> List<SearchId> {
  text.words().map(word => SearchId(protocol.parse_number(word)))
}

fn parse_pair(text: Str) -> (SearchId, SearchId) {
  [one, other] = parse_ids(text) else fail Refusal.arguments
  (one, other)
}

fn parse_position(text: Str) -> Position {
  (one, other) = parse_pair(text)
  Position { one, other }
}
