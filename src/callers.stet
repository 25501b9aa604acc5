// Serves a caller who has filed a search, or has come back with its ticket.
import server/listener
import server/saved_state
import ./protocol { Request }
import ./questions { Message }
import ./refusal { Refusal }
import ./registry { SearchId }
import ./state { change, change_even_if_full, database, Seen, State }
import ./switchboard { Line, Status }

// Keeps the caller up to date, and answers their requests until their search is closed.
pub fn serve(edit connection: listener.Connection, id: SearchId) {
  // A connection acts for its own search, and is told only of that one.
  claim before carry_out(_, acting, _) { acting == id }
  claim before State.view(_, viewer, _) { viewer == id }

  // A caller can only clear as far as this connection has sent them.
  claim before carry_out(_, _, command) {
    if command is :clear(last) { has_sent_as_far_as(last) }
  }

  connection.idle_timeout = forever  // A caller may just wait. TCP keepalive drops a dead one.
  connection.read_timeout = protocol.typing_timeout
  var told: Status? = none, seen = Seen {}
  loop {
    invariant has_sent_as_far_as(seen.line)

    // The view is read again for each line, since a send may wait, and meanwhile someone may say
    // no.
    view = database.state().view(id, seen)
    if told != view.status { connection.send(status_line(view.status)) }
    if view.status is :closed { return }
    told = view.status

    if view.next_question is some(question) {
      connection.send("QUESTION {question.number} {question.text}\n")
      seen.question = question.number
      continue
    }

    if view.next_line is some(relayed) {
      send_line(edit connection, relayed)
      seen.line = relayed.number
      continue
    }

    news = database.watch(state => state.view(id, seen) != view) catch _ {
      fail listener.EndReason.aborted
    }

    connection.mark_idle()
    line =
      connection.read_line_or(protocol.max_line_size, news.key, () => news.is_due()) else continue
    connection.send(protocol.answer(line, request => run(id, request, seen.line)))
  }
}

fn send_line(edit connection: listener.Connection, line: Line) {
  connection.send("LINE {line.number} {line.text}\n")
}

// Lines are numbered from 1.
spec fn has_sent_as_far_as(number: Int) -> Bool {
  number <= 0 or any send_line(_, line) returned _ { number <= line.number }
}

fn status_line(status: Status) -> Text {
  offer = status.offer() else return "STATUS {status.word()}\n"
  "STATUS {status.word()} {offer}\n"
}

fn run(id: SearchId, request: Request, last_line_sent: Int) -> Text {
  // Nothing is confirmed until the store has said that it's saved.
  claim if succeeds { saved_state.Database.change returned _ }

  command = parse_command(request, last_line_sent)
  match command {
    :yes(_) | :say(_) | :answer(_, _) => change(state => carry_out(edit state, id, command))
    :no(_) | :clear(_) | :withdraw =>
      change_even_if_full(state => carry_out(edit state, id, command))
  }

  "OK\n"
}

pub type Command =
  | yes(offer: Int)
  | no(offer: Int)
  | say(Text)
  | clear(last: Int)
  | answer(question: Int, Message)
  | withdraw

fn parse_command(request: Request, last_line_sent: Int) -> Command {
  match request.verb {
    "YES" => :yes(protocol.parse_number(request.rest))
    "NO" => :no(protocol.parse_number(request.rest))
    "SAY" => if request.rest.is_empty() { fail Refusal.arguments } else { :say(request.rest) }

    // The relative may have just said a later line, which the caller has yet to see.
    "CLEAR" => :clear(min(protocol.parse_number(request.rest), last_line_sent))

    "ANSWER" => {
      (question, text) = protocol.parse_numbered_message(request.rest)
      :answer(question, text)
    }

    // This can't be undone, so "withdraw my answer" mustn't do it.
    "WITHDRAW" => if request.rest.is_empty() { :withdraw } else { fail Refusal.arguments }
    else => fail Refusal.unknown
  }
}

// Why a command is to be refused, or none if it has to go through.
pub spec fn due_refusal(state: State, id: SearchId, command: Command) -> Refusal? {
  board = state.switchboard
  match command {
    :yes(offer) => if board.offer_to(id)?.number == offer { none } else { :offer }
    :no(offer) => if board.refusable(id)?.number == offer { none } else { :offer }
    :say(_) => if board.may_speak(id) and board.offer_to(id) is some(own) {
      if board.has_room(own.partner) { none } else { :full }
    } else {
      :unconnected
    }
    :clear(_) => none
    :answer(question, _) => if state.questions.is_open(id, question) { none } else { :question }
    :withdraw => if state.registry.has(id) { none } else { :missing }
  }
}

// A caller's requests reach the State only through this, so that privacy.stet covers them all.
pub fn carry_out(edit state: State, id: SearchId, command: Command) {
  claim succeeds == (due_refusal(old state, id, command) is none)
  claim if fails reason { due_refusal(old state, id, command) == reason }
  claim if succeeds and (old state.switchboard).offer_to(id) is some(own) {
    next_line = (old state.switchboard).last_line_number(own.partner) + 1
    match command {
      :yes(_) => state.switchboard.said_yes(id, own.partner)
      :say(text) => state.switchboard.line_for(own.partner, next_line) == text
        and state.view(own.partner, Seen { line: next_line - 1 }).next_line?.text
          == if state.switchboard.both_said_yes(id) { text } else { none }
      :no(_) | :clear(_) | :answer(_, _) | :withdraw => true
    }
  }

  claim if succeeds and command is :no(_) and (old state.switchboard).refusable(id) is some(own) {
    state.switchboard.said_no(id, own.partner)
  }

  // It does nothing to anyone but the caller and the person to whom they've been introduced.
  claim every other: SearchId {
    if other != id and (old state.switchboard).offer_to(other)?.partner != id {
      state.switchboard.is_unchanged_for(old state.switchboard, other)
        and state.registry.has(other) == (old state.registry).has(other)
    }
  }

  // Whoever could refuse an offer still can, whatever another caller sends.
  claim every other: SearchId, offer: Int {
    if other != id and due_refusal(old state, other, :no(offer)) is none {
      due_refusal(state, other, :no(offer)) is none
    }
  }

  // Only its own caller can say yes for a search, and no caller can make an offer.
  claim every one: SearchId {
    if state.switchboard.offer_to(one) is some(offer) {
      (old state.switchboard).offer_to(one) is some(earlier)
        and offer.partner == earlier.partner
        and (offer.has_agreed == earlier.has_agreed
          or (one == id and command == :yes(earlier.number)))
    }
  }

  // Greetings leave no trace in the numbers of a caller's lines, unless that caller says yes.
  claim every one: SearchId {
    if (old state.switchboard).status(one) is :offered(_) and (one != id or command is :no(_)) {
      state.switchboard.last_readable_number(one)
        == (old state.switchboard).last_readable_number(one)
    }
  }

  // A no that goes through counts for its own caller. Nothing else changes an open search's count.
  claim every one: SearchId {
    added = if succeeds and one == id and command is :no(_) { 1 } else { 0 }
    (one == id and command is :withdraw)
      or state.switchboard.noes_from(one) == (old state.switchboard).noes_from(one) + added
  }

  // It touches nobody else's questions or answers, not even a partner's.
  claim every other: SearchId {
    if other != id or command is not :answer(_, _) | :withdraw {
      state.questions.is_same_for(old state.questions, other)
    }
  }

  claim if succeeds and command is :answer(question, text) {
    state.questions.answer_to(id, question) == text
  }

  match command {
    :yes(offer) => state.agree(id, offer)
    :no(offer) => state.decline(id, offer)
    :say(text) => state.say(id, text)
    :clear(last) => state.clear_lines(id, last)
    :answer(question, text) => state.answer(id, question, text)
    :withdraw => state.remove_search(id)
  }
}
