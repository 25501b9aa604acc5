// Handles a connection until it's known who is calling, and then hands it on.
import error
import net
import time
import tls { Tls }
import server/auth_throttle
import server/config
import server/listener
import server/rate
import ./allowance { HourlyLimit }
import ./callers
import ./caseworkers
import ./people { Person }
import ./protocol { Request }
import ./refusal { Refusal }
import ./registry { Registry, Search, SearchId }
import ./scoring { Profile }
import ./spellings { Spellings }
import ./state { change, database }
import ./tickets

pub const options: listener.Options = listener.Options {
  idle_timeout: protocol.typing_timeout,
  shutdown_timeout: 4s,
  files_per_connection: 0,
}

// What the operator chose at startup.
pub data Setup {
  spellings: Spellings,
  caseworkers: config.Tokens,
  searches_per_hour: HourlyLimit,
  identity: tls.Identity?,  // With one, every connection has to use TLS.
}

// Who a connection has turned out to be. Nothing changes that afterward.
type Role = caller(SearchId) | caseworker(name: Text)

// What a stranger has told us so far.
type Stranger { me: Person? = none, role: Role? = none }

// This connection has filed the search, or found it by its ticket.
spec fn is_own_search(id: SearchId) -> Bool {
  (any change<SearchId>(_) returned filed { filed == id })
    or (any Registry.find_by_ticket(_, _) returned found { found == id })
}

pub fn handle_connection(edit connection: listener.Connection, setup: Setup) {
  // Nobody can review or approve without a caseworker's token.
  claim before caseworkers.serve(_, _) { auth_throttle.verify_token_text returned :valid(_) }

  claim before callers.serve(_, id) { is_own_search(id) }

  // A description's keys can be far larger than it is, so only a search that counts gets any.
  claim before Profile.new(_, _) { rate.spend returned true }

  if setup.identity is some(identity) {
    connection.start_tls(socket => Tls.accept(socket, identity, [], none) is :secured)
  }

  role = identify(edit connection, setup) else return
  match role {
    :caller(id) => callers.serve(edit connection, id)
    :caseworker(name) => caseworkers.serve(edit connection, name)
  }
}

// Answers a stranger until their role is known. Returns none if the connection should be closed.
fn identify(edit connection: listener.Connection, setup: Setup) -> Role? {
  var stranger = Stranger {}
  while stranger.role is none {
    invariant if stranger.role is some(:caller(id)) { is_own_search(id) }
    invariant if stranger.role is some(:caseworker(_)) {
      auth_throttle.verify_token_text returned :valid(_)
    }

    connection.mark_idle()
    line = connection.read_line(protocol.max_line_size)
    reply = stranger.run(protocol.parse(line), connection, setup) catch e {
      match e {
        // The client may be guessing, or speaking another protocol, so it gets no further lines.
        Refusal(reason) if reason is :unknown | :ticket | :token => {
          connection.send(protocol.refused(reason))
          return none
        }
        Refusal(reason) => protocol.refused(reason)
        error.Error(failure) => protocol.report_unsaved(failure)
      }
    }

    connection.send(reply)
  }

  stranger.role
}

fn Stranger.run(
  edit self,
  request: Request,
  connection: listener.Connection,
  setup: Setup,
) -> Text {
  now = Clock.now()
  match request.verb {
    "ME" => {
      @me = none  // If this one is refused, SEEK mustn't file the one that it was to replace.
      @me = people.parse(request.rest, time.date(now))
      "OK\n"
    }
    "SEEK" => {
      caller = @me else fail Refusal.order
      sought = people.parse(request.rest, time.date(now))

      // A flood of made-up searches would fill the memory, and make rare names look common.
      filings = rate.Rate { name: "searches", n: setup.searches_per_hour, per: 1h }
      count = allowance.count_of(caller, sought, setup.searches_per_hour)
      if not rate.spend(filings, "{connection.source()}", count) { fail Refusal.often }

      ticket = tickets.issue()
      search = Search {
        ticket: tickets.hash(ticket),
        filed: now,
        caller: Profile(caller, setup.spellings),
        sought: Profile(sought, setup.spellings),
      }

      @role = :caller(change(state => state.file_search(search)))
      "OK {ticket}\n"
    }
    "RESUME" => {
      found = database.state().registry.find_by_ticket(tickets.hash(request.rest))
      @role = :caller(found else fail Refusal.ticket)
      "OK\n"
    }
    "CASEWORKER" => {
      match auth_throttle.verify_token_text(connection.socket, request.rest, setup.caseworkers) {
        :valid(name) => @role = :caseworker(name)
        :invalid => fail Refusal.token
        :try_later => fail Refusal.later
      }

      "OK\n"
    }
    else => fail Refusal.unknown
  }
}

pub fn send_goodbye(socket: net.Conn, reason: listener.EndReason) {
  match reason {
    :full => _ = Net.write(socket, "BYE the line is full, so call again later\n")
    :too_long => _ = Net.write(socket, "BYE that line was too long\n")
    :idle => _ = Net.write(socket, "BYE nothing was heard from you\n")
    :draining => _ = Net.write(socket, "BYE the server is stopping, so call again later\n")
    :stopped(_) | :closed | :aborted => {}
  }
}
