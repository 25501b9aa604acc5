// A meeting line for separated relatives. README.md has the protocol.
import cli
import io
import net
import system
import tasks
import tls { Tls }
import server/config
import server/listener
import server/saved_state
import ./allowance { HourlyLimit }
import ./privacy
import ./spelling_list
import ./spellings { Spellings }
import ./state { change, database }
import ./talk { Setup }

data Options is cli.Cli {
  listen: net.Address,                   // where callers and caseworkers connect
  spellings: cli.File,                   // the group's spelling equivalences
  data: cli.File?,                       // the folder that holds the searches (data by default)
  searches_per_hour: HourlyLimit = 120,  // how many searches one address may file
  certificate: cli.File?,                // a PEM certificate chain, to serve TLS
  key: cli.File?,                        // the certificate's private key
}

fn read_spellings(file: cli.File) -> Spellings {
  list = spelling_list.parse(io.read_text(file.path())) catch spelling_list.BadLine(line) {
    fail config.exit_error(2, "line {line.number} of {file} isn't a spelling equivalence")
  }

  Spellings(list)
}

fn load_identity(options: Options) -> tls.Identity? {
  if options.certificate is none and options.key is none { return none }
  (some(certificate), some(key)) = (options.certificate, options.key)
    else fail config.exit_error(2, "--certificate and --key go together")
  :ok(identity) = Tls.load_identity(certificate.path(), key.path())
    else fail config.exit_error(2, "can't use the certificate {certificate} with the key {key}")
  identity
}

// This runs at every start, so it also finishes what an interrupted start left undone.
fn respell_searches(equivalences: Spellings) {
  ids = database.state().registry.ids()
  var done = 0
  while done < ids.size {
    done += change(state => state.respell_some(ids[done..], equivalences))
  }
}

fn run_listener(address: net.Address, setup: Setup) {
  has_listened = listener.serve(
    address.host,
    address.port,
    talk.options,
    port => Console.line("listening on {address.line_with_port(port)}"),
    connection => talk.handle_connection(edit connection, setup),
    talk.send_goodbye,
  )
  if not has_listened { tasks.quit(1) }
}

fn main() {
  system.private_file_modes()  // so that this machine's other users can't read what it saves
  options = cli.read<Options>("meeting-line")
  setup = Setup {
    spellings: read_spellings(options.spellings),
    caseworkers: config.tokens_from_env("CASEWORKERS"),
    searches_per_hour: options.searches_per_hour,
    identity: load_identity(options),
  }

  data: Path = options.data?.path() else "data"
  with saved_state.Store = database.open_in(data) {
    respell_searches(setup.spellings)
    database.upkeep().run(() => run_listener(options.listen, setup))
  }
}
