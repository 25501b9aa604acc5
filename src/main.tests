// These tests run the real main on a simulated network, disk and clock.
import server/scenarios { count_files_containing, write_bytes }

with scenarios

const amina = "name=Amina; family=Yusuf; home=Kismayo"
const hassan = "name=Hassan; family=Yusuf; home=Kismayo"

fn with_server(scenario: fn()) {
  scenarios.run(main, settings: ["--listen", "127.0.0.1:8090"], scenario)
}

// Sends a request on the named connection, which stays open, and returns all that arrives.
fn send(connection: Str, request: Str) -> Text {
  write_bytes(connection, "{request}\n", 10s).bytes().utf8_lossy().trim_end()
}

fn is_refused(connection: Str, request: Str, reason: Str) -> Bool {
  send(connection, request).starts_with("ERR {reason} ")
}

// Files a search on the named connection, and returns its ticket.
fn file(connection: Str, me: Str, sought: Str) -> Text {
  expect send(connection, "ME {me}") == "OK"
  ticket = send(connection, "SEEK {sought}").strip_prefix("OK ") else panic("no ticket")
  ticket
}

// ## Filing

test "each search is saved and gets a ticket of its own, which isn't saved" {
  with_server(() => {
    ticket = file("amina", amina, hassan)
    expect ticket.size == 39 and ticket != file("again", amina, hassan)
    expect count_files_containing("Kismayo") > 0
    expect count_files_containing(ticket) + count_files_containing(ticket.replace("-", "")) == 0
  })
}

test "a caller can correct a mistake without calling again" {
  with_server(() => {
    expect is_refused("amina", "SEEK {hassan}", "order")
    expect is_refused("amina", "ME family=Yusuf", "nameless")
    _ = file("amina", amina, hassan)
  })
}

test "a stranger's line that isn't a command closes the connection" {
  with_server(() => {
    reply = write_bytes("stranger", "HELO\nME {amina}\n", 1s)
    expect reply.bytes() == "ERR unknown there's no such command here\n"
    expect reply.is_closed()
  })
}

test "a line that's too long closes the connection" {
  with_server(() => {
    expect send("amina", "ME note={"a".repeat(4_096)}") == "BYE that line was too long"
  })
}
