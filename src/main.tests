// These tests run the real main on a simulated network, disk and clock.
import server/scenarios {
  count_files_containing, day, power_loss, run_command, start, wait, write_bytes,
}
import ./helpers { spellings_file }

with scenarios

const amina = "name=Amina; family=Yusuf; home=Baidoa"
const hassan = "name=Hassan; family=Yusuf; home=Baidoa"

fn with_server(scenario: fn()) {
  scenarios.run(
    main,
    settings: ["--listen", "127.0.0.1:8090", "--spellings", "spellings.txt"],
    files: [("spellings.txt", spellings_file)],
    scenario,
  )
}

// Sends a request on the named connection, which stays open, and returns all that arrives.
fn send(connection: Str, request: Str) -> Text {
  write_bytes(connection, "{request}\n", 10s).bytes().utf8_lossy().trim_end()
}

// Returns what has arrived on the named connection unasked.
fn receive(connection: Str) -> Text {
  write_bytes(connection, "", 1s).bytes().utf8_lossy().trim_end()
}

fn is_refused(connection: Str, request: Str, reason: Str) -> Bool {
  send(connection, request).starts_with("ERR {reason} ")
}

// Files a search on the named connection, and returns its ticket.
fn file(connection: Str, me: Str, sought: Str) -> Text {
  expect send(connection, "ME {me}") == "OK"
  (reply, status) = send(connection, "SEEK {sought}").cut('\n')
  expect status == "STATUS searching"
  ticket = reply.strip_prefix("OK ") else panic("no ticket")
  ticket
}

// ## Starting

test "the server doesn't start with spellings that it can't read" {
  scenarios.run(main, autostart: false, files: [("bad.txt", "letters: k = q\nk = c\n")], () => {
    outcome = run_command("--listen 127.0.0.1:8090 --spellings bad.txt")
    expect outcome.exit_code == 2 and outcome.stderr.contains("line 2 of")
  })
}

// ## Filing

test "each search is saved and gets a ticket of its own, which isn't saved" {
  with_server(() => {
    ticket = file("amina", amina, hassan)
    expect ticket.size == 39 and ticket != file("again", amina, hassan)
    expect count_files_containing("Baidoa") > 0
    expect count_files_containing(ticket) + count_files_containing(ticket.replace("-", "")) == 0
  })
}

test "a caller can correct a mistake without calling again" {
  with_server(() => {
    expect is_refused("amina", "SEEK {hassan}", "order")
    expect send("amina", "ME name=Anima") == "OK"
    expect is_refused("amina", "ME family=Yusuf", "nameless")
    expect is_refused("amina", "SEEK {hassan}", "order")
    _ = file("amina", amina, hassan)
  })
}

test "a stranger's line that isn't a command closes the connection" {
  with_server(() => {
    reply = write_bytes("stranger", "HELO\nME {amina}\n", 1s)
    expect reply.bytes() == "ERR unknown there's no such command here\n"
    expect reply.is_closed()
  })
}

test "a line that's too long closes the connection" {
  with_server(() => {
    expect send("amina", "ME note={"a".repeat(4_096)}") == "BYE that line was too long"
  })
}

// ## Coming back

test "a ticket still works after a power failure, and no other does" {
  with_server(() => {
    ticket = file("amina", amina, hassan)
    power_loss()
    start([])
    expect send("later", "RESUME {ticket.upper_ascii()}") == "OK\nSTATUS searching"

    guess = write_bytes("guess", "RESUME {ticket}0\nRESUME {ticket}\n", 1s)
    expect guess.bytes() == "ERR ticket no open search has that ticket\n" and guess.is_closed()
  })
}

test "a caller may wait on the line, and mistype, but a silent stranger is dropped" {
  with_server(() => {
    _ = file("amina", amina, hassan)
    expect send("stranger", "ME {hassan}") == "OK"
    wait(1h, jumps: 10)
    expect receive("stranger") == "BYE nothing was heard from you"
    expect is_refused("amina", "HELLO", "unknown")
    expect is_refused("amina", "WITHDRAW my answer", "arguments")
  })
}

test "withdrawing ends all of a search's connections, and erases it from the disk within a day" {
  with_server(() => {
    ticket = file("phone", amina, hassan)
    expect send("office", "RESUME {ticket}") == "OK\nSTATUS searching"
    expect send("phone", "WITHDRAW") == "OK\nSTATUS closed"
    expect receive("office") == "STATUS closed"
    expect is_refused("later", "RESUME {ticket}", "ticket")

    wait(day)
    expect count_files_containing("Baidoa") == 0
  })
}
