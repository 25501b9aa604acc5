// Filing a search, the hourly limit, and coming back with a ticket.
import tasks
import server/scenarios { close, count_files_containing, day, power_loss, start, wait, write_bytes }
import ../helpers { amina, hassan, in_every_detail }
import ../main { with_server }
import ./steps { file, is_refused, receive, send, sign_in }

with scenarios

fn start_with_limit(limit: Int) {
  start([
    "--listen",
    "127.0.0.1:8090",
    "--spellings",
    "spellings.txt",
    "--searches-per-hour",
    "{limit}",
  ])
}

// One side of a search that takes the room of several.
fn hoax(first: Str, second: Str) -> Text {
  long = "mana".repeat(21)
  "{in_every_detail("Cali al {long}{first}eh {long}{second}eh Cali Cali")}; born=1990"
}

// Files a search again and again until it's one too many, and returns how many were filed.
fn file_until_refused(me: Str, sought: Str) -> Int {
  var filed = 0
  loop {
    expect send("flood", "ME {me}") == "OK"
    reply = send("flood", "SEEK {sought}")
    close("flood")
    if reply.starts_with("ERR often ") { return filed }
    expect reply.starts_with("OK ")
    filed += 1
  }
}

// ## Filing

test "each search is saved and gets a ticket of its own, which isn't saved" {
  with_server(() => {
    ticket = file("amina", "{amina}; home=Baidoa", hassan)
    expect ticket.size == 39 and ticket != file("again", amina, hassan)
    expect count_files_containing("Baidoa") > 0
    expect count_files_containing(ticket) + count_files_containing(ticket.replace("-", "")) == 0
  })
}

test "a caller can correct a mistake without calling again" {
  with_server(() => {
    expect is_refused("amina", "SEEK {hassan}", "order")
    expect send("amina", "ME name=Anima") == "OK"
    expect is_refused("amina", "ME family=Yusuf", "nameless")
    expect is_refused("amina", "SEEK {hassan}", "order")
    _ = file("amina", amina, hassan)
  })
}

test "a stranger's line that isn't a command closes the connection" {
  with_server(() => {
    reply = write_bytes("stranger", "HELO\nME {amina}\n", 1s)
    expect reply.bytes() == "ERR unknown there's no such command here\n"
    expect reply.is_closed()
  })
}

test "a line that's too long closes the connection" {
  with_server(() => {
    expect send("amina", "ME note={"a".repeat(4_096)}") == "BYE that line was too long"
  })
}

test "an address may file only so many searches in an hour, but can always come back to one" {
  with_server(() => {
    start_with_limit(1)
    ticket = file("first", amina, hassan)
    expect send("second", "ME {amina}") == "OK"
    expect is_refused("second", "SEEK name=Nur", "often")
    expect send("second", "RESUME {ticket}") == "OK\nSTATUS searching"

    wait(2h, jumps: 10)
    _ = file("third", amina, "name=Nur")
  })
}

test "the largest search counts as sixteen, but a whole allowance is always enough for one" {
  set_time_limit(120s)
  with_server(() => {
    (limit, filed) = each((120, 7), (15, 1), (1, 1))
    if limit != 120 { start_with_limit(limit) }
    expect file_until_refused(hoax("j", "r"), hoax("f", "l")) == filed
  })
}

test "an address may file 120 searches of three words to a detail" {
  set_time_limit(120s)
  with_server(() => {
    ordinary = "{in_every_detail("Maxamed Saleh Rabieh")}; note={"x".repeat(500)}"
    expect file_until_refused(ordinary, ordinary) == 120
  })
}

test "of large searches that come at once, one that doesn't fit isn't filed and uses nothing up" {
  with_server(() => {
    start_with_limit(19)
    callers = ["first", "second", "third"]
    large = in_every_detail("a b c d e f")
    for caller in callers { expect send(caller, "ME {large}") == "OK" }

    replies = simulate(only: [], () => tasks.map(callers, caller => send(caller, "SEEK {large}")))
    expect replies.count(reply => reply.starts_with("OK ")) == 1
    expect replies.count(reply => reply.starts_with("ERR often ")) == 2
    sign_in("maya")
    expect is_refused("maya", "REMOVE 2", "missing")
    expect file_until_refused(amina, hassan) == 3
  })
}

// ## Coming back

test "a ticket still works after a power failure, and no other does" {
  with_server(() => {
    ticket = file("amina", amina, hassan)
    power_loss()
    start([])
    expect send("later", "RESUME {ticket.upper_ascii()}") == "OK\nSTATUS searching"

    guess = write_bytes("guess", "RESUME {ticket}0\nRESUME {ticket}\n", 1s)
    expect guess.bytes() == "ERR ticket no open search has that ticket\n" and guess.is_closed()
  })
}

test "a caller may wait on the line, and mistype, but a silent stranger is dropped" {
  with_server(() => {
    _ = file("amina", amina, hassan)
    expect send("stranger", "ME {hassan}") == "OK"
    wait(1h, jumps: 10)
    expect receive("stranger") == "BYE nothing was heard from you"
    expect is_refused("amina", "HELLO", "unknown")
    expect is_refused("amina", "WITHDRAW my answer", "arguments")
  })
}

test "withdrawing ends all of a search's connections, and erases it from the disk within a day" {
  with_server(() => {
    ticket = file("phone", "{amina}; home=Baidoa", "{hassan}; home=Baidoa")
    expect send("office", "RESUME {ticket}") == "OK\nSTATUS searching"
    expect send("phone", "WITHDRAW") == "OK\nSTATUS closed"
    expect receive("office") == "STATUS closed"
    expect is_refused("later", "RESUME {ticket}", "ticket")

    wait(day)
    expect count_files_containing("Baidoa") == 0
  })
}
