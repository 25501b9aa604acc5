// What the people in a scene do. Each has a connection, which goes by a name such as "maya".
import server/scenarios { start, write_bytes, write_file }
import ../helpers { amina, hassan }
import ../main { token }

with scenarios

// Sends a request on the named connection, which stays open, and returns all that arrives.
pub fn send(connection: Str, request: Str) -> Text {
  write_bytes(connection, "{request}\n", 10s).bytes().utf8_lossy().trim_end()
}

// Returns what has arrived on the named connection unasked.
pub fn receive(connection: Str) -> Text {
  write_bytes(connection, "", 1s).bytes().utf8_lossy().trim_end()
}

pub fn is_refused(connection: Str, request: Str, reason: Str) -> Bool {
  send(connection, request).starts_with("ERR {reason} ")
}

// Files a search on the named connection, and returns its ticket.
pub fn file(connection: Str, me: Str, sought: Str) -> Text {
  expect send(connection, "ME {me}") == "OK"
  (reply, status) = send(connection, "SEEK {sought}").cut('\n')
  expect status == "STATUS searching"
  ticket = reply.strip_prefix("OK ") else panic("no ticket")
  ticket
}

// Signs in as a caseworker, on the named connection.
pub fn sign_in(connection: Str) { expect send(connection, "CASEWORKER {token}") == "OK" }

// Files the searches 1 and 2, which match, and signs in Maya. Returns the two tickets.
pub fn file_both() -> (Text, Text) {
  sign_in("maya")
  (file("amina", amina, hassan), file("hassan", hassan, amina))
}

// Maya approves the searches 1 and 2, and both callers are told.
pub fn approve_both() {
  expect send("maya", "APPROVE 1 2") == "OK"
  for caller in ["amina", "hassan"] { expect receive(caller) == "STATUS offered 1" }
}

// Does `file_both`, and then `approve_both`.
pub fn introduce_both() -> (Text, Text) {
  both = file_both()
  approve_both()
  both
}

// The same, and then both say yes.
pub fn connect_both() -> (Text, Text) {
  both = introduce_both()
  expect send("amina", "YES 1") == "OK\nSTATUS agreed 1"
  expect send("hassan", "YES 1") == "OK\nSTATUS connected 1"
  expect receive("amina") == "STATUS connected 1"
  both
}

// Restarts the server with other spellings, and signs in the named caseworker.
pub fn restart_with(spellings: Str, caseworker: Str) {
  write_file("spellings.txt", spellings)
  start([])
  sign_in(caseworker)
}

// The lines of a reply to COMPARE, without the dates. `findings` has all that follows the scores,
// down to the OK.
pub data Comparison { descriptions: List<Text>, fits: List<Text>, findings: List<Text> }

pub fn compare(caseworker: Str, pair: Str) -> Comparison {
  lines = send(caseworker, "COMPARE {pair}").lines().map(line => "{line}")
  kinds = lines.first_items(8).map(line => line.cut(' ').0)
  expect kinds.join(" ") == "FILED SEEKS IS FIT FILED SEEKS IS FIT"
  Comparison {
    descriptions: lines[1..3] + lines[5..7],
    fits: [lines[3], lines[7]],
    findings: copy lines[8..],
  }
}
