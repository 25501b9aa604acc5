// These tests run the real main on a simulated network, disk and clock.
import tasks
import server/scenarios {
  close, count_files_containing, day, kill, power_loss, run_command, server_log, set_disk_fault,
  start, wait, write_bytes, write_file,
}
import ./helpers { amina, hassan, in_every_detail, spellings_file }

with scenarios

const token = "a-token-of-sixteen-bytes"

fn with_server(scenario: fn()) {
  scenarios.run(
    main,
    settings: [
      "--listen",
      "127.0.0.1:8090",
      "--spellings",
      "spellings.txt",
      "CASEWORKERS=maya:{token}",
    ],
    files: [("spellings.txt", spellings_file)],
    scenario,
  )
}

// Sends a request on the named connection, which stays open, and returns all that arrives.
fn send(connection: Str, request: Str) -> Text {
  write_bytes(connection, "{request}\n", 10s).bytes().utf8_lossy().trim_end()
}

// Returns what has arrived on the named connection unasked.
fn receive(connection: Str) -> Text {
  write_bytes(connection, "", 1s).bytes().utf8_lossy().trim_end()
}

fn is_refused(connection: Str, request: Str, reason: Str) -> Bool {
  send(connection, request).starts_with("ERR {reason} ")
}

// Files a search on the named connection, and returns its ticket.
fn file(connection: Str, me: Str, sought: Str) -> Text {
  expect send(connection, "ME {me}") == "OK"
  (reply, status) = send(connection, "SEEK {sought}").cut('\n')
  expect status == "STATUS searching"
  ticket = reply.strip_prefix("OK ") else panic("no ticket")
  ticket
}

// Signs in as a caseworker, on the named connection.
fn sign_in(connection: Str) { expect send(connection, "CASEWORKER {token}") == "OK" }

// Files the searches 1 and 2, which match, and signs in Maya. Returns the two tickets.
fn file_both() -> (Text, Text) {
  sign_in("maya")
  (file("amina", amina, hassan), file("hassan", hassan, amina))
}

// Maya approves the searches 1 and 2, and both callers are told.
fn approve_both() {
  expect send("maya", "APPROVE 1 2") == "OK"
  for caller in ["amina", "hassan"] { expect receive(caller) == "STATUS offered 1" }
}

// Does `file_both`, and then `approve_both`.
fn introduce_both() -> (Text, Text) {
  both = file_both()
  approve_both()
  both
}

// The same, and then both say yes.
fn connect_both() -> (Text, Text) {
  both = introduce_both()
  expect send("amina", "YES 1") == "OK\nSTATUS agreed 1"
  expect send("hassan", "YES 1") == "OK\nSTATUS connected 1"
  expect receive("amina") == "STATUS connected 1"
  both
}

// Restarts the server with other spellings, and signs in the named caseworker.
fn restart_with(spellings: Str, caseworker: Str) {
  write_file("spellings.txt", spellings)
  start([])
  sign_in(caseworker)
}

// The lines of a reply to COMPARE, without the dates. `findings` has all that follows the scores,
// down to the OK.
data Comparison { descriptions: List<Text>, fits: List<Text>, findings: List<Text> }

fn compare(caseworker: Str, pair: Str) -> Comparison {
  lines = send(caseworker, "COMPARE {pair}").lines().map(line => "{line}")
  kinds = lines.first_items(8).map(line => line.cut(' ').0)
  expect kinds.join(" ") == "FILED SEEKS IS FIT FILED SEEKS IS FIT"
  Comparison {
    descriptions: lines[1..3] + lines[5..7],
    fits: [lines[3], lines[7]],
    findings: copy lines[8..],
  }
}

// ## Starting

test "the server doesn't start with spellings that it can't read" {
  scenarios.run(main, autostart: false, files: [("bad.txt", "letters: k = q\nk = c\n")], () => {
    outcome = run_command("--listen 127.0.0.1:8090 --spellings bad.txt")
    expect outcome.exit_code == 2 and outcome.stderr.contains("line 2 of")
  })
}

test "half of the TLS settings doesn't mean serving in the clear" {
  scenarios.run(
    main,
    autostart: false,
    settings: ["CASEWORKERS=maya:{token}"],
    files: [("none.txt", "")],
    () => {
      outcome = run_command("--listen 127.0.0.1:8090 --spellings none.txt --certificate line.pem")
      expect outcome.exit_code == 2 and outcome.stderr.contains("go together")
    },
  )
}

// ## Filing

test "each search is saved and gets a ticket of its own, which isn't saved" {
  with_server(() => {
    ticket = file("amina", "{amina}; home=Baidoa", hassan)
    expect ticket.size == 39 and ticket != file("again", amina, hassan)
    expect count_files_containing("Baidoa") > 0
    expect count_files_containing(ticket) + count_files_containing(ticket.replace("-", "")) == 0
  })
}

test "a caller can correct a mistake without calling again" {
  with_server(() => {
    expect is_refused("amina", "SEEK {hassan}", "order")
    expect send("amina", "ME name=Anima") == "OK"
    expect is_refused("amina", "ME family=Yusuf", "nameless")
    expect is_refused("amina", "SEEK {hassan}", "order")
    _ = file("amina", amina, hassan)
  })
}

test "a stranger's line that isn't a command closes the connection" {
  with_server(() => {
    reply = write_bytes("stranger", "HELO\nME {amina}\n", 1s)
    expect reply.bytes() == "ERR unknown there's no such command here\n"
    expect reply.is_closed()
  })
}

test "a line that's too long closes the connection" {
  with_server(() => {
    expect send("amina", "ME note={"a".repeat(4_096)}") == "BYE that line was too long"
  })
}

fn start_with_limit(limit: Int) {
  start([
    "--listen",
    "127.0.0.1:8090",
    "--spellings",
    "spellings.txt",
    "--searches-per-hour",
    "{limit}",
  ])
}

test "an address may file only so many searches in an hour, but can always come back to one" {
  with_server(() => {
    start_with_limit(1)
    ticket = file("first", amina, hassan)
    expect send("second", "ME {amina}") == "OK"
    expect is_refused("second", "SEEK name=Nur", "often")
    expect send("second", "RESUME {ticket}") == "OK\nSTATUS searching"

    wait(2h, jumps: 10)
    _ = file("third", amina, "name=Nur")
  })
}

// One side of a search that takes the room of several.
fn hoax(first: Str, second: Str) -> Text {
  long = "mana".repeat(21)
  "{in_every_detail("Cali al {long}{first}eh {long}{second}eh Cali Cali")}; born=1990"
}

// Files a search again and again until it's one too many, and returns how many were filed.
fn file_until_refused(me: Str, sought: Str) -> Int {
  var filed = 0
  loop {
    expect send("flood", "ME {me}") == "OK"
    reply = send("flood", "SEEK {sought}")
    close("flood")
    if reply.starts_with("ERR often ") { return filed }
    expect reply.starts_with("OK ")
    filed += 1
  }
}

test "the largest search counts as sixteen, but a whole allowance is always enough for one" {
  set_time_limit(120s)
  with_server(() => {
    (limit, filed) = each((120, 7), (15, 1), (1, 1))
    if limit != 120 { start_with_limit(limit) }
    expect file_until_refused(hoax("j", "r"), hoax("f", "l")) == filed
  })
}

test "an address may file 120 searches of three words to a detail" {
  set_time_limit(120s)
  with_server(() => {
    ordinary = "{in_every_detail("Maxamed Saleh Rabieh")}; note={"x".repeat(500)}"
    expect file_until_refused(ordinary, ordinary) == 120
  })
}

test "of large searches that come at once, one that doesn't fit isn't filed and uses nothing up" {
  with_server(() => {
    start_with_limit(19)
    callers = ["first", "second", "third"]
    large = in_every_detail("a b c d e f")
    for caller in callers { expect send(caller, "ME {large}") == "OK" }

    replies = simulate(only: [], () => tasks.map(callers, caller => send(caller, "SEEK {large}")))
    expect replies.count(reply => reply.starts_with("OK ")) == 1
    expect replies.count(reply => reply.starts_with("ERR often ")) == 2
    sign_in("maya")
    expect is_refused("maya", "REMOVE 2", "missing")
    expect file_until_refused(amina, hassan) == 3
  })
}

// ## Coming back

test "a ticket still works after a power failure, and no other does" {
  with_server(() => {
    ticket = file("amina", amina, hassan)
    power_loss()
    start([])
    expect send("later", "RESUME {ticket.upper_ascii()}") == "OK\nSTATUS searching"

    guess = write_bytes("guess", "RESUME {ticket}0\nRESUME {ticket}\n", 1s)
    expect guess.bytes() == "ERR ticket no open search has that ticket\n" and guess.is_closed()
  })
}

test "a caller may wait on the line, and mistype, but a silent stranger is dropped" {
  with_server(() => {
    _ = file("amina", amina, hassan)
    expect send("stranger", "ME {hassan}") == "OK"
    wait(1h, jumps: 10)
    expect receive("stranger") == "BYE nothing was heard from you"
    expect is_refused("amina", "HELLO", "unknown")
    expect is_refused("amina", "WITHDRAW my answer", "arguments")
  })
}

test "withdrawing ends all of a search's connections, and erases it from the disk within a day" {
  with_server(() => {
    ticket = file("phone", "{amina}; home=Baidoa", "{hassan}; home=Baidoa")
    expect send("office", "RESUME {ticket}") == "OK\nSTATUS searching"
    expect send("phone", "WITHDRAW") == "OK\nSTATUS closed"
    expect receive("office") == "STATUS closed"
    expect is_refused("later", "RESUME {ticket}", "ticket")

    wait(day)
    expect count_files_containing("Baidoa") == 0
  })
}

// ## Reviewing

test "a caseworker sees a promising pair, and why it's promising" {
  with_server(() => {
    _ = file("amina", "{amina}; home=Baidoa; born=1990", "name=Xasan; family=Yousef; mother=Hodan")
    _ = file(
      "hassan",
      "{hassan}; home=Baidoa; mother=Sahra; note=a scar",
      "name=Aamino; born=1988-1992",
    )
    sign_in("maya")
    expect send("maya", "REVIEW") == "PAIR 1 2 score=13 rivals=0\nOK"
    expect send("maya", "REVIEW 1 3") == "OK"
    compared = compare("maya", "1 2")
    expect compared.descriptions == [
      "SEEKS 1 name=Xasan; family=Yousef; mother=Hodan",
      "IS 2 name=Hassan; family=Yusuf; mother=Sahra; home=Baidoa; note=a scar",
      "SEEKS 2 name=Aamino; born=1988-1992",
      "IS 1 name=Amina; family=Yusuf; home=Baidoa; born=1990",
    ]
    expect compared.fits == [
      "FIT 15 name=10 family=9 mother=-4 father=0 home=0 born=0",
      "FIT 13 name=10 family=0 mother=0 father=0 home=0 born=3",
    ]
    expect compared.findings == ["OK"]
  })
}

test "only a caseworker may review, and only pairs that match" {
  with_server(() => {
    ticket = file("amina", amina, hassan)
    _ = file("hassan", hassan, "name=Fatima")
    for request in [
      "REVIEW", "WEAK", "ASK 1 Hello", "DROP 1 1", "COMPARE 1 2", "APPROVE 1 2", "REJECT 1 2",
      "REMOVE 2",
    ] {
      expect is_refused("amina", request, "unknown") and is_refused(request, request, "unknown")
    }

    guess = write_bytes("guess", "CASEWORKER {ticket}\nCASEWORKER {token}\n", 1s)
    expect guess.bytes() == "ERR token that isn't a caseworker's token\n" and guess.is_closed()

    sign_in("maya")
    expect is_refused("maya", "COMPARE 1 2", "unmatched")
    expect is_refused("maya", "COMPARE 1 1", "unmatched")
    expect is_refused("maya", "COMPARE 3 1", "missing")
    expect is_refused("maya", "COMPARE 1 x", "arguments")
  })
}

test "a caseworker can remove a search that was filed twice" {
  with_server(() => {
    _ = file("amina", amina, hassan)
    for connection in ["hassan", "again"] { _ = file(connection, hassan, amina) }

    sign_in("maya")
    expect send("maya", "REVIEW") == "PAIR 1 2 score=17 rivals=1\nPAIR 1 3 score=17 rivals=1\nOK"
    expect compare("maya", "1 3").findings == ["RIVAL 1 2 score=17", "OK"]
    expect send("maya", "REMOVE 2") == "OK"
    expect receive("hassan") == "STATUS closed"
    expect send("maya", "REVIEW") == "PAIR 1 3 score=19 rivals=0\nOK"
  })
}

test "after a restart, an edit to the spellings applies to the searches already filed" {
  with_server(() => {
    _ = file("bill", "name=Bill", "name=Ann")
    _ = file("ann", "name=Ann", "name=William")
    sign_in("before")
    expect send("before", "REVIEW") == "OK"

    restart_with("names: Bill = William", "after")
    expect send("after", "REVIEW") == "PAIR 1 2 score=10 rivals=0\nOK"
  })
}

test "respelling at a restart keeps tickets, offers, answers and lines" {
  with_server(() => {
    (_, ticket) = connect_both()
    expect send("amina", "SAY hello") == "OK"

    restart_with("names: Bill = Hassan", "omar")
    expect send("later", "RESUME {ticket}") == "OK\nSTATUS connected 1\nLINE 1 hello"
  })
}

test "only a first search that doesn't exist is missing, and a second is just unmatched" {
  with_server(() => {
    _ = introduce_both()
    for verb in ["COMPARE", "APPROVE"] {
      for pair in ["9 1", "9 9"] { expect is_refused("maya", "{verb} {pair}", "missing") }

      for pair in ["1 9", "1 1"] { expect is_refused("maya", "{verb} {pair}", "unmatched") }
    }
  })
}

// ## Weak pairs

test "a weak pair is listed until it has its offer or is ruled out" {
  with_server(() => {
    _ = file("amina", "name=Amina", "name=Hassan")
    for connection in ["hassan", "namesake"] { _ = file(connection, "name=Hassan", "name=Amina") }

    sign_in("maya")
    expect send("maya", "REVIEW") == "OK"
    expect send("maya", "WEAK") == "PAIR 1 2 score=9 rivals=1\nPAIR 1 3 score=9 rivals=1\nOK"
    expect is_refused("maya", "WEAK 1", "arguments")
    expect send("maya", "ASK 2 Which school?") == "OK 1"
    expect send("hassan", "ANSWER 1 Hodan") == "QUESTION 1 Which school?\nOK"
    expect send("maya", "WEAK").starts_with("PAIR 1 2 score=9 rivals=1 open=0 answered=1\n")
    expect send("maya", "APPROVE 1 2 OVER 3") == "OK"
    expect send("maya", "WEAK") == "PAIR 1 3 score=9 rivals=1\nOK"
    expect send("maya", "REJECT 1 3") == "OK"
    expect send("maya", "WEAK") == "OK"
  })
}

test "a near tie that scores under 7 isn't shown, and isn't a rival" {
  with_server(() => {
    _ = file("amina", "name=Amina", "name=Hassan; home=Kismayo; born=1990")
    _ = file("hassan", "name=Hassan; home=Nairobi; born=1995-2000", "name=Amina")
    _ = file("namesake", "name=Hassan; home=Nairobi; born=1995-2005", "name=Amina")
    sign_in("maya")
    expect send("maya", "REVIEW") == "OK"
    expect send("maya", "WEAK") == "PAIR 1 2 score=7 rivals=0\nOK"
    expect is_refused("maya", "COMPARE 1 3", "unmatched")
    expect send("maya", "APPROVE 1 2") == "OK"
  })
}

test "following MORE lists each of 900 weak pairs once, in order" {
  set_time_limit(120s)
  with_server(() => {
    (sister, brother) = ("name=Amina; born=1990", "name=Hassan; born=1988")
    for id in 1..=30 { _ = file("{id}", sister, brother) }

    for id in 31..=60 { _ = file("{id}", brother, sister) }

    sign_in("maya")
    var listed = List<Text>(), request = "WEAK"
    loop {
      (pairs, more) = send("maya", request).trim_suffix("\nOK").cut_text("\nMORE ")
      for line in pairs.lines() { listed.push(line) }

      request = "WEAK {more else break}"
    }

    expect listed == List.filled_by(900, i => "PAIR {1 + i / 30} {31 + i % 30} score=9 rivals=58")
  })
}

// ## Spellings

// Amina seeks her brother by one of these names, and he gives the other. Maya signs in.
fn file_brother_as(one: Str, other: Str) {
  sister = "{amina}; born=1990"
  (sought, given) = each((one, other), (other, one))
  _ = file("sister", sister, "name={sought}; family=Yusuf; born=1985")
  _ = file("brother", "name={given}; family=Yusuf; born=1985", sister)
  sign_in("maya")
}

test "relatives aren't missed over how a name is spelled" {
  (one, other) = each(
    ("Saleh", "Salih"),
    ("Saleh", "Salah"),
    ("Marzieh", "Marzia"),
    ("Abdulrahman", "Abdul Rahman Abboud"),
    ("Abdirahman", "Abboud Abd al Rahman"),
    ("Zacharia", "Zaccharia"),
  )
  with_server(() => {
    file_brother_as(one, other)
    expect send("maya", "REVIEW") == "PAIR 1 2 score=23 rivals=0\nOK"
  })
}

test "a family name earns its points in either spelling" {
  with_server(() => {
    _ = file("amina", "name=Amina; family=Saleh", "name=Hassan; family=Saleh")
    _ = file("hassan", "name=Hassan; family=Salih", "name=Amina; family=Salih")
    sign_in("maya")
    expect send("maya", "REVIEW") == "PAIR 1 2 score=19 rivals=0\nOK"
  })
}

test "names that only begin with the same ignored words don't match" {
  with_server(() => {
    file_brother_as("Abd al Rahman Abboud", "Abd al Karim")
    expect send("maya", "REVIEW") == "OK"
    expect is_refused("maya", "COMPARE 1 2", "unmatched")
  })
}

// A brother seeks his sister. One caller gives `odd` and fifteen give `usual`, and nothing else
// tells them apart, so the caseworker has to be shown a tie.
fn expect_descriptions_to_tie(sought: Str, odd: Str, usual: Str, score: Int) {
  with_server(() => {
    brother = "{hassan}; born=1985"
    _ = file("1", brother, sought)
    _ = file("2", odd, brother)
    for id in 3..=17 { _ = file("{id}", usual, brother) }

    sign_in("maya")
    pairs = List.filled_by(16, i => "PAIR 1 {i + 2} score={score} rivals=15\n")
    expect send("maya", "REVIEW") == "{pairs.join("")}OK"
    expect is_refused("maya", "APPROVE 1 2", "rivals")
  })
}

// The same, where only the given names differ.
fn expect_a_tie(sought: Str, odd: Str, usual: Str) {
  expect_descriptions_to_tie(
    "name={sought}; born=1990",
    "name={odd}; born=1990",
    "name={usual}; born=1990",
    10,
  )
}

test "a caller who spells a name as the seeker did is no better than fifteen who don't" {
  (chosen, usual) =
    each(("Fatimah", "Fatima"), ("Nur Jahan", "Nurjahan"), ("Maxamed Cali", "Muhammad Ali"))
  expect_a_tie(chosen, chosen, usual)
}

test "a long name beside a nickname is no rarer for being spelled as the seeker did" {
  expect_a_tie("Abd al Rahman Abboud Nuri", "Abd al Rahman Abboud", "Abdirahman Abud")
}

test "a caller with an odd spelling, or just part of a name, is no better than fifteen who fit" {
  (sought, odd, usual) = each(
    ("Rabieh", "Rabih", "Rabia"),
    ("Abdul Rahman", "Rahman", "Abdirahman"),
    ("Nur Jahan", "Jahan", "Nurjahan"),
  )
  expect_a_tie(sought, odd, usual)
}

test "a name is no rarer for having an ignored word as the seeker wrote it" {
  (chosen, usual) = each(
    ("al-Masri", "el-Masri"),
    ("Abdel Karim", "Abdul Karim"),
    ("Kakuma camp", "Kakuma"),
    ("Nur al Din", "Nur el Din"),
  )
  expect_a_tie(chosen, chosen, usual)
}

// One long name in two spellings, which have no key in common for the whole of it.
fn long_name() -> (Str, Str) {
  (one, other) = each(
    ("Abdul Karim al Masri", "Abdulkarim Masri"),
    ("Saleh Rabieh Marzieh", "Salah Rabih Marzia"),
  )
  each((one, other), (other, one))
}

test "a long name is no rarer for being spelled as the seeker did" {
  (chosen, usual) = long_name()
  expect_a_tie(chosen, chosen, usual)
}

test "a father's long name is no rarer for being spelled as the seeker did" {
  (chosen, usual) = long_name()
  sought = "name=Idris; father={chosen}"
  expect_descriptions_to_tie(sought, sought, "name=Idris; father={usual}", 12)
}

// Olena Karimov seeks one name, and two who seek her give the others. Neither can be chosen unseen.
fn expect_two_karimovs_to_tie(caseworker: Str, sought: Str, one: Str, other: Str) {
  olena = "name=Olena; family=Karimov"
  _ = file("olena", olena, "name={sought}; family=Karimov")
  _ = file("one", "name={one}; family=Karimov", olena)
  _ = file("other", "name={other}; family=Karimov", olena)
  expect send(caseworker, "REVIEW") == "PAIR 1 2 score=17 rivals=1\nPAIR 1 3 score=17 rivals=1\nOK"
  expect is_refused(caseworker, "APPROVE 1 2", "rivals")
}

test "a run-together name hides no tie between its listed spellings" {
  (sought, one, other) = each(
    ("Muhammadali", "Muhammad Ali", "Mohamed Ali"),
    ("Mehmetali", "Muhammad Ali", "Mohamed Ali"),
    ("Nurahmad", "Nur Ahmad", "Nur Ahmed"),
    ("Muhammadali", "Muhammadali", "Mohamed Ali"),
    ("Mohamed Ali", "Muhammadali", "Mehmetali"),
  )
  with_server(() => {
    sign_in("maya")
    expect_two_karimovs_to_tie("maya", sought, one, other)
  })
}

test "a run-together name matches its words written apart, but not another run-together spelling" {
  with_server(() => {
    _ = file("olena", "name=Olena", "name=Nurahmad")
    _ = file("together", "name=Nurahmed", "name=Olena")
    sign_in("maya")
    for list in ["REVIEW", "WEAK"] { expect send("maya", list) == "OK" }

    _ = file("apart", "name=Nur Ahmed", "name=Olena")
    expect send("maya", "REVIEW") == "OK"
    expect send("maya", "WEAK") == "PAIR 1 3 score=9 rivals=0\nOK"
  })
}

test "one more spelling of a name takes no match from a run-together name" {
  with_server(() => {
    sister = "{amina}; born=1990"
    _ = file("brother", "name=Maxamed Cali; family=Yusuf; born=1988", sister)
    _ = file("sister", sister, "name=Mohamedali; family=Yusuf; born=1988")
    sign_in("before")
    expect send("before", "REVIEW") == "PAIR 1 2 score=23 rivals=0\nOK"

    restart_with("{spellings_file}names: Mahamat = Mohamed", "after")
    expect send("after", "REVIEW") == "PAIR 1 2 score=23 rivals=0\nOK"
  })
}

// The sample's lines, and the members of each, in reverse order.
fn reversed_sample() -> Text {
  lines = spellings_file.lines().filter(line => not line.starts_with("#")).filter_map(line => {
    (kind, members) = line.cut(':')
    "{kind}:{(try members).split('=').list().reversed().join("=")}"
  })

  lines.reversed().join("\n")
}

test "the order within the list hides no tie" {
  (one, other) = each(("Maksud", "Maqsud"), ("Jackson", "Jakson"))
  spellings = each(
    "{spellings_file}",
    spellings_file.replace("k = c = q = ck", "c = k = q = ck"),
    spellings_file.replace("ks = x", "x = ks"),
    "{spellings_file}letters: q = k",
    reversed_sample(),
  )
  with_server(() => {
    restart_with(spellings, "maya")
    expect_two_karimovs_to_tie("maya", one, one, other)
  })
}

test "a new ending works together with a listed swap of letters" {
  with_server(() => {
    (sought, given, listed) = each(
      ("Karimow", "Karimowa", "PAIR 1 2 score=10 rivals=0\nOK"),
      ("Karimowa", "Karimov", "PAIR 1 2 score=10 rivals=0\nOK"),
      ("Karim", "Karimowa", "OK"),
    )
    restart_with("{spellings_file}endings: ov = ova", "maya")
    _ = file("olena", "name=Olena; family={given}", "name=Timur")
    _ = file("timur", "name=Timur", "name=Olena; family={sought}")
    expect send("maya", "REVIEW") == listed
    expect send("maya", "WEAK") == "OK"
  })
}

// ## Details that aren't known

// Amina and Hassan each say who his mother is. Maya signs in.
fn file_with_mother(hers: Str, his: Str) {
  _ = file("amina", "name=Amina", "name=Hassan; mother={hers}")
  _ = file("hassan", "name=Hassan; mother={his}", "name=Amina")
  sign_in("maya")
}

test "a mother who isn't known neither loses nor earns, and the caseworker sees what was typed" {
  (hers, his, points) = each(
    ("unknown", "Hodan", 0),
    ("Don't know.", "Hodan", 0),
    ("unknown", "unknown", 0),
    ("Hodan", "NOT KNOWN", 0),
    ("Hodan unknown", "Hodan", 10),
  )
  with_server(() => {
    file_with_mother(hers, his)
    expect send("maya", "REVIEW") == "PAIR 1 2 score=10 rivals=0\nOK"
    compared = compare("maya", "1 2")
    expect compared.descriptions[..2]
      == ["SEEKS 1 name=Hassan; mother={hers}", "IS 2 name=Hassan; mother={his}"]
    expect compared.fits[0]
      == "FIT {10 + points} name=10 family=0 mother={points} father=0 home=0 born=0"
  })
}

test "a caller who doesn't know his mother is still a rival of one who names her" {
  with_server(() => {
    file_with_mother("Hodan", "Hodan")
    _ = file("namesake", "name=Hassan; mother=not known", "name=Amina")
    expect send("maya", "REVIEW") == "PAIR 1 2 score=10 rivals=1\nPAIR 1 3 score=9 rivals=1\nOK"
    expect send("maya", "WEAK") == "PAIR 1 3 score=9 rivals=1\nOK"
  })
}

test "a new way to say unknown applies to the searches already filed" {
  with_server(() => {
    without = spellings_file.replace("unknown:", "#")
    restart_with(without, "before")
    file_with_mother("unknown", "Hodan")
    for list in ["REVIEW", "WEAK"] { expect send("before", list) == "OK" }

    restart_with("{without}\nunknown: unknown", "after")
    expect send("after", "REVIEW") == "PAIR 1 2 score=10 rivals=0\nOK"
  })
}

// ## Approving and consenting

test "even a perfect match waits for a caseworker, and then for both callers" {
  with_server(() => {
    _ = file_both()
    wait(1h, jumps: 10)
    expect receive("amina") == "" and receive("hassan") == ""
    expect is_refused("amina", "YES 1", "offer")

    // A caseworker's session doesn't stay open unattended.
    expect receive("maya") == "BYE nothing was heard from you"
    close("maya")
    sign_in("maya")
    expect send("maya", "APPROVE 2 1") == "OK"
    expect send("maya", "REVIEW") == "OK"
    for caller in ["amina", "hassan"] { expect receive(caller) == "STATUS offered 1" }

    expect is_refused("maya", "YES 1", "unknown")
    expect send("amina", "YES 1") == "OK\nSTATUS agreed 1"
    expect receive("hassan") == ""
    expect compare("maya", "1 2").findings == ["OFFER 1 2 agreed", "OFFER 2 1 offered", "OK"]
    expect send("hassan", "YES 1") == "OK\nSTATUS connected 1"
    expect receive("amina") == "STATUS connected 1"
  })
}

test "a match in one direction tells neither caller anything, and can't be approved" {
  with_server(() => {
    _ = file("amina", "{amina}; home=Baidoa", hassan)
    _ = file(
      "hassan",
      hassan,
      each("name=Fatima; family=Yusuf; home=Baidoa", "name=Amina; home=Homs"),
    )
    sign_in("maya")
    expect send("maya", "REVIEW") == "OK"
    expect is_refused("maya", "APPROVE 1 2", "unmatched")
    expect is_refused("maya", "APPROVE 2 1", "unmatched")
    expect receive("amina") == "" and receive("hassan") == ""
  })
}

// Returns all that Amina hears, but for her ticket, while she and `other` try every command.
fn heard_beside(other: (Str, Str)?, is_first: Bool) -> List<Text> {
  var heard = List<Text>()
  with_server(() => {
    if is_first and other is some((me, sought)) { _ = file("other", me, sought) }
    ticket = file("amina", amina, hassan)
    if not is_first and other is some((me, sought)) { _ = file("other", me, sought) }

    for request in [
      "YES 1", "SAY hello", "CLEAR 1", "NO 1", "REVIEW", "ANSWER 1 Hodan", "YES 0", "YES 2",
    ] {
      if other is not none { _ = send("other", request) }
      heard.push(send("amina", request))
    }

    heard.push(send("again", "RESUME {ticket}"))
    if other is not none { expect send("other", "WITHDRAW") == "OK\nSTATUS closed" }
    heard.push(send("amina", "WITHDRAW"))
  })

  heard
}

test "a caller hears the same whether or not someone who fits has called" {
  other = each(
    (hassan, "name=Fatima"),  // She seeks him, but he doesn't seek her.
    ("name=Nur", amina),      // the other way round
    (hassan, amina),          // a match that nobody has approved
  )
  expect heard_beside(other, each(true, false)) == heard_beside(none, false)
}

test "a rival who calls after the caseworker has looked can't be passed over unseen" {
  with_server(() => {
    _ = file_both()
    expect send("maya", "REVIEW") == "PAIR 1 2 score=19 rivals=0\nOK"
    _ = file("namesake", hassan, amina)
    for request in ["APPROVE 1 2", "APPROVE 2 1", "APPROVE 1 3", "APPROVE 1 2 OVER 4"] {
      expect is_refused("maya", request, "rivals")
    }

    expect send("maya", "approve 1 3 over 2") == "OK"
    expect receive("namesake") == "STATUS offered 1" and receive("hassan") == ""
  })
}

test "an offer that ends looks the same, whoever ended it" {
  with_server(() => {
    _ = introduce_both()
    (who, request) = each(("hassan", "NO 1"), ("hassan", "WITHDRAW"), ("maya", "REJECT 1 2"))
    expect send(who, request).starts_with("OK")
    expect receive("amina") == "STATUS searching"
    expect send("maya", "REVIEW") == "OK"
  })
}

test "a caseworker can take back their own rejection, but not a caller's no" {
  with_server(() => {
    _ = file_both()
    expect send("maya", "REJECT 1 2") == "OK"
    expect is_refused("maya", "APPROVE 1 2", "ended")
    for request in ["REOPEN 1 2", "APPROVE 1 2"] { expect send("maya", request) == "OK" }

    expect receive("amina") == "STATUS offered 1"
    expect send("amina", "NO 1") == "OK\nSTATUS searching"
    expect is_refused("maya", "REOPEN 1 2", "declined")
  })
}

test "when two caseworkers choose differently at once, only one of them succeeds" {
  with_server(() => {
    _ = file_both()
    _ = file("namesake", hassan, amina)
    sign_in("omar")
    choices = [("maya", "APPROVE 1 2 OVER 3"), ("omar", "APPROVE 1 3 OVER 2")]
    replies = simulate(only: [], () => tasks.map(choices, ((who, request)) => send(who, request)))
    expect replies.sorted() == ["ERR busy one of the two has an offer already", "OK"]
    expect [receive("hassan"), receive("namesake")].sorted() == ["", "STATUS offered 1"]
  })
}

test "when one says yes as the other says no, they aren't connected" {
  with_server(() => {
    _ = introduce_both()
    (yes, no) = simulate(only: [], () => {
      tasks.all(() => send("amina", "YES 1"), () => send("hassan", "NO 1"))
    })

    heard = "{yes}\n{receive("amina")}"
    expect no == "OK\nSTATUS searching"
    expect heard.trim().ends_with("STATUS searching") or heard.starts_with("STATUS searching\nERR")
    expect not heard.contains("connected")
  })
}

// ## Noes

test "a caseworker sees that a caller has said no, even after the one she refused files again" {
  with_server(() => {
    (sister, brother) = ("{amina}; born=1990", "{hassan}; born=1988")
    ticket = file("amina", sister, brother)
    _ = file("hassan", brother, sister)
    sign_in("maya")
    expect compare("maya", "1 2").findings == ["OK"]
    approve_both()
    expect send("amina", "NO 1") == "OK\nSTATUS searching"
    expect is_refused("amina", "NO 1", "offer")
    expect send("hassan", "WITHDRAW") == "STATUS searching\nOK\nSTATUS closed"
    again = file("again", brother, sister)

    start([])
    sign_in("omar")
    for pair in ["1 3", "3 1"] {
      expect compare("omar", pair).findings == ["REFUSED 1 1", "OK"]
    }

    expect send("omar", "REVIEW") == "PAIR 1 3 score=23 rivals=0\nOK"
    expect send("omar", "APPROVE 1 3") == "OK"
    expect compare("omar", "1 3").findings
      == ["OFFER 1 3 offered", "OFFER 3 1 offered", "REFUSED 1 1", "OK"]
    expect send("she", "RESUME {ticket}\nYES 2") == "OK\nSTATUS offered 2\nOK\nSTATUS agreed 2"
    expect send("he", "RESUME {again}\nYES 1") == "OK\nSTATUS offered 1\nOK\nSTATUS connected 1"
    expect send("he", "NO 1") == "OK\nSTATUS searching"

    _ = file("once more", brother, sister)
    for request in ["APPROVE 1 4", "REJECT 1 4"] { expect send("omar", request) == "OK" }

    expect compare("omar", "1 4").findings == ["REFUSED 1 1", "OK"]
    expect compare("omar", "3 1").findings == ["REFUSED 3 1", "REFUSED 1 1", "OK"]

    expect send("omar", "REMOVE 1") == "OK"
    _ = file("anew", sister, brother)
    expect compare("omar", "5 3").findings == ["RIVAL 5 4 score=21", "REFUSED 3 1", "OK"]
  })
}

test "when a caller says no twice as the other says no, each is counted once" {
  with_server(() => {
    (ticket, _) = introduce_both()
    expect send("office", "RESUME {ticket}") == "OK\nSTATUS offered 1"
    callers = ["amina", "office", "hassan"]
    replies = simulate(only: [], () => tasks.map(callers, caller => send(caller, "NO 1")))
    confirmed = replies.map(reply => reply.lines().has("OK"))
    expect confirmed[0] != confirmed[1] and confirmed[2]
    expect compare("maya", "1 2").findings == ["REFUSED 1 1", "REFUSED 2 1", "OK"]
  })
}

test "a no gets the same reply however the offer ended, even in a race or after a crash" {
  with_server(() => {
    (ticket, _) = introduce_both()
    (who, request) =
      each(("hassan", "NO 1"), ("hassan", "WITHDRAW"), ("maya", "REJECT 1 2"), ("maya", "REMOVE 2"))
    if each(true, false) {
      (no, _) =
        simulate(only: [], () => tasks.all(() => send("amina", "NO 1"), () => send(who, request)))
      expect no.lines().sorted() == ["OK", "STATUS searching"]
    } else {
      expect send(who, request).starts_with("OK")
      power_loss()
      start([])
      expect send("later", "RESUME {ticket}\nNO 1") == "OK\nSTATUS searching\nOK"
    }

    _ = file("again", hassan, amina)
    sign_in("omar")
    expect compare("omar", "1 3").findings == ["REFUSED 1 1", "OK"]
  })
}

test "rejecting and reopening take two open searches, and a pair needn't have been rejected" {
  with_server(() => {
    _ = file_both()
    for request in ["REJECT 1 1", "REOPEN 1 1"] { expect is_refused("maya", request, "arguments") }

    for request in ["REJECT 1 9", "REOPEN 9 9"] { expect is_refused("maya", request, "missing") }

    expect send("maya", "REOPEN 1 2") == "OK"
    expect send("maya", "REVIEW") == "PAIR 1 2 score=19 rivals=0\nOK"
  })
}

test "a late no rules out a pair that was reopened, and the other can still say no too" {
  with_server(() => {
    _ = file_both()
    for verb in ["APPROVE", "REJECT", "REOPEN"] { expect send("maya", "{verb} 1 2") == "OK" }

    expect send("maya", "REVIEW") == "PAIR 1 2 score=19 rivals=0\nOK"
    for caller in ["amina", "hassan"] {
      expect receive(caller) == "STATUS offered 1\nSTATUS searching"
    }

    expect send("amina", "NO 1") == "OK"
    for list in ["REVIEW", "WEAK"] { expect send("maya", list) == "OK" }

    expect is_refused("maya", "APPROVE 1 2", "ended")
    expect send("hassan", "NO 1") == "OK"
    expect compare("maya", "1 2").findings == ["REFUSED 1 1", "REFUSED 2 1", "OK"]
  })
}

test "someone who leaves first can still be refused" {
  with_server(() => {
    _ = connect_both()
    if each(false, true) { expect send("hassan", "NO 1") == "OK\nSTATUS searching" }
    expect send("hassan", "WITHDRAW") == "OK\nSTATUS closed"
    expect receive("amina") == "STATUS searching"
    expect is_refused("amina", "YES 1", "offer")
    expect send("amina", "NO 1") == "OK"
    expect is_refused("amina", "NO 1", "offer")

    kill()
    start([])
    _ = file("again", hassan, amina)
    sign_in("omar")
    expect compare("omar", "1 3").findings == ["REFUSED 1 1", "OK"]
  })
}

test "a no that comes after a rejection is for good, and leaves the other's newer offer alone" {
  with_server(() => {
    _ = file("1", amina, hassan)
    ticket = file("2", hassan, amina)
    _ = file("3", amina, hassan)
    sign_in("maya")
    for request in ["APPROVE 1 2 OVER 3", "REJECT 1 2", "APPROVE 2 3"] {
      expect send("maya", request) == "OK"
    }

    for caller in ["1", "2", "3"] { _ = receive(caller) }

    expect send("2", "YES 2") == "OK\nSTATUS agreed 2"
    expect send("3", "YES 1\nSAY Hello") == "OK\nSTATUS connected 1\nOK"
    expect send("1", "NO 1") == "OK"
    expect send("later", "RESUME {ticket}") == "OK\nSTATUS connected 2\nLINE 1 Hello"
    expect is_refused("later", "NO 1", "offer")
    expect is_refused("maya", "REOPEN 1 2", "declined")
  })
}

// ## Talking

test "a line that's said before its speaker has agreed is refused, and doesn't arrive later" {
  with_server(() => {
    _ = introduce_both()
    expect is_refused("amina", "SAY too soon", "unconnected")
    _ = send("amina", "YES 1")
    expect is_refused("hassan", "SAY too soon", "unconnected")

    expect send("hassan", "YES 1") == "OK\nSTATUS connected 1"
    expect send("hassan", "SAY Walaal, is it you?") == "OK"
    expect receive("amina") == "STATUS connected 1\nLINE 1 Walaal, is it you?"
    expect send("amina", "SAY نعم") == "OK"
    expect receive("hassan") == "LINE 1 نعم"
    expect receive("maya") == ""
  })
}

test "lines wait for a relative who has hung up, until they're cleared" {
  with_server(() => {
    (_, ticket) = connect_both()
    close("hassan")
    expect send("amina", "SAY one\nSAY two") == "OK\nOK"
    expect send("first", "RESUME {ticket}") == "OK\nSTATUS connected 1\nLINE 1 one\nLINE 2 two"
    expect send("first", "CLEAR 1") == "OK"
    expect send("second", "RESUME {ticket}") == "OK\nSTATUS connected 1\nLINE 2 two"
  })
}

test "a line that's said just as its receiver clears ahead of it still arrives" {
  with_server(() => {
    _ = connect_both()
    (said, cleared) = simulate(only: [], () => {
      tasks.all(() => send("amina", "SAY I'm in Dadaab"), () => send("hassan", "CLEAR 99"))
    })

    expect said == "OK"
    expect "{cleared}\n{receive("hassan")}".contains("LINE 1 I'm in Dadaab")
  })
}

test "whatever a caller clears while their relative talks, they get every line once, in order" {
  last = each(-1, 0, 1, 2, 3, Int.max_value())
  with_server(() => {
    _ = connect_both()
    (said, cleared) = simulate(only: [], () => {
      tasks.all(
        () => send("amina", "SAY a\nSAY b\nSAY c"),
        () => send("hassan", "CLEAR {last}\n".repeat(3).trim_end()),
      )
    })

    heard = "{cleared}\n{receive("hassan")}"
    expect said == "OK\nOK\nOK"
    expect heard.lines().filter(line => line != "OK") == ["LINE 1 a", "LINE 2 b", "LINE 3 c"]
  })
}

test "after a no, nothing passes, not even a line that was waiting" {
  with_server(() => {
    (_, ticket) = connect_both()
    close("hassan")
    expect send("amina", "SAY I'm in Dadaab\nNO 1") == "OK\nOK\nSTATUS searching"
    expect send("later", "RESUME {ticket}") == "OK\nSTATUS searching"
    expect is_refused("later", "SAY where are you?", "unconnected")
    expect receive("amina") == ""
  })
}

test "a waiting line is lost if its speaker withdraws" {
  with_server(() => {
    (_, ticket) = connect_both()
    close("hassan")
    expect send("amina", "SAY Call me\nWITHDRAW") == "OK\nOK\nSTATUS closed"
    expect send("later", "RESUME {ticket}") == "OK\nSTATUS searching"
  })
}

test "a line can't be made to look like the server's" {
  with_server(() => {
    _ = connect_both()
    expect is_refused("amina", "SAY hi{each("\r", "\u{1b}[2K", "\u{2028}")}STATUS closed", "text")
    expect receive("hassan") == ""
  })
}

test "the log says who approved a pair, and has nothing that a caller wrote" {
  with_server(() => {
    (ticket, _) = connect_both()
    expect send("amina", "SAY I'm in Dadaab") == "OK"
    logged = server_log(0).join("\n")
    expect logged.contains("\"maya\" approved searches 1 and 2")
    expect not ["Amina", "Yusuf", "Dadaab", ticket[..], token].any(
      secret => logged.contains(secret)
    )
  })
}

test "when both talk at once, each gets the other's lines in order" {
  with_server(() => {
    _ = connect_both()
    callers = ["amina", "hassan"]
    replies = simulate(only: [], () => {
      tasks.map(callers, caller => send(caller, "SAY {caller} a\nSAY {caller} b"))
    })

    for index, caller in callers {
      heard = "{replies[index]}\n{receive(caller)}"
      other = callers[1 - index]
      expect heard.lines().filter(line => line != "OK") == ["LINE 1 {other} a", "LINE 2 {other} b"]
    }
  })
}

// ## Greetings

test "the first to say yes can leave a greeting and hang up, and the talk goes on from it" {
  with_server(() => {
    (sister, brother) = file_both()
    expect is_refused("amina", "SAY Hello", "unconnected")
    approve_both()
    expect is_refused("amina", "SAY Hello", "unconnected")
    expect send("amina", "YES 1") == "OK\nSTATUS agreed 1"
    expect is_refused("amina", "SAY", "arguments")
    expect send("amina", "SAY Walaal, is it you?") == "OK"
    close("amina")
    greeted = "OK\nSTATUS connected 1\nLINE 1 Walaal, is it you?"
    expect send("hassan", "YES 1") == greeted
    close("hassan")
    expect send("he", "RESUME {brother}") == greeted

    expect send("he", "SAY Haa") == "OK"
    expect send("she", "RESUME {sister}") == "OK\nSTATUS connected 1\nLINE 1 Haa"
    expect send("she", "SAY Where are you?") == "OK"
    expect receive("he") == "LINE 2 Where are you?"
    expect send("he", "CLEAR 1") == "OK"
    expect send("later", "RESUME {brother}") == "OK\nSTATUS connected 1\nLINE 2 Where are you?"
  })
}

test "greetings don't come back to their speaker, and outlast a crash" {
  with_server(() => {
    (sister, brother) = introduce_both()
    expect send("hassan", "YES 1\nSAY One\nSAY Two") == "OK\nSTATUS agreed 1\nOK\nOK"
    expect send("he", "RESUME {brother}") == "OK\nSTATUS agreed 1"
    greeted = "OK\nSTATUS connected 1\nLINE 1 One\nLINE 2 Two"
    expect send("amina", "YES 1") == greeted
    kill()
    start([])
    expect send("she", "RESUME {sister}") == greeted
  })
}

test "a greeting isn't shown to a caseworker or logged" {
  with_server(() => {
    _ = introduce_both()
    _ = send("amina", "YES 1")
    compared = send("maya", "COMPARE 1 2")
    expect compared.ends_with("\nOFFER 1 2 agreed\nOFFER 2 1 offered\nOK")
    expect send("amina", "SAY Caddey") == "OK"
    expect send("maya", "COMPARE 1 2") == compared
    expect not server_log(0).join("\n").contains("Caddey")
  })
}

test "until a caller says yes, they can neither hear a greeting nor clear it" {
  with_server(() => {
    (_, ticket) = introduce_both()
    expect send("amina", "YES 1\nSAY Caddey") == "OK\nSTATUS agreed 1\nOK"
    expect receive("hassan") == ""
    expect send("he", "RESUME {ticket}\nCLEAR 1") == "OK\nSTATUS offered 1\nOK"
    expect send("he", "YES 1") == "OK\nSTATUS connected 1\nLINE 1 Caddey"
  })
}

// Returns all that Hassan hears from an offer that `who` ends before he has said yes, until his
// next partner has spoken.
fn heard_after(from_amina: Str, who: Str, ending: Str) -> List<Text> {
  var heard = List<Text>()
  with_server(() => {
    (_, ticket) = introduce_both()
    expect not send("amina", from_amina).contains("ERR")
    heard.push(send("he", "RESUME {ticket}\nSAY Hello\nCLEAR 1"))
    expect send(who, ending).starts_with("OK")
    heard.push(receive("he"))

    _ = file("namesake", amina, hassan)
    expect send("maya", "APPROVE 2 3") == "OK"
    _ = send("namesake", "YES 1\nSAY Walaal")
    heard.push(send("he", "YES 2"))
  })

  heard
}

test "if the offer ends first, nothing shows that a greeting was left, not even a later number" {
  (who, ending) = each(
    ("hassan", "NO 1"),
    ("amina", "NO 1"),
    ("amina", "WITHDRAW"),
    ("maya", "REJECT 1 2"),
    ("maya", "REMOVE 1"),
  )
  heard = heard_after("YES 1\nSAY One\nSAY Two", who, ending)
  expect heard == heard_after("CLEAR 0", who, ending)
  expect heard.last() == "STATUS offered 2\nOK\nSTATUS connected 2\nLINE 1 Walaal"
}

test "when one leaves a greeting as the other says no, it never arrives, and leaves the disk" {
  with_server(() => {
    (_, ticket) = introduce_both()
    expect send("amina", "YES 1\nSAY Caddey") == "OK\nSTATUS agreed 1\nOK"
    expect count_files_containing("Caddey") > 0
    (_, declined) = simulate(only: [], () => {
      tasks.all(() => send("amina", "SAY Caddey"), () => send("hassan", "NO 1"))
    })

    expect declined == "OK\nSTATUS searching"
    expect send("later", "RESUME {ticket}") == "OK\nSTATUS searching"
    wait(day)
    expect count_files_containing("Caddey") == 0
  })
}

test "greetings count toward the thousand lines that may wait" {
  set_time_limit(120s)
  with_server(() => {
    (_, ticket) = introduce_both()
    close("hassan")
    _ = send("amina", "YES 1")
    for number in 1..=1_000 { expect send("amina", "SAY line {number}") == "OK" }

    expect is_refused("amina", "SAY More", "full")
    _ = send("he", "RESUME {ticket}\nYES 1")
    close("he")
    expect receive("amina") == "STATUS connected 1"
    expect is_refused("amina", "SAY More", "full")

    lines = List.filled_by(1_000, i => "LINE {i + 1} line {i + 1}").join("\n")
    expect send("later", "RESUME {ticket}") == "OK\nSTATUS connected 1\n{lines}"
    expect send("later", "CLEAR 1") == "OK"
    expect send("amina", "SAY More") == "OK"
    expect receive("later") == "LINE 1001 More"
  })
}

test "when one leaves greetings as the other says yes, each arrives once, in order" {
  with_server(() => {
    _ = introduce_both()
    _ = send("amina", "YES 1")
    (said, agreed) = simulate(only: [], () => {
      tasks.all(() => send("amina", "SAY a\nSAY b"), () => send("hassan", "YES 1"))
    })

    expect said.lines().count(line => line == "OK") == 2
    expect "{agreed}\n{receive("hassan")}".trim() == "OK\nSTATUS connected 1\nLINE 1 a\nLINE 2 b"
  })
}

// ## Questions

test "a question reaches only its caller, at once and at each call, before their lines" {
  with_server(() => {
    (ticket, _) = connect_both()
    expect send("hassan", "SAY Walaal") == "OK"
    expect send("maya", "ASK 1 Which school?\nASK 1 Which teacher?") == "OK 1\nOK 2"
    questions = "QUESTION 1 Which school?\nQUESTION 2 Which teacher?"
    expect receive("amina") == "LINE 1 Walaal\n{questions}"
    expect receive("hassan") == ""
    expect send("later", "RESUME {ticket}") == "OK\nSTATUS connected 1\n{questions}\nLINE 1 Walaal"
    expect send("maya", "ASK 2 Which school?") == "OK 1"
  })
}

test "a caller can be asked only while they have a match, but the question outlasts it" {
  with_server(() => {
    ticket = file("amina", amina, hassan)
    _ = file("hassan", hassan, "name=Fatima")
    sign_in("maya")
    for id in [1, 2] { expect is_refused("maya", "ASK {id} Hello", "unmatched") }

    expect is_refused("maya", "ASK 9 Hello", "missing") and is_refused("maya", "ASK 9", "arguments")
    expect receive("amina") == "" and receive("hassan") == ""

    _ = file("brother", hassan, amina)
    expect send("maya", "REJECT 1 3") == "OK"
    expect is_refused("maya", "ASK 1 Hello", "unmatched")
    expect send("maya", "REOPEN 1 3\nASK 1 Hello") == "OK\nOK 1"
    expect send("brother", "WITHDRAW") == "OK\nSTATUS closed"
    expect send("later", "RESUME {ticket}") == "OK\nSTATUS searching\nQUESTION 1 Hello"
    expect send("later", "ANSWER 1 Hello") == "OK"
  })
}

test "a search holds ten questions, of up to 1,000 bytes each, and no number is used twice" {
  with_server(() => {
    _ = file_both()
    longest = "x".repeat(1_000)
    for text in ["", "{longest}x"] { expect is_refused("maya", "ASK 1 {text}", "arguments") }

    for number in 1..=10 {
      expect send("maya", "ASK 1 {longest}") == "OK {number}"
      expect receive("amina") == "QUESTION {number} {longest}"
    }

    for text in ["", "{longest}x"] { expect is_refused("amina", "ANSWER 11 {text}", "arguments") }

    expect send("amina", "ANSWER 4 {longest}") == "OK"
    expect is_refused("maya", "ASK 1 Hello", "many")
    expect send("maya", "DROP 1 10") == "OK"
    expect is_refused("maya", "DROP 1 10", "question")
    expect send("maya", "ASK 1 Hello") == "OK 11"
    expect receive("amina") == "QUESTION 11 Hello"
    expect send("maya", "REJECT 1 2") == "OK"
    expect is_refused("maya", "ASK 1 Hello", "unmatched")
  })
}

test "only its own caller can answer a question, just once, and only a caseworker reads it" {
  with_server(() => {
    (sister, brother) = file_both()
    expect send("maya", "ASK 1 What was your goat called?") == "OK 1"
    expect receive("amina") == "QUESTION 1 What was your goat called?" and receive("hassan") == ""
    expect send("maya", "REVIEW") == "PAIR 1 2 score=19 rivals=0 open=1 answered=0\nOK"
    for pair in ["1 2", "2 1"] { expect is_refused("maya", "APPROVE {pair}", "waiting") }

    expect is_refused("hassan", "ANSWER 1 Caddey", "question")
    expect is_refused("maya", "ANSWER 1 Caddey", "unknown")
    expect send("amina", "ANSWER 1 Caddey") == "OK"
    expect is_refused("amina", "ANSWER 1 Madow", "question")
    expect send("maya", "REVIEW") == "PAIR 1 2 score=19 rivals=0 open=0 answered=1\nOK"
    goat: List<Text> = ["ASKED 1 1 What was your goat called?", "ANSWERED 1 1 Caddey"]
    expect compare("maya", "1 2").findings == goat + ["OK"]
    expect send("maya", "APPROVE 1 2") == "OK"

    // They're connected, and the server is killed.
    for caller in ["amina", "hassan"] { _ = send(caller, "YES 1") }

    expect send("hassan", "SAY Walaal") == "OK"
    close("amina")
    expect send("maya", "ASK 1 Are you safe?") == "OK 2"
    kill()
    start([])
    expect send("she", "RESUME {sister}")
      == "OK\nSTATUS connected 1\nQUESTION 2 Are you safe?\nLINE 1 Walaal"
    expect send("she", "ANSWER 2 No") == "OK"
    expect send("he", "RESUME {brother}") == "OK\nSTATUS connected 1"

    sign_in("omar")
    expect send("omar", "ASK 2 Where are you?") == "OK 1"
    hers = goat + ["ASKED 1 2 Are you safe?", "ANSWERED 1 2 No"]
    expect compare("omar", "2 1").findings
      == ["OFFER 2 1 connected", "OFFER 1 2 connected", "ASKED 2 1 Where are you?"] + hers + ["OK"]

    // Her no leaves their questions alone, and his withdrawal erases only his.
    expect send("she", "NO 1") == "OK\nSTATUS searching"
    for id in [1, 2] { expect is_refused("omar", "ASK {id} Hello", "unmatched") }

    expect receive("he") == "QUESTION 1 Where are you?\nSTATUS searching"
    expect send("he", "ANSWER 1 Nairobi\nWITHDRAW") == "OK\nOK\nSTATUS closed"
    _ = file("again", hassan, amina)
    expect compare("omar", "3 1").findings == hers + ["REFUSED 1 1", "OK"]
  })
}

test "a dropped question is gone with its answer, and its caller isn't told" {
  with_server(() => {
    (ticket, _) = file_both()
    for number in 1..=3 { expect send("maya", "ASK 1 Hello") == "OK {number}" }

    expect send("amina", "ANSWER 1 Hodan").ends_with("\nOK")
    expect is_refused("maya", "DROP 9 1", "missing") and is_refused("maya", "DROP 2 1", "question")
    for request in ["DROP 1", "DROP 1 2 3"] { expect is_refused("maya", request, "arguments") }

    expect send("maya", "DROP 1 1\nDROP 1 2") == "OK\nOK"
    expect receive("amina") == ""
    expect is_refused("amina", "ANSWER 2 Hodan", "question")
    expect send("later", "RESUME {ticket}") == "OK\nSTATUS searching\nQUESTION 3 Hello"
    expect compare("maya", "1 2").findings == ["ASKED 1 3 Hello", "OK"]
    expect send("maya", "DROP 1 3\nREVIEW") == "OK\nPAIR 1 2 score=19 rivals=0\nOK"
  })
}

test "a question and its answer aren't logged, and leave the disk within a day of being erased" {
  (who, request) = each(("maya", "DROP 1 1"), ("maya", "REMOVE 1"), ("amina", "WITHDRAW"))
  with_server(() => {
    _ = file_both()
    expect send("maya", "ASK 1 What was your goat called?") == "OK 1"
    expect send("amina", "ANSWER 1 Caddey").ends_with("\nOK")
    expect count_files_containing("goat") > 0 and count_files_containing("Caddey") > 0
    expect send(who, request).starts_with("OK")

    logged = server_log(0).join("\n")
    expect logged.contains("\"maya\" put question 1 to search 1")
    expect logged.contains("\"maya\" dropped question 1 to search 1") == (request == "DROP 1 1")
    expect not logged.contains("goat") and not logged.contains("Caddey")
    wait(day)
    expect count_files_containing("goat") + count_files_containing("Caddey") == 0
  })
}

test "a rival who has yet to answer can't be passed over, until the question is dropped" {
  with_server(() => {
    _ = file_both()
    _ = file("namesake", hassan, amina)
    for id in [2, 3] { expect send("maya", "ASK {id} Which school?") == "OK 1" }

    expect send("hassan", "ANSWER 1 Hodan") == "QUESTION 1 Which school?\nOK"
    first = "PAIR 1 2 score=17 rivals=1 open=0 answered=1"
    expect send("maya", "REVIEW") == "{first}\nPAIR 1 3 score=17 rivals=1 open=1 answered=0\nOK"
    expect is_refused("maya", "APPROVE 1 2", "rivals")
    for pair in ["1 2", "2 1"] {
      expect is_refused("maya", "APPROVE {pair} OVER 3", "waiting")
    }

    expect receive("namesake") == "QUESTION 1 Which school?" and receive("amina") == ""
    expect send("maya", "DROP 3 1") == "OK"
    expect send("maya", "REVIEW") == "{first}\nPAIR 1 3 score=17 rivals=1\nOK"
    expect is_refused("namesake", "ANSWER 1 Hodan", "question")
    expect send("maya", "APPROVE 1 2 OVER 3") == "OK"
  })
}

test "an approval's other refusals come before waiting, and an open question stops no yes" {
  with_server(() => {
    _ = introduce_both()
    _ = file("stranger", hassan, "name=Fatima")
    expect send("maya", "ASK 1 Hello") == "OK 1"
    for (pair, reason) in [("9 1", "missing"), ("1 3", "unmatched"), ("1 2", "busy")] {
      expect is_refused("maya", "APPROVE {pair}", reason)
    }

    expect send("amina", "YES 1") == "QUESTION 1 Hello\nOK\nSTATUS agreed 1"
    expect send("maya", "REJECT 1 2") == "OK"
    expect is_refused("maya", "APPROVE 1 2", "ended")
    expect send("maya", "REOPEN 1 2") == "OK"
    expect is_refused("maya", "APPROVE 1 2", "waiting")
  })
}

test "when a question races an approval, the offer comes first or not at all" {
  with_server(() => {
    _ = file_both()
    sign_in("omar")
    (asked, approved) = simulate(only: [], () => {
      tasks.all(() => send("omar", "ASK 1 Hello"), () => send("maya", "APPROVE 1 2"))
    })

    expect asked == "OK 1"
    expect approved == "OK" or approved.starts_with("ERR waiting ")
    offer = if approved == "OK" { "STATUS offered 1\n" } else { "" }
    expect receive("amina") == "{offer}QUESTION 1 Hello"
  })
}

test "when two caseworkers ask at once, only one gets the last place" {
  with_server(() => {
    _ = file_both()
    sign_in("omar")
    for number in 1..=9 { expect send("maya", "ASK 1 Hello") == "OK {number}" }

    replies = simulate(only: [], () => tasks.map(["maya", "omar"], who => send(who, "ASK 1 Hello")))
    expect replies.sorted()
      == ["ERR many that search holds ten questions, so DROP one first", "OK 10"]
    expect receive("amina") == List.filled_by(10, i => "QUESTION {i + 1} Hello").join("\n")
  })
}

test "when a caller answers twice at once, the answer that got OK is the one that's kept" {
  with_server(() => {
    (ticket, _) = file_both()
    expect send("maya", "ASK 1 Which school?") == "OK 1"
    _ = send("office", "RESUME {ticket}")
    callers = ["amina", "office", "hassan"]
    replies = simulate(only: [], () => tasks.map(callers, who => send(who, "ANSWER 1 {who}")))
    confirmed = replies.map(reply => reply.lines().has("OK"))
    expect confirmed[0] != confirmed[1] and not confirmed[2]
    expect compare("maya", "1 2").findings == [
      "ASKED 1 1 Which school?",
      "ANSWERED 1 1 {callers[if confirmed[0] { 0 } else { 1 }]}",
      "OK",
    ]
  })
}

// ## Pairs that no longer match

// Approves the searches 1 and 2, which give only names. Then eight more Hassans call, so the pair
// scores 6.
fn introduce_fading_pair(agreeing: [Str]) {
  sign_in("maya")
  _ = file("amina", "name=Amina", "name=Hassan")
  _ = file("hassan", "name=Hassan", "name=Amina")
  expect send("maya", "APPROVE 1 2") == "OK"
  for caller in agreeing { _ = send(caller, "YES 1") }

  for id in 3..=10 { _ = file("{id}", "name=Hassan", "name=Zed") }

  for caller in ["amina", "hassan"] { _ = receive(caller) }
}

test "a pair can be asked while it has its offer, accepted or not, whatever it scores" {
  with_server(() => {
    introduce_fading_pair(["amina", "hassan"][..each(0..=2)])
    for id in [1, 2] { expect send("maya", "ASK {id} Are you safe?") == "OK 1" }

    expect send("amina", "ANSWER 1 No") == "QUESTION 1 Are you safe?\nOK"
    expect is_refused("maya", "ASK 3 Hello", "unmatched")
    expect is_refused("maya", "APPROVE 1 2", "unmatched")

    (who, request) = each(("maya", "REJECT 1 2\nREOPEN 1 2"), ("amina", "NO 1"))
    expect not send(who, request).contains("ERR")
    for id in [1, 2] { expect is_refused("maya", "ASK {id} Hello", "unmatched") }
  })
}

test "a caseworker can read a connected pair's answer at today's points, until their offer ends" {
  with_server(() => {
    introduce_fading_pair(["amina", "hassan"])
    expect send("maya", "ASK 1 Are you safe?") == "OK 1"
    expect send("amina", "ANSWER 1 No") == "QUESTION 1 Are you safe?\nOK"
    compared = compare("maya", "1 2")
    expect compared.fits == [
      "FIT 6 name=6 family=0 mother=0 father=0 home=0 born=0",
      "FIT 10 name=10 family=0 mother=0 father=0 home=0 born=0",
    ]
    expect compared.findings == [
      "OFFER 1 2 connected",
      "OFFER 2 1 connected",
      "ASKED 1 1 Are you safe?",
      "ANSWERED 1 1 No",
      "OK",
    ]
    for request in ["ASK 3 Hello", "COMPARE 1 3", "COMPARE 3 1", "COMPARE 1 1"] {
      expect is_refused("maya", request, "unmatched")
    }

    expect send("maya", "REJECT 1 2\nREOPEN 1 2") == "OK\nOK"
    for request in ["ASK 1 Hello", "COMPARE 1 2", "APPROVE 1 2"] {
      expect is_refused("maya", request, "unmatched")
    }

    expect send("maya", "REVIEW\nWEAK") == "OK\nOK"
  })
}

// Approves Ann and Bill, whom she seeks as William, and then takes that pair of names off the list.
// Meanwhile two Williams call, of whom 3 scores 9 and 4 scores 13. Omar signs in.
fn introduce_respelled_pair(bill: Str) {
  restart_with("names: Bill = William", "maya")
  ann = "name=Ann; born=1990"
  _ = file("ann", ann, "name=William; family=Hart; home=Leeds; born=1988")
  _ = file("bill", "name=Bill; {bill}", ann)
  expect send("maya", "APPROVE 1 2") == "OK"
  _ = file("vague", "name=William", ann)
  _ = file("peer", "name=William; born=1988", ann)

  restart_with("", "omar")
}

test "given names that no longer agree lose 4, and the pair's rivals go by what's left" {
  with_server(() => {
    introduce_respelled_pair("family=Hart; home=Leeds")
    expect send("omar", "ASK 2 Are you safe?") == "OK 1"
    compared = compare("omar", "1 2")
    expect compared.fits == [
      "FIT 16 name=-4 family=10 mother=0 father=0 home=10 born=0",
      "FIT 14 name=10 family=0 mother=0 father=0 home=0 born=4",
    ]
    expect compared.findings == [
      "RIVAL 1 4 score=13",
      "OFFER 1 2 offered",
      "OFFER 2 1 offered",
      "ASKED 2 1 Are you safe?",
      "OK",
    ]
    for request in ["APPROVE 1 2", "APPROVE 1 2 OVER 4"] {
      expect is_refused("omar", request, "unmatched")
    }
  })
}

test "a pair that only has its offer has rivals, but is no other pair's rival" {
  with_server(() => {
    introduce_respelled_pair("family=Hart")
    compared = compare("omar", "2 1")
    expect compared.fits[1] == "FIT 6 name=-4 family=10 mother=0 father=0 home=0 born=0"
    expect compared.findings == [
      "RIVAL 1 3 score=9",
      "RIVAL 1 4 score=13",
      "OFFER 2 1 offered",
      "OFFER 1 2 offered",
      "OK",
    ]
    expect compare("omar", "1 3").findings == ["RIVAL 1 4 score=13", "OFFER 1 2 offered", "OK"]
    expect send("omar", "WEAK") == "PAIR 1 3 score=9 rivals=1\nOK"
  })
}

// ## Crashes and bad disks
// `simulate` runs each of these many times, with a crash, a power loss, a full disk or a failed
// sync at each step in turn.

// Calls again with a ticket, and returns what the caller is told.
fn call_back(ticket: Str) -> Text {
  wait(10s)  // A request whose connection was lost may still be on its way to a slow disk.
  send("back-{ticket}", "RESUME {ticket}").trim_prefix("OK\n")
}

test "whatever fails, a ticket that was given out works" {
  with_server(() => {
    expect send("amina", "ME {amina}") == "OK"
    reply = simulate(() => send("amina", "SEEK {hassan}"))
    if reply.cut('\n').0.strip_prefix("OK ") is some(ticket) {
      expect call_back(ticket) == "STATUS searching"
    }
  })
}

test "whatever fails, both are made an offer or neither is, and a confirmed approval is kept" {
  with_server(() => {
    (first, second) = file_both()
    reply = simulate(() => send("maya", "APPROVE 1 2"))
    told = call_back(first)
    expect call_back(second) == told
    expect told == "STATUS offered 1"
      or (told == "STATUS searching" and not reply.starts_with("OK"))
  })
}

test "whatever fails, a confirmed yes is kept" {
  with_server(() => {
    (ticket, _) = introduce_both()
    reply = simulate(() => send("amina", "YES 1"))
    told = call_back(ticket)
    expect told == "STATUS agreed 1" or (told == "STATUS offered 1" and not reply.starts_with("OK"))
  })
}

test "whatever fails, a confirmed line arrives once" {
  with_server(() => {
    (_, ticket) = connect_both()
    reply = simulate(() => send("amina", "SAY hello"))
    told = call_back(ticket)
    was_lost = told == "STATUS connected 1"
    expect told == "STATUS connected 1\nLINE 1 hello" or (was_lost and not reply.starts_with("OK"))
  })
}

test "whatever fails, a confirmed greeting arrives once, and not before the second yes" {
  with_server(() => {
    (_, ticket) = introduce_both()
    _ = send("amina", "YES 1")
    reply = simulate(() => send("amina", "SAY hello"))
    expect call_back(ticket) == "STATUS offered 1"
    told = send("back-{ticket}", "YES 1").trim_prefix("OK\n")
    was_lost = told == "STATUS connected 1"
    expect told == "STATUS connected 1\nLINE 1 hello" or (was_lost and not reply.starts_with("OK"))
  })
}

test "whatever fails, a confirmed no is kept" {
  with_server(() => {
    (_, ticket) = connect_both()
    reply = simulate(() => send("amina", "NO 1"))
    told = call_back(ticket)
    was_lost = told == "STATUS connected 1"
    expect told == "STATUS searching" or (was_lost and not reply.starts_with("OK"))
    sign_in("omar")
    expect compare("omar", "1 2").findings.has("REFUSED 1 1") == not was_lost
  })
}

test "whatever fails, a confirmed question is kept" {
  with_server(() => {
    (ticket, _) = file_both()
    reply = simulate(() => send("maya", "ASK 1 Which school?"))
    told = call_back(ticket)
    expect told == "STATUS searching\nQUESTION 1 Which school?"
      or (told == "STATUS searching" and not reply.starts_with("OK"))
  })
}

test "whatever fails, a confirmed answer is kept, and a question is open until it has one" {
  with_server(() => {
    (ticket, _) = file_both()
    expect send("maya", "ASK 1 Which school?") == "OK 1"
    expect receive("amina") == "QUESTION 1 Which school?"
    reply = simulate(() => send("amina", "ANSWER 1 Hodan"))
    told = call_back(ticket)
    was_lost = told == "STATUS searching\nQUESTION 1 Which school?"
    expect told == "STATUS searching" or (was_lost and not reply.starts_with("OK"))
    sign_in("omar")
    expect compare("omar", "1 2").findings.has("ANSWERED 1 1 Hodan") == not was_lost
  })
}

test "a yes that can't be saved connects nobody" {
  with_server(() => {
    _ = introduce_both()
    _ = send("amina", "YES 1")
    set_disk_fault(:full)
    expect is_refused("hassan", "YES 1", "later")
    expect receive("amina") == ""

    set_disk_fault(:ok)
    expect send("hassan", "YES 1") == "OK\nSTATUS connected 1"
  })
}

// The fake disk has no reserve when it's full. test/full.py tries the store's real one.
test "a no that can't be saved isn't confirmed" {
  with_server(() => {
    _ = connect_both()
    set_disk_fault(:full)
    expect is_refused("amina", "NO 1", "later")

    set_disk_fault(:ok)
    expect send("amina", "NO 1") == "OK\nSTATUS searching"
  })
}
