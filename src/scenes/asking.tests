// A caseworker's questions, and the callers' answers.
import tasks
import server/scenarios { close, count_files_containing, day, kill, server_log, start, wait }
import ../helpers { amina, hassan }
import ../main { with_server }
import ./steps {
  compare, connect_both, file, file_both, introduce_both, is_refused, receive, send, sign_in,
}

with scenarios

test "a question reaches only its caller, at once and at each call, before their lines" {
  with_server(() => {
    (ticket, _) = connect_both()
    expect send("hassan", "SAY Walaal") == "OK"
    expect send("maya", "ASK 1 Which school?\nASK 1 Which teacher?") == "OK 1\nOK 2"
    questions = "QUESTION 1 Which school?\nQUESTION 2 Which teacher?"
    expect receive("amina") == "LINE 1 Walaal\n{questions}"
    expect receive("hassan") == ""
    expect send("later", "RESUME {ticket}") == "OK\nSTATUS connected 1\n{questions}\nLINE 1 Walaal"
    expect send("maya", "ASK 2 Which school?") == "OK 1"
  })
}

test "a caller can be asked only while they have a match, but the question outlasts it" {
  with_server(() => {
    ticket = file("amina", amina, hassan)
    _ = file("hassan", hassan, "name=Fatima")
    sign_in("maya")
    for id in [1, 2] { expect is_refused("maya", "ASK {id} Hello", "unmatched") }

    expect is_refused("maya", "ASK 9 Hello", "missing") and is_refused("maya", "ASK 9", "arguments")
    expect receive("amina") == "" and receive("hassan") == ""

    _ = file("brother", hassan, amina)
    expect send("maya", "REJECT 1 3") == "OK"
    expect is_refused("maya", "ASK 1 Hello", "unmatched")
    expect send("maya", "REOPEN 1 3\nASK 1 Hello") == "OK\nOK 1"
    expect send("brother", "WITHDRAW") == "OK\nSTATUS closed"
    expect send("later", "RESUME {ticket}") == "OK\nSTATUS searching\nQUESTION 1 Hello"
    expect send("later", "ANSWER 1 Hello") == "OK"
  })
}

test "a search holds ten questions, of up to 1,000 bytes each, and no number is used twice" {
  with_server(() => {
    _ = file_both()
    longest = "x".repeat(1_000)
    for text in ["", "{longest}x"] { expect is_refused("maya", "ASK 1 {text}", "arguments") }

    for number in 1..=10 {
      expect send("maya", "ASK 1 {longest}") == "OK {number}"
      expect receive("amina") == "QUESTION {number} {longest}"
    }

    for text in ["", "{longest}x"] { expect is_refused("amina", "ANSWER 11 {text}", "arguments") }

    expect send("amina", "ANSWER 4 {longest}") == "OK"
    expect is_refused("maya", "ASK 1 Hello", "many")
    expect send("maya", "DROP 1 10") == "OK"
    expect is_refused("maya", "DROP 1 10", "question")
    expect send("maya", "ASK 1 Hello") == "OK 11"
    expect receive("amina") == "QUESTION 11 Hello"
    expect send("maya", "REJECT 1 2") == "OK"
    expect is_refused("maya", "ASK 1 Hello", "unmatched")
  })
}

test "only its own caller can answer a question, just once, and only a caseworker reads it" {
  with_server(() => {
    (sister, brother) = file_both()
    expect send("maya", "ASK 1 What was your goat called?") == "OK 1"
    expect receive("amina") == "QUESTION 1 What was your goat called?" and receive("hassan") == ""
    expect send("maya", "REVIEW") == "PAIR 1 2 score=19 rivals=0 open=1 answered=0\nOK"
    for pair in ["1 2", "2 1"] { expect is_refused("maya", "APPROVE {pair}", "waiting") }

    expect is_refused("hassan", "ANSWER 1 Caddey", "question")
    expect is_refused("maya", "ANSWER 1 Caddey", "unknown")
    expect send("amina", "ANSWER 1 Caddey") == "OK"
    expect is_refused("amina", "ANSWER 1 Madow", "question")
    expect send("maya", "REVIEW") == "PAIR 1 2 score=19 rivals=0 open=0 answered=1\nOK"
    goat: List<Text> = ["ASKED 1 1 What was your goat called?", "ANSWERED 1 1 Caddey"]
    expect compare("maya", "1 2").findings == goat + ["OK"]
    expect send("maya", "APPROVE 1 2") == "OK"

    // They're connected, and the server is killed.
    for caller in ["amina", "hassan"] { _ = send(caller, "YES 1") }

    expect send("hassan", "SAY Walaal") == "OK"
    close("amina")
    expect send("maya", "ASK 1 Are you safe?") == "OK 2"
    kill()
    start([])
    expect send("she", "RESUME {sister}")
      == "OK\nSTATUS connected 1\nQUESTION 2 Are you safe?\nLINE 1 Walaal"
    expect send("she", "ANSWER 2 No") == "OK"
    expect send("he", "RESUME {brother}") == "OK\nSTATUS connected 1"

    sign_in("omar")
    expect send("omar", "ASK 2 Where are you?") == "OK 1"
    hers = goat + ["ASKED 1 2 Are you safe?", "ANSWERED 1 2 No"]
    expect compare("omar", "2 1").findings
      == ["OFFER 2 1 connected", "OFFER 1 2 connected", "ASKED 2 1 Where are you?"] + hers + ["OK"]

    // Her no leaves their questions alone, and his withdrawal erases only his.
    expect send("she", "NO 1") == "OK\nSTATUS searching"
    for id in [1, 2] { expect is_refused("omar", "ASK {id} Hello", "unmatched") }

    expect receive("he") == "QUESTION 1 Where are you?\nSTATUS searching"
    expect send("he", "ANSWER 1 Nairobi\nWITHDRAW") == "OK\nOK\nSTATUS closed"
    _ = file("again", hassan, amina)
    expect compare("omar", "3 1").findings == hers + ["REFUSED 1 1", "OK"]
  })
}

test "a dropped question is gone with its answer, and its caller isn't told" {
  with_server(() => {
    (ticket, _) = file_both()
    for number in 1..=3 { expect send("maya", "ASK 1 Hello") == "OK {number}" }

    expect send("amina", "ANSWER 1 Hodan").ends_with("\nOK")
    expect is_refused("maya", "DROP 9 1", "missing") and is_refused("maya", "DROP 2 1", "question")
    for request in ["DROP 1", "DROP 1 2 3"] { expect is_refused("maya", request, "arguments") }

    expect send("maya", "DROP 1 1\nDROP 1 2") == "OK\nOK"
    expect receive("amina") == ""
    expect is_refused("amina", "ANSWER 2 Hodan", "question")
    expect send("later", "RESUME {ticket}") == "OK\nSTATUS searching\nQUESTION 3 Hello"
    expect compare("maya", "1 2").findings == ["ASKED 1 3 Hello", "OK"]
    expect send("maya", "DROP 1 3\nREVIEW") == "OK\nPAIR 1 2 score=19 rivals=0\nOK"
  })
}

test "a question and its answer aren't logged, and leave the disk within a day of being erased" {
  (who, request) = each(("maya", "DROP 1 1"), ("maya", "REMOVE 1"), ("amina", "WITHDRAW"))
  with_server(() => {
    _ = file_both()
    expect send("maya", "ASK 1 What was your goat called?") == "OK 1"
    expect send("amina", "ANSWER 1 Caddey").ends_with("\nOK")
    expect count_files_containing("goat") > 0 and count_files_containing("Caddey") > 0
    expect send(who, request).starts_with("OK")

    logged = server_log(0).join("\n")
    expect logged.contains("\"maya\" put question 1 to search 1")
    expect logged.contains("\"maya\" dropped question 1 to search 1") == (request == "DROP 1 1")
    expect not logged.contains("goat") and not logged.contains("Caddey")
    wait(day)
    expect count_files_containing("goat") + count_files_containing("Caddey") == 0
  })
}

test "a rival who has yet to answer can't be passed over, until the question is dropped" {
  with_server(() => {
    _ = file_both()
    _ = file("namesake", hassan, amina)
    for id in [2, 3] { expect send("maya", "ASK {id} Which school?") == "OK 1" }

    expect send("hassan", "ANSWER 1 Hodan") == "QUESTION 1 Which school?\nOK"
    first = "PAIR 1 2 score=17 rivals=1 open=0 answered=1"
    expect send("maya", "REVIEW") == "{first}\nPAIR 1 3 score=17 rivals=1 open=1 answered=0\nOK"
    expect is_refused("maya", "APPROVE 1 2", "rivals")
    for pair in ["1 2", "2 1"] {
      expect is_refused("maya", "APPROVE {pair} OVER 3", "waiting")
    }

    expect receive("namesake") == "QUESTION 1 Which school?" and receive("amina") == ""
    expect send("maya", "DROP 3 1") == "OK"
    expect send("maya", "REVIEW") == "{first}\nPAIR 1 3 score=17 rivals=1\nOK"
    expect is_refused("namesake", "ANSWER 1 Hodan", "question")
    expect send("maya", "APPROVE 1 2 OVER 3") == "OK"
  })
}

test "an approval's other refusals come before waiting, and an open question stops no yes" {
  with_server(() => {
    _ = introduce_both()
    _ = file("stranger", hassan, "name=Fatima")
    expect send("maya", "ASK 1 Hello") == "OK 1"
    for (pair, reason) in [("9 1", "missing"), ("1 3", "unmatched"), ("1 2", "busy")] {
      expect is_refused("maya", "APPROVE {pair}", reason)
    }

    expect send("amina", "YES 1") == "QUESTION 1 Hello\nOK\nSTATUS agreed 1"
    expect send("maya", "REJECT 1 2") == "OK"
    expect is_refused("maya", "APPROVE 1 2", "ended")
    expect send("maya", "REOPEN 1 2") == "OK"
    expect is_refused("maya", "APPROVE 1 2", "waiting")
  })
}

test "when a question races an approval, the offer comes first or not at all" {
  with_server(() => {
    _ = file_both()
    sign_in("omar")
    (asked, approved) = simulate(only: [], () => {
      tasks.all(() => send("omar", "ASK 1 Hello"), () => send("maya", "APPROVE 1 2"))
    })

    expect asked == "OK 1"
    expect approved == "OK" or approved.starts_with("ERR waiting ")
    offer = if approved == "OK" { "STATUS offered 1\n" } else { "" }
    expect receive("amina") == "{offer}QUESTION 1 Hello"
  })
}

test "when two caseworkers ask at once, only one gets the last place" {
  with_server(() => {
    _ = file_both()
    sign_in("omar")
    for number in 1..=9 { expect send("maya", "ASK 1 Hello") == "OK {number}" }

    replies = simulate(only: [], () => tasks.map(["maya", "omar"], who => send(who, "ASK 1 Hello")))
    expect replies.sorted()
      == ["ERR many that search holds ten questions, so DROP one first", "OK 10"]
    expect receive("amina") == List.filled_by(10, i => "QUESTION {i + 1} Hello").join("\n")
  })
}

test "when a caller answers twice at once, the answer that got OK is the one that's kept" {
  with_server(() => {
    (ticket, _) = file_both()
    expect send("maya", "ASK 1 Which school?") == "OK 1"
    _ = send("office", "RESUME {ticket}")
    callers = ["amina", "office", "hassan"]
    replies = simulate(only: [], () => tasks.map(callers, who => send(who, "ANSWER 1 {who}")))
    confirmed = replies.map(reply => reply.lines().has("OK"))
    expect confirmed[0] != confirmed[1] and not confirmed[2]
    expect compare("maya", "1 2").findings == [
      "ASKED 1 1 Which school?",
      "ANSWERED 1 1 {callers[if confirmed[0] { 0 } else { 1 }]}",
      "OK",
    ]
  })
}
