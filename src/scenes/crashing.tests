// Crashes and bad disks. `simulate` runs a request many times, with a crash, a power loss, a full
// disk or a failed sync at each step in turn.
import server/scenarios { set_disk_fault, wait }
import ../helpers { amina, hassan }
import ../main { with_server }
import ./steps {
  compare, connect_both, file_both, introduce_both, is_refused, receive, send, sign_in,
}

with scenarios

// Calls again with a ticket, and returns what the caller is told.
fn call_back(ticket: Str) -> Text {
  wait(10s)  // A request whose connection was lost may still be on its way to a slow disk.
  send("back-{ticket}", "RESUME {ticket}").trim_prefix("OK\n")
}

test "whatever fails, a ticket that was given out works" {
  with_server(() => {
    expect send("amina", "ME {amina}") == "OK"
    reply = simulate(() => send("amina", "SEEK {hassan}"))
    if reply.cut('\n').0.strip_prefix("OK ") is some(ticket) {
      expect call_back(ticket) == "STATUS searching"
    }
  })
}

test "whatever fails, both are made an offer or neither is, and a confirmed approval is kept" {
  with_server(() => {
    (first, second) = file_both()
    reply = simulate(() => send("maya", "APPROVE 1 2"))
    told = call_back(first)
    expect call_back(second) == told
    expect told == "STATUS offered 1"
      or (told == "STATUS searching" and not reply.starts_with("OK"))
  })
}

test "whatever fails, a confirmed yes is kept" {
  with_server(() => {
    (ticket, _) = introduce_both()
    reply = simulate(() => send("amina", "YES 1"))
    told = call_back(ticket)
    expect told == "STATUS agreed 1" or (told == "STATUS offered 1" and not reply.starts_with("OK"))
  })
}

test "whatever fails, a confirmed line arrives once" {
  with_server(() => {
    (_, ticket) = connect_both()
    reply = simulate(() => send("amina", "SAY hello"))
    told = call_back(ticket)
    was_lost = told == "STATUS connected 1"
    expect told == "STATUS connected 1\nLINE 1 hello" or (was_lost and not reply.starts_with("OK"))
  })
}

test "whatever fails, a confirmed greeting arrives once, and not before the second yes" {
  with_server(() => {
    (_, ticket) = introduce_both()
    _ = send("amina", "YES 1")
    reply = simulate(() => send("amina", "SAY hello"))
    expect call_back(ticket) == "STATUS offered 1"
    told = send("back-{ticket}", "YES 1").trim_prefix("OK\n")
    was_lost = told == "STATUS connected 1"
    expect told == "STATUS connected 1\nLINE 1 hello" or (was_lost and not reply.starts_with("OK"))
  })
}

test "whatever fails, a confirmed no is kept" {
  with_server(() => {
    (_, ticket) = connect_both()
    reply = simulate(() => send("amina", "NO 1"))
    told = call_back(ticket)
    was_lost = told == "STATUS connected 1"
    expect told == "STATUS searching" or (was_lost and not reply.starts_with("OK"))
    sign_in("omar")
    expect compare("omar", "1 2").findings.has("REFUSED 1 1") == not was_lost
  })
}

test "whatever fails, a confirmed question is kept" {
  with_server(() => {
    (ticket, _) = file_both()
    reply = simulate(() => send("maya", "ASK 1 Which school?"))
    told = call_back(ticket)
    expect told == "STATUS searching\nQUESTION 1 Which school?"
      or (told == "STATUS searching" and not reply.starts_with("OK"))
  })
}

test "whatever fails, a confirmed answer is kept, and a question is open until it has one" {
  with_server(() => {
    (ticket, _) = file_both()
    expect send("maya", "ASK 1 Which school?") == "OK 1"
    expect receive("amina") == "QUESTION 1 Which school?"
    reply = simulate(() => send("amina", "ANSWER 1 Hodan"))
    told = call_back(ticket)
    was_lost = told == "STATUS searching\nQUESTION 1 Which school?"
    expect told == "STATUS searching" or (was_lost and not reply.starts_with("OK"))
    sign_in("omar")
    expect compare("omar", "1 2").findings.has("ANSWERED 1 1 Hodan") == not was_lost
  })
}

test "a yes that can't be saved connects nobody" {
  with_server(() => {
    _ = introduce_both()
    _ = send("amina", "YES 1")
    set_disk_fault(:full)
    expect is_refused("hassan", "YES 1", "later")
    expect receive("amina") == ""

    set_disk_fault(:ok)
    expect send("hassan", "YES 1") == "OK\nSTATUS connected 1"
  })
}

// The fake disk has no reserve when it's full. test/full.py tries the store's real one.
test "a no that can't be saved isn't confirmed" {
  with_server(() => {
    _ = connect_both()
    set_disk_fault(:full)
    expect is_refused("amina", "NO 1", "later")

    set_disk_fault(:ok)
    expect send("amina", "NO 1") == "OK\nSTATUS searching"
  })
}
