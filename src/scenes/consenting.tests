// Approving a pair, and saying yes or no.
import tasks
import server/scenarios { close, kill, power_loss, start, wait }
import ../helpers { amina, hassan }
import ../main { with_server }
import ./steps {
  approve_both, compare, connect_both, file, file_both, introduce_both, is_refused, receive, send,
  sign_in,
}

with scenarios

// Returns all that Amina hears, but for her ticket, while she and `other` try every command.
fn heard_beside(other: (Str, Str)?, is_first: Bool) -> List<Text> {
  var heard = List<Text>()
  with_server(() => {
    if is_first and other is some((me, sought)) { _ = file("other", me, sought) }
    ticket = file("amina", amina, hassan)
    if not is_first and other is some((me, sought)) { _ = file("other", me, sought) }

    for request in [
      "YES 1", "SAY hello", "CLEAR 1", "NO 1", "REVIEW", "ANSWER 1 Hodan", "YES 0", "YES 2",
    ] {
      if other is not none { _ = send("other", request) }
      heard.push(send("amina", request))
    }

    heard.push(send("again", "RESUME {ticket}"))
    if other is not none { expect send("other", "WITHDRAW") == "OK\nSTATUS closed" }
    heard.push(send("amina", "WITHDRAW"))
  })

  heard
}

// ## Approving and consenting

test "even a perfect match waits for a caseworker, and then for both callers" {
  with_server(() => {
    _ = file_both()
    wait(1h, jumps: 10)
    expect receive("amina") == "" and receive("hassan") == ""
    expect is_refused("amina", "YES 1", "offer")

    // A caseworker's session doesn't stay open unattended.
    expect receive("maya") == "BYE nothing was heard from you"
    close("maya")
    sign_in("maya")
    expect send("maya", "APPROVE 2 1") == "OK"
    expect send("maya", "REVIEW") == "OK"
    for caller in ["amina", "hassan"] { expect receive(caller) == "STATUS offered 1" }

    expect is_refused("maya", "YES 1", "unknown")
    expect send("amina", "YES 1") == "OK\nSTATUS agreed 1"
    expect receive("hassan") == ""
    expect compare("maya", "1 2").findings == ["OFFER 1 2 agreed", "OFFER 2 1 offered", "OK"]
    expect send("hassan", "YES 1") == "OK\nSTATUS connected 1"
    expect receive("amina") == "STATUS connected 1"
  })
}

test "a match in one direction tells neither caller anything, and can't be approved" {
  with_server(() => {
    _ = file("amina", "{amina}; home=Baidoa", hassan)
    _ = file(
      "hassan",
      hassan,
      each("name=Fatima; family=Yusuf; home=Baidoa", "name=Amina; home=Homs"),
    )
    sign_in("maya")
    expect send("maya", "REVIEW") == "OK"
    expect is_refused("maya", "APPROVE 1 2", "unmatched")
    expect is_refused("maya", "APPROVE 2 1", "unmatched")
    expect receive("amina") == "" and receive("hassan") == ""
  })
}

test "a caller hears the same whether or not someone who fits has called" {
  other = each(
    (hassan, "name=Fatima"),  // She seeks him, but he doesn't seek her.
    ("name=Nur", amina),      // the other way round
    (hassan, amina),          // a match that nobody has approved
  )
  expect heard_beside(other, each(true, false)) == heard_beside(none, false)
}

test "a rival who calls after the caseworker has looked can't be passed over unseen" {
  with_server(() => {
    _ = file_both()
    expect send("maya", "REVIEW") == "PAIR 1 2 score=19 rivals=0\nOK"
    _ = file("namesake", hassan, amina)
    for request in ["APPROVE 1 2", "APPROVE 2 1", "APPROVE 1 3", "APPROVE 1 2 OVER 4"] {
      expect is_refused("maya", request, "rivals")
    }

    expect send("maya", "approve 1 3 over 2") == "OK"
    expect receive("namesake") == "STATUS offered 1" and receive("hassan") == ""
  })
}

test "an offer that ends looks the same, whoever ended it" {
  with_server(() => {
    _ = introduce_both()
    (who, request) = each(("hassan", "NO 1"), ("hassan", "WITHDRAW"), ("maya", "REJECT 1 2"))
    expect send(who, request).starts_with("OK")
    expect receive("amina") == "STATUS searching"
    expect send("maya", "REVIEW") == "OK"
  })
}

test "a caseworker can take back their own rejection, but not a caller's no" {
  with_server(() => {
    _ = file_both()
    expect send("maya", "REJECT 1 2") == "OK"
    expect is_refused("maya", "APPROVE 1 2", "ended")
    for request in ["REOPEN 1 2", "APPROVE 1 2"] { expect send("maya", request) == "OK" }

    expect receive("amina") == "STATUS offered 1"
    expect send("amina", "NO 1") == "OK\nSTATUS searching"
    expect is_refused("maya", "REOPEN 1 2", "declined")
  })
}

test "when two caseworkers choose differently at once, only one of them succeeds" {
  with_server(() => {
    _ = file_both()
    _ = file("namesake", hassan, amina)
    sign_in("omar")
    choices = [("maya", "APPROVE 1 2 OVER 3"), ("omar", "APPROVE 1 3 OVER 2")]
    replies = simulate(only: [], () => tasks.map(choices, ((who, request)) => send(who, request)))
    expect replies.sorted() == ["ERR busy one of the two has an offer already", "OK"]
    expect [receive("hassan"), receive("namesake")].sorted() == ["", "STATUS offered 1"]
  })
}

test "when one says yes as the other says no, they aren't connected" {
  with_server(() => {
    _ = introduce_both()
    (yes, no) = simulate(only: [], () => {
      tasks.all(() => send("amina", "YES 1"), () => send("hassan", "NO 1"))
    })

    heard = "{yes}\n{receive("amina")}"
    expect no == "OK\nSTATUS searching"
    expect heard.trim().ends_with("STATUS searching") or heard.starts_with("STATUS searching\nERR")
    expect not heard.contains("connected")
  })
}

// ## Noes

test "a caseworker sees that a caller has said no, even after the one she refused files again" {
  with_server(() => {
    (sister, brother) = ("{amina}; born=1990", "{hassan}; born=1988")
    ticket = file("amina", sister, brother)
    _ = file("hassan", brother, sister)
    sign_in("maya")
    expect compare("maya", "1 2").findings == ["OK"]
    approve_both()
    expect send("amina", "NO 1") == "OK\nSTATUS searching"
    expect is_refused("amina", "NO 1", "offer")
    expect send("hassan", "WITHDRAW") == "STATUS searching\nOK\nSTATUS closed"
    again = file("again", brother, sister)

    start([])
    sign_in("omar")
    for pair in ["1 3", "3 1"] {
      expect compare("omar", pair).findings == ["REFUSED 1 1", "OK"]
    }

    expect send("omar", "REVIEW") == "PAIR 1 3 score=23 rivals=0\nOK"
    expect send("omar", "APPROVE 1 3") == "OK"
    expect compare("omar", "1 3").findings
      == ["OFFER 1 3 offered", "OFFER 3 1 offered", "REFUSED 1 1", "OK"]
    expect send("she", "RESUME {ticket}\nYES 2") == "OK\nSTATUS offered 2\nOK\nSTATUS agreed 2"
    expect send("he", "RESUME {again}\nYES 1") == "OK\nSTATUS offered 1\nOK\nSTATUS connected 1"
    expect send("he", "NO 1") == "OK\nSTATUS searching"

    _ = file("once more", brother, sister)
    for request in ["APPROVE 1 4", "REJECT 1 4"] { expect send("omar", request) == "OK" }

    expect compare("omar", "1 4").findings == ["REFUSED 1 1", "OK"]
    expect compare("omar", "3 1").findings == ["REFUSED 3 1", "REFUSED 1 1", "OK"]

    expect send("omar", "REMOVE 1") == "OK"
    _ = file("anew", sister, brother)
    expect compare("omar", "5 3").findings == ["RIVAL 5 4 score=21", "REFUSED 3 1", "OK"]
  })
}

test "when a caller says no twice as the other says no, each is counted once" {
  with_server(() => {
    (ticket, _) = introduce_both()
    expect send("office", "RESUME {ticket}") == "OK\nSTATUS offered 1"
    callers = ["amina", "office", "hassan"]
    replies = simulate(only: [], () => tasks.map(callers, caller => send(caller, "NO 1")))
    confirmed = replies.map(reply => reply.lines().has("OK"))
    expect confirmed[0] != confirmed[1] and confirmed[2]
    expect compare("maya", "1 2").findings == ["REFUSED 1 1", "REFUSED 2 1", "OK"]
  })
}

test "a no gets the same reply however the offer ended, even in a race or after a crash" {
  with_server(() => {
    (ticket, _) = introduce_both()
    (who, request) =
      each(("hassan", "NO 1"), ("hassan", "WITHDRAW"), ("maya", "REJECT 1 2"), ("maya", "REMOVE 2"))
    if each(true, false) {
      (no, _) =
        simulate(only: [], () => tasks.all(() => send("amina", "NO 1"), () => send(who, request)))
      expect no.lines().sorted() == ["OK", "STATUS searching"]
    } else {
      expect send(who, request).starts_with("OK")
      power_loss()
      start([])
      expect send("later", "RESUME {ticket}\nNO 1") == "OK\nSTATUS searching\nOK"
    }

    _ = file("again", hassan, amina)
    sign_in("omar")
    expect compare("omar", "1 3").findings == ["REFUSED 1 1", "OK"]
  })
}

test "rejecting and reopening take two open searches, and a pair needn't have been rejected" {
  with_server(() => {
    _ = file_both()
    for request in ["REJECT 1 1", "REOPEN 1 1"] { expect is_refused("maya", request, "arguments") }

    for request in ["REJECT 1 9", "REOPEN 9 9"] { expect is_refused("maya", request, "missing") }

    expect send("maya", "REOPEN 1 2") == "OK"
    expect send("maya", "REVIEW") == "PAIR 1 2 score=19 rivals=0\nOK"
  })
}

test "a late no rules out a pair that was reopened, and the other can still say no too" {
  with_server(() => {
    _ = file_both()
    for verb in ["APPROVE", "REJECT", "REOPEN"] { expect send("maya", "{verb} 1 2") == "OK" }

    expect send("maya", "REVIEW") == "PAIR 1 2 score=19 rivals=0\nOK"
    for caller in ["amina", "hassan"] {
      expect receive(caller) == "STATUS offered 1\nSTATUS searching"
    }

    expect send("amina", "NO 1") == "OK"
    for list in ["REVIEW", "WEAK"] { expect send("maya", list) == "OK" }

    expect is_refused("maya", "APPROVE 1 2", "ended")
    expect send("hassan", "NO 1") == "OK"
    expect compare("maya", "1 2").findings == ["REFUSED 1 1", "REFUSED 2 1", "OK"]
  })
}

test "someone who leaves first can still be refused" {
  with_server(() => {
    _ = connect_both()
    if each(false, true) { expect send("hassan", "NO 1") == "OK\nSTATUS searching" }
    expect send("hassan", "WITHDRAW") == "OK\nSTATUS closed"
    expect receive("amina") == "STATUS searching"
    expect is_refused("amina", "YES 1", "offer")
    expect send("amina", "NO 1") == "OK"
    expect is_refused("amina", "NO 1", "offer")

    kill()
    start([])
    _ = file("again", hassan, amina)
    sign_in("omar")
    expect compare("omar", "1 3").findings == ["REFUSED 1 1", "OK"]
  })
}

test "a no that comes after a rejection is for good, and leaves the other's newer offer alone" {
  with_server(() => {
    _ = file("1", amina, hassan)
    ticket = file("2", hassan, amina)
    _ = file("3", amina, hassan)
    sign_in("maya")
    for request in ["APPROVE 1 2 OVER 3", "REJECT 1 2", "APPROVE 2 3"] {
      expect send("maya", request) == "OK"
    }

    for caller in ["1", "2", "3"] { _ = receive(caller) }

    expect send("2", "YES 2") == "OK\nSTATUS agreed 2"
    expect send("3", "YES 1\nSAY Hello") == "OK\nSTATUS connected 1\nOK"
    expect send("1", "NO 1") == "OK"
    expect send("later", "RESUME {ticket}") == "OK\nSTATUS connected 2\nLINE 1 Hello"
    expect is_refused("later", "NO 1", "offer")
    expect is_refused("maya", "REOPEN 1 2", "declined")
  })
}
