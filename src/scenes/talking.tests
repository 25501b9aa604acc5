// The lines that pass between two callers.
import tasks
import server/scenarios { close, count_files_containing, day, kill, server_log, start, wait }
import ../helpers { amina, hassan }
import ../main { token, with_server }
import ./steps {
  approve_both, connect_both, file, file_both, introduce_both, is_refused, receive, send,
}

with scenarios

// Returns all that Hassan hears from an offer that `who` ends before he has said yes, until his
// next partner has spoken.
fn heard_after(from_amina: Str, who: Str, ending: Str) -> List<Text> {
  var heard = List<Text>()
  with_server(() => {
    (_, ticket) = introduce_both()
    expect not send("amina", from_amina).contains("ERR")
    heard.push(send("he", "RESUME {ticket}\nSAY Hello\nCLEAR 1"))
    expect send(who, ending).starts_with("OK")
    heard.push(receive("he"))

    _ = file("namesake", amina, hassan)
    expect send("maya", "APPROVE 2 3") == "OK"
    _ = send("namesake", "YES 1\nSAY Walaal")
    heard.push(send("he", "YES 2"))
  })

  heard
}

// ## Talking

test "a line that's said before its speaker has agreed is refused, and doesn't arrive later" {
  with_server(() => {
    _ = introduce_both()
    expect is_refused("amina", "SAY too soon", "unconnected")
    _ = send("amina", "YES 1")
    expect is_refused("hassan", "SAY too soon", "unconnected")

    expect send("hassan", "YES 1") == "OK\nSTATUS connected 1"
    expect send("hassan", "SAY Walaal, is it you?") == "OK"
    expect receive("amina") == "STATUS connected 1\nLINE 1 Walaal, is it you?"
    expect send("amina", "SAY نعم") == "OK"
    expect receive("hassan") == "LINE 1 نعم"
    expect receive("maya") == ""
  })
}

test "lines wait for a relative who has hung up, until they're cleared" {
  with_server(() => {
    (_, ticket) = connect_both()
    close("hassan")
    expect send("amina", "SAY one\nSAY two") == "OK\nOK"
    expect send("first", "RESUME {ticket}") == "OK\nSTATUS connected 1\nLINE 1 one\nLINE 2 two"
    expect send("first", "CLEAR 1") == "OK"
    expect send("second", "RESUME {ticket}") == "OK\nSTATUS connected 1\nLINE 2 two"
  })
}

test "a line that's said just as its receiver clears ahead of it still arrives" {
  with_server(() => {
    _ = connect_both()
    (said, cleared) = simulate(only: [], () => {
      tasks.all(() => send("amina", "SAY I'm in Dadaab"), () => send("hassan", "CLEAR 99"))
    })

    expect said == "OK"
    expect "{cleared}\n{receive("hassan")}".contains("LINE 1 I'm in Dadaab")
  })
}

test "whatever a caller clears while their relative talks, they get every line once, in order" {
  last = each(-1, 0, 1, 2, 3, Int.max_value())
  with_server(() => {
    _ = connect_both()
    (said, cleared) = simulate(only: [], () => {
      tasks.all(
        () => send("amina", "SAY a\nSAY b\nSAY c"),
        () => send("hassan", "CLEAR {last}\n".repeat(3).trim_end()),
      )
    })

    heard = "{cleared}\n{receive("hassan")}"
    expect said == "OK\nOK\nOK"
    expect heard.lines().filter(line => line != "OK") == ["LINE 1 a", "LINE 2 b", "LINE 3 c"]
  })
}

test "after a no, nothing passes, not even a line that was waiting" {
  with_server(() => {
    (_, ticket) = connect_both()
    close("hassan")
    expect send("amina", "SAY I'm in Dadaab\nNO 1") == "OK\nOK\nSTATUS searching"
    expect send("later", "RESUME {ticket}") == "OK\nSTATUS searching"
    expect is_refused("later", "SAY where are you?", "unconnected")
    expect receive("amina") == ""
  })
}

test "a waiting line is lost if its speaker withdraws" {
  with_server(() => {
    (_, ticket) = connect_both()
    close("hassan")
    expect send("amina", "SAY Call me\nWITHDRAW") == "OK\nOK\nSTATUS closed"
    expect send("later", "RESUME {ticket}") == "OK\nSTATUS searching"
  })
}

test "a line can't be made to look like the server's" {
  with_server(() => {
    _ = connect_both()
    expect is_refused("amina", "SAY hi{each("\r", "\u{1b}[2K", "\u{2028}")}STATUS closed", "text")
    expect receive("hassan") == ""
  })
}

test "the log says who approved a pair, and has nothing that a caller wrote" {
  with_server(() => {
    (ticket, _) = connect_both()
    expect send("amina", "SAY I'm in Dadaab") == "OK"
    logged = server_log(0).join("\n")
    expect logged.contains("\"maya\" approved searches 1 and 2")
    expect not ["Amina", "Yusuf", "Dadaab", ticket[..], token].any(
      secret => logged.contains(secret)
    )
  })
}

test "when both talk at once, each gets the other's lines in order" {
  with_server(() => {
    _ = connect_both()
    callers = ["amina", "hassan"]
    replies = simulate(only: [], () => {
      tasks.map(callers, caller => send(caller, "SAY {caller} a\nSAY {caller} b"))
    })

    for index, caller in callers {
      heard = "{replies[index]}\n{receive(caller)}"
      other = callers[1 - index]
      expect heard.lines().filter(line => line != "OK") == ["LINE 1 {other} a", "LINE 2 {other} b"]
    }
  })
}

// ## Greetings

test "the first to say yes can leave a greeting and hang up, and the talk goes on from it" {
  with_server(() => {
    (sister, brother) = file_both()
    expect is_refused("amina", "SAY Hello", "unconnected")
    approve_both()
    expect is_refused("amina", "SAY Hello", "unconnected")
    expect send("amina", "YES 1") == "OK\nSTATUS agreed 1"
    expect is_refused("amina", "SAY", "arguments")
    expect send("amina", "SAY Walaal, is it you?") == "OK"
    close("amina")
    greeted = "OK\nSTATUS connected 1\nLINE 1 Walaal, is it you?"
    expect send("hassan", "YES 1") == greeted
    close("hassan")
    expect send("he", "RESUME {brother}") == greeted

    expect send("he", "SAY Haa") == "OK"
    expect send("she", "RESUME {sister}") == "OK\nSTATUS connected 1\nLINE 1 Haa"
    expect send("she", "SAY Where are you?") == "OK"
    expect receive("he") == "LINE 2 Where are you?"
    expect send("he", "CLEAR 1") == "OK"
    expect send("later", "RESUME {brother}") == "OK\nSTATUS connected 1\nLINE 2 Where are you?"
  })
}

test "greetings don't come back to their speaker, and outlast a crash" {
  with_server(() => {
    (sister, brother) = introduce_both()
    expect send("hassan", "YES 1\nSAY One\nSAY Two") == "OK\nSTATUS agreed 1\nOK\nOK"
    expect send("he", "RESUME {brother}") == "OK\nSTATUS agreed 1"
    greeted = "OK\nSTATUS connected 1\nLINE 1 One\nLINE 2 Two"
    expect send("amina", "YES 1") == greeted
    kill()
    start([])
    expect send("she", "RESUME {sister}") == greeted
  })
}

test "a greeting isn't shown to a caseworker or logged" {
  with_server(() => {
    _ = introduce_both()
    _ = send("amina", "YES 1")
    compared = send("maya", "COMPARE 1 2")
    expect compared.ends_with("\nOFFER 1 2 agreed\nOFFER 2 1 offered\nOK")
    expect send("amina", "SAY Caddey") == "OK"
    expect send("maya", "COMPARE 1 2") == compared
    expect not server_log(0).join("\n").contains("Caddey")
  })
}

test "until a caller says yes, they can neither hear a greeting nor clear it" {
  with_server(() => {
    (_, ticket) = introduce_both()
    expect send("amina", "YES 1\nSAY Caddey") == "OK\nSTATUS agreed 1\nOK"
    expect receive("hassan") == ""
    expect send("he", "RESUME {ticket}\nCLEAR 1") == "OK\nSTATUS offered 1\nOK"
    expect send("he", "YES 1") == "OK\nSTATUS connected 1\nLINE 1 Caddey"
  })
}

test "if the offer ends first, nothing shows that a greeting was left, not even a later number" {
  (who, ending) = each(
    ("hassan", "NO 1"),
    ("amina", "NO 1"),
    ("amina", "WITHDRAW"),
    ("maya", "REJECT 1 2"),
    ("maya", "REMOVE 1"),
  )
  heard = heard_after("YES 1\nSAY One\nSAY Two", who, ending)
  expect heard == heard_after("CLEAR 0", who, ending)
  expect heard.last() == "STATUS offered 2\nOK\nSTATUS connected 2\nLINE 1 Walaal"
}

test "when one leaves a greeting as the other says no, it never arrives, and leaves the disk" {
  with_server(() => {
    (_, ticket) = introduce_both()
    expect send("amina", "YES 1\nSAY Caddey") == "OK\nSTATUS agreed 1\nOK"
    expect count_files_containing("Caddey") > 0
    (_, declined) = simulate(only: [], () => {
      tasks.all(() => send("amina", "SAY Caddey"), () => send("hassan", "NO 1"))
    })

    expect declined == "OK\nSTATUS searching"
    expect send("later", "RESUME {ticket}") == "OK\nSTATUS searching"
    wait(day)
    expect count_files_containing("Caddey") == 0
  })
}

test "greetings count toward the thousand lines that may wait" {
  set_time_limit(120s)
  with_server(() => {
    (_, ticket) = introduce_both()
    close("hassan")
    _ = send("amina", "YES 1")
    for number in 1..=1_000 { expect send("amina", "SAY line {number}") == "OK" }

    expect is_refused("amina", "SAY More", "full")
    _ = send("he", "RESUME {ticket}\nYES 1")
    close("he")
    expect receive("amina") == "STATUS connected 1"
    expect is_refused("amina", "SAY More", "full")

    lines = List.filled_by(1_000, i => "LINE {i + 1} line {i + 1}").join("\n")
    expect send("later", "RESUME {ticket}") == "OK\nSTATUS connected 1\n{lines}"
    expect send("later", "CLEAR 1") == "OK"
    expect send("amina", "SAY More") == "OK"
    expect receive("later") == "LINE 1001 More"
  })
}

test "when one leaves greetings as the other says yes, each arrives once, in order" {
  with_server(() => {
    _ = introduce_both()
    _ = send("amina", "YES 1")
    (said, agreed) = simulate(only: [], () => {
      tasks.all(() => send("amina", "SAY a\nSAY b"), () => send("hassan", "YES 1"))
    })

    expect said.lines().count(line => line == "OK") == 2
    expect "{agreed}\n{receive("hassan")}".trim() == "OK\nSTATUS connected 1\nLINE 1 a\nLINE 2 b"
  })
}
