// What a caseworker is shown, by REVIEW, WEAK and COMPARE.
import server/scenarios { write_bytes }
import ../helpers { amina, hassan }
import ../main { token, with_server }
import ./steps {
  compare, connect_both, file, introduce_both, is_refused, receive, restart_with, send, sign_in,
}

with scenarios

// Approves the searches 1 and 2, which give only names. Then eight more Hassans call, so the pair
// scores 6.
fn introduce_fading_pair(agreeing: [Str]) {
  sign_in("maya")
  _ = file("amina", "name=Amina", "name=Hassan")
  _ = file("hassan", "name=Hassan", "name=Amina")
  expect send("maya", "APPROVE 1 2") == "OK"
  for caller in agreeing { _ = send(caller, "YES 1") }

  for id in 3..=10 { _ = file("{id}", "name=Hassan", "name=Zed") }

  for caller in ["amina", "hassan"] { _ = receive(caller) }
}

// Approves Ann and Bill, whom she seeks as William, and then takes that pair of names off the list.
// Meanwhile two Williams call, of whom 3 scores 9 and 4 scores 13. Omar signs in.
fn introduce_respelled_pair(bill: Str) {
  restart_with("names: Bill = William", "maya")
  ann = "name=Ann; born=1990"
  _ = file("ann", ann, "name=William; family=Hart; home=Leeds; born=1988")
  _ = file("bill", "name=Bill; {bill}", ann)
  expect send("maya", "APPROVE 1 2") == "OK"
  _ = file("vague", "name=William", ann)
  _ = file("peer", "name=William; born=1988", ann)

  restart_with("", "omar")
}

// ## Reviewing

test "a caseworker sees a promising pair, and why it's promising" {
  with_server(() => {
    _ = file("amina", "{amina}; home=Baidoa; born=1990", "name=Xasan; family=Yousef; mother=Hodan")
    _ = file(
      "hassan",
      "{hassan}; home=Baidoa; mother=Sahra; note=a scar",
      "name=Aamino; born=1988-1992",
    )
    sign_in("maya")
    expect send("maya", "REVIEW") == "PAIR 1 2 score=13 rivals=0\nOK"
    expect send("maya", "REVIEW 1 3") == "OK"
    compared = compare("maya", "1 2")
    expect compared.descriptions == [
      "SEEKS 1 name=Xasan; family=Yousef; mother=Hodan",
      "IS 2 name=Hassan; family=Yusuf; mother=Sahra; home=Baidoa; note=a scar",
      "SEEKS 2 name=Aamino; born=1988-1992",
      "IS 1 name=Amina; family=Yusuf; home=Baidoa; born=1990",
    ]
    expect compared.fits == [
      "FIT 15 name=10 family=9 mother=-4 father=0 home=0 born=0",
      "FIT 13 name=10 family=0 mother=0 father=0 home=0 born=3",
    ]
    expect compared.findings == ["OK"]
  })
}

test "only a caseworker may review, and only pairs that match" {
  with_server(() => {
    ticket = file("amina", amina, hassan)
    _ = file("hassan", hassan, "name=Fatima")
    for request in [
      "REVIEW", "WEAK", "ASK 1 Hello", "DROP 1 1", "COMPARE 1 2", "APPROVE 1 2", "REJECT 1 2",
      "REMOVE 2",
    ] {
      expect is_refused("amina", request, "unknown") and is_refused(request, request, "unknown")
    }

    guess = write_bytes("guess", "CASEWORKER {ticket}\nCASEWORKER {token}\n", 1s)
    expect guess.bytes() == "ERR token that isn't a caseworker's token\n" and guess.is_closed()

    sign_in("maya")
    expect is_refused("maya", "COMPARE 1 2", "unmatched")
    expect is_refused("maya", "COMPARE 1 1", "unmatched")
    expect is_refused("maya", "COMPARE 3 1", "missing")
    expect is_refused("maya", "COMPARE 1 x", "arguments")
  })
}

test "a caseworker can remove a search that was filed twice" {
  with_server(() => {
    _ = file("amina", amina, hassan)
    for connection in ["hassan", "again"] { _ = file(connection, hassan, amina) }

    sign_in("maya")
    expect send("maya", "REVIEW") == "PAIR 1 2 score=17 rivals=1\nPAIR 1 3 score=17 rivals=1\nOK"
    expect compare("maya", "1 3").findings == ["RIVAL 1 2 score=17", "OK"]
    expect send("maya", "REMOVE 2") == "OK"
    expect receive("hassan") == "STATUS closed"
    expect send("maya", "REVIEW") == "PAIR 1 3 score=19 rivals=0\nOK"
  })
}

test "after a restart, an edit to the spellings applies to the searches already filed" {
  with_server(() => {
    _ = file("bill", "name=Bill", "name=Ann")
    _ = file("ann", "name=Ann", "name=William")
    sign_in("before")
    expect send("before", "REVIEW") == "OK"

    restart_with("names: Bill = William", "after")
    expect send("after", "REVIEW") == "PAIR 1 2 score=10 rivals=0\nOK"
  })
}

test "respelling at a restart keeps tickets, offers, answers and lines" {
  with_server(() => {
    (_, ticket) = connect_both()
    expect send("amina", "SAY hello") == "OK"

    restart_with("names: Bill = Hassan", "omar")
    expect send("later", "RESUME {ticket}") == "OK\nSTATUS connected 1\nLINE 1 hello"
  })
}

test "only a first search that doesn't exist is missing, and a second is just unmatched" {
  with_server(() => {
    _ = introduce_both()
    for verb in ["COMPARE", "APPROVE"] {
      for pair in ["9 1", "9 9"] { expect is_refused("maya", "{verb} {pair}", "missing") }

      for pair in ["1 9", "1 1"] { expect is_refused("maya", "{verb} {pair}", "unmatched") }
    }
  })
}

// ## Weak pairs

test "a weak pair is listed until it has its offer or is ruled out" {
  with_server(() => {
    _ = file("amina", "name=Amina", "name=Hassan")
    for connection in ["hassan", "namesake"] { _ = file(connection, "name=Hassan", "name=Amina") }

    sign_in("maya")
    expect send("maya", "REVIEW") == "OK"
    expect send("maya", "WEAK") == "PAIR 1 2 score=9 rivals=1\nPAIR 1 3 score=9 rivals=1\nOK"
    expect is_refused("maya", "WEAK 1", "arguments")
    expect send("maya", "ASK 2 Which school?") == "OK 1"
    expect send("hassan", "ANSWER 1 Hodan") == "QUESTION 1 Which school?\nOK"
    expect send("maya", "WEAK").starts_with("PAIR 1 2 score=9 rivals=1 open=0 answered=1\n")
    expect send("maya", "APPROVE 1 2 OVER 3") == "OK"
    expect send("maya", "WEAK") == "PAIR 1 3 score=9 rivals=1\nOK"
    expect send("maya", "REJECT 1 3") == "OK"
    expect send("maya", "WEAK") == "OK"
  })
}

test "a near tie that scores under 7 isn't shown, and isn't a rival" {
  with_server(() => {
    _ = file("amina", "name=Amina", "name=Hassan; home=Kismayo; born=1990")
    _ = file("hassan", "name=Hassan; home=Nairobi; born=1995-2000", "name=Amina")
    _ = file("namesake", "name=Hassan; home=Nairobi; born=1995-2005", "name=Amina")
    sign_in("maya")
    expect send("maya", "REVIEW") == "OK"
    expect send("maya", "WEAK") == "PAIR 1 2 score=7 rivals=0\nOK"
    expect is_refused("maya", "COMPARE 1 3", "unmatched")
    expect send("maya", "APPROVE 1 2") == "OK"
  })
}

test "following MORE lists each of 900 weak pairs once, in order" {
  set_time_limit(120s)
  with_server(() => {
    (sister, brother) = ("name=Amina; born=1990", "name=Hassan; born=1988")
    for id in 1..=30 { _ = file("{id}", sister, brother) }

    for id in 31..=60 { _ = file("{id}", brother, sister) }

    sign_in("maya")
    var listed = List<Text>(), request = "WEAK"
    loop {
      (pairs, more) = send("maya", request).trim_suffix("\nOK").cut_text("\nMORE ")
      for line in pairs.lines() { listed.push(line) }

      request = "WEAK {more else break}"
    }

    expect listed == List.filled_by(900, i => "PAIR {1 + i / 30} {31 + i % 30} score=9 rivals=58")
  })
}

// ## Pairs that no longer match

test "a pair can be asked while it has its offer, accepted or not, whatever it scores" {
  with_server(() => {
    introduce_fading_pair(["amina", "hassan"][..each(0..=2)])
    for id in [1, 2] { expect send("maya", "ASK {id} Are you safe?") == "OK 1" }

    expect send("amina", "ANSWER 1 No") == "QUESTION 1 Are you safe?\nOK"
    expect is_refused("maya", "ASK 3 Hello", "unmatched")
    expect is_refused("maya", "APPROVE 1 2", "unmatched")

    (who, request) = each(("maya", "REJECT 1 2\nREOPEN 1 2"), ("amina", "NO 1"))
    expect not send(who, request).contains("ERR")
    for id in [1, 2] { expect is_refused("maya", "ASK {id} Hello", "unmatched") }
  })
}

test "a caseworker can read a connected pair's answer at today's points, until their offer ends" {
  with_server(() => {
    introduce_fading_pair(["amina", "hassan"])
    expect send("maya", "ASK 1 Are you safe?") == "OK 1"
    expect send("amina", "ANSWER 1 No") == "QUESTION 1 Are you safe?\nOK"
    compared = compare("maya", "1 2")
    expect compared.fits == [
      "FIT 6 name=6 family=0 mother=0 father=0 home=0 born=0",
      "FIT 10 name=10 family=0 mother=0 father=0 home=0 born=0",
    ]
    expect compared.findings == [
      "OFFER 1 2 connected",
      "OFFER 2 1 connected",
      "ASKED 1 1 Are you safe?",
      "ANSWERED 1 1 No",
      "OK",
    ]
    for request in ["ASK 3 Hello", "COMPARE 1 3", "COMPARE 3 1", "COMPARE 1 1"] {
      expect is_refused("maya", request, "unmatched")
    }

    expect send("maya", "REJECT 1 2\nREOPEN 1 2") == "OK\nOK"
    for request in ["ASK 1 Hello", "COMPARE 1 2", "APPROVE 1 2"] {
      expect is_refused("maya", request, "unmatched")
    }

    expect send("maya", "REVIEW\nWEAK") == "OK\nOK"
  })
}

test "given names that no longer agree lose 4, and the pair's rivals go by what's left" {
  with_server(() => {
    introduce_respelled_pair("family=Hart; home=Leeds")
    expect send("omar", "ASK 2 Are you safe?") == "OK 1"
    compared = compare("omar", "1 2")
    expect compared.fits == [
      "FIT 16 name=-4 family=10 mother=0 father=0 home=10 born=0",
      "FIT 14 name=10 family=0 mother=0 father=0 home=0 born=4",
    ]
    expect compared.findings == [
      "RIVAL 1 4 score=13",
      "OFFER 1 2 offered",
      "OFFER 2 1 offered",
      "ASKED 2 1 Are you safe?",
      "OK",
    ]
    for request in ["APPROVE 1 2", "APPROVE 1 2 OVER 4"] {
      expect is_refused("omar", request, "unmatched")
    }
  })
}

test "a pair that only has its offer has rivals, but is no other pair's rival" {
  with_server(() => {
    introduce_respelled_pair("family=Hart")
    compared = compare("omar", "2 1")
    expect compared.fits[1] == "FIT 6 name=-4 family=10 mother=0 father=0 home=0 born=0"
    expect compared.findings == [
      "RIVAL 1 3 score=9",
      "RIVAL 1 4 score=13",
      "OFFER 2 1 offered",
      "OFFER 1 2 offered",
      "OK",
    ]
    expect compare("omar", "1 3").findings == ["RIVAL 1 4 score=13", "OFFER 1 2 offered", "OK"]
    expect send("omar", "WEAK") == "PAIR 1 3 score=9 rivals=1\nOK"
  })
}
