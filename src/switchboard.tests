const amina = SearchId(1)
const hassan = SearchId(2)
const stranger = SearchId(3)

fn introduced() -> Switchboard {
  var board = Switchboard()
  board.introduce(amina, hassan)
  board
}

fn connected() -> Switchboard {
  var board = introduced()
  board.agree(amina, 1)
  board.agree(hassan, 1)
  board
}

fn Switchboard.statuses(self) -> (Status, Status) { (@status(amina), @status(hassan)) }

test "two are connected once both agree, and neither sees the other's answer before that" {
  var board = introduced()
  expect board.statuses() == (:offered(1), :offered(1))
  for _ in 0..2 { board.agree(amina, 1) }

  expect board.statuses() == (:agreed(1), :offered(1))
  board.agree(hassan, 1)
  expect board.statuses() == (:connected(1), :connected(1))
}

test "a caller has one offer at a time" {
  var board = introduced()
  expect board.introduce(amina, stranger) fails :busy
  expect board.introduce(stranger, hassan) fails :busy

  board.reject(amina, stranger)
  expect board.statuses() == (:offered(1), :offered(1))
}

test "a late answer to one offer isn't an answer to the next" {
  var board = introduced()
  expect board.agree(stranger, 1) fails :offer
  board.decline(hassan, 1)
  board.introduce(amina, stranger)
  expect board.agree(amina, 1) fails :offer
  expect board.decline(amina, 1) fails :offer
  expect (board.status(amina), board.status(stranger)) == (:offered(2), :offered(1))
}

test "a caller's no is final, whatever a caseworker does" {
  var board = if each(true, false) { introduced() } else { connected() }
  board.decline(each(amina, hassan), 1)
  expect board.statuses() == (:searching, :searching)

  board.reject(amina, hassan)
  expect board.reopen(hassan, amina) fails :declined
  expect board.introduce(amina, hassan) fails :ended
}

test "a rejection can be taken back, but both have to agree again" {
  var board = connected()
  board.reject(hassan, amina)
  expect board.statuses() == (:searching, :searching)
  expect board.introduce(amina, hassan) fails :ended

  board.reopen(amina, hassan)
  board.introduce(amina, hassan)
  expect board.statuses() == (:offered(2), :offered(2))
}

test "nothing is kept of a search that's forgotten" {
  var board = connected()
  for id in [amina, hassan] { board.say(id, "hello") }

  board.reject(stranger, amina)
  board.forget(amina)
  expect board.status(hassan) == :searching
  expect board.offers.size() + board.lines.size() + board.rulings.size() == 0
  expect not board.counts.has(amina) and not board.ended_offers.has(amina)
}

test "a caller's noes add up, outlast those whom they refused, and go with their own search" {
  var board = connected()
  board.decline(amina, 1)
  board.introduce(amina, stranger)
  board.decline(amina, 2)
  for refused in [hassan, stranger] { board.forget(refused) }

  expect board.no_count(amina) == 2
  board.forget(amina)
  expect board.no_count(amina) == 0
}

test "an earlier partner's lines don't reach a caller after their next introduction" {
  var board = connected()
  board.say(hassan, "from Hassan")
  board.decline(amina, 1)
  board.introduce(amina, stranger)
  board.agree(amina, 2)
  board.agree(stranger, 1)
  expect board.say(hassan, "again") fails :unconnected
  expect board.next_line(amina, 0) is none

  board.say(stranger, "from someone else")
  expect board.next_line(amina, 0) == Line { number: 2, text: "from someone else" }
  expect board.next_line(each(hassan, stranger), 0) is none
}

test "a greeting that's erased unread gives its number back, and a line that could be read doesn't" {
  var board = connected()
  board.say(hassan, "readable")
  for number in 2..=3 {
    board.reject(amina, hassan)
    board.reopen(amina, hassan)
    board.introduce(amina, hassan)
    board.agree(hassan, number)
    board.say(hassan, "greeting for offer {number}")
  }

  board.agree(amina, 3)
  expect board.next_line(amina, 0) == Line { number: 2, text: "greeting for offer 3" }
}

test "a line that there's no room for is refused, until the receiver clears some" {
  var board = connected()
  for number in 1..=1_000 { board.say(amina, "line {number}") }

  expect board.say(amina, "one too many") fails :full
  board.say(hassan, "the other way")
  board.clear(hassan, 1)
  board.say(amina, "room again")
  expect board.next_line(hassan, 0) == Line { number: 2, text: "line 2" }
  expect board.next_line(hassan, 1_000) == Line { number: 1_001, text: "room again" }
  expect board.next_line(amina, 0) == Line { number: 1, text: "the other way" }
}
