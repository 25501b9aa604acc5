// Compares the State with a slow, plain model that's written from README.md and calls none of the
// program's code. There are few names, so that searches often match, tie and fall just short.
import random
import server/saved_state
import ./helpers
import ./registry { SearchId }
import ./review
import ./state { Seen, State }

type Name = amina | hassan | nur
type Family = warsame | ali
type Birth = Int where 1985 <= it <= 1995
data Who { name: Name, family: Family?, born: Birth? }

// This picks one of the open searches, or one of the pairs in the queue.
type Pick = Int where 0 <= it <= 7

type Step =
  | file(Who, Who)
  | file_both_ways(Who, Who)
  | withdraw(Pick)
  | approve(Pick, Pick, names_rivals: Bool)
  | approve_waiting(Pick)
  | reject(Pick, Pick)
  | reopen(Pick, Pick)
  | yes(Pick)
  | both_yes(Pick)
  | greet(Pick)
  | no(Pick)
  | no_to_older(Pick)
  | say(Pick)
  | ask(Pick)
  | answer(Pick, back: Pick)  // `back` counts back from the caller's latest question.
  | drop(Pick, back: Pick)

data Asked { number: Int, text: Text, answer: Text? = none }

data Caller {
  me: Who,
  sought: Who,
  partner: Int? = none,
  said_yes: Bool = false,
  offers: Int = 0,
  may_refuse: Int? = none,  // whom their latest offer was of, until they say no to it
  noes: Int = 0,
  mailbox: List<Text> = [],
  heard_earlier: Int = 0,  // how many lines they got from earlier partners
  ever_asked: Int = 0,
  questions: List<Asked> = [],
}

type Model {
  callers: Map<Int, Caller> = Map(),
  filed: Int = 0,
  rejected: Set<(Int, Int)> = Set(),
  declined: Set<(Int, Int)> = Set(),
}

fn pair(one: Int, other: Int) -> (Int, Int) { (min(one, other), max(one, other)) }

// ## Scores

fn Model.rarity(self, holders: Int) -> Int {
  var points = 0
  while holders * Int(2).pow(points + 1) <= @callers.size + 1_024 { points += 1 }

  points
}

fn Model.fit(self, sought: Who, found: Who) -> Int {
  if sought.name != found.name { return 0 }
  var points = @rarity(@callers.count((_, caller) => caller.me.name == found.name))
  if sought.family is not none and found.family is not none {
    holders = @callers.count((_, caller) => caller.me.family == found.family)
    points += if sought.family == found.family { @rarity(holders) } else { -4 }
  }

  if sought.born is some(estimate) and found.born is some(year) {
    points += match (Int(estimate) - year).abs() {
      0..=2 => 4
      3..=5 => 3
      else => -4
    }
  }

  points
}

fn Model.score(self, one: Int, other: Int) -> Int {
  if one == other { return 0 }
  (first, second) = (@caller(one), @caller(other))
  min(@fit(first.sought, second.me), @fit(second.sought, first.me))
}

fn Model.counts_as_match(self, one: Int, other: Int) -> Bool {
  @score(one, other) >= 7 or @caller(one).partner == other
}

fn Model.rivals(self, one: Int, other: Int) -> List<Int> {
  bar = max(7, @score(one, other) - 3)
  [one, other].flat_map(side => @callers.keys().filter(rival => {
    rival != one
      and rival != other
      and @score(side, rival) >= bar
      and not @is_ruled_out(side, rival)
  }))
}

fn Model.queue(self) -> List<(Int, Int)> {
  ids = @callers.keys()
  var waiting = List<(Int, Int)>()
  for one in ids {
    for other in ids {
      is_due =
        ids.any(best => @score(one, best) >= 10 and @score(one, other) >= @score(one, best) - 3)
      is_decided = @is_ruled_out(one, other) or @caller(one).partner == other
      if is_due and not is_decided { waiting.push_unique(pair(one, other)) }
    }
  }

  waiting.sorted()
}

fn Model.weak_pairs(self) -> List<(Int, Int)> {
  ids = @callers.keys()
  ids.flat_map(one => ids.map(other => (one, other))).filter(((one, other)) => {
    is_decided = @is_ruled_out(one, other) or @caller(one).partner == other
    one < other and 7 <= @score(one, other) <= 9 and not is_decided
  })
}

// ## Introductions

fn Model.caller(self, id: Int) -> Caller { @callers.get(id) else panic("the search is open") }

fn Model.edit_caller(edit self, id: Int, make_edit: fn(edit Caller)) {
  edit caller = @callers.get(id) else panic("the search is open")
  make_edit(edit caller)
}

fn Model.is_ruled_out(self, one: Int, other: Int) -> Bool {
  @rejected.has(pair(one, other)) or @declined.has(pair(one, other))
}

fn Model.is_connected(self, id: Int) -> Bool {
  @caller(id).said_yes and @caller(id).partner is some(partner) and @caller(partner).said_yes
}

fn Model.part(edit self, id: Int) {
  partner = @caller(id).partner else return
  was_connected = @is_connected(id)
  for side in [id, partner] {
    if was_connected {
      @edit_caller(side, caller => { caller.heard_earlier += caller.mailbox.size })
    }

    @callers[side] = Caller { ..@caller(side), partner: none, said_yes: false, mailbox: [] }
  }
}

fn Model.status(self, id: Int) -> (Str, Int?) {
  caller = @callers.get(id) else return ("closed", none)
  if caller.partner is none { return ("searching", none) }
  if @is_connected(id) { return ("connected", caller.offers) }
  if caller.said_yes { ("agreed", caller.offers) } else { ("offered", caller.offers) }
}

fn Model.open_questions(self, id: Int) -> List<(Int, Text)> {
  (@callers.get(id)?.questions else [])
    .filter(asked => asked.answer is none)
    .map(asked => (asked.number, asked.text))
}

// ## Taking a step in both

type Both { model: Model = Model {}, real: State = State() }

fn describe(who: Who) -> Text {
  var text = "name={who.name}"
  if who.family is some(family) { text.add("; family={family}") }
  if who.born is some(year) { text.add("; born={year}") }
  text
}

// Returns whether the State accepted a request. The store's rules have to allow what it did.
fn Both.accepts<E>(edit self, request: fn(edit State) fails E) -> Bool {
  var draft = copy @real, tx = saved_state.fake_tx("", Moment.epoch())
  request(edit draft) catch _ { return false }
  saved_state.run_rules(@real, draft, edit tx)
  expect tx.broken_rule is none
  @real = draft
  true
}

fn Both.file(edit self, me: Who, sought: Who) {
  @model.filed += 1
  @model.callers[@model.filed] = Caller { me, sought }
  search = helpers.search(describe(me), describe(sought), @model.filed)
  expect @real.file_search(search) == SearchId(@model.filed)
}

fn Both.approve(edit self, one: Int, other: Int, names_rivals: Bool) {
  rivals = @model.rivals(one, other)
  is_allowed = @model.score(one, other) >= 7
    and (names_rivals or rivals.is_empty())
    and not @model.is_ruled_out(one, other)
    and [one, other].all(id => @model.caller(id).partner is none)
    and (rivals + [one, other]).all(id => @model.open_questions(id).is_empty())
  named = rivals.filter(_ => names_rivals).map(id => SearchId(id))
  expect @accepts(real => real.approve(SearchId(one), SearchId(other), named)) == is_allowed
  if not is_allowed { return }
  for (id, partner) in [(one, other), (other, one)] {
    @model.edit_caller(id, caller => {
      caller.partner = partner
      caller.may_refuse = partner
      caller.offers += 1
    })
  }
}

fn Both.yes(edit self, id: Int) {
  Caller { partner, offers, .. } = @model.caller(id)
  expect @accepts(real => real.agree(SearchId(id), offers)) == (partner is not none)
  @model.edit_caller(id, caller => { caller.said_yes = partner is not none })
}

fn Both.ask(edit self, id: Int, text: Str) {
  is_allowed = @model.caller(id).questions.size < 10
    and @model.callers.any(
      (other, _) => @model.counts_as_match(id, other) and not @model.is_ruled_out(id, other)
    )
  number = @model.caller(id).ever_asked + 1
  was_accepted = @accepts(real => {
    given = real.ask(SearchId(id), text)
    expect given == number
  })

  expect was_accepted == is_allowed
  if not is_allowed { return }
  @model.edit_caller(id, caller => {
    caller.ever_asked = number
    caller.questions.push(Asked { number, text })
  })
}

fn Both.answer(edit self, id: Int, number: Int, text: Str) {
  is_open = @model.open_questions(id).any(open => open.0 == number)
  expect @accepts(real => real.answer(SearchId(id), number, text)) == is_open
  @model.edit_caller(id, caller => {
    for edit asked in caller.questions {
      if is_open and asked.number == number { asked.answer = text }
    }
  })
}

fn Both.drop(edit self, id: Int, number: Int) {
  is_held = @model.caller(id).questions.any(asked => asked.number == number)
  expect @accepts(real => real.drop_question(SearchId(id), number)) == is_held
  @model.edit_caller(id, caller => caller.questions.retain(asked => asked.number != number))
}

fn Both.step(edit self, step: Step, text: Str) {
  ids = @model.callers.keys()
  if ids.is_empty() and step is not :file(_, _) | :file_both_ways(_, _) { return }
  match step {
    :file(me, sought) => @file(me, sought)
    :file_both_ways(one, other) => {
      @file(one, other)
      @file(other, one)
    }
    :withdraw(pick) => {
      id = ids[pick % ids.size]
      expect @accepts(real => real.remove_search(SearchId(id)))
      @model.part(id)
      @model.callers.retain((open, _) => open != id)
    }
    :approve(a, b, names_rivals) => @approve(ids[a % ids.size], ids[b % ids.size], names_rivals)
    :approve_waiting(pick) => {
      queue = @model.queue()
      if queue.is_empty() { return }
      (one, other) = queue[pick % queue.size]
      @approve(one, other, true)
    }
    :reject(a, b) => {
      (one, other) = (ids[a % ids.size], ids[b % ids.size])
      expect @accepts(real => real.reject(SearchId(one), SearchId(other))) == (one != other)
      @model.rejected.add(pair(one, other))
      if @model.caller(one).partner == other { @model.part(one) }
    }
    :reopen(a, b) => {
      (one, other) = (ids[a % ids.size], ids[b % ids.size])
      is_allowed = one != other and not @model.declined.has(pair(one, other))
      expect @accepts(real => real.reopen(SearchId(one), SearchId(other))) == is_allowed
      @model.rejected.swap_remove(pair(one, other))
    }
    :yes(pick) => @yes(ids[pick % ids.size])
    :both_yes(pick) => {
      id = ids[pick % ids.size]
      @yes(id)
      @yes(@model.caller(id).partner else return)
    }
    :greet(pick) => {
      @step(:yes(pick), text)
      @step(:say(pick), text)
    }
    :no(pick) => {
      id = ids[pick % ids.size]
      Caller { may_refuse, offers, .. } = @model.caller(id)
      expect @accepts(real => real.decline(SearchId(id), offers)) == (may_refuse is not none)
      @model.declined.add(pair(id, may_refuse else return))
      @model.edit_caller(id, caller => {
        caller.noes += 1
        caller.may_refuse = none
      })

      @model.part(id)
    }
    :no_to_older(pick) => {
      id = ids[pick % ids.size]
      older = @model.caller(id).offers - 1
      expect not @accepts(real => real.decline(SearchId(id), older))
    }
    :say(pick) => {
      id = ids[pick % ids.size]
      may_speak = @model.status(id).0 is "agreed" | "connected"
      expect @accepts(real => real.say(SearchId(id), text)) == may_speak
      if may_speak and @model.caller(id).partner is some(partner) {
        @model.edit_caller(partner, caller => caller.mailbox.push(text))
      }
    }
    :ask(pick) => @ask(ids[pick % ids.size], text)
    :answer(pick, back) => {
      id = ids[pick % ids.size]
      @answer(id, @model.caller(id).ever_asked - back, text)
    }
    :drop(pick, back) => {
      id = ids[pick % ids.size]
      @drop(id, @model.caller(id).ever_asked - back)
    }
  }
}

fn Both.expect_agreement(self) {
  for id in 1..=@model.filed {
    status = @real.status(SearchId(id))
    expect (status.word(), status.offer()) == @model.status(id)
    expect @real.switchboard.no_count(SearchId(id)) == (@model.callers.get(id)?.noes else 0)

    var heard = List<Text>(), last = 0
    while @real.view(SearchId(id), Seen { line: last }).next_line is some(line) {
      heard.push(line.text)
      expect line.number == @model.caller(id).heard_earlier + heard.size
      last = line.number
    }

    expect heard == if @model.status(id).0 == "connected" { @model.caller(id).mailbox } else { [] }

    var open = List<(Int, Text)>(), seen = Seen {}
    while @real.view(SearchId(id), seen).next_question is some(question) {
      open.push((question.number, question.text))
      seen.question = question.number
    }

    expect open == @model.open_questions(id)
    held = @real.questions.held_by(SearchId(id))
    expect held.map(it => Asked { number: it.number, text: it.text, answer: it.answer })
      == (@model.callers.get(id)?.questions else [])
  }

  for id, caller in @model.callers {
    partner = caller.partner else continue
    rivals = @real.rivals(SearchId(id), SearchId(partner)).map(rival => Int(rival.candidate.id))
    expect rivals.sorted() == @model.rivals(id, partner).sorted()
  }

  limits = review.PageLimits { entries: 10_000 }
  weak = review.page(@real, :weak, review.Position {}, limits).entries
  expect weak.map(entry => (Int(entry.one), Int(entry.other))) == @model.weak_pairs()

  entries = review.page(@real, :promising, review.Position {}, limits).entries
  expect Set.of(entries.map(entry => pair(Int(entry.one), Int(entry.other))))
    == Set.of(@model.queue())
  for entry in entries + weak {
    expect entry.score == @model.score(Int(entry.one), Int(entry.other))
    expect entry.rival_count == @model.rivals(Int(entry.one), Int(entry.other)).size
  }
}

// Random steps seldom get as far as talking, so some runs begin with two who are connected.
test "the State agrees with a plain model" (relatives: (Who, Who)?, steps: [Step; 12]) {
  var both = Both {}
  if relatives is some((one, other)) {
    opening: List<Step> = [:file_both_ways(one, other), :approve_waiting(0), :both_yes(0), :say(0)]
    for step in opening { both.step(step, "hello") }
  }

  for index, step in steps {
    both.step(step, "line {index}")
    both.expect_agreement()
  }
}

// ## Busy days
// Generated steps seldom make a crowd, or take one caller through two introductions. These do.

fn random_who(edit rng: random.Rng) -> Who {
  Who {
    name: if rng.below(2) == 0 { :amina } else { :hassan },
    family: Family.all.get(rng.below(4)),
    born: Birth.of(1985 + rng.below(16)),
  }
}

fn random_step(edit rng: random.Rng) -> Step {
  pick: Pick = rng.below(8)
  other: Pick = rng.below(8)
  match rng.below(23) {
    0 => :file(random_who(edit rng), random_who(edit rng))
    1 => :withdraw(pick)
    2 | 3 => :approve(pick, other, rng.below(2) == 0)
    4..=7 => :approve_waiting(pick)
    8 => :reject(pick, other)
    9 => :reopen(pick, other)
    10 => :yes(pick)
    11..=13 => :both_yes(pick)
    14 | 15 => :no(pick)
    16 | 17 => :greet(pick)
    18 => :no_to_older(pick)
    else => :say(pick)
  }
}

test "the State agrees with the model through a busy day" {
  set_time_limit(120s)
  var rng = random.new(each(0..30)), both = Both {}
  for _ in 0..8 { both.file(random_who(edit rng), random_who(edit rng)) }

  for index in 0..80 {
    both.step(random_step(edit rng), "line {index}")
    both.expect_agreement()
  }
}

fn random_follow_up(edit rng: random.Rng) -> Step {
  pick: Pick = rng.below(8)
  back: Pick = rng.below(2)
  match rng.below(10) {
    0 | 1 => :ask(pick)
    2..=4 => :answer(pick, back)
    5 => :drop(pick, back)
    else => random_step(edit rng)
  }
}

test "the State agrees with the model through a day of questions" {
  set_time_limit(120s)
  var rng = random.new(each(0..20)), both = Both {}
  for _ in 0..8 { both.file(random_who(edit rng), random_who(edit rng)) }

  for index in 0..80 {
    both.step(random_follow_up(edit rng), "line {index}")
    both.expect_agreement()
  }
}
