// The stored data, and the rules that every change to it has to follow.
import server/rules
import server/saved_state
import server/store
import ./candidates { Candidate }
import ./questions { Message, Question, Questions }
import ./refusal { Refusal }
import ./registry { Registry, Search, SearchId }
import ./spellings { Spellings }
import ./switchboard { Line, Status, Switchboard }

// One change may write 64 MiB, and a search can have over a thousand keys.
const respelling_batch_keys = 5_000

pub type State {
  pub readonly registry: Registry = Registry(),
  pub readonly switchboard: Switchboard = Switchboard(),
  pub readonly questions: Questions = Questions(),
}

pub State is store.Tables

pub const database = saved_state.Database<State>.new()

pub fn State.new() -> State { State {} }

pub State is saved_state.Stored {
  // This runs after every change, and nothing is saved if a rule is broken.
  fn rules(before: State, after: State, edit tx: saved_state.Tx) {
    board = after.switchboard
    offers_are_sound = board.offers_are_sound(before.switchboard, (one, other) => {
      after.registry.is_match(one, other)
    })

    tx.guard_rule("an offer is only for two who match, and starts unanswered", offers_are_sound)

    speakers_had_agreed = board.speakers_had_agreed(before.switchboard)
    kept_consent = tx.keeps_rule("a line's speaker has already said yes", speakers_had_agreed)
    proved require kept_consent

    keeps_every_no = board.keeps_every_no(before.switchboard, id => after.registry.has(id))
    kept_every_no = tx.keeps_rule("a no is never taken back", keeps_every_no)
    proved require kept_every_no

    keeps_counts = board.keeps_every_count_of_noes(before.switchboard, id => after.registry.has(id))
    kept_counts = tx.keeps_rule("a search's noes are counted while it's open", keeps_counts)
    proved require kept_counts
  }
}

// Runs `apply` on a draft of the State, and waits until its edits are on disk. If it fails, they're
// discarded.
pub fn change<T: Copy + Owned>(apply: pure fn(edit State) -> T fails Refusal uses nothing) -> T {
  database.change(rules.no_caller(), (state, _) => apply(edit state))
}

// The same, for a change that parts two people or erases something. It may use the store's reserve,
// so that nobody stays connected against their will because the disk or the memory is full.
pub fn change_even_if_full(apply: pure fn(edit State) fails Refusal uses nothing) {
  database.change(rules.no_caller(), (state, tx) => {
    tx.allow_when_full()
    apply(edit state)
  })
}

// ## Searches

pub fn State.file_search(edit self, take search: Search) -> SearchId {
  claim @registry.has(result) and identical(@switchboard, old @switchboard)

  // Whoever it matches, filing a search changes nothing that any other caller is told.
  claim every id: SearchId, seen: Seen {
    if id != result { @view(id, seen) == (old self).view(id, seen) }
  }

  @registry.file(search)
}

pub fn State.remove_search(edit self, id: SearchId) {
  @registry.remove(id)
  @switchboard.forget(id)
  @questions.forget(id)
}

// Respells as many of `ids` as suit one change, from the first on, and returns how many that was.
pub fn State.respell_some(edit self, ids: [SearchId], spellings: Spellings) -> Size {
  claim if succeeds { result <= ids.size and (result > 0 or ids.is_empty()) }

  var keys = 0
  for done, id in ids {
    if keys >= respelling_batch_keys { return done }
    keys += @registry.respell(id, spellings)
  }

  ids.size
}

// ## Callers

pub fn State.status(self, id: SearchId) -> Status {
  if @registry.has(id) { @switchboard.status(id) } else { :closed }
}

// All that a caller is told, apart from the replies to their own requests.
pub data View { status: Status, next_question: Question?, next_line: Line? }

// The numbers of the last question and the last line that a connection has been sent.
pub data Seen { question: Int = 0, line: Int = 0 }

pub fn State.view(self, id: SearchId, seen: Seen) -> View {
  View {
    status: @status(id),
    next_question: @questions.next_open(id, seen.question),
    next_line: @switchboard.next_line(id, seen.line),
  }
}

// What a caller is told doesn't depend on anyone's description, on which other searches there are,
// or on what any other caller was asked or answered.
pub proof fn view_ignores_the_searches(one: State, other: State, id: SearchId, seen: Seen) {
  require identical(one.switchboard, other.switchboard)
  require one.registry.has(id) == other.registry.has(id)
  require one.questions.is_same_for(other.questions, id)

  claim one.view(id, seen) == other.view(id, seen)
}

pub fn State.agree(edit self, id: SearchId, offer: Int) { @switchboard.agree(id, offer) }

pub fn State.decline(edit self, id: SearchId, offer: Int) { @switchboard.decline(id, offer) }

pub fn State.say(edit self, id: SearchId, text: Str) {
  // No score, status, offer or question is different, for anyone.
  claim identical(@registry, old @registry) and identical(@questions, old @questions)
  claim every one: SearchId {
    @switchboard.offer_to(one) == (old @switchboard).offer_to(one)
      and @status(one) == (old self).status(one)
  }

  @switchboard.say(id, text)
}

pub fn State.clear_lines(edit self, id: SearchId, last: Int) { @switchboard.clear(id, last) }

pub fn State.answer(edit self, id: SearchId, number: Int, text: Message) {
  claim @changes_only_questions_to(old self, id)

  @questions.answer(id, number, text)
}

// No score, status, offer or line is different, and nor is anyone else's question or answer.
spec fn State.changes_only_questions_to(self, before: State, id: SearchId) -> Bool {
  identical(@registry, before.registry)
    and identical(@switchboard, before.switchboard)
    and every other: SearchId {
      if other != id { @questions.is_same_for(before.questions, other) }
    }
}

// ## Caseworkers

// Another candidate for one of a pair's searches, who fits it nearly as well or better.
pub data Rival { search: SearchId, candidate: Candidate }

// The two match, or have their offer, whatever they score now.
pub spec fn State.may_be_compared(self, one: SearchId, other: SearchId) -> Bool {
  @registry.seek_each_other(one, other)
    or (@registry.has(one) and @registry.has(other) and @switchboard.have_their_offer(one, other))
}

// A caseworker may only compare two who match or have their offer, and so can't browse everyone's
// details.
pub fn State.check_comparable(self, one: SearchId, other: SearchId) {
  claim succeeds == @may_be_compared(one, other)

  are_offered =
    @registry.has(one) and @registry.has(other) and @switchboard.are_partners(one, other)
  if not are_offered { @check_match(one, other) }
}

// A second search that doesn't exist is just one that the first doesn't match.
fn State.check_match(self, one: SearchId, other: SearchId) {
  claim succeeds == @registry.seek_each_other(one, other)

  if not @registry.has(one) { fail Refusal.missing }
  if not @registry.is_match(one, other) { fail Refusal.unmatched }
}

// Goes by what two open searches score today, whether or not they match.
pub fn State.rivals(self, one: SearchId, other: SearchId) -> List<Rival> {
  claim succeeds == (@registry.has(one) and @registry.has(other))
  claim if succeeds {
    every id: SearchId {
      (any rival in result { rival.candidate.id == id })
        == (@nearly_ties(one, other, id) or @nearly_ties(other, one, id))
    }
  }

  @rivals_for(one, other) + @rivals_for(other, one)
}

fn State.rivals_for(self, search: SearchId, chosen_id: SearchId) -> List<Rival> {
  claim succeeds == (@registry.has(search) and @registry.has(chosen_id))
  claim if succeeds {
    every rival in result {
      rival.search == search
        and @nearly_ties(search, chosen_id, rival.candidate.id)
        and rival.candidate.score == @registry.score(search, rival.candidate.id)
    }
  }

  claim if succeeds {
    every id: SearchId {
      if @nearly_ties(search, chosen_id, id) {
        any rival in result { rival.candidate.id == id }
      }
    }
  }

  matches = @registry.matches(search)
  chosen = matches.first_where(candidate => candidate.id == chosen_id)
    else Candidate { id: chosen_id, score: @registry.weaker_fit(search, chosen_id) }
  matches
    .filter(rival => rival.is_rival_of(chosen) and not @switchboard.is_ruled_out(search, rival.id))
    .map(candidate => Rival { search, candidate })
}

// The caseworker has to name each rival that they're passing over, so one who called after they
// last looked can't be passed over unseen.
pub fn State.approve(edit self, one: SearchId, other: SearchId, passed_over: [SearchId]) {
  claim if succeeds { (old @registry).seek_each_other(one, other) }
  claim if succeeds {
    (old self).names_near_ties(one, other, passed_over)
      and (old self).names_near_ties(other, one, passed_over)
  }

  // Nobody is made an offer, or passed over, while a question to them is open.
  claim every id: SearchId {
    if succeeds and (old @questions).is_waiting_for(id) {
      @switchboard.offer_to(id) == (old @switchboard).offer_to(id)
        and not (old self).nearly_ties(one, other, id)
        and not (old self).nearly_ties(other, one, id)
    }
  }

  // Nothing else is a reason to refuse, but that one of the two has an offer, the pair is ruled out
  // or an answer is awaited.
  claim if (old @registry).seek_each_other(one, other)
      and (old self).names_near_ties(one, other, passed_over)
      and (old self).names_near_ties(other, one, passed_over) {
    succeeds
      == ((old @switchboard).offer_to(one) is none
        and (old @switchboard).offer_to(other) is none
        and not (old @switchboard).has_ruling(one, other)
        and not (old self).awaits_an_answer(one, other)
        and not (old self).awaits_an_answer(other, one))
  }

  claim if succeeds {
    @switchboard.offer_to(one)?.partner == other and @switchboard.offer_to(other)?.partner == one
  }

  @check_match(one, other)
  rivals = @rivals(one, other)
  for rival in rivals {
    if not passed_over.has(rival.candidate.id) { fail Refusal.rivals }
  }

  @switchboard.check_free(one, other)
  is_waiting = @questions.has_open(one)
    or @questions.has_open(other)
    or rivals.any(rival => @questions.has_open(rival.candidate.id))
  if is_waiting { fail Refusal.waiting }
  @switchboard.introduce(one, other)
}

// `rival` is another match of `search` that's within three points of `chosen`, or better, and
// hasn't been ruled out.
pub spec fn State.nearly_ties(self, search: SearchId, chosen: SearchId, rival: SearchId) -> Bool {
  rival != chosen
    and @registry.seek_each_other(search, rival)
    and @registry.score(search, rival) >= @registry.score(search, chosen) - 3
    and not @switchboard.has_ruling(search, rival)
}

spec fn State.names_near_ties(self, search: SearchId, chosen: SearchId, named: [SearchId]) -> Bool {
  every rival: SearchId {
    if @nearly_ties(search, chosen, rival) { named.has(rival) }
  }
}

// `search` has an open question, or one of its near ties has.
spec fn State.awaits_an_answer(self, search: SearchId, chosen: SearchId) -> Bool {
  @questions.is_waiting_for(search) or any rival: SearchId {
    @nearly_ties(search, chosen, rival) and @questions.is_waiting_for(rival)
  }
}

// Returns the question's number. Being asked hints at a match, so it takes one in both directions,
// or an offer, which has told the caller as much.
pub fn State.ask(edit self, id: SearchId, text: Message) -> Int {
  claim succeeds == ((old @questions).has_room(id) and (old self).may_be_asked(id))

  claim if succeeds { @questions.text_of(id, result) == text }
  claim if succeeds {
    result == (old @questions).last_number(id) + 1 and @questions.last_number(id) == result
  }

  claim @changes_only_questions_to(old self, id)

  is_alone = @switchboard.partner(id) is none
    and @registry.matches(id).all(candidate => @switchboard.is_ruled_out(id, candidate.id))
  if is_alone { fail Refusal.alone }
  @questions.ask(id, text)
}

spec fn State.may_be_asked(self, id: SearchId) -> Bool {
  @switchboard.offer_to(id) is not none or any other: SearchId {
    @registry.seek_each_other(id, other) and not @switchboard.has_ruling(id, other)
  }
}

pub fn State.drop_question(edit self, id: SearchId, number: Int) {
  claim @changes_only_questions_to(old self, id)
  claim @questions.last_number(id) == (old @questions).last_number(id)

  if not @registry.has(id) { fail Refusal.missing }
  @questions.drop(id, number)
}

pub fn State.reject(edit self, one: SearchId, other: SearchId) {
  @check_pair(one, other)
  @switchboard.reject(one, other)
}

pub fn State.reopen(edit self, one: SearchId, other: SearchId) {
  @check_pair(one, other)
  @switchboard.reopen(one, other)
}

// Scores drift as people call, so a pair that was approved may no longer match. It can still be
// rejected.
fn State.check_pair(self, one: SearchId, other: SearchId) {
  if not @registry.has(one) or not @registry.has(other) { fail Refusal.missing }
  if one == other { fail Refusal.arguments }
}
