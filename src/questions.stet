// What caseworkers have asked each caller, and what the caller answered. This module knows nothing
// of offers, and each call is about one search, so nothing here can pass between two callers.
import server/store
import ./refusal { Refusal }
import ./registry { SearchId }

const max_held = 10  // for each search, answered or not

// The text of a question or of an answer.
pub type Message = Text where 1 <= it.size <= 1_000

// It's open until it has an answer.
pub data Question { number: Int, text: Message, answer: Message? }

// Each question and each answer is a new row, since a full store still lets a row grow a little.
pub type Questions {
  texts: store.Table<(SearchId, Int), Message> = store.Table(),  // by search and number
  answers: store.Table<(SearchId, Int), Message> = store.Table(),  // likewise
  counts: store.Table<SearchId, Int> = store.Table(),  // how many each has ever been asked
}

pub Questions is store.Tables

pub fn Questions.new() -> Questions { Questions {} }

// ## Terms for claims

pub spec fn Questions.is_open(self, id: SearchId, number: Int) -> Bool {
  @texts.row((id, number)) is not none and @answers.row((id, number)) is none
}

// ## Looking up

// Oldest first.
pub fn Questions.held_by(self, id: SearchId) -> List<Question> {
  @texts.all()
    .under(id)
    .to_list()
    .map(((key, text)) => { Question { number: key.1, text, answer: @answers.get(key) } })
}

// Returns a caller's first open question whose number is above `after`.
pub fn Questions.next_open(self, id: SearchId, after: Int) -> Question? {
  @held_by(id).first_where(question => question.answer is none and question.number > after)
}

pub fn Questions.has_open(self, id: SearchId) -> Bool {
  @texts.all().under(id).keys().any(key => not @answers.has(key))
}

// ## Changing

// Returns the question's number.
pub fn Questions.ask(edit self, id: SearchId, text: Message) -> Int {
  if @texts.count_under(id) >= max_held { fail Refusal.many }
  number = (@counts.get(id) else 0) + 1
  @counts.put(id, number)
  @texts.insert((id, number), text)
  number
}

// An answer is final, so nobody gets a second guess.
pub fn Questions.answer(edit self, id: SearchId, number: Int, text: Message) {
  if not @texts.has((id, number)) or @answers.has((id, number)) { fail Refusal.question }
  @answers.insert((id, number), text)
}

// Erases a question and any answer. That frees its place, but not its number.
pub fn Questions.drop(edit self, id: SearchId, number: Int) {
  if not @texts.has((id, number)) { fail Refusal.question }
  @texts.remove((id, number))
  @answers.remove((id, number))
}

// Erases all that a search was asked, and its answers.
pub fn Questions.forget(edit self, id: SearchId) {
  _ = @texts.remove_range(:under(id))
  _ = @answers.remove_range(:under(id))
  @counts.remove(id)
}
