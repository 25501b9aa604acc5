// What caseworkers have asked each caller, and what the caller answered. This module knows nothing
// of offers, and each call is about one search, so nothing here can pass between two callers.
import server/store
import ./refusal { Refusal }
import ./registry { SearchId }

const max_held = 10  // for each search, answered or not

// The text of a question or of an answer.
pub type Message = Text where 1 <= it.size <= 1_000

// It's open until it has an answer.
pub data Question { number: Int, text: Message, answer: Message? = none }

// The questions that one search holds, oldest first, and how many it has ever been asked.
data Inquiry { held: List<Question> = [], asked: Int = 0 }

pub type Questions { inquiries: store.Table<SearchId, Inquiry> = store.Table() }

pub Questions is store.Tables

pub fn Questions.new() -> Questions { Questions {} }

// ## Terms for claims

pub spec fn Questions.held(self, id: SearchId) -> [Question] {
  inquiry = @inquiries.row(id) else return []
  inquiry.held
}

pub spec fn Questions.is_open(self, id: SearchId, number: Int) -> Bool {
  any question in @held(id) { question.number == number and question.answer is none }
}

// ## Looking up

// Oldest first.
pub fn Questions.held_by(self, id: SearchId) -> List<Question> { @inquiry(id).held }

// Returns a caller's first open question whose number is above `after`.
pub fn Questions.next_open(self, id: SearchId, after: Int) -> Question? {
  @held_by(id).first_where(question => question.answer is none and question.number > after)
}

fn Questions.inquiry(self, id: SearchId) -> Inquiry { @inquiries.get(id) else Inquiry {} }

fn Inquiry.position(self, number: Int) -> Size {
  @held.find_where(question => question.number == number) else fail Refusal.question
}

// ## Changing

// Returns the question's number.
pub fn Questions.ask(edit self, id: SearchId, text: Message) -> Int {
  Inquiry { held, asked } = @inquiry(id)
  if held.size >= max_held { fail Refusal.many }
  number = asked + 1
  @inquiries.put(id, Inquiry { held: held + [Question { number, text }], asked: number })
  number
}

// An answer is final, so nobody gets a second guess.
pub fn Questions.answer(edit self, id: SearchId, number: Int, text: Message) {
  var inquiry = @inquiry(id)
  at = inquiry.position(number)
  if inquiry.held[at].answer is not none { fail Refusal.question }
  inquiry.held[at].answer = text
  @inquiries.put(id, inquiry)
}

// Erases a question and any answer. That frees its place, but not its number.
pub fn Questions.drop(edit self, id: SearchId, number: Int) {
  var inquiry = @inquiry(id)
  _ = inquiry.held.remove(inquiry.position(number))
  @inquiries.put(id, inquiry)
}

// Erases all that a search was asked, and its answers.
pub fn Questions.forget(edit self, id: SearchId) { @inquiries.remove(id) }
