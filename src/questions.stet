// What caseworkers have asked each caller, and what the caller answered. This module knows nothing
// of offers, and each call is about one search, so nothing here can pass between two callers.
import server/store
import ./refusal { Refusal }
import ./registry { SearchId }

const max_held = 10  // for each search, answered or not

// The text of a question or of an answer.
pub type Message = Text where 1 <= it.size <= 1_000

// It's open until it has an answer.
pub data Question { number: Int, text: Message, answer: Message? }

// Each question and each answer is a new row, since a full store still lets a row grow a little.
pub type Questions {
  texts: store.Table<(SearchId, Int), Message> = store.Table(),  // by search and number
  answers: store.Table<(SearchId, Int), Message> = store.Table(),  // likewise
  counts: store.Table<SearchId, Int> = store.Table(),  // how many each has ever been asked
}

pub Questions is store.Tables

pub fn Questions.new() -> Questions { Questions {} }

// ## Terms for claims

pub spec fn Questions.text_of(self, id: SearchId, number: Int) -> Message? {
  @texts.row((id, number))
}

pub spec fn Questions.answer_to(self, id: SearchId, number: Int) -> Message? {
  @answers.row((id, number))
}

pub spec fn Questions.is_open(self, id: SearchId, number: Int) -> Bool {
  @text_of(id, number) is not none and @answer_to(id, number) is none
}

pub spec fn Questions.is_waiting_for(self, id: SearchId) -> Bool {
  any number: Int { @is_open(id, number) }
}

pub spec fn Questions.last_number(self, id: SearchId) -> Int { @counts.row(id) else 0 }

pub spec fn Questions.has_room(self, id: SearchId) -> Bool { @texts.count_in(:under(id)) < 10 }

// The two agree on what this search was asked, and on its answers.
pub spec fn Questions.is_same_for(self, other: Questions, id: SearchId) -> Bool {
  every number: Int {
    @text_of(id, number) == other.text_of(id, number)
      and @answer_to(id, number) == other.answer_to(id, number)
  }
}

// ## Looking up

// Oldest first.
pub fn Questions.held_by(self, id: SearchId) -> List<Question> {
  claim every question in result {
    @text_of(id, question.number) == question.text
      and @answer_to(id, question.number) == question.answer
  }

  claim every number: Int {
    if @text_of(id, number) is not none {
      any question in result { question.number == number }
    }
  }

  claim every i in 0..result.size, j in 0..i { result[j].number < result[i].number }

  rows = @texts.all().under(id).to_list()
  prove every row in rows { row.0.0 == id }
  prove every i in 0..rows.size, j in 0..i { rows[j].0.1 < rows[i].0.1 }
  rows.map(((key, text)) => Question { number: key.1, text, answer: @answers.get(key) })
}

// Returns a caller's first open question whose number is above `after`.
pub fn Questions.next_open(self, id: SearchId, after: Int) -> Question? {
  claim if result is some(question) {
    question.number > after
      and @is_open(id, question.number)
      and @text_of(id, question.number) == question.text
      and question.answer is none
  }

  // None is skipped.
  claim every number: Int {
    if number > after and @is_open(id, number) {
      result is some(question) and question.number <= number
    }
  }

  @held_by(id).first_where(question => question.answer is none and question.number > after)
}

pub fn Questions.has_open(self, id: SearchId) -> Bool {
  claim result == @is_waiting_for(id)

  @texts.all().under(id).keys().any(key => not @answers.has(key))
}

// ## Changing

// Returns the question's number.
pub fn Questions.ask(edit self, id: SearchId, text: Message) -> Int {
  claim succeeds == (old self).has_room(id)
  claim if succeeds {
    (old self).text_of(id, result) is none and @text_of(id, result) == text
  }

  claim if succeeds { @texts.differs_only_at(old @texts, (id, result)) }
  claim if succeeds {
    result == (old self).last_number(id) + 1 and @last_number(id) == result
  }

  claim identical(@answers, old @answers) and @counts.differs_only_at(old @counts, id)

  if @texts.count_under(id) >= max_held { fail Refusal.many }
  number = (@counts.get(id) else 0) + 1
  @counts.put(id, number)
  @texts.insert((id, number), text)
  number
}

// An answer is final, so nobody gets a second guess.
pub fn Questions.answer(edit self, id: SearchId, number: Int, text: Message) {
  claim succeeds == (old self).is_open(id, number)
  claim if succeeds { @answer_to(id, number) == text } else { identical(self, old self) }
  claim @answers.differs_only_at(old @answers, (id, number))
  claim identical(@texts, old @texts) and identical(@counts, old @counts)

  if not @texts.has((id, number)) or @answers.has((id, number)) { fail Refusal.question }
  @answers.insert((id, number), text)
}

// Erases a question and any answer. That frees its place, but not its number.
pub fn Questions.drop(edit self, id: SearchId, number: Int) {
  claim succeeds == ((old self).text_of(id, number) is not none)
  claim if succeeds {
    @text_of(id, number) is none and @answer_to(id, number) is none
  }

  claim @texts.differs_only_at(old @texts, (id, number))
    and @answers.differs_only_at(old @answers, (id, number))
    and identical(@counts, old @counts)

  if not @texts.has((id, number)) { fail Refusal.question }
  @texts.remove((id, number))
  @answers.remove((id, number))
}

// Erases all that a search was asked, and its answers.
pub fn Questions.forget(edit self, id: SearchId) {
  claim every number: Int {
    @text_of(id, number) is none and @answer_to(id, number) is none
  }

  claim every other: SearchId {
    if other != id { @is_same_for(old self, other) }
  }

  claim @counts.differs_only_at(old @counts, id)

  _ = @texts.remove_range(:under(id))
  _ = @answers.remove_range(:under(id))
  @counts.remove(id)
}
