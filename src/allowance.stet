// What a search counts as against the hourly limit, which is how one address is kept from filling
// the memory. It goes by the words alone, so that it's known before any keys are made.
import ./people { Detail, Person }
import ./words

// Ten details of three words have this bulk, and take up to about a 120th of 5 MB.
const bulk_of_one = 810

pub type HourlyLimit = Int where 1 <= it <= 1_000_000_000

pub fn count_of(caller: Person, sought: Person, limit: HourlyLimit) -> Int {
  // No search is free, and a whole allowance is enough for any.
  claim 1 <= result <= limit
  claim if is_ordinary(caller) and is_ordinary(sought) { result == 1 }

  // Short of that, it's the fewest searches that have room for this one's bulk.
  claim result == limit or bulk(caller) + bulk(sought) <= 810 * result
  claim result == 1 or bulk(caller) + bulk(sought) > 810 * (result - 1)

  (bulk(caller) + bulk(sought)).ceil_div(bulk_of_one).clamp(1, limit)
}

spec fn is_ordinary(person: Person) -> Bool {
  every detail: Detail { word_count(person, detail) <= 3 }
}

// A detail's keys grow as the square of its words, and the two names are indexed by pairs of keys.
fn bulk(person: Person) -> Int {
  claim if is_ordinary(person) { result <= 405 }

  Detail.all.sum(detail => word_count(person, detail).pow(4))
}

fn word_count(person: Person, detail: Detail) -> Size {
  words.split(person.wording(detail) else return 0).size
}
