// What the tests of several modules need.
import time
import ./people
import ./registry { Search }
import ./scoring { Profile }
import ./spelling_list
import ./spellings { Spellings }
import ./state { State }
import ./tickets

pub const amina = "name=Amina; family=Yusuf"
pub const hassan = "name=Hassan; family=Yusuf"

pub const spellings_file: Str = embed "../spellings.txt"

pub const sample_spellings: Spellings = parse_spellings(spellings_file)

pub fn parse_spellings(file: Str) -> Spellings {
  Spellings(spelling_list.parse(file) catch e { panic("line {e.number} is bad") })
}

pub fn profile(description: Str) -> Profile {
  today = time.Date { year: 2027, month: 1, day: 8 }
  person = people.parse(description, today) catch e { panic("{description}: {e.name}") }
  Profile(person, sample_spellings)
}

pub fn in_every_detail(wording: Str) -> Text {
  people.Detail.all.map(detail => "{detail.name}={wording}").join("; ")
}

pub fn search(caller: Str, sought: Str, ticket: Int) -> Search {
  Search {
    ticket: tickets.hash("{ticket}"),
    filed: Moment.epoch(),
    caller: profile(caller),
    sought: profile(sought),
  }
}

// Each search is a caller and the person they seek. They get the ids 1, 2 and so on.
pub fn state_of(searches: [(Str, Str)]) -> State {
  var filed = State()
  for index, (caller, sought) in searches { _ = filed.file_search(search(caller, sought, index)) }

  filed
}
