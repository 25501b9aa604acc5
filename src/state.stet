// The stored data, and the rules that every change to it has to follow.
import server/rules
import server/saved_state
import server/store
import ./candidates { Candidate }
import ./refusal { Refusal }
import ./registry { Registry, Search, SearchId }
import ./spellings { Spellings }

pub type State { pub readonly registry: Registry = Registry() }

pub State is store.Tables

pub const database = saved_state.Database<State>.new()

pub fn State.new() -> State { State {} }

pub State is saved_state.Stored {
  fn rules(_before: State, _after: State, edit _tx: saved_state.Tx) {}
}

// Runs `apply` on a draft of the State, and waits until its edits are on disk. If it fails, they're
// discarded.
pub fn change<T: Copy + Owned>(apply: pure fn(edit State) -> T fails Refusal uses nothing) -> T {
  database.change(rules.no_caller(), (state, _) => apply(edit state))
}

// All that a caller is told about their search.
pub type Status = searching | closed

pub fn State.status(self, id: SearchId) -> Status {
  if @registry.has(id) { :searching } else { :closed }
}

pub fn State.file_search(edit self, take search: Search) -> SearchId { @registry.file(search) }

pub fn State.remove_search(edit self, id: SearchId) { @registry.remove(id) }

pub fn State.respell(edit self, ids: [SearchId], spellings: Spellings) {
  for id in ids { @registry.respell(id, spellings) }
}

// Another candidate for one of a pair's searches, who fits it nearly as well or better.
pub data Rival { search: SearchId, candidate: Candidate }

pub fn State.rivals(self, one: SearchId, other: SearchId) -> List<Rival> {
  @rivals_for(one, other) + @rivals_for(other, one)
}

fn State.rivals_for(self, search: SearchId, chosen_id: SearchId) -> List<Rival> {
  matches = @registry.matches(search)
  chosen = matches.first_where(candidate => candidate.id == chosen_id) else fail Refusal.unmatched
  matches
    .filter(candidate => candidate.is_rival_of(chosen))
    .map(candidate => Rival { search, candidate })
}
