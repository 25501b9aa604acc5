// The searches that callers have filed.
import server/store
import ./people { Person }
import ./refusal { Refusal }
import ./tickets { TicketHash }

// These count from 1 and are never reused. Only caseworkers see them.
pub type SearchId = distinct Int

pub data Search { ticket: TicketHash, filed: Moment, caller: Person, sought: Person }

data SearchIndexes { ticket: store.Index<TicketHash> }

SearchIndexes is store.Indexes<SearchId, Search> {
  fn add_keys(edit self, _id: SearchId, search: Search) { @ticket.add_unique(search.ticket) }
}

pub type Registry {
  searches: store.Table<SearchId, Search, store.InMemory, SearchIndexes> = store.Table(),
  filed_count: Int = 0,
}

pub Registry is store.Tables

pub fn Registry.new() -> Registry { Registry {} }

pub fn Registry.file(edit self, take search: Search) -> SearchId {
  @filed_count += 1
  id = SearchId(@filed_count)
  @searches.insert(id, search)
  id
}

pub fn Registry.remove(edit self, id: SearchId) {
  if not @has(id) { fail Refusal.missing }
  @searches.remove(id)
}

pub fn Registry.has(self, id: SearchId) -> Bool { @searches.has(id) }

pub fn Registry.find_by_ticket(self, ticket: TicketHash) -> SearchId? {
  (id, _) = try @searches.find(it => it.ticket, ticket)
  id
}
