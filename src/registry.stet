// The searches that callers have filed, and which of them match each other.
import server/store
import ./candidates { Candidate }
import ./keys { Code, Key }
import ./people { Detail }
import ./refusal { Refusal }
import ./scoring { Points, Profile }
import ./spellings { Spellings }
import ./tickets { TicketHash }

pub const min_match_score = 7  // Each direction has to score this much by itself.

// Weighing all of a search's keys costs about as much as this many comparisons.
const min_crowd = 16

// Two plain searches have this many keys between them, with one for each of their details.
const keys_per_comparison = 20

// These count from 1 and are never reused. Only caseworkers see them.
pub type SearchId = distinct Int

pub data Search { ticket: TicketHash, filed: Moment, caller: Profile, sought: Profile }

fn Search.key_count(self) -> Size { @caller.keys.size + @sought.keys.size }

// A key as the store can index it, with its detail as a number. An index isn't saved, so the
// numbers may change.
type IndexedKey = (u8, Code, Bool)

data SearchIndexes {
  ticket: store.Index<TicketHash>,
  names: store.Index<(u16, u16)>,  // how the caller's name and the sought one begin
  caller_keys: store.Index<IndexedKey>,
  key_counts: store.Index<SearchId>,  // quicker to look up than the whole search
}

SearchIndexes is store.Indexes<SearchId, Search> {
  fn add_keys(edit self, id: SearchId, search: Search) {
    claim every hash: TicketHash {
      @ticket.has(hash) == ((old @ticket).has(hash) or hash == search.ticket)
    }

    claim every key: Key {
      @caller_keys.has(indexed_as(key))
        == ((old @caller_keys).has(indexed_as(key)) or search.caller.keys.has(key))
    }

    claim every own in search.caller.keys, sought in search.sought.keys {
      if own.detail is :name and sought.detail is :name {
        @names.has((own.beginning(), sought.beginning()))
      }
    }

    @ticket.add_unique(search.ticket)
    @key_counts.add_amount(id, search.key_count())
    for pair in name_pairs(search.caller, search.sought) { @names.add(pair) }
    for held in search.caller.keys { @caller_keys.add(indexed_as(held)) }
  }
}

fn indexed_as(key: Key) -> IndexedKey { (u8(Int(key.detail)), key.code, key.is_guess) }

fn name_pairs(first: Profile, second: Profile) -> List<(u16, u16)> {
  claim every one in first.keys, other in second.keys {
    if one.detail is :name and other.detail is :name {
      result.has((one.beginning(), other.beginning()))
    }
  }

  others = second.name_beginnings()
  first.name_beginnings().flat_map(one => others.map(other => (one, other)))
}

pub type Registry {
  searches: store.Table<SearchId, Search, store.InMemory, SearchIndexes> = store.Table(),

  // Its one row counts the searches ever filed. A plain field would do, but that a change to one
  // wakes every caller who is waiting on the line.
  counters: store.Table<Text, Int> = store.Table(),
}

pub Registry is store.Tables

pub fn Registry.new() -> Registry { Registry {} }

// ## Filing

pub fn Registry.file(edit self, take search: Search) -> SearchId {
  claim @searches.row(result) == some(old search)
    and @searches.differs_only_at(old @searches, result)

  filed = (@counters.get("filed") else 0) + 1
  @counters.put("filed", filed)
  id = SearchId(filed)
  @searches.insert(id, search)
  id
}

pub fn Registry.remove(edit self, id: SearchId) {
  if not @has(id) { fail Refusal.missing }
  @searches.remove(id)
}

// Brings a search's keys up to date with the group's spellings, which may have been edited.
// Returns how many keys it took out and put in.
pub fn Registry.respell(edit self, id: SearchId, spellings: Spellings) -> Int {
  search = @get(id)
  caller = Profile(search.caller.person, spellings)
  sought = Profile(search.sought.person, spellings)
  if caller == search.caller and sought == search.sought { return 0 }
  respelled = Search { ..search, caller, sought }
  keys = search.key_count() + respelled.key_count()
  @searches.put(id, respelled)
  keys
}

// ## Looking up

pub fn Registry.has(self, id: SearchId) -> Bool { @searches.has(id) }

pub fn Registry.get(self, id: SearchId) -> Search { @searches.get(id) else fail Refusal.missing }

// Oldest first.
pub fn Registry.ids(self) -> List<SearchId> {
  claim every id: SearchId { result.has(id) == @has(id) }
  claim every i in 0..result.size, j in 0..i { result[j] < result[i] }

  @searches.all().keys()
}

pub fn Registry.find_by_ticket(self, ticket: TicketHash) -> SearchId? {
  claim if result is some(found) { @searches.row(found)?.ticket == ticket }

  (id, _) = try @searches.find(it => it.ticket, ticket)
  id
}

// ## Matching

spec fn Registry.holders(self, key: Key) -> Int {
  rows = @searches.contents().filter((_, search) => search.caller.keys.has(key))
  min(rows.size(), 1 << 50)  // The store counts no further.
}

fn Registry.count_holders(self, key: Key) -> Size {
  claim result == @holders(key)

  holders = @searches.count_by(it => it.caller_keys, indexed_as(key))
  spec indexed = @searches.rows_with(it => it.caller_keys, indexed_as(key))
  prove every id: SearchId {
    indexed.has(id) == (@searches.row(id) is some(search) and search.caller.keys.has(key))
  }

  prove indexed == @searches.contents().filter((_, search) => search.caller.keys.has(key))
  holders
}

// Rarity goes by how callers describe themselves. A person whom many are seeking is no less rare.
pub Registry is scoring.Weights {
  spec fn worth(self, key: Key) -> Int {
    opaque
    written = @holders(Key { ..key, is_guess: false })
    if key.is_guess and written == 0 { return 64 }
    holders = written + @holders(Key { ..key, is_guess: true })
    if 1 <= holders <= @searches.size() { scoring.weight(holders, @searches.size()) } else { 64 }
  }

  // A key that no caller has makes nothing commoner. Nor does a guess, until some caller has
  // written those words apart, or Alim would be as common as Kalim.
  fn weigh(self, key: Key) -> Points {
    claim result == @worth(key)

    written = @count_holders(key.as_written())
    if key.is_guess and written == 0 { return scoring.max_points }
    holders = written + @count_holders(key.as_guess())
    if holders == 0 { scoring.max_points } else { scoring.weight(holders, @searches.size()) }
  }
}

// A detail earns no more than any of its keys is worth, whoever has that key. So a rarer key that
// two callers share, for having chosen the same spelling, adds nothing.
pub proof fn shared_spellings_add_nothing(
  registry: Registry,
  sought: Profile,
  found: Profile,
  key: Key,
) {
  require sought.keys.has(key)

  claim scoring.due_for_detail(key.detail, sought, found, registry) <= registry.worth(key)
}

// The registry's weights, with some of them worked out beforehand.
type Scales { registry: read Registry, known: Map<Key, Points> = Map() }
  claim every key: Key {
    if @known.get(key) is some(points) { points == @registry.worth(key) }
  }

Scales is scoring.Weights {
  spec fn worth(self, key: Key) -> Int { @registry.worth(key) }

  fn weigh(self, key: Key) -> Points { @known.get(key) else @registry.weigh(key) }
}

// Each comparison with a search weighs the same few keys, so for a crowd they're weighed just once.
fn Registry.scales_for(self, search: Search, comparisons: Size) -> Scales {
  claim identical(result.registry, self)

  if comparisons < min_crowd { return Scales { registry: self } }
  known = Map.of(search.caller.keys + search.sought.keys, key => (key, @weigh(key)))
  Scales { registry: self, known }
}

// Returns how well `other`'s caller fits the person whom `seeker` describes, even if the names
// differ.
pub fn Registry.fit(self, seeker: Search, other: Search) -> Int {
  claim result == @due(seeker, other)

  scoring.total_points(seeker.sought, other.caller, self)
}

// Returns what a pair scores, whether or not they match.
pub fn Registry.weaker_fit(self, one: SearchId, other: SearchId) -> Int {
  claim succeeds == (@has(one) and @has(other))
  claim if succeeds { result == @score(one, other) }

  (first, second) = (@get(one), @get(other))
  min(@fit(first, second), @fit(second, first))
}

// The person whom `seeker` describes has the name of `other`'s caller, and fits well enough.
pub spec fn Registry.seeks(self, seeker: Search, other: Search) -> Bool {
  scoring.share_a_name(seeker.sought, other.caller) and @due(seeker, other) >= 7
}

spec fn Registry.due(self, seeker: Search, other: Search) -> Int {
  opaque
  scoring.due(seeker.sought, other.caller, self)
}

pub spec fn Registry.seek_each_other(self, one: SearchId, other: SearchId) -> Bool {
  opaque
  one != other
    and @searches.row(one) is some(first)
    and @searches.row(other) is some(second)
    and @seeks(first, second)
    and @seeks(second, first)
}

// The score of the weaker direction.
pub spec fn Registry.score(self, one: SearchId, other: SearchId) -> Int {
  (some(first), some(second)) = (@searches.row(one), @searches.row(other)) else return 0
  min(@due(first, second), @due(second, first))
}

// Returns a pair's score, or none unless each is searching for the other. It's that of the weaker
// direction, so a perfect fit one way never makes up for a poor one the other way.
fn Scales.pair_score(self, one: Search, other: Search) -> Int? {
  claim (result is not none) == (@registry.seeks(one, other) and @registry.seeks(other, one))
  claim if result is some(score) {
    score == min(@registry.due(one, other), @registry.due(other, one))
  }

  proof scoring.due_goes_by_worth(one.sought, other.caller, self, @registry)
  proof scoring.due_goes_by_worth(other.sought, one.caller, self, @registry)
  forward = try scoring.fit(one.sought, other.caller, self)
  if forward < min_match_score { return none }
  backward = try scoring.fit(other.sought, one.caller, self)
  if backward < min_match_score { return none }
  min(forward, backward)
}

pub fn Registry.is_match(self, one: SearchId, other: SearchId) -> Bool {
  claim result == @seek_each_other(one, other)

  (some(first), some(second)) = (@searches.get(one), @searches.get(other)) else return false
  one != other and Scales { registry: self }.pair_score(first, second) is not none
}

// Returns the searches that match this one in both directions.
pub fn Registry.matches(self, id: SearchId) -> List<Candidate> {
  claim succeeds == @has(id)
  claim if succeeds {
    every candidate in result {
      @seek_each_other(id, candidate.id) and candidate.score == @score(id, candidate.id)
    }
  }

  claim if succeeds { result.all_distinct(candidate => candidate.id) }

  // Nobody is missed.
  claim if succeeds {
    every other: SearchId {
      if @seek_each_other(id, other) {
        any candidate in result { candidate.id == other }
      }
    }
  }

  search = @get(id)
  others = @namesakes(id, search)

  // Every match is a namesake, so no other search has to be scored.
  prove every other: SearchId {
    if @seek_each_other(id, other) { others.has(other) }
  }

  scales = @scales_for(search, others.size)
  var found = List<Candidate>()
  for at, other in others {
    invariant every candidate in found {
      others[..at].has(candidate.id)
        and @seek_each_other(id, candidate.id)
        and candidate.score == @score(id, candidate.id)
    }

    invariant every earlier in others[..at] {
      if @seek_each_other(id, earlier) {
        any candidate in found { candidate.id == earlier }
      }
    }

    scored = @searches.read(other, theirs => scales.pair_score(search, theirs))
      else panic("a namesake is in the table")
    score = scored else continue
    found.push(Candidate { id: other, score })
  }

  found
}

// Returns how much work `matches` is for this search, in comparisons of two plain searches.
pub fn Registry.matching_effort(self, id: SearchId) -> Int {
  claim succeeds == @has(id)
  claim if succeeds { result >= 0 }

  search = @get(id)
  @namesakes(id, search).sum(other => {
    keys = search.key_count() + @searches.sum_by(it => it.key_counts, other)
    keys.ceil_div(keys_per_comparison)
  })
}

// Returns the other searches whose two names begin as this one's do, the other way round. No others
// can match it.
fn Registry.namesakes(self, id: SearchId, search: Search) -> List<SearchId> {
  claim every other in result { other != id and @has(other) }
  claim every i in 0..result.size, j in 0..i { result[j] != result[i] }
  claim every other: SearchId {
    if other != id
        and @searches.row(other) is some(theirs)
        and scoring.share_a_name(search.sought, theirs.caller)
        and scoring.share_a_name(theirs.sought, search.caller) {
      result.has(other)
    }
  }

  var found = Set<SearchId>()
  pairs = name_pairs(search.sought, search.caller)
  for at, pair in pairs {
    invariant every other in found { @has(other) }
    invariant every earlier in pairs[..at], other: SearchId {
      if @searches.rows_with(it => it.names, earlier).has(other) { found.has(other) }
    }

    found.extend(@searches.all_with_key(it => it.names, pair).keys())
  }

  prove every other: SearchId {
    if @searches.row(other) is some(theirs)
        and scoring.share_a_name(search.sought, theirs.caller)
        and scoring.share_a_name(theirs.sought, search.caller) {
      found.has(other)
    }
  } by {
    if @searches.row(other) is some(theirs) {
      prove every sought in search.sought.keys, own in search.caller.keys {
        if sought.detail is :name
            and own.detail is :name
            and theirs.caller.keys.any(key => key.detail is :name and key.code == sought.code)
            and theirs.sought.keys.any(key => key.detail is :name and key.code == own.code) {
          @searches.rows_with(it => it.names, (sought.beginning(), own.beginning())).has(other)
        }
      }

      prove any pair in pairs { @searches.rows_with(it => it.names, pair).has(other) }
    }
  }

  found.keys().filter(other => other != id)
}
