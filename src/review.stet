// The pairs that are waiting for a caseworker. They're worked out when a caseworker asks and never
// when a caller files, so not even the time that filing takes says whether anyone matches.
import ./candidates
import ./registry { SearchId }
import ./state { State }

pub data Entry { one: SearchId, other: SearchId, score: Int, rival_count: Size }

// Where a page starts: at `one`'s pair with `other`, or else at the next pair after that.
pub data Position { one: SearchId = SearchId(0), other: SearchId = SearchId(0) }

pub data Page { entries: List<Entry>, next: Position? }

// A page ends once it reaches either of these. The second keeps a crowd of namesakes from holding
// up a reply for long, and may end a page that's still empty.
pub data PageLimits { entries: Size = 50, comparisons: Size = 100_000 }

// Lists the pairs by their searches' ids, so those who have waited longest come first.
pub fn page(state: State, start: Position, limits: PageLimits = PageLimits {}) -> Page {
  var entries = List<Entry>(), comparisons = 0
  for one in state.registry.ids() {
    if one < start.one { continue }
    if comparisons >= limits.comparisons { return Page { entries, next: Position { one } } }
    comparisons += state.registry.namesakes(one).size

    for other, score in waiting_with(state, one) {
      if one == start.one and other < start.other { continue }
      is_full = entries.size >= limits.entries or comparisons >= limits.comparisons
      if is_full and not entries.is_empty() {
        return Page { entries, next: Position { one, other } }
      }

      entries.push(Entry { one, other, score, rival_count: state.rivals(one, other).size })
      comparisons += state.registry.namesakes(one).size + state.registry.namesakes(other).size
    }
  }

  Page { entries, next: none }
}

// Returns the scores of the pairs that are listed under `one`. A promising pair is on the
// shortlists of both its searches, and is listed only under the older.
fn waiting_with(state: State, one: SearchId) -> Map<SearchId, Int> {
  listed = candidates.shortlist(state.registry.matches(one))
    .filter(candidate => one < candidate.id or not candidate.is_promising())
    .filter(candidate => not is_decided(state, one, candidate.id))
  Map.of(listed.sorted_by(candidate => candidate.id), candidate => (candidate.id, candidate.score))
}

fn is_decided(state: State, one: SearchId, other: SearchId) -> Bool {
  state.switchboard.partner(one) == other or state.switchboard.is_ruled_out(one, other)
}
