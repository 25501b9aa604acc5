// The pairs that are waiting for a caseworker. They're worked out when a caseworker asks and never
// when a caller files, so not even the time that filing takes says whether anyone matches.
import ./candidates { Candidate }
import ./registry { SearchId }
import ./state { State }

// Which pairs are listed: the promising ones with their rivals, or the matches that fall short.
pub type Queue = promising | weak

pub data Entry { one: SearchId, other: SearchId, score: Int, rival_count: Size }

// Where a page starts: at `one`'s pair with `other`, or else at the next pair after that.
pub data Position { one: SearchId = SearchId(0), other: SearchId = SearchId(0) }

pub data Page { entries: List<Entry>, next: Position? }

// A page ends once it reaches either of these. The second keeps a crowd of namesakes from holding
// up a reply for long, and may end a page that's still empty. Comparing large searches counts as
// many comparisons.
pub data PageLimits { entries: Size = 50, comparisons: Size = 100_000 }

// ## Terms for claims

// `other` matches `one`, and is promising or within three points of a promising match of `one`.
spec fn is_shortlisted(state: State, one: SearchId, other: SearchId) -> Bool {
  registry = state.registry
  registry.seek_each_other(one, other) and any best: SearchId {
    registry.seek_each_other(one, best)
      and registry.score(one, best) >= 10
      and registry.score(one, other) >= registry.score(one, best) - 3
  }
}

// The pair is to be listed as `one` and then `other`.
spec fn is_due(state: State, queue: Queue, one: SearchId, other: SearchId) -> Bool {
  opaque
  score = state.registry.score(one, other)
  belongs = match queue {
    :promising => is_shortlisted(state, one, other) and (one < other or score < 10)
    :weak => state.registry.seek_each_other(one, other) and 7 <= score <= 9 and one < other
  }

  belongs
    and state.switchboard.offer_to(one)?.partner != other
    and not state.switchboard.has_ruling(one, other)
}

spec fn Position.is_after(self, one: SearchId, other: SearchId) -> Bool {
  one < @one or (one == @one and other < @other)
}

spec fn lists(entries: [Entry], one: SearchId, other: SearchId) -> Bool {
  any entry in entries { entry.one == one and entry.other == other }
}

// No pair on a shortlist is left out, unless it has been ruled out or has its offer.
pub proof fn shortlists_are_due(state: State, one: SearchId, other: SearchId) {
  require is_shortlisted(state, one, other), not state.switchboard.has_ruling(one, other)
  require state.switchboard.offer_to(one)?.partner != other
  require state.switchboard.offer_to(other)?.partner != one

  claim is_due(state, :promising, one, other) or is_due(state, :promising, other, one)
}

// ## Pages

// Lists the pairs by their searches' ids, so those who have waited longest come first.
pub fn page(
  state: State,
  queue: Queue,
  start: Position,
  limits: PageLimits = PageLimits {},
) -> Page {
  claim succeeds and every entry in result.entries {
    is_due(state, queue, entry.one, entry.other)
      and entry.score == state.registry.score(entry.one, entry.other)
  }

  // Nothing is missed between where this page starts and where the next does. Ids count from 1.
  claim succeeds and every one: SearchId, other: SearchId {
    if is_due(state, queue, one, other)
        and other >= SearchId(1)
        and not start.is_after(one, other) {
      lists(result.entries, one, other)
        or (result.next is some(next) and not next.is_after(one, other))
    }
  }

  // Each page gets further.
  claim if succeeds and limits.comparisons > 0 and result.next is some(next) {
    next.is_after(start.one, start.other)
  }

  var entries = List<Entry>(), comparisons = 0
  ids = state.registry.ids()
  for done, one in ids {
    invariant (comparisons == 0 and entries.is_empty()) or (done > 0 and ids[done - 1] >= start.one)

    if one < start.one { continue }
    if comparisons >= limits.comparisons { return Page { entries, next: Position { one } } }
    comparisons += state.registry.matching_effort(one)

    waiting = waiting_with(state, queue, one)
    for at, candidate in waiting {
      invariant every i in 0..done, other: SearchId {
        if is_due(state, queue, ids[i], other) and not start.is_after(ids[i], other) {
          lists(entries, ids[i], other)
        }
      }

      invariant every i in 0..at {
        start.is_after(one, waiting[i].id) or lists(entries, one, waiting[i].id)
      }

      invariant entries.is_empty()
        or one > start.one
        or (at > 0 and waiting[at - 1].id >= start.other)

      other = candidate.id
      if one == start.one and other < start.other { continue }
      is_full = entries.size >= limits.entries or comparisons >= limits.comparisons
      if is_full and not entries.is_empty() {
        return Page { entries, next: Position { one, other } }
      }

      entries.push(Entry {
        one,
        other,
        score: candidate.score,
        rival_count: state.rivals(one, other).size,
      })

      comparisons += state.registry.matching_effort(one) + state.registry.matching_effort(other)
    }
  }

  Page { entries, next: none }
}

// Returns the pairs that are listed under `one`, in order. A promising pair is on the shortlists of
// both its searches, and is listed only under the older. So is any pair in the weak queue.
fn waiting_with(state: State, queue: Queue, one: SearchId) -> List<Candidate> {
  claim succeeds == state.registry.has(one)
  claim if succeeds {
    every candidate in result {
      is_due(state, queue, one, candidate.id)
        and candidate.score == state.registry.score(one, candidate.id)
    }
  }

  claim if succeeds {
    every other: SearchId {
      if is_due(state, queue, one, other) {
        any candidate in result { candidate.id == other }
      }
    }
  }

  claim if succeeds {
    every i in 0..result.size, j in 0..i { result[j].id < result[i].id }
  }

  matches = state.registry.matches(one)
  queued = match queue {
    :promising => {
      shortlist = candidates.shortlist(matches)
      prove every other: SearchId {
        if is_shortlisted(state, one, other) {
          shortlist.has(Candidate { id: other, score: state.registry.score(one, other) })
        }
      }

      shortlist.filter(candidate => one < candidate.id or not candidate.is_promising())
    }
    :weak => matches.filter(candidate => one < candidate.id and not candidate.is_promising())
  }

  listed = queued.filter(candidate => not is_decided(state, one, candidate.id))
  prove listed.all_distinct(candidate => candidate.id)
  listed.sorted_by(candidate => candidate.id)
}

fn is_decided(state: State, one: SearchId, other: SearchId) -> Bool {
  state.switchboard.partner(one) == other or state.switchboard.is_ruled_out(one, other)
}
