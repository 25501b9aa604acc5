// Which of a search's matches a caseworker should see, and which are too close to choose between.
import ./registry { SearchId }

const promising_score = 10

// Every near tie with a promising match is itself a match, so long as `registry.min_match_score` is
// at least this far under `promising_score`.
const near_tie_margin = 3

// Another search that matches this one in both directions.
pub data Candidate { id: SearchId, score: Int }

pub fn Candidate.is_promising(self) -> Bool { @score >= promising_score }

fn Candidate.nearly_reaches(self, other: Candidate) -> Bool {
  @score >= other.score - near_tie_margin
}

// A rival scores nearly as well as the chosen candidate, or better.
pub fn Candidate.is_rival_of(self, chosen: Candidate) -> Bool {
  @id != chosen.id and @nearly_reaches(chosen)
}

// Returns the promising candidates, and those that score nearly as well as one of them.
pub fn shortlist(matches: [Candidate]) -> List<Candidate> {
  // If two score nearly alike and one of them is promising, neither is left out.
  claim every one in matches, other in matches {
    if one.score >= 10 and other.score >= one.score - 3 { result.has(one) and result.has(other) }
  }

  // Nobody else is listed.
  claim every other in result {
    matches.has(other) and any one in matches { one.score >= 10 and other.score >= one.score - 3 }
  }

  claim if matches.all_distinct(candidate => candidate.id) {
    result.all_distinct(candidate => candidate.id)
  }

  promising = matches.filter(candidate => candidate.is_promising())
  weakest = promising.min_by(candidate => candidate.score) else return []
  matches.filter(candidate => candidate.nearly_reaches(weakest))
}
