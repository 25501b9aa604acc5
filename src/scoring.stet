// Scores how well a person fits a description. A point stands for about one halving of the number
// of people who would fit by chance.
part scoring_spec

import unicode
import ./people { Detail, Person }
import ./spellings { Reading, Span, Spellings }
import ./years { Years }

// Rarity is judged as if this many unrelated people had also called. Otherwise every detail of the
// first two callers would look common.
const assumed_strangers = 1_024

// A disagreement costs less than a rare detail earns, since people marry, move and misremember.
const disagreement = -4

const guessing_slack = 5  // Years of birth disagree only if they're further apart than this.
const beginning_size = 4  // in letters

pub type Points = Int where disagreement <= it <= 64

// One key of one detail, such as a way to spell the family name, and the words that it came from.
pub data Term { detail: Detail, key: Text, span: Span = Span {} }

// A description, with the terms by which it's compared.
pub data Profile { person: Person, terms: List<Term> }

pub fn Profile.new(take person: Person, spellings: Spellings) -> Profile {
  // Every reading of every detail is there to be compared, and nothing else is.
  claim every detail: Detail {
    if result.person.wording(detail) is some(wording) {
      every reading in spellings.readings(wording) {
        result.terms.has(Term { detail, key: reading.key, span: reading.span })
      }
    }
  }

  claim every term in result.terms {
    result.person.wording(term.detail) is some(wording)
      and spellings.readings(wording).has(Reading { span: term.span, key: term.key })
  }

  claim result.person == old person

  var terms = List<Term>()
  for done, detail in Detail.all {
    invariant every earlier in Detail.all[..done] {
      if person.wording(earlier) is some(given) {
        every reading in spellings.readings(given) {
          terms.has(Term { detail: earlier, key: reading.key, span: reading.span })
        }
      }
    }

    wording = person.wording(detail) else continue
    terms.append(spellings.readings(wording)
      .map(reading => Term { detail, key: reading.key, span: reading.span }))
  }

  Profile { person, terms }
}

// Names that agree have one of these in common. A name's many keys mostly begin alike, so there are
// far fewer of these to index.
pub fn Profile.name_beginnings(self) -> List<Text> {
  claim every term in @terms {
    if term.detail is :name { result.has(beginning_of(term.key)) }
  }

  var beginnings = List<Text>()
  for term in @terms {
    if term.detail is :name {
      beginnings.push_unique(unicode.first_graphemes(term.key, beginning_size))
    }
  }

  beginnings
}

pub spec fn beginning_of(key: Str) -> Str { unicode.first_graphemes(key, beginning_size) }

// Says what each term is worth. Claims use `worth`, since `weigh` may panic.
pub trait Weights {
  spec worth(self, term: Term) -> Int

  weigh(self, term: Term) -> Points
    claim result == @worth(term)
}

// Returns what it's worth to agree on a term that `holders` of `population` callers have.
pub fn weight(holders: Size, population: Size) -> Points {
  require 1 <= holders <= population

  claim 0 <= result and holders << result <= population + 1_024 < holders << (result + 1)

  ((population + assumed_strangers) / holders).bit_width() - 1
}

// A rarer detail never weighs less, and one that's at least twice as rare weighs more.
pub proof fn rarer_weighs_more(fewer: Size, more: Size, population: Size) {
  require 1 <= fewer <= more <= population

  claim weight(fewer, population) >= weight(more, population)
  claim if 2 * fewer <= more { weight(fewer, population) > weight(more, population) }
}

// Returns how well `found` fits the description `sought`, or none if it's someone else by name.
// Brothers and sisters share nearly everything but that, so no other details can make up for it.
pub fn fit(sought: Profile, found: Profile, weights: any Weights) -> Int? {
  claim (result is not none) == share_a_name(sought, found)
  claim if result is some(points) { points == due(sought, found, weights) }

  if not sought.terms.any(term => term.detail is :name and found.shares(term)) { return none }
  Detail.all.sum(detail => Int(detail_points(detail, sought, found, weights)))
    + birth_points(sought.person.born, found.person.born)
}

// A term that two descriptions share: the words that it came from, and what it weighs.
data Agreement { span: Span, points: Points }

// Only the rarest agreement counts, so a detail isn't worth more for having more words. Nor is it
// worth more for being spelled alike: words that agree are one agreement, which is as common as the
// commonest key that they share. Nur Jahan is no rarer than Nurjahan, however rare Jahan is.
pub fn detail_points(
  detail: Detail,
  sought: Profile,
  found: Profile,
  weights: any Weights,
) -> Points {
  claim result == due_for_detail(detail, sought, found, weights)

  if not sought.has(detail) or not found.has(detail) { return 0 }
  agreed = longest_agreements(detail, sought, found, weights)
  prove every term in sought.terms {
    if agrees_whole(term, detail, sought, found) {
      is_commonest(term, sought, found, weights)
        == is_lightest(Agreement { span: term.span, points: weights.worth(term) }, agreed)
    }
  }

  lightest = agreed.filter(one => is_lightest(one, agreed))
  prove every term in sought.terms {
    if may_score(term, detail, sought, found, weights) {
      lightest.has(Agreement { span: term.span, points: weights.worth(term) })
    }
  }

  prove every one in lightest {
    any term in sought.terms {
      may_score(term, detail, sought, found, weights) and weights.worth(term) == one.points
    }
  }

  lightest.max_by(one => one.points)?.points else disagreement
}

fn is_lightest(one: Agreement, agreed: [Agreement]) -> Bool {
  agreed.all(other => other.span != one.span or other.points >= one.points)
}

// The terms may be in any order, but this is quickest if the longest spans come first.
fn longest_agreements(
  detail: Detail,
  sought: Profile,
  found: Profile,
  weights: any Weights,
) -> List<Agreement> {
  claim every term in sought.terms {
    if agrees_whole(term, detail, sought, found) {
      result.has(Agreement { span: term.span, points: weights.worth(term) })
    }
  }

  claim every agreement in result {
    any term in sought.terms {
      agrees_whole(term, detail, sought, found)
        and agreement == Agreement { span: term.span, points: weights.worth(term) }
    }
  }

  var agreed = List<Agreement>()
  for at, term in sought.terms {
    invariant every earlier in sought.terms[..at] {
      if agrees(earlier, detail, found) {
        is_part_of_any(earlier.span, agreed)
          or agreed.has(Agreement { span: earlier.span, points: weights.worth(earlier) })
      }
    }

    invariant every agreement in agreed {
      any earlier in sought.terms {
        agrees(earlier, detail, found)
          and agreement == Agreement { span: earlier.span, points: weights.worth(earlier) }
      }
    }

    if term.detail == detail and not is_part_of_any(term.span, agreed) and found.shares(term) {
      agreed.push(Agreement { span: term.span, points: weights.weigh(term) })
    }
  }

  agreed.filter(agreement => not is_part_of_any(agreement.span, agreed))
}

fn is_part_of_any(span: Span, agreed: [Agreement]) -> Bool {
  agreed.any(longer => span.is_part_of(longer.span))
}

fn Profile.has(self, detail: Detail) -> Bool { @terms.any(term => term.detail == detail) }

fn Profile.shares(self, term: Term) -> Bool {
  @terms.any(own => own.detail == term.detail and own.key == term.key)
}

// The fewer years it takes to cover both guesses, the less likely it is that they agree by chance.
pub fn birth_points(sought: Years?, found: Years?) -> Points {
  // A guess that's out by five years or less never counts against a pair, and nor does no guess.
  claim (result < 0)
    == (sought is some(a) and found is some(b) and (a.last + 5 < b.first or b.last + 5 < a.first))
  claim result == due_for_birth(sought, found)

  (some(one), some(other)) = (sought, found) else return 0
  gap = max(one.first, other.first) - min(one.last, other.last)
  if gap > guessing_slack { return disagreement }
  points_for_span(max(one.last, other.last) - min(one.first, other.first) + 1)
}

table points_for_span(years: Int) -> Points {
  1..=3   => 4
  4..=6   => 3
  7..=12  => 2
  13..=24 => 1
  else    => 0
}
