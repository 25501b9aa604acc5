// Scores how well a person fits a description. A point stands for about one halving of the number
// of people who would fit by chance.
part scoring_spec

import unicode
import ./people { Detail, Person }
import ./spellings { Reading, Span, Spellings }
import ./years { Years }

// Rarity is judged as if this many unrelated people had also called. Otherwise every detail of the
// first two callers would look common.
const assumed_strangers = 1_024

// A disagreement costs less than a rare detail earns, since people marry, move and misremember.
const disagreement = -4

const guessing_slack = 5  // Years of birth disagree only if they're further apart than this.
const beginning_size = 4  // in letters

pub const max_points = 64

pub type Points = Int where disagreement <= it <= max_points

// One key of one detail, such as a way to spell the family name, and the words that it came from.
pub data Term { detail: Detail, key: Text, span: Span = Span {} }

// A description, with the terms by which it's compared.
pub data Profile { person: Person, terms: List<Term> }

pub fn Profile.new(take person: Person, spellings: Spellings) -> Profile {
  // Every reading of every detail is there to be compared, and nothing else is.
  claim every detail: Detail {
    if result.person.wording(detail) is some(wording) {
      every reading in spellings.readings(wording) {
        result.terms.has(Term { detail, key: reading.key, span: reading.span })
      }
    }
  }

  claim every term in result.terms {
    result.person.wording(term.detail) is some(wording)
      and spellings.readings(wording).has(Reading { span: term.span, key: term.key })
  }

  claim result.person == old person

  var terms = List<Term>()
  for done, detail in Detail.all {
    invariant every earlier in Detail.all[..done] {
      if person.wording(earlier) is some(given) {
        every reading in spellings.readings(given) {
          terms.has(Term { detail: earlier, key: reading.key, span: reading.span })
        }
      }
    }

    wording = person.wording(detail) else continue
    terms.append(spellings.readings(wording)
      .map(reading => Term { detail, key: reading.key, span: reading.span }))
  }

  Profile { person, terms }
}

// Names that agree have one of these in common. A name's many keys mostly begin alike, so there are
// far fewer of these to index.
pub fn Profile.name_beginnings(self) -> List<Text> {
  claim every term in @terms {
    if term.detail is :name { result.has(beginning_of(term.key)) }
  }

  var beginnings = List<Text>()
  for term in @terms {
    if term.detail is :name {
      beginnings.push_unique(unicode.first_graphemes(term.key, beginning_size))
    }
  }

  beginnings
}

pub spec fn beginning_of(key: Str) -> Str { unicode.first_graphemes(key, beginning_size) }

// Says what each term is worth. Claims use `worth`, since `weigh` may panic.
pub trait Weights {
  spec worth(self, term: Term) -> Int

  weigh(self, term: Term) -> Points
    claim result == @worth(term)
}

// Returns what it's worth to agree on a term that `holders` of `population` callers have.
pub fn weight(holders: Size, population: Size) -> Points {
  require 1 <= holders <= population

  claim 0 <= result and holders << result <= population + 1_024 < holders << (result + 1)

  ((population + assumed_strangers) / holders).bit_width() - 1
}

// A rarer detail never weighs less, and one that's at least twice as rare weighs more.
pub proof fn rarer_weighs_more(fewer: Size, more: Size, population: Size) {
  require 1 <= fewer <= more <= population

  claim weight(fewer, population) >= weight(more, population)
  claim if 2 * fewer <= more { weight(fewer, population) > weight(more, population) }
}

// Returns how well `found` fits the description `sought`, or none if it's someone else by name.
// Brothers and sisters share nearly everything but that, so no other details can make up for it.
pub fn fit(sought: Profile, found: Profile, weights: any Weights) -> Int? {
  claim (result is not none) == share_a_name(sought, found)
  claim if result is some(points) { points == due(sought, found, weights) }

  if not sought.terms.any(term => term.detail is :name and found.shares(term)) { return none }
  Detail.all.sum(detail => Int(detail_points(detail, sought, found, weights)))
    + birth_points(sought.person.born, found.person.born)
}

// Only the rarest agreement counts, so a detail isn't worth more for having more words.
pub fn detail_points(
  detail: Detail,
  sought: Profile,
  found: Profile,
  weights: any Weights,
) -> Points {
  claim result == due_for_detail(detail, sought, found, weights)

  if not sought.has(detail) or not found.has(detail) { return 0 }
  found_keys = found.keys_of(detail)
  var rarest: Points = disagreement, agreed = List<Span>()
  for at, term in sought.terms {
    invariant every span in agreed { due_for_words(detail, span, sought, weights) <= rarest }
    invariant every earlier in sought.terms[..at] {
      if agrees(earlier, detail, found) {
        due_for_words(detail, earlier.span, sought, weights) <= rarest
      }
    }

    invariant rarest == -4 or any earlier in sought.terms {
      agrees(earlier, detail, found)
        and due_for_words(detail, earlier.span, sought, weights) == rarest
    }

    // Part of what has agreed can't earn more, so this is quickest if the longest spans come first.
    if term.detail != detail or agreed.any(span => term.span.is_within(span)) { continue }
    if found_keys.has(term.key) {
      agreed.push(term.span)
      rarest = max(rarest, words_points(detail, term.span, sought, weights))
    }
  }

  rarest
}

// Words that are sought earn the same whichever key they agree by. They're as common as their
// commonest key, or that of a longer name that they're in: Jahan is no rarer than Nurjahan.
fn words_points(detail: Detail, span: Span, sought: Profile, weights: any Weights) -> Points {
  claim result == due_for_words(detail, span, sought, weights)

  var commonest: Points = max_points
  for term in sought.terms {
    if term.detail == detail and span.is_within(term.span) {
      commonest = min(commonest, weights.weigh(term))
    }
  }

  commonest
}

fn Profile.has(self, detail: Detail) -> Bool { @terms.any(term => term.detail == detail) }

fn Profile.keys_of(self, detail: Detail) -> List<Str> {
  claim every key: Text { result.has(key) == @holds(detail, key) }

  var keys = List<Str>()
  for term in @terms {
    if term.detail == detail { keys.push(term.key) }
  }

  keys
}

fn Profile.shares(self, term: Term) -> Bool {
  @terms.any(own => own.detail == term.detail and own.key == term.key)
}

// The fewer years it takes to cover both guesses, the less likely it is that they agree by chance.
pub fn birth_points(sought: Years?, found: Years?) -> Points {
  // A guess that's out by five years or less never counts against a pair, and nor does no guess.
  claim (result < 0)
    == (sought is some(a) and found is some(b) and (a.last + 5 < b.first or b.last + 5 < a.first))
  claim result == due_for_birth(sought, found)

  (some(one), some(other)) = (sought, found) else return 0
  gap = max(one.first, other.first) - min(one.last, other.last)
  if gap > guessing_slack { return disagreement }
  points_for_span(max(one.last, other.last) - min(one.first, other.first) + 1)
}

table points_for_span(years: Int) -> Points {
  1..=3   => 4
  4..=6   => 3
  7..=12  => 2
  13..=24 => 1
  else    => 0
}
