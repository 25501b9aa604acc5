// Scores how well a person fits a description. A point stands for about one halving of the number
// of people who would fit by chance.
part scoring_spec

import server/store
import ./keys { agree_on, Key }
import ./people { Detail, Person }
import ./spellings { Spellings }
import ./years { Years }

// Rarity is judged as if this many unrelated people had also called. Otherwise every detail of the
// first two callers would look common.
const assumed_strangers = 1_024

// A disagreement costs less than a rare detail earns, since people marry, move and misremember.
const disagreement = -4

const birth_slack = 5  // Years of birth disagree only if they're further apart than this.

pub const max_points = 64

pub type Points = Int where disagreement <= it <= max_points

// A description, with the keys by which it's compared.
pub data Profile { person: Person, keys: List<Key> }

pub Profile is store.Row { keys as "terms" }

pub fn Profile.new(take person: Person, spellings: Spellings) -> Profile {
  // Every key of every detail that's known is there to be compared, and nothing else is.
  claim every detail: Detail {
    if result.person.wording(detail) is some(wording) and is_known(detail, wording, spellings) {
      every key in spellings.keys(detail, wording) { result.keys.has(key) }
    }
  }

  claim every key in result.keys {
    result.person.wording(key.detail) is some(wording)
      and (key.detail is :name or not spellings.means_unknown(wording))
      and spellings.keys(key.detail, wording).has(key)
  }

  claim result.person == old person

  var keys = List<Key>()
  for done, detail in Detail.all {
    invariant every earlier in Detail.all[..done] {
      if person.wording(earlier) is some(given) and is_known(earlier, given, spellings) {
        every key in spellings.keys(earlier, given) { keys.has(key) }
      }
    }

    wording = person.wording(detail) else continue
    if not is_known(detail, wording, spellings) { continue }
    keys.append(spellings.keys(detail, wording))
  }

  Profile { person, keys }
}

// A given name is taken as it's written, since nobody can be matched without one.
fn is_known(detail: Detail, wording: Str, spellings: Spellings) -> Bool {
  detail is :name or not spellings.means_unknown(wording)
}

// Names that agree have one of these in common. A name's many keys mostly begin alike, so there are
// far fewer of these to index.
pub fn Profile.name_beginnings(self) -> List<u16> {
  claim every key in @keys {
    if key.detail is :name { result.has(key.beginning()) }
  }

  var beginnings = List<u16>()
  for key in @keys {
    if key.detail is :name { beginnings.push_unique(key.beginning()) }
  }

  beginnings
}

// Says what each key is worth. Claims use `worth`, since `weigh` may panic.
pub trait Weights {
  spec worth(self, key: Key) -> Int

  weigh(self, key: Key) -> Points
    claim result == @worth(key)
}

// Returns what it's worth to agree on a key that `holders` of `population` callers have.
pub fn weight(holders: Size, population: Size) -> Points {
  require 1 <= holders <= population

  claim 0 <= result and holders << result <= population + 1_024 < holders << (result + 1)

  ((population + assumed_strangers) / holders).bit_width() - 1
}

// A rarer detail never weighs less, and one that's at least twice as rare weighs more.
pub proof fn rarer_weighs_more(fewer: Size, more: Size, population: Size) {
  require 1 <= fewer <= more <= population

  claim weight(fewer, population) >= weight(more, population)
  claim if 2 * fewer <= more { weight(fewer, population) > weight(more, population) }
}

// Returns how well `found` fits the description `sought`, or none if it's someone else by name.
// Brothers and sisters share nearly everything but that, so no other details can make up for it.
pub fn fit(sought: Profile, found: Profile, weights: any Weights) -> Int? {
  claim (result is not none) == share_a_name(sought, found)
  claim if result is some(points) { points == due(sought, found, weights) }

  if not sought.agrees_with(found, :name) { return none }
  total_points(sought, found, weights)
}

// Here a given name that differs only loses points, like any other detail.
pub fn total_points(sought: Profile, found: Profile, weights: any Weights) -> Int {
  claim result == due(sought, found, weights)

  Detail.all.sum(detail => Int(detail_points(detail, sought, found, weights)))
    + birth_points(sought.person.born, found.person.born)
}

// A detail that's sought is as common as its commonest key, whichever of its keys `found` has. So
// nobody earns more for spelling it as the seeker did.
pub fn detail_points(
  detail: Detail,
  sought: Profile,
  found: Profile,
  weights: any Weights,
) -> Points {
  claim result == due_for_detail(detail, sought, found, weights)

  if not sought.has(detail) or not found.has(detail) { return 0 }
  if not sought.agrees_with(found, detail) { return disagreement }
  var commonest: Points = max_points
  for key in sought.keys {
    if key.detail == detail { commonest = min(commonest, weights.weigh(key)) }
  }

  commonest
}

fn Profile.has(self, detail: Detail) -> Bool { @keys.any(key => key.detail == detail) }

fn Profile.agrees_with(self, other: Profile, detail: Detail) -> Bool {
  claim result == any key in @keys { agrees(key, detail, other) }

  agree_on(detail, @keys, other.keys)
}

// The fewer years it takes to cover both estimates, the less likely it is that they agree by
// chance.
pub fn birth_points(sought: Years?, found: Years?) -> Points {
  // An estimate that's out by five years or less never counts against a pair, and nor does none.
  claim (result < 0)
    == (sought is some(a) and found is some(b) and (a.last + 5 < b.first or b.last + 5 < a.first))
  claim result == due_for_birth(sought, found)

  (some(one), some(other)) = (sought, found) else return 0
  gap = max(one.first, other.first) - min(one.last, other.last)
  if gap > birth_slack { return disagreement }
  points_for_span(max(one.last, other.last) - min(one.first, other.first) + 1)
}

table points_for_span(years: Int) -> Points {
  1..=3   => 4
  4..=6   => 3
  7..=12  => 2
  13..=24 => 1
  else    => 0
}
