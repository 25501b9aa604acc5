// The score as README.md words it, for claims to use. It calls none of the code that it judges.
part of scoring

pub spec fn share_a_name(one: Profile, other: Profile) -> Bool {
  any key in one.keys, theirs in other.keys {
    key.detail is :name
      and theirs.detail is :name
      and key.code == theirs.code
      and not (key.is_guess and theirs.is_guess)
  }
}

spec fn agrees(key: Key, detail: Detail, found: Profile) -> Bool {
  key.detail == detail
    and (found.keys.has(Key { ..key, is_guess: false })
      or (not key.is_guess and found.keys.has(Key { ..key, is_guess: true })))
}

// The least that any key of the detail is worth.
spec fn least_worth(detail: Detail, sought: Profile, weights: any Weights) -> Int {
  opaque

  claim every key in sought.keys {
    if key.detail == detail { result <= weights.worth(key) }
  }

  claim result == 64
    or any key in sought.keys { key.detail == detail and weights.worth(key) == result }

  claim result <= 64

  var least = 64
  for at, key in sought.keys {
    invariant least <= 64
    invariant every earlier in sought.keys[..at] {
      if earlier.detail == detail { least <= weights.worth(earlier) }
    }

    invariant least == 64
      or any earlier in sought.keys { earlier.detail == detail and weights.worth(earlier) == least }

    if key.detail == detail { least = min(least, weights.worth(key)) }
  }

  least
}

pub spec fn due_for_detail(
  detail: Detail,
  sought: Profile,
  found: Profile,
  weights: any Weights,
) -> Int {
  is_given =
    sought.keys.any(key => key.detail == detail) and found.keys.any(key => key.detail == detail)
  if not is_given { return 0 }
  is_agreed = any key in sought.keys { agrees(key, detail, found) }
  if is_agreed { least_worth(detail, sought, weights) } else { -4 }
}

spec fn due_for_birth(sought: Years?, found: Years?) -> Int {
  (some(a), some(b)) = (sought, found) else return 0
  if a.last + 5 < b.first or b.last + 5 < a.first { return -4 }
  years = max(a.last, b.last) - min(a.first, b.first) + 1
  [3, 6, 12, 24].count(limit => years <= limit)
}

// What one direction scores. To match, the names have to agree as well.
pub spec fn due(sought: Profile, found: Profile, weights: any Weights) -> Int {
  due_for_detail(:name, sought, found, weights)
    + due_for_detail(:family, sought, found, weights)
    + due_for_detail(:mother, sought, found, weights)
    + due_for_detail(:father, sought, found, weights)
    + due_for_detail(:home, sought, found, weights)
    + due_for_birth(sought.person.born, found.person.born)
}

// Any two who agree with a detail earn the same for it, whichever of its words they have and
// however they spell them. So neither can hide a near tie with the other.
pub proof fn all_who_agree_earn_alike(
  detail: Detail,
  sought: Profile,
  one: Profile,
  other: Profile,
  weights: any Weights,
) {
  require any key in sought.keys { agrees(key, detail, one) }
  require any key in sought.keys { agrees(key, detail, other) }

  claim due_for_detail(detail, sought, one, weights)
    == due_for_detail(detail, sought, other, weights)
}

pub proof fn due_goes_by_worth(
  sought: Profile,
  found: Profile,
  one: any Weights,
  other: any Weights,
) {
  require every key in sought.keys { one.worth(key) == other.worth(key) }

  claim due(sought, found, one) == due(sought, found, other)

  prove every detail: Detail {
    least_worth(detail, sought, one) == least_worth(detail, sought, other)
  }
}
