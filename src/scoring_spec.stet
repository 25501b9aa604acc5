// The score as README.md words it, for claims to use. It calls none of the code that it judges.
part of scoring

pub spec fn Profile.holds(self, detail: Detail, code: Code, is_guess: Bool) -> Bool {
  any term in @terms {
    term.detail == detail and term.code == code and term.is_guess == is_guess
  }
}

pub spec fn share_a_name(one: Profile, other: Profile) -> Bool {
  any term in one.terms, theirs in other.terms {
    term.detail is :name
      and theirs.detail is :name
      and term.code == theirs.code
      and not (term.is_guess and theirs.is_guess)
  }
}

spec fn agrees(term: Term, detail: Detail, found: Profile) -> Bool {
  term.detail == detail
    and (found.holds(detail, term.code, false)
      or (not term.is_guess and found.holds(detail, term.code, true)))
}

// The least that any key of the detail is worth.
spec fn least_worth(detail: Detail, sought: Profile, weights: any Weights) -> Int {
  opaque

  claim every term in sought.terms {
    if term.detail == detail { result <= weights.worth(term) }
  }

  claim result == 64
    or any term in sought.terms { term.detail == detail and weights.worth(term) == result }

  claim result <= 64

  var least = 64
  for at, term in sought.terms {
    invariant least <= 64
    invariant every earlier in sought.terms[..at] {
      if earlier.detail == detail { least <= weights.worth(earlier) }
    }

    invariant least == 64 or any earlier in sought.terms {
      earlier.detail == detail and weights.worth(earlier) == least
    }

    if term.detail == detail { least = min(least, weights.worth(term)) }
  }

  least
}

pub spec fn due_for_detail(
  detail: Detail,
  sought: Profile,
  found: Profile,
  weights: any Weights,
) -> Int {
  is_given = sought.terms.any(term => term.detail == detail)
    and found.terms.any(term => term.detail == detail)
  if not is_given { return 0 }
  is_agreed = any term in sought.terms { agrees(term, detail, found) }
  if is_agreed { least_worth(detail, sought, weights) } else { -4 }
}

spec fn due_for_birth(sought: Years?, found: Years?) -> Int {
  (some(a), some(b)) = (sought, found) else return 0
  if a.last + 5 < b.first or b.last + 5 < a.first { return -4 }
  years = max(a.last, b.last) - min(a.first, b.first) + 1
  [3, 6, 12, 24].count(limit => years <= limit)
}

// What one direction scores. To match, the names have to agree as well.
pub spec fn due(sought: Profile, found: Profile, weights: any Weights) -> Int {
  due_for_detail(:name, sought, found, weights)
    + due_for_detail(:family, sought, found, weights)
    + due_for_detail(:mother, sought, found, weights)
    + due_for_detail(:father, sought, found, weights)
    + due_for_detail(:home, sought, found, weights)
    + due_for_birth(sought.person.born, found.person.born)
}

// Any two who agree with a detail earn the same for it, whichever of its words they have and
// however they spell them. So neither can hide a near tie with the other.
pub proof fn all_who_agree_earn_alike(
  detail: Detail,
  sought: Profile,
  one: Profile,
  other: Profile,
  weights: any Weights,
) {
  require any term in sought.terms { agrees(term, detail, one) }
  require any term in sought.terms { agrees(term, detail, other) }

  claim due_for_detail(detail, sought, one, weights)
    == due_for_detail(detail, sought, other, weights)
}

pub proof fn due_goes_by_worth(
  sought: Profile,
  found: Profile,
  one: any Weights,
  other: any Weights,
) {
  require every term in sought.terms { one.worth(term) == other.worth(term) }

  claim due(sought, found, one) == due(sought, found, other)

  prove every detail: Detail {
    least_worth(detail, sought, one) == least_worth(detail, sought, other)
  }
}
