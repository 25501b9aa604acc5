// The score as README.md words it, for claims to use. It calls none of the code that it judges.
part of scoring

pub spec fn Profile.holds(self, detail: Detail, key: Str) -> Bool {
  any term in @terms { term.detail == detail and term.key == key }
}

pub spec fn share_a_name(one: Profile, other: Profile) -> Bool {
  any term in one.terms, theirs in other.terms {
    term.detail is :name and theirs.detail is :name and term.key == theirs.key
  }
}

spec fn agrees(term: Term, detail: Detail, found: Profile) -> Bool {
  term.detail == detail and found.holds(detail, term.key)
}

// The term agrees, and its words aren't just some of those that agree together.
spec fn agrees_whole(term: Term, detail: Detail, sought: Profile, found: Profile) -> Bool {
  agrees(term, detail, found) and not any longer in sought.terms {
    agrees(longer, detail, found)
      and longer.span != term.span
      and longer.span.start <= term.span.start
      and longer.span.end >= term.span.end
  }
}

// No other key that the same words share is commoner.
spec fn is_commonest(term: Term, sought: Profile, found: Profile, weights: any Weights) -> Bool {
  every other in sought.terms {
    if agrees(other, term.detail, found) and other.span == term.span {
      weights.worth(other) >= weights.worth(term)
    }
  }
}

spec fn may_score(
  term: Term,
  detail: Detail,
  sought: Profile,
  found: Profile,
  weights: any Weights,
) -> Bool {
  opaque
  agrees_whole(term, detail, sought, found) and is_commonest(term, sought, found, weights)
}

// The most that any term which may score is worth, or -4 if there's none.
spec fn rarest_weight(
  detail: Detail,
  sought: Profile,
  found: Profile,
  weights: any Weights,
) -> Int {
  opaque

  claim every term in sought.terms {
    if may_score(term, detail, sought, found, weights) { weights.worth(term) <= result }
  }

  claim result == -4 or any term in sought.terms {
    may_score(term, detail, sought, found, weights) and weights.worth(term) == result
  }

  claim result >= -4

  var rarest = -4
  for at, term in sought.terms {
    invariant rarest >= -4
    invariant every earlier in sought.terms[..at] {
      if may_score(earlier, detail, sought, found, weights) { weights.worth(earlier) <= rarest }
    }

    invariant rarest == -4 or any earlier in sought.terms {
      may_score(earlier, detail, sought, found, weights) and weights.worth(earlier) == rarest
    }

    if may_score(term, detail, sought, found, weights) { rarest = max(rarest, weights.worth(term)) }
  }

  rarest
}

pub spec fn due_for_detail(
  detail: Detail,
  sought: Profile,
  found: Profile,
  weights: any Weights,
) -> Int {
  is_given = sought.terms.any(term => term.detail == detail)
    and found.terms.any(term => term.detail == detail)
  if is_given { rarest_weight(detail, sought, found, weights) } else { 0 }
}

spec fn due_for_birth(sought: Years?, found: Years?) -> Int {
  (some(a), some(b)) = (sought, found) else return 0
  if a.last + 5 < b.first or b.last + 5 < a.first { return -4 }
  years = max(a.last, b.last) - min(a.first, b.first) + 1
  [3, 6, 12, 24].count(limit => years <= limit)
}

// What one direction scores, if the names agree.
pub spec fn due(sought: Profile, found: Profile, weights: any Weights) -> Int {
  due_for_detail(:name, sought, found, weights)
    + due_for_detail(:family, sought, found, weights)
    + due_for_detail(:mother, sought, found, weights)
    + due_for_detail(:father, sought, found, weights)
    + due_for_detail(:home, sought, found, weights)
    + due_for_birth(sought.person.born, found.person.born)
}

// If `other` agrees wherever `one` does, in any spelling, then `one` doesn't score more. So an odd
// spelling, or having only part of a name, can't hide a near tie.
pub proof fn less_never_scores_more(
  detail: Detail,
  sought: Profile,
  one: Profile,
  other: Profile,
  weights: any Weights,
) {
  require any term in sought.terms { agrees(term, detail, one) }
  require every term in sought.terms {
    if agrees(term, detail, one) {
      any theirs in sought.terms {
        agrees(theirs, detail, other)
          and theirs.span.start <= term.span.start
          and term.span.end <= theirs.span.end
      }
    }
  }

  claim due_for_detail(detail, sought, one, weights)
    <= due_for_detail(detail, sought, other, weights)
}

pub proof fn due_goes_by_worth(
  sought: Profile,
  found: Profile,
  one: any Weights,
  other: any Weights,
) {
  require every term in sought.terms { one.worth(term) == other.worth(term) }

  claim due(sought, found, one) == due(sought, found, other)

  prove every detail: Detail {
    rarest_weight(detail, sought, found, one) == rarest_weight(detail, sought, found, other)
  } by {
    prove every term in sought.terms {
      may_score(term, detail, sought, found, one) == may_score(term, detail, sought, found, other)
    }
  }
}
