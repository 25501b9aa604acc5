import ./helpers { amina, hassan, state_of }

// Returns each waiting pair's ids and its number of rivals, from all the pages.
fn listing(
  state: State,
  limits: PageLimits = PageLimits {},
  queue: Queue = :promising,
) -> List<(Int, Int, Int)> {
  var listed = List<(Int, Int, Int)>(), start = Position {}
  loop {
    Page { entries, next } = page(state, queue, start, limits)
    expect entries.size <= limits.entries
    for entry in entries {
      listed.push((Int(entry.one), Int(entry.other), entry.rival_count))
    }

    start = next else return listed
  }
}

test "a promising pair is listed once, and a fit in one direction isn't listed" {
  state = state_of([(amina, hassan), (hassan, "name=Fatima; family=Yusuf"), (hassan, amina)])
  expect listing(state) == [(1, 3, 0)]
}

test "both sides of a near tie are listed, whoever called first" {
  expect listing(state_of([(amina, hassan), (hassan, amina), (hassan, amina)]))
    == [(1, 2, 1), (1, 3, 1)]
  expect listing(state_of([(hassan, amina), (hassan, amina), (amina, hassan)]))
    == [(1, 3, 1), (2, 3, 1)]
}

test "a clear winner has no rival, but the other promising pair is still listed" {
  expect listing(state_of([(amina, hassan), (hassan, amina), (hassan, "name=Amina")]))
    == [(1, 2, 0), (1, 3, 1)]
}

test "a match that falls just short is listed only beside a promising one" {
  // Two Hassans make the name worth 9, and the second one's age adds nothing to that.
  sister = ("name=Amina", "name=Hassan; born=1990")
  vague = ("name=Hassan", "name=Amina")
  expect listing(state_of([sister, vague, vague])) == []
  expect listing(state_of([vague, ("name=Hassan; born=1990", "name=Amina"), sister]))
    == [(2, 3, 1), (3, 1, 1)]
}

test "a runner-up stays listed until it's decided, even if the winner says no" {
  var state = state_of([
    ("name=Amina", "name=Hassan; born=1990"),
    ("name=Hassan; born=1990", "name=Amina"),
    ("name=Hassan", "name=Amina"),
  ])
  state.approve(SearchId(1), SearchId(2), [SearchId(3)])
  expect listing(state) == [(1, 3, 1)]
  state.decline(SearchId(2), 1)
  expect listing(state) == [(1, 3, 0)]
  state.reject(SearchId(3), SearchId(1))
  expect listing(state) == []
}

test "the size of a page doesn't change what's listed" {
  state = state_of([
    (amina, hassan),
    (hassan, amina),
    ("name=Nur", "name=Ali"),
    (amina, hassan),
    (hassan, amina),
  ])
  limits = PageLimits { entries: each(1..6), comparisons: each(1, 3, 8, 100) }
  expect listing(state, limits) == [(1, 2, 2), (1, 5, 2), (2, 4, 2), (4, 5, 2)]
}

test "a page of large searches is shorter than one of plain ones, and the next pages have the rest" {
  large = "name=Cali al Saleh Rabieh Cali Cali; family=Warsame"
  plain_state = state_of(List.filled(5, (amina, amina)))
  large_state = state_of(List.filled(5, (large, large)))
  limits = PageLimits { comparisons: 150 }
  expect page(plain_state, :promising, Position {}, limits).entries.size == 10
  expect page(large_state, :promising, Position {}, limits).entries.size < 5
  expect listing(large_state, limits) == listing(plain_state, limits)
}

test "a weak match that's also a promising one's rival is in both queues, but is weak only once" {
  state = state_of([
    ("name=Hassan", "name=Amina"),
    ("name=Hassan; born=1990", "name=Amina"),
    ("name=Amina", "name=Hassan; born=1990"),
  ])
  expect listing(state) == [(2, 3, 1), (3, 1, 1)]
  expect listing(state, queue: :weak) == [(1, 3, 1)]
}

test "a name that's worth 7 to 9 makes a weak pair, and one that's worth 6 or 10 doesn't" {
  (hassans, score) = each((1, 10), (2, 9), (4, 8), (8, 7), (9, 6))
  others = List.filled(hassans - 1, ("name=Hassan", "name=Fatima"))
  state = state_of([("name=Amina", "name=Hassan"), ("name=Hassan", "name=Amina")] + others)
  scores = page(state, :weak, Position {}).entries.map(entry => entry.score)
  expect scores == if score is 7..=9 { [score] } else { [] }
}

test "the size of a page doesn't change which weak pairs are listed" {
  sister = ("name=Amina", "name=Hassan")
  brother = ("name=Hassan", "name=Amina")
  state = state_of([sister, brother, ("name=Nur", "name=Ali"), sister, brother])
  limits = PageLimits { entries: each(1..6), comparisons: each(1, 3, 8, 100) }
  expect listing(state, limits, :weak) == [(1, 2, 2), (1, 5, 2), (2, 4, 2), (4, 5, 2)]
}
