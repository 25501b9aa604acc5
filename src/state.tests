// These tests break each rule in `State.rules` on purpose, which the commands never do.
import ./helpers { amina, hassan, state_of }

const first = SearchId(1)
const second = SearchId(2)
const one_way = SearchId(3)

fn searching() -> State {
  state_of([(amina, hassan), (hassan, amina), (hassan, "name=Fatima; family=Yusuf")])
}

fn is_allowed(before: State, make_edit: fn(edit State) fails Refusal) -> Bool {
  var after = copy before, tx = saved_state.fake_tx("", Moment.epoch())
  make_edit(edit after)
  saved_state.run_rules(before, after, edit tx)
  tx.broken_rule is none
}

test "an offer can't be saved for a fit in one direction, or with its answer filled in" {
  expect is_allowed(searching(), state => state.switchboard.introduce(first, second))
  expect not is_allowed(searching(), state => state.switchboard.introduce(first, one_way))
  expect not is_allowed(searching(), state => {
    state.approve(first, second, [])
    state.agree(first, 1)
  })
}

test "an offer can't be moved to another partner" {
  var before = state_of([(amina, hassan), (hassan, amina), (hassan, amina)])
  before.approve(first, second, [SearchId(3)])
  expect not is_allowed(before, state => {
    state.reject(first, second)
    state.approve(first, SearchId(3), [])
  })
}

test "a line can't be saved unless its speaker had already said yes" {
  var before = searching()
  before.approve(first, second, [])
  if each(true, false) { before.agree(second, 1) }
  expect not is_allowed(before, state => {
    state.agree(first, 1)
    state.say(first, "hello")
  })

  before.agree(first, 1)
  expect is_allowed(before, state => state.say(first, "hello"))
}

test "a no can't be erased while both searches are open" {
  var before = searching()
  before.approve(first, second, [])
  before.decline(first, 1)
  expect not is_allowed(before, state => state.switchboard.forget(second))
  expect is_allowed(before, state => state.remove_search(second))
}

test "a count of noes can't be erased while its search is open" {
  var before = searching()
  before.approve(first, second, [])
  before.decline(first, 1)
  before.remove_search(second)
  expect not is_allowed(before, state => state.switchboard.forget(first))
  expect is_allowed(before, state => state.remove_search(first))
}
