// Proves that a caller learns nothing of anyone to whom they haven't been introduced. Nothing calls
// this code.
import ./callers { carry_out, Command }
import ./refusal { Refusal }
import ./registry { SearchId }
import ./state { Seen, State }

// Returns what follows ERR in the reply, or none if it's OK.
fn refusal_of(edit state: State, id: SearchId, command: Command) -> Refusal? {
  claim result == callers.due_refusal(old state, id, command)

  carry_out(edit state, id, command) catch reason { return reason }
  none
}

// Take two worlds that differ in anyone's description, in which other searches there are, and in
// the questions and answers of every other caller, even a partner. A command gets the same reply in
// both, and leaves them differing in nothing else, so the same goes for the next command, and for
// `view_ignores_the_searches`.
pub fn replies_ignore_the_searches(
  edit one: State,
  edit other: State,
  id: SearchId,
  command: Command,
) -> ProofOnly<Bool> fails nothing {
  proved require identical(one.switchboard, other.switchboard)
  proved require one.registry.has(id) == other.registry.has(id)
  proved require one.questions.is_same_for(other.questions, id)

  claim result

  first = refusal_of(edit one, id, command)
  second = refusal_of(edit other, id, command)
  proof_only(
    first == second
      and identical(one.switchboard, other.switchboard)
      and one.registry.has(id) == other.registry.has(id)
      and one.questions.is_same_for(other.questions, id)
  )
}

// Neither the caller nor their partner, if they have one, is `stranger` or has an offer with them.
spec fn is_stranger_to(state: State, stranger: SearchId, id: SearchId) -> Bool {
  partner = state.switchboard.offer_to(id)?.partner
  id != stranger
    and partner != stranger
    and (partner is not some(known) or state.switchboard.offer_to(known)?.partner != stranger)
}

// Whatever a stranger sends, a caller is told the same as if they hadn't, and gets the same reply.
pub fn strangers_change_nothing(
  edit state: State,
  stranger: SearchId,
  their_command: Command,
  id: SearchId,
  own_command: Command,
  seen: Seen,
) -> ProofOnly<Bool> fails nothing {
  proved require is_stranger_to(state, stranger, id)

  claim result

  var undisturbed = copy state
  _ = refusal_of(edit state, stranger, their_command)
  prove state.switchboard.is_unchanged_for(undisturbed.switchboard, id)
  prove if undisturbed.switchboard.offer_to(id) is some(own) {
    own.partner == id or state.switchboard.is_unchanged_for(undisturbed.switchboard, own.partner)
  }

  prove callers.due_refusal(state, id, own_command)
    == callers.due_refusal(undisturbed, id, own_command)
  prove state.status(id) == undisturbed.status(id)
  is_told_the_same = state.view(id, seen) == undisturbed.view(id, seen)
  reply = refusal_of(edit state, id, own_command)

  // allow(lost-edit): only the reply matters
  undisturbed_reply = refusal_of(edit undisturbed, id, own_command)
  proof_only(is_told_the_same and reply == undisturbed_reply)
}
