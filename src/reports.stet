// The lines that a caseworker reads. Nothing here is ever sent to a caller.
import time
import ./people { Detail }
import ./registry { Registry, SearchId }
import ./review { Page }
import ./scoring
import ./state { State }

pub fn page(state: State, listed: Page) -> Text {
  var lines = ""
  for entry in listed.entries {
    lines.add("PAIR {ids(entry.one, entry.other)} score={entry.score} rivals={entry.rival_count}")
    held = state.questions.held_by(entry.one) + state.questions.held_by(entry.other)
    open = held.count(question => question.answer is none)
    lines.add(if held.is_empty() { "\n" } else { " open={open} answered={held.size - open}\n" })
  }

  if listed.next is some(next) { lines.add("MORE {ids(next.one, next.other)}\n") }
  lines
}

pub fn comparison(state: State, one: SearchId, other: SearchId) -> Text {
  claim succeeds == state.may_be_compared(one, other)

  state.check_comparable(one, other)
  var lines = direction(state.registry, one, other) + direction(state.registry, other, one)
  for rival in state.rivals(one, other) {
    lines.add("RIVAL {ids(rival.search, rival.candidate.id)} score={rival.candidate.score}\n")
  }

  for id in [one, other] {
    partner = state.switchboard.partner(id) else continue
    lines.add("OFFER {ids(id, partner)} {state.status(id).word()}\n")
  }

  for id in [one, other] {
    for question in state.questions.held_by(id) {
      lines.add("ASKED {Int(id)} {question.number} {question.text}\n")
      answer = question.answer else continue
      lines.add("ANSWERED {Int(id)} {question.number} {answer}\n")
    }
  }

  // Someone who was refused may have filed again, and this may be them.
  for id in [one, other] {
    noes = state.switchboard.no_count(id)
    if noes > 0 { lines.add("REFUSED {Int(id)} {noes}\n") }
  }

  lines
}

// Sets whom one search seeks above who the other's caller is, and says what each detail scored.
fn direction(registry: Registry, seeker_id: SearchId, other_id: SearchId) -> Text {
  seeker = registry.get(seeker_id)
  other = registry.get(other_id)
  points = Detail.all.map(detail => {
    Int(scoring.detail_points(detail, seeker.sought, other.caller, registry))
  })

  birth = scoring.birth_points(seeker.sought.person.born, other.caller.person.born)
  scored = Detail.all.map(detail => "{detail.name}={points[Int(detail)]}")
  """
    FILED {Int(seeker_id)} {time.date(seeker.filed)}
    SEEKS {Int(seeker_id)} {seeker.sought.person.description()}
    IS {Int(other_id)} {other.caller.person.description()}
    FIT {points.sum() + birth} {scored.join(" ")} born={birth}

    """
}

fn ids(one: SearchId, other: SearchId) -> Text { "{Int(one)} {Int(other)}" }
