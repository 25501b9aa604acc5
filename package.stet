stet 55 sha384:26ddffcae810c9e652173bd82c143449b901fbec22662ef3d37be99e9c436ea6b13803723d2f2c6d0cbd96cded67af8a

// All that this program may access. If its code needs more, stet check says what to add.
limits src/main.stet
  may listen on $--listen
  may read $BACKUP_SENT, args
  may edit $--data, data
  only src/talk may use src/callers.serve, src/caseworkers.serve
  only src/caseworkers may use src/state.State.approve, src/state.State.ask, src/state.State.drop_question
  only src/callers may use src/state.State.agree, src/state.State.answer
  only src/callers, src/privacy may use src/callers.carry_out
  only src/state may use src/switchboard.Switchboard.introduce, src/switchboard.Switchboard.agree
  only src/state may use src/questions.Questions.ask, src/questions.Questions.answer, src/questions.Questions.drop, src/questions.Questions.next_open
  // The code that answers a caller can't look at what anyone wrote, or at who matches.
  only src/caseworkers may use src/reports.stet
  only src/caseworkers, src/reports may use src/review.stet
  only src/review, src/reports may use src/state.State.rivals, src/state.State.check_comparable
  only src/reports may use src/registry.Registry.get, src/registry.Registry.fit, src/switchboard.Switchboard.no_count
  only src/questions, src/reports may use src/questions.Questions.held_by
  only src/state, src/review may use src/registry.Registry.matches, src/registry.Registry.matching_effort, src/registry.Registry.is_match, src/registry.Registry.weaker_fit
  nobody may use saved_state.Tx.skip_proof
