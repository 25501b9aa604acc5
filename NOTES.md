# Notes

## Open questions about the spec
None.

## Rules that must always hold
1. I'm only offered someone whom I'm looking for and who is looking for me, and only once a caseworker
   has approved the pair.
2. If the match goes only one way, neither of us learns anything, not even that the other called. So if
   I have no offer, and my only matches go one way, nobody can ask me anything.
3. If two people fit about equally well, the caseworker sees both, and neither is chosen for them.
4. Only I can say yes for me. I can't leave a line until I have, and no line passes between us until we
   both have. Leaving one never says yes for anyone, and never changes a score or an offer.
5. Once I say no, nothing more passes between us, and that search isn't offered to me again. Nothing that
   the other caller does can stop me from refusing my latest offer, or make the caseworker's record of my
   no disappear.
6. What I'm asked and what I answer never reach another caller, even once we're connected, and only I
   can answer for me.
7. While a question to me is open, I'm neither given a new offer nor passed over as a rival.
8. A search, a yes or no, a line, a question or an answer that the server confirmed isn't lost in a
   crash.
9. My name isn't missed over one listed ending, one doubled letter or one listed swap of letters, or
   because two or three of its neighbouring words are run together in any of their listed spellings. The
   only exceptions are the overlaps and the limit that README.md names.
10. Adding a nickname before or after a name never loses an agreement, unless that name's last word is
    ignored.
11. Nobody earns more for the name that I seek by choosing one of its equivalent spellings, even the one
    that I chose, and that choice never makes the name count as rarer. Nor does someone who fits only part
    of it earn more than one who fits it all.
12. Saying that I don't know a detail, in a listed way, scores the same as leaving it out.
13. Reordering the list's lines or their members, or repeating part of a line, changes no match or score.
14. If my details are at most three words of up to ten letters each, my search counts as one against
    the hourly limit, whatever its note.

## Other rules that a user would notice

### Searches and offers
- A search can't be edited, so what a caseworker approved can't be swapped. Withdraw it and file again.
- Searches, offers and questions don't expire. A search stays open after it's connected, and can still match.
- To make a search another offer, the caseworker first rejects its current pair.
- A caller whose offer ends is told only `STATUS searching`, whoever ended it, and the reply to a late no
  doesn't show that either. So an erased search's id stays with its last partner's search.
- A no is between two searches. If the other person files again, the new pair can be offered. The count
  of noes changes no score, list or approval, and no caller is told of it.
- In data from an early build, the count leaves out the noes from before it was kept, and an offer that
  had ended before late noes were taken can't be refused.

### Questions
- Being asked hints at a match, which the owner accepts.
- An open question doesn't stop a yes to an offer that's already made, or a `REJECT`.
- Questions and answers outlast the match that they were about, and are shown beside any later match.

### Scores and lists
- Rarity counts each open search's description of its own caller, so someone with three searches
  counts three times. Scores therefore move as callers come and go, but that never ends an offer.
- A near tie that turns up after an approval is listed, with the approved pair as its rival. The approval
  stands until a caseworker ends it, so a stranger can't cut off two relatives by filing a search.
- A pair that was passed over stays in `REVIEW` until it's rejected, in case the chosen one says no.
- A rival that isn't promising itself is listed while a promising match that it's close to is open,
  even one that has been ruled out. It's listed twice if that's so for both of its searches.
- Several words agree with the one word that they make without their ignored words too, so Nur al Din
  agrees with Nurdin.
- An ignored word is a name by itself only if it's the whole detail. So Van misses Thi Van, and Abdul
  misses Abdul Abdi, unless the group takes those words off its list.

### Requests and connections
- Commands and field names may be in any case. Direction marks are dropped from a request, and one
  with a control character is refused.
- A question's or an answer's 1,000 bytes don't count direction marks, or the spaces around it. A detail's
  200 bytes also have to hold once a sign that stands for several letters is spelled out.
- An age is at most 130, and a year of birth can't be in the future.
- A search that doesn't fit the hourly limit uses none of the allowance. Addresses aren't saved, so a
  restart gives each its whole allowance again.
- Before sign-in, an unknown command, ticket or token closes the connection.
- A stranger or a caseworker who is silent for 15 minutes is dropped. A caller may wait for ever, and
  one ticket can hold many connections, even enough to fill the line.

### The store and the log
- When the store is full, new searches, lines, questions, answers and approvals get `ERR later`. `NO`,
  `WITHDRAW`, `CLEAR`, `REJECT`, `REMOVE` and `DROP` may use its reserve.
- If an edit to the spellings, or a new build's keys, need more room than the store has, the server says so
  and doesn't start. Give it more, or take the edit back.
- Made-up searches stay until a caseworker removes them, and those that match nobody aren't shown.
- What's erased leaves the server's files within a day.
- Approvals, rejections, reopenings, removals, questions and drops are logged, with the caseworker's name
  and the ids. Nothing that a caller wrote is logged, and nor is a question's text.
