# Notes

## Open questions about the spec
None.

## Rules that must always hold
1. I'm only offered someone whom I'm looking for, and who is looking for me.
2. If the match goes only one way, neither of us learns anything, not even that the other called.
3. Nobody is introduced to me unless a caseworker approved the pair.
4. If two people fit about equally well, the caseworker sees both, and neither is chosen for them.
5. No line passes between me and another caller until we have both said yes, and only I can say yes
   for me.
6. Once I say no, nothing more passes between us, and that search isn't offered to me again.
7. A search, a yes or no, a line, a question or an answer that the server confirmed isn't lost in a
   crash.
8. My name isn't missed over one listed ending, one doubled letter or one listed swap of letters, apart
   from the overlaps that README.md names.
9. Adding a nickname before or after a name never loses an agreement, unless that name's last word is
   ignored.
10. A name doesn't count as rarer because two callers chose the same one of its equivalent spellings.
    If two people differ only in such spellings of the name that I seek, neither outscores the other.
11. Someone who fits only part of the name that I seek never earns more for it than one who fits it all.
12. Nobody whom I refused can make the caseworker's record of my no disappear.
13. If my details are at most three words of up to ten letters each, my search counts as one against
    the hourly limit, whatever its note.
14. What I'm asked and what I answer never reach another caller, even once we're connected, and only I
    can answer for me.
15. While a question to me is open, I'm neither given a new offer nor passed over as a rival.
16. If I have no offer, and my only matches go one way, nobody can ask me anything.
17. I can't leave a line until I've said yes myself.
18. Leaving a line never says yes for anyone, and never changes a score or an offer.
19. Nothing that the other caller does can stop me from refusing my latest offer.
20. Saying that I don't know a detail, in a listed way, scores the same as leaving it out.
21. Reordering the list's lines or their members, or repeating part of a line, changes no match or score.
22. Two or three neighbouring words of my name agree with the one word that any of their listed spellings
    make, apart from the overlaps and the limit that README.md names.

## Other rules that a user would notice
- A search can't be edited, so what a caseworker approved can't be swapped. Withdraw it and file again.
- Searches and offers don't expire. A search stays open after it's connected, and can still match.
- A search has one offer at a time. To make it another, the caseworker first rejects the current pair.
- A caller whose offer ends is told only `STATUS searching`, whoever ended it.
- Before consenting, a caller learns only that a caseworker has approved a match, and what a caseworker
  asks them. They see nothing that the other person wrote, and not whether that person has said yes.
  Being asked hints at a match, which the owner accepts.
- A line that's left before the other has said yes waits for that yes. If the offer ends first, it's erased
  unread and its number is used again, since a gap would show that someone had said yes and left it.
- Questions don't expire. One that's never answered holds up approvals until a caseworker drops it.
- An open question doesn't stop a yes to an offer that's already made, or a `REJECT`. A search that has
  been ruled out with one of a pair is no longer that one's rival, so its question isn't waited for.
- Questions and answers outlast the match that they were about, and are shown beside any later match.
- A question's or an answer's 1,000 bytes don't count direction marks, or the spaces around it.
- A no to an offer that has ended counts like any other, and is for good if the other search is open. Its
  reply doesn't show how the offer ended. So an erased search's id stays with its last partner's search.
- An offer that had ended before late noes were taken can't be refused.
- A no is between two searches. If the other person files again, the new pair can be offered, and
  nothing tries to tell that two searches are one person's.
- A search's count of noes is shown only by `COMPARE`. Scores, `REVIEW` and `APPROVE` take no account of
  it, and no caller is told of it. Noes from before the count was kept aren't in it.
- Even a clear winner waits for a caseworker's approval.
- A near tie that turns up after an approval is listed, with the approved pair as its rival. The approval
  stands until a caseworker ends it, so a stranger can't cut off two relatives by filing a search.
- A pair that has its offer but no longer matches isn't another pair's rival. `COMPARE` still shows its `OFFER`.
- A pair that was passed over stays in `REVIEW` until it's rejected, in case the chosen one says no.
- A rival that isn't promising itself is listed while a promising match that it's close to is open,
  even one that has been ruled out. It's listed twice if that's so for both of its searches.
- Several words agree with the one word that they make without their ignored words too, so Nur al Din
  agrees with Nurdin.
- An ignored word is a name by itself only if it's the whole detail. So Van misses Thi Van, and Abdul
  misses Abdul Abdi, unless the group takes those words off its list.
- A word with a letter doubled isn't ignored, so Abdull Karim agrees with Abdull Rahman unless the group
  lists `abdull`.
- A given name is missed if the list doesn't join it to its other spelling, or if it has been changed and
  neither caller gives both.
- The year of birth is the only date that's scored. When two people were parted can go in the note.
- The scores have only been tried on made-up people.
- Scores move as callers come and go. That never ends an offer.
- Rarity counts each open search's description of its own caller, so someone with three searches
  counts three times.
- A caseworker can compare only two searches that match or have their offer, and never sees the lines that
  are left or relayed.
- Approvals, rejections, reopenings, removals, questions and drops are logged, with the caseworker's name
  and the ids. Nothing that a caller wrote is logged, and nor is a question's text.
- What's erased leaves the server's files within a day.
- A search that takes the room of several counts as several against the hourly limit, whatever anyone
  else has filed. One that doesn't fit isn't filed, and uses none of the allowance.
- Addresses aren't saved, so a restart gives each its whole allowance again.
- Made-up searches stay until a caseworker removes them, and those that match nobody aren't shown.
- When the store is full, new searches, lines, questions and answers get `ERR later`. `NO`, `WITHDRAW`,
  `CLEAR`, `REJECT`, `REMOVE` and `DROP` may use its reserve.
- If an edit to the spellings, or a new build's keys, need more room than the store has, the server says so
  and doesn't start. Give it more, or take the edit back.
- Before sign-in, an unknown command, ticket or token closes the connection.
- A stranger or a caseworker who is silent for 15 minutes is dropped. A caller may wait for ever.
- The group's own list needs its `unknown` line added. Without one, "unknown" is scored as a name.
- Commands and field names may be in any case. Direction marks are dropped from a request, and one
  with a control character is refused.
- A detail's 200 bytes also have to hold once a sign that stands for several letters is spelled out.
- An age is at most 130, and a year of birth can't be in the future.
