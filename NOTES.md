# Notes

## Open questions about the spec
- **May rule 10 fall short for some names of several words?** It does today, for three words with endings
  if one of them agrees only by its ending and another only by its letters. Saleh Rabieh Marzieh then
  agrees with Salah Rabih Marzia word by word, and can score less than with someone who spells it the
  same. That can hide a near tie. So it is with Abdul Karim al Masri and Abdulkarim Masri, where one
  ignored word is run in and another is left out. Keeping the rule there would give a six-word name
  over 1,500 keys, so a flood would cost more.
- **Does the order of a detail's words matter?** Here it does, since Ali Mohamed isn't Mohamed Ali. But
  then a seeker's Amina Hodan can score 4 more than fifteen who wrote Hodan Amina, and have no rival.
- **How is a flood of made-up searches to be stopped?** Only the hourly limit slows it, and searches never
  expire. One address can add over 1 GB a day, or in three hours slow the pages of `REVIEW` that its
  searches are on to nearly a minute each. A caseworker has to `REMOVE` them one by one, and isn't shown
  those that match nobody. Limiting an address's open searches would mean saving callers' addresses.
- **Should a caseworker be warned of someone who was refused before?** They aren't. Someone to whom a
  caller said no can file again, and that pair looks new. A warning would need a way to tell that two
  searches are one person's, and the caller still has to say yes.
- **Should Michael agree with Mikhael?** It doesn't, although c and k are listed, since `ch` and `kh`
  are read first. Reading them both ways would also join Chadi to Hadi. The group can list such names.
- **Should an ignored word count when it's someone's name?** It only does if it's the whole detail. So Van
  misses Thi Van, and Abdul misses Abdul Abdi, unless the group takes those words off its list.
- **Is a clear winner chosen automatically?** The spec only rules that out for a near tie. Here no
  pair is ever chosen automatically: a caseworker approves each one.
- **What may a caller learn before consenting?** Here, only that a caseworker has approved a match.
  They see nothing that the other person wrote, and not whether that person has said yes.
- **What if a near tie turns up after a pair was approved?** The new pair is listed for the
  caseworker, with the approved one as its rival, but the approval stands until they end it.
  Otherwise a stranger could cut off two relatives just by filing a search.
- **Are the scores right for real callers?** The spec gives no numbers, so those in README.md were
  chosen here, and only tried on made-up people. spellings.txt is a sample, and not the group's list.
  A given name that the list doesn't join to its other spelling is a missed match, and so is one
  that has been changed, unless a caller gives both.
- **Is an ignored word still ignored with a letter doubled?** Doubled letters shouldn't count, but Vann
  and Dee are names, and ignoring them as `van` and `de` would hide a relative. Here a word is ignored
  only as it's listed. So Abdull Karim agrees with Abdull Rahman, unless the group lists `abdull`.
- **Should Salih agree with Salah?** Here it does, so that Saleh weighs the same in each spelling.
  README.md lists the other different names that the rules join, such as Sameh and Samia.
- **Which dates are uncertain?** Only the year of birth is scored. When two people were parted can go
  in the note.

## Rules that must always hold
1. I'm only offered someone whom I'm looking for, and who is looking for me.
2. If the match goes only one way, neither of us learns anything, not even that the other called.
3. Nobody is introduced to me unless a caseworker approved the pair.
4. If two people fit about equally well, the caseworker sees both, and neither is chosen for them.
5. No line reaches me or leaves me until we have both said yes, and only I can say yes for me.
6. Once I say no, nothing more passes between us, and that search isn't offered to me again.
7. A search, an answer or a line that the server confirmed isn't lost in a crash.
8. My name isn't missed over one listed ending, one doubled letter or one listed swap of letters, apart
   from the overlaps that README.md names.
9. Adding a nickname before or after a name never loses an agreement, unless that name's last word is
   ignored.
10. A name doesn't count as rarer because two callers chose the same one of its equivalent spellings.
11. Someone who fits only part of the name that I seek never earns more for it than one who fits it all.

## Other rules that a user would notice
- A search can't be edited, so what a caseworker approved can't be swapped. Withdraw it and file again.
- Searches and offers don't expire. A search stays open after it's connected, and can still match.
- A search has one offer at a time. To make it another, the caseworker first rejects the current pair.
- A caller whose offer ends is told only `STATUS searching`, whoever ended it.
- A no is between two searches. If the other person files again, the new pair can be offered.
- A pair that was passed over stays in `REVIEW` until it's rejected, in case the chosen one says no.
- A rival that isn't promising itself is listed while a promising match that it's close to is open,
  even one that has been ruled out. It's listed twice if that's so for both of its searches.
- Several words also agree with the one word that their listed spellings make, so Maxamed Cali agrees
  with Mohamedali. They do so without their ignored words too, so Nur al Din agrees with Nurdin.
- Scores move as callers come and go. That never ends an offer.
- Rarity counts each open search's description of its own caller, so someone with three searches
  counts three times.
- A caseworker can compare only two searches that match, and never sees the lines that are relayed.
- Approvals, rejections, reopenings and removals are logged, with the caseworker's name and the ids.
  Nothing that a caller wrote is logged.
- What's erased leaves the server's files within a day.
- When the store is full, new searches and lines get `ERR later`. `NO`, `WITHDRAW`, `CLEAR`, `REJECT`
  and `REMOVE` may use its reserve.
- If an edit to the spellings needs more room than the store has, the server says so and doesn't
  start. Give it more, or take the edit back.
- Before sign-in, an unknown command, ticket or token closes the connection.
- A stranger or a caseworker who is silent for 15 minutes is dropped. A caller may wait for ever.
- Commands and field names may be in any case. Direction marks are dropped from a request, and one
  with a control character is refused.
- A detail's 200 bytes also have to hold once a sign that stands for several letters is spelled out.
- An age is at most 130, and a year of birth can't be in the future.
