# Reviews

## 2027-01-08, at 43aaf62
Everything below was seen in the built server, with the sample spellings. Each case starts on a fresh
server, and "A seeks B" means `ME A` and then `SEEK B`.

### What was tried
- Odd ids and numbers, the edges of ages and lengths, many scripts and invisible characters, CRLF,
  several requests at once, a request cut off by a hang-up, and news that arrives in mid-line.
- 9,000 random swaps, doubled letters and endings. The only misses make or break a `ch` or a `ph`, as
  README.md says.
- Sixteen connections leaving greetings through six kills and stops. Every confirmed line arrived once,
  and none before the second yes. A no also went through behind 1,000 of the longest lines.
- A second server on the same folder, a folder behind a link, each data file cut short, damaged or
  missing, and a restart with a full store. The server either lost nothing or refused to start.
- Edits to the spellings, and 30,000 searches drawn from 35 common names.

TLS wasn't tried.

### Bugs, worst first
**1. A name that's run together agrees with only some of its listed spellings.** So a relative is missed,
and a tie is hidden from the caseworker.
- Input: search 1 is `name=Olena; family=Karimov`, who seeks `name=Muhammadali; family=Karimov`. Search 2 is
  `name=Muhammad Ali; family=Karimov` and 3 is `name=Mohamed Ali; family=Karimov`, and both seek
  `name=Olena; family=Karimov`.
- Right answer: `REVIEW` lists both pairs with `rivals=1`, and `APPROVE 1 2` gets `ERR rivals`, as happens
  if she seeks `Mohamedali`. The list has `Mohamed = Muhammad`. NOTES.md says that "several words also agree
  with the one word that their listed spellings make", and see its rules 4 and 10.
- What it did: `REVIEW` has only `PAIR 1 2 score=18 rivals=0`, and `WEAK` has nothing. `COMPARE 1 3` gets
  `ERR unmatched`, and `APPROVE 1 2` gets `OK`.
- Likewise Mohamed Ali misses Mehmetali, and Nur Ahmed misses Nurahmad, though Nur Ahmad agrees with Nurahmed.

**2. Adding a spelling to the list takes a match away, with no warning.** This may go with bug 1.
- Input: `name=Maxamed Cali; family=Warsame; born=1988` seeks `name=Amina; family=Warsame; born=1990`, who seeks
  `name=Mohamedali; family=Warsame; born=1988`. `REVIEW` has `PAIR 1 2 score=22 rivals=0`. Add the line
  `names: Mahamat = Mohamed` at the end of the spellings, and restart.
- Right answer: the pair is still listed, as it is if that line is put at the top of the file. No
  equivalence was taken out, and these two names are NOTES.md's own example of an agreement.
- What it did: `REVIEW` and `WEAK` list nothing, and `COMPARE 1 2` gets `ERR unmatched`.

**3. With `´` (U+00B4) typed as the apostrophe, different given names agree.** This one is minor, since
the caseworker can see both names.
- Input: `name=Amina; family=Haddad` seeks `name=Sa´ed; family=Haddad`. `name=Ra´ed; family=Haddad` seeks
  `name=Amina; family=Haddad`.
- Right answer: no match, as with Sa'ed and Ra'ed. The given names have to agree, and spellings.txt says
  that accents and apostrophes never count.
- What it did: `PAIR 1 2 score=19 rivals=0`, and `APPROVE 1 2` gets `OK`. Mu´ad also agrees with Fu´ad,
  and O´Neil with O´Brien.

### For the owner to decide
These follow README.md and NOTES.md, but could hurt a caller.
- **One address can hide a family, within its hourly limit.** `name=Amina; family=Yusuf` and
  `name=Hassan; family=Yusuf` seek each other, and score 19. After 68 searches in which the same Hassan seeks
  `name=Zed`, the pair is in neither list. No list shows those 68, so a caseworker can't find them to remove them.
- **A near tie that scores under 7 isn't shown.** `name=Amina` seeks `name=Hassan; home=Kismayo; born=1990`. Two
  callers with `name=Hassan; home=Nairobi` seek `name=Amina`, one born `1995-2000` and one `1995-2005`. They score 7
  and 6. `WEAK` lists the first with `rivals=0`, and `APPROVE` takes it. SPEC.md says that both of two who score
  nearly alike go to the caseworker.
- **A last message is lost if its speaker withdraws.** A connected caller sends `SAY Call me on 555` and then
  `WITHDRAW`, and gets `OK` twice. Her relative, who was off the line, gets only `STATUS searching`.
- **Someone who was refused can be offered again.** He files the same search after her `NO`, and the pair is
  listed as any other. `APPROVE` works without `COMPARE`, which alone shows `REFUSED`.
- **A no that comes just after a `REJECT` isn't kept.** It gets `ERR offer`, and the same pair can then be
  reopened and approved.
- **"Unknown" is scored as a name.** `name=Amina` seeks `name=Hassan; mother=unknown`, and
  `name=Hassan; mother=Hodan` seeks her. That loses 4, so they're in neither list. Left out, it would cost nothing.
- **Finding that nothing is waiting takes many pages.** With those 30,000 searches, `REVIEW` gave 29 empty
  pages in a row. That's 5 s for a script, but a caseworker with `nc` types each one.

## 2027-01-08, at ad2e188
A second review of the same code, which looked where the first didn't. Its cases are written in the same
way, and were all seen in the built server.

### What was tried
- TLS: 1,001 of the longest lines sent at once, a late reader, a killed helper, a stop, and one ticket on
  every connection that fits. The 15 minutes' silence was waited out, with and without TLS.
- 400 rounds in which two caseworkers approve rival pairs at once, and then a yes races a greeting and a
  `REJECT` or `REMOVE`. One approval won each time, and no old line arrived with the next partner's.
- Data saved by the builds of f25a1b1 and bb7fe7c, a write that fails, and whether a withdrawn search leaves
  the files after a restart. All went as they should.
- The lists with a store that's full of 133,000 searches, `ASK` and `APPROVE` among 1,000 of the largest, and
  200 `SEEK`s at once against the hourly limit.
- The spellings as the group might write them: each `letters` line with each of its members first, new
  letters and endings, other encodings, and very long lists. All three bugs are here, and none shows with
  the sample as it is.

Erasing within a day wasn't tried without a restart.

### Bugs, worst first
**1. The order within a `letters` line decides which names agree.** So a relative is missed, and a tie is
hidden from the caseworker.
- Input: search 1 is `name=Amina; family=Karimov`, who seeks `name=Maksud; family=Karimov`. Search 2 is
  `name=Maksud; family=Karimov` and 3 is `name=Maqsud; family=Karimov`, and both seek `name=Amina; family=Karimov`.
  In the spellings, rewrite `letters: k = c = q = ck` as `letters: c = k = q = ck`, and restart.
- Right answer: as before the edit, `REVIEW` lists both pairs with `score=17 rivals=1`, and `APPROVE 1 2` gets
  `ERR rivals`. The list has just the same equivalences, and the same overlaps. See NOTES.md's rules 4 and 8.
- What it did: `REVIEW` has only `PAIR 1 2 score=18 rivals=0`, and `WEAK` has nothing. `COMPARE 1 3` gets
  `ERR unmatched`, and `APPROVE 1 2` gets `OK`.
- The same happens if `ks = x` is written `x = ks`, or if `letters: q = k`, which says nothing new, is added at
  the end. With either rewritten line, Jackson also misses Jakson.

**2. A new ending doesn't work together with a listed swap of letters.**
- Input: add `endings: ov = ova` to the spellings. `name=Olena; family=Karimowa` seeks `name=Timur`, who seeks
  `name=Olena; family=Karimow`.
- Right answer: `PAIR 1 2 score=10 rivals=0`, as when she spells it Karimova. The list has `v = w`, and README.md
  says of endings and swaps that "neither undoes the other", and that "letters that only sound like an ending
  count as one".
- What it did: `REVIEW` and `WEAK` list nothing, and `COMPARE 1 2` gets `ERR unmatched`. The pair is listed if the
  unrelated line `endings: a = ah = eh` is taken out. Karimowa also misses Karimov.

**3. A long list with one spelling to a line takes minutes to load.** This one is minor, since the list has
to be very long, and can be written the other way.
- Input: add 10,000 made-up names with ten other spellings each, as 100,000 lines such as `names: A = B` and
  `names: A = C`. That's 3 MB, as a two-column table of variants would give.
- Right answer: a start in seconds. The same names, with each group on one line, take 0.3 s.
- What it did: 220 s passed before it listened, with no word of why. Half the list took 54 s, and a fifth 5 s.

### For the owner to decide
These follow README.md and NOTES.md, or aren't covered there, but could hurt a caller.
- **The other caller can put an answer out of the caseworker's reach.** 1 and 2 are connected. After
  `ASK 1 Are you safe?` she sends `ANSWER 1 No`, and he sends `WITHDRAW`. Then `COMPARE 1 2` and `ASK 1 Where?` get
  `ERR unmatched`. Nobody can read her answer, or ask her more, until she has another match.
- **Someone who leaves first can't be refused.** He sends a threat and then `WITHDRAW`. Her `NO 1` gets `ERR offer`.
  He files again, `COMPARE` has no `REFUSED`, and `APPROVE` gets `OK`.
- **Listing more letters can take matches away, with no warning.** After `letters: ai = ei` is added, Leila
  misses Leyla. After `letters: ya = я`, Maryam misses Mariam. That's README.md's rule on overlaps, but
  spellings.txt asks the group to extend the list, and doesn't mention it.
- **A word that says nothing is enough for given names to agree.** Someone who seeks `name=Abdoul Karim` has a
  promising match with Abdoul Rahman, though `abdul` is ignored and `u = ou` is listed. It's the same for
  عبد الكريم with عبد الرحمن, and for Hassan A. with Omar A.
- **A caller can match himself.** `name=Mohamed Ali; family=Warsame; mother=Hodan; born=1990` files one search for
  each brother, Mohamed Hassan (1988) and Mohamed Omar (1993), with the same family and mother. `REVIEW` has
  `PAIR 1 2 score=30 rivals=0`.
- **A spellings file that gives nothing is accepted.** If it's empty, or is the sample with only CR between its
  lines, the server starts, and Mohamed misses Mehmet.
- **A full store stops approvals too.** `APPROVE` got `ERR later` for a pair that was already waiting. NOTES.md's
  list of what a full store refuses doesn't have it.
- **One ticket can hold every connection, and a caller is never timed out.** With 1,024 file descriptors, 701
  `RESUME`s of one ticket filled the line. The next connection was turned away before it could sign in, and over
  TLS saw only a failed handshake. This was from a local address. The server library's page says that one on the
  Internet may hold half.
