# Reviews

## 2027-01-08, at 43aaf62
Everything below was seen in the built server, with the sample spellings. Each case starts on a fresh
server, and "A seeks B" means `ME A` and then `SEEK B`.

### What was tried
- Odd ids and numbers, the edges of ages and lengths, many scripts and invisible characters, CRLF,
  several requests at once, a request cut off by a hang-up, and news that arrives in mid-line.
- 9,000 random swaps, doubled letters and endings. The only misses make or break a `ch` or a `ph`, as
  README.md says.
- Sixteen connections leaving greetings through six kills and stops. Every confirmed line arrived once,
  and none before the second yes. A no also went through behind 1,000 of the longest lines.
- A second server on the same folder, a folder behind a link, each data file cut short, damaged or
  missing, and a restart with a full store. The server either lost nothing or refused to start.
- Edits to the spellings, and 30,000 searches drawn from 35 common names.

TLS wasn't tried.

### Bugs, worst first
**1. A name that's run together agrees with only some of its listed spellings.** So a relative is missed,
and a tie is hidden from the caseworker.
- Input: search 1 is `name=Olena; family=Karimov`, who seeks `name=Muhammadali; family=Karimov`. Search 2 is
  `name=Muhammad Ali; family=Karimov` and 3 is `name=Mohamed Ali; family=Karimov`, and both seek
  `name=Olena; family=Karimov`.
- Right answer: `REVIEW` lists both pairs with `rivals=1`, and `APPROVE 1 2` gets `ERR rivals`, as happens
  if she seeks `Mohamedali`. The list has `Mohamed = Muhammad`. NOTES.md says that "several words also agree
  with the one word that their listed spellings make", and see its rules 4 and 10.
- What it did: `REVIEW` has only `PAIR 1 2 score=18 rivals=0`, and `WEAK` has nothing. `COMPARE 1 3` gets
  `ERR unmatched`, and `APPROVE 1 2` gets `OK`.
- Likewise Mohamed Ali misses Mehmetali, and Nur Ahmed misses Nurahmad, though Nur Ahmad agrees with Nurahmed.

**2. Adding a spelling to the list takes a match away, with no warning.** This may go with bug 1.
- Input: `name=Maxamed Cali; family=Warsame; born=1988` seeks `name=Amina; family=Warsame; born=1990`, who seeks
  `name=Mohamedali; family=Warsame; born=1988`. `REVIEW` has `PAIR 1 2 score=22 rivals=0`. Add the line
  `names: Mahamat = Mohamed` at the end of the spellings, and restart.
- Right answer: the pair is still listed, as it is if that line is put at the top of the file. No
  equivalence was taken out, and these two names are NOTES.md's own example of an agreement.
- What it did: `REVIEW` and `WEAK` list nothing, and `COMPARE 1 2` gets `ERR unmatched`.

**3. With `´` (U+00B4) typed as the apostrophe, different given names agree.** This one is minor, since
the caseworker can see both names.
- Input: `name=Amina; family=Haddad` seeks `name=Sa´ed; family=Haddad`. `name=Ra´ed; family=Haddad` seeks
  `name=Amina; family=Haddad`.
- Right answer: no match, as with Sa'ed and Ra'ed. The given names have to agree, and spellings.txt says
  that accents and apostrophes never count.
- What it did: `PAIR 1 2 score=19 rivals=0`, and `APPROVE 1 2` gets `OK`. Mu´ad also agrees with Fu´ad,
  and O´Neil with O´Brien.

### For the owner to decide
These follow README.md and NOTES.md, but could hurt a caller.
- **One address can hide a family, within its hourly limit.** `name=Amina; family=Yusuf` and
  `name=Hassan; family=Yusuf` seek each other, and score 19. After 68 searches in which the same Hassan seeks
  `name=Zed`, the pair is in neither list. No list shows those 68, so a caseworker can't find them to remove them.
- **A near tie that scores under 7 isn't shown.** `name=Amina` seeks `name=Hassan; home=Kismayo; born=1990`. Two
  callers with `name=Hassan; home=Nairobi` seek `name=Amina`, one born `1995-2000` and one `1995-2005`. They score 7
  and 6. `WEAK` lists the first with `rivals=0`, and `APPROVE` takes it. SPEC.md says that both of two who score
  nearly alike go to the caseworker.
- **A last message is lost if its speaker withdraws.** A connected caller sends `SAY Call me on 555` and then
  `WITHDRAW`, and gets `OK` twice. Her relative, who was off the line, gets only `STATUS searching`.
- **Someone who was refused can be offered again.** He files the same search after her `NO`, and the pair is
  listed as any other. `APPROVE` works without `COMPARE`, which alone shows `REFUSED`.
- **A no that comes just after a `REJECT` isn't kept.** It gets `ERR offer`, and the same pair can then be
  reopened and approved.
- **"Unknown" is scored as a name.** `name=Amina` seeks `name=Hassan; mother=unknown`, and
  `name=Hassan; mother=Hodan` seeks her. That loses 4, so they're in neither list. Left out, it would cost nothing.
- **Finding that nothing is waiting takes many pages.** With those 30,000 searches, `REVIEW` gave 29 empty
  pages in a row. That's 5 s for a script, but a caseworker with `nc` types each one.
