# Looking for Each Other

This is a meeting line for a refugee assistance group. It connects two separated relatives, but only
when each is searching for the other.

A *caller* files a *search*, which describes themselves and the person they seek. Names may be spelled by
ear, and ages may be rough. The server scores how well two searches fit each other, and a *caseworker*
reviews the promising pairs. If the caseworker approves a pair, each caller gets an *offer*, and the two can
talk once both have said yes. When a match goes only one way, neither caller learns anything.

The next two sections are for practice. After them come the settings for a real line, the commands, how
searches are scored and spelled, and [what's proved](#whats-proved). NOTES.md has the rules that must
always hold, and some smaller ones that aren't given here.

## A reunion
Build the server and start it, from the top of this project. This makes Maya a caseworker, and gives her
a token to sign in with.

    stet build
    export CASEWORKERS=maya:only-for-practice
    tmp/main --listen 127.0.0.1:7000 --spellings spellings.txt --data tmp/reunion

The server says that it's listening, and warns that it has no data and no backup yet. Open a terminal
each for Amina, Hassan and Maya, and run `nc 127.0.0.1 7000` in all three. Below, each line begins with
whose terminal it's in. Type what follows a `>`, and the server sends the rest. Your tickets will differ.

Amina and Hassan each say who they are and whom they seek, though neither spells the other's name right.
Each gets a *ticket*, which is their only way back to their search.

    amina>  ME name=Amina; family=Yusuf; home=Kismayo; born=1990
    amina   OK
    amina>  SEEK name=Xasan; family=Yousef; age=30-35
    amina   OK 9d32-74c1-08be-5f7a-c3d9-1e60-a4b2-77f5
    amina   STATUS searching

    hassan> ME name=Hassan; family=Youssouf; age=33
    hassan  OK
    hassan> SEEK name=Aamino; home=Kismaayo; born=1988-1992
    hassan  OK 41aa-d0c7-93e2-6b18-f5c4-2d79-80e3-b6d1
    hassan  STATUS searching

Maya signs in. She sees that the searches 1 and 2 fit each other and have no rivals, so she approves them.

    maya>   CASEWORKER only-for-practice
    maya    OK
    maya>   REVIEW
    maya    PAIR 1 2 score=21 rivals=0
    maya    OK
    maya>   APPROVE 1 2
    maya    OK
    amina   STATUS offered 1
    hassan  STATUS offered 1

Amina says yes to her offer, leaves a greeting, and hangs up with Ctrl-C. Hassan hears nothing of this
until he says yes too.

    amina>  YES 1
    amina   OK
    amina   STATUS agreed 1
    amina>  SAY Walaal, is it you?
    amina   OK

    hassan> YES 1
    hassan  OK
    hassan  STATUS connected 1
    hassan  LINE 1 Walaal, is it you?
    hassan> SAY Haa
    hassan  OK

His answer waits for her, even for weeks. Run `nc` again for Amina, and give the ticket that she got.

    amina>  RESUME 9d32-74c1-08be-5f7a-c3d9-1e60-a4b2-77f5
    amina   OK
    amina   STATUS connected 1
    amina   LINE 1 Haa

## A near tie
Stop the server with Ctrl-C, and start it again in the same terminal with a new folder for its data.

    tmp/main --listen 127.0.0.1:7000 --spellings spellings.txt --data tmp/near-tie

This time two men called Hassan Yusuf are seeking Amina, so you need four terminals with `nc`.

    amina>  ME name=Amina; family=Yusuf
    amina   OK
    amina>  SEEK name=Hassan; family=Yusuf
    amina   OK 5c07-e1b9-34da-86f2-0b4e-a97c-12d5-f860
    amina   STATUS searching

    hassan> ME name=Hassan; family=Yusuf
    hassan  OK
    hassan> SEEK name=Amina; family=Yusuf
    hassan  OK b3f8-2a61-c95d-07e4-6d1a-48bc-e372-90af
    hassan  STATUS searching

    other>  ME name=Hassan; family=Yusuf
    other   OK
    other>  SEEK name=Amina; family=Yusuf
    other   OK 7e90-d4c3-51af-b826-f03d-9c75-6ae1-2b48
    other   STATUS searching

The two fit her equally well, so each is the other's *rival*. Maya asks all three callers something that
only the family would know.

    maya>   CASEWORKER only-for-practice
    maya    OK
    maya>   REVIEW
    maya    PAIR 1 2 score=17 rivals=1
    maya    PAIR 1 3 score=17 rivals=1
    maya    OK
    maya>   ASK 1 What was your goat called?
    maya    OK 1
    amina   QUESTION 1 What was your goat called?
    maya>   ASK 2 What was your goat called?
    maya    OK 1
    hassan  QUESTION 1 What was your goat called?
    maya>   ASK 3 What was your goat called?
    maya    OK 1
    other   QUESTION 1 What was your goat called?

To approve one of the men, she has to name the other after `OVER`. She can't do that until he has answered.

    amina>  ANSWER 1 Caddey
    amina   OK
    hassan> ANSWER 1 Cadey, the white one
    hassan  OK
    maya>   APPROVE 1 2 OVER 3
    maya    ERR waiting one of the two, or a rival, has a question to answer first
    other>  ANSWER 1 We never kept goats
    other   OK

Maya compares each pair, reads the answers, and chooses. Your dates will differ, and `...` stands for lines
that are left out here.

    maya>   COMPARE 1 2
    maya    FILED 1 2027-01-09
    maya    SEEKS 1 name=Hassan; family=Yusuf
    maya    IS 2 name=Hassan; family=Yusuf
    maya    FIT 17 name=9 family=8 mother=0 father=0 home=0 born=0
    maya    FILED 2 2027-01-09
    maya    SEEKS 2 name=Amina; family=Yusuf
    maya    IS 1 name=Amina; family=Yusuf
    maya    FIT 18 name=10 family=8 mother=0 father=0 home=0 born=0
    maya    RIVAL 1 3 score=17
    maya    ASKED 1 1 What was your goat called?
    maya    ANSWERED 1 1 Caddey
    maya    ASKED 2 1 What was your goat called?
    maya    ANSWERED 2 1 Cadey, the white one
    maya    OK
    maya>   COMPARE 1 3
    maya    ...
    maya    ASKED 3 1 What was your goat called?
    maya    ANSWERED 3 1 We never kept goats
    maya    OK
    maya>   APPROVE 1 2 OVER 3
    maya    OK
    amina   STATUS offered 1
    hassan  STATUS offered 1

## Running a real line
Give each caseworker a token that nobody could guess. This makes one for Maya, and prints it so that you
can pass it on to her. Her token is the part after the colon. Keep it, since every start needs it.

    export CASEWORKERS="maya:$(openssl rand -hex 16)"
    echo "$CASEWORKERS"

Then start the server as before, with the settings that you need. If you move the program, keep the TLS
helper that's built beside it in the same folder.

| Setting | What it does |
|-|-|
| `CASEWORKERS` | It gives each caseworker's `name:token`, with commas between them. |
| `--listen ADDRESS:PORT` | Callers and caseworkers connect here. |
| `--spellings FILE` | This file lists the group's spelling equivalences, and the ways to say that a detail isn't known. spellings.txt is a sample that explains the form. After a restart, an edit applies to the searches already filed too. |
| `--data FOLDER` | Everything is saved here, unencrypted. It's `data` by default. |
| `--certificate FILE --key FILE` | With these, the server speaks TLS. Without them, anyone on the network can read the tickets and the details. |
| `--searches-per-hour N` | One address may file this many searches in an hour, or 120 by default. Raise it if callers come through one gateway. |

A search with many words takes the room of several, and counts as several against the hourly limit. With
three words in every detail it counts as one, and with six in every detail as 16. To work out the count,
raise each detail's number of words to the fourth power, and add those up for both descriptions. Each 810, or
part of it, counts as one search. A search never counts as more than the whole limit, and one that doesn't
fit gets `ERR often`.

## What a caseworker should watch for
- **A question shouldn't give away what another caller wrote.** It's sent just as you type it, to someone who
  may be an impostor. Ask "Where did you grow up?", and not "Are you from Kismayo?". If a caller never
  answers, `DROP` the question, and the approval can go ahead.
- **Compare a pair before you approve it.** `APPROVE` works without `COMPARE`, but only `COMPARE` shows that
  a caller has `REFUSED` someone, who may have filed again.
- **A caller's own two searches can match.** If Mohamed Ali files one search for his brother Mohamed Hassan
  and another for his brother Mohamed Omar, they're listed as a pair.
- **Made-up searches can hide a family that gave few details.** They make its names look common, and one
  address can file enough within its hourly limit. Two who give only a given name and a family name drop out
  of both lists after 68 of them.
- **Read an answer soon.** Once a caller's partner withdraws, her answers can't be read, and she can't be
  asked anything more, until she has another match.

## The protocol
The protocol is lines of UTF-8 over TCP. A request is one line of up to 4,096 bytes. Its reply ends with a
line that begins with `OK`, or with `ERR`, a word and an explanation. After `ERR unsure`, or no reply, the
request may or may not have been saved. The server says `BYE` and why if it has to hang up.

A description is fields with `;` between them. Only `name` is required.

| Field | What it holds |
|-|-|
| `name` | The given name and any nicknames, but not the family name |
| `family`, `mother`, `father`, `home` | The family name, the parents' names and the home place. Like `name`, each is up to six words and 200 bytes |
| `born` or `age` | A year or the age today, or a range such as `1985-1990` or `30-35`. Only the digits 0 to 9 are accepted |
| `note` | Anything else. The caseworker reads it, and it isn't scored |

| A new connection sends | To |
|-|-|
| `ME description`, then `SEEK description` | File a search, and get its ticket. File one for each relative, on a new connection |
| `RESUME ticket` | Come back to a search. A lost ticket can't be recovered |
| `CASEWORKER token` | Sign in as a caseworker |

A caller is then sent `STATUS searching`, `offered N`, `agreed N`, `connected N` or `closed`, and is
told whenever that changes. N is the number of their offer. Their relative's lines come as
`LINE number text`, and come again at each call until they're cleared. A caseworker's question comes as
`QUESTION number text`, at once and then at each call while it's open, after `STATUS` and before any `LINE`.

| A caller sends | To |
|-|-|
| `YES N` | Agree to offer N |
| `NO N` | Refuse it for good, even after being connected. Both mailboxes are erased. Your latest offer can be refused once even after it has ended, which changes nobody's status or lines |
| `SAY text` | Send a line, once you're `agreed` or `connected`. Your relative gets it only after their own yes, and never if the offer ends first. Up to 1,000 wait for them |
| `CLEAR number` | Erase the lines received, up to that one. A line that hasn't been sent yet is kept |
| `ANSWER number text` | Answer an open question, in 1 to 1,000 bytes. That's final, and only caseworkers see it |
| `WITHDRAW` | Erase the search with its questions and answers, and both mailboxes if it has an offer. So a line that's still waiting for your relative is lost |

| A caseworker sends | To |
|-|-|
| `REVIEW` | List the waiting pairs, oldest search first. After `MORE A B`, send `REVIEW A B` for the next page, even if this one was empty. Large searches make for shorter pages. If either search holds a question, the `PAIR` line ends with `open=X answered=Y`, counting those of both |
| `WEAK` | List the matches that score 7 to 9 in the same way, each once, with the older search first. After `MORE A B`, send `WEAK A B` |
| `COMPARE A B` | For two who match or have their offer, see both descriptions, what each detail scored, each `RIVAL` and any current `OFFER`. Then comes `ASKED id number text` for each question, A's first, each followed by any `ANSWERED id number text`. Last comes `REFUSED id count` for each of the two whose caller has said no to an offer, since someone they refused may have filed again |
| `ASK A text` | Put a question of 1 to 1,000 bytes to A's caller, and get `OK number`. Each search's count from 1, and no number is used twice. It gets `ERR unmatched` unless A has an offer, or a match that isn't ruled out, and `ERR many` if A holds ten questions, answered or not |
| `DROP A number` | Erase a question and any answer, which frees its place. The caller isn't told |
| `APPROVE A B` | Make both an offer. If the pair has rivals, each has to be named, as in `APPROVE 1 2 OVER 5 8`. It gets `ERR waiting` while either search, or any of those rivals, has an open question |
| `REJECT A B`, `REOPEN A B` | Rule a pair out, which ends their offer or connection, or take that back |
| `REMOVE A` | Erase a search, such as a duplicate or a hoax |

## Scoring
Each direction is scored separately, by comparing whom one caller seeks with who the other is.
- The given names have to agree, under the group's spellings. One word in common is enough.
- In any detail, neighbouring words also count as the one word that they make, unless the last of
  them is ignored. The whole detail always does. So Abdul Rahman Abboud agrees with
  Abdulrahman, but Abd al Rahman doesn't with Abd al Karim. Apart from that, the order of
  the words doesn't count, so Amina Hodan earns what Hodan Amina does.
- A detail that agrees earns log₂((callers + 1,024) ÷ callers who have it), rounded down. One that
  differs loses 4, and one that either side left out counts for nothing.
- A family name, parent or home whose words are exactly those of a member of an `unknown` line is scored as
  if it were left out, and adds to no word's count. Case, accents and punctuation don't matter, but spelling
  does. `COMPARE` still shows what was typed, and a given name is scored whatever it says.
- A detail that's sought is as common as its commonest word, or way to read its words, and everyone
  who agrees with it earns the same. So if Nur Jahan is sought, then Nur Jahan, Nurjahan and Jahan all
  earn alike. Seeking a rare name with a common nickname beside it earns only what the nickname does.
- An ignored word makes nothing rarer, unless it's part of a listed name. So al-Masri weighs the same
  as el-Masri, and Kakuma camp as Kakuma.
- Years of birth earn 4, 3, 2 or 1 if both estimates fit within 3, 6, 12 or 24 years. If they're more
  than five years apart, they lose 4 instead.

A pair's score is that of its weaker direction. The two *match* at 7, and are *promising* at 10. A
*rival* is another match of either search that scores no more than 3 below the pair. `REVIEW` lists
the promising pairs and their rivals, and `WEAK` the matches that aren't promising, so some pairs are in
both. Neither lists a pair that's ruled out or has its offer.

While a pair has its offer, accepted or not, `ASK` and `COMPARE` work whatever it scores now. `COMPARE`
gives today's points, and the rivals by today's score. Given names that no longer agree, after an edit to
the spellings, lose 4 there like any other detail. The lists and `APPROVE` still need a real match.

## Spellings
A word agrees with itself under any listed ending or listed swap of letters, and neither undoes the
other. So Saleh agrees with Salih and with Salah, and Marzieh with Marzia. Doubled letters don't
count, though doubled digits do. Lines that share a member make one group, and the order of the lines
and of their members never matters. With the sample spellings, these are the limits.
- Letters that only sound like an ending count as one, so Salih also agrees with Salah, and Sheikh
  with Shah. That's so even if the word has a shorter listed ending, so with `endings: ov = ova` added,
  Karimowa agrees with Karimov. Other agreements don't chain: Nadieh agrees with Nadia and Nadih, but
  Nadia isn't Nada.
- Where listed letters overlap inside a word, it's read from the left, taking the longest at each
  point. So Michael is read with `ch`, and Mikhael with `kh`, and they differ unless they're listed
  as names. That happens where a swap makes or breaks a `ch`.
- Zaccharia is both Zacharia and Zaksharia, so `ksh` counts as `sh`, and Diksha agrees with Disha.
  Likewise `pf` counts as `f`. Sameh is also Sameeh, which is Samea, so it agrees with Samia.
- A word is ignored only as it's listed, so `de` and `van` don't hide the names Dee and Vann. But any word that isn't
  ignored is enough for given names to agree, even an initial, Abdoul, Abdull or عبد. So Hassan A. agrees
  with Omar A., and Abdoul Karim with Abdoul Rahman, unless the group lists those words.
- Different words can run together into the same letters, so Amin Ahmed agrees with Amina Hamid.
- `´` or `‛` typed as an apostrophe cuts a name in two, so Sa´ed agrees with Ra´ed.
- Words that are run together are one word, so the ignored words inside it count as letters, and so do
  the endings of names that aren't listed. Abdul Karim al Masri agrees with Abdulkarim Masri, but not with
  Abdelkarim Elmasri. Likewise al Masri agrees with el Masri and with Almasri, but not with Elmasri, unless
  the group lists them.

**Names that are run together.** Neighbouring words agree with the one word that any of their listed
spellings make, so Maxamed Cali agrees with Mohamedali, Muhammadali and Mehmetali. That holds for all six
words of a detail.
- The one limit is that a word is read in at most twelve ways, with the longest listed names first. It
  takes several listed names that overlap by chance to reach that, as Amina and Ali do in Aminali.
- Two run-together words don't agree just because their parts do. So Nurahmad and Nurahmed both agree
  with Nur Ahmed, but not with each other. Otherwise `Ali = Cali` would make Alim agree with Kalim.
- A letter that a listed name could swallow doesn't count where it meets that name. Mohamed Hassan may be
  written Mohamedassan, so Mohamed Huda agrees with Mehmetuda, and also with Mohamedjuda.
- A run-together word is as common as the words that make it, once some caller has written those apart.

## What's proved
A rule is *proved* if the compiler has checked it for every possible input. It's *only tested* if it has
been tried on examples, which can miss a fault. For someone who runs the line, these are the main things
that are proved.
- A caseworker can approve only two searches that match in both directions, and only by naming every rival.
- Every pair that matches is listed by `REVIEW` or `WEAK`, unless it's ruled out or has its offer.
- While a caller waits on the line, nothing that they're told depends on who else has called, until a
  caseworker makes them an offer or asks them a question.
- No caller can say yes for another, and nobody is given a line until both have said yes.
- Nothing that another caller sends can stop a no, and a no stands while both searches are open.

These are the main things that are only tested.
- Different spellings of one name agree, so that relatives do match. Just three narrow rules of spelling
  are proved.
- The replies to filing a search, and to coming back to one, reveal nothing about anyone else.
- What the server confirmed survives a crash.
- An earlier partner's lines are erased before the next offer.
- Requests are read, replies are written and tickets are made correctly.

The scores have only been tried on made-up people. Nothing here can tell a relative from an impostor who
knows the family, which is the caseworker's job.

### In full
The proofs take the store on trust, and a full store can still refuse a command that would otherwise go
through. They say nothing of a request that panics, or of how long one takes. Reading a request from its
line, and writing out the reply, are only tested. That includes turning an age into years of birth, the
counts on a `PAIR` line, and what `COMPARE` prints.

**Scores.** The spellings turn each detail into *keys*, which are the ways to read its words. Each is kept
as a 64-bit hash. Two details agree if they share a key, unless both only have it as a guess at the parts of
a run-together word. These rules start from the keys, so they don't say that the right names agree.
- A score is the one that "Scoring" describes, down to counting the callers who have each key.
- A search's matches are exactly those whose names agree and who score at least 7, in both
  directions. None is missed.
- A detail that the list says isn't known has no keys, just like one that's left out. Telling which
  wordings those are is only tested.
- A rarer key never weighs less, and one that's twice as rare weighs more.
- Any two callers who agree with a detail earn the same for it, whichever of its keys they share.
  That's no more than its commonest key is worth.
- An estimate of a birth year that's out by up to five years never scores below 0, though it may earn less
  than a closer one.

**Spellings.** These hold for any list.
- A name keeps all its keys beside any nicknames, unless its last word is ignored. It may still earn
  less, if a nickname is common.
- A word by itself has the same keys with any letter doubled.
- Two words by themselves agree if, with their doubles dropped, they're one stem with two endings that
  are listed together.

That other equivalent spellings agree is only tested: listed names, swaps of letters, ignored words, words
that are run together, letters that only sound like an ending, and a stem that ends with its ending's first
letter, as in Andreh. So are reading the list, that its order doesn't matter, and splitting a detail into
words.

**Review.** Only matches are listed or count as rivals, so a near tie that scores under 7 isn't shown.
- `REVIEW` lists every promising pair, and every other match of either search that scores no more than 3
  below it. `WEAK` lists every match that scores 7 to 9, with the older search first. Both leave out a pair
  that's ruled out or has its offer.
- A page lists only such pairs, with their scores. It misses none before the next page, and always gets
  further. That ids count from 1, which this needs, and that no line is repeated, are only tested.
- `COMPARE` goes through exactly when two open searches match or have their offer. Their rivals are
  exactly the other matches of either that aren't ruled out, and score no more than 3 below what the pair
  scores today.
- An approval succeeds exactly when the two match, every rival has been named, neither has an offer, the
  pair hasn't been rejected or refused, and neither they nor a rival has an open question. Both then have
  the offer. Which refusal comes first is only tested.

**Questions.**
- A search can be asked exactly when it holds fewer than ten questions, and has an offer or a match that
  isn't ruled out. The question gets that search's next number, and dropping a question doesn't give its
  number back.
- An answer goes through exactly when the caller has that question open, and is then saved as given.
  No caller's command touches anyone else's questions or answers, not even a partner's.
- Asking, answering and dropping change no score, status, offer or line, and no other search's questions.
- An approval makes no offer to someone with an open question, and doesn't pass them over as a rival.
- Looking up a caller's next open question skips none. Sending them in turn is only tested.

**What a caller learns.** This covers their status, questions and lines, and the replies to the six
*caller's commands*: `YES`, `NO`, `SAY`, `CLEAR`, `ANSWER` and `WITHDRAW`. That the replies to `ME`, `SEEK` and
`RESUME` reveal nothing is only tested.
- A caseworker's offer or question does hint at a match, and a question can say anything. Apart from
  that, what a caller is told doesn't depend on anyone's description, on which other searches there are, or on
  what any other caller was asked or answered, even a partner.
- It doesn't change when someone else files a search, or when any other caller but their partner sends
  a command.
- Until a caller says yes, their status doesn't show whether the other has.

**Yes and no.**
- No caller's command makes an offer, or says yes for anyone else.
- A yes or a no to the current offer goes through, and a no ends both sides' consent.
- A caller who could refuse an offer still can, whatever another caller sends, and after a rejection or
  the other search being erased. Such a late no goes through once, and changes nobody's offer or lines.
- Any no rules the pair out, and no command erases it while both searches are open.
- A no that goes through adds one to its own search's count of noes, and nothing else that a caller sends
  changes that count. Nothing lowers it while the search is open. That a caseworker's commands add
  nothing to it is only tested.

**Lines.**
- No line is saved until its speaker has said yes. It's saved only for the speaker's partner, as their
  next, and changes no score, status or offer.
- Once the speaker has said yes, and while both have their offer, only a full mailbox stops a line.
- A caller is given no line until they and their current partner have both said yes. Looking up their
  next line then skips none.
- Greetings that a caller never said yes to leave no gap in the numbers of their later lines, whether the
  offer ends by a no, a rejection or the speaker's search being erased.
- The number in a `CLEAR` never counts for more than the last line that was sent on that connection.

It's only tested that a mailbox is emptied when its offer ends, which is what keeps an earlier partner's
lines from arriving with the next partner's. It's also only tested that lines are otherwise kept until
they're cleared, that they're sent in turn, and that no caseworker sees them.

**Connections and limits.**
- A connection acts only for the search that it filed or found by ticket, and as a caseworker only
  after a token was accepted.
- A caller's command gets `OK` only after the store confirms a change. For `SEEK` and a caseworker's
  commands, that's only tested.
- A detail that's accepted is at most six words and 200 bytes. No keys are made from it until the hourly
  limit has let one of that connection's searches through.
- Against that limit, a search counts as at least one and at most the whole limit, and as just one if no
  detail has more than three words. Charging that to the address, and how much room it buys, are only tested.

One rule is checked on every change, and nothing is saved if it's broken: a new offer is for two who
match, starts unanswered, and never changes its partner. The compiler checks that only the
caseworkers' module approves, asks and drops, and only the callers' module says yes and answers. It also
keeps the callers' module from fetching a search, asking who matches, or reading an answer or a count of
noes.

The rest is only tested. That includes making and hashing tickets, what else `REJECT`, `REOPEN` and
`REMOVE` do, and that what was confirmed survives a crash. The matching, the introductions and the questions
are compared with a plain model. Endings, doubled letters and swaps are tried on every short word of a few
small alphabets, and on random longer ones. Running together is tried on every two of the sample's names,
in all their spellings, and on random threes. The list is tried in random orders. Rarity is tried on names of
up to five parts, from eleven in three spellings each, with and without nicknames. The two examples at the
top of this page are run as a test.

## Speed and memory
With 100,000 made-up searches, the server started in 2 s, a page of `REVIEW` or `WEAK` took about 0.3 s
at most, and all 2,000 planted families were listed. With 300 searches of any form that was tried, a page
took about a second at most, and callers were served meanwhile. Such a page may have just one pair, or none.
With the sample spellings, an allowance of 120 buys up to about 5 MB, in the worst form that was found. A
flood of 3,000 of the largest searches takes up to 170 MB of memory. It slows a start to about 20 s, or to
50 s if its words are packed with listed names.
