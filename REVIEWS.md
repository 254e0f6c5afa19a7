# Reviews
The six bugs below have been fixed. The owner changed nothing for the ten questions, and README.md
gives them as limits.

## 2027-01-07, of 7233679
**Tried, on the built program, with nothing wrong:** 40 random histories of 1,500 requests against a
model written for the review, with a shifted clock, kills, and upgrades from four earlier builds.
Malformed requests, random odd text, strangers and the wrong role. Eight mailers at once. Data files
that were removed, cut short, corrupted, replaced in use, reached through a link or unable to grow.
Filling the memory found the two bugs.

### Bug 1: other people's searches stop my digests, by filling the memory
- **Input.** Start with `STET_MEMORY=64M`. 20,000 applicants subscribe, and each saves a search for
  "baker". Ten employers each post a Baker. Then further applicants subscribe, and each saves ten
  searches that match nothing, until the reply is `unavailable`. That took about 9,000 of them, with
  the nth one's jth search having the words "astronaut{n} w{j}" and ten locations "town {n} {i},
  uk". A mailer then calls `next` and `confirm`, and waits ten seconds after an error.
- **Right answer.** The 20,000 get their digests. Rule 8 in NOTES.md is "Nobody else's searches can
  stop my digests", and every search was within the limits and was accepted.
- **What it did.** `next` gave 231 digests and then `unavailable`, and the log said "memory is
  full". After five minutes, 1,253 had been served, and it was down to one digest for each try. In
  another run, a restart let 2,632 more through before it stopped again. With only 2,000 waiting, it
  also stopped, at 64M and at 256M. Retries cleared that in 37 and 61 seconds in two runs, and had
  left 655 unserved after two minutes in a third.

### Bug 2, minor: near the memory limit, `set_pay` and `post` can get no reply
- **Input.** With 64M, 20,000 applicants save a search with `min_pay` 5. Acme posts p1 paying 1, and
  `next` answers `nothing_due`. Fill the memory as above. Set p1's pay to 10, or post p2 paying 10.
- **Right answer.** `ok` or `posted`, or else `unavailable`, as the table of errors says. README.md
  and NOTES.md give only a large merge and an unreadable row as changes that get no reply.
- **What it did.** It closed the connection with no reply, on each of three tries of `set_pay` and
  on the `post`. The log said "task stopped: Memory". The server stayed up.

### For the owner to decide
These follow README.md or NOTES.md, but could hurt a user.
1. **Should the kind of mark between two numbers count?** One employer's "Teacher Years 1-3" and
   "Teacher Years 1 & 3", in one place, are one vacancy. Whoever is given one never gets the other,
   and that can't be undone.
2. **Should spacing count next to `+` and `#`?** "Sales + Marketing Lead" and "Sales+ Marketing
   Lead" are two vacancies, as are "Store #12" and "Store#12", so an applicant can get the job
   twice. NOTES.md allows that, though README.md says "whatever their case and spacing". "Driver
   £30,000" and "Driver £30000" are two as well.
3. **Should a repost replace its vacancy's older postings?** If p1 pays 40000 and is left open, and
   its repost p2 pays 30000, the digest shows p1 at 40000, and p2 is never sent.
4. **Should a held digest with a wrong pay ever lapse?** A digest was built with p1 at 320000. The
   pay was set to 32000, p1 was closed, and the applicant left and came back. `retry` still showed
   320000, and no request can withdraw that digest or send the correction.
5. **Should searches find these?** "C#" misses "C#+SQL Developer", "java" misses "Java+/Spring
   Developer", and "men's" misses "Men‘s Barber", which has an opening quote for its apostrophe.
6. **Is a longer wait for other writes acceptable with long postings?** With 20,000 postings of 10
   KB, a digest for ten searches of ten words that all matched took 1.3 seconds. README.md gives
   about a second for a full board, which is ten times as many, but short. I didn't try a full board
   of long ones.

## 2027-01-07, a second review of the same code
**Tried, on the built program, with nothing wrong:** 36 kills, SIGTERMs and take-overs
(`STET_TAKE_OVER`) under a busy board and three mailers, after which 18,350 applicants' histories
were exact. Restarting with full memory, and then closing every posting. Requests sent a byte at a
time or on a half-closed connection, and mailers that hang up or stop reading. Each of 40,737
characters as a name and as a search. A full board of 10 KB postings. I didn't move the clock, so
months of history are untried. The numbers carry on from the first review, whose bugs are still open.

Bugs 3 and 4 begin with this board. Ann subscribes, and saves a search for "baker". Then 5,000
applicants each save one search, `{"min_pay":100000}`, and then Zed saves one for "baker". 100,000
postings arrive, each "Job {n}" in Leeds, paying 30000, with no description. Then Acme posts a Baker.

### Bug 3: a mailer that asks for two digests at once can get one after its applicant has unsubscribed
- **Input.** A mailer sends two `next` lines in one write. A second later the board unsubscribes Ann
  and closes the Baker, and both are answered `ok` at once.
- **Right answer.** Ann's digest reaches the mailer straight away, as it does for a single `next`,
  or not at all. SPEC.md says "unsubscribing stops further handouts", as does rule 4. Nothing tells
  a client to wait for one reply before it sends another request.
- **What it did.** It sent the mailer nothing until 206 seconds after the `ok`, and then sent Ann's
  digest, with the Baker. It doesn't need bug 4: with ten `next` lines, nine broad applicants behind
  Ann and 50,000 postings, hers came over a second after her `ok`, in three runs of three.

### Bug 4: searches by pay that match nothing hold up other people's digests for minutes
- **Input.** A mailer calls `next`, gets Ann's digest, and calls `next` again.
- **Right answer.** Zed's digest, within seconds. No posting pays enough for any of the 5,000, and
  the board is half full. README.md warns only of searches that match everything, and gives about
  500 digests a second.
- **What it did.** That one `next` took 207 seconds. With the word "director" added to the 5,000
  searches, which still match nothing, it took 0.04. On a full board, 1,000 such applicants were
  enough for 209 seconds.

### Bug 5: "V.I.P." isn't "VIP", so a job comes twice and an employer gets four places
- **Input.** With a search for anything, Acme posts "V.I.P. Host" and "VIP Host", both in Leeds.
  Separately, "V.I.P. Cars" posts a Driver and a Valet, and "VIP Cars" a Clerk and a Cook.
- **Right answer.** One Host, and two of the other four, as happens with "I.T.V." and "ITV".
  NOTES.md says that punctuation counts only between two numbers, and these are initials.
- **What it did.** The Hosts were vacancies 1 and 2, and one digest had both. Another had all four of
  the employer's jobs. "H.I.V. Nurse" and "HIV Nurse" are two vacancies as well, and the location
  "BVI" misses "Tortola, B.V.I.", though README.md has "UK" fit "Leeds, U.K.".

### Bug 6, minor: after a restart with full memory, `confirm` can get no reply
- **Input.** With `STET_MEMORY=64M`, 10,000 applicants each hold a digest of ten postings. About
  36,000 more, with UUIDs for ids, each save three searches of five towns, until the reply has been
  `unavailable` several times. Kill the server, restart it, and have 16 mailers confirm the digests.
- **Right answer.** `ok` for each. NOTES.md says that confirming still works when memory is full.
- **What it did.** In two runs of five, 16 confirmations had their connections closed with no reply.
  Where I read the log, it said "task stopped: Memory". They worked when sent again two seconds
  later. Without the restart, none failed.

### For the owner to decide
7. **Should `<` and `>` count in a title?** "Driver <3.5t" and "Driver >3.5t" are one vacancy, so
   whoever is given one never gets the other.
8. **Should a repost in Turkish or Greek capitals be recognized?** "Satış Danışmanı" and "SATIŞ
   DANIŞMANI" came in one digest, and "Οδηγός" and "ΟΔΗΓΟΣ" are two vacancies too. README.md names
   that gap for searches, but says that reposts are one "whatever their case".
9. **Should a posting with several locations keep them apart?** "Portland, ME" finds "Portland, OR;
   Augusta, ME", and "Remote (UK)" misses "Leeds / Remote (UK)".
10. **Should a zero-width space end a word?** "baker" misses a title that has one, U+200B, between
    "Head" and "Baker".

For question 6: with 200,000 postings of 10 KB, a digest for ten searches of ten words that all
matched took 12 to 16 seconds, and an `unsubscribe` behind four of them waited 49. The server used
2.3 GB, and took about 45 seconds to start.
