# Reviews

## 2027-01-07, of 7233679
**Tried, on the built program, with nothing wrong:** 40 random histories of 1,500 requests against a
model written for the review, with a shifted clock, kills, and upgrades from four earlier builds.
Malformed requests, random odd text, strangers and the wrong role. Eight mailers at once. Data files
that were removed, cut short, corrupted, replaced in use, reached through a link or unable to grow.
Filling the memory found the two bugs.

### Bug 1: other people's searches stop my digests, by filling the memory
- **Input.** Start with `STET_MEMORY=64M`. 20,000 applicants subscribe, and each saves a search for
  "baker". Ten employers each post a Baker. Then further applicants subscribe, and each saves ten
  searches that match nothing, until the reply is `unavailable`. That took about 9,000 of them, with
  the nth one's jth search having the words "astronaut{n} w{j}" and ten locations "town {n} {i},
  uk". A mailer then calls `next` and `confirm`, and waits ten seconds after an error.
- **Right answer.** The 20,000 get their digests. Rule 8 in NOTES.md is "Nobody else's searches can
  stop my digests", and every search was within the limits and was accepted.
- **What it did.** `next` gave 231 digests and then `unavailable`, and the log said "memory is
  full". After five minutes, 1,253 had been served, and it was down to one digest for each try. In
  another run, a restart let 2,632 more through before it stopped again. With only 2,000 waiting, it
  also stopped, at 64M and at 256M. Retries cleared that in 37 and 61 seconds in two runs, and had
  left 655 unserved after two minutes in a third.

### Bug 2, minor: near the memory limit, `set_pay` and `post` can get no reply
- **Input.** With 64M, 20,000 applicants save a search with `min_pay` 5. Acme posts p1 paying 1, and
  `next` answers `nothing_due`. Fill the memory as above. Set p1's pay to 10, or post p2 paying 10.
- **Right answer.** `ok` or `posted`, or else `unavailable`, as the table of errors says. README.md
  and NOTES.md give only a large merge and an unreadable row as changes that get no reply.
- **What it did.** It closed the connection with no reply, on each of three tries of `set_pay` and
  on the `post`. The log said "task stopped: Memory". The server stayed up.

### For the owner to decide
These follow README.md or NOTES.md, but could hurt a user.
1. **Should the kind of mark between two numbers count?** One employer's "Teacher Years 1-3" and
   "Teacher Years 1 & 3", in one place, are one vacancy. Whoever is given one never gets the other,
   and that can't be undone.
2. **Should spacing count next to `+` and `#`?** "Sales + Marketing Lead" and "Sales+ Marketing
   Lead" are two vacancies, as are "Store #12" and "Store#12", so an applicant can get the job
   twice. NOTES.md allows that, though README.md says "whatever their case and spacing". "Driver
   £30,000" and "Driver £30000" are two as well.
3. **Should a repost replace its vacancy's older postings?** If p1 pays 40000 and is left open, and
   its repost p2 pays 30000, the digest shows p1 at 40000, and p2 is never sent.
4. **Should a held digest with a wrong pay ever lapse?** A digest was built with p1 at 320000. The
   pay was set to 32000, p1 was closed, and the applicant left and came back. `retry` still showed
   320000, and no request can withdraw that digest or send the correction.
5. **Should searches find these?** "C#" misses "C#+SQL Developer", "java" misses "Java+/Spring
   Developer", and "men's" misses "Men‘s Barber", which has an opening quote for its apostrophe.
6. **Is a longer wait for other writes acceptable with long postings?** With 20,000 postings of 10
   KB, a digest for ten searches of ten words that all matched took 1.3 seconds. README.md gives
   about a second for a full board, which is ten times as many, but short. I didn't try a full board
   of long ones.
