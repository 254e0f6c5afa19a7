# Notes

## Open questions
SPEC.md is a brief, so these were decided without the owner.

1. **What is a repost?** A posting with the same employer, title and location as an earlier one,
   whatever their case, spacing, punctuation, pay or description. So a retitled repost counts as a
   new vacancy, and two real openings with one title in one place count as one. "Acme Ltd" and
   "Acme Limited" are two employers. The board could send its own ids for both instead.
2. **Is a vacancy ever new again?** No. "At most one digest" is taken to mean forever, even if the
   job is advertised again years later.
3. **Which postings are "new"?** Those that arrive after the search was first saved.
4. **When is an applicant due?** From the midnight (UTC) after their last digest was confirmed.
   There are no time zones. If a mailer's run crosses midnight, those confirmed just before it can
   get another digest just after, and those confirmed after it are skipped by a run at the same time
   the next evening. Counting from when a digest is built, or a minimum gap, are the alternatives.
5. **What if a posting closes while its digest is held?** It stays in, since the digest isn't new
   and a retry has to have the same contents.
6. **What if an applicant unsubscribes while a digest is held?** It isn't handed out again, but it
   can be confirmed, since it may have been sent. If they subscribe again before that, the same
   digest is retried, however old it is.
7. **What if the server's clock runs ahead, and is put right?** Nobody's turn comes sooner, so
   whoever was served, woken or added meanwhile gets nothing until that date, even if it's a year
   away, and no request can reset it. Treating a turn that's more than a day away as due would end
   the wait, but could send a second digest that day.
8. **How loosely should searches match?** A location is split only at commas, so "Remote" misses
   "Remote (UK)", and the Arabic and Japanese commas don't count. "UK" misses "U.K.", "Sainsburys"
   misses "Sainsbury's", "python" misses "#python#remote", and "izmir" misses "İZMİR". Looser rules
   would find these, and some wrong matches too.
9. **May an applicant save ten searches that match everything?** Yes. On a full board each such
   digest holds up all writes for about a second, and an `unsubscribe` behind 24 of them waited 26
   seconds. Requiring a word or a location, or ending a match's wait after some weeks, would cut
   that.

## Rules that must always hold
1. I never see a vacancy in two digests, or twice in one, even if it's reposted or several of my
   searches match it.
2. A posting that has closed never enters a new digest.
3. A digest that's retried has the same identifier and the same contents.
4. Once I've unsubscribed, nothing more is handed out for me.
5. I get at most one digest a day, with at most ten postings, and at most two from one employer.
6. I miss nothing: a match that doesn't fit waits for a later digest, and a digest is held until
   it's confirmed.
7. Whatever the server has acknowledged survives a crash or a power failure.
8. Nobody else's searches can stop my digests.

## Other rules
- A word is a run of letters and digits, with any `+` or `#` that ends it, so C, C++ and C# differ.
  Accents count, and there's no stemming, so "baker" doesn't match "bakers". Text that's written
  without spaces, such as Chinese, matches only from one punctuation mark to the next. A symbol that
  shows letters, such as № or ㈱, is read as those letters, but a trademark sign isn't.
- In telling reposts and employers apart, punctuation counts only between two numbers, so that
  "Grade 1-2" isn't "Grade 12" and "I/II" isn't "III", or as the `+` or `#` that ends a word.
- A vacancy in `old_vacancies`, which an earlier release saved, is recognized by its exact words,
  and by its other spellings only once it has been reposted with those words. A posting that was
  open then still has ™ in its words.
- "Remote" is a location like any other.
- No digest is empty. An applicant with nothing to send stays due, and is offered to the next mailer
  that calls after a match arrives.
- `next` serves whoever has been ready longest. A digest that's never confirmed is retried forever,
  and its applicant gets no other.
- Of several open postings for one vacancy, the best ranked is sent.
- A search that's replaced under the same name keeps its starting point. Removing it drops its
  waiting matches, and removing one that doesn't exist succeeds.
- Unsubscribing keeps an applicant's searches and history. If they subscribe again, they can be sent
  what was posted meanwhile and is still open.
- Sending a closed posting again doesn't reopen it. Its repost under a new id can go to anyone who
  hasn't been given that vacancy.
- Closing, unsubscribing, removing a search and confirming still work when memory is full.
- Applicants, postings and digests are never deleted.
- A connection is closed after five idle minutes.
