# Notes

## Open questions
None.

## Rules that must always hold
1. I never see a vacancy in two digests, or twice in one, even if it's reposted or several of my
   searches match it. Once postings are one vacancy, no new digest has two of them, or has any if I
   was given one, before the merge or after.
2. A posting that has closed never enters a new digest.
3. A digest that's retried has the same identifier and the same contents.
4. Once I've unsubscribed, nothing more is handed out for me.
5. I get at most one digest a day, with at most ten postings, and at most two from one employer,
   under all of the names that it has by then, whichever build saved them.
6. I miss nothing: a match that doesn't fit waits for a later digest, and a digest is held until
   it's confirmed.
7. Whatever the server has acknowledged survives a crash or a power failure.
8. Nobody else's searches can stop my digests, even by filling the memory.
9. A location that fitted a posting before an upgrade still fits it.
10. An upgrade never sends me a vacancy that I've been given, or changes a digest that's held.
11. A merge never costs me an unrelated job: vacancies become one only by their wording, by their
    reference, or because the board merged them.
12. No vacancy or employer is ever split, and a merge happens wholly or not at all.
13. A change of pay never sends me a vacancy that I've already been given.
14. If a change of pay makes an open posting match my search, I don't miss it, even if I had nothing
    waiting.

## Other rules
### Words and places
- A word is a run of letters and digits, with any `+` or `#` that ends it, so C, C++ and C# differ.
  Accents count, and there's no stemming, so "baker" doesn't match "bakers". Text that's written
  without spaces, such as Chinese, matches only from one punctuation mark to the next. A symbol that
  shows letters, such as № or ㈱, is read as those letters, but a trademark sign isn't.
- A word that ends in a letter, an apostrophe (`'`, `’` or `´`) and an s is one word in a search, so
  "children's" is "childrens". A posting with it has "childrens", "children" and "s", in its title's
  ranking too. Other apostrophes just separate words. `profile` shows a search as it was typed, and
  "children's" counts as two of its ten words.
- A posting's places are the parts of its location between commas, and the pieces of each part. A
  part is cut at each of `( ) [ ] / ; | ، 、`, and at `-`, `–` or `—` with a space on each side. A
  search's location is cut only at commas, and each part has to be one of the posting's places.
- Full-width marks count as the plain ones, in words as well as in places.
- In telling reposts, employers and places apart, spacing and punctuation count only between two
  numbers, so that "Grade 1-2" isn't "Grade 12" and "I/II" isn't "III", or around the `+` or `#` that
  ends a word. Two single letters in a row are initials, never two numbers.
- "Remote" is a location like any other.

### Postings and searches
- A repost has the same employer as an earlier posting, and either the same title and location or
  the same reference, whatever its pay or description. Nothing else is guessed from the wording. So
  a retitled repost with no reference is a new vacancy, two real openings with one title in one
  place are one, and "Acme Ltd" and "Acme Limited" are two employers until they're merged.
- A vacancy is never new again, even if the job is advertised years later.
- Of several open postings for one vacancy, the best ranked is sent.
- Sending a closed posting again doesn't reopen it. Its repost under a new id can go to anyone who
  hasn't been given that vacancy.
- A search sees only the postings that arrive after it's first saved. One that's replaced under the
  same name keeps its starting point. Removing it drops its waiting matches, and removing one that
  doesn't exist succeeds.
- An applicant may save ten searches that match everything, though their digest holds up other
  writes.

### Merges
- A merge opens and closes nothing, and changes no digest that's already built, even one that now
  shows a job twice or an employer three times.
- Each of a vacancy's postings is matched and ranked by its own words, pay and arrival, and counts
  for its own employer. So if the best one's employer has had its two places, another's can be sent.
- A posting is given from when its digest is built, so one that's still held counts in a merge.

### Changes of pay
- A posting is matched, ranked and shown with the pay that it has when a digest is built. A digest
  that's already built keeps its postings and their pay, by rule 3, even if one no longer matches.
- A change of pay isn't an arrival, so it wins no tie, and a search that was first saved after the
  posting arrived still doesn't see it. It applies to that posting alone, open or closed.
- A posting that's sent again may have its first pay or its current one, and changes nothing.

### Digests
- An applicant is due from the midnight (UTC) after their last digest was confirmed. There are no
  time zones, and no minimum gap.
- If the clock runs ahead and is put right, nobody's turn comes sooner. Whoever was served, woken or
  added meanwhile gets nothing until that date, and no request resets it.
- No digest is empty. An applicant with nothing to send stays due, and is offered to the next mailer
  that calls after a match arrives.
- `next` serves whoever has been ready longest. A digest that's never confirmed is retried forever,
  and its applicant gets no other.
- A posting that closes while its digest is held stays in it.
- If an applicant unsubscribes while a digest is held, it isn't handed out again, but it can be
  confirmed. If they subscribe again before that, the same digest is retried, however old it is.
- Unsubscribing keeps an applicant's searches and history. If they subscribe again, they can be sent
  what was posted meanwhile and is still open.

### An earlier build's data
- Once the server answers requests, every open posting and saved search is matched, ranked and
  counted by the current rules. An applicant who gains a match that way is offered it at their turn.
- By then, stored postings that are one job by the current rules, open or closed, are one vacancy,
  as if they'd been merged. A new posting is compared with them by the current rules alone.
- Every merge that the board made still holds. An earlier build saved only the spelling of a merged
  name, which may not show whether it had initials, as "Taxi V.I.P." does, or numbers, as "Phase I/II
  Trials" does. That isn't guessed. The name joins its group once a posting has it, whether stored or
  new, or a `merge_employers` does.
- Other vacancy numbers, closed postings, searches' starting points, histories and held digests stay
  as they are.
- The first start may be slow, and has to survive a crash. Later starts are no slower for it.
- If that start runs out of memory or disk, the server exits, and answers nothing by the old rules.
- An old vacancy may have postings from what are now two employers, as "Bolt ™" and "Bolt (TM)". It
  stays one vacancy, and they stay two employers.

### The server
- `next`, `retry`, `confirm`, closing, unsubscribing and removing a search still work when memory is
  full, day after day and after a restart.
- A search that's replaced by a larger one is refused as a new one is, when memory is full. A request
  that adds nothing, such as subscribing again, isn't refused to leave room.
- A request that can't read a row from the disk has its connection closed, with no reply.
- Applicants, postings and digests are never deleted.
- A connection is closed after five idle minutes.
