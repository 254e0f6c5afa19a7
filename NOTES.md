# Notes

## Open questions
None.

## Rules that must always hold
These are in an applicant's words.
1. I never see a vacancy in two digests, or twice in one. That holds however many of my searches
   match it, and after any repost, merge, change of pay or upgrade.
2. A posting that has closed never enters a new digest.
3. A digest that's retried has the same identifier and the same contents, whatever has been closed,
   merged, corrected or upgraded since it was built.
4. Once I've unsubscribed, nothing more is handed out for me.
5. I get at most one digest a day, with at most ten postings, and at most two from one employer,
   under all of the names that it has by then, whichever build saved them.
6. I miss nothing, including a match that a change of pay or an upgrade brings. A match that doesn't
   fit waits for a later digest, a digest is held until it's confirmed, and no upgrade stops a
   location from fitting.
7. Whatever the server has acknowledged survives a crash or a power failure, and a merge happens
   wholly or not at all.
8. Nobody else's searches can stop my digests, even by filling the memory.
9. A merge never costs me an unrelated job: vacancies become one only by their wording, by their
   reference, or because the board merged them. No vacancy or employer is ever split.

## Other rules
### Words and places
- A word is a run of letters and digits, with any `+` or `#` that ends it, so C, C++ and C# differ.
  Text that's written without spaces, such as Chinese, matches only from one punctuation mark to the
  next. A symbol that shows letters, such as № or ㈱, is read as those letters, but a trademark sign
  isn't.
- The apostrophe in "children's" may be `'`, `’` or `´`, and has to follow a letter. Other
  apostrophes just separate words. `profile` shows a search as it was typed.
- The dashes that cut a location are `-`, `–` and `—`, with a space on each side.
- Full-width marks count as the plain ones, in words as well as in places.
- "Remote" is a location like any other.

### Postings and searches
- Pay and descriptions play no part in telling reposts, so an employer's two real openings with one
  title in one place are one vacancy.
- A vacancy is never new again, even if the job is advertised years later.
- A closed posting's repost can go to anyone who hasn't been given that vacancy.
- Each of a vacancy's open postings is matched and ranked by its own words, pay and arrival. So if
  the best one's employer has had its two places, another employer's can be sent.
- A search that's replaced under the same name keeps its starting point. Removing it drops its
  waiting matches, and removing one that doesn't exist succeeds.

### Digests
- No digest is empty. An applicant with nothing to send stays due, and is offered to the next mailer
  that calls after a match arrives.
- `next` serves whoever has been ready longest. While a digest is held, its applicant gets no other.
- By rule 3, a digest that was built before a merge may show one job twice, or one employer three
  times.
- If an applicant unsubscribes while a digest is held, it can still be confirmed. If they subscribe
  again before that, the same digest is retried, however old it is.
- Unsubscribing keeps an applicant's searches and history. If they subscribe again, they can be sent
  what was posted meanwhile and is still open.

### An earlier build's data
- A new posting is compared with the stored ones by the current rules alone.
- If an upgrade runs out of memory or disk, the server exits, and answers nothing by the old rules.
- An old vacancy may have postings from what are now two employers, as "Bolt ™" and "Bolt (TM)". It
  stays one vacancy, and they stay two employers.

### The server
- When memory is full, a request that adds nothing, such as subscribing again, isn't refused.
- A request that can't read a row from the disk has its connection closed, with no reply.
- Applicants, postings and digests are never deleted.
- A connection is closed after five idle minutes.
