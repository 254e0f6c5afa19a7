# Job Digest Outbox

This is a TCP server for a job board that wants to send each applicant one useful message a day,
without ever sending them the same vacancy twice. The board sends it new postings and the
applicants' saved searches. It builds each applicant a *digest* of their best matches. Mailers take
the digests, send them and confirm them. The server holds no addresses, and sends no mail itself.

## Sending your first digest
Build and start the server in bash. It keeps its data in ./data, or in the folder that `DATA` names.

    stet build
    BOARD=$(od -An -N16 -tx1 /dev/urandom | tr -d ' ')
    MAILER=$(od -An -N16 -tx1 /dev/urandom | tr -d ' ')
    TOKENS=board:$BOARD,mailer:$MAILER tmp/main --listen 127.0.0.1:7400 &

Once it prints `listening`, act as the board. Ann saves a search, and Acme posts a job.

    say() { echo "$1" >&3; head -n 1 <&3; }
    exec 3<>/dev/tcp/127.0.0.1/7400
    say '{"op":"sign_in","token":"'$BOARD'"}'
    say '{"op":"subscribe","applicant":"ann"}'
    say '{"op":"save_search","applicant":"ann","name":"baking","search":{"words":"baker","locations":["Leeds"]}}'
    say '{"op":"post","id":"p1","employer":"Acme","title":"Head Baker","location":"Leeds, UK","pay":32000}'

Then act as a mailer, which takes Ann's digest and confirms it. The last line stops the server.

    exec 3<>/dev/tcp/127.0.0.1/7400
    say '{"op":"sign_in","token":"'$MAILER'"}'
    digest=$(say '{"op":"next"}'); echo "$digest"
    say '{"op":"confirm","digest":"'$(echo "$digest" | cut -d '"' -f 8)'"}'
    kill $!

The digest looks like this, on one line:

    {"reply":"digest","digest":"…","applicant":"ann","built":"…","items":[{"posting":{"id":"p1",
     "employer":"Acme","title":"Head Baker","location":"Leeds, UK","pay":32000,"description":"",
     "link":""},"searches":["baking"]}]}

## What's proved, and what's only tested
An applicant has been *given* a vacancy once a digest with it is built. These rules are proved for
any series of requests, also on an earlier build's data once it's upgraded:
- A new digest has no vacancy twice, and none that its applicant was given. An employer's postings
  with the same title and location, or the same reference, are one vacancy.
- A new digest is for a subscriber who is due. Its postings are open and have their latest pay, and
  at most two are from one employer.
- A stored digest never changes, except to be confirmed. `next` and `retry` never pick one that's
  confirmed, or whose applicant has unsubscribed.
- A closed posting never opens again, and an upgrade changes no stored posting, digest or
  subscription.

These are proved for data that this build began, and only tested on an earlier build's:
- A new digest has one to ten postings, and each matches one of its applicant's searches. An unsent
  match is left out only by the limits under Variety, below.
- `next` answers `nothing_due` only if no subscriber who is due has anything to be sent.
- No two of an applicant's digests are built on one day, and each is held until it's confirmed.

The proofs trust the store library to keep what it accepts. These things are only tested:
- Digests do go out, in good time, even when memory is full.
- Text is read correctly: its words and places, and which names and titles are the same.
- Matches are ranked as described below, and applicants are served in order.
- Requests are parsed, roles are checked and replies are written correctly.
- The data survives races, crashes and a bad disk, and an earlier build's merges still hold.

`stet prove --list-claims` lists every claim, including those about merges. `stet test --scripts`
runs the tests, which also compare random histories with a plain model.

## The protocol
Each request is a JSON object on one line, with its name in `op`. Each reply is too, with its kind
in `reply`. The first request is `sign_in`, whose `token` decides the role. Fields in brackets are
optional. A client may send several requests without waiting. Each reply leaves, in order, as soon
as its own request is done.

| The board's `op` | Fields | `reply` |
|-|-|-|
| `post` | `id`, `employer`, `title`, `location`, [`pay`, `description`, `link`, `reference`] | `posted`, with `vacancy` and `is_repost` |
| `close` | `id` | `ok` |
| `set_pay` | `id` of a posting, open or closed, [`pay`] | `ok` |
| `merge_vacancies` | `id` and `other`, the ids of two postings, open or closed | `merged`, with `vacancy` |
| `merge_employers` | `employer` and `other`, two names, which needn't have posted yet | `ok` |
| `subscribe`, `unsubscribe` | `applicant` | `ok` |
| `save_search` | `applicant`, `name`, and a `search` of [`words`, `locations`, `min_pay`] | `ok` |
| `remove_search` | `applicant`, `name` | `ok` |
| `profile` | `applicant` | `profile`, with `is_subscribed` and `searches` |
| `history` | `applicant`, [`after`, the id of one of their digests] | `history`, with `has_more` and up to 100 confirmed `digests`, oldest first. Each has `digest`, `confirmed` and its `postings`' ids |

| A mailer's `op` | Fields | `reply` |
|-|-|-|
| `next` | | `digest` or `nothing_due` |
| `retry` | `digest` | the same `digest` again |
| `confirm` | `digest` | `ok` |

A mailer calls `next`, sends the mail and calls `confirm`, until it gets `nothing_due`. Several can
run at once. A digest that isn't confirmed within five minutes of its last handout comes from `next`
again. It may have been sent already, so **use the digest's id as the mail's idempotency key.**

An `error` reply has a `code` and a `message`. It's safe to send any request again.

| `code` | Meaning |
|-|-|
| `invalid` | The request is malformed. If it isn't an object or is too long, the connection is closed |
| `unauthorized`, `forbidden` | Signing in failed, which closes the connection, or the request is for the other role |
| `no_posting`, `no_applicant`, `no_digest` | The id is unknown. Only `subscribe` adds an applicant |
| `conflict` | A different posting has that id. To edit more than its pay, close it and post it under a new id |
| `confirmed`, `unsubscribed` | The digest can't be retried |
| `too_many_postings`, `too_many_searches` | There are 200,000 open postings, or the applicant has 10 searches |
| `unavailable`, `uncertain`, `internal` | The server couldn't do it now, may have done it, or has a bug |

An id, a reference or a search's name is 1 to 128 ASCII characters, with no spaces. An employer, a
title, a location or a search's words may take 200 bytes, a link 2,000, a description 10,000 and a
line 128 KiB. A search has up to 10 words, of which "children's" takes two, and 10 locations. Pay is
a whole number, in one unit that the board chooses.

## What goes in a digest
- **Matching.** A search sees the postings that arrive after it's first saved. Each of its words has
  to be in the title, the employer or the description, in any case, and one of its locations has to
  fit. With `min_pay`, the posting has to state at least that much. "children's" and "childrens"
  find each other, and "children" finds "Children's".
- **Locations.** A posting's places are the parts of its location between commas, and the pieces
  that brackets, `/ ; | ، 、` and spaced dashes cut those into. A search's location is cut only at
  commas, and each part has to be one of those places. So "Remote" fits "Remote (UK)".
- **Reposts.** An employer's postings are one vacancy if they have the same title and location, or
  exactly the same `reference`, which is its own code for the job. A digest shows that if it was
  given.
- **Spelling.** Case, spacing and punctuation don't count in comparing employers, titles and places,
  so "Sainsbury's" is "Sainsburys". Two single letters in a row are initials, so "V.I.P." is "VIP"
  and "I/V" is "IV", but "I/II" isn't "III".
- **Ranking.** First come the postings whose title has all of a matching search's words. Ties go to
  the one that more searches match, then to the higher pay, and then to the newer posting.
- **Variety.** Going down the ranking, a digest takes each posting unless it already has ten, one
  for that vacancy, or two from that posting's own employer. The other vacancies compete again for
  the next one, which is due from the midnight (UTC) after this one is confirmed.

### What a search misses
- A place has to be a whole part or piece. "Leeds" misses "Leeds LS1 4AP", "Stoke" misses
  "Stoke-on-Trent", and "York" misses "New York". "Leeds/York" is one place in a search, so list
  the two as separate locations.
- Accents count, and so does the Turkish dot: "cafe" misses "café", and "izmir" misses "İZMİR".
- There are no synonyms or plurals: "UK" misses "United Kingdom", and "baker" misses "bakers".
- Only an apostrophe before a word's last s is left out, so "loreal" misses "L'Oreal".
- A `#` belongs to the word before it, so "python" misses "#python#remote". Likewise, "C#" misses
  "C#+SQL", and "java" misses "Java+/Spring".
- An opening quote isn't an apostrophe, so "men's" misses "Men‘s". A zero-width space doesn't end a
  word. A search's words don't join initials, so "VIP" misses "V.I.P.".
- A posting's several locations aren't kept apart. "Remote (UK)" misses "Leeds / Remote (UK)", and
  "Portland, ME" wrongly finds "Portland, OR; Augusta, ME".

### When a job comes twice, or hides another
- Spacing counts next to `+` and `#`, and so does a space or a mark inside a number. "Store #12"
  isn't "Store#12", and "£30,000" isn't "£30000", so such a job can come twice.
- Case counts where capitals lose a dot or an accent, as in Turkish and Greek. "Satış" isn't "SATIŞ",
  and "Οδηγός" isn't "ΟΔΗΓΟΣ".
- The kind of mark doesn't count. "Years 1-3" is "Years 1 & 3", and "Driver <3.5t" is "Driver >3.5t",
  so whoever is given one never gets the other.
- Reusing a reference for another job hides that job from whoever was given the first, however long
  ago that closed. Merging two employers who each had an "R1" does the same.
- A repost doesn't replace the earlier postings. If one that pays more is left open, that's sent.

## Correcting pay
`set_pay` changes one posting's pay, and with no `pay` the posting states none. Whoever it then
matches is offered it when they're due, unless they've been given its vacancy. It keeps its place in
the order of arrival. A `post` that's sent again may have its first pay or its latest, and changes
nothing.

**A digest that's already built keeps the old pay,** and its applicant isn't sent the correction. A
held digest never lapses, and no request withdraws it.

## Merging
"Sr. Baker" isn't "Senior Baker", and "Acme Limited" isn't "Acme Ltd", until the board says so.
- `merge_vacancies` makes two postings' vacancies one. They may be from different employers, such as
  a firm and its agency, who stay different. A posting that has one vacancy's reference and
  another's wording merges those too.
- `merge_employers` makes two names one employer, for the limit of two and in telling reposts, among
  the stored postings as well as later ones. A posting is still shown with, and found by, just the
  name that it was posted under.
- Merges chain, and merging what's already one changes nothing. A merged vacancy has the lowest of
  its numbers. `post` answers with that number, also when a posting is sent again, and `is_repost`
  says whether the vacancy now has an earlier posting.

**A merge can't be undone.** Whoever was given any part of a vacancy never gets the rest of it.

## Operating it
- There's no TLS, so keep the port on a network that you trust.
- A digest that was handed out just before an `unsubscribe` may still reach its mailer, and be sent.
- A mailer's run shouldn't cross midnight (UTC). Those confirmed just before it can get another
  digest just after, and those confirmed after it are skipped by the next evening's run.
- A clock that runs ahead delays digests until that date, even once it's put right. That's for
  whoever was served, woken by a new match or added meanwhile, and no request can reset it.

### Memory
`STET_MEMORY` sets the limit, as in `STET_MEMORY=2G`, which is otherwise the machine's memory.
Applicants, searches and open postings are kept in memory. Once they take a quarter of the limit, a
new applicant or a new or larger search gets `unavailable`. From a third, a new posting does too.
64M holds about 100,000 applicants with one short search each, or 80,000 short postings.

Closing postings and removing searches make room. Those, `unsubscribe`, `next`, `retry` and
`confirm` all work when memory is full, also after a restart. Merges aren't refused to keep room, so
a great many could still use it all up. A merge that doesn't fit changes nothing, and its connection
is closed with no reply. Two employers with 20,000 jobs each fit in 64M, and two with 100,000 each
fit in 512M but not 256M.

### Speed
On four cores, a board with 50,000 applicants and 50,000 postings took 265 MB, and handled about 500
postings or confirmed digests a second. Writes happen one at a time, so slow ones hold up the rest.
- Merging two employers with 100,000 jobs each takes about a second and a half.
- On a full board, a digest for ten searches that match everything takes about a second if the
  postings are short, and 12 to 16 seconds if they're 10 KB each.
- A search reads all the postings that its narrowest part lets through: one word, its places or its
  pay. So a common word with a common place or pay is slow even if no posting has both. Where each
  part fits 50,000 postings, 5,000 such searches hold up a `next` for over a minute.

### Upgrading
**Take a backup first,** since an earlier build may not start on the data afterward. Before it
listens, the first start brings open postings and saved searches up to the current rules, and merges
the vacancies, open or closed, that are one job by them. If it crashes, the next start carries on.
With 199,000 open postings it takes about 20 seconds, and later starts take 3.

If an earlier build filled more than a quarter of the memory, that start may exit with "memory is
full", or `next` may answer `unavailable`. Raise `STET_MEMORY` to three times as much for digests to
keep going out, or five times for new searches to be accepted.

Every merge still holds. But if an earlier build merged a name with initials, such as "Taxi V.I.P.",
and it never posted, it may join "Taxi VIP" only when either is next in a `post` or a
`merge_employers`.
