# Job Digest Outbox

A TCP server that matches new job postings to applicants' saved searches, and builds each applicant
one varied digest a day. A job board sends it the postings and searches. Mailers take the digests,
send them and confirm them. It holds no addresses, and sends no mail itself.

## Running it

    stet build
    export BOARD=$(od -An -N16 -tx1 /dev/urandom | tr -d ' ')
    export MAILER=$(od -An -N16 -tx1 /dev/urandom | tr -d ' ')
    TOKENS=board:$BOARD,mailer:$MAILER tmp/main --listen 127.0.0.1:7400 &

The data is kept in the folder that `DATA` names, or in ./data. There's no TLS, so keep the port on
a network that you trust. Once it prints `listening`, try this in bash:

    say() { echo "$1" >&3; head -n 1 <&3; }

    exec 3<>/dev/tcp/127.0.0.1/7400
    say '{"op":"sign_in","token":"'$BOARD'"}'
    say '{"op":"subscribe","applicant":"ann"}'
    say '{"op":"save_search","applicant":"ann","name":"baking","search":{"words":"baker","locations":["Leeds"]}}'
    say '{"op":"post","id":"p1","employer":"Acme","title":"Head Baker","location":"Leeds, UK","pay":32000}'

    exec 3<>/dev/tcp/127.0.0.1/7400
    say '{"op":"sign_in","token":"'$MAILER'"}'
    digest=$(say '{"op":"next"}'); echo "$digest"
    say '{"op":"confirm","digest":"'$(echo "$digest" | cut -d '"' -f 8)'"}'

The digest looks like this, on one line:

    {"reply":"digest","digest":"…","applicant":"ann","built":"…","items":[{"posting":{"id":"p1",
     "employer":"Acme","title":"Head Baker","location":"Leeds, UK","pay":32000,"description":"",
     "link":""},"searches":["baking"]}]}

**Things to watch for:**
- **A merge can't be undone.** If two different jobs are merged, whoever is given one never gets the
  other, or any repost of it. Two employers that are merged share their two places for good.
- **A digest that's already on its way can't be called back.** Nothing is handed out after an
  `unsubscribe`, but a digest from just before it may still reach its mailer, and be sent.
- **Reusing a reference for another job hides that job** from whoever was given the first, however
  long ago that closed. Merging two employers who each had an "R1" does the same.
- **A clock that runs ahead delays digests until that date,** even once it's put right. That's for
  whoever was served, woken by a new match or added meanwhile, and no request can reset it.
- **A mailer's run shouldn't cross midnight (UTC).** Those confirmed just before it can get another
  digest just after, and those confirmed after it are skipped by the next evening's run.
- **Very broad searches hold up other writes.** On a full board, a digest for ten searches that
  match everything takes about a second if the postings are short, and 12 to 16 seconds if they're
  10 KB each. An `unsubscribe` behind four of those waited 49 seconds.
- **Some searches that match nothing hold up other people's digests.** A search reads the postings
  that its narrowest part lets through: one word, its places or its pay. So 5,000 that ask for more
  than anyone pays take 0.1 seconds in all. But a common word with a common place, or either with a
  pay that many postings meet, stays slow even if no posting has both. Where each part fits 50,000
  postings, 5,000 such searches take over a minute. For pay, postings from before the search count
  too. Such an applicant isn't looked at again until a match arrives, they save a search or the
  server is upgraded.

### Memory
`STET_MEMORY` sets the limit, as in `STET_MEMORY=2G`, which is otherwise the machine's memory.
Applicants, searches and open postings are kept in memory, and may take about a third of it between
them. The rest is left so that digests go on going out.
- From a quarter, a new applicant or a new or larger search gets `unavailable`. From a third, a new
  posting does too. With 64M, there's room for about 100,000 applicants with one short search each,
  or 80,000 short postings.
- Closing postings and removing searches make room. Those, `unsubscribe`, `next`, `retry` and
  `confirm` all work when it's full, also after a restart.
- Merges take some of that room, but aren't refused to keep it, so a great many could still use it
  all up.

### Upgrading
**Take a backup first,** since an earlier build won't start on the data afterward. The first start
on an earlier build's data brings every open posting and saved search up to the current rules, and
merges the vacancies that are one job by those rules, open or closed. Only then does it listen. If
it crashes, the next start carries on. With 199,000 open postings it took about 20 seconds, and
later starts took 3, as before.

**If an earlier build's data takes over a quarter of the memory, raise `STET_MEMORY`.** Those builds
let it take three quarters. On a server that they filled, the first start may exit with "memory is
full", and `next` may answer `unavailable`. Give it three times the limit for digests to keep going
out, and five times for new searches to be accepted.

Every merge still holds. But earlier builds saved only a merged name's spelling, which may not show
whether it had initials, as "Taxi V.I.P." does, or numbers, as "Phase I/II Trials" does. If such a
name has never posted, it joins "Taxi VIP" when either is next in a `post` or a `merge_employers`.

## The protocol
Each request is a JSON object on one line, with its name in `op`. Each reply is too, with its kind
in `reply`. The first request is `sign_in`, whose `token` decides the role. Fields in brackets are
optional. A client may send several requests without waiting. Each reply leaves, in order, as soon
as its own request is done.

| The board's `op` | Fields | `reply` |
|-|-|-|
| `post` | `id`, `employer`, `title`, `location`, [`pay`, `description`, `link`, `reference`] | `posted`, with `vacancy` and `is_repost` |
| `close` | `id` | `ok` |
| `set_pay` | `id` of a posting, open or closed, [`pay`] | `ok` |
| `merge_vacancies` | `id` and `other`, the ids of two postings, open or closed | `merged`, with `vacancy` |
| `merge_employers` | `employer` and `other`, two names, which needn't have posted yet | `ok` |
| `subscribe`, `unsubscribe` | `applicant` | `ok` |
| `save_search` | `applicant`, `name`, and a `search` of [`words`, `locations`, `min_pay`] | `ok` |
| `remove_search` | `applicant`, `name` | `ok` |
| `profile` | `applicant` | `profile`, with `is_subscribed` and `searches` |
| `history` | `applicant`, [`after`, the id of one of their digests] | `history`, with `has_more` and up to 100 confirmed `digests`, oldest first. Each has `digest`, `confirmed` and its `postings`' ids |

| A mailer's `op` | Fields | `reply` |
|-|-|-|
| `next` | | `digest` or `nothing_due` |
| `retry` | `digest` | the same `digest` again |
| `confirm` | `digest` | `ok` |

A mailer calls `next`, sends the mail and calls `confirm`, until it gets `nothing_due`. Several can
run at once. A digest that isn't confirmed within five minutes of its last handout comes from `next`
again. It may have been sent already, so **use the digest's id as the mail's idempotency key.**

An `error` reply has a `code` and a `message`. It's safe to send any request again.

| `code` | Meaning |
|-|-|
| `invalid` | The request is malformed. If it isn't an object or is too long, the connection is closed |
| `unauthorized`, `forbidden` | Signing in failed, which closes the connection, or the request is for the other role |
| `no_posting`, `no_applicant`, `no_digest` | The id is unknown. Only `subscribe` adds an applicant |
| `conflict` | A different posting has that id. To edit more than its pay, close it and post it under a new id |
| `confirmed`, `unsubscribed` | The digest can't be retried |
| `too_many_postings`, `too_many_searches` | There are 200,000 open postings, or the applicant has 10 searches |
| `unavailable`, `uncertain`, `internal` | The server couldn't do it now, may have done it, or has a bug |

An id, a reference or a search's name is 1 to 128 ASCII characters, with no spaces. An employer, a
title, a location or a search's words may take 200 bytes, a link 2,000, a description 10,000 and a
line 128 KiB. A search has up to 10 words, of which "children's" takes two, and 10 locations. Pay is
a whole number, in one unit that the board chooses.

## What goes in a digest
- **Matching.** A search sees the postings that arrive after it's first saved. Each of its words has
  to be in the title, the employer or the description, and one of its locations has to fit. With
  `min_pay`, the posting has to state at least that much. Case doesn't count, apart from the limits
  below.
- **Words.** "children's" and "childrens" find each other, and "children" finds "Children's".
- **Locations.** A posting's places are the parts of its location between commas, and the pieces
  that brackets, `/ ; | ، 、` and spaced dashes cut those into. A search's location is cut only at
  commas, and each part has to be one of those places, compared as a repost's wording is. So
  "Remote" fits "Remote (UK)" and "Remote - UK", and "UK" fits "Leeds, U.K.".
- **Reposts.** Postings with the same employer, title and location are one vacancy. Case, spacing
  and punctuation don't count, apart from the limits below, so "Sainsbury's" is "Sainsburys". An
  employer's postings with exactly the same `reference`, its own code for the job, are one vacancy
  too, whatever their wording. A digest shows a reference if it was given.
- **Initials.** In telling reposts, employers and places apart, two single letters in a row are
  initials, never two numbers. So "V.I.P." is "VIP", and "I/II" isn't "III", but "I/V" is "IV".
- **Ranking.** First come the postings whose title has all of a matching search's words. Ties go to
  the one that more searches match, then to the higher pay, and then to the newer posting.
- **Variety.** Going down the ranking, a digest takes each posting unless it already has ten, one
  for that vacancy, or two from that posting's own employer. The other vacancies compete again for
  the next one, which is due from the midnight (UTC) after this one is confirmed.

**What a search still misses:**
- A place has to be a whole part or piece. "Leeds" misses "Leeds LS1 4AP", "Stoke" misses
  "Stoke-on-Trent", and "York" misses "New York". "Leeds/York" is one place in a search, so list
  the two as separate locations.
- Accents count, and so does the Turkish dot: "cafe" misses "café", and "izmir" misses "İZMİR".
- There are no synonyms or plurals: "UK" misses "United Kingdom", and "baker" misses "bakers".
- Only an apostrophe before a word's last s is left out, so "loreal" misses "L'Oreal".
- A `#` belongs to the word before it, so "python" misses "#python#remote". Likewise, "C#" misses
  "C#+SQL", and "java" misses "Java+/Spring".
- An opening quote isn't an apostrophe, so "men's" misses "Men‘s". A zero-width space doesn't end a
  word. A search's words don't join initials, so "VIP" misses "V.I.P.".
- A posting's several locations aren't kept apart. "Remote (UK)" misses "Leeds / Remote (UK)", and
  "Portland, ME" wrongly finds "Portland, OR; Augusta, ME".

**Limits in telling reposts, employers and places apart:**
- Spacing counts next to `+` and `#`, and so does a space or a mark inside a number. "Store #12"
  isn't "Store#12", and "£30,000" isn't "£30000", so such a job can come twice.
- Case counts where capitals lose a dot or an accent, as in Turkish and Greek. "Satış" isn't "SATIŞ",
  and "Οδηγός" isn't "ΟΔΗΓΟΣ".
- The kind of mark doesn't count. "Years 1-3" is "Years 1 & 3", and "Driver <3.5t" is "Driver >3.5t",
  so whoever is given one never gets the other.
- A repost doesn't replace the earlier postings. If one that pays more is left open, that's sent.

## Correcting pay
`set_pay` changes one posting's pay, as often as the board likes. With no `pay`, it states none.
- The posting is then matched, ranked and shown with that pay. Whoever it now matches is offered it
  at their turn, unless they've been given its vacancy.
- **A digest that's already built keeps the old pay,** since it may have been sent, and a retry has
  to be the same. Its applicant isn't sent the correction. A held digest never lapses, and no request
  withdraws it.
- The posting keeps its vacancy and its place in the order of arrival. A closed one stays closed.
- A `post` that's sent again may have its first pay or its current one, and changes nothing. Any
  other pay is a `conflict`.

A change of pay that woke 50,000 applicants took 0.15 seconds, as a new posting does.

## Merges
Nothing else is guessed from the wording, so "Sr. Baker" isn't "Senior Baker", and "Acme Limited"
isn't "Acme Ltd", until the board says so.
- `merge_vacancies` makes two postings' vacancies one. They may be from different employers, such as
  a firm and its agency, who stay different. A posting that has one vacancy's reference and
  another's wording merges those too.
- `merge_employers` makes two names one employer, for the limit of two and in telling reposts, among
  the stored postings as well as later ones. A posting is still shown with, and found by, just the
  name that it was posted under.
- Merges chain, and merging what's already one changes nothing. A merged vacancy has the lowest of
  its numbers. `post` answers with the current one, also when a posting is sent again, and
  `is_repost` says whether the vacancy now has an earlier posting.
- Whoever was given any part of a vacancy has been given all of it. Digests that are already built
  stay as they are.

A merge is one change, so other writes wait for it, and it has to fit in memory. Two employers with
20,000 jobs each took 0.2 seconds, with `STET_MEMORY=64M`. With 100,000 each, it took 1.4 seconds,
and worked with 512M but not 256M. One that doesn't fit changes nothing, and its connection is
closed with no reply.

## What's proved, and what's tested
The proofs cover any series of requests, with the clock at any time. **A rule with a † is proved
only for data that this build began from empty.** On an earlier build's data it's only tested. The
others hold on any data, once its upgrade is done. An applicant is *given* a vacancy when a digest
with it is built, and their *turn* is the time from which `next` may serve them.

**Nothing comes twice.**
- A new digest has no vacancy twice, and none that its applicant was given, even after a merge or a
  change of pay.
- An employer's postings with the same title and location, or the same reference, are one vacancy,
  open or closed, under any of the employer's names.
- What an applicant was given is never forgotten.
- A vacancy counts as given only if one of its postings is in one of their digests. †

**A new digest has the right postings.**
- They're all open, and show the pay that they have then. At most two are from one employer, under
  all of its names.
- There are one to ten. Each matches one of the applicant's own searches, by its words, pay and
  location, and names just the searches that match. †
- A match that they haven't been given is left out only if the digest has ten postings, two from its
  employer or one for its vacancy. †
- The best ranked matches get the places. That's proved of the function that chooses them. How a
  match's rank is worked out, and the order in the digest, are only tested.

**Digests come at the right time.**
- A new digest is for a subscriber whose turn has come.
- `next` answers `nothing_due` only if no subscriber whose turn has come has a held digest or a
  match to be sent, including a match that a change of pay brought. †
- An applicant has at most one unconfirmed digest. No two of theirs are built on one day, or
  confirmed on one day. †
- A handout puts their turn five minutes ahead, and a confirmation puts it at the next midnight.
  Nothing else puts it in the future. †
- A digest is held until it's confirmed, and the turn for the next one never comes early. The server
  also checks both before it saves any change, on any data. †
- `next` and `retry` never pick a digest that's confirmed, or whose applicant has unsubscribed.
- A stored digest never changes, except that `confirm` confirms it. It keeps the pay that it showed.

**A request does just what it asks.**
- A posting is open from its first `post` until its `close`. †
- A closed posting never opens again.
- Only a posting's pay ever changes, and only by `set_pay`. Setting the same pay changes nothing.
- A `post` that's sent again changes nothing. It succeeds just if it's the same posting, with its
  first pay or its current one. †
- Only `subscribe` and `unsubscribe` change a subscription, and only `save_search` and
  `remove_search` change a search.
- A well-formed change from the right role is refused only in the cases in the table of errors. †
  Which are refused to leave room in memory is only tested.
- `profile` and `history` are refused only if the applicant is unknown, or `after` isn't theirs.
- `ok`, `nothing_due` and a digest are answered only after the store has accepted their change.

**Merges go no further than they should.**
- `merge_vacancies` joins just the two vacancies that it names. `merge_employers` joins no other
  employers, though it does join the jobs that the two share. Nothing is ever split. Before a `post`
  or a `merge_employers`, a name's upgrade may be finished, as under Upgrading.
- No request or upgrade puts two different jobs in one vacancy, so long as the board's merges are
  right, and no two of an employer's jobs have the same title and location, or the same reference.
  That takes an earlier build's spelling of a name and the current one to be the same employer.

**An upgrade keeps the records.**
- It brings every open posting and saved search up to the current rules, and has `next` look at
  every subscriber again.
- It changes no stored posting, digest, subscription or record of what was given, and no search's
  text or starting point. It opens and closes nothing, and undoes no merge.
- It joins employers only by joining an earlier spelling to the current one. Finding those
  spellings, so that a merge still holds for the names that the board gave, is only tested.
- It never brings a turn forward, or puts one in the future.

**Where the proofs stop.**
- **That a digest ever goes out isn't proved.** The proofs say nothing about a request that runs out
  of memory, panics or never ends, or that the store can't save. That enough memory is left for
  digests rests on an estimate, and is only tested.
- **Reading text is only tested.** The proofs rely on the program's own code for what a posting or a
  search says: its words, places and pay, and which names and titles are the same.
- They trust the store library to keep what it accepts, and to discard a change that fails.

**Also only tested:**
- Parsing, signing in, which role a request is for, and which code an error has.
- That the code between a connection and the proved rules adds no change or refusal of its own.
- That the digest is sent as it's stored, and is the same to the byte on a retry.
- What's in the replies to `post`, `merge_vacancies`, `profile` and `history`.
- The order in which applicants are served, and the time and memory that a digest needs.
- That each reply leaves as soon as its request is done.
- That an upgrade ends before the server listens, and that a location which fitted still does.
- Surviving races, crashes and a bad disk, so that a merge, say, is never half made.

Most of the claims are on `actions.apply`, `upgrade.step` and `State.rules`, and a † marks those
that rest on `State.is_valid`. Random histories of all the requests are compared with a plain model,
in src/handouts.tests. Upgrades are tried on data that earlier builds wrote, in test/old/, and at
full size by slow/upgrade.py. test/merges.py tries large merges, and test/delays.py slow requests.
test/memory.py and test/fillers.py fill the memory, and slow/days.py keeps it full for a month.

slow/load.py times a board with 50,000 applicants and 50,000 postings. On four cores, that took
265 MB, and about 500 postings or confirmed digests a second. Other writes wait while a digest is
built, which took a second for ten searches that each matched 200,000 short postings.
