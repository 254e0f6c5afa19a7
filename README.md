# Job Digest Outbox

A TCP server that matches new job postings to applicants' saved searches, and builds each applicant
one varied digest a day. A job board sends it the postings and searches. Mailers take the digests,
send them and confirm them. It holds no addresses, and sends no mail itself.

## Running it

    stet build
    export BOARD=$(od -An -N16 -tx1 /dev/urandom | tr -d ' ')
    export MAILER=$(od -An -N16 -tx1 /dev/urandom | tr -d ' ')
    TOKENS=board:$BOARD,mailer:$MAILER tmp/main --listen 127.0.0.1:7400 &

The data is kept in the folder that `DATA` names, or in ./data. There's no TLS, so keep the port on
a network that you trust. Once it prints `listening`, try this in bash:

    say() { echo "$1" >&3; head -n 1 <&3; }

    exec 3<>/dev/tcp/127.0.0.1/7400
    say '{"op":"sign_in","token":"'$BOARD'"}'
    say '{"op":"subscribe","applicant":"ann"}'
    say '{"op":"save_search","applicant":"ann","name":"baking","search":{"words":"baker","locations":["Leeds"]}}'
    say '{"op":"post","id":"p1","employer":"Acme","title":"Head Baker","location":"Leeds, UK","pay":32000}'

    exec 3<>/dev/tcp/127.0.0.1/7400
    say '{"op":"sign_in","token":"'$MAILER'"}'
    digest=$(say '{"op":"next"}'); echo "$digest"
    say '{"op":"confirm","digest":"'$(echo "$digest" | cut -d '"' -f 8)'"}'

The digest looks like this, on one line:

    {"reply":"digest","digest":"…","applicant":"ann","built":"…","items":[{"posting":{"id":"p1",
     "employer":"Acme","title":"Head Baker","location":"Leeds, UK","pay":32000,"description":"",
     "link":""},"searches":["baking"]}]}

**Things to watch for:**
- **A merge can't be undone.** If two different jobs are merged, whoever is given one never gets the
  other, or any repost of it. Two employers that are merged share their two places for good.
- **Reusing a reference for another job hides that job** from whoever was given the first, however
  long ago that closed. Merging two employers who each had an "R1" does the same.
- **A clock that runs ahead delays digests until that date,** even once it's put right. That's for
  whoever was served, woken by a new match or added meanwhile, and no request can reset it.
- **A mailer's run shouldn't cross midnight (UTC).** Those confirmed just before it can get another
  digest just after, and those confirmed after it are skipped by the next evening's run.
- **Very broad searches hold up other writes.** On a full board, a digest for ten searches that
  match everything takes about a second, and an `unsubscribe` behind 24 of them waited 26 seconds.

### Upgrading
**Take a backup first,** since an earlier build won't start on the data afterward. The first start
on an earlier build's data brings every open posting and saved search up to the current rules, and
merges the vacancies that are one job by those rules, open or closed. Only then does it listen. If
it crashes, the next start carries on. With 199,000 open postings it took about 20 seconds, and
later starts took 3, as before. Data from bd8c95d needs none of that, but that build too won't start
on it once a digest has been built or a pay set.

That start needs some spare memory. If the server was nearly full, it may exit with "memory is
full". Raise `STET_MEMORY` by half, and start it again.

## The protocol
Each request is a JSON object on one line, with its name in `op`. Each reply is too, with its kind
in `reply`. The first request is `sign_in`, whose `token` decides the role. Fields in brackets are
optional.

| The board's `op` | Fields | `reply` |
|-|-|-|
| `post` | `id`, `employer`, `title`, `location`, [`pay`, `description`, `link`, `reference`] | `posted`, with `vacancy` and `is_repost` |
| `close` | `id` | `ok` |
| `set_pay` | `id` of a posting, open or closed, [`pay`] | `ok` |
| `merge_vacancies` | `id` and `other`, the ids of two postings, open or closed | `merged`, with `vacancy` |
| `merge_employers` | `employer` and `other`, two names, which needn't have posted yet | `ok` |
| `subscribe`, `unsubscribe` | `applicant` | `ok` |
| `save_search` | `applicant`, `name`, and a `search` of [`words`, `locations`, `min_pay`] | `ok` |
| `remove_search` | `applicant`, `name` | `ok` |
| `profile` | `applicant` | `profile`, with `is_subscribed` and `searches` |
| `history` | `applicant`, [`after`, the id of one of their digests] | `history`, with `has_more` and up to 100 confirmed `digests`, oldest first. Each has `digest`, `confirmed` and its `postings`' ids |

| A mailer's `op` | Fields | `reply` |
|-|-|-|
| `next` | | `digest` or `nothing_due` |
| `retry` | `digest` | the same `digest` again |
| `confirm` | `digest` | `ok` |

A mailer calls `next`, sends the mail and calls `confirm`, until it gets `nothing_due`. Several can
run at once. A digest that isn't confirmed within five minutes of its last handout comes from `next`
again. It may have been sent already, so **use the digest's id as the mail's idempotency key.**

An `error` reply has a `code` and a `message`. It's safe to send any request again.

| `code` | Meaning |
|-|-|
| `invalid` | The request is malformed. If it isn't an object or is too long, the connection is closed |
| `unauthorized`, `forbidden` | Signing in failed, which closes the connection, or the request is for the other role |
| `no_posting`, `no_applicant`, `no_digest` | The id is unknown. Only `subscribe` adds an applicant |
| `conflict` | A different posting has that id. To edit more than its pay, close it and post it under a new id |
| `confirmed`, `unsubscribed` | The digest can't be retried |
| `too_many_postings`, `too_many_searches` | There are 200,000 open postings, or the applicant has 10 searches |
| `unavailable`, `uncertain`, `internal` | The server couldn't do it now, may have done it, or has a bug |

An id, a reference or a search's name is 1 to 128 ASCII characters, with no spaces. An employer, a
title, a location or a search's words may take 200 bytes, a link 2,000, a description 10,000 and a
line 128 KiB. A search has up to 10 words, of which "children's" takes two, and 10 locations. Pay is
a whole number, in one unit that the board chooses.

## What goes in a digest
- **Matching.** A search sees the postings that arrive after it's first saved. Each of its words has
  to be in the title, the employer or the description, in any case, and one of its locations has to
  fit. With `min_pay`, the posting has to state at least that much.
- **Words.** "children's" and "childrens" find each other, and "children" finds "Children's".
- **Locations.** A posting's places are the parts of its location between commas, and the pieces
  that brackets, `/ ; | ، 、` and spaced dashes cut those into. A search's location is cut only at
  commas, and each part has to be one of those places, whatever its case, spacing and punctuation.
  So "Remote" fits "Remote (UK)" and "Remote - UK", and "UK" fits "Leeds, U.K.".
- **Reposts.** Postings with the same employer, title and location are one vacancy, whatever their
  case and spacing. "Sainsbury's" and "Sainsburys" are the same too. So are an employer's postings
  with exactly the same `reference`, its own code for the job, whatever their wording. A digest
  shows a reference if it was given.
- **Ranking.** First come the postings whose title has all of a matching search's words. Ties go to
  the one that more searches match, then to the higher pay, and then to the newer posting.
- **Variety.** Going down the ranking, a digest takes each posting unless it already has ten, one
  for that vacancy, or two from that posting's own employer. The other vacancies compete again for
  the next one, which is due from the midnight (UTC) after this one is confirmed.

**What a search still misses:**
- A place has to be a whole part or piece. "Leeds" misses "Leeds LS1 4AP", "Stoke" misses
  "Stoke-on-Trent", and "York" misses "New York". "Leeds/York" is one place in a search, so list
  the two as separate locations.
- Accents count, and so does the Turkish dot: "cafe" misses "café", and "izmir" misses "İZMİR".
- There are no synonyms or plurals: "UK" misses "United Kingdom", and "baker" misses "bakers".
- Only an apostrophe before a word's last s is left out, so "loreal" misses "L'Oreal".
- A `#` belongs to the word before it, so "python" misses "#python#remote".

## Correcting pay
`set_pay` changes one posting's pay, as often as the board likes. With no `pay`, it states none.
- The posting is then matched, ranked and shown with that pay. Whoever it now matches is offered it
  at their turn, unless they've been given its vacancy.
- **A digest that's already built keeps the old pay,** since it may have been sent, and a retry has
  to be the same. Its applicant isn't sent the correction.
- The posting keeps its vacancy and its place in the order of arrival. A closed one stays closed.
- A `post` that's sent again may have its first pay or its current one, and changes nothing. Any
  other pay is a `conflict`.

A change of pay that woke 50,000 applicants took 0.15 seconds, as a new posting does.

## Merges
Nothing else is guessed from the wording, so "Sr. Baker" isn't "Senior Baker", and "Acme Limited"
isn't "Acme Ltd", until the board says so.
- `merge_vacancies` makes two postings' vacancies one. They may be from different employers, such as
  a firm and its agency, who stay different. A posting that has one vacancy's reference and
  another's wording merges those too.
- `merge_employers` makes two names one employer, for the limit of two and in telling reposts, among
  the stored postings as well as later ones. A posting is still shown with, and found by, just the
  name that it was posted under.
- Merges chain, and merging what's already one changes nothing. A merged vacancy has the lowest of
  its numbers. `post` answers with the current one, also when a posting is sent again, and
  `is_repost` says whether the vacancy now has an earlier posting.
- Whoever was given any part of a vacancy has been given all of it. Digests that are already built
  stay as they are.

A merge is one change, so other writes wait for it, and it has to fit in memory. Two employers with
20,000 jobs each took 0.2 seconds, with `STET_MEMORY=64M`. With 100,000 each, it took 1.4 seconds,
and worked with 256M but not 128M. One that doesn't fit changes nothing, and its connection is
closed with no reply.

## What's proved, and what's tested
Every change to the data goes through `actions.apply` or `upgrade.step`. Unless it says otherwise, a
proof covers any series of requests from an empty store, with the clock at any time.

**Proved of any data, whichever build saved it** (`State.has_true_progress` and `upgrade.step`):
- Once an upgrade is done, every open listing and every search's criteria are what the current rules
  make of the stored text, and they stay so.
- From then on, no new digest has three postings from one employer, under all of its names, going
  by the stored postings. The store checks that again before it saves one, and would refuse it.
- From then on too, an employer's postings with the same normalized title and location, or the same
  reference, are one vacancy, under any of its names, open or closed.
- No new digest has two parts of one vacancy, or any part of one that its applicant was given.
- A stored posting has the pay that was last set for it, or else the one that it came with. Once an
  upgrade is done, its listing and any new digest have that pay.
- `set_pay` changes nothing else about any posting, nothing that a stored digest shows, and nobody's
  record of what they were given. Setting the pay that it has changes nothing at all.
- `merge_vacancies` joins just the two vacancies that it names, and `merge_employers` just the two
  employers. No vacancy or employer is ever split.
- A merge costs nobody an unrelated job. If the stored vacancies, and the wordings, references and
  merges that the board sends, are right about which postings are one job, then no request or
  upgrade puts two different jobs in one vacancy (src/truth.stet).
- When an upgrade ends, no applicant is set aside as caught up.
- An upgrade changes no stored posting, digest, record of what was given, subscription, or search's
  text or starting point. It opens and closes nothing, merges no employers, and never brings a turn
  forward or puts one in the future.

**Proved of the stored data** (`State.is_valid`, which never runs):
- An open posting's listing, which searches are compared with, is made from the stored posting.
- No applicant has one employer's name with the same wording or reference in two digests, or twice
  in one. A vacancy counts as given only if some part of it is in one of their digests.
- A digest has one to ten postings, and at most two under one employer's name.
- An applicant has at most one unconfirmed digest, and it stays held. No two of their digests are
  built on one day, or confirmed on one day.
- An applicant is set aside as caught up only while none of their searches has an unsent match. So
  every new match wakes them, including one that a change of pay brings.

**Proved of what each request does** (mostly the claims on `actions.apply`):
- A posting is open from its first `post` until its `close`. An applicant is subscribed from
  `subscribe` until `unsubscribe`. Only `save_search` and `remove_search` change a search, and only
  `confirm` confirms a digest.
- A `post` that's sent again succeeds just if it's the same apart from its pay, and that's the first
  or the current one. It changes nothing.
- `next` and `retry` never pick a digest that's confirmed, or whose applicant has unsubscribed.
- Each posting in a new digest matches one of that applicant's own searches, and names just the ones
  that match. An unsent match is left out only if the digest has ten postings, two from its employer
  or one for its vacancy.
- A handout puts an applicant's turn off by five minutes, and a confirmation puts it at the next
  midnight. Nothing else puts it in the future.
- `next` answers `nothing_due` only if no subscriber whose turn has come has a held digest or an
  unsent match.
- A well-formed change from the right role is turned down just in the cases that the table of errors
  gives, unless the store fails or the code panics.
- `ok`, `nothing_due` and a digest are answered only after the store has accepted their change. A
  digest is rendered with its stored postings and names of searches.

**Proved of every change, and checked again before it's saved** (`State.rules`):
- A stored posting never changes, except for its pay, nor a stored digest, except to be confirmed.
  What reposts are recognized by and the record of what was given never change.
- A closed posting never opens again.
- A new digest has only open postings and vacancies that are new to its applicant, and is for a
  subscriber whose turn has come.
- A digest is held until it's confirmed, and the turn for the next one is never brought forward.

**Proved of single functions:**
- The choice from an applicant's matches has the best first. A match is left out only because ones
  that rank at least as high took its room, even where a vacancy has several employers.
- A posting matches a search exactly when the words, pay and location do, once they're normalized.
- `profile` and `history` are answered just if the applicant is known, and `after` is their digest.

**Where the proofs stop.** They take the store library's word for how its tables work, and that a
change which fails is discarded. They say nothing about a request that panics, runs out of memory or
never ends. They share the code that normalizes text, and that turns a posting or a search into
words, places and pay (`Posting.listing` and `Search.criteria`), so they wouldn't notice a mistake
in it. An earlier build's data doesn't meet `State.is_valid`, so on that, what rests on it is only
tested, such as that a digest has all that its applicant is owed.

**Only tested:** that shared code, that a location which fitted before still does, that an upgrade
ends before the server listens, that the store refuses a third from one employer, the order of the
ranking, the order in which applicants are served, that `next` comes to an end, that the rendered
digest is what's sent and is the same to the byte on a retry, what's in the replies to `post`,
`merge_vacancies`, `profile` and `history` (such as that a vacancy has the lowest of its numbers),
the memory that a digest needs, which code an error has, parsing, signing in, which role a request
is for, that src/commands.stet adds no edit or refusal of its own, and surviving races, crashes and
a bad disk (such as that a merge is never half made). Random histories of all the requests are
compared with a plain model, in src/handouts.tests. Upgrades are tried on data that earlier builds
wrote, in test/old/, and at full size by slow/upgrade.py. test/merges.py tries large merges.

slow/load.py times a board with 50,000 applicants and 50,000 postings. On four cores, that took
265 MB, and about 500 postings or confirmed digests a second. Other writes wait while a digest is
built, which took a second for ten searches that each matched 200,000 short postings.
