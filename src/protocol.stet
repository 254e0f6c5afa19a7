// The requests and replies. Each is a JSON object on one line, and README.md describes them.
import json { Json }
import ./applicants { DigestId }
import ./criteria { Search }
import ./fields { Id, Pay }
import ./posting { Posting, Vacancy }
import ./words { Name }

// ## Requests

// The first line on a connection.
pub type Greeting = sign_in(Credentials)

pub Greeting is Json { tag = :member("op") }

pub data Credentials { token: Text }

pub type Request =
  | post(Posting)
  | close(ForPosting)
  | set_pay(SetPay)
  | merge_vacancies(TwoPostings)
  | merge_employers(TwoEmployers)
  | subscribe(ForApplicant)
  | unsubscribe(ForApplicant)
  | save_search(SaveSearch)
  | remove_search(ForSearch)
  | profile(ForApplicant)
  | history(HistoryAfter)
  | next
  | retry(ForDigest)
  | confirm(ForDigest)

pub Request is Json { tag = :member("op") }

pub data ForPosting { id: Id }
pub data SetPay { id: Id, pay: Pay? = none }
pub data TwoPostings { id: Id, other: Id }
pub data TwoEmployers { employer: Name, other: Name }
pub data ForApplicant { applicant: Id }
pub data ForSearch { applicant: Id, name: Id }
pub data ForDigest { digest: Id }
pub data HistoryAfter { applicant: Id, after: Id? = none }
pub data SaveSearch { applicant: Id, name: Id, search: Search }

// ## Replies

pub type Reply =
  | ok
  | posted(Posted)
  | merged(Merged)
  | profile(Profile)
  | history(History)
  | digest(Handout)
  | nothing_due
  | error(Problem)

pub Reply is Json { tag = :member("reply") }

pub data Posted { vacancy: Vacancy, is_repost: Bool }
pub data Merged { vacancy: Vacancy }
pub data Profile { is_subscribed: Bool, searches: Map<Id, Search> }
pub data History { digests: List<Delivered>, has_more: Bool }
pub data Delivered { digest: DigestId, confirmed: Moment, postings: List<Id> }
pub data Handout { digest: DigestId, applicant: Id, built: Moment, items: List<Item> }
pub data Item { posting: Posting, searches: List<Id> }
pub data Problem { code: Text, message: Text }

pub fn problem(code: Str, message: Str) -> Reply { :error(Problem { code, message }) }
