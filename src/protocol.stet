// The requests and replies. Each is a JSON object on one line, and README.md describes them.
import json { Json }
import ./criteria { Search }
import ./fields { Id }
import ./postings { Posting, Vacancy }

// ## Requests

pub type Request =
  | post(Posting)
  | close(ForPosting)
  | subscribe(ForApplicant)
  | unsubscribe(ForApplicant)
  | save_search(SaveSearch)
  | remove_search(ForSearch)
  | profile(ForApplicant)

pub Request is Json { tag = :member("op") }

pub data ForPosting { id: Id }
pub data ForApplicant { applicant: Id }
pub data ForSearch { applicant: Id, name: Id }
pub data SaveSearch { applicant: Id, name: Id, search: Search }

// ## Replies

pub type Reply = ok | posted(Posted) | profile(Profile) | error(Problem)

pub Reply is Json { tag = :member("reply") }

pub data Posted { vacancy: Vacancy, is_repost: Bool }
pub data Profile { is_subscribed: Bool, searches: Map<Id, Search> }
pub data Problem { code: Text, message: Text }

pub fn problem(code: Str, message: Str) -> Reply { :error(Problem { code, message }) }
