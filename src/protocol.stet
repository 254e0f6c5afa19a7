// The requests and replies. Each is a JSON object on one line, and README.md describes them.
import json { Json }
import ./fields { Id }
import ./postings { Posting, Vacancy }

pub type Request = post(Posting) | close(ForPosting)

pub Request is Json { tag = :member("op") }

pub data ForPosting { id: Id }

pub type Reply = ok | posted(Posted) | error(Problem)

pub Reply is Json { tag = :member("reply") }

pub data Posted { vacancy: Vacancy, is_repost: Bool }
pub data Problem { code: Text, message: Text }

pub fn problem(code: Str, message: Str) -> Reply { :error(Problem { code, message }) }
