// The requests and replies. Each is a JSON object on one line, and README.md describes them.
import json { Json }
import ./postings { Posting }

pub type Request = post(Posting)

pub Request is Json { tag = :member("op") }

pub type Reply = ok | error(Problem)

pub Reply is Json { tag = :member("reply") }

pub data Problem { code: Text, message: Text }

pub fn problem(code: Str, message: Str) -> Reply { :error(Problem { code, message }) }
