// Builds each request's line, under the name of its `op`. Nothing here sends anything.
import json

fn one_field(op: Str, field: Str, value: Str) -> Text {
  json.object().put("op", op).put(field, value).finish()
}

// The value is already JSON.
fn with_field(request: Str, field: Str, value: Str) -> Text {
  request.strip_suffix("}").map(start => "{start},\"{field}\":{value}}") else panic("not an object")
}

pub fn paying(pay: Int, request: Str) -> Text { with_field(request, "pay", "{pay}") }

pub fn with_reference(reference: Str, request: Str) -> Text {
  with_field(request, "reference", "\"{reference}\"")
}

pub fn sign_in(token: Str) -> Text { one_field("sign_in", "token", token) }

// ## The board's

pub fn post(id: Str, employer: Str, title: Str, location: Str = "Leeds") -> Text {
  json.object()
    .put("op", "post")
    .put("id", id)
    .put("employer", employer)
    .put("title", title)
    .put("location", location)
    .finish()
}

pub fn close(id: Str) -> Text { one_field("close", "id", id) }

pub fn set_pay(id: Str, pay: Int?) -> Text {
  request = one_field("set_pay", "id", id)
  if pay is some(amount) { paying(amount, request) } else { request }
}

pub fn merge_vacancies(id: Str, other: Str) -> Text {
  json.object().put("op", "merge_vacancies").put("id", id).put("other", other).finish()
}

pub fn merge_employers(employer: Str, other: Str) -> Text {
  json.object().put("op", "merge_employers").put("employer", employer).put("other", other).finish()
}

pub fn subscribe(applicant: Str) -> Text { one_field("subscribe", "applicant", applicant) }

pub fn unsubscribe(applicant: Str) -> Text { one_field("unsubscribe", "applicant", applicant) }

pub fn save_search(applicant: Str, name: Str, search: Str) -> Text {
  request = json.object().put("op", "save_search").put("applicant", applicant).put("name", name)
  with_field(request.finish(), "search", search)
}

pub fn remove_search(applicant: Str, name: Str) -> Text {
  json.object().put("op", "remove_search").put("applicant", applicant).put("name", name).finish()
}

pub fn profile(applicant: Str) -> Text { one_field("profile", "applicant", applicant) }

pub fn history(applicant: Str, after: Text? = none) -> Text {
  request = one_field("history", "applicant", applicant)
  if after is some(digest) { with_field(request, "after", "\"{digest}\"") } else { request }
}

// ## A mailer's

pub const next = `{"op":"next"}`

pub fn retry(digest: Str) -> Text { one_field("retry", "digest", digest) }

pub fn confirm(digest: Str) -> Text { one_field("confirm", "digest", digest) }
