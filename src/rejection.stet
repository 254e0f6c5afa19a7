// Why a request was turned down. The client gets the case's name and its message.
pub table Rejection | message: Str {
  conflict          | "a different posting already has that id"
  no_posting        | "no posting has that id"
  no_applicant      | "no applicant has that id"
  too_many_postings | "the board has to close a posting first"
  too_many_searches | "the applicant has to remove a search first"
  unavailable       | "memory is full, so something has to be removed, or STET_MEMORY raised"
  no_digest         | "no digest has that id"
  confirmed         | "the digest has already been confirmed"
  unsubscribed      | "the applicant has unsubscribed"
  forbidden         | "that request is for another role"
}
