// The values that clients send. Each one's limit is part of its type, so it's checked once, where
// it's read. The sizes are in bytes.

// The job board's own name for a posting, an applicant or a search. Ids are compared exactly.
pub type Id = Text where is_id(it), "must be 1 to 128 ASCII characters, with no spaces"

// An employer, a title or a location.
pub type Label = Text where 1 <= it.size <= 200, "must be 1 to 200 bytes"

pub type Description = Text where it.size <= 10_000, "must be at most 10000 bytes"
pub type Link = Text where it.size <= 2_000, "must be at most 2000 bytes"

// The board uses one currency and one period for all pay, such as euros a year.
pub type Pay = Int where it >= 0

fn is_id(text: Str) -> Bool {
  1 <= text.size <= 128 and text.bytes.all(c => c is '!'..='~')
}
