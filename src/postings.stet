// The job postings. A posting is never edited or removed, so a digest only has to keep its id.
import json { Json }
import server/store
import ./fields { Description, Id, Label, Link, Pay }
import ./rejection { Rejection }

// A posting as the board sends it.
pub data Posting is Json {
  id: Id,
  employer: Label,
  title: Label,
  location: Label,
  pay: Pay? = none,
  description: Description = "",
  link: Link = "",
}

// Postings are numbered from 1, in the order that they arrive.
pub type PostingNumber = Int

pub data Archived { number: PostingNumber, posting: Posting }

pub type Postings { pub readonly archive: store.Table<Id, Archived, store.OnDisk> = store.Table() }

pub Postings is store.Tables

pub fn Postings.new() -> Postings { Postings {} }

// Sending the same posting again changes nothing, so the board can retry.
pub fn Postings.add(edit self, posting: Posting) {
  if @archive.get(posting.id) is some(earlier) {
    if earlier.posting != posting { fail Rejection.conflict }
    return
  }

  @archive.insert(posting.id, Archived { number: @archive.size() + 1, posting })
}
