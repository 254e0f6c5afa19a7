// How far the stored data has been brought up to this build's rules. src/upgrade.stet does that.
import server/store
import ./fields { Id }
import ./posting { PostingNumber }

// The edition of the rules that turn a posting into a listing and fingerprints, and a search into
// criteria, and that count their memory. Add one whenever any of those changes for any input.
pub const edition = 7

// The tables are gone through in this order, and each case has the last key that's been done.
pub type Stage =
  | employers(Text?)
  | fingerprints(Id?)
  | listings(PostingNumber?)
  | searches((Id, Id)?)
  | applicants(Id?)
  | compact_and_count  // The log is rewritten, and the memory that the rows take is counted.
  | done

pub Stage is store.Row { compact_and_count as "compaction" }

// The defaults are for the builds that didn't record this.
pub data Progress { edition: Int = 0, stage: Stage = :done }

pub spec fn Stage.is_past_posting(self, id: Id) -> Bool {
  match self {
    :employers(_) => false
    :fingerprints(after) => after is some(last) and id <= last
    :listings(_) | :searches(_) | :applicants(_) | :compact_and_count | :done => true
  }
}

pub spec fn Stage.is_past_listing(self, number: PostingNumber) -> Bool {
  match self {
    :employers(_) | :fingerprints(_) => false
    :listings(after) => after is some(last) and number <= last
    :searches(_) | :applicants(_) | :compact_and_count | :done => true
  }
}

pub spec fn Stage.is_past_search(self, key: (Id, Id)) -> Bool {
  match self {
    :employers(_) | :fingerprints(_) | :listings(_) => false
    :searches(after) => after is some(last) and key <= last
    :applicants(_) | :compact_and_count | :done => true
  }
}

pub spec fn Stage.is_past_applicant(self, id: Id) -> Bool {
  match self {
    :employers(_) | :fingerprints(_) | :listings(_) | :searches(_) => false
    :applicants(after) => after is some(last) and id <= last
    :compact_and_count | :done => true
  }
}

// Whatever was done toward another edition has to be done again.
pub fn Progress.next_stage(self) -> Stage {
  if @edition == edition { @stage } else { :employers(none) }
}
