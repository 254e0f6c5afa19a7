// The stored data, and what always holds of it.
part store_rules

import server/saved_state
import server/store
import ./applicants { Applicant, DigestId }
import ./fields { Id }
import ./outbox { Digest, Entry, Outbox }
import ./posting { Archived, is_same_job, PostingNumber, Vacancy }
import ./postings { Postings }
import ./progress { Progress }
import ./searches { Searches }

pub type State {
  pub postings: Postings = Postings(),
  pub searches: Searches = Searches(),
  pub outbox: Outbox = Outbox(),
  pub progress: Progress = Progress {},
  pub row_bytes: Int = 0,  // about how much memory the rows take, as src/memory.stet counts it
}

pub State is store.Tables

pub const database = saved_state.Database<State>.new()

pub fn State.new() -> State { State {} }

// What's true of a new store after any series of changes. It's proved, and never runs.
pub spec fn State.is_valid(self) -> Bool {
  @postings.is_valid()
    and @searches.is_valid()
    and @outbox.is_valid()
    and @has_valid_digests()
    and @repeats_no_job()
    and @sets_aside_fairly()
    and @has_owners_of_searches()
}

pub spec fn State.has_owners_of_searches(self) -> Bool {
  every key: (Id, Id) {
    if @searches.saved.row(key) is not none { @outbox.is_known(key.0) }
  }
}

pub spec fn State.has_valid_digests(self) -> Bool {
  every id: DigestId {
    if @outbox.digests.row(id) is some(digest) { are_varied(@postings, digest.entries) }
  }
}

pub spec fn State.repeats_no_job(self) -> Bool {
  every applicant: Id {
    every a: Id {
      every b: Id {
        if a != b and @outbox.was_sent(applicant, a) and @outbox.was_sent(applicant, b) {
          not @postings.are_same_job(a, b)
        }
      }
    }
  }
}

// The applicant's search of this name matches this open posting, which came after the search was
// first saved, and they haven't been given its vacancy.
pub spec fn State.is_owed(self, applicant: Id, name: Id, number: PostingNumber) -> Bool {
  @searches.saved.row((applicant, name)) is some(saved)
    and @postings.open.row(number) is some(listing)
    and number > saved.after
    and saved.criteria.accepts(listing)
    and not @was_given(applicant, listing.vacancy)
}

pub spec fn State.was_given(self, applicant: Id, vacancy: Vacancy) -> Bool {
  @outbox.was_given(applicant, vacancy, @postings.jobs.vacancies)
}

pub spec fn State.is_owed_nothing(self, applicant: Id) -> Bool {
  every name: Id {
    every number: PostingNumber { not @is_owed(applicant, name, number) }
  }
}

// An applicant is out of the mailers' queue only while there's nothing to send them.
pub spec fn State.sets_aside_fairly(self) -> Bool {
  every id: Id {
    if @outbox.is_caught_up(id) { @is_owed_nothing(id) }
  }
}

// What no later merge can change: there are one to ten stored postings, no two were stored with one
// vacancy, and no three came under one name.
pub spec fn are_varied(board: Postings, entries: [Entry]) -> Bool {
  1 <= entries.size <= 10
    and every entry in entries {
      board.archive.row(entry.posting) is some(stored) and stored.vacancy == entry.vacancy
    }
    and every k in 0..entries.size {
      every j in 0..k { entries[j].vacancy != entries[k].vacancy }
    }
    and no_three_share_a_name(board, entries)
}

spec fn no_three_share_a_name(board: Postings, entries: [Entry]) -> Bool {
  every k in 0..entries.size {
    every j in 0..k {
      every i in 0..j {
        board.name_on(entries[i].posting) != board.name_on(entries[k].posting)
          or board.name_on(entries[j].posting) != board.name_on(entries[k].posting)
      }
    }
  }
}

pub spec fn no_three_share_an_employer(board: Postings, entries: [Entry]) -> Bool {
  every k in 0..entries.size {
    every j in 0..k {
      every i in 0..j {
        board.employer_of(entries[i].posting) != board.employer_of(entries[k].posting)
          or board.employer_of(entries[j].posting) != board.employer_of(entries[k].posting)
      }
    }
  }
}

// No applicant gets the same employer's name with the same wording or reference in two digests, or
// twice in one.
pub proof fn no_job_comes_twice(state: State, a: DigestId, i: Size, b: DigestId, j: Size) {
  require state.is_valid(), a != b or i != j

  claim if state.outbox.digests.row(a) is some(first)
      and state.outbox.digests.row(b) is some(second)
      and first.applicant == second.applicant
      and i < first.entries.size
      and j < second.entries.size {
    state.postings.archive.row(first.entries[i].posting) is some(x)
      and state.postings.archive.row(second.entries[j].posting) is some(y)
      and not is_same_job(x.posting, y.posting)
  }
}

pub proof fn new_state_is_valid() { claim State().is_valid() }

// The rows that the upgrade has passed follow the current rules. Unlike `is_valid`, this is true of
// whatever an earlier build saved, and every change is proved to keep it.
pub spec fn State.has_true_progress(self) -> Bool {
  stage = @progress.next_stage()
  every id: Id {
    if stage.is_past_posting(id) { @postings.is_recognized(id) }
  }
    and every number: PostingNumber {
      if stage.is_past_listing(number) { @postings.has_fresh_listing(number) }
    }
    and every key: (Id, Id) {
      if stage.is_past_search(key) { @searches.has_fresh_criteria(key) }
    }
}

pub proof fn any_old_data_has_true_progress(state: State) {
  claim if state.progress.edition < progress.edition { state.has_true_progress() }
}

// Every open posting and saved search follows the current rules.
pub spec fn State.is_upgraded(self) -> Bool {
  @has_true_progress() and @progress.next_stage() is :done
}
