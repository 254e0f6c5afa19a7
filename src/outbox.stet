// The applicants' subscriptions.
import server/store
import ./applicants { Applicant }
import ./fields { Id }
import ./rejection { Rejection }

pub type Outbox { pub readonly applicants: store.Table<Id, Applicant> = store.Table() }

pub Outbox is store.Tables

pub fn Outbox.new() -> Outbox { Outbox {} }

// ## Applicants

pub fn Outbox.applicant(self, id: Id) -> Applicant {
  @applicants.get(id) else fail Rejection.no_applicant
}

// Adds the applicant if they're new.
pub fn Outbox.subscribe(edit self, id: Id, now: Moment) {
  if not @applicants.update(id, applicant => applicant.subscribe()) {
    @applicants.insert(id, Applicant(now))
  }
}

pub fn Outbox.unsubscribe(edit self, id: Id) {
  if not @applicants.update(id, applicant => applicant.unsubscribe()) {
    fail Rejection.no_applicant
  }
}
