// Only this module may edit its tables. These let src/state.tests break the rules on purpose.
import ./state { State }

pub fn raw_applicants(
  edit state: State,
) -> edit store.Table<Id, Applicant, store.InMemory, ApplicantIndexes> {
  state.outbox.applicants
}

pub fn raw_digests(
  edit state: State,
) -> edit store.Table<DigestId, Digest, store.OnDisk, DigestIndexes> {
  state.outbox.digests
}

pub fn raw_given(edit state: State) -> edit store.Table<(Id, Vacancy), DigestId, store.OnDisk> {
  state.outbox.given
}
