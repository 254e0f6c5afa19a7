// Builds the replies that show what's stored.
import ./fields { Id }
import ./protocol { Profile }
import ./state { State }

pub fn profile(state: State, applicant: Id) -> Profile {
  Profile {
    is_subscribed: state.outbox.applicant(applicant).is_subscribed,
    searches: Map.of(state.searches.of(applicant), ((name, saved)) => (name, saved.search)),
  }
}
