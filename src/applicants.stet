// One applicant's subscription.
import server/store

pub type Applicant { pub readonly is_subscribed: Bool = true }

pub Applicant is store.Row

pub fn Applicant.new() -> Applicant { Applicant {} }

pub fn Applicant.subscribe(edit self) { @is_subscribed = true }

pub fn Applicant.unsubscribe(edit self) { @is_subscribed = false }
