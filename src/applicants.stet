// One applicant's subscription, and when a mailer may next be given their digest.
import server/store

// How long a mailer has to confirm a digest, before it's handed out again.
pub const retry_after = 5m

const ms_per_day = 86_400_000

// The number of the UTC day that a moment is in.
pub spec fn day(moment: Moment) -> Int { moment.ms().floor_div(86_400_000) }

pub type DigestId = Text

pub type Phase =
  | waiting            // A digest is built for them once they're due.
  | caught_up          // They're due, but had no unsent match, and none has come since.
  | holding(DigestId)  // This digest has been handed out, and not confirmed.

pub type Applicant {
  pub readonly is_subscribed: Bool = true,
  pub readonly phase: Phase = :waiting,
  pub readonly ready_at: Moment,  // when they're due, or when their held digest is retried
}

pub Applicant is store.Row

pub fn Applicant.new(now: Moment) -> Applicant { Applicant { ready_at: now } }

// Neither of these touches the schedule, so subscribing again doesn't bring a second digest that
// day.
pub fn Applicant.subscribe(edit self) { @is_subscribed = true }

pub fn Applicant.unsubscribe(edit self) { @is_subscribed = false }

// Whether mailers should attend to this applicant, once it's `ready_at`.
pub fn Applicant.is_queued(self) -> Bool { @is_subscribed and @phase is not :caught_up }

pub fn Applicant.catch_up(edit self) {
  require @phase is :waiting

  @phase = :caught_up
}

// Call this when they may have a new match. They go to the back of the queue, so that false alarms
// can't keep the mailers from other applicants.
pub fn Applicant.wake(edit self, now: Moment) {
  if @phase is :caught_up {
    @phase = :waiting
    @ready_at = max(@ready_at, now)
  }
}

// Records a handout, whether it's the digest's first or a retry.
pub fn Applicant.hand_out(edit self, digest: DigestId, now: Moment) {
  require @is_subscribed
  require @phase is :waiting or @phase == :holding(digest)

  @phase = :holding(digest)
  @ready_at = now + retry_after
}

// Records that their digest was confirmed at this time.
pub fn Applicant.confirm(edit self, at: Moment) {
  // They're due at the next midnight.
  claim @ready_at.ms() % 86_400_000 == 0 and at < @ready_at <= at + 24h

  @phase = :waiting
  @ready_at = Moment.from_ms((at.ms().floor_div(ms_per_day) + 1) * ms_per_day)
}

// A held digest and its retry time stay as they are. Any other applicant's turn stays too, unless
// it's overdue and moves up to the present.
pub spec fn keeps_place(was: Applicant?, later: Applicant?, now: Moment) -> Bool {
  before = was else return later is none
  after = later else return false
  if before.phase is :holding(_) {
    return after.phase == before.phase and after.ready_at == before.ready_at
  }

  after.phase is not :holding(_) and before.ready_at <= after.ready_at <= max(before.ready_at, now)
}
