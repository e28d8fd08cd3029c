// Measures what planning early gains at one station, against a screen that stays blank until each
// ticket is confirmed.
import ./bar { Plan }
import ./menu { Ticket }

// Many waits can add up to more than a Duration holds, and that would clamp them silently.
pub type Microseconds = i128

pub type Score {
  pub readonly confirmed: Int = 0,
  pub readonly granted: Int = 0,
  pub readonly sold_out: Int = 0,
  pub readonly reversals: Int = 0,
  pub readonly saved: Microseconds = 0,
  pub readonly misled: Microseconds = 0,  // the time that plans were shown before being reversed
  shown_since: Map<Ticket, Duration> = Map(),
}

pub fn Score.new() -> Score { Score {} }

pub fn Score.plan(edit self, now: Duration, ticket: Ticket) { @shown_since[ticket] = now }

pub fn Score.reverse(edit self, now: Duration, ticket: Ticket) {
  edit since = @shown_since.get(ticket) else panic("only a plan that was shown is reversed")
  @reversals += 1
  @misled += (now - since).micros()
  since = now
}

// Returns the time saved, which is how long the screen has been showing a drink's very plan.
pub fn Score.confirm(edit self, now: Duration, plan: Plan) -> Duration {
  // A ticket that's first heard of as it's confirmed has never been shown.
  since = @shown_since.swap_remove(plan.ticket) else now
  @confirmed += 1
  if plan.allocation is :short(_) { @sold_out += 1 }
  if plan.allocation is not :granted(_) { return 0s }

  @granted += 1
  @saved += (now - since).micros()
  now - since
}
