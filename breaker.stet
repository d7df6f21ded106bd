// A circuit breaker, which stops a program from calling something that keeps failing.
//
// Get a ticket from `ask`, make the call, and hand the ticket to `record` with the outcome. The
// breaker never reads a clock, so each step takes the time, as from `Clock.monotonic()`.

pub module

import ./settings as config
import ./trials { Trials }
import ./window { Call, Window }

pub type Settings = config.Settings
pub type SlowCalls = config.SlowCalls
pub type InvalidSetting = config.InvalidSetting

// What an outcome says about the health of whatever was called.
pub type Verdict = success | failure

// A breaker that's `closed` admits every call, one that's `open` admits none, and one that's
// `half_open` admits a few trials to test recovery.
pub type State = closed | open | half_open

// Why a call may not be made. `open` holds what's left of the cool-down.
pub type Refusal = open(Duration) | trials_taken

Refusal is Shown {
  fn text(self) -> Text {
    match self {
      :open(left) => "the circuit breaker is open for another {left}"
      :trials_taken => "the circuit breaker is waiting for the results of its trials"
    }
  }
}

// What became of a result. Only one that's `counted` changes the breaker.
// One that's `late` has a ticket from before a change of state, and one that's `foreign` has
// another breaker's ticket.
pub type Receipt = counted | late | foreign

// Permission for one call. It can't be copied, so no result counts twice.
pub unique type Ticket<Outcome> { breaker_id: Int, period: Size, issued_at: MonotonicTime }

pub type Breaker<Outcome> {
  id: Int,
  judge: fn(Outcome) -> Verdict,
  settings: Settings,
  phase: Phase,
  // Counts the changes of state, so that no two periods have the same number.
  period: Size = 0,
  latest: MonotonicTime = MonotonicTime.distant_past(),
}
  claim if @phase is :closed(window) { window.is_valid_at(@latest, @settings) }

// A state, with what the breaker has learned since it began. `open` holds when it began.
type Phase = closed(Window) | open(MonotonicTime) | half_open(Trials)

// Returns a breaker that's closed. `judge` has to be a named function, since it's stored.
// Breakers with the same type of outcome can only tell their tickets apart if their ids differ.
pub fn Breaker.new(
  take judge: fn(Outcome) -> Verdict,
  settings: Settings = Settings {},
  id: Int = 0,
) -> Breaker<Outcome> fails InvalidSetting {
  if settings.problem() is some(problem) { fail problem }
  Breaker { id, judge, settings, phase: :closed(Window.new()) }
}

// Returns the state that `ask` would find at this time.
pub fn Breaker.state(self, now: MonotonicTime) -> State {
  time = @time_for(now)
  since = match @phase {
    :closed(_) => return :closed
    :open(opened_at) => opened_at
    :half_open(_) => @trial_expired_at(time) else return :half_open
  }

  if @cool_down_left(since, time) > 0s { :open } else { :half_open }
}

// Asks for permission to make one call.
pub fn Breaker.ask(edit self, now: MonotonicTime) -> Ticket<Outcome> fails Refusal {
  time = @time_for(now)
  @latest = time

  // The cool-down runs from the expiry, so it doesn't matter when anyone noticed it.
  if @trial_expired_at(time) is some(expiry) { @enter(:open(expiry)) }

  if @phase is :open(since) {
    left = @cool_down_left(since, time)
    if left > 0s { fail :open(left) }
    @enter(:half_open(Trials.new()))
  }

  if edit @phase is :half_open(trials) and not trials.admit(time, @settings.trials) {
    fail :trials_taken
  }

  Ticket { breaker_id: @id, period: @period, issued_at: time }
}

// Hands a ticket back, with the outcome of its call.
pub fn Breaker.record(
  edit self,
  take ticket: Ticket<Outcome>,
  outcome: Outcome,
  now: MonotonicTime,
) -> ignorable Receipt {
  if ticket.breaker_id != @id { return :foreign }

  // An expiry ends the period even if no `ask` has noticed it yet.
  time = @time_for(now)
  if ticket.period != @period or @trial_expired_at(time) is not none { return :late }
  if not @could_have_issued(ticket) { return :foreign }

  @latest = time
  call = Call {
    has_failed: @judge(outcome) is :failure,
    // This goes by the caller's own time, so a wait to hand the ticket back doesn't make it slow.
    is_slow: @settings.slow_calls is some(slow) and now - ticket.issued_at >= slow.duration,
  }

  match edit @phase {
    :closed(window) => if window.add(call, time, @settings) { @enter(:open(time)) }
    :open(_) => never
    :half_open(trials) => {
      if call.has_failed or call.is_slow {
        @enter(:open(time))
      } else {
        trials.pass(ticket.issued_at)
        if trials.passed == @settings.trials { @enter(:closed(Window.new())) }
      }
    }
  }

  :counted
}

// A ticket that has this period's number, but that it didn't issue, is from a breaker with the same
// id.
fn Breaker.could_have_issued(self, ticket: Ticket<Outcome>) -> Bool {
  match @phase {
    :closed(_) => true
    :open(_) => false
    :half_open(trials) => trials.pending.has(ticket.issued_at)
  }
}

// Callers that share a breaker may read the clock in one order and reach it in another, so an
// earlier time counts as the latest one that the breaker has seen.
fn Breaker.time_for(self, now: MonotonicTime) -> MonotonicTime { max(now, @latest) }

fn Breaker.trial_expired_at(self, time: MonotonicTime) -> MonotonicTime? {
  :half_open(trials) = @phase else return none
  trials.expired_at(time, @settings.trial_timeout)
}

fn Breaker.cool_down_left(self, since: MonotonicTime, time: MonotonicTime) -> Duration {
  @settings.cool_down - (time - since)
}

// Every change of state goes through here, which makes all earlier tickets late.
fn Breaker.enter(edit self, take phase: Phase) {
  proved require if phase is :closed(window) { window.is_valid_at(@latest, @settings) }

  @phase = phase
  @period += 1
}
