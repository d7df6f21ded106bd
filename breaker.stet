// A circuit breaker, which stops a program from calling something that keeps failing.
//
// Get a ticket from `ask`, make the call, and hand the ticket to `record` with the outcome.

pub module

import ./settings as config
import ./tally { Tally }

pub type Settings = config.Settings
pub type InvalidSetting = config.InvalidSetting

// What an outcome says about the health of whatever was called.
pub type Verdict = success | failure

pub type State = closed | open

// Why a call may not be made.
pub type Refusal = open

// What became of a result. Only one that's `counted` changes the breaker.
pub type Receipt = counted | late

// Permission for one call. It can't be copied, so no result counts twice.
pub unique type Ticket<Outcome> { period: Size }

pub type Breaker<Outcome> {
  judge: fn(Outcome) -> Verdict,
  settings: Settings,
  phase: Phase,
  // Counts the changes of state, so that no two periods have the same number.
  period: Size = 0,
}

// A state, with what the breaker has learned since it began.
type Phase = closed(Window) | open

type Window { calls: Size = 0, failures: Tally = Tally.new() }

// Returns a breaker that's closed. `judge` has to be a named function, since it's stored.
pub fn Breaker.new(
  take judge: fn(Outcome) -> Verdict,
  settings: Settings = Settings {},
) -> Breaker<Outcome> fails InvalidSetting {
  if settings.problem() is some(problem) { fail problem }
  Breaker { judge, settings, phase: :closed(Window {}) }
}

pub fn Breaker.state(self) -> State {
  match @phase {
    :closed(_) => :closed
    :open => :open
  }
}

// Asks for permission to make one call.
pub fn Breaker.ask(edit self) -> Ticket<Outcome> fails Refusal {
  if @phase is :open { fail :open }
  Ticket { period: @period }
}

// Hands a ticket back, with the outcome of its call.
pub fn Breaker.record(
  edit self,
  take ticket: Ticket<Outcome>,
  outcome: Outcome,
) -> ignorable Receipt {
  if ticket.period != @period { return :late }

  has_failed = @judge(outcome) is :failure
  if edit @phase is :closed(window) and window.add(has_failed, @settings) { @enter(:open) }
  :counted
}

// Every change of state goes through here, which makes all earlier tickets late.
fn Breaker.enter(edit self, take phase: Phase) {
  @phase = phase
  @period += 1
}

// Counts a result, and returns whether it brought the recent calls to a limit.
fn Window.add(edit self, has_failed: Bool, settings: Settings) -> Bool {
  @calls += 1
  has_failed and @failures.add(@calls, settings.window) >= settings.failure_limit
}
