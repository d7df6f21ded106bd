// A circuit breaker, which stops a program from calling something that keeps failing.
//
// Get a ticket from `ask`, make the call, and hand the ticket to `record` with the outcome. If you
// never make the call, hand it to `return_unused` instead. The breaker never reads a clock, so each
// step takes the time, as from `Clock.monotonic()`.
//
// If the call can fail, catch that and record it as an outcome. A failure that's passed on before
// `record` drops the ticket, and so does a panic, and then the call isn't counted.

pub module

part proved

// A panic in a shared breaker would end the whole program.
must only panic explicitly

import clock { random_id }
import ./settings as config
import ./slices as sliced { Slices }
import ./trials { Trials }
import ./window { Call, Window }

pub type Settings = config.Settings
pub type SlowCalls = config.SlowCalls
pub type Rates = config.Rates
pub type InvalidSetting = config.InvalidSetting
pub type Counts = sliced.Counts

// What an outcome says about the health of whatever was called.
pub type Verdict = success | failure

// A breaker that's `closed` admits every call, one that's `open` admits none, and one that's
// `half_open` admits a few trials to test recovery.
pub type State = closed | open | half_open

// Why a call may not be made. `open` holds what's left of the cool-down.
pub type Refusal = open(Duration) | trials_taken

Refusal is Shown {
  fn text(self) -> Text {
    match self {
      :open(left) => "the circuit breaker is open for another {left}"
      :trials_taken => "the circuit breaker is waiting for the results of its trials"
    }
  }
}

// What became of a result. One that's `late` has a ticket from before a change of state, and one
// that's `foreign` has another breaker's ticket. Their outcomes are ignored, but a late result
// that's the first to find its round expired makes that final, which reopens the breaker.
pub type Receipt = counted | late | foreign

// Whether a ticket that came back was still good. `late` and `foreign` are as in a `Receipt`.
pub type Acceptance = accepted | late | foreign

// Permission for one call. It can't be copied, so no result counts twice.
pub type Ticket<Outcome> = TicketFor<fn(Outcome) -> Verdict>

// A port can't return a record whose type argument borrows, even if no field holds one. A judge's
// type never borrows, so that stands for the outcome's.
pub unique type TicketFor<Judge> { breaker_id: Int, period: Size, issued_at: MonotonicTime }

// It can't be copied, since a copy would have the same id, and its tickets would count here.
pub unique type Breaker<Outcome> {
  id: Int,
  judge: fn(Outcome) -> Verdict,
  settings: Settings,
  phase: Phase,
  // The results of the latest closed period, if there are rates. They're kept until the next one
  // begins, to explain the opening.
  slices: Slices?,
  // Counts the changes of state, so that no two periods have the same number.
  period: Size = 0,
  latest: MonotonicTime = MonotonicTime.distant_past(),
}
  claim @settings.problem() is none
  claim @allows(@phase)
  claim @slices?.rates == @settings.rates
  claim if @slices is some(slices) { slices.latest <= @latest }
  claim every method {
    @id == old @id and @settings == old @settings and identical(@judge, old @judge)
  }
  // Its memory doesn't grow with the number of calls.
  claim every pub method {
    if (old self).stores_less_than_limits() { @stores_less_than_limits() }
  }

// A state, with what the breaker has learned since it began. `open` holds when it began.
type Phase = closed(Window) | open(MonotonicTime) | half_open(Trials)

// Returns a breaker that's closed, and draws an id that tells its tickets from any other's.
// `judge` has to be a named function, since it's stored.
// Both ways to make one are `inline`, so that settings that are off can be compiled out. Without
// that, test/large.stet takes about 1.15 times as long.
pub inline fn Breaker.new(
  take judge: fn(Outcome) -> Verdict,
  settings: Settings = Settings {},
) -> Breaker<Outcome> fails InvalidSetting uses Random.bytes {
  claim succeeds == settings.is_valid()
  claim if fails InvalidSetting(setting) { not settings.meets_requirement(setting) }
  claim if succeeds {
    identical(result.judge, old judge) and result.is_new(settings)
  }

  // No test could notice ids that are merely too likely to be the same.
  claim if succeeds {
    any random_id(choices) returned drawn { choices >= 1 << 62 and result.id == drawn }
  }

  Breaker.with_id(random_id(Int.max_value()), judge, settings)
}

// Like `new`, but needs no random numbers. Breakers that are given the same id may count each
// other's tickets, so give each its own, even one that replaces another.
pub inline fn Breaker.with_id(
  id: Int,
  take judge: fn(Outcome) -> Verdict,
  settings: Settings = Settings {},
) -> Breaker<Outcome> fails InvalidSetting {
  // Every valid choice is accepted, and a refusal names a setting that really is wrong.
  claim succeeds == settings.is_valid()
  claim if fails InvalidSetting(setting) { not settings.meets_requirement(setting) }
  claim if succeeds {
    result.id == id and identical(result.judge, old judge) and result.is_new(settings)
  }

  if settings.problem() is some(problem) { fail problem }
  Breaker { id, judge, settings, phase: :closed(Window.new()), slices: empty_slices(settings) }
}

// Returns the state that `ask` would find at this time.
pub fn Breaker.state(self, now: MonotonicTime) -> State {
  claim (result == :closed) == (@phase is :closed(_))
  claim (result == :open) == @is_cooling_down(max(now, @latest))

  time = @time_for(now)
  since = match @phase {
    :closed(_) => return :closed
    :open(opened_at) => opened_at
    :half_open(_) => @trial_expired_at(time) else return :half_open
  }

  if @cool_down_left(since, time) > 0s { :open } else { :half_open }
}

// Returns the numbers that the rates go by at this time, or none if there are no rates. From an
// opening until the breaker closes, they stay as they were just after the result that opened it.
pub fn Breaker.recent(self, now: MonotonicTime) -> Counts? {
  claim (result is none) == (@settings.rates is none)
  claim if result is some(counts) and @slices is some(slices) {
    counts.as_spec()
      == slices.counts_at(if @state(now) == :closed { max(now, @latest) } else { slices.latest })
  }

  slices = try @slices
  slices.recent(if @phase is :closed(_) { @time_for(now) } else { slices.latest })
}

// Asks for permission to make one call.
pub fn Breaker.ask(edit self, now: MonotonicTime) -> Ticket<Outcome> fails Refusal {
  spec before = old self
  spec time_asked = max(now, before.latest)

  claim @latest == time_asked and @state(now) == before.state(now)
  claim identical(@slices, before.slices)
  claim match before.state(now) {
    :closed => succeeds and @period == before.period and identical(@phase, before.phase)
    :open => fails :open(_)
    :half_open => if before.is_round_full(time_asked) {
      fails :trials_taken and @period == before.period and identical(@phase, before.phase)
    } else {
      succeeds and @has_admitted_trial(before)
    }
  }

  claim if succeeds {
    result.breaker_id == @id and result.period == @period and result.issued_at == time_asked
  }

  // A caller who waits for the time that's left in a refusal finds the cool-down just over.
  claim if fails :open(left) {
    0s < left <= @settings.cool_down and every later: MonotonicTime {
      if later >= time_asked { (@state(later) == :open) == (later - time_asked < left) }
    }
  }

  // A refusal doesn't put off the end of the cool-down, or a trial's expiry.
  claim if fails {
    every later: MonotonicTime {
      if later >= time_asked { @state(later) == before.state(later) }
    }
  }

  // Nobody is locked out for good, whatever became of the trials.
  claim if (now - before.latest).micros()
      >= @settings.trial_timeout.micros() + @settings.cool_down.micros() {
    succeeds
  }

  time = @time_for(now)
  if @trial_expired_at(time) is some(expiry) { @enter(:open, expiry) }
  @latest = time

  if @phase is :open(since) {
    left = @cool_down_left(since, time)
    if left > 0s { fail :open(left) }
    @enter(:half_open, time)
  }

  if edit @phase is :half_open(trials) and not trials.admit(time, @settings.trials) {
    fail :trials_taken
  }

  TicketFor { breaker_id: @id, period: @period, issued_at: time }
}

// Hands a ticket back, with the outcome of its call.
pub fn Breaker.record(
  edit self,
  take ticket: Ticket<Outcome>,
  outcome: Outcome,
  now: MonotonicTime,
) -> ignorable Receipt {
  spec before = old self
  spec time_back = max(now, before.latest)
  spec seen = Call {
    has_failed: before.judge(outcome) == :failure,
    is_slow: before.settings.slow_calls is some(slow)
      and now - (old ticket).issued_at >= slow.duration,
  }

  claim as_acceptance(result) == before.answer_to(ticket, time_back)

  // A round is only decided by tickets that match a trial that's still out.
  claim if result == :counted and before.phase is :half_open(trials) {
    trials.pending.has(ticket.issued_at)
  }

  // A result that isn't counted has no effect, though a trial's may be the first to find an expiry.
  claim if result == :counted {
    @latest == time_back
      and @has_counted(before, seen, ticket.issued_at)
      and @has_updated_slices(before, seen)
  } else if result == :late and ticket.period == before.period {
    @has_only_expired(before)
  } else {
    identical(self, before)
  }

  claim if result != :counted {
    every later: MonotonicTime {
      if later >= time_back { @state(later) == before.state(later) }
    }
  }

  // A good call never opens it.
  claim if not seen.has_failed and not seen.is_slow and @state(now) == :open {
    before.state(now) == :open
  }

  match @accept_or_reopen(ticket, now) {
    :accepted => {}
    :late => return :late
    :foreign => return :foreign
  }

  call = @judge_call(outcome, ticket.issued_at, now)
  match @phase {
    :closed(_) => @count_call(call)
    :open(_) => never
    :half_open(_) => @count_trial(call, ticket.issued_at)
  }

  :counted
}

// Hands back a ticket whose call was never made. It counts as no call, and if it was for a trial,
// the next caller can have its place.
pub fn Breaker.return_unused(
  edit self,
  take ticket: Ticket<Outcome>,
  now: MonotonicTime,
) -> ignorable Acceptance {
  spec before = old self
  spec time_back = max(now, before.latest)

  claim result == before.answer_to(ticket, time_back)
  claim if result == :accepted {
    @latest == time_back and @has_only_freed(before, ticket.issued_at)
  } else if result == :late and ticket.period == before.period {
    @has_only_expired(before)
  } else {
    identical(self, before)
  }

  // A call that nobody made neither opens nor closes it, and the rates never see it.
  claim @state(now) == before.state(now) and identical(@slices, before.slices)

  acceptance = @accept_or_reopen(ticket, now)
  if acceptance == :accepted and edit @phase is :half_open(trials) {
    trials.withdraw(ticket.issued_at)
  }

  acceptance
}

// The steps below that are `inline` are so for speed. Without it, test/large.stet or
// test/large_rates.stet does 10% to 20% more work.

// Checks a ticket that has come back, and moves the time along if it's still good. If a trial in
// the ticket's own round has expired, this reopens the breaker instead, and the ticket is late.
inline fn Breaker.accept_or_reopen(
  edit self,
  ticket: Ticket<Outcome>,
  now: MonotonicTime,
) -> Acceptance {
  if ticket.breaker_id != @id { return :foreign }
  if ticket.period != @period { return :late }

  // An expiry ends the period even if no `ask` has noticed it yet. It has to be stored, or a result
  // with an earlier time could still count in a round that this one was told is over.
  time = @time_for(now)
  if @trial_expired_at(time) is some(expiry) {
    @enter(:open, expiry)
    return :late
  }

  if not @could_have_issued(ticket) { return :foreign }

  @latest = time
  :accepted
}

// A ticket that has this period's number, but that it didn't issue, is from a breaker that was
// given the same id.
fn Breaker.could_have_issued(self, ticket: Ticket<Outcome>) -> Bool {
  match @phase {
    :closed(_) => true
    :open(_) => false
    :half_open(trials) => trials.pending.has(ticket.issued_at)
  }
}

inline fn Breaker.judge_call(
  self,
  outcome: Outcome,
  issued_at: MonotonicTime,
  now: MonotonicTime,
) -> Call {
  Call {
    has_failed: @judge(outcome) is :failure,
    // This goes by the caller's own time, so a wait to hand the ticket back doesn't make it slow.
    is_slow: @settings.slow_calls is some(slow) and now - issued_at >= slow.duration,
  }
}

// Counts a closed breaker's result, and opens it if that reaches a limit.
inline fn Breaker.count_call(edit self, call: Call) {
  proved require @phase is :closed(_)

  :closed(window) = edit @phase else never
  var has_reached_limit = window.add(call, @latest, @settings)
  if edit @slices is some(slices) and slices.add(call, @latest) { has_reached_limit = true }
  if has_reached_limit { @enter(:open, @latest) }
}

// Counts a trial's result. A bad one reopens the breaker, and the round's last good one closes it.
inline fn Breaker.count_trial(edit self, call: Call, issued_at: MonotonicTime) {
  proved require @phase is :half_open(round) and round.pending.has(issued_at)

  :half_open(trials) = edit @phase else never
  if call.has_failed or call.is_slow {
    @enter(:open, @latest)
  } else if trials.passed + 1 == @settings.trials {
    @enter(:closed, @latest)
  } else {
    trials.pass(issued_at)
  }
}

// Every change of state goes through here, which makes all earlier tickets late. `time` is when the
// change happened, so after an expiry it doesn't matter who noticed it, or when.
inline fn Breaker.enter(edit self, state: State, time: MonotonicTime) {
  proved require time >= @latest

  @period += 1
  @latest = time
  @phase = match state {
    :closed => :closed(Window.new())
    :open => :open(time)
    :half_open => :half_open(Trials.new())
  }

  if state == :closed { @slices = empty_slices(@settings) }
}

fn empty_slices(settings: Settings) -> Slices? {
  proved require settings.problem() is none

  Slices.new(try settings.rates)
}

// Callers that share a breaker may read the clock in one order and reach it in another, so an
// earlier time counts as the latest one that the breaker has seen.
fn Breaker.time_for(self, now: MonotonicTime) -> MonotonicTime { max(now, @latest) }

fn Breaker.trial_expired_at(self, time: MonotonicTime) -> MonotonicTime? {
  :half_open(trials) = @phase else return none
  trials.expired_at(time, @settings.trial_timeout)
}

fn Breaker.cool_down_left(self, since: MonotonicTime, time: MonotonicTime) -> Duration {
  @settings.cool_down - (time - since)
}

// The claims are written in terms of these definitions, which are never compiled.

// The rules about time start from `latest`, so it mustn't be ahead of any time that a caller has.
spec fn Breaker.is_new(self, settings: Settings) -> Bool {
  @settings == settings
    and @phase is :closed(window)
    and window.is_empty()
    and (if @slices is some(slices) { slices.is_new() })
    and @stores_less_than_limits()
    and every now: MonotonicTime { @latest <= now }
}

// Whether this is `before` with one more trial, which joins the round if one is still going on.
spec fn Breaker.has_admitted_trial(self, before: Breaker<Outcome>) -> Bool {
  :half_open(trials) = @phase else return false
  if before.phase is :half_open(earlier) and not before.has_expired_trial(@latest) {
    @period == before.period
      and trials.passed == earlier.passed
      and trials.pending == earlier.pending + [@latest]
  } else {
    @period > before.period and trials.passed == 0 and trials.pending == [@latest]
  }
}

// What a ticket is told if it comes back at this time, whether it has a result or is unused.
spec fn Breaker.answer_to(self, ticket: Ticket<Outcome>, time: MonotonicTime) -> Acceptance {
  if ticket.breaker_id != @id { return :foreign }
  if ticket.period != @period or @has_expired_trial(time) { return :late }
  match @phase {
    :closed(_) => :accepted
    :open(_) => :foreign
    :half_open(trials) => if trials.pending.has(ticket.issued_at) { :accepted } else { :foreign }
  }
}

spec fn as_acceptance(receipt: Receipt) -> Acceptance {
  match receipt {
    :counted => :accepted
    :late => :late
    :foreign => :foreign
  }
}

// Whether this is `before` with one more result.
spec fn Breaker.has_counted(
  self,
  before: Breaker<Outcome>,
  call: Call,
  issued_at: MonotonicTime,
) -> Bool {
  is_same_period = @period == before.period
  has_opened = @period > before.period and @phase is :open(since) and since == @latest
  match before.phase {
    :closed(earlier) => if earlier.reaches_limit_with(call, @latest, @settings)
        or before.reaches_rate_with(call, @latest) {
      has_opened
    } else {
      is_same_period
        and @phase is :closed(window)
        and window.has_added(earlier, call, @latest, @settings)
    }
    :open(_) => false
    :half_open(earlier) => if call.has_failed or call.is_slow {
      has_opened
    } else if earlier.passed + 1 == @settings.trials {
      @period > before.period and @phase is :closed(window) and window.is_empty()
    } else {
      is_same_period and @phase is :half_open(trials) and trials.has_passed(earlier, issued_at)
    }
  }
}

// Whether one more result would trip a rate.
spec fn Breaker.reaches_rate_with(self, call: Call, time: MonotonicTime) -> Bool {
  @slices is some(slices) and slices.counts_at(time).with_call(call).trips(call, slices.rates)
}

// The rates only take in a result that's counted while it's closed, and start again as it closes.
spec fn Breaker.has_updated_slices(self, before: Breaker<Outcome>, call: Call) -> Bool {
  if @slices is some(slices) and before.slices is some(earlier) {
    if before.phase is :closed(_) {
      slices.has_added(earlier, call, @latest)
        and slices.counts_at(@latest) == earlier.counts_at(@latest).with_call(call)
    } else if @phase is :closed(_) {
      slices.is_new()
    } else {
      identical(slices, earlier)
    }
  }
}

// Whether this is `before` but for its latest time, and for the freed place if the ticket was a
// trial's.
spec fn Breaker.has_only_freed(self, before: Breaker<Outcome>, issued_at: MonotonicTime) -> Bool {
  @period == before.period and identical(@slices, before.slices) and match before.phase {
    :closed(_) => identical(@phase, before.phase)
    :open(_) => false
    :half_open(earlier) => @phase is :half_open(trials) and trials.has_withdrawn(earlier, issued_at)
  }
}

// Whether this is `before` at the moment that its oldest trial expired.
spec fn Breaker.has_only_expired(self, before: Breaker<Outcome>) -> Bool {
  before.phase is :half_open(trials)
    and trials.pending.first() is some(oldest)
    and @latest - oldest == @settings.trial_timeout
    and @period > before.period
    and @phase is :open(since)
    and since == @latest
    and identical(@slices, before.slices)
}

// Whether a phase fits the settings, and holds no time later than the latest, and no trial that had
// expired by then.
spec fn Breaker.allows(self, phase: Phase) -> Bool {
  match phase {
    :closed(window) => window.is_valid_at(@latest, @settings)
    :open(since) => since <= @latest
    :half_open(trials) => trials.admitted() <= @settings.trials
      and trials.passed < @settings.trials
      and every admitted_at in trials.pending {
        0s <= @latest - admitted_at < @settings.trial_timeout
      }
  }
}

spec fn Breaker.stores_less_than_limits(self) -> Bool {
  if @phase is :closed(window) { window.stores_less_than_limits(@settings) }
}

spec fn Breaker.has_expired_trial(self, time: MonotonicTime) -> Bool {
  @phase is :half_open(trials)
    and any admitted_at in trials.pending { time - admitted_at >= @settings.trial_timeout }
}

// Whether less than a cool-down has passed since the breaker opened, or since a trial first
// expired.
spec fn Breaker.is_cooling_down(self, time: MonotonicTime) -> Bool {
  match @phase {
    :closed(_) => false
    :open(since) => time - since < @settings.cool_down
    :half_open(trials) => @has_expired_trial(time) and every admitted_at in trials.pending {
      time - admitted_at - @settings.trial_timeout < @settings.cool_down
    }
  }
}

spec fn Breaker.is_round_full(self, time: MonotonicTime) -> Bool {
  @phase is :half_open(trials)
    and trials.admitted() == @settings.trials
    and not @has_expired_trial(time)
}
