// Compares the breaker with a slow model, which remembers every call and lets time pass a second at
// a time. The model shares no code with the breaker.

import breaker {
  Acceptance, Breaker, Counts, Rates, Receipt, Refusal, Settings, SlowCalls, State, Ticket,
}
import random
import ./generators { draw_event, small_settings }
import ./helpers { at, counts, new_breaker }

data Result { time: Int, has_failed: Bool, is_slow: Bool }

// A call stops being current at the next change of state, or when its ticket comes back unused.
data ModelCall { started: Int, is_current: Bool = true, is_back: Bool = false }

data Model {
  settings: Settings,
  state: State = :closed,
  clock: Int = 0,
  changed_at: Int = 0,
  calls: List<ModelCall> = [],
  results: List<Result> = [],
  // The reading just after the last result that it counted while closed.
  last_reading: Counts? = none,
}

fn Model.change_to(edit self, state: State) {
  @state = state
  @changed_at = @clock
  @results = []
  for edit call in @calls { call.is_current = false }
}

fn Model.advance_to(edit self, now: Int) {
  loop {
    is_abandoned = @calls.any(
      call => call.is_current
        and not call.is_back
        and @clock - call.started == @settings.trial_timeout.seconds()
    )
    if @state == :half_open and is_abandoned { @change_to(:open) }
    if @state == :open and @cool_down_left() == 0s { @change_to(:half_open) }
    if @clock >= now { return }
    @clock += 1
  }
}

fn Model.cool_down_left(self) -> Duration { @settings.cool_down - (@clock - @changed_at) * 1s }

fn Model.state_at(self, now: Int) -> State {
  var later = copy self
  later.advance_to(now)
  later.state
}

// Returns the number of the call.
fn Model.ask(edit self, now: Int) -> Int fails Refusal {
  @advance_to(now)
  if @state == :open { fail :open(@cool_down_left()) }
  if @state == :half_open and @calls.count(call => call.is_current) == @settings.trials {
    fail :trials_taken
  }

  @calls.push(ModelCall { started: @clock })
  @calls.size - 1
}

// A ticket that comes back only moves the time along for as long as its call is current.
fn Model.advance_while_current(edit self, number: Int, now: Int) {
  while @calls[number].is_current and @clock < now { @advance_to(@clock + 1) }
}

fn Model.return_unused(edit self, number: Int, now: Int) -> Acceptance {
  @advance_while_current(number, now)
  if not @calls[number].is_current { return :late }

  @calls[number].is_current = false
  :accepted
}

fn Model.record(edit self, number: Int, has_failed: Bool, now: Int) -> Receipt {
  @advance_while_current(number, now)
  if not @calls[number].is_current { return :late }

  @calls[number].is_back = true
  took = (now - @calls[number].started) * 1s
  is_slow = @settings.slow_calls is some(slow) and took >= slow.duration
  @results.push(Result { time: @clock, has_failed, is_slow })
  if @state == :closed {
    @last_reading = @reading_at(@clock)
    if @has_too_many() or @trips_rate(has_failed, is_slow) { @change_to(:open) }
  } else if has_failed or is_slow {
    @change_to(:open)
  } else if @results.size == @settings.trials {
    @change_to(:closed)
  }

  :counted
}

fn Model.has_too_many(self) -> Bool {
  recent = @results.last_items(@settings.window)
    .filter(each => (@clock - each.time) * 1s < (@settings.max_age else forever))
  (@settings.failure_limit is some(limit) and recent.count(each => each.has_failed) >= limit)
    or (@settings.slow_calls is some(slow)
      and slow.limit is some(limit)
      and recent.count(each => each.is_slow) >= limit)
}

fn Model.reading_at(self, now: Int) -> Counts? {
  rates = try @settings.rates
  if @state != :closed { return @last_reading }
  first = @results.first() else return counts(0, 0, 0)

  // It steps to the end of the current slice, and then back over those that are recent.
  var end = first.time
  while end <= max(now, @clock) { end += rates.slice.seconds() }
  recent = @results.filter(each => each.time >= end - rates.slices * rates.slice.seconds())
  counts(recent.size, recent.count(each => each.has_failed), recent.count(each => each.is_slow))
}

fn Model.trips_rate(self, has_failed: Bool, is_slow: Bool) -> Bool {
  rates = @settings.rates else return false
  recent = @reading_at(@clock) else return false
  if recent.calls < rates.min_calls { return false }

  // A share reaches a whole number just when its whole part does.
  (has_failed
      and rates.failure_percent is some(percent)
      and 100 * recent.failures / recent.calls >= percent)
    or (is_slow
      and rates.slow_percent is some(percent)
      and 100 * recent.slow_calls / recent.calls >= percent)
}

// Runs random events through both, and returns the changes of state that it saw.
fn compare_with_model(
  settings: Settings,
  take rng: random.Rng,
  returns_unused: Bool = false,
) -> Set<(State, State)> {
  var circuit = new_breaker(settings), model = Model { settings }
  var tickets = List<Ticket<Int>>(), numbers = List<Int>(), now = 0
  var state = State.closed, changes = Set<(State, State)>()

  for _ in 0..150 {
    match draw_event(edit rng, now * 1s, tickets.size, returns_unused) {
      :ask => ask_both(edit circuit, edit model, now, edit tickets, edit numbers)
      :record(index, status) => {
        receipt = circuit.record(tickets.remove(index), status, at(now * 1s))
        expect receipt == model.record(numbers.remove(index), status == 500, now)
      }
      :return_unused(index) => {
        acceptance = circuit.return_unused(tickets.remove(index), at(now * 1s))
        expect acceptance == model.return_unused(numbers.remove(index), now)
      }
      :set_time(elapsed) => now = elapsed.seconds()
    }

    expect circuit.state(at(now * 1s)) == model.state_at(now)
    for second in [now, max(now + rng.below(16) - 3, 0)] {
      expect circuit.recent(at(second * 1s)) == model.reading_at(second)
    }

    if model.state_at(now) != state { changes.add((state, model.state_at(now))) }
    state = model.state_at(now)
  }

  changes
}

fn ask_both(
  edit circuit: Breaker<Int>,
  edit model: Model,
  now: Int,
  edit tickets: List<Ticket<Int>>,
  edit numbers: List<Int>,
) {
  number = model.ask(now) catch expected {
    _ = circuit.ask(at(now * 1s)) catch refusal {
      expect refusal == expected
      return
    }

    panic("the breaker admitted a call that the model refused")
  }

  numbers.push(number)
  tickets.push(circuit.ask(at(now * 1s)))
}

fn compare_with_any_settings(seed: u64, returns_unused: Bool) -> Set<(State, State)> {
  var rng = random.new(seed)
  settings = small_settings(edit rng)
  compare_with_model(settings, rng, returns_unused)
}

test "it makes the same decisions as the model, and reads the same" (seed: u64) {
  _ = compare_with_any_settings(seed, returns_unused: false)
}

test "it matches the model when some tickets come back unused" (seed: u64) {
  _ = compare_with_any_settings(seed, returns_unused: true)
}

test "the comparison opens and closes a breaker by each rate alone" {
  rates = Rates { slice: 2s, slices: 3, min_calls: 3, failure_percent: none }
  settings = Settings {
    failure_limit: none,
    slow_calls: SlowCalls { duration: 2s, limit: none },
    rates: each(Rates { ..rates, failure_percent: 50 }, Rates { ..rates, slow_percent: 50 }),
    cool_down: 1s,
    trials: 1,
    trial_timeout: 3s,
  }

  var changes = Set<(State, State)>()
  for seed in 0..50 {
    changes.add_all(compare_with_model(settings, random.new(u64(seed))))
  }

  expect changes.has((:closed, :open)) and changes.has((:half_open, :closed))
}

test "the comparison reaches every change of state" {
  returns_unused = each(false, true)
  var changes = Set<(State, State)>()
  for seed in 0..200 {
    changes.add_all(compare_with_any_settings(u64(seed), returns_unused))
  }

  expect changes.has((:closed, :open)) and changes.has((:open, :half_open))
  expect changes.has((:half_open, :open)) and changes.has((:half_open, :closed))
}
