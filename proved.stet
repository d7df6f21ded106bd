// Proves the rules that span many calls, for any list of events. The package's users can't call
// these functions. A rule about one call is a claim on that call, in breaker.stet.
//
// After the events, the sections are those of "What's proved" in README.md, in the same order. That
// names the proof of each rule.
part of breaker

// ---- Events ----

// What became of a ticket. Either its call was made and had this outcome, or it was never made.
type Usage = used(Verdict) | unused

// A ticket here can be any ticket at all, even another breaker's, and times can be in any order.
type Event = ask(MonotonicTime) | hand_back(Ticket<Verdict>, Usage, MonotonicTime)

// Returns the ticket that the event was given, if any.
fn apply(edit circuit: Breaker<Verdict>, take event: Event) -> Ticket<Verdict>? {
  match take event {
    :ask(now) => circuit.ask(now) catch _ { return none }
    :hand_back(ticket, usage, now) => {
      _ = hand_back(edit circuit, ticket, usage, now)
      none
    }
  }
}

// Hands a ticket back in either way. A result that's counted is `accepted`.
fn hand_back(
  edit circuit: Breaker<Verdict>,
  take ticket: Ticket<Verdict>,
  usage: Usage,
  now: MonotonicTime,
) -> Acceptance {
  :used(outcome) = usage else return circuit.return_unused(ticket, now)
  match circuit.record(ticket, outcome, now) {
    :counted => :accepted
    :late => :late
    :foreign => :foreign
  }
}

// ---- While it's closed ----

// No valid failure limit leaves a dead service unguarded. Whatever the window holds, that many
// failures in a row, with no time between them, open the breaker.
internal fn opens_in_an_outage(edit circuit: Breaker<Verdict>, now: MonotonicTime) -> Bool {
  require circuit.judge(:failure) == :failure and circuit.state(now) == :closed

  claim result

  limit = circuit.settings.failure_limit else return true
  spec time = max(now, circuit.latest)
  for done in 0..limit {
    invariant circuit.judge(:failure) == :failure and max(now, circuit.latest) == time
    invariant done < limit
      and circuit.phase is :closed(window)
      and window.failures_after(limit - done, time, circuit.settings) >= done

    ticket = circuit.ask(now) catch _ { return false }
    circuit.record(ticket, :failure, now)
    if circuit.phase is :open(_) { return true }
  }

  false
}

// No valid failure percentage leaves a dead service unguarded. Once no recent call has succeeded,
// `min_calls` failures in a row, with no time between them, open the breaker.
internal fn rate_opens_in_an_outage(edit circuit: Breaker<Verdict>, now: MonotonicTime) -> Bool {
  require circuit.judge(:failure) == :failure and circuit.state(now) == :closed

  claim result

  rates = circuit.settings.rates else return true
  first = circuit.recent(now) else return false
  if rates.failure_percent is none or first.failures != first.calls { return true }
  spec time = max(now, circuit.latest)
  for done in 0..rates.min_calls {
    invariant circuit.judge(:failure) == :failure and max(now, circuit.latest) == time
    invariant done < rates.min_calls
      and circuit.phase is :closed(_)
      and circuit.slices is some(slices)
      and slices.counts_at(time).failures == slices.counts_at(time).calls
      and slices.counts_at(time).calls >= done

    ticket = circuit.ask(now) catch _ { return false }
    circuit.record(ticket, :failure, now)
    if circuit.phase is :open(_) { return true }
  }

  false
}

// Rates never cut off a service on too little evidence. With the counts off, it takes `min_calls`
// results to open a breaker that has had none, whatever they are.
internal fn needs_its_minimum(edit circuit: Breaker<Verdict>, take events: List<Event>) -> Bool {
  proved require circuit.is_new(circuit.settings)
  require circuit.settings.failure_limit is none and circuit.settings.slow_limit() is none

  claim result

  rates = circuit.settings.rates else return false
  var results = 0
  for event in take events {
    invariant circuit.phase is :closed(_)
      and circuit.slices is some(slices)
      and slices.added() <= results

    if event is :hand_back(_, :used(_), _) { results += 1 }
    if results >= rates.min_calls { return true }
    _ = apply(edit circuit, event)
  }

  circuit.state(circuit.latest) == :closed
}

// ---- Once it has opened ----

// Once the breaker has opened, it admits nothing until a whole cool-down has passed.
internal fn admits_nothing_while_open(
  edit circuit: Breaker<Verdict>,
  take events: List<Event>,
) -> Bool {
  claim result

  :open(opened_at) = circuit.phase else return true
  if circuit.latest - opened_at >= circuit.settings.cool_down { return true }
  stays_open(edit circuit, opened_at, events)
}

// The same goes for an opening by a trial's expiry, whether or not anything has found it yet. Once
// `first` is dated at or after the expiry, no other event can undo it, whatever its time.
internal fn admits_nothing_after_expiry(
  edit circuit: Breaker<Verdict>,
  take first: Event,
  take events: List<Event>,
) -> Bool {
  claim result

  :half_open(trials) = circuit.phase else return true
  oldest = trials.pending.first() else return true
  timeout = circuit.settings.trial_timeout
  is_after_expiry = match first {
    :ask(now) => now - oldest >= timeout
    :hand_back(ticket, _, now) => ticket.breaker_id == circuit.id
      and ticket.period == circuit.period
      and now - oldest >= timeout
  }

  if not is_after_expiry or circuit.settings.cool_down == 0s { return true }
  opened_at = oldest + timeout
  if is_ask_after_cool_down(first, opened_at, circuit.settings) { return true }
  if apply(edit circuit, first) is not none { return false }
  stays_open(edit circuit, opened_at, events)
}

// Only the time of an `ask` can end the cool-down, and never that of a ticket that comes back.
fn stays_open(
  edit circuit: Breaker<Verdict>,
  opened_at: MonotonicTime,
  take events: List<Event>,
) -> Bool {
  proved require circuit.phase is :open(since) and since == opened_at
  proved require circuit.latest - opened_at < circuit.settings.cool_down

  claim result

  for event in take events {
    invariant circuit.phase is :open(since) and since == opened_at
    invariant circuit.latest - opened_at < circuit.settings.cool_down

    if is_ask_after_cool_down(event, opened_at, circuit.settings) { return true }
    if apply(edit circuit, event) is not none { return false }
    if circuit.state(opened_at) != :open { return false }
  }

  true
}

fn is_ask_after_cool_down(event: Event, opened_at: MonotonicTime, settings: Settings) -> Bool {
  event is :ask(now) and now - opened_at >= settings.cool_down
}

// Returns how many trials were admitted in a period that hasn't begun yet, less those whose tickets
// it took back unused.
internal fn count_trials(
  edit circuit: Breaker<Verdict>,
  period: Int,
  take events: List<Event>,
) -> Int {
  require period > circuit.period

  claim result <= (old circuit).settings.trials

  var count = 0
  for event in take events {
    invariant if circuit.period < period { count == 0 }
    invariant if circuit.period == period and circuit.phase is :half_open(trials) {
      count == trials.admitted()
    }

    is_in_round = circuit.period == period and circuit.phase is :half_open(_)
    match take event {
      :hand_back(ticket, :unused, now) => {
        if circuit.return_unused(ticket, now) == :accepted and is_in_round { count -= 1 }
      }
      other => {
        ticket = apply(edit circuit, other) else continue
        if ticket.period == period and circuit.state(circuit.latest) == :half_open { count += 1 }
      }
    }
  }

  count
}

// Calls that nobody made can't close a breaker. Once it has opened, that takes `trials` good
// results, however many tickets come back unused.
internal fn closes_only_on_results(
  edit circuit: Breaker<Verdict>,
  take events: List<Event>,
) -> Bool {
  claim result

  if circuit.phase is not :open(_) { return true }
  var good_results = 0
  for event in take events {
    invariant good_results >= 0 and circuit.phase is not :closed(_)
    invariant if circuit.phase is :half_open(trials) { trials.passed <= good_results }

    if event is :hand_back(_, :used(verdict), _) and circuit.judge(verdict) == :success {
      good_results += 1
    }

    _ = apply(edit circuit, event)
    if circuit.state(circuit.latest) == :closed { return good_results >= circuit.settings.trials }
  }

  true
}

// Refused asks, ignored results and unused tickets can't keep anyone out, however many there are.
// An `ask` is admitted if it comes a trial's timeout and a cool-down after the last other event.
internal fn is_never_locked_out(
  edit circuit: Breaker<Verdict>,
  take events: List<Event>,
  now: MonotonicTime,
) -> Bool {
  claim result

  if not has_waited(circuit, now) { return true }
  for event in take events {
    invariant circuit.admits_from(now)

    match take event {
      :ask(asked_at) => {
        _ = circuit.ask(asked_at) catch _ { continue }
        return true
      }
      :hand_back(ticket, :used(verdict), back_at) => {
        if circuit.record(ticket, verdict, back_at) == :counted { return true }
      }
      :hand_back(ticket, :unused, back_at) => circuit.return_unused(ticket, back_at)
    }
  }

  _ = circuit.ask(now) catch _ { return false }
  true
}

// Whatever has happened before, one round of good calls after that wait closes the breaker.
internal fn can_always_recover(edit circuit: Breaker<Verdict>, now: MonotonicTime) -> Bool {
  require circuit.judge(:success) == :success

  claim result

  if not has_waited(circuit, now) { return true }
  for done in 0..circuit.settings.trials {
    invariant if done == 0 {
      has_waited(circuit, now)
    } else {
      circuit.phase is :closed(_)
        or (circuit.phase is :half_open(trials)
          and trials.pending.is_empty()
          and trials.passed >= done)
    }

    ticket = circuit.ask(now) catch _ { return false }
    if circuit.record(ticket, :success, now) != :counted { return false }
  }

  circuit.state(now) == :closed
}

fn has_waited(circuit: Breaker<Verdict>, now: MonotonicTime) -> Bool {
  (now - circuit.latest).micros()
    >= circuit.settings.trial_timeout.micros() + circuit.settings.cool_down.micros()
}

// Whether the cool-down, or that after any trial's expiry, is over by this time.
spec fn Breaker.admits_from(self, time: MonotonicTime) -> Bool {
  match @phase {
    :closed(_) => true
    :open(since) => time - since >= @settings.cool_down
    :half_open(trials) => every admitted_at in trials.pending {
      (time - admitted_at).micros()
        >= @settings.trial_timeout.micros() + @settings.cool_down.micros()
    }
  }
}

// ---- Tickets ----

// If the state changed at any point while a ticket was out, it's late and changes nothing, whether
// it has a result or is unused, and whatever the state is by then. If that change is an expiry that
// nothing else has found, the breaker is left as it was at that expiry.
internal fn ignores_late_ticket(
  edit circuit: Breaker<Verdict>,
  asked_at: MonotonicTime,
  take events: List<Event>,
  usage: Usage,
  back_at: MonotonicTime,
) -> ProofOnly<Bool> {
  claim result

  ticket = circuit.ask(asked_at) catch _ { return proof_only(true) }
  first_state = circuit.state(asked_at)
  var has_changed = false
  for event in take events {
    invariant circuit.id == ticket.breaker_id and circuit.period >= ticket.period
    invariant if circuit.period == ticket.period {
      not has_changed and circuit.state(circuit.latest) == first_state
    }

    _ = apply(edit circuit, event)
    if circuit.state(circuit.latest) != first_state { has_changed = true }
  }

  is_changed_by_then = circuit.state(back_at) != first_state
  spec before = circuit
  acceptance = hand_back(edit circuit, ticket, usage, back_at)
  proof_only(
    if has_changed {
      acceptance == :late and identical(circuit, before)
    } else if is_changed_by_then {
      acceptance == :late and (identical(circuit, before) or circuit.has_only_expired(before))
    }
  )
}

// Once one ticket has been late, so is every other from that period or an earlier one, whatever
// time it's handed back with.
internal fn stays_late(
  edit circuit: Breaker<Verdict>,
  take first: Ticket<Verdict>,
  take second: Ticket<Verdict>,
  usages: (Usage, Usage),
  times: (MonotonicTime, MonotonicTime),
  take events: List<Event>,
) -> Bool {
  require second.breaker_id == circuit.id and second.period <= first.period <= circuit.period

  claim result

  if hand_back(edit circuit, first, usages.0, times.0) != :late { return true }
  for event in take events {
    invariant circuit.id == second.breaker_id and circuit.period > second.period

    _ = apply(edit circuit, event)
  }

  hand_back(edit circuit, second, usages.1, times.1) == :late
}

// What an honest caller can do. A `hand_back` holds the position of a ticket that's still out.
type Step = ask(MonotonicTime) | hand_back(Size, Usage, MonotonicTime)

// A breaker never takes its own ticket for another's, so each result is either counted or late.
// That holds even for trials that were admitted at the same time, whose tickets are alike.
internal fn knows_its_own_tickets(edit circuit: Breaker<Verdict>, steps: [Step]) -> Bool {
  claim result

  var out = List<Ticket<Verdict>>()
  for step in steps {
    invariant every ticket in out {
      ticket.breaker_id == circuit.id and ticket.period <= circuit.period
    }

    invariant if circuit.phase is :open(_) {
      every ticket in out { ticket.period < circuit.period }
    }

    invariant if circuit.phase is :half_open(trials) {
      every time: MonotonicTime {
        out.count(ticket => ticket.period == circuit.period and ticket.issued_at == time)
          <= trials.pending.count(admitted_at => admitted_at == time)
      }
    }

    match step {
      :ask(now) => out.push(circuit.ask(now) catch _ { continue })
      :hand_back(index, usage, now) => {
        if index >= out.size { continue }
        returned = out.remove(index)
        prove if returned.period == circuit.period { circuit.could_have_issued(returned) }
        if hand_back(edit circuit, returned, usage, now) == :foreign { return false }
      }
    }
  }

  true
}

// Calls that nobody made can't open a breaker, or make it forget a failure. Until a result comes, a
// closed breaker keeps the same window and slices.
internal fn remembers_only_results(
  edit circuit: Breaker<Verdict>,
  take events: List<Event>,
) -> ProofOnly<Bool> {
  require circuit.state(circuit.latest) == :closed

  claim result

  spec before = circuit
  for event in take events {
    if event is :hand_back(_, :used(_), _) { break }
    _ = apply(edit circuit, event)
  }

  proof_only(identical(circuit, Breaker { ..before, latest: circuit.latest }))
}

// An unused ticket holds nobody up. The next caller is admitted at once, and if no other trial is
// out, only that caller's own timeout can end the round.
internal fn passes_its_place_on(
  edit circuit: Breaker<Verdict>,
  take unused: Ticket<Verdict>,
  now: MonotonicTime,
  later: MonotonicTime,
) -> Bool {
  claim result

  is_only_trial = circuit.phase is :half_open(trials) and trials.pending.size == 1
  if circuit.return_unused(unused, now) != :accepted { return true }
  next = circuit.ask(now) catch _ { return false }
  if not is_only_trial or later - next.issued_at >= circuit.settings.trial_timeout { return true }
  circuit.state(later) == :half_open
}

// ---- Readings ----

// A rate decides by the numbers that can be read just after the result, which are those from just
// before it, with that result added. Only a count that's on can open it otherwise.
internal fn decides_by_its_reading(
  edit circuit: Breaker<Verdict>,
  take ticket: Ticket<Verdict>,
  verdict: Verdict,
  now: MonotonicTime,
) -> ProofOnly<Bool> {
  require circuit.state(now) == :closed

  claim result

  rates = circuit.settings.rates else return proof_only(true)
  call = Call {
    has_failed: circuit.judge(verdict) == :failure,
    is_slow: circuit.settings.slow_calls is some(slow) and now - ticket.issued_at >= slow.duration,
  }

  spec reaches_count = circuit.phase is :closed(window)
    and window.reaches_limit_with(call, max(now, circuit.latest), circuit.settings)
  before = circuit.recent(now) else return proof_only(false)
  if circuit.record(ticket, verdict, now) != :counted { return proof_only(true) }
  after = circuit.recent(now) else return proof_only(false)
  proof_only(
    after.as_spec() == before.as_spec().with_call(call)
      and (circuit.state(now) != :closed) == (reaches_count or after.as_spec().trips(call, rates))
  )
}

// No late or foreign result alters the reading for any time.
internal fn reads_only_counted_results(
  edit circuit: Breaker<Verdict>,
  take ticket: Ticket<Verdict>,
  verdict: Verdict,
  back_at: MonotonicTime,
  read_at: MonotonicTime,
) -> Bool {
  claim result

  before = circuit.recent(read_at)
  circuit.record(ticket, verdict, back_at) == :counted or circuit.recent(read_at) == before
}

// Once it has opened, nothing alters the reading until it closes, with no recent calls.
internal fn keeps_reading_until_closed(
  edit circuit: Breaker<Verdict>,
  take events: List<Event>,
  times: (MonotonicTime, MonotonicTime),
) -> Bool {
  require circuit.state(times.0) != :closed

  claim result

  first = circuit.recent(times.0) else return true
  spec slices = circuit.slices
  for event in take events {
    invariant circuit.phase is not :closed(_) and identical(circuit.slices, slices)

    _ = apply(edit circuit, event)
    if circuit.state(times.1) == :closed { return circuit.recent(times.1) == Counts {} }
    if circuit.recent(times.1) != first { return false }
  }

  true
}

// ---- Ids and their effect ----

// An id only says whose ticket it is. Two breakers that are alike but for their ids have the same
// state, give the same answer to an `ask`, and are then still alike.
internal fn asks_alike(
  edit first: Breaker<Verdict>,
  edit second: Breaker<Verdict>,
  now: MonotonicTime,
) -> Bool {
  proved require first.is_like(second)

  claim result and first.is_like(second)

  if first.state(now) != second.state(now) { return false }
  ticket = first.ask(now) catch refusal {
    _ = second.ask(now) catch other { return other == refusal }
    return false
  }

  other = second.ask(now) catch _ { return false }
  ticket.period == other.period and ticket.issued_at == other.issued_at
}

// The same goes for a result or an unused ticket, if each is handed its own.
internal fn takes_back_alike(
  edit first: Breaker<Verdict>,
  edit second: Breaker<Verdict>,
  period: Size,
  issued_at: MonotonicTime,
  usage: Usage,
  now: MonotonicTime,
) -> Bool {
  proved require first.is_like(second)

  claim result and first.is_like(second)

  hand_back(edit first, TicketFor { breaker_id: first.id, period, issued_at }, usage, now)
    == hand_back(edit second, TicketFor { breaker_id: second.id, period, issued_at }, usage, now)
}

spec fn Breaker.is_like(self, other: Breaker<Outcome>) -> Bool {
  identical(self, Breaker { ..other, id: @id })
}
