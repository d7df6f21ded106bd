// Proves the rules that span many calls, for any list of events. The package's users can't call
// these functions.
part of breaker

// A ticket here can be any ticket at all, even another breaker's, and times can be in any order.
type Event = ask(MonotonicTime) | record(Ticket<Verdict>, Verdict, MonotonicTime)

// Returns the ticket that the event was given, if any.
fn apply(edit circuit: Breaker<Verdict>, take event: Event) -> Ticket<Verdict>? {
  match take event {
    :ask(now) => circuit.ask(now) catch _ { return none }
    :record(ticket, verdict, now) => {
      circuit.record(ticket, verdict, now)
      none
    }
  }
}

// Once the breaker has opened, it admits nothing until a whole cool-down has passed.
internal fn admits_nothing_while_open(
  edit circuit: Breaker<Verdict>,
  take events: List<Event>,
) -> Bool {
  claim result

  :open(opened_at) = circuit.phase else return true
  for event in take events {
    invariant circuit.phase is :open(since) and since == opened_at

    is_admitted = apply(edit circuit, event) is not none
    if circuit.latest - opened_at >= circuit.settings.cool_down { return true }
    if is_admitted { return false }
  }

  true
}

// Returns how many trials were admitted in a period that hasn't begun yet.
internal fn count_trials(
  edit circuit: Breaker<Verdict>,
  period: Int,
  take events: List<Event>,
) -> Int {
  require period > circuit.period

  claim result <= (old circuit).settings.trials

  var count = 0
  for event in take events {
    invariant if circuit.period < period { count == 0 }
    invariant if circuit.period == period and circuit.phase is :half_open(trials) {
      count == trials.admitted()
    }

    ticket = apply(edit circuit, event) else continue
    if ticket.period == period and circuit.state(circuit.latest) == :half_open { count += 1 }
  }

  count
}

// If the state changed at any point while a call was out, its result is late and changes nothing,
// whatever the state is by then. If that change is an expiry that nothing else has found, the
// breaker is left as it was at that expiry.
internal fn ignores_late_result(
  edit circuit: Breaker<Verdict>,
  asked_at: MonotonicTime,
  take events: List<Event>,
  verdict: Verdict,
  back_at: MonotonicTime,
) -> ProofOnly<Bool> {
  claim result

  ticket = circuit.ask(asked_at) catch _ { return proof_only(true) }
  first_state = circuit.state(asked_at)
  var has_changed = false
  for event in take events {
    invariant circuit.id == ticket.breaker_id and circuit.period >= ticket.period
    invariant if circuit.period == ticket.period {
      not has_changed and circuit.state(circuit.latest) == first_state
    }

    _ = apply(edit circuit, event)
    if circuit.state(circuit.latest) != first_state { has_changed = true }
  }

  is_changed_by_then = circuit.state(back_at) != first_state
  spec before = circuit
  receipt = circuit.record(ticket, verdict, back_at)
  proof_only(
    if has_changed {
      receipt == :late and identical(circuit, before)
    } else if is_changed_by_then {
      receipt == :late and (identical(circuit, before) or circuit.has_only_expired(before))
    }
  )
}
