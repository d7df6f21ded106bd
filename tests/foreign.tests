import breaker { Breaker, Settings, Ticket, snapshot }
import random
import ./generators { draw_event, small_settings }
import ./helpers { at, judge, make_calls, new_breaker, opened }

const settings = Settings { failure_limit: 1, cool_down: 10s, trials: 1, trial_timeout: 5s }

// Returns a breaker that opened at 0s, and the ticket for its only trial, from 10s.
fn on_trial() -> (Breaker<Int>, Ticket<Int>) {
  var circuit = opened(settings)
  trial = circuit.ask(at(10s))
  (circuit, trial)
}

test "a replaced breaker's failures don't count toward opening the new one" {
  var circuit = Breaker<Int>.new(judge)
  tickets = List.filled_by(10, _ => circuit.ask(at(0s)))
  circuit = Breaker<Int>.new(judge)
  for ticket in take tickets { expect circuit.record(ticket, 500, at(5s)) == :foreign }

  make_calls(edit circuit, List.filled(9, 500), 6s)
  expect circuit.state(at(6s)) == :closed
  make_calls(edit circuit, [500], 6s)
  expect circuit.state(at(6s)) == :open
  expect circuit.ask(at(6s)) fails :open(30s)
}

test "another breaker's success doesn't take a trial's place" {
  var (ours, trial) = on_trial()
  (_, stranger) = on_trial()
  expect ours.record(stranger, 200, at(11s)) == :foreign
  expect ours.state(at(11s)) == :half_open
  expect ours.record(trial, 500, at(12s)) == :counted
  expect ours.ask(at(12s)) fails :open(10s)
}

test "another breaker's result doesn't make a trial expire" {
  var (ours, trial) = on_trial()
  (_, stranger) = on_trial()
  expect ours.record(stranger, 500, at(100s)) == :foreign
  expect ours.record(trial, 200, at(14s)) == :counted
  expect ours.state(at(14s)) == :closed
}

// The test keeps its own record of who issued each ticket, and knows nothing of ids.
type Numbered { number: Int, circuit: Breaker<Int> }
type Issued { issuer: Int, ticket: Ticket<Int> }

test "a ticket counts only with the breaker that issued it" (seed: u64) {
  var rng = random.new(seed)
  alike = small_settings(edit rng)
  var breakers = List.filled_by(3, number => Numbered { number, circuit: new_breaker(alike) })
  var made = breakers.size, out = List<Issued>(), now = 0s
  returns_unused = each(false, true)

  for _ in 0..150 {
    edit chosen = breakers[rng.below(breakers.size)]

    // Now and then a breaker is replaced, with its tickets still out.
    if rng.below(20) == 0 {
      chosen = Numbered { number: made, circuit: new_breaker(alike) }
      made += 1
    }

    // Most results here are foreign, so it takes more failures to open a breaker.
    event = draw_event(edit rng, now, out.size, returns_unused, fails_one_in: 2)
    match event {
      :ask => {
        ticket = chosen.circuit.ask(at(now)) catch _ { continue }
        out.push(Issued { issuer: chosen.number, ticket })
      }
      :record(index, _) | :return_unused(index) => {
        Issued { issuer, ticket } = out.remove(index)
        before = snapshot(chosen.circuit)
        is_foreign = if event is :record(_, status) {
          chosen.circuit.record(ticket, status, at(now)) == :foreign
        } else {
          chosen.circuit.return_unused(ticket, at(now)) == :foreign
        }

        expect is_foreign == (issuer != chosen.number)
        if issuer != chosen.number { expect snapshot(chosen.circuit) == before }
      }
      :set_time(elapsed) => now = elapsed
    }
  }
}

fn with_id(id: Int) -> Breaker<Int> { Breaker<Int>.with_id(id, judge, settings) }

test "a ticket from a breaker with another id changes nothing" {
  var ours = with_id(1), theirs = with_id(2)
  before = snapshot(ours)
  expect ours.record(theirs.ask(at(0s)), 500, at(0s)) == :foreign
  expect snapshot(ours) == before
}

test "even with the same id, a trial that was never admitted doesn't count" {
  var ours = opened(settings, id: 1), theirs = opened(settings, id: 1)
  _ = ours.ask(at(10s))
  before = snapshot(ours)
  expect ours.record(theirs.ask(at(11s)), each(200, 500), at(12s)) == :foreign
  expect snapshot(ours) == before
}

test "even with the same id, a trial that was never admitted frees no place" {
  var ours = opened(settings, id: 1), theirs = opened(settings, id: 1)
  _ = ours.ask(at(10s))
  before = snapshot(ours)
  expect ours.return_unused(theirs.ask(at(11s)), at(12s)) == :foreign
  expect snapshot(ours) == before
}

test "even with the same id, no ticket changes an open breaker" {
  var ours = opened(settings, id: 1), theirs = opened(settings, id: 1)

  // This brings both to their third change of state, which opens ours and closes theirs.
  make_calls(edit ours, [500], 10s)
  make_calls(edit theirs, [200], 10s)
  before = snapshot(ours)
  expect ours.record(theirs.ask(at(11s)), each(200, 500), at(12s)) == :foreign
  expect snapshot(ours) == before
}
