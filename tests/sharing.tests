import breaker { Breaker, Rates, Receipt, Refusal, Settings, Ticket }
import cores
import tasks
import ./helpers { at, counts, make_calls, new_breaker, opened }

locked port Circuit = Breaker<Int> { ask, record, return_unused, state, recent }

const settings = Settings { failure_limit: 2, cool_down: 10s, trials: 3 }

// Returns none if the call was refused.
fn try_call(status: Int, now: MonotonicTime) -> Receipt? {
  ticket = Circuit.ask(now) catch _ { return none }
  _ = tasks.sleep(1s)
  Circuit.record(ticket, status, now + 1s)
}

test "a ticket still counts once its breaker has been stored, and moved behind a port" {
  var circuit = new_breaker(Settings { failure_limit: 1 })
  ticket = circuit.ask(at(0s))
  if each(false, true) {
    var stored: List<Breaker<Int>> = [circuit]
    circuit = stored.remove(0)
  }

  with Circuit = take circuit {
    expect Circuit.record(ticket, 500, at(1s)) == :counted
    expect Circuit.state(at(1s)) == :open
  }
}

type Desk { circuit: Breaker<Int>, tickets: List<Ticket<Int>> = [] }

fn Desk.begin(edit self) fails Refusal { @tickets.push(@circuit.ask(at(0s))) }

fn Desk.finish(edit self) -> Receipt? { @circuit.record(try @tickets.pop(), 500, at(0s)) }

locked port FrontDesk = Desk { begin, finish }

test "a breaker and its tickets can be kept in one record behind a port" {
  with FrontDesk = Desk { circuit: new_breaker(settings) } {
    for _ in 0..3 { FrontDesk.begin() }
    expect List.filled_by(3, _ => FrontDesk.finish()) == [:counted, :counted, :late]
  }
}

test "of many failing calls that are out together, only those before the opening count" {
  with Circuit = new_breaker(settings) {
    receipts = simulate(only: [], () => tasks.map_index(6, _ => try_call(500, at(0s))))
    counted = receipts.count(receipt => receipt == :counted)
    expect counted == 2 and not receipts.has(:foreign)
    expect Circuit.state(at(11s - 1us)) == :open and Circuit.state(at(11s)) == :half_open
  }
}

test "cores that record and read together see whole results, and none after a rate's opening" {
  with Circuit = new_breaker(Settings { failure_limit: none, rates: Rates { min_calls: 4 } }) {
    receipts = simulate(only: [], () => cores.map(List.filled(6, 500), status => {
      receipt = try_call(status, at(0s))
      recent = Circuit.recent(at(1s)) else panic("it has rates")
      expect 1 <= recent.calls <= 4 and recent.failures == recent.calls
      receipt
    }))

    expect receipts.count(receipt => receipt == :counted) == 4
    expect Circuit.state(at(1s)) == :open and Circuit.recent(at(100h)) == counts(4, 4, 0)
  }
}

test "cores that rush in after the cool-down get just the allowed trials" {
  var circuit = opened(settings)
  with Circuit = take circuit {
    admitted = simulate(only: [], () => cores.map([10s, 11s, 12s, 13s, 14s, 15s], elapsed => {
      _ = Circuit.ask(at(elapsed)) catch :trials_taken { return false }
      true
    }))

    expect admitted.count(each => each) == 3
  }
}

fn wait_for_ticket(now: MonotonicTime) -> Ticket<Int> {
  for _ in 0..100 {
    ticket = Circuit.ask(now) catch :trials_taken {
      _ = tasks.sleep(1s)
      continue
    }

    return ticket
  }

  panic("no place came free")
}

test "cores pass unused places on, and it closes only on the calls that were made" {
  var circuit = opened(settings)
  with Circuit = take circuit {
    makes_call = [false, false, false, false, true, false, true, true]
    _ = simulate(only: [], () => cores.map(makes_call, is_used => {
      ticket = wait_for_ticket(at(10s))
      _ = tasks.sleep(1s)
      if is_used {
        expect Circuit.state(at(11s)) == :half_open
        expect Circuit.record(ticket, 200, at(11s)) == :counted
      } else {
        expect Circuit.return_unused(ticket, at(11s)) == :accepted
      }

      is_used
    }))

    expect Circuit.state(at(11s)) == :closed
  }
}

test "one bad trial reopens the breaker, however it races with the good ones" {
  var circuit = opened(settings)
  with Circuit = take circuit {
    receipts =
      simulate(only: [], () => cores.map([200, 500, 200], status => try_call(status, at(10s))))
    expect receipts[1] == :counted
    expect Circuit.state(at(11s)) == :open
  }
}

test "a trial that comes back just in time races with one that finds it expired" {
  var circuit = opened(Settings { ..settings, trial_timeout: 5s })
  with Circuit = take circuit {
    // Each core has a time to ask at, and then one to hand its ticket back at.
    receipts = simulate(only: [], () => cores.map([(10s, 14s), (14s, 15s)], ((start, end)) => {
      _ = tasks.sleep(start)
      ticket = Circuit.ask(at(start))
      _ = tasks.sleep(20s - start)
      Circuit.record(ticket, 200, at(end))
    }))

    // Whichever gets there first settles it for both.
    expect receipts[0] == receipts[1]
    expect Circuit.state(at(15s)) == if receipts[0] == :late { :open } else { :half_open }
  }
}
