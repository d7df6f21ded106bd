// Where a ticket's type can be written as `Ticket`, and where it needs `TicketFor`.

import breaker { Breaker, Ticket, TicketFor, Verdict }
import ./helpers { at }

fn trust(_outcome: Str) -> Verdict { :success }

trait Named { name(self) -> Text }

TicketFor<Judge> is Named {
  fn name(self) -> Text { "a ticket" }
}

fn keep<Outcome>(take ticket: Ticket<Outcome>) -> List<Ticket<Outcome>> { [ticket] }

test "a ticket is named by its outcome's type, and takes a trait by its long name" {
  var circuit = Breaker<Str>.new(trust)
  ticket: Ticket<Str> = circuit.ask(at(0s))
  expect Named.name(keep(ticket)[0]) == "a ticket"
}

test "a bare pattern takes a ticket by its long name" {
  var circuit = Breaker<Str>.new(trust)
  expect keep(circuit.ask(at(0s))) is [TicketFor { .. }]
}
