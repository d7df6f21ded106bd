#!/bin/sh
# README.md lists where a breaker can't be used. This checks that each limit is still there, and that
# what it says to do instead works.
set -eu
. test/support/user_project.sh

# Writes a program that has the given lines.
program() {
  cat > src/main.stet <<END
import local/breaker { Breaker, Settings, Verdict }
$(printf '%s\n' "$@")

fn judge(verdict: Verdict) -> Verdict { verdict }
END
}

# Expects the command to fail with the given words, so that a typo in the program can't pass.
refuses() {
  if report=$(stet "$1" 2>&1) || ! echo "$report" | grep -q "$2"; then fail "expected $2:"; fi
}

calls='fn main() {
  var circuit = Breaker<Verdict>.with_id(1, judge)
  now = Clock.monotonic()
  circuit.record(circuit.ask(now), :failure, now)
  circuit.return_unused(circuit.ask(now), now)
  _ = circuit.recent(now)
}'
program 'must not panic' "$calls"
refuses prove 'may panic'
for call in ask record return_unused recent; do
  echo "$report" | grep -q "\`$call\` may panic" || fail "$call should be refused:"
done
program 'must only panic explicitly' "$calls"
report=$(stet prove 2>&1) || fail 'the weaker line should do:'

shop='import shared_state { SharedState, Visitor }
fn State.visit_tables(edit self, edit _visitor: Visitor) {}
locked port Shop = SharedState<State>'
program "$shop" 'type State { circuit: Breaker<Verdict> }
fn main() {
  with Shop = shared_state.new(State { circuit: Breaker.with_id(1, judge) }, State.visit_tables) {
    shared_state.change(Shop, (state, _) => { _ = state.circuit.ask(Clock.monotonic()) })
  }
}'
refuses check 'needs a type that can be copied'
program "$shop" 'type State { orders: Int = 0 }
locked port Payments = Breaker<Verdict> { ask, record, return_unused, state, recent }
fn main() {
  with Shop = shared_state.new(State {}, State.visit_tables), Payments = Breaker<Verdict>.with_id(1, judge) {
    ticket = Payments.ask(Clock.monotonic())
    shared_state.change(Shop, (state, _) => state.orders += 1)
    Console.print("{Payments.record(ticket, :success, Clock.monotonic())}")
  }
}'
prints counted

program 'import json' 'fn main() { _ = json.decode<Settings>(`{}`) }'
refuses check 'no form for a Duration'
program 'import json { Json }
import time
data Config is Json { cool_down: time.Milliseconds }
fn main() {
  config = json.decode<Config>(`{"cool_down": 1500}`)
  settings = Settings { cool_down: config.cool_down }
  _ = Breaker<Verdict>.with_id(1, judge, settings)
  Console.print("{settings.cool_down}")
}'
prints 1.5s
