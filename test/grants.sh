#!/bin/sh
# Grants only bind a package that another project has added, so this makes such a project. It checks
# which way of making a breaker needs which grant, and runs each with the real random numbers.
set -eu
. test/support/user_project.sh

# Runs a program that makes two breakers by the given closure, and hands the first a ticket of each.
run() {
  cat > src/main.stet <<END
import local/breaker { Breaker, Verdict }

fn judge(verdict: Verdict) -> Verdict { verdict }

fn main() {
  var breakers = List.filled_by(2, $1)
  now = Clock.monotonic()
  own = breakers[0].ask(now)
  stranger = breakers[1].ask(now)
  receipts = [breakers[0].record(stranger, :failure, now), breakers[0].record(own, :failure, now)]
  Console.print("{receipts} {breakers[0].state(now)}")
}
END
  report=$(stet run 2>&1)
}

tells_tickets_apart() { run "$1" && [ "$report" = '[foreign, counted] closed' ]; }

given='index => Breaker<Verdict>.with_id(index + 1, judge)'
drawn='_ => Breaker<Verdict>.new(judge)'

tells_tickets_apart "$given" || fail 'with_id should work with no grant:'

if run "$drawn" || ! echo "$report" | grep -q 'error: package-not-granted:'; then
  fail 'new should need a grant:'
fi

echo '  may use Random.bytes' >> package.stet
tells_tickets_apart "$drawn" || fail 'new should work with the grant in the README:'
