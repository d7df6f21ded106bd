#!/bin/sh
# README.md's first example runs as shown, and shows a call that fails.
set -eu
. test/support/examples.sh

cp pieces/first src/main.stet
report=$(stet run 2>&1) || fail 'the first example should run:'
[ "$(echo "$report" | sed 's/another .*/another/')" = 'order 1: unavailable
order 2: unavailable
order 3: unavailable
order 4: the circuit breaker is open for another
order 5: the circuit breaker is open for another' ] || fail 'three orders should get through:'

report=$(stet eval src/main.stet 'charge()' 2>&1) || true
echo "$report" | grep -q '^charge() => fails ' || fail "the first example's call should fail, and not return:"
