#!/bin/sh
# Every example in README.md that asks for a ticket has to count each call that it makes, however
# that ends, both alone and as the README says to share it.
set -eu
. test/support/examples.sh

# Prints the lines of an example that use a breaker, without any that make one.
guarding_lines() {
  if grep -q '^fn main(' "$1"; then
    sed -e '1,/var payments =/d' -e '$d' -e 's/^  //' "$1"
  else
    cat "$1"
  fi
}

# Prints those lines as the README says to write them for a port.
through_port() { sed -E 's/payments\.(record|return_unused)/_ = &/; s/payments\./Payments./' "$1"; }

for name in $examples; do
  grep -q '\.ask(' "pieces/$name" || continue
  guarding_lines "pieces/$name" > pieces/guard
  through_port pieces/guard > pieces/guard_shared
  fill_in counting > "src/guard_$name.stet"
done

fill_in hanging_up >> src/guard_unused.stet

report=$(stet test src/guard_*.stet 2>&1) || fail 'the examples should work as shown:'
