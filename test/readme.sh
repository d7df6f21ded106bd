#!/bin/sh
# Users copy README.md's examples, so this runs those very lines, in a project like theirs.
set -eu

work=$(mktemp -d)
trap 'rm -rf "$work"' EXIT

# The other scripts write in the project's folder as this runs, so it adds a copy of the sources.
project=$PWD
mkdir "$work/breaker" "$work/user"
cp ./*.stet "$work/breaker"
cd "$work/user"

# Prints the README's code block that has this number.
block() { awk -v wanted="$1" '/^```/ { fences++; next } fences == 2 * wanted - 1' "$project/README.md"; }

grant=$(block 1)
first=$(block 2)
sharing=$(block 3)
rates=$(block 5)
reading=$(block 6)
blocks=6

stet new . tool empty > /dev/null
stet add ../breaker local/breaker > /dev/null
printf '%s\n' "$grant" >> package.stet

fail() {
  printf '%s\n' "$1" "$report"
  exit 1
}

report=$(grep -n '^```' "$project/README.md")
[ "$(echo "$report" | wc -l)" -eq $((2 * blocks)) ] || fail 'each example needs a test here:'

printf '%s\n' "$first" > src/main.stet
report=$(stet run 2>&1) || fail 'the first example should run:'
[ "$(echo "$report" | sed 's/another .*/another/')" = 'order 1: unavailable
order 2: unavailable
order 3: unavailable
order 4: the circuit breaker is open for another
order 5: the circuit breaker is open for another' ] || fail 'three orders should get through:'

report=$(stet eval src/main.stet 'charge()' 2>&1) || true
echo "$report" | grep -q '^charge() => fails ' || fail "the first example's call should fail, and not return:"

# The other examples get the first one's declarations, with a call that ends as a test chooses.
declarations() {
  echo 'import local/breaker { Counts, Rates }'
  printf '%s\n' "$first" | sed -e '/^fn main(/,$d' -e '/^fn charge(/d'
  cat <<'END'
type Ending = returns(Reply) | times_out | breaks
type TimedOut {}
type Broken {}

port World {
  next_ending() -> Ending
  has_hung_up() -> Bool
}

fn has_hung_up() -> Bool { World.has_hung_up() }

fn charge() -> Reply {
  match World.next_ending() {
    :returns(reply) => reply
    :times_out => fail TimedOut {}
    :breaks => fail Broken {}
  }
}
END
}

# Prints the lines of an example that use a breaker, without any that make one.
guard_lines() {
  if block "$1" | grep -q '^fn main('; then
    block "$1" | sed -e '1,/var payments =/d' -e '$d' -e 's/^  //'
  else
    block "$1"
  fi
}

# Every example that asks for a ticket has to count each call that it makes, however that ends,
# both alone and as the README says to share it.
for number in $(seq $blocks); do
  block "$number" | grep -q '\.ask(' || continue
  cat > "src/guard_$number.stet" <<END
$(declarations)

$sharing

fn guard(edit payments: Breaker<Reply>) {
$(guard_lines "$number" | sed 's/^/  /')
}

fn guard_shared() {
$(guard_lines "$number" | sed -E 's/payments\.(record|return_unused)/_ = &/; s/payments\./Payments./; s/^/  /')
}

test "every call that's made is counted" (orders: u8, is_shared: Bool) {
  watching = Settings { window: 9999, failure_limit: 9999, rates: Rates { failure_percent: none } }
  var payments = Breaker<Reply>.new(judge, watching)
  recent = if is_shared {
    with Payments = take payments {
      for _ in 0..orders { guard_shared() catch _ {} }
      Payments.recent(Clock.monotonic())
    }
  } else {
    for _ in 0..orders { guard(edit payments) catch _ {} }
    payments.recent(Clock.monotonic())
  }

  calls = World.next_ending.calls
  good = calls.count(call => call.result is some(:returns(:paid | :declined)))
  expect recent == Counts { calls: calls.size, failures: calls.size - good }
}
END
done

# This is the example of an unused ticket.
cat >> src/guard_4.stet <<'END'

type Outage { orders: Int = 0 }

Outage is World {
  fn next_ending(self) -> Ending { :times_out }

  fn has_hung_up(edit self) -> Bool {
    @orders += 1
    @orders % 2 == 1
  }
}

test "three of 1,000 orders reach a dead provider, if every other one hangs up" with World = Outage {} {
  var payments = Breaker<Reply>.new(judge, Settings { failure_limit: 3 })
  for _ in 0..1000 { guard(edit payments) catch _ {} }
  expect World.next_ending.calls.size == 3 and payments.state(Clock.monotonic()) == :open
}
END

report=$(stet test src/guard_*.stet 2>&1) || fail 'the examples should work as shown:'

# The README's figures for outages are tested in tests/readme_figures.tests, with a copy of its settings.
cat > src/rates.stet <<END
$(declarations)

$(sed -n '/^const from_readme/,/^}/p' "$project/tests/readme_figures.tests")

fn main() {
$(printf '%s\n' "$rates" | sed 's/^/  /')
  if settings != from_readme { panic("tests/readme_figures.tests has other settings") }
  var payments = Breaker<Reply>.new(judge, settings)
  for reply in [Reply.paid, :declined, :unavailable] {
    payments.record(payments.ask(Clock.monotonic()), reply, Clock.monotonic())
  }

$(printf '%s\n' "$reading" | sed 's/^/  /')
}
END
report=$(stet run src/rates.stet 2> errors) || report=$(cat errors)
[ "$report" = 'of 3 calls, 1 failed and 0 were slow' ] || fail 'the examples of rates should run:'
