#!/bin/sh
# A user's program can't reuse, copy, forge or alter a ticket, hand it to a breaker of another
# outcome type, or copy a breaker. That's the compiler's job, so no test or claim would notice if it
# stopped holding.
set -eu

program=tmp/misuse.stet
mkdir -p tmp
trap 'rm -f "$program"' EXIT

# Checks a user's program that has asked for a ticket, and then runs the given lines.
check() {
  cat > "$program" <<END
import breaker

fn judge(verdict: breaker.Verdict) -> breaker.Verdict { verdict }

fn trust<Outcome>(_outcome: Outcome) -> breaker.Verdict { :success }

fn main() {
  var circuit = breaker.Breaker<breaker.Verdict>.new(judge)
  now = Clock.monotonic()
  var ticket = circuit.ask(now)
$(printf '  %s\n' "$@")
}
END
  report=$(stet check "$program" 2>&1)
}

# Expects the lines to be rejected with the given error, so that a typo in them can't pass.
rejects() {
  error=$1
  shift
  if check "$@" || ! echo "$report" | grep -q "error: $error:"; then
    printf '%s\n' "expected the error $error for:" "$@" "$report"
    exit 1
  fi
}

record='circuit.record(ticket, :failure, now)'
return_unused='circuit.return_unused(ticket, now)'

for use in "$record" "$return_unused"; do
  check "$use" || { printf '%s\n' "a proper use was rejected:" "$report"; exit 1; }
  rejects use-after-move "$use" "$record"
  rejects use-after-move "$use" "$return_unused"
done

rejects unmet-trait 'circuit.record(copy ticket, :failure, now)' "$record"
rejects private-field 'ticket = breaker.TicketFor { breaker_id: 0, period: 0, issued_at: now }' "$record"

# A ticket only fits a breaker of its own outcome type, even one with the same id.
texts='var texts = breaker.Breaker<Str>.with_id(1, trust)'
check "$texts" 'texts.record(texts.ask(now), "up", now)' ||
  { printf '%s\n' "a proper use was rejected:" "$report"; exit 1; }
numbers='var numbers = breaker.Breaker<Int>.with_id(1, trust)'
rejects type-mismatch "$texts" "$numbers" 'numbers.record(texts.ask(now), 200, now)'
for outcome in Int Text '[u8]'; do
  rejects type-mismatch "$texts" "var other = breaker.Breaker<$outcome>.with_id(1, trust)" \
    'other.return_unused(texts.ask(now), now)'
done

# Changing any one field could make a late, foreign or slow result pass for a good one.
for change in 'breaker_id = 1' 'period = 1' 'issued_at = now'; do
  rejects private-field "ticket.$change" "$record"
done

# So could changing the breaker behind its methods' backs.
other='other = breaker.Breaker<breaker.Verdict>.new(judge)'
for field in id judge settings phase slices period latest; do
  rejects private-field "$other" "circuit.$field = other.$field" "$record"
done

# A copy would have the same id, so its tickets would count with the original.
rejects unmet-trait 'var twin = copy circuit' 'ticket = twin.ask(now)' "$record"

# Stet copies a value wherever that's needed, so most ways to do it don't say `copy`.
use_twin='ticket = twins[0].ask(now)'
rejects use-after-move 'var twins = [circuit]' "$use_twin" "$record"
rejects unmet-trait 'var twins = [circuit; 2]' "$use_twin"
rejects unmet-trait 'var twins = List.filled(2, circuit)' "$use_twin"
rejects move-borrowed 'var twins = [1, 2].map(_ => circuit)' "$use_twin"
rejects move-borrowed 'frozen = Frozen.of(circuit)' 'var twins = [frozen.value]' "$use_twin"
rejects unmet-trait 'var frozen = Frozen.of(circuit)' 'ticket = frozen.edit_value(twin => twin.ask(now))'
