#!/bin/sh
# Users copy README.md's examples, so this runs those very lines, in a project like theirs.
set -eu

work=$(mktemp -d)
trap 'rm -rf "$work"' EXIT

# The other scripts write in the project's folder as this runs, so it adds a copy of the sources.
project=$PWD
mkdir "$work/breaker" "$work/user"
cp ./*.stet "$work/breaker"
cd "$work/user"

# Prints the README's code block that has this number.
block() { awk -v wanted="$1" '/^```/ { fences++; next } fences == 2 * wanted - 1' "$project/README.md"; }

grant=$(block 1)
first=$(block 2)

stet new . tool empty > /dev/null
stet add ../breaker local/breaker > /dev/null
printf '%s\n' "$grant" >> package.stet

fail() {
  printf '%s\n' "$1" "$report"
  exit 1
}

{
  printf '%s\n' "$first" | sed '/^fn charge(/d'
  echo 'type Down {}'
  echo 'fn charge() -> Reply { fail Down {} }'
} > src/main.stet
report=$(stet run 2>&1) || fail 'the first example should run:'
[ "$(echo "$report" | grep -c 'is open for another')" = 2 ] || fail 'two orders should be refused:'
