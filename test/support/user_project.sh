# Makes a user's project that has added this package, with no grants, and moves into it. A script
# reads this in with `.`, from the package's top, which is then $package.

package=$PWD
work=$(mktemp -d)
trap 'rm -rf "$work"' EXIT

# Other scripts write in the package's folder as this runs, so it adds a copy of the sources.
mkdir "$work/breaker" "$work/user"
cp ./*.stet "$work/breaker"
cd "$work/user"
stet new . tool empty > /dev/null
stet add ../breaker local/breaker > /dev/null

# Ends the script with the given words, and the output that was last kept in $report.
fail() {
  printf '%s\n' "$1" "$report"
  exit 1
}

# Expects src/main.stet to print just the given text.
prints() {
  report=$(stet run 2> errors) || report=$(cat errors)
  [ "$report" = "$1" ] || fail "expected $1:"
}
