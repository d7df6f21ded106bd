#!/bin/sh
# README.md's examples of rates run, and have the settings whose figures are tested in
# tests/readme_figures.tests.
set -eu
. test/support/examples.sh

sed -n '/^const from_readme/,/^}/p' "$package/tests/readme_figures.tests" > pieces/tested_settings
fill_in rates > src/main.stet
prints 'of 3 calls, 1 failed and 0 were slow'
