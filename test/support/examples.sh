# Users copy README.md's examples, so the readme_ scripts run those very lines. This gives them a
# user's project with the README's grant, and the means to build programs from the examples.
. test/support/user_project.sh

# A code block is named on its opening fence, as in `example=first`. Each is copied to pieces/NAME.
mkdir pieces
awk '
  /^```/ && piece { piece = ""; next }
  /^```/ { piece = "pieces/" (sub(/.*example=/, "") && !seen[$0]++ ? $0 : "line_" NR); next }
  piece { print > piece }
' "$package/README.md"

examples=$(cd pieces && echo *)
report=$examples
[ "$examples" = 'first grant rates reading sharing unused' ] ||
  fail 'each example needs a name of its own, and a test:'

cat pieces/grant >> package.stet

# The later examples use the first one's import, outcome type and judge.
sed -e '/^fn main(/,$d' -e '/^fn charge(/d' pieces/first > pieces/declarations

# Prints a template from this folder, with each line `INCLUDE NAME` replaced by pieces/NAME.
fill_in() {
  awk '
    $1 != "INCLUDE" { print; next }
    {
      indent = substr($0, 1, index($0, $1) - 1)
      while ((status = (getline line < ("pieces/" $2))) > 0) print indent line
      if (status < 0) { print "there is no piece named " $2 > "/dev/stderr"; exit 1 }
    }
  ' "$package/test/support/$1.template"
}
