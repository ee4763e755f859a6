#!/usr/bin/env bash
# Tries distances that can fail, and expects each to be refused when it's compiled, or to stop the
# program. This needs a project of its own, since code in this package may build a NoDistance.

source test/support/new_project.sh

status=0

# Runs a pass whose distance does $1 if a day is negative. The left rows are $2, and the right $3.
run() {
  cat > src/main.stet <<STET
import local/reconcile { Reconciliation }

pub type BadDay {}

fn main() {
  var days = Reconciliation<(Text, Int), (Text, Int)>.new([$2], [$3])
  days.match_pairs("near", a => a.0, b => b.0, distance: (a, b) => {
    if a.1 < 0 or b.1 < 0 { $1 } else { (a.1 - b.1).abs() }
  })

  pairs = days.matches.map(group => (group.left[0].position, group.right[0].position))
  Console.print("matched {pairs.sorted()}")
}
STET
  stet run src/main.stet 2>&1
}

# Takes some words that the report has to have, and then run's arguments.
stops() {
  if report=$(run "${@:2}") || [[ $report != *"$1"* ]]; then
    printf 'Should stop with "%s": %s\n%s\n' "$1" "${*:2}" "$report"
    status=1
  fi
}

left='("a", 1), ("a", 10), ("b", -1)'
right='("a", 12), ("a", 2), ("b", 5)'
diff <(echo "matched [(0, 1), (1, 0), (2, 2)]") <(run '(a.1 - b.1).abs()' "$left" "$right")
stops 'error: private-field:' 'fail reconcile.NoDistance {}' "$left" "$right"
stops 'error: undeclared-error:' 'fail BadDay {}' "$left" "$right"

# The default distance has to be public, so a caller can still fail by calling it. These distances
# answer for most pairs, so they're caught even if the bad row is in the first pair that's tried.
rows() {
  for at in 0 1 2 3; do
    printf '("%s", %s), ' $((at / 2)) $((at == $1 ? -1 : at))
  done
}

for bad in 0 1 2 3; do
  stops 'a distance failed' 'reconcile.no_distance(a, b)' "$(rows $bad)" "$(rows -1)"
  stops 'a distance failed' 'reconcile.no_distance(a, b)' "$(rows -1)" "$(rows $bad)"
done

stops 'a distance failed' 'reconcile.no_distance(a, b)' '("a", -1), ("a", 1)' '("a", 2), ("a", -1)'

exit $status
