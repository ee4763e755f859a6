#!/usr/bin/env bash
# A shuffle could change a match if a caller's function kept state, or if a group's veto could learn
# the order of its items. Only the signatures prevent that, so this checks that the compiler refuses
# each way to try. It needs a project of its own, since code in this package may compare Batches.

source test/support/new_project.sh

status=0

# Checks a program that makes one call on a Reconciliation, and prints the compiler's report.
check() {
  cat > src/main.stet <<STET
import json
import local/reconcile { Reconciliation }

fn main() {
  var calls = 0
  var numbers = Reconciliation<Int, Int>.new([1, 2], [2, 1])
  numbers.$1
  calls += numbers.matches.size
  Console.print(json.encode(calls))
}
STET
  stet check 2>&1
}

accepted() {
  if ! report=$(check "$1"); then
    printf 'Should compile: %s\n%s\n' "$1" "$report"
    status=1
  fi
}

# Takes the error's code too, so that a typo can't pass for a refusal.
refused() {
  if report=$(check "$2") || [[ $report != *"error: $1:"* ]]; then
    printf 'Should be refused as %s: %s\n%s\n' "$1" "$2" "$report"
    status=1
  fi
}

# Takes a call with NUMBER in one of its functions, and tries a constant there, a count and a port.
keeps_no_state() {
  accepted "${1/NUMBER/1}"
  refused capture-edited "${1/NUMBER/"{ calls += 1; calls }"}"
  refused effect-not-allowed "${1/NUMBER/"Random.below(2)"}"
}

group_veto() { echo "match_totals(\"\", a => a, b => b, a => a, b => b, (left, right) => $1)"; }

keeps_no_state 'match_pairs("", _ => NUMBER, b => b)'
keeps_no_state 'match_pairs("", a => a, _ => NUMBER)'
keeps_no_state 'match_pairs("", a => a, b => b, (a, _) => a == NUMBER)'
keeps_no_state 'match_pairs("", a => a, b => b, distance: (_, _) => NUMBER)'
keeps_no_state 'match_totals("", _ => NUMBER, b => b, a => a, b => b)'
keeps_no_state 'match_totals("", a => a, _ => NUMBER, a => a, b => b)'
keeps_no_state 'match_totals("", a => a, b => b, _ => NUMBER, b => b)'
keeps_no_state 'match_totals("", a => a, b => b, a => a, _ => NUMBER)'
keeps_no_state "$(group_veto 'left.size() + right.size() == NUMBER')"

# A veto could learn the order by counting a method's calls, in a variable of its own.
for method in any all count sum min max; do
  case $method in
    any | all) use="left.$method(a => { STEP; a == seen })" ;;
    count) use="left.$method(a => { STEP; a == seen }) == 1" ;;
    *) use="left.$method(a => { STEP; a * seen }) == 1" ;;
  esac

  veto=$(group_veto "{ var seen = 0; seen += right.size(); $use }")
  accepted "${veto/STEP; /}"
  refused capture-edited "${veto/STEP/seen += 1}"
done

refused private-field "$(group_veto 'left.items[0] == 1')"
refused invalid-for-loop "$(group_veto '{ for a in left { return a == 1 }; false }')"
refused not-comparable "$(group_veto 'left == right')"
refused not-comparable "$(group_veto 'left < right')"
refused unmet-trait "$(group_veto 'Set.of([left, right]).size == 1')"
refused not-printable "$(group_veto '"{left}" == "{right}"')"
refused unmet-trait "$(group_veto 'json.encode(left) == json.encode(right)')"

# The sum of some floats depends on their order, and so may the sign of their least or greatest.
refused lossy-conversion "$(group_veto 'left.sum(a => F64(a)) > 0')"
refused unmet-trait "$(group_veto 'left.min(a => F64(a)) > 0.0')"
refused unmet-trait "$(group_veto 'left.max(a => F64(a)) > 0.0')"

# A new method could give the order away. Before you list one, add it to the checks above, and to
# batch_hides_its_order in proofs/shuffle.stet.
methods=$(stet doc "$package/passes/batch.stet" | sed -nE 's/^[a-z ]*fn Batch\.([a-z_0-9]+).*/\1/p')
if [[ $(echo $methods) != "size any all count sum min max" ]]; then
  echo "A Batch's methods have changed:" $methods
  status=1
fi

exit $status
