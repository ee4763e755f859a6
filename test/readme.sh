#!/usr/bin/env bash
# Runs each example in README.md in a new project, and expects the output that's shown below it.

source test/support/new_project.sh

# Takes a language and a number, and prints that one of its blocks.
block() {
  awk -v fence="\`\`\`$1" -v wanted="$2" '
    /^```/ { inside = $0 == fence && ++seen == wanted; next }
    inside
  ' "$package/README.md"
}

count=$(grep -c '^```stet$' "$package/README.md")
for number in $(seq "$count"); do
  block stet "$number" > src/main.stet
  stet run src/main.stet > printed
  diff <(block text "$number") printed
done
