# A script sources this from the package's top, to see the package as a user does. It moves to a new
# project that has added the package, and removes that when the script ends. $package and $project
# are the two folders.

set -euo pipefail

package=$PWD
project=$(mktemp -d)
trap 'rm -rf "$project"' EXIT
cd "$project"
stet new . tool empty > /dev/null
stet add "$package" local/reconcile > /dev/null
