#!/bin/sh
# Adds the package to a new project, and releases a program there, as a user would. A package's own
# proofs can all pass while such a release fails: a `proved require` on a `pub` function, or a `must`
# line, has every importer prove the package's claims again, for rules that may panic or edit.
set -eu

package=$PWD
folder=$(mktemp -d)
trap 'rm -rf "$folder"' EXIT

stet new "$folder/app" tool empty > /dev/null
cd "$folder/app"
stet add "$package" local/smallcounts

cat > src/main.stet <<'END'
import local/smallcounts { Figure }

fn main() {
  staff = Figure.total("All", [Figure.group("A", 2), Figure.group("B", 9), Figure.group("C", 30)])
  costs: List<Int> = [9, 1, 3, 2]
  var asked = 0
  outcome = smallcounts.protect(
    staff,
    (figure, _) => {
      asked += 1
      figure.count < 5
    },
    (_, place) => :points(costs[place.row]),
  )

  Console.print("{outcome.report}\nasked {asked} times")
}
END

stet release
[ "$(out/main)" = "All: 41
  A: *
  B: 9
  C: *
asked 4 times" ]
