#!/bin/sh
# Adds the package to a new project, and releases a program there, as a user would. A package's own
# proofs can all pass while such a release fails: a `proved require` on a `pub` function, or a `must`
# line, has every importer prove the package's claims again, for rules that may panic or edit.
set -eu

package=$PWD
folder=$(mktemp -d)
trap 'rm -rf "$folder"' EXIT

stet new "$folder/app" tool empty > /dev/null
cd "$folder/app"
stet add "$package" local/smallcounts

cat > src/main.stet <<'END'
import local/smallcounts { Figure }

fn main() {
  staff = Figure.total("All", [Figure.group("A", 2), Figure.group("B", 9), Figure.group("C", 30)])
  costs: List<Int> = [9, 1, 3, 2]
  var asked = 0
  outcome = smallcounts.protect(
    staff,
    (figure, _) => {
      asked += 1
      figure.count < 5
    },
    (_, place) => :points(costs[place.row]),
  )

  Console.print("{outcome.report}\nasked {asked} times")
}
END

stet release
grep -q "not proved here, because they all belong to packages" out/main.report
[ "$(out/main)" = "All: 41
  A: *
  B: 9
  C: *
asked 4 times" ]

# The account holds the withheld counts, so a program that prints or encodes it mustn't compile.
compiles() {
  cat > src/main.stet <<END
import json
import local/smallcounts { Figure }

fn main() {
  outcome = smallcounts.protect(Figure.group("A", 2), (_, _) => true, (_, _) => :points(1))
  Console.print(json.encode_deep(outcome.report))
  Console.print($1)
}
END
  stet check
}

compiles '"{outcome.report}"'
compiles 'json.encode_deep(outcome.report)'
for leak in '"{outcome}"' '"{outcome.account}"' \
  'json.encode_deep(outcome)' 'json.encode_deep(outcome.account)'; do
  if compiles "$leak"; then echo "$leak compiles"; exit 1; fi
done
