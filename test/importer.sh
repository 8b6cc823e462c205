#!/bin/sh
# Adds the package to a new project, and releases a program there, as a user would. A package's own
# proofs can all pass while such a release fails: a `proved require` on a `pub` function, or a `must`
# line, has every importer prove the package's claims again, for rules that may panic or edit.
set -eu

package=$PWD
folder=$(mktemp -d)
trap 'rm -rf "$folder"' EXIT

stet new "$folder/app" tool empty > /dev/null
cd "$folder/app"
stet add "$package" local/smallcounts

cat > src/main.stet <<'END'
import local/smallcounts { Figure }

fn main() {
  staff = Figure.total("All", [Figure.group("A", 2), Figure.group("B", 9), Figure.group("C", 30)])
  costs: List<Int> = [9, 1, 3, 2]
  var asked = 0
  outcome = smallcounts.protect(
    staff,
    (figure, _) => {
      asked += 1
      figure.count < 5
    },
    (_, place) => :points(costs[place.row]),
  )

  Console.print("{outcome.report}\nasked {asked} times\n{outcome.report.largest_first()}")
}
END

stet release
grep -q "not proved here, because they all belong to packages" out/main.report
[ "$(out/main)" = "All: 41
  A: *
  B: 9
  C: *
asked 4 times
All: 41
  B: 9
  A: *
  C: *" ]

# The same for ranges and limits. The program also matches every case and field of the types that
# `smallcounts.protect` gives, so it would stop compiling if one of those grew.
cat > src/main.stet <<'END'
import local/smallcounts { BadFigure, Blank, Figure, Impossible }
import local/smallcounts/uncertainty { Limits, Range }

fn usual_blanks(staff: Figure) -> Text {
  outcome = smallcounts.protect(staff, (figure, _) => figure.count < 5, (_, _) => :points(1)) catch e {
    return match e {
      BadFigure(:negative(place) | :does_not_add_up(place)) => "{place}"
      Impossible(Impossible { must_show, exposed }) => "{must_show} {exposed}"
    }
  }

  outcome.account.blanks().map(Blank { place, count, reason } => match reason {
    :sensitive(_) => "{place} is {count}"
    :covers(_) => "{place} covers"
  }).join(", ")
}

fn main() {
  staff = Figure.total("All", [Figure.group("A", 4), Figure.group("B", 6), Figure.group("C", 20)])
  known: List<Limits> = [Limits {}, Limits {}, Limits { at_most: 7 }, Limits {}]
  var asked = 0
  outcome = uncertainty.protect(
    staff,
    (figure, _) => figure.count < 5,
    (figure, _) => :points(figure.count),
    range: (_, _) => {
      asked += 1
      Range { low: 1, high: 5 }
    },
    known: (_, place) => known[place.row],
  )

  Console.print("{outcome.report}\nasked {asked} time\n{usual_blanks(staff)}")
}
END

stet check --fix
stet release
[ "$(out/main)" = "All: 30
  A: *
  B: 6
  C: *
asked 1 time
All / A is 4, All / B covers" ]

# The account holds the withheld counts, so a program that prints or encodes it mustn't compile.
compiles() {
  cat > src/main.stet <<END
import json
import local/smallcounts { Figure }
$imports

fn main() {
  outcome = $module.protect(Figure.group("A", 2), (_, _) => true, (_, _) => :points(1))
  Console.print(json.encode_deep(outcome.report))
  Console.print($1)
}
END
  stet check
}

for module in smallcounts uncertainty; do
  imports=""
  if [ $module = uncertainty ]; then imports="import local/smallcounts/uncertainty"; fi

  compiles '"{outcome.report}"'
  compiles 'json.encode_deep(outcome.report)'
  for leak in '"{outcome}"' '"{outcome.account}"' \
    'json.encode_deep(outcome)' 'json.encode_deep(outcome.account)'; do
    if compiles "$leak"; then echo "$leak compiles"; exit 1; fi
  done
done
