// Checks the time and the memory that `uncertainty.protect` takes on deep trees.

import random
import smallcounts { Figure }
import uncertainty { Impossible, Range }
import unix
import ../tests/checkers/range_audit
import ../tests/helpers/checking { insist, passes_in_three_tries }
import ../tests/helpers/random_inputs { cost_in_name, is_named_sensitive }
import ../tests/helpers/range_chains { Kinds }
import ../tests/helpers/rows { rows_of }
import ../tests/helpers/shapes { Link }

const time_limit = 1s
const memory_limit = 200_000_000

const deep_levels = 16_000
const shallow_levels = 500

// If the time grew with the square of the depth, each level of a deep chain would take 32 times as
// long. It does take up to four times, since the chain doesn't fit in the processor's cache and its
// sets of goals are taller.
const allowed_ratio = 8

fn check_memory() {
  :ok(_, _, peak) = Process.resource_usage() else panic("the memory can't be measured")
  Console.print("  the peak so far is {peak / 1_000_000} MB")
  insist(peak < memory_limit, "that took too much memory")
}

// Each total has the one below it, and a group of 10 that must be shown.
fn tree_to_refuse(levels: Size) -> Figure {
  link = Link { total_name: "?", group: Figure.group("!", 10), is_group_first: false }
  Figure.total("!", [shapes.chain(Figure.group("?", 1_000_000), levels, () => link)])
}

fn time_to_refuse(levels: Size) -> Duration {
  root = tree_to_refuse(levels)
  start = Clock.monotonic()
  _ = uncertainty.protect(
    root,
    (figure, _) => is_named_sensitive(figure),
    (figure, _) => cost_in_name(figure),
    range: (figure, _) => Range { low: figure.count / 2, high: 2_000_000 },
  ) catch Impossible(refusal) {
    taken = Clock.monotonic() - start
    Console.print("{levels} levels: refused in {taken}")
    insist(refusal.exposed.size == levels + 1, "other figures are exposed")
    insist(rows_of(refusal.must_show) == [0], "other figures are blamed")
    insist(refusal.known_limits.is_empty(), "a limit is blamed")
    check_memory()
    return taken
  }

  panic("the tree wasn't refused")
}

// Answers as many chains as it takes to make up `deep_levels`.
fn time_to_answer(kinds: Kinds, levels: Size) -> Duration {
  var rng = random.new(1)
  all = List.filled_by(
    deep_levels / levels,
    _ => range_chains.random_chain(edit rng, kinds, levels),
  )
  start = Clock.monotonic()
  for chain in all {
    _ = range_audit.protect(chain.root, chain.sheet) catch Impossible(_) {}
  }

  Clock.monotonic() - start
}

fn keeps_pace(kinds: Kinds) -> Bool {
  (usual, taken) = (time_to_answer(kinds, shallow_levels), time_to_answer(kinds, deep_levels))
  Console.print("{kinds}: {usual} when shallow, and {taken} when deep")
  check_memory()
  taken <= usual * allowed_ratio
}

fn main() {
  // The depth grows slowly, so that a fault is found before it fills the machine's memory.
  depths: List<Size> = [2000, 4000, 8000, deep_levels]
  for levels in depths {
    insist(passes_in_three_tries(() => time_to_refuse(levels) < time_limit), "that took too long")
  }

  for kinds in range_chains.all_kinds() {
    insist(passes_in_three_tries(() => keeps_pace(kinds)), "a deep tree is far slower")
  }
}
