import random
import ./checkers/audit
import ./checkers/range_audit
import ./helpers/random_inputs { Mix, Spread, add_rules, random_tree, sheet_from_names }
import ./helpers/range_chains

test "on trees too large for the model, every reason and every blame is true" (seed: u64) {
  var rng = random.new(seed), protected = 0, refused = 0
  for _ in 0..100 {
    mix = Mix {
      sensitive: [3, 10, 40][rng.below(3)],
      must_show: [0, 10, 30, 70][rng.below(4)],
      empty: [0, 50, 90][rng.below(3)],
    }

    size = 1 + rng.below(120)
    root = random_tree(edit rng, size, mix)
    sheet = sheet_from_names(root)
    if audit.check(root, sheet, sample_size: size) { protected += 1 } else { refused += 1 }
  }

  expect protected > 0 and refused > 0
}

test "and so are the bounds, reasons and blame for ranges and limits" (seed: u64) {
  var rng = random.new(seed), protected = 0, refused = 0
  for _ in 0..60 {
    mix = Mix {
      sensitive: [3, 10, 40][rng.below(3)],
      must_show: [0, 0, 10, 50][rng.below(4)],
      empty: [0, 50, 90][rng.below(3)],
    }

    spread = Spread {
      ranges: [0, 50, 100][rng.below(3)],
      limits: [0, 5, 30, 90][rng.below(4)],
      reach: 1 << rng.below(1 << rng.below(6)),
    }

    size = 1 + rng.below(120)
    root = random_tree(edit rng, size, mix)
    var sheet = sheet_from_names(root)
    add_rules(edit rng, edit sheet, spread)
    if range_audit.check(root, sheet, sample_size: size) { protected += 1 } else { refused += 1 }
  }

  expect protected > 0 and refused > 0
}

// With many exposed at once, the blame for one can combine with distant figures to expose another.
test "the blame is true and near when most figures must be shown" (seed: u64) {
  var rng = random.new(seed), refused = 0
  for _ in 0..60 {
    size = 5 + rng.below(40)
    root = random_tree(edit rng, size, Mix { sensitive: 20, must_show: 85, empty: 20 })
    var sheet = sheet_from_names(root)
    for edit line in sheet.lines {
      if rng.below(20) == 0 { line.cost = :must_show }
    }

    add_rules(edit rng, edit sheet, Spread {
      ranges: 50,
      limits: [0, 30, 90][rng.below(3)],
      reach: 1 << rng.below(40),
    })

    if not range_audit.check(root, sheet, sample_size: size) { refused += 1 }
  }

  expect refused > 0
}

test "every answer is true for chains of totals whose ranges all differ" (seed: u64) {
  var rng = random.new(seed)
  for kinds in rng.sample(range_chains.all_kinds(), 10) {
    chain = range_chains.random_chain(edit rng, kinds, levels: 1 + rng.below(40))
    _ = range_audit.check(chain.root, chain.sheet, sample_size: chain.sheet.lines.size)
  }
}
