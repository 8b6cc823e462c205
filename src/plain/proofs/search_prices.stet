// Proves that the search's pattern is the best of all the sound ones. None of this is ever run.

part of search

// A weight is a price as one number. A point outweighs any difference between numbers of blanks, so
// weights are in the same order as prices.
pub spec fn weight_of(points: Int, blanks: Int) -> Int { points * (1 << 65) + blanks }

spec fn Price.weight(self) -> Int { weight_of(@cost, @blanks) }

// No blank costs more than the largest Int, so adding or subtracting two costs can't overflow.
spec fn Price.is_in_range(self) -> Bool { 0 <= @cost <= @blanks * Int.max_value() }

pub spec fn weight_of_blank(node: Node) -> Int {
  if node.cost is :points(points) { weight_of(points, 1) } else { weight_of(0, 1) }
}

// Adds up a pattern's blanks, without looking at the price that it holds.
pub spec fn weight(node: Node, pattern: Pattern) -> Int {
  if pattern.parts.size != node.parts.size { return 0 }
  own = if pattern.is_blank { weight_of_blank(node) } else { 0 }
  own + weight_of_parts(node, pattern, node.parts.size)
}

// Adds up the first `count` parts.
pub spec fn weight_of_parts(node: Node, pattern: Pattern, count: Int) -> Int {
  require 0 <= count <= node.parts.size, pattern.parts.size == node.parts.size

  if count == 0 { return 0 }
  last = count - 1
  weight_of_parts(node, pattern, last) + weight(node.parts[last], pattern.parts[last].value)
}

pub spec fn is_priced(node: Node, pattern: Pattern) -> Bool {
  pattern.price.weight() == weight(node, pattern)
}

spec fn Options.are_priced(self, node: Node) -> Bool {
  is_priced(node, @cheapest.value)
    and (if @shown is some(draft) { is_priced(node, draft.value) })
    and (if @blank is some(draft) { is_priced(node, draft.value) })
    and (if @giving is some(draft) { is_priced(node, draft.value) })
}

spec fn all_priced(options: [Options], nodes: [Node]) -> Bool {
  options.size == nodes.size and every at in 0..nodes.size { options[at].are_priced(nodes[at]) }
}

// The pattern's price is its own and its parts'.
spec fn adds_up(pattern: Pattern, own: Int) -> Bool {
  pattern.price.weight() == own + pattern.parts.sum(part => part.price.weight())
}

spec fn is_made_of(pattern: Pattern, parts: [Options]) -> Bool {
  pattern.parts.size == parts.size and every at, part in parts { part.offer(pattern.parts[at]) }
}

spec fn Options.offer(self, draft: Draft) -> Bool {
  @cheapest == draft or @shown == draft or @blank == draft or @giving == draft
}

spec fn is_within(draft: Draft?, limit: Int) -> Bool {
  draft is some(found) and found.price.weight() <= limit
}

// For each kind that the rival is of, there's a draft that weighs no more.
spec fn are_as_good(
  shown: Draft?,
  blank: Draft?,
  giving: Draft?,
  node: Node,
  rival: Pattern,
) -> Bool {
  limit = weight(node, rival)
  is_within(if rival.is_blank { blank } else { shown }, limit)
    and if can_give(node, rival) { is_within(giving, limit) }
}

spec fn Options.beat(self, node: Node, rival: Pattern) -> Bool {
  @cheapest.price.weight() <= weight(node, rival)
    and are_as_good(@shown, @blank, @giving, node, rival)
}

// What the parts weigh if each has its cheapest pattern.
spec fn least_weight(parts: [Options]) -> Int { parts.sum(part => part.cheapest.price.weight()) }

spec fn Options.extra_for(self, role: Role) -> Int {
  draft = @playing(role) else return 0
  draft.price.weight() - @cheapest.price.weight()
}

spec fn beats_every_exchange(draft: Draft?, parts: [Options]) -> Bool {
  every i, giver in parts {
    every j, taker in parts {
      if i != j and giver.giving is not none and taker.blank is not none {
        is_within(draft, least_weight(parts) + giver.extra_for(:giving) + taker.extra_for(:blank))
      }
    }
  }
}

spec fn beats_every_partner(draft: Draft?, parts: [Options], first: Pick, role: Role) -> Bool {
  require first.at < parts.size

  extra = first.draft.price.weight() - parts[first.at].cheapest.price.weight()
  every at, part in parts {
    if at != first.at and part.playing(role) is not none {
      is_within(draft, least_weight(parts) + extra + part.extra_for(role))
    }
  }
}

spec fn beats_every_pick(draft: Draft?, node: Node, parts: [Options], role: Role) -> Bool {
  if node.cost == :must_show or (role == :giving and node.count == 0) { return true }
  if parts.size == 0 { return is_within(draft, weight_of_blank(node)) }
  every part in parts {
    if part.playing(role) is not none {
      is_within(draft, weight_of_blank(node) + least_weight(parts) + part.extra_for(role))
    }
  }
}

proof fn best_of_each_kind(
  node: Node,
  parts: [Options],
  shown: Draft?,
  blank: Draft?,
  giving: Draft?,
  rival: Pattern,
) {
  require is_sound(node, rival), parts.size == node.parts.size
  require every at in 0..parts.size { parts[at].beat(node.parts[at], rival.parts[at].value) }
  require beats_every_pick(blank, node, parts, :blank),
    beats_every_pick(giving, node, parts, :giving)
  require node.is_sensitive
    or (beats_every_exchange(shown, parts) and beats_all_shown(shown, parts))
  claim are_as_good(shown, blank, giving, node, rival)

  rival_weighs_more(node, parts, rival, parts.size)
}

// The rival's parts weigh at least as much as the cheapest patterns do, even after any two of those
// have been replaced by the rival's own.
proof fn rival_weighs_more(node: Node, parts: [Options], rival: Pattern, count: Int) {
  require 0 <= count <= parts.size, parts.size == node.parts.size, rival.parts.size == parts.size
  require every at in 0..parts.size { parts[at].beat(node.parts[at], rival.parts[at].value) }

  spec total = weight_of_parts(node, rival, count)
  spec least = least_weight(parts[..count])

  claim least <= total
  claim every i in 0..count { least + slack(node, parts, rival, i) <= total }
  claim every i in 0..count {
    every j in 0..count {
      i == j or least + slack(node, parts, rival, i) + slack(node, parts, rival, j) <= total
    }
  }

  claim if every at in 0..count { not rival.parts[at].is_blank } {
    parts[..count].sum(part => part.shown?.price.weight() else 0) <= total
  }

  if count > 0 { rival_weighs_more(node, parts, rival, count - 1) }
}

spec fn beats_all_shown(draft: Draft?, parts: [Options]) -> Bool {
  if every part in parts { part.shown is not none } {
    is_within(draft, parts.sum(part => part.shown?.price.weight() else 0))
  }
}

spec fn slack(node: Node, parts: [Options], rival: Pattern, at: Int) -> Int {
  require 0 <= at < parts.size, parts.size == node.parts.size, rival.parts.size == parts.size

  weight(node.parts[at], rival.parts[at].value) - parts[at].cheapest.price.weight()
}

proof fn price_is_true(node: Node, parts: [Options], option: Draft?) {
  require all_priced(parts, node.parts)
  require if option is some(draft) {
    adds_up(draft.value, if draft.is_blank { weight_of_blank(node) } else { 0 })
      and is_made_of(draft.value, parts)
  }

  claim if option is some(draft) { is_priced(node, draft.value) }

  if option is some(draft) { prices_add_up(node, draft.value, parts.size) }
}

proof fn prices_add_up(node: Node, pattern: Pattern, count: Int) {
  require 0 <= count <= node.parts.size, pattern.parts.size == node.parts.size
  require every at, part in node.parts { is_priced(part, pattern.parts[at].value) }
  claim pattern.parts[..count].sum(part => part.price.weight())
    == weight_of_parts(node, pattern, count)

  if count > 0 { prices_add_up(node, pattern, count - 1) }
}

// Makes a pattern for a proof to use as a rival. Nothing reads its price.
pub spec fn rival_of(is_blank: Bool, parts: [Frozen<Pattern>]) -> Pattern {
  claim result.is_blank == is_blank and result.parts == parts

  Pattern { is_blank, parts, price: Price { cost: 0, blanks: 0 } }
}
