// Finds the cheapest pattern of blanks that protects every sensitive figure.
//
// A reader can't tell the true table from one in which a member has moved to another group, if
// every figure that the move changes is blank. Those figures form a route: up from the group that
// gives the member, across to a sibling, and down to the group that takes it. If the grand total is
// blank, the member can also come from outside. Every blank is on such a route as long as:
//
// - each blank total has a blank part, and
// - under a total that's shown, either no part is blank, or one blank part can give a member and a
//   second part is blank too.
//
// Any safe pattern contains one of this form, since the difference between two tables can be split
// into such moves. And a total only needs to know whether each part is shown, blank or able to
// give. So the best pattern of each kind, found from the groups upward, leads to the best overall.

part proofs/search_prices

import ../nodes { Node }
import ../places

// Among patterns of equal cost, the one with fewer blanks wins, so that no blank is needless even
// if it's free. No tree is large enough for its costs to overflow an i128.
data Price { cost: i128, blanks: Int }

Price is Ordered

fn Price.plus(self, other: Price) -> Price {
  blanks = @blanks.checked_add(other.blanks) else places.too_many_figures()
  Price { cost: @cost + other.cost, blanks }
}

fn Price.minus(self, other: Price) -> Price {
  Price { cost: @cost - other.cost, blanks: @blanks - other.blanks }
}

// Says which figures of a tree are blank. Rival patterns share the parts on which they agree.
pub type Pattern { pub readonly is_blank: Bool, pub readonly parts: List<Draft>, price: Price }
  claim @price.is_in_range()

type Draft = Frozen<Pattern>

pub fn Pattern.cost(self) -> i128 { @price.cost }

pub fn Pattern.blanks_by_row(self) -> List<Bool> {
  claim result == @marks(@parts.size)

  var rows = List<Bool>()
  @add_rows(edit rows)
  rows
}

fn Pattern.add_rows(self, edit rows: List<Bool>) {
  claim rows == old rows + @marks(@parts.size)

  rows.push(@is_blank)
  for part in @parts { part.value.add_rows(edit rows) }
}

// Whether each row is blank, for this figure and its first `count` parts.
pub spec fn Pattern.marks(self, count: Int) -> [Bool] {
  require 0 <= count <= @parts.size

  if count == 0 { return [@is_blank] }
  last = @parts[count - 1].value
  @marks(count - 1) + last.marks(last.parts.size)
}

// The best pattern of each kind for one figure and all that's under it. In `giving`, the figure is
// blank, and blanks lead down from it to a group that has a member to give.
data Options { cheapest: Draft, shown: Draft?, blank: Draft?, giving: Draft? }

// A part that has to have a certain pattern, and how much more that costs than its cheapest.
data Pick { at: Size, draft: Draft, extra: Price }

type Role = blank | giving

// Returns none if the figures that must be shown leave no safe pattern.
pub fn cheapest_pattern(root: Node) -> Pattern? {
  claim if result is some(pattern) { is_sound(root, pattern) }
  claim if result is some(pattern) { is_priced(root, pattern) }
  claim never panics except ["deep recursion", places.too_many_figures]
  claim terminates

  // It finds a pattern whenever there's a sound one, and no sound one is better.
  claim every rival: Pattern {
    if is_sound(root, rival) {
      result is some(best) and weight(root, best) <= weight(root, rival)
    }
  }

  (try options_for(root)).cheapest.into_owned()
}

fn options_for(node: Node) -> Options? {
  claim if result is some(options) { options.suit(node) }
  claim if result is some(options) { options.are_priced(node) }
  claim every rival: Pattern {
    if is_sound(node, rival) { result is some(options) and options.beat(node, rival) }
  }

  var parts = List<Options>()
  for at, part in node.parts {
    invariant all_suit(parts, node.parts[..at])

    parts.push(try options_for(part))
  }

  shown = if node.is_sensitive { none } else { cheaper(all_shown(parts), with_exchange(parts)) }
  blank = withheld(node, parts, :blank)
  giving = withheld(node, parts, :giving)

  // Each draft's price is the true one, and none of its kind is lighter.
  proof {
    price_is_true(node, parts, shown)
    price_is_true(node, parts, blank)
    price_is_true(node, parts, giving)
  }

  prove every rival: Pattern {
    if is_sound(node, rival) { are_as_good(shown, blank, giving, node, rival) }
  } by {
    if is_sound(node, rival) { best_of_each_kind(node, parts, shown, blank, giving, rival) }
  }

  Options { cheapest: try cheaper(shown, blank), shown, blank, giving }
}

// The best pattern in which a figure and its own parts are all shown.
fn all_shown(parts: [Options]) -> Draft? {
  claim if result is some(draft) {
    not draft.is_blank
      and draft.parts.size == parts.size
      and every at, part in parts { part.shown == draft.parts[at] }
  }

  claim if every part in parts { part.shown is not none } { result is not none }
  claim if result is some(draft) { adds_up(draft.value, 0) and is_made_of(draft.value, parts) }

  var drafts = List<Draft>()
  for part in parts { drafts.push(try part.shown) }
  shown_over(drafts)
}

// The best pattern in which a total is shown, and one of its parts can give a member to another.
// If the same part is the best in both roles, it plays one of them in the best pair.
fn with_exchange(parts: [Options]) -> Draft? {
  claim every node: Node {
    if result is some(draft) and all_suit(parts, node.parts) and not node.is_sensitive {
      is_sound(node, draft.value) and not draft.is_blank
    }
  }

  claim if result is some(draft) { adds_up(draft.value, 0) and is_made_of(draft.value, parts) }
  claim beats_every_exchange(result, parts)

  giver = try best_pick(parts, :giving, except: none)
  taker = try best_pick(parts, :blank, except: none)
  cheaper(with_partner(parts, giver, :blank), with_partner(parts, taker, :giving))
}

fn with_partner(parts: [Options], first: Pick, role: Role) -> Draft? {
  proved require first.at < parts.size
  claim beats_every_partner(result, parts, first, role)
  claim if result is some(draft) {
    not draft.is_blank and adds_up(draft.value, 0) and any at in 0..parts.size {
      at != first.at
        and parts[at].playing(role) is some(second)
        and draft.parts
          == parts
            .map(part => part.cheapest)
            .with_item_at(first.at, first.draft)
            .with_item_at(at, second)
    }
  }

  second = try best_pick(parts, role, except: first.at)
  var drafts = cheapest_with(parts, first)
  drafts[second.at] = second.draft
  shown_over(drafts)
}

// The best pattern in which a figure is blank, and can play the role.
fn withheld(node: Node, parts: [Options], role: Role) -> Draft? {
  claim if result is some(draft) and all_suit(parts, node.parts) {
    is_sound(node, draft.value)
      and draft.is_blank
      and (role == :blank or can_give(node, draft.value))
  }

  claim if result is some(draft) {
    adds_up(draft.value, weight_of_blank(node)) and is_made_of(draft.value, parts)
  }

  claim beats_every_pick(result, node, parts, role)

  :points(points) = node.cost else return none
  if role == :giving and node.count == 0 { return none }

  drafts = if parts.is_empty() {
    List<Draft>()
  } else {
    cheapest_with(parts, try best_pick(parts, role, except: none))
  }

  price = price_of(drafts).plus(Price { cost: i128(points), blanks: 1 })
  Frozen.of(Pattern { is_blank: true, parts: drafts, price })
}

// Finds the part that can play the role for the least extra price. A tie goes to the first.
fn best_pick(parts: [Options], role: Role, except: Size?) -> Pick? {
  claim if result is some(pick) {
    pick.at < parts.size and pick.at != except and parts[pick.at].playing(role) == pick.draft
  }

  claim result is not none or every at, part in parts { at == except or part.playing(role) is none }
  claim if result is some(pick) {
    every at, part in parts {
      if at != except and part.playing(role) is not none {
        parts[pick.at].extra_for(role) <= part.extra_for(role)
      }
    }
  }

  var best: Pick? = none
  for at, part in parts {
    invariant if best is some(pick) {
      pick.at < at and pick.extra.weight() == parts[pick.at].extra_for(role)
    }

    if at == except { continue }
    draft = part.playing(role) else continue
    extra = draft.price.minus(part.cheapest.price)
    if best is some(rival) and rival.extra <= extra { continue }
    best = Pick { at, draft, extra }
  }

  best
}

fn Options.playing(self, role: Role) -> Draft? {
  match role {
    :blank => @blank
    :giving => @giving
  }
}

fn cheapest_with(parts: [Options], pick: Pick) -> List<Draft> {
  var drafts = parts.map(part => part.cheapest)
  drafts[pick.at] = pick.draft
  drafts
}

fn shown_over(take parts: List<Draft>) -> Draft {
  Frozen.of(Pattern { is_blank: false, price: price_of(parts), parts })
}

fn price_of(drafts: [Draft]) -> Price {
  claim result.is_in_range()
  claim result.weight() == drafts.sum(draft => draft.price.weight())

  var price = Price { cost: 0, blanks: 0 }
  for draft in drafts { price = price.plus(draft.price) }
  price
}

// A tie goes to the first.
fn cheaper(first: Draft?, second: Draft?) -> Draft? {
  a = first else return second
  b = second else return first
  if b.price < a.price { b } else { a }
}

// The pattern follows the user's rules, and has the form that's described at the top of this file.
pub spec fn is_sound(node: Node, pattern: Pattern) -> Bool {
  size = node.parts.size
  pattern.parts.size == size
    and (every at in 0..size { is_sound(node.parts[at], pattern.parts[at].value) })
    and if pattern.is_blank {
      node.cost != :must_show and (size == 0 or any at in 0..size { pattern.parts[at].is_blank })
    } else {
      not node.is_sensitive
        and ((every at in 0..size { not pattern.parts[at].is_blank }) or any giver in 0..size {
          can_give(node.parts[giver], pattern.parts[giver].value)
            and any taker in 0..size { taker != giver and pattern.parts[taker].is_blank }
        })
    }
}

pub spec fn can_give(node: Node, pattern: Pattern) -> Bool {
  size = node.parts.size
  pattern.is_blank
    and node.count != 0
    and pattern.parts.size == size
    and (size == 0 or any at in 0..size { can_give(node.parts[at], pattern.parts[at].value) })
}

// Each option is sound, and is of the kind that its name says.
spec fn Options.suit(self, node: Node) -> Bool {
  is_sound(node, @cheapest.value)
    and (if @shown is some(draft) { is_sound(node, draft.value) and not draft.is_blank })
    and (if @blank is some(draft) { is_sound(node, draft.value) and draft.is_blank })
    and (if @giving is some(draft) { is_sound(node, draft.value) and can_give(node, draft.value) })
}

spec fn all_suit(options: [Options], nodes: [Node]) -> Bool {
  options.size == nodes.size and every at in 0..nodes.size { options[at].suit(nodes[at]) }
}
