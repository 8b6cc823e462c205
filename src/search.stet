// Finds the cheapest pattern of blanks that protects every sensitive figure.
//
// A reader can't tell the true table from one in which a member has moved to another group, if
// every figure that the move changes is blank. Those figures form a route: up from the group that
// gives the member, across to a sibling, and down to the group that takes it. If the grand total is
// blank, the member can also come from outside. Every blank is on such a route as long as:
//
// - each blank total has a blank part, and
// - under a total that's shown, either no part is blank, or one blank part can give a member and a
//   second part is blank too.
//
// Any safe pattern contains one of this form, since the difference between two tables can be split
// into such moves. And a total only needs to know whether each part is shown, blank or able to
// give. So the best pattern of each kind, found from the groups upward, leads to the best overall.

import ./nodes { Node }

// Among patterns of equal cost, the one with fewer blanks wins, so that no blank is needless even
// if it's free. No tree is large enough for its costs to overflow an i128.
data Price { cost: i128, blanks: Int }

Price is Ordered

fn Price.plus(self, other: Price) -> Price {
  Price { cost: @cost + other.cost, blanks: @blanks + other.blanks }
}

fn Price.minus(self, other: Price) -> Price {
  Price { cost: @cost - other.cost, blanks: @blanks - other.blanks }
}

// Says which figures of a tree are blank. Rival patterns share the parts on which they agree.
pub type Pattern { pub readonly is_blank: Bool, pub readonly parts: List<Draft>, price: Price }

type Draft = Frozen<Pattern>

pub fn Pattern.cost(self) -> i128 { @price.cost }

pub fn Pattern.blanks_by_row(self) -> List<Bool> {
  var rows: List<Bool> = [@is_blank]
  for part in @parts { rows += part.value.blanks_by_row() }
  rows
}

// The best pattern of each kind for one figure and all that's under it. In `giving`, the figure is
// blank, and blanks lead down from it to a group that has a member to give.
data Options { cheapest: Draft, shown: Draft?, blank: Draft?, giving: Draft? }

// A part that has to have a certain pattern, and how much more that costs than its cheapest.
data Pick { at: Size, draft: Draft, extra: Price }

type Role = blank | giving

// Returns none if the figures that must be shown leave no safe pattern.
pub fn cheapest_pattern(root: Node) -> Pattern? { (try options_for(root)).cheapest.into_owned() }

fn options_for(node: Node) -> Options? {
  var parts = List<Options>()
  for part in node.parts { parts.push(try options_for(part)) }

  shown = if node.is_sensitive { none } else { cheaper(all_shown(parts), with_exchange(parts)) }
  blank = withheld(node, parts, :blank)
  giving = withheld(node, parts, :giving)
  Options { cheapest: try cheaper(shown, blank), shown, blank, giving }
}

// The best pattern in which a figure and its own parts are all shown.
fn all_shown(parts: [Options]) -> Draft? {
  var drafts = List<Draft>()
  for part in parts { drafts.push(try part.shown) }
  shown_over(drafts)
}

// The best pattern in which a total is shown, and one of its parts can give a member to another.
// If the same part is the best in both roles, it plays one of them in the best pair.
fn with_exchange(parts: [Options]) -> Draft? {
  giver = try best_pick(parts, :giving, except: none)
  taker = try best_pick(parts, :blank, except: none)
  cheaper(with_partner(parts, giver, :blank), with_partner(parts, taker, :giving))
}

fn with_partner(parts: [Options], first: Pick, role: Role) -> Draft? {
  second = try best_pick(parts, role, except: first.at)
  var drafts = cheapest_with(parts, first)
  drafts[second.at] = second.draft
  shown_over(drafts)
}

// The best pattern in which a figure is blank, and can play the role.
fn withheld(node: Node, parts: [Options], role: Role) -> Draft? {
  :points(points) = node.cost else return none
  if role == :giving and node.count == 0 { return none }

  drafts = if parts.is_empty() {
    List<Draft>()
  } else {
    cheapest_with(parts, try best_pick(parts, role, except: none))
  }

  price = price_of(drafts).plus(Price { cost: i128(points), blanks: 1 })
  Frozen.of(Pattern { is_blank: true, parts: drafts, price })
}

// Finds the part that can play the role for the least extra price. A tie goes to the first.
fn best_pick(parts: [Options], role: Role, except: Size?) -> Pick? {
  var best: Pick? = none
  for at, part in parts {
    if at == except { continue }
    draft = part.playing(role) else continue
    extra = draft.price.minus(part.cheapest.price)
    if best is some(rival) and rival.extra <= extra { continue }
    best = Pick { at, draft, extra }
  }

  best
}

fn Options.playing(self, role: Role) -> Draft? {
  match role {
    :blank => @blank
    :giving => @giving
  }
}

fn cheapest_with(parts: [Options], pick: Pick) -> List<Draft> {
  var drafts = parts.map(part => part.cheapest)
  drafts[pick.at] = pick.draft
  drafts
}

fn shown_over(take parts: List<Draft>) -> Draft {
  Frozen.of(Pattern { is_blank: false, price: price_of(parts), parts })
}

fn price_of(drafts: [Draft]) -> Price {
  var price = Price { cost: 0, blanks: 0 }
  for draft in drafts { price = price.plus(draft.price) }
  price
}

// A tie goes to the first.
fn cheaper(first: Draft?, second: Draft?) -> Draft? {
  a = first else return second
  b = second else return first
  if b.price < a.price { b } else { a }
}
