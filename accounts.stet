// The private account of why each blank is there.

part src/plain/proofs/accounts_proofs

import ./src/nodes { Node }
import ./src/places { Place }
import ./src/plain/proofs/minimality
import ./src/plain/regions { Member, Region }
import ./src/plain/search { Pattern }

// This holds the withheld counts. So that it isn't published by accident, it has no format and
// can't be interpolated.
pub type Account { blanks: List<Blank>, pub readonly total_cost: i128 }

pub data Blank { place: Place, count: Int, reason: Reason }

pub type Reason =
  // It's sensitive. The move would change it, and would change nothing that's published.
  | sensitive(Move)
  // Showing this one figure would give that sensitive figure away.
  | covers(Place)

// One member leaves the group `from` and joins the group `to`, and their totals change to match.
// If `from` is none, the member is new.
pub data Move { from: Place?, to: Place }

// Returns every blank, in the order of the tree's rows.
pub fn Account.blanks(self) -> [Blank] { @blanks }

// Returns a line for each blank.
pub fn Account.private_text(self) -> Text {
  claim never panics
  claim terminates

  @blanks.map(blank => "{blank.place} ({blank.count}) {describe(blank.reason)}").join("\n")
}

fn describe(reason: Reason) -> Text {
  match reason {
    :covers(place) => "would give away {place}"
    :sensitive(move) => if move.from is some(giver) {
      "is sensitive: a member of {giver} could be in {move.to} instead"
    } else {
      "is sensitive: {move.to} could have another member"
    }
  }
}

// The pattern has to be the search's own, which has no needless blank. This isn't `pub`, or every
// importer's release would have to prove that again, and so this file is beside smallcounts.stet.
internal fn account_for(root: Node, pattern: Pattern) -> Account {
  proved require minimality.is_best(root, pattern)
  claim result.total_cost == pattern.cost()

  rows = pattern.blanks_by_row()
  proof minimality.marked_is_minimal(root, pattern, rows)

  var blanks = List<Blank>()
  for region in regions.regions_of(root, :by_row(rows)) { blanks += explain(region) }

  blanks.sort_by(blank => blank.place.row)
  Account { blanks, total_cost: pattern.cost() }
}

// A route can end at any of a region's groups. If the region has no ceiling it can also end
// outside, which is numbered after the groups. Each blank splits those ends into the ones under it
// and the rest, and the routes through it are those that have an end on each side.
fn explain(region: Region) -> List<Blank> {
  proved require region.is_explainable()

  giver = giver_in(region)
  sensitive = region.blanks.filter(blank => blank.node.is_sensitive)
  by_split = Map.of(sensitive, blank => (split_by(region, blank), blank.node.place))

  var blanks = List<Blank>(), next = 0
  for at, blank in region.blanks {
    // So `sensitive[next]` is the first sensitive figure from here on.
    invariant next == region.blanks[..at].count(each => each.node.is_sensitive)

    proof has_two_sides(region, at, giver)
    reason: Reason = if blank.node.is_sensitive {
      next += 1
      :sensitive(move_through(region, blank, giver))
    } else if by_split.get(split_by(region, blank)) is some(place) {
      // The two figures are on just the same routes, so each gives the other away.
      :covers(place)
    } else {
      proof has_secret_to_cut_off(region, at, giver)
      :covers(cut_off_by(blank, giver, sensitive, next))
    }

    blanks.push(Blank { place: blank.node.place, count: blank.node.count, reason })
  }

  blanks
}

// Returns an end that has a member to give.
fn giver_in(region: Region) -> Int {
  proved require region.is_explainable()
  claim never panics
  claim can_give(region, result)

  if region.ceiling is none { return region.groups.size }
  region.groups.find_where(group => group.count > 0) else panic("a safe region has a member")
}

// Returns the side of a blank's split that doesn't have the first end. Two blanks have the same
// split exactly when this is the same.
fn split_by(region: Region, blank: Member) -> (Int, Int) {
  ends = region.groups.size + if region.ceiling is none { 1 } else { 0 }
  under = blank.groups
  if under.start == 0 { (under.end, ends) } else { (under.start, under.end) }
}

fn move_through(region: Region, blank: Member, giver: Int) -> Move {
  proved require blank.groups.start < blank.groups.end <= region.groups.size
  proved require not blank.groups.has(giver) or blank.groups.size() < region.groups.size
  claim never panics

  under = blank.groups
  taker = if not under.has(giver) { under.start } else if under.start > 0 { 0 } else { under.end }
  Move { from: region.groups.get(giver)?.place, to: region.groups[taker].place }
}

// A blank that's needed, but shares its split with no sensitive figure, must be the only way from
// the region's members to a side whose groups are all empty. This finds a sensitive figure there.
// `next` is the number of sensitive figures that come before the blank.
fn cut_off_by(blank: Member, giver: Int, sensitive: [Member], next: Int) -> Place {
  proved require sensitive.size > 0, 0 <= next, blank.groups.has(giver) or next < sensitive.size
  claim never panics

  // Those under the blank start at `next`. If none comes before it, the last is beyond them.
  at = if not blank.groups.has(giver) { next } else if next > 0 { 0 } else { sensitive.size - 1 }
  sensitive[at].node.place
}
