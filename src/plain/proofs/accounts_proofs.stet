// Proves that the account finds whatever it looks for in a region. None of this is ever run.

part of accounts

spec fn can_give(region: Region, giver: Int) -> Bool {
  if region.ceiling is none { return giver == region.groups.size }
  0 <= giver < region.groups.size and region.groups[giver].count > 0
}

// A sensitive figure has the same split as this blank.
spec fn has_twin(region: Region, blank: Member) -> Bool {
  any other in region.blanks {
    other.node.is_sensitive and split_by(region, other) == split_by(region, blank)
  }
}

// So a move through this blank has a group to go to.
proof fn has_two_sides(region: Region, at: Int, giver: Int) {
  require region.is_explainable(), can_give(region, giver), 0 <= at < region.blanks.size

  spec under = region.blanks[at].groups
  claim under.start < under.end <= region.groups.size
  claim not under.has(giver) or under.size() < region.groups.size
}

// So `cut_off_by` has a figure to return.
proof fn has_secret_to_cut_off(region: Region, at: Int, giver: Int) {
  require region.is_explainable(), can_give(region, giver), 0 <= at < region.blanks.size
  require not has_twin(region, region.blanks[at])
  claim region.blanks.any(each => each.node.is_sensitive)
  claim region.blanks[at].groups.has(giver)
    or region.blanks[..at].count(each => each.node.is_sensitive)
      < region.blanks.count(each => each.node.is_sensitive)

  layout = region.layout()
  entry = layout.entries[at]

  if region.blanks[at].groups.has(giver) { return }
  if region.ceiling is not none { prove not layout.has_secret_opposite(entry) }

  // It has no twin and hasn't every member, so all that's left is a sensitive figure further on.
  prove region.blanks[at..].any(each => each.node.is_sensitive)
}
