// Describes a choice of blanks that has none to spare, which the account relies on. None of this is
// ever run.

import ../../nodes { Node }
import ../regions { Choice }

// A tree along with its blanks.
pub spec data Sketch { is_blank: Bool, is_sensitive: Bool, count: Int, parts: List<Sketch> }

pub spec fn sketch_of(node: Node, choice: Choice) -> Sketch {
  claim result.parts.size == node.parts.size

  Sketch {
    is_blank: choice.is_blank(node),
    is_sensitive: node.is_sensitive,
    count: node.count,
    parts: node.parts.map(part => sketch_of(part, choice)),
  }
}

// Blanks lead down from this figure to a group that has a member.
pub spec fn Sketch.has_member(self) -> Bool {
  @is_blank
    and if @parts.size == 0 {
      @count > 0
    } else {
      any part in @parts { part.has_member() }
    }
}

// Blanks lead down from this figure to a sensitive one, which may be itself.
pub spec fn Sketch.has_secret(self) -> Bool {
  @is_blank and (@is_sensitive or any part in @parts { part.has_secret() })
}

pub spec fn Sketch.is_bare(self) -> Bool { @is_blank and not @has_secret() }

// No part is blank, unless it's one of these two.
pub spec fn Sketch.has_only(self, first: Int, second: Int) -> Bool {
  every at in 0..@parts.size { at == first or at == second or not @parts[at].is_blank }
}

// This blank is sensitive, or is on just the same routes as a sensitive figure under it.
pub spec fn Sketch.is_pinned(self) -> Bool {
  @is_blank
    and (@is_sensitive or any at in 0..@parts.size { @parts[at].is_pinned() and @has_only(at, at) })
}

// Whether a member could come to this part from elsewhere. `is_fed` says the same of the total.
pub spec fn Sketch.feeds(self, at: Int, is_fed: Bool) -> Bool {
  (@is_blank and is_fed)
    or any other in 0..@parts.size { other != at and @parts[other].has_member() }
}

// The part is blank, and isn't needed to give a member, to end a route or to hide a secret.
pub spec fn Sketch.can_spare(self, at: Int, is_fed: Bool) -> Bool {
  require 0 <= at < @parts.size

  @parts[at].is_bare()
    and @feeds(at, is_fed)
    and if @is_blank {
      not @has_only(at, at)
    } else {
      not any other in 0..@parts.size {
        other != at and @parts[other].is_pinned() and @has_only(at, other)
      }
    }
}

// No part can be spared, at any level.
pub spec fn Sketch.is_lean(self, is_fed: Bool) -> Bool {
  every at in 0..@parts.size {
    not @can_spare(at, is_fed) and @parts[at].is_lean(@feeds(at, is_fed))
  }
}

// Every blank is on a route, as search.stet describes.
pub spec fn Sketch.is_routed(self) -> Bool {
  (every part in @parts { part.is_routed() })
    and if @is_blank {
      @parts.size == 0 or any part in @parts { part.is_blank }
    } else {
      (every part in @parts { not part.is_blank })
        or any at in 0..@parts.size { @parts[at].has_member() and not @has_only(at, at) }
    }
}

// The whole tree's blanks are on routes, and none can be spared. A member can come from outside.
pub spec fn Sketch.is_minimal(self) -> Bool { @is_routed() and @is_lean(true) and not @is_bare() }
