// The hierarchy of counts that the user passes in.

import json { Json }
import ./labels { label }

// A named count. If it has parts, it's their total. Otherwise it's a group.
pub data Figure { name: Text, count: Int, parts: List<Figure> = [] }

Figure is Json

// The parts of the total with this name add up to a number that an Int can't hold.
pub data TooLarge { name: Text }

TooLarge is Shown {
  fn text(self) -> Text {
    "the parts of {label(@name)} add up to a number that's out of range"
  }
}

pub fn Figure.group(name: Str, count: Int) -> Figure { Figure { name, count } }

// Makes a figure whose count is the sum of its parts.
pub fn Figure.total(name: Str, take parts: List<Figure>) -> Figure fails TooLarge {
  spec sum = (old parts).sum(part => part.count)

  claim succeeds == (Int.min_value() <= sum <= Int.max_value())
  claim if succeeds {
    result.name == name and result.count == sum and result.parts == parts
  }

  count = Int.of(sum_of(parts)) else fail TooLarge { name }
  Figure { name, count, parts }
}

pub fn Figure.is_total(self) -> Bool { not @parts.is_empty() }

// Whether a total equals the sum of its parts. A group has nothing to agree with.
pub fn Figure.adds_up(self) -> Bool { not @is_total() or @count == sum_of(@parts) }

// No list of Ints is long enough to overflow an i128.
fn sum_of(figures: [Figure]) -> i128 {
  claim result == figures.sum(figure => figure.count)

  var sum: i128 = 0
  for figure in figures { sum += i128(figure.count) }
  sum
}

// No count is negative, and every total is the sum of its parts.
pub spec fn Figure.is_consistent(self) -> Bool {
  @count >= 0
    and (@parts.size == 0 or @count == @parts.sum(part => part.count))
    and every part in @parts { part.is_consistent() }
}

// The number of figures in the tree.
pub spec fn Figure.rows(self) -> Int {
  claim result >= 1

  1 + @parts.sum(part => part.rows())
}

// How many rows below its total a part is listed.
pub spec fn Figure.offset_of(self, at: Int) -> Int {
  require 0 <= at <= @parts.size
  claim result >= 1

  1 + @parts[..at].sum(part => part.rows())
}
