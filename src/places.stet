// Says where a figure is in its tree, and nothing about its count.

import ./labels { label_in_place }

// `row` is the figure's position, from 0, when the tree is listed with each total above its parts.
// It tells figures apart even if they have the same names. `depth` is 0 for the grand total.
//
// Places share their ancestors, so one is cheap to copy however deep it is.
pub type Place { pub readonly row: Size, pub readonly depth: Size, path: Frozen<Ancestry> }

type Ancestry { name: Text, above: Frozen<Ancestry>? }

Ancestry is Equal
pub Place is Equal

pub Place is Shown {
  fn text(self) -> Text { @names().map(name => label_in_place(name)).join(" / ") }
}

internal fn top(name: Str) -> Place {
  claim result.row == 0 and result.depth == 0 and result.lineage() == [name]

  Place { row: 0, depth: 0, path: Frozen.of(Ancestry { name, above: none }) }
}

internal fn Place.part(self, name: Str, row: Size) -> Place {
  proved require @depth < row
  claim result.row == row and result.depth == @depth + 1 and result.lineage() == @lineage() + [name]

  Place { row, depth: @depth + 1, path: Frozen.of(Ancestry { name, above: @path }) }
}

// Returns the names that lead from the grand total down to the figure, including both.
pub fn Place.names(self) -> List<Text> {
  claim result == @lineage()
  claim never panics
  claim terminates

  var names = List<Text>(), next: Frozen<Ancestry>? = @path
  while next is some(path) {
    invariant @lineage()
      == if next is some(rest) { rest.value.lineage() + names.reversed() } else { names.reversed() }

    names.push(path.name)
    next = path.above
  }

  names.reversed()
}

// The names that `names` returns, for claims to use.
pub spec fn Place.lineage(self) -> [Text] { @path.value.lineage() }

spec fn Ancestry.lineage(self) -> [Text] {
  if @above is some(above) { above.value.lineage() + [@name] } else { [@name] }
}

// No machine can hold a tree with so many figures that counting them overflows.
internal fn too_many_figures() -> never { panic("a tree has more than 2^56 figures") }
