// Says where a figure is in its tree, and nothing about its count.

// `row` is the figure's position, from 0, when the tree is listed with each total above its parts.
// It tells figures apart even if they have the same names. `depth` is 0 for the grand total.
//
// Places share their ancestors, so one is cheap to copy however deep it is.
pub type Place { pub readonly row: Size, pub readonly depth: Size, path: Frozen<Path> }

type Path { name: Text, above: Frozen<Path>? }

Path is Equal
pub Place is Equal

pub Place is Shown {
  fn text(self) -> Text { @names().join(" / ") }
}

internal fn top(name: Str) -> Place {
  Place { row: 0, depth: 0, path: Frozen.of(Path { name, above: none }) }
}

internal fn Place.part(self, name: Str, row: Size) -> Place {
  Place { row, depth: @depth + 1, path: Frozen.of(Path { name, above: @path }) }
}

// Returns the names that lead from the grand total down to the figure, including both.
pub fn Place.names(self) -> List<Text> {
  var names = List<Text>(), next: Frozen<Path>? = @path
  while next is some(path) {
    names.push(path.name)
    next = path.above
  }

  names.reversed()
}
