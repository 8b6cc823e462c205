// A program that uses the package. It publishes a staff survey without giving away any group of
// fewer than five people.

import smallcounts { Cost, Figure, Impossible, Place }

fn staff() -> Figure {
  Figure.total("All staff", [
    Figure.total("Sales", [
      Figure.group("North", 31),
      Figure.group("South", 2),
      Figure.group("West", 12),
    ]),
    Figure.total("Legal", [Figure.group("Contracts", 3)]),
    Figure.total("Support", [Figure.group("Phone", 20), Figure.group("Chat", 9)]),
  ])
}

fn is_small(figure: Figure, _place: Place) -> Bool { 0 < figure.count < 5 }

// The top `levels` of the tree must be shown. Below them, a larger figure is a larger loss.
fn cost(figure: Figure, place: Place, levels: Int) -> Cost {
  if place.depth < levels { :must_show } else { :points(figure.count) }
}

fn main() {
  outcome =
    smallcounts.protect(staff(), is_small, (figure, place) => cost(figure, place, levels: 1))
  Console.print("To publish:\n{outcome.report}")
  Console.print("\nTo keep private:\n{outcome.account.private_text()}")

  Console.print("\nIf every department's total had to be shown:")
  _ = smallcounts.protect(
    staff(),
    is_small,
    (figure, place) => cost(figure, place, levels: 2),
  ) catch Impossible(refusal) {
    return Console.print("{refusal}")
  }
}
