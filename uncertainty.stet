// Keeps each sensitive figure uncertain over a range, against a reader who knows some limits.
//
// This module has its own account and failures. They say more than those of `smallcounts.protect`,
// which can't gain a case or a field without breaking the programs that match on them.

pub module

import ./smallcounts { Cost, Figure, Place, Report }
import ./src/beam
import ./src/blame
import ./src/cells { Cell }
import ./src/nodes { Node }
import ./src/range_accounts
import ./src/readings
import ./src/search
import ./src/trimming

pub type Range = cells.Range
pub type Limits = cells.Limits

pub type Account = range_accounts.Account
pub type Blank = range_accounts.Blank
pub type Reason = range_accounts.Reason
pub type Bounds = readings.Bounds

pub type BadFigure = cells.BadFigure
pub type Impossible = blame.Impossible

// Publish the report, and keep the account to yourself.
pub type Outcome { pub readonly report: Report, pub readonly account: Account }

// Like `smallcounts.protect`, with two more rules, of which either can be left out. `range` is
// asked once about each sensitive figure, and `known` once about every figure. No blank is
// needless, but they may not be the very cheapest.
pub fn protect(
  root: Figure,
  is_sensitive: fn(Figure, Place) -> Bool,
  cost: fn(Figure, Place) -> Cost,
  range: fn(Figure, Place) -> Range? = no_range,
  known: fn(Figure, Place) -> Limits = no_limits,
) -> Outcome fails BadFigure | Impossible {
  judged = nodes.judge(root, is_sensitive, cost) catch e { fail cells.widened(e) }
  answers = cells.ask(root, judged, range, known)

  // A blank never exposes anything, so no choice does better than withholding all that may be.
  exposed = exposed_with(root, answers, List.filled(answers.rows(), true))
  if not exposed.is_empty() { fail blame.explain(answers, exposed) }

  trimmed = trimming.trim(answers, safe_blanks(root, judged, answers))
  report = readings.report_with(root, answers, trimmed.is_blank)

  // The search isn't proved, so nothing is returned until a reader has tried it.
  reading = readings.read_report(answers, report)
  if not readings.exposed_in(answers, reading).is_empty() { panic("the search's blanks are safe") }

  Outcome { report, account: range_accounts.account_for(answers, reading, trimmed) }
}

// These two stand in for a rule that is left out.
pub fn no_range(_figure: Figure, _place: Place) -> Range? { none }

pub fn no_limits(_figure: Figure, _place: Place) -> Limits { Limits {} }

// Prefers the blanks that `smallcounts.protect` would choose. If they're safe, none are cheaper.
fn safe_blanks(root: Figure, judged: Node, answers: Cell) -> List<Bool> {
  pattern = search.cheapest_pattern(judged) else panic("ranges and limits only make it harder")
  usual = pattern.blanks_by_row()
  if exposed_with(root, answers, usual).is_empty() { usual } else { beam.cheap_blanks(answers) }
}

fn exposed_with(root: Figure, answers: Cell, is_blank: [Bool]) -> List<Place> {
  report = readings.report_with(root, answers, is_blank)
  readings.exposed_in(answers, readings.read_report(answers, report))
}
