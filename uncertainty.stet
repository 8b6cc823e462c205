// Keeps each sensitive figure uncertain over a range, against a reader who knows some limits.
//
// This module has its own account and failures. They say more than those of `smallcounts.protect`,
// which can't gain a case or a field without breaking the programs that match on them.

pub module

import ./smallcounts { Cost, Figure, Place, Report }
import ./src/nodes { Node }
import ./src/plain/search
import ./src/ranges/cells { Cell }
import ./src/ranges/proofs/verdicts
import ./src/ranges/range_accounts
import ./src/ranges/range_refusal
import ./src/ranges/range_search
import ./src/ranges/readings
import ./src/ranges/trimming
import ./src/spec/range_safety
import ./src/spec/safety

pub type Range = cells.Range
pub type Limits = cells.Limits

pub type Account = range_accounts.Account
pub type Blank = range_accounts.Blank
pub type Reason = range_accounts.Reason
pub type Bounds = readings.Bounds

pub type BadFigure = cells.BadFigure
pub type Impossible = range_refusal.Impossible

// Publish the report, and keep the account to yourself.
pub type Outcome { pub readonly report: Report, pub readonly account: Account }

// Like `smallcounts.protect`, with two more rules, of which either can be left out. `range` is
// asked once about each sensitive figure, and `known` once about every figure. No blank is
// needless. A tree of up to 12 figures gets the very cheapest, but a larger one may not.
pub fn protect(
  root: Figure,
  is_sensitive: fn(Figure, Place) -> Bool,
  cost: fn(Figure, Place) -> Cost,
  range: fn(Figure, Place) -> Range? = no_range,
  known: fn(Figure, Place) -> Limits = no_limits,
) -> Outcome fails BadFigure | Impossible {
  // In the claims below, `answers` is just what the rules say of each figure, at its true place.
  claim if root.is_consistent() {
    last nodes.judge returned node
      and node.stands_for(root)
      and node.is_top_of(root)
      and node.records(root, is_sensitive, cost)
      and if cells.are_good(root, node, range, known) {
        last cells.ask returned answers
          and answers.stands_for(root)
          and answers.records(root, node, range, known)
      }
  }

  claim (fails BadFigure)
    == not (root.is_consistent()
      and last nodes.judge returned node
      and cells.are_good(root, node, range, known))

  // The report is acceptable. If any report is, the tree isn't refused.
  claim if succeeds { safety.is_faithful(root, result.report) }
  claim if succeeds {
    last cells.ask returned answers and range_safety.is_acceptable(root, answers, result.report)
  }

  claim if last cells.ask returned answers {
    every rival: Report {
      if range_safety.is_acceptable(root, answers, rival) { succeeds }
    }
  }

  judged = nodes.judge(root, is_sensitive, cost) catch e { fail cells.widened(e) }
  answers = cells.ask(root, judged, range, known)

  exposed = always_exposed(root, answers)
  if not exposed.is_empty() { fail range_refusal.explain(answers, exposed) }

  trimmed = trimming.trim(answers, safe_blanks(root, judged, answers))
  report = readings.report_with(root, answers, trimmed.is_blank)

  // The search isn't proved, so nothing is returned until a reader has tried it.
  proof verdicts.faithful_is_truthful(root, answers, report)
  reading = readings.read_report(answers, report)
  if not readings.exposed_in(answers, reading).is_empty() { panic("the search's blanks are safe") }

  Outcome { report, account: range_accounts.account_for(answers, reading, trimmed) }
}

// These two stand in for a rule that is left out.
pub fn no_range(_figure: Figure, _place: Place) -> Range? { none }

pub fn no_limits(_figure: Figure, _place: Place) -> Limits { Limits {} }

// A blank never exposes anything, so no choice does better than withholding all that may be.
fn always_exposed(root: Figure, answers: Cell) -> List<Place> {
  proved require root.is_consistent(), answers.stands_for(root)
  claim every rival: Report {
    if range_safety.is_acceptable(root, answers, rival) { result.is_empty() }
  }

  fullest = readings.fullest_report(root, answers)
  proof verdicts.faithful_is_truthful(root, answers, fullest)
  prove every rival: Report {
    if range_safety.is_acceptable(root, answers, rival) {
      range_safety.protects_all(answers, fullest)
    }
  } by {
    verdicts.fullest_protects_most(root, answers, fullest, rival)
  }

  exposed_by(fullest, answers)
}

// Prefers the blanks that `smallcounts.protect` would choose. If they're safe, none are cheaper.
fn safe_blanks(root: Figure, judged: Node, answers: Cell) -> List<Bool> {
  pattern = search.cheapest_pattern(judged) else panic("ranges and limits only make it harder")
  usual = pattern.blanks_by_row()
  report = readings.report_with(root, answers, usual)
  if exposed_by(report, answers).is_empty() { usual } else { range_search.cheap_blanks(answers) }
}

fn exposed_by(report: Report, answers: Cell) -> List<Place> {
  readings.exposed_in(answers, readings.read_report(answers, report))
}
