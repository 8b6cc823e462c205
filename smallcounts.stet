// Chooses which figures to withhold from a tree of totals, so that no sensitive one can be worked
// out by adding and subtracting the rest.

pub module

import ./accounts
import ./reports
import ./src/figures
import ./src/nodes
import ./src/places
import ./src/plain/proofs/completeness
import ./src/plain/proofs/losses
import ./src/plain/proofs/routes
import ./src/plain/proofs/soundness
import ./src/plain/refusal
import ./src/plain/search
import ./src/spec/safety

pub type Figure = figures.Figure
pub type Place = places.Place
pub type Cost = nodes.Cost
pub type Points = nodes.Points
pub type Report = reports.Report

pub type Account = accounts.Account
pub type Blank = accounts.Blank
pub type Reason = accounts.Reason
pub type Move = accounts.Move

pub type TooLarge = figures.TooLarge
pub type BadFigure = nodes.BadFigure
pub type Impossible = refusal.Impossible

// Publish the report, and keep the account to yourself.
pub type Outcome { pub readonly report: Report, pub readonly account: Account }

// Withholds each sensitive figure, and the cheapest set of others that keeps them all from being
// worked out. Each rule is asked once about each figure, parts before their total.
pub fn protect(
  root: Figure,
  is_sensitive: fn(Figure, Place) -> Bool,
  cost: fn(Figure, Place) -> Cost,
) -> Outcome fails BadFigure | Impossible {
  // In the claims below, `answers` is just what the rules say of each figure, at its true place.
  claim if root.is_consistent() {
    last nodes.judge returned answers
      and answers.stands_for(root)
      and answers.is_top_of(root)
      and answers.records(root, is_sensitive, cost)
  }

  claim if succeeds { safety.is_faithful(root, result.report) }
  claim if succeeds {
    last nodes.judge returned answers and safety.obeys(answers, result.report)
  }

  claim if succeeds {
    every path: List<Int> {
      if safety.is_blank_at(result.report, path) { safety.is_uncertain(root, result.report, path) }
    }
  }

  // The report is acceptable. If any report is, the tree isn't refused, and its blanks cost no
  // more.
  claim if succeeds {
    last nodes.judge returned answers and safety.is_acceptable(root, answers, result.report)
  }

  claim if last nodes.judge returned answers {
    every rival: Report {
      if safety.is_acceptable(root, answers, rival) {
        succeeds and safety.loss(answers, result.report).is_at_most(safety.loss(answers, rival))
      }
    }
  }

  claim if succeeds {
    last nodes.judge returned answers
      and result.account.total_cost == safety.loss(answers, result.report).points
  }

  claim (fails BadFigure) == not root.is_consistent()

  // It can run out of stack on a very deep tree. Otherwise only the rules can panic or hang.
  claim never panics except ["deep recursion", "deep values", places.too_many_figures]
  claim terminates

  judged = nodes.judge(root, is_sensitive, cost)
  prove every rival: Report {
    if safety.is_acceptable(root, judged, rival) {
      search.is_sound(judged, completeness.pattern_within(judged, root, rival))
    }
  }

  pattern = search.cheapest_pattern(judged) else fail refusal.explain(judged)
  proof soundness.pattern_has_shape(root, judged, pattern)
  report = reports.publish(root, pattern)

  proof soundness.report_is_routed(root, judged, pattern, report)
  prove every path: List<Int> {
    if safety.is_blank_at(report, path) { safety.is_uncertain(root, report, path) }
  } by {
    routes.blank_is_uncertain(root, report, path)
  }

  proof soundness.report_is_acceptable(root, judged, report)
  proof losses.report_weighs_the_same(root, judged, pattern, report)
  proof losses.blanks_are_few(root, judged, report)

  Outcome { report, account: accounts.account_for(judged, pattern) }
}
