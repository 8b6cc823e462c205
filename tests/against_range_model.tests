import random
import uncertainty { Impossible, Outcome }
import ./checkers/model { bit, has, set_of }
import ./checkers/range_model { Survey }
import ./checkers/reader { Sheet }

type Answer = usual_blanks | other_blanks | refused

fn check_against_model(survey: Survey) -> Answer {
  (world, all) = (survey.world, survey.world.everything())
  outcome = survey.protect() catch Impossible(refusal) {
    expect every shown in 0..=all {
      world.price_of(shown) is none or survey.exposed_by(shown, all) != 0
    }

    check_refusal(survey, refusal)
    return :refused
  }

  shown = model.shown_in(outcome.report)
  expect outcome.report == world.report(shown)
  expect survey.exposed_by(shown, all) == 0
  expect world.price_of(shown) is some(price) and outcome.account.total_cost == price.0
  check_account(survey, shown, outcome)
  for rival in 0..=all {
    if world.price_of(rival) is some((cost, _)) and cost < outcome.account.total_cost {
      expect survey.exposed_by(rival, all) != 0
    }
  }

  usual = model.shown_in(world.protect().report)
  if survey.exposed_by(usual, all) != 0 { return :other_blanks }
  expect shown == usual
  :usual_blanks
}

// A true reason for each blank also shows that none is needless.
fn check_account(survey: Survey, shown: Int, outcome: Outcome) {
  all = survey.world.everything()
  expect set_of(outcome.account.blanks().map(blank => blank.place)) == all - shown

  for blank in outcome.account.blanks() {
    at = blank.place.row
    expect blank.count == survey.world.rows[at].count
    expect (blank.reason is :sensitive(_)) == survey.world.rows[at].is_sensitive

    match blank.reason {
      :sensitive(bounds) => expect bounds == survey.bounds_of(at, shown, all)
      :covers(place) => expect has(survey.exposed_by(shown + bit(at), all), place.row)
    }
  }
}

fn check_refusal(survey: Survey, refusal: Impossible) {
  must_show = survey.world.rows_where(row => row.cost == :must_show)
  exposed = set_of(refusal.exposed)
  expect exposed != 0 and exposed == survey.exposed_by(must_show, survey.world.everything())

  (shown, known) = (set_of(refusal.must_show), set_of(refusal.known_limits))
  expect (shown & ~must_show) == 0 and survey.exposed_by(shown, known) == exposed
  for place in refusal.must_show + refusal.known_limits {
    expect survey.world.is_near(place.row, exposed)
  }

  for place in refusal.must_show {
    expect survey.exposed_by(shown - bit(place.row), known) != exposed
  }

  for place in refusal.known_limits {
    expect survey.exposed_by(shown, known - bit(place.row)) != exposed
  }
}

test "random trees with ranges and limits agree with the model" (seed: u64) {
  var rng = random.new(seed), seen = Set<Answer>(), tried = 0

  // Each run meets every kind of answer.
  while tried < 20 or seen.size < Answer.all.size {
    seen.add(check_against_model(range_model.random_survey(edit rng)))
    tried += 1
    expect tried < 1000
  }
}

test "the reader, which checks larger trees, exposes just what this model does" (seed: u64) {
  var rng = random.new(seed)
  for _ in 0..4 {
    survey = range_model.random_survey(edit rng)
    var sheet = Sheet.of(survey.world.figure(0), _ => false, _ => :points(1))
    for at, edit line in sheet.lines {
      line.is_sensitive = survey.world.rows[at].is_sensitive
      line.range = survey.ranges[at]
      line.limits = survey.limits[at]
    }

    all = survey.world.everything()
    for shown in 0..=all {
      exposed = sheet.exposed_by(row => has(shown, row)).sum(row => bit(row))
      expect exposed == survey.exposed_by(shown, all)
    }
  }
}
