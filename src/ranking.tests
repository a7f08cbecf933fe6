import ./amounts { Amount }

fn score(name: Str, average_catch: Amount, collapses: Size, swing: Amount = 0.0) -> Score {
  Score {
    name,
    average_catch,
    poor_catch: 0.0,
    swing,
    quota_caught: none,
    fell_short: false,
    collapses,
    trials: 100,
  }
}

fn names(cards: [Scorecard]) -> Text { cards.map(card => card.unstressed.name).join("") }

// Returns the ranked names, and then the excluded ones after a slash, when there's no stress.
fn order(scores: [Score], limit: Limit) -> Text {
  ranking = rank(scores.map(score => Scorecard { unstressed: score, stressed: [] }), limit)
  expect ranking.excluded_under_stress.is_empty()
  "{names(ranking.ranked)}/{names(ranking.excluded_unstressed)}"
}

test allowed_collapses {
  0.29, 100 => 29
  0.05, 39  => 1
  0.05, 40  => 2
  0, 1000   => 0
  1, 1000   => 1000
}

test "the largest catch wins, unless it collapses too often" {
  scores = [score("a", 10.0, 0), score("b", 90.0, 30), score("c", 50.0, 29), score("d", 99.0, 100)]
  expect order(scores, 0.29) == "ca/bd"
  expect order(scores, 0) == "a/bcd"
  expect order(scores, 1) == "dbca/"
}

test "there may be no rule to rank" {
  expect order([score("a", 10.0, 6)], 0.05) == "/a"
  expect order([], 0.05) == "/"
}

test "ties go to fewer collapses, then the smaller swing, then the earlier rule" {
  scores = [
    score("a", 5.0, 2),
    score("b", 5.0, 1, swing: 0.5),
    score("c", 5.0, 1, swing: 0.25),
    score("d", 5.0, 1, swing: 0.25),
  ]
  expect order(scores, 0.05) == "cdba/"
}

// The two stresses allow 10 and 2 collapses. A rule that catches more catches less under them.
fn stressed_card(name: Str, average_catch: Amount, collapses: (Size, Size, Size)) -> Scorecard {
  Scorecard {
    unstressed: score(name, average_catch, collapses.0),
    stressed: [
      StressScore { score: score(name, 100.0 - average_catch, collapses.1), limit: 0.1 },
      StressScore { score: score(name, 100.0 - average_catch, collapses.2), limit: 0.02 },
    ],
  }
}

test "a rule has to be within every limit, and is ranked by its unstressed catch" {
  cards = [
    stressed_card("a", 10.0, (5, 10, 2)),
    stressed_card("b", 20.0, (0, 0, 3)),
    stressed_card("c", 30.0, (6, 0, 0)),
    stressed_card("d", 40.0, (0, 11, 0)),
    stressed_card("e", 50.0, (6, 11, 3)),
    stressed_card("f", 60.0, (0, 0, 0)),
  ]
  ranking = rank(cards, 0.05)
  expect [
    names(ranking.ranked),
    names(ranking.excluded_unstressed),
    names(ranking.excluded_under_stress),
  ] == ["fa", "ce", "bd"]
}
