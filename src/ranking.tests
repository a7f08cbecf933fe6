import ./amounts { Amount }

fn score(name: Str, average_catch: Amount, collapses: Size, swing: Amount = 0.0) -> Score {
  Score { name, average_catch, poor_catch: 0.0, swing, quota_caught: none, collapses, trials: 100 }
}

// Returns the ranked names, and then the excluded ones after a slash.
fn order(scores: [Score], limit: Limit) -> Text {
  ranking = rank(scores, limit)
  [ranking.ranked, ranking.excluded].map(part => part.map(score => score.name).join("")).join("/")
}

test allowed_collapses {
  0.29, 100 => 29
  0.05, 39  => 1
  0.05, 40  => 2
  0, 1000   => 0
  1, 1000   => 1000
}

test "the largest catch wins, unless it collapses too often" {
  scores = [score("a", 10.0, 0), score("b", 90.0, 30), score("c", 50.0, 29), score("d", 99.0, 100)]
  expect order(scores, 0.29) == "ca/bd"
  expect order(scores, 0) == "a/bcd"
  expect order(scores, 1) == "dbca/"
}

test "there may be no rule to rank" {
  expect order([score("a", 10.0, 6)], 0.05) == "/a"
  expect order([], 0.05) == "/"
}

test "ties go to fewer collapses, then the smaller swing, then the earlier rule" {
  scores = [
    score("a", 5.0, 2),
    score("b", 5.0, 1, swing: 0.5),
    score("c", 5.0, 1, swing: 0.25),
    score("d", 5.0, 1, swing: 0.25),
  ]
  expect order(scores, 0.05) == "cdba/"
}
