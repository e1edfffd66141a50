import ./fixtures { made_up_arrival }

// The winner and the margin of each photo finish among these arrivals.
fn results(arrivals: [(Runner, Int)]) -> List<(Runner?, Int)> {
  var judge = Judge(), finishes = List<PhotoFinish>()
  for crack, (runner, time) in arrivals {
    finishes.append(judge.record(made_up_arrival(runner, time, crack: crack)))
  }

  finishes.map(finish => (finish.winner(), finish.margin()))
}

test "a fifth of a second is close, and a millisecond more isn't" {
  expect results([(:boom, 1000), (:ping, 1200)]) == [(some(Runner.boom), 200)]
  expect results([(:boom, 1000), (:ping, 1201)]).is_empty()
}

test "teammates don't race each other" {
  expect results([(:ping, 1000), (:ping, 1010), (:boom, 2000), (:boom, 2010)]).is_empty()
}

test "the same millisecond is a dead heat" {
  expect results([(:boom, 1000), (:ping, 1000)]) == [(none, 0)]
}

test "a bunch finish has a result for each ping against each boom" {
  expect results([(:ping, 1000), (:boom, 1050), (:ping, 1170)])
    == [(some(Runner.ping), 50), (some(Runner.boom), 120)]
}
