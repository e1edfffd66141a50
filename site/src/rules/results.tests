import ./fixtures { corner, made_up_arrival }
import ./tip { Run, Start }

fn Results.hear(edit self, runner: Runner, time: Int) {
  _ = @record(made_up_arrival(runner, time, crack: time), 540)
}

test "the score counts every photo finish, though the margin keeps only the newest" {
  var results = Results()
  for race, boom_behind in [50, -50, 0, 900, 10, 20, -1, 200, 30] {
    start = 5000 * race
    (first, second) = if boom_behind < 0 {
      (Runner.boom, Runner.ping)
    } else {
      (Runner.ping, Runner.boom)
    }

    results.hear(first, start)
    results.hear(second, start + boom_behind.abs())
  }

  expect results.score == Score { pings: 5, booms: 2, dead_heats: 1 }
  expect results.stories.map(story => (story.number, story.finish.margin()))
    == [(8, 30), (7, 200), (6, 1), (5, 20), (4, 10), (3, 0)]
  expect results.latest(:ping)?.time == 40_000 and results.latest(:boom)?.time == 40_030
}

test "a boom that closes a bunch gets a story and a point against each ping" {
  var results = Results()
  for time in [799, 800, 950, 1000] { results.hear(:ping, time) }
  results.hear(:boom, 1000)
  expect results.score == Score { pings: 2, dead_heats: 1 }
  expect results.stories.map(story => (story.number, story.finish.margin()))
    == [(3, 0), (2, 50), (1, 200)]
}

test "a bunch that overflows the margin is still counted in full" {
  var results = Results()
  for time in 1000..1008 { results.hear(:boom, time) }
  results.hear(:ping, 1010)
  expect results.score == Score { booms: 8 }
  expect results.stories.map(story => story.finish.margin()) == [3, 4, 5, 6, 7, 8]
}

test "only the tipped pair of a bunch is a scoop, and it's kept if the bunch overflows the margin" {
  start = Start { origin: corner, fired_at: 0 }
  tipped = each(1000, 1005)
  tip = Tip { spot: corner, boom: Run { start, time: tipped }, ping: Run { start, time: 1010 } }
  var results = Results()
  for time in 1000..1008 { results.hear(:boom, time) }
  expect results.record(made_up_arrival(:ping, 1010), 540, taken: tip)
  expect results.score == Score { booms: 8, scoops: 1 }
  expect results.in_margin().map(story => story.number)
    == if tipped == 1000 { [8, 7, 6, 5, 4, 3, 1][..] } else { [8, 7, 6, 5, 4, 3][..] }
  expect results.in_margin().filter(story => story.is_scoop).map(story => story.finish.margin())
    == [1010 - tipped]
}
