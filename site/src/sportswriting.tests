import ./rules/course { Point }
import ./rules/coverage { Coverage }
import ./rules/judge { Arrival }
import ./rules/lake { Lake }
import ./rules/results { Score }

type Margin = Int where 0 <= it <= 200
type Run { crack: Bool, meters: u8 }

fn arrival(runner: Runner, run: Run, time: Int) -> Arrival {
  Arrival {
    runner,
    crack: if run.crack { 1 } else { 2 },
    origin: Point.in_meters(300 + Int(run.meters), 200),
    finish_line: Point.in_meters(300, 200),
    fired_at: if runner == :ping { 4200 } else { 3000 },
    time,
  }
}

fn story(number: Int, winner: Runner, first: Run, second: Run, margin: Margin) -> Story {
  loser: Runner = if winner == :ping { :boom } else { :ping }
  finish = PhotoFinish.between(arrival(winner, first, 5000), arrival(loser, second, 5000 + margin))
  Story { number, minute: 540, finish: finish else panic("the margin is close") }
}

const near = Run { crack: true, meters: 154 }
const far = Run { crack: false, meters: 221 }

test "a nearby boom that beats a distant ping is written up as one" {
  upset = story(1, :boom, near, far, 70)
  expect headline(upset) == "Local boom stuns out-of-town ping!"
  expect verdict(upset.finish) == "Boom by 0.070 s"
  expect report(upset.finish) == [
    "Boom ran 154 m from Pike Deep in 2.000 s.",
    "Ping ran 221 m from the Long Acre in 0.870 s.",
  ]
}

test "the angle fits the facts" {
  expect angle(story(1, :ping, far, near, 26).finish) == :from_farther(:ping)
  expect angle(story(1, :boom, far, near, 25).finish) == :by_a_whisker(:boom)
  expect angle(story(1, :ping, near, near, 25).finish) == :same_crack
  expect verdict(story(1, :ping, near, far, 0).finish) == "Dead heat"
}

test "a headline names the winner first, and differs from the next" (
  winner: Runner,
  first: Run,
  second: Run,
  margin: Margin,
) {
  // A boom can't beat the ping from its own crack.
  if winner == :boom and first.crack == second.crack { return }
  for number in 0..8 {
    words = headline(story(number, winner, first, second, margin))
    named = [Runner.ping, :boom].filter(runner => words.lower_ascii().contains(runner.name))
    first_named = named.min_by(runner => words.lower_ascii().find_bytes(runner.name) else 0)
    expect first_named == if margin == 0 { none } else { some(winner) }
    expect words != headline(story(number + 1, winner, first, second, margin))
  }
}

// What a headline can say that the figures under its strip might deny.
type Boast = long(Runner) | short(Runner)

const phrases: List<(Text, Boast)> = [
  ("marathon boom", :long(:boom)),
  ("boom’s long plod", :long(:boom)),
  ("epic! boom", :long(:boom)),
  ("boom goes the distance", :long(:boom)),
  ("boom came all that way", :long(:boom)),
  ("weary boom", :long(:boom)),
  ("out-of-town ping", :long(:ping)),
  ("ping runs out of lake", :long(:ping)),
  ("ping from the clouds", :long(:ping)),
  ("ping goes the long way", :long(:ping)),
  ("local boom", :short(:boom)),
  ("boom makes home ice count", :short(:boom)),
  ("ping takes the short cut", :short(:ping)),
  ("doorstep ping", :short(:ping)),
]

fn boasts(news: Story) -> List<Boast> {
  words = headline(news).lower_ascii()
  phrases.filter(phrase => words.contains(phrase.0)).map(phrase => phrase.1)
}

test "left alone for ten minutes, the lake gets no talk of distance that it hasn't earned" {
  set_time_limit(2m)
  var paper = Coverage(Lake.at_sunrise()), printed = List<Story>()
  for _ in 0..598_000 {
    _ = paper.tick()
    printed.append(paper.desk.stories[..paper.desk.score.total() - printed.size].reversed())
  }

  expect paper.desk.score == Score { pings: 58, booms: 50, dead_heats: 1 }
  for number in [6, 8, 35] { expect boasts(printed[number - 1]) == [] }
  expect boasts(printed[0]) is [] | [:long(:boom)]
  expect boasts(printed[1]) is [] | [:short(:ping)]
}
