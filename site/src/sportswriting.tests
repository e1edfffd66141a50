import ./rules/course { Point }
import ./rules/coverage { Coverage }
import ./rules/fixtures { finish_between, made_up_arrival }
import ./rules/ice { Thickness, speed }
import ./rules/lake { Lake }
import ./rules/results { Score }

type Margin = Int where 0 <= it <= 200
type Millimeters = Int where 0 <= it <= 880_000
type Leg { length: Millimeters, thickness: Thickness = 20 }
type Race { winner: Runner, margin: Margin = 100, ping: Leg, boom: Leg, is_one_crack: Bool = false }

// A boom can't beat the ping from its own crack, so `is_one_crack` counts only if the ping wins.
fn Race.story(self, number: Int) -> Story {
  runs = [(Runner.ping, @ping), (Runner.boom, @boom)].map(((runner, leg)) => {
    time = if runner == @winner { 20_000 } else { 20_000 + @margin }
    made_up_arrival(
      runner,
      time,
      crack: if @is_one_crack and @winner == :ping { 0 } else { Int(runner) },
      origin: Point { x: 60_000 + leg.length, y: 200_000 },
      finish_line: Point { x: 60_000, y: 200_000 },
      fired_at: time - leg.length / speed(runner, leg.thickness),
    )
  })

  (first, second) = if @winner == :ping { (runs[0], runs[1]) } else { (runs[1], runs[0]) }
  Story { number, minute: 540, finish: finish_between(first, second) }
}

const near = Leg { length: 154_000 }
const far = Leg { length: 221_000 }

test "a boom that wins from a little nearer is written up with no talk of distance" {
  news = Race { winner: :boom, margin: 70, ping: far, boom: near }.story(1)
  expect headline(news) == "Plucky boom stuns red-hot ping!"
  expect verdict(news.finish) == "Boom by 0.070 s"
  expect report(news.finish)
    == ["Boom ran 154 m from Sunrise Bend in 2.000 s.", "Ping ran 221 m from Pike Deep in 0.870 s."]
}

fn Race.finish(self) -> PhotoFinish { @story(1).finish }

test "the angle fits the facts" {
  race = Race { winner: :ping, margin: 25, ping: near, boom: far }
  expect angle(Race { ..race, margin: 26, ping: far, boom: near }.finish()) == :from_farther(:ping)
  expect angle(Race { ..race, winner: :boom }.finish()) == :by_a_whisker(:boom)
  expect angle(Race { ..race, boom: near, is_one_crack: true }.finish()) == :same_crack
  expect verdict(Race { ..race, margin: 0 }.finish()) == "Dead heat"
}

test "a headline names the winner first, and differs from the next" (race: Race) {
  for number in 0..8 {
    words = headline(race.story(number))
    named = [Runner.ping, :boom].filter(runner => words.lower_ascii().contains(runner.name))
    first_named = named.min_by(runner => words.lower_ascii().find_bytes(runner.name) else 0)
    expect first_named == if race.margin == 0 { none } else { some(race.winner) }
    expect words != headline(race.story(number + 1))
  }
}

// What a headline can say that the figures under its strip might deny.
type Boast = long(Runner) | short(Runner) | left_first(Runner) | loser_had_started | upset

const phrases: List<(Text, Boast)> = [
  ("marathon boom", :long(:boom)),
  ("boom’s long plod", :long(:boom)),
  ("epic! boom", :long(:boom)),
  ("boom goes the distance", :long(:boom)),
  ("boom came all that way", :long(:boom)),
  ("weary boom", :long(:boom)),
  ("out-of-town ping", :long(:ping)),
  ("ping runs out of lake", :long(:ping)),
  ("ping from the clouds", :long(:ping)),
  ("ping goes the long way", :long(:ping)),
  ("local boom", :short(:boom)),
  ("boom makes home ice count", :short(:boom)),
  ("ping takes the short cut", :short(:ping)),
  ("doorstep ping", :short(:ping)),
  ("late ping", :left_first(:boom)),
  ("upstart ping", :left_first(:boom)),
  ("early bird! boom", :left_first(:boom)),
  ("boom left first", :left_first(:boom)),
  ("old boom", :left_first(:boom)),
  ("boom’s head start", :left_first(:boom)),
  ("runs down", :loser_had_started),
  ("flies past", :loser_had_started),
  ("reels in", :loser_had_started),
  ("upset", :upset),
]

// A new headline with one of these words fails, until its phrase is listed above.
const distance_words = [
  "long", "far", "distan", "way", "mile", "marathon", "trek", "town", "remote", "short", "local",
  "near", "door", "neighbor",
]

fn boasts(news: Story) -> List<Boast> {
  words = headline(news).lower_ascii()
  phrases.filter(phrase => words.contains(phrase.0)).map(phrase => phrase.1)
}

test "left alone for ten minutes, the lake gets no talk of distance that it hasn't earned" {
  set_time_limit(2m)
  var paper = Coverage(Lake.at_sunrise()), printed = List<Story>()
  for _ in 0..598_000 {
    _ = paper.tick()
    printed.append(paper.desk.stories[..paper.desk.score.total() - printed.size].reversed())
  }

  expect paper.desk.score == Score { pings: 58, booms: 50, dead_heats: 1 }
  talk = printed.map(news => boasts(news).filter(boast => boast is :long(_) | :short(_)))
  for number in [6, 8, 35] { expect talk[number - 1] == [] }
  expect talk[0] is [] | [:long(:boom)]
  expect talk[1] is [] | [:short(:ping)]

  for (number, boom, ping, cry) in [(7, 155, 264, "Upset"), (14, 312, 343, "Shock")] {
    news = printed[number - 1]
    expect (figures(news, :boom).0, figures(news, :ping).0) == (boom, ping)
    expect headline(news) == "{cry}! Boom waddles home ahead of ping"
  }
}

// The meters and milliseconds that are printed for this runner under the strip.
fn figures(news: Story, runner: Runner) -> (Int, Int) {
  line = report(news.finish).first_where(text => text.starts_with(name(runner))) else panic("none")
  digits = line.replace(".", "")
  numbers = digits.words().list().filter_map(word => word.to_int())
  (numbers[0], numbers[1])
}

fn is_borne_out(boast: Boast, news: Story) -> Bool {
  runner = match boast {
    :long(subject) | :short(subject) | :left_first(subject) => subject
    :loser_had_started => news.finish.second.runner
    :upset => :boom
  }

  (meters, time) = figures(news, runner)
  (rival_meters, rival_time) = figures(news, if runner == :ping { :boom } else { :ping })
  lead = if news.finish.winner() == runner { news.finish.margin() } else { -news.finish.margin() }
  match boast {
    :long(_) => meters >= 300 and F64(meters) >= 1.5 * F64(rival_meters)
    :short(_) => meters <= 150 and F64(rival_meters) >= 1.5 * F64(meters)
    :left_first(_) => time + lead > rival_time
    :loser_had_started => time + lead > 0
    :upset => lead > 0 and F64(rival_meters) >= 1.5 * F64(meters)
  }
}

fn expect_honest(race: Race, next: Race) {
  for number in 0..42 {
    news = race.story(number)
    expect boasts(news).filter(boast => not is_borne_out(boast, news)) == []
    expect headline(news) != headline(next.story(number + 1))

    var rest = headline(news).lower_ascii()
    for (phrase, _) in phrases { rest = rest.replace(phrase, "") }
    expect not distance_words.any(word => rest.contains(word))
  }
}

test "no headline says what its figures deny, or runs twice in a row" (race: Race, next: Race) {
  expect_honest(race, next)
}

test "the headlines are honest on each side of every limit, as the meters are rounded" {
  set_time_limit(2m)
  lengths: List<Millimeters> = [
    2000, 5000, 100_000, 149_499, 150_499, 150_500, 200_499, 200_500, 299_499, 299_500, 880_000,
  ]

  winner = each(Runner.ping, Runner.boom)
  var last = Race { winner, ping: Leg { length: 0 }, boom: Leg { length: 0 } }
  for ping in lengths {
    for boom in lengths {
      race = Race { winner, ping: Leg { length: ping }, boom: Leg { length: boom } }
      expect_honest(race, last)
      expect Set.of(List.filled_by(42, number => headline(race.story(number)))).size >= 6
      last = race
    }
  }
}

// Whether any headline calls the winner's run short, and whether any calls the loser's long.
fn called(winner: Runner, shorter: Millimeters, longer: Millimeters) -> (Bool, Bool) {
  (ping, boom) = if winner == :ping { (shorter, longer) } else { (longer, shorter) }
  race = Race { winner, ping: Leg { length: ping }, boom: Leg { length: boom } }
  said = List.filled_by(42, number => race.story(number)).flat_map(boasts)
  (said.any(boast => boast is :short(_)), said.any(boast => boast is :long(_)))
}

test "a run that has earned it is still called short or long" {
  winner = each(Runner.ping, Runner.boom)
  expect called(winner, 150_499, 299_500) == (true, true)
  expect called(winner, 150_500, 299_499) == (false, false)
  expect called(winner, 200_499, 299_500) == (false, true)
  expect called(winner, 200_500, 300_499) == (false, false)
  expect called(winner, 100_499, 149_500) == (true, false)
}

test "a boom's win is an upset just if the ping ran half as far again, in the printed meters" {
  (boom, ping, cry) = each(
    (200_499, 299_500, "Upset"),
    (200_500, 299_500, "Shock"),
    (200_499, 299_499, "Shock"),
    (160_000, 240_000, "Upset"),
  )

  race = Race { winner: :boom, ping: Leg { length: ping }, boom: Leg { length: boom } }
  expect headline(race.story(7)) == "{cry}! Boom waddles home ahead of ping"
}
