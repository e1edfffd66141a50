import ./course { whole_meters }
import ./fixtures { lake_at, now, run_until, since_opening }
import ./judge { Arrival }

// The slow way to tell the future: run the lake itself.
fn heard_by_hand(take scene: Lake, spot: Point, end: Int) -> List<Arrival> {
  scene.call_listener(spot)
  run_until(edit scene, end)
}

fn run_of(arrival: Arrival) -> Run {
  Run { start: Start { origin: arrival.origin, fired_at: arrival.fired_at }, time: arrival.time }
}

// Whether sending the listener to the tip's spot now gets just the two arrivals that it names.
pub fn works_by_hand(scene: Lake, tip: Tip) -> Bool {
  heard = heard_by_hand(scene, tip.spot, since_opening(tip.ping.time))
  [Runner.boom, Runner.ping].all(runner => {
    heard.any(arrival => {
      arrival.runner == runner
        and run_of(arrival) == tip.run(runner)
        and arrival.finish_line == tip.spot
    })
  })
}

// The tip for two waves that a listener who's sent to the spot gets at these times.
pub fn tip_heard(scene: Lake, spot: Point, boom_at: Int, ping_at: Int) -> Tip {
  heard = heard_by_hand(scene, spot, ping_at)
  boom = heard.first_where(run => run.runner == :boom and since_opening(run.time) == boom_at)
  ping = heard.first_where(run => run.runner == :ping and since_opening(run.time) == ping_at)
  Tip {
    spot,
    boom: run_of(boom else panic("no such boom")),
    ping: run_of(ping else panic("no such ping")),
  }
}

// Every ping and boom that would pass the spot close together, if the listener were left alone.
fn tips_if_left_alone(scene: Lake, spot: Point) -> List<Tip> {
  var later = scene, starts = Set<Start>()
  while later.time < scene.time + horizon {
    _ = later.tick()
    for fired in later.cracks {
      _ = starts.add(Start { origin: fired.origin, fired_at: later.time - fired.age })
    }
  }

  var tips = List<Tip>()
  for near in starts {
    for far in starts {
      boom = Run { start: near, time: near.fired_at + distance(near.origin, spot).ceil_div(77) }
      ping = Run { start: far, time: far.fired_at + distance(far.origin, spot).ceil_div(254) }
      if 0 < ping.time - boom.time <= 200 { tips.push(Tip { spot, boom, ping }) }
    }
  }

  tips
}

fn printed_runs(tip: Tip) -> List<Int> {
  [tip.boom, tip.ping].map(run => whole_meters(distance(run.start.origin, tip.spot)))
}

fn is_true_at(time: Int, tip: Tip) -> Bool {
  scene = lake_at(time)
  sure_until(scene, tip, scene.time) is not none
}

test "a tip is true at 1 s and at 7 s, but not once its ping has finished" {
  tip = tip_heard(lake_at(1000), Point.in_meters(460, 170), 8549, 8609)
  expect printed_runs(tip) == [219, 383]
  expect is_true_at(1000, tip) and is_true_at(7000, tip) and not is_true_at(8045, tip)
}

test "a tip's waves arrive within ten seconds" {
  tip = tip_heard(lake_at(3000), Point.in_meters(340, 230), 12_694, 12_712)
  expect printed_runs(tip) == [96, 168]
  expect [2700, 2711, 2712, 3000].map(time => is_true_at(time, tip)) == [false, false, true, true]
}

test "it's no tip if the listener's leaving frees the ice beside them, and that spoils it" {
  spot = Point.in_meters(240, 500)
  tips =
    tips_if_left_alone(lake_at(14_000), spot).filter(tip => since_opening(tip.boom.time) == 21_618)
  expect tips.map(tip => (tip.margin(), tip.is_upset())) == [(185, true)]
  expect not is_true_at(14_000, tips[0]) and not works_by_hand(lake_at(14_000), tips[0])
}

test "a tip goes by the cracks that fire once the listener has left" {
  spot = Point.in_meters(520, 290)
  stale = tips_if_left_alone(lake_at(13_000), spot).filter(tip => tip.margin() == 173)
  expect stale.size == 1 and stale[0].is_upset() and not is_true_at(13_000, stale[0])
  expect is_true_at(13_000, tip_heard(lake_at(13_000), spot, 20_965, 21_074))
}

test "in every millisecond, a rehearsal agrees with the lake on whether a tip still works" {
  set_time_limit(2m)
  (from, to, spot, boom_at, ping_at) = each(
    (7000, 8100, Point.in_meters(460, 170), 8549, 8609),
    (18_500, 20_000, Point.in_meters(520, 290), 20_965, 21_074),
  )

  var scene = lake_at(from), vouched_until = 0, outcomes = Set<Bool>()
  tip = tip_heard(scene, spot, boom_at, ping_at)
  while now(scene) < to {
    if scene.time > vouched_until { vouched_until = sure_until(scene, tip, scene.time) else 0 }
    does_work = works_by_hand(scene, tip)
    expect does_work == (scene.time <= vouched_until)
    _ = outcomes.add(does_work)
    _ = scene.tick()
  }

  expect outcomes.size == 2
}
