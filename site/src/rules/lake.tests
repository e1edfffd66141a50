import ./fixtures { Move, Pause, lake_at, now, run_until }

fn noon_lake(seed: Int) -> Lake {
  Lake(seed, Sun.at_minute(12 * 60), 20, Point.in_meters(300, 300))
}

fn Lake.make(edit self, move: Move) {
  match move {
    :push_sun(x) => @sun = Sun.above(x)
    :set_ice(thickness) => @thickness = thickness
    :drag(goal) => @call_listener(goal)
    :fire_every_cross => for cross in @crosses() { expect @fire_by_hand(cross) }
  }
}

test "each running time is the distance over the runner's speed" {
  var lake = noon_lake(1)
  arrivals = run_until(edit lake, now(lake) + 30_000)
  expect arrivals.size > 20
  for arrival in arrivals {
    speed = if arrival.runner == :ping { 254 } else { 77 }
    expect arrival.running_time() == arrival.distance().ceil_div(speed)
  }
}

test "whatever the player does, a crack is heard as a ping and later as a boom" (
  seed: u8,
  moves: List<(Move, Pause)>,
) {
  var lake = noon_lake(seed), arrivals = List<Arrival>()
  for (move, pause) in moves[..min(moves.size, 8)] {
    lake.make(move)
    arrivals.append(run_until(edit lake, now(lake) + pause))
  }

  for number in 1..=lake.cracks_fired {
    heard = arrivals.filter(arrival => arrival.crack == number)
    expect heard.map(arrival => arrival.runner) is [] | [:ping] | [:ping, :boom]
    if heard is [ping, boom] { expect ping.time < boom.time }
  }
}

test "left alone, the lake keeps racing into the next day, and old cracks don't pile up" {
  var lake = noon_lake(2)
  for _ in 0..9 {
    expect not run_until(edit lake, now(lake) + 15_000).is_empty()
    expect lake.cracks.size < 20
  }
}

test "while nothing is changed, each cross cracks within ten seconds, and each crack had a cross" (
  seed: u8,
  sun_x: course.Coordinate,
  thickness: Thickness,
  place: Point,
) {
  set_time_limit(2m)
  var lake = Lake(seed, Sun.above(sun_x), thickness, place)
  lake.is_sun_held = true
  var crossed_since = Map<Point, Int>()
  for second in 0..30 {
    for cross in lake.crosses() { _ = crossed_since.get_or_insert(cross, second) }
    run_until(edit lake, now(lake) + 1000)
    for fresh in lake.cracks.filter(crack => crack.age <= 1000) {
      expect crossed_since.swap_remove(fresh.origin) is not none
    }

    expect crossed_since.all((_, since) => second + 1 - since < 10)
  }
}

test "left alone for ten minutes, the lake has the very arrivals that it always had" {
  set_time_limit(2m)
  var lake = Lake.at_sunrise(), digest = 0
  arrivals = run_until(edit lake, 598_000)
  for run in arrivals {
    for fact in [Int(run.runner), run.crack, run.origin.x, run.origin.y, run.fired_at, run.time] {
      digest = (digest * 31 + fact) % 1_000_000_007
    }
  }

  // Every visit opens on this morning, and many other tests go by its times and places.
  expect (arrivals.size, digest) == (832, 336_058_820)
}

test "just the places that have a cross can be fired, and each only once" (
  seed: u8,
  moves: List<(Move, Pause)>,
  elsewhere: Point,
) {
  var lake = noon_lake(seed), seen = lake.crosses()
  for (move, pause) in moves[..min(moves.size, 8)] {
    lake.make(move)
    run_until(edit lake, now(lake) + pause)
    seen.append(lake.crosses())
  }

  // Some of those crosses have since cracked, fallen into shade or been stood on.
  for place in seen + seen + [elsewhere] {
    before = copy lake
    crosses = before.crosses()
    expect lake.fire_by_hand(place) == crosses.has(place)
    expect lake.crosses() == crosses.filter(cross => cross != place)
    expect lake.cracks[..before.cracks.size] == before.cracks
    fresh = lake.cracks[before.cracks.size..].map(crack => (crack.origin, crack.age))
    expect fresh == if crosses.has(place) { [(place, 0)] } else { [] }
  }
}

test "the nearest cross goes by the ice, and by where the listener has got to" {
  var lake = lake_at(8000)
  expect lake.nearest_cross() is none

  // From here the cross at (456 m, 451 m) is farther on the ice, though nearer in the picture.
  run_until(edit lake, 13_800)
  lake.call_listener(Point.in_meters(465, 310))
  run_until(edit lake, 14_000)
  lake.call_listener(Point.in_meters(460, 540))
  expect lake.crosses().size == 3 and lake.nearest_cross() == Point { x: 343_317, y: 250_090 }
}
