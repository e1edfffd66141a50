type Pause = Int where 0 <= it <= 1500
type Move = push_sun(course.Coordinate) | set_ice(Thickness) | drag(Point)

fn noon_lake(seed: Int) -> Lake {
  Lake(seed, Sun.at_minute(12 * 60), 20, Point.in_meters(300, 300))
}

fn Lake.run_for(edit self, milliseconds: Int) -> List<Arrival> {
  var arrivals = List<Arrival>()
  for _ in 0..milliseconds { arrivals.append(@tick()) }
  arrivals
}

test "each running time is the distance over the runner's speed" {
  var lake = noon_lake(1)
  arrivals = lake.run_for(30_000)
  expect arrivals.size > 20
  for arrival in arrivals {
    speed = if arrival.runner == :ping { 254 } else { 77 }
    expect arrival.running_time() == arrival.distance().ceil_div(speed)
  }
}

test "whatever the player does, a crack is heard as a ping and later as a boom" (
  seed: u8,
  moves: List<(Move, Pause)>,
) {
  var lake = noon_lake(seed), arrivals = List<Arrival>()
  for (move, pause) in moves[..min(moves.size, 8)] {
    match move {
      :push_sun(x) => lake.sun = Sun.above(x)
      :set_ice(thickness) => lake.thickness = thickness
      :drag(goal) => lake.call_listener(goal)
    }

    arrivals.append(lake.run_for(pause))
  }

  for number in 1..=lake.cracks_fired {
    heard = arrivals.filter(arrival => arrival.crack == number)
    expect heard.map(arrival => arrival.runner) is [] | [:ping] | [:ping, :boom]
    if heard is [ping, boom] { expect ping.time < boom.time }
  }
}

test "left alone, the lake keeps racing into the next day, and old cracks don't pile up" {
  var lake = noon_lake(2)
  for _ in 0..9 {
    expect not lake.run_for(15_000).is_empty()
    expect lake.cracks.size < 20
  }
}

test "while nothing is changed, each cross cracks within ten seconds, and each crack had a cross" (
  seed: u8,
  sun_x: course.Coordinate,
  thickness: Thickness,
  place: Point,
) {
  set_time_limit(2m)
  var lake = Lake(seed, Sun.above(sun_x), thickness, place)
  lake.is_sun_held = true
  var crossed_since = Map<Point, Int>()
  for second in 0..30 {
    for cross in lake.about_to_crack() { _ = crossed_since.get_or_insert(cross, second) }
    _ = lake.run_for(1000)
    for fresh in lake.cracks.filter(crack => crack.age <= 1000) {
      expect crossed_since.swap_remove(fresh.origin) is not none
    }

    expect crossed_since.all((_, since) => second + 1 - since < 10)
  }
}
