type Pause = Int where 0 <= it <= 1500
type Move = push_sun(course.Coordinate) | set_ice(Thickness) | drag(Point)

fn noon_lake(seed: Int) -> Lake {
  Lake(seed, Sun.at_minute(12 * 60), 20, Point.in_meters(300, 300))
}

fn Lake.run_for(edit self, milliseconds: Int) -> List<Arrival> {
  var arrivals = List<Arrival>()
  for _ in 0..milliseconds { arrivals.append(@tick()) }
  arrivals
}

test "each running time is the distance over the runner's speed" {
  var lake = noon_lake(1)
  arrivals = lake.run_for(30_000)
  expect arrivals.size > 20
  for arrival in arrivals {
    speed = if arrival.runner == :ping { 254 } else { 77 }
    expect arrival.running_time() == arrival.distance().ceil_div(speed)
  }
}

test "whatever the player does, a crack is heard as a ping and later as a boom" (
  seed: u8,
  moves: List<(Move, Pause)>,
) {
  var lake = noon_lake(seed), arrivals = List<Arrival>()
  for (move, pause) in moves[..min(moves.size, 8)] {
    match move {
      :push_sun(x) => lake.sun = Sun.above(x)
      :set_ice(thickness) => lake.thickness = thickness
      :drag(goal) => lake.call_listener(goal)
    }

    arrivals.append(lake.run_for(pause))
  }

  for number in 1..=lake.cracks_fired {
    heard = arrivals.filter(arrival => arrival.crack == number)
    expect heard.map(arrival => arrival.runner) is [] | [:ping] | [:ping, :boom]
    if heard is [ping, boom] { expect ping.time < boom.time }
  }
}

test "left alone, the lake keeps racing into the next day, and old cracks don't pile up" {
  var lake = noon_lake(2)
  for _ in 0..9 {
    expect not lake.run_for(15_000).is_empty()
    expect lake.cracks.size < 20
  }
}
