type Meters = Int where 32 <= it <= 900

// Who reaches a listener who stands still, and when. The ice changes every 100 milliseconds.
fn arrivals(meters: Int, weather: [Thickness]) -> List<(Runner, Int)> {
  to_listener = Distance(max(meters * meter, clearance))
  var crack = Crack(1, Point.in_meters(0, 0), to_listener), heard = List<(Runner, Int)>()
  while not crack.boom.is_home {
    thickness = weather[crack.age / 100 % weather.size]
    if crack.run(thickness, to_listener) is some(runner) { heard.push((runner, crack.age)) }
  }

  heard
}

fn winning_margin(meters: Int, weather: [Thickness]) -> Int {
  [(:ping, ping_time), (:boom, boom_time)] = arrivals(meters, weather) else panic("the ping lost")
  boom_time - ping_time
}

// 500 m at 254 m/s is 1.9685 s, and at 77 m/s it's 6.4935 s.
expect arrivals(500, [20]) == [(Runner.ping, 1969), (Runner.boom, 6494)]

test "a meter farther off, the ping wins by more, however the ice changes" (
  meters: Meters,
  first: Thickness,
  later: List<Thickness>,
) {
  weather = [first] + later
  expect 0 < winning_margin(meters, weather) < winning_margin(meters + 1, weather)
}

test "a listener who charges at a new crack still meets the ping first" {
  var crack = Crack(1, Point.in_meters(0, 0), clearance), heard = List<Runner>()
  for _ in 0..30 {
    nearer = max(crack.to_listener - longest_approach, 0)
    if crack.run(ice.thinnest, nearer) is some(runner) { heard.push(runner) }
  }

  expect heard == [:ping, :boom]
}

test "a wave that the listener outruns doesn't finish a second time" {
  var crack = Crack(1, Point.in_meters(0, 0), 100 * meter), pings = 0
  for age in 0..2000 {
    if crack.run(20, if age < 500 { 100 * meter } else { 300 * meter }) == :ping { pings += 1 }
  }

  expect pings == 1 and crack.ping.front > 300 * meter
}
