import ../rules/fixtures { finish_between, made_up_arrival }

fn film_of(ping_time: Int, boom_time: Int) -> Plate {
  (ping, boom) = (made_up_arrival(:ping, ping_time), made_up_arrival(:boom, boom_time, crack: 2))
  developed(finish_between(ping, boom))
}

// Where the sprinter's head and the heavyweight's belly end, short of the finish line at 288.
fn noses(film: Plate) -> List<Int?> {
  [8.0, 76.0].map(
    y => List.filled_by(72, step => 4 * step).last_where(x => film.tone_at(F64(x), y) > 0.9)
  )
}

test "the winner is on the line, and the loser is 40 units back for each 50 milliseconds" {
  expect noses(film_of(1000, 1200)) == [284, 124]
  expect noses(film_of(1050, 1000)) == [244, 284]
  expect noses(film_of(1000, 1000)) == [284, 284]
}

test "the notches are a twentieth of a second apart" {
  film = film_of(1000, 1100)
  notches = List.filled_by(80, step => 4 * step).filter(x => film.tone_at(F64(x), 108.0) < 0.2)
  expect notches == [8, 48, 88, 128, 168, 208, 248, 288]
}
