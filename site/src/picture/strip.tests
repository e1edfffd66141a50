import ../rules/course { Point }
import ../rules/judge { Arrival }

fn film_of(ping_time: Int, boom_time: Int) -> Plate {
  place = Point.in_meters(0, 0)
  ping = Arrival {
    runner: :ping,
    crack: 1,
    origin: place,
    finish_line: place,
    fired_at: 0,
    time: ping_time,
  }

  boom = Arrival { ..ping, runner: :boom, crack: 2, time: boom_time }
  developed(
    PhotoFinish.between(ping, boom) else PhotoFinish.between(boom, ping) else panic("not close")
  )
}

// Where the sprinter's head and the heavyweight's belly end, short of the finish line at 288.
fn noses(film: Plate) -> List<Int?> {
  [8.0, 76.0].map(
    y => List.filled_by(72, step => 4 * step).last_where(x => film.tone_at(F64(x), y) > 0.9)
  )
}

test "the winner is on the line, and the loser is 40 units back for each 50 milliseconds" {
  expect noses(film_of(1000, 1200)) == [284, 124]
  expect noses(film_of(1050, 1000)) == [244, 284]
  expect noses(film_of(1000, 1000)) == [284, 284]
}

test "the notches are a twentieth of a second apart" {
  film = film_of(1000, 1100)
  notches = List.filled_by(80, step => 4 * step).filter(x => film.tone_at(F64(x), 108.0) < 0.2)
  expect notches == [8, 48, 88, 128, 168, 208, 248, 288]
}
