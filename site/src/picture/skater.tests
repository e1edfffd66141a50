import ../rules/course { Point }
import ../rules/judge { Arrival }
import ./plate { Area }

// Whether there's lettering to the left of the listener's hat, and to the right of it.
fn calls(runner: Runner, milliseconds_later: Int) -> (Bool, Bool) {
  place = Point.in_meters(480, 260)
  var desk = Results(), picture = camera.blank_plate()
  _ = desk.record(
    Arrival { runner, crack: 1, origin: place, finish_line: place, fired_at: 0, time: 0 },
    0,
  )
  paint(edit picture, Listener(place), desk, milliseconds_later)
  (has_ink_near(picture, 420.0), has_ink_near(picture, 550.0))
}

fn has_ink_near(picture: Plate, x: F64) -> Bool {
  30.any_below(step => picture.tone_at(x + F64(step), 290.0) > 0.5)
}

test "the listener calls the wave that has just arrived, and no other" {
  expect calls(:ping, 0) == (true, false)
  expect calls(:boom, 400) == (false, true)
  expect calls(:boom, 500) == (false, false)
}

test "the listener covers their bobble wherever it has jumped to, and not their call" {
  place = Point.in_meters(480, 260)
  var desk = Results()
  _ = desk.record(
    Arrival { runner: :ping, crack: 1, origin: place, finish_line: place, fired_at: 0, time: 0 },
    0,
  )

  expect [0, 500].map(time => covers(Listener(place), desk, time, (480.0, 272.0))) == [true, false]
  expect not covers(Listener(place), desk, 0, (420.0, 290.0))
}
