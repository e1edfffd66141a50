import ../rules/course { Point }
import ../rules/fixtures { made_up_arrival }
import ./plate { Area }

const bystander = Listener(Point.in_meters(480, 260))

fn having_heard(runner: Runner) -> Results {
  var desk = Results()
  _ = desk.record(made_up_arrival(runner, 0), 0)
  desk
}

// Whether there's lettering to the left of the listener's hat, and to the right of it.
fn calls(runner: Runner, milliseconds_later: Int) -> (Bool, Bool) {
  var picture = camera.blank_plate()
  paint(edit picture, bystander, having_heard(runner), milliseconds_later)
  (has_ink_near(picture, 420.0), has_ink_near(picture, 550.0))
}

fn has_ink_near(picture: Plate, x: F64) -> Bool {
  30.any_below(step => picture.tone_at(x + F64(step), 290.0) > 0.5)
}

test "the listener calls the wave that has just arrived, and no other" {
  expect calls(:ping, 0) == (true, false)
  expect calls(:boom, 400) == (false, true)
  expect calls(:boom, 500) == (false, false)
}

test "the listener covers their bobble wherever it has jumped to, and not their call" {
  desk = having_heard(:ping)
  expect [0, 500].map(time => covers(bystander, desk, time, (480.0, 272.0))) == [true, false]
  expect not covers(bystander, desk, 0, (420.0, 290.0))
}
