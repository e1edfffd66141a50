import random
import ../rules/course { Point, meter }
import ../rules/coverage { Coverage }
import ../rules/fixtures { now, run_until, since_opening }
import ../rules/ice { Runner, Thickness }
import ../rules/judge { Arrival }
import ./plate { length }

// The darkest tone along the leading crest of a ring that's centered on the crack and passes
// through the listener's skate. It's read to either side of the listener, clear of their body.
fn crest_beside_listener(picture: Plate, arrival: Arrival) -> F64 {
  (center_x, center_y) = camera.project(arrival.origin)
  (skate_x, skate_y) = camera.project(arrival.finish_line)
  bearing = ((skate_y - center_y) / 0.6).atan2(skate_x - center_x)
  radius = camera.meters(arrival.distance()) - if arrival.runner == :ping { 4.0 } else { 12.0 }
  var darkest = 0.0
  for step in -16..=16 {
    angle = bearing + 4.0 * F64(step) / radius
    (x, y) = (center_x + radius * angle.cos(), center_y + 0.6 * radius * angle.sin())
    if y > skate_y + 4.0 or (x - skate_x).abs() > 44.0 {
      darkest = max(darkest, picture.tone_at(x, y))
    }
  }

  darkest
}

// A photograph, and one that lacks only one of its cracks. So no other wave, pine or spectator can
// pass for that crack's crest.
type Comparison { dots: Plate, background: Plate }

fn Photo.compare(edit self, scene: Lake, crack: Int, expose: fn(edit Photo, Lake)) -> Comparison {
  expose(edit self, lake.without_crack(scene, crack))
  background = @plate
  expose(edit self, scene)
  Comparison { dots: @plate, background }
}

fn Photo.compare_live(
  edit self,
  scene: Lake,
  desk: Results,
  crack: Int,
  tipped: Point? = none,
) -> Comparison {
  @compare(scene, crack, (edit picture, shown) => picture.expose(shown, desk, tipped: tipped))
}

fn Photo.compare_finish(edit self, evidence: Evidence, crack: Int) -> Comparison {
  @compare(evidence.lake, crack, (edit picture, shown) => {
    picture.expose_finish(Evidence { ..evidence, lake: shown })
  })
}

// How an arrival's crack changes the dots around the listener's skate.
// Where crests cross there's little paper left, so `inked_on_crest` counts the dots where this one
// covers a sixth of what's left.
type Trace { darkened_on_crest: Int = 0, inked_on_crest: Int = 0, changed_ahead: Int = 0 }

fn Comparison.trace_of(self, arrival: Arrival) -> Trace {
  (dots, background) = (@dots, @background)
  (skate_x, skate_y) = camera.project(arrival.finish_line)
  var found = Trace {}
  for row in 0..dots.rows {
    for column in 0..dots.columns {
      (x, y) = (dots.dot_x(column, row), dots.dot_y(row))
      if length(x - skate_x, y - skate_y) > 30.0 { continue }
      change = dots.tone_at(x, y) - background.tone_at(x, y)
      (origin_x, origin_y) = camera.project(arrival.origin)
      behind = camera.meters(arrival.distance()) - length(x - origin_x, (y - origin_y) / 0.6)
      if 0.0 <= behind <= 7.5 and change > 0.1 { found.darkened_on_crest += 1 }
      if 0.0 <= behind <= 7.5 and change > (1.0 - background.tone_at(x, y)) / 6.0 {
        found.inked_on_crest += 1
      }

      // A listener who skates into a wave may be 1.3 m inside it when it's timed.
      if -15.0 < behind < -1.3 and change != 0.0 { found.changed_ahead += 1 }
    }
  }

  found
}

fn expect_own_crest(edit picture: Photo, scene: Lake, desk: Results, arrival: Arrival) {
  found = picture.compare_live(scene, desk, arrival.crack).trace_of(arrival)
  expect found.darkened_on_crest >= 3

  // Any nearer, the crack's own scar and burst can reach past the listener.
  if arrival.distance() > 120 * meter { expect found.changed_ahead == 0 }
}

test "at every arrival, the finished photograph has that wave's crest at the listener's skate" {
  set_time_limit(2m)
  var scene = Lake.at_sunrise(), picture = Photo(), seen = 0
  for time in 0..20_000 {
    if time % 2300 == 0 {
      scene.call_listener(Point.in_meters(200 + time % 570, 100 + time % 330))
    }

    if time % 3100 == 0 { scene.thickness = 10 + time / 100 % 30 * 5 }
    for arrival in scene.tick() {
      expect_own_crest(edit picture, scene, Results(), arrival)
      seen += 1

      // Still ice is never darker than 0.24.
      expect crest_beside_listener(picture.plate, arrival) > 0.27
    }
  }

  expect seen > 20
}

test "all around the shore, each wave shows at the skate, clear of the land and the crowd" {
  set_time_limit(3m)
  var paper = Coverage(Lake.at_sunrise()), picture = Photo()

  // These places in the picture go by the pines, the hut, each pennant and the raised arms.
  for (x, y) in [
    (0.0, 406.0), (12.0, 300.0), (98.0, 250.0), (300.0, 200.0), (650.0, 200.0), (850.0, 250.0),
    (952.0, 310.0), (960.0, 406.0), (935.0, 535.0), (830.0, 590.0), (590.0, 600.0), (390.0, 600.0),
    (240.0, 600.0), (145.0, 545.0), (60.0, 520.0),
  ] {
    paper.call_listener(camera.point_at(x, y))
    var seen = Set<Runner>()
    while seen.size < 2 {
      for arrival in paper.tick() {
        expect_own_crest(edit picture, paper.scene, paper.desk, arrival)
        if arrival.finish_line == paper.scene.listener.goal { seen.add(arrival.runner) }
      }
    }

    at = paper.scene.listener.at
    expect course.meters_outside(camera.meters(at.x), camera.meters(at.y)).abs() < 0.01
  }
}

test "a boom's crest isn't wiped out at the skate by other waves, or by a burst" {
  var paper = Coverage(Lake.at_sunrise()), picture = Photo()
  paper.set_thickness(10)
  run_until(edit paper, each(110_788, 149_641))
  arrivals = paper.tick()
  expect_own_crest(edit picture, paper.scene, paper.desk, arrivals[0])
}

test "on the most crowded lake, every arrival still has its own ink at the skate" {
  set_time_limit(3m)
  (seed, thickness) = each((1, Thickness(10)), (2, Thickness(25)), (3, Thickness(40)))
  var paper = Coverage(Lake(seed, Sun.above(0), thickness, Point.in_meters(400, 300)))
  var picture = Photo(), luck = random.new(seed), seen = 0
  for time in 0..40_000 {
    // Throwing the sun about keeps the starter firing as fast as it can.
    if time % 500 == 0 { paper.push_sun(Sun.above(luck.below(960 * meter))) }
    if time % 3000 == 0 {
      paper.call_listener(Point.in_meters(luck.below(960), luck.below(540)))
    }

    for arrival in paper.tick() {
      compared = picture.compare_live(paper.scene, paper.desk, arrival.crack)
      expect compared.trace_of(arrival).inked_on_crest >= 3
      seen += 1
    }
  }

  expect seen > 120
}

test "a finish photograph shows the two rivals by name, and no other wave" {
  var scene = Lake.at_sunrise(), desk = Results(), picture = Photo(), at_the_line = scene
  while desk.stories.is_empty() {
    for arrival in scene.tick() { _ = desk.record(arrival, 0) }
    if now(scene) == 2908 { at_the_line = scene }
  }

  picture.expose_finish(Evidence { story: desk.stories[0], lake: at_the_line })

  // The boom is 324 m out from (141, 307) in the picture, and the ping 180 m out from (268, 512).
  // Another boom is 293 m out from (283, 468).
  expect picture.plate.tone_at(453.0, 307.0) > 0.4 and picture.plate.tone_at(444.0, 510.0) > 0.6
  expect picture.plate.tone_at(564.0, 468.0) < 0.25

  // Only the boom's name is long enough to have ink this far to the right of its crack.
  expect picture.plate.tone_at(183.0, 273.0) > 0.8 and picture.plate.tone_at(310.0, 546.0) < 0.25
}

fn expect_winner_at_the_skate(edit picture: Photo, evidence: Evidence) {
  winner = evidence.story.finish.first
  expect picture.compare_finish(evidence, winner.crack).trace_of(winner).darkened_on_crest >= 3
}

test "each finish photograph has the winner's crest at the skate, even beside a crack" {
  set_time_limit(3m)
  var paper = Coverage(Lake.at_sunrise()), picture = Photo(), seen = 0
  paper.set_thickness(10)
  for time in 0..120_000 {
    // The listener takes the column's advice, and stands 60 m from a cross, on each side in turn.
    if time % 2000 == 0 and paper.scene.crosses() is [cross, ..] {
      (x, y) = camera.project(cross)
      paper.call_listener(camera.point_at(x + 60.0 * F64(time).cos(), y + 36.0 * F64(time).sin()))
    }

    _ = paper.tick()
    for story in paper.desk.stories[..paper.desk.score.total() - seen] {
      expect_winner_at_the_skate(edit picture, paper.evidence(story) else panic("it has no photo"))
      seen += 1
    }
  }

  expect seen > 40
}

test "a crack's pin doesn't hide the small ring that met a charging listener" {
  var paper = Coverage(Lake.at_sunrise()), picture = Photo()

  // A crack fires at (267.6, 446.5) at 2.2 s.
  paper.call_listener(Point.in_meters(330, 440))
  run_until(edit paper, 2200)
  paper.call_listener(Point.in_meters(268, 446))
  run_until(edit paper, 2300)

  story =
    paper.desk.stories.first_where(story => story.finish.first.crack == 4) else panic("no win")
  expect story.finish.first.distance() < 15 * meter
  expect_winner_at_the_skate(edit picture, paper.evidence(story) else panic("it has no photo"))
}

fn Coverage.photo_at(edit self, time: Int) -> Plate {
  run_until(edit self, time)
  var picture = Photo()
  picture.expose(@scene, @desk)
  picture.plate
}

// How many of the dots around a place have the tone. No wave is ever solid black or bare paper.
fn dots_near(dots: Plate, x: F64, y: F64, tone: F64) -> Int {
  var found = 0
  for row in 0..dots.rows {
    for column in 0..dots.columns {
      is_near = length(dots.dot_x(column, row) - x, dots.dot_y(row) - y) <= 12.0
      if is_near and (dots.tones[dots.index(column, row)] - tone).abs() < 0.001 { found += 1 }
    }
  }

  found
}

test "a crack has a cross, fires with a puff of smoke, and leaves a scar" {
  // The morning's first crack fires 1.3 s before the page opens, at (141.3, 307) in the picture.
  var paper = Coverage(Lake(1, Sun.at_minute(8 * 60 + 50), 20, Point.in_meters(400, 300)))
  (before, firing, after) = (paper.photo_at(-1310), paper.photo_at(-1050), paper.photo_at(1200))
  expect before.tone_at(141.0, 309.0) > 0.8 and before.tone_at(150.0, 318.0) < 0.25

  expect dots_near(firing, 141.0, 279.0, 0.0) >= 10
  expect dots_near(before, 141.0, 279.0, 0.0) == 0 and dots_near(after, 141.0, 279.0, 0.0) == 0
  expect dots_near(before, 141.0, 307.0, 1.0) == 0 and dots_near(after, 141.0, 307.0, 1.0) > 0
}

test "the bright ice is under the sun, wherever that's pushed" {
  var paper = Coverage(Lake.at_sunrise())
  expect paper.photo_at(0).tone_at(760.0, 406.0) > 0.2
  paper.push_sun(Sun.at_minute(15 * 60))
  expect paper.photo_at(0).tone_at(760.0, 406.0) < 0.1
}

// Looks for a black coat and a white face.
fn has_listener_at(dots: Plate, x: F64, y: F64) -> Bool {
  dots_near(dots, x, y - 38.0, 1.0) >= 10 and dots_near(dots, x, y - 64.0, 0.0) >= 3
}

test "a listener who's on the way somewhere is drawn where the waves are timed" {
  var paper = Coverage(Lake.at_sunrise())
  paper.call_listener(Point.in_meters(400, 0))

  // They skate 90 m from (400, 300) in that time.
  dots = paper.photo_at(100)
  expect has_listener_at(dots, 400.0, 370.0) and not has_listener_at(dots, 400.0, 244.0)
}

test "the listener calls a boom in the very photograph in which it arrives" {
  var paper = Coverage(Lake.at_sunrise())
  expect dots_near(paper.photo_at(2907), 480.0, 314.0, 1.0) == 0
  expect dots_near(paper.photo_at(2908), 480.0, 314.0, 1.0) >= 5
}

test "a finish photograph has the shore, the listener, and a dotted lane from each crack" {
  var paper = Coverage(Lake.at_sunrise()), picture = Photo()
  live_photo = paper.photo_at(3000)
  picture.expose_finish(paper.evidence(paper.desk.stories[0]) else panic("it has no photo"))
  for dots in [live_photo, picture.plate] {
    expect has_listener_at(dots, 400.0, 424.0)

    // This is a pine.
    expect dots_near(dots, 54.0, 256.0, 1.0) >= 5
  }

  // These are halfway to the cracks, which are at (141, 307) and (268, 512).
  for (x, y) in [(270.0, 365.0), (334.0, 468.0)] { expect dots_near(picture.plate, x, y, 1.0) > 0 }
}

// How strongly one wave's leading edge is drawn, in percent, going by the dots that differ from a
// photograph without its crack. A wave that can still count starts at 100, and tires to 85 if it's
// a ping, or to 50 if it's a boom. So a pale one is at most 42 or 25.
fn Comparison.strength_of(self, scene: Lake, number: Int, runner: Runner) -> Int {
  source = scene.cracks.first_where(crack => crack.number == number) else panic("it's gone")
  (dots, background) = (@dots, @background)
  (origin_x, origin_y) = camera.project(source.origin)
  var readings = List<Int>()
  for row in 0..dots.rows {
    for column in 0..dots.columns {
      (x, y) = (dots.dot_x(column, row), dots.dot_y(row))
      behind = camera.meters(source.wave(runner).front) - length(x - origin_x, (y - origin_y) / 0.6)
      change = dots.tone_at(x, y) - background.tone_at(x, y)
      if not (1.0 < behind < 6.5 and change > 0.0) { continue }
      most = (1.0 - background.tone_at(x, y)) * waves.darkening(runner, behind)
      readings.push((100.0 * change / most).round().to_int_clamped())
    }
  }

  readings.sorted().get(readings.size / 2) else panic("the wave doesn't show at all")
}

fn Coverage.strength_at(edit self, time: Int, number: Int, runner: Runner) -> Int {
  run_until(edit self, time)
  var picture = Photo()
  picture.compare_live(@scene, @desk, number).strength_of(@scene, number, runner)
}

fn Coverage.last_heard(self, runner: Runner) -> Int {
  since_opening(@desk.latest(runner)?.time else panic("none has arrived"))
}

test "two finished waves that the listener outran are pale as they come again, and don't count" {
  set_time_limit(2m)
  var paper = Coverage(Lake.at_sunrise())
  run_until(edit paper, 3000)
  paper.call_listener(Point.in_meters(550, 300))
  for time in [3100, 3300, 3453, 3577] {
    expect paper.strength_at(time, 4, :ping) <= 42
    expect paper.strength_at(time, 3, :boom) <= 25
  }

  expect paper.strength_at(5140, 5, :ping) >= 85
  expect Runner.all.map(runner => paper.last_heard(runner)) == [5140, 2908]
  run_until(edit paper, 9000)
  expect paper.desk.score == results.Score { booms: 1 }
}

test "a ping fades after it has arrived, and its boom races on at full strength" {
  set_time_limit(2m)
  var paper = Coverage(Lake.at_sunrise())
  expect [4584, 4680].map(time => paper.strength_at(time, 5, :ping)) == [98, 98]
  expect paper.last_heard(:ping) == 4584
  expect paper.strength_at(5200, 5, :ping) <= 42
  expect [5200, 5580].map(time => paper.strength_at(time, 5, :boom)) == [97, 94]
  expect paper.last_heard(:boom) == 5580
}

test "a finish photograph has its rivals at full strength, long after they've finished" {
  var paper = Coverage(Lake.at_sunrise()), picture = Photo()
  run_until(edit paper, 10_000)
  evidence = paper.evidence(paper.desk.stories.reversed()[0]) else panic("it has no photo")
  finish = evidence.story.finish
  strengths = [finish.first, finish.second].map(run => {
    picture.compare_finish(evidence, run.crack).strength_of(evidence.lake, run.crack, run.runner)
  })

  // The boom has tired over 324 m, and the ping over 180 m.
  expect strengths == [66, 96]
}

test "each centimeter of ice adds ink to a photograph, and takes nothing from the waves" {
  set_time_limit(2m)
  var paper = Coverage(Lake.at_sunrise()), picture = Photo()
  run_until(edit paper, 3000)
  var evidence = paper.evidence(paper.desk.stories[0]) else panic("it has no photo")
  is_live = each(true, false)
  var prints = List<Plate>()
  for thickness in 10..=40 {
    evidence.lake.thickness = thickness
    if is_live {
      picture.expose(evidence.lake, paper.desk)
    } else {
      picture.expose_finish(evidence)
    }

    prints.push(picture.plate)
  }

  for step in 1..prints.size {
    (thinner, thicker) = (prints[step - 1], prints[step])
    var added = 0.0
    for row in 0..thinner.rows {
      for column in 0..thinner.columns {
        (x, y) = (thinner.dot_x(column, row), thinner.dot_y(row))
        change = thicker.tone_at(x, y) - thinner.tone_at(x, y)
        added += change
        if course.meters_outside(x, camera.depth_at(y)) <= 10.0 { expect change == 0.0 }
      }
    }

    expect added > 5.0
  }
}

test "on a crowded lake, a tip's mark is a black ring between white ones, and hides no arrival" {
  set_time_limit(3m)
  var paper = Coverage(Lake(1, Sun.above(0), 10, Point.in_meters(400, 300)))
  var picture = Photo(), luck = random.new(1), seen = 0
  for time in 0..20_000 {
    if time % 500 == 0 { paper.push_sun(Sun.above(luck.below(960 * meter))) }
    for arrival in paper.tick() {
      // The listener is on the mark, or crossing its ring.
      spot = Point.in_meters(400 + 20 * (seen % 4), 300)
      compared = picture.compare_live(paper.scene, paper.desk, arrival.crack, tipped: spot)
      expect compared.trace_of(arrival).inked_on_crest >= 3

      picture.expose(paper.scene, paper.desk, tipped: Point.in_meters(700, 300))
      for step in 0..24 {
        (across, down) = ((0.26 * F64(step)).cos(), (0.26 * F64(step)).sin())
        expect picture.plate.tone_at(700.0 + 43.0 * across, 424.0 + 43.0 * down) > 0.9
      }

      for side in [-1.0, 1.0] {
        expect picture.plate.tone_at(700.0, 424.0 + 27.0 * side) < 0.1
        expect picture.plate.tone_at(700.0, 424.0 + 53.0 * side) < 0.1
      }

      seen += 1
    }
  }

  expect seen > 40
}

test "when the whole lake is fired in one pause, each wave is called and each photo has its winner" {
  set_time_limit(3m)
  var paper = Coverage(Lake.at_sunrise()), picture = Photo(), luck = random.new(1)
  paper.set_thickness(10)

  // Throwing the sun about strains the ice much faster than the starter can fire it.
  for time in 0..30_000 {
    if time % 50 == 0 { paper.push_sun(Sun.above(luck.below(960 * meter))) }
    _ = paper.tick()
  }

  earlier = paper.scene.cracks.size
  for x in 0..=960 by 20 {
    paper.push_sun(Sun.above(x * meter))
    for cross in paper.scene.crosses() { paper.fire_by_hand(cross) }
  }

  volley = paper.scene.cracks[earlier..].map(crack => crack.number)
  expect volley.size > 90
  var heard = List<Arrival>()
  for time in 0..12_000 {
    heard.append(paper.tick())
    if time % 500 != 0 { continue }
    for story in paper.desk.stories {
      expect_winner_at_the_skate(edit picture, paper.evidence(story) else panic("it has no photo"))
    }
  }

  for number in volley {
    expect heard.filter(run => run.crack == number).map(run => run.runner) == [:ping, :boom]
  }
}
