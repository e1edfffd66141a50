import ./course { whole_meters }
import ./fixtures { lake_at, now, run_until, since_opening }
import ./rehearsal { tip_heard }
import ./results { Score }
import ./tipster { Status }

test "a result has its photo even if the loser's crack fired after the winner had arrived" {
  var paper = Coverage(Lake.at_sunrise())

  // The third crack's boom gets here at 2.16 s, and the fourth crack fires 48.5 m off at 2.2 s.
  paper.call_listener(Point.in_meters(268, 495))
  run_until(edit paper, 2201)
  paper.set_thickness(40)
  run_until(edit paper, 2400)

  story = paper.desk.stories[0]
  expect [story.finish.first.time, story.finish.second.time].map(since_opening) == [2160, 2336]
  photo = paper.evidence(story) else panic("the story has no photo")
  expect now(photo.lake) == 2160 and photo.lake.cracks.map(crack => crack.number) == [1, 2, 3]
}

// The paper at 1 s, just as the reader takes "Boom by 0.060 s" at (460 m, 170 m).
fn paper_with_tip_taken() -> Coverage {
  scene = lake_at(1000)
  tip = tip_heard(scene, Point.in_meters(460, 170), 8549, 8609)
  var paper = Coverage { ..Coverage(scene), tips: tipster.offering(tip, scene.time) }
  paper.take_tip()
  paper
}

fn numbers(stories: [Story]) -> List<Int> { stories.map(story => story.number) }

test "a taken tip is the only scoop, and stays in the margin with its photo" {
  var paper = paper_with_tip_taken()
  run_until(edit paper, 8608)
  expect paper.desk.score.scoops == 0 and paper.tips.taken() is not none
  expect paper.desk.stories.last()?.finish.margin() == 174
  run_until(edit paper, 8609)
  expect paper.desk.score.scoops == 1 and numbers(paper.desk.in_margin()) == [3, 2, 1]

  run_until(edit paper, 22_000)
  expect paper.desk.score == Score { pings: 3, booms: 6, scoops: 1 }
  expect numbers(paper.desk.in_margin()) == [9, 8, 7, 6, 5, 4, 3]
  expect numbers(paper.desk.in_margin().filter(story => story.is_scoop)) == [3]

  run_until(edit paper, 120_000)
  expect paper.evidence(paper.desk.in_margin()[6]) is some(photo) and now(photo.lake) == 8549
}

test "the next scoop takes the last one's place in the margin" {
  var paper = paper_with_tip_taken()
  run_until(edit paper, 22_000)
  while paper.desk.score.scoops < 2 {
    expect numbers(paper.desk.in_margin()).last() == 3
    paper.take_tip()
    _ = paper.tick()
  }

  expect paper.desk.in_margin() == paper.desk.stories and paper.desk.stories[0].is_scoop
}

test "a tip that's called off stays off, though the same upset comes" {
  var paper = paper_with_tip_taken()

  // The second is between the boom and the ping.
  time = each(3000, 8608)
  run_until(edit paper, time)
  reason = each(tipster.Reason.all)
  match reason {
    :ice_changed => for thickness in [21, 20] { paper.set_thickness(thickness) }
    :listener_sent => for y in [171, 170] { paper.call_listener(Point.in_meters(460, y)) }
    :sun_pushed => paper.push_sun(paper.scene.sun)
    :sun_held => for is_held in [true, false] { paper.hold_sun(is_held) }
    :pistol_fired => paper.fire_by_hand(paper.scene.crosses()[0])
    :switched_off => paper.switch_tips(false)
  }

  run_until(edit paper, now(paper) + 3999)
  expect paper.tips.status == Status.called_off(reason)
  paper.switch_tips(true)
  run_until(edit paper, 13_000)

  // The early shot does away with a result that would have come first.
  number = if reason == :pistol_fired and time == 3000 { 2 } else { 3 }
  expect paper.desk.stories.any(story => story.finish.margin() == 60 and story.number == number)
  expect paper.desk.score.scoops == 0 and not paper.desk.in_margin().any(story => story.is_scoop)
}

test "a touch that changes nothing doesn't call a tip off" {
  var paper = paper_with_tip_taken()
  run_until(edit paper, 3000)
  paper.set_thickness(20)
  paper.hold_sun(false)
  paper.call_listener(Point.in_meters(460, 170))
  paper.fire_by_hand(Point.in_meters(700, 300))
  paper.switch_tips(true)
  paper.take_tip()
  run_until(edit paper, 8609)
  expect paper.desk.score.scoops == 1
}

// Moves on to the last millisecond of the offer.
fn Coverage.dither(edit self) {
  var ahead = copy self
  while ahead.tips.offer() is not none { _ = ahead.tick() }
  run_until(edit self, now(ahead) - 1)
}

fn plain(stories: [Story]) -> List<Story> {
  stories.map(story => Story { ..story, is_scoop: false })
}

test "for ten minutes, each tip comes in, whether it's taken first thing or last, and fixes no race" {
  set_time_limit(3m)
  var paper = Coverage(Lake.at_sunrise()), by_hand = Coverage(Lake.at_sunrise()), fallen_due = 0
  by_hand.switch_tips(false)
  while now(paper) < 600_000 {
    expect paper.tick() == by_hand.tick() and paper.desk.score.scoops == fallen_due
    tip = paper.tips.offer() else continue
    if fallen_due % 2 == 1 { paper.dither() }
    run_until(edit by_hand, now(paper))
    paper.take_tip()
    by_hand.call_listener(tip.spot)
    while paper.scene.time < tip.ping.time {
      expect paper.tips.taken() == tip and paper.desk.score.scoops == fallen_due
      expect paper.tick() == by_hand.tick() and by_hand.tips.offer() is none
    }

    fallen_due += 1
    finish = paper.desk.latest_scoop?.finish else panic("there's no scoop")
    expect (finish.winner(), finish.margin(), finish.first.time)
      == (some(:boom), tip.margin(), tip.boom.time)
    expect paper.scene.cracks == by_hand.scene.cracks
    expect plain(paper.desk.stories) == by_hand.desk.stories
  }

  expect fallen_due > 30 and by_hand.desk.score == Score { ..paper.desk.score, scoops: 0 }
}

fn is_at(place: Point, x: Int, y: Int) -> Bool {
  (whole_meters(place.x), whole_meters(place.y)) == (x, y)
}

fn Coverage.fire_cross_at(edit self, x: Int, y: Int) {
  @fire_by_hand(@scene.crosses().first_where(cross => is_at(cross, x, y)) else panic("none"))
}

// When the crack at this place fired, and when each of its waves arrived.
fn times_from(arrivals: [Arrival], x: Int, y: Int) -> List<(Int, Int)> {
  arrivals
    .filter(arrival => is_at(arrival.origin, x, y))
    .map(arrival => (since_opening(arrival.fired_at), since_opening(arrival.time)))
}

test "a cross that's fired at 4.1 s races from then, and doesn't hold up the next crack" {
  var paper = Coverage(Lake.at_sunrise()), left_alone = Coverage(Lake.at_sunrise())
  expect times_from(run_until(edit left_alone, 7000), 242, 198) == [(5700, 6441)]

  run_until(edit paper, 4100)
  paper.fire_cross_at(242, 198)
  heard = run_until(edit paper, 5800)
  expect paper.scene.cracks.all(crack => now(paper) - crack.age != 5700)
  expect times_from(heard + run_until(edit paper, 7000), 242, 198) == [(4100, 4841), (4100, 6542)]
  expect times_from(heard, 305, 245)[0].0 == 4150
  third = paper.desk.stories.first_where(story => story.number == 3)?.finish else panic("no No. 3")
  expect (third.winner(), third.margin(), since_opening(third.second.time))
    == (some(:boom), 76, 4841)
}

test "several crosses can be fired in the same millisecond" {
  var paper = Coverage(Lake.at_sunrise())
  run_until(edit paper, 14_000)
  for (x, y) in [(457, 491), (456, 451), (343, 250)] { paper.fire_cross_at(x, y) }
  heard = run_until(edit paper, 14_800)
  expect times_from(heard, 457, 491) == [(14_000, 14_787)]
  expect times_from(heard, 456, 451) == [(14_000, 14_634)]
  expect times_from(heard, 343, 250) == [(14_000, 14_298)]
}

test "firing a tip's own crack too soon spoils its upset, so the tip is off" {
  var paper = paper_with_tip_taken()
  run_until(edit paper, 4000)
  expect paper.tips.taken() is some(tip) and is_at(tip.boom.start.origin, 242, 198)
  paper.fire_cross_at(242, 198)
  expect paper.tips.status == Status.called_off(:pistol_fired)
  expect run_until(edit paper, 9000).all(arrival => since_opening(arrival.time) != 8549)
  expect paper.desk.score.scoops == 0
}
