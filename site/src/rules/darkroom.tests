import ./course { Point, distance }
import ./judge { Arrival }
import ./results { Results }

// How many millimeters this runner still has to go.
fn short_by(lake: Lake, run: Arrival) -> Int {
  source = lake.cracks.first_where(crack => crack.number == run.crack) else panic("it's gone")
  distance(run.origin, lake.listener.at) - source.wave(run.runner).front
}

test "each story's negative has the winner at the listener and the loser short, even on the move" {
  var scene = Lake.at_sunrise(), desk = Results(), darkroom = Darkroom()
  for time in 0..60_000 {
    if time % 1700 == 0 { scene.call_listener(Point.in_meters(time % 930, time % 530)) }
    arrivals = scene.tick()
    if arrivals.is_empty() { continue }
    for arrival in arrivals { _ = desk.record(arrival, 0) }
    darkroom.keep(scene, desk.stories)
    for story in desk.stories {
      evidence = darkroom.evidence(story) else panic("a story has no negative")
      expect -1300 <= short_by(evidence.lake, story.finish.first) <= 0
      expect (short_by(evidence.lake, story.finish.second) > 0) == (story.finish.margin() > 0)
    }
  }

  expect desk.score.total() > 10 and darkroom.negatives.size < 12
}
