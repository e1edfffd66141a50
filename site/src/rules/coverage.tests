fn Coverage.run_until(edit self, time: Int) {
  while @scene.time < time { _ = @tick() }
}

test "a result has its photo even if the loser's crack fired after the winner had arrived" {
  var paper = Coverage(Lake.at_sunrise())

  // The third crack's boom gets here at 4.16 s, and the fourth crack fires 48.5 m off at 4.2 s.
  paper.call_listener(Point.in_meters(268, 495))
  paper.run_until(4201)
  paper.set_thickness(40)
  paper.run_until(4400)

  story = paper.desk.stories[0]
  expect (story.finish.first.time, story.finish.second.time) == (4160, 4336)
  photo = paper.evidence(story) else panic("the story has no photo")
  expect photo.lake.time == 4160 and photo.lake.cracks.map(crack => crack.number) == [1, 2, 3]
}
