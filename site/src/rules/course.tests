expect distance(Point.in_meters(100, 100), Point.in_meters(400, 500)) == 500 * meter
expect longest_run_from(Point.in_meters(100, 270)) == 820 * meter

test "a step goes straight toward its goal, and never past it" {
  (start, goal) = (Point.in_meters(400, 100), Point.in_meters(100, 500))
  expect start.toward(goal, 50 * meter) == Point.in_meters(370, 140)
  expect start.toward(goal, 501 * meter) == goal
  expect goal.toward(goal, 0) == goal
}

test "a place on the course is kept, and one ashore is moved to the nearest ice" {
  expect nearest_on_course(Point.in_meters(100, 300)) == Point.in_meters(100, 300)
  expect nearest_on_course(Point.in_meters(500, 900)) == Point.in_meters(500, 540)
  expect nearest_on_course(Point.in_meters(-70, 270)) == Point.in_meters(40, 270)
}

test "the nearest place on the course is on it" (point: Point) {
  nearest = nearest_on_course(point)
  expect meters_outside(F64(nearest.x) / 1000.0, F64(nearest.y) / 1000.0) < 0.002
}
