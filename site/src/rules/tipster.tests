import ./course { Point, distance }
import ./coverage { Coverage }
import ./fixtures { Move, Pause, now, run_until }
import ./rehearsal { works_by_hand }
import ./results { Score }
import ./sun { Sun }

fn Coverage.make(edit self, move: Move) {
  match move {
    :push_sun(x) => @push_sun(Sun.above(x))
    :set_ice(thickness) => @set_thickness(thickness)
    :drag(goal) => @call_listener(goal)
    :fire_every_cross => for cross in @scene.crosses() { @fire_by_hand(cross) }
  }
}

fn Coverage.next_offer(edit self, within: Int = 20_000) -> Tip {
  for _ in 0..within {
    if @tips.offer() is some(tip) { return tip }
    _ = @tick()
  }

  panic("no tip came")
}

// A tip is an upset that the listener will get within ten seconds. This works that out afresh.
fn expect_true_tip(scene: Lake, tip: Tip) {
  [boom_run, ping_run] = [tip.boom, tip.ping].map(run => {
    (F64(distance(run.start.origin, tip.spot)) / 1000.0).round()
  }) else panic("there are two runs")

  expect ping_run >= 1.5 * boom_run
  expect scene.time < tip.boom.time < tip.ping.time <= min(tip.boom.time + 200, scene.time + 10_000)
  expect works_by_hand(scene, tip)
}

test "left alone, tips come soon and often, each stays for two seconds, and the race is the same" {
  set_time_limit(2m)
  var paper = Coverage(Lake.at_sunrise()), shown: Tip? = none, since = 0, time_on_offer = 0
  var upsets = Set<Int>()
  for time in 1..=598_000 {
    _ = paper.tick()
    if paper.tips.offer() != shown {
      if shown is none {
        expect time - since <= if since == 0 { 3000 } else { 20_000 }
      }

      if shown is not none { expect time - since > 2000 }
      (shown, since) = (paper.tips.offer(), time)
    }

    if shown is not none { time_on_offer += 1 }
    if paper.desk.stories.first()?.finish is some(finish) and finish.winner() == :boom {
      if 2 * finish.second.distance() >= 3 * finish.first.distance() {
        _ = upsets.add(finish.first.time)
      }
    }
  }

  expect time_on_offer >= 300_000 and 600_000 - since <= 20_000
  expect paper.desk.score == Score { pings: 58, booms: 50, dead_heats: 1 } and upsets.size == 9
}

// The listener holds back a seam for much of this time, so each inspection can start a new future.
test "all through the first morning, the tip on offer works if the listener is sent by hand" {
  set_time_limit(3m)
  var paper = Coverage(Lake.at_sunrise())
  for time in 0..60_000 {
    if time % 47 == 0 and paper.tips.offer() is some(tip) { expect_true_tip(paper.scene, tip) }
    _ = paper.tick()
  }
}

test "whatever the reader has moved, a tip comes, and it works for just as long as it's offered" (
  seed: u8,
  moves: List<(Move, Pause)>,
  phase: u8,
) {
  set_time_limit(5m)
  var paper = Coverage(Lake(seed, Sun.at_minute(600), 20, Point.in_meters(300, 300)))
  for (move, pause) in moves[..min(moves.size, 8)] {
    run_until(edit paper, now(paper) + pause)
    paper.make(move)
  }

  // A move that changes nothing leaves an old offer standing.
  paper.push_sun(paper.scene.sun)

  // Thick ice under a low sun cracks too seldom to make an upset in every 20 s.
  tip = paper.next_offer(within: 120_000)
  var last_on_offer = paper.scene, life = 0
  while paper.tips.offer() == tip {
    if life % 401 == Int(phase) or life == 0 { expect_true_tip(paper.scene, tip) }
    last_on_offer = paper.scene
    _ = paper.tick()
    life += 1
  }

  expect_true_tip(last_on_offer, tip)
  expect not works_by_hand(paper.scene, tip)
  expect life > 2000
}

test "a change to the race withdraws the offer at once, and another comes" {
  var paper = Coverage(Lake.at_sunrise())
  _ = paper.next_offer()
  paper.make(
    each(
      Move.push_sun(700_000),
      Move.set_ice(21),
      Move.drag(Point.in_meters(401, 300)),
      Move.fire_every_cross,
    )
  )
  expect paper.tips.offer() is none
  tip = paper.next_offer()
  expect_true_tip(paper.scene, tip)
}

test "no tip is offered while the sun is held" {
  var paper = Coverage(Lake.at_sunrise())
  _ = paper.next_offer()
  paper.hold_sun(true)
  for _ in 0..20_000 {
    expect paper.tips.offer() is none
    _ = paper.tick()
  }

  paper.hold_sun(false)
  tip = paper.next_offer()
  expect_true_tip(paper.scene, tip)
}
