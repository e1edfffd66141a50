// The spectators on the near bank, seen from behind.
import random
import ./plate { Plate }
import ./shapes { Stroke }

pub fn paint(edit land: Plate, edit luck: random.Rng) {
  for place in 0..22 {
    x = 10.0 + 44.0 * F64(place) + 12.0 * luck.float()

    // The bank rises toward the corners, where there's more room.
    from_middle = (x / 480.0 - 1.0).abs()
    rise = from_middle * from_middle * from_middle
    y = 646.0 - 14.0 * rise + 7.0 * luck.float()
    strokes = body() + hat(place) + gesture(place)
    shapes.figure(edit land, (x, y), strokes, 2.5, scale: 0.88 + 0.55 * rise)
  }
}

fn body() -> List<Stroke> {
  [
    Stroke([(-5.0, 14.0), (-5.0, -8.0), (5.0, -8.0), (5.0, 14.0)], 28.0),
    Stroke([(0.0, -32.0)], 21.0),
    Stroke([(-8.0, -22.0), (8.0, -22.0)], 4.0, tone: 0.3),
  ]
}

fn hat(place: Int) -> List<Stroke> {
  brim = Stroke([(-14.0, -38.0), (14.0, -40.0)], 5.0)
  match place % 3 {
    0 => [brim, Stroke([(-3.0, -45.0), (3.0, -45.0)], 13.0)]
    1 => [Stroke([(-5.0, -41.0), (5.0, -41.0)], 17.0, tone: 0.6)]
    else => [Stroke([(-7.0, -41.0), (14.0, -38.0)], 8.0)]
  }
}

fn gesture(place: Int) -> List<Stroke> {
  right_arm = Stroke([(12.0, -14.0), (23.0, -32.0), (22.0, -52.0)], 8.0)
  left_arm = Stroke([(-12.0, -14.0), (-23.0, -32.0), (-24.0, -52.0)], 8.0)
  pennant = Stroke(
    [(22.0, -52.0), (22.0, -88.0), (46.0, -80.0), (22.0, -72.0), (34.0, -80.0), (22.0, -82.0)],
    4.5,
  )
  match place {
    0 | 2 | 20 => [right_arm, pennant]
    5 | 13 | 18 => [left_arm, right_arm]
    9 | 16 => [left_arm]
    else => []
  }
}
