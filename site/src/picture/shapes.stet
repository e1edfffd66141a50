// The simple shapes that everything in the pictures is built from.
import ./plate { Area, Plate, length }

// An x and a y in a picture.
pub type Spot = (F64, F64)

pub fn disc(edit plate: Plate, center: Spot, radius: F64, tone: F64) {
  line(edit plate, [center, center], 2.0 * radius, tone)
}

// A line through the spots, with round ends and corners.
pub fn line(edit plate: Plate, spots: [Spot], width: F64, tone: F64) {
  for index in 1..spots.size {
    (from, to) = (spots[index - 1], spots[index])
    area = area_between(from, to, width / 2.0)
    plate.paint(area, (x, y) => from_segment(x, y, from, to) - width / 2.0, (_, _) => tone)
  }
}

pub fn box(edit plate: Plate, center: Spot, width: F64, height: F64, tone: F64) {
  plate.paint(
    Area.around(center.0, center.1, width / 2.0, height / 2.0),
    (x, y) => max((x - center.0).abs() - width / 2.0, (y - center.1).abs() - height / 2.0),
    (_, _) => tone,
  )
}

// A triangle that points up.
pub fn peak(edit plate: Plate, tip: Spot, width: F64, height: F64, tone: F64) {
  slope = width / 2.0 / height
  plate.paint(
    Area.around(tip.0, tip.1 + height / 2.0, width / 2.0, height / 2.0),
    (x, y) => max(
      ((x - tip.0).abs() - (y - tip.1) * slope) / length(slope, 1.0),
      y - tip.1 - height,
    ),
    (_, _) => tone,
  )
}

// A circle's outline, squashed from top to bottom as if it lay on the ground.
pub fn hoop(edit plate: Plate, center: Spot, radius: F64, squash: F64, width: F64, tone: F64) {
  plate.paint(
    Area.around(center.0, center.1, radius + width, (radius + width) * squash),
    (x, y) => (length(x - center.0, (y - center.1) / squash) - radius).abs() - width / 2.0,
    (_, _) => tone,
  )
}

// One line of a figure, measured from the figure's own origin. A single spot makes a disc.
pub data Stroke { spots: List<Spot>, width: F64, tone: F64 }

pub fn Stroke.new(spots: [Spot], width: F64, tone: F64 = 1.0) -> Stroke {
  Stroke { spots: if spots.size == 1 { spots + spots } else { spots }, width, tone }
}

// A white outline lifts the figure off whatever is behind it, as a retoucher's brush would.
pub fn figure(edit plate: Plate, origin: Spot, strokes: [Stroke], outline: F64, scale: F64 = 1.0) {
  for is_outline in [true, false] {
    for stroke in strokes {
      spots = stroke.spots.map(((x, y)) => (origin.0 + x * scale, origin.1 + y * scale))
      (extra, tone) = if is_outline { (2.0 * outline, 0.0) } else { (0.0, stroke.tone) }
      line(edit plate, spots, stroke.width * scale + extra, tone)
    }
  }
}

// Whether a figure or its outline covers this spot, which is measured from its origin.
pub fn figure_covers(strokes: [Stroke], outline: F64, spot: Spot) -> Bool {
  strokes.any(stroke => (stroke.spots.size - 1).any_below(index => {
    gap = from_segment(spot.0, spot.1, stroke.spots[index], stroke.spots[index + 1])
    gap <= stroke.width / 2.0 + outline
  }))
}

fn area_between(a: Spot, b: Spot, margin: F64) -> Area {
  (reach_x, reach_y) = ((a.0 - b.0).abs() / 2.0 + margin, (a.1 - b.1).abs() / 2.0 + margin)
  Area.around((a.0 + b.0) / 2.0, (a.1 + b.1) / 2.0, reach_x, reach_y)
}

fn from_segment(x: F64, y: F64, from: Spot, to: Spot) -> F64 {
  (run, rise) = (to.0 - from.0, to.1 - from.1)
  along = ((x - from.0) * run + (y - from.1) * rise) / max(run * run + rise * rise, 0.001)
  share = along.clamp(0.0, 1.0)
  length(x - from.0 - run * share, y - from.1 - rise * share)
}

test "a figure is drawn at its origin, inside a white outline" {
  var picture = Plate(120.0, 120.0, 6.0)
  box(edit picture, (60.0, 60.0), 120.0, 120.0, 0.5)
  figure(edit picture, (60.0, 90.0), [Stroke([(0.0, 0.0), (0.0, -30.0)], 5.0)], 9.0, scale: 2.0)
  expect [60.0, 72.0, 84.0].map(x => picture.tone_at(x, 36.0)) == [1.0, 0.0, 0.5]
}
