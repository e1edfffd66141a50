// A printing plate: a fixed screen of dots, each with a tone from 0 for bare paper to 1 for black.
// Every picture is made by changing these tones, and nothing can move a dot.

// Rows are half a pitch apart, and every other one is shifted by half a pitch, which makes a
// newspaper's screen at 45 degrees.
pub type Plate {
  pub readonly width: F64,
  pub readonly height: F64,
  pub readonly pitch: F64,
  pub readonly columns: u16,
  pub readonly rows: u16,
  pub readonly tones: List<F64>,
  // How much of each dot has been painted over, for a plate that will be laid on another.
  cover: List<F64>,
}

pub data Area { left: F64, top: F64, right: F64, bottom: F64 }

pub fn Area.around(x: F64, y: F64, reach_x: F64, reach_y: F64) -> Area {
  Area { left: x - reach_x, top: y - reach_y, right: x + reach_x, bottom: y + reach_y }
}

pub fn Area.overlaps(self, other: Area) -> Bool {
  @left < other.right and other.left < @right and @top < other.bottom and other.top < @bottom
}

pub fn Plate.new(width: F64, height: F64, pitch: F64) -> Plate {
  columns = u16((width / pitch).ceil().to_int_clamped() + 1)
  rows = u16((2.0 * height / pitch).ceil().to_int_clamped() + 1)
  blank = List.filled(Int(columns) * rows, 0.0)
  Plate { width, height, pitch, columns, rows, tones: blank, cover: blank }
}

pub fn Plate.dot_x(self, column: u16, row: u16) -> F64 {
  (F64(column) + F64(row % 2) / 2.0) * @pitch
}

pub fn Plate.dot_y(self, row: u16) -> F64 { F64(row) * @pitch / 2.0 }

pub fn Plate.index(self, column: u16, row: u16) -> u32 { u32(row) * @columns + column }

// The tone of a dot that's nearest to this place.
pub fn Plate.tone_at(self, x: F64, y: F64) -> F64 {
  row = u16((2.0 * y / @pitch).round().to_int_clamped(0, @rows - 1))
  column = u16(((x - @dot_x(0, row)) / @pitch).round().to_int_clamped(0, @columns - 1))
  @tones[@index(column, row)]
}

pub fn Plate.band(self, top: F64, bottom: F64) -> Area {
  Area { left: 0.0, top, right: @width + @pitch, bottom }
}

// Gives each dot in the area a new tone, from its x, its y and the tone that it has.
pub fn Plate.shade(edit self, area: Area, new_tone: fn(F64, F64, F64) -> F64) {
  (first_row, end_row) = steps_between(area.top, area.bottom, @pitch / 2.0, @rows)
  (first_column, end_column) = steps_between(area.left, area.right, @pitch, @columns)
  for row in first_row..end_row {
    for column in first_column..end_column {
      index = @index(column, row)
      @tones[index] = new_tone(@dot_x(column, row), @dot_y(row), @tones[index])
    }
  }
}

// A band between two circles, which are squashed from top to bottom.
pub data Ring { x: F64, y: F64, inner: F64, outer: F64, squash: F64 }

// Gives each dot in the ring a new tone, from its radius and the tone that it has. A wide, thin
// ring has few of the dots in its area, so this is much quicker than `shade`.
pub fn Plate.shade_ring(edit self, ring: Ring, top: F64, new_tone: fn(F64, F64) -> F64) {
  (first_row, end_row) = steps_between(top, ring.y + ring.outer * ring.squash, @pitch / 2.0, @rows)
  for row in first_row..end_row {
    down = (@dot_y(row) - ring.y) / ring.squash
    (inner, outer) = (half_chord(ring.inner, down), half_chord(ring.outer, down))
    for (left, right) in [(-outer, -inner), (inner, outer)] {
      for column in @column_after(ring.x + left, row)..@column_after(ring.x + right, row) {
        index = @index(column, row)
        @tones[index] = new_tone(length(@dot_x(column, row) - ring.x, down), @tones[index])
      }
    }
  }
}

fn half_chord(radius: F64, from_center: F64) -> F64 {
  if from_center.abs() >= radius {
    0.0
  } else {
    (radius * radius - from_center * from_center).sqrt()
  }
}

// The first dot in the row that isn't to the left of x.
fn Plate.column_after(self, x: F64, row: u16) -> u16 {
  u16(((x - @dot_x(0, row)) / @pitch).ceil().to_int_clamped(0, @columns))
}

// Paints a shape that lies within the area. `outside` says how far a place is outside the shape.
// Dots on its edge get some of each tone, so a shape can move by less than a dot.
pub fn Plate.paint(edit self, area: Area, outside: fn(F64, F64) -> F64, tone: fn(F64, F64) -> F64) {
  edge = @pitch / 2.0
  (first_row, end_row) = steps_between(area.top, area.bottom, @pitch / 2.0, @rows)
  (first_column, end_column) = steps_between(area.left, area.right, @pitch, @columns)
  for row in first_row..end_row {
    for column in first_column..end_column {
      (x, y) = (@dot_x(column, row), @dot_y(row))
      share = min(0.5 - outside(x, y) / edge, 1.0)
      if share <= 0.0 { continue }
      index = @index(column, row)
      @tones[index] = mix(@tones[index], tone(x, y), share)
      @cover[index] = mix(@cover[index], 1.0, share)
    }
  }
}

// Lays on the painted parts of another plate of the same size.
pub fn Plate.overlay(edit self, top: Plate, opacity: F64 = 1.0) {
  for index, cover in top.cover {
    if cover > 0.0 {
      @tones[index] += opacity * (top.tones[index] - cover * @tones[index])
    }
  }
}

// The range of steps that covers low to high, out of `count` of them.
fn steps_between(low: F64, high: F64, step: F64, count: u16) -> (u16, u16) {
  first = (low / step - 0.5).floor().to_int_clamped(0, count)
  end = (high / step + 1.5).floor().to_int_clamped(0, count)
  (u16(first), u16(end))
}

pub fn mix(from: F64, to: F64, share: F64) -> F64 { from + (to - from) * share }

// Rises smoothly from 0 at `start` to 1 at `end`.
pub fn ramp(value: F64, start: F64, end: F64) -> F64 {
  share = ((value - start) / (end - start)).clamp(0.0, 1.0)
  share * share * (3.0 - 2.0 * share)
}

// This is much quicker than `hypot`, and runs for most dots in every frame.
pub fn length(x: F64, y: F64) -> F64 { (x * x + y * y).sqrt() }

test "an overlay hides only what it has painted, even if that's white" {
  var under = Plate(60.0, 60.0, 6.0), top = Plate(60.0, 60.0, 6.0)
  under.shade(under.band(0.0, 60.0), (_, _, _) => 0.5)
  top.paint(top.band(0.0, 30.0), (_, y) => y - 30.0, (_, _) => 0.0)
  under.overlay(top)
  expect [24.0, 30.0, 36.0].map(y => under.tone_at(30.0, y)) == [0.0, 0.25, 0.5]
}

test "a ring shades each of its dots once, and no others" (x: u8, y: u8, outer: u8, width: u8) {
  // The odd fractions keep every dot off the ring's very edge.
  ring = Ring {
    x: F64(x),
    y: F64(y),
    inner: F64(outer) - F64(width) + 0.0137,
    outer: F64(outer) + 0.0137,
    squash: 0.5,
  }

  var quick = Plate(120.0, 120.0, 6.0), plain = Plate(120.0, 120.0, 6.0)
  quick.shade_ring(ring, 0.0, (radius, tone) => tone + radius)
  plain.shade(plain.band(0.0, 120.0), (dot_x, dot_y, _) => {
    radius = length(dot_x - ring.x, 2.0 * (dot_y - ring.y))
    if ring.inner < radius < ring.outer { radius } else { 0.0 }
  })

  expect quick.tones == plain.tones
}
