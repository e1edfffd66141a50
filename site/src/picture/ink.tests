type Width = u16 where 40 <= it <= 130

fn plate_of(tones: [u8]) -> Plate {
  var made = Plate(36.0, 24.0, 6.0), next = 0
  made.shade(made.band(0.0, 24.0), (_, _, _) => {
    next += 1
    if tones.is_empty() { 0.0 } else { F64(tones[next % tones.size]) / 100.0 }
  })

  made
}

fn printed(plates: [Plate], width: u16) -> List<u8> {
  var pixels = List.filled(Int(width) * Impression(plates[0], width).height * 4, u8(0))
  var previous: Impression? = none
  for next in plates {
    impression = Impression(next, width)
    impression.print(next, previous, edit pixels)
    previous = impression
  }

  pixels
}

test "a dot is round, stays on its spot, and grows with its tone" {
  // At ten pixels to a unit, there's a dot at (120, 120), and its neighbors are 42 pixels off.
  (percent, radius) = each((u8(25), 12.9), (u8(50), 18.2))
  pixels = printed([plate_of([percent])], 360)
  for y in 105..135 {
    for x in 105..135 {
      outside = length(F64(x) - 119.5, F64(y) - 119.5) - radius
      if outside.abs() > 0.6 {
        expect pixels[(y * 360 + x) * 4 + 3] == if outside < 0.0 { 255 } else { 0 }
      }
    }
  }
}

test "the only ink is black" (tones: List<u8>, width: Width) {
  expect printed([plate_of(tones)], width).chunks(4).all(pixel => pixel is [0, 0, 0, _])
}

test "a frame leaves no trace in the next" (before: List<u8>, after: List<u8>, width: Width) {
  expect printed([plate_of(before), plate_of(after)], width) == printed([plate_of(after)], width)
}

test "a dot that shrinks to nothing leaves no speck, even on a pixel between two dots" {
  (before, after) = (plate_of([43]), plate_of([43, 0]))
  expect printed([before, after], 40) == printed([after], 40)
  expect printed([before, plate_of([])], 40).all(byte => byte == 0)
}
