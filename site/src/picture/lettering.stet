// The words in the picture, lettered by hand so that they too are made of dots.
import ../rules/ice { Runner }
import ./plate { Plate }
import ./shapes { Spot, Stroke }

pub const height = 24.0

pub table width(runner: Runner) -> F64 {
  :ping => 64.0
  :boom => 99.0
}

type Letter = b | g | i | m | n | o | p | t

// Each letter is one line, six units tall.
fn path(letter: Letter) -> List<(Int, Int)> {
  match letter {
    :b => [(0, 3), (2, 3), (3, 2), (3, 1), (2, 0), (0, 0), (0, 6), (3, 6), (4, 5), (4, 4), (2, 3)]
    :g => [(3, 0), (1, 0), (0, 1), (0, 5), (1, 6), (3, 6), (3, 3), (2, 3)]
    :i => [(0, 0), (0, 6)]
    :m => [(0, 6), (0, 0), (2, 3), (4, 0), (4, 6)]
    :n => [(0, 6), (0, 0), (3, 6), (3, 0)]
    :o => [(1, 0), (3, 0), (4, 1), (4, 5), (3, 6), (1, 6), (0, 5), (0, 1), (1, 0)]
    :p => [(0, 6), (0, 0), (2, 0), (3, 1), (3, 2), (2, 3), (0, 3)]
    :t => [(0, 0), (4, 0), (2, 0), (2, 6)]
  }
}

pub fn paint_name(edit plate: Plate, runner: Runner, top_left: Spot) {
  match runner {
    :ping => paint_word(edit plate, [:p, :i, :n, :g], 1.2, top_left)
    :boom => paint_word(edit plate, [:b, :o, :o, :m], 1.8, top_left)
  }
}

pub fn paint_tip(edit plate: Plate, center: Spot) {
  paint_word(edit plate, [:t, :i, :p], 1.5, (center.0 - 24.0, center.1 - height / 2.0))
}

fn paint_word(edit plate: Plate, letters: [Letter], weight: F64, top_left: Spot) {
  var strokes = List<Stroke>(), left = 0.0
  for letter in letters {
    spots = path(letter).map(((x, y)) => (left + F64(x), F64(y)))
    left = (spots.map(spot => spot.0).max() else left) + weight + 1.1
    strokes.push(Stroke(spots, weight))
  }

  shapes.figure(edit plate, top_left, strokes, 6.0, scale: 4.0)
}
