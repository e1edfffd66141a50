// The runners' names, lettered by hand so that they too are made of dots.
import ../rules/ice { Runner }
import ./plate { Plate }
import ./shapes { Spot, Stroke }

pub const height = 24.0

pub table width(runner: Runner) -> F64 {
  :ping => 64.0
  :boom => 99.0
}

type Letter = b | g | i | m | n | o | p

// Each letter is one line, six units tall.
fn path(letter: Letter) -> List<(Int, Int)> {
  match letter {
    :b => [(0, 3), (2, 3), (3, 2), (3, 1), (2, 0), (0, 0), (0, 6), (3, 6), (4, 5), (4, 4), (2, 3)]
    :g => [(3, 0), (1, 0), (0, 1), (0, 5), (1, 6), (3, 6), (3, 3), (2, 3)]
    :i => [(0, 0), (0, 6)]
    :m => [(0, 6), (0, 0), (2, 3), (4, 0), (4, 6)]
    :n => [(0, 6), (0, 0), (3, 6), (3, 0)]
    :o => [(1, 0), (3, 0), (4, 1), (4, 5), (3, 6), (1, 6), (0, 5), (0, 1), (1, 0)]
    :p => [(0, 6), (0, 0), (2, 0), (3, 1), (3, 2), (2, 3), (0, 3)]
  }
}

pub fn paint_name(edit plate: Plate, runner: Runner, top_left: Spot) {
  (letters, weight) = match runner {
    :ping => ([Letter.p, :i, :n, :g], 1.2)
    :boom => ([Letter.b, :o, :o, :m], 1.8)
  }

  var strokes = List<Stroke>(), left = 0.0
  for letter in letters {
    spots = path(letter).map(((x, y)) => (left + F64(x), F64(y)))
    left = (spots.map(spot => spot.0).max() else left) + weight + 1.1
    strokes.push(Stroke(spots, weight))
  }

  shapes.figure(edit plate, top_left, strokes, 6.0, scale: 4.0)
}
