// Composes the photograph of the lake, from back to front.
import ../rules/ice { Runner }
import ../rules/lake { Lake }
import ./camera
import ./light
import ./plate { Plate }
import ./shore { Shore }
import ./waves

pub type Photo { pub readonly plate: Plate, land: Shore }

pub fn Photo.new() -> Photo { Photo { plate: camera.blank_plate(), land: Shore() } }

pub fn Photo.expose(edit self, lake: Lake) {
  light.paint_sky(edit @plate, lake.sun)
  light.paint_ice(edit @plate, lake.sun)
  for runner in [Runner.boom, Runner.ping] {
    for crack in lake.cracks { waves.paint(edit @plate, crack, runner) }
  }

  @land.lay_over(edit @plate, lake.sun)
}
