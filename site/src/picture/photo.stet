// Composes the photograph of the lake, from back to front.
import ../rules/ice { Runner }
import ../rules/lake { Lake }
import ../rules/results { Results }
import ./camera
import ./light
import ./plate { Plate }
import ./scars
import ./shore { Shore }
import ./skater
import ./waves

pub type Photo { pub readonly plate: Plate, land: Shore }

pub fn Photo.new() -> Photo { Photo { plate: camera.blank_plate(), land: Shore() } }

pub fn Photo.expose(edit self, lake: Lake, results: Results) {
  light.paint_sky(edit @plate, lake.sun)
  light.paint_ice(edit @plate, lake.sun)
  for runner in [Runner.boom, Runner.ping] {
    for crack in lake.cracks { waves.paint(edit @plate, crack, runner) }
  }

  for place in lake.starter.on_their_marks(lake.sun) {
    scars.paint_warning(edit @plate, place, lake.time)
  }

  for crack in lake.cracks { scars.paint_scar(edit @plate, crack) }
  @land.lay_over(edit @plate, lake.sun)
  for crack in lake.cracks { scars.paint_burst(edit @plate, crack) }
  skater.paint(edit @plate, lake.listener, results, lake.time)
}
