// Composes the photograph of the lake, from back to front.
import ../rules/course { Point }
import ../rules/darkroom { Evidence }
import ../rules/lake { Lake }
import ../rules/results { Results }
import ../rules/sun { Sun }
import ./camera
import ./clearing
import ./diagram
import ./light
import ./plate { Plate }
import ./scars
import ./shore { Shore }
import ./skater
import ./tip_mark
import ./waves

pub type Photo { pub readonly plate: Plate, land: Shore }

pub fn Photo.new() -> Photo { Photo { plate: camera.blank_plate(), land: Shore() } }

pub fn Photo.expose(edit self, lake: Lake, results: Results, tipped: Point? = none) {
  @paint_light(lake.sun)
  waves.paint(edit @plate, lake.cracks, (_, _) => true)
  for cross in lake.crosses() { scars.paint_cross(edit @plate, cross, lake.time) }

  for crack in lake.cracks { scars.paint_scar(edit @plate, crack) }
  @land.lay_over(edit @plate, lake.sun, lake.thickness)
  clearing.paint_outside(lake.listener.at, edit @plate, (edit dots) => {
    for crack in lake.cracks { scars.paint_burst(edit dots, crack) }
    if tipped is some(spot) { tip_mark.paint(edit dots, spot) }
  })

  skater.paint(edit @plate, lake.listener, results, lake.time)
}

// Every wave but the two in the result is retouched out.
pub fn Photo.expose_finish(edit self, evidence: Evidence) {
  (lake, finish) = (evidence.lake, evidence.story.finish)
  @paint_light(lake.sun)
  waves.paint(
    edit @plate,
    lake.cracks,
    (crack, runner) => crack.number == finish.arrival(runner).crack,
  )
  @land.lay_over(edit @plate, lake.sun, lake.thickness)
  diagram.paint(edit @plate, finish)
  skater.paint(edit @plate, lake.listener, Results(), lake.time)
}

fn Photo.paint_light(edit self, sun: Sun) {
  light.paint_sky(edit @plate, sun)
  light.paint_ice(edit @plate, sun)
}
