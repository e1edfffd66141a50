// The runners, as rings in the ice. Each ring's leading edge is drawn at the very `front` that the
// rules time it by.
import math { tau }
import ../rules/course { distance }
import ../rules/crack { Crack, Wave }
import ../rules/ice { Runner }
import ../rules/lake { Lake }
import ../rules/proofs/logbook { has_finished }
import ./camera
import ./plate { Plate, Ring, mix, ramp }

// In meters. A ping's ripples are as fine as the screen of dots can show.
table wavelength(runner: Runner) -> F64 {
  :ping => 15.0
  :boom => 62.0
}

table train_length(runner: Runner) -> F64 {
  :ping => 60.0
  :boom => 105.0
}

// How much darker a wave makes the ice, this many meters behind its front. It leads with its
// darkest crest, and lightens the ice between crests.
pub fn darkening(runner: Runner, behind: F64) -> F64 {
  if behind <= 0.0 or behind >= train_length(runner) { return 0.0 }
  swing = (tau * behind / wavelength(runner)).sin()
  fade = 1.0 - behind / train_length(runner)
  match runner {
    :ping => fade * if swing > 0.0 { 0.95 * swing } else { 0.3 * swing }
    // The square root fattens a swell, so that its edge shows as soon as it arrives.
    :boom => fade * if swing > 0.0 { 0.72 * swing.sqrt() } else { 0.22 * swing }
  }
}

// A wave tires as it spreads, but one that can still count is never fainter than this.
table tired_strength(runner: Runner) -> F64 {
  :ping => 0.85
  :boom => 0.5
}

table pale_strength(runner: Runner) -> F64 {
  :ping => 0.35
  :boom => 0.23
}

// In milliseconds since the wave came home.
const fade_start = 150.0
const fade_end = 500.0

fn strength_of(wave: Wave, runner: Runner) -> F64 {
  full = mix(1.0, tired_strength(runner), ramp(camera.meters(wave.front), 0.0, 520.0))
  if not wave.is_home { return full }
  if wave.is_outrun { return pale_strength(runner) }
  mix(full, pale_strength(runner), ramp(F64(wave.time_home), fade_start, fade_end))
}

// The proofs' own figure for the faintest unfinished wave, less a little for rounding.
spec fn least_while_racing(runner: Runner) -> F64 {
  if runner == :ping { 0.849 } else { 0.499 }
}

// This goes by the lake's log of arrivals and by where the listener is, whatever a wave has noted.
pub proof fn only_finished_waves_are_pale(lake: Lake, crack: Crack, runner: Runner) {
  require lake.cracks.has(crack)

  spec strength = strength_of(crack.wave(runner), runner)
  spec is_pale = 0.2 <= strength <= least_while_racing(runner) / 2.0
  claim if not has_finished(lake.heard, crack.number, runner) {
    strength >= least_while_racing(runner)
  } else if crack.wave(runner).front < distance(crack.origin, lake.listener.at) {
    is_pale
  }
}

// In meters. This is all of a ping's first crest. If it were all of a boom's, that would bury the
// ripples that cross it.
const edge_width = 7.5

type Part = wake | leading_edge

// A trough lightens whatever is under it. So the leading edges, which the results are timed by, go
// on last, where no other wave can wipe them out.
pub fn paint(edit plate: Plate, cracks: [Crack], is_shown: fn(Crack, Runner) -> Bool) {
  for part in [Part.wake, Part.leading_edge] {
    for runner in [Runner.boom, Runner.ping] {
      for crack in cracks {
        if is_shown(crack, runner) { paint_part(edit plate, crack, runner, part) }
      }
    }
  }
}

fn paint_part(edit plate: Plate, crack: Crack, runner: Runner, part: Part) {
  (x, y) = camera.project(crack.origin)
  front = camera.meters(crack.wave(runner).front)
  strength = strength_of(crack.wave(runner), runner)
  (inner, outer) = match part {
    :wake => (front - train_length(runner), front - edge_width)
    :leading_edge => (front - edge_width, front)
  }

  ring = Ring { x, y, inner, outer, squash: camera.foreshortening }
  plate.shade_ring(ring, camera.far_shore, (radius, tone) => {
    change = strength * darkening(runner, front - radius)

    // Crossing crests don't add up to solid black, so a ping still shows as it overtakes a boom.
    if change > 0.0 { mix(tone, 1.0, change) } else { tone * (1.0 + 3.0 * change) }
  })
}
