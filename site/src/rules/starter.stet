// The starter decides where and when a crack fires. The ice is full of seams, which sunlight
// strains until they give.
import random
import ./course { Point, distance, meter }
import ./crack { clearance }
import ./ice { Thickness }
import ./sun { Percent, Sun }

// The milliseconds between the starter's inspections of the ice.
pub const inspection_interval = 50

const seam_spacing = 60

// At 20 cm, steady sunshine takes 40 seconds to strain a seam this far.
const breaking_strain = 80_000

// A seam gets its cross once it's under this strain, and is due to give within this many
// inspections. At the beam's dim edge, it can stay close to breaking for minutes.
const cross_strain = 76_000
const cross_lead_time = 100

// Sudden warmth strains the ice as much as this many inspections' worth of steady sun, so pushing
// the sun sets off a volley.
const shock = 70

// The inspections that it takes the starter to reload.
const reload_time = 8

// Each time a seam gives, it forms again somewhere near its home.
type Seam { home: Point, at: Point, strain: Int, warmth: Percent }

pub type Starter { seams: List<Seam>, luck: random.Rng, reload_left: Int = 0 }

pub fn Starter.new(seed: Int, sun: Sun) -> Starter {
  var luck = random.new(seed), seams = List<Seam>()
  for y in seam_spacing / 2..1000 by seam_spacing {
    for x in 0..1000 by seam_spacing {
      home = Point.in_meters(x, y)
      if course.nearest_on_course(home) != home { continue }
      at = somewhere_near(home, edit luck)
      seams.push(Seam { home, at, strain: luck.below(breaking_strain), warmth: sun.warmth(at) })
    }
  }

  Starter { seams, luck }
}

fn somewhere_near(home: Point, edit luck: random.Rng) -> Point {
  reach = seam_spacing / 2 * meter
  x = home.x + luck.between(-reach, reach)
  y = home.y + luck.between(-reach, reach)
  course.nearest_on_course(Point.clamped(x, y))
}

// Warms the ice for one interval, and returns the place where a crack fires, if one does.
pub fn Starter.inspect(edit self, sun: Sun, thickness: Thickness, listener: Point) -> Point? {
  claim if result is some(origin) {
    sun.warmth(origin) > 0 and distance(origin, listener) >= clearance
  }

  if not @warm(sun, thickness) { return none }
  @fire(sun, listener)
}

// An inspection as the proofs see it. To them, it's none if the inspection panics.
pub fn inspected(
  starter: Starter,
  sun: Sun,
  thickness: Thickness,
  listener: Point,
) -> (Starter, Point?)? {
  var later = starter
  origin = later.inspect(sun, thickness, listener)
  (later, origin)
}

// The part of an inspection that's the same wherever the listener is. Returns whether the starter
// has reloaded.
pub fn Starter.warm(edit self, sun: Sun, thickness: Thickness) -> Bool {
  for edit seam in @seams { seam.warm(sun.warmth(seam.at), thickness) }
  @reload_left = max(@reload_left - 1, 0)
  @reload_left == 0
}

spec fn Seam.is_waiting(self, sun: Sun, listener: Point) -> Bool {
  @strain >= breaking_strain and sun.warmth(@at) > 0 and distance(@at, listener) >= 32 * meter
}

pub fn Starter.fire(edit self, sun: Sun, listener: Point) -> Point? {
  // If any seam is waiting then one gives, and none is passed over for one under less strain.
  claim (result is none) == every seam in old @seams { not seam.is_waiting(sun, listener) }
  claim if result is some(origin) {
    any chosen in old @seams {
      chosen.at == origin and chosen.is_waiting(sun, listener) and every other in old @seams {
        if other.is_waiting(sun, listener) { other.strain <= chosen.strain }
      }
    }
  }

  index = try @pick(@overstrained(), sun, listener)
  @reload_left = reload_time
  @give_way(index)
}

// Cracks the ice under the cross at this place, and returns whether there was one. This is the
// reader's pistol, so it has nothing to do with the starter's reloading.
pub fn Starter.fire_by_hand(
  edit self,
  place: Point,
  sun: Sun,
  thickness: Thickness,
  listener: Point,
) -> Bool {
  claim result == (old self).crosses(sun, thickness, listener).has(place)
  claim @reload_left == old @reload_left and @seams.size == old @seams.size
  claim if not result { identical(self, old self) }

  // That one seam starts afresh and has no cross, and the rest of the ice is untouched.
  claim if result {
    any fired in 0..@seams.size {
      (old @seams)[fired].at == place
        and (old @seams)[fired].has_cross(sun, thickness, listener)
        and @seams[fired].strain == 0
        and not @seams[fired].has_cross(sun, thickness, listener)
        and every other in 0..@seams.size { other == fired or @seams[other] == (old @seams)[other] }
    }
  }

  index = @seams.find_where(seam => seam.at == place and seam.has_cross(sun, thickness, listener))
    else return false
  _ = @give_way(index)
  true
}

fn Starter.give_way(edit self, index: Int) -> Point {
  edit weakest = @seams[index]
  weakest.strain = 0
  replace(edit weakest.at, somewhere_near(weakest.home, edit @luck))
}

// The indexes of the seams that only shade, the listener or reloading can hold back.
pub fn Starter.overstrained(self) -> List<Int> {
  List
    .filled_by(@seams.size, index => index)
    .filter(index => @seams[index].strain >= breaking_strain)
}

// A pushed sun readies seams faster than the starter can fire, so they have to take turns.
pub fn Starter.pick(self, overstrained: [Int], sun: Sun, listener: Point) -> Int? {
  overstrained
    .filter(index => may_fire(@seams[index].at, sun, listener))
    .max_by(index => @seams[index].strain)
}

fn may_fire(place: Point, sun: Sun, listener: Point) -> Bool {
  sun.warmth(place) > 0 and distance(place, listener) >= clearance
}

fn Seam.warm(edit self, warmth: Percent, thickness: Thickness) {
  @strain += strain_from(warmth + shock * max(warmth - @warmth, 0), thickness)
  @warmth = warmth
}

// The thinnest ice gives twice as readily as the thickest.
fn strain_from(heat: Int, thickness: Thickness) -> Int { heat * 40 / (thickness + 20) }

// The places that are about to crack if nothing changes. The picture draws a cross at each, so that
// the reader can get there or fire it.
pub fn Starter.crosses(self, sun: Sun, thickness: Thickness, listener: Point) -> List<Point> {
  @seams.filter(seam => seam.has_cross(sun, thickness, listener)).map(seam => seam.at)
}

fn Seam.has_cross(self, sun: Sun, thickness: Thickness, listener: Point) -> Bool {
  to_come = cross_lead_time * strain_from(sun.warmth(@at), thickness)
  @strain >= cross_strain and @strain + to_come >= breaking_strain and may_fire(@at, sun, listener)
}
