// Finds the places on a round Earth that best fit some measured distances.
import math { tau }

const earth_radius = 6371.0

// Searches start in this many directions from the nearest station, on each ring around it.
const direction_count = 8

// The first ring is at least this far out, since right under a station no direction is around it.
const min_ring_km = 1.0

// The worse that even the best place fits, the further outside the first ring another hollow can
// lie. So wider rings are searched unless that ring's radius is at least this many times the best
// misfit. Then they'd find much the same, and only slow the keys down.
const radius_per_good_misfit = 20.0

// Each lies this many of those misfits outside the first ring. They're turned so that no two rings
// have a start in the same direction.
table WiderRing | misfits_out: F64 | turn: F64 {
  middle        | 2.0              | 1.0 / 3.0
  outer         | 4.0              | 2.0 / 3.0
}

// A search has arrived once it's this near the bottom of a hollow, in km. It gives up after this
// many steps.
const near_enough = 0.001
const max_steps = 100

// Misfits that are this close, in km, may differ only by rounding.
const rounding = 1e-10

// A curvature this small may be only rounding too, on ground that's really level.
const level = 1e-12

// In degrees.
pub data Place { latitude: F64, longitude: F64 }

// How far the source is from a station, in a straight line through the rock.
pub data Range { station: Place, km: F64 }

// `misfit` is the root mean square of the errors in the distances, in km. `is_local_best` says
// that the place fits better than those around it, which isn't so wherever a search gave up.
pub data Fit { place: Place, misfit: F64, is_local_best: Bool }

// In km from the Earth's center, which spares the poles and the date line any special care.
data Vector { x: F64, y: F64, z: F64 }

fn Vector.plus(self, other: Vector, scale: F64) -> Vector {
  Vector { x: @x + other.x * scale, y: @y + other.y * scale, z: @z + other.z * scale }
}

fn Vector.times(self, scale: F64) -> Vector {
  Vector { x: @x * scale, y: @y * scale, z: @z * scale }
}

fn Vector.dot(self, other: Vector) -> F64 { @x * other.x + @y * other.y + @z * other.z }

fn Vector.length(self) -> F64 { @dot(self).sqrt() }

fn Place.position(self, depth: F64) -> Vector {
  (north, east, radius) = (@latitude.to_radians(), @longitude.to_radians(), earth_radius - depth)
  Vector {
    x: radius * north.cos() * east.cos(),
    y: radius * north.cos() * east.sin(),
    z: radius * north.sin(),
  }
}

// The directions east and north from here.
fn Place.axes(self) -> (Vector, Vector) {
  (north, east) = (@latitude.to_radians(), @longitude.to_radians())
  (
    Vector { x: -east.sin(), y: east.cos(), z: 0.0 },
    Vector { x: -north.sin() * east.cos(), y: -north.sin() * east.sin(), z: north.cos() },
  )
}

// The place that's straight above or below a point.
fn Vector.place(self) -> Place {
  Place { latitude: @z.atan2(@x.hypot(@y)).to_degrees(), longitude: @y.atan2(@x).to_degrees() }
}

// In a straight line.
pub fn Place.km_to(self, other: Place) -> F64 {
  @position(0.0).plus(other.position(0.0), -1.0).length()
}

// The same, from a source at this depth below the place.
pub fn Place.km_from_depth(self, depth: F64, station: Place) -> F64 {
  @position(depth).plus(station.position(0.0), -1.0).length()
}

data Sphere { center: Vector, radius: F64 }

// A search moves outward from one station, the hub, and around it. If the stations are close
// together, the places that fit lie in a narrow valley that circles them. Straight steps would
// crawl along that, and these follow it.
data Terrain {
  spheres: List<Sphere>,
  // How far the source is from the Earth's center.
  radius: F64,
  // The directions at the hub.
  up: Vector,
  east: Vector,
  north: Vector,
}

// In km, or for a slope, by the km.
data Heading { outward: F64, around: F64 }

fn Heading.length(self) -> F64 { (@outward * @outward + @around * @around).sqrt() }

// A matrix of second derivatives.
data Curvature { outward: F64, mixed: F64, around: F64 }

// In the direction that curves upward least, which is the smaller eigenvalue.
fn Curvature.least(self) -> F64 {
  half_difference = (@outward - @around) / 2.0
  (@outward + @around) / 2.0 - (half_difference * half_difference + @mixed * @mixed).sqrt()
}

// A point that a search has tried. The slope and the curvature are those of half the sum of the
// squared errors.
data Probe {
  // In radians: how far it is from the hub, and in which direction.
  arc: F64,
  bearing: F64,
  source: Vector,
  // How far it is from the line between the hub and the Earth's center.
  axis_km: F64,
  misfit: F64,
  slope: Heading,
  curvature: Curvature,
}

fn Terrain.probe(self, arc: F64, bearing: F64) -> Probe {
  (arc_sin, arc_cos, bearing_sin, bearing_cos) =
    (arc.sin(), arc.cos(), bearing.sin(), bearing.cos())
  away = @north.times(bearing_cos).plus(@east, bearing_sin)
  above = @up.times(arc_cos).plus(away, arc_sin)
  outward = away.times(arc_cos).plus(@up, -arc_sin)
  around = @east.times(bearing_cos).plus(@north, -bearing_sin)
  source = above.times(@radius)

  var squares = 0.0, gradient = Vector { x: 0.0, y: 0.0, z: 0.0 }
  var curvature = Curvature { outward: 0.0, mixed: 0.0, around: 0.0 }
  for sphere in @spheres {
    ray = source.plus(sphere.center, -1.0)
    length = ray.length()
    squares += (length - sphere.radius).powi(2)
    if length == 0.0 { continue }  // On a station, its distance has no slope.

    direction = ray.times(1.0 / length)
    (ray_outward, ray_around) = (direction.dot(outward), direction.dot(around))
    share = sphere.radius / length
    gradient = gradient.plus(direction, length - sphere.radius)
    curvature.outward += share * ray_outward * ray_outward + 1.0 - share
    curvature.mixed += share * ray_outward * ray_around
    curvature.around += share * ray_around * ray_around + 1.0 - share
  }

  // That's the curvature along straight lines. Steps bend with the Earth, and around the hub.
  axis_km = @radius * arc_sin
  curvature.outward -= gradient.dot(above) / @radius
  curvature.mixed += gradient.dot(around) * arc_cos / axis_km
  curvature.around -= gradient.dot(away) / axis_km

  Probe {
    arc,
    bearing,
    source,
    axis_km,
    misfit: (squares / F64(@spheres.size)).sqrt(),
    slope: Heading { outward: gradient.dot(outward), around: gradient.dot(around) },
    curvature,
  }
}

fn Terrain.moved(self, from: Probe, step: Heading) -> Probe {
  @probe(from.arc + step.outward / @radius, from.bearing + step.around / from.axis_km)
}

// One step of Newton's method. More damping makes it shorter.
fn Probe.step(self, damping: F64) -> Heading {
  (outward, around) = (@curvature.outward + damping, @curvature.around + damping)
  determinant = outward * around - @curvature.mixed * @curvature.mixed
  Heading {
    outward: (@curvature.mixed * @slope.around - around * @slope.outward) / determinant,
    around: (@curvature.mixed * @slope.outward - outward * @slope.around) / determinant,
  }
}

// The step to the bottom of a hollow, if the misfit curves upward in every direction here and that
// bottom is within `reach`. It's undamped, since a damped step can be short on a slope too.
fn Probe.step_to_bottom(self, reach: F64) -> Heading? {
  step = @step(0.0)
  if @curvature.least() > level and step.length() < reach { step } else { none }
}

// A step downhill, of at most `reach`.
fn Probe.step_within(self, reach: F64) -> Heading {
  @step_to_bottom(reach) else @step(@slope.length() / reach - @curvature.least())
}

fn Probe.fit(self, is_local_best: Bool) -> Fit {
  Fit { place: @source.place(), misfit: @misfit, is_local_best }
}

// Starts `km` from the hub.
fn Terrain.descend(self, km: F64, bearing: F64) -> Fit {
  var best = @probe(km / @radius, bearing), reach = km / 4.0
  for _ in 0..max_steps {
    if best.step_to_bottom(near_enough) is some(last) {
      return @moved(best, last).fit(is_local_best: true)
    }

    step = best.step_within(reach)
    tried = @moved(best, step)
    if tried.misfit < best.misfit + rounding {
      best = tried
      reach = max(reach, step.length() * 2.0)
    } else {
      reach = step.length() / 4.0
    }
  }

  best.fit(is_local_best: false)
}

// Searches from all around the hub. `turn` is a fraction of the angle between two starts.
fn Terrain.descend_from_ring(self, km: F64, turn: F64) -> List<Fit> {
  List.filled_by(direction_count, at => @descend(km, tau * (F64(at) + turn) / F64(direction_count)))
}

// Where each search ended, best first, for a source at this depth. Several often end at one place.
pub fn fits(ranges: [Range], depth: F64) -> List<Fit> {
  require not ranges.is_empty()

  claim result.size >= direction_count

  nearest = ranges.min_by(range => range.km) else panic("there's a range")
  (east, north) = nearest.station.axes()
  terrain = Terrain {
    spheres: ranges.map(range => Sphere { center: range.station.position(0.0), radius: range.km }),
    radius: earth_radius - depth,
    up: nearest.station.position(0.0).times(1.0 / earth_radius),
    east,
    north,
  }

  km = max(nearest.km, min_ring_km)
  var found = terrain.descend_from_ring(km, turn: 0.0)
  misfit = found.min_by(fit => fit.misfit)?.misfit else panic("there's a start")
  if misfit > km / radius_per_good_misfit {
    for ring in WiderRing.all {
      found.append(terrain.descend_from_ring(km + ring.misfits_out * misfit, ring.turn))
    }
  }

  // The two sides of a line of stations fit alike, to a millimetre, and then the western is first.
  found.sorted_by(fit => ((fit.misfit * 1e6).round(), fit.place.longitude))
}
