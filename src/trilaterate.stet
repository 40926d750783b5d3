// Finds the places on a round Earth that best fit some measured distances.
import math { tau }

const earth_radius = 6371.0

// A search starts in this many directions from the nearest station.
const start_count = 8

// A search stops at a step this short, in km, or after this many steps.
const shortest_step = 0.01
const max_steps = 100

// In degrees.
pub data Place { latitude: F64, longitude: F64 }

// How far the source is from a station, in a straight line through the rock.
pub data Range { station: Place, km: F64 }

// `misfit` is the root mean square of the errors in the distances, in km.
pub data Fit { place: Place, misfit: F64 }

// In km from the Earth's center, which spares the poles and the date line any special care.
data Vector { x: F64, y: F64, z: F64 }

fn Vector.plus(self, other: Vector, scale: F64) -> Vector {
  Vector { x: @x + other.x * scale, y: @y + other.y * scale, z: @z + other.z * scale }
}

fn Vector.dot(self, other: Vector) -> F64 { @x * other.x + @y * other.y + @z * other.z }

fn Vector.length(self) -> F64 { @dot(self).sqrt() }

fn Place.position(self, depth: F64) -> Vector {
  (north, east, radius) = (@latitude.to_radians(), @longitude.to_radians(), earth_radius - depth)
  Vector {
    x: radius * north.cos() * east.cos(),
    y: radius * north.cos() * east.sin(),
    z: radius * north.sin(),
  }
}

// The directions east and north from here.
fn Place.axes(self) -> (Vector, Vector) {
  (north, east) = (@latitude.to_radians(), @longitude.to_radians())
  (
    Vector { x: -east.sin(), y: east.cos(), z: 0.0 },
    Vector { x: -north.sin() * east.cos(), y: -north.sin() * east.sin(), z: north.cos() },
  )
}

fn Place.moved(self, east_km: F64, north_km: F64) -> Place {
  (east, north) = @axes()
  to = @position(0.0).plus(east, east_km).plus(north, north_km)
  Place {
    latitude: to.z.atan2((to.x * to.x + to.y * to.y).sqrt()).to_degrees(),
    longitude: to.y.atan2(to.x).to_degrees(),
  }
}

// In a straight line.
pub fn Place.km_to(self, other: Place) -> F64 {
  @position(0.0).plus(other.position(0.0), -1.0).length()
}

// The same, from a source at this depth below the place.
pub fn Place.km_from_depth(self, depth: F64, station: Place) -> F64 {
  @position(depth).plus(station.position(0.0), -1.0).length()
}

data Sphere { center: Vector, radius: F64 }

fn fit_at(place: Place, depth: F64, spheres: [Sphere]) -> Fit {
  source = place.position(depth)
  var total = 0.0
  for sphere in spheres {
    total += (source.plus(sphere.center, -1.0).length() - sphere.radius).powi(2)
  }

  Fit { place, misfit: (total / F64(spheres.size)).sqrt() }
}

// One Levenberg-Marquardt step, in km east and north. More damping makes it shorter.
fn step_from(place: Place, depth: F64, spheres: [Sphere], damping: F64) -> (F64, F64) {
  source = place.position(depth)
  (east, north) = place.axes()
  var east_east = damping, east_north = 0.0, north_north = damping
  var east_pull = 0.0, north_pull = 0.0
  for sphere in spheres {
    ray = source.plus(sphere.center, -1.0)
    length = ray.length()
    if length == 0.0 { continue }  // On a station, its distance has no slope.

    (east_slope, north_slope) = (ray.dot(east) / length, ray.dot(north) / length)
    east_east += east_slope * east_slope
    east_north += east_slope * north_slope
    north_north += north_slope * north_slope
    east_pull += east_slope * (sphere.radius - length)
    north_pull += north_slope * (sphere.radius - length)
  }

  determinant = east_east * north_north - east_north * east_north
  (
    (north_north * east_pull - east_north * north_pull) / determinant,
    (east_east * north_pull - east_north * east_pull) / determinant,
  )
}

fn descend(start: Place, depth: F64, spheres: [Sphere]) -> Fit {
  var best = fit_at(start, depth, spheres), damping = 0.1
  for _ in 0..max_steps {
    (east_km, north_km) = step_from(best.place, depth, spheres, damping)
    if east_km.abs() + north_km.abs() < shortest_step { break }

    tried = fit_at(best.place.moved(east_km, north_km), depth, spheres)
    if tried.misfit < best.misfit {
      best = tried
      damping /= 3.0
    } else {
      damping *= 4.0
    }
  }

  best
}

// Where each search ended, best first, for a source at this depth. Several often end at one place.
pub fn fits(ranges: [Range], depth: F64) -> List<Fit> {
  require not ranges.is_empty()

  claim result.size == start_count

  spheres = ranges.map(range => Sphere { center: range.station.position(0.0), radius: range.km })
  nearest = ranges.min_by(range => range.km) else panic("there's a range")
  found = List.filled_by(start_count, direction => {
    angle = tau * F64(direction) / F64(start_count)
    descend(
      nearest.station.moved(nearest.km * angle.sin(), nearest.km * angle.cos()),
      depth,
      spheres,
    )
  })

  found.sorted_by(fit => fit.misfit)
}
