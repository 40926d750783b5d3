// Works out a distance by the haversine formula and the law of cosines, as the code doesn't.
fn range_to(station: Place, source: Place, depth: F64) -> Range {
  (from, to) = (station.latitude.to_radians(), source.latitude.to_radians())
  across = (station.longitude - source.longitude).to_radians()
  haversine =
    ((to - from) / 2.0).sin().powi(2) + from.cos() * to.cos() * (across / 2.0).sin().powi(2)
  Range { station, km: (depth * depth + 4.0 * 6371.0 * (6371.0 - depth) * haversine).sqrt() }
}

fn km_missed_by(stations: [(F64, F64)], latitude: F64, longitude: F64, depth: F64) -> F64 {
  source = Place { latitude, longitude }
  ranges = stations.map(
    ((north, east)) => range_to(Place { latitude: north, longitude: east }, source, depth)
  )
  range_to(fits(ranges, depth)[0].place, source, 0.0).km
}

const chile: [(F64, F64)] = [(-30.84, -70.69), (-33.02, -71.64), (-30.67, -71.63)]

test "a source is found from three stations, onshore or far offshore" (
  north: u8,
  east: u8,
  depth: u8,
) {
  expect km_missed_by(chile, -35.0 + F64(north) / 32.0, -75.0 + F64(east) / 32.0, F64(depth)) < 1.0
}

test "a source at a station is found" { expect km_missed_by(chile, -30.84, -70.69, 0.0) < 1.0 }

test "the date line and the pole are ordinary places" {
  expect km_missed_by([(-17.0, 179.5), (-18.0, -179.0), (-16.0, -179.5)], -17.2, 179.9, 25.0) < 1.0
  expect km_missed_by([(-90.0, 0.0), (-89.0, 120.0), (-89.0, -100.0)], -89.7, 10.0, 25.0) < 1.0
}

test "distances that can't all be true still give a real place" (rows: List<(i8, i8, u16)>) {
  ranges = (rows + [(0, 0, 0)]).map(row => Range {
    station: Place { latitude: F64(row.0 % 91), longitude: F64(row.1) },
    km: F64(row.2),
  })

  for fit in fits(ranges, 0.0) {
    expect fit.place.latitude.abs() <= 90.0 and fit.place.longitude.abs() <= 180.0
    expect fit.misfit >= 0.0
  }
}
