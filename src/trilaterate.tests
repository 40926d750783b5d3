import ./samples { km_through_rock }

fn km_missed_by(stations: [(F64, F64)], latitude: F64, longitude: F64, depth: F64) -> F64 {
  source = Place { latitude, longitude }
  ranges = stations.map(((north, east)) => {
    station = Place { latitude: north, longitude: east }
    Range { station, km: km_through_rock(source, depth, station) }
  })

  km_through_rock(source, 0.0, fits(ranges, depth)[0].place)
}

const chile: [(F64, F64)] = [(-30.84, -70.69), (-33.02, -71.64), (-30.67, -71.63)]

test "a source is found from three stations, onshore or far offshore" (
  north: u8,
  east: u8,
  depth: u8,
) {
  expect km_missed_by(chile, -35.0 + F64(north) / 32.0, -75.0 + F64(east) / 32.0, F64(depth)) < 1.0
}

test "a source at a station is found" { expect km_missed_by(chile, -30.84, -70.69, 0.0) < 1.0 }

test "the date line and the pole are ordinary places" {
  expect km_missed_by([(-17.0, 179.5), (-18.0, -179.0), (-16.0, -179.5)], -17.2, 179.9, 25.0) < 1.0
  expect km_missed_by([(-90.0, 0.0), (-89.0, 120.0), (-89.0, -100.0)], -89.7, 10.0, 25.0) < 1.0
}

test "distances that can't all be true still give a real place" (rows: List<(i8, i8, u16)>) {
  ranges = (rows + [(0, 0, 0)]).map(row => Range {
    station: Place { latitude: F64(row.0 % 91), longitude: F64(row.1) },
    km: F64(row.2),
  })

  for fit in fits(ranges, 0.0) {
    expect fit.place.latitude.abs() <= 90.0 and fit.place.longitude.abs() <= 180.0
    expect fit.misfit >= 0.0
  }
}
