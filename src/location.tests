import random
import ./board { Board, Listing }
import ./bulletin
import ./catalog
import ./readings_file
import ./samples { at, board_from, km_through_rock }
import ./screens { panel, screen_after }
import ./layouts

const source = Place { latitude: -31.5, longitude: -72.0 }

// What a station records of an earthquake below `source` that began at `ms`, if all is as assumed.
fn recorded(
  station: Str,
  latitude: F64,
  longitude: F64,
  ms: Int = 0,
  assumed: Assumptions = Assumptions {},
) -> Reading {
  km = km_through_rock(source, F64(assumed.depth), Place { latitude, longitude })
  travel = 1us * ((km / F64(assumed.p_speed.units) * 1e8).to_int() else panic("it's near"))
  Reading {
    station,
    latitude,
    longitude,
    p_time: at(ms) + travel,
    s_time: at(ms) + travel * assumed.ratio.units / 1000,
  }
}

fn located(readings: [Reading]) -> Location? {
  current = Board.new(readings.map(it => Listing { reading: it, event: "A" }))
  layouts.group_by_event(current, 1.75).lanes[0].location(Assumptions {})
}

fn two_stations() -> List<Reading> { [recorded("N", -30.7, -71.6), recorded("S", -32.6, -71.4)] }

fn catalog_row(readings: Str) -> Text {
  catalog.write(board_from(readings), Assumptions {}).lines()[1]
}

fn bulletin_of(readings: Str) -> Text { bulletin.write(board_from(readings), Assumptions {}) }

test "three stations give a location, and two don't" {
  found = located(two_stations() + [recorded("E", -31.4, -70.3)]) else panic("it has three")
  expect place_text(found.place) == "31.50S 72.00W"
    and found.misfit < 0.5
    and found.second_place is none
  expect located(two_stations()) is none
  expect located(two_stations()[..1]) is none
}

test "a source is found at any depth and in any rock, if those are what's assumed" (
  given: Assumptions,
) {
  assumed = Assumptions { ..given, tolerance: 0.01 }
  current = Board.new([
    Listing { reading: recorded("N", -30.7, -71.6, assumed: assumed), event: "A" },
    Listing { reading: recorded("S", -32.6, -71.4, assumed: assumed), event: "A" },
    Listing { reading: recorded("E", -31.4, -70.3, assumed: assumed), event: "A" },
  ])

  found = layouts.group_by_event(current, assumed.ratio).lanes[0].location(assumed)
    else panic("it has three")
  expect found.place.km_to(source) < 1.0 and found.misfit < 0.1
}

test "a P wave implies when it left the source, from anywhere on Earth and in any rock" (
  assumed: Assumptions,
  latitude: reading.Latitude,
  longitude: reading.Longitude,
) {
  found = Location { place: source, misfit: 0.0, second_place: none }
  measured = Reading {
    ..recorded("X", latitude, longitude, assumed: Assumptions { ..assumed, ratio: 1.2 }),
    s_time: none,
  }

  expect (found.implied_time(measured, at(9000), assumed) - at(0)).micros().abs() <= 2
}

test "a P-only reading doesn't count as a station" {
  expect located(two_stations() + [Reading { ..recorded("E", -31.4, -70.3), s_time: none }]) is none
}

test "a stray doesn't count as a station, or move the location" {
  stray = Reading { ..recorded("X", -31.5, -71.0, 9000), latitude: -25.0 }
  expect located(two_stations() + [stray]) is none
  found = located(two_stations() + [stray, recorded("E", -31.4, -70.3)]) else panic("it has three")
  expect place_text(found.place) == "31.50S 72.00W"
}

test "stations in a line give both sides of it" {
  found = located([
    recorded("A", -30.5, -71.0),
    recorded("B", -31.5, -71.0),
    recorded("C", -33.0, -71.0),
  ]) else panic("it has three")
  second_place = found.second_place else panic("either side fits")
  expect [place_text(found.place), place_text(second_place)].sorted()
    == ["31.50S 70.00W", "31.50S 72.00W"]
}

test "stations are one site just when their coordinates are equal as numbers" {
  (latitude, longitude, is_apart) =
    each((0.0, 0.0, false), (-0.0, -0.0, false), (1e-9, 0.0, true), (0.0, 1e-9, true))
  third = recorded("C", latitude, longitude)
  found = located([recorded("A", 0.0, 0.0), recorded("B", 1.0, 1.0), third])
  expect (found is not none) == is_apart
}

test "every reading that agrees is used, even from a site that has another" {
  at_three_sites = two_stations() + [recorded("E", -31.4, -70.3)]
  further = Reading { ..recorded("E2", -31.4, -70.0), longitude: -70.3 }
  found = located(at_three_sites + [further]) else panic("it has three")
  expect found.misfit > 5.0
}

test "a stray doesn't count as a site" {
  expect located(two_stations() + [recorded("N2", -30.7, -71.6), recorded("E", -31.4, -70.3, 9000)])
    is none
}

test "the misfit is the root mean square of the errors in the distances" {
  // The stations are within a metre of each other and 25 km above the source. Their readings say
  // 13, 19.5 and 19.5 km.
  rows = [("A", -31.5, 2000), ("B", -31.500001, 3000), ("C", -31.499999, 3000)]
  readings = rows.map(((station, latitude, ms)) => Reading {
    station,
    latitude,
    longitude: -72.0,
    p_time: at(ms),
    s_time: at(ms * 7 / 4),
  })

  found = located(readings) else panic("it has three")
  expect (found.misfit - ((12.0 * 12.0 + 2.0 * 5.5 * 5.5) / 3.0).sqrt()).abs() < 0.01
}

test "a second place is a separate place, whose misfit is at most half as large again, plus 2 km" {
  best = Fit { place: source, misfit: 4.0, is_local_best: true }
  (near, far) = (Place { ..source, latitude: -31.67 }, Place { ..source, latitude: -31.69 })
  expect can_be_second_place(Fit { place: far, misfit: 8.0, is_local_best: true }, best)
  expect not can_be_second_place(Fit { place: far, misfit: 8.1, is_local_best: true }, best)
  expect not can_be_second_place(Fit { place: far, misfit: 4.0, is_local_best: false }, best)
  expect not can_be_second_place(Fit { place: near, misfit: 4.0, is_local_best: true }, best)
}

expect place_text(Place { latitude: 38.3, longitude: 142.369 }) == "38.30N 142.37E"

// What the screen, the bulletin and the catalog say of a location

test "three codes at one site agree, but give no location" {
  readings = """
    event,station,latitude,longitude,p_time,s_time
    A,CO01,-30,-71,2027-01-05T04:00:22.86Z,2027-01-05T04:00:40.01Z
    A,C.CO01,-30,-71,2027-01-05T04:00:22.86Z,2027-01-05T04:00:40.01Z
    A,CO01.HHZ,-30,-71,2027-01-05T04:00:22.86Z,2027-01-05T04:00:40.01Z
    """

  expect panel(screen_after("", readings), "A")[1..4]
    == ["✓ 3 stations agree", "No location until", "3 sites agree"]
  expect panel(screen_after("x", readings), "A")[2..4] == ["No location until", "3 stations agree"]
  expect catalog_row(readings) == "A,2027-01-05T03:59:59.993Z,,,,,,3,0"

  saved = bulletin_of(readings)
  expect saved.contains("  Location: none, as fewer than three sites agree\n")
  expect bulletin.parse(saved).listings == readings_file.parse(readings).listings
}

test "a third site gives a location, however the other two are written" {
  readings = """
    event,station,latitude,longitude,p_time,s_time
    A,CO01,-30,-71,2027-01-05T04:00:22.86Z,2027-01-05T04:00:40.01Z
    A,C.CO01,-30.00,-71.0,2027-01-05T04:00:22.86Z,2027-01-05T04:00:40.01Z
    A,M,-31,-71,2027-01-05T04:00:15.13Z,2027-01-05T04:00:26.48Z
    ,S,-32,-71,2027-01-05T04:00:22.80Z,2027-01-05T04:00:39.90Z
    A,E1,-31,-70.5,2027-01-05T04:00:22.30Z,
    """

  two_sites = panel(screen_after(each("", "gu"), readings), "A")
  expect two_sites[2..4] == ["No location until", "3 sites agree"]
  expect two_sites.has("E1 P unchecked")

  three_sites = panel(screen_after("g", readings), "A")
  expect three_sites[1] == "✓ 5 stations agree" and three_sites[4] == "misfit 0.1 km"
  expect [three_sites[2], three_sites[3].trim_prefix("or ")].sorted()
    == ["31.00S 70.00W", "31.00S 72.00W"]
}

test "a place on the way down to the best isn't shown, and nothing is suggested from it" {
  readings = """
    event,station,latitude,longitude,p_time,s_time
    A,S0,-30.94,-70.95,2027-01-05T04:00:44.78Z,2027-01-05T04:01:18.22Z
    A,S1,-30.98,-70.88,2027-01-05T04:00:44.59Z,2027-01-05T04:01:17.95Z
    A,S2,-30.92,-70.89,2027-01-05T04:00:45.47Z,2027-01-05T04:01:19.39Z
    ,VA03,-32.76,-70.55,2027-01-05T04:00:14.50Z,
    """

  screen = screen_after(each("", "g"), readings)
  expect panel(screen, "A")[1..4] == ["✓ 3 stations agree", "33.23S 72.41W", "misfit 0.2 km"]
  expect panel(screen, "Leftovers") == ["VA03 P 04:00:14.50"] and not screen.contains("Suggested")
  expect catalog_row(readings) == "A,2027-01-05T04:00:00.193Z,-33.23,-72.41,0.2,,,3,0"

  by_hand = panel(screen_after("\t l ", readings), "A")
  expect by_hand.any(row => row.starts_with("VA03 P -13.7") and row.ends_with("✗"))
}

test "a place on a gentle slope isn't a second place" {
  readings = """
    event,station,latitude,longitude,p_time,s_time
    A,CO06,-30.67,-71.63,2027-01-05T04:00:08.47Z,2027-01-05T04:00:14.90Z
    A,CO02,-31.20,-71.00,2027-01-05T04:00:09.25Z,2027-01-05T04:00:16.35Z
    A,CO03,-30.84,-70.69,2027-01-05T04:00:10.88Z,2027-01-05T04:00:18.94Z
    """

  expect bulletin_of(readings).contains("  Location: 30.99S 71.40W, misfit 7.6 km\n")
}

test "a second place is found where every misfit is large, and a P-only reading agrees with it" {
  readings = """
    event,station,latitude,longitude,p_time,s_time
    A,CO06,-30.67,-71.63,2027-01-05T04:00:12.60Z,2027-01-05T04:00:21.95Z
    A,CO03,-30.84,-70.69,2027-01-05T04:00:13.31Z,2027-01-05T04:00:23.12Z
    A,GO04,-30.17,-70.80,2027-01-05T04:00:13.54Z,2027-01-05T04:00:23.87Z
    A,CO02,-31.20,-71.00,2027-01-05T04:00:14.80Z,2027-01-05T04:00:25.91Z
    A,CO05,-29.92,-71.24,2027-01-05T04:00:14.86Z,2027-01-05T04:00:26.11Z
    A,CO01,-29.98,-70.09,2027-01-05T04:00:11.20Z,
    """

  screen = screen_after("", readings)
  rows = panel(screen, "A")
  expect rows[1..5] == ["✓ 6 stations agree", "30.56S 71.35W", "or 30.50S 70.47W", "misfit 23.9 km"]
  expect rows.any(row => row.starts_with("CO01 P +0.0") or row.starts_with("CO01 P -0.0"))
  expect screen.contains("│ 0 mixed")
  expect catalog_row(readings) == "A,2027-01-05T03:59:59.986Z,-30.56,-71.35,23.9,-30.50,-70.47,6,0"
}

test "of two mirrored places that are only 15 km apart, just the western is given" {
  readings = """
    event,station,latitude,longitude,p_time,s_time
    A,N,-30.5,-71.0,2027-01-05T04:00:11.00Z,2027-01-05T04:00:19.26Z
    A,M,-31.0,-71.0,2027-01-05T04:00:04.37Z,2027-01-05T04:00:07.64Z
    A,S,-31.5,-71.0,2027-01-05T04:00:07.92Z,2027-01-05T04:00:13.87Z
    """

  expect bulletin_of(readings).contains("  Location: 31.10S 71.08W, misfit 0.1 km\n")
  expect catalog_row(readings) == "A,2027-01-05T03:59:59.986Z,-31.10,-71.08,0.1,,,3,0"
  expect panel(screen_after("", readings), "A")[2..4] == ["31.10S 71.08W", "misfit 0.1 km"]
}

// The places that are found are judged below by a separate calculation.

// Up to `degrees` off in each direction.
fn somewhere_near(edit rng: random.Rng, center: Place, degrees: F64) -> Place {
  Place {
    latitude: center.latitude + degrees * (2.0 * rng.float() - 1.0),
    longitude: center.longitude + degrees * (2.0 * rng.float() - 1.0),
  }
}

// What these stations make of an earthquake, with errors of about `noise` km.
fn ranges_to(
  edit rng: random.Rng,
  stations: [Place],
  quake: Place,
  depth: F64,
  noise: F64,
) -> List<Range> {
  stations.map(station => Range {
    station,
    km: (km_through_rock(quake, depth, station) + noise * rng.normal()).abs(),
  })
}

fn misfit_at(place: Place, ranges: [Range]) -> F64 {
  squares = ranges.map(range => (km_through_rock(place, 25.0, range.station) - range.km).powi(2))
  (squares.sum() / F64(ranges.size)).sqrt()
}

// The least misfit on a circle around a place. A valley can be far narrower than any spacing of
// points on it, so this closes in on the lowest point of each arc.
fn least_misfit_around(center: Place, km: F64, ranges: [Range]) -> F64 {
  var least = F64.infinity()
  for arc in 0..12 {
    var low = F64(arc) * 30.0, high = low + 30.0
    for _ in 0..30 {
      (left, right) = (low * 0.51 + high * 0.49, low * 0.49 + high * 0.51)
      on_left = misfit_at(toward(center, left, km), ranges)
      on_right = misfit_at(toward(center, right, km), ranges)
      if on_left < on_right { high = right } else { low = left }
      least = min(least, min(on_left, on_right))
    }
  }

  least
}

fn toward(from: Place, bearing: F64, km: F64) -> Place {
  Place {
    latitude: from.latitude + km / 111.2 * bearing.to_radians().cos(),
    longitude: from.longitude
      + km / 111.2 * bearing.to_radians().sin() / from.latitude.to_radians().cos(),
  }
}

test "a second place fits better than the places around it, however the stations lie" (seed: u32) {
  var rng = random.new(seed)
  middle = Place { latitude: -31.0, longitude: -71.0 }

  // The stations are from hundreds of km apart to a few metres.
  for spread in [1.5, 0.5, 0.2, 0.05, 0.005, 0.0001] {
    for noise in [0.1, 1.0, 10.0] {
      stations = List.filled_by(rng.between(3, 6), _ => somewhere_near(edit rng, middle, spread))
      quake = somewhere_near(edit rng, middle, 2.5)
      depth = 5.0 + 115.0 * rng.float()
      ranges = ranges_to(edit rng, stations, quake, depth, noise)
      found = best_fit(ranges, 25)
      second = found.second_place else continue
      expect misfit_at(second, ranges) < least_misfit_around(second, 0.1, ranges)
      expect misfit_at(second, ranges) <= 1.5 * misfit_at(found.place, ranges) + 2.0
      expect km_through_rock(second, 0.0, found.place) > 20.0
    }
  }
}

// The places on a grid, of about 5 km, that fit better than their neighbors and than every place
// 5 km off. So each is within 5 km of the bottom of a hollow.
fn hollows_near(middle: Place, ranges: [Range]) -> List<Place> {
  side = 61
  grid = List.filled_by(side * side, at => Place {
    latitude: middle.latitude + F64(at / side - side / 2) * 0.05,
    longitude: middle.longitude + F64(at % side - side / 2) * 0.05,
  })

  misfits = grid.map(place => misfit_at(place, ranges))
  var hollows = List<Place>()
  for at in side..grid.size - side {
    if [at - side, at - 1, at + 1, at + side].all(next => misfits[at] < misfits[next])
        and misfits[at] < least_misfit_around(grid[at], 5.0, ranges) {
      hollows.push(grid[at])
    }
  }

  hollows
}

test "no place on a grid beats the first, or has a better right to be the second" (seed: u32) {
  var rng = random.new(seed)
  middle = Place { latitude: -31.0, longitude: -71.0 }

  // Distances that disagree, under stations on every side, leave several hollows.
  for noise in [1.0, 5.0, 10.0, 20.0, 30.0, 40.0, 50.0, 60.0] {
    stations = List.filled_by(rng.between(3, 7), _ => somewhere_near(edit rng, middle, 1.0))
    quake = somewhere_near(edit rng, middle, 1.0)
    depth = 5.0 + 115.0 * rng.float()
    ranges = ranges_to(edit rng, stations, quake, depth, noise)
    found = best_fit(ranges, 25)
    for hollow in hollows_near(middle, ranges) {
      misfit = misfit_at(hollow, ranges)
      expect found.misfit <= misfit + 1e-6
      if km_through_rock(hollow, 0.0, found.place) > 26.0 and misfit <= 1.5 * found.misfit + 2.0 {
        expect found.second_place is some(second) and misfit_at(second, ranges) <= misfit + 1e-6
      }
    }
  }
}

test "a second place is found even three times as far out as the nearest station says" {
  ranges = [
    (-31.8265, -71.1278, 61.93),
    (-30.1787, -70.802, 73.31),
    (-30.3183, -71.7266, 195.77),
    (-30.4094, -71.1304, 101.39),
    (-31.1938, -70.3775, 98.07),
    (-30.1321, -70.6351, 140.79),
    (-31.0867, -70.1356, 167.66),
  ].map(((latitude, longitude, km)) => Range { station: Place { latitude, longitude }, km })

  second = best_fit(ranges, 25).second_place else panic("there's a hollow to the northeast")
  expect second.km_to(Place { latitude: -30.6, longitude: -70.0 }) < 5.0
}

test "where a whole circle fits alike, no place on it is a second place" (drawn: [u8; 3]) {
  // These are three sites as numbers, but one spot on the ground.
  stations = each(
    [(-90.0, 0.0), (-90.0, 120.0), (-90.0, -100.0)],
    [(0.0, 180.0), (0.0, -180.0), (1e-15, 180.0)],
  )

  // Rounding once made a hollow of the second of these.
  distances: [u8; 3] = each(drawn, [97, 97, 96])
  ranges = List.filled_by(3, at => Range {
    station: Place { latitude: stations[at].0, longitude: stations[at].1 },
    km: F64(distances[at]),
  })

  expect best_fit(ranges, 25).second_place is none
}
