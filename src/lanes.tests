import ./board { Board, Listing }
import ./layouts { group_and_locate }
import ./samples { at, lane_of }

test "a stray doesn't drag the agreed time" {
  lane = lane_of([200, 60_000, 0, 100, -100])
  expect lane.agreed_time() == at(100) and lane.stray_count(Assumptions {}) == 1
}

test "an even mix of two earthquakes has the time of the first" {
  lane = lane_of([9000, 0, 9100, 100])
  expect lane.agreed_time() == at(100) and lane.stray_count(Assumptions {}) == 2
}

test "the tolerance includes its ends" {
  expect lane_of([-1500, 0, 1500]).stray_count(Assumptions {}) == 0
  expect lane_of([-1501, 0, 1501]).stray_count(Assumptions {}) == 2
  expect lane_of([0, 0]).stray_count(Assumptions { tolerance: 0 }) == 0
}

// Each lane that has a time, with its event's name, that time and its location.
fn times_and_places(listed: [Listing], assumed: Assumptions) -> List<(Text, Moment, Location?)> {
  current = Board.new(listed)
  group_and_locate(current, assumed).lanes
    .filter_map(
      lane => (current.event_names[lane.event], try lane.agreed_time(), lane.location(assumed))
    )
    .sorted_by(found => found.0)
}

test "a lane's time and location are what they'd be without its P-only readings" (
  rows: List<(u8, u8, u8, Bool)>,
  assumed: Assumptions,
) {
  // Stations often clash, and times often tie.
  listed = rows.map(((event, station, when, is_full)) => {
    measured = samples.implying("S{station % 8}", Int(when % 8) * 400)
    Listing {
      reading: Reading {
        ..measured,
        latitude: -31.0 + F64(station) / 256.0,
        longitude: -71.0 + F64(when) / 256.0,
        s_time: if is_full { measured.s_time } else { none },
      },
      event: "E{event % 2}",
    }
  })

  expect times_and_places(listed, assumed)
    == times_and_places(listed.filter(it => it.reading.is_full()), assumed)
}
