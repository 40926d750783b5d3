// The catalog: a row of CSV for each event, to plot on a map. It's never read back.
import csv
import time
import ./assumptions { Assumptions }
import ./board { Board }
import ./lanes { Lane }
import ./location
import ./trilaterate { Place }
import ./layouts

// The columns that begin with "other" have the second place.
const first_line =
  "event,began,latitude,longitude,misfit_km,other_latitude,other_longitude,stations,strays"

// Such as "-31.57". The sign is there just when the bulletin would have an S or a W.
fn degrees_text(degrees: F64) -> Text {
  "{if degrees < 0.0 { "-" } else { "" }}{degrees.abs().to_fixed(2)}"
}

fn place_cells(place: Place?) -> (Text, Text) {
  shown = place else return ("", "")
  (degrees_text(shown.latitude), degrees_text(shown.longitude))
}

fn cells(name: Str, lane: Lane, assumed: Assumptions) -> List<Text> {
  // There's no place or misfit unless three stations, at three sites, agree.
  claim result.size == 9
  claim location.has_three_agreeing(lane.full(), assumed)
    or every column in 2..7 { result[column].is_empty() }

  found = lane.location(assumed)
  (latitude, longitude) = place_cells(found?.place)
  (second_latitude, second_longitude) = place_cells(found?.second_place)
  [
    Text(name),
    lane.agreed_time().map(began => time.format_ms(began)) else "",
    latitude,
    longitude,
    found?.misfit.to_fixed(1) else "",
    second_latitude,
    second_longitude,
    "{lane.entries.size}",
    "{lane.stray_count(assumed)}",
  ]
}

pub fn write(current: Board, assumed: Assumptions) -> Text {
  // As in a bulletin, everything is worked out from this board, under these assumptions.
  claim before Lane.locate(_, used) { used == assumed }
  claim before layouts.group_and_locate(grouped, used) {
    identical(grouped, current) and used == assumed
  }

  var text = "{first_line}\n"
  for lane in layouts.group_and_locate(current, assumed).lanes {
    row = cells(current.event_names[lane.event], lane, assumed)
    csv.add_exact_row(edit text, row, ',', line_ending: :lf)
  }

  text
}

// No file that can be loaded has this first line, as it has no column for the station.
pub fn is_catalog(text: [u8]) -> Bool { text.cut('\n').0.trim() == first_line }
