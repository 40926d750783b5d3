// One station's reading of an earthquake, and the starting time that it implies.
import time

// Codes are kept in capitals, so that "co03" and "CO03" are one station.
pub type Station = Text where not it.is_empty() and it.bytes.all(is_code_byte)
pub type Latitude = F64 where -90.0 <= it <= 90.0
pub type Longitude = F64 where -180.0 <= it <= 180.0

pub type Ratio = Decimal(3)

// How many times faster the P wave travels than the S wave. Any rock is well inside this range.
pub type SpeedRatio = Ratio where 1.2 <= it <= 3.0

// Even across the whole Earth the S wave is only minutes behind, so a longer gap is a wrong date.
const max_gap = 1h

// The start of the year 1. Before that, an implied time might be too early to write.
const earliest_arrival = Moment.from_ms(-62_135_596_800_000)

// The fast wave is P, and the slower one is S.
pub data Reading {
  station: Station,
  latitude: Latitude,
  longitude: Longitude,
  p_time: Moment,
  s_time: Moment?,  // A reading that has one is full, and the others are P-only.
}
  where earliest_arrival <= p_time
    and if s_time is some(s_arrival) {
      p_time < s_arrival and s_arrival - p_time <= max_gap
    } else {
      true
    }

pub table Flaw  | message: Str {
  station       | "a station's code must be ASCII, with no spaces"
  latitude      | "the latitude must be a number from -90 to 90"
  longitude     | "the longitude must be a number from -180 to 180"
  p_time        | "the P time must look like 2027-01-05T03:14:07.25Z"
  s_time        | "the S time must look like 2027-01-05T03:14:07.25Z"
  s_not_after_p | "the S wave must arrive after the P wave"
  gap_too_long  | "the S wave is over an hour behind the P wave"
}

fn is_code_byte(byte: u8) -> Bool { byte is '!'..='~' and byte is not 'a'..='z' }

// A time with no offset is in UTC, as seismologists write it.
fn parse_time(text: Str) -> Moment? {
  moment = try (time.parse(text) else time.parse("{text}Z"))
  if moment < earliest_arrival { none } else { moment }
}

fn parse_s_time(text: Str, p_arrival: Moment) -> Moment {
  s_arrival = parse_time(text) else fail Flaw.s_time
  if s_arrival <= p_arrival { fail Flaw.s_not_after_p }
  if s_arrival - p_arrival > max_gap { fail Flaw.gap_too_long }
  s_arrival
}

pub fn parse(station: Str, latitude: Str, longitude: Str, p_time: Str, s_time: Str?) -> Reading {
  code = Station.of(station.upper_ascii()) else fail Flaw.station
  north = Latitude.of(latitude.to_float() else fail Flaw.latitude) else fail Flaw.latitude
  east = Longitude.of(longitude.to_float() else fail Flaw.longitude) else fail Flaw.longitude
  p_arrival = parse_time(p_time) else fail Flaw.p_time
  s_arrival = if s_time is some(text) { some(parse_s_time(text, p_arrival)) } else { none }

  Reading { station: code, latitude: north, longitude: east, p_time: p_arrival, s_time: s_arrival }
}

pub fn Reading.is_full(self) -> Bool { @s_time is not none }

pub fn Reading.gap(self) -> Duration? { (try @s_time) - @p_time }

// When the earthquake began, by this reading alone. A P-only reading can't say.
pub fn Reading.implied_time(self, ratio: SpeedRatio) -> Moment? {
  claim (result is not none) == @is_full()

  // Both waves cover one path, so from that time the S wave took `ratio` times as long as the P
  // wave did. That's true of the answer, to within a microsecond.
  claim if result is some(began) and @s_time is some(s_time) {
    p_travel = @p_time.micros() - began.micros()
    gap = s_time.micros() - @p_time.micros()
    p_travel * ratio.units <= (p_travel + gap) * 1000
      and (p_travel + 1) * ratio.units > (p_travel + 1 + gap) * 1000
  }

  // An earthquake never begins after it's felt.
  claim if result is some(began) { began <= @p_time }

  @p_time - (try @gap()) * 1000 / (ratio.units - 1000)
}
