// A slow, plain version of the rules in SPEC.md and NOTES.md, for other tests to compare against.
// It calls none of the program's code, except to build the real board that it starts out as.
import ./assumptions { Assumptions }
import ./board { Board }
import ./lanes { Seconds, Tolerance }
import ./samples { board_of }

// What each reading implies, in ms. No two pairs are the same distance apart, so there's never a
// tie for the nearest or the widest, but any pair can be exactly the tolerance apart.
const times: [Int; 8] = [900, 0, 3200, 400, 2200, 100, 3400, 1500]

// With so few, they often clash.
const station_codes: [Str; 5] = ["VV", "WW", "XX", "YY", "ZZ"]
const event_names: [Str; 4] = ["", "A", "B", "C"]

// Any number will do for these, as they're taken modulo the number of choices.
pub data Start { rows: [(u8, u8); 8], tolerance: u8 }

fn Start.tolerance_ms(self) -> Int { Int(@tolerance % 36) * 100 }

pub fn Start.board(self) -> Board {
  board_of(List.filled_by(8, id => {
    (event_names[@rows[id].0 % 4], station_codes[@rows[id].1 % 5], times[id])
  }))
}

pub fn Start.assumed(self) -> Assumptions {
  seconds = Seconds.read("{@tolerance_ms()}e-3") else panic("that's a number")
  Assumptions { tolerance: Tolerance.of(seconds) else panic("it's in range") }
}

// An event is a number, and a leftover has none.
pub data Model { stations: List<Text>, homes: List<Int?>, tolerance_ms: Int }

pub fn Start.model(self) -> Model {
  var model = Model { stations: [], homes: [], tolerance_ms: @tolerance_ms() }
  for (event, station) in @rows {
    code = station_codes[station % 5]
    is_placed = event % 4 != 0 and model.holder(Int(event % 4), code) is none
    model.homes.push(if is_placed { Int(event % 4) } else { none })
    model.stations.push(code)
  }

  model
}

pub fn time_of(id: Int) -> Int { times[id] }

fn Model.ids(self) -> List<Int> { List.filled_by(@homes.size, id => id) }

// In time order.
pub fn Model.members(self, home: Int?) -> List<Int> {
  @ids().filter(id => @homes[id] == home).sorted_by(id => times[id])
}

pub fn Model.holder(self, event: Int, station: Str) -> Int? {
  @members(event).first_where(id => @stations[id] == station)
}

pub fn Model.agreed_ms(self, event: Int) -> Int {
  members = @members(event)
  times[members[members.size.ceil_div(2) - 1]]
}

// In time order.
pub fn Model.events(self) -> List<Int> {
  Set.of(@homes.filter_map(home => home)).keys().sorted_by(event => @agreed_ms(event))
}

fn Model.ms_from(self, event: Int, id: Int) -> Int { (times[id] - @agreed_ms(event)).abs() }

pub fn Model.is_stray(self, id: Int) -> Bool {
  @homes[id] is some(event) and @ms_from(event, id) > @tolerance_ms
}

pub fn Model.is_located(self, event: Int) -> Bool {
  @members(event).count(id => not @is_stray(id)) >= 3
}

fn Model.suits(self, event: Int, id: Int) -> Bool {
  (@homes[id] is none or @is_stray(id))
    and @ms_from(event, id) <= @tolerance_ms
    and @holder(event, @stations[id]) is none
}

// Nearest first.
pub fn Model.suggested_readings(self, event: Int) -> List<Int> {
  @ids().filter(id => @suits(event, id)).sorted_by(id => @ms_from(event, id))
}

pub fn Model.suggested_event(self, id: Int) -> Int? {
  @events().filter(event => @suits(event, id)).min_by(event => @ms_from(event, id))
}

// Each reading's earliest companion, which tells the events apart whatever their numbers are.
pub fn grouping(homes: [Int?]) -> List<Int?> {
  homes.map(home => if home is none { none } else { homes.find(home) })
}

// Each of these names readings by their positions. The first is the one at the cursor.
pub type Change =
  | carry(u8, u8)  // to the lane that the second is in
  | trade(u8, u8)
  | merge(u8, u8)
  | accept(u8)
  | grab(u8)
  | leave_over(u8)
  | start_lane(u8)
  | split(u8)
  | cut(u8)

fn Model.move(edit self, id: Int, home: Int?) {
  if home is some(event) and @holder(event, @stations[id]) is not none { return }
  @homes[id] = home
}

fn Model.move_to_new_event(edit self, ids: [Int]) {
  event = (@events().max() else 0) + 1
  for id in ids { @homes[id] = event }
}

pub fn Model.apply(edit self, change: Change) {
  match change {
    :carry(id, to) => @move(id % 8, @homes[to % 8])
    :trade(id, to) => {
      event = @homes[to % 8] else return
      if @holder(event, @stations[id % 8]) is some(other) { @homes.swap(id % 8, other) }
    }
    :merge(id, to) => {
      (source, target) = (@homes[id % 8], @homes[to % 8])
      if source is none or source == target { return }
      for member in @members(source) {
        @move(member, none)
        @move(member, target)
      }
    }
    :accept(id) => if @suggested_event(id % 8) is some(event) { @move(id % 8, event) }
    :grab(id) => {
      event = @homes[id % 8] else return
      if @suggested_readings(event).first() is some(nearest) { @move(nearest, event) }
    }
    :leave_over(id) => @move(id % 8, none)
    :start_lane(id) => if @homes[id % 8] is none or @members(@homes[id % 8]).size > 1 {
      @move_to_new_event([id % 8])
    }
    :split(id) => {
      members = @members(@homes[id % 8] else return)
      gaps = List.filled_by(members.size - 1, row => times[members[row + 1]] - times[members[row]])
      if gaps.find_max_by(gap => gap) is some(row) { @move_to_new_event(members[row + 1..]) }
    }
    :cut(id) => {
      members = @members(@homes[id % 8] else return)
      if members[0] == id % 8 { return }
      @move_to_new_event(members.filter(member => times[member] >= times[id % 8]))
    }
  }
}
