// A slow, plain version of the rules in SPEC.md and NOTES.md, for other tests to compare against.
// It calls none of the program's code, except to build the real board that it starts out as.
import ./assumptions { Assumptions, Seconds, Tolerance }
import ./board { Board }
import ./samples { board_of }

// What each reading implies, in ms. No two pairs are the same distance apart, so there's never a
// tie for the nearest or the widest, but any pair can be exactly the tolerance apart.
const times: [Int; 8] = [900, 0, 3200, 400, 2200, 100, 3400, 1500]

// What the P-only readings imply against any location, since the sites are only metres apart. A
// search is a few ms out, so none of these is ever close to a tie or to the edge of the tolerance.
const p_only_times: [Int; 4] = [730, 3030, 1830, 230]
const p_travel_ms = 8000

// With so few, they often clash.
const station_codes: [Str; 5] = ["VV", "WW", "XX", "YY", "ZZ"]
const event_names: [Str; 4] = ["", "A", "B", "C"]

// How many sites the readings share among them.
const site_counts: [Int; 7] = [8, 8, 2, 8, 3, 4, 1]

// Any number will do for these, as they're taken modulo the number of choices.
pub data Start {
  rows: [(u8, u8); 8],
  p_only_rows: [(u8, u8)?; 4],
  tolerance: u8,
  site_count: u8 = 0,
  // The readings mostly start in A, with stations of their own, so that its halves have locations.
  is_crowded: Bool,
}

fn Start.tolerance_ms(self) -> Int { Int(@tolerance % 36) * 100 }

fn Start.sites(self) -> List<Int> {
  List.filled_by(@listed().size, id => id % site_counts[@site_count % 7])
}

// Each reading's event and station. The full ones come first.
fn Start.listed(self) -> List<(Int, Text)> {
  all = @rows.map(row => row) + @p_only_rows.filter_map(row => row)
  List.filled_by(all.size, id => {
    (event, station) = all[id]
    if @is_crowded and event % 4 != 3 {
      (1, "S{id}")
    } else {
      (Int(event % 4), Text(station_codes[station % 5]))
    }
  })
}

pub fn Start.board(self) -> Board {
  listed = @listed()
  codes = List.filled_by(listed.size, id => "{listed[id].1}{if is_full(id) { "" } else { " P" }}")
  board_of(
    List.filled_by(listed.size, id => (event_names[listed[id].0], codes[id][..], time_of(id))),
    @sites(),
  )
}

pub fn Start.assumed(self) -> Assumptions {
  seconds = Seconds.read("{@tolerance_ms()}e-3") else panic("that's a number")
  Assumptions { tolerance: Tolerance.of(seconds) else panic("it's in range") }
}

// An event is a number, and a leftover has none.
pub data Model { stations: List<Text>, sites: List<Int>, homes: List<Int?>, tolerance_ms: Int }

pub fn Start.model(self) -> Model {
  var model = Model { stations: [], sites: @sites(), homes: [], tolerance_ms: @tolerance_ms() }
  for (event, code) in @listed() {
    is_placed = event != 0 and model.holder(event, code) is none
    model.homes.push(if is_placed { event } else { none })
    model.stations.push(code)
  }

  model
}

pub fn is_full(id: Int) -> Bool { id < times.size }

pub fn time_of(id: Int) -> Int {
  if is_full(id) { times[id] } else { p_only_times[id - times.size] }
}

fn p_ms(id: Int) -> Int { time_of(id) + p_travel_ms }

fn Model.ids(self) -> List<Int> { List.filled_by(@homes.size, id => id) }

// In the order of their rows. Here every P time is after every implied time.
pub fn Model.members(self, home: Int?) -> List<Int> {
  @ids()
    .filter(id => @homes[id] == home)
    .sorted_by(id => if is_full(id) { time_of(id) } else { p_ms(id) })
}

fn Model.full_members(self, event: Int) -> List<Int> { @members(event).filter(is_full) }

pub fn Model.holder(self, event: Int, station: Str) -> Int? {
  @members(event).first_where(id => @stations[id] == station)
}

pub fn Model.agreed_ms(self, event: Int) -> Int? {
  full = @full_members(event)
  if full.is_empty() { none } else { times[full[full.size.ceil_div(2) - 1]] }
}

// In time order.
pub fn Model.events(self) -> List<Int> {
  Set.of(@homes.filter_map(home => home))
    .keys()
    .sorted_by(event => @agreed_ms(event) else p_ms(@members(event)[0]))
}

fn Model.agreeing_sites(self, event: Int) -> List<Int> {
  agreed = @agreed_ms(event) else return []
  @full_members(event)
    .filter(id => (times[id] - agreed).abs() <= @tolerance_ms)
    .map(id => @sites[id])
}

pub fn Model.is_located(self, event: Int) -> Bool { Set.of(@agreeing_sites(event)).size >= 3 }

// What an event with no location is said to have too few of.
pub fn Model.lack(self, event: Int) -> Str {
  if @agreeing_sites(event).size >= 3 { "sites" } else { "stations" }
}

// None if the reading can't be checked against the event.
fn Model.ms_from(self, event: Int, id: Int) -> Int? {
  if not is_full(id) and not @is_located(event) { return none }
  (time_of(id) - (try @agreed_ms(event))).abs()
}

fn Model.agrees(self, event: Int, id: Int) -> Bool {
  @ms_from(event, id) is some(ms) and ms <= @tolerance_ms
}

pub fn Model.is_stray(self, id: Int) -> Bool {
  @homes[id] is some(event) and @ms_from(event, id) is some(ms) and ms > @tolerance_ms
}

pub fn Model.is_unchecked(self, id: Int) -> Bool {
  @homes[id] is some(event) and @ms_from(event, id) is none
}

fn Model.suits(self, event: Int, id: Int) -> Bool {
  (@homes[id] is none or @is_stray(id) or @is_unchecked(id))
    and @agrees(event, id)
    and @holder(event, @stations[id]) is none
}

// The same, for a reading that's known to agree.
fn Model.nearness(self, event: Int, id: Int) -> Int { @ms_from(event, id) else panic("it agrees") }

// Nearest first.
pub fn Model.suggested_readings(self, event: Int) -> List<Int> {
  @ids().filter(id => @suits(event, id)).sorted_by(id => @nearness(event, id))
}

pub fn Model.suggested_event(self, id: Int) -> Int? {
  @events().filter(event => @suits(event, id)).min_by(event => @nearness(event, id))
}

// Each reading's earliest companion, which tells the events apart whatever their numbers are.
pub fn grouping(homes: [Int?]) -> List<Int?> {
  homes.map(home => if home is none { none } else { homes.find(home) })
}

// Each of these names readings by their positions. The first is the one at the cursor.
pub type Change =
  | carry(u8, u8)  // to the lane that the second is in
  | trade(u8, u8)
  | merge(u8, u8)
  | accept(u8)
  | grab(u8)
  | leave_over(u8)
  | start_lane(u8)
  | split(u8)
  | cut(u8)

fn Model.move(edit self, id: Int, home: Int?) {
  if home is some(event) and @holder(event, @stations[id]) is not none { return }
  @homes[id] = home
}

fn Model.move_to_new_event(edit self, ids: [Int]) -> Int {
  event = (@events().max() else 0) + 1
  for id in ids { @homes[id] = event }
  event
}

// These full readings leave, and the P-only ones choose.
fn Model.split(edit self, event: Int, leaving: [Int]) {
  new_event = @move_to_new_event(leaving)
  for id in @members(event) {
    if is_full(id) or not @agrees(new_event, id) { continue }
    if @agrees(event, id) and @nearness(event, id) <= @nearness(new_event, id) { continue }
    @homes[id] = new_event
  }
}

fn Model.id(self, choice: u8) -> Int { Int(choice) % @homes.size }

pub fn Model.apply(edit self, change: Change) {
  match change {
    :carry(id, to) => @move(@id(id), @homes[@id(to)])
    :trade(id, to) => {
      event = @homes[@id(to)] else return
      if @holder(event, @stations[@id(id)]) is some(other) { @homes.swap(@id(id), other) }
    }
    :merge(id, to) => {
      (source, target) = (@homes[@id(id)], @homes[@id(to)])
      if source is none or source == target { return }
      for member in @members(source) {
        @move(member, none)
        if is_full(member)
            and target is some(event)
            and @holder(event, @stations[member]) is some(other)
            and not is_full(other) {
          @move(other, none)
        }

        @move(member, target)
      }
    }
    :accept(id) => if @suggested_event(@id(id)) is some(event) { @move(@id(id), event) }
    :grab(id) => {
      event = @homes[@id(id)] else return
      if @suggested_readings(event).first() is some(nearest) { @move(nearest, event) }
    }
    :leave_over(id) => @move(@id(id), none)
    :start_lane(id) => if @homes[@id(id)] is none or @members(@homes[@id(id)]).size > 1 {
      _ = @move_to_new_event([@id(id)])
    }
    :split(id) => {
      event = @homes[@id(id)] else return
      full = @full_members(event)
      if full.is_empty() { return }
      gaps = List.filled_by(full.size - 1, row => times[full[row + 1]] - times[full[row]])
      if gaps.find_max_by(gap => gap) is some(row) { @split(event, full[row + 1..]) }
    }
    :cut(id) => {
      event = @homes[@id(id)] else return
      members = @members(event)
      row = members.find(@id(id)) else panic("it's a member")
      if row == 0 { return }
      if is_full(members[row]) {
        @split(event, members[row..].filter(is_full))
      } else {
        _ = @move_to_new_event(members[row..])
      }
    }
  }
}
