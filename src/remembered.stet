// A lane's location, which the lane can remember so that it needn't be searched for again.
part of lanes

// What a search for a lane's location found, under these assumptions.
data Search { assumed: Assumptions, found: Outcome }

// The lane's location, or else why it has none.
pub fn Lane.locate(self, assumed: Assumptions) -> Outcome {
  // It's what a fresh search would find, and that's given only the full readings.
  claim identical(result, location.locate(@full(), assumed))

  if @remembered is some(search) and search.assumed == assumed { return search.found }
  location.locate(@full(), assumed)
}

pub fn Lane.location(self, assumed: Assumptions) -> Location? {
  // There's a location just when full readings from three stations, at three sites, agree.
  claim (result is not none) == location.has_three_agreeing(@full(), assumed)
  claim identical(result, location.locate(@full(), assumed).location())

  @locate(assumed).location()
}

// `earlier` is this lane as it was before a change, which may have left its location alone.
pub fn Lane.remember_location(edit self, assumed: Assumptions, earlier: read Lane? = none) {
  found = if earlier is some(lane)
      and lane.remembered is some(search)
      and location.is_located_alike(lane.full(), search.assumed, @full(), assumed) {
    search.found
  } else {
    @locate(assumed)
  }

  @remembered = Frozen.of(Search { assumed, found })
}

pub fn Lane.remembers_location(self) -> Bool { @remembered is not none }
