// Gives a watch a band at its crossing, and widens that as more of its rounding shows.

part of lookout

// Gives a band to each watch that has just crossed, unless it leapt clear. A barrier's is overruled
// before the run goes on.
fn Lookout.settle(edit self) {
  claim @tracks.size == (old @tracks).size
  claim every watch, track in @tracks {
    track.has_settled((old @tracks)[watch], @latest.value(watch))
  }

  for watch, edit track in @tracks { track.settle(@latest.values[watch]) }
}

fn Track.settle(edit self, value: F64) {
  claim @has_settled(old self, value)

  // A crossing is one event. Going on from there, however far, isn't another.
  claim if old @crossing is some(crossed) {
    every further: F64 {
      is_onward = if crossed.direction is :rising {
        0.0 <= value <= further
      } else {
        further <= value <= 0.0
      }

      not is_onward or @event(further) is none
    }
  }

  crossing = @crossing else return
  if crossing.from.is_clear() { @may_be_switched = false }
  if crossing.grain.is_leap(@range) {
    // One that lands on zero is still at this crossing.
    @stance = if value == 0.0 {
      :passing(crossing.direction, Band.new(0.0, 0.0))
    } else {
      Stance.of(value)
    }

    return
  }

  noise = crossing.grain.noise(@range)

  // One bracket can be narrow by chance, so a watch that hasn't left zero keeps what it knew.
  @noise = if crossing.from.is_clear() { noise } else { max(@noise, noise) }
  @stance = :passing(crossing.direction, Band.new(value, noise).union(Band.new(0.0, @noise)))
}

// A band is no wider than its watch's overlap and noise. That noise is at most 16 of the watch's
// grains, and only if such a grain could be rounding.
spec fn Track.has_settled(self, earlier: Track, overlap: F64) -> Bool {
  crossing = earlier.crossing else return identical(self, earlier)
  (grain, steepness) = (crossing.grain.size, crossing.grain.steepness)
  may_be_rounding = grain <= 1e-4 or grain <= 1e-8 * earlier.range or steepness > 2.0 * grain
  @stance.band().is_within(overlap, @noise)
    and (@noise <= earlier.noise or (may_be_rounding and @noise <= 16.0 * grain))
}

// The narrowest bracket of a crossing may only show the rounding of the finest part of the state.
// This widens the margins for all that are moving, such as the x of a ball that has hit a slope.
// A large rounding only counts if its watch's steepness explains it.
fn Lookout.widen_margins(edit self, roundings: [F64], steepnesses: [F64]) {
  proved require every rounding in roundings { not (rounding < 0.0) }
  claim @tracks.size == (old @tracks).size and identical(@latest, old @latest)
  claim every watch, track in @tracks {
    track.has_widened((old @tracks)[watch], @latest.value(watch), steepnesses.get(watch) else 0.0)
  }

  for watch, edit track in @tracks {
    margin = track.stance.margin()
    track.widen(@latest.values[watch], roundings[watch], steepnesses[watch])
    if track.stance.margin() > margin { @crowding.widen(watch, track.stance.margin()) }
  }
}

fn Track.widen(edit self, arrived: F64, rounding: F64, steepness: F64) {
  proved require not (rounding < 0.0)
  claim @has_widened(old self, arrived, steepness)

  noise = wobble_noise(rounding)
  if @stance.is_clear() or not is_wobble(rounding, steepness) { return }

  prove if is_steep(rounding, steepness) { rounding <= steepness / 2.0 }
  prove if is_steep(rounding, steepness) { noise <= 4.0 * (steepness / 2.0) }

  // The overlap is what the watch arrived with. How far a handler has moved it isn't rounding.
  overlap = if @crossing is none { 0.0 } else { arrived }
  @noise = max(@noise, noise)
  @stance = @stance.with_band(@stance.band().union(Band.new(overlap, noise)))
}

// A band only grows by rounding, around zero and the value that its watch arrived with if it has
// just crossed. That's up to 0.0001, or twice the watch's change over many roundings.
spec fn Track.has_widened(self, earlier: Track, arrived: F64, steepness: F64) -> Bool {
  overlap = if earlier.crossing is none { 0.0 } else { arrived }
  @stance.band().has_grown_within(earlier.stance.band(), overlap, @noise)
    and earlier.noise <= @noise
    and (@noise <= max(earlier.noise, 1e-4)
      or (steepness > 0.0 and @noise <= 4.0 * (steepness / 2.0)))
    and identical(@stance, earlier.stance.with_band(@stance.band()))
    and identical(@crossing, earlier.crossing)
}
