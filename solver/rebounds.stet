// Tells a watch that the handlers have turned back from one that's passing through zero.

part of lookout

// Notes which way the watches are going at a pause, before any handler has run.
pub fn Lookout.note_arrivals(edit self, at: Point, measure: Measure) {
  @arrivals = @headings(at, measure)
}

// Marks each watch that has just crossed as held, if the handlers have turned it back or stopped it
// dead. Otherwise a bounce that's too low to see would look like passing through the floor.
fn Lookout.hold_rebounds(edit self, from: Point, measure: Measure) {
  headings = @headings(from, measure)
  for watch, edit track in @tracks {
    :passing(direction, margin) = track.stance else continue
    is_held = if headings[watch] is some(heading) {
      heading != direction
    } else {
      // It has been stopped dead, or else it's too slow to tell, and we go by what it did before.
      @arrivals[watch] == direction or track.has_rebounded
    }

    if is_held {
      track.stance = :held(direction, margin)
      track.has_rebounded = true
    }
  }
}

// Which way each passing watch is going, if that shows. This looks along the state's tangent, where
// gravity can't hide a slow rebound, and both ways, so that a curved wall can't either.
fn Lookout.headings(self, from: Point, measure: Measure) -> List<Direction?> {
  var headings = List<Direction?>.filled(@tracks.size, none)
  var unknown = List.filled_by(@tracks.size, watch => watch)
  unknown.retain(watch => @tracks[watch].stance is :passing(_, _))

  for offset in rising_offsets(from.time, @reach) {
    if unknown.is_empty() { break }

    ahead = @sample(from.time + offset, from.along_tangent(offset), measure)
    behind = @sample(from.time - offset, from.along_tangent(-offset), measure)
    for watch in unknown {
      change = ahead.values[watch] - behind.values[watch]
      headings[watch] = direction_of(change, @tracks[watch].stance.margin())
    }

    unknown.retain(watch => headings[watch] is none)
  }

  headings
}

// A step's length is far enough to show a heading, unless the watch has hardly moved in the whole
// run, as when a part starts at rest on its floor.
fn Lookout.reach_after(self, step: Step) -> F64 {
  var reach = step.length()
  for track in @tracks {
    if track.crossing is none { continue }
    time_per_margin = (@latest.time - @resumed_at) * track.stance.margin() / track.range
    reach = reach.max_ignoring_nan(margin_factor * time_per_margin)
  }

  reach
}
