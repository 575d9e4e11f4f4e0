// Tells a watch that the handlers have turned back from one that's passing through zero.

part of lookout

// Whether a watch that has crossed isn't really on its way through, even before the handlers run.
fn Track.is_false_start(self, heading: Direction?, value_ahead: F64) -> Bool {
  :passing(crossed, band) = @stance else return false
  if heading is some(way) { return way != crossed }

  // One that only touches zero is the same on both sides, so it has no heading.
  if band.departure(value_ahead) is some(way) and way != crossed { return true }

  // It's too slow to tell. It may be bouncing again, or noise may have tripped the gap between two
  // parts that travel together.
  @has_rebounded or (@crossing is not none and @is_resting())
}

// Looks at the watches between two handlers of one moment. If the second undoes a rebound, nothing
// afterward would tell that new hit from the first one carrying on.
pub fn Lookout.note_turns(edit self, point: Point, measure: Measure) {
  // The state may only make sense once all of the handlers have had their turn.
  if not point.is_finite() { return }

  arrival = @arrival else return
  headings = @headings(
    point,
    measure,
    track => track.is_passing() and not track.was_turned_back,
    has_woken: arrival.has_woken(point),
  )

  for watch, edit track in @tracks {
    :passing(crossed, _) = track.stance else continue
    arrived = arrival.headings[watch]
    way_on = track.way_on(arrived, headings[watch], arrival.waited)
    if arrived?.direction == crossed and way_on != crossed { track.was_turned_back = true }
  }
}

// Marks each watch that has just crossed as held, if any handler has turned it back or stopped it
// dead. Otherwise a bounce that's too low to see would look like passing through the floor.
fn Lookout.hold_rebounds(edit self, arrival: Arrival, from: Point, measure: Measure) {
  claim @tracks.size == (old @tracks).size and identical(@latest, old @latest)
  claim every watch, track in @tracks {
    earlier = (old @tracks)[watch]
    identical((track.stance.band(), track.noise), (earlier.stance.band(), earlier.noise))
      and (earlier.stance is :passing(_, _) or identical(track.stance, earlier.stance))
  }

  replayed = @headings(with_modes_of(arrival.point, from.state), measure, Track.is_passing)
  headings = @headings(from, measure, Track.is_passing)
  is_change = arrival.cause is :change_at_once | :change_later
  for watch, edit track in @tracks {
    :passing(crossed, band) = track.stance else continue
    was_moving = arrival.headings[watch]?.direction == crossed

    // Changes may come at every frame, and each guess would be a chance to repeat its event.
    is_left_alone = arrival.headings[watch] == headings[watch]
    if is_change and is_left_alone and not (was_moving and track.was_turned_back) { continue }

    track.note_growth(arrival.headings[watch], headings[watch])
    way_on = track.way_on(arrival.headings[watch], headings[watch], arrival.waited)
    is_hit_again = track.was_turned_back and way_on == crossed

    // A change of mode may have mirrored the watch, as in `if is_on { high - t } else { t - low }`.
    // Then the same arrival now reads the other way.
    direction = if was_moving and not is_hit_again {
      replayed[watch]?.direction else crossed
    } else {
      crossed
    }

    // If it was moving and now has no heading, it was stopped dead. A marked watch that's been
    // mirrored is on its way back to the other side.
    is_held = if way_on is some(way) {
      way != direction or is_hit_again or (track.mark is not none and way != crossed)
    } else {
      was_moving or track.was_turned_back
    }

    track.stance = if is_held { :held(direction, band) } else { :passing(direction, band) }
    if is_held { track.has_rebounded = true }
  }
}

// A point, but with the parts that had no rate of change taken from another state.
fn with_modes_of(point: Point, state: [F64]) -> Point {
  mixed =
    List.filled_by(state.size, i => if point.rates[i] == 0.0 { state[i] } else { point.state[i] })
  Point { ..point, state: mixed }
}
