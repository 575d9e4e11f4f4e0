// Tells which way a watch is going, from how it changes along the state's tangent. Gravity can't
// hide a slow rebound there.

part of lookout

// A steady speed makes a change that grows in step with the look. One that grows much faster is the
// watch's curve, and one that hardly grows is its rounding.
const min_growth_factor = 0.5
const max_growth_factor = 2.5

// A speed counts for nothing if it takes this many times longer to show than a watch took to trip.
const creep_factor = 1000.0

data Heading {
  direction: Direction,
  // The shortest look that shows a change, that change, and how many times as large it gets from
  // one look to the next.
  look: F64,
  change: F64,
  growth: F64,
}

// Takes a watch's changes over three looks in a row, of which the second is the first to show one.
fn Heading.of(direction: Direction, look: F64, changes: [F64; 3], noise: F64) -> Heading? {
  [shorter, change, longer] = changes
  growth = longer / change
  is_rounding =
    growth < min_growth_factor * offset_ratio and change.abs() < hidden_rounding_factor * noise
  if is_rounding { return none }

  // A curve's terms can cancel in the longer look, so it counts too if the change came suddenly.
  // A watch with no noise may just be coarse.
  onset = change.abs() / (shorter.abs() + noise)
  is_sudden = noise > 0.0 and onset > max_growth_factor * offset_ratio
  Heading { direction, look, change, growth: if is_sudden { max(growth, onset) } else { growth } }
}

// Which way each wanted watch is going, if that shows.
fn Lookout.headings(
  self,
  from: Point,
  measure: Measure,
  is_wanted: fn(Track) -> Bool,
  has_woken: Bool = false,
) -> List<Heading?> {
  var headings = List<Heading?>.filled(@tracks.size, none)
  var unknown = List.filled_by(@tracks.size, watch => watch)
  unknown.retain(watch => is_wanted(@tracks[watch]))

  var shorter = List.filled(@tracks.size, F64.nan())
  for offset in rising_offsets(from.time, @reach) {
    if unknown.is_empty() { break }

    // A resting watch is followed a long way, to where the state may be rounded far more coarsely.
    // So may a part that has only just been set moving.
    roundings = if has_woken or unknown.any(watch => @tracks[watch].is_resting()) {
      state = from.along_tangent(offset)
      ahead = @sample(from.time + offset, state, measure)
      @roundings(ahead.time, state, moving_sizes(state, from.rates), ahead.values, measure)
    } else {
      List.filled(@tracks.size, 0.0)
    }

    changes = @changes_across(from, offset, measure)
    var longer = List<F64>()
    for watch in unknown {
      // The margin won't do here, since a tie window widens it until a slow watch seems stopped.
      noise = max(@tracks[watch].noise, wobble_noise(roundings[watch]))
      direction = Band.new(0.0, noise).departure(changes[watch]) else continue
      if longer.is_empty() {
        longer = @changes_across(from, offset_ratio * offset, measure)
      }

      headings[watch] =
        Heading.of(direction, offset, [shorter[watch], changes[watch], longer[watch]], noise)
    }

    unknown.retain(watch => headings[watch] is none)
    shorter = changes
  }

  headings
}

// How much each watch gains from this far behind a point to as far ahead. Looking both ways cancels
// most of a wall's curve.
fn Lookout.changes_across(self, point: Point, offset: F64, measure: Measure) -> List<F64> {
  // The state has to move for just as long as the time does, or a moving floor would seem to slip.
  exact = point.exact_offset(offset)
  var changes = @values_along(point, exact, measure)
  for watch, behind in @values_along(point, -exact, measure) { changes[watch] -= behind }
  changes
}

// The watches' values on a point's tangent. They can't be asked about a time outside the run, so
// there they're taken to go on as they do just inside it.
fn Lookout.values_along(self, point: Point, offset: F64, measure: Measure) -> List<F64> {
  (time, state) = (point.time + offset, point.along_tangent(offset))
  edge = time.clamp(@start, @end)
  var values = @sample(edge, state, measure).values
  if edge == time { return values }

  inside = (edge - (time - edge)).clamp(@start, @end)
  for watch, inner in @sample(inside, state, measure).values {
    values[watch] += (values[watch] - inner) * ((time - edge) / (edge - inside))
  }

  values
}

// Remembers how a watch grows at zero, for when it moves on after a rest. One that has never been
// clear may only be showing its wall's curve, unless it has no heading once it's been stopped.
fn Track.note_growth(edit self, arrived: Heading?, now: Heading?) {
  crossing = @crossing else return
  if crossing.from.is_clear() or (not @has_rebounded and now is none) {
    @growth_at_zero = F32(arrived?.growth else F64.nan())
  }
}

// Which way a watch is going once handlers have run, given the heading that it arrived with. A part
// that has no speed toward its wall can still show a change, from the wall's curve or its rounding.
fn Track.way_on(self, arrived: Heading?, now: Heading?, waited: F64) -> Direction? {
  heading = try now
  is_from_clear = @crossing is some(crossing) and crossing.from.is_clear()

  // If it may be rattling, what a handler has left of its speed has to be more than a creep.
  may_be_rattling = @crossing is not none and (@has_rebounded or not is_from_clear)

  // A watch that's sheer at zero takes far longer to show any speed than it does to trip.
  is_sheer = @growth_at_zero < min_growth_factor * offset_ratio
  took = if is_sheer { max(waited, arrived?.look else 0.0) } else { waited }
  if may_be_rattling and arrived != heading and heading.look > creep_factor * took { return none }

  // One that has kept most of its speed hasn't been stopped, whatever its shape.
  if is_from_clear and arrived is some(before) and heading.look <= offset_ratio * before.look {
    return heading.direction
  }

  // A watch that's flat or sheer at zero isn't steady at any speed. Its arrival shows how it grows,
  // unless that may have been too slow to show a speed either.
  is_untouched = not @has_rebounded and arrived == heading
  usual = if is_from_clear or is_untouched {
    arrived?.growth else F64.nan()
  } else {
    @growth_at_zero
  }

  least = min_growth_factor * offset_ratio.min_ignoring_nan(usual)
  most = max_growth_factor * offset_ratio.max_ignoring_nan(usual)
  if heading.growth < least or heading.growth > most { none } else { heading.direction }
}
