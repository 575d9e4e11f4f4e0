// Tells a watch that the handlers have turned back from one that's passing through zero.

part of lookout

// A watch that's left more than this many overlaps from zero has been reset. One isn't enough,
// since a handler may mirror an overlap that its neighbors' handlers have just deepened.
const undo_factor = 4.0

// Undoing an overlap may nudge other watches by this many times as much. That allows for a chain of
// neighbors, and for watches with different gains.
const nudge_factor = 16.0

// A look for a heading may go on for as long as its watch took to move by this many margins.
const look_margins = 16.0

// Holds each watch that starts the run within rounding of zero, or that a handler has put there, as
// if it had just landed. Otherwise noise could trip it before it had begun to move, and its real
// departure would then pass for the same crossing.
fn Lookout.hold_at_zero(edit self, from: Point, measure: Measure) {
  claim @tracks.size == (old @tracks).size and identical(@latest, old @latest)
  claim every watch, track in @tracks {
    earlier = (old @tracks)[watch]
    is_at_zero = earlier.stance is :on_zero or @latest.value(watch).abs() <= track.noise
    identical(track, earlier) or (is_at_zero and track.stance.margin() <= track.noise <= 0.0016)
  }

  is_start = from.time == @start
  if not (is_start or @tracks.any(track => track.stance is :on_zero)) { return }

  roundings = @placed_roundings(from, @latest.values, measure)
  for watch, edit track in @tracks {
    value = @latest.values[watch]
    noise = noise_at_zero(roundings[watch]) else continue
    if track.stance is :on_zero or (is_start and value.abs() <= noise) {
      track.noise = noise
      track.stance = :held(:falling, Band.new(0.0, noise))
    }
  }
}

// The narrowest bracket of a crossing may only show the rounding of the finest part of the state.
// This widens the margins for all that are moving, such as the x of a ball that has hit a slope.
// A large rounding only counts on arrival, and if the watch is steep enough to explain it.
fn Lookout.widen_margins(
  edit self,
  point: Point,
  values: [F64],
  measure: Measure,
  is_arrival: Bool = false,
) {
  claim @tracks.size == (old @tracks).size and identical(@latest, old @latest)
  claim every watch, track in @tracks {
    steepest = if is_arrival { F64.infinity() } else { 0.0 }
    track.has_widened((old @tracks)[watch], @latest.value(watch), steepest)
  }

  roundings = @moving_roundings(point, values, measure)
  steepnesses = if is_arrival {
    @steepnesses_around(point, values, roundings, measure)
  } else {
    List.filled(roundings.size, 0.0)
  }

  for watch, edit track in @tracks {
    margin = track.stance.margin()
    track.widen(@latest.values[watch], roundings[watch], steepnesses[watch])
    if track.stance.margin() > margin { @crowding.widen(watch, track.stance.margin()) }
  }
}

fn Track.widen(edit self, arrived: F64, rounding: F64, steepness: F64) {
  proved require not (rounding < 0.0)
  claim @has_widened(old self, arrived, steepness)

  noise = wobble_noise(rounding)
  if @stance.is_clear() or not is_wobble(rounding, steepness) { return }

  prove if is_steep(rounding, steepness) { rounding <= steepness / 2.0 }
  prove if is_steep(rounding, steepness) { noise <= 4.0 * (steepness / 2.0) }

  // The overlap is what the watch arrived with. How far a handler has moved it isn't rounding.
  overlap = if @crossing is none { 0.0 } else { arrived }
  @noise = max(@noise, noise)
  @stance = @stance.with_band(@stance.band().union(Band.new(overlap, noise)))
}

// A band only grows by rounding, around zero and the value that its watch arrived with if it has
// just crossed. That's up to 0.0001, or twice the watch's change over many roundings.
spec fn Track.has_widened(self, earlier: Track, arrived: F64, steepness: F64) -> Bool {
  overlap = if earlier.crossing is none { 0.0 } else { arrived }
  @stance.band().has_grown_within(earlier.stance.band(), overlap, @noise)
    and earlier.noise <= @noise
    and (@noise <= max(earlier.noise, 1e-4)
      or (steepness > 0.0 and @noise <= 4.0 * (steepness / 2.0)))
    and identical(@stance, earlier.stance.with_band(@stance.band()))
    and identical(@crossing, earlier.crossing)
}

// How far the undoing of one watch's overlap may have moved the others.
data Nudge { source: Int, size: F64 }

// A handler that sets a part back on its wall moves it by about a margin, and so may nudge it into
// a neighbor. The largest comes first. Moving a coarse watch on to its next reading looks just like
// mirroring its overlap, so that isn't allowed to nudge a marked watch.
fn Lookout.nudges(self, resumed: Sample, is_for_marks: Bool) -> List<Nudge> {
  claim every nudge in result { @allows(nudge, resumed) }

  var deepest = 0.0
  for watch, track in @tracks {
    invariant deepest == 0.0 or any other in 0..@tracks.size {
      @tracks[other].crossing is not none and deepest == @latest.value(other).abs()
    }

    if is_for_marks and track.has_crossed_coarsely() { continue }

    (from, to) = (@latest.values[watch], resumed.values[watch])
    if track.has_undone_overlap(from, to) { deepest = max(deepest, from.abs()) }
  }

  // That overlap may have been passed to a neighbor, whose own handler then mirrored it.
  var nudges = List<Nudge>()
  for watch, track in @tracks {
    if is_for_marks and track.has_crossed_coarsely() { continue }

    (from, to) = (@latest.values[watch], resumed.values[watch])
    if track.has_undone_overlap(from, to, passed_on: deepest) {
      overlap = max(track.stance.margin(), min(to.abs(), deepest))
      prove @may_have_undone(watch, resumed)
      prove overlap <= max(track.stance.margin(), to.abs())
      prove nudge_factor * overlap <= @largest_nudge_by(watch, resumed)
      nudges.push(Nudge { source: watch, size: nudge_factor * overlap })
    }
  }

  nudges.sort_by(nudge => -nudge.size)
  nudges
}

fn Track.has_crossed_coarsely(self) -> Bool {
  @crossing is some(crossing) and crossing.grain.is_coarse()
}

fn Track.has_undone_overlap(self, from: F64, to: F64, passed_on: F64 = 0.0) -> Bool {
  reach = undo_factor * max(from.abs(), passed_on) + hidden_rounding_factor * @noise
  @crossing is not none and to != from and to.abs() <= reach and not @was_buried()
}

// Follows each watch that the handlers have moved to its new value, and returns those that they've
// reset.
fn Lookout.follow_handlers(edit self, resumed: Sample) -> List<Int> {
  proved require not resumed.has_nan()
  claim @tracks.size == (old @tracks).size
  claim every watch, track in @tracks { (old self).has_followed(watch, resumed, track) }
  claim every watch in result {
    0 <= watch < @tracks.size and @tracks[watch].stance.is_clear()
  }

  for_unmarked = @nudges(resumed, is_for_marks: false)
  for_marks = @nudges(resumed, is_for_marks: true)
  var reset = List<Int>()
  for watch, edit track in @tracks {
    (from, to) = (@latest.values[watch], resumed.values[watch])
    if to == from { continue }

    // Undoing its own overlap only takes a watch back as far as zero, give or take rounding.
    has_undone = track.has_undone_overlap(from, to)
    way_back = if (to < from) == (from > 0.0) { from.abs() } else { 0.0 }
    by_itself = if has_undone { way_back + hidden_rounding_factor * track.noise } else { 0.0 }
    nudges = if track.mark is none { for_unmarked } else { for_marks }
    by_others = nudges.first_where(nudge => nudge.source != watch)?.size else 0.0
    prove if has_undone { (old self).may_have_undone(watch, resumed) }
    proof a_nudge_is_small(old self, watch, resumed, nudges, by_itself)
    is_far = not track.is_near_band(to)
    track.stance = track.stance_after_jump(from, to, by_itself + by_others)
    if not track.stance.is_clear() {
      if is_far { track.may_be_switched = true }
      continue
    }

    if has_undone or max(from.abs(), to.abs()) < by_others {
      // Its parts are as good as touching. If noise trips it, that mustn't pass for going through.
      track.has_rebounded = true
    } else if (to - from).abs() >= by_others {
      reset.push(watch)
    }
  }

  reset
}

// A watch that has only been nudged over zero hasn't left its side, and can still be hit from
// there.
fn Track.stance_after_jump(self, from: F64, to: F64, largest_nudge: F64) -> Stance {
  proved require not to.is_nan()
  spec is_nudge = (to - from).abs() < largest_nudge

  claim result.band().low <= 0.0 <= result.band().high and result.band().is_within(to, @noise)
  claim identical(result, Stance.of(to)) or @stance.covers(to) or is_nudge

  // A nudge never costs a watch its hit. That comes as soon as it goes further than its rounding.
  claim if is_nudge and @stance is :above | :below | :held(_, _) and @event(to) is some(direction) {
    every further: F64 {
      is_further = if direction is :rising { further > to + @noise } else { further < to - @noise }
      not is_further or @watch.trigger.event(result, further) == direction
    }
  }

  // If they've undone the overlap that a tie window left, the next hit mustn't wait for as much.
  band = Band.new(to, @noise)
  direction = @stance.departure(to) else return @stance.with_band(band.intersection(@stance.band()))

  // Only a jump that would swallow a hit is refused, so a timer can still be set a little later. A
  // marked watch can't be taken back across zero without the event that it wants for that.
  would_lose_hit = if @stance is :passing(last, _) {
    has_just_arrived = @crossing is some(crossing) and crossing.from.is_clear()
    last == direction or (@event(to) is not none and (@mark is not none or not has_just_arrived))
  } else {
    @event(to) is not none
  }

  if not (would_lose_hit and (to - from).abs() < largest_nudge) {
    Stance.of(to)
  } else if @stance.is_clear() {
    :held(direction, band)
  } else {
    @stance.with_band(band)
  }
}

// The state and the watches' headings and slopes at the latest pause, before any handler had run,
// and the time since the last event.
data Arrival { point: Point, headings: List<Heading?>, slopes: List<F64>, waited: F64 }

// Whether the handlers have set a part of the state moving that was still.
fn Arrival.has_woken(self, point: Point) -> Bool {
  for i, rate in point.rates {
    if rate != 0.0 and @point.rates[i] == 0.0 { return true }
  }

  false
}

pub fn Lookout.note_arrival(edit self, point: Point, measure: Measure) {
  @widen_margins(point, @latest.values, measure, is_arrival: true)
  @reach = @reach_from(@reach)
  headings = @headings(point, measure, Track.is_passing)
  ahead = @values_along(point, approach_fraction * @reach, measure)
  for watch, edit track in @tracks {
    track.was_turned_back = track.is_false_start(headings[watch]?.direction, ahead[watch])
  }

  slopes = @slopes(@latest, point.state, point.rates, measure)
  @arrival = Arrival { point, headings, slopes, waited: @waited() }
}

// Whether a watch that has crossed isn't really on its way through, even before the handlers run.
fn Track.is_false_start(self, heading: Direction?, value_ahead: F64) -> Bool {
  :passing(crossed, band) = @stance else return false
  if heading is some(way) { return way != crossed }

  // One that only touches zero is the same on both sides, so it has no heading.
  if band.departure(value_ahead) is some(way) and way != crossed { return true }

  // It's too slow to tell. It may be bouncing again, or noise may have tripped the gap between two
  // parts that travel together.
  @has_rebounded or (@crossing is not none and @is_resting())
}

fn Track.is_resting(self) -> Bool { is_resting(@range, @noise) }

// Looks at the watches between two handlers of one moment. If the second undoes a rebound, nothing
// afterward would tell that new hit from the first one carrying on.
pub fn Lookout.note_turns(edit self, point: Point, measure: Measure) {
  // The state may only make sense once all of the handlers have had their turn.
  if not point.is_finite() { return }

  arrival = @arrival else return
  headings = @headings(
    point,
    measure,
    track => track.is_passing() and not track.was_turned_back,
    has_woken: arrival.has_woken(point),
  )

  for watch, edit track in @tracks {
    :passing(crossed, _) = track.stance else continue
    arrived = arrival.headings[watch]
    way_on = track.way_on(arrived, headings[watch], arrival.waited)
    if arrived?.direction == crossed and way_on != crossed { track.was_turned_back = true }
  }
}

// Marks each watch that has just crossed as held, if any handler has turned it back or stopped it
// dead. Otherwise a bounce that's too low to see would look like passing through the floor.
fn Lookout.hold_rebounds(edit self, arrival: Arrival, from: Point, measure: Measure) {
  claim @tracks.size == (old @tracks).size and identical(@latest, old @latest)
  claim every watch, track in @tracks {
    earlier = (old @tracks)[watch]
    identical((track.stance.band(), track.noise), (earlier.stance.band(), earlier.noise))
      and (earlier.stance is :passing(_, _) or identical(track.stance, earlier.stance))
  }

  replayed = @headings(with_modes_of(arrival.point, from.state), measure, Track.is_passing)
  headings = @headings(from, measure, Track.is_passing)
  is_change = not @has_crossings()
  for watch, edit track in @tracks {
    :passing(crossed, band) = track.stance else continue
    was_moving = arrival.headings[watch]?.direction == crossed

    // Changes may come at every frame, and each guess would be a chance to repeat its event.
    is_left_alone = arrival.headings[watch] == headings[watch]
    if is_change and is_left_alone and not (was_moving and track.was_turned_back) { continue }

    track.note_growth(arrival.headings[watch], headings[watch])
    way_on = track.way_on(arrival.headings[watch], headings[watch], arrival.waited)
    is_hit_again = track.was_turned_back and way_on == crossed

    // A change of mode may have mirrored the watch, as in `if is_on { high - t } else { t - low }`.
    // Then the same arrival now reads the other way.
    direction = if was_moving and not is_hit_again {
      replayed[watch]?.direction else crossed
    } else {
      crossed
    }

    // If it was moving and now has no heading, it was stopped dead. A marked watch that's been
    // mirrored is on its way back to the other side.
    is_held = if way_on is some(way) {
      way != direction or is_hit_again or (track.mark is not none and way != crossed)
    } else {
      was_moving or track.was_turned_back
    }

    track.stance = if is_held { :held(direction, band) } else { :passing(direction, band) }
    if is_held { track.has_rebounded = true }
  }
}

// A point, but with the parts that had no rate of change taken from another state.
fn with_modes_of(point: Point, state: [F64]) -> Point {
  mixed =
    List.filled_by(state.size, i => if point.rates[i] == 0.0 { state[i] } else { point.state[i] })
  Point { ..point, state: mixed }
}

// A step's length is far enough to show a heading, unless the watch has hardly moved in the whole
// run, as when a part starts at rest on its floor. That goes by its widened margin.
fn Lookout.reach_from(self, least: F64) -> F64 {
  var reach = least
  for track in @tracks {
    if track.crossing is none { continue }
    time_per_margin = @waited() * track.stance.margin() / track.range
    reach = reach.max_ignoring_nan(look_margins * time_per_margin)
  }

  reach
}
