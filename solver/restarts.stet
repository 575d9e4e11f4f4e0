// Takes up the watches where the start, handlers or changes have left them.

part of lookout

// Takes up the watches at the start of the run, or after a pause. A watch that has been moved takes
// its new stance, and only `jumps` finds events for that.
pub fn Lookout.resume(edit self, from: Point, measure: Measure) {
  claim identical(@end, old @end)
  claim if succeeds { identical(@latest.time, from.time) }
  claim if fails Ending(ending) { ending is :watch_not_finite(_) }

  cause = @arrival?.cause
  @resumed_at = from.time
  if cause == :crossings { @lull = Lull { start: from.time } }
  @place_tracks(from, measure)

  // Barriers, and marked watches that have just jumped, have rules of their own that outrank those.
  @place_barriers(from, cause, measure)
  @place_marks(from, measure)
}

// Gives each watch its stance and noise, by the rules that they all share.
fn Lookout.place_tracks(edit self, from: Point, measure: Measure) {
  claim identical(@end, old @end)
  claim if succeeds { identical(@latest.time, from.time) }
  claim if fails Ending(ending) { ending is :watch_not_finite(_) }
  claim @tracks.size == (old @tracks).size

  // A band only grows to reach where its watch was left, give or take noise. However far the
  // handlers have moved a watch, that's never taken for noise.
  claim if succeeds { @has_bands_within(old self, @latest) }

  // If they've undone no overlap, each watch that they've moved clear takes the side that it's on.
  claim if succeeds and (old self).is_all_reset(@latest) {
    every watch, track in @tracks {
      left = @latest.value(watch)
      not (old @tracks)[watch].is_moved_clear((old @latest).value(watch), left)
        or identical(track.stance, Stance.of(left))
    }
  }

  resumed = @finite_sample(from.time, from.state, measure)
  last_arrival = @arrival.take()
  if last_arrival is some(arrival) { @refit_bands(arrival, from, resumed, measure) }

  spec refitted = self
  reset = @follow_handlers(resumed)
  proof if (old self).is_all_reset(resumed) {
    resets_nudge_nothing(old self, refitted, self, resumed)
  }

  prove @has_bands_within(old self, resumed)
  @latest = resumed
  @start_afresh(reset, from, measure)
  prove @has_bands_within(old self, @latest)
  @hold_at_zero(from, measure)
  prove @has_bands_within(old self, @latest)
  @crowding.see(@latest.values)
  if last_arrival is some(arrival) { @hold_rebounds(arrival, from, measure) }
  prove @has_bands_within(old self, @latest)
  for edit track in @tracks { (track.crossing, track.was_turned_back) = (none, false) }
}

// Follows each watch that the handlers have moved to its new value, and returns those that they've
// reset.
fn Lookout.follow_handlers(edit self, resumed: Sample) -> List<Int> {
  proved require not resumed.has_nan()
  claim @tracks.size == (old @tracks).size
  claim every watch, track in @tracks { (old self).has_followed(watch, resumed, track) }
  claim every watch in result {
    0 <= watch < @tracks.size and @tracks[watch].stance.is_clear()
  }

  nudges = @nudges(resumed)
  var reset = List<Int>()
  for watch, edit track in @tracks {
    invariant every done in 0..watch { (old self).has_followed(done, resumed, @tracks[done]) }
    invariant every later in watch..@tracks.size { identical(@tracks[later], (old @tracks)[later]) }
    invariant every done in reset { 0 <= done < watch and @tracks[done].stance.is_clear() }

    (from, to) = (@latest.values[watch], resumed.values[watch])
    if to == from { continue }

    allowed = if track.mark is none { nudges.for_unmarked } else { nudges.for_marked }
    prove if track.has_undone_overlap(from, to) { (old self).may_have_undone(watch, resumed) }
    proof a_nudge_is_small(old self, watch, resumed, allowed, track.nudge_by_itself(from, to))
    if track.follow_jump(from, to, nudge_by_others(allowed, watch)) is :reset { reset.push(watch) }
  }

  reset
}

// What a jump has done to a watch.
type Landing =
  // It's at zero, or in a band.
  | not_clear
  // It's clear, but its parts are as good as touching.
  | touching
  // It's clear, and has moved by no more than a nudge.
  | nudged
  | reset

// Takes a watch to where it has jumped, given how far others may have nudged it.
fn Track.follow_jump(edit self, from: F64, to: F64, by_others: F64) -> Landing {
  proved require not to.is_nan()
  spec is_nudge = (to - from).abs() < (old self).nudge_by_itself(from, to) + by_others

  claim (result is :not_clear) == not @stance.is_clear()
  claim identical(@noise, old @noise) and @stance.band().is_within(to, @noise)
  claim identical(@stance, Stance.of(to)) or (old @stance).covers(to) or is_nudge

  is_far = not @is_near_band(to)
  @stance = @stance_after_jump(from, to, @nudge_by_itself(from, to) + by_others)
  landing = @landing(from, to, by_others)
  if landing is :not_clear and is_far { @may_be_switched = true }

  // If noise then trips it, that mustn't pass for going through.
  if landing is :touching { @has_rebounded = true }
  landing
}

fn Track.landing(self, from: F64, to: F64, by_others: F64) -> Landing {
  if not @stance.is_clear() { return :not_clear }
  if @has_undone_overlap(from, to) or max(from.abs(), to.abs()) < by_others { return :touching }
  if (to - from).abs() >= by_others { :reset } else { :nudged }
}

// A watch that has only been nudged over zero hasn't left its side, and can still be hit from
// there.
fn Track.stance_after_jump(self, from: F64, to: F64, largest_nudge: F64) -> Stance {
  proved require not to.is_nan()
  spec is_nudge = (to - from).abs() < largest_nudge

  claim result.band().low <= 0.0 <= result.band().high and result.band().is_within(to, @noise)
  claim identical(result, Stance.of(to)) or @stance.covers(to) or is_nudge

  // A nudge never costs a watch its hit. That comes as soon as it goes further than its rounding.
  claim if is_nudge and @stance is :above | :below | :held(_, _) and @event(to) is some(direction) {
    every further: F64 {
      is_further = if direction is :rising { further > to + @noise } else { further < to - @noise }
      not is_further or @watch.trigger.event(result, further) == direction
    }
  }

  // If they've undone the overlap that a tie window left, the next hit mustn't wait for as much.
  band = Band.new(to, @noise)
  direction = @stance.departure(to) else return @stance.with_band(band.intersection(@stance.band()))

  // Only a jump that would swallow a hit is refused, so a timer can still be set a little later. A
  // marked watch can't be taken back across zero without the event that it wants for that.
  would_lose_hit = if @stance is :passing(last, _) {
    has_just_arrived = @crossing is some(crossing) and crossing.from.is_clear()
    last == direction or (@event(to) is not none and (@mark is not none or not has_just_arrived))
  } else {
    @event(to) is not none
  }

  if not (would_lose_hit and (to - from).abs() < largest_nudge) {
    Stance.of(to)
  } else if @stance.is_clear() {
    :held(direction, band)
  } else {
    @stance.with_band(band)
  }
}

// Holds each watch that starts the run within rounding of zero, or that a handler has put there, as
// if it had just landed. Otherwise noise could trip it before it had begun to move, and its real
// departure would then pass for the same crossing.
fn Lookout.hold_at_zero(edit self, from: Point, measure: Measure) {
  claim @tracks.size == (old @tracks).size and identical(@latest, old @latest)
  claim every watch, track in @tracks {
    earlier = (old @tracks)[watch]
    is_at_zero = earlier.stance is :on_zero or @latest.value(watch).abs() <= track.noise
    identical(track, earlier) or (is_at_zero and track.stance.margin() <= track.noise <= 0.0016)
  }

  is_start = from.time == @start
  if not (is_start or @tracks.any(track => track.stance is :on_zero)) { return }

  roundings = @placed_roundings(from, @latest.values, measure)
  for watch, edit track in @tracks {
    value = @latest.values[watch]
    noise = noise_at_zero(roundings[watch]) else continue
    if track.stance is :on_zero or (is_start and value.abs() <= noise) {
      track.noise = noise
      track.stance = :held(:falling, Band.new(0.0, noise))
    }
  }
}
