// Finds the events of marked watches' jumps. All the rounds at one time are one pause to the rest
// of the lookout, which only takes up the watches after the last.

part of lookout

// What's known about a marked watch.
data Mark {
  // Which side it's on, even if it's at zero or has been nudged over. It's only `on_zero` if it has
  // been there since the start, and there's none before that.
  side: Stance? = none,
  // When it last got to a new side by a jump, or by a leap that left it no band.
  flipped_at: F64 = F64.nan(),
  // When handlers or changes last moved it, by more than a nudge and out of any band.
  moved_at: F64 = F64.nan(),
}

// Reaching zero counts as crossing it.
fn Mark.cross(edit self, direction: Direction) {
  @side = if direction is :rising { Stance.above } else { Stance.below }
}

// Takes up the marked watches as they are at the start, before a change moves them.
pub fn Lookout.start_marks(edit self, from: Point, measure: Measure) {
  claim identical((@latest.time, @end), (old @latest.time, old @end))

  values = @sample(from.time, from.state, measure).values
  noises = @noises_at(from, values, measure)
  for watch, edit track in @tracks {
    (value, noise) = (values[watch], noises[watch])
    if not (track.mark is some(mark) and mark.side is none) or value.is_nan() { continue }

    is_at_zero = value.abs() <= noise
    track.mark = Mark { side: if is_at_zero { Stance.on_zero } else { Stance.of(value) } }
    track.stance = if is_at_zero { :held(:falling, Band.new(0.0, noise)) } else { Stance.of(value) }
    @latest.values[watch] = value
  }
}

// Notes the new side of each marked watch that has crossed at this pause.
fn Lookout.note_sides(edit self) {
  for edit track in @tracks {
    crossing = track.crossing else continue
    edit mark = track.mark else continue
    mark.cross(crossing.direction)
    if track.stance.is_clear() { mark.flipped_at = @latest.time }
  }
}

// Puts each marked watch on the side where it has been left, and returns the events of those jumps,
// as this round.
pub fn Lookout.jumps(edit self, point: Point, round: Size, measure: Measure) -> List<Event> {
  claim identical((@latest, @end), (old @latest, old @end))
  claim if succeeds and not point.time.is_nan() { is_moment(result, point.time) }
  claim if succeeds {
    every event in result { event.round == round }
  }

  // A watch that isn't finite ends the run as it resumes.
  left = @sample(point.time, point.state, measure)
  if left.has_nan() or not @has_moved_marks(left) { return [] }

  noises = @noises_at(point, left.values, measure)
  stances = @stances_after(point, left, measure)
  var events = List<Event>()
  for watch, edit track in @tracks {
    invariant every event in events {
      event.watch < watch and identical((event.time, event.round), (point.time, round))
    }

    value = left.values[watch]
    is_moved = value != @latest.values[watch] and stances[watch] is :above | :below | :on_zero
    direction = track.jump(point.time, value, noises[watch], is_moved) else continue
    events.push(Event { time: point.time, round, watch, priority: track.watch.priority, direction })
  }

  events
}

fn Lookout.has_moved_marks(self, left: Sample) -> Bool {
  for watch, track in @tracks {
    mark = track.mark else continue
    if mark.moved_at == left.time or left.values[watch] != @latest.values[watch] { return true }
  }

  false
}

// Follows a marked watch to where it has been left, and returns the direction of any event.
fn Track.jump(edit self, time: F64, left: F64, noise: F64, is_moved: Bool) -> Direction? {
  spec has_flipped = old @mark?.flipped_at == time
  spec is_left_there = is_moved and not (has_flipped and left.abs() <= noise)
  spec trigger = old @watch.trigger

  // One that has been moved has an event just if that's from one side to zero or across, in a
  // direction that its trigger wants.
  claim if is_left_there and old @mark?.side == :below {
    result
      == if left >= 0.0 and trigger is not :falling | :barrier { Direction.rising } else { none }
  }

  claim if is_left_there and old @mark?.side == :above {
    result == if left <= 0.0 and trigger is not :rising { Direction.falling } else { none }
  }

  // There's none for an unmarked watch, at the start, for staying put or for being set back to
  // zero.
  claim if old @mark?.side is none { result is none }
  claim if not (is_moved or has_flipped or old @mark?.moved_at == time) { result is none }
  claim if has_flipped and left == 0.0 and noise >= 0.0 { result is none }

  // An event always leaves it on the side that it went to, so its next can't be the same one.
  claim if result is some(way) {
    side = if way is :rising { Stance.above } else { Stance.below }
    @mark?.side == side and old @mark?.side != side
  }

  edit mark = @mark else return none
  side = try mark.side
  if is_moved { mark.moved_at = time }

  // One that has just crossed may be set back to zero, whatever earlier rounds did. Any other's
  // band is no excuse once a round has taken it out.
  has_stayed = if mark.flipped_at == time {
    left.abs() <= noise
  } else {
    not is_moved and (@crossing is not none or mark.moved_at != time)
  }

  if has_stayed { return none }

  mark.cross(try side.departure(left))

  // Mirroring a rounding is no flip. A new band would deepen each of a bouncing part's hits.
  if @crossing is none or left.abs() > noise { mark.flipped_at = time }
  @watch.trigger.event(side, left)
}

// The stances that the watches would take if the run resumed here.
fn Lookout.stances_after(self, point: Point, left: Sample, measure: Measure) -> List<Stance> {
  proved require not left.has_nan()

  var trial = copy self
  if @arrival is some(arrival) { trial.refit_bands(arrival, point, left, measure) }
  _ = trial.follow_handlers(left)
  trial.tracks.map(track => track.stance)
}

// How near zero each watch has to be to count as being there.
fn Lookout.noises_at(self, point: Point, values: [F64], measure: Measure) -> List<F64> {
  claim if succeeds {
    every noise in result { noise >= 0.0 }
  }

  roundings = @placed_roundings(point, values, measure)
  roundings.map(rounding => noise_at_zero(rounding) else 0.0)
}

// Takes up the marked watches where they've been left.
fn Lookout.place_marks(edit self, from: Point, measure: Measure) {
  claim identical((@latest, @end), (old @latest, old @end))

  values = @latest.values
  has_any_flipped = @tracks.any(track => track.mark?.flipped_at == from.time)
  noises = if has_any_flipped { @noises_at(from, values, measure) } else { [] }
  for watch, edit track in @tracks {
    track.place_mark(from.time, values[watch], if has_any_flipped { noises[watch] } else { 0.0 })
  }
}

fn Track.place_mark(edit self, time: F64, value: F64, noise: F64) {
  proved require noise >= 0.0
  claim if old @mark is none { identical(self, old self) }

  // A jump is one event. Going on from where it has been left, however far, isn't another.
  claim if old @mark is some(mark) and mark.flipped_at == time {
    every further: F64 {
      is_onward = (mark.side == :above and 0.0 <= value <= further)
        or (mark.side == :below and further <= value <= 0.0)
      not is_onward or @event(further) is none
    }
  }

  mark = @mark else return
  if mark.flipped_at == time and value.abs() <= noise {
    // It has had its event, so going on from zero isn't another, however long it rests first.
    direction = if mark.side == :above { Direction.rising } else { Direction.falling }
    (@stance, @noise) = (:passing(direction, Band.new(0.0, noise)), noise)
    @has_rebounded = false
  } else if mark.flipped_at == time {
    @stance = Stance.of(value)
  }

  side = if @stance.is_clear() { @stance } else { mark.side else Stance.on_zero }
  @mark = Mark { ..mark, side }
}
