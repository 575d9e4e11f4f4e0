// Locates the crossings of one moment.

part of lookout

// How a watch approached zero is judged over this fraction of the step.
const approach_fraction = 1.0 / 64.0

// A watch that has crossed zero at the moment that's being handled.
type Crossing {
  direction: Direction,
  is_event: Bool,
  // Its stance beforehand.
  from: Stance,
  grain: Grain,
}

// Moves on to a sample, or else to the first events before it, and then returns true.
fn Lookout.pauses_before(
  edit self,
  sample: Sample,
  extra_times: [F64],
  step: Step,
  measure: Measure,
) -> Bool {
  proved require @latest.time < sample.time <= @end
  claim if succeeds { old @latest.time < @latest.time <= @end }
  claim identical(@end, old @end)
  claim if succeeds and not result { identical(@latest.time, sample.time) }

  loop {
    invariant identical(@end, old @end) and old @latest.time <= @latest.time <= sample.time

    if not (@latest.time < sample.time and @is_alarming(sample)) {
      @pass_to(sample, step, measure)
      return false
    }

    if @cross_before(sample, step, measure) { break }
  }

  @cross_ties(extra_times, step, measure)
  if @latest.time < @lull.prompt_until { @lull = Lull { start: @resumed_at } }
  @pause(step)
  true
}

// Moves on to a sample that has no event. A watch that's only a rounding across zero there is given
// a band, or its wobble could be an event in the other direction.
fn Lookout.pass_to(edit self, take sample: Sample, step: Step, measure: Measure) {
  claim identical((@latest, @end), (old sample, old @end))

  var crossed = List<(Int, Direction)>()
  for watch, track in @tracks {
    if track.stance.is_clear() and track.stance.departure(sample.values[watch]) is some(way) {
      crossed.push((watch, way))
    }
  }

  @move_to(sample)
  if crossed.is_empty() { return }

  point = Point { ..step.end, time: @latest.time, state: step.state_at(@latest.time) }
  roundings = @moving_roundings(point, @latest.values, measure)
  steepnesses = @steepnesses_around(point, @latest.values, roundings, measure)
  for (watch, way) in crossed {
    noise = noise_of(roundings[watch])
    is_near = 0.0 < noise and @latest.values[watch].abs() <= noise
    if is_near and is_wobble(roundings[watch], steepnesses[watch]) {
      (@tracks[watch].stance, @tracks[watch].noise) = (:passing(way, Band.new(0.0, noise)), noise)
    }
  }
}

// Moves to the first alarming time before this sample, and notes the watches that cross there.
// Returns false if that was only a barrier's rounding.
fn Lookout.cross_before(edit self, alarming: Sample, step: Step, measure: Measure) -> Bool {
  proved require @latest.time < alarming.time
  claim if succeeds { old @latest.time < @latest.time <= alarming.time }

  Bracket { before, after } = narrow(
    Bracket { before: @latest, after: alarming },
    time => @sample(time, step.state_at(time), measure).values,
    sample => @is_alarming(sample),
    bracket => @first_event_fraction(bracket),
  )

  @move_to(before)
  @remeasure_barriers(after, step, measure)
  if not @is_alarming(after) {
    @move_to(after)
    return false
  }

  approach_time = before.time - approach_fraction * step.length()
  approaching = @sample(approach_time, step.state_at(approach_time), measure)
  var steepnesses = List<F64>()
  for watch, value in after.values {
    from = @tracks[watch].stance
    direction = from.departure(value) else continue
    is_event = @tracks[watch].event(value) is not none

    // A crossing that isn't an event needs a margin too, or noise could make one by undoing it.
    if is_event or from.is_clear() {
      change = value - before.values[watch]
      if may_be_leap(change) and steepnesses.is_empty() {
        steepnesses = @steepnesses_behind(step, measure)
      }

      steepness = if steepnesses.is_empty() { 0.0 } else { steepnesses[watch] }
      grain = Grain.new(change, before.values[watch] - approaching.values[watch], steepness)
      @tracks[watch].crossing = Crossing { direction, is_event, from, grain }

      // It can't cross again until this moment is settled.
      @tracks[watch].stance = :passing(direction, Band.new(0.0, F64.infinity()))
    }
  }

  @move_to(after)
  true
}

// How far across a bracket its first event would be, if each watch moved in a straight line.
fn Lookout.first_event_fraction(self, bracket: Bracket) -> F64 {
  var first = F64.nan()
  for watch, value in bracket.after.values {
    direction = @tracks[watch].event(value) else continue
    band = @tracks[watch].stance.band()
    level = if direction is :rising { band.high } else { band.low }
    earlier = bracket.before.values[watch]
    first = first.min_ignoring_nan((level - earlier) / (value - earlier))
  }

  first
}

// Moves on over any crossings that are tied with the first. A handler then always finds that its
// watch has crossed.
fn Lookout.cross_ties(edit self, extra_times: [F64], step: Step, measure: Measure) {
  proved require @latest.time <= @end
  claim if succeeds { old @latest.time <= @latest.time <= @end }

  // A dip may be over before the horizon.
  horizon = min(tie_horizon(@latest.time, step, @options.tie_window), @end)
  for time in extra_times.filter(extra => @latest.time < extra < horizon) + [horizon] {
    sample = @sample(time, step.state_at(time), measure)
    if sample.has_nan() { return }

    while @latest.time < sample.time and not @latest.has_nan() and @is_alarming(sample) {
      _ = @cross_before(sample, step, measure)
    }
  }
}

spec fn Track.has_event(self) -> Bool { @crossing is some(crossing) and crossing.is_event }

// The events at the time that `scan` returned.
pub fn Lookout.events(self) -> List<Event> {
  claim if not @latest.time.is_nan() { is_moment(result, @latest.time) }
  claim every event in result { event.round == 0 }
  claim every watch in 0..@tracks.size {
    @tracks[watch].has_event() == result.any(event => event.watch == watch)
  }

  var events = List<Event>()
  for watch, track in @tracks {
    invariant every event in events { event.watch < watch and event.round == 0 }

    if track.crossing is some(crossing) and crossing.is_event {
      priority = track.watch.priority
      events.push(Event { time: @latest.time, watch, priority, direction: crossing.direction })
    }
  }

  events
}
