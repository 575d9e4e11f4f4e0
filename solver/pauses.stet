// Records how the watches stand when the run pauses, before any handler or change has touched them.

part of lookout

// A look for a heading may go on for as long as its watch took to move by this many margins.
const look_margins = 16.0

// The state and the watches' headings and slopes at the latest pause, before any handler had run,
// and the time since the last event.
data Arrival { point: Point, headings: List<Heading?>, slopes: List<F64>, waited: F64 }

// Whether the handlers have set a part of the state moving that was still.
fn Arrival.has_woken(self, point: Point) -> Bool {
  for i, rate in point.rates {
    if rate != 0.0 and @point.rates[i] == 0.0 { return true }
  }

  false
}

// Whether any watch has crossed at this pause. If none has, it's only for a change.
fn Lookout.has_crossings(self) -> Bool { @tracks.any(track => track.crossing is not none) }

// Sets the watches up for a pause at the latest sample.
fn Lookout.pause(edit self, step: Step) {
  claim identical((@latest, @end), (old @latest, old @end))

  @settle()
  @note_sides()
  @note_crowding(step)
  @hold_barriers()
  @reach = step.length()
}

fn Lookout.note_crowding(edit self, step: Step) {
  for watch, track in @tracks {
    if track.crossing is some(crossing) and crossing.is_event {
      @crowding.note(
        watch,
        @latest.time,
        crossing.from,
        track.stance,
        track.barrier,
        track.has_rebounded,
        step.length(),
        @lull.usual_step,
        @waited(),
      )
    }
  }
}

pub fn Lookout.note_arrival(edit self, point: Point, measure: Measure) {
  roundings = @moving_roundings(point, @latest.values, measure)
  @widen_margins(roundings, @steepnesses_around(point, @latest.values, roundings, measure))
  @reach = @reach_from(@reach)
  headings = @headings(point, measure, Track.is_passing)
  ahead = @values_along(point, approach_fraction * @reach, measure)
  for watch, edit track in @tracks {
    track.was_turned_back = track.is_false_start(headings[watch]?.direction, ahead[watch])
  }

  slopes = @slopes(@latest, point.state, point.rates, measure)
  @arrival = Arrival { point, headings, slopes, waited: @waited() }
}

// A step's length is far enough to show a heading, unless the watch has hardly moved in the whole
// run, as when a part starts at rest on its floor. That goes by its widened margin.
fn Lookout.reach_from(self, least: F64) -> F64 {
  var reach = least
  for track in @tracks {
    if track.crossing is none { continue }
    time_per_margin = @waited() * track.stance.margin() / track.range
    reach = reach.max_ignoring_nan(look_margins * time_per_margin)
  }

  reach
}
