// Records how the watches stand when the run pauses. A pause goes like this:
// 1. `scan` stops at a crossing, or `rewind` at a change's time. Either calls `pause`.
// 2. `note_arrival` looks at the watches before anything has touched them.
// 3. Handlers and changes have their turns. `note_turns` looks between them, and `jumps` after each
//    round. A stop only draws this stage out, so a change after one is part of the same pause.
// 4. `resume` takes up the watches where they've been left.

part of lookout

// A look for a heading may go on for as long as its watch took to move by this many margins.
const look_margins = 16.0

// Why the run has paused.
type Cause =
  // A watch has crossed, even if it took a change to show that a tie window was holding it.
  | crossings
  // A change came at the time of the start or the last crossings, once the run had resumed there.
  | change_at_once
  | change_later

// The state and the watches' headings and slopes at the latest pause, before any handler had run,
// and the time since the last event.
data Arrival {
  cause: Cause,
  point: Point,
  headings: List<Heading?>,
  slopes: List<F64>,
  waited: F64,
}

// Whether the handlers have set a part of the state moving that was still.
fn Arrival.has_woken(self, point: Point) -> Bool {
  for i, rate in point.rates {
    if rate != 0.0 and @point.rates[i] == 0.0 { return true }
  }

  false
}

// Sets the watches up for a pause at the latest sample.
fn Lookout.pause(edit self, step: Step) {
  claim identical((@latest, @end), (old @latest, old @end))

  @settle()
  @note_sides()
  @note_crowding(step)
  @hold_barriers()
  @reach = step.length()
}

fn Lookout.note_crowding(edit self, step: Step) {
  pace = Pace { step: step.length(), usual_step: @lull.usual_step, waited: @waited() }
  for watch, track in @tracks {
    if track.crossing is some(crossing) and crossing.is_event {
      hit = Hit {
        watch,
        time: @latest.time,
        from: crossing.from,
        to: track.stance,
        barrier: track.barrier,
        has_rebounded: track.has_rebounded,
      }

      @crowding.note(hit, pace)
    }
  }
}

pub fn Lookout.note_arrival(edit self, point: Point, measure: Measure) {
  roundings = @moving_roundings(point, @latest.values, measure)
  @widen_margins(roundings, @steepnesses_around(point, @latest.values, roundings, measure))
  @reach = @reach_from(@reach)
  headings = @headings(point, measure, Track.is_passing)
  ahead = @values_along(point, approach_fraction * @reach, measure)
  for watch, edit track in @tracks {
    track.was_turned_back = track.is_false_start(headings[watch]?.direction, ahead[watch])
  }

  slopes = @slopes(@latest, point.state, point.rates, measure)
  @arrival = Arrival { cause: @cause(), point, headings, slopes, waited: @waited() }
}

fn Lookout.cause(self) -> Cause {
  if @tracks.any(track => track.crossing is not none) { return :crossings }
  if @waited() > 0.0 { :change_later } else { :change_at_once }
}

// A step's length is far enough to show a heading, unless the watch has hardly moved in the whole
// run, as when a part starts at rest on its floor. That goes by its widened margin.
fn Lookout.reach_from(self, least: F64) -> F64 {
  var reach = least
  for track in @tracks {
    if track.crossing is none { continue }
    time_per_margin = @waited() * track.stance.margin() / track.range
    reach = reach.max_ignoring_nan(look_margins * time_per_margin)
  }

  reach
}
