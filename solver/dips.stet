// Looks between a step's quarters, for watches that dip across zero and come back.

part of lookout

// A wave is followed for this many cycles without an event. So a span that's under this fraction of
// the time since the last event is shorter than a cycle.
const max_quiet_cycles = 100.0

// Five evenly spaced samples.
type Span = [Sample]

// A value that a watch has to be followed across, and how near to that counts as being there.
data Line { watch: Int, level: F64, margin: F64 }

// Each watch's zero, and the depth of each barrier that has been left well inside.
fn Lookout.lines(self) -> List<Line> {
  var lines = List<Line>()
  lines.reserve(@tracks.size)
  for watch, track in @tracks {
    var margin = track.stance.margin()
    if track.barrier is some(barrier) and barrier.level() < -track.noise {
      margin = barrier.noise
      lines.push(Line { watch, level: barrier.level(), margin })
    }

    lines.push(Line { watch, level: 0.0, margin })
  }

  lines
}

fn Line.height(self, sample: Sample) -> F64 { sample.values[@watch] - @level }

fn profile(span: Span, line: Line) -> [F64; 5] {
  var values = [0.0; 5]
  for i, sample in span { values[i] = line.height(sample) }
  values
}

fn spacing(span: Span) -> F64 { (span[4].time - span[0].time) / last_position }

fn time_at(span: Span, position: F64) -> F64 { span[0].time + position * spacing(span) }

// Each watch's largest move in two brief looks at a span's start, since a corner can hide one. Its
// five samples can't tell a straight line from a wave that has whole cycles between them.
fn Lookout.close_up(self, span: Span, step: Step, measure: Measure) -> List<F64>? {
  may_span_cycles = span[4].time - span[0].time > (span[4].time - @resumed_at) / max_quiet_cycles
  if not (may_span_cycles and close_fraction * spacing(span) > finest_spacing(step)) { return none }

  first = @sample_at(span, close_fraction, step, measure).values
  second = @sample_at(span, 2.0 * close_fraction, step, measure).values
  List.filled_by(
    first.size,
    i => max((first[i] - span[0].values[i]).abs(), (second[i] - first[i]).abs()),
  )
}

// A watch's move in a close-up, if that's too fast for what its span shows, or else 0.
fn Line.unseen_move(self, span: Span, close_up: List<F64>?) -> F64 {
  moves = close_up else return 0.0
  if is_too_fast_for(profile(span, self), moves[@watch]) { moves[@watch] } else { 0.0 }
}

// A search of one step.
data Search {
  // The times that it has found at which a watch is on a new side of zero, or may be.
  times: List<F64> = [],
  // How many more spans it may halve for a watch that turns several times in them. Noise does that
  // at every scale, and would be halved for ever. A single valley is followed to any depth.
  spare_halvings: F64,
}

// The times in a step at which a watch might be across zero though the quarters don't show it.
fn Lookout.dip_times(
  self,
  span: Span,
  close_up: List<F64>?,
  step: Step,
  measure: Measure,
) -> List<F64> {
  var search = Search { spare_halvings: step.length() / @shortest_step_after(step) }
  @search_span(span, close_up, @earlier, @lines(), step, measure, edit search)
  search.times
}

// Halves a span until the quartic through each watch's samples can be trusted to show its dips.
// `earlier` is a sample from before the span, which shows how the watches were closing on zero.
fn Lookout.search_span(
  self,
  span: Span,
  close_up: List<F64>?,
  earlier: Sample,
  lines: [Line],
  step: Step,
  measure: Measure,
  edit search: Search,
) {
  can_halve = spacing(span) > finest_spacing(step)
  is_whole_step = span[0].time == step.start and span[4].time == step.end.time
  var unsettled = List<Line>(), is_tangled = false
  for line in lines {
    values = profile(span, line)
    shape = Shape.new(values, line.margin, @tracks[line.watch].noise)
    speed = (line.height(earlier).abs() - values[0].abs()) / (span[0].time - earlier.time)
    is_clear = values[0].abs() > line.margin
    may_dip = shape.is_too_rough()
      or shape.may_have_swung(line.unseen_move(span, close_up))
      or (is_clear and shape.has_slowed_suddenly(speed * spacing(span)))
    if can_halve and may_dip and (shape.is_valley() or search.spare_halvings > 0.0) {
      unsettled.push(line)
      if not shape.is_valley() { is_tangled = true }
      continue
    }

    for position in shape.turns { search.times.push(time_at(span, position)) }
    if is_whole_step { continue }
    for i in 1..5 {
      // The first value under a barrier's depth may only be a rounding under it.
      is_under = line.level < 0.0 and values[i] < 0.0
      if is_under or Stance.of(values[i]) != Stance.of(values[i - 1]) {
        search.times.push(span[i].time)
      }
    }
  }

  if unsettled.is_empty() { return }
  if is_tangled { search.spare_halvings -= 1.0 }
  var before_half = copy earlier
  for first in [0, 2] {
    half = [
      span[first],
      @sample_at(span, F64(first) + 0.5, step, measure),
      span[first + 1],
      @sample_at(span, F64(first) + 1.5, step, measure),
      span[first + 2],
    ]

    // allow(may-not-terminate): It stops at the finest spacing, about 50 halvings down.
    @search_span(
      half,
      @close_up(half, step, measure),
      before_half,
      unsettled,
      step,
      measure,
      edit search,
    )
    before_half = half[3]
  }
}

fn Lookout.sample_at(self, span: Span, position: F64, step: Step, measure: Measure) -> Sample {
  time = time_at(span, position)
  @sample(time, step.state_at(time), measure)
}
