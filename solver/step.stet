// One step of the Dormand-Prince 5(4) method, with its error estimate and its interpolant.
// The coefficients are from Hairer, Nørsett and Wanner, Solving Ordinary Differential Equations I.

import ./model { Rates, call_rates, is_finite }

const stage_count = 7

// How far into the step each stage is, as a fraction of its length.
const nodes = [0.0, 1.0 / 5.0, 3.0 / 10.0, 4.0 / 5.0, 8.0 / 9.0, 1.0, 1.0]

// Each stage's weights for the stages before it. The last row gives the fifth-order answer, so the
// last stage of one step is the first of the next.
const couplings: [[F64; 6]; 7] = [
  [0.0, 0.0, 0.0, 0.0, 0.0, 0.0],
  [1.0 / 5.0, 0.0, 0.0, 0.0, 0.0, 0.0],
  [3.0 / 40.0, 9.0 / 40.0, 0.0, 0.0, 0.0, 0.0],
  [44.0 / 45.0, -56.0 / 15.0, 32.0 / 9.0, 0.0, 0.0, 0.0],
  [19372.0 / 6561.0, -25360.0 / 2187.0, 64448.0 / 6561.0, -212.0 / 729.0, 0.0, 0.0],
  [9017.0 / 3168.0, -355.0 / 33.0, 46732.0 / 5247.0, 49.0 / 176.0, -5103.0 / 18656.0, 0.0],
  [35.0 / 384.0, 0.0, 500.0 / 1113.0, 125.0 / 192.0, -2187.0 / 6784.0, 11.0 / 84.0],
]

// The fifth-order answer's weights, less those of the fourth-order one.
const error_weights = [
  71.0 / 57600.0,
  0.0,
  -71.0 / 16695.0,
  71.0 / 1920.0,
  -17253.0 / 339200.0,
  22.0 / 525.0,
  -1.0 / 40.0,
]

// The weights of the interpolant's quartic term.
const quartic_weights = [
  -12715105075.0 / 11282082432.0,
  0.0,
  87487479700.0 / 32700410799.0,
  -10690763975.0 / 1880347072.0,
  701980252875.0 / 199316789632.0,
  -1453857185.0 / 822651844.0,
  69997945.0 / 29380423.0,
]

// A state, and its rates of change, at one time.
pub data Point {
  time: F64,
  state: List<F64>,
  rates: List<F64>,
  // What rounding has left out of the state. Without this, a state at the edge of where its rates
  // are defined could take steps that are too short to change it, for ever.
  remainders: List<F64>,
  // Whether those come from a step that a change cut short. They then count all through the next
  // step, and not just at its end, since a change may cut that one short too.
  is_cut: Bool = false,
}

pub fn Point.new(time: F64, take state: List<F64>, rates: Rates) -> Point {
  var found = List.filled(state.size, 0.0)
  call_rates(rates, time, state, edit found)
  Point { time, state, rates: found, remainders: List.filled(found.size, 0.0) }
}

// Takes on the remainders of the parts that a change has left alone. If they were lost at every
// frame, a slow part would never move, and parts that travel together would drift.
pub fn Point.carry_remainders(edit self, cut: Point) {
  claim identical(@time, old @time)

  for i, edit remainder in @remainders {
    if @state[i] == cut.state[i] { remainder = cut.remainders[i] }
  }

  @is_cut = true
}

pub fn Point.is_finite(self) -> Bool {
  @state.all(x => x.is_finite()) and @rates.all(x => x.is_finite())
}

// The state after this long, if its rates stayed as they are.
pub fn Point.along_tangent(self, duration: F64) -> List<F64> {
  List.filled_by(@state.size, i => @state[i] + duration * @rates[i])
}

// The nearest offset that moves its time either way with no rounding, to keep the state in step.
pub fn Point.exact_offset(self, offset: F64) -> F64 { (@time.abs() + offset) - @time.abs() }

// How one part of the state moves through a step.
data Curve {
  // Its whole change, and three terms that bend the straight line between its ends.
  terms: [F64; 4],
  // What rounding had left out of it at the start.
  remainder: F64,
}

fn Curve.change_by(self, done: F64) -> F64 {
  left = 1.0 - done
  done * (@terms[0] + left * (@terms[1] + done * (@terms[2] + left * @terms[3])))
}

pub type Step {
  pub readonly start: F64,
  pub readonly start_state: List<F64>,
  pub readonly end: Point,
  // An estimate of the error that this step adds to each part of the state.
  pub readonly errors: List<F64>,
  curves: List<Curve>,
  follows_cut: Bool,
}
  claim is_finite(@end.state)
  claim @errors.size == @start_state.size == @end.state.size

// Takes one step, however large its error is. Returns none if it meets a number that isn't finite,
// or its interpolant might.
pub fn Step.attempt(from: Point, until: F64, rates: Rates) -> Step? {
  claim if succeeds and result is some(step) {
    identical(step.start, from.time) and identical(step.end.time, until)
  }

  size = from.state.size
  length = until - from.time
  var stages = List<F64>(), state = copy from.state, changes = List.filled(size, 0.0)
  stages.extend(from.rates)
  stages.grow_to(stage_count * size, 0.0)

  for stage in 1..stage_count {
    combine(stages, couplings[stage][..stage], length, edit changes)
    for i in 0..size { state[i] = from.state[i] + (changes[i] + from.remainders[i]) }
    if not state.all(x => x.is_finite()) { return none }

    time = if nodes[stage] == 1.0 { until } else { from.time + nodes[stage] * length }
    call_rates(rates, time, state, edit stages[stage * size..(stage + 1) * size])
  }

  remainders =
    List.filled_by(size, i => changes[i] + from.remainders[i] - (state[i] - from.state[i]))
  end = Point { time: until, state, rates: copy stages[(stage_count - 1) * size..], remainders }
  if not end.is_finite() { return none }

  var errors = List.filled(size, 0.0), quartic_terms = List.filled(size, 0.0)
  combine(stages, error_weights, length, edit errors)
  combine(stages, quartic_weights, length, edit quartic_terms)
  var is_bounded = true
  curves = List.filled_by(size, i => {
    bend = length * from.rates[i] - changes[i]
    curve = [changes[i], bend, changes[i] - length * end.rates[i] - bend, quartic_terms[i]]
    if may_overflow(from.state[i], curve) { is_bounded = false }
    Curve { terms: curve, remainder: from.remainders[i] }
  })

  if not is_bounded { return none }
  Step { start: from.time, start_state: from.state, end, errors, curves, follows_cut: from.is_cut }
}

// A curve can overflow between ends that are finite. Its terms are doubled, since a tie may follow
// it a little past its end.
fn may_overflow(start: F64, curve: [F64; 4]) -> Bool {
  [a, b, c, d] = curve
  not (start.abs() + 2.0 * (a.abs() + b.abs() + c.abs() + d.abs())).is_finite()
}

// Sets `sums` to the step's length times a weighted sum of the first few stages.
fn combine(stages: [F64], weights: [F64], length: F64, edit sums: [F64]) {
  sums.fill(0.0)
  for stage, weight in weights {
    rates = stages[stage * sums.size..(stage + 1) * sums.size]
    scale = length * weight
    for i in 0..sums.size { sums[i] += scale * rates[i] }
  }
}

pub fn Step.length(self) -> F64 { @end.time - @start }

// The state at any time in the step, to fourth order. It's exact at both ends, and still good a
// little way outside them.
pub fn Step.state_at(self, time: F64) -> List<F64> {
  claim if time == @end.time { identical(result, @end.state) }

  if time == @end.time { return @end.state }

  done = (time - @start) / @length()
  adds_remainders = @follows_cut and time != @start
  List.filled_by(@curves.size, i => {
    change = @curves[i].change_by(done)
    @start_state[i] + if adds_remainders { change + @curves[i].remainder } else { change }
  })
}

// What rounding has left out of the state at a time in the step.
pub fn Step.remainders_at(self, time: F64) -> List<F64> {
  state = @state_at(time)
  done = (time - @start) / @length()
  List.filled_by(@curves.size, i => {
    @curves[i].change_by(done) + @curves[i].remainder - (state[i] - @start_state[i])
  })
}
