// Judges from five evenly spaced values of a watch whether it could dip across zero between them.

import ./quartic { turns_near_zero, value_at }

// A watch has to keep this many times its roughness away from zero. A sharp turn at zero leaves
// the nearest value within about once its roughness, and a cusp somewhat further.
const clearance_factor = 8.0

// A close-up shows how far a watch moves in this fraction of the time between two values. It's
// no round number, since a wave's cycle may be.
pub const close_fraction = 1.0 / 61.0

pub type Shape {
  values: [F64; 5],
  // Where the quartic through the values turns, if that's near zero.
  pub readonly turns: List<F64>,
  // How far the values are from a smooth curve, and how much of that may be rounding.
  roughness: F64,
  noise: F64,
  // How near the quartic comes to zero, at the values and its turns.
  clearance: F64,
}

// A first value that's within `margin` is the watch leaving zero, and not closing on it.
pub fn Shape.new(values: [F64; 5], margin: F64, noise: F64) -> Shape {
  // Unlike the fourth difference, these two can't both miss a corner.
  early = third_difference(values[..4]).abs()
  late = third_difference(values[1..]).abs()

  // A first value that's off the curve of the others has turned since it left.
  is_leaving = values[0].abs() <= margin and early <= 2.0 * late + noise
  turns = turns_near_zero(values)
  var clearance = if is_leaving { F64.infinity() } else { values[0].abs() }
  for value in values[1..] { clearance = min(clearance, value.abs()) }
  for position in turns { clearance = min(clearance, value_at(values, position).abs()) }

  // A dip can also be lost in the rounding of values that are far larger than it.
  roughness = max(early, late) + F64.epsilon() * largest_change(values)
  Shape { values, turns, roughness, noise, clearance }
}

// Whether the values are too rough for the quartic to be trusted so near to zero.
pub fn Shape.is_too_rough(self) -> Bool {
  // A watch that stops being finite may have dipped first.
  if @values.any(value => value.is_nan()) { return not @values[0].is_nan() }

  @roughness > @noise and @clearance < clearance_factor * min(@roughness, pace(@values))
}

// Whether it was closing fast enough to reach zero before the second value, and seems to have
// slowed. It may instead have dipped and come back level. `drop` is how much nearer to zero it
// would come between two values, at the speed that it had before the first.
pub fn Shape.has_slowed_suddenly(self, drop: F64) -> Bool {
  height = @values[0].abs()
  @noise < height < 2.0 * drop and height - @values[1].abs() < drop / 2.0
}

// Whether a move that the values don't show is fast enough to have reached zero between two.
pub fn Shape.may_have_swung(self, unseen_move: F64) -> Bool {
  unseen_move > @noise and @clearance < 2.0 * unseen_move / close_fraction
}

// Whether a watch that kept up a close-up's speed would change far more than these values do.
pub fn is_too_fast_for(values: [F64; 5], move: F64) -> Bool {
  move / close_fraction > 2.0 * pace(values)
}

// The most that it changes from one value to the next, apart from one leap with values on both
// sides to show that it wasn't heading for zero. A leap is rough at every scale, but hides nothing.
fn pace(values: [F64; 5]) -> F64 {
  [a, b, c, d] = changes(values)
  max(max(a, d), min(b, c))
}

// Whether it only closes on zero and then draws away, or does just one of those.
pub fn Shape.is_valley(self) -> Bool {
  var is_drawing_away = false, crossings = 0
  for i in 1..5 {
    change = @values[i].abs() - @values[i - 1].abs()
    if change < 0.0 and is_drawing_away { return false }
    if change > 0.0 { is_drawing_away = true }
    if (@values[i] < 0.0) != (@values[i - 1] < 0.0) { crossings += 1 }
  }

  // Going across and back is closing on zero twice, even if the values are all of one size.
  crossings <= 1
}

// The most that a watch changes from one value to the next.
fn largest_change(values: [F64; 5]) -> F64 {
  [a, b, c, d] = changes(values)
  max(max(a, b), max(c, d))
}

fn changes(values: [F64; 5]) -> [F64; 4] {
  [a, b, c, d, e] = values
  [(b - a).abs(), (c - b).abs(), (d - c).abs(), (e - d).abs()]
}

fn third_difference(values: [F64]) -> F64 {
  values[3] - 3.0 * values[2] + 3.0 * values[1] - values[0]
}
