// Decides when a watch has crossed zero, and whether that's an event.

pub type Direction = rising | falling

// Which crossings of a watch are events.
pub type Trigger =
  | rising
  | falling
  // Every change of side, including the one when a handler turns the watch straight back.
  | either
  // Arriving at zero from either side. Rebounding from it isn't another event. A watch that starts
  // at zero is taken to be above it.
  | impact
  // A floor, wall or neighbor that nothing may pass, with the free side above zero. It's hit again
  // whenever it goes lower than where it was left.
  | barrier

pub data Watch {
  trigger: Trigger,
  // Of events at the same moment, the one with the higher priority is handled first.
  priority: Int = 0,
  // Marks it, so that it has an event when a handler or a change takes it to zero or across.
  counts_jumps: Bool = false,
}

// The values at which a watch is still at its last crossing. They're those from zero to its
// overlap, which is how far past zero it was handled, give or take rounding.
pub data Band { low: F64, high: F64 }

// A watch that wasn't finite has no overlap. No value could ever leave a band of NaNs.
pub fn Band.new(overlap: F64, noise: F64) -> Band {
  claim if noise >= 0.0 {
    result.low <= 0.0 <= result.high and result.is_within(overlap, noise)
  }

  Band { low: overlap.min_ignoring_nan(0.0) - noise, high: overlap.max_ignoring_nan(0.0) + noise }
}

// Whether it reaches no further than `noise` beyond zero and `overlap`.
pub spec fn Band.is_within(self, overlap: F64, noise: F64) -> Bool {
  (@low >= -noise or @low >= overlap - noise) and (@high <= noise or @high <= overlap + noise)
}

// Whether it only reaches further than that where an earlier band did.
pub spec fn Band.has_grown_within(self, earlier: Band, overlap: F64, noise: F64) -> Bool {
  (@low >= earlier.low or @low >= -noise or @low >= overlap - noise)
    and (@high <= earlier.high or @high <= noise or @high <= overlap + noise)
}

pub fn Band.union(self, other: Band) -> Band {
  Band { low: min(@low, other.low), high: max(@high, other.high) }
}

pub fn Band.intersection(self, other: Band) -> Band {
  Band { low: max(@low, other.low), high: min(@high, other.high) }
}

// Which way a value has left the band, if it has.
pub fn Band.departure(self, value: F64) -> Direction? {
  if value > @high { :rising } else if value < @low { :falling } else { none }
}

// Where a watch stands. Just after a crossing, the sign of its value is only rounding, so a watch
// keeps that crossing's direction until it leaves a band around zero.
pub type Stance =
  | above
  | below
  | on_zero
  // It has crossed, and is carrying on.
  | passing(Direction, Band)
  // It has crossed, and a handler has stopped it or turned it back.
  | held(Direction, Band)

pub fn Stance.of(value: F64) -> Stance {
  if value > 0.0 { :above } else if value < 0.0 { :below } else { :on_zero }
}

pub fn Stance.is_clear(self) -> Bool { self is :above | :below }

pub fn Stance.band(self) -> Band {
  match self {
    :above | :below | :on_zero => Band { low: 0.0, high: 0.0 }
    :passing(_, band) | :held(_, band) => band
  }
}

// Whether a watch with this value is still at zero, or at its last crossing.
pub spec fn Stance.covers(self, value: F64) -> Bool {
  not @is_clear() and @band().low <= value <= @band().high
}

// The furthest from zero that its band reaches.
pub fn Stance.margin(self) -> F64 { max(-@band().low, @band().high) }

pub fn Stance.with_band(self, band: Band) -> Stance {
  match self {
    :above | :below | :on_zero => self
    :passing(direction, _) => :passing(direction, band)
    :held(direction, _) => :held(direction, band)
  }
}

// Which way a watch has left this stance, if it has. Reaching zero counts as crossing it.
pub fn Stance.departure(self, value: F64) -> Direction? {
  match self {
    :above => if value <= 0.0 { :falling } else { none }
    :below => if value >= 0.0 { :rising } else { none }
    :on_zero | :passing(_, _) | :held(_, _) => @band().departure(value)
  }
}

// The stance of a watch that has moved on to this value.
pub fn Stance.after(self, value: F64) -> Stance {
  if @departure(value) is none { self } else { Stance.of(value) }
}

// The direction of the event that a watch has had, if it has moved from a stance to this value.
pub fn Trigger.event(self, stance: Stance, value: F64) -> Direction? {
  direction = try stance.departure(value)
  if stance is :passing(last, _) and last == direction { return none }  // It's the same crossing.

  is_wanted = match self {
    :rising => direction == :rising
    :falling | :barrier => direction == :falling
    :either => true
    :impact => match stance {
      :above | :below => true
      :on_zero => direction == :falling
      :passing(_, _) => false
      :held(last, _) => last == direction
    }
  }

  if is_wanted { direction } else { none }
}

// A watch that fell from above to zero or below has an event, unless it only wants rising ones.
pub proof fn a_fall_is_noticed(trigger: Trigger, earlier: F64, later: F64) {
  require earlier > 0.0, later <= 0.0
  claim (trigger.event(Stance.of(earlier), later) == :falling) == (trigger != :rising)
}

// A watch that rose from below to zero or above has an event, unless it only wants falling ones.
pub proof fn a_rise_is_noticed(trigger: Trigger, earlier: F64, later: F64) {
  require earlier < 0.0, later >= 0.0
  claim (trigger.event(Stance.of(earlier), later) == :rising)
    == (trigger is not :falling | :barrier)
}

// A watch that stays on one side has no event.
pub proof fn one_side_is_quiet(trigger: Trigger, earlier: F64, later: F64) {
  require (earlier > 0.0 and later > 0.0) or (earlier < 0.0 and later < 0.0)
  claim trigger.event(Stance.of(earlier), later) is none
}
