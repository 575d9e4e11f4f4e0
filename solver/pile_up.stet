// Notices when events pile up. It goes by each watch's own events, since many different watches may
// fairly trip together, while events can't be endless unless some one watch's are.

import ./barrier { Barrier }
import ./watch { Stance }

// This many crowded events in a row are a pile-up. Fewer are let through as a brief rattle.
const streak_limit = 10

// Events that were this fraction of the time so far apart would take a billion more to double it.
const default_gap_fraction = 1e-9

// Events that are fewer floats apart than this can't reliably be told apart.
const min_gap_floats = 64.0

// Within this fraction of a step's start, its interpolant's rounding can keep a part bouncing.
const min_gap_step_fraction = 1e-11

// A watch that stays within this many margins of zero is only rattling. One margin isn't enough,
// since a handler that snaps a part to its floor can lift it by that much on each bounce, for ever.
const rattle_margins = 16.0

// A watch that lay at zero for more than this many steps' length was resting, and not chattering.
const chatter_steps = 4.0

pub data PileUp {
  watch: Int,
  // The time between its last two events.
  gap: F64,
}

// One watch's recent events.
data History {
  time: F64 = -F64.infinity(),
  // The gap before the last event, and its ratio to the gap before that. They're NaN until known.
  gap: F64 = F64.nan(),
  ratio: F64 = F64.nan(),
  // How many events in a row were crowded.
  streak: Int = 0,
  // The last crossing's margin, and the furthest that the watch has been from zero since.
  margin: F64 = 0.0,
  peak: F64 = 0.0,
}

// A watch's event for a crossing.
pub data Hit {
  watch: Int,
  time: F64,
  // The watch's stances before and after it.
  from: Stance,
  to: Stance,
  barrier: Barrier?,
  has_rebounded: Bool,
}

// The lengths of time that the gap before an event is compared with.
pub data Pace {
  step: F64,
  // How long that step could have been but for changes.
  usual_step: F64,
  // The time since the last event of any watch.
  waited: F64,
}

// How close together a run's events may keep coming.
pub data GapLimit { start: F64, min_event_gap: F64? }

fn GapLimit.at(self, time: F64) -> F64 {
  @min_event_gap else (default_gap_fraction * (time - @start))
}

// How crowded the events of the watches' crossings are.
pub type Crowding {
  least_gap: GapLimit,
  histories: List<History>,
  // The watch that had the latest event.
  latest_watch: Int? = none,
  pub readonly pile_up: PileUp? = none,
}

pub fn Crowding.new(watch_count: Size, least_gap: GapLimit) -> Crowding {
  Crowding { least_gap, histories: List.filled(watch_count, History {}) }
}

// Notes how far the watches are from zero.
pub fn Crowding.see(edit self, values: [F64]) {
  for watch, edit history in @histories { history.peak = max(history.peak, values[watch].abs()) }
}

// Notes that a watch's last crossing has turned out to need a wider margin.
pub fn Crowding.widen(edit self, watch: Int, margin: F64) { @histories[watch].margin = margin }

// Whether a watch has hardly left zero since its last event.
pub fn Crowding.is_rattling(self, watch: Int) -> Bool {
  last = @histories[watch]
  last.time.is_finite() and last.peak <= rattle_margins * last.margin
}

pub fn Crowding.note(edit self, hit: Hit, pace: Pace) {
  Hit { watch, time, .. } = hit
  last = @histories[watch]
  gap = if last.time.is_finite() { time - last.time } else { F64.nan() }
  ratio = gap / last.gap
  resolution = min_gap_floats * F64.epsilon() * time.abs()

  // A watch that's coarsely rounded, or slow, chatters at gaps that are far above the least one.
  // A barrier may do that at any depth, and take any number of steps to sink to its next hit.
  is_chatter = if hit.barrier is some(barrier) {
    barrier.rise <= rattle_margins * barrier.slack
      and gap <= chatter_steps * max(pace.step, pace.waited)
  } else {
    @is_rattling(watch) and gap <= chatter_steps * max(pace.step, pace.usual_step)
  }

  is_close = gap <= max(@least_gap.at(time), max(resolution, min_gap_step_fraction * pace.step))
  streak = if is_chatter or is_close { last.streak + 1 } else { 0 }

  // Gaps that shrink quickly run out of floats before they make a streak, and the next event would
  // be lost in rounding. But a part that's knocked between its neighbors has gaps that shrink by
  // chance, and its hits can't be lost, since it's held after each one.
  trend = max(ratio, last.ratio)
  is_jostled = hit.has_rebounded and @latest_watch != watch
  is_collapsing =
    hit.from.is_clear() and trend < 1.0 and gap * trend <= resolution and not is_jostled

  // A part that gets deeper at each hit would go through, however far apart they are.
  is_sinking = hit.barrier is some(barrier) and barrier.slips() >= streak_limit

  @latest_watch = watch
  @histories[watch] = History { time, gap, ratio, streak, margin: hit.to.margin() }
  if (streak >= streak_limit or is_collapsing or is_sinking) and @pile_up is none {
    @pile_up = PileUp { watch, gap }
  }
}

// One watch's latest jump event, and how many in a row were crowded.
data Streak { time: F64 = -F64.infinity(), length: Int = 0 }

// How crowded the events of marked watches' jumps are. They're counted apart, since their gap from
// a crossing at the same time would look like a collapse.
pub type JumpCrowding {
  least_gap: GapLimit,
  streaks: Map<Int, Streak> = Map(),
  pub readonly pile_up: PileUp? = none,
}

pub fn JumpCrowding.new(least_gap: GapLimit) -> JumpCrowding { JumpCrowding { least_gap } }

pub fn JumpCrowding.note(edit self, watch: Int, time: F64) {
  last = @streaks.get(watch) else Streak {}
  gap = time - last.time
  length = if gap <= @least_gap.at(time) { last.length + 1 } else { 0 }
  @streaks[watch] = Streak { time, length }
  if length >= streak_limit and @pile_up is none { @pile_up = PileUp { watch, gap } }
}

// Jumps that a change sets off aren't more of those that came before it.
pub fn JumpCrowding.start_afresh(edit self) { @streaks.clear() }
