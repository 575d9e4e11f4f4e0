// Notices when events pile up. It goes by each watch's own events, since many different watches may
// fairly trip together, while events can't be endless unless some one watch's are.

// This many crowded events in a row are a pile-up. Fewer are let through as a brief rattle.
const streak_limit = 10

// Events that were this fraction of the time so far apart would take a billion more to double it.
const default_gap_fraction = 1e-9

// Events that are fewer floats apart than this can't reliably be told apart.
const min_gap_floats = 64.0

pub data PileUp {
  watch: Int,
  // The time between its last two events.
  gap: F64,
}

// One watch's recent events.
data History {
  time: F64 = -F64.infinity(),
  // The gap before the last event, and its ratio to the gap before that. They're NaN until known.
  gap: F64 = F64.nan(),
  ratio: F64 = F64.nan(),
  // How many events in a row were crowded.
  streak: Int = 0,
}

pub type Crowding {
  start: F64,
  min_event_gap: F64?,
  histories: List<History>,
  pub readonly pile_up: PileUp? = none,
}

pub fn Crowding.new(watch_count: Size, start: F64, min_event_gap: F64?) -> Crowding {
  Crowding { start, min_event_gap, histories: List.filled(watch_count, History {}) }
}

// Notes an event. `was_clear` says whether its watch came from further than rounding could take it.
pub fn Crowding.note(edit self, watch: Int, time: F64, was_clear: Bool, step_length: F64) {
  last = @histories[watch]
  gap = if last.time.is_finite() { time - last.time } else { F64.nan() }
  ratio = gap / last.gap
  resolution = min_gap_floats * F64.epsilon() * time.abs()

  // A watch that's coarsely rounded, or slow, chatters at gaps that are far above the least one.
  is_chatter = not was_clear and gap <= step_length
  least_gap = @min_event_gap else (default_gap_fraction * (time - @start))
  streak = if is_chatter or gap <= max(least_gap, resolution) { last.streak + 1 } else { 0 }

  // Gaps that shrink quickly run out of floats before they make a streak, and the next event would
  // be lost in rounding.
  trend = max(ratio, last.ratio)
  is_collapsing = was_clear and trend < 1.0 and gap * trend <= resolution

  @histories[watch] = History { time, gap, ratio, streak }
  if (streak >= streak_limit or is_collapsing) and @pile_up is none {
    @pile_up = PileUp { watch, gap }
  }
}
