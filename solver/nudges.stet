// Works out how far handlers may have moved a watch just by undoing overlaps.

part of lookout

// A watch that's left more than this many overlaps from zero has been reset. One isn't enough,
// since a handler may mirror an overlap that its neighbors' handlers have just deepened.
const undo_factor = 4.0

// Undoing an overlap may nudge other watches by this many times as much. That allows for a chain of
// neighbors, and for watches with different gains.
const nudge_factor = 16.0

// How far the undoing of one watch's overlap may have moved the others.
data Nudge { source: Int, size: F64 }

// The nudges that one moment's handlers may have given, with the largest first.
data Nudges { for_unmarked: List<Nudge>, for_marked: List<Nudge> }

// A handler that sets a part back on its wall moves it by about a margin, and so may nudge it into
// a neighbor. Moving a coarse watch on to its next reading looks just like mirroring its overlap,
// so that isn't allowed to nudge a marked watch.
fn Lookout.nudges(self, resumed: Sample) -> Nudges {
  claim every nudge in result.for_unmarked { @allows(nudge, resumed) }
  claim every nudge in result.for_marked { @allows(nudge, resumed) }

  Nudges {
    for_unmarked: @nudges_from(resumed, _ => true),
    for_marked: @nudges_from(resumed, track => not track.has_crossed_coarsely()),
  }
}

fn Lookout.nudges_from(self, resumed: Sample, is_source: fn(Track) -> Bool) -> List<Nudge> {
  claim every nudge in result { @allows(nudge, resumed) }

  var deepest = 0.0
  for watch, track in @tracks {
    invariant deepest == 0.0 or any other in 0..@tracks.size {
      @tracks[other].crossing is not none and deepest == @latest.value(other).abs()
    }

    if not is_source(track) { continue }

    (from, to) = (@latest.values[watch], resumed.values[watch])
    if track.has_undone_overlap(from, to) { deepest = max(deepest, from.abs()) }
  }

  // That overlap may have been passed to a neighbor, whose own handler then mirrored it.
  var nudges = List<Nudge>()
  for watch, track in @tracks {
    if not is_source(track) { continue }

    (from, to) = (@latest.values[watch], resumed.values[watch])
    if track.has_undone_overlap(from, to, passed_on: deepest) {
      overlap = max(track.stance.margin(), min(to.abs(), deepest))
      prove @may_have_undone(watch, resumed)
      prove overlap <= max(track.stance.margin(), to.abs())
      prove nudge_factor * overlap <= @largest_nudge_by(watch, resumed)
      nudges.push(Nudge { source: watch, size: nudge_factor * overlap })
    }
  }

  nudges.sort_by(nudge => -nudge.size)
  nudges
}

// The furthest that any other watch may have nudged this one.
fn nudge_by_others(nudges: [Nudge], watch: Int) -> F64 {
  nudges.first_where(nudge => nudge.source != watch)?.size else 0.0
}

// Undoing its own overlap only takes a watch back as far as zero, give or take rounding.
fn Track.nudge_by_itself(self, from: F64, to: F64) -> F64 {
  if not @has_undone_overlap(from, to) { return 0.0 }

  way_back = if (to < from) == (from > 0.0) { from.abs() } else { 0.0 }
  way_back + hidden_rounding_factor * @noise
}

fn Track.has_crossed_coarsely(self) -> Bool {
  @crossing is some(crossing) and crossing.grain.is_coarse()
}

fn Track.has_undone_overlap(self, from: F64, to: F64, passed_on: F64 = 0.0) -> Bool {
  reach = undo_factor * max(from.abs(), passed_on) + hidden_rounding_factor * @noise
  @crossing is not none and to != from and to.abs() <= reach and not @was_buried()
}
