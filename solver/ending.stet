import ./pile_up { PileUp }

// Why a run ended, or an advance of an open one did.
pub type Ending =
  | finished
  // A handler asked to stop.
  | stopped
  // One watch's events came ever closer together, or chattered.
  | piled_up(PileUp)
  // The state or its rates weren't finite, however short the step.
  | rates_not_finite
  // The steps had to be too short for the time to tell their ends apart.
  | step_too_small
  // This watch's value wasn't finite.
  | watch_not_finite(Int)
  // An open run has reached the time that it was advanced to.
  | waiting

pub fn Ending.explain(self, time: F64) -> Text {
  match self {
    :finished => "Reached the end, at t = {time}."
    :waiting => "Waiting at t = {time}."
    :stopped => "A handler stopped the run at t = {time}."
    :piled_up(PileUp { watch, gap }) =>
      "Events pile up at t = {time}: watch {watch} keeps tripping with almost no time between "
        + "(the last gap was {gap}). Have the handler bring a bouncing part to rest, or give a "
        + "switch separate on and off points."
    :watch_not_finite(watch) => "Watch {watch} stops being finite at t = {time}."
    :rates_not_finite => "The state or its rates stop being finite at t = {time}. "
      + "Check that the rates function writes every rate, and is defined there."
    :step_too_small => "At t = {time}, the steps would have to be too short to advance the time. "
      + "The solution may blow up there, or the tolerances or max_step may be too small."
  }
}
