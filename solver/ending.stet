// Why a run ended.
pub type Ending =
  | finished
  // The state or its rates weren't finite, however short the step.
  | rates_not_finite
  // The steps had to be too short for the time to tell their ends apart.
  | step_too_small

pub fn Ending.explain(self, time: F64) -> Text {
  match self {
    :finished => "Reached the end, at t = {time}."
    :rates_not_finite => "The state or its rates stop being finite at t = {time}. "
      + "Check that the rates function writes every rate, and is defined there."
    :step_too_small => "At t = {time}, the steps would have to be too short to advance the time. "
      + "The solution may blow up there, or the tolerances or max_step may be too small."
  }
}
