// Marked watches, which have events when handlers make them jump.

import ../motion { solve }
import ../solver/open_run { OpenRun }
import ../solver/problem { Problem, Refusal }
import ../solver/watch { Trigger, Watch }
import ./frames { rise }
import ./models { carry_on }
import ./stops { over_one }

pub fn marked(trigger: Trigger, priority: Int = 0) -> Watch {
  Watch { trigger, priority, counts_jumps: true }
}

pub fn until_ten(state: [F64], watches: [Watch]) -> Problem {
  Problem { start: 0.0, end: 10.0, state, watches }
}

test "a marked barrier or impact is refused" {
  problem = until_ten([0.0], [marked(:either), marked(each<Trigger>(:barrier, :impact))])
  expect solve(problem, [], rise, over_one, carry_on) fails Refusal.bad_mark(1)
  expect OpenRun.new(problem, []) fails Refusal.bad_mark(1)
}
