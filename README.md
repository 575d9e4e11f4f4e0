# motion

A library that solves a C++ simulator's equations of motion with adaptive steps. It locates moments such as impacts and switch trips, and lets the simulator change the state or stop there.

You supply rates of change, and watch functions that cross zero when something happens. You get back the state at the times that you ask for, a log of events, and why the run ended. The method is Dormand–Prince 5(4), which is explicit, so stiff equations take many short steps.

## Using it
Save this as ball.cpp.
```cpp
#include <cstdio>

#include "motion.hpp"

int main() {
  using namespace motion;

  // The state is a ball's height and velocity.
  const Solution solution = solve({
      .end = 10,
      .state = {1, 0},
      .rates = [](double, State y, Values rates) { rates[0] = y[1], rates[1] = -9.81; },
      .watches = {{Trigger::falling, [](double, State y) { return y[0]; }}},
      .handler = [](const Event&, Values y) {
        y[1] *= -0.8;
        return Reply::proceed;
      },
      .output_times = {0.5, 1, 1.5},
  });

  for (const auto& y : solution.values) std::printf("height %.4f\n", y[0]);
  std::printf("first impact at %.6f\n", solution.events.at(0).time);
  if (solution.ending != Ending::finished) std::puts(solution.explanation.c_str());
}
```
Build the library, and then your program, with GCC in C++20 mode.
```sh
stet release motion.stet --lib c -o dist/c
cc -O2 -c dist/c/motion_rt.c -o dist/c/motion_rt.o
cc -O2 -c dist/c/motion_try.c -o dist/c/motion_try.o
c++ -std=c++20 -O2 -Icpp -Idist/c ball.cpp dist/c/*.o dist/c/libmotion.a -pthread -o dist/ball
dist/ball
```
It prints three heights and the first impact, and explains that the bounces pile up at t = 4.0637. examples/demo.cpp builds the same way, and has a ball that comes to rest and a thermostat. cpp/motion.hpp describes every field and option.

| Trigger | Use it for |
|-|-|
| `falling`, `rising` | A floor, a set point or a timer. It's an event when the watch reaches zero going that way. |
| `either` | A switch that acts both ways. If a handler turns the watch back, that's a second event, so don't use it for bounces. |
| `impact` | A wall that can be hit from both sides. The rebound isn't an event. |

- **Check `ending`.** A run that piles up, blows up or meets a NaN returns what it found up to then, with an explanation. A bad problem throws `std::invalid_argument`, and an exception from your own functions reaches your caller.
- **Ties** go to the higher `priority`, and then to the earlier watch. Times that differ only by rounding are tied, and `tie_window` widens that.
- **Change modes only in the handler.** The rates and watches are also called at times that the run only tries, including some past a crossing, so they have to be defined there.
- **A handler may reset, switch, start or stop anything.** The jump is no event, and a watch that's left clear of zero has its next event when it next gets there. The exception is a watch that's handled a little past zero: setting it back may nudge others over zero by up to 16 times that overlap, and they keep their sides. A `tie_window` makes overlaps larger, so keep it far below your shortest wait, and keep your watches on similar scales.
- **A dip needs sloping sides.** A watch that heads steadily for zero and then draws steadily away, as a distance does, has its crossings found however brief they are. For any other watch, **set `max_step` below the time that the shorter side of its V lasts.** That goes for a narrow pulse, for `1 - radius / distance`, and for the least of many distances, so it's best to give each pair of parts its own watch.
- **A part can be hit again in the same moment,** when one handler turns it back and a later one sends it at its watch again. That's a new event, a rounding later. Ten in a row on one watch are a pile-up.

An event costs about 4 µs with a small state. Each one restarts the whole system, so 1,000 balls in one problem take about 0.4 ms for each bounce, or 0.03 ms if they all land at once.

## How sure it is
**Proved,** for the library's Stet code:
- The log is in strict order of time, then priority, then watch, so it never has an entry twice.
- Once a moment's events are listed, each is given to the handler once, in that order, and logged, unless a stop comes first and it's set aside as `skipped`. That the list has the right events is only tested.
- Every output time that the run reached has a value. That it's the right value is only tested.
- The rule that compares two samples of a watch calls it an event just when the watch has gone from one side to zero or across, in a direction that its trigger wants. This doesn't cover a watch that's at zero, nudged over it, or still within the rounding or overlap of its last crossing. Which side the handlers have left a watch on is only tested.

**By construction,** output times can't change the steps, since the code that steps and finds events is never given them. A test also compares every call of the simulator's functions, with and without extra times.

**Only tested:**
- The accuracy of steps, values and event times, against exact solutions.
- Finding crossings, including brief and sharp ones, and not finding the same one again a moment later.
- That timers and switches have each event on time, whatever their handlers reset, switch, start or stop, in thousands of random plants.
- That parts don't pass through each other, in thousands of random rows of balls, grooves and billiard tables.
- That pile-ups end the run, and that a ball never falls through its floor, in thousands of random drops.
- Refusing bad input, the endings for NaNs and blow-ups, and the C++ header.

Indexes that aren't proved safe are checked as it runs. A fault there, or a lack of memory, becomes a C++ exception.
