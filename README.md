# motion

This library solves a C++ simulator's equations of motion. It chooses the length of each step to meet your tolerance, finds the times of things such as impacts and switch trips, and lets you change the state or stop there. It's meant for bouncing parts, thermostats and other models that upset a fixed time step.

You supply the physics as three kinds of function:
- The *rates* say how fast each number in the *state* is changing.
- A *watch* is a function of the time and state that crosses zero when something happens. Such a crossing is an *event*.
- The *handler* is called for each event. It may change the state, or stop the run.

You get back the state at the times that you ask for, a log of the events, and why the run ended.

## A first run
This program drops a ball on a floor. Save it as ball.cpp, in this folder.
```cpp
#include <cstdio>

#include "motion.hpp"

int main() {
  using namespace motion;

  // The state is a ball's height and velocity.
  const Solution solution = solve({
      .end = 10,
      .state = {1, 0},
      .rates = [](double, State y, Values rates) { rates[0] = y[1], rates[1] = -9.81; },
      .watches = {{Trigger::barrier, [](double, State y) { return y[0]; }}},
      .handler = [](const Event&, Values y) {
        y[1] *= -0.8;
        return Reply::proceed;
      },
      .output_times = {0.5, 1, 1.5},
  });

  for (const auto& y : solution.values) std::printf("height %.4f\n", y[0]);
  std::printf("first impact at %.6f\n", solution.events.at(0).time);
  if (solution.ending != Ending::finished) std::puts(solution.explanation.c_str());
}
```
Build the library, and then your program, with GCC in C++20 mode.
```sh
stet release motion.stet --lib c -o dist/c
cc -O2 -c dist/c/motion_rt.c -o dist/c/motion_rt.o
cc -O2 -c dist/c/motion_try.c -o dist/c/motion_try.o
c++ -std=c++20 -O2 -Icpp -Idist/c ball.cpp dist/c/*.o dist/c/libmotion.a -pthread -o dist/ball
dist/ball
```
It prints this. The ball never comes to rest, so its bounces get ever closer together until the run ends.
```text
height 0.1603
height 0.4680
height 0.4029
first impact at 0.451524
Events pile up at t = 4.063712747275918: watch 0 keeps tripping with almost no time between (the last gap was 6.387479078995284e-8). Have the handler bring a bouncing part to rest, or give a switch separate on and off points.
```
cpp/motion.hpp describes every field and option. examples/demo.cpp builds the same way, and has a ball that does come to rest, a thermostat, a frame loop and a dial.

## Events and endings
Each watch has a *trigger*, which says which of its crossings are events.

| Trigger | Use it for |
|-|-|
| `barrier` | A floor, wall or neighbor that nothing may pass, with the free side above zero. |
| `falling`, `rising` | A set point or a timer. It's an event when the watch reaches zero going that way. |
| `either` | A switch that acts both ways. If a handler turns the watch back, that's a second event, so don't use it for bounces. |
| `impact` | Arriving at zero from either side. The rebound isn't an event. |

Events are handled in time order. Those whose times differ only by rounding are *tied*, and make up one *moment*. The `tie_window` option ties events that are further apart, and handles them all at the time of the last. Within a moment, the watch with the higher `priority` goes first, and then the earlier watch.

A handler may reset, switch, start or stop anything that the rates and watches read. The rates and watches themselves mustn't change anything. They're also called at times that the run only tries, including some past a crossing, so they have to be defined there.

**Always check the solution's `ending`.** When one watch's events keep coming with almost no time between, that's a *pile-up*, and it ends the run. A run that piles up, blows up or meets a NaN returns what it found up to then, with an explanation. A bad problem throws `std::invalid_argument`, and an exception from your own functions reaches your caller.

## Barriers
A barrier is hit when its watch falls to zero. While it's at or below zero, it's hit as soon as it goes lower than where it was left, by more than rounding. It doesn't matter whether a hit, the start or a handler left it there. Once it's clear above zero, its next hit is at zero again.

So a part that isn't turned back, or that's pressed onward, is hit again and piles up. To let it rest, take away the force. To let it pass, switch the watch off by having it return a constant.

## Frame by frame
`solve` makes a *single run*, from start to end. A `Run` is an *open run*, which you *advance* a frame at a time, and may *change* between frames. This one fills a tank, pauses when it's full, and goes on once its control has been moved.
```cpp
#include <cstdio>

#include "motion.hpp"

int main() {
  using namespace motion;

  double flow = 0.8;
  Run run({
      .end = 1e9,
      .state = {0},
      .rates = [&](double, State, Values rates) { rates[0] = flow; },
      .watches = {{Trigger::rising, [](double, State y) { return y[0] - 1; }}},
      .handler = [](const Event&, Values) { return Reply::stop; },
  });

  double time = 0;
  bool is_paused = false;
  for (int frame = 1; frame <= 180; frame++) {
    const double control = frame < 120 ? 0.8 : -0.5;  // Read your controls here.
    if (control != flow) {
      run.change([&](Values) { flow = control; });
      is_paused = false;
    }
    if (is_paused) continue;

    const Solution shown = run.advance(time + 1 / 60.0);
    time = shown.time;
    is_paused = shown.ending == Ending::stopped;

    // Draw the frame here.
    if (is_paused || frame % 60 == 0) std::printf("level %.3f at %.3f s\n", shown.state[0], time);
    if (!is_paused && shown.ending != Ending::waiting) {
      std::puts(shown.explanation.c_str());
      break;
    }
  }
}
```
It prints this.
```text
level 0.800 at 1.000 s
level 1.000 at 1.250 s
level 0.992 at 1.267 s
level 0.492 at 2.267 s
```
An advance handles the events up to and including its time, and returns just its own events and values. With no changes, they add up to exactly those of a single run whose handlers never stop.

- **Between frames, alter what the rates and watches read only inside `change`,** since the run has usually worked out part of what comes next. It calls them both before and after your function. A change is no event itself.
- **A stop ends the advance at its event,** so go on from the `time` that it returns. The rest of that moment's events are returned as `skipped`. They're still *owed*, which means that the next advance begins with them, even after a change. An output at that time waits for them. A crossing that a tie window was holding when you made a change is owed too, at that change's time.
- **Any other ending but `waiting` is final.** Later advances return it again, and changes are refused.
- **A refused call throws, and leaves the run as it was.** It's `std::invalid_argument` for a time that's earlier, NaN or past the end. It's `std::logic_error` for a change after the ending, for any call from inside the run's own functions, and for any call after one of those has thrown.

## Switches that trip on a jump
When a handler or a change alters a watch's value, that's a *jump*. A jump is usually no event, so turning a thermostat's dial down past the room's temperature wouldn't switch its heater off.

If you *mark* a watch, by setting `counts_jumps`, it also has an event when it jumps from one side to zero or across, in a direction that its trigger wants. `turn_dial` in examples/demo.cpp shows how. Only `rising`, `falling` and `either` watches can be marked.

- **Only where the watch is left counts,** once all of a moment's handlers have run, or at the next advance after changes. The start is no jump, but a change before the first advance can make one.
- **Jumps' events come in *rounds*.** They have the time of the jump, and come after the events that caused them, whatever their priority. Each round is in order of priority, and its handlers may set off another.
- **A watch that has just crossed is on its new side.** Setting it back to zero is no event, but resetting it to the other side is a jump like any other.

## Limits
Most of these give no warning, so the run may lose or repeat an event and still say that it finished. Below, a watch's *rounding* is how far floating-point error can move its value. A *coarse* watch moves in whole readings, as a digital sensor does.

### Parts that get through
- **A part can pass any trigger but `barrier`,** even if the handler turns back every hit. Use a barrier for every floor and wall.
- **A part can sink through a barrier that's flat beyond its wall,** such as -1 or 1, or `max(gap, 0)`. Use a signed distance, which may be curved, moving or coarse.
- **A coarse barrier lets a part in by a reading at each hit,** so it piles up about ten readings deep. If its readings are under 0.0001 apart, it may get about 0.005 deep. Watch the exact distance if that matters.

### Crossings that are missed
A *dip* is a brief trip across zero and back. It's found however brief it is, if the watch heads steadily for zero and then draws steadily away, as a distance does. For a barrier, the limits on dips also apply at the depth where it was left.
- **A dip without such sloping sides can be missed.** That goes for a narrow pulse, for `1 - radius / distance`, and for the least of many distances. Give each pair of parts its own watch, or set the `max_step` option below the time that the shorter side of the dip lasts.
- **A dip with a cusp can be missed,** as in `sqrt(distance) - 0.01`. Watch the distance itself.
- **Some waves lose cycles.** A steady sine, triangle or sawtooth wave is followed however long the run. For these others, set `max_step` below the shortest time that the watch stays on one side of zero:
  - The wave has flat parts, as a square wave, a train of pulses or a coarse wave does.
  - It starts, or first reaches zero, long after any watch's last event. That's over 100 cycles for a triangle or sawtooth, or about 2,000 for a sine.
  - It suddenly speeds up with no event, or a handler sets it going over a thousand times faster than the state's own steps.

### Rounding
- **A discontinuity under 0.0001 is taken for rounding,** so a watch that's only ever -0.00001 or 0.00001 has its first event and no more. Scale it up.
- **A watch with rounding of its own can have several events for one crossing.** That comes from a `float`, or a large constant that's added and taken away. Very rarely, it also gets a part hit as it skims along a barrier. Work in `double`, and only turn a part back if it's closing.
- **A watch that has never been further from zero than a thousand times its rounding can repeat an event too.** Start it further off, and avoid roots, which magnify rounding.
- **A watch whose rounding is over 0.0001 is unreliable if it starts at zero, or a handler sets it there.** It can repeat an event, and if it starts a rounding past zero, it can lack its event for moving off. Scale it down.
- **From a start as late as 1.7e9, a timer on a clock that reads whole milliseconds loses events or piles up.** It's right from 1e6, or with a smooth clock. Count time from the start of your run, or watch the time itself.

### Jumps that pass for nudges
Rounding or a tie window leaves a watch a little past zero when it's handled, and that's its *overlap*. A handler that undoes an overlap may push other watches over zero. So a jump of up to 16 times that overlap is taken for a *nudge*, which is no event and leaves its watch on its old side. A barrier is never nudged.
- **A small reset can pass for a nudge, and lose or misplace its watch's next event.** That takes a tie window, or watches whose scales differ about a billionfold. Keep the window far below your shortest wait, and your watches on similar scales.
- **A tie window, or a start as late as 1.7e9, can make a marked watch's jump pass for a nudge.** The window can do that even with watches on one scale. With marked watches, use no window, and count time from the start of your run.
- **Resetting a coarse watch can nudge others.** It never nudges a marked one if its readings are over 0.0001 and a few hundred roundings apart. Keep them that far apart, or use a smooth watch.
- **A watch that's switched to another scale can keep its old overlap or rounding.** If its new value lies between zero and the old one, it can have an event without reaching zero. If the switch passed for a nudge, its event on coming back out can be late or lost, until a handler moves it to within its old rounding of zero. Give each quantity its own watch.

### Endings that you may not expect
- **One rebound of an `either` watch that's only -1 or 1 can be a pile-up.** Use a smooth watch with the same zeros.
- **A part that only its rates keep on a curved or moving barrier can pile up,** if the steps' error takes it in. Switch the barrier off while the part slides.
- **A handler that sets a ball clear of its floor keeps it hopping.** Bring it to rest, or set the `min_event_gap` option so that hops that close together are a pile-up.
- **A single run's stop can leave a jump unreported.** The jump's event is returned as `skipped`, unless the stop skipped other events. Use an open run, which looks for it once those have been handled.

### Time and stack
- **Stiff equations take many short steps,** since the method, Dormand–Prince 5(4), is explicit. Model a very stiff contact as a barrier.
- **Each event restarts the whole system.** That costs about 6 µs with a small state, and about 0.4 ms with 1,000 balls. Solve parts that never meet as separate problems.
- **A change costs about what an event does,** while a frame with none adds under 1 µs to a small run. Only make one when something has changed.
- **Tied events take time that grows with the square of their number.** Two moments of 1,000 took 0.1 s, and two of 10,000 took 17 s. Use one watch for things that are always due together.
- **A stack of 64 KB is too small for the ball above,** and the call throws `std::runtime_error`. Give each thread or fiber at least 96 KB, which is enough for it.

## What's proved
The proofs are of the library's Stet code, for any rates, watches and handler. Those about a solution cover the calls that return one.

**It isn't proved that each crossing or jump is found, or found only once.** The proofs about runs say what happens to the events that are found. The rest are about single decisions in the search for them. They don't add up to a proof of NOTES.md's rules 1, 4, 7, 12 and 13, which also depend on where the watches are sampled.

### A single run
- A problem is refused just if its span, state, options, marks or output times are invalid.
- The handler is called in strict order of time, then round, then priority, then watch, and never after a stop. So no event that's found is handled twice. The log is just those calls. With no marked watch, there's one round at each time.
- Each event that's found is handled, or else returned as `skipped`, which is empty unless a handler asked to stop.
- The run ends within its span, and only says `finished` at the end of it. Each event is after the start, and no later than the ending.
- An output time has a value just if the run reached it.
- Each step's estimated error is within the tolerances.
- The last state is finite unless the ending is `rates_not_finite`, whatever the handlers write. So is a value at the time of the ending. Earlier values are **checked as it runs**, so you'd get an exception in place of one that wasn't finite.

### An open run
- Opening it refuses just the problems that a single run does. An advance is refused just if its time is bad or one of your functions has thrown, and a change just if one has thrown or the run has ended. That leaves the run as it was. Refusing a call from inside your functions is the C++ header's job, and only tested.
- An advance never goes back or beyond its time, and only says `waiting` there, or `finished` at the end.
- Within one advance, the handler is called in strict order, never after a stop, and never for a time beyond the frame. The log is just those calls.
- Each call is for an event that's later than the last advance's time, one that's owed, or a jump's. That a later advance doesn't repeat a jump's event is only tested.
- Each event that's found or owed is handled, returned as `skipped`, or kept for a time beyond the frame. Those that a stop skips are what's owed next.
- The next output times that it reaches get one value each, unless events are owed.
- After a final ending, an advance returns that ending and time again, with no events, and calls neither the rates nor the handler.
- A change takes no time, calls no handler, keeps the events that were owed and forgets those found beyond it. If it leaves a state that isn't finite, the run ends.

### Single decisions about a watch
Here, rounding means what the library takes for it. That has proved bounds, in terms of what was measured. The measurements, and that overlaps and nudges really are small, are only tested.
- Comparing two samples finds an event just when the watch has gone from one side to zero or across, in a direction that its trigger wants. This doesn't cover a watch that's at zero, or that's still at its last crossing.
- Except at a barrier, a crossing leaves its watch with no second event for going on the same way. It can be hit again if it's then judged to have stopped or turned back, and that judgment is only tested.
- After a hit, a jump or a new measure of its rounding, a barrier has an event for just the values that "Barriers" above gives, going by the samples seen since it was left. The jump itself is no event.
- Any other watch that handlers move takes the side that it's left on, unless it's still between zero and its overlap, give or take rounding, or the jump is small enough to be a nudge. However far they move it, they can't raise what's taken for its rounding above 0.0016. Neither covers a marked watch that has just jumped across.
- If a nudge takes the place of an event, by carrying a watch over zero or deeper after a rebound, the watch has that event once it goes further by more than rounding.
- A marked watch's jump is an event just if it's from one side to zero or across, in a direction that its trigger wants. This doesn't cover a watch that has been at zero since the start, or one that has just jumped and is now within rounding of zero. The decision is told which side the watch was on, and whether it was more than nudged. Working those out is only tested.
- Setting a watch that has just jumped across to exactly zero is no event. Nor is its going on the same way, unless the jump only mirrored a rounding. An unmarked watch has no event for a jump.

## What's only tested
Output times can't change the steps, since the code that steps and finds events is never given them. Tests also compare every call of your functions, with and without extra times.

Tests are the only check of the following:
- Steps, values and event times are accurate, compared with exact solutions. Each event has its watch's priority and direction.
- Crossings are found, even brief and sharp ones, and each is one event. That's tried on thousands of random cams, overtakings and parts that rest at zero, and on 1,000 waves.
- Timers and switches have each event on time, whatever their handlers do, in 5,000 random plants. slow/plants.sh runs 600,000. Eight of those have an event lost or misplaced, and each is a case of the limits on nudges and overlaps.
- No part goes through a barrier, its hits are on time, and one that's leaving or resting isn't hit, in thousands of random problems. In longer runs, about one skimming part in 80,000 had a needless hit, always with a `float` in its watch.
- Every run comes to an end, and pile-ups end it.
- Frames and stops change no step, event, value or ending. slow/cuts.sh compares over 100,000 random problems exactly.
- Changes lose no event, repeat none, hide no pile-up and let nothing through a barrier.
- Marked watches have just the events that a plain model of their rules gives, in 10,000 random panels of switches. Those watches are all linear, with no tie window. Other tests try coarse clocks, and dials that are turned while the run is paused.
- An open run's memory doesn't grow over a thermostat's year.
- A NaN or a blow-up gets the right ending and explanation, and the C++ header passes values and exceptions on.

Indexes that aren't proved safe are checked as it runs. A fault there, or a lack of memory, becomes a C++ exception.

## Working on the library
`stet prove --thorough` checks the proofs, and `stet test --thorough --scripts` runs all the tests but those in slow/.

| Where | What's there |
|-|-|
| motion.stet, solver/ | The library, in Stet, with the tests of its smaller modules. |
| cpp/ | The header that C++ includes. |
| tests/ | Tests of whole runs, in Stet. What they share is in tests/helpers/. |
| test/ | Scripts that test the built library from C++, since Stet looks for scripts there. Their programs are in test/cpp/. |
| slow/ | Scripts that take minutes. Run them by hand, from this folder. |
