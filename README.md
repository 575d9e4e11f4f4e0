# motion

A library that solves a C++ simulator's equations of motion with adaptive steps. It locates moments such as impacts and switch trips, and lets the simulator change the state or stop there.

You supply rates of change, and watch functions that cross zero when something happens. You get back the state at the times that you ask for, a log of events, and why the run ended. A run can also be kept open, and carried on frame by frame. The method is Dormand–Prince 5(4), which is explicit, so stiff equations take many short steps.

## Using it
Save this as ball.cpp.
```cpp
#include <cstdio>

#include "motion.hpp"

int main() {
  using namespace motion;

  // The state is a ball's height and velocity.
  const Solution solution = solve({
      .end = 10,
      .state = {1, 0},
      .rates = [](double, State y, Values rates) { rates[0] = y[1], rates[1] = -9.81; },
      .watches = {{Trigger::barrier, [](double, State y) { return y[0]; }}},
      .handler = [](const Event&, Values y) {
        y[1] *= -0.8;
        return Reply::proceed;
      },
      .output_times = {0.5, 1, 1.5},
  });

  for (const auto& y : solution.values) std::printf("height %.4f\n", y[0]);
  std::printf("first impact at %.6f\n", solution.events.at(0).time);
  if (solution.ending != Ending::finished) std::puts(solution.explanation.c_str());
}
```
Build the library, and then your program, with GCC in C++20 mode.
```sh
stet release motion.stet --lib c -o dist/c
cc -O2 -c dist/c/motion_rt.c -o dist/c/motion_rt.o
cc -O2 -c dist/c/motion_try.c -o dist/c/motion_try.o
c++ -std=c++20 -O2 -Icpp -Idist/c ball.cpp dist/c/*.o dist/c/libmotion.a -pthread -o dist/ball
dist/ball
```
It prints three heights and the first impact, and explains that the bounces pile up at t = 4.0637. examples/demo.cpp builds the same way, and has a ball that comes to rest, a thermostat, a frame loop and a dial. cpp/motion.hpp describes every field and option.

| Trigger | Use it for |
|-|-|
| `barrier` | A floor, wall or neighbor that nothing may pass, with the free side above zero. |
| `falling`, `rising` | A set point or a timer. It's an event when the watch reaches zero going that way. |
| `either` | A switch that acts both ways. If a handler turns the watch back, that's a second event, so don't use it for bounces. |
| `impact` | Arriving at zero from either side. The rebound isn't an event. |

**A part can pass any trigger but `barrier`,** even if the handler turns back every hit, and the run may still say that it finished. The other four have to guess whether a handler meant to let it through.

- **Check `ending`.** A run that piles up, blows up or meets a NaN returns what it found up to then, with an explanation. A bad problem throws `std::invalid_argument`, and an exception from your own functions reaches your caller.
- **Ties** go to the higher `priority`, and then to the earlier watch. Times that differ only by rounding are tied, and `tie_window` widens that.
- **Change modes only in the handler,** or in an open run's `change`. The rates and watches are also called at times that the run only tries, including some past a crossing, so they have to be defined there.
- **A handler may reset, switch, start or stop anything.** The jump is no event unless its watch is marked, and a watch that's left clear of zero has its next event when it next gets there. The exception is a watch that's handled a little past zero: setting it back may nudge others over zero by up to 16 times that overlap, and they keep their sides. A `tie_window` makes overlaps larger, so keep it far below your shortest wait, and keep your watches on similar scales.
- **A nudge can cost a watch its next event,** or misplace it. With a tie window, or scales that differ about a billionfold, a small reset can pass for a nudge. And a watch that's switched to another scale stays in its overlap if its new value lies between zero and the old one, so it can have an event without reaching zero. A barrier is never nudged.
- **A watch that's switched to another scale by a nudge keeps its old rounding,** until a handler moves it to within that rounding of zero. Until then, its event on coming back out can be late or lost.
- **A dip needs sloping sides.** A watch that heads steadily for zero and then draws steadily away, as a distance does, has its crossings found however brief they are. For any other watch, **set `max_step` below the time that the shorter side of its V lasts.** That goes for a narrow pulse, for `1 - radius / distance`, and for the least of many distances, so it's best to give each pair of parts its own watch.
- **A steady sine, triangle or sawtooth wave needs no `max_step`,** however long the run. For these other waves, **set `max_step` below the shortest time that the watch stays on one side of zero:**
  - One with flat parts, such as a square wave, a train of pulses or a wave that's read coarsely.
  - One that starts, or first reaches zero, long after the last event. That's over 100 cycles for a triangle or sawtooth, or about 2,000 for a sine.
  - One that suddenly speeds up with no event, or that a handler sets going over a thousand times faster than the state's own steps.
- **A watch that jumps by less than 0.0001 has to be scaled up.** Such a jump is taken for rounding, so a watch that's only ever -0.00001 or 0.00001 has its first event and no more.
- **A watch's units don't matter to a crossing,** since the rounding of the time and state is measured there. But one crossing can be several events in these cases:
  - The watch has rounding of its own, as from a `float` or a large constant that's added and taken away.
  - It has never been further from zero than a thousand times its rounding. A root magnifies rounding.
  - Its rounding is over 0.0001, and it started on zero or a handler set it there. One that starts a rounding past zero can also lack its event.
- **A part can be hit again in the same moment,** when one handler turns it back and a later one sends it at its watch again. That's a new event, a rounding later. Ten in a row on one watch are a pile-up.

An event costs about 6 µs with a small state. Each one restarts the whole system, so 1,000 balls in one problem take about 0.4 ms for each bounce, or 0.03 ms if they all land at once. If they all pile up on barriers together, that takes about 5 s.

### Barriers
A barrier is hit when its watch falls to zero. While it's at or below zero, it's hit as soon as it goes lower than where it was left, by more than rounding, whether a hit, the start or a handler's jump put it there. Once it's clear above zero, its next hit is at zero again.

- **To let a part rest or pass, take away the force or switch the watch off,** by having it return a constant. A part that isn't turned back, or that's pressed onward, is hit again and piles up. So does one that only its rates keep on a curved or moving wall, if the steps' error takes it in.
- **The watch has to keep falling beyond its wall,** as a signed distance does. It may be curved, moving or coarse. One that's flat there, such as -1 or 1, or `max(gap, 0)`, can't show a part going deeper, so a part can sink through it.
- **A coarse watch lets a part in by a reading at each hit,** so it piles up about ten readings deep. Readings under 0.0001 apart are taken for rounding, and it may then get about 0.005 deep.
- **Only turn a part back if it's closing.** Rounding that's hidden in a watch, as in a `float`, very rarely gets a part hit as it skims along its wall.
- **A handler that sets a ball clear of its floor keeps it hopping.** Bring it to rest, or set `min_event_gap` to have that end the run.
- The limit on dips applies at zero, and at the depth where the barrier was left.

### Frame by frame
A `Run` stays open between frames. This one fills a tank, pauses when it's full, and goes on once the control has been moved.
```cpp
#include <cstdio>

#include "motion.hpp"

int main() {
  using namespace motion;

  double flow = 0.8;
  Run run({
      .end = 1e9,
      .state = {0},
      .rates = [&](double, State, Values rates) { rates[0] = flow; },
      .watches = {{Trigger::rising, [](double, State y) { return y[0] - 1; }}},
      .handler = [](const Event&, Values) { return Reply::stop; },
  });

  double time = 0;
  bool is_paused = false;
  for (int frame = 1; frame <= 180; frame++) {
    const double control = frame < 120 ? 0.8 : -0.5;  // Read your controls here.
    if (control != flow) {
      run.change([&](Values) { flow = control; });
      is_paused = false;
    }
    if (is_paused) continue;

    const Solution shown = run.advance(time + 1 / 60.0);
    time = shown.time;
    is_paused = shown.ending == Ending::stopped;
    std::printf("level %.3f at %.3f s\n", shown.state[0], time);  // Draw it here.
    if (!is_paused && shown.ending != Ending::waiting) {
      std::puts(shown.explanation.c_str());
      break;
    }
  }
}
```
An advance handles the events up to and including its time, and returns just its own events and values. With no changes, they add up to exactly those of a single run whose handlers never stop.

- **Alter what the rates and watches read only inside `change`.** The run has usually worked out part of what comes after the frame, and calls them both before and after your function. A change is no event itself, and the rules for a handler's jumps apply to it.
- **Only make a change when something has changed.** Each costs about what an event does, since it restarts the steps. A frame with none costs under 1 µs more than its steps, with a small state.
- **A stop ends the advance at its event,** so go on from the `time` that it returns. The next advance begins with the `skipped` events, and an output at that time waits for them. A crossing that a stop skipped or a tie window was holding is still handled after a change, at that change's time.
- **Any other ending but `waiting` is final.** Later advances return it again, and changes are refused. A stop that leaves a NaN is final too, and ends as `rates_not_finite`.
- **A refusal throws, and leaves the run as it was.** It's `std::invalid_argument` for a time that's earlier, NaN or past the end. It's `std::logic_error` for a change after the ending, for any call from inside the run's own functions, and for any call after one of those has thrown.

### Switches that trip on a jump
Mark a watch with `counts_jumps`, and it also has an event when a handler or a change takes it from one side to zero or across, in a direction that its trigger wants. This thermostat's dial is turned down while the heater is on.
```cpp
#include <cstdio>

#include "motion.hpp"

int main() {
  using namespace motion;

  double dial = 21;
  bool is_on = true;
  Run run({
      .end = 10,
      .state = {20},
      .rates = [&](double, State, Values rates) { rates[0] = is_on ? 1 : -1; },
      .watches = {{.trigger = Trigger::rising,
                   .value = [&](double, State y) { return y[0] - (dial + 1); },
                   .counts_jumps = true},
                  {.trigger = Trigger::falling,
                   .value = [&](double, State y) { return y[0] - (dial - 1); },
                   .counts_jumps = true}},
      .handler = [&](const Event& event, Values) {
        is_on = event.watch == 1;
        std::printf("heater %s at %.1f\n", is_on ? "on" : "off", event.time);
        return Reply::proceed;
      },
  });

  (void)run.advance(0.5);
  run.change([&](Values) { dial = 17; });
  std::printf("room at %.1f\n", run.advance(6).state[0]);
}
```
The heater goes off at 0.5 and on at 5, and the room ends at 17. Without the marks it would run up to 26. `rising`, `falling` and `either` watches can be marked, and a problem with a marked `impact` or `barrier` is refused.

- **Only where it's left counts,** once all of a moment's handlers have run, or at the next advance after changes. The start is no jump, but a change before the first advance can make one.
- **Jumps' events come in *rounds*.** They have the time of the jump, and come after the events that caused them, whatever their priority. Each round is in order of priority, and its handlers may set off another. Eleven such events of one watch, set off at one time, are a pile-up. Changes that make a marked watch jump start that count afresh, whatever a stop has skipped.
- **A watch that has just crossed is on its new side.** Setting it back to zero is no event, but resetting it to the other side is a jump like any other. So a marked `either` watch that its own handler resets has two events each time.
- **A nudge is no event,** so the limits on nudges apply. With a tie window and watches on very different scales, a real jump can pass for one. But resetting a coarse watch, such as a clock that reads whole seconds, never nudges a marked one, as long as its readings are over 0.0001 and a few hundred roundings apart.
- **A stop doesn't lose a jump's event.** It's returned as `skipped`, unless the stop skipped other events, in which case it isn't looked for until an open run has handled those.

## How sure it is
The proofs are of the library's Stet code, for any rates, watches and handler. Those about a solution cover the calls that return one. That every run comes to an end is only tested.

**It isn't proved that each crossing or jump is found, or found only once.** The proofs about runs say what happens to the events that are found. The rest are about single steps of the search for them. REVIEWS.md has cases where an event is lost or repeated.

**Proved of a single run:**
- A problem is refused just if its span, state, options, marks or output times are invalid.
- The handler is called in strict order of time, then round, then priority, then watch, and never after a stop. So no event that's found is handled twice. The log is just those calls. With no marked watch, there's one round at each time.
- Each event that the run finds, for a crossing or a jump, is handled, or else set aside as `skipped`, which is empty unless a handler asked to stop. Labeling each with its watch's priority and direction is only tested.
- The run ends within its span, and only says `finished` at the end of it. Each event is after the start, and no later than the ending.
- An output time has a value just if the run reached it. That it's the right value is only tested.
- Each step's estimated error is within the tolerances. That the estimate is a good one is only tested.
- The last state is finite unless the ending is `rates_not_finite`, whatever the handlers write. So is a value at the time of the ending. Earlier values are **checked as it runs**: a step that could overflow is given up, and if one were missed, you'd get an exception.

**Proved of an open run:**
- Opening it refuses just the problems that a single run does. An advance is refused just if its time is bad or one of your functions has thrown, and a change just if one has thrown or the run has ended. That leaves the run as it was. Refusing a call from inside your functions is in the C++ header, and only tested.
- An advance never goes back or beyond its time, and only says `waiting` there, or `finished` at the end.
- Within one advance, the handler is called in strict order, never after a stop, and never for a time beyond the frame. The log is just those calls.
- Each call is for an event that's later than the last advance's time, one that's *owed* since a stop or a change left it waiting, or a jump's. That a later advance doesn't repeat a jump's event is only tested.
- Each event that an advance finds, or that was owed or found before, is handled, returned as `skipped`, or kept for a time beyond the frame. Those that a stop skips are what's owed next.
- The next output times that it reaches get one value each, unless events are owed.
- After any ending but a stop, an advance returns that ending and time again, with no events, and calls neither the rates nor the handler.
- A change takes no time, calls no handler, keeps the events that were owed and forgets those found beyond it. If it leaves a state that isn't finite, the run ends. Finding the crossings that a tie window was holding is only tested.

**Proved of the steps that decide on a barrier:**
- After a hit, a restart or a new measure of its rounding, a barrier has an event for just the values that the rules above give, going by where it was left and the highest value seen since. It's always a falling one.
- A barrier that a handler has moved, however far, is left there with no event for the jump. One that hasn't been moved is still where it was left before, unless it reads exactly zero.
- What's taken for its rounding is at most 0.0004, or else twice its measured change over a few thousand roundings of the time and state. That measurement, and that it really is as small as rounding, are only tested.

That the run samples a barrier often enough, and piles up when a part keeps going in, is only tested.

**Proved of the steps that decide on the other four triggers' crossings.** A watch's *overlap* is how far past zero it was handled, and its *noise* is what's taken for its rounding. Just after a crossing, it has no event while it stays in a *band*, which spans zero and its overlap, give or take its noise.
- Comparing two samples of a watch finds an event just when it has gone from one side to zero or across, in a direction that its trigger wants. This doesn't cover a watch that's at zero or in its band.
- A crossing leaves its watch with no second event for going on the same way, even if it jumped to exactly zero. But if it's then judged to have stopped or turned back, it can be hit again. That judgment is only tested.
- A band always includes zero, and is never NaN. The band that a crossing is given spans no more than its overlap and noise. That noise is at most the largest of what the watch had before, 0.0001, and 16 of the jumps that NOTES.md takes for rounding. Measuring it before the handlers run can only raise it to 0.0001, or to twice the watch's change over a few thousand roundings of the time and state. That change's measurement is only tested.
- Once the handlers have run, a band only grows to where they left the watch, give or take noise. However far they move it, they can't raise its noise above 0.0016. That's in the watch's units, so that the noise really is as small as rounding is only tested.
- A watch that the handlers move takes the side that it's left on, unless it's still in its band or within noise of zero, or the jump is small enough for NOTES.md's rule on nudges. If a nudge takes the place of an event, by carrying a watch over zero or deeper after a rebound, it has that event once it goes further by more than noise. That the jumps that should be nudges are taken for them is only tested.

It isn't proved that overlaps and nudges are small. A coarse watch's overlap can be a whole reading. The last two points above also leave out a marked watch that has just jumped, whose band and noise are set afterward and only tested. So are those of a watch that's sampled a rounding past zero, in a direction that its trigger doesn't want.

**Proved of the steps that decide on a marked watch's jump.** They're told which side it was on, whether it has really moved, and whether it has just jumped. A nudge doesn't count as a move, and nor does staying in its band.
- A move is an event just if it's from one side to zero or across, in a direction that the trigger wants. The event has that direction, and leaves the watch on its new side. This doesn't cover a watch that has been at zero since the start, or one that has just jumped and is now within rounding of zero.
- Setting a watch that has just jumped to exactly zero is never an event.
- There's no event for an unmarked watch, or for one that hasn't moved or jumped at this time.
- A watch that has just jumped to its new side has no second event for going on the same way. This doesn't cover a jump that only mirrors a rounding.

That those steps are told the truth is only tested, so a real jump could pass for a nudge. It's also only tested that they're run after handlers and changes, and that the run gets the events that they decide on.

These don't add up to a proof of NOTES.md's rules 1, 4, 7, 12 and 13, which also depend on where the watches are sampled.

**By construction,** output times can't change the steps, since the code that steps and finds events is never given them. Tests also compare every call of the simulator's functions, with and without extra times, in runs that have rejected steps and end in every way.

**Only tested:**
- The accuracy of steps, values and event times, against exact solutions.
- Finding crossings, including brief and sharp ones, and not finding the same one again a moment later.
- That a part that's set back by 500 roundings has its next event, over twelve orders of magnitude of gain, speed, place and time.
- That timers and switches have each event on time, whatever their handlers reset, switch, start or stop, in 5,000 random plants. slow/plants.sh runs 600,000. Eight of those have an event lost or misplaced, and the tests show that each is a case of the limits on nudges and overlaps.
- That no part goes through a barrier, in thousands of random drops, rows of balls, grooves, waves, troughs and rods, and hundreds of billiard tables. Some of their handlers set the parts a little way apart. The draws with no trough or clearance run with the other triggers too.
- That a barrier's hits are on time wherever handlers put it, that a part that keeps sinking piles up, and that one that's leaving or resting isn't hit, in 1,000 random problems of each kind. In longer runs, about one skimming part in 80,000 has a needless hit, and each had a `float` in its watch.
- That each crossing is one event, in 5,000 random cams that may be started partway through, read by eight kinds of sensor. In longer runs, a coarse sensor with no `max_step` sometimes loses events.
- That a part that overtakes a mark has one event, in 10,000 draws with any units, distance and power of the gap, and none if its trigger wants the other direction. One that moves on after resting at its mark has one too, in 10,000 more.
- That a triangle or sawtooth wave has its events in every cycle, in 1,000 random waves of 100 cycles and 20 of 5,000.
- That pile-ups end the run, in thousands of random drops.
- That frames and stops change no step, event, value or ending. A single run is the same code, advanced once. slow/cuts.sh compares the two exactly on over 100,000 of the draws above.
- That changes lose no event, repeat none, hide no pile-up and let nothing through a barrier. Those draws still pass their tests with a change that does nothing after every frame and stop. In 1,000 plants and 1,000 sets of barriers, changes also do what handlers do.
- That marked watches have just the events that a plain model of their rules gives, in 5,000 random panels of switches with handlers alone and 5,000 with changes too. Those watches are all linear, with no tie window. Some of the drops, rows and cams also run with marks.
- That a marked alarm has its jump's event when a coarse clock is moved on with it, in 5,000 random clocks.
- That turning a dial while paused is never a pile-up, and that handlers that keep tripping it still are, in 1,000 random pauses.
- That an open run's memory doesn't grow, over a thermostat's year.
- Which ending a NaN or a blow-up gets, its explanation, and the C++ header.

Indexes that aren't proved safe are checked as it runs. A fault there, or a lack of memory, becomes a C++ exception.
