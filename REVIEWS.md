# Reviews

## 2027-01-07, of e4835bc
I tried the library from C++ callers that aren't committed. That included some 360,000 random open runs with marked watches of nine shapes, with changes, stops and ties. I also tried README.md's three programs, an oscillator on time scales from 1e-12 to 1e9, on/off buttons, 10,000 tied watches, a million output times, and four threads whose handlers throw.

There are three bugs. Each run below starts at 0 and has the default options.

### 1. A marked alarm misses its jump when a coarse watch is set to its next reading
**Input.** A single run ends at 1010.5. A tank holds 2, and its rate is 0. Watch 0 is a clock that reads whole seconds, `floor(t) - (next - 0.5)`, rising and unmarked, with `next = 1000`. Its handler sets the tank to 3 and adds 1 to `next`. Watch 1 is the tank less 2.5, rising and marked, and its handler stops.

**Right answer.** Both watches have an event at 1000, and the run stops there, by rule 14. NOTES.md also says that undoing a discontinuous watch's leap never makes a marked watch's jump a nudge. There's no tie window, and the watches are on one scale. The library gives that answer if `next` starts at 10, or if watch 0 is `t - next`.

**What it did.** Watch 0 has 11 events and watch 1 has none. The run says `finished` at 1010.5, with 3 in the tank and no warning.

### 2. A curved watch that rested at its crossing trips many times as it moves on
**Input.** A single run ends at 10. y starts at 0 and rises at `flow = 1`. With x = y - 1, watch 0 is `copysign(sqrt(abs(x)), x)`, like the flow through an orifice. Watch 1 is t - 2. Both are rising and unmarked. Watch 0's first event sets `flow` to 0, and its later ones change nothing. Watch 1's event sets `flow` to 0.5.

**Right answer.** Watch 0 has an event at 1, and one more as it's pushed onward at 2. The run finishes with y = 5. Nothing stops or turns back that second crossing, so rule 1 makes it one event. The library gives that answer if watch 0 is just x.

**What it did.** Watch 0 has 11 events at t = 2, and the run ends there as `piled_up`. If the flow goes back to 1, it has 5 there, and the run says `finished`. `x * x * x` has 9 or 11, and `x * abs(x)` has 4 or 6. It happens too when a change restarts the flow in an open run. Some random runs had similar repeats with a `float` in the watch, which I didn't reduce to a small case.

### 3. Turning a dial while paused ends the run as a pile-up, if a stop has skipped an event
**Input.** An open run ends at 10. T starts at 20 and rises at 1, and the dial is at 21. Watch 0 is T - dial, either and marked. Watch 1 is T - 21, rising and unmarked. The handler always stops, and changes nothing. Advance to 2, which stops at 1 with watch 1's event skipped. Then keep changing the dial to 25 and 17 in turn, and advance to 2 once after each change, as README.md's frame loop does.

**Right answer.** Each turn has its event, and the run stays open. NOTES.md says that "a dial can be turned any number of times while the run is paused", and every jump here is a change's. The library gives that answer if one more advance handles the skipped event before the first turn.

**What it did.** The 12th turn's jump gets no event. The advance after the 13th ends the run for good, as `piled_up`.

### For the owner to decide
README.md or NOTES.md names each of these limits. I saw each one, and none but the last two gives any sign.
- **A tie window can hide a real jump, even with watches on one scale.** With `tie_window = 0.01`, y - 1 was handled 0.009 late and set back to zero. The same handler took a marked tank from 2.45 to 2.55, and its alarm at 2.5 had no event. README.md's section on marks only warns of very different scales.
- **So can a large start time.** From t = 1.7e9, a pressure that rose at 1e5 a second was set back to its limit. The same handler turned a dial from 21 to 17, and the marked thermostat at 20 had no event. There was no tie window, and it's right from t = 1e6.
- **A single run's stop can leave a jump unreported.** If the stop skips a tied event, an alarm that the handler tripped is in neither `events` nor `skipped`.
- **A ball can fall through its floor, and the run say `finished`.** It ended 447 below a barrier that's -1 or 1, or `max(gap, 0)`, when its handler only stopped it. It ended 190 or more below a `falling`, `impact` or `either` floor, when each bounce left it 0.001 deeper.
- **With no `max_step`, events can be missed.** A -1 or 1 pulse that lasted 1 s of a 100 s run had none. A swinging watch lost 4 of 1,000 after 100,000 quiet cycles.
- **A watch that's only ever -0.00001 or 0.00001** had one event for six crossings.
- **One rebound of a -1 or 1 `either` watch can be a pile-up.** It crossed at 1, 3 and 4, and its part was turned back at 4, which ended the run. A smooth watch with the same zeros finished.
- **Tied events take time that grows with the square of their number.** Two moments of 1,000 tied crossings took 0.1 s, and two of 10,000 took 17 s.
