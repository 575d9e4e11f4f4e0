# Reviews
Bugs 1 to 5 below have since been fixed, and their inputs are tests. Bug 6 and the limits stand.

## 2027-01-07, of e4835bc
I tried the library from C++ callers that aren't committed. That included some 360,000 random open runs with marked watches of nine shapes, with changes, stops and ties. I also tried README.md's three programs, an oscillator on time scales from 1e-12 to 1e9, on/off buttons, 10,000 tied watches, a million output times, and four threads whose handlers throw.

There are three bugs. Each run below starts at 0 and has the default options.

### 1. A marked alarm misses its jump when a coarse watch is set to its next reading
**Input.** A single run ends at 1010.5. A tank holds 2, and its rate is 0. Watch 0 is a clock that reads whole seconds, `floor(t) - (next - 0.5)`, rising and unmarked, with `next = 1000`. Its handler sets the tank to 3 and adds 1 to `next`. Watch 1 is the tank less 2.5, rising and marked, and its handler stops.

**Right answer.** Both watches have an event at 1000, and the run stops there, by rule 14. NOTES.md also says that undoing a discontinuous watch's leap never makes a marked watch's jump a nudge. There's no tie window, and the watches are on one scale. The library gives that answer if `next` starts at 10, or if watch 0 is `t - next`.

**What it did.** Watch 0 has 11 events and watch 1 has none. The run says `finished` at 1010.5, with 3 in the tank and no warning.

### 2. A curved watch that rested at its crossing trips many times as it moves on
**Input.** A single run ends at 10. y starts at 0 and rises at `flow = 1`. With x = y - 1, watch 0 is `copysign(sqrt(abs(x)), x)`, like the flow through an orifice. Watch 1 is t - 2. Both are rising and unmarked. Watch 0's first event sets `flow` to 0, and its later ones change nothing. Watch 1's event sets `flow` to 0.5.

**Right answer.** Watch 0 has an event at 1, and one more as it's pushed onward at 2. The run finishes with y = 5. Nothing stops or turns back that second crossing, so rule 1 makes it one event. The library gives that answer if watch 0 is just x.

**What it did.** Watch 0 has 11 events at t = 2, and the run ends there as `piled_up`. If the flow goes back to 1, it has 5 there, and the run says `finished`. `x * x * x` has 9 or 11, and `x * abs(x)` has 4 or 6. It happens too when a change restarts the flow in an open run. Some random runs had similar repeats with a `float` in the watch, which I didn't reduce to a small case.

### 3. Turning a dial while paused ends the run as a pile-up, if a stop has skipped an event
**Input.** An open run ends at 10. T starts at 20 and rises at 1, and the dial is at 21. Watch 0 is T - dial, either and marked. Watch 1 is T - 21, rising and unmarked. The handler always stops, and changes nothing. Advance to 2, which stops at 1 with watch 1's event skipped. Then keep changing the dial to 25 and 17 in turn, and advance to 2 once after each change, as README.md's frame loop does.

**Right answer.** Each turn has its event, and the run stays open. NOTES.md says that "a dial can be turned any number of times while the run is paused", and every jump here is a change's. The library gives that answer if one more advance handles the skipped event before the first turn.

**What it did.** The 12th turn's jump gets no event. The advance after the 13th ends the run for good, as `piled_up`.

### For the owner to decide
README.md or NOTES.md names each of these limits. I saw each one, and none but the last two gives any sign.
- **A tie window can hide a real jump, even with watches on one scale.** With `tie_window = 0.01`, y - 1 was handled 0.009 late and set back to zero. The same handler took a marked tank from 2.45 to 2.55, and its alarm at 2.5 had no event. README.md's section on marks only warns of very different scales.
- **So can a large start time.** From t = 1.7e9, a pressure that rose at 1e5 a second was set back to its limit. The same handler turned a dial from 21 to 17, and the marked thermostat at 20 had no event. There was no tie window, and it's right from t = 1e6.
- **A single run's stop can leave a jump unreported.** If the stop skips a tied event, an alarm that the handler tripped is in neither `events` nor `skipped`.
- **A ball can fall through its floor, and the run say `finished`.** It ended 447 below a barrier that's -1 or 1, or `max(gap, 0)`, when its handler only stopped it. It ended 190 or more below a `falling`, `impact` or `either` floor, when each bounce left it 0.001 deeper.
- **With no `max_step`, events can be missed.** A -1 or 1 pulse that lasted 1 s of a 100 s run had none. A swinging watch lost 4 of 1,000 after 100,000 quiet cycles.
- **A watch that's only ever -0.00001 or 0.00001** had one event for six crossings.
- **One rebound of a -1 or 1 `either` watch can be a pile-up.** It crossed at 1, 3 and 4, and its part was turned back at 4, which ended the run. A smooth watch with the same zeros finished.
- **Tied events take time that grows with the square of their number.** Two moments of 1,000 tied crossings took 0.1 s, and two of 10,000 took 17 s.

## 2027-01-07, of 92116e1
The code is as it was for the review above, so I looked mostly at unmarked watches, again from C++ callers that aren't committed. I tried 35,000 runs of periodic watches with known zeros, and some 150,000 single dips. I ran eight models, such as stick-slip, a rectifier and a ratchet, 36,000 times with and without timers, frames, stops and idle changes, in units from 1e-12 to 1e15. I also tried orbits, classic pile-ups, negative start times, a state of a million parts, 20,000 open runs at once, memory over a million frames, fibers, small stacks and floating-point modes.

There are three more bugs. Each run below starts at 0 and has the default options.

### 4. One crossing of a straight line repeats, and can hang the run, when the watch's units are small
**Input.** A single run ends at 1e7. y starts at 1.5e11 + 1000, about the Earth's distance from the Sun in meters, and rises at 0.8. The one watch is `y - 1.5e11 - t`, falling. There's no handler.

**Right answer.** There's one event, at 5000, and the run finishes. Rule 1 makes a crossing that nothing turns back one event, and rule 4 says that a run doesn't hang. The watch only wobbles by the state's rounding, 0.00003, which is under the 0.0001 that README.md takes for rounding. The library gives that answer at once if the watch is multiplied by 0.001, to be in kilometers.

**What it did.** I killed it after ten minutes, when it had taken 2.9 GB. With a handler that only counts, it had 6 million events in a minute, from t = 5000 to 5189, and no pile-up. The watch still read 0 there, where it should be -38. With 2000 or 3000 in place of 1000, it has 3 or 6 events and says `finished`. With 8000, it ends as `piled_up`. Of 80 such runs with round numbers, 36 went wrong.

**It happens nearer home too.** Let the run end at 10,000, y start at 100,005, and the watch be `1e6 * (y - 100000 - t)`, like the force of a stiff spring. It has 11 events at t = 25, and ends as `piled_up`. As an `either` it has 3, and as an `impact` it has 2, and both say `finished`. Without the 1e6, each has one. Unlike bug 2, this needs no curve, rest or handler.

### 5. A triangle or sawtooth wave is followed for a while, and then loses whole cycles
**Input.** A single run ends at 500. A heater is pulsed by a triangle wave. The one watch is `1 - abs(2 * fmod(t / 0.5, 1) - 1) - 0.05`, either. The heater starts on, a rising event switches it off, and a falling one switches it on. y starts at 0, and rises at 1 while it's on.

**Right answer.** There are 2,000 events, and y = 25. At each one the watch heads straight for zero and then draws straight away, for a quarter of a second each, and README.md says that such crossings are found however brief they are. NOTES.md only asks for `max_step` if a swinging watch goes about 2,000 cycles without an event, and this has two in every cycle. The library gives that answer with `max_step = 0.25`.

**What it did.** It's right for 25 cycles, and then starts to skip some. It has 1,732 events, and says `finished` with y = 21.65. Two more runs end at 1000, with y rising at 1 and no handler, and should have 1,000 events each.
- `0.1 - abs(2 * fmod(t, 1) - 1)`, falling, has 605. It's right until t = 568, and later has none for 253 cycles.
- `fmod(t, 1) - 0.5`, rising, has 387. It's right until t = 312.

No sine, rectified sine or clipped sine lost an event. The owner could count these waves under README.md's "any other watch", which needs `max_step`. But they aren't narrow pulses, and a short trial run shows nothing wrong.

### 6. A watch with large values that starts a rounding past zero has no event as it moves off
**Input.** A single run ends at 1. y starts at `0.1 + 0.2`, which is one rounding above 0.3, and rises at 1. The one watch is `1e12 * (y - 0.3)`, rising.

**Right answer.** There's one event, just after the start. NOTES.md promises that for a watch that starts within the state's rounding of zero, and gives no limit on its size. The library gives that answer with any factor that I tried from 1 to 1e10.

**What it did.** There's no event. I met this with the Earth's orbit, started at its nearest to the Sun, and watched by position times velocity. In meters and seconds, 34 of 360 starting angles had 10 events in 10.5 orbits, and the rest had 11. In units of the orbit, all had 11.

### For the owner to decide
These add to the list above. README.md or NOTES.md names the first two.
- **The gap between two `float` positions trips many times.** Two parts start at 100 and 101, and move at 1.001 and 1. `float(a) - float(b)`, rising, had 659 events for one overtaking, and the run said `finished`. Its flicker is over 0.0001 by then, so each one counts. This may be what the review above saw with a `float`.
- **A dip with a cusp can be missed,** though it closes on zero and draws away. `sqrt(t < 5 ? 5 - t : 3 * (t - 5)) - 0.01`, falling, had no event in a run to 10. About 1 in 400 random cusps was missed, and no straight or rounded dip was.
- **A thread with a stack of 64 KB can't run README.md's ball.** It throws `std::runtime_error`, saying only "Depth at solver/dips.stet:72". 96 KB is enough.
