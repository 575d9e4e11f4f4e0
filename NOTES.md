# Notes

## Rules that must always hold
1. Each event that's detected is handled once: never twice, and never dropped in silence. A crossing that no handler turned back or stopped is one event, whatever is tied with it and however large or curved its watch is, within README.md's limits on rounding. The exception is a barrier, which is hit again if its part goes on.
2. Events are handled in time order, and those at the same moment in order of priority. The events of a moment's jumps aren't tied with it. They come after it, at the same time, as a new round in order of priority.
3. Asking for more output times never changes the steps, the events or the other values.
4. Events that pile up end the run with an explanation. The run doesn't hang, and no part goes through a barrier while it carries on, however the watch is curved or rounded, and whatever a handler has pushed the part into. That's within README.md's limit on dips. It doesn't cover a watch that's flat beyond its wall, such as -1 or 1, or one that's clamped at zero.
5. Each requested time that the run reaches gets one value, from steps that met my tolerance.
6. A run that can't go on says why and when. Bad input and NaNs never crash my simulator or pass for an answer.
7. A watch that a moment's handlers leave clear of zero, by more than rounding, has its next event when it next reaches zero, within the limit on dips. That holds for every trigger, including a barrier that's left above zero, and for tied events, whatever else they reset, switch, start or stop. A watch that's only been nudged, or is still in its overlap, isn't clear, so the rule on nudges outranks this one. A part that's leaving a barrier or resting on it isn't hit, within README.md's limit on a `float` in its watch.
8. With no changes, however frames and stops cut up an open run, its steps, events, values and ending are exactly those of a single run whose handlers never stop. Rule 6 outranks this one, so a stop that leaves a NaN ends the run for good.
9. These rules hold across frames, stops and changes. A change is no event itself, and the rules for a handler's jumps apply to it. A crossing that has already happened is still owed after one, and it never hides a pile-up.
10. An advance handles no event after its time, and reports no ending before that ending's time. Every ending but a stop is final, and a refusal leaves the run as it was.
11. Open runs share nothing, and their memory doesn't grow with frames or events.
12. A marked watch that passes zero in a direction that its trigger wants has one event, whether it moved there or jumped, whatever coarse watch is reset with it and however often I've paused. Only where a moment's handlers, or the changes before an advance, leave it counts. The start is no jump, a nudge is no event, and nor is setting a watch that has just crossed back to zero. A problem with a marked impact or barrier is refused.
13. A watch that keeps up a steady wave has its events in every cycle, within README.md's limit on waves.

## Other rules that a user would notice
README.md explains the terms.

### Problems and endings
- A run can't go backward in time. An end before the start is refused.
- Output times have to be in order and within the run, and may repeat. An output at an event's time is the state that its handlers left.
- The relative tolerance can't be under 1e-14, where rounding would swamp it.
- There's no limit on steps or events. To abandon a long run, throw from any of its functions.
- A watch that's infinite or NaN ends the run. So do such rates, or a state that would overflow, if no shorter step avoids them. A rate that isn't written counts as NaN.
- A moment's handlers that leave a NaN or an infinity in the state end the run as `rates_not_finite`, even at its end or with a stop. The state and any output at that time are as they left them. A change that does so ends it at once, so neither a second change nor an owed event's handler can mend it. The next advance then returns any events that were owed as `skipped`.

### Crossings
- An event's time is the first at which its watch has reached zero. One exactly at the end is handled. A watch that stays on exactly zero on its way across, as a coarse sensor may, has one event, when it gets there.
- A watch that starts at zero, or within the state's or the time's rounding of it, has an event when it moves off in a direction that its trigger wants. So a thermostat that starts on its set point still trips. A marked one also has that event if it jumps off.
- A watch may be discontinuous, such as -1 or 1. Even a leap of over 0.0001 is taken for rounding if a few thousand roundings of the time and state would more than double it. Except at a barrier, so is one under a hundred-millionth of the furthest that the watch has been from zero.
- A dip is found from either side, for every trigger, if it's deeper than rounding. A near miss has no event.
- A quickly swinging watch can't cut a step below a ten-thousandth of the time since the last event.

### Moments
- A tie window is never taken as more than a sixteenth of the step.
- Every event of a moment is handled, even if an earlier handler has moved its watch away from zero. Only a stop keeps the rest from acting, and a single run returns those as `skipped`.
- If one handler turns a watch back or stops it, and that moment's handlers end by sending it at zero again, that's a new hit with its own event. It comes after all the events of that moment, a rounding later. This goes for `either` watches too.
- A part that a handler stops dead trips its watch again if the rates still push it onward, whatever its trigger, and so piles up unless the watch is switched off. Except at a barrier, a speed too small to tell from the watch's curve or rounding counts as none. A stopped watch that's sent on has one event as it goes, and its curve is taken to be the one that it arrived with.
- The rates and watches are also called between the handlers of one moment. If the rates aren't finite there, that look is ignored.

### Overlaps and nudges
- A nudge may also be as large as 16 times the rounding of the watch whose overlap was undone. A nudged watch has its event if it goes any further.
- A watch has been reset, and makes no other jump a nudge, if it's left further from zero than four times its own overlap and any other that was undone with it. Undoing a barrier's overlap may nudge other watches, unless it was already well inside before that hit.
- A watch counts as coarse, and so never nudges a marked one, if it crossed by a leap of over 0.0001, and of more than about a hundred roundings of the time and state.
- A watch that's left between zero and its overlap is still at that crossing. If it moves part of the way out by itself and turns back, it's only hit again at the overlap's full depth. Coming back out is an event if its trigger wants that direction, but it isn't an impact.
- A barrier that reads exactly zero at any event counts as left there. So it does at a change, unless its rounding is over 0.0001 and hasn't shrunk.

### Marked watches
- A marked watch that has jumped or leapt across zero has "just crossed" until time moves on. Setting it back to within rounding of zero counts as setting it to zero. While it then rests there, it's on its new side.
- A marked watch that a change of mode mirrors at its crossing is going back to its old side, and has an event for that if its trigger wants one. So does one whose overlap is mirrored by more than rounding.
- A marked watch that's NaN until a change before the first advance starts where that leaves it.
- A jump's event that a stop skipped is owed even if a change undoes the jump. While events are owed, a change's jumps aren't judged until those have been handled.

### Pile-ups
- It's a pile-up when ten of one watch's events in a row are crowded. One is crowded if it's within `min_event_gap` or a hundred-billionth of a step of the last, or if the watch has hardly left zero since the last, within a few steps. For a barrier, that goes for whatever depth it's at, and for any number of steps if no other event came between.
- Gaps that shrink so fast that the next would be lost in rounding are a pile-up at once, unless the watch has rebounded and other watches' events come between its own.
- It's also a pile-up when hits have taken a barrier over 0.0001 deeper ten times, however far apart they were, and it hasn't been clear since. What handlers undo of that doesn't count, and nor does the rounding of the time and state.
- The events of a watch's jumps are counted apart from its others, and are only crowded if they're within `min_event_gap` of the last. So eleven at one time are a pile-up. Changes that make a marked watch jump, in a direction that its trigger wants, start every such count afresh, even if events are owed.
- The event that completes a pile-up is still handled, and its handler may stop the run first. An open run then ends at its next advance, whatever is changed in between.
- Changes don't space events out, since the steps that count for a pile-up are those that the run could have taken without them. But an event that a change brings about, in under a sixteenth of the time that was foreseen to have none, is judged as if that change were an event. So a control can push a resting part into its barrier any number of times.

### Open runs
- An open run's step count includes the step that it's partway through, and any that a change cut short.
- An advance to a bad time is refused even once the run has ended.
- A change may come before the first advance, or after a stop at the end. An output at its time shows it, unless that value has already been returned.
