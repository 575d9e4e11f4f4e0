# Notes

## Open questions
Should the rule on nudges outrank rule 8? It does for now, since parts would otherwise pass through each other. A nudge is sized in the other watch's units, and from what a whole moment's handlers did. So with a tie window, or with watches whose scales differ about a billionfold, a small reset can pass for a nudge, and its next event can be lost or misplaced. The overlap that a nudge leaves can be far deeper than the window's, and undoing it allows further nudges.

Is a watch still in its overlap once it's been switched to another scale? It is for now, if it was resting there and its new value lies between zero and the old one, since that looks just like a part that's been pushed back. It can then have an event though it never reaches zero. Only a tie window leaves an overlap that's deep enough to matter.

Should rules 4 and 7 cover a floor whose watch is discontinuous, or is flat beneath it? They aren't met there. A part that's stopped dead, or whose rebound is too small to change the watch, can sink with no further event, and an `impact` watch may count the rebound as one. A watch of -1 or 1 can't show that a part is going deeper, and nor can `max(gap, 0)`. A height that's held in a `float` is discontinuous enough, a few kilometers from the origin.

Should a jump under 0.0001 ever count as a real one? It's taken for rounding for now, so a watch that's only ever -0.00001 or 0.00001 has its first event and no more. The alternative is for the simulator to say each watch's scale.

Is it enough that rule 7 very rarely fails on a curved floor? A watch's rounding is measured from outside, and a constant inside it, such as a wave's phase, can make it coarser than it seems. A part that's been stopped then looks as if it's passing through, as in about one in 60,000 of the tests' random waves. The alternative is a trigger for floors that never lets a part pass.

## Rules that must always hold
1. Each event that's detected is handled once: never twice, and never dropped in silence. A crossing that no handler turned back or stopped is one event, whatever is tied with it.
2. Events are handled in time order, and those at the same moment in order of priority.
3. Asking for more output times never changes the steps, the events or the other values.
4. Events that pile up end the run with an explanation. The run doesn't hang, and a bouncing part doesn't fall through its floor.
5. Each requested time that the run reaches gets one value, from steps that met my tolerance.
6. A run that can't go on says why and when. Bad input and NaNs never crash my simulator or pass for an answer.
7. A part whose every hit is turned back by the handler never ends up through its neighbor or a wall while the run carries on, within the limit that README.md gives.
8. A watch that a moment's handlers leave clear of zero, by more than rounding, has its next event when it next reaches zero, within that same limit. That holds for every trigger and for tied events, whatever else they reset, switch, start or stop. A watch that's only been nudged, or is still in its overlap, isn't clear.

## Other rules that a user would notice
- A stop cancels the remaining events of its moment, so that a trip with a high priority can keep the rest from acting. They're returned as `skipped`.
- It isn't an event when a handler makes a watch jump across zero. A watch that depends on a mode would otherwise undo its own event.
- A handler that only undoes an overlap may nudge another watch over zero, by up to 16 times that overlap and its rounding. That watch hasn't changed sides, and has its event if it goes any further. A watch has been reset, and makes no other jump a nudge, if it's left further from zero than four times its own overlap and any other that was undone with it.
- A watch that's left between zero and its overlap is still at that crossing. If it moves part of the way out by itself and turns back, it's only hit again at the overlap's full depth. Coming back out is an event if its trigger wants that direction, but it isn't an impact.
- A part that a handler stops dead trips its watch again if the rates still push it onward, and so piles up. To let a part sink, the handler has to switch its watch off. A speed too small to tell from the watch's curve or rounding counts as none.
- A run can't go backward in time. An end before the start is refused.
- An event's time is the first at which its watch has reached zero, so a handler may find the state a rounding past it.
- An event exactly at the end is handled. An output at an event's time is the state that its handlers left.
- Output times have to be in order and within the run, and may repeat.
- A watch that starts at zero, or within the state's or the time's rounding of it, has an event when it moves off in a direction that its trigger wants. So a thermostat that starts on its set point still trips.
- Every event of a moment is handled, even if an earlier handler has moved its watch away from zero.
- If one handler turns a watch back or stops it, and that moment's handlers end by sending it at zero again, that's a new hit with its own event. It comes after all the events of that moment, a rounding later. This goes for `either` watches too.
- The rates and watches are also called between the handlers of one moment. If the rates aren't finite there, that look is ignored.
- It's a pile-up when ten of one watch's events in a row are crowded. One is crowded if it's within `min_event_gap` or a hundred-billionth of a step of the last, or if the watch has hardly left zero since the last, within a few steps. Gaps that shrink so fast that the next would be lost in rounding are a pile-up at once, unless the watch has rebounded and other watches' events come between its own.
- The event that completes a pile-up is still handled, and its handler may stop the run first.
- A watch that closes on zero and draws away has its crossings found from either side, for every trigger, if the dip is deeper than rounding. A near miss has no event.
- A watch may be discontinuous, such as -1 or 1, if it jumps by more than 0.0001. A smaller jump is taken for rounding. So is one under a hundred-millionth of the furthest that the watch has been from zero, and one that a few thousand roundings of the time and state would more than double.
- A watch that stays on exactly zero on its way across, as a coarse sensor may, has one event, when it gets there.
- A watch that's infinite or NaN ends the run. So do such rates, or a state that would overflow, if no shorter step avoids them. A rate that isn't written counts as NaN.
- A moment's handlers that leave a NaN or an infinity in the state end the run as `rates_not_finite`, even at its end or with a stop. The state and any output at that time are as they left them.
- A quickly swinging watch can't cut a step below a ten-thousandth of the time since the last event. So one that swings for more than about 2,000 cycles without any event needs `max_step`. So does one that a handler sets swinging over a thousand times faster than the state's own steps, or that's read coarsely.
- There's no limit on steps or events. To abandon a long run, throw from any of its functions.
- The relative tolerance can't be under 1e-14, where rounding would swamp it.
