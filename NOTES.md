# Notes

## Open questions
- **Does a stop cancel the other events of the same moment?** Here it does, so that a trip with a high priority can keep the rest from acting. They're returned as `skipped`, so none is lost in silence.
- **Is it an event when a handler makes a watch jump across zero?** Here it isn't. A watch that depends on a mode jumps whenever the mode changes, and would otherwise undo its own event.

## Rules that must always hold
1. Each event that's detected is handled once: never twice, and never dropped.
2. Events are handled in time order, and those at the same moment in order of priority.
3. Asking for more output times never changes the steps, the events or the other values.
4. Events that pile up end the run with an explanation. The run doesn't hang, and a bouncing part doesn't fall through its floor.
5. Each requested time that the run reaches gets one value, from steps that met my tolerance.
6. A run that can't go on says why and when. Bad input and NaNs never crash my simulator or pass for an answer.
