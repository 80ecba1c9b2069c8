# Notes

## Open questions about the spec
- **How far is "far from an expected end"?** A stall is an end stop only if the louver was heading for that end, and its position is within both its uncertainty and `end_window` of it. Something that blocks it closer than that can't be told from the stop.
- **What is the first reference?** At power-on a stall could be anything. So a louver has no position until it has stalled open and then closed, a full travel apart, unless the caller passes in one that it saved.
- **What is coasting?** It's taken to mean that the bridge is open. No current flows, so those ripples are all inferred, from the voltage that the motor makes.

## Rules that must always hold
1. A louver's position is its last reference plus the signed total of the ripples observed and inferred since.
2. Its uncertainty never shrinks unless it reaches an end stop.
3. A stall far from an expected end is an obstruction, and never resets the position.
4. A louver really is within its uncertainty of the angle that's reported.
5. A stalled motor is switched off, and one that's obstructed stays off until it's told to move.
6. One motor's signals never change what's reported for another.
