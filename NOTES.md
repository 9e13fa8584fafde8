# Notes

## Open questions
- **Is a straight cooling line close enough?** The spec gives one cooling rate, so the mat loses the same degrees each minute, and a load loses a tenth of that until it's laid. A real mat cools fastest at first, so enter the average rate down to the lowest rolling temperature.
- **What should be marked, if the chosen speed never stops the machine?** The same job is also run in a hurry, with the same trucks and rollers, and both nights are shown.

## Rules that must always hold
1. Every kilogram dispatched is on a truck, in the hopper or on the road.
2. The loads add up to just what the road needs, and no truck carries more than its size.
3. The chosen speed never outruns the average supply.
4. At the chosen speed, the paver never stops for want of asphalt.
5. No truck is in two places at once, and the hopper never overflows.
6. Roller lanes overlap and leave no gap, and a roller never drives through the machine ahead.
7. Any patch that cools before it has had its required passes is marked, and stays marked. No other patch is.
