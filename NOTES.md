# Notes

## Rules that must always hold
With `--open` or `--hire`, the road and the trucks in these rules are tonight's part and fleet, unless a rule says the whole road. The supply is always the whole road's.

1. Every kilogram dispatched is on a truck, in the hopper or on the road.
2. The loads add up to just what tonight's road needs, and no truck carries more than its size.
3. The chosen speed never outruns the average supply, and an opening never hurries the paver.
4. At the chosen speed, the paver never stops for want of asphalt.
5. If no truck would go twice on the whole road, the round trip never holds the paver back.
6. No truck is in two places at once, and the hopper never overflows.
7. Roller lanes overlap and leave no gap, and a roller never drives through the machine ahead.
8. A working roller never stands idle, except to reverse, while its next patch is free to roll.
9. For given trucks on the whole road, adding a roller to the end of the list never leaves more patches cold on the steady night.
10. Any patch that cools before the working rollers have given it its required passes is marked, stays marked, and is counted under exactly one cause, the right one. No other patch is.
11. A refused `--hurry` is never above the speed that the refusal names.
12. With `--open`, the steady night is ready for traffic by then. A road that has to be cut gets the longest part that's ready at the whole road's pace and sends no load under the minimum, or the longest that's ready if all of those send one. This holds for each `--hire` choice on its own.
13. Every hired truck carries a load, and no listed choice beats the one that's taken.
14. A last load under the minimum is made up to just that from the load before it, unless it's the only load, or that would stop the paver at the exact steady speed, before it's rounded to be shown. This changes only the last two loads, and never how many there are.
15. No load under the minimum is sent without the summary saying so.

## Other rules
**Trucks**
- Trucks take turns in the order given, and go full, apart from the last load and one that makes it up. The plant loads one at a time, and sends asphalt out at the pace at which it's laid. A load counts as dispatched when it leaves.
- One truck tips at a time, at up to 10 t a minute, or faster if the paver lays faster. Changing trucks takes 45 seconds. A truck stays until the rest of its load fits in the hopper.
- `--min-load` is at most half of the smallest truck, counting every truck on offer, even one that isn't hired.
- The paver sets off as the first truck starts to tip. It has one speed, or stands still.

**Speed**
- The average supply is the whole fleet's load for each round trip of its largest truck, or the plant's output if that's less or no truck would go twice.
- The steady speed is one that the trucks, the plant, the changing of trucks and the rollers could keep up on an endless road, even if the job is short. It goes by the trucks' sizes, and not by a short load. It allows for the `--early` minutes, and for trucks that a full hopper holds. The round trip counts in full for even one second load.
- Two of those limits are cautious, so a faster night may do no harm. The rollers have to keep up on stretches of 30 m, and even the smallest truck's full load has to last while it's tipped and the trucks change.
- If patches go cold at that speed, ten slower ones are tried, which take 10%, 20% and so on to 100% longer. The fastest that leaves the fewest cold is chosen. Rule 14 gives each speed its own loads, as it does each part that's tried for an opening. So a faster night may win with a small last load.
- The hurried night carries the steady one's loads, even if they stop it. It may end sooner, since it spends the minutes in hand, and the hopper holds its trucks for less time.
- A `--hurry` that's no faster than the chosen steady speed is refused. That message alone gives the speed to three decimals, rounded down and without trailing zeros.
- A pace is a whole number of microseconds a kilogram, so the hurried night can be a little faster than `--hurry`, by about 2% on the heaviest mat. Its true speed is shown.
- Speeds are shown rounded down, clock times cut to the minute, and stops rounded up to one. The time at which a night is ready for traffic is rounded up.

**Cooling**
- Cooling is a straight line: the mat loses the same degrees each minute, and a load loses a tenth of that until it's laid. A real mat cools fastest at first, so enter the average rate down to the lowest rolling temperature.
- A patch is 5 m of one roller lane. It goes cold when its oldest asphalt does. Only passes in its own lane count, so an overlap is a margin and not an extra pass.
- A cold patch counts under the first cause that fits. It's `laid cold` if it's cold as its oldest asphalt is laid. It's `too near the paver to roll` if it goes cold by the time that the paver finishes it and the next 5 m, or reaches the road's end. Any other is `rolled too late`. The summary leaves out a cause that has no patches.

**Rolling**
- The choices of rollers are the whole list, and each shorter one made by dropping rollers from its end, down to the first alone. Each gets its own steady speed. The one that leaves the fewest patches cold is taken, then the faster, then the longer list.
- The rollers share the passes by speed, follow in the order given, and are numbered by their places in the list. One that isn't needed stays parked, and isn't drawn.
- A roller starts a stretch as soon as it has finished its last one, and the machine ahead is done with the next patch and the 5 m beyond. It takes all that's free at that moment, up to 50 m. A roller is done with a patch when it ends that stretch.
- A roller makes an odd number of passes on each stretch, warm or cold, and takes 6 seconds to reverse before each pass.

**Opening**
- `--open` is the first such time after `--start`, and takes no seconds. An opening that's 24 hours on is written like any such time, as `21:00+1d`. Any fraction of a second in `--start` is ignored.
- A night is ready for traffic `--clear` minutes after the last roller pass has ended and the last kilogram is down to `--min-temp`. That kilogram starts to cool on the road when the paver finishes. If it's already too cold to roll, it counts as cool from then. The trucks don't have to be home for the road to open.
- A part is a multiple of 5 m. Both nights pave just that part, and the summary, the sheet and the picture describe it. The hurried night may be ready late.
- The speed, its reason and the rollers are the whole road's, even if the part alone would get others. So cutting the road may leave a few patches cold at its new end.
- The part keeps the whole road's microseconds a kilogram. Its weight is rounded up on its own, so the m/min that's shown, and that `--hurry` has to beat, can differ a little from the whole road's.

**Hiring**
- Hired trucks join the end of the fleet, and are numbered on from it. Each choice gets its own speed, rollers and part.
- A choice is left out if it has no part ready in time, or if a hired truck would carry no load on its part. The foreman's own trucks may stand idle.
- Neither a small load nor `--hurry` sways the pick among the choices. `--hurry` is judged against the night that's taken, and not at all if no road can be ready.

**Picture and options**
- The view follows the paver. Distance along the mat is to scale, but its width, the machines and the haul road aren't. Only four trucks of a queue are shown, and any more share the last place. Trucks don't give way, so one that's turning may cross over another.
- Tonight's part is drawn as a road of its own. The strips are labeled "Tonight's part" if the road is cut, and otherwise "The whole road".
- All cold patches get the same blue mark, whatever their cause, and a flag above the strip shows where they are, however long the road. A mark stays until the night replays.
- The film lingers for 8 seconds at the end, and at least until the rollers have parked. A viewer that can't animate shows the end of the night.
- Each number has a generous range, which `--help` gives. A job may outlast the night. After its first 24 hours, a time also counts the midnights since the start, so `03:10+2d` is on the day after tomorrow.
