# Keeping the Paver Fed

`paver` shows a crew why the machine should creep along steadily. Give it a road, trucks, a haul time, a cooling rate and rollers. It schedules the loads, picks a speed that can be kept up all night, and plans overlapping roller passes behind it. Rollers at the end of your list stay parked if the night goes better without them.

It writes an overhead animated SVG, to open in a browser. The steady night plays above the same job done in a hurry. Fresh asphalt fades from orange to gray, and trucks queue, tip and return. A red line marks each stop, and a blue patch marks asphalt that went cold before it had its passes. A blue flag above the strip of all of tonight's road shows where, however long the road is.

## Running it
    stet release -o out/paver
    out/paver --out night.svg

With no options it plans a sample job, and prints this on standard error:

    Road:    800 m by 3.7 m, 50 mm thick, takes 355.200 t in 19 loads.
    Supply:  on average, enough for 5.58 m/min.
    Rolling: 3 lanes; on each stretch, roller 1 makes 7 passes, roller 2 makes 5 passes.
    Steady:  4.52 m/min, limited by the trucks' round trip.
             No stops. No cold patches. Laid by 00:28.
    Hurried: 9.05 m/min, for comparison.
             3 stops, for 55 min. 27 of 480 patches left cold. Laid by 23:54.
             Why cold: 12 too near the paver to roll, 15 rolled too late.

If the fleet can carry the whole road with no truck going twice, the round trip doesn't limit the speed, and the supply is the plant's output.

Each cold patch counts under the first of these that fits:
- `laid cold`: it's cold at the moment that its oldest asphalt is laid.
- `too near the paver to roll`: it goes cold at or before the moment that the paver finishes it and the next 5 m, or reaches the road's end.
- `rolled too late`: any other.

Patches are 5 m long, and a roller keeps 5 m behind the machine ahead. So a very slow paver leaves patches cold whatever the rollers do, and the hurried night can then look better, as it does with `--trucks 20,20 --haul 30 --width 5`. The hurried night may also finish first.

Here's a job of your own, in which one roller can't keep up with a hurried paver, and then the dispatcher's sheet of loads and times for the sample job:

    out/paver --length 600 --width 4 --thickness 40 --trucks 22,22,22,20,20,20 --haul 12 \
      --cooling 3 --rollers 4.5 --hurry 8 --out mine.svg
    out/paver --sheet --start 22:30

Lengths are in meters, thickness in millimeters, trucks in tonnes, the haul in minutes each way, cooling in °C a minute, rollers in km/h and the paver in m/min. `--help` lists the rest. The picture repeats at 90 times life, which `--once` and `--speedup` change. The exit code is 2 for a wrong option or if no road can be ready in time, and 1 if the output can't be written.

## Opening on time, and hiring trucks
    out/paver --length 2500 --open 05:00 --hire 20,20,20 --out night.svg

That adds these lines under `Road`, and ends each night with one such as `Ready for traffic by 04:58.`

    Tonight: 2,500 m of 2,500 m, to open at 05:00.
    Hire:    2 of the 3 on offer.
             With 0: 1,815 m at 4.52 m/min, 0 of 1,089 cold.
             With 1: 2,165 m at 5.39 m/min, 0 of 1,299 cold.
             With 2: 2,500 m at 6.26 m/min, 0 of 1,500 cold.
             With 3: 2,500 m at 7.13 m/min, 0 of 1,500 cold.

`--open` is the first such time after `--start`. A night is ready for traffic `--clear` minutes (30 by default) after the last roller pass has ended and the last kilogram on the road is down to `--min-temp`. The supply, the speed and the rollers are those of the whole road. If its steady night would be late, tonight's part is the longest multiple of 5 m that wouldn't be, and that sends no load under `--min-load`. Only if every ready part sends one is the longest of those taken. A whole road that's ready in time is never cut. Both nights pave just that part, and the summary, the sheet and the picture describe it. The hurried night may be ready late.

`--hire` lists the trucks on offer, with or without `--open`. The choices are to hire none, the first, the first two, and so on, and each gets its own speed, rollers and part. One is left out if it has no part ready in time, or if a hired truck would carry no load. Of the rest, the lowest share of cold patches wins, in whole percent rounded down, then the longest part, and then the fewest trucks. To overrule the pick, add the trucks that you want to `--trucks`, and leave out `--hire`.

## A tiny last load
    out/paver --length 784 --min-load 5 --sheet

`--min-load` is the least that the plant will load, from 0.1 to 50 tonnes, and at most half of the smallest truck in `--trucks` and `--hire`. A last load that's under it is made up to just that, from the load before. Both nights carry those loads, and the times and every choice follow from them. The supply and the limits on the speed still go by the trucks' sizes. The summary gets this line above `Supply`:

    Last:    5.000 t, with 4.904 t from the load before.

A night's only load can't be made up. Nor is one if that would stop the steady paver, because the last truck is needed before it's back, or the shorter load runs out while the trucks change. More `--early` minutes can help with the first of those. Never stopping outranks the minimum, however short the stop, and the night isn't slowed for it. The load is then sent as it is, and you have to ring the plant:

    Last:    0.860 t, under the minimum of 5.000 t.

## Limits
- Only eleven speeds are tried, so another truck, a bigger hopper or a faster plant can give a colder or slower night. `--hire` compares fleets.
- The speed is the whole road's, so a few cold patches, even beyond tonight's part, can slow it a lot. A refused opening means that no road is ready at that speed, and a shorter `--length` may be.
- Patches that are `rolled too late` may need a faster paver, through more trucks or fewer `--early` minutes.

## What's proved
These hold for every job that the program finishes planning. That it finishes, and doesn't panic, is only tested. A pace is the time that the paver takes to lay a kilogram.

**Of both nights, steady and hurried**
- The loads add up to what a road of that size weighs, rounded up to a kilogram. No truck is overloaded, drives the haul faster than you said, or loads again before it's back.
- At any moment, the loads that have left the plant weigh just what's on trucks, in the hopper and on the road. Each share is right to the kilogram, for trucks that tip evenly and a paver that keeps its pace, and the hopper never overflows.
- A stop is listed for each time that the paver waits, and for no other. It only waits if the next truck hasn't started to tip.
- The patches cover the whole road. The roller lanes reach both edges of the mat, and each overlaps the next by at least `--overlap`.
- The working rollers are from your list, in its order and at its speeds. Each pass starts where that roller's last one ended, and only once the machine ahead is done with that stretch and the next 5 m. Every patch gets at least `--passes` passes, warm or not.
- A working roller never stands idle, except for 6 seconds to reverse, while its next patch is free to roll. Each stretch is all that's free as it sets off, up to 50 m. The roller ahead counts as done with a stretch when it ends its last pass there.
- A patch is listed as cold, once, exactly when too few of those passes cross it by the time that it goes cold. That's when its oldest asphalt cools to `--min-temp`, to within 2 microseconds, or as soon as that's laid if it's already colder.
- Each cold patch is counted under just the cause that's given above, and the counts add up to the night's cold patches. If it was laid cold or too near the paver, no roller that kept its distance could have given it a warm pass.

**Of the speeds and the choice of rollers**
- The steady pace never outruns the plant, nor the fleet's average supply if a truck would go twice on the whole road. At that pace the paver never waits for a load.
- The trucks, the plant, the changing of trucks and the chosen rollers set a top speed. On the whole road, the steady speed is between that and half of it.
- If no truck goes twice on the whole road, the other three alone set the top speed, and the supply is the plant's output.
- Compare it with the top speed, and with those that take 10%, 20% and so on to 100% longer. Each with its own loads, none of them leaves fewer patches cold, and no faster one leaves as few.
- The supply is the fastest pace that the fleet and the plant allow. A pace is turned into m/min by rounding down, by less than 0.01, and the steady m/min is never above the supply's.
- The hurried night has the steady one's job, loads and rollers, at a faster pace: twice the speed, or `--hurry`, to within a microsecond a kilogram. A `--hurry` gives no night exactly when it's no faster, which is when it's at most the steady speed rounded down to three decimals.
- For given trucks on the whole road, adding rollers to the end of the list never leaves more patches cold on the steady night. Which list wins is only tested.

**Of the opening and the hiring**
- A night is ready just `--clear` minutes after its last pass has ended and its last kilogram is laid and cool, to within 2 microseconds. By then, the end of every earlier load is cool too.
- With `--open`, the steady night is ready by then. The road is only cut if the whole of it would be late. A fleet gets no part only if none would be ready.
- No longer multiple of 5 m would be ready at that pace, with the loads that it would get, unless it sends a load under the minimum and tonight's part doesn't. A cut road sends such a load only if every part that's ready in time with that fleet would.
- The part has the whole road's supply, pace and rollers. All that's proved of both nights holds of it, so its loads add up to just what it needs.
- Every hired truck carries a load. The fleet is yours, followed by the first trucks on offer.
- Just the choices that aren't left out are listed, fewest trucks first. The one that's taken is among them, and none beats it.

**Of the minimum load**
- For a given road and fleet, making up the last load changes only the last two loads. There are as many as before, on the same trucks in the same order. With `--open` or `--hire`, it can still change which part or fleet is chosen, and so the number of loads.
- A made-up load weighs just the minimum. A last load that's heavy enough, or is the only one, is never changed.
- Any other last load is made up, unless that would stop the paver at the steady pace. That holds of the whole road and of tonight's part.
- If any load is under the minimum, the summary has the words `under the minimum of`. The rest of the `Last` line is only tested.

The proofs say that the plan could be carried out, but not that it's the best one. They would allow a top speed that's needlessly slow, or a truck that's sent late on the hurried night. A patch that's `rolled too late` was warm when the paver freed it, but may have had too little time left for any roller.

They also stop at the plan's numbers. Reading the options, writing the rest of the summary, the sheet and a refusal, and drawing the picture are only tested.

## What's only tested
On generated jobs:
- The list of rollers is the one that a slow model picks by planning them all, and so is the speed where the last load is tiny.
- Each choice is listed with its own count of cold patches.
- The loads and the `Last` line are those of a slow model.
- The summary gives each speed on the right line, the sheet's tonnes add up, and a clock time reads as the right day and minute, whether it's cut or rounded up.
- Each night's `Why cold` line is the one that a slow model writes, and a refusal names the fastest `--hurry` that's refused.
- In the picture, each cold patch and each stop is marked at its distance and lane, from its time to the end. Nothing hides a mark on the laid mat, apart from a passing roller or another mark.
- A cold patch still shows blue at the end, on a road of any length.
- The strips are only labeled as the whole road if it isn't cut.
- The mat is drawn as far as it's laid. Asphalt glows until it's cold, on the road, on a truck or in the hopper.
- The stock bar, the hopper and the trucks' beds show the right amounts, and queued trucks keep their order and their distance.
- Each roller is drawn where its passes take it, and leaves a track just where it has been.

Those tests play the picture in a small SVG viewer of their own, at chosen moments, and mostly on roads of up to 150 m. It leaves out the style sheet, and the size of lines and text.

On examples: the ranges in `--help`, how fast a speed each limit allows, when trucks set off, the time that a truck takes to tip, the trucks' routes, the speed chart, the legend's words for a cold patch, the `Tonight`, `Hire`, `With` and `Ready` lines, that a part gives the whole road's reason for its speed, and the largest road. The picture's looks were only checked by eye, in Chromium.

NOTES.md has what the model assumes about trucks, cooling and rollers.
