# Keeping the Paver Fed

`paver` helps a paving foreman show his crew why the machine should creep along steadily. Give it a road, trucks, a haul time, a cooling rate and rollers. It schedules the loads, picks a speed that can be kept up all night, and plans overlapping roller passes behind the paver. It then draws that steady night above the same job done in a hurry, as an animated SVG.

## Planning a night
Build the program, and give it your job:

    stet release -o out/paver
    out/paver --length 600 --width 4 --thickness 40 --trucks 22,22,22,20,20,20 --haul 12 \
      --cooling 3 --rollers 4.5 --hurry 8 --out night.svg

That's a road of 600 m by 4 m, laid 40 mm thick. Six trucks of 22 and 20 tonnes drive 12 minutes each way, the mat cools by 3 °C a minute, and one roller follows at 4.5 km/h. The hurried night goes at 8 m/min, or at twice the steady speed if you leave out `--hurry`. You can leave out any option, and `--help` lists them all.

The program saves the picture, and prints a summary on standard error:

    Road:    600 m by 4 m, 40 mm thick, takes 230.400 t in 11 loads.
    Supply:  on average, enough for 10.46 m/min.
    Rolling: 3 lanes; on each stretch, roller 1 makes 13 passes.
    Steady:  4.61 m/min, limited by the rollers.
             No stops. No cold patches. Laid by 23:34.
    Hurried: 8 m/min, for comparison.
             No stops. 233 of 360 patches left cold. Laid by 22:39.
             Why cold: 233 rolled too late.

A patch is 5 m of one roller lane, and it's left cold if it cools before it has had its passes. Here the one roller can't keep up with the hurried paver. If you list several, those at the end stay parked if the night goes better without them.

Open night.svg in a browser. Fresh asphalt fades from orange to gray, and trucks queue, tip and return. A red line marks each stop, and blue marks each cold patch. The picture repeats at 90 times life, which `--once` and `--speedup` change.

Add `--sheet` to get the dispatcher's list of loads and times instead of the picture. The exit code is 2 for a wrong option or if no road can be ready in time, and 1 if the output can't be written.

## Opening on time, hiring trucks and small loads
Three more options can be given alone or together, and each adds to the summary:

    out/paver --length 2500 --open 05:05 --hire 20 --min-load 4.5 --out night.svg

    Tonight: 2,190 m of 2,500 m, to open at 05:05.
    Hire:    1 of the 1 on offer.
             With 0: 1,840 m at 4.52 m/min, 0 of 1,104 cold.
             With 1: 2,190 m at 5.39 m/min, 0 of 1,314 cold.
    Last:    4.500 t, with 4.140 t from the load before.

**`--open`** is when the road has to be ready for traffic. If the whole road would be late, the program plans just the part that wouldn't be, at the same speed. The summary's `Tonight` line says how long that is.

**`--hire`** lists the trucks on offer. The program tries hiring none, the first, the first two and so on, and the summary lists what each choice gives. The lowest share of cold patches wins, in whole percent rounded down, then the longest part, and then the fewest trucks. To overrule the pick, put the trucks that you want in `--trucks`, and leave out `--hire`.

**`--min-load`** is the least that the plant will load, in tonnes. A smaller last load is made up from the load before it, unless it's the only load or that would stop the steady paver. It's then sent as it is, the summary's `Last` line says so, and you have to ring the plant. More `--early` minutes can help.

NOTES.md has the exact rules, and what the program assumes about trucks, cooling and rollers.

## Limits
- Only eleven speeds are tried, so another truck, a bigger hopper or a faster plant can give a colder or slower night. `--hire` compares fleets.
- The speed is the whole road's, so a few cold patches, even beyond tonight's part, can slow it a lot. A refused opening means that no road is ready at that speed, and a shorter `--length` may be.
- Patches that are `rolled too late` may need a faster paver, through more trucks or fewer `--early` minutes.
- A roller keeps 5 m behind the machine ahead, so a very slow paver leaves patches cold whatever the rollers do. The hurried night can then look better, as it does with `--trucks 20,20 --haul 30 --width 5`. It may also finish first.

## What's proved
The compiler proves these things of every job that the program finishes planning.

**No asphalt is lost.** On both nights, the loads add up to what tonight's road weighs, rounded up to a kilogram. At any moment, every kilogram that has left the plant is on a truck, in the hopper or on the road. No truck is overloaded or in two places at once, and the hopper never overflows.

**The steady speed can be kept up.** It never outruns the average supply, and the paver never waits for a load. Of the speeds that are tried with the chosen rollers, none leaves fewer patches cold on the whole road. The hurried night has the same loads and rollers at the faster speed, and the plan has a stop for each time that its paver waits.

**The rollers cover the mat.** Their lanes overlap and reach both edges, and every patch gets its passes, warm or not. No working roller drives through the machine ahead, or stands idle while its next patch is free, except to reverse. For given trucks on the whole road, adding a roller to the end of the list never leaves more patches cold on the steady night.

**The right patches are counted as cold.** A patch is counted exactly when it cools before it has had its passes, to within 2 microseconds, and under just one cause, the right one.

**The road opens on time.** With `--open`, the steady night is ready by then, and the road is only cut if the whole of it would be late. No longer multiple of 5 m would be ready with that fleet at that speed, unless it sends a load under the minimum and tonight's part doesn't. Every hired truck carries a load, and no listed choice beats the one that's taken.

**A small load is avoided, or else reported.** For a given road and fleet, making up the last load changes only the last two loads. A load is only left under the minimum if it's the only one, or if making it up would stop the steady paver, and the summary then has the words `under the minimum of`. A cut road sends such a load only if every part that's ready in time with that fleet would.

The proofs say that the plan could be carried out, but not that it's the best one. They would allow a speed that's needlessly slow, or a truck that's sent late on the hurried night. A patch that's `rolled too late` may have had too little time left for any roller.

## What's only tested
The proofs stop at the plan's numbers. Reading the options, writing the rest of the summary, the sheet, the help and the refusals, and drawing the picture are only tested. So are which list of rollers wins, and that the program finishes without a panic.

On generated jobs, the tests compare the plan and the summary with slow, simple models. They also play the picture in a small SVG viewer of their own, to see that the marks, the mat, the trucks' loads and the rollers are drawn where the plan puts them. They do that at chosen moments, and mostly on roads of up to 150 m.

How fast a speed each limit allows, when the trucks set off, how long they take to tip, their routes, the speed chart and the largest road are only tested on examples. The picture's looks were only checked by eye, in Chromium.

To check it all, run `stet prove --thorough` and `stet test --thorough --scripts`. AGENTS.md says where things are in the code.
