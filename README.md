# Keeping the Paver Fed

`paver` shows a crew why the machine should creep along steadily. Give it a road, trucks, a haul time, a cooling rate and rollers. It schedules the loads, picks a speed that can be kept up all night, and plans overlapping roller passes behind it. Rollers at the end of your list stay parked if the night goes better without them.

It writes an overhead animated SVG, to open in a browser. The steady night plays above the same job done in a hurry. Fresh asphalt fades from orange to gray, and trucks queue, tip and return. A red line marks each stop, and a blue patch marks asphalt that went cold before it had its passes.

## Running it
    stet release -o out/paver
    out/paver --out night.svg

With no options it plans a sample job, and prints this on standard error:

    Road:    800 m by 3.7 m, 50 mm thick, takes 355.200 t in 19 loads.
    Supply:  on average, enough for 5.58 m/min.
    Rolling: 3 lanes; on each stretch, roller 1 makes 7 passes, roller 2 makes 5 passes.
    Steady:  4.52 m/min, limited by the trucks' round trip.
             No stops. No cold patches. Laid by 00:28.
    Hurried: 9.05 m/min, for comparison.
             3 stops, for 55 min. 27 of 480 patches left cold. Laid by 23:54.

Here's a job of your own, in which one roller can't keep up with a hurried paver, and then the dispatcher's sheet of loads and times for the sample job:

    out/paver --length 600 --width 4 --thickness 40 --trucks 22,22,22,20,20,20 --haul 12 \
      --cooling 3 --rollers 4.5 --hurry 8 --out mine.svg
    out/paver --sheet --start 22:30

Lengths are in meters, thickness in millimeters, trucks in tonnes, the haul in minutes each way, cooling in °C a minute, rollers in km/h and the paver in m/min. `--help` lists the rest. The picture repeats at 90 times life, which `--once` and `--speedup` change. The exit code is 2 for a wrong option, and 1 if the output can't be written.

## What's proved
These hold for every job that the program finishes planning.
- At any moment, the loads that have left the plant weigh just what's on trucks, in the hopper and on the road, and none of the three is negative. The share in each place is only tested.
- The loads add up to the job's tonnage, no truck is overloaded, and no truck loads again before it's back. Working out the tonnage from the road's size is only tested.
- The chosen pace never outruns the fleet's average supply or the plant, and at that pace the paver never waits for a load. Turning the pace into m/min is only tested.
- Adding rollers to the end of the list never leaves more patches cold on the steady night. Which list wins is only tested.
- The roller lanes reach both edges of the mat, and each overlaps the next by at least `--overlap`.
- A patch is listed as cold exactly when too few of the planned passes cross it by the time that it goes cold. Working out that time is only tested.

## What's only tested
On generated jobs: the list of rollers is the one that a slow model picks by planning them all, the hopper never overflows, every lane is given its passes, no roller drives into the machine ahead, and the picture has a mark for each stop and each cold patch. On examples: the speed isn't needlessly slow, and a mark appears on time and stays. The picture's looks were checked by eye, in Chromium.

NOTES.md has what the model assumes about trucks, cooling and rollers.
