# Reviews

## 2027-01-07, after `--min-load`
**Tried**
- 15,000 random jobs, everyday ones and ones at the ends of each range, against a model in Python that follows the same rules. The sheets, the `Last` lines, the stops, the cold counts and the ready times all agreed, and nothing panicked. A quarter of the pictures were parsed, and had the right number of cold marks.
- 30,000 jobs with a tiny last load, in that model, to see why each was or wasn't made up.
- Odd numbers, times and lists, and `--out` to a link, a folder, a missing folder and a full disk.
- Four pictures in Chromium, one of them of 20 km.
- slow/worst.sh took 52 s. A 20 km road with ten rollers, ten trucks on offer, an opening and a minimum took 40 s.

### Bug: a last load is left too small where making it up wouldn't stop the paver
    paver --length 164 --trucks 14,14,14,14 --haul 23 --early 0 --min-load 5 --cooling 8 --rollers 3,3 --sheet

**Right answer:** the last two loads are 11.816 t and 5.000 t. The ticket says to make the last one up, and README.md only excuses that if it "would stop the steady paver". At the speed and with the roller that the program chose, those loads give no stop, and the same 90 cold patches. The program's own `Night`, planned at that pace with `:made_up`, confirms it.

**What it did:** it sent 14.000 t and 2.816 t at 1.89 m/min, and said `Last:    2.816 t, under the minimum of 5.000 t.`

It's minor. The summary does warn, and it hit 5 of the 30,000 jobs, all with `--early 0` and most of the road cold. The second line of "The minimum load" in NOTES.md describes what the program does, but the first line rules it out, since rule 4 doesn't forbid this load.

### For the owner to decide
README.md or NOTES.md names each of these, so they aren't counted as bugs.
1. **Should a stop of a few seconds outrank the plant's minimum?** `--length 341 --trucks 25,25 --haul 25 --min-load 7` sends a last load of 1.404 t, to save a stop of 2.5 seconds. With `--early 8` it's made up, and the night ends 6 minutes later. About 9% of the 30,000 tiny loads were left alone, in jobs that leaned to few minutes in hand. This is the open question in NOTES.md.
2. **Should an opening add a load that the plant won't weigh out?** `--length 500 --trucks 20,20 --haul 25 --min-load 7 --open 00:40` paves 140 m, with a fourth load of 2.160 t. Stopping at 135 m takes three loads, all heavy enough.
3. **Should a short job go at the speed of an endless road?** `--length 40 --trucks 20 --haul 30` is one load, yet it creeps at 0.251 m/min, "limited by the trucks' round trip", and all 24 patches go cold. List three more trucks, which never leave the plant, and it goes at 2.13 m/min with none cold.
4. **Should the summary warn when the steady night is the worse one?** `--trucks 20,20 --haul 30 --width 5` leaves 628 of 640 patches cold on the steady night, and 76 on the hurried one. The summary gives both counts, but no warning.

## 2027-01-07, a second look at the same code
**No new bug.** The one above is still there.

**Tried**
- 3,000 everyday jobs, each with one option at a time made easier, such as another truck, a shorter haul or a later opening. Nothing panicked, and another roller never added a cold patch. Each `With` line matched a run with those trucks in `--trucks`.
- The same jobs against the build from before `--min-load`. The pictures and summaries were the same, byte for byte.
- 60 pictures played in Chromium, at 200 moments each, with `--speedup` from 1 to 10,000, with and without `--once`. The steady paver, and trucks that were filling or tipping, were where the sheet and the chart's clock put them. No roller ran into the machine ahead, no cold mark vanished, and the last frame had the summary's stops and cold patches.
- `--out` to a pipe, a device, standard output and a name that isn't UTF-8, and four runs saving to one file at once. A refused job leaves the old file alone.
- 400 long jobs with `--open` and `--hire`, for time. The slowest took 55 s, with a 16 m mat, 20 passes and rollers at 0.5 km/h. A likelier 20 km job with ten trucks on offer took 1.2 s.
- 2,324 roads with no cold patches, given an `--open`. No part had more than 2.

### For the owner to decide
Each follows a rule or a gap that README.md or NOTES.md gives, so they aren't counted as bugs. The numbers go on from the list above.

5. **Should five patches that aren't laid tonight cost 940 m of tonight's road?** `--length 2480 --width 5 --haul 10 --cooling 6 --rollers 4.5,4,4 --open 05:00` paves 1,345 m at 3.21 m/min, with none cold. With `--length 2482` it paves 2,285 m at 5.45 m/min, with 5 cold. At that speed the 2,480 m road would have just 5 of 1,984 cold, all in its last 25 m. Without `--open`, saving them moves the finish from 04:56 to 10:14. Hiring overlooks a stray patch, but the choice of speed and rollers doesn't.
6. **Should one more truck be able to make the night worse?** With `--haul 30 --cooling 7`, eight 20 t trucks leave 87 of 480 patches cold at 4.22 m/min. Nine leave 146 at 4.05, though `--hurry 4.22` shows that they too could leave 87, with no stop. With `--width 5 --thickness 40 --haul 10 --cooling 6 --rollers 4.5,4,4`, an eighth 20 t truck slows a clean night from 5.99 to 3.33 m/min. Another truck added cold patches in 45 of the 3,000 jobs, and a bigger hopper or a faster plant did in about 30 each. Only rollers have a rule against this.
7. **Should `rolled too late` be said when the cure is a faster paver?** `--trucks 20,20 --haul 15 --width 7.3` parks roller 2, and leaves 185 of 800 patches cold, all "rolled too late". With `--hurry 0.87` in place of its 0.765 m/min, the same roller leaves none, and there's no stop. `--early 3` leaves 1. Nothing points the foreman to the minutes in hand, so he may blame the rollers.
8. **Should it say that no road can be ready, when one load could be?** `--trucks 20 --haul 30 --open 22:45 --hire 20,20,20` is refused with `no road can be ready by 22:45`. Put all four in `--trucks`, and it has 40 m ready by then, with one load on the foreman's own truck and none cold. An answer to question 3 may settle this too.
