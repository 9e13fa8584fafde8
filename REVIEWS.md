# Reviews

## 2027-01-07, after `--min-load`
**Tried**
- 15,000 random jobs, everyday ones and ones at the ends of each range, against a model in Python that follows the same rules. The sheets, the `Last` lines, the stops, the cold counts and the ready times all agreed, and nothing panicked. A quarter of the pictures were parsed, and had the right number of cold marks.
- 30,000 jobs with a tiny last load, in that model, to see why each was or wasn't made up.
- Odd numbers, times and lists, and `--out` to a link, a folder, a missing folder and a full disk.
- Four pictures in Chromium, one of them of 20 km.
- slow/worst.sh took 52 s. A 20 km road with ten rollers, ten trucks on offer, an opening and a minimum took 40 s.

### Bug: a last load is left too small where making it up wouldn't stop the paver
    paver --length 164 --trucks 14,14,14,14 --haul 23 --early 0 --min-load 5 --cooling 8 --rollers 3,3 --sheet

**Right answer:** the last two loads are 11.816 t and 5.000 t. The ticket says to make the last one up, and README.md only excuses that if it "would stop the steady paver". At the speed and with the roller that the program chose, those loads give no stop, and the same 90 cold patches. The program's own `Night`, planned at that pace with `:made_up`, confirms it.

**What it did:** it sent 14.000 t and 2.816 t at 1.89 m/min, and said `Last:    2.816 t, under the minimum of 5.000 t.`

It's minor. The summary does warn, and it hit 5 of the 30,000 jobs, all with `--early 0` and most of the road cold. The second line of "The minimum load" in NOTES.md describes what the program does, but the first line rules it out, since rule 4 doesn't forbid this load.

### For the owner to decide
README.md or NOTES.md names each of these, so they aren't counted as bugs.
1. **Should a stop of a few seconds outrank the plant's minimum?** `--length 341 --trucks 25,25 --haul 25 --min-load 7` sends a last load of 1.404 t, to save a stop of 2.5 seconds. With `--early 8` it's made up, and the night ends 6 minutes later. About 9% of the 30,000 tiny loads were left alone, in jobs that leaned to few minutes in hand. This is the open question in NOTES.md.
2. **Should an opening add a load that the plant won't weigh out?** `--length 500 --trucks 20,20 --haul 25 --min-load 7 --open 00:40` paves 140 m, with a fourth load of 2.160 t. Stopping at 135 m takes three loads, all heavy enough.
3. **Should a short job go at the speed of an endless road?** `--length 40 --trucks 20 --haul 30` is one load, yet it creeps at 0.251 m/min, "limited by the trucks' round trip", and all 24 patches go cold. List three more trucks, which never leave the plant, and it goes at 2.13 m/min with none cold.
4. **Should the summary warn when the steady night is the worse one?** `--trucks 20,20 --haul 30 --width 5` leaves 628 of 640 patches cold on the steady night, and 76 on the hurried one. The summary gives both counts, but no warning.
