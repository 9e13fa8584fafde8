#!/bin/sh
# Runs $PROGRAM on the job with the most loads and the most passes that the options allow. It takes
# about a minute and 2.5 GB of memory.
set -eu

last_line=$("$PROGRAM" --length 20000 --width 16 --thickness 300 --density 3000 --trucks 1 \
  --haul 360 --early 60 --plant 10 --hopper 1 --drum 0.5 --overlap 0.25 --passes 20 \
  --rollers 0.5 --cooling 50 --hurry 100 | tail -n 1)
[ "$last_line" = '</svg>' ]
