#!/bin/sh
# Tries the built program, $PROGRAM, in an empty folder.
set -eu

"$PROGRAM" --help | grep -q usage

"$PROGRAM" > printed.svg 2> summary
"$PROGRAM" --out saved.svg 2> summary
cmp printed.svg saved.svg
grep -q 'Steady:  4.52 m/min' summary

code=0
"$PROGRAM" --length 0 2> error || code=$?
[ "$code" = 2 ]
grep -q -- '--length must be' error

# The largest road, whose loads have to add up to 288,000 tonnes.
largest='--length 20000 --width 16 --thickness 300 --density 3000'
"$PROGRAM" $largest --sheet > sheet 2> summary
[ "$(awk 'NR > 1 { tonnes += $3 } END { print tonnes }' sheet)" = 288000 ]
"$PROGRAM" $largest --out largest.svg 2> summary
[ "$(tail -n 1 largest.svg)" = '</svg>' ]

# Its last truck would carry 8 tonnes.
"$PROGRAM" $largest --min-load 9 --sheet > sheet 2> summary
[ "$(awk 'NR > 1 { tonnes += $3 } END { print tonnes }' sheet)" = 288000 ]
[ "$(tail -n 2 sheet | awk '{ print $3 }' | xargs)" = '19.000 9.000' ]
grep -q '^Last:    9.000 t, with 1.000 t from the load before.$' summary

# A fleet that just holds it all, so that not even the longest haul limits the speed.
fleet="100$(printf ',100%.0s' $(seq 2879))"
"$PROGRAM" $largest --trucks "$fleet" --haul 360 --plant 2000 --sheet > sheet 2> summary
[ "$(tail -n 1 sheet | awk '{ print $1, $2 }')" = '2880 2880' ]
grep -q '^Supply:  on average, enough for 2.31 m/min.$' summary

# Each of the 1,599 parts that are ready in time is one load, and under the minimum.
"$PROGRAM" --length 20000 --width 0.5 --thickness 10 --density 1000 --trucks 100 --min-load 50 \
  --open 05:00 --sheet > sheet 2> summary
grep -q '^Tonight: 7,995 m of 20,000 m' summary

# A long list of rollers, of which only the first two do any good.
"$PROGRAM" --length 20000 --cooling 6 --rollers 4.5,4 --out two.svg 2> summary
"$PROGRAM" --length 20000 --cooling 6 --rollers "4.5$(printf ',4%.0s' $(seq 2000))" \
  --out many.svg 2> summary
cmp two.svg many.svg

# The largest road again, with a day to pave what it can, and 30 trucks on offer.
offer="20$(printf ',20%.0s' $(seq 29))"
"$PROGRAM" $largest --open 21:00 --hire "$offer" --out part.svg 2> summary
[ "$(grep -c '^         With ' summary)" = 31 ]
grep -q "$(grep '^Tonight: .* of 20,000 m' summary)" part.svg

# A mat that takes days to cool rules out every part, for every choice.
code=0
"$PROGRAM" --length 20000 --cooling 0.01 --open 21:00 --hire "$offer" --out none.svg 2> error \
  || code=$?
[ "$code" = 2 ]
[ ! -e none.svg ]
grep -q 'no road can be ready by 21:00' error
