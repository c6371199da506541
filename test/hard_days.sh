#!/bin/sh
# Runs the built program on farms and weather that are hard to search. Each run has ten seconds. The
# checksums are of figures that search.stet gave by itself, with no limit on its time.
set -e

index='1.8*t + 32 - (0.55 - 0.0055*rh) * (1.8*t - 26) - wind'

# This draws the same numbers in every awk.
draw='function draw(n) { seed = (seed * 16807 + 12345) % 2147483647; return int(seed / 7) % n }'

# Prints a barn file. It reads a line for each barn: its cows, and then its fans, misters and soakers
# for each cow.
barn_file() {
  awk 'BEGIN { print "name,cows,width_m,height_m,fan_m3_per_s,mist_l_per_h,soak_l_per_h" }
    { print "B" NR "," $1 "," $1 / 10 ",4.5," $1 * $2 "," $1 * $3 "," $1 * $4 }'
}

# Takes a seed and a number of days, and prints a weather file.
varied_weather() {
  awk -v seed="$1" -v days="$2" "$draw"' BEGIN {
    print "date,hour,temperature_c,humidity_pct"
    for (day = 0; day < days; day++) {
      tenths = 150 + draw(220)
      percent = 22 + draw(20)
      for (hour = 0; hour < 24; hour++) {
        sun = (hour + 21) % 24
        sun = sun < 12 ? sun - 6 : 18 - sun
        printf "%d-%02d-%02d,%d,", 2016 + int(day / 336), 1 + int(day / 28) % 12, 1 + day % 28, hour
        printf "%.1f,", (tenths + 14 * sun + draw(9)) / 10
        print percent - 2 * sun + draw(5)
      }
    }
  }'
}

# Takes the temperature and humidity of every hour in a week, and prints a weather file.
steady_weather() {
  awk -v reading="$1,$2" 'BEGIN {
    print "date,hour,temperature_c,humidity_pct"
    for (at = 0; at < 7 * 24; at++) print "2026-07-0" 1 + int(at / 24) "," at % 24 "," reading
  }'
}

# Takes a barn file, a weather file, and the water, formula, comfort and danger. Prints what all the
# best schedules have in common: each day's water and heat load, and with --danger-first its need and
# danger load. Another number of cores has to choose the same one.
best_figures() (
  barns=$1 comfort=$5 danger=$6
  set -- "$barns" "$2" --water "$3" --stress "$4" --comfort "$comfort" --danger "$danger"
  for option in '' --danger-first; do
    timeout 10 "$PROGRAM" "$@" $option > schedule \
      || { echo "$* $option: failed or too slow" >&2; exit 1; }
    STET_CORES=3 "$PROGRAM" "$@" $option | cmp - schedule >&2
    tr -d ,. < schedule | awk -v comfort="$comfort" -v danger="$danger" -v option="$option" '
      NR == FNR { split($0, fields, ","); cows[fields[1]] = fields[2]; next }
      / liters$/ { liters = $2; heat = peril = 0 }
      /^Danger / { need = $3 }
      $3 ~ /^(fans|misting|soaking)$/ && $7 > 100 * comfort {
        heat += cows[$1] * ($7 - 100 * comfort)
        if (option && $8) peril += cows[$1] * ($7 - 100 * danger + 1)
      }
      / dangerous / { printf "%d %.0f %d %.0f\n", liters, heat, need, peril }' "$barns" -
  done
)

# Takes a file and its checksum.
expect_checksum() {
  test "$(cksum < "$1")" = "$2" || { echo "$1: the checksum is $(cksum < "$1")"; exit 1; }
}

# Ten years of one large barn beside 30 pens.
awk 'BEGIN { for (i = 0; i <= 30; i++) print i ? 10 + i * 37 % 90 : 8000, 0.6, 15, 0 }' \
  | barn_file > one_large.csv
varied_weather 1 3650 > ten_years.csv
best_figures one_large.csv ten_years.csv 800000 "$index" 68 80 > one_large.figures
expect_checksum one_large.figures '2768710384 150046'

# A year of large barns beside pens, for each seed.
for seed in 1 2 3 4 5 6 7 8 9 10 11 12; do
  awk -v seed="$seed" "$draw"' BEGIN {
    large = 1 + seed % 3
    mist = 9 + draw(8)
    soak = seed % 2 * (8 + draw(7))
    for (i = 0; i < large; i++) print 3000 + draw(17000), 0.6, mist, soak
    for (i = 20 + draw(20); i > 0; i--) print 10 + draw(200), 0.6, mist, soak
  }' | barn_file > "large_$seed.csv"
  varied_weather "$seed" 365 > year.csv
  water=$(awk -F , '{ cows += $2 } END { print 90 * cows }' "large_$seed.csv")
  best_figures "large_$seed.csv" year.csv "$water" "$index" 68 80
done > drawn_large.figures
expect_checksum drawn_large.figures '4063609436 185690'

# A steady week of 40 barns, with strong fans and with weak ones.
steady_weather 41 20 > week.csv
for fans in 0.7 0.4; do
  awk -v fans="$fans" 'BEGIN { for (i = 1; i <= 40; i++) print 100 + i * 137 % 800, fans, 5, 12 }' \
    | barn_file > "fans_$fans.csv"
done
{
  best_figures fans_0.7.csv week.csv 2000000 't+0.072*rh' 25 35
  best_figures fans_0.4.csv week.csv 4700000 '0.8*t+rh/100*(t-14.4)+46.4' 68 78
} > steady.figures
expect_checksum steady.figures '3257869381 805'

# A steady week for each seed. In this weather, these formulas get nearly as much from a liter of mist
# as from one of soaking.
for seed in 1 2 3 4 5 6 7 8 9 10 11 12; do
  barns="steady_$seed.csv"
  awk -v seed="$seed" "$draw"' BEGIN {
    if (seed % 4 == 0) print 3000 + draw(5000), 0.7, 5, 12
    for (i = 20 + draw(30); i > 0; i--) print 30 + draw(800), 0.7, 5, 12
  }' | barn_file > "$barns"
  water=$(awk -F , -v seed="$seed" '{ cows += $2 } END { print (40 + 17 * seed) * cows + seed }' "$barns")
  best_figures "$barns" week.csv "$water" "t+0.0$((69 + seed % 6))*rh" 25 $((35 + seed % 3))
done > drawn_steady.figures
expect_checksum drawn_steady.figures '2629216825 4830'
