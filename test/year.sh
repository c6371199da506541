#!/bin/sh
# Runs the built program on a year of 100 barns, and checks the rules against what it prints.
set -e

awk 'BEGIN {
  print "name,cows,width_m,height_m,fan_m3_per_s,mist_l_per_h,soak_l_per_h"
  for (i = 1; i <= 100; i++)
    printf "B%d,%d,30,4.5,%d,%d.5,%d\n", i, 100 + i * 37 % 800, 90 + i * 53 % 400, i * 971 % 9000, i * 617 % 8000
}' > barns.csv

awk 'BEGIN {
  print "date,hour,temperature_c,humidity_pct"
  split("31 28 31 30 31 30 31 31 30 31 30 31", days)
  for (month = 1; month <= 12; month++)
    for (day = 1; day <= days[month]; day++)
      for (hour = 0; hour < 24; hour++) {
        sun = sin((hour - 9) * 0.2618)
        celsius = 25 + 11 * sin((month - 4) * 0.5236) + 8 * sun + day % 5 * 0.7
        printf "2026-%02d-%02d,%d,%.1f,%d\n", month, day, hour, celsius, 28 - 22 * sun + day
      }
}' > weather.csv

schedule_from() {
  "$PROGRAM" barns.csv "$@" --water "${water:-3000007}" --comfort 68 --danger 80 \
    --stress '1.8*t + 32 - (0.55 - 0.0055*rh) * (1.8*t - 26) - wind'
}

# Takes some words and a command. The command has to exit with 2, print nothing and have those words
# in its error.
expect_refusal() (
  words=$1
  shift
  status=0
  "$@" > refused 2> why || status=$?
  test "$status" = 2
  test ! -s refused
  grep -q "$words" why
)

schedule_from weather.csv > schedule

# The cores and the quick reader change nothing. Spaces send a file to the CSV library.
(STET_CORES=1 && export STET_CORES && schedule_from weather.csv) | cmp - schedule
sed 's/,/, /g' weather.csv > spaced.csv
schedule_from spaced.csv | cmp - schedule

# So does a pipe, which can only be read once.
cat weather.csv | schedule_from /dev/stdin | cmp - schedule

# Allowances for other years get one line, ahead of every core's output, and change nothing else.
{
  echo date,liters
  for year in 2031 2020 2026 2025; do
    sed -n "s/^2026\(-..-..\),0,.*/$year\1,3000007/p" weather.csv
  done
} > allowances.csv
schedule_from weather.csv --allowances allowances.csv > warned 2>&1
{ echo 'dairy: no weather for 1,095 allowances, from 2020-01-01 to 2031-12-31'; cat schedule; } \
  | cmp - warned

# A piece of the file can be in order by itself, and still overlap the one before. The quick reader
# starts a piece at the first line break after each 32 KB.
rows=$(($(head -c 32768 weather.csv | wc -l) + 1))
{ head -n "$rows" weather.csv; tail -n "+$rows" weather.csv; } > repeated.csv
expect_refusal 'is listed twice' schedule_from repeated.csv

# A formula that has no value in just the year's last hour prints nothing.
sed '$s/,23,[^,]*,/,23,-80,/' weather.csv > cold.csv
for stress in 'sqrt(t + 60)' 'ln(t + 60)' 't * 13000'; do
  expect_refusal 'in hour 23 of 2026-12-31' \
    "$PROGRAM" barns.csv cold.csv --water 1 --comfort 0 --danger 1 --stress "$stress"
done

# Every core stops when output is lost.
{ schedule_from weather.csv || echo $? > closed_status; } | head -n 1 > /dev/null
test "$(cat closed_status)" = 141
if [ -w /dev/full ]; then
  schedule_from weather.csv > /dev/full 2> /dev/null || echo $? > full_status
  test "$(cat full_status)" = 3
fi

# With danger first, the cores change nothing either, and the last line sums up the days' own lines.
schedule_from weather.csv --danger-first > first
(STET_CORES=1 && export STET_CORES && schedule_from weather.csv --danger-first) | cmp - first
tr -d , < first | awk '/ liters$/ { date = substr($1, 1, 10) } /^Danger / { print date, $3 }' > needs
awk '$2 > 3000007 { short++ } $2 > most { most = $2; date = $1 } END {
  if (short < 30) exit 1
  print "\nShort of water on " short " of 365 days. The greatest need is " most " liters on " date "."
}' needs > season
tail -n 2 first | tr -d , | cmp - season

# A day's need leaves it as little danger load as plenty of water does, and a liter less doesn't.
danger_loads() {
  tr -d , | awk '
    NR == FNR { split($0, fields, ","); cows[fields[1]] = fields[2]; next }
    / liters$/ { load = 0 }
    $8 == "DANGER" { load += cows[$1] * (int($7 * 100 + 0.5) - 7999) }
    / dangerous / { printf "%.0f\n", load }' barns.csv -
}

loads_given_need_less() {
  awk -v less="$1" 'BEGIN { print "date,liters" } { print $1 "," ($2 > 0 ? $2 - less : 0) }' needs \
    > given.csv
  schedule_from weather.csv --danger-first --allowances given.csv | danger_loads
}

(water=999999999 && schedule_from weather.csv) | danger_loads > least
loads_given_need_less 0 | cmp - least
loads_given_need_less 1 | paste needs least - | awk '($2 > 0) != ($4 > $3) { exit 1 }'
danger_loads < schedule > usual
danger_loads < first | paste usual - | awk '$2 > $1 { worse++ } $2 < $1 { better++ }
  END { exit worse > 0 || better < 30 }'

# Drinking leaves the same rows and spells as an allowance that's smaller by that much.
drinking=$(awk -F , '{ cows += $2 } END { print 1000 * cows }' barns.csv)
(water=$((3000007 + drinking)) && schedule_from weather.csv --danger-first --drink 1000) > drunk
grep -v ' liters' first > rows
grep -v ' liters' drunk | cmp - rows
tr -d , < drunk | awk -v drinking="$drinking" '
  / of them for drinking$/ { date = substr($1, 1, 10) }
  /^Danger / { print date, $3 - drinking }' | cmp - needs

# A liter too little to drink on just the year's last day prints nothing.
printf 'date,liters\n2026-12-31,%d\n' $((drinking - 1)) > dry.csv
(
  water=$drinking
  expect_refusal 'the allowance for 2026-12-31' \
    schedule_from weather.csv --drink 1000 --allowances dry.csv
)

tr -d , < schedule | awk '
  function check(holds, problem) { if (!holds) { print "line " NR ": " problem; failed = 1; exit 1 } }
  / liters$/ { stated = $2; liters = 0; flagged = 0; days++ }
  $3 ~ /^(fans|misting|soaking)$/ {
    rows++
    liters += $4
    check(($7 >= 80) == ($8 == "DANGER"), "an hour is wrongly marked")
    if ($8 == "DANGER") { flagged++; all_flagged++ }
  }
  / dangerous / {
    check(liters == stated, "the rows do not add up to the total")
    check(liters <= 3000007, "the day is over its allowance")
    check($1 + 0 == flagged, "the dangerous hours are miscounted")
    if (liters > 2990000) tight_days++
  }
  $3 == "peak" { listed += substr($2, 7, 2) - substr($2, 1, 2) }
  END {
    if (failed) exit 1
    check(days == 365 && rows == 365 * 24 * 100, "hours are missing")
    check(listed == all_flagged, "dangerous hours are missing from the lists")
    check(tight_days > 100 && listed > 0, "water was never short")
  }'
