# Reviews

## 2027-01-08, at cceccb1
I found one bug, which is about speed, and no wrong schedule, figure or need.

### Bug: one week of 40 ordinary barns takes minutes
The barns have 100 to 900 cows each, with equipment sized by the cow, and the weather is steady.

    awk 'BEGIN { print "name,cows,width_m,height_m,fan_m3_per_s,mist_l_per_h,soak_l_per_h"
      for (i = 1; i <= 40; i++) { c = 100 + i * 137 % 800
        print "B" i "," c ",30,4.5," c * 0.7 "," c * 5 "," c * 12 } }' > tmp/barns.csv
    awk 'BEGIN { print "date,hour,temperature_c,humidity_pct"
      for (d = 1; d <= 7; d++) for (h = 0; h < 24; h++) print "2026-07-0" d "," h ",41,20" }' > tmp/week.csv
    tmp/main tmp/barns.csv tmp/week.csv --water 2000000 --stress 't+0.072*rh' \
      --comfort 25 --danger 35 --danger-first

**The right answer** comes in seconds. README.md says that if one hard day repeats throughout, *ten years* of 40 barns take 10 to 40 seconds, and up to 25 without the option. It warns of a minute for one week only with 300 barns, or with thousands of cows in each. The ticket for `--danger-first` asked for ten years of 40 barns in a few seconds at most.

**The program** took 281 seconds and 260 MB for the week, on a machine with four cores, and 146 seconds without `--danger-first`. The first day alone took 44 seconds. Its schedule is right, but a textbook table with a cell for each liter found the same loads and water in 14 seconds.

It isn't tied to that formula. With `c * 0.4` for the fans, and `--water 4700000 --stress '0.8*t+rh/100*(t-14.4)+46.4' --comfort 68 --danger 78`, which is a standard heat index, the week took 107 seconds, and 59 without the option.

It's rare. Of 16,000 single days on farms like this, most of them steady, about 70 took over 4 seconds. All of those were steady, and none used README's formula. In varied weather, the worst that I saw needed a formula with a cap, which was `min(…, 80)` around README's, with `--comfort 68 --danger 78 --danger-first`. A week of 100 barns then took 13 seconds. bench/load.py's `by-the-cow` dairy took 5 seconds with `--water 2000000`, where README.md says up to 2.5.

### For the owner to decide
None of these breaks a stated rule, but each could hurt a manager. They use README's example.
1. **The season's last line can give an all-clear for hours that weren't checked.** Keep only hours 0 to 8 of the weather, for two dates, with `--water 50000 --danger-first`. Each day names its missing hours, but the run ends "Short of water on 0 of 2 days. The greatest need is 1,200 liters". With all its hours, each day needs 106,521. Should that line count the partial days?
2. **Humidity that's given as a fraction gets an all-clear.** With 0.48 for 48%, and so on, the example ends "No dangerous hours" in place of 17, with no warning. Should a file whose humidity is never above 1 be refused, or warned of?
3. **A file that's cut off inside its last number is read as whole.** Without the weather's last two bytes, 82% becomes 8%, and South at 23:00 goes from dangerous to a stress of 70.89. Without the barn file's, Old shed's soakers go from 900 to 90. The only sign is a missing final line break, which many good files lack too.
4. **One day with too little to drink holds up the whole run.** This is the open question in NOTES.md, and the program does as it says there.

I left out the gaps that the owner settled in the ticket "Mend: say what wasn't checked", such as the uncalibrated model and dividing by 0.

### What I tried
- 190,000 random days of up to 12 barns, against a model and a knapsack table of my own, with and without `--danger-first` and `--drink`. They had many ties, partial days, empty barns and their own allowances. Every row, total and need matched, and no schedule could be bettered.
- 100,000 runs at the ends of the inputs' ranges, with up to six barns. None panicked or was slow.
- About 60,000 timed weeks of up to 100 barns, which led to the bug.
- 9,900 weather files, most of them damaged, read both as a file and through a pipe. The quick reader and the CSV library always agreed.
- Odd options, formulas, barn names and CSV, such as a byte-order mark, stray quotes, commas in numbers and the same file twice. Also a link, the program piped into itself, and output that's closed, full or cut off in the season's last line.

## 2027-01-08, a second review, at 03efc00
I looked where the review above didn't. I found one more bug about speed, and no wrong schedule, figure or need. The code hasn't changed, so that review's bug and questions are still open.

### Bug: one large barn beside small pens takes minutes, in ordinary weather
A barn of 8,000 cows has 30 pens of 10 to 99 beside it, all with fans and misters sized by the cow. Unlike the bug above, this happens with README's own formula and the benchmark's varied weather.

    python3 bench/load.py tmp/main --runs 1    # writes ten years to tmp/load/weather.csv
    awk 'BEGIN { print "name,cows,width_m,height_m,fan_m3_per_s,mist_l_per_h,soak_l_per_h"
      for (i = 0; i <= 30; i++) { c = i ? 10 + i * 37 % 90 : 8000
        print "B" i "," c "," c / 10 ",4.5," c * 0.6 "," c * 15 ",0" } }' > tmp/barns.csv
    tmp/main tmp/barns.csv tmp/load/weather.csv --water 800000 --comfort 68 --danger 80 \
      --stress '1.8*t + 32 - (0.55 - 0.0055*rh) * (1.8*t - 26) - wind' --danger-first > /dev/null

**The right answer** comes in seconds. The ticket for `--danger-first` asked for ten years of 40 barns in a few seconds at most. With the large barn entered as 16 barns of 500 cows, this run takes 0.2 seconds. README.md does warn of one large barn, but its figure is nearly 2 seconds a year, for 20,000 cows.

**The program** took 230 seconds on four cores, and 154 without `--danger-first`. The first year alone took 20 seconds.

README's own case can be four or five times as slow as it says. With 20,000 cows, 39 barns of `100 + i * 137 % 300`, misters of `c * 9` and `--water 1500000`, the first year took 10 seconds, and 8 without the option.

It isn't rare on such farms. Of about 3,900 summer weeks with one to three barns of 2,000 to 8,000 cows beside small pens, about 180 took over a second, and one was stopped at 20 seconds. Those were timed four at once.

### For the owner to decide
**Fans that are rated in cubic feet a minute get an all-clear.** Many fans are sold that way. In README's example, give the fans as 593286, 296643 and 52972, which are the same airflows in that unit. They're accepted, as winds of up to 4,400 m/s. With `--danger-first`, the day uses no water, needs 0 liters and ends "No dangerous hours", in place of 106,521 liters and 9 hours. The rows do show stresses such as -4315.43. But with `0.8*t+rh/100*(t-14.4)+46.4`, which has no wind, the figures look ordinary, and the need falls from 119,574 to 87,400. This is within NOTES.md's limits. Should a wind that no barn could have be refused, or warned of?

### What I tried
- 33,000 random days against an exact solver of my own, of which 15,000 had 13 to 1,100 barns. Formulas were multiplied by 0.01 to 9,000, with and without `--danger-first`, and a third of the days had one large barn beside small pens. Every need matched, and no schedule could be bettered. I copied the model's arithmetic, so this checks the search and not the model. Another 171 days were too large for my solver, and on 16 I stopped the program at 5 seconds.
- 46,000 timed weeks of up to 40 barns in varied weather. Only farms with one very large barn took over a second, which led to the bug.
- 20,000 random formulas with few parentheses, against Python's parser. All 18,000 that Python could work out matched or were rightly refused as out of range. Also nesting at its limit, and a formula of 60,000 terms.
- Interrupts and kills during a run, slow and non-blocking readers, `STET_CORES` from 1 to 64, and a closed or full standard error. A run that was cut short never exited with 0 or printed the season's line.
- A weather file that was replaced or rewritten during 400 runs. Each run read one whole version, or was refused.
- 150 long weather files with gaps and mixed decimals. Each printed the same when shuffled, and a day taken from it printed the same alone.
- Other spellings of numbers and dates, such as `150.000`, `1e3`, `7/14/2026` and time zones, none of which was misread. Also 100,000 barns, a name of 100,000 characters, and a century of weather and allowances, each of which took under a second.
