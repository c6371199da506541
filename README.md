# Cooling a desert dairy

`dairy` is a command for the manager of a dairy that has a limited supply of water. From the barns, the hourly weather and a formula for the cows' heat stress, it chooses fans, misting or soaking for each barn and hour. It spends each day's water where it relieves the most stress, and prints the schedule with the hours that remain dangerous.

## Making a schedule
Run these commands from the top of the project. They build the program, and schedule three barns for one hot day.

    stet build -o tmp/dairy
    tmp/dairy example/barns.csv example/weather.csv --water 150000 --comfort 68 --danger 80 \
      --stress '1.8*t + 32 - (0.55 - 0.0055*rh) * (1.8*t - 26) - wind'

The day has 150,000 liters. The cows are comfortable at a stress of 68 or less, and in danger at 80 or more. The program prints the following, with 72 rows in the table.

    2026-07-14: 149,953 of 150,000 liters

    Barn      Hour   Mode     Liters  Temp C  RH %  Stress
    North     00:00  soaking   4,000    26.0    49   70.82
    ...
    South     12:00  fans          0    42.3    17   83.87  DANGER
    South     13:00  misting   3,000    33.5    38   79.15
    ...

    17 dangerous barn-hours on 2026-07-14:
    South     10:00-13:00  peak 83.87  more water would fix it
    South     17:00-20:00  peak 84.49  more water would fix it
    South     20:00-24:00  peak 81.05  no mode cools enough
    Old shed  13:00-18:00  peak 83.65  no mode cools enough, but more water would lower the peak to 80.67
    Old shed  19:00-21:00  peak 82.37  more water would fix it

The table gives each hour's mode, its water and what the cows feel. The list under it says whether more water would make each dangerous spell safe. Where no mode cools enough, the line also gives the peak that the coolest mode in each hour would leave, if that's lower.

A day ends by saying what it couldn't check, since its list of dangerous hours leaves that out:

    Not checked: no weather for 01:00-14:00, 16:00-17:00, 18:00-24:00.
    Not checked: no cows in Old shed.

The program exits with 0 once it has printed a schedule, even one with dangerous hours. It exits with 2 for bad input, and with 3 if output was lost.

## In a heat wave, add `--danger-first`
By default every point of stress counts the same, so water can go to a mild hour while a dangerous one gets none. With `--danger-first`, danger is relieved before comfort:

    tmp/dairy example/barns.csv example/weather.csv --water 150000 --comfort 68 --danger 80 \
      --stress '1.8*t + 32 - (0.55 - 0.0055*rh) * (1.8*t - 26) - wind' --danger-first

The same water now leaves 9 dangerous barn-hours that peak at 81.05, and not 17 that peak at 84.49. Hours that no mode can make safe count too, since their cows are at the greatest risk. So **when water is short, the option may leave more dangerous hours, but milder ones.**

The option also says how much water to ask for. A day's *need* is the least allowance that relieves as much danger as unlimited water would, in the hours that have weather. It's printed under the day's first line, with how much is short or to spare:

    2026-07-14: 149,946 of 150,000 liters
    Danger needs 106,521 liters: 43,479 to spare.

A run of two or more days ends with the *season's line*. It counts the days whose need is above their own allowance, and names the earliest with the greatest need:

    Short of water on 3 of 92 days. The greatest need is 106,521 liters, on 2026-07-14.

If any printed day has fewer than 24 hours of weather, one more line follows. Dates with no weather at all aren't counted.

    Not checked: hours are missing on 2 of 92 days, first on 2026-07-14, so more water may be needed.

## Inputs
The command takes a file of barns, a file of weather and some options.

| Input | Meaning |
|-|-|
| BARNS | This is a CSV file with `name`, `cows`, `width_m`, `height_m`, `fan_m3_per_s`, `mist_l_per_h` and `soak_l_per_h`. Width and height are those of the cross-section that the air passes through. Rate misters or soakers 0 if a barn has none. |
| WEATHER | This is a CSV file with `date`, `hour` (0 to 23), `temperature_c` and `humidity_pct`. |
| `--water` | This is each day's allowance in whole liters, for all the barns together. |
| `--allowances` | This optional CSV file has `date` and `liters`, for days whose allowance is different. |
| `--drink` | This optional figure is what one cow drinks in a day, in whole liters from 0 to 1,000. It comes out of each day's allowance first. |
| `--stress` | This is a formula in `t` (°C, as the cows feel it), `rh` (percent) and `wind` (m/s). It can use decimal numbers, `+ - * / ^`, parentheses, `abs`, `sqrt`, `exp`, `ln`, `min(a, b)` and `max(a, b)`. |
| `--comfort` | Cows at or below this stress need no cooling. |
| `--danger` | An hour at or above this stress is dangerous, unless the barn is empty. |
| `--danger-first` | This option takes no value. It relieves danger before comfort, and prints each day's need. |

### Mistakes that it can and can't notice
Two limits catch a wrong unit that would make a dangerous day look safe. A weather file is refused if **no humidity in it is above 1**, as when 48% is given as 0.48. A barn, even an empty one, is refused if its airflow divided by its width and height is **over 20 m/s**, as when fans are rated in cubic feet a minute. **A wrong unit within those limits can't be noticed.**

A file with no final line break is read as whole, so **a file that's cut off inside its last number can't be noticed**.

One file of allowances can serve a whole season. If any of its dates have no weather, the run goes on, after one line on standard error such as these:

    dairy: no weather for the allowance of 2025-07-14
    dairy: no weather for 3 allowances, from 2025-07-14 to 2026-09-30

That shows some mistyped dates, but **a slip to another date that has weather can't be noticed**.

### Drinking water
If the cows drink from the supply that cools them, give the whole allowance and add `--drink`. A day's *drinking water* is that figure times the cows in all the barns, even if the day has only a few hours of weather. The cows drink first, and cooling is chosen from what's left. The table lists only cooling, and the day's total has both. With `--water 224000 --drink 100`, the first example has the same table, under this line:

    2026-07-14: 223,953 of 224,000 liters, 74,000 of them for drinking

With `--danger-first` as well, each need includes the drinking water, so it's the one figure to ask for. A day with no danger that water would relieve needs just its drinking water.

**If any day with weather is allowed less than the cows drink, the run is refused** as bad input. So `--water` may only be less if every such day has an allowance of its own. The message names the earliest day that hasn't enough:

    dairy: --drink: the cows drink 74,000 liters a day, but the allowance for 2026-07-14 is 70,000

## How it chooses
A barn's *heat load* for an hour is its cows times their stress above comfort. The schedule leaves the least total heat load for the day, and uses the least water that achieves that.

A barn's *danger load* for an hour is its cows times their stress above the highest safe figure, which is `--danger` less 0.01. With `--danger-first`, the schedule leaves the least total danger load, then the least heat load, and then uses the least water. No amount of comfort outweighs any danger load.

The barn model is a steady balance of heat and moisture at sea level. Its constants are at the top of src/climate.stet, and **haven't been calibrated against a real barn**.
- **Fans** run in every mode, and carry off the cows' heat and moisture.
- **Misting** cools the incoming air toward its wet-bulb temperature. No more is sprayed than would saturate the air, so where an hour's liters are below the misters' rating, cycle them to use just that much.
- **Soaking** uses the soakers' full rating. The drying coat cools the cow herself, which is counted as a lower `t`.

## Speed
The model and the formula run in SIMD loops, with a lane for each hour and mode of a barn's day. Days are shared among up to 8 cores and printed as they're ready, after every check of the input, so bad input leaves no partial schedule. To use fewer cores, set `STET_CORES`.

On four cores, ten years of 40 barns take about 0.1 seconds and 10 MB, and most of that time is the kernel writing the 190 MB schedule. `python3 bench/load.py tmp/dairy` times it. With `--danger-first`, which that script also takes, they need 0.1 to 0.2 seconds. These cost more:
- A weather file is quickest if it has just the four columns in the order above, dates in order, and no spaces, quotes or blank lines.
- A formula that might have no value in range, or that uses `exp`, `ln` or a power other than 2, is first tried on every day.
- With `--danger-first`, a day that's short of its need is searched twice, and a few such days need a third search to settle their ties.

The search for the best schedule is exact and has no limit on its time. It slows down when a few barns use far more water than the rest, or when many choices nearly tie. Ties come from barns that have the same equipment for each cow, above all in steady weather. These times are on four cores, for farms of that kind:

| Farm | Weather | Seconds | With `--danger-first` |
|-|-|-:|-:|
| 8,000 cows beside 30 pens | ten varied years | 0.2 | 0.3 |
| 20,000 cows beside 39 barns of a few hundred | ten varied years | 0.3 | 0.3 |
| 40 barns whose misting and soaking nearly tie | a steady week | 0.05 | 0.1 |
| The same | ten steady years | 5 | 11 |
| 300 such barns, or 40 of several thousand cows | a steady week | 0.2 | 0.4 |

Other allowances took up to 15 times as long for the 40 barns' steady week, and ten years of several large barns beside pens took up to 4 seconds. Of about 14,000 random farms that were made to be hard, a few took 1 to 3 seconds for one day, and up to 300 MB. Those had steady weather with herds of very different sizes, or a formula with a cap, such as `min(…, 80)`.

## What's proved
The proofs start from inputs that have already been read, and cover only what the program returns and writes.

**The schedule keeps these rules,** for whatever stress and water figures the model gives.
- A day's water, in whole liters and with any drinking water, never exceeds its allowance. With `--danger-first`, this partly rests on a check as the program runs, which would stop it rather than overspend.
- Misting never counts less water than is sprayed, nor soaking less than the soakers' rating.
- A mode is never chosen when one that uses less water leaves the stress as low or lower, and no cows are left more stressed than with fans alone.
- No cooling water goes to an empty barn, to cows that fans keep comfortable, or to an hour with no weather.
- Each mode's water and relief of heat load are worked out correctly from the model's figures, and a mode is left out of the search only if another is as good for no more water.
- With `--danger-first`, a day's need is exact, and includes any drinking water. A day that's given at least its need has no dangerous hour that another mode would cool further, and a day that's given less has one.

**Some bad input is refused before anything is printed.** A run is refused if a barn's wind is over 20 m/s by more than a billionth. It's also refused if no humidity is above 1, if a day with weather is allowed less than its drinking water, or if the formula has no value, or one beyond ±1,000,000, for some barn, hour and mode. No other run is refused for those three reasons.

**The figures follow the formula,** for any barns and weather that are accepted. The cows feel from -102 to 82 °C, and the humidity is from 0 to 100%. Each stress is the formula's value for the model's temperature, humidity and wind, to the nearest hundredth. If a part of the formula that isn't inside `exp` has no value, such as the root of a negative number, neither has the whole. Dividing by 0 and `ln(0)` count as infinite, so `min(90, t/0)` is accepted as 90 when `t` is positive.

**A day's text is true to its schedule,** byte for byte apart from the widths of its columns. src/report_text.stet defines that text.
- There's one row for each barn and hour of that day's weather. It has the chosen mode's liters and stress, its temperature to the nearest tenth and its humidity to the nearest percent. No figure is printed as minus zero.
- The day's total is the sum of the rows' liters and any drinking water. With `--drink`, its line ends with the drinking water, even if that's 0.
- With `--danger-first`, the second line gives the need, and how much is short or to spare.
- A row says DANGER exactly when its barn has cows and its stress reaches `--danger`.
- The list under the table has every dangerous hour once, and no other, and each line's peak is the worst of its hours.
- A line of that list says "no mode cools enough" exactly when every mode's stress reaches `--danger`. It then adds the peak that the coolest modes would leave, exactly when that's lower.
- "Not checked" names just the hours that have no rows, in the longest spans, earliest first. It then names just the barns that have no cows, in the barn file's order.

## What's only tested
**That the schedule is the best one is only tested.** The proofs would allow one that spent nothing on cooling, unless the day has `--danger-first` and is given its need. Its heat load and water are compared with brute force, and with a textbook method for whole days of several barns. Among equally good schedules, it picks the one that a plain version does, unless the day is hard to search. With `--danger-first`, its danger load, heat load and water are compared with a textbook method and a plain version.

**That the model works out the temperature, humidity and wind correctly is only tested.** Stress figures are within **0.005001** of a plain version's, from the files to the printed figure, with random formulas, barns and weather. Of that, 0.005 is rounding to hundredths. Temperature and humidity are within 0.00000001 for any input, so the rest allows for a formula that magnifies their error up to 100 times. A steeper formula can be further off, in proportion.

These are only tested too:
- The options, the files and the formula's text are read correctly, and each day is given its own weather, allowance and options.
- The limit on wind is exact, and no barn within it is refused for its wind.
- A formula has no value if a part inside `exp` has none.
- The drinking water is `--drink` times the cows, and a day's table is the one for an allowance that's smaller by that much.
- Each mode is given its own figures from the model, and the temperature and humidity in a row are the model's. Each barn-hour's water is rounded up to the next whole liter.
- More water would fix the hours that are said to need it.
- The season's line and the "Not checked" under it are right, and so is the warning about allowances that have no weather.
- Neighboring dangerous hours are joined into the longest spans, the columns line up, and every day is printed once and in order.
- The program doesn't crash. A bug could still stop it after earlier days had been printed.
