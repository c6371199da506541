# Notes

## Rules that must always hold
1. A day's scheduled water, counted in whole liters, never exceeds its allowance. With `--drink`, that's its cooling and its drinking water together.
2. A mode is never chosen when a cheaper one cools at least as well, and water is never spent to leave cows worse off than fans alone would.
3. No other schedule within a day's allowance is better, however long the search takes. A better one leaves less heat load, or as little with less water. With `--danger-first`, leaving less danger load comes before both.
4. Every barn gets one mode for every hour of weather, and every hour that stays dangerous is shown.
5. Stress figures match a plain version within the tolerance that README.md states.
6. "Not checked" names exactly what was left out. For a day, that's the hours that have no rows and the barns that have no cows. Under the season's line, it counts the printed days that name missing hours, if there are any.
7. With `--danger-first`, a day that's given its need has no dangerous hour that another mode would cool further. With a liter less, it has one, unless the need is just its drinking water.
8. With `--drink`, every printed day counts all of its drinking water, and its table is the one that it would have without the option, on an allowance that's smaller by that much.
9. A run is refused for a wrong unit exactly when no humidity in the weather file is above 1, or some barn's airflow, divided by its width and height, is over 20 m/s. It then prints no schedule.

## Other rules
- Water is the only cost, so "cheaper" means fewer liters. "Cools at least as well" means a stress figure that's no higher.
- Stress is rounded to hundredths before anything is compared, so a formula with a very small scale should be multiplied up.
- Among schedules that relieve as much with as little water, the choice is fixed by the input, and doesn't depend on the number of cores or their speed.
- Water that a day doesn't use isn't carried over.
- Weather rows may come in any order and skip hours. Only the hours that are given are scheduled, and a partial day has its whole allowance. A date with no weather at all isn't printed.
- A repeated hour is refused, so weather that spans a clock change has to be in standard time. A repeated allowance date or barn name is refused too, and names are compared ignoring case.
- An option that's given twice is refused, so every day's allowance has to be in one file.
- A refused run prints only its error, and no warning about unused allowances.
- A formula that's nested 200 or more deep is refused.
- Weather is from -90 to 60 °C. A barn has up to 100,000 cows, and fans that move at least 0.02 m³/s for each. Its width, height and airflow are from 0.1 to 1,000,000, and its water ratings from 0 to 1,000,000.
- The limit on wind is applied to a barn's figures as they're written in decimal, without rounding. A figure with more than 15 significant digits is first read as the nearest float.
