# Notes

## Open questions
- **Should a dangerous hour come first?** The spec says to relieve the most stress, so a point of stress counts the same for every cow, however hot she is. A day can keep a dangerous hour that another use of its water would have removed. A formula that rises more steeply shifts water to the worst hours.
- **Is water the only cost?** "Cheaper" is taken to mean fewer liters, and "cools at least as well" a stress figure that's no higher. Fans use no water, so they always run, and there's no "off".
- **Is the barn model right for this dairy?** The spec gives no physics. The model's constants are round figures for milking cows at sea level, and haven't been compared with a real barn.

## Rules that must always hold
1. A day's scheduled water, counted in whole liters, never exceeds its allowance.
2. A mode is never chosen when a cheaper one cools at least as well.
3. No other schedule within a day's allowance relieves more stress.
4. Every barn gets one mode for every hour of weather, and every hour that stays dangerous is shown.
5. Water is never spent to leave cows worse off than fans alone would.
6. Stress figures match a plain version within the tolerance that README.md states.
