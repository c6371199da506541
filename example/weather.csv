date,hour,temperature_c,humidity_pct
2026-07-14,0,31,48
2026-07-14,1,30,52
2026-07-14,2,29.5,55
2026-07-14,3,29,58
2026-07-14,4,28.5,60
2026-07-14,5,28,62
2026-07-14,6,28.5,60
2026-07-14,7,30,52
2026-07-14,8,32.5,42
2026-07-14,9,35,33
2026-07-14,10,37.5,26
2026-07-14,11,39.5,21
2026-07-14,12,41.5,17
2026-07-14,13,43,14
2026-07-14,14,44,12
2026-07-14,15,44.5,11
2026-07-14,16,44,12
2026-07-14,17,43,14
2026-07-14,18,41,18
2026-07-14,19,36,38
2026-07-14,20,32,64
2026-07-14,21,30.5,76
2026-07-14,22,30,80
2026-07-14,23,29.5,82
