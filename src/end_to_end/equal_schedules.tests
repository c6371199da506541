// These days are hard to search, and each has several schedules that are equally good. Which one is
// printed depends on the method that finishes first, so a change to the solver's turns can show
// here.
import server/scenarios { CommandResult, run_command }
import /src/main { with_tool }
import ./helpers/inputs { all_hours, example, example_rows, limits, write_rows }

test "a steady day of many ties gets the same schedule as ever" with scenarios {
  stdout = """
    2026-07-14: 83,058 of 83,058 liters

    Barn  Hour   Mode     Liters  Temp C  RH %  Stress
    B1    08:00  soaking   1,848    33.7    21   35.22  DANGER
    B1    09:00  soaking   1,848    33.7    21   35.22  DANGER
    B1    10:00  soaking   1,848    33.7    21   35.22  DANGER
    B1    11:00  soaking   1,848    33.7    21   35.22  DANGER
    B1    12:00  soaking   1,848    33.7    21   35.22  DANGER
    B1    13:00  soaking   1,848    33.7    21   35.22  DANGER
    B1    14:00  soaking   1,848    33.7    21   35.22  DANGER
    B1    15:00  soaking   1,848    33.7    21   35.22  DANGER
    B1    16:00  soaking   1,848    33.7    21   35.22  DANGER
    B1    17:00  soaking   1,848    33.7    21   35.22  DANGER
    B1    18:00  soaking   1,848    33.7    21   35.22  DANGER
    B1    19:00  soaking   1,848    33.7    21   35.22  DANGER
    B2    08:00  soaking     888    33.7    21   35.22  DANGER
    B2    09:00  soaking     888    33.7    21   35.22  DANGER
    B2    10:00  soaking     888    33.7    21   35.22  DANGER
    B2    11:00  soaking     888    33.7    21   35.22  DANGER
    B2    12:00  soaking     888    33.7    21   35.22  DANGER
    B2    13:00  soaking     888    33.7    21   35.22  DANGER
    B2    14:00  soaking     888    33.7    21   35.22  DANGER
    B2    15:00  soaking     888    33.7    21   35.22  DANGER
    B2    16:00  soaking     888    33.7    21   35.22  DANGER
    B2    17:00  soaking     888    33.7    21   35.22  DANGER
    B2    18:00  soaking     888    33.7    21   35.22  DANGER
    B2    19:00  soaking     888    33.7    21   35.22  DANGER
    B3    08:00  soaking   2,088    33.7    21   35.22  DANGER
    B3    09:00  soaking   2,088    33.7    21   35.22  DANGER
    B3    10:00  soaking   2,088    33.7    21   35.22  DANGER
    B3    11:00  soaking   2,088    33.7    21   35.22  DANGER
    B3    12:00  soaking   2,088    33.7    21   35.22  DANGER
    B3    13:00  soaking   2,088    33.7    21   35.22  DANGER
    B3    14:00  soaking   2,088    33.7    21   35.22  DANGER
    B3    15:00  soaking   2,088    33.7    21   35.22  DANGER
    B3    16:00  soaking   2,088    33.7    21   35.22  DANGER
    B3    17:00  soaking   2,088    33.7    21   35.22  DANGER
    B3    18:00  soaking   2,088    33.7    21   35.22  DANGER
    B3    19:00  soaking   2,088    33.7    21   35.22  DANGER
    B4    08:00  fans          0    41.6    20   43.07  DANGER
    B4    09:00  misting     255    37.7    29   39.81  DANGER
    B4    10:00  misting     255    37.7    29   39.81  DANGER
    B4    11:00  soaking     612    33.7    21   35.22  DANGER
    B4    12:00  soaking     612    33.7    21   35.22  DANGER
    B4    13:00  soaking     612    33.7    21   35.22  DANGER
    B4    14:00  soaking     612    33.7    21   35.22  DANGER
    B4    15:00  soaking     612    33.7    21   35.22  DANGER
    B4    16:00  soaking     612    33.7    21   35.22  DANGER
    B4    17:00  soaking     612    33.7    21   35.22  DANGER
    B4    18:00  soaking     612    33.7    21   35.22  DANGER
    B4    19:00  soaking     612    33.7    21   35.22  DANGER
    B5    08:00  soaking   1,404    33.7    21   35.22  DANGER
    B5    09:00  soaking   1,404    33.7    21   35.22  DANGER
    B5    10:00  soaking   1,404    33.7    21   35.22  DANGER
    B5    11:00  soaking   1,404    33.7    21   35.22  DANGER
    B5    12:00  soaking   1,404    33.7    21   35.22  DANGER
    B5    13:00  soaking   1,404    33.7    21   35.22  DANGER
    B5    14:00  soaking   1,404    33.7    21   35.22  DANGER
    B5    15:00  soaking   1,404    33.7    21   35.22  DANGER
    B5    16:00  soaking   1,404    33.7    21   35.22  DANGER
    B5    17:00  soaking   1,404    33.7    21   35.22  DANGER
    B5    18:00  soaking   1,404    33.7    21   35.22  DANGER
    B5    19:00  soaking   1,404    33.7    21   35.22  DANGER
    B6    08:00  fans          0    41.6    20   43.07  DANGER
    B6    09:00  fans          0    41.6    20   43.07  DANGER
    B6    10:00  fans          0    41.6    20   43.07  DANGER
    B6    11:00  fans          0    41.6    20   43.07  DANGER
    B6    12:00  fans          0    41.6    20   43.07  DANGER
    B6    13:00  fans          0    41.6    20   43.07  DANGER
    B6    14:00  fans          0    41.6    20   43.07  DANGER
    B6    15:00  fans          0    41.6    20   43.07  DANGER
    B6    16:00  fans          0    41.6    20   43.07  DANGER
    B6    17:00  fans          0    41.6    20   43.07  DANGER
    B6    18:00  fans          0    41.6    20   43.07  DANGER
    B6    19:00  soaking   2,304    33.7    21   35.22  DANGER

    72 dangerous barn-hours on 2026-07-14:
    B1  08:00-20:00  peak 35.22  no mode cools enough
    B2  08:00-20:00  peak 35.22  no mode cools enough
    B3  08:00-20:00  peak 35.22  no mode cools enough
    B4  08:00-20:00  peak 43.07  no mode cools enough, but more water would lower the peak to 35.22
    B5  08:00-20:00  peak 35.22  no mode cools enough
    B6  08:00-20:00  peak 43.07  no mode cools enough, but more water would lower the peak to 35.22
    Not checked: no weather for 00:00-08:00, 20:00-24:00.

    """
  herd: List<Text> = [
    "B1,154,15,4.5,107.8,770,1848",
    "B2,74,7,4.5,51.8,370,888",
    "B3,174,17,4.5,121.8,870,2088",
    "B4,51,5,4.5,35.7,255,612",
    "B5,117,11,4.5,81.9,585,1404",
    "B6,192,19,4.5,134.4,960,2304",
  ]
  with_tool(() => {
    write_rows(herd, all_hours[8..20].map(hour => "2026-07-14,{hour},41,20"))
    expect run_command("barns weather --water 83058 --stress t+0.072*rh {limits}")
      == CommandResult { stdout }
  })
}

test "with --danger-first, a large barn beside pens gets the same schedule as ever" with scenarios {
  stdout = """
    2026-07-14: 176,109 of 176,300 liters
    Danger needs 344,596 liters: 168,296 short.

    Barn  Hour   Mode     Liters  Temp C  RH %  Stress
    B1    08:00  fans          0    33.2    42   79.74
    B1    09:00  fans          0    35.7    33   80.94  DANGER
    B1    10:00  misting     570    27.8    65   76.17
    B1    11:00  misting     570    29.3    57   77.06
    B1    12:00  misting     570    30.9    49   78.01
    B1    13:00  misting     570    32.1    43   78.56
    B1    14:00  misting     570    33.0    39   78.85
    B1    15:00  misting     570    33.4    37   78.97
    B1    16:00  misting     570    33.0    39   78.85
    B1    17:00  misting     570    32.1    43   78.56
    B1    18:00  misting     570    30.5    51   77.80
    B1    19:00  misting     462    28.5    74   78.34
    B2    08:00  fans          0    33.2    42   79.59
    B2    09:00  fans          0    35.7    33   80.80  DANGER
    B2    10:00  fans          0    38.2    26   82.02  DANGER
    B2    11:00  misting     795    29.3    57   76.92
    B2    12:00  misting     795    30.9    49   77.86
    B2    13:00  misting     795    32.1    43   78.41
    B2    14:00  misting     795    33.0    39   78.70
    B2    15:00  misting     795    33.4    37   78.82
    B2    16:00  misting     795    33.0    39   78.70
    B2    17:00  misting     795    32.1    43   78.41
    B2    18:00  misting     795    30.5    51   77.65
    B2    19:00  misting     644    28.5    74   78.19
    B3    08:00  fans          0    33.2    42   79.56
    B3    09:00  fans          0    35.7    33   80.77  DANGER
    B3    10:00  fans          0    38.2    26   81.99  DANGER
    B3    11:00  misting     810    29.3    57   76.89
    B3    12:00  misting     810    30.9    49   77.84
    B3    13:00  misting     810    32.1    43   78.39
    B3    14:00  misting     810    33.0    39   78.67
    B3    15:00  misting     810    33.4    37   78.79
    B3    16:00  misting     810    33.0    39   78.67
    B3    17:00  misting     810    32.1    43   78.39
    B3    18:00  misting     810    30.5    51   77.62
    B3    19:00  misting     657    28.5    74   78.17
    B4    08:00  fans          0    33.2    42   79.52
    B4    09:00  fans          0    35.7    33   80.72  DANGER
    B4    10:00  fans          0    38.2    26   81.94  DANGER
    B4    11:00  misting   1,005    29.3    57   76.84
    B4    12:00  misting   1,005    30.9    49   77.79
    B4    13:00  misting   1,005    32.1    43   78.34
    B4    14:00  misting   1,005    33.0    39   78.63
    B4    15:00  misting   1,005    33.4    37   78.75
    B4    16:00  misting   1,005    33.0    39   78.63
    B4    17:00  misting   1,005    32.1    43   78.34
    B4    18:00  misting   1,005    30.5    51   77.57
    B4    19:00  misting     814    28.5    74   78.12
    B5    08:00  fans          0    33.2    42   79.74
    B5    09:00  fans          0    35.7    33   80.94  DANGER
    B5    10:00  fans          0    38.2    26   82.17  DANGER
    B5    11:00  misting     570    29.3    57   77.06
    B5    12:00  misting     570    30.9    49   78.01
    B5    13:00  misting     570    32.1    43   78.56
    B5    14:00  misting     570    33.0    39   78.85
    B5    15:00  misting     570    33.4    37   78.97
    B5    16:00  misting     570    33.0    39   78.85
    B5    17:00  misting     570    32.1    43   78.56
    B5    18:00  misting     570    30.5    51   77.80
    B5    19:00  misting     462    28.5    74   78.34
    B6    08:00  fans          0    33.2    42   79.67
    B6    09:00  fans          0    35.7    33   80.88  DANGER
    B6    10:00  fans          0    38.2    26   82.10  DANGER
    B6    11:00  fans          0    40.2    21   82.98  DANGER
    B6    12:00  fans          0    42.2    17   83.94  DANGER
    B6    13:00  misting  28,500    32.1    43   78.49
    B6    14:00  misting  28,500    33.0    39   78.78
    B6    15:00  misting  28,500    33.4    37   78.90
    B6    16:00  misting  28,500    33.0    39   78.78
    B6    17:00  misting  28,500    32.1    43   78.49
    B6    18:00  fans          0    41.7    18   83.72  DANGER
    B6    19:00  fans          0    36.7    38   83.06  DANGER

    15 dangerous barn-hours on 2026-07-14:
    B1  09:00-10:00  peak 80.94  more water would fix it
    B2  09:00-11:00  peak 82.02  more water would fix it
    B3  09:00-11:00  peak 81.99  more water would fix it
    B4  09:00-11:00  peak 81.94  more water would fix it
    B5  09:00-11:00  peak 82.17  more water would fix it
    B6  09:00-13:00  peak 83.94  more water would fix it
    B6  18:00-20:00  peak 83.72  more water would fix it
    Not checked: no weather for 00:00-08:00, 20:00-24:00.

    """
  herd: List<Text> = [
    "B1,38,4,4.5,22.8,570,0",
    "B2,53,5,4.5,31.8,795,0",
    "B3,54,5,4.5,32.4,810,0",
    "B4,67,6,4.5,40.2,1005,0",
    "B5,38,4,4.5,22.8,570,0",
    "B6,1900,190,4.5,1140.0,28500,0",
  ]
  with_tool(() => {
    write_rows(herd, example_rows(all_hours[8..20]))
    expect run_command("{example} --water 176300 --danger-first") == CommandResult { stdout }
  })
}
