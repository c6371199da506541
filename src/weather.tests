import ./samples

const header = "date,hour,temperature_c,humidity_pct\n"

fn days_of(text: Str) -> List<Day> { samples.days_in(parse(text)) }

fn refusal(rows: Str) -> Text {
  _ = parse("{header}{rows}") catch e { return e.message }
  "accepted"
}

test "unsorted rows with gaps are gathered into days" {
  days = days_of("{header}9999-12-31,0,20,60\n2026-07-14,23,31.5,70\n2026-07-14,2,28,45")
  expect days.map(day => "{day.date} {day.hours.list()}")
    == ["2026-07-14 [2, 23]", "9999-12-31 [0]"]
  expect (days[0].temperature[2], days[0].humidity[2]) == (28.0, 45.0)
  expect (days[0].temperature[23], days[0].humidity[23]) == (31.5, 70.0)
  expect (days[1].temperature[0], days[1].humidity[0]) == (20.0, 60.0)
}

test "weather that makes no sense is refused" {
  expect refusal("") == "there are no hours of weather"
  expect refusal("2026-07-14,3,30,20\n2026-07-14,4,30,20\n2026-07-14,3,31,20")
    == "hour 3 of 2026-07-14 is listed twice"
  expect refusal("2026-07-14,3,104,20") == "temperature_c: must be -90 to 60, on line 2"
  expect refusal("2026-07-14,3,30,101") == "humidity_pct: must be 0 to 100, on line 2"
  expect refusal("2026-07-14,24,30,20") == "hour: must be 0 to 23, on line 2"
}

test "a reading with many decimals is kept exactly" {
  days = days_of("{header}2026-07-14,3,30.005,20\n2026-07-15,3,-30.01,20\n2026-07-16,3,30,1e-9")
  expect days.map(day => (day.temperature[3], day.humidity[3]))
    == [(30.005, 20.0), (-30.01, 20.0), (30.0, 1e-9)]
}
