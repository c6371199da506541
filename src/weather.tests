import random

const header = "date,hour,temperature_c,humidity_pct\n"

fn all_days(weather: Weather) -> List<Day> {
  List.filled_by(weather.day_count(), at => weather.day(at))
}

fn days_of(text: Str) -> List<Day> { all_days(parse(text)) }

fn refusal(rows: Str) -> Text {
  _ = parse("{header}{rows}") catch e { return e.message }
  "accepted"
}

test "unsorted rows with gaps are gathered into days" {
  days = days_of("{header}9999-12-31,0,20,60\n2026-07-14,23,31.5,70\n2026-07-14,2,28,45")
  expect days.map(day => "{day.date} {day.hours.list()}")
    == ["2026-07-14 [2, 23]", "9999-12-31 [0]"]
  expect (days[0].temperature[2], days[0].humidity[2]) == (28.0, 45.0)
  expect (days[0].temperature[23], days[0].humidity[23]) == (31.5, 70.0)
  expect (days[1].temperature[0], days[1].humidity[0]) == (20.0, 60.0)
}

test "weather that makes no sense is refused" {
  expect refusal("") == "there are no hours of weather"
  expect refusal("2026-07-14,3,30,20\n2026-07-14,4,30,20\n2026-07-14,3,31,20")
    == "hour 3 of 2026-07-14 is listed twice"
  expect refusal("2026-07-14,3,104,20") == "temperature_c: must be -90 to 60, on line 2"
  expect refusal("2026-07-14,3,30,101") == "humidity_pct: must be 0 to 100, on line 2"
  expect refusal("2026-07-14,24,30,20") == "hour: must be 0 to 23, on line 2"
}

fn tidy_file(edit rng: random.Rng) -> Text {
  var text: Text = header
  line_end = if rng.chance(0.3) { "\r\n" } else { "\n" }
  max_places = [1, 2, 20][rng.below(3)]
  for day in 27..rng.between(28, 31) {
    for hour in 0..24 {
      if hour != 9 and rng.chance(0.7) { continue }
      celsius = (150.0 * rng.float() - 90.0).to_fixed(rng.below(max_places + 1))
      percent = (100.0 * rng.float()).to_fixed(rng.below(max_places + 1))
      text += "2026-03-{day},{hour.zero_pad(rng.between(1, 2))},{celsius},{percent}{line_end}"
    }
  }

  if rng.chance(0.3) { text.trim_end() } else { text }
}

test "a tidy file is read quickly, and as the CSV library reads it" (seed: u64) {
  var rng = random.new(seed)
  text = tidy_file(edit rng)
  expect parse_tidy(text.bytes).map(weather => all_days(weather)) == parse_any(text)
}

test "a damaged file is never read differently" (seed: u64) {
  var rng = random.new(seed)
  text = tidy_file(edit rng)
  for _ in 0..20 {
    at = rng.below(text.size)
    patch = ["", "0", "9", "-", "+", ".", ",", "e", " ", "\n", "\r", "\""][rng.below(12)]
    damaged = text[..at] + patch + if rng.chance(0.1) { "" } else { text[at + rng.below(2)..] }
    if parse_tidy(damaged.bytes) is some(weather) { expect all_days(weather) == parse_any(damaged) }
  }
}
