// The files and command lines that the end-to-end tests start from.
import server/scenarios { write_file }
import /src/samples

const barns_header = "name,cows,width_m,height_m,fan_m3_per_s,mist_l_per_h,soak_l_per_h"
const weather_header = "date,hour,temperature_c,humidity_pct"

// These are from README.md's example.
pub const north = "North,400,30,4.5,280,6000,4000"
pub const south = "South,250,24,4,140,3000,0"
pub const old_shed = "Old shed,90,18,3.5,25,300,900"
pub const example = "barns weather --comfort 68 --danger 80 --stress '{samples.index_formula}'"
const example_weather: [u8] = embed "../../../example/weather.csv"

pub const all_hours: List<Int> = List.filled_by(24, hour => hour)

// Returns the example's weather for these hours.
pub fn example_rows(hours: [Int], date: Str = "2026-07-14") -> List<Text> {
  hours.map(hour => example_weather.utf8_lossy().lines()[hour + 1].replace("2026-07-14", date))
}

// Every test starts with these two files. They have a dry afternoon, a humid night and a cool
// morning.
pub const barns_file = "{barns_header}\n{north}"

pub const weather_file =
  "{weather_header}\n2026-07-14,15,43,10\n2026-07-14,23,30,85\n2026-07-15,5,15,40"

pub const limits = "--comfort 25 --danger 35"
pub const usual = "barns weather --stress t+rh/10-wind {limits}"

pub fn write_rows(barn_rows: [Text], weather_rows: [Text]) {
  write_file("barns", "{barns_header}\n{barn_rows.join("\n")}\n")
  write_file("weather", "{weather_header}\n{weather_rows.join("\n")}\n")
}
