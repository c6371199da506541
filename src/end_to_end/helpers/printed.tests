// Takes the program's output apart, so that a test can ask for a figure by its name. It panics at a
// line that it doesn't know. A barn's name has to be one word.
import /src/climate { Mode }
import ./inputs { all_hours }

pub data PrintedDay {
  date: Text,
  liters: Int,
  allowance: Int,
  need: PrintedNeed? = none,
  rows: List<PrintedRow> = [],
  spells: List<PrintedSpell> = [],
  missing_hours: List<Int> = [],
  empty_barns: List<Text> = [],
}

pub data PrintedNeed { liters: Int, verdict: Verdict }

pub type Verdict = short(Int) | to_spare(Int)

pub data PrintedRow {
  barn: Text,
  hour: Int,
  mode: Mode,
  liters: Int,
  temperature: F64,
  humidity: F64,
  stress: F64,
  is_dangerous: Bool,
}

pub data PrintedSpell { barn: Text, hours: List<Int>, peak: F64, remedy: Remedy }

pub type Remedy = more_water | no_mode | lower_peak(F64)

// Leaves out the season's lines.
pub fn days(stdout: Str) -> List<PrintedDay> {
  var all = List<PrintedDay>()
  lines = stdout.lines()
  for at, line in lines {
    if heading_in(line) is some(day) {
      expect at == 0 or lines[at - 1] == ""
      all.push(day)
    } else if not is_about_season(line) {
      edit day = all.last() else panic("a day's heading comes first")
      day.add_line(line)
    }
  }

  all
}

fn is_about_season(line: Str) -> Bool {
  line.starts_with("Short of water on ") or line.starts_with("Not checked: hours are missing on ")
}

// Returns the need that a day's or the season's line gives.
pub fn need_in(line: Str) -> Int? {
  lead = try ["Danger needs ", "The greatest need is "].first_where(words => line.contains(words))
  whole_number(between(line, lead, " liters"))
}

// Returns the day that a line begins, with nothing under it yet.
pub fn heading_in(line: Str) -> PrintedDay? {
  [date, liters, "of", allowance, ..] = line.words().list() else return none
  PrintedDay {
    date: try date.strip_suffix(":"),
    liters: whole_number(liters),
    allowance: whole_number(allowance),
  }
}

fn PrintedDay.add_line(edit self, line: Str) {
  match line.words().list() {
    [] | ["Barn", "Hour", ..] | [_, "dangerous", ..] => {}
    ["Danger", "needs", liters, "liters:", amount, "short."] => @need = PrintedNeed {
      liters: whole_number(liters),
      verdict: :short(whole_number(amount)),
    }
    ["Danger", "needs", liters, "liters:", amount, "to", "spare."] => @need = PrintedNeed {
      liters: whole_number(liters),
      verdict: :to_spare(whole_number(amount)),
    }
    ["Not", "checked:", "no", "cows", "in", barn] => @empty_barns.push(barn.trim_suffix("."))
    ["Not", "checked:", "no", "weather", ..] => for span in between(line, "weather for ", ".")
        .split_text(", ") {
      @missing_hours.append(hours_in(span))
    }
    [barn, span, "peak", peak, ..] => @spells.push(PrintedSpell {
      barn,
      hours: hours_in(span),
      peak: number(peak),
      remedy: remedy_in(line),
    })
    [barn, clock, mode, liters, temperature, humidity, stress, ..] => @rows.push(PrintedRow {
      barn,
      hour: hour_at(clock),
      mode: Mode.from_name(mode) else panic("it's a mode"),
      liters: whole_number(liters),
      temperature: number(temperature),
      humidity: number(humidity),
      stress: number(stress),
      is_dangerous: line.ends_with("  DANGER"),
    })
    else => panic("every line is of a known kind")
  }
}

fn remedy_in(line: Str) -> Remedy {
  if line.ends_with("  more water would fix it") { return :more_water }
  if line.ends_with("  no mode cools enough") { return :no_mode }
  :lower_peak(number(after(line, "no mode cools enough, but more water would lower the peak to ")))
}

// Reads a span such as "10:00-13:00", which leaves out its end.
fn hours_in(span: Str) -> List<Int> {
  (start, some(end)) = span.cut('-') else panic("a span has two times")
  copy all_hours[hour_at(start)..hour_at(end)]
}

fn hour_at(clock: Str) -> Int {
  List.filled_by(25, hour => "{hour.zero_pad(2)}:00").find(clock) else panic("it's a whole hour")
}

fn number(word: Str) -> F64 { word.replace(",", "").to_float() else panic("it's a number") }

// Its commas have to be in the right places.
fn whole_number(word: Str) -> Int {
  whole = number(word).to_int() else panic("it's a whole number")
  expect whole.with_commas() == word
  whole
}

fn after(line: Str, words: Str) -> Str { line.cut_text(words).1 else panic("the words are there") }

fn between(line: Str, start: Str, end: Str) -> Str {
  (middle, some(_)) = after(line, start).cut_text(end) else panic("the words are there")
  middle
}
