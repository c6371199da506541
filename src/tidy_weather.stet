// Reads the usual kind of weather file quickly, in pieces that several cores can share. Such a file
// has just the four columns, dates in order and bare numbers. Any other gives none here, including
// one with a mistake, and is left to `weather.parse`.
import cores
import io
import time
import ./hours { hours_per_day }
import ./weather { Celsius, Day, Percent, Weather }

const header = "date,hour,temperature_c,humidity_pct"

// A day's rows take at least this many bytes, unless it skips hours.
const bytes_per_day = 400

const piece_bytes = 32 * 1024

type Untidy {}

// Returns none if it can't, for whatever reason. The caller then reads the file again and says
// what's wrong, so this mustn't open a pipe.
pub fn read_file(path: Path) -> Weather? {
  whole = {
    stat = try io.stat(path)
    if stat.kind is not :file { return none }

    file = io.open(path)
    file.fail_if_changed(() => read_pieces(file))
  } catch _ {
    return none
  }

  if whole.day_count() == 0 { none } else { whole }
}

fn read_pieces(file: io.File) -> Weather {
  size = file.size()
  cores.fold(
    pieces(size, piece_bytes),
    :in_order,
    Weather(size / bytes_per_day),
    piece => {
      bytes = file.read_exact(piece.start, piece.end - piece.start) else fail Untidy {}
      piece.parse(bytes) else fail Untidy {}
    },
    (edit days, take later) => {
      if not days.append(later) { fail Untidy {} }
    },
  )
}

// A piece has this much more than its share of the file, so that it can finish its last row.
const overlap = 256

// The bytes from `start` to `end`. It has the rows that follow a line break in the first `share` of
// them, and the first piece also has the header.
data Piece { start: Size, end: Size, share: Size, reaches_end: Bool }

fn pieces(file_size: Size, share: Size) -> List<Piece> {
  require share > 0

  List.filled_by(file_size.ceil_div(share), at => {
    end = min((at + 1) * share + overlap, file_size)
    Piece {
      start: at * share,
      end,
      share: min(share, file_size - at * share),
      reaches_end: end == file_size,
    }
  })
}

fn Piece.parse(self, bytes: [u8]) -> Weather? {
  require bytes.size == @end - @start, @share <= bytes.size

  if @start == 0 and not (bytes.starts_with("{header}\n") or bytes.starts_with("{header}\r\n")) {
    return none
  }

  first = bytes[..@share].find('\n') else return Weather()
  last = bytes[@share..].find('\n').map(at => @share + at)
  if last is none and not @reaches_end { return none }
  parse_rows(bytes[first + 1..if last is some(at) { at + 1 } else { bytes.size }])
}

fn parse_rows(text: [u8]) -> Weather? {
  var weather = Weather(text.size / bytes_per_day + 2), at: Size = 0
  var previous: time.Date? = none
  while at < text.size {
    date_text = try text.slice(at, at + "2026-07-14,".size)
    var day = Day { date: try time.Date.parse(date_text[..10]) }
    if date_text[10] != ',' or (previous is some(date) and day.date <= date) { return none }

    // These two overlapping numbers hold the date and its comma.
    (start, end) = (date_text.load_le64(0), date_text.load_le32(7))
    while at < text.size - 13 and text.load_le64(at) == start and text.load_le32(at + 7) == end {
      at = try read_hour(text, at + 11, edit day)
    }

    if day.hours.bits == 0 { return none }
    weather.push(day)
    previous = day.date
  }

  weather
}

// Reads the rest of a row, and returns where the next one starts.
inline fn read_hour(text: [u8], start: Size, edit day: Day) -> Size? {
  (hour, hour_end) = digits(text, start, 0)
  if not (start < hour_end <= start + 2 and hour < hours_per_day) or day.hours.has(hour) {
    return none
  }

  (celsius, celsius_end) = try number_after_comma(text, hour_end)
  (percent, percent_end) = try number_after_comma(text, celsius_end)
  day.add(hour, try Celsius.of(celsius), try Percent.of(percent))
  after_line_end(text, percent_end)
}

const powers_of_ten: List<F64> = List.filled_by(15, n => F64(10.pow(n)))

inline fn number_after_comma(text: [u8], comma: Size) -> (F64, Size)? {
  if comma + 1 >= text.size or text[comma] != ',' { return none }

  is_negative = text[comma + 1] == '-'
  start = comma + 1 + Int(is_negative)
  (whole, point) = digits(text, start, 0)
  has_point = point < text.size and text[point] == '.'
  (units, end) = if has_point { digits(text, point + 1, whole) } else { (whole, point) }
  if point == start or end == point + 1 { return none }
  if end - start > 15 { return (try text[comma + 1..end].to_float(), end) }

  // Both numbers are exact as floats, so their quotient is the float nearest to the text.
  size = F64(units) / powers_of_ten[end - point - Int(has_point)]
  (if is_negative { -size } else { size }, end)
}

type Digits = Int where 0 <= it < 1 << 59

// Appends a run of digits to a number, and returns that with the run's end. Digits beyond the 16th
// are skipped.
inline fn digits(text: [u8], start: Size, before: Digits) -> (Digits, Size) {
  var number = before, at = start
  while at < text.size and text[at].is_digit() {
    if number < 1_000_000_000_000_000 { number = number * 10 + Int(text[at] - '0') }
    at += 1
  }

  (number, at)
}

inline fn after_line_end(text: [u8], at: Size) -> Size? {
  if at == text.size { return at }
  if text[at] == '\n' { return at + 1 }
  if text[at..].starts_with("\r\n") { at + 2 } else { none }
}
