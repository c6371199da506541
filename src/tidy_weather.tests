import random
import ./samples { days_in }

fn days_by_pieces(text: Str, share: Size) -> List<Day>? {
  var whole = Weather()
  for piece in pieces(text.size, share) {
    if not whole.append(try piece.parse(text.bytes[piece.start..piece.end])) { return none }
  }

  if whole.day_count() == 0 { none } else { days_in(whole) }
}

fn tidy_file(edit rng: random.Rng) -> Text {
  var text = "{header}\n"
  line_end = if rng.chance(0.3) { "\r\n" } else { "\n" }
  max_places = [1, 2, 20][rng.below(3)]
  for day in 27..rng.between(28, 31) {
    for hour in 0..24 {
      if hour != 9 and rng.chance(0.7) { continue }
      celsius = (150.0 * rng.float() - 90.0).to_fixed(rng.below(max_places + 1))
      percent = (100.0 * rng.float()).to_fixed(rng.below(max_places + 1))
      text += "2026-03-{day},{hour.zero_pad(rng.between(1, 2))},{celsius},{percent}{line_end}"
    }
  }

  if rng.chance(0.3) { text.trim_end() } else { text }
}

test "a tidy file is read quickly, and as the CSV library reads it" (seed: u64) {
  var rng = random.new(seed)
  text = tidy_file(edit rng)
  expect days_by_pieces(text, each(1, 37, 200, 9999)) == days_in(weather.parse(text))
}

test "a damaged file is never read differently" (seed: u64) {
  var rng = random.new(seed)
  text = tidy_file(edit rng)
  for _ in 0..20 {
    at = rng.below(text.size)
    patch = ["", "0", "9", "-", "+", ".", ",", "e", " ", "\n", "\r", "\""][rng.below(12)]
    damaged = text[..at] + patch + if rng.chance(0.1) { "" } else { text[at + rng.below(2)..] }
    if days_by_pieces(damaged, rng.between(1, 400)) is some(days) {
      expect days == days_in(weather.parse(damaged))
    }
  }
}

test "a repeated hour or an earlier date isn't taken, wherever a piece ends" {
  row = each("2026-03-02,5,20,30", "2026-03-01,6,20,30")
  expect days_by_pieces("{header}\n2026-03-02,5,20,30\n{row}\n", each(1..80)) is none
}
