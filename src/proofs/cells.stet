// Why the tables' cells spell what the library's formatting does.
part of cells

spec fn digit(n: Int) -> u8 { u8('0' + n.floor_mod(10)) }

spec fn digits(n: Int) -> [u8] {
  if n < 10 {
    [digit(n)]
  } else if n < 100 {
    [digit(n / 10), digit(n)]
  } else {
    [digit(n / 100), digit(n / 10), digit(n)]
  }
}

// The three digits of a number, with `lead` just before them and spaces before that.
spec fn led_by(lead: u8, n: Int) -> [u8] {
  if n < 10 {
    [' ', ' ', lead, digit(n)]
  } else if n < 100 {
    [' ', lead, digit(n / 10), digit(n)]
  } else {
    [lead, digit(n / 100), digit(n / 10), digit(n)]
  }
}

proof fn groups_are_spelled(n: Int) {
  require 0 <= n < 1000
  claim groups[n].le_bytes() == led_by(' ', n)
  claim groups[after_comma + n].le_bytes() == [',', digit(n / 100), digit(n / 10), digit(n)]
  claim groups[negative + n].le_bytes() == led_by('-', n)
  claim if n < 100 {
    groups[decimals + n].le_bytes() == ['.', digit(n / 10), digit(n), ' ']
  }

  claim groups[blank].le_bytes() == "    "

  (plain, signed) = (groups[n].le_bytes(), groups[negative + n].le_bytes())
  prove plain[0] == ' ' and plain[3] == digit(n)
  prove plain[1] == if n < 100 { ' ' } else { digit(n / 100) }
  prove plain[2] == if n < 10 { ' ' } else { digit(n / 10) }
  prove signed[0] == if n < 100 { ' ' } else { '-' }
  prove signed[1] == if n < 10 { ' ' } else if n < 100 { '-' } else { digit(n / 100) }
  prove signed[2] == if n < 10 { '-' } else { digit(n / 10) }
  prove signed[3] == digit(n)
}

proof fn liters_are_spelled(amount: Int) {
  spec (thousands, rest) = (amount / 1000, amount % 1000)

  require 0 <= amount <= max_liters

  claim right_aligned(decimal_with_commas(amount), 8)
    == if thousands == 0 {
      spelling(blank, u32(rest))
    } else {
      spelling(u32(thousands), u32(after_comma + rest))
    }

  groups_are_spelled(thousands)
  groups_are_spelled(rest)
  prove decimal_with_commas(amount)
    == if thousands == 0 {
      digits(rest)
    } else {
      digits(thousands) + [',', digit(rest / 100), digit(rest / 10), digit(rest)]
    }
}

proof fn stress_is_spelled(hundredths: Int) {
  spec (whole, rest) = (hundredths.abs() / 100, hundredths.abs() % 100)

  require -max_hundredths <= hundredths <= max_hundredths

  claim right_aligned(stress_text(hundredths), 7) + " "
    == spelling(u32(whole + if hundredths < 0 { negative } else { 0 }), u32(decimals + rest))

  groups_are_spelled(whole)
  groups_are_spelled(rest)
  prove stress_text(hundredths)
    == (if hundredths < 0 { "-" } else { "" })
      + digits(whole)
      + ['.', digit(rest / 10), digit(rest)]
}

pub proof fn temperatures_are_spelled(place: Temperature) {
  claim temperatures[place].le_bytes() == right_aligned(temperature_text(place), 8)
    and temperature_text(place).size <= 6

  tenths = place % below_zero
  prove temperature_text(place)
    == (if place > below_zero { "-" } else { "" }) + digits(tenths / 10) + ['.', digit(tenths)]
  prove temperatures[place].le_bytes()
    == "  " + led_by(if place > below_zero { '-' } else { ' ' }, tenths / 10) + ['.', digit(tenths)]
}

pub proof fn percents_are_spelled(percent: Percent) {
  claim percents[percent].le_bytes() == right_aligned(signed_decimal(percent), 6) + "  "
    and signed_decimal(percent).size <= 3

  prove signed_decimal(percent) == digits(percent)
  prove percents[percent].le_bytes() == "  " + led_by(' ', percent) + "  "
}

proof fn adds_exactly(x: F64, n: Int) {
  require 0 <= n <= 1021, x == F64(n)
  claim x - 1.0 == F64(n - 1) and x + F64(below_zero) == F64(n + below_zero)

  prove F64(n) - 1.0 == F64(n - 1) and F64(n) + F64(below_zero) == F64(n + below_zero)
}
