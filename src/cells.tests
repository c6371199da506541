import ./plain_report

fn spelled(halves: (u32, u32)) -> Text {
  concat([text_of(halves.0).le_bytes(), text_of(halves.1).le_bytes()]).utf8_lossy()
}

test "liters and stresses are spelled as the library spells them" {
  for amount in 0..=max_liters by 37 {
    expect spelled(liters(i32(amount))) == amount.with_commas().pad_start(8)
  }

  for units in -max_hundredths..=max_hundredths by 9 {
    expect spelled(stress(i32(units))) == "{forecast.Points.units(units)} ".pad_start(8)
  }
}

test "temperatures at and beside every tie are printed as the plain version prints them" {
  for twentieths in -2040..=2040 {
    tie = F64(twentieths) / 20.0
    for celsius in [tie.nextafter(-200.0), tie, tie.nextafter(200.0)] {
      at = temperature(celsius).to_int() else panic("it's whole")
      expect temperatures[at] == word(plain_report.temperature_text(celsius))
    }
  }
}
