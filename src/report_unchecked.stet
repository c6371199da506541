// Writes a day's "Not checked" lines, for the hours with no weather and the barns with no cows.
part of report

// Hours in a row, up to but not including `end`, that have no weather.
type Gap { start: time.Hour, end: Int }

fn weather_gaps(hours: HourSet) -> List<Gap> {
  claim are_the_gaps(result, hours)

  var gaps = List<Gap>()
  for hour in 0..hours_per_day {
    if hours.has(hour) { continue }
    if edit gaps.last() is some(last) and last.end == hour {
      last.end += 1
    } else {
      gaps.push(Gap { start: hour, end: hour + 1 })
    }
  }

  gaps
}

const clocks: List<Text> = List.filled_by(hours_per_day + 1, hour => clock(hour))

fn add_gaps(edit out: Buffer, gaps: [Gap]) {
  claim out.bytes() == (old out).bytes() + gaps_line(gaps)

  if gaps.is_empty() { return }
  out.add("Not checked: no weather for ")
  spec lead = out.bytes()
  for at, each in gaps {
    invariant out.bytes() == lead + gaps_text(gaps[..at])

    if at > 0 { out.add(", ") }
    out.add(clocks[each.start])
    out.add("-")
    out.add(clocks[each.end])
  }

  out.add(".\n")
}

fn Report.add_empty_barns(self, edit out: Buffer, plan: Schedule) {
  proved require @barn_count() == plan.modes.size
  claim out.bytes() == (old out).bytes() + @empty_barns_text(plan, @names.size)

  for barn, name in @names {
    if plan.forecasts[barn].cows > 0 { continue }
    out.add("Not checked: no cows in ")
    out.add(name.text())
    out.add(".\n")
  }
}
