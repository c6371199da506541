// Finds the spells of hours that stay dangerous, and writes a line for each.
part of report

// Hours in a row, up to but not including `end`, in which one barn is in the same danger.
type Spell {
  barn: Size,
  start: time.Hour,
  end: Int,
  is_beyond_equipment: Bool,
  peak: Hundredths,
  least_peak: Hundredths,  // with the coolest mode in each hour
}

simd fn dangerous_spells(chosen: [Chosen]) -> List<Spell> {
  proved require every each in chosen { each.dangerous.bits <= whole_day.bits }
  claim are_true(result, chosen) and list_every_danger(result, chosen)

  var spells = List<Spell>()
  for barn, each in chosen {
    var left = each.dangerous
    while left.bits != 0 {
      invariant are_true(spells, chosen) and list_every_danger(spells, chosen[..barn])
      invariant every hour: time.Hour {
        if each.dangerous.has(hour) and not left.has(hour) { is_listed(spells, barn, hour) }
      }

      invariant if spells.last() is some(last) {
        last.barn <= barn and every hour: time.Hour {
          if left.has(hour) { last.ends_by(barn, hour) }
        }
      }

      (start, end) = pop_spell(each, edit left)
      is_beyond_equipment = each.beyond_equipment.has(start)
      spells.push(Spell {
        barn,
        start,
        end,
        is_beyond_equipment,
        peak: peak_of(each.stress, start, end),
        least_peak: peak_of(each.coolest, start, end),
      })
    }
  }

  spells
}

// Removes the first of the dangerous hours that are left, and those after it with the same reason.
inline fn pop_spell(chosen: Chosen, edit left: HourSet) -> (time.Hour, Int) {
  proved require left.bits != 0
    and left.bits & ~chosen.dangerous.bits == 0
    and chosen.dangerous.bits <= whole_day.bits
  claim result.0 < result.1 <= hours_per_day and left.bits & ~chosen.dangerous.bits == 0
  claim every hour: time.Hour {
    if hour < result.0 {
      not (old left).has(hour) and not left.has(hour)
    } else if hour < result.1 {
      chosen.dangerous.has(hour)
        and not left.has(hour)
        and chosen.beyond_equipment.has(hour) == chosen.beyond_equipment.has(result.0)
    } else {
      left.has(hour) == (old left).has(hour)
    }
  }

  (dangerous, beyond) = (chosen.dangerous.bits, chosen.beyond_equipment.bits)
  continued = dangerous & (dangerous <<% 1) & ~(beyond ^ (beyond <<% 1))
  start = left.bits.trailing_zeros()
  end = start + 1 + (~continued >> (start + 1)).trailing_zeros()
  left.bits &= u32.max_value() <<% end
  prove every hour in start + 1..end {
    hour < hours_per_day
      and chosen.beyond_equipment.has(hour) == chosen.beyond_equipment.has(hour - 1)
  }

  proof run_is_alike(chosen.beyond_equipment, start, end)
  (start, end)
}

inline fn peak_of(stresses: [Hundredths; hours_per_day], start: time.Hour, end: Int) -> Hundredths {
  proved require start < end <= hours_per_day
  claim every hour in start..end { stresses[hour] <= result }
  claim any hour in start..end { stresses[hour] == result }

  var peak = stresses[start]
  for hour in 0..hours_per_day {
    is_inside = (i32(start) <= i32(hour)) & (i32(hour) < i32(end))
    peak = max(peak, if is_inside { stresses[hour] } else { -100_000_000 })
  }

  peak
}

fn spells_heading(date: time.Date, hours: Int) -> Text {
  claim result == spells_heading_text(date, hours)

  if hours == 0 { return "\nNo dangerous hours on {date.text()}.\n" }
  "\n{hours.with_noun("dangerous barn-hour", "dangerous barn-hours")} on {date.text()}:\n"
}

const spell_starts: List<u64> =
  List.filled_by(hours_per_day, hour => cells.word("{clock(hour)}-  "))

const spell_ends: List<Block> =
  List.filled_by(hours_per_day + 1, hour => block_of("{clock(hour)}  peak"))

const spaces = block_of("")

// Both are copied as 24 bytes, so that the copy needs no branch.
type Remedy { bytes: [u8; 24], size: Size }

fn Remedy.new(text: Str) -> Remedy {
  Remedy { bytes: cells.table_of(at => text.pad_end(24).bytes[at]), size: text.size }
}

const remedies = [Remedy("more water would fix it\n"), Remedy("no mode cools enough\n")]
const partial_remedy = "no mode cools enough, but more water would lower the peak to "
const peak_at = "00:00-00:00  peak ".size

// This is more than a spell stores after its name.
const spell_room = 112

type SpellWidths { name: Int, peak: Width }

fn SpellWidths.new(names: [NameCell], spells: [Spell]) -> SpellWidths {
  claim result.fit(names, spells)

  var widths = SpellWidths { name: 0, peak: 4 }
  for spell in spells {
    widths.name = max(widths.name, names[spell.barn].width)
    widths.peak = max(widths.peak, stress_width(spell.peak))
  }

  widths
}

fn add_spells(edit out: Buffer, names: [NameCell], spells: [Spell], widths: SpellWidths) {
  proved require widths.fit(names, spells)
  claim out.bytes() == (old out).bytes() + spells_text(names, spells, widths)

  for spell in spells { add_spell(edit out, names[spell.barn], spell, widths) }
}

inline fn add_spell(edit out: Buffer, name: NameCell, spell: Spell, widths: SpellWidths) {
  proved require name.width <= widths.name and stress_text(spell.peak).size <= widths.peak
  claim out.bytes() == (old out).bytes() + name.label(widths.name) + spell.text(widths.peak)

  size = name.size_in(widths.name)
  out.add_with(size + spell_room, (edit room) => {
    name.write(edit room, size)
    size + write_spell(edit room[size..size + spell_room], spell, widths.peak)
  })
}

// Writes what comes after the barn's name, and returns its size.
inline fn write_spell(edit row: [u8], spell: Spell, peak_width: Width) -> Size {
  proved require row.size == spell_room and stress_text(spell.peak).size <= peak_width
  claim result <= row.size and row[..result] == spell.text(peak_width)

  row.store_le64(0, spell_starts[spell.start])
  row[6..6 + block].copy_from(spell_ends[spell.end])
  proof hours_are_spelled(spell.start, spell.end)
  write_peak(edit row[peak_at..peak_at + block], spell.peak)

  remedy_at = peak_at + peak_width + gap
  remedy_at + write_remedy(edit row[remedy_at..], spell)
}

// Writes the end of a spell's line, and returns its size.
inline fn write_remedy(edit out: [u8], spell: Spell) -> Size {
  proved require out.size >= partial_remedy.size + block
  claim result <= out.size and out[..result] == spell.remedy_text()

  if spell.is_beyond_equipment and spell.least_peak < spell.peak {
    out[..partial_remedy.size].copy_from(partial_remedy)
    write_peak(edit out[partial_remedy.size..partial_remedy.size + block], spell.least_peak)
    end = partial_remedy.size + stress_width(spell.least_peak)
    out[end] = '\n'
    return end + 1
  }

  remedy = remedies[Int(spell.is_beyond_equipment)]
  out[..remedy.bytes.size].copy_from(remedy.bytes)
  remedy.size
}

inline fn write_peak(edit out: [u8], peak: Hundredths) {
  claim out == left_aligned(stress_text(peak), block)

  out.copy_from(spaces)
  width = stress_width(peak)
  if peak.abs() <= cells.max_hundredths {
    // Rotating the cell moves its padding from the left to the right.
    (whole, decimals) = cells.stress(peak)
    text = u64(cells.text_of(whole)) | (u64(cells.text_of(decimals)) << 32)
    proof rotates_bytes(cells.text_of(whole), cells.text_of(decimals), 7 - width)
    out.store_le64(0, text.rotate_right(8 * (7 - width)))
  } else {
    out[..width].copy_from(Points.units(peak).text().bytes)
  }
}
