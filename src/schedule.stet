// Chooses a day's cooling modes, and states the rules that every schedule keeps.
import ./climate { Mode }
import ./forecast { Slot, Stress }
import ./knapsack

pub data Entry { slot: Slot, mode: Mode }

pub type Schedule { pub readonly allowance: Liters, pub readonly entries: List<Entry> }
  // The day's water never exceeds its allowance.
  claim @entries.sum(entry => entry.slot.under(entry.mode).liters) <= @allowance
  // A mode is never chosen when a cheaper one cools at least as well.
  claim every entry in @entries { not is_wasteful(entry.slot, entry.mode) }
  // No cows are left worse off than with fans alone.
  claim every entry in @entries {
    entry.slot.under(entry.mode).stress <= entry.slot.fans.stress
  }

pub type Liters = Int where it >= 0

spec fn is_wasteful(slot: Slot, mode: Mode) -> Bool {
  any other: Mode {
    slot.under(other).liters < slot.under(mode).liters
      and slot.under(other).stress <= slot.under(mode).stress
  }
}

// Spends the allowance so as to leave the least heat load.
pub fn Schedule.new(slots: [Slot], comfort: Stress, allowance: Liters) -> Schedule {
  claim result.allowance == allowance
  claim result.entries.size == slots.size
  claim every at, entry in result.entries { identical(entry.slot, slots[at]) }

  // No water goes to an empty barn, or to cows that fans keep comfortable.
  claim every entry in result.entries {
    if entry.slot.cows == 0 or entry.slot.fans.stress <= comfort {
      entry.slot.under(entry.mode).liters == 0
    }
  }

  menus = slots.map(slot => useful_modes(slot, comfort))
  groups = List.filled_by(slots.size, at => menus[at].map(mode => option(slots[at], mode, comfort)))
  picks = knapsack.solve(groups, allowance)
  entries = List.filled_by(slots.size, at => Entry { slot: slots[at], mode: menus[at][picks[at]] })

  // The search isn't proved, so its answer is checked.
  if liters_of(entries) > allowance { panic("the search overspent the allowance") }

  Schedule { allowance, entries }
}

pub fn liters_of(entries: [Entry]) -> Int {
  entries.sum(entry => Int(entry.slot.under(entry.mode).liters))
}

// Returns the stress above comfort, added up over the barn's cows, in hundredths of a point.
pub fn heat_load(slot: Slot, mode: Mode, comfort: Stress) -> Int {
  slot.cows * max(slot.under(mode).stress.units - comfort.units, 0)
}

fn option(slot: Slot, mode: Mode, comfort: Stress) -> knapsack.Option {
  knapsack.Option {
    liters: slot.under(mode).liters,
    relief: heat_load(slot, :fans, comfort) - heat_load(slot, mode, comfort),
  }
}

// Returns the modes that no other one beats, from the cheapest up.
fn useful_modes(slot: Slot, comfort: Stress) -> List<Mode> {
  var modes = Mode.all.filter(mode => not Mode.all.any(other => beats(slot, other, mode, comfort)))
  modes.sort_by(mode => slot.under(mode).liters)
  modes
}

// One mode beats another if it leaves no more heat load and is cheaper. At the same cost the cooler
// one wins, and then the one that's declared first.
fn beats(slot: Slot, mode: Mode, other: Mode, comfort: Stress) -> Bool {
  (ours, theirs) = (slot.under(mode), slot.under(other))
  heat_load(slot, mode, comfort) <= heat_load(slot, other, comfort)
    and (ours.liters, ours.stress, Int(mode)) < (theirs.liters, theirs.stress, Int(other))
}
