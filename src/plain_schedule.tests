// The plain version of a day's schedule, with a record for each hour in each barn.
import ./barns { Barn }
import ./climate { Mode, Model, Outdoors }
import ./forecast { Points, Stress }
import ./formula { Formula, Stack }
import ./plain_knapsack
import ./weather { Day }

pub data Outcome { temperature: F64, humidity: F64, stress: Stress, liters: Int }

// One hour in one barn, which is a position in the list of barns.
pub data Slot { barn: Size, cows: Int, hour: Int, outcomes: List<Outcome> }

pub fn Slot.under(self, mode: Mode) -> Outcome { @outcomes[Int(mode)] }

pub data Entry { slot: Slot, mode: Mode }

// Returns a slot for each barn and hour, with each barn's hours together and in order.
pub fn slots(barns: [Barn], day: Day, formula: Formula) -> List<Slot> {
  outdoors = Outdoors(day.temperature, day.humidity)
  var all = List<Slot>()
  for index, barn in barns {
    model = Model(barn)
    var stack = Stack(formula)
    (air, sprayed) = model.inside(outdoors)
    formula.evaluate(air.temperature, air.humidity, model.wind, edit stack)
    stresses = stack.stresses()
    for hour in day.hours.list() {
      outcomes = List.filled_by(Mode.all.size, mode => Outcome {
        temperature: air.temperature[24 * mode + hour],
        humidity: air.humidity[24 * mode + hour],
        stress: Points.units(whole((stresses[24 * mode + hour] * 100.0).round())),
        liters: whole([0.0, sprayed[hour], barn.soak_l_per_h][mode].ceil()),
      })

      all.push(Slot { barn: index, cows: barn.cows, hour, outcomes })
    }
  }

  all
}

fn whole(number: F64) -> Int { number.to_int() else panic("the formula has a value") }

// If `danger` is given, the least danger load counts for more than the day's whole heat load. That
// overflows for the largest figures, and may settle a full tie differently from the fast version.
pub fn entries(
  all: [Slot],
  comfort: Stress,
  allowance: Int,
  danger: Stress? = none,
) -> List<Entry> {
  menus = all.map(slot => useful_modes(slot, comfort))
  var groups = List.filled_by(all.size, at => menus[at].map(mode => option(all[at], mode, comfort)))
  if danger is some(level) {
    weight = all.sum(slot => heat_load(slot, :fans, comfort)) + 1
    for at, slot in all {
      for pick, mode in menus[at] {
        relieved = danger_load(slot, :fans, level) - danger_load(slot, mode, level)
        groups[at][pick].relief += weight * relieved
      }
    }
  }

  picks = plain_knapsack.solve(groups, allowance)
  List.filled_by(all.size, at => Entry { slot: all[at], mode: menus[at][picks[at]] })
}

// Returns the stress above comfort, added up over the barn's cows, in hundredths of a point.
pub fn heat_load(slot: Slot, mode: Mode, comfort: Stress) -> Int {
  slot.cows * max(slot.under(mode).stress.units - comfort.units, 0)
}

pub fn danger_load(slot: Slot, mode: Mode, danger: Stress) -> Int {
  slot.cows * max(slot.under(mode).stress.units - (danger - 0.01).units, 0)
}

// Each slot needs the cheapest of the modes that leave it the least danger load.
pub fn need(all: [Slot], danger: Stress) -> Int {
  all.sum(slot => {
    ranked = Mode.all.map(mode => (danger_load(slot, mode, danger), slot.under(mode).liters))
    ranked.sorted()[0].1
  })
}

fn option(slot: Slot, mode: Mode, comfort: Stress) -> plain_knapsack.Option {
  plain_knapsack.Option {
    liters: slot.under(mode).liters,
    relief: heat_load(slot, :fans, comfort) - heat_load(slot, mode, comfort),
  }
}

// Returns the modes that no other one beats, from the cheapest up.
fn useful_modes(slot: Slot, comfort: Stress) -> List<Mode> {
  var modes = Mode.all.filter(mode => not Mode.all.any(other => beats(slot, other, mode, comfort)))
  modes.sort_by(mode => slot.under(mode).liters)
  modes
}

// One mode beats another if it leaves no more heat load and is cheaper. At the same cost the cooler
// one wins, and then the one that's declared first.
fn beats(slot: Slot, mode: Mode, other: Mode, comfort: Stress) -> Bool {
  (ours, theirs) = (slot.under(mode), slot.under(other))
  heat_load(slot, mode, comfort) <= heat_load(slot, other, comfort)
    and (ours.liters, ours.stress, Int(mode)) < (theirs.liters, theirs.stress, Int(other))
}
