// Limits how long a method may work. *Effort* is an amount of work, and one unit is what it takes
// the search to visit a state. It's never measured by the clock, so the input alone fixes the
// answer.

// The effort that a method may still spend. It gives up once this is overdrawn.
pub unique type Budget { pub readonly left: Int }

pub fn Budget.new(effort: Int) -> Budget { Budget { left: effort } }

pub inline fn Budget.spend(edit self, effort: Int) { @left -= effort }

pub inline fn Budget.is_overdrawn(self) -> Bool { @left < 0 }
