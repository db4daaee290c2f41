// How a storm went, judged against the same storm with nobody at work.
import ./flood { Units }
import ./shift { Shift }

// The late damage is the part that got in after the sweep.
pub data Report {
  dry_cellars: Size,
  damage: Units,
  late_damage: Units,
  pumped: Units,
  idle_dry_cellars: Size,
  idle_damage: Units,
  idle_late_damage: Units,
}

pub fn Report.new(worked: Shift) -> Report {
  proved require worked.is_over()

  // The score is the water in the worker's own cellars.
  claim result.damage == worked.flood.cellars.sum()
  claim result.dry_cellars == worked.flood.cellars.count(units => units == 0)
  claim result.late_damage == result.damage - worked.damage_at_sweep
  claim result.pumped == worked.total_pumped

  var idle = Shift.new(worked.seed)
  while not idle.is_over() { idle.advance() }
  Report {
    dry_cellars: worked.flood.dry_cellars(),
    damage: worked.flood.cellars.sum(),
    late_damage: worked.flood.cellars.sum() - worked.damage_at_sweep,
    pumped: worked.total_pumped,
    idle_dry_cellars: idle.flood.dry_cellars(),
    idle_damage: idle.flood.cellars.sum(),
    idle_late_damage: idle.flood.cellars.sum() - idle.damage_at_sweep,
  }
}

pub table Verdict | stars: Size | headline: Str {
  perfect         | 5           | "Not one wet cellar. Nobody will ever know."
  excellent       | 4           | "The baker leaves a warm loaf on your barrow."
  good            | 3           | "A night of mopping, and the town is grateful."
  fair            | 2           | "You moved the flood more than you stopped it."
  poor            | 1           | "The town is bailing, and asks where you were."
  useless         | 0           | "You might as well have stayed in bed."
}

pub fn Report.verdict(self) -> Verdict {
  // Only dry cellars earn five stars.
  claim (result.stars == 5) == (@damage == 0)

  if @damage == 0 { return :perfect }
  if @damage >= @idle_damage { return :useless }
  match 100 * @damage / @idle_damage {
    0..=9 => :excellent
    10..=29 => :good
    30..=64 => :fair
    else => :poor
  }
}
