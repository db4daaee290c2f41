// The line under the map, which says what the worker has just done or is standing by.
import ./shift { Leaves, Outcome, Shift }
import ./town { GrateId }

pub fn status(shift: Shift, outcome: Outcome) -> Text {
  match outcome {
    :walked | :waded | :blocked | :raked(_) | :piled(_) => surroundings(shift)
    :already_clear(grate) => "Grate {town.grate_label(grate)} is already clear."
    :already_choked(grate) => "Grate {town.grate_label(grate)} can't be choked any further."
    :no_grate => "There's no grate within reach."
  }
}

fn surroundings(shift: Shift) -> Text {
  if shift.grate_in_reach() is some(grate) { return describe_grate(shift, grate) }
  match town.terrain[shift.worker] {
    :street => "{town.street_names[town.terrace_of(shift.worker)]}."
    :lane => "A steep lane."
    else => "Water can stand here without harm, if you pile leaves on the drain."
  }
}

fn describe_grate(shift: Shift, grate: GrateId) -> Text {
  "Grate {town.grate_label(grate)}, {town.grates[grate].name}: {choking(shift.leaves[grate])}."
}

table choking(leaves: Leaves) -> Str {
  0 => "clear"
  1 => "leafy"
  2 => "a trickle"
  3 => "choked"
}
