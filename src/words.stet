// The line under the map, which says what the worker has just done or is standing by.
import ./shift { Leaves, Outcome, Shift }
import ./town { GrateId }

pub fn status(shift: Shift, outcome: Outcome) -> Text {
  match outcome {
    :walked | :waded | :blocked | :raked(_) | :piled(_) => surroundings(shift)
    :already_clear(grate) => "Grate {town.grate_label(grate)} is already clear."
    :already_choked(grate) => "Grate {town.grate_label(grate)} can't be choked any further."
    :no_grate => "There's no grate within reach."
    :laid_sandbag => "You lay a sandbag. Water can't pass until it's deep."
    :lifted_sandbag => "You heave the sandbag back onto your barrow."
    :no_sandbag => "Your barrow is empty. Fetch a sandbag that you laid earlier."
    :on_ironwork => "A sandbag won't sit on a grate or a cover."
  }
}

fn surroundings(shift: Shift) -> Text {
  if shift.grate_in_reach() is some(grate) { return describe_grate(shift, grate) }
  match town.terrain[shift.worker] {
    :street => "{town.street_names[town.terrace_of(shift.worker)]}."
    :lane => "A steep lane. A sandbag below a gate turns the water in at it."
    else => "Water can stand here without harm, if you pile leaves on the drain."
  }
}

fn describe_grate(shift: Shift, grate: GrateId) -> Text {
  "Grate {town.grate_label(grate)}, {town.grates[grate].name}: {choking(shift.leaves[grate])}."
}

table choking(leaves: Leaves) -> Str {
  0 => "clear"
  1 => "leafy"
  2 => "a trickle"
  3 => "choked"
}
