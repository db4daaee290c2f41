// One storm, from the first drop to the last.
import random
import ./flood { Flood }
import ./network { Network }
import ./town
import ./weather

// A storm's number decides its pipes.
pub type Seed = u32

const clear_intake = 40

pub type Shift { pub readonly seed: Seed, pub readonly beat: Size = 0, pub readonly flood: Flood }

pub fn Shift.new(seed: Seed) -> Shift {
  var rng = random.new(seed)
  Shift { seed, flood: Flood.new(Network.new(edit rng)) }
}

pub fn Shift.is_over(self) -> Bool { @beat >= weather.storm_beats }

// Lets one beat pass.
pub fn Shift.advance(edit self) {
  if @is_over() { return }
  @flood.advance(weather.rainfall(@beat), [clear_intake; town.grate_count])
  @beat += 1
}
