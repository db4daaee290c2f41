// One storm, from the first drop to the last.
import ./flood { Flood }
import ./weather

pub type Shift { pub readonly beat: Size = 0, pub readonly flood: Flood }

pub fn Shift.new() -> Shift { Shift { flood: Flood.new() } }

pub fn Shift.is_over(self) -> Bool { @beat >= weather.storm_beats }

// Lets one beat pass.
pub fn Shift.advance(edit self) {
  if @is_over() { return }
  @flood.advance(weather.rainfall(@beat))
  @beat += 1
}
