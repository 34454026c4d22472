// The thresholds that a map is reviewed by.
import json { Json }
import ./plane { Meters }

// Above half, one building could be on the map twice without breaking the limit.
pub type AllowedPercent = Int where 0 <= it <= 50
pub type Quorum = Int where 2 <= it <= 1_000
pub type MaxShift = Meters where 0 <= it <= 50
pub type Tolerance = Meters where 0.01 <= it <= 10

pub data Policy {
  // How much of the smaller of two buildings the other may cover.
  allowed_overlap_percent: AllowedPercent = 10,
  // The fewest buildings that have to agree on a shift.
  min_agreeing: Quorum = 3,
  // How far from an outline to look for the building that it's a tracing of.
  max_shift: MaxShift = 10,
  // How far a building's own offset may be from a shift that it agrees with.
  shift_tolerance: Tolerance = 1,
}

pub Policy is Json
