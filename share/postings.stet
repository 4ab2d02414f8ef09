// Where and when a shift is worked.

pub const longest_shift = 96h

// A shift includes the moment that it starts, but not the one that it ends. Someone who is on
// station duties has no vehicle.
pub data Posting { station_id: Text, vehicle_id: Text?, starts: Moment, ends: Moment }

pub fn Posting.overlaps(self, other: Posting) -> Bool {
  claim if @starts < @ends and other.starts < other.ends {
    result == (max(@starts, other.starts) < min(@ends, other.ends))
  }

  @starts < other.ends and other.starts < @ends
}
