// Where and when a shift is worked.

pub const longest_shift = 96h

// How long before a shift its briefing can first be acknowledged.
pub const acknowledging_opens = 12h

// A shift includes the moment that it starts, but not the one that it ends. `vehicle_id` is the one
// that's rostered, which may not be ridden, and someone who is on station duties has none.
pub data Posting { station_id: Text, vehicle_id: Text?, starts: Moment, ends: Moment }

pub fn Posting.overlaps(self, other: Posting) -> Bool {
  claim if @starts < @ends and other.starts < other.ends {
    result == (max(@starts, other.starts) < min(@ends, other.ends))
  }

  @starts < other.ends and other.starts < @ends
}

// Changing only when a shift ends leaves its briefing as it was.
pub fn Posting.has_same_briefing(self, other: Posting) -> Bool {
  @station_id == other.station_id and @vehicle_id == other.vehicle_id and @starts == other.starts
}
