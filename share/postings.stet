// Where and when a shift is worked.
import ./vocabulary { Subject }

pub const longest_shift = 96h

// How long before a shift its briefing can first be acknowledged.
pub const acknowledging_opens = 12h

// A shift includes the moment that it starts, but not the one that it ends. Someone who is on
// station duties has no vehicle.
pub data Posting { station_id: Text, vehicle_id: Text?, starts: Moment, ends: Moment }

pub fn Posting.overlaps(self, other: Posting) -> Bool {
  claim if @starts < @ends and other.starts < other.ends {
    result == (max(@starts, other.starts) < min(@ends, other.ends))
  }

  @starts < other.ends and other.starts < @ends
}

pub fn Posting.involves(self, subject: Subject) -> Bool {
  match subject {
    :station(id) => @station_id == id
    :vehicle(id) => @vehicle_id == id
  }
}

pub fn Posting.subjects(self) -> List<Subject> {
  claim every subject: Subject { result.has(subject) == @involves(subject) }

  var subjects: List<Subject> = [:station(@station_id)]
  if @vehicle_id is some(id) { subjects.push(:vehicle(id)) }
  subjects
}

// Changing only when a shift ends leaves its briefing as it was.
pub fn Posting.has_same_briefing(self, other: Posting) -> Bool {
  @station_id == other.station_id and @vehicle_id == other.vehicle_id and @starts == other.starts
}
