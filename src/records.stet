// The rows that the server saves. state.stet has their tables and their rules.
import server/store
import ../share/postings { Posting, longest_shift }
import ../share/vocabulary {
  EntryKind, Heading, Name, Reason, Remark, Subject, Title, Urgency, VehicleKind,
}
import ./promises
import ./spelling

pub data Station { name: Name }
pub data StationIndexes { name: store.Index<Text> }

pub StationIndexes is store.Indexes<Text, Station> {
  fn add_keys(edit self, _id: Text, station: Station) { @name.add(spelling.key_of(station.name)) }
}

pub data Move { from_station_id: Text, at: Moment }
pub data Vehicle { name: Name, kind: VehicleKind, station_id: Text, last_move: Move? = none }
pub data VehicleIndexes { name: store.Index<Text> }

pub VehicleIndexes is store.Indexes<Text, Vehicle> {
  fn add_keys(edit self, _id: Text, vehicle: Vehicle) { @name.add(spelling.key_of(vehicle.name)) }
}

pub data Outage { reason: Reason, stand_in_id: Text? }

// `outage` is how the vehicle stands after the change, and is none if it's back in service.
pub data ServiceChange { outage: Outage?, author_id: Text, at: Moment }

// A vehicle's changes are only ever added to, so their number serves as its service's revision.
pub data ServiceLog { changes: List<ServiceChange> }

pub fn ServiceLog.outage(self) -> Outage? { @changes.last()?.outage }

pub data ServiceIndexes { stand_in: store.Index<Text> }

pub ServiceIndexes is store.Indexes<Text, ServiceLog> {
  fn add_keys(edit self, _id: Text, log: ServiceLog) {
    if log.outage()?.stand_in_id is some(id) { @stand_in.add(id) }
  }
}

// By vehicle id. One that has never been out of service has no row.
pub type ServiceLogs = store.Table<Text, ServiceLog, store.InMemory, ServiceIndexes>

pub data Entry { kind: EntryKind, text: Remark, author_id: Text, at: Moment }

// A problem's entries are its whole history, starting with the report. They're only ever added to,
// so their number serves as its revision. `station_id` is where its subject was when it was
// reported. Show, sort and count it by `heading`, since it may have been edited since.
pub data Problem {
  subject: Subject,
  station_id: Text,
  reported_title: Title,
  reported_urgency: Urgency,
  entries: List<Entry>,
} where entries.size >= 1

pub Problem is store.Row { reported_title as "title", reported_urgency as "urgency" }

pub fn Problem.latest(self) -> read Entry { @entries[@entries.size - 1] }
pub fn Problem.is_open(self) -> Bool { @latest().kind != :fixed }

// Returns its latest title and urgency.
pub fn Problem.heading(self) -> Heading {
  claim result == promises.latest_heading(self)

  for entry in reverse @entries {
    if entry.kind is :edited(heading) { return heading }
  }

  Heading { title: @reported_title, urgency: @reported_urgency }
}

// All begin with the subject's id. `writers` has each person who reported, updated, edited or
// reopened a problem that is now fixed.
pub data ProblemIndexes {
  open: store.Index<Text>,
  fixed: store.Index<(Text, Moment)>,
  writers: store.Index<(Text, Text)>,
}

pub ProblemIndexes is store.Indexes<Text, Problem> {
  fn add_keys(edit self, _id: Text, problem: Problem) {
    if problem.is_open() {
      @open.add(problem.subject.id())
    } else {
      @fixed.add((problem.subject.id(), problem.latest().at))
      add_writers(edit @writers, problem)
    }
  }
}

fn add_writers(edit writers: store.Index<(Text, Text)>, problem: Problem) {
  claim every entry in problem.entries {
    if entry.kind != :fixed { writers.has((problem.subject.id(), entry.author_id)) }
  }

  for entry in problem.entries {
    if entry.kind != :fixed { writers.add((problem.subject.id(), entry.author_id)) }
  }
}

// A person's shifts that were recorded together, as a rotation is, share a `series_id`.
pub data Shift { person_id: Text, series_id: Text, posting: Posting }
  where posting.starts < posting.ends and posting.ends - posting.starts <= longest_shift

pub data ShiftIndexes {
  person: store.Index<Text>,
  series: store.Index<Text>,
  starts: store.Index<Moment>,
}

pub ShiftIndexes is store.Indexes<Text, Shift> {
  fn add_keys(edit self, _id: Text, shift: Shift) {
    @person.add(shift.person_id)
    @series.add(shift.series_id)
    @starts.add(shift.posting.starts)
  }
}

// What someone rode in place of the vehicle that they were rostered on, if anything.
pub data Swap { stand_in_id: Text? }

// `posting` and `swap` are the shift as it was then, since an officer may change either afterward.
pub data Acknowledgment { posting: Posting, at: Moment, swap: Swap? = none }

pub fn Acknowledgment.ridden_id(self) -> Text? {
  if @swap is some(swap) { swap.stand_in_id } else { @posting.vehicle_id }
}
