// A small department, which most scenes start from.
import calls { ExportCall, Seen }
import test_tabs { css }
import time
import server/scenarios { TestClient }
import ../share/postings { Posting }
import ../share/vocabulary { Reason, Subject, Title, Urgency }
import ./people { invited }
import ./problems
import ./roster
import ./service
import ./stations
import ./vehicles

// Olga is an officer, and Ann and Bo are firefighters. The rest are ids. Engine 1 is based at
// Harbor, and Ladder 2 at Hilltop.
pub data Department {
  olga: TestClient,
  ann: TestClient,
  bo: TestClient,
  ann_id: Text,
  bo_id: Text,
  harbor: Text,
  hilltop: Text,
  engine: Text,
  ladder: Text,
}

pub fn Department.new() -> Department {
  ((olga, _), (ann, ann_id), (bo, bo_id)) =
    (invited("olga", :officer), invited("ann"), invited("bo"))
  harbor = olga.send(Server.stations.add("Harbor"))
  hilltop = olga.send(Server.stations.add("Hilltop"))
  engine =
    olga.send(Server.vehicles.add(harbor, vehicles.Details { name: "Engine 1", kind: :engine }))
  ladder =
    olga.send(Server.vehicles.add(hilltop, vehicles.Details { name: "Ladder 2", kind: :ladder }))
  Department { olga, ann, bo, ann_id, bo_id, harbor, hilltop, engine, ladder }
}

pub fn Department.move(self, vehicle_id: Str, station_id: Str) {
  seen = Seen.of(@olga.send(Server.vehicles.one(vehicle_id)))
  @olga.send(Server.vehicles.move(seen, station_id))
}

// Has Olga add Reserve 9 at Hilltop, and returns its id.
pub fn Department.add_reserve(self) -> Text {
  @olga.send(Server.vehicles.add(@hilltop, vehicles.Details { name: "Reserve 9", kind: :engine }))
}

pub fn Department.service_seen(self, vehicle_id: Str) -> Seen<Int> {
  Seen.of(@olga.send(Server.vehicles.one(vehicle_id)).service_revision)
}

pub fn Department.take_out(self, id: Str, stand_in_id: Text?, reason: Reason = "Pump repair") {
  @olga.send(Server.service.take_out(id, @service_seen(id), reason, stand_in_id))
}

pub fn Department.set_stand_in(self, id: Str, stand_in_id: Text?) {
  @olga.send(Server.service.set_stand_in(id, @service_seen(id), stand_in_id))
}

pub fn Department.put_back(self, id: Str) {
  @olga.send(Server.service.put_back(id, @service_seen(id)))
}

// Has Bo report a problem with the station or the vehicle that has this id.
pub fn Department.report(
  self,
  subject_id: Str,
  title: Title,
  urgency: Urgency = :important,
) -> Text {
  is_station = subject_id == @harbor or subject_id == @hilltop
  subject: Subject = if is_station { :station(subject_id) } else { :vehicle(subject_id) }
  @bo.send(Server.problems.report(subject, problems.Report { title, details: "", urgency }))
}

// Has Bo mark a problem fixed.
pub fn Department.fix(self, problem_id: Str, revision: Int = 1) {
  @bo.send(Server.problems.mark_fixed(problem_id, Seen.of(revision), ""))
}

// Returns what the person is told when this call is refused.
pub fn refusal<T: Owned>(person: TestClient, call: ExportCall<T>) -> Text {
  _ = person.send(call) catch error { return error.message }
  "It wasn't refused."
}

// Opens a screen for just long enough to read it, so that it doesn't refresh all week.
pub fn glance(person: TestClient, address: Str, selector: Str) -> List<Text> {
  tab = person.open_tab(address)
  texts = tab.texts(css(selector))
  tab.close()
  texts
}

// Returns the moment this long after a scene begins, which is at 09:00 UTC on Monday, March 1.
pub fn scene_time(offset: Duration) -> Moment {
  (time.parse("2027-03-01T09:00:00Z") else panic("that's a valid time")) + offset
}

pub fn posting(station_id: Str, vehicle_id: Text?, starts: Duration, ends: Duration) -> Posting {
  Posting { station_id, vehicle_id, starts: scene_time(starts), ends: scene_time(ends) }
}

// Has Olga record a shift, and returns it as the roster shows it.
pub fn Department.assign(self, person_id: Str, wanted: Posting) -> roster.Shift {
  @olga.send(Server.roster.add([person_id], [wanted]))
  shifts = @olga.send(Server.roster.between(wanted.starts, wanted.ends))
  copy (shifts.max_by(shift => shift.id) else panic("it has just been added"))
}
