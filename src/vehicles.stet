// The department's vehicles, each of which is based at one station at a time.
import calls { Edit, Seen }
import server/backend { Staff, Tx, User }
import ../share/vocabulary { Name, VehicleKind }
import ./records
import ./spelling
import ./state { State }

pub data Details { name: Name, kind: VehicleKind }
pub data Move { from_station: Text, at: Moment }

pub data Link { id: Text, name: Text }
pub data Outage { reason: Text, stand_in: Link? }

// `service_revision` is how many times its service has changed.
pub data Vehicle {
  key id: Text,
  details: Details,
  station_id: Text,
  station: Text,
  last_move: Move?,
  outage: Outage?,
  stands_in_for: Link?,
  service_revision: Int,
}

pub fn shown(db: State, id: Str) -> Vehicle {
  saved = db.vehicle(id)
  Vehicle {
    id,
    details: Details { name: saved.name, kind: saved.kind },
    station_id: saved.station_id,
    station: db.station(saved.station_id).name,
    last_move: saved.last_move.map(last => Move {
      from_station: db.station(last.from_station_id).name,
      at: last.at,
    }),
    outage: db.outage_of(id).map(outage => shown_outage(db, outage)),
    stands_in_for: db.covered_by(id).map(covered_id => link_to(db, covered_id)),
    service_revision: db.service.read(id, log => log.changes.size) else 0,
  }
}

pub fn shown_outage(db: State, saved: records.Outage) -> Outage {
  Outage { reason: saved.reason, stand_in: saved.stand_in_id.map(id => link_to(db, id)) }
}

fn link_to(db: State, id: Str) -> Link { Link { id, name: db.vehicle(id).name } }

// Gives the vehicles in the order that they were added.
export query list(_user: User, db: State) -> List<Vehicle> {
  db.vehicles.all().keys().map(id => shown(db, id))
}

export query one(_user: User, db: State, id: Text) -> Vehicle { shown(db, id) }

export mutation add(
  _: Staff,
  edit db: State,
  edit tx: Tx,
  station_id: Text,
  details: Details,
) -> Text {
  _ = db.station(station_id)
  id = tx.new_id()
  check_name_is_free(db, id, details.name)
  db.vehicles.insert(id, records.Vehicle { name: details.name, kind: details.kind, station_id })
  id
}

export mutation update(_: Staff, edit db: State, id: Text, change: Edit<Details>) -> Details {
  details = change.over(shown(db, id).details)
  check_name_is_free(db, id, details.name)
  db.vehicles.put(id, records.Vehicle { ..db.vehicle(id), name: details.name, kind: details.kind })
  details
}

// A problem names its vehicle and not that vehicle's station, so nothing else has to move.
export mutation move(_: Staff, edit db: State, edit tx: Tx, seen: Seen<Vehicle>, station_id: Text) {
  id = seen.value.id
  saved = db.vehicle(id)
  seen.check_unchanged(shown(db, id))
  destination = db.station(station_id)
  if station_id == saved.station_id {
    fail calls.invalid("{saved.name} is already at {destination.name}.")
  }

  last_move = records.Move { from_station_id: saved.station_id, at: tx.now }
  db.vehicles.put(id, records.Vehicle { ..saved, station_id, last_move })
}

fn check_name_is_free(db: State, id: Str, name: Str) {
  namesakes = db.vehicles.all_with_key(it => it.name, spelling.key_of(name)).keys()
  if namesakes.any(other_id => other_id != id) {
    fail calls.invalid("There's already a vehicle with that call sign.")
  }
}
