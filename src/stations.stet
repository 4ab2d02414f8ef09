// The department's stations.
import calls { Edit }
import server/backend { Staff, Tx, User }
import ../share/vocabulary { Name }
import ./records
import ./spelling
import ./state { State }

pub data Station { key id: Text, name: Name }

// Gives the stations in the order that they were added.
export query list(_user: User, db: State) -> List<Station> {
  db.stations.all().map(row => Station { id: row.key(), name: row.value().name })
}

export query one(_user: User, db: State, id: Text) -> Station {
  Station { id, name: db.station(id).name }
}

export mutation add(_: Staff, edit db: State, edit tx: Tx, name: Name) -> Text {
  id = tx.new_id()
  check_name_is_free(db, id, name)
  db.stations.insert(id, records.Station { name })
  id
}

export mutation rename(_: Staff, edit db: State, id: Text, change: Edit<Name>) -> Name {
  name = change.over(db.station(id).name)
  check_name_is_free(db, id, name)
  db.stations.put(id, records.Station { name })
  name
}

fn check_name_is_free(db: State, id: Str, name: Str) {
  namesakes = db.stations.all_with_key(it => it.name, spelling.key_of(name)).keys()
  if namesakes.any(other_id => other_id != id) {
    fail calls.invalid("There's already a station with that name.")
  }
}
