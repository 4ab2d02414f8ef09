// The rows that the server saves. state.stet has their tables and their rules.
import unicode
import server/store
import ../share/vocabulary { Name, VehicleKind }

pub data Station { name: Name }
pub data StationIndexes { name: store.Index<Text> }

pub StationIndexes is store.Indexes<Text, Station> {
  fn add_keys(edit self, _id: Text, station: Station) {
    @name.add_unique(unicode.name_key(station.name))
  }
}

pub data Move { from_station_id: Text, at: Moment }
pub data Vehicle { name: Name, kind: VehicleKind, station_id: Text, last_move: Move? = none }
pub data VehicleIndexes { name: store.Index<Text> }

pub VehicleIndexes is store.Indexes<Text, Vehicle> {
  fn add_keys(edit self, _id: Text, vehicle: Vehicle) {
    @name.add_unique(unicode.name_key(vehicle.name))
  }
}
