// The rows that the server saves. state.stet has their tables and their rules.
import unicode
import server/store
import ../share/vocabulary { Name }

pub data Station { name: Name }
pub data StationIndexes { name: store.Index<Text> }

pub StationIndexes is store.Indexes<Text, Station> {
  fn add_keys(edit self, _id: Text, station: Station) {
    @name.add_unique(unicode.name_key(station.name))
  }
}
