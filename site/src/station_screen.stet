// One station's log.
import icons { Icon }
import ../../src/account
import ../../src/stations
import ./layout { Shell }
import ./station_forms { RenameStationDialog }

view StationScreen(id: Text) at "/stations/{id}" in Shell {
  live station = await Server.stations.one(id)
  live is_officer = await Server.account.is_officer()
  var is_renaming = false

  <title>{@station.name}</title>
  <header>
    <hgroup><h1>{@station.name}</h1><p>"The building, its grounds and its equipment"</p></hgroup>
    if @is_officer {
      <button class="ghost" on.click={@is_renaming = true}>
        <Icon name={icons.pencil}/>"Rename"
      </button>
    }
  </header>
  if @is_renaming {
    <RenameStationDialog station={@station} on.close={@is_renaming = false}/>
  }
}
