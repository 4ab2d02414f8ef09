// Every station at a glance.
import icons { Icon }
import ../../src/account
import ../../src/stations
import ./layout { Shell }
import ./station_forms { NewStationDialog }

view StationsScreen() at "/" in Shell {
  live all = await Server.stations.list()
  live is_officer = await Server.account.is_officer()
  var is_adding = false

  <title>"Stations"</title>
  <header>
    <h1>"Stations"</h1>
    if @is_officer {
      <button class="primary" on.click={@is_adding = true}>
        <Icon name={icons.plus}/>"Add station"
      </button>
    }
  </header>
  if @all.is_empty() {
    <p class="empty">"There are no stations yet. An officer adds them here."</p>
  }
  for station in @all {
    <article class="card station"><h2>{station.name}</h2></article>
  }
  if @is_adding { <NewStationDialog on.close={@is_adding = false}/> }
}
