// One station's log.
import icons { Icon }
import ../../src/account
import ../../src/problems
import ../../src/stations
import ./layout { Shell }
import ./logbook { LogbookSections }
import ./report_button { ReportButton }
import ./station_forms { RenameStationDialog }

view StationScreen(id: Text, before: Text? = none) at "/stations/{id}" in Shell {
  live station = await Server.stations.one(id)
  live log = await Server.problems.logbook(:station(id), before)
  live is_officer = await Server.account.is_officer()
  var is_renaming = false

  <title>{@station.name}</title>
  <header>
    <hgroup><h1>{@station.name}</h1><p>"The building, its grounds and its equipment"</p></hgroup>
    if @is_officer {
      <button class="ghost" on.click={@is_renaming = true}>
        <Icon name={icons.pencil}/>"Rename"
      </button>
    }
    <ReportButton class="primary" subject={:station(id)} subject_name={@station.name}/>
  </header>
  <LogbookSections logbook={@log} is_first_page={before is none}/>
  if @is_renaming {
    <RenameStationDialog station={@station} on.close={@is_renaming = false}/>
  }
}
