// One vehicle's service and log.
import calls
import icons { Icon }
import locale
import widgets/menus
import ../../src/account
import ../../src/problems
import ../../src/service
import ../../src/stations
import ../../src/vehicles
import ./layout { Shell }
import ./logbook { LogbookSections }
import ./report_button { ReportButton }
import ./service_panel { ServiceHistory, ServicePanel }
import ./vehicle_forms { EditVehicleDialog }

view VehicleScreen(id: Text, before: Text? = none) at "/vehicles/{id}" in Shell {
  live vehicle = await Server.vehicles.one(id)
  live fleet = await Server.vehicles.list()
  live all_stations = await Server.stations.list()
  live log = await Server.problems.logbook(:vehicle(id), before)
  live service_changes = await Server.service.history(id)
  live is_officer = await Server.account.is_officer()

  // This is for a button with no form, so it needn't be `stopping_once`. stopping.stet says why.
  live decision = calls.deciding_on(@vehicle)
  var is_editing = false

  <title>{@vehicle.details.name}</title>
  <header>
    <hgroup>
      <h1>{@vehicle.details.name}</h1>
      <p>
        "{@vehicle.details.kind.label} · Based at "
        <a href="/stations/{@vehicle.station_id}">{@vehicle.station}</a>
        if @vehicle.last_move is some(move) {
          " · Moved from {move.from_station} on {locale.moment_date(move.at)}"
        }
      </p>
    </hgroup>
    if @is_officer {
      <button class="ghost" on.click={@is_editing = true}><Icon name={icons.pencil}/>"Edit"</button>
      <menus.Menu class="ghost" disabled={@all_stations.size < 2}>
        view label() { <Icon name={icons.arrow_right_left}/>"Move to" }
        for station in @all_stations if station.id != @vehicle.station_id {
          <menus.MenuItem on.click={await Server.vehicles.move(@decision.seen, station.id)}>
            {station.name}
          </menus.MenuItem>
        }
      </menus.Menu>
    }
    <ReportButton class="primary" subject={:vehicle(id)} subject_name={@vehicle.details.name}/>
  </header>
  <ServicePanel vehicle={@vehicle} fleet={@fleet} is_officer={@is_officer}/>
  <LogbookSections logbook={@log} is_first_page={before is none}/>
  <ServiceHistory changes={@service_changes}/>
  if @is_editing {
    <EditVehicleDialog vehicle={@vehicle} on.close={@is_editing = false}/>
  }
}
