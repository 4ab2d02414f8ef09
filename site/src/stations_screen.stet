// Every station at a glance.
import icons { Icon }
import ../../src/account
import ../../src/problems { Tally }
import ../../src/stations { Station }
import ../../src/vehicles { Vehicle }
import ./layout { Shell }
import ./station_forms { NewStationDialog }
import ./symbols { SubjectIcon }
import ./vehicle_forms { NewVehicleDialog }

view StationsScreen() at "/stations" in Shell {
  live all = await Server.stations.list()
  live fleet = await Server.vehicles.list()
  live tallies = await Server.problems.tallies()
  live is_officer = await Server.account.is_officer()
  var is_adding = false

  <title>"Stations"</title>
  <header>
    <hgroup>
      <h1>"Stations"</h1>
      <p>"Open a station or a vehicle to read its log, or to report a problem."</p>
    </hgroup>
    if @is_officer {
      <button class="primary" on.click={@is_adding = true}>
        <Icon name={icons.plus}/>"Add station"
      </button>
    }
  </header>
  if @all.is_empty() {
    <p class="empty">"There are no stations yet. An officer adds them here."</p>
  }
  <div class="station-grid">
    for station in @all {
      <StationCard
        station={station}
        based_here={@fleet.filter(vehicle => vehicle.station_id == station.id)}
        tallies={@tallies}
        is_officer={@is_officer}
      />
    }
  </div>
  if @is_adding { <NewStationDialog on.close={@is_adding = false}/> }
}

view StationCard(
  station: Station,
  based_here: List<Vehicle>,
  tallies: List<Tally>,
  is_officer: Bool,
) {
  var is_adding = false

  <article class="card station">
    <div class="log-link">
      <SubjectIcon kind={none}/>
      <h2><a href="/stations/{station.id}">{station.name}</a></h2>
      <OpenProblems tallies={tallies} subject_id={station.id}/>
    </div>
    for vehicle in based_here { <VehicleLink vehicle={vehicle} tallies={tallies}/> }
    if based_here.is_empty() { <p class="muted">"No vehicles are based here."</p> }
    if is_officer {
      <button
        class="ghost small"
        aria-label="Add a vehicle to {station.name}"
        on.click={@is_adding = true}
      >
        <Icon name={icons.plus}/>"Add a vehicle"
      </button>
    }
  </article>
  if @is_adding {
    <NewVehicleDialog station={station} on.close={@is_adding = false}/>
  }
}

view VehicleLink(vehicle: Vehicle, tallies: List<Tally>) {
  <div class="log-link">
    <SubjectIcon kind={vehicle.details.kind}/>
    <div class="cell">
      <a href="/vehicles/{vehicle.id}">{vehicle.details.name}</a>
      if vehicle.outage is not none { <span class="badge danger">"Out of service"</span> }
      if vehicle.stands_in_for is some(covered) {
        <span class="badge warning">"Standing in for {covered.name}"</span>
      }
    </div>
    <OpenProblems tallies={tallies} subject_id={vehicle.id} is_out={vehicle.outage is not none}/>
  </div>
}

view OpenProblems(tallies: List<Tally>, subject_id: Str, is_out: Bool = false) {
  tally = tallies.first_where(it => it.subject_id == subject_id) else return

  <span class="tally">
    if tally.safety > 0 { <span class="badge danger">"{tally.safety} safety"</span> }
    if tally.open > 0 {
      <span class="badge">"{tally.open} open"</span>
    } else if not is_out {
      <span class="status success">"All clear"</span>
    }
  </span>
}
