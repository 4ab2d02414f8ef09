// The officers' forms for the roster.
import editing { Draft }
import text_search
import time
import widgets/combobox
import ../../share/postings { Posting }
import ../../src/people { Person }
import ../../src/roster { Crew, Series, Shift }
import ../../src/stations { Station }
import ../../src/vehicles { Vehicle }
import ./forms { Field, FormButtons, FormDialog }
import ./times

type ShiftCount = Int where 1 <= it <= 60, "Enter a number from 1 to 60."
type DaysApart = Int where 1 <= it <= 28, "Enter a number from 1 to 28."

// Text in People that hasn't been picked would be left off the crew, so the form refuses it.
type Unpicked = Text where it.is_blank(), "Pick this name from the list, or clear it."

const usual_start_hour = 7

pub view NewCrewDialog(station: Station, day: time.Date, on.close) {
  live fleet = Server.vehicles.list()

  // The form waits for the vehicles, since one of them is its default.
  if @fleet is some(fleet) {
    <FormDialog title="New crew at {station.name}" on.close={on.close()}>
      <NewCrewForm station_id={station.id} day={day} fleet={fleet} on.close={on.close()}/>
    </FormDialog>
  }
}

view NewCrewForm(station_id: Text, day: time.Date, fleet: List<Vehicle>, on.close) {
  live usual_start = times.at_hour(day, usual_start_hour)

  // If this followed the fleet, a colleague's move would change the vehicle in an open form.
  var usual_vehicle = fleet.first_where(it => it.station_id == station_id)?.id else ""
  var is_repeated = false

  fn save(
    _unpicked: Unpicked,
    crew: Crew,
    first: Posting,
    count: ShiftCount = 1,
    days_apart: DaysApart = 1,
  ) {
    await Server.roster.add(crew, repeated(first, count, days_apart))
    on.close()
  }

  // allow(unchecked-edit): this only suggests a vehicle and hours for new shifts.
  <form key={"{station_id} {day}"} on.submit={await save(form)}>
    <input type="hidden" name="station_id" value={station_id}/>
    <CrewPicker/>
    <label>
      "Vehicle"
      <select name="vehicle_id" value={@usual_vehicle}>
        <VehicleOptions fleet={fleet} station_id={station_id}/>
      </select>
    </label>
    <div class="field-pair">
      <Field label="Starts" name="starts" type="datetime-local" value={@usual_start} required/>
      <Field
        label="Ends"
        name="ends"
        type="datetime-local"
        value={times.days_later(@usual_start, 1)}
        required
      />
    </div>
    <label><input type="checkbox" checked={edit @is_repeated}/> "Repeat as a rotation"</label>
    if @is_repeated {
      <div class="field-pair">
        <Field
          label="Days from one start to the next"
          name="days_apart"
          type="number"
          value="3"
          required
        />
        <Field label="Shifts in all" name="count" type="number" value="10" required/>
      </div>
    }
    <FormButtons submit="Add" on.cancel={on.close()}/>
  </form>
}

fn repeated(first: Posting, count: ShiftCount, days_apart: DaysApart) -> Series {
  List.filled_by(count, i => Posting {
    ..first,
    starts: times.days_later(first.starts, i * days_apart),
    ends: times.days_later(first.ends, i * days_apart),
  })
}

view CrewPicker() {
  var chosen: List<combobox.Option> = []
  var typed = ""
  live everyone = Server.people.list()
  live matches = @everyone.map(
    all => all
      .filter(person => not person.is_disabled and text_search.contains(person.name, @typed))
      .map(person => combobox.Option { value: person.id, label: label_for(person) })
  )

  <fieldset class="crew-picker" name="unpicked">
    <label for="crew">"People"</label>
    <combobox.MultiSelect
      id="crew"
      name="crew"
      placeholder="Type a name"
      chosen={@chosen}
      options={@matches}
      on.search={@typed = value}
      on.change={@chosen = value}
    />
    <input type="hidden" name="unpicked" value={@typed}/>
  </fieldset>
}

fn label_for(person: Person) -> Text {
  if person.has_namesake { "{person.name} ({person.email})" } else { person.name }
}

pub view EditShiftDialog(shift: Shift, on.close) {
  live all_stations = Server.stations.list()
  live fleet = Server.vehicles.list()
  var draft = Draft.of(shift.posting)

  if @all_stations is some(all_stations) and @fleet is some(fleet) {
    <FormDialog title="{shift.person}'s shift" on.close={on.close()}>
      <form
        edits={edit @draft}
        key={shift.id}
        on.submit={
          await Server.roster.update(shift.id, form)
          on.close()
        }
      >
        <label>
          "Station"
          <select value={edit @draft.station_id}>
            for station in all_stations { <option value={station.id}>{station.name}</option> }
          </select>
        </label>
        <label>
          "Vehicle"
          <select value={edit @draft.vehicle_id}>
            <VehicleOptions fleet={fleet} station_id={@draft.station_id.text()}/>
          </select>
        </label>
        <div class="field-pair">
          <Field label="Starts" type="datetime-local" value={edit @draft.starts} required/>
          <Field label="Ends" type="datetime-local" value={edit @draft.ends} required/>
        </div>
        <small class="muted">
          "For a swap partway through, end this shift early and add another."
        </small>
        <FormButtons submit="Save" on.cancel={on.close()}/>
      </form>
    </FormDialog>
  }
}

// The station's own vehicles come first.
view VehicleOptions(fleet: List<Vehicle>, station_id: Str) {
  for vehicle in fleet.sorted_by(it => it.station_id != station_id) {
    base = if vehicle.station_id == station_id { "" } else { " (from {vehicle.station})" }
    <option value={vehicle.id}>"{vehicle.details.name}{base}{service_mark(vehicle)}"</option>
  }
  <option value="">"None (station duties)"</option>
}

fn service_mark(vehicle: Vehicle) -> Text {
  if vehicle.outage is not none { return " · Out of service" }
  covered = vehicle.stands_in_for else return ""
  " · Standing in for {covered.name}"
}
