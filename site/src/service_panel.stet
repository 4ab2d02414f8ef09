// A vehicle's service, on its page: how it stands, the officers' forms, and the history.
import calls
import icons { Icon }
import locale
import ../../share/vocabulary { Reason }
import ../../src/service { Change }
import ../../src/vehicles { Link, Vehicle }
import ./forms { Field, FormButtons, FormDialog }
import ./stopping { stopping_once }

type ServiceForm = take_out | stand_in

pub view ServicePanel(vehicle: Vehicle, fleet: List<Vehicle>, is_officer: Bool) {
  // This is for a button with no form, so it needn't be `stopping_once`. stopping.stet says why.
  live decision = calls.deciding_on(vehicle.service_revision)
  var open_form: ServiceForm? = none

  <div id="service" class="service" class.out={vehicle.outage is not none}>
    <Standing vehicle={vehicle}/>
    if is_officer and vehicle.outage is none {
      <button on.click={@open_form = :take_out}>
        <Icon name={icons.ban}/>"Take out of service"
      </button>
    } else if is_officer {
      <button on.click={@open_form = :stand_in}>"Change stand-in"</button>
      <button on.click={await Server.service.put_back(vehicle.id, @decision.seen)}>
        "Return to service"
      </button>
    }
  </div>
  if @open_form is some(kind) {
    <ServiceDialog kind={kind} vehicle={vehicle} fleet={fleet} on.close={@open_form = none}/>
  }
}

view ServiceDialog(kind: ServiceForm, vehicle: Vehicle, fleet: List<Vehicle>, on.close) {
  live stop = stopping_once(vehicle.service_revision)

  fn take_out(reason: Reason, stand_in_id: Text?) {
    await @stop.send(seen => await Server.service.take_out(vehicle.id, seen, reason, stand_in_id))
    on.close()
  }

  fn set_stand_in(stand_in_id: Text?) {
    await @stop.send(seen => await Server.service.set_stand_in(vehicle.id, seen, stand_in_id))
    on.close()
  }

  if kind is :take_out {
    <FormDialog title="Take {vehicle.details.name} out of service" on.close={on.close()}>
      <Standing vehicle={vehicle}/>
      // allow(unchecked-edit): the call takes a Seen, which a colleague's change stops.
      <form key={vehicle.id} on.submit={await take_out(form)}>
        <Field label="Reason" name="reason" placeholder="Pump repair" required autocomplete="off"/>
        <StandInPicker vehicle={vehicle} fleet={fleet}/>
        <FormButtons submit="Take out" on.cancel={on.close()}/>
      </form>
    </FormDialog>
  } else {
    <FormDialog title="Stand-in for {vehicle.details.name}" on.close={on.close()}>
      <Standing vehicle={vehicle}/>
      // allow(unchecked-edit): the call takes a Seen, which a colleague's change stops.
      <form key={vehicle.id} on.submit={await set_stand_in(form)}>
        <StandInPicker vehicle={vehicle} fleet={fleet}/>
        <FormButtons submit="Save" on.cancel={on.close()}/>
      </form>
    </FormDialog>
  }
}

// A dialog repeats this, since it covers the panel while a colleague may be changing it.
view Standing(vehicle: Vehicle) {
  <p class="standing">
    if vehicle.outage is some(outage) {
      <strong>"Out of service: {outage.reason}"</strong>
      <span>
        if outage.stand_in is some(stand_in) {
          <VehicleLink link={stand_in}/> " is standing in."
        } else {
          "It has no stand-in."
        }
      </span>
    } else if vehicle.stands_in_for is some(covered) {
      <strong>"Standing in for " <VehicleLink link={covered}/></strong>
    } else {
      <strong>"In service"</strong>
    }
  </p>
}

view VehicleLink(link: Link) { <a href="/vehicles/{link.id}">{link.name}</a> }

view StandInPicker(vehicle: Vehicle, fleet: List<Vehicle>) {
  var chosen = vehicle.outage?.stand_in?.id else ""

  // The choice stays on offer if a colleague takes it, so that saving is refused, and doesn't
  // quietly leave the crews with nothing.
  live choices = fleet.filter(other => {
    other.id == @chosen
      or (other.id != vehicle.id and other.outage is none and other.stands_in_for is none)
  })

  <label>
    "Stand-in"
    <select name="stand_in_id" value={edit @chosen}>
      <option value="">"None"</option>
      for other in @choices {
        <option value={other.id}>"{other.details.name} (from {other.station})"</option>
      }
    </select>
  </label>
}

pub view ServiceHistory(changes: List<Change>) {
  if changes.is_empty() { return }
  <section id="service-history" class="problems">
    <h2>"Service history"</h2>
    <ul class="list">
      for i in reverse 0..changes.size key i {
        change = changes[i]
        <li>
          <div>
            <span>{describe(change, was_out: i > 0 and changes[i - 1].outage is not none)}</span>
            <small>"{change.author} · {locale.date_time(change.at)}"</small>
          </div>
        </li>
      }
    </ul>
  </section>
}

fn describe(change: Change, was_out: Bool) -> Text {
  outage = change.outage else return "Returned to service"
  match (was_out, outage.stand_in) {
    (false, some(stand_in)) =>
      "Taken out of service, with {stand_in.name} standing in: {outage.reason}"
    (false, none) => "Taken out of service, with no stand-in: {outage.reason}"
    (true, some(stand_in)) => "Stand-in changed to {stand_in.name}"
    (true, none) => "Stand-in removed"
  }
}
