// The officers' forms for vehicles.
import editing { Draft }
import ../../share/vocabulary { VehicleKind }
import ../../src/stations { Station }
import ../../src/vehicles { Vehicle }
import ./forms { Field, FormButtons, FormDialog }

pub view NewVehicleDialog(station: Station, on.close) {
  <FormDialog title="New vehicle at {station.name}" on.close={on.close()}>
    <form
      on.submit={
        _ = await Server.vehicles.add(station.id, form)
        on.close()
      }
    >
      <Field label="Call sign" name="name" placeholder="Engine 4" required autocomplete="off"/>
      <label>"Kind" <select name="kind"><KindOptions/></select></label>
      <FormButtons submit="Add" on.cancel={on.close()}/>
    </form>
  </FormDialog>
}

pub view EditVehicleDialog(vehicle: Vehicle, on.close) {
  var draft = Draft.of(vehicle.details)

  <FormDialog title="Edit this vehicle" on.close={on.close()}>
    <form
      edits={edit @draft}
      key={vehicle.id}
      on.submit={
        await Server.vehicles.update(vehicle.id, form)
        on.close()
      }
    >
      <Field label="Call sign" value={edit @draft.name} required autocomplete="off"/>
      <label>"Kind" <select value={edit @draft.kind}><KindOptions/></select></label>
      <FormButtons submit="Save" on.cancel={on.close()}/>
    </form>
  </FormDialog>
}

view KindOptions() {
  for kind in VehicleKind.all { <option value={kind.name}>{kind.label}</option> }
}
