// The officers' forms for stations.
import ../../src/stations
import ./forms { Field, FormButtons, FormDialog }

pub view NewStationDialog(on.close) {
  <FormDialog title="Add a station" on.close={on.close()}>
    <form
      on.submit={
        _ = await Server.stations.add(form)
        on.close()
      }
    >
      <Field
        label="Name"
        name="name"
        placeholder="Station 4, Riverside"
        required
        autocomplete="off"
      />
      <FormButtons submit="Add" on.cancel={on.close()}/>
    </form>
  </FormDialog>
}
