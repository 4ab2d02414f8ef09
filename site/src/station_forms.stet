// The officers' forms for stations.
import editing { Draft }
import ../../src/stations { Station }
import ./forms { Field, FormButtons, FormDialog }

pub view NewStationDialog(on.close) {
  <FormDialog title="Add a station" on.close={on.close()}>
    <form
      on.submit={
        _ = await Server.stations.add(form)
        on.close()
      }
    >
      <Field
        label="Name"
        name="name"
        placeholder="Station 4, Riverside"
        required
        autocomplete="off"
      />
      <FormButtons submit="Add" on.cancel={on.close()}/>
    </form>
  </FormDialog>
}

pub view RenameStationDialog(station: Station, on.close) {
  var draft = Draft.of(station.name)

  <FormDialog title="Rename this station" on.close={on.close()}>
    <form
      edits={edit @draft}
      key={station.id}
      on.submit={
        await Server.stations.rename(station.id, form)
        on.close()
      }
    >
      <Field label="Name" value={edit @draft} required autocomplete="off"/>
      <FormButtons submit="Save" on.cancel={on.close()}/>
    </form>
  </FormDialog>
}
