import test_tabs { css }
import server/scenarios
import ./helpers { invited }
import ./main { play }

with scenarios

test "an officer adds stations, but not the same one twice" with test_tabs {
  play(() => {
    tab = invited("olga", :officer).0.open_tab("/stations")
    for name in ["Harbor", "Hilltop", " harbor"] {
      tab.click("Add station")
      tab.type("Name", name)
      tab.click("Add")
    }

    expect tab.is_visible("There's already a station with that name.")
    tab.click("Cancel")
    expect tab.texts(css(".station h2")) == ["Harbor", "Hilltop"]
  })
}

test "only an officer can add or rename a station" with test_tabs {
  play(() => {
    ((olga, _), (ann, _)) = (invited("olga", :officer), invited("ann"))
    harbor = olga.send(Server.stations.add("Harbor"))
    expect not ann.open_tab("/stations").is_visible("Add station")
    expect ann.send(Server.stations.add("Hilltop")) fails e and e.kind is :forbidden
    renaming = Server.stations.rename(harbor, Edit.of("Harbor", "Docks"))
    expect ann.send(renaming) fails e and e.kind is :forbidden

    tab = olga.open_tab("/stations/{harbor}")
    tab.click("Rename")
    tab.type("Name", "Docks")
    tab.click("Save")
    expect tab.texts(css("h1")) == ["Docks"]
  })
}
