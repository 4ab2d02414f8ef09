import test_tabs { css }
import server/scenarios
import ./helpers { Department, refusal }
import ./main { play }

with scenarios

test "an officer adds a vehicle, renames it and moves it to another station" with test_tabs {
  play(() => {
    tab = Department().olga.open_tab("/stations")
    tab.click("Add a vehicle to Harbor")
    tab.type("Call sign", "engine 1")
    tab.click("Add")
    expect tab.is_visible("There's already a vehicle with that call sign.")
    tab.type("Call sign", "Medic 3")
    tab.type("Kind", "Ambulance")
    tab.click("Add")

    tab.click("Medic 3")
    tab.click("Edit")
    tab.type("Call sign", "Medic 30")
    tab.click("Save")
    tab.click("Move to")
    tab.click("Hilltop")
    expect tab.texts(css("hgroup p"))
      == ["Ambulance · Based at Hilltop · Moved from Harbor on Mar 1, 2027"]

    tab.click("Stations")
    expect tab.texts(css(".station a")) == ["Harbor", "Engine 1", "Hilltop", "Ladder 2", "Medic 30"]
  })
}

test "a vehicle isn't moved by a firefighter, to nowhere, or from a screen that's behind"
    with test_tabs {
  play(() => {
    town = Department()
    seen = Seen.of(town.olga.send(Server.vehicles.one(town.engine)))
    moving = Server.vehicles.move(seen, town.hilltop)
    expect not town.ann.open_tab("/vehicles/{town.engine}").is_visible("Move to")
    expect town.ann.send(moving) fails e and e.kind is :forbidden
    expect town.olga.send(Server.vehicles.move(seen, "nowhere")) fails e
      and e.message == "There's no such station."
    town.olga.send(moving)
    expect town.olga.send(Server.vehicles.move(seen, town.harbor)) fails e
      and e.code == "changed_elsewhere"
  })
}

test "a second space doesn't make another call sign" {
  play(() => {
    town = Department()
    adding = Server.vehicles.add(town.hilltop, Details { name: "Engine  1", kind: :engine })
    expect refusal(town.olga, adding) == "There's already a vehicle with that call sign."
  })
}

test "a ladder truck has an icon of its own, as large as the others" with test_tabs {
  play(() => {
    tab = Department().ann.open_tab("/stations")
    expect tab.count(css(".ladder-truck")) == 1
    expect tab.bounding_boxes(css(".log-link > svg"))
      .all(box => box.width == tab.bounding_box(css(".ladder-truck")).width)
  })
}
