import tasks
import test_tabs { css }
import server/scenarios { kill, move_clock, start, wait }
import ./helpers { Department, invited, refusal, signed_in, while_signed_out }
import ./main { play }

with scenarios

// Returns each change as Bo is sent it, as in "olga: Pump repair, Reserve 9".
fn history_of(town: Department, id: Str) -> List<Text> {
  town.bo.send(Server.service.history(id)).map(change => {
    outage = change.outage else return "{change.author}: back"
    "{change.author}: {outage.reason}, {outage.stand_in?.name else "nothing"}"
  })
}

test "each change of service is added to a history that outlasts a restart" {
  play(() => {
    town = Department()
    reserve = town.add_reserve()
    town.take_out(town.engine, reserve)
    spare = town.bo.send(Server.vehicles.one(reserve))
    expect spare.stands_in_for?.name == "Engine 1" and spare.station == "Hilltop"
    town.set_stand_in(town.engine, town.ladder)
    expect town.bo.send(Server.vehicles.one(reserve)).stands_in_for is none
    town.set_stand_in(town.engine, none)
    town.fix(town.report(town.engine, "Pump out"))
    expect town.bo.send(Server.vehicles.one(town.engine)).outage?.reason == "Pump repair"
    signed_in("admin").send(Server.service.put_back(town.engine, Seen.of(3)))

    kill()
    start([])
    expect town.bo.send(Server.vehicles.list()).all(it => it.outage is none)
    expect history_of(town, town.engine) == [
      "olga: Pump repair, Reserve 9",
      "olga: Pump repair, Ladder 2",
      "olga: Pump repair, nothing",
      "Admin: back",
    ]
  })
}

test "a change of service that isn't allowed is refused with a reason, and saves nothing" {
  play(() => {
    town = Department()
    Department { olga, ann, engine, ladder, .. } = town
    (reserve, unchanged, once) = (town.add_reserve(), Seen.of(0), Seen.of(1))
    town.take_out(engine, reserve)
    for change in [
      Server.service.put_back(engine, once),
      Server.service.set_stand_in(engine, once, ladder),
      Server.service.take_out(ladder, unchanged, "Brakes", none),
    ] {
      expect ann.send(change) fails e and e.kind is :forbidden
    }

    for (stand_in_id, answer) in [
      (ladder, "Ladder 2 can't stand in for itself."),
      (engine, "Engine 1 is out of service."),
      (reserve, "Reserve 9 is already standing in for Engine 1."),
      (town.harbor, "There's no such vehicle."),
    ] {
      expect refusal(olga, Server.service.take_out(ladder, unchanged, "Brakes", stand_in_id))
        == answer
    }

    for (change, answer) in [
      (
        Server.service.take_out(reserve, unchanged, "Brakes", none),
        "Reserve 9 is standing in for Engine 1. Change that stand-in first.",
      ),
      (
        Server.service.take_out(engine, once, "Brakes", none),
        "Engine 1 is already out of service.",
      ),
      (Server.service.set_stand_in(engine, once, engine), "Engine 1 can't stand in for itself."),
      (Server.service.set_stand_in(engine, once, reserve), "That would change nothing."),
      (
        Server.service.set_stand_in(reserve, unchanged, ladder),
        "Reserve 9 is in service, so it has no stand-in.",
      ),
      (Server.service.put_back(ladder, unchanged), "Ladder 2 is already in service."),
    ] {
      expect refusal(olga, change) == answer
    }

    expect signed_in("admin").send(Server.service.take_out(engine, unchanged, "Pump", none)) fails e
      and e.code == "changed_elsewhere"
    expect [engine, ladder, reserve].map(id => history_of(town, id).size) == [1, 0, 0]
  })
}

expect Reason.of(" ") is none
expect Reason.of("é".repeat(120)) is not none and Reason.of("é".repeat(121)) is none

test "a change from a screen that's behind is refused, even if the service has changed back" {
  play(() => {
    town = Department()
    town.take_out(town.engine, none)
    seen = town.service_seen(town.engine)
    town.put_back(town.engine)
    town.take_out(town.engine, none)
    for late in [
      Server.service.put_back(town.engine, seen),
      Server.service.set_stand_in(town.engine, seen, town.ladder),
    ] {
      expect town.olga.send(late) fails e and e.code == "changed_elsewhere"
    }
  })
}

test "of officers who claim a spare or take it out at once, just one succeeds" {
  play(() => {
    town = Department()
    (reserve, officers) = (town.add_reserve(), [town.olga, signed_in("admin")])
    changes = [
      Server.service.take_out(town.engine, Seen.of(0), "Pump", reserve),
      Server.service.take_out(town.ladder, Seen.of(0), "Brakes", reserve),
      Server.service.take_out(reserve, Seen.of(0), "Seat", none),
    ]
    simulate(only: [], () => {
      _ = tasks.map_index(3, i => officers[i % 2].post_call(changes[i]))
    })

    expect town.bo.send(Server.vehicles.list()).count(it => it.outage is not none) == 1
  })
}

test "while the clock is set back, a stand-in isn't taken out for hours in which it was ridden" {
  play(() => {
    town = Department()
    town.take_out(town.engine, town.ladder)
    wait(2h)
    town.put_back(town.engine)
    move_clock(-1h)
    expect town.take_out(town.ladder, none) fails e
      and e.message.contains("clock has been set back")
    wait(1h + 1s)
    town.take_out(town.ladder, none)
  })
}

// ## Through the page

test "an officer takes a vehicle out, changes its stand-in and returns it, and everyone reads that"
    with test_tabs {
  play(() => {
    town = Department()
    reserve = town.add_reserve()
    (office, kitchen) =
      (town.olga.open_tab("/vehicles/{town.engine}"), town.bo.open_tab("/vehicles/{town.engine}"))
    office.click("Take out of service")
    office.type("Reason", " ")
    office.click("Take out")
    expect office.is_visible("Give a reason of up to 120 characters.")
    office.type("Reason", "Pump repair")
    office.type("Stand-in", "Reserve 9 (from Hilltop)")
    office.click("Take out")
    wait(1m)
    expect kitchen.texts(css("#service p > *, #service button"))
      == ["Out of service: Pump repair", "Reserve 9 is standing in."]
    expect town.bo.open_tab("/vehicles/{reserve}").texts(css("#service p"))
      == ["Standing in for Engine 1"]

    for stand_in in ["Ladder 2 (from Hilltop)", "None"] {
      office.click("Change stand-in")
      office.type("Stand-in", stand_in)
      office.click("Save")
      wait(1m)
    }

    expect kitchen.is_visible("It has no stand-in.")
    office.click("Return to service")
    wait(5s)
    expect kitchen.texts(css("#service p, #service button")) == ["In service"]
    expect kitchen.texts(css("#service-history li div > *")) == [
      "Returned to service",
      "olga · Mar 1, 2027, 9:03 AM",
      "Stand-in removed",
      "olga · Mar 1, 2027, 9:02 AM",
      "Stand-in changed to Ladder 2",
      "olga · Mar 1, 2027, 9:01 AM",
      "Taken out of service, with Reserve 9 standing in: Pump repair",
      "olga · Mar 1, 2027, 9:00 AM",
    ]
  })
}

test "a form for taking a vehicle out saves nothing once a colleague has done so" with test_tabs {
  play(() => {
    town = Department()
    tab = signed_in("admin").open_tab("/vehicles/{town.engine}")
    tab.click("Take out of service")
    tab.type("Reason", "Brakes")
    town.take_out(town.engine, town.ladder)
    wait(5s)
    tab.click("Take out")
    expect tab.has_text(css("dialog"), "Out of service: Pump repair")
    tab.click("Take out")
    expect tab.has_text(css("dialog"), "Engine 1 is already out of service.")
    expect history_of(town, town.engine) == ["olga: Pump repair, Ladder 2"]
  })
}

test "a colleague's change that comes while an officer's session has ended stops their form once"
    with test_tabs {
  play(() => {
    town = Department()
    reserve = town.add_reserve()
    is_out = each(true, false)
    if is_out { town.take_out(town.engine, none) }
    (opener, submit) = if is_out {
      ("Change stand-in", "Save")
    } else {
      ("Take out of service", "Take out")
    }

    tab = invited("cy", :officer).0.open_tab("/vehicles/{town.engine}")
    tab.click(opener)
    if not is_out { tab.type("Reason", "Pump repair") }
    tab.type("Stand-in", reserve)
    while_signed_out(tab, "cy", () => {
      if is_out {
        town.set_stand_in(town.engine, town.ladder)
      } else {
        town.take_out(town.engine, none)
        town.put_back(town.engine)
      }
    })

    tab.click(submit)
    expect history_of(town, town.engine).size == 2 and tab.has_text(css(".form-error"), "changed")
    tab.click(submit)
    expect history_of(town, town.engine)[2] == "cy: Pump repair, Reserve 9"
  })
}

test "a return to service that a colleague's change passes is stopped once" with test_tabs {
  play(() => {
    town = Department()
    town.take_out(town.engine, none)
    tab = town.olga.open_tab("/vehicles/{town.engine}")
    tab.set_network(:late_request(3s))
    tab.click("Return to service")
    town.set_stand_in(town.engine, town.ladder)
    wait(10s)
    expect tab.has_text(css("#notices"), "changed since you saw it")
    expect tab.texts(css("#service p > *"))
      == ["Out of service: Pump repair", "Ladder 2 is standing in."]
    tab.click("Return to service")
    expect tab.texts(css("#service p")) == ["In service"]
  })
}

test "only free vehicles are offered, and one that's taken after it was picked is refused"
    with test_tabs {
  play(() => {
    town = Department()
    reserve = town.add_reserve()
    tab = town.olga.open_tab("/vehicles/{town.engine}")
    tab.click("Take out of service")
    expect tab.texts(css("option"))
      == ["None", "Ladder 2 (from Hilltop)", "Reserve 9 (from Hilltop)"]
    tab.type("Reason", "Pump repair")
    tab.type("Stand-in", reserve)
    town.take_out(town.ladder, reserve)
    wait(5s)
    expect tab.texts(css("option")) == ["None", "Reserve 9 (from Hilltop)"]
    tab.click("Take out")
    expect tab.has_text(css("dialog"), "Reserve 9 is already standing in for Ladder 2.")
  })
}

test "the lists and the roster's picker mark service, and a vehicle that's out is never all clear"
    with test_tabs {
  play(() => {
    town = Department()
    town.take_out(town.engine, town.add_reserve())
    tab = town.olga.open_tab("/stations")
    expect tab.texts(css(".station a, .station .badge, .station .status")) == [
      "Harbor", "All clear", "Engine 1", "Out of service",
      "Hilltop", "All clear", "Ladder 2", "All clear",
      "Reserve 9", "Standing in for Engine 1", "All clear",
    ]
    _ = town.report(town.engine, "Pump out")
    wait(5s)
    expect tab.texts(css(".badge"))[..2] == ["Out of service", "1 open"]

    tab.click("Roster")
    tab.click("Add a crew to Harbor")
    expect tab.texts(css("[name=vehicle_id] option")) == [
      "Engine 1 · Out of service",
      "Ladder 2 (from Hilltop)",
      "Reserve 9 (from Hilltop) · Standing in for Engine 1",
      "None (station duties)",
    ]
  })
}
