import tasks
import server/scenarios { kill, move_clock, start, wait }
import ./account { signed_in }
import ./helpers { Department, refusal }
import ./main { play }

with scenarios

// Returns each change as Bo is sent it, as in "olga: Pump repair, Reserve 9".
fn history_of(town: Department, id: Str) -> List<Text> {
  town.bo.send(Server.service.history(id)).map(change => {
    outage = change.outage else return "{change.author}: back"
    "{change.author}: {outage.reason}, {outage.stand_in?.name else "nothing"}"
  })
}

test "each change of service is added to a history that outlasts a restart" {
  play(() => {
    town = Department()
    reserve = town.add_reserve()
    town.take_out(town.engine, reserve)
    spare = town.bo.send(Server.vehicles.one(reserve))
    expect spare.stands_in_for?.name == "Engine 1" and spare.station == "Hilltop"
    town.set_stand_in(town.engine, town.ladder)
    expect town.bo.send(Server.vehicles.one(reserve)).stands_in_for is none
    town.set_stand_in(town.engine, none)
    town.fix(town.report(town.engine, "Pump out"))
    expect town.bo.send(Server.vehicles.one(town.engine)).outage?.reason == "Pump repair"
    signed_in("admin").send(Server.service.put_back(town.engine, Seen.of(3)))

    kill()
    start([])
    expect town.bo.send(Server.vehicles.list()).all(it => it.outage is none)
    expect history_of(town, town.engine) == [
      "olga: Pump repair, Reserve 9",
      "olga: Pump repair, Ladder 2",
      "olga: Pump repair, nothing",
      "Admin: back",
    ]
  })
}

test "a change of service that isn't allowed is refused with a reason, and saves nothing" {
  play(() => {
    town = Department()
    Department { olga, ann, engine, ladder, .. } = town
    (reserve, unchanged, once) = (town.add_reserve(), Seen.of(0), Seen.of(1))
    town.take_out(engine, reserve)
    for change in [
      Server.service.put_back(engine, once),
      Server.service.set_stand_in(engine, once, ladder),
      Server.service.take_out(ladder, unchanged, "Brakes", none),
    ] {
      expect ann.send(change) fails e and e.kind is :forbidden
    }

    for (stand_in_id, answer) in [
      (ladder, "Ladder 2 can't stand in for itself."),
      (engine, "Engine 1 is out of service."),
      (reserve, "Reserve 9 is already standing in for Engine 1."),
      (town.harbor, "There's no such vehicle."),
    ] {
      expect refusal(olga, Server.service.take_out(ladder, unchanged, "Brakes", stand_in_id))
        == answer
    }

    for (change, answer) in [
      (
        Server.service.take_out(reserve, unchanged, "Brakes", none),
        "Reserve 9 is standing in for Engine 1. Change that stand-in first.",
      ),
      (
        Server.service.take_out(engine, once, "Brakes", none),
        "Engine 1 is already out of service.",
      ),
      (Server.service.set_stand_in(engine, once, engine), "Engine 1 can't stand in for itself."),
      (Server.service.set_stand_in(engine, once, reserve), "That would change nothing."),
      (
        Server.service.set_stand_in(reserve, unchanged, ladder),
        "Reserve 9 is in service, so it has no stand-in.",
      ),
      (Server.service.put_back(ladder, unchanged), "Ladder 2 is already in service."),
    ] {
      expect refusal(olga, change) == answer
    }

    expect signed_in("admin").send(Server.service.take_out(engine, unchanged, "Pump", none)) fails e
      and e.code == "changed_elsewhere"
    expect [engine, ladder, reserve].map(id => history_of(town, id).size) == [1, 0, 0]
  })
}

expect Reason.of(" ") is none
expect Reason.of("é".repeat(120)) is not none and Reason.of("é".repeat(121)) is none

test "a change from a screen that's behind is refused, even if the service has changed back" {
  play(() => {
    town = Department()
    town.take_out(town.engine, none)
    seen = town.service_seen(town.engine)
    town.put_back(town.engine)
    town.take_out(town.engine, none)
    for late in [
      Server.service.put_back(town.engine, seen),
      Server.service.set_stand_in(town.engine, seen, town.ladder),
    ] {
      expect town.olga.send(late) fails e and e.code == "changed_elsewhere"
    }
  })
}

test "of officers who claim a spare or take it out at once, just one succeeds" {
  play(() => {
    town = Department()
    (reserve, officers) = (town.add_reserve(), [town.olga, signed_in("admin")])
    changes = [
      Server.service.take_out(town.engine, Seen.of(0), "Pump", reserve),
      Server.service.take_out(town.ladder, Seen.of(0), "Brakes", reserve),
      Server.service.take_out(reserve, Seen.of(0), "Seat", none),
    ]
    simulate(only: [], () => {
      _ = tasks.map_index(3, i => officers[i % 2].post_call(changes[i]))
    })

    expect town.bo.send(Server.vehicles.list()).count(it => it.outage is not none) == 1
  })
}

test "while the clock is set back, a stand-in isn't taken out for hours in which it was ridden" {
  play(() => {
    town = Department()
    town.take_out(town.engine, town.ladder)
    wait(2h)
    town.put_back(town.engine)
    move_clock(-1h)
    expect town.take_out(town.ladder, none) fails e
      and e.message.contains("clock has been set back")
    wait(1h + 1s)
    town.take_out(town.ladder, none)
  })
}
