import calls { Seen }
import server/access_test { Customer }
import server/scenarios { anonymous }
import server/two_worlds
import ../share/vocabulary { Name, Subject, VehicleKind }
import ./acknowledgments
import ./helpers { Department, invited, posting, read_and_acknowledge, reading_of, signed_in }
import ./main { play }
import ./people
import ./problems { Report }
import ./roster
import ./stations
import ./vehicles

// This fails if a user can see or change what's another's, or use what's only for officers. It
// finds each export by itself. What the whole department shares is listed here.
test "each route keeps users apart" with scenarios {
  set_time_limit(5m)
  access_test.run(play, set_up_users, [
    :shared("/_calls/account/join"), :shared("/_calls/reset/*"), :shared("/_calls/problems/*"),
    :shared("/_calls/roster/*"), :shared("/_calls/stations/*"), :shared("/_calls/vehicles/*"),
    :shared("/_calls/service/*"),
  ])
}

// The test above lets a `:shared` route send anything. This one plays a scene twice, changing only
// a secret, and fails if any route then sends an outsider something different.
test "only officers can tell what a member's email address is" with scenarios {
  set_time_limit(5m)
  two_worlds.run(play, worlds => {
    (admin, town) = (signed_in("admin"), Department())
    _ = town.assign(town.bo_id, posting(town.harbor, town.engine, 0h, 24h))
    _ = worlds.secretly_either(
      owner: admin,
      outsiders: [town.bo, anonymous()],
      () => admin.post_call(Server.people.invite("Cy", "cy@example.com", :firefighter)),
      () => admin.post_call(Server.people.invite("Cy", "cyril@example.com", :firefighter)),
    )
  })
}

test "a colleague can't tell whether someone has acknowledged" with scenarios {
  set_time_limit(5m)
  two_worlds.run(play, worlds => {
    town = Department()
    for person_id in [town.ann_id, town.bo_id] {
      _ = town.assign(person_id, posting(town.harbor, town.engine, 0h, 24h))
    }

    _ = town.report(town.harbor, "Door sticks")
    pump = town.report(town.engine, "Pump leaks")
    acknowledging = Server.acknowledgments.acknowledge(reading_of(town.ann))
    _ = worlds.secretly(
      owner: town.ann,
      outsiders: [town.bo, anonymous()],
      () => town.ann.post_call(acknowledging),
    )

    // The test can't make these up, since their ids, times and counts all have to agree.
    _ = town.bo.post_call(acknowledging)
    read_and_acknowledge(town.bo)
    town.fix(pump)
    town.bo.send(Server.problems.reopen(pump, Seen.of(2), "Still drips"))
  })
}

test "a firefighter can't tell whether a colleague is disabled" with scenarios {
  set_time_limit(5m)

  // Anyone who has that colleague's password can tell, by signing in as them.
  two_worlds.run(play, except: ["POST /_calls/account/sign_in"], worlds => {
    town = Department()
    for person_id in [town.ann_id, town.bo_id] {
      _ = town.assign(person_id, posting(town.harbor, town.engine, 0h, 24h))
    }

    _ = worlds.secretly(
      owner: town.olga,
      outsiders: [town.bo, anonymous()],
      () => town.olga.post_call(Server.people.set_disabled(town.ann_id, true)),
    )
  })
}

// List what a lower role may use after `except`, so that a route that's added later is refused too.
const only_for_admins = """
  /_calls/people/* except /_calls/people/list /_calls/people/invite /_calls/people/withdraw
  /_calls/people/set_disabled /_calls/people/rename
  """

// This is called for each of two users, on one server. If the test can't make an export work, it
// prints a line to add here, and a release waits for that.
fn set_up_users(name: Str) -> Customer {
  ((user, user_id), signed_out, admin) =
    (invited(name), invited("old-{name}").0, signed_in("admin"))
  expect signed_out.post("/_calls/sign_out", "").status() == 204
  ((clerk, _), (leaver, leaver_id)) =
    (invited("clerk-{name}", :officer), invited("left-{name}", :officer))

  station =
    admin.send(Server.stations.add(Name.of("Station {user_id}") else panic("ids are short")))
  fleet = VehicleKind.all.map(kind => {
    call_sign = Name.of("{kind.name} {user_id}") else panic("ids are short")
    admin.send(Server.vehicles.add(station, vehicles.Details { name: call_sign, kind }))
  })

  // Their acknowledgment then has a vehicle and two receipts.
  shift = posting(station, fleet[0], 0h, 96h)
  admin.send(Server.roster.add([user_id, leaver_id], [shift]))
  for subject in [Subject.station(station), :vehicle(fleet[0])] {
    _ = clerk.send(Server.problems.report(subject, Report {
      title: "Leak",
      details: "",
      urgency: :minor,
    }))
  }

  read_and_acknowledge(user)
  Customer {
    people: [user],
    staff: [copy admin, copy clerk],  // They may see every user's data.
    staff_only: [
      "/_calls/people/*", "/_calls/roll_call/*", "/_calls/roster/add", "/_calls/roster/update",
      "/_calls/roster/remove", "/_calls/stations/add", "/_calls/stations/rename",
      "/_calls/vehicles/add", "/_calls/vehicles/update", "/_calls/vehicles/move",
      "/_calls/service/take_out", "/_calls/service/set_stand_in", "/_calls/service/put_back",
    ],
    refused: [(signed_out, "/_calls/account/my_name"), (clerk, only_for_admins)],
    leavers: [(leaver, admin.new_call(Server.people.set_disabled(leaver_id, true)))],
  }
}
