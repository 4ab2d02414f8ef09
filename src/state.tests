// These tests break each rule in `State.rules` on purpose. The mutations never do, so nothing else
// would notice if a rule were weakened or removed.

import ./records { Entry, ServiceLog }

const test_time = Moment.epoch() + 1000h

// Other modules' tests can't build one, since it has private tables.
pub fn empty_state() -> State { State {} }

pub fn pass_for(person_id: Str) -> ReadingPass { ReadingPass { person_id } }

fn sample_state() -> State {
  var sample = State {}
  sample.names.insert("ann", "Ann")
  sample.stations.insert("harbor", Station { name: "Harbor" })
  sample.vehicles.insert("ladder", Vehicle {
    name: "Ladder 2",
    kind: :ladder,
    station_id: "harbor",
  })

  for id in ["pumper", "spare", "tanker"] {
    sample.vehicles.insert(id, Vehicle { name: "Reserve", kind: :engine, station_id: "harbor" })
  }

  sample.service.insert("pumper", ServiceLog { changes: [first_change()] })
  sample.problems.insert("door", door([first_entry()]))
  sample.shifts.insert("monday", day_shift("ann", test_time))
  sample.acknowledgments.insert(("ann", "monday"), signed_at(test_time - 1h))
  sample
}

fn signed_at(at: Moment) -> Acknowledgment {
  Acknowledgment { posting: day_shift("ann", test_time).posting, at }
}

fn day_shift(person_id: Str, starts: Moment) -> Shift {
  posting = Posting { station_id: "harbor", vehicle_id: none, starts, ends: starts + 12h }
  Shift { person_id, series_id: "", posting }
}

fn first_change() -> ServiceChange {
  ServiceChange { ..out_now("olga", "spare"), at: test_time - 1h }
}

fn out_now(author_id: Str, stand_in_id: Text?) -> ServiceChange {
  ServiceChange { outage: Outage { reason: "Pump", stand_in_id }, author_id, at: test_time }
}

fn first_entry() -> Entry {
  Entry { kind: :reported, text: "", author_id: "ann", at: test_time - 1h }
}

fn door(take entries: List<Entry>) -> Problem {
  Problem {
    subject: :station("harbor"),
    station_id: "harbor",
    reported_title: "Door sticks",
    reported_urgency: :minor,
    entries,
  }
}

// Returns whether the rules let `user_id` make this edit to the sample. Only Olga is an officer.
fn is_allowed(user_id: Str, make_edit: fn(edit State)) -> Bool {
  role: Role = if user_id == "olga" { :officer } else { :firefighter }
  before = sample_state()
  var after = copy before, tx = saved_state.fake_tx(user_id, test_time, role.rank())
  make_edit(edit after)
  saved_state.run_rules(before, after, edit tx)
  tx.broken_rule is none
}

test "only officers give or change a name, even one's own" {
  who = each("ann", "bo", "olga")
  expect is_allowed(who, current => current.names.put("ann", "Annie")) == (who == "olga")
  expect is_allowed(who, current => current.names.put("cy", "Cy")) == (who == "olga")
}

test "only officers change the stations" {
  expect is_allowed("olga", current => current.stations.put("harbor", Station { name: "Docks" }))
  expect not is_allowed("ann", current => current.stations.put("harbor", Station { name: "Docks" }))
}

test "only officers change the vehicles" {
  engine = Vehicle { name: "Engine 1", kind: :engine, station_id: "harbor" }
  expect is_allowed("olga", current => current.vehicles.put("engine", engine))
  expect not is_allowed("ann", current => current.vehicles.put("engine", engine))
}

test "no station or vehicle is given another's name, even by an officer" {
  expect not is_allowed("olga", current => current.stations.put("more", Station {
    name: "Har bor",
  }))

  twin = Vehicle { name: "ladder2", kind: :ladder, station_id: "harbor" }
  expect not is_allowed("olga", current => current.vehicles.put("more", twin))
}

test "no station or vehicle is removed, even by an officer" {
  expect not is_allowed("olga", current => current.stations.remove("harbor"))
  expect not is_allowed("olga", current => current.vehicles.remove("ladder"))
}

fn may_save_service(user_id: Str, vehicle_id: Str, changes: [ServiceChange]) -> Bool {
  is_allowed(user_id, current => current.service.put(vehicle_id, ServiceLog { changes }))
}

test "only officers change a vehicle's service" {
  who = each("ann", "olga")
  expect may_save_service(who, "ladder", [out_now(who, none)]) == (who == "olga")
}

test "a history of service is only added to, with the real author and time" {
  change = out_now("olga", none)
  expect may_save_service("olga", "pumper", [first_change(), change])
  for changes in [
    List<ServiceChange>(),
    [change],
    [first_change(), out_now("ann", none)],
    [first_change(), ServiceChange { ..change, at: test_time - 1m }],
  ] {
    expect not may_save_service("olga", "pumper", changes)
  }

  expect not is_allowed("olga", current => current.service.remove("pumper"))
}

test "a stand-in is another vehicle that's in service, and covers only one" {
  stand_in_id = each("tanker", "ladder", "pumper", "spare", "unknown")
  expect may_save_service("olga", "ladder", [out_now("olga", stand_in_id)])
    == (stand_in_id == "tanker")
  expect not may_save_service("olga", "spare", [out_now("olga", none)])
}

test "an entry has its real author and time" {
  fix = Entry { kind: :fixed, text: "", author_id: "bo", at: test_time }
  expect is_allowed("bo", current => current.problems.put("door", door([first_entry(), fix])))
  expect not is_allowed("olga", current => current.problems.put("door", door([first_entry(), fix])))
  expect not is_allowed("ann", current => current.problems.put("backdated", door([first_entry()])))
}

test "nothing in a log is rewritten or removed" {
  (writer, saved) = (each("ann", "olga"), door([first_entry()]))
  rewritten = each(
    Problem { ..saved, reported_title: "Nothing" },
    Problem { ..saved, reported_urgency: :safety },
    Problem { ..saved, subject: :vehicle("engine") },
    Problem { ..saved, station_id: "hilltop" },
    door([Entry { kind: :reported, text: "Other words", author_id: writer, at: test_time }]),
  )
  expect not is_allowed(writer, current => current.problems.put("door", rewritten))
  expect not is_allowed(writer, current => current.problems.remove("door"))
}

test "only officers change the roster" {
  expect is_allowed("olga", current => current.shifts.remove("monday"))
  expect not is_allowed("ann", current => current.shifts.remove("monday"))
}

test "nobody is on two shifts at once" {
  expect is_allowed("olga", current => current.shifts.put("more", day_shift("bo", test_time)))
  expect is_allowed(
    "olga",
    current => current.shifts.put("more", day_shift("ann", test_time + 12h)),
  )
  expect not is_allowed(
    "olga",
    current => current.shifts.put("more", day_shift("ann", test_time + 11h)),
  )
}

test "nobody reads or acknowledges for someone else" {
  who = each("ann", "bo", "olga")
  expect is_allowed(who, current => current.entries_seen.put(("ann", "door"), 1)) == (who == "ann")
  expect is_allowed(
    who,
    current => current.acknowledgments.put(("ann", "monday"), signed_at(test_time)),
  ) == (who == "ann")
}

test "nothing is read before it's written" {
  expect is_allowed("bo", current => current.entries_seen.put(("bo", "door"), 1))
  expect not is_allowed("bo", current => current.entries_seen.put(("bo", "door"), 2))
  expect not is_allowed("bo", current => current.entries_seen.put(("bo", "unreported"), 1))
}

test "an acknowledgment is only removed along with its shift" {
  expect is_allowed("olga", current => current.remove_shift("monday"))
  expect not is_allowed("olga", current => current.acknowledgments.remove(("ann", "monday")))
}
