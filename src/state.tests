// These tests break each rule in `State.rules` on purpose. The mutations never do, so nothing else
// would notice if a rule were weakened or removed.

const now = Moment.epoch() + 1000h

fn sample_state() -> State {
  var sample = State {}
  sample.stations.insert("harbor", Station { name: "Harbor" })
  sample
}

// Returns whether the rules let `user_id` make this edit to the sample. Only Olga is an officer.
fn is_allowed(user_id: Str, make_edit: fn(edit State)) -> Bool {
  role: Role = if user_id == "olga" { :officer } else { :firefighter }
  before = sample_state()
  var after = copy before, tx = saved_state.fake_tx(user_id, now, role.rank())
  make_edit(edit after)
  saved_state.run_rules(before, after, edit tx)
  tx.broken_rule is none
}

test "only officers can set someone else's name" {
  expect is_allowed(each("ann", "olga"), current => current.names.put("ann", "Annie"))
  expect not is_allowed("bo", current => current.names.put("ann", "Annie"))
}

test "only officers change the stations" {
  expect is_allowed("olga", current => current.stations.put("harbor", Station { name: "Docks" }))
  expect not is_allowed("ann", current => current.stations.put("harbor", Station { name: "Docks" }))
}

test "only officers change the vehicles" {
  engine = Vehicle { name: "Engine 1", kind: :engine, station_id: "harbor" }
  expect is_allowed("olga", current => current.vehicles.put("engine", engine))
  expect not is_allowed("ann", current => current.vehicles.put("engine", engine))
}
