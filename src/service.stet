// Taking a vehicle out of service, giving its crews a stand-in, and returning it. Everyone reads
// the history, and officers add to it.
import calls { Seen }
import server/backend { Staff, Tx, User }
import ../share/vocabulary { Reason }
import ./account
import ./promises
import ./records { Outage, ServiceChange, ServiceLog }
import ./state { State }
import ./vehicles

// `outage` is how the vehicle stood afterward.
pub data Change { outage: vehicles.Outage?, author: Text, at: Moment }

// Gives the changes in the order that they were made.
export query history(_user: User, db: State, id: Text) -> List<Change> {
  _ = db.vehicle(id)
  changes_of(db, id).map(change => Change {
    outage: change.outage.map(outage => vehicles.shown_outage(db, outage)),
    author: account.name_of(db, change.author_id),
    at: change.at,
  })
}

// In each of these, `seen` is the vehicle's `service_revision` as it was shown.
export mutation take_out(
  _: Staff,
  edit db: State,
  edit tx: Tx,
  id: Text,
  seen: Seen<Int>,
  reason: Reason,
  stand_in_id: Text?,
) {
  claim if succeeds { took_effect(old db, db, id, seen, stand_in_id, tx.now) }

  name = db.vehicle(id).name
  check_unchanged(db, id, seen)
  if db.outage_of(id) is not none { fail calls.invalid("{name} is already out of service.") }
  if db.covered_by(id) is some(covered_id) {
    covered = db.vehicle(covered_id).name
    fail calls.invalid("{name} is standing in for {covered}. Change that stand-in first.")
  }

  check_stand_in(db, id, stand_in_id)
  record(edit db, tx, id, Outage { reason, stand_in_id })
}

export mutation set_stand_in(
  _: Staff,
  edit db: State,
  edit tx: Tx,
  id: Text,
  seen: Seen<Int>,
  stand_in_id: Text?,
) {
  claim if succeeds { took_effect(old db, db, id, seen, stand_in_id, tx.now) }

  name = db.vehicle(id).name
  check_unchanged(db, id, seen)
  outage = db.outage_of(id) else fail calls.invalid("{name} is in service, so it has no stand-in.")
  if stand_in_id == outage.stand_in_id { fail calls.invalid("That would change nothing.") }
  check_stand_in(db, id, stand_in_id)
  record(edit db, tx, id, Outage { ..outage, stand_in_id })
}

export mutation put_back(_: Staff, edit db: State, edit tx: Tx, id: Text, seen: Seen<Int>) {
  claim if succeeds { took_effect(old db, db, id, seen, id, tx.now) }

  name = db.vehicle(id).name
  check_unchanged(db, id, seen)
  if db.outage_of(id) is none { fail calls.invalid("{name} is already in service.") }
  record(edit db, tx, id, none)
}

fn check_unchanged(db: State, id: Str, seen: Seen<Int>) {
  seen.check_unchanged(changes_of(db, id).size)
}

fn check_stand_in(db: State, id: Str, stand_in_id: Text?) {
  other_id = stand_in_id else return
  name = db.vehicle(other_id).name
  if other_id == id { fail calls.invalid("{name} can't stand in for itself.") }
  if db.outage_of(other_id) is not none { fail calls.invalid("{name} is out of service.") }
  if db.covered_by(other_id) is some(covered_id) {
    fail calls.invalid("{name} is already standing in for {db.vehicle(covered_id).name}.")
  }
}

fn record(edit db: State, tx: Tx, id: Str, take outage: Outage?) {
  // A change that was dated before another would alter who rode what in between, and could put a
  // crew on a stand-in that was out of service then.
  if db.service.all().values().any(log => log.changes.any(change => change.at > tx.now)) {
    fail calls.invalid("The server's clock has been set back. Try again once it has caught up.")
  }

  var changes = changes_of(db, id)
  changes.push(ServiceChange { outage, author_id: tx.user_id, at: tx.now })
  db.service.put(id, ServiceLog { changes })
}

fn changes_of(db: State, id: Str) -> List<ServiceChange> { db.service.get(id)?.changes else [] }

// Whether this vehicle's service was as it was shown, and its crews ride `ridden_id` from now on,
// and no other's service has changed.
spec fn took_effect(
  before: State,
  after: State,
  id: Str,
  seen: Seen<Int>,
  ridden_id: Text?,
  now: Moment,
) -> Bool {
  seen.value == promises.changes_to(before.service, id).size
    and promises.rides_from(after.service, id, now, ridden_id)
    and after.service.differs_only_at(before.service, id)
}
