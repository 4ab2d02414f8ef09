// Who works each shift, at which station and on which vehicle. Everyone reads the roster, and
// officers keep it.
import calls { Edit, Seen }
import server/backend { Staff, Tx, User }
import ../share/postings { Posting, longest_shift }
import ./account
import ./promises
import ./records
import ./riding
import ./roles { Role }
import ./state { database, State }

// A riding.Stretch as the page is sent it, with the name of the vehicle that's ridden.
pub data Ride { vehicle_id: Text?, vehicle: Text?, starts: Moment, ends: Moment }

// `vehicle` is the one that they're rostered on. `ride` is what they ride now, or will, or rode
// last, and `earlier_rides` is empty unless there has been a swap. `later_repeats` is how many more
// shifts follow this one in its series.
pub data Shift {
  key id: Text,
  person: Text,
  station: Text,
  vehicle: Text?,
  posting: Posting,
  ride: Ride,
  earlier_rides: List<Ride>,
  later_repeats: Int,
}

pub type Crew = List<Text> where 1 <= it.size <= 20, "Choose from 1 to 20 people."
pub type Series = List<Posting> where 1 <= it.size <= 60, "Record from 1 to 60 shifts at a time."

// A date that's further off than this is surely a slip in the year.
const furthest_date = 24h * 731
const longest_view = 24h * 8

pub fn shown(db: State, id: Str) -> Shift {
  claim if succeeds { result.id == id and is_true_copy(result, db) }

  saved = db.shift(id)
  last = riding.last_stretch(db.service, saved.posting)
  earlier = riding.stretches(db.service, Posting { ..saved.posting, ends: last.starts })
  Shift {
    id,
    person: account.name_of(db, saved.person_id),
    station: db.station(saved.posting.station_id).name,
    vehicle: vehicle_name(db, saved.posting.vehicle_id),
    posting: saved.posting,
    ride: ride_for(db, last),
    earlier_rides: earlier.map(stretch => ride_for(db, stretch)),
    later_repeats: later_in_series(db, saved).size,
  }
}

fn ride_for(db: State, stretch: riding.Stretch) -> Ride {
  riding.Stretch { ridden_id, starts, ends } = stretch
  Ride { vehicle_id: ridden_id, vehicle: vehicle_name(db, ridden_id), starts, ends }
}

fn vehicle_name(db: State, id: Text?) -> Text? { db.vehicle(try id).name }

pub spec fn is_true_copy(shift: Shift, db: State) -> Bool {
  db.shifts.row(shift.id) is some(saved)
    and shift.posting == saved.posting
    and shift.ride.vehicle_id == promises.last_ridden(db.service, saved.posting)
    and shift.person == (db.names.row(saved.person_id) else "")
}

fn later_in_series(db: State, shift: records.Shift) -> List<Text> {
  series = db.shifts.all_with_key(it => it.series, shift.series_id).to_list()
  series.filter(((_, other)) => other.posting.starts > shift.posting.starts).map(((id, _)) => id)
}

// Returns the shifts that take up any of this time, in the order that they start.
pub fn shifts_between(db: State, from: Moment, until: Moment) -> List<Shift> {
  claim every id: Text {
    if succeeds
        and db.shifts.row(id) is some(saved)
        and saved.posting.starts < until
        and from < saved.posting.ends {
      any shift in result { shift.id == id }
    }
  }

  claim if succeeds {
    every shift in result {
      is_true_copy(shift, db) and shift.posting.starts < until and from < shift.posting.ends
    }
  }

  starting_between(db, from - longest_shift, until)
    .filter(((_, saved)) => saved.posting.ends > from)
    .map(((id, _)) => shown(db, id))
}

fn starting_between(db: State, from: Moment, until: Moment) -> List<(Text, records.Shift)> {
  claim every (id, saved) in result { db.shifts.row(id) == saved and saved.posting.starts < until }
  claim every id: Text {
    if db.shifts.row(id) is some(saved) and from <= saved.posting.starts < until {
      any row in result { row.0 == id }
    }
  }

  db.shifts.all_by(it => it.starts).from(from).before(until).to_list()
}

export query between(_user: User, db: State, from: Moment, until: Moment) -> List<Shift> {
  check_view(from, until)
  shifts_between(db, from, until)
}

// Gives the ids of those of `between`'s shifts whose person is disabled. A Shift doesn't say so,
// since the whole department sees those.
export query disabled_between(user: User, from: Moment, until: Moment) -> List<Text> {
  claim if succeeds and user.role < Role.officer.rank() { result.is_empty() }

  check_view(from, until)
  disabled_shifts(user, from, until)
}

pub fn disabled_shifts(user: User, from: Moment, until: Moment) -> List<Text> {
  disabled = state.disabled_among(user, database.members().list().items)
  starting_between(database.state(), from - longest_shift, until)
    .filter(((_, saved)) => saved.posting.ends > from and disabled.has(saved.person_id))
    .map(((id, _)) => id)
}

fn check_view(from: Moment, until: Moment) {
  if until - from > longest_view {
    fail calls.invalid("Ask for a week of the roster at a time.")
  }
}

// Gives each of the crew every one of these shifts, or saves nothing if any can't be given.
export mutation add(_: Staff, edit db: State, edit tx: Tx, crew: Crew, series: Series) {
  spec before = db
  for person_id in crew {
    if tx.members.get(person_id)?.disabled != false {
      fail calls.invalid("Someone in that crew is no longer in the department.")
    }

    series_id = tx.new_id()
    for i, posting in series {
      invariant has_no_new_clash(db, before)

      id = tx.new_id()
      save(edit db, id, person_id, series_id, posting, tx.now) catch refusal {
        if i == 0 { fail refusal }
        fail calls.invalid("Shift {i + 1} of the rotation can't be added. {refusal.message}")
      }
    }
  }
}

export mutation update(
  _: Staff,
  edit db: State,
  edit tx: Tx,
  id: Text,
  change: Edit<Posting>,
) -> Posting {
  saved = db.shift(id)
  posting = change.over(saved.posting)
  save(edit db, id, saved.person_id, saved.series_id, posting, tx.now)
  posting
}

export mutation remove(_: Staff, edit db: State, seen: Seen<Shift>, with_repeats: Bool) {
  id = seen.value.id
  seen.check_unchanged(shown(db, id))
  if with_repeats {
    for later_id in later_in_series(db, db.shift(id)) { db.remove_shift(later_id) }
  }

  db.remove_shift(id)
}

fn save(edit db: State, id: Str, person_id: Str, series_id: Str, posting: Posting, now: Moment) {
  check_posting(db, posting, now)
  shift = records.Shift { person_id, series_id, posting }
  if db.clash_with(id, shift) is some(other) {
    (name, station) = (account.name_of(db, person_id), db.station(other.posting.station_id))
    fail calls.invalid("{name} already has a shift at {station.name} that overlaps this.")
  }

  db.shifts.put(id, shift)
}

fn check_posting(db: State, posting: Posting, now: Moment) {
  _ = db.station(posting.station_id)
  if posting.vehicle_id is some(vehicle_id) { _ = db.vehicle(vehicle_id) }
  if posting.ends <= posting.starts { fail calls.invalid("A shift has to end after it starts.") }
  if posting.ends - posting.starts > longest_shift {
    fail calls.invalid("A shift can't be longer than four days.")
  }

  if not (now - furthest_date <= posting.starts <= now + furthest_date) {
    fail calls.invalid("That's more than two years from today. Check the year.")
  }
}

spec fn has_no_new_clash(db: State, before: State) -> Bool {
  every id: Text {
    every other_id: Text {
      if db.shifts.row(id) is some(shift)
          and before.shifts.row(id) != some(shift)
          and other_id != id
          and db.shifts.row(other_id) is some(other)
          and other.person_id == shift.person_id {
        not shift.posting.overlaps(other.posting)
      }
    }
  }
}
