// What the server saves, and the rules that it follows. Rows are held in memory, and each change is
// synced to a log on disk before the reply is sent.
part access
part reading

import calls
import server/backend { User }
import server/members
import server/saved_state
import server/store
import ../share/postings { Posting }
import ../share/vocabulary { Receipt }
import ./promises
import ./records {
  Acknowledgment, Outage, Problem, ProblemIndexes, ServiceChange, ServiceLogs, Shift, ShiftIndexes,
  Station, StationIndexes, Swap, Vehicle, VehicleIndexes,
}
import ./riding
import ./roles { Role }
import ./spelling

// A form shows the message that follows each `where`.
pub type UserName = Text
  where not it.is_blank() and it.char_count() <= 100, "Enter a name of up to 100 characters."

// The whole department may see the rows of the public tables, each of which is keyed by id.
pub type State {
  // By user id. Show these to others, and not email addresses.
  pub names: store.Table<Text, UserName> = store.Table(),
  pub stations: store.Table<Text, Station, store.InMemory, StationIndexes> = store.Table(),
  pub vehicles: store.Table<Text, Vehicle, store.InMemory, VehicleIndexes> = store.Table(),
  pub service: ServiceLogs = store.Table(),
  pub problems: store.Table<Text, Problem, store.InMemory, ProblemIndexes> = store.Table(),
  pub shifts: store.Table<Text, Shift, store.InMemory, ShiftIndexes> = store.Table(),

  // Even whether one of these rows exists is a secret, which a `Private` row wouldn't keep. So the
  // tables themselves are private. Each key is a person's id, and then a problem's or a shift's.
  entries_seen: store.Table<(Text, Text), Size> = store.Table(),
  acknowledgments: store.Table<(Text, Text), Acknowledgment> = store.Table(),
}

pub State is store.Tables

pub const database = saved_state.Database<State>.new()

// Users sign in with an email address that they've shown is theirs. Their session is in a cookie.
pub const store_options: saved_state.Options = saved_state.Options {
  members: members.Options {
    token_transport: :cookie,
    names: :confirmed_emails,
    // So that an admin who leaves can be removed by another. Any admin can then demote or disable
    // the rest.
    top_role: Role.admin.rank(),
  },
}

pub State is saved_state.Stored {
  keeps_members = true
  keeps_jobs = true
  staff_role = Role.officer.rank()  // The lowest rank for an export that takes `Staff`.

  // This runs after every change, whichever mutation or job made it. If a rule is broken,
  // nothing is saved. state.tests breaks each one on purpose.
  fn rules(before: State, after: State, edit tx: saved_state.Tx) {
    // A new table won't compile until it's listed here. Give it a rule, or write `name: _`.
    State { names, stations, vehicles, service, problems, shifts, entries_seen, acknowledgments } =
      after

    is_officer = tx.role >= Role.officer.rank()
    same_names = names.all_changes(before.names, (_, _, _) => false)
    kept_names = tx.keeps_rule("only officers give or change a name", is_officer or same_names)
    proved require kept_names

    same_fleet = stations.all_changes(before.stations, (_, _, _) => false)
      and vehicles.all_changes(before.vehicles, (_, _, _) => false)
    kept_fleet =
      tx.keeps_rule("only officers change the stations and vehicles", is_officer or same_fleet)
    proved require kept_fleet

    // A briefing or a roll call that named one that had gone would be refused.
    fleet_remains = stations.all_changes(before.stations, (_, _, station) => station is not none)
      and vehicles.all_changes(before.vehicles, (_, _, vehicle) => vehicle is not none)
    kept_all = tx.keeps_rule("no station or vehicle is removed", fleet_remains)
    proved require kept_all

    // With unique indexes, the server wouldn't start if two names that are saved shared a key.
    stations_differ = stations.all_new_values(
      before.stations,
      station => spelling.key_of(station.name),
      name => stations.count_by(it => it.name, name) == 1,
    )
    vehicles_differ = vehicles.all_new_values(
      before.vehicles,
      vehicle => spelling.key_of(vehicle.name),
      name => vehicles.count_by(it => it.name, name) == 1,
    )

    tx.guard_rule("no station or vehicle takes another's name", stations_differ and vehicles_differ)

    same_service = service.all_changes(before.service, (_, _, _) => false)
    kept_service =
      tx.keeps_rule("only officers change a vehicle's service", is_officer or same_service)
    proved require kept_service

    history_only_grows = service.all_changes(before.service, (_, old_log, new_log) => {
      new_log is some(log)
        and has_only_gained(old_log?.changes else [], log.changes, tx.user_id, tx.now)
    })

    kept_history = tx.keeps_rule("a history of service is only added to", history_only_grows)
    proved require kept_history

    stand_ins_are_free = service.all_changes(before.service, (id, _, _) => {
      outage = after.outage_of(id) else return true
      if before.outage_of(id) is none and after.covered_by(id) is not none { return false }
      stand_in_id = outage.stand_in_id else return true
      vehicles.has(stand_in_id)
        and after.outage_of(stand_in_id) is none
        and service.count_by(it => it.stand_in, stand_in_id) == 1
    })

    kept_stand_ins =
      tx.keeps_rule("a stand-in is in service, and covers one vehicle", stand_ins_are_free)
    proved require kept_stand_ins

    // Rule 13 is about every moment, so no guard could test it.
    if not tx.skips_proof {
      proved require promises.rode_alike_until(before.service, service, tx.now)
      proved require if promises.nobody_rides_what_is_out(before.service) {
        promises.nobody_rides_what_is_out(service)
      }
    }

    same_roster = shifts.all_changes(before.shifts, (_, _, _) => false)
    kept_roster = tx.keeps_rule("only officers change the roster", is_officer or same_roster)
    proved require kept_roster

    no_clashes = shifts.all_changes(before.shifts, (id, _, new_shift) => {
      shift = new_shift else return true
      after.clash_with(id, shift) is none
    })

    kept_apart = tx.keeps_rule("nobody is on two shifts at once", no_clashes)
    proved require kept_apart

    log_only_grows = problems.all_changes(before.problems, (_, old_problem, new_problem) => {
      new_problem is some(problem) and is_added_to(old_problem, problem, tx.user_id, tx.now)
    })

    kept_log = tx.keeps_rule("a log is only added to, in the writer's own name", log_only_grows)
    proved require kept_log

    only_own_reading = entries_seen.all_changes(
      before.entries_seen,
      ((person_id, _), _, _) => person_id == tx.user_id,
    )
    only_own_signing = acknowledgments.all_changes(
      before.acknowledgments,
      ((person_id, shift_id), _, saved) => {
        if saved is none { not shifts.has(shift_id) } else { person_id == tx.user_id }
      },
    )

    kept_reading =
      tx.keeps_rule("nobody acknowledges for someone else", only_own_reading and only_own_signing)
    proved require kept_reading

    // A log only grows, so whatever is posted next then starts out unread.
    only_written_is_read = entries_seen.all_changes(
      before.entries_seen,
      ((_, problem_id), _, count) => {
        (count else 0) <= (problems.get(problem_id)?.entries.size else 0)
      },
    )

    kept_behind = tx.keeps_rule("nothing is read before it's written", only_written_is_read)
    proved require kept_behind
  }
}

// Data from before vehicles could be taken out has no changes of service either.
pub proof fn nobody_starts_on_what_is_out() {
  claim promises.nobody_rides_what_is_out(State {}.service)
}

// Whether `later` is `earlier` with nothing changed, apart from entries that this author added now.
fn is_added_to(earlier: Problem?, later: Problem, author_id: Str, now: Moment) -> Bool {
  kept = earlier?.entries.size else 0
  if kept > later.entries.size { return false }
  if earlier is some(problem) {
    is_same = problem.subject == later.subject
      and problem.station_id == later.station_id
      and problem.reported_title == later.reported_title
      and problem.reported_urgency == later.reported_urgency
      and problem.entries == later.entries[..kept]
    if not is_same { return false }
  }

  later.entries[kept..].all(entry => entry.author_id == author_id and entry.at == now)
}

// The same for a vehicle's changes of service.
fn has_only_gained(
  earlier: [ServiceChange],
  later: [ServiceChange],
  author_id: Str,
  now: Moment,
) -> Bool {
  earlier.size <= later.size
    and earlier == later[..earlier.size]
    and later[earlier.size..].all(change => change.author_id == author_id and change.at == now)
}

// Returns none for a vehicle that's in service.
pub fn State.outage_of(self, vehicle_id: Str) -> Outage? {
  try @service.read(vehicle_id, log => log.outage())
}

// Returns the id of the vehicle that this one is standing in for, if there is one.
pub fn State.covered_by(self, vehicle_id: Str) -> Text? {
  @service.all_with_key(it => it.stand_in, vehicle_id).keys().first()
}

// Returns another of this person's shifts that overlaps this one, if they have any.
pub fn State.clash_with(self, id: Str, shift: Shift) -> Shift? {
  // The rule and the roster both call this, so only this claim would notice a mistake in it.
  claim (result is none) == every other_id: Text {
    if other_id != id
        and @shifts.row(other_id) is some(other)
        and other.person_id == shift.person_id {
      other.posting.ends <= shift.posting.starts or shift.posting.ends <= other.posting.starts
    }
  }

  theirs = @shifts.all_with_key(it => it.person, shift.person_id).to_list()
  theirs.first_where(
    ((other_id, other)) => other_id != id and other.posting.overlaps(shift.posting)
  )?.1
}
