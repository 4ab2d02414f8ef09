// Proves rule 8: what a firefighter is sent doesn't depend on what anyone else has read or
// acknowledged. Nothing calls this code.
import calls { CallError }
import error
import server/backend { Now, User }
import ../share/vocabulary { Subject }
import ./account
import ./briefings { Briefing }
import ./problems
import ./records { Shift }
import ./roles { Role }
import ./roster
import ./service
import ./sorting
import ./state { ReadingPass, State }
import ./stations
import ./vehicles

// Whether these differ only in what other people have read and acknowledged.
spec fn look_alike_to(one: State, other: State, user_id: Str) -> Bool {
  identical(one.names, other.names)
    and identical(one.stations, other.stations)
    and identical(one.vehicles, other.vehicles)
    and identical(one.service, other.service)
    and identical(one.problems, other.problems)
    and identical(one.shifts, other.shifts)
    and every id: Text {
      one.saved_count(user_id, id) == other.saved_count(user_id, id)
        and identical(
          one.saved_acknowledgment(user_id, id),
          other.saved_acknowledgment(user_id, id),
        )
    }
}

proof fn same_own_lines(one: State, other: State, user_id: Str, now: Moment) {
  require look_alike_to(one, other, user_id)
  claim every pass: ReadingPass {
    every shift: Shift {
      if pass.person_id == user_id and pass.person_id == shift.person_id {
        identical(
          sorting.lines_for(one, pass, shift, now),
          sorting.lines_for(other, pass, shift, now),
        )
      }
    }
  } by {
    sorting.same_lines(one, other, pass, shift, now)
  }
}

// A refusal can give a secret away too.
type Outcome<T> = replied(T) | refused(CallError) | failed(error.Error)

fn outcome<T>(ask: fn() -> T fails CallError | error.Error) -> Outcome<T> {
  reply = ask() catch failure {
    return match failure {
      CallError(refusal) => :refused(refusal)
      error.Error(cause) => :failed(cause)
    }
  }

  :replied(reply)
}

// ## Each query that takes the State and that a firefighter may call
// Add each new one here.

fn current_briefing(db: State, user: User, now: Now) -> Outcome<Briefing?> {
  outcome(() => briefings.current(user, db, now))
}

pub proof fn no_leak_in_current_briefing(one: State, other: State, user: User, now: Now) {
  require look_alike_to(one, other, user.id), user.role < Role.officer.rank()
  claim identical(current_briefing(one, user, now), current_briefing(other, user, now))

  same_own_lines(one, other, user.id, now)
}

fn shift_briefing(db: State, user: User, now: Now, id: Text) -> Outcome<Briefing> {
  outcome(() => briefings.for_shift(user, db, now, id))
}

pub proof fn no_leak_in_shift_briefing(one: State, other: State, user: User, now: Now, id: Text) {
  require look_alike_to(one, other, user.id), user.role < Role.officer.rank()
  claim identical(shift_briefing(one, user, now, id), shift_briefing(other, user, now, id))

  same_own_lines(one, other, user.id, now)
}

fn logbook(db: State, user: User, subject: Subject, before: Text?) -> Outcome<problems.Logbook> {
  outcome(() => problems.logbook(user, db, subject, before))
}

pub proof fn no_leak_in_logbook(
  one: State,
  other: State,
  user: User,
  subject: Subject,
  before: Text?,
) {
  require look_alike_to(one, other, user.id)
  claim identical(logbook(one, user, subject, before), logbook(other, user, subject, before))
}

fn problem(db: State, user: User, id: Text) -> Outcome<problems.Problem> {
  outcome(() => problems.one(user, db, id))
}

pub proof fn no_leak_in_problem(one: State, other: State, user: User, id: Text) {
  require look_alike_to(one, other, user.id)
  claim identical(problem(one, user, id), problem(other, user, id))
}

fn tallies(db: State, user: User) -> Outcome<List<problems.Tally>> {
  outcome(() => problems.tallies(user, db))
}

pub proof fn no_leak_in_tallies(one: State, other: State, user: User) {
  require look_alike_to(one, other, user.id)
  claim identical(tallies(one, user), tallies(other, user))
}

fn shifts(db: State, user: User, from: Moment, until: Moment) -> Outcome<List<roster.Shift>> {
  outcome(() => roster.between(user, db, from, until))
}

pub proof fn no_leak_in_shifts(one: State, other: State, user: User, from: Moment, until: Moment) {
  require look_alike_to(one, other, user.id)
  claim identical(shifts(one, user, from, until), shifts(other, user, from, until))
}

fn all_stations(db: State, user: User) -> Outcome<List<stations.Station>> {
  outcome(() => stations.list(user, db))
}

pub proof fn no_leak_in_all_stations(one: State, other: State, user: User) {
  require look_alike_to(one, other, user.id)
  claim identical(all_stations(one, user), all_stations(other, user))
}

fn station(db: State, user: User, id: Text) -> Outcome<stations.Station> {
  outcome(() => stations.one(user, db, id))
}

pub proof fn no_leak_in_station(one: State, other: State, user: User, id: Text) {
  require look_alike_to(one, other, user.id)
  claim identical(station(one, user, id), station(other, user, id))
}

fn all_vehicles(db: State, user: User) -> Outcome<List<vehicles.Vehicle>> {
  outcome(() => vehicles.list(user, db))
}

pub proof fn no_leak_in_all_vehicles(one: State, other: State, user: User) {
  require look_alike_to(one, other, user.id)
  claim identical(all_vehicles(one, user), all_vehicles(other, user))
}

fn vehicle(db: State, user: User, id: Text) -> Outcome<vehicles.Vehicle> {
  outcome(() => vehicles.one(user, db, id))
}

pub proof fn no_leak_in_vehicle(one: State, other: State, user: User, id: Text) {
  require look_alike_to(one, other, user.id)
  claim identical(vehicle(one, user, id), vehicle(other, user, id))
}

fn service_history(db: State, user: User, id: Text) -> Outcome<List<service.Change>> {
  outcome(() => service.history(user, db, id))
}

pub proof fn no_leak_in_service_history(one: State, other: State, user: User, id: Text) {
  require look_alike_to(one, other, user.id)
  claim identical(service_history(one, user, id), service_history(other, user, id))
}

fn own_name(db: State, user: User) -> Outcome<account.UserName> {
  outcome(() => account.my_name(user, db))
}

pub proof fn no_leak_in_own_name(one: State, other: State, user: User) {
  require look_alike_to(one, other, user.id)
  claim identical(own_name(one, user), own_name(other, user))
}
