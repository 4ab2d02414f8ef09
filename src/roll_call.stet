// Shows officers who has acknowledged their briefing, and who hasn't.
import server/backend { Now, Staff, User }
import ../share/postings { acknowledging_opens }
import ../share/status { Status, status_of }
import ./roster
import ./sorting
import ./state { State }

// The counts are of problems. `is_first_time` is about either the station or the vehicle.
pub data Row {
  shift: roster.Shift,
  status: Status,
  acknowledged_at: Moment?,
  unread: Int,
  unread_safety: Int,
  has_started: Bool,
  is_first_time: Bool,
}

// `due` has the briefings that can be acknowledged now, and `missed` has the shifts that recently
// ended with no acknowledgment.
pub data RollCall { due: List<Row>, missed: List<roster.Shift> }

const missed_shown_for = 24h

export query current(staff: Staff, db: State, now: Now) -> RollCall {
  officer = User.of_staff(staff)
  ended = roster.shifts_between(db, now - missed_shown_for, now)
    .filter(shift => shift.posting.ends <= now)
  RollCall {
    due: due_shifts(db, now)
      .map(shift => row_for(db, officer, shift, now))
      .sorted_by(row => (not row.has_started, Int(row.status), -row.unread_safety)),
    missed: ended.filter(shift => {
      pass = state.reading_pass(officer, db.shift(shift.id).person_id)
      db.acknowledged_at(pass, shift.id) is none
    }),
  }
}

fn due_shifts(db: State, now: Moment) -> List<roster.Shift> {
  // The range leaves out its end, and a shift that starts just then is due too.
  roster.shifts_between(db, now, now + acknowledging_opens + 1us)
}

fn row_for(db: State, officer: User, shift: roster.Shift, now: Moment) -> Row {
  saved = db.shift(shift.id)
  pass = state.reading_pass(officer, saved.person_id)
  acknowledged_at = db.acknowledged_at(pass, shift.id)
  unread = sorting.lines_for(db, saved, now)
    .filter(line => db.unread_entries(pass, line.id, line.problem).has(true))
  history = sorting.history_of(db, saved.person_id)
  Row {
    shift,
    status: status_of(
      is_due: true,
      is_acknowledged: acknowledged_at is not none,
      unread: unread.size,
    ),
    acknowledged_at,
    unread: unread.size,
    unread_safety: unread.count(line => line.problem.urgency is :safety),
    has_started: saved.posting.starts <= now,
    is_first_time: saved.posting.subjects().any(subject => {
      sorting.last_worked(history, subject, saved.posting.starts, now) is none
    }),
  }
}
