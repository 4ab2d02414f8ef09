// Shows officers who has acknowledged their briefing, and who hasn't.
import server/backend { Now, Staff, User }
import ../share/postings { acknowledging_opens }
import ../share/status { Status, status_of }
import ./absences
import ./promises
import ./records
import ./roster
import ./sorting
import ./state { State }

// The counts are of problems. `is_first_time` is about either the station or the ride.
pub data Row {
  shift: roster.Shift,
  status: Status,
  acknowledged_at: Moment?,
  unread: Int,
  unread_safety: Int,
  has_started: Bool,
  is_first_time: Bool,
}

// `due` has the briefings that can be acknowledged now, and `missed` has the shifts that recently
// ended with no acknowledgment.
pub data RollCall { due: List<Row>, missed: List<roster.Shift> }

const missed_shown_for = 24h

export query current(staff: Staff, db: State, now: Now) -> RollCall {
  claim if succeeds {
    are_just_those_due(result.due, db, now) and are_just_those_missed(result.missed, db, now)
  }

  officer = User.of_staff(staff)
  RollCall { due: due_rows(db, officer, now), missed: missed_shifts(db, officer, now) }
}

// Gives the ids of the shifts, in any part of the roll call, whose person is disabled.
export query disabled_ids(staff: Staff, now: Now) -> List<Text> {
  roster.disabled_shifts(User.of_staff(staff), now - missed_shown_for, due_until(now))
}

fn due_rows(db: State, officer: User, now: Moment) -> List<Row> {
  claim if succeeds { are_just_those_due(result, db, now) }

  due_shifts(db, now)
    .map(shift => row_for(db, officer, shift, now))
    .sorted_by(row => (not row.has_started, Int(row.status), -row.unread_safety))
}

fn missed_shifts(db: State, officer: User, now: Moment) -> List<roster.Shift> {
  claim if succeeds { are_just_those_missed(result, db, now) }

  ended = roster.shifts_between(db, now - missed_shown_for, now)
    .filter(shift => shift.posting.ends <= now)
  ended.filter(shift => {
    pass = state.reading_pass(officer, db.shift(shift.id).person_id)
    db.acknowledged_at(pass, shift.id) is none
  })
}

fn due_shifts(db: State, now: Moment) -> List<roster.Shift> {
  roster.shifts_between(db, now, due_until(now))
}

// A range leaves out its end, and a shift that starts just then is due too.
fn due_until(now: Moment) -> Moment { now + acknowledging_opens + 1us }

fn row_for(db: State, officer: User, shift: roster.Shift, now: Moment) -> Row {
  claim if succeeds { identical(result.shift, shift) and is_right(result, db, now) }

  saved = db.shift(shift.id)
  pass = state.reading_pass(officer, saved.person_id)
  acknowledged_at = db.acknowledged_at(pass, shift.id)
  unread = sorting.lines_for(db, pass, saved, now)
    .filter(line => db.unread_entries(pass, line.id, line.problem).has(true))
  prove every line in unread {
    identical(db.problems.row(line.id), some(line.problem))
      and promises.section_in(db, saved, line.id, line.problem, now) is not none
      and promises.has_unread(db, saved.person_id, line.id, line.problem)
  }

  prove every id: Text {
    if db.problems.row(id) is some(problem)
        and promises.section_in(db, saved, id, problem, now) is not none
        and promises.has_unread(db, saved.person_id, id, problem) {
      any line in unread { line.id == id }
    }
  }

  unread_safety = unread.count(line => line.problem.heading().urgency is :safety)
  prove (unread_safety > 0)
    == any line in unread { promises.latest_heading(line.problem).urgency is :safety }

  prove (unread_safety > 0) == is_behind_on_safety(db, saved, now)
  Row {
    shift,
    status: status_of(
      is_due: true,
      is_acknowledged: acknowledged_at is not none,
      unread: unread.size,
    ),
    acknowledged_at,
    unread: unread.size,
    unread_safety,
    has_started: saved.posting.starts <= now,
    is_first_time: absences.for_shift(db, saved, now).any(absence => absence.last_visit is none),
  }
}

// ## What the claims ask of a roll call

spec fn are_just_those_due(rows: [Row], db: State, now: Moment) -> Bool {
  misses_none = every id: Text {
    if db.shifts.row(id) is some(shift) and promises.is_due(shift.posting, now) {
      any row in rows { row.shift.id == id }
    }
  }

  misses_none and every row in rows {
    roster.is_true_copy(row.shift, db)
      and promises.is_due(row.shift.posting, now)
      and is_right(row, db, now)
  }
}

spec fn is_right(row: Row, db: State, now: Moment) -> Bool {
  shift = db.shifts.row(row.shift.id) else return false
  is_behind = any id: Text {
    db.problems.row(id) is some(problem)
      and promises.section_in(db, shift, id, problem, now) is not none
      and promises.has_unread(db, shift.person_id, id, problem)
  }

  (row.unread_safety > 0) == is_behind_on_safety(db, shift, now)
    and row.has_started == (shift.posting.starts <= now)
    and row.acknowledged_at == promises.acknowledged_at(db, row.shift.id)
    and row.status
      == if row.acknowledged_at is none { :missing } else if is_behind { :behind } else { :done }
}

spec fn is_behind_on_safety(db: State, shift: records.Shift, now: Moment) -> Bool {
  any id: Text {
    db.problems.row(id) is some(problem)
      and promises.section_in(db, shift, id, problem, now) is not none
      and promises.has_unread(db, shift.person_id, id, problem)
      and promises.latest_heading(problem).urgency is :safety
  }
}

spec fn are_just_those_missed(shifts: [roster.Shift], db: State, now: Moment) -> Bool {
  misses_none = every id: Text {
    if was_missed(db, id, now) {
      any shift in shifts { shift.id == id }
    }
  }

  misses_none and every shift in shifts {
    roster.is_true_copy(shift, db) and was_missed(db, shift.id, now)
  }
}

spec fn was_missed(db: State, id: Str, now: Moment) -> Bool {
  db.shifts.row(id) is some(shift)
    and now - 24h < shift.posting.ends <= now
    and promises.acknowledged_at(db, id) is none
}
