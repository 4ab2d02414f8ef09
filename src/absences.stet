// Works out when someone last worked at their station and on the vehicle that they ride. A
// briefing's sections and cards, and the roll call's "First time", all go by this.
import ../share/postings { Posting }
import ../share/vocabulary { Subject }
import ./promises
import ./records { ServiceLogs, Shift }
import ./riding
import ./state { State }

// Time that someone spent with a station or a vehicle. A swap may cut it short of its shift's end.
pub data Visit { station_id: Text, ends: Moment, was_cut_short: Bool }

// Someone's time away from a station or a vehicle. `last_visit` is none if they've never worked
// with it, and then all earlier time is the absence.
pub data Absence { subject: Subject, last_visit: Visit?, back: Moment }

pub fn Absence.left(self) -> Moment? { @last_visit?.ends }
pub fn Absence.began_by(self, moment: Moment) -> Bool { (@left() else moment) <= moment }

// Returns the absence from this shift's station, and then the one from any vehicle that's ridden.
pub fn for_shift(db: State, shift: Shift, now: Moment) -> List<Absence> {
  claim result.all_distinct(absence => absence.subject)
  claim every subject: Subject {
    promises.is_with(db.service, shift.posting, subject)
      == any absence in result { absence.subject == subject }
  }

  claim every absence in result { is_right(absence, db, shift, now) }

  history = history_of(db, shift.person_id)
  riding.subjects(db.service, shift.posting).map(subject => {
    back = returned_at(db.service, shift.posting, subject)
    Absence { subject, last_visit: last_worked(db.service, history, subject, back, now), back }
  })
}

fn history_of(db: State, person_id: Str) -> List<Posting> {
  claim every id: Text {
    if db.shifts.row(id) is some(shift) and shift.person_id == person_id {
      result.has(shift.posting)
    }
  }

  claim every posting in result {
    any id: Text {
      db.shifts.row(id) is some(shift) and shift.person_id == person_id and shift.posting == posting
    }
  }

  db.shifts.all_with_key(it => it.person, person_id).to_list().map(((_, shift)) => shift.posting)
}

// Returns when they came to the station, or got on the vehicle this time.
fn returned_at(logs: ServiceLogs, posting: Posting, subject: Subject) -> Moment {
  claim if promises.is_with(logs, posting, subject) {
    every at: Moment {
      (result <= at) == promises.is_after_return(logs, posting, subject, at)
    }
  }

  match subject {
    :station(_) => posting.starts
    :vehicle(_) => riding.last_stretch(logs, posting).starts
  }
}

// Returns their latest time with this subject before they return. A shift that's only planned
// doesn't count, since they haven't been there yet.
fn last_worked(
  logs: ServiceLogs,
  history: [Posting],
  subject: Subject,
  back: Moment,
  now: Moment,
) -> Visit? {
  claim if result is some(last) {
    last.ends <= back and any past in history {
      past.starts <= now
        and past.starts < last.ends <= past.ends
        and promises.was_with(logs, past, subject, last.ends)
    }
  }

  claim every past in history {
    every until: Moment {
      if past.starts <= now
          and past.starts < until <= min(past.ends, back)
          and promises.was_with(logs, past, subject, until) {
        result is some(last) and until <= last.ends
      }
    }
  }

  visits = history.filter_map(past => {
    if past.starts > now { return none }
    ends = try left_at(logs, past, subject, min(past.ends, back))
    Visit { station_id: past.station_id, ends, was_cut_short: ends < past.ends }
  })

  visits.max_by(visit => visit.ends)
}

// Returns the end of their time with this subject, in the part of a shift that's before `until`.
fn left_at(logs: ServiceLogs, past: Posting, subject: Subject, until: Moment) -> Moment? {
  match subject {
    :station(id) => if past.station_id == id and past.starts < until { until } else { none }
    :vehicle(id) => riding.last_moment(logs, past, until, id, is_on_it: true)
  }
}

// Whether it runs from the end of their last visit, if they've made one, until their return.
pub spec fn is_right(absence: Absence, db: State, shift: Shift, now: Moment) -> Bool {
  subject = absence.subject
  ends_a_visit = if absence.last_visit is some(last) {
    promises.is_earlier_visit(db, shift, subject, now, last.ends)
  } else {
    true
  }

  ends_a_visit and every at: Moment {
    absence.began_by(at) == promises.is_after_leaving(db, shift, subject, now, at)
      and (absence.back <= at) == promises.is_after_return(db.service, shift.posting, subject, at)
  }
}
