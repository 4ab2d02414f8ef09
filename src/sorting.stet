// Works out what belongs in a briefing: when its reader last worked with the station and with the
// vehicle, and so which section each problem goes in.
import ../share/postings { Posting }
import ../share/vocabulary { Section, Subject }
import ./promises
import ./records { Problem, Shift }
import ./state { State }

// Someone's time away from one station or vehicle. `left` is none if they've never worked with it.
data Absence { left: Moment?, back: Moment }

pub data Line { id: Text, problem: Problem, section: Section }

// Returns the problems in the briefing for this shift.
pub fn lines_for(db: State, shift: Shift, now: Moment) -> List<Line> {
  // However long they've been away, no open problem with their station or vehicle is left out.
  claim every id: Text {
    if db.problems.row(id) is some(problem)
        and problem.is_open()
        and shift.posting.involves(problem.subject) {
      any line in result { line.id == id and line.section != :fixed }
    }
  }

  history = history_of(db, shift.person_id)
  back = shift.posting.starts
  station_lines = lines_about(db, :station(shift.posting.station_id), history, back, now)
  vehicle_id = shift.posting.vehicle_id else return station_lines
  station_lines + lines_about(db, :vehicle(vehicle_id), history, back, now)
}

pub fn history_of(db: State, person_id: Str) -> List<Posting> {
  db.shifts.all_with_key(it => it.person, person_id).map(row => row.value().posting)
}

// Returns their latest shift with this subject before they return. One that's only planned doesn't
// count, since they haven't been there yet.
pub fn last_worked(history: [Posting], subject: Subject, back: Moment, now: Moment) -> Posting? {
  claim if result is some(last) {
    history.has(last) and last.involves(subject) and last.starts < back and last.starts <= now
  }

  claim every past in history {
    if past.involves(subject) and past.starts < back and past.starts <= now {
      result is some(last) and past.ends <= last.ends
    }
  }

  worked =
    history.filter(past => past.involves(subject) and past.starts < back and past.starts <= now)
  worked.max_by(past => past.ends)
}

fn lines_about(
  db: State,
  subject: Subject,
  history: [Posting],
  back: Moment,
  now: Moment,
) -> List<Line> {
  claim every id: Text {
    if db.problems.row(id) is some(problem) and problem.is_open() and problem.subject == subject {
      any line in result { line.id == id and line.section != :fixed }
    }
  }

  absence = Absence { left: last_worked(history, subject, back, now)?.ends, back }
  open = db.problems.all_with_key(it => it.open, subject.id()).to_list()

  // No earlier fix can matter, so a log that goes back years costs nothing.
  since = min(absence.left else back, back)
  fixed =
    db.problems.all_by(it => it.fixed).under(subject.id()).from((subject.id(), since)).to_list()
  into_lines(open, absence) + into_lines(fixed, absence)
}

fn into_lines(rows: [(Text, Problem)], absence: Absence) -> List<Line> {
  claim every row in rows {
    if row.1.is_open() {
      any line in result { line.id == row.0 and line.section != :fixed }
    }
  }

  var lines = List<Line>()
  for (id, problem) in rows {
    section = section_for(problem, absence) else continue
    lines.push(Line { id, problem, section })
  }

  lines
}

// Returns none for a problem that's left out.
fn section_for(problem: Problem, absence: Absence) -> Section? {
  spec knew_of_it = absence.left is some(left) and promises.was_open_before(problem, left)
  claim result == promises.section(problem, knew_of_it, absence.back)

  // Nobody is told that something is fixed, or told nothing of it, unless its last word is a fix.
  spec is_fixed = problem.entries[problem.entries.size - 1].kind == :fixed
  claim if result is none or result == :fixed { is_fixed }

  // Whatever happens to a problem once their shift has begun, it stays in their briefing.
  claim if problem.entries[problem.entries.size - 1].at >= absence.back { result is not none }

  // A problem that came and went while they were away is left out.
  spec was_all_while_away = every entry in problem.entries {
    entry.at < absence.back
      and (absence.left is none or (absence.left is some(left) and left <= entry.at))
  }

  claim if is_fixed and was_all_while_away { result is none }

  was_known = absence.left is some(left) and was_open_before(problem, left)
  section_rules(problem.is_open(), was_known, is_since_return: problem.latest().at >= absence.back)
}

table section_rules(is_open: Bool, was_known: Bool, is_since_return: Bool) -> Section? {
  true  | false | _     => :new
  true  | true  | _     => :standing
  false | true  | _     => :fixed
  false | false | true  => :fixed  // It was still a problem once their shift had begun.
  false | false | false => none
}

fn was_open_before(problem: Problem, moment: Moment) -> Bool {
  claim result == promises.was_open_before(problem, moment)

  problem.entries.last_where(entry => entry.at < moment) is some(last) and last.kind != :fixed
}
