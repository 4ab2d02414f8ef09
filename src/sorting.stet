// Works out what belongs in a briefing: when its reader last worked with the station and with the
// vehicle, and so which section each problem goes in.
import ../share/postings { Posting }
import ../share/vocabulary { Section, Subject }
import ./promises
import ./records { Problem, Shift }
import ./state { State }

// Someone's time away from one station or vehicle. `left` is none if they've never worked with it.
data Absence { left: Moment?, back: Moment }

pub data Line { id: Text, problem: Problem, section: Section }

// Returns the problems in the briefing for this shift.
pub fn lines_for(db: State, shift: Shift, now: Moment) -> List<Line> {
  // However long they've been away, no open problem with their station or vehicle is left out.
  claim every id: Text {
    if db.problems.row(id) is some(problem)
        and problem.is_open()
        and shift.posting.involves(problem.subject) {
      any line in result { line.id == id and line.section != :fixed }
    }
  }

  // It has each problem that belongs, once, as it's saved and in its section, and nothing else.
  claim every id: Text {
    if db.problems.row(id) is some(problem)
        and promises.section_in(db, shift, problem, now) is not none {
      any line in result { line.id == id }
    }
  }

  claim result.all_distinct(line => line.id)
  claim every line in result {
    identical(db.problems.row(line.id), some(line.problem))
      and promises.section_in(db, shift, line.problem, now) == line.section
  }

  history = history_of(db, shift.person_id)
  back = shift.posting.starts
  station_lines = lines_about(db, :station(shift.posting.station_id), history, back, now)
  vehicle_id = shift.posting.vehicle_id else return station_lines
  station_lines + lines_about(db, :vehicle(vehicle_id), history, back, now)
}

pub fn history_of(db: State, person_id: Str) -> List<Posting> {
  claim every id: Text {
    if db.shifts.row(id) is some(shift) and shift.person_id == person_id {
      result.has(shift.posting)
    }
  }

  claim every posting in result {
    any id: Text {
      db.shifts.row(id) is some(shift) and shift.person_id == person_id and shift.posting == posting
    }
  }

  db.shifts.all_with_key(it => it.person, person_id).to_list().map(((_, shift)) => shift.posting)
}

// Returns their latest shift with this subject before they return. One that's only planned doesn't
// count, since they haven't been there yet.
pub fn last_worked(history: [Posting], subject: Subject, back: Moment, now: Moment) -> Posting? {
  claim if result is some(last) {
    history.has(last) and last.involves(subject) and last.starts < back and last.starts <= now
  }

  claim every past in history {
    if past.involves(subject) and past.starts < back and past.starts <= now {
      result is some(last) and past.ends <= last.ends
    }
  }

  worked =
    history.filter(past => past.involves(subject) and past.starts < back and past.starts <= now)
  worked.max_by(past => past.ends)
}

fn lines_about(
  db: State,
  subject: Subject,
  history: [Posting],
  back: Moment,
  now: Moment,
) -> List<Line> {
  spec away = Absence { left: last_worked(history, subject, back, now)?.ends, back }
  claim every id: Text {
    if db.problems.row(id) is some(problem)
        and problem.subject == subject
        and section_for(problem, away) is not none {
      any line in result { line.id == id }
    }
  }

  claim result.all_distinct(line => line.id)
  claim every line in result {
    identical(db.problems.row(line.id), some(line.problem))
      and line.problem.subject == subject
      and section_for(line.problem, away) == line.section
  }

  absence = Absence { left: last_worked(history, subject, back, now)?.ends, back }
  open = open_problems(db, subject.id())

  // No earlier fix can matter, so a log that goes back years costs nothing.
  fixed = fixed_since(db, subject.id(), min(absence.left else back, back))

  // The prover can't tell that a walk of an index repeats no row, but it can of a Map.
  into_lines(Map.of(open + fixed, row => row), subject, absence)
}

fn open_problems(db: State, subject_id: Str) -> List<(Text, Problem)> {
  claim every (id, problem) in result { identical(db.problems.row(id), some(problem)) }
  claim every id: Text {
    if db.problems.row(id) is some(problem)
        and problem.subject.id() == subject_id
        and problem.is_open() {
      any row in result { row.0 == id }
    }
  }

  db.problems.all_with_key(it => it.open, subject_id).to_list()
}

fn fixed_since(db: State, subject_id: Str, since: Moment) -> List<(Text, Problem)> {
  claim every (id, problem) in result { identical(db.problems.row(id), some(problem)) }
  claim every id: Text {
    if db.problems.row(id) is some(problem)
        and problem.subject.id() == subject_id
        and not problem.is_open()
        and problem.latest().at >= since {
      any row in result { row.0 == id }
    }
  }

  db.problems.all_by(it => it.fixed).under(subject_id).from((subject_id, since)).to_list()
}

fn into_lines(problems: Map<Text, Problem>, subject: Subject, absence: Absence) -> List<Line> {
  claim every id, problem in problems {
    if problem.subject == subject and section_for(problem, absence) is not none {
      any line in result { line.id == id }
    }
  }

  claim result.all_distinct(line => line.id)
  claim every line in result {
    identical(problems.get(line.id), some(line.problem))
      and line.problem.subject == subject
      and section_for(line.problem, absence) == line.section
  }

  var lines = List<Line>()
  for id, problem in problems {
    // The indexes go by id alone, and no rule keeps a station's from being a vehicle's too.
    if problem.subject != subject { continue }
    section = section_for(problem, absence) else continue
    lines.push(Line { id, problem, section })
  }

  lines
}

// Returns none for a problem that's left out.
fn section_for(problem: Problem, absence: Absence) -> Section? {
  spec knew_of_it = absence.left is some(left) and promises.was_open_before(problem, left)
  claim result == promises.section(problem, knew_of_it, absence.back)

  // Nobody is told that something is fixed, or told nothing of it, unless its last word is a fix.
  spec is_fixed = problem.entries[problem.entries.size - 1].kind == :fixed
  claim if result is none or result == :fixed { is_fixed }

  // Whatever happens to a problem once their shift has begun, it stays in their briefing.
  claim if problem.entries[problem.entries.size - 1].at >= absence.back { result is not none }

  // A problem that came and went while they were away is left out.
  spec was_all_while_away = every entry in problem.entries {
    entry.at < absence.back
      and (absence.left is none or (absence.left is some(left) and left <= entry.at))
  }

  claim if is_fixed and was_all_while_away { result is none }

  was_known = absence.left is some(left) and was_open_before(problem, left)
  section_rules(problem.is_open(), was_known, is_since_return: problem.latest().at >= absence.back)
}

table section_rules(is_open: Bool, was_known: Bool, is_since_return: Bool) -> Section? {
  true  | false | _     => :new
  true  | true  | _     => :standing
  false | true  | _     => :fixed
  false | false | true  => :fixed  // It was still a problem once their shift had begun.
  false | false | false => none
}

fn was_open_before(problem: Problem, moment: Moment) -> Bool {
  claim result == promises.was_open_before(problem, moment)

  problem.entries.last_where(entry => entry.at < moment) is some(last) and last.kind != :fixed
}
