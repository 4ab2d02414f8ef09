// Works out what belongs in a briefing: when its reader last worked with the station and with the
// vehicle, and so which section each problem goes in.
import ../share/postings { Posting }
import ../share/vocabulary { Section, Subject }
import ./records { Problem, Shift }
import ./state { State }

// Someone's time away from one station or vehicle. `left` is none if they've never worked with it.
data Absence { left: Moment?, back: Moment }

pub data Line { id: Text, problem: Problem, section: Section }

// Returns the problems in the briefing for this shift.
pub fn lines_for(db: State, shift: Shift, now: Moment) -> List<Line> {
  history = history_of(db, shift.person_id)
  back = shift.posting.starts
  shift.posting.subjects().flat_map(subject => {
    left = last_worked(history, subject, back, now)?.ends
    lines_about(db, subject, Absence { left, back })
  })
}

pub fn history_of(db: State, person_id: Str) -> List<Posting> {
  db.shifts.all_with_key(it => it.person, person_id).map(row => row.value().posting)
}

// Returns their latest shift with this subject before they return. One that's only planned doesn't
// count, since they haven't been there yet.
pub fn last_worked(history: [Posting], subject: Subject, back: Moment, now: Moment) -> Posting? {
  claim if result is some(last) {
    history.has(last) and last.involves(subject) and last.starts < back and last.starts <= now
  }

  claim every past in history {
    if past.involves(subject) and past.starts < back and past.starts <= now {
      result is some(last) and past.ends <= last.ends
    }
  }

  worked =
    history.filter(past => past.involves(subject) and past.starts < back and past.starts <= now)
  worked.max_by(past => past.ends)
}

fn lines_about(db: State, subject: Subject, absence: Absence) -> List<Line> {
  open = db.problems.all_with_key(it => it.open, subject.id()).to_list()

  // No earlier fix can matter, so a log that goes back years costs nothing.
  since = min(absence.left else absence.back, absence.back)
  fixed =
    db.problems.all_by(it => it.fixed).under(subject.id()).from((subject.id(), since)).to_list()
  (open + fixed).filter_map(((id, problem)) => some(Line {
    id,
    problem,
    section: try section_for(problem, absence),
  }))
}

// Returns none for a problem that's left out.
fn section_for(problem: Problem, absence: Absence) -> Section? {
  spec knew_of_it = absence.left is some(left) and was_open_before(problem, left)
  claim (result == :new) == (problem.is_open() and not knew_of_it)
  claim (result == :standing) == (problem.is_open() and knew_of_it)
  claim if not problem.is_open() and knew_of_it { result == :fixed }

  // Nobody is told that something is fixed, or told nothing of it, unless its last word is a fix.
  spec is_fixed = problem.entries[problem.entries.size - 1].kind == :fixed
  claim if result is none or result == :fixed { is_fixed }

  // A problem that came and went while they were away is left out.
  spec was_all_while_away = every entry in problem.entries {
    entry.at < absence.back
      and (absence.left is none or (absence.left is some(left) and left <= entry.at))
  }

  claim if is_fixed and was_all_while_away { result is none }

  was_known = absence.left is some(left) and was_open_before(problem, left)
  section_rules(problem.is_open(), was_known, is_since_return: problem.latest().at >= absence.back)
}

table section_rules(is_open: Bool, was_known: Bool, is_since_return: Bool) -> Section? {
  true  | false | _     => :new
  true  | true  | _     => :standing
  false | true  | _     => :fixed
  false | false | true  => :fixed  // It was still a problem once their shift had begun.
  false | false | false => none
}

fn was_open_before(problem: Problem, moment: Moment) -> Bool {
  // The last entry before that moment decides, and with no such entry there was no problem yet.
  claim every i, entry in problem.entries {
    if entry.at < moment and problem.entries[i + 1..].all(later => later.at >= moment) {
      result == (entry.kind != :fixed)
    }
  }

  claim if problem.entries.all(entry => entry.at >= moment) { not result }

  problem.entries.last_where(entry => entry.at < moment) is some(last) and last.kind != :fixed
}
