// Decides what belongs in a briefing, and which section each problem goes in. absences.stet says
// when its reader was away, and searching.stet finds the problems to consider.
import ../share/vocabulary { Section }
import ./absences { Absence }
import ./promises
import ./records { Problem, Shift }
import ./searching { Candidate, candidates_about, has_heard }
import ./state { ReadingPass, State }

pub data Line { id: Text, problem: Problem, section: Section }

// Returns the problems in the briefing for this shift.
pub fn lines_for(db: State, pass: ReadingPass, shift: Shift, now: Moment) -> List<Line> {
  proved require pass.person_id == shift.person_id

  // However long they've been away, no open problem with their station or their ride is left out.
  claim every id: Text {
    if db.problems.row(id) is some(problem)
        and problem.is_open()
        and promises.is_with(db.service, shift.posting, problem.subject) {
      any line in result { line.id == id and line.section != :fixed }
    }
  }

  // Nobody goes on believing what they wrote or acknowledged while away, once it has been fixed.
  claim every id: Text {
    if db.problems.row(id) is some(problem)
        and not problem.is_open()
        and promises.is_with(db.service, shift.posting, problem.subject) {
      every i, entry in problem.entries {
        if entry.kind != :fixed
            and not promises.is_unread(db, shift.person_id, id, i, entry)
            and promises.is_after_leaving(db, shift, problem.subject, now, entry.at)
            and entry.at <= problem.latest().at {
          any line in result { line.id == id and line.section == :fixed }
        }
      }
    }
  }

  // Nobody is troubled with what came and went while they were away, and was never theirs to know.
  claim every line in result {
    line.problem.is_open() or any i, entry in line.problem.entries {
      promises.is_after_return(db.service, shift.posting, line.problem.subject, entry.at)
        or not promises.is_after_leaving(db, shift, line.problem.subject, now, entry.at)
        or (entry.kind != :fixed and not promises.is_unread(db, shift.person_id, line.id, i, entry))
    }
  }

  // It has each problem that belongs, once, as it's saved and in its section, and nothing else.
  claim every id: Text {
    if db.problems.row(id) is some(problem)
        and promises.section_in(db, shift, id, problem, now) is not none {
      any line in result { line.id == id }
    }
  }

  claim result.all_distinct(line => line.id)
  claim every line in result {
    identical(db.problems.row(line.id), some(line.problem))
      and promises.section_in(db, shift, line.id, line.problem, now) == line.section
  }

  // `same_lines` can't see inside a function that has claims like those above.
  claim identical(result, gather(db, pass, shift, now))

  lines = gather(db, pass, shift, now)
  spec all_away = absences.for_shift(db, shift, now)
  proof none_twice(db, pass, all_away)
  prove every away in all_away {
    every id: Text {
      if db.problems.row(id) is some(problem) and problem.subject == away.subject {
        section_for(problem, away, has_heard(db, pass, id, problem, away))
          == promises.section_in(db, shift, id, problem, now)
      }
    }
  }

  prove every away in all_away {
    every line in lines_about(db, pass, away) {
      any kept in lines { kept.id == line.id }
    }
  }

  prove every line in lines {
    identical(db.problems.row(line.id), some(line.problem))
      and promises.section_in(db, shift, line.id, line.problem, now) == line.section
  }

  prove every id: Text {
    if db.problems.row(id) is some(problem)
        and promises.section_in(db, shift, id, problem, now) is not none {
      any line in lines { line.id == id }
    }
  }

  lines
}

fn gather(db: State, pass: ReadingPass, shift: Shift, now: Moment) -> List<Line> {
  absences.for_shift(db, shift, now).flat_map(absence => lines_about(db, pass, absence))
}

// A problem has one subject, so two absences never give a line for the same one.
proof fn none_twice(db: State, pass: ReadingPass, all_away: [Absence]) {
  require all_away.all_distinct(away => away.subject)
  claim all_away.flat_map(away => lines_about(db, pass, away)).all_distinct(line => line.id)

  if all_away.is_empty() { return }
  (earlier, last) = (all_away[..all_away.size - 1], all_away[all_away.size - 1])
  none_twice(db, pass, earlier)
  prove every line in earlier.flat_map(away => lines_about(db, pass, away)) {
    db.problems.row(line.id) is some(problem) and problem.subject != last.subject
  }
}

fn lines_about(db: State, pass: ReadingPass, absence: Absence) -> List<Line> {
  claim every id: Text {
    if db.problems.row(id) is some(problem)
        and problem.subject == absence.subject
        and section_for(problem, absence, has_heard(db, pass, id, problem, absence)) is not none {
      any line in result { line.id == id }
    }
  }

  claim result.all_distinct(line => line.id)
  claim every line in result {
    identical(db.problems.row(line.id), some(line.problem))
      and line.problem.subject == absence.subject
      and section_for(line.problem, absence, has_heard(db, pass, line.id, line.problem, absence))
        == line.section
  }

  // `same_lines` can't see inside a function that has claims like those above.
  claim identical(result, into_lines(candidates_about(db, pass, absence), absence))

  candidates = candidates_about(db, pass, absence)
  prove every id: Text {
    if db.problems.row(id) is some(problem)
        and problem.subject == absence.subject
        and section_for(problem, absence, has_heard(db, pass, id, problem, absence)) is not none {
      candidates.has(id)
    }
  }

  into_lines(candidates, absence)
}

fn into_lines(candidates: Map<Text, Candidate>, absence: Absence) -> List<Line> {
  claim every id, found in candidates {
    if found.problem.subject == absence.subject
        and section_for(found.problem, absence, found.was_heard_of) is not none {
      any line in result { line.id == id }
    }
  }

  claim result.all_distinct(line => line.id)
  claim every line in result {
    candidates.get(line.id) is some(found)
      and identical(found.problem, line.problem)
      and line.problem.subject == absence.subject
      and section_for(line.problem, absence, found.was_heard_of) == line.section
  }

  var lines = List<Line>()
  for id, found in candidates {
    Candidate { problem, was_heard_of } = found

    // The indexes go by id alone, and no rule keeps a station's from being a vehicle's too.
    if problem.subject != absence.subject { continue }
    section = section_for(problem, absence, was_heard_of) else continue
    lines.push(Line { id, problem, section })
  }

  lines
}

// Returns none for a problem that's left out.
fn section_for(problem: Problem, absence: Absence, was_heard_of: Bool) -> Section? {
  spec knew_of_it = absence.left() is some(left) and promises.was_open_before(problem, left)
  spec is_since_return = problem.entries[problem.entries.size - 1].at >= absence.back
  claim result == promises.section(problem, knew_of_it, was_heard_of, is_since_return)

  // Nobody is told that something is fixed, or told nothing of it, unless its last word is a fix.
  spec is_fixed = problem.entries[problem.entries.size - 1].kind == :fixed
  claim if result is none or result == :fixed { is_fixed }

  // Whatever happens to a problem once they're back, it stays in their briefing.
  claim if is_since_return { result is not none }

  // A problem that came and went while they were away is left out, unless they had word of it.
  spec was_all_while_away = every entry in problem.entries {
    entry.at < absence.back
      and (absence.left() is none or (absence.left() is some(left) and left <= entry.at))
  }

  claim if is_fixed and was_all_while_away { (result is none) == not was_heard_of }

  was_known = absence.left() is some(left) and was_open_before(problem, left)
  section_rules(
    problem.is_open(),
    was_known,
    was_heard_of,
    is_since_return: problem.latest().at >= absence.back,
  )
}

table section_rules(
  is_open: Bool,
  was_known: Bool,
  was_heard_of: Bool,
  is_since_return: Bool,
) -> Section? {
  true  | false | _     | _     => :new
  true  | true  | _     | _     => :standing
  false | true  | _     | _     => :fixed
  false | false | true  | _     => :fixed  // They'd otherwise go on thinking that it's broken.
  false | false | false | true  => :fixed  // It was still a problem once they were back.
  false | false | false | false => none
}

fn was_open_before(problem: Problem, moment: Moment) -> Bool {
  claim result == promises.was_open_before(problem, moment)

  problem.entries.last_where(entry => entry.at < moment) is some(last) and last.kind != :fixed
}

// ## For privacy.stet
// What others have read makes no difference to someone's lines.

pub proof fn same_lines(one: State, other: State, pass: ReadingPass, shift: Shift, now: Moment) {
  require identical(one.problems, other.problems), identical(one.shifts, other.shifts)
  require identical(one.service, other.service)
  require promises.have_read_alike(one, other, pass.person_id), pass.person_id == shift.person_id
  claim identical(lines_for(one, pass, shift, now), lines_for(other, pass, shift, now))

  state.same_problems_read(one, other, pass)
  prove every absence: Absence {
    identical(candidates_about(one, pass, absence), candidates_about(other, pass, absence))
  }
}
