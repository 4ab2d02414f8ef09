// Searches a log for the problems that might belong in a briefing, without reading all of it.
// sorting.stet decides which of them do.
import ./absences { Absence }
import ./promises
import ./records { Problem }
import ./state { ReadingPass, State }

// `was_heard_of` says whether the reader has had word of it since they left.
pub data Candidate { problem: Problem, was_heard_of: Bool }

// Returns them by id.
pub fn candidates_about(db: State, pass: ReadingPass, absence: Absence) -> Map<Text, Candidate> {
  subject_id = absence.subject.id()
  open = open_problems(db, subject_id)

  // No earlier fix can matter, so a log that goes back years costs nothing. On a first visit one
  // can, but only in a problem that they've read or written in.
  fixed = fixed_since(db, subject_id, min(absence.left() else absence.back, absence.back))
  familiar = if absence.left() is none {
    read_or_written(db, subject_id, pass.person_id, db.problems_read(pass))
  } else {
    []
  }

  candidates = (open + fixed + familiar).map(((id, problem)) => {
    (id, Candidate { problem, was_heard_of: has_heard(db, pass, id, problem, absence) })
  })

  // A problem may be found twice, but a Map has it once.
  Map.of(candidates, row => row)
}

fn open_problems(db: State, subject_id: Str) -> List<(Text, Problem)> {
  claim every (id, problem) in result { identical(db.problems.row(id), some(problem)) }
  claim every id: Text {
    if db.problems.row(id) is some(problem)
        and problem.subject.id() == subject_id
        and problem.is_open() {
      any row in result { row.0 == id }
    }
  }

  db.problems.all_with_key(it => it.open, subject_id).to_list()
}

fn fixed_since(db: State, subject_id: Str, since: Moment) -> List<(Text, Problem)> {
  claim every (id, problem) in result { identical(db.problems.row(id), some(problem)) }
  claim every id: Text {
    if db.problems.row(id) is some(problem)
        and problem.subject.id() == subject_id
        and not problem.is_open()
        and problem.latest().at >= since {
      any row in result { row.0 == id }
    }
  }

  db.problems.all_by(it => it.fixed).under(subject_id).from((subject_id, since)).to_list()
}

// `read_ids` has the ids of the problems that they've read, wherever those were.
fn read_or_written(
  db: State,
  subject_id: Str,
  person_id: Str,
  read_ids: [Text],
) -> List<(Text, Problem)> {
  claim every (id, problem) in result { identical(db.problems.row(id), some(problem)) }
  claim every id: Text {
    if db.problems.row(id) is some(problem)
        and problem.subject.id() == subject_id
        and not problem.is_open()
        and (read_ids.has(id) or any entry in problem.entries {
          entry.kind != :fixed and entry.author_id == person_id
        }) {
      any row in result { row.0 == id }
    }
  }

  read_here = read_ids
    .filter(id => db.problems.read(id, problem => problem.subject.id() == subject_id) == true)
    .filter_map(id => (id, try db.problems.get(id)))
  read_here + db.problems.all_with_key(it => it.writers, (subject_id, person_id)).to_list()
}

// Whether they wrote or acknowledged anything but a fix from after they left.
pub fn has_heard(
  db: State,
  pass: ReadingPass,
  id: Str,
  problem: Problem,
  absence: Absence,
) -> Bool {
  claim result
    == (absence.began_by(problem.latest().at) and any i, entry in problem.entries {
      entry.kind != :fixed
        and not promises.is_unread(db, pass.person_id, id, i, entry)
        and absence.began_by(entry.at)
    })

  unread = db.unread_entries(pass, id, problem)
  has_heard_entry = List.filled_by(unread.size, i => {
    not unread[i] and problem.entries[i].kind != :fixed and absence.began_by(problem.entries[i].at)
  })

  has_heard_entry.has(true) and absence.began_by(problem.latest().at)
}
