// The log of each station and vehicle. Everyone in the department reads them and writes in them.
import calls { Seen }
import server/backend { Tx, User }
import ../share/vocabulary { EntryKind, Heading, Remark, Subject, Title, Urgency }
import ./account
import ./promises
import ./records
import ./state { State }

pub data Report { title: Title, details: Remark, urgency: Urgency }
pub data Entry { kind: EntryKind, text: Text, author: Text, at: Moment }

// `title` and `urgency` are the latest, and `reported` has them from before any edit.
// `earlier_station` is where a vehicle was based when this was reported, if it has moved since.
pub data Problem {
  key id: Text,
  title: Text,
  urgency: Urgency,
  reported: Heading,
  is_open: Bool,
  earlier_station: Text?,
  entries: List<Entry>,
}

// `older` is what to pass as `before` for the next page of fixed problems, if there is one.
pub data Logbook { open: List<Problem>, fixed: List<Problem>, older: Text? }

pub data Tally { subject_id: Text, open: Int, safety: Int }

const page_size = 20

pub fn shown(db: State, id: Str, saved: records.Problem) -> Problem {
  claim if succeeds { result.id == id and is_true_copy(result, db, saved) }

  has_moved = station_of(db, saved.subject) != saved.station_id
  Heading { title, urgency } = saved.heading()
  Problem {
    id,
    title,
    urgency,
    reported: Heading { title: saved.reported_title, urgency: saved.reported_urgency },
    is_open: saved.is_open(),
    earlier_station: if has_moved { db.station(saved.station_id).name } else { none },
    entries: saved.entries.map(entry => Entry {
      kind: entry.kind,
      text: entry.text,
      author: account.name_of(db, entry.author_id),
      at: entry.at,
    }),
  }
}

// Whether this has all that the log says, with each entry under its author's name.
pub spec fn is_true_copy(problem: Problem, db: State, saved: records.Problem) -> Bool {
  problem.title == promises.latest_heading(saved).title
    and problem.urgency == promises.latest_heading(saved).urgency
    and problem.reported == Heading { title: saved.reported_title, urgency: saved.reported_urgency }
    and problem.is_open == (saved.entries[saved.entries.size - 1].kind != :fixed)
    and problem.entries.size == saved.entries.size
    and every i, entry in saved.entries {
      sent = problem.entries[i]
      sent.kind == entry.kind
        and sent.text == entry.text
        and sent.at == entry.at
        and sent.author == (db.names.row(entry.author_id) else "")
    }
}

spec fn are_most_urgent_first(listed: [Problem]) -> Bool {
  every i in 1..listed.size { Int(listed[i - 1].urgency) <= Int(listed[i].urgency) }
}

// Returns the id of the station that the subject is at now, and fails if there's no such subject.
fn station_of(db: State, subject: Subject) -> Text {
  match subject {
    :station(id) => {
      _ = db.station(id)
      id
    }
    :vehicle(id) => db.vehicle(id).station_id
  }
}

// ## Reading

// Gives the open problems by urgency and then newest first, and the latest fixes first.
export query logbook(_user: User, db: State, subject: Subject, before: Text?) -> Logbook {
  _ = station_of(db, subject)
  fixed = db.problems
    .all_by(it => it.fixed)
    .under(subject.id())
    .reversed()
    .page(before else "", page_size, (id, saved) => shown(db, id, saved))
  Logbook { open: open_with(db, subject.id()), fixed: fixed.items, older: fixed.next }
}

fn open_with(db: State, subject_id: Str) -> List<Problem> {
  claim if succeeds {
    are_most_urgent_first(result) and every problem in result {
      db.problems.row(problem.id) is some(saved) and is_true_copy(problem, db, saved)
    }
  }

  db.problems
    .all_with_key(it => it.open, subject_id)
    .reversed()
    .to_list()
    .map(((id, saved)) => shown(db, id, saved))
    .sorted_by(problem => Int(problem.urgency))
}

export query one(_user: User, db: State, id: Text) -> Problem { shown(db, id, db.problem(id)) }

// Counts the open problems of every station and vehicle.
export query tallies(_user: User, db: State) -> List<Tally> {
  claim if succeeds {
    every tally in result {
      open = db.problems.all_with_key(it => it.open, tally.subject_id).values()
      tally.safety == open.count(problem => promises.latest_heading(problem).urgency is :safety)
    }
  }

  (db.stations.all().keys() + db.vehicles.all().keys()).map(subject_id => {
    open = db.problems.all_with_key(it => it.open, subject_id).values()
    safety = open.count(problem => problem.heading().urgency is :safety)
    Tally { subject_id, open: open.size, safety }
  })
}

// ## Writing

export mutation report(
  _user: User,
  edit db: State,
  edit tx: Tx,
  subject: Subject,
  given: Report,
) -> Text {
  id = tx.new_id()
  db.problems.insert(id, records.Problem {
    subject,
    station_id: station_of(db, subject),
    reported_title: given.title,
    reported_urgency: given.urgency,
    entries: [signed(tx, :reported, given.details)],
  })

  id
}

export mutation add_update(_user: User, edit db: State, edit tx: Tx, id: Text, text: Remark) {
  if text.is_blank() { fail calls.invalid("Say what has changed.", field: "text") }
  if not db.problem(id).is_open() {
    fail calls.invalid("This has been marked fixed. If it's still a problem, reopen it.")
  }

  append(edit db, id, signed(tx, :updated, text))
}

// `seen` is how many entries they were shown, so that nobody closes a problem that a colleague has
// just said is worse.
export mutation mark_fixed(
  _user: User,
  edit db: State,
  edit tx: Tx,
  id: Text,
  seen: Seen<Int>,
  text: Remark,
) {
  claim succeeds
    == ((old db).problems.row(id) is some(was) and was.is_open() and seen.value == was.entries.size)

  problem = db.problem(id)
  if not problem.is_open() { fail calls.invalid("Someone has already marked this fixed.") }
  seen.check_unchanged(problem.entries.size)
  append(edit db, id, signed(tx, :fixed, text))
}

export mutation reopen(
  _user: User,
  edit db: State,
  edit tx: Tx,
  id: Text,
  seen: Seen<Int>,
  text: Remark,
) {
  claim succeeds
    == ((old db).problems.row(id) is some(was)
      and not was.is_open()
      and seen.value == was.entries.size
      and not text.is_blank())

  if text.is_blank() { fail calls.invalid("Say what's still wrong.", field: "text") }
  problem = db.problem(id)
  if problem.is_open() { fail calls.invalid("This problem is already open.") }
  seen.check_unchanged(problem.entries.size)
  append(edit db, id, signed(tx, :reopened, text))
}

// An edit is one more entry. So the log keeps what it said before, and the problem is unread again
// for everyone else.
export mutation edit_heading(
  _user: User,
  edit db: State,
  edit tx: Tx,
  id: Text,
  seen: Seen<Int>,
  heading: Heading,
) {
  claim succeeds
    == ((old db).problems.row(id) is some(was)
      and was.is_open()
      and seen.value == was.entries.size
      and heading != promises.latest_heading(was))

  // Rule 17.
  claim if fails { identical(db, old db) }
  claim db.problems.differs_only_at((old db).problems, id)
  claim if succeeds {
    db.problems.row(id) is some(edited)
      and edited.is_open()
      and promises.latest_heading(edited) == heading
  }

  // It stays in its section of every briefing, unless the clock has been set back.
  claim if (old db).problems.row(id) is some(was)
      and db.problems.row(id) is some(edited)
      and was.latest().at <= tx.now {
    every shift: records.Shift {
      every now: Moment {
        promises.section_in(db, shift, id, edited, now)
          == promises.section_in(old db, shift, id, was, now)
      }
    }
  }

  problem = db.problem(id)
  if not problem.is_open() {
    fail calls.invalid("This has been marked fixed. To edit it, reopen it.")
  }

  seen.check_unchanged(problem.entries.size)
  if heading == problem.heading() { fail calls.invalid("That would change nothing.") }
  append(edit db, id, signed(tx, :edited(heading), ""))
}

fn signed(tx: Tx, kind: EntryKind, text: Remark) -> records.Entry {
  records.Entry { kind, text, author_id: tx.user_id, at: tx.now }
}

fn append(edit db: State, id: Str, take entry: records.Entry) {
  var problem = db.problem(id)
  problem.entries.push(entry)
  db.problems.put(id, problem)
}
