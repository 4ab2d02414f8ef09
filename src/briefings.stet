// A briefing isn't saved. It's worked out from the roster and the logs whenever it's asked for.
import calls
import server/backend { Now, User }
import ../share/postings { acknowledging_opens }
import ../share/vocabulary { Section, Subject }
import ./absences { Absence }
import ./problems
import ./promises
import ./records
import ./riding
import ./roster
import ./sorting
import ./state { ReadingPass, State }
import ./vehicles

// `was_cut_short` says that a swap took them off the vehicle before their shift ended.
pub data LastWorked { station: Text, ends: Moment, is_under_way: Bool, was_cut_short: Bool }

// The station or the vehicle that a briefing is about.
pub data Place {
  subject: Subject,
  name: Text,
  vehicle: vehicles.Vehicle?,
  last_worked: LastWorked?,
}

// `unread` says of each of the problem's entries whether it has yet to be acknowledged.
pub data Item {
  problem: problems.Problem,
  subject_name: Text,
  section: Section,
  unread: List<Bool>,
}

// `outage_reason` says why the rostered vehicle is out of service, if it is. `colleagues` are the
// other shifts at that station meanwhile, and `upcoming` are this person's.
pub data Briefing {
  shift: roster.Shift,
  is_own: Bool,
  has_started: Bool,
  is_due: Bool,
  acknowledged_at: Moment?,
  outage_reason: Text?,
  places: List<Place>,
  items: List<Item>,
  colleagues: List<roster.Shift>,
  upcoming: List<roster.Shift>,
}

const upcoming_shown = 5

// Gives the briefing for the shift that the user is on, or else for their next.
export query current(user: User, db: State, now: Now) -> Briefing? {
  claim if succeeds and result is some(briefing) {
    is_right(briefing, db, user.id, now) and briefing.is_own
  }

  claim every id: Text {
    if succeeds
        and db.shifts.row(id) is some(shift)
        and shift.person_id == user.id
        and now < shift.posting.ends {
      result is some(briefing) and briefing.shift.posting.starts <= shift.posting.starts
    }
  }

  briefing_for(db, user, try unfinished_shifts(db, user.id, now).first(), now)
}

export query for_shift(user: User, db: State, now: Now, id: Text) -> Briefing {
  claim if succeeds { result.shift.id == id and is_right(result, db, user.id, now) }

  briefing_for(db, user, id, now)
}

fn briefing_for(db: State, user: User, id: Str, now: Moment) -> Briefing {
  claim if succeeds { result.shift.id == id and is_right(result, db, user.id, now) }

  shift = db.shift(id)
  pass = state.reading_pass(user, shift.person_id)
  if shift.posting.ends <= now { fail calls.not_found("That shift is over.") }
  assemble(db, user, id, items_for(db, pass, shift, now), db.acknowledged_at(pass, id), now)
}

// This has no ReadingPass, so all that it adds is what the whole department may see.
fn assemble(
  db: State,
  user: User,
  id: Str,
  take items: List<Item>,
  acknowledged_at: Moment?,
  now: Moment,
) -> Briefing {
  shift = db.shift(id)
  posting = shift.posting
  var upcoming = unfinished_shifts(db, shift.person_id, now)
  upcoming.truncate(upcoming_shown)
  Briefing {
    shift: roster.shown(db, id),
    is_own: shift.person_id == user.id,
    has_started: posting.starts <= now,
    is_due: posting.starts - acknowledging_opens <= now,
    acknowledged_at,
    outage_reason: riding.last_outage(db.service, posting).map(outage => Text(outage.reason)),
    places: absences.for_shift(db, shift, now).map(absence => place(db, absence, now)),
    items,
    colleagues: roster.shifts_between(db, max(posting.starts, now), posting.ends)
      .filter(other => other.id != id and other.posting.station_id == posting.station_id),
    upcoming: upcoming.map(next_id => roster.shown(db, next_id)),
  }
}

// Returns their ids, with the earliest first.
fn unfinished_shifts(db: State, person_id: Str, now: Moment) -> List<Text> {
  db.shifts
    .all_with_key(it => it.person, person_id)
    .to_list()
    .filter(((_, shift)) => shift.posting.ends > now)
    .sorted_by(((_, shift)) => shift.posting.starts)
    .map(((id, _)) => id)
}

fn place(db: State, absence: Absence, now: Moment) -> Place {
  subject = absence.subject
  Place {
    subject,
    name: name_of(db, subject),
    vehicle: if subject is :vehicle(id) { vehicles.shown(db, id) } else { none },
    last_worked: absence.last_visit.map(past => LastWorked {
      station: db.station(past.station_id).name,
      ends: past.ends,
      is_under_way: past.ends > now,
      was_cut_short: past.was_cut_short,
    }),
  }
}

fn items_for(db: State, pass: ReadingPass, shift: records.Shift, now: Moment) -> List<Item> {
  proved require pass.person_id == shift.person_id
  claim if succeeds { are_right_items(result, db, shift, now) }

  lines = most_pressing_first(sorting.lines_for(db, pass, shift, now))

  // Reading this apart from whatever can fail lets privacy.stet prove that no refusal leaks it.
  marked = lines.map(line => (line, db.unread_entries(pass, line.id, line.problem)))
  items = into_items(db, marked)
  prove every i, line in lines {
    items[i].problem.id == line.id and items[i].section == line.section
  }

  prove every i, line in lines { shows(items[i], db, pass.person_id, line.problem) }
  items
}

// The most urgent come first, and then those with the latest news.
fn most_pressing_first(take lines: List<sorting.Line>) -> List<sorting.Line> {
  claim is_permutation(result, old lines)
  claim result.all_distinct(line => line.id) == (old lines).all_distinct(line => line.id)
  claim every i in 1..result.size {
    Int(result[i - 1].problem.heading().urgency) <= Int(result[i].problem.heading().urgency)
  }

  lines.sort_by(line => (Int(line.problem.heading().urgency), -line.problem.latest().at.micros()))
  lines
}

fn into_items(db: State, marked: [(sorting.Line, List<Bool>)]) -> List<Item> {
  marked.map(((line, unread)) => item_for(db, line, unread))
}

fn item_for(db: State, line: sorting.Line, unread: [Bool]) -> Item {
  claim if succeeds {
    result.problem.id == line.id
      and result.section == line.section
      and result.unread == unread
      and problems.is_true_copy(result.problem, db, line.problem)
  }

  Item {
    problem: problems.shown(db, line.id, line.problem),
    subject_name: name_of(db, line.problem.subject),
    section: line.section,
    unread,
  }
}

fn name_of(db: State, subject: Subject) -> Text {
  match subject {
    :station(id) => db.station(id).name
    :vehicle(id) => db.vehicle(id).name
  }
}

// ## What the claims ask of a briefing

spec fn is_right(briefing: Briefing, db: State, user_id: Str, now: Moment) -> Bool {
  db.shifts.row(briefing.shift.id) is some(shift)
    and now < shift.posting.ends
    and briefing.shift.posting == shift.posting
    and briefing.shift.ride.vehicle_id == promises.last_ridden(db.service, shift.posting)
    and briefing.is_own == (shift.person_id == user_id)
    and briefing.is_due == promises.is_due(shift.posting, now)
    and briefing.acknowledged_at == promises.acknowledged_at(db, briefing.shift.id)
    and are_right_items(briefing.items, db, shift, now)
}

spec fn are_right_items(items: [Item], db: State, shift: records.Shift, now: Moment) -> Bool {
  misses_none = every id: Text {
    if db.problems.row(id) is some(problem)
        and promises.section_in(db, shift, id, problem, now) is not none {
      any item in items { item.problem.id == id }
    }
  }

  is_by_urgency = every i in 1..items.size {
    Int(items[i - 1].problem.urgency) <= Int(items[i].problem.urgency)
  }

  misses_none
    and is_by_urgency
    and items.all_distinct(item => item.problem.id)
    and every item in items {
      db.problems.row(item.problem.id) is some(saved)
        and promises.section_in(db, shift, item.problem.id, saved, now) == item.section
        and shows(item, db, shift.person_id, saved)
    }
}

spec fn shows(item: Item, db: State, reader_id: Str, saved: records.Problem) -> Bool {
  problems.is_true_copy(item.problem, db, saved)
    and item.unread.size == saved.entries.size
    and every i, entry in saved.entries {
      item.unread[i] == promises.is_unread(db, reader_id, item.problem.id, i, entry)
    }
}
