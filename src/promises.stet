// The rules of NOTES.md, in the words that claims use. None of this runs. It calls none of the code
// that it judges, however alike the two look, so that one slip can't change both.
import ../share/postings { Posting }
import ../share/vocabulary { Heading, Section, Subject }
import ./records { Acknowledgment, Entry, Problem, ServiceChange, ServiceLogs, Shift }
import ./state { State }

// ## Who rides what
// These speak of the instant before a moment, so at a shift's end they say what was ridden last.

pub spec fn changes_to(logs: ServiceLogs, vehicle_id: Str) -> [ServiceChange] {
  log = logs.row(vehicle_id) else return []
  log.changes
}

// The vehicle that someone on this shift rides, if any.
pub spec fn ridden_before(logs: ServiceLogs, posting: Posting, moment: Moment) -> Text? {
  rostered_id = try posting.vehicle_id
  ridden_given(changes_to(logs, rostered_id), rostered_id, moment)
}

pub spec fn last_ridden(logs: ServiceLogs, posting: Posting) -> Text? {
  ridden_before(logs, posting, posting.ends)
}

// It's their own if that's in service, and otherwise its stand-in, or nothing.
pub spec fn ridden_given(changes: [ServiceChange], rostered_id: Str, moment: Moment) -> Text? {
  outage = changes.last_where(change => change.at < moment)?.outage else return rostered_id
  outage.stand_in_id
}

pub spec fn was_out_before(logs: ServiceLogs, vehicle_id: Str, moment: Moment) -> Bool {
  changes_to(logs, vehicle_id).last_where(change => change.at < moment)?.outage is not none
}

// Rule 13, for any shift that is or could be recorded.
pub spec fn nobody_rides_what_is_out(logs: ServiceLogs) -> Bool {
  every rostered_id: Text {
    every moment: Moment {
      if ridden_given(changes_to(logs, rostered_id), rostered_id, moment) is some(ridden_id) {
        not was_out_before(logs, ridden_id, moment)
      }
    }
  }
}

pub spec fn rode_alike_until(one: ServiceLogs, other: ServiceLogs, now: Moment) -> Bool {
  every rostered_id: Text {
    every moment: Moment {
      if moment <= now {
        ridden_given(changes_to(one, rostered_id), rostered_id, moment)
          == ridden_given(changes_to(other, rostered_id), rostered_id, moment)
      }
    }
  }
}

// Whether this vehicle's crews ride `ridden_id` from now on.
pub spec fn rides_from(logs: ServiceLogs, rostered_id: Str, now: Moment, ridden_id: Text?) -> Bool {
  every moment: Moment {
    if moment > now {
      ridden_given(changes_to(logs, rostered_id), rostered_id, moment) == ridden_id
    }
  }
}

// ## What a problem is headed

// Rule 16. The last edit decides, and with none it's as it was reported.
pub spec fn latest_heading(problem: Problem) -> Heading {
  last_edit = problem.entries.last_where(entry => entry.kind is :edited(_))
  if last_edit?.kind is some(:edited(heading)) { return heading }
  Heading { title: problem.reported_title, urgency: problem.reported_urgency }
}

// ## What's in a briefing

// Rules 2 to 4. `was_known` says whether it was open when the reader last left, `was_heard_of`
// whether they've had word of it since, and `is_since_return` whether its last entry is from after
// they came back. This is none for a problem that's left out.
pub spec fn section(
  problem: Problem,
  was_known: Bool,
  was_heard_of: Bool,
  is_since_return: Bool,
) -> Section? {
  last = problem.entries[problem.entries.size - 1]
  if last.kind != :fixed {
    return if was_known { :standing } else { :new }
  }

  if was_known or was_heard_of or is_since_return { :fixed } else { none }
}

// The last entry before that moment decides, and with no such entry there was no problem yet.
pub spec fn was_open_before(problem: Problem, moment: Moment) -> Bool {
  any i, entry in problem.entries {
    entry.at < moment
      and entry.kind != :fixed
      and every later in i + 1..problem.entries.size { problem.entries[later].at >= moment }
  }
}

// Rule 5. It doesn't matter where a vehicle is based, or where it was when this was reported.
pub spec fn was_with(logs: ServiceLogs, posting: Posting, subject: Subject, until: Moment) -> Bool {
  match subject {
    :station(id) => posting.station_id == id
    :vehicle(id) => ridden_before(logs, posting, until) == id
  }
}

// Whether this shift's briefing is about that subject.
pub spec fn is_with(logs: ServiceLogs, posting: Posting, subject: Subject) -> Bool {
  was_with(logs, posting, subject, posting.ends)
}

// Whether they'd come back by then: the shift had begun, and they're with it for all the rest.
pub spec fn is_after_return(
  logs: ServiceLogs,
  posting: Posting,
  subject: Subject,
  at: Moment,
) -> Bool {
  posting.starts <= at and every later: Moment {
    if at < later <= posting.ends { was_with(logs, posting, subject, later) }
  }
}

// Whether they were with this subject in the instant before `until`, in a shift that has begun,
// and before they came back to it in `shift`.
pub spec fn is_earlier_visit(
  db: State,
  shift: Shift,
  subject: Subject,
  now: Moment,
  until: Moment,
) -> Bool {
  was_there = any id: Text {
    db.shifts.row(id) is some(past)
      and past.person_id == shift.person_id
      and past.posting.starts <= now
      and past.posting.starts < until <= past.posting.ends
      and was_with(db.service, past.posting, subject, until)
  }

  was_there and every at: Moment {
    if is_after_return(db.service, shift.posting, subject, at) { until <= at }
  }
}

// Whether their last such visit ended at `left`.
pub spec fn last_left_at(
  db: State,
  shift: Shift,
  subject: Subject,
  now: Moment,
  left: Moment,
) -> Bool {
  is_earlier_visit(db, shift, subject, now, left)
    and is_after_leaving(db, shift, subject, now, left)
}

// Whether this is after every such visit, as any moment is if there has been none.
pub spec fn is_after_leaving(
  db: State,
  shift: Shift,
  subject: Subject,
  now: Moment,
  at: Moment,
) -> Bool {
  every until: Moment {
    if is_earlier_visit(db, shift, subject, now, until) { until <= at }
  }
}

// Rule 3. Whether they wrote or acknowledged something other than a fix, and both that and the
// problem's last entry were made after they left.
pub spec fn was_heard_of(db: State, shift: Shift, id: Str, problem: Problem, now: Moment) -> Bool {
  last = problem.entries[problem.entries.size - 1]
  is_after_leaving(db, shift, problem.subject, now, last.at) and any i, entry in problem.entries {
    entry.kind != :fixed
      and (entry.author_id == shift.person_id or i < db.saved_count(shift.person_id, id))
      and is_after_leaving(db, shift, problem.subject, now, entry.at)
  }
}

// Rules 1 to 5: where a problem belongs in the briefing for this shift, if anywhere.
pub spec fn section_in(
  db: State,
  shift: Shift,
  id: Str,
  problem: Problem,
  now: Moment,
) -> Section? {
  if not is_with(db.service, shift.posting, problem.subject) { return none }
  was_known = any left: Moment {
    last_left_at(db, shift, problem.subject, now, left) and was_open_before(problem, left)
  }

  last = problem.entries[problem.entries.size - 1]
  is_since_return = is_after_return(db.service, shift.posting, problem.subject, last.at)
  section(problem, was_known, was_heard_of(db, shift, id, problem, now), is_since_return)
}

// ## What's acknowledged

// Rule 6. Nothing that comes later in the log, even from the reader, has any bearing on this.
pub spec fn is_unread(
  db: State,
  person_id: Str,
  problem_id: Str,
  position: Int,
  entry: Entry,
) -> Bool {
  entry.author_id != person_id and position >= db.saved_count(person_id, problem_id)
}

pub spec fn has_unread(db: State, person_id: Str, problem_id: Str, problem: Problem) -> Bool {
  any i, entry in problem.entries { is_unread(db, person_id, problem_id, i, entry) }
}

pub spec fn have_read_alike(one: State, other: State, person_id: Str) -> Bool {
  every id: Text {
    one.saved_count(person_id, id) == other.saved_count(person_id, id)
  }
}

// Whether this shift's briefing can be acknowledged.
pub spec fn is_due(posting: Posting, now: Moment) -> Bool {
  posting.starts - 12h <= now < posting.ends
}

pub spec fn differ_only_in_end(one: Posting, other: Posting) -> Bool {
  one == Posting { ..other, ends: one.ends }
}

pub spec fn vehicle_signed_for(saved: Acknowledgment) -> Text? {
  swap = saved.swap else return saved.posting.vehicle_id
  swap.stand_in_id
}

// Only the acknowledgment of the shift's own person counts, and only for the shift as it now is,
// and for what they ride now, or rode last (rule 14).
pub spec fn acknowledged_at(db: State, shift_id: Str) -> Moment? {
  shift = try db.shifts.row(shift_id)
  saved = try db.saved_acknowledgment(shift.person_id, shift_id)
  if vehicle_signed_for(saved) != last_ridden(db.service, shift.posting) { return none }
  if differ_only_in_end(saved.posting, shift.posting) { saved.at } else { none }
}
