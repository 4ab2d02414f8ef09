// Works out who rides what, from a shift and the history of its vehicle's service.
//
// Nothing here needs the time. No change is dated in the future, so a shift's last stretch is the
// one that's under way, or will be, or was when the shift ended.
import ../share/postings { Posting }
import ../share/vocabulary { Subject }
import ./promises
import ./records { Outage, ServiceChange, ServiceLogs }

// A part of a shift that's spent on one vehicle, or on none.
pub data Stretch { ridden_id: Text?, starts: Moment, ends: Moment }

pub fn last_ridden(logs: ServiceLogs, posting: Posting) -> Text? {
  claim result == promises.last_ridden(logs, posting)

  rostered_id = try posting.vehicle_id
  vehicle_during(last_outage(logs, posting), rostered_id)
}

// Returns what this shift's briefing is about: its station, and then any vehicle that's ridden.
pub fn subjects(logs: ServiceLogs, posting: Posting) -> List<Subject> {
  claim every subject: Subject {
    result.has(subject) == promises.is_with(logs, posting, subject)
  }

  var found: List<Subject> = [:station(posting.station_id)]
  if last_ridden(logs, posting) is some(id) { found.push(:vehicle(id)) }
  found
}

// What was ridden last is what's ridden from now on, or from the start of a shift to come.
pub proof fn last_is_current(logs: ServiceLogs, posting: Posting, now: Moment, moment: Moment) {
  require every id: Text {
    every change in promises.changes_to(logs, id) { change.at <= now }
  }

  require now < moment <= posting.ends
  claim promises.ridden_before(logs, posting, moment) == promises.last_ridden(logs, posting)
}

// Returns none unless the rostered vehicle is out of service in the last stretch.
pub fn last_outage(logs: ServiceLogs, posting: Posting) -> Outage? {
  try logs.read(try posting.vehicle_id, log => {
    log.changes.last_where(change => change.at < posting.ends)?.outage
  })
}

fn vehicle_during(outage: Outage?, rostered_id: Str) -> Text? {
  if outage is some(out) { out.stand_in_id } else { rostered_id }
}

pub fn last_stretch(logs: ServiceLogs, posting: Posting) -> Stretch {
  claim is_stretch_of(result, logs, posting) and result.ends == posting.ends

  ridden_id = last_ridden(logs, posting)
  starts = last_moment(logs, posting, posting.ends, ridden_id, is_on_it: false) else posting.starts
  Stretch { ridden_id, starts, ends: posting.ends }
}

// Returns the stretches in order. There's just one unless the shift had a swap.
pub fn stretches(logs: ServiceLogs, posting: Posting) -> List<Stretch> {
  claim every stretch in result { is_stretch_of(stretch, logs, posting) }

  var found = List<Stretch>(), rest = copy posting
  while rest.starts < rest.ends {
    stretch = last_stretch(logs, rest)
    rest.ends = stretch.starts
    found.push(stretch)
  }

  found.reversed()
}

// Looks back from `limit` to the shift's start, and returns the end of the latest time on that
// vehicle, or off it if not `is_on_it`.
pub fn last_moment(
  logs: ServiceLogs,
  posting: Posting,
  limit: Moment,
  vehicle_id: Str?,
  is_on_it: Bool,
) -> Moment? {
  claim if result is some(last) {
    posting.starts < last <= limit
      and (promises.ridden_before(logs, posting, last) == vehicle_id) == is_on_it
  }

  claim every moment: Moment {
    if (result else posting.starts) < moment <= limit {
      (promises.ridden_before(logs, posting, moment) == vehicle_id) != is_on_it
    }
  }

  if limit <= posting.starts { return none }
  if posting.vehicle_id is some(rostered_id) {
    found = logs.read(rostered_id, log => {
      last_moment_in(log.changes, rostered_id, posting.starts, limit, vehicle_id, is_on_it)
    })

    if found is some(moment) { return moment }
  }

  if (posting.vehicle_id == vehicle_id) == is_on_it { limit } else { none }
}

fn last_moment_in(
  changes: [ServiceChange],
  rostered_id: Str,
  starts: Moment,
  limit: Moment,
  vehicle_id: Str?,
  is_on_it: Bool,
) -> Moment? {
  proved require starts < limit
  claim if result is some(last) {
    starts < last <= limit
      and (promises.ridden_given(changes, rostered_id, last) == vehicle_id) == is_on_it
  }

  claim every moment: Moment {
    if (result else starts) < moment <= limit {
      (promises.ridden_given(changes, rostered_id, moment) == vehicle_id) != is_on_it
    }
  }

  var until = limit
  for i, change in reverse changes {
    invariant starts < until <= limit
    invariant every later in i + 1..changes.size { changes[later].at >= until }
    invariant every moment: Moment {
      if until < moment <= limit {
        (promises.ridden_given(changes, rostered_id, moment) == vehicle_id) != is_on_it
      }
    }

    // It came after the limit, or was replaced in the same instant.
    if change.at >= until { continue }
    if (vehicle_during(change.outage, rostered_id) == vehicle_id) == is_on_it { return until }
    if change.at <= starts { return none }
    until = change.at
  }

  if (vehicle_id == rostered_id) == is_on_it { until } else { none }
}

// Whether that vehicle was ridden all through it, and not just before it in the same shift.
spec fn is_stretch_of(stretch: Stretch, logs: ServiceLogs, posting: Posting) -> Bool {
  stretch.ridden_id == promises.ridden_before(logs, posting, stretch.ends)
    and (stretch.starts == posting.starts
      or (posting.starts < stretch.starts < stretch.ends
        and promises.ridden_before(logs, posting, stretch.starts) != stretch.ridden_id))
    and every moment: Moment {
      if stretch.starts < moment <= stretch.ends {
        promises.ridden_before(logs, posting, moment) == stretch.ridden_id
      }
    }
}
