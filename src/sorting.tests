import ../share/vocabulary { EntryKind }
import ./records { Entry }

fn hour(number: Int) -> Moment { Moment.epoch() + 1h * number }

// Returns a problem that was reported at the first hour, and then fixed and reopened in turn.
fn toggled_at(hours: [Int]) -> Problem {
  entries = List.filled_by(hours.size, i => {
    kind: EntryKind = if i == 0 { :reported } else if i % 2 == 1 { :fixed } else { :reopened }
    Entry { kind, text: "", author_id: "bo", at: hour(hours[i]) }
  })

  Problem {
    subject: :vehicle("engine"),
    station_id: "harbor",
    title: "Leak",
    urgency: :minor,
    entries,
  }
}

// The reader is away from hour 10 until hour 20.
fn section_of(hours: [Int]) -> Section? {
  section_for(toggled_at(hours), Absence { left: hour(10), back: hour(20) })
}

test "an open problem is new unless it was open when they left" {
  expect section_of([9]) == :standing
  expect section_of([10]) == :new
  expect section_of([21]) == :new
  expect section_of([1, 2, 15]) == :new
  expect section_of([1, 12, 15]) == :standing
}

test "a fix is mentioned only if the problem was open when they left, or since they came back" {
  expect section_of([9, 10]) == :fixed
  expect section_of([15, 20]) == :fixed
  expect section_of([10, 19]) is none
  expect section_of([1, 9]) is none
  expect section_of([1, 2, 12, 15]) is none
}

test "on a first visit everything that's open is new, and earlier fixes are left out" {
  first_visit = Absence { left: none, back: hour(20) }
  expect section_for(toggled_at([1]), first_visit) == :new
  expect section_for(toggled_at([1, 19]), first_visit) is none
}

test "a shift that's only planned isn't one that they've worked" {
  history = [30, 0, 10].map(start => Posting {
    station_id: "harbor",
    vehicle_id: none,
    starts: hour(start),
    ends: hour(start + 5),
  })

  expect last_worked(history, :station("harbor"), hour(40), now: hour(29))?.ends == hour(15)
  expect last_worked(history, :station("harbor"), hour(40), now: hour(30))?.ends == hour(35)
  expect last_worked(history, :station("harbor"), hour(30), now: hour(31))?.ends == hour(15)
}

test "a vehicle that had a station's id wouldn't share its problems" {
  var db = state.empty_state()
  record_report(edit db, :vehicle("harbor"), 0)
  expect lines_for(db, shift_at(:harbor, none, 1), hour(1)).is_empty()
}

// ## Against a plain model
// The model has no times. It follows what Ann has in her head: at the end of a shift, she knows
// just what's open at that station and on that vehicle.

type House = harbor | hilltop
type Rig = engine | ladder
type Step = work(House, Rig?) | report_station(House) | report_vehicle(Rig) | toggle(u8)
data Fact { subject_id: Text, is_open: Bool = true, ann_thinks_open: Bool = false }

fn shift_at(house: House, rig: Rig?, start: Int) -> Shift {
  posting = Posting {
    station_id: house.name,
    vehicle_id: rig?.name,
    starts: hour(start),
    ends: hour(start + 1),
  }

  Shift { person_id: "ann", series_id: "", posting }
}

fn modeled(steps: [Step]) -> List<Fact> {
  var facts = List<Fact>()
  for step in steps {
    match step {
      :work(house, rig) => for edit fact in facts {
        if fact.subject_id == house.name or rig?.name == fact.subject_id {
          fact.ann_thinks_open = fact.is_open
        }
      }
      :report_station(house) => facts.push(Fact { subject_id: house.name })
      :report_vehicle(rig) => facts.push(Fact { subject_id: rig.name })
      :toggle(number) => if not facts.is_empty() {
        edit fact = facts[Int(number) % facts.size]
        fact.is_open = not fact.is_open
      }
    }
  }

  facts
}

// Each step takes an hour, so an entry can fall at the very moment that a shift ends.
fn recorded(steps: [Step]) -> State {
  var db = state.empty_state()
  for time, step in steps {
    match step {
      :work(house, rig) => db.shifts.insert("{time}", shift_at(house, rig, time))
      :report_station(house) => record_report(edit db, :station(house.name), time)
      :report_vehicle(rig) => record_report(edit db, :vehicle(rig.name), time)
      :toggle(number) => if db.problems.size() > 0 {
        _ = db.problems.update("{Int(number) % db.problems.size()}", problem => {
          kind: EntryKind = if problem.entries.size % 2 == 1 { :fixed } else { :reopened }
          problem.entries.push(Entry { kind, text: "", author_id: "bo", at: hour(time) })
        })
      }
    }
  }

  db
}

fn record_report(edit db: State, subject: Subject, time: Int) {
  db.problems.insert("{db.problems.size()}", Problem { ..toggled_at([time]), subject })
}

test "a briefing tells Ann just how things differ from what she knew" (
  steps: List<Step>,
  house: House,
  rig: Rig?,
) {
  lines = lines_for(recorded(steps), shift_at(house, rig, steps.size), hour(steps.size))
  for number, fact in modeled(steps) {
    is_hers = fact.subject_id == house.name or rig?.name == fact.subject_id
    expected: List<Section> = match (is_hers, fact.is_open, fact.ann_thinks_open) {
      (true, true, false) => [:new]
      (true, true, true) => [:standing]
      (true, false, true) => [:fixed]
      else => []
    }

    expect lines.filter(line => line.id == "{number}").map(line => line.section) == expected
  }
}
