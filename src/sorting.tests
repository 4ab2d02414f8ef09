import sim
import server/saved_state
import ../share/postings { Posting }
import ../share/vocabulary { EntryKind, Heading, Receipt, Subject }
import ./absences { Visit }
import ./helpers { hour }
import ./records { Entry, Outage, ServiceChange, ServiceLog }

// Returns a problem that was reported at the first hour, and then fixed and reopened in turn.
fn toggled_at(hours: [Int]) -> Problem {
  entries = List.filled_by(hours.size, i => {
    kind: EntryKind = if i == 0 { :reported } else if i % 2 == 1 { :fixed } else { :reopened }
    Entry { kind, text: "", author_id: "bo", at: hour(hours[i]) }
  })

  Problem {
    subject: :vehicle("engine"),
    station_id: "harbor",
    reported_title: "Leak",
    reported_urgency: :minor,
    entries,
  }
}

// The reader comes back to the engine at hour 20.
fn away_since(left: Moment?) -> Absence {
  last_visit = left.map(ends => Visit { station_id: "harbor", ends, was_cut_short: false })
  Absence { subject: :vehicle("engine"), last_visit, back: hour(20) }
}

// The reader is away from hour 10 until hour 20.
fn section_of(hours: [Int]) -> Section? {
  section_for(toggled_at(hours), away_since(hour(10)), was_heard_of: false)
}

test "an open problem is new unless it was open when they left" {
  expect section_of([9]) == :standing
  expect section_of([10]) == :new
  expect section_of([21]) == :new
  expect section_of([1, 2, 15]) == :new
  expect section_of([1, 12, 15]) == :standing
}

test "a fix is mentioned only if the problem was open when they left, or since they came back" {
  expect section_of([9, 10]) == :fixed
  expect section_of([15, 20]) == :fixed
  expect section_of([10, 19]) is none
  expect section_of([1, 9]) is none
  expect section_of([1, 2, 12, 15]) is none
}

test "on a first visit everything that's open is new, and earlier fixes are left out" {
  first_visit = away_since(none)
  expect section_for(toggled_at([1]), first_visit, was_heard_of: false) == :new
  expect section_for(toggled_at([1, 19]), first_visit, was_heard_of: false) is none
}

test "a vehicle that had a station's id wouldn't share its problems" {
  var db = state.empty_state()
  record_report(edit db, :vehicle("harbor"), :bo, 0)
  expect lines_for(db, state.pass_for("ann"), shift_at(:harbor, none, 1), hour(1)).is_empty()
}

// The roll call works out every briefing that's due, and does so again whenever anything is saved.
test "a first visit costs no more when the log goes back years" {
  costs = [1, 1_000].map(count => {
    var db = state.empty_state()
    for i in 0..count { db.problems.insert("{i}", toggled_at([1, 2])) }
    sim.bytes_allocated(() => expect first_lines(db).is_empty())
  })

  expect costs[1] < 2 * costs[0]
}

test "a problem is looked up once, however often its reader wrote in it" {
  costs = [Writer.bo, Writer.ann].map(writer => {
    var db = state.empty_state()
    updates = List.filled(200, entry(:updated, writer, 2))
    entries = [entry(:reported, :ann, 1)] + updates + [entry(:fixed, :bo, 3)]
    db.problems.insert("leak", Problem { ..toggled_at([1]), entries })
    sim.bytes_allocated(() => expect first_lines(db).size == 1)
  })

  expect costs[1] < 2 * costs[0]
}

fn first_lines(db: State) -> List<Line> {
  lines_for(db, state.pass_for("ann"), shift_at(:harbor, :engine, 20), hour(20))
}

// ## Against a plain model
// The model has no times. It follows what Ann has in her head: when she leaves a station or gets
// off a vehicle, she knows just what's open there. After that, she hears of a problem by saying
// that it's broken, or by acknowledging it once someone has.

type House = harbor | hilltop
type Rig = engine | ladder
type Writer = ann | bo
type EngineService = in_service | covered_by_ladder | uncovered

type Step =
  | work(House, Rig?)
  | report_station(House, Writer)
  | report_vehicle(Rig, Writer)
  | toggle(u8, Writer)
  | update(u8, Writer)
  | edit_heading(u8, Writer)
  | acknowledge(u8)
  | change_service(EngineService)

data Fact {
  subject_id: Text,
  is_open: Bool = true,
  ann_thinks_open: Bool = false,
  has_bad_news: Bool = true,
  ann_has_heard: Bool,
  has_changed_since_return: Bool = true,
}

data Model { facts: List<Fact> = [], service: EngineService = :in_service }

fn Fact.add_bad_news(edit self, writer: Writer) {
  @has_bad_news = true
  if writer is :ann { @ann_has_heard = true }
}

fn shift_at(house: House, rig: Rig?, start: Int) -> Shift {
  posting = Posting {
    station_id: house.name,
    vehicle_id: rig?.name,
    starts: hour(start),
    ends: hour(start + 1),
  }

  Shift { person_id: "ann", series_id: "", posting }
}

fn Model.ride(self, rig: Rig?) -> Rig? {
  match (rig, @service) {
    (some(:engine), :covered_by_ladder) => :ladder
    (some(:engine), :uncovered) => none
    else => rig
  }
}

fn Model.leave(edit self, subject_id: Str?) {
  for edit fact in @facts {
    if subject_id != fact.subject_id { continue }
    fact.ann_thinks_open = fact.is_open
    fact.has_bad_news = false
    fact.ann_has_heard = false
  }
}

fn Model.return_to(edit self, subject_id: Str?) {
  for edit fact in @facts {
    if subject_id == fact.subject_id { fact.has_changed_since_return = false }
  }
}

fn Model.follow(edit self, step: Step) {
  match step {
    :work(house, rig) => {
      @leave(house.name)
      @leave(@ride(rig)?.name)
    }
    :report_station(house, writer) =>
      @facts.push(Fact { subject_id: house.name, ann_has_heard: writer is :ann })
    :report_vehicle(rig, writer) =>
      @facts.push(Fact { subject_id: rig.name, ann_has_heard: writer is :ann })
    :toggle(number, writer) => if not @facts.is_empty() {
      edit fact = @facts[Int(number) % @facts.size]
      fact.is_open = not fact.is_open
      fact.has_changed_since_return = true
      if fact.is_open { fact.add_bad_news(writer) }
    }
    :update(number, writer) | :edit_heading(number, writer) => if not @facts.is_empty() {
      edit fact = @facts[Int(number) % @facts.size]
      if fact.is_open { fact.add_bad_news(writer) }
    }
    :acknowledge(number) => if not @facts.is_empty() {
      edit fact = @facts[Int(number) % @facts.size]
      if fact.has_bad_news { fact.ann_has_heard = true }
    }
    :change_service(service) => @service = service
  }
}

// Ann's shift at `house` on `rig` starts between the two lists of steps.
fn modeled(earlier: [Step], house: House, rig: Rig?, on_duty: [Step]) -> Model {
  var model = Model {}
  for step in earlier { model.follow(step) }
  model.return_to(house.name)
  model.return_to(model.ride(rig)?.name)
  for i, step in on_duty {
    previous = model.ride(rig)
    model.follow(step)
    if model.ride(rig) == previous { continue }

    // A swap at the very start of her shift leaves her no time on the first vehicle.
    if i > 0 { model.leave(previous?.name) }
    model.return_to(model.ride(rig)?.name)
  }

  model
}

// Each step takes an hour, so an entry can fall at the very moment that a shift ends.
fn recorded(steps: [Step]) -> State {
  var db = state.empty_state()
  for time, step in steps {
    match step {
      :work(house, rig) => db.shifts.insert("{time}", shift_at(house, rig, time))
      :report_station(house, writer) => record_report(edit db, :station(house.name), writer, time)
      :report_vehicle(rig, writer) => record_report(edit db, :vehicle(rig.name), writer, time)
      :toggle(number, writer) => _ = db.problems.update(id_for(db, number), problem => {
        problem.entries.push(
          entry(if problem.is_open() { :fixed } else { :reopened }, writer, time)
        )
      })
      :update(number, writer) => _ = db.problems.update(id_for(db, number), problem => {
        if problem.is_open() { problem.entries.push(entry(:updated, writer, time)) }
      })
      :edit_heading(number, writer) => _ = db.problems.update(id_for(db, number), problem => {
        heading = Heading { title: "Worse leak", urgency: :safety }
        if problem.is_open() { problem.entries.push(entry(:edited(heading), writer, time)) }
      })
      :acknowledge(number) => if db.problems.get(id_for(db, number)) is some(problem) {
        receipt = Receipt { problem_id: id_for(db, number), entries: problem.entries.size }
        tx = saved_state.fake_tx("ann", hour(time))
        db.acknowledge(tx, "shift", shift_at(:harbor, none, time).posting, none, [receipt])
      }
      :change_service(service) => record_service(edit db, service, time)
    }
  }

  db
}

// Nothing has this id if there are no problems yet.
fn id_for(db: State, number: u8) -> Text { "{Int(number) % max(db.problems.size(), 1)}" }

fn entry(kind: EntryKind, writer: Writer, time: Int) -> Entry {
  Entry { kind, text: "", author_id: writer.name, at: hour(time) }
}

fn record_report(edit db: State, subject: Subject, writer: Writer, time: Int) {
  entries = [entry(:reported, writer, time)]
  db.problems.insert("{db.problems.size()}", Problem { ..toggled_at([time]), subject, entries })
}

fn record_service(edit db: State, service: EngineService, time: Int) {
  outage: Outage? = match service {
    :in_service => none
    :covered_by_ladder => Outage { reason: "Pump", stand_in_id: "ladder" }
    :uncovered => Outage { reason: "Pump", stand_in_id: none }
  }

  change = ServiceChange { outage, author_id: "olga", at: hour(time) }
  db.service.put("engine", ServiceLog {
    changes: (db.service.get("engine")?.changes else []) + [change],
  })
}

fn check_against_model(earlier: [Step], house: House, rig: Rig?, on_duty: [Step]) {
  now = hour(earlier.size + on_duty.size)
  var db = recorded(earlier + on_duty), shift = shift_at(house, rig, earlier.size)
  shift.posting.ends = now + 1h
  db.shifts.insert("current", shift)
  lines = lines_for(db, state.pass_for("ann"), shift, now)
  model = modeled(earlier, house, rig, on_duty)
  for number, fact in model.facts {
    is_hers = fact.subject_id == house.name or model.ride(rig)?.name == fact.subject_id
    expected: List<Section> = match (is_hers, fact.is_open, fact.ann_thinks_open) {
      (true, true, false) => [:new]
      (true, true, true) => [:standing]
      (true, false, true) => [:fixed]
      (true, false, false) if fact.ann_has_heard or fact.has_changed_since_return => [:fixed]
      else => []
    }

    expect lines.filter(line => line.id == "{number}").map(line => line.section) == expected
  }
}

test "a briefing tells Ann just how things differ from what she knew" (
  steps: List<Step>,
  house: House,
  rig: Rig?,
) {
  check_against_model(steps, house, rig, on_duty: [])
}

// The roster refuses a shift of over 96 hours.
type StepsInShift = List<Step> where it.size < 96

test "it goes on doing so through a shift on the engine, whatever she's swapped to" (
  earlier: List<Step>,
  house: House,
  later: StepsInShift,
) {
  on_duty = later.filter(step => step is not :work(_, _))
  for done in 0..=on_duty.size {
    check_against_model(earlier, house, :engine, on_duty[..done])
  }
}
