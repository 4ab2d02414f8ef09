// The helpers that several files of tests share. One that only a single file needs stays there.
//
// `Server.FILE.NAME(…)` makes the call that the page would. A client's `send` sends it and returns
// the result, or fails as it would on the page. `post_call` returns the whole reply.
import calls { ExportCall, Seen }
import test_tabs { BrowserTab, css }
import time
import server/scenarios {
  Checkpoint, TestClient, anonymous, as_user, becomes_true, checkpoint, last_as_reply, wait,
}
import ../share/postings { Posting }
import ../share/vocabulary { Heading, Reason, Receipt, Remark, Subject, Title, Urgency }
import ./account
import ./acknowledgments { Reading }
import ./briefings { Briefing }
import ./people
import ./problems { Logbook, Problem }
import ./reset
import ./roles { Role }
import ./roster
import ./service
import ./stations
import ./vehicles

// ## Reading an answer

// Returns what the person is told when this call is refused.
pub fn refusal<T: Owned>(person: TestClient, call: ExportCall<T>) -> Text {
  _ = person.send(call) catch error { return error.message }
  "It wasn't refused."
}

// Opens a screen for just long enough to read it, so that it doesn't refresh all week.
pub fn glance(person: TestClient, address: Str, selector: Str) -> List<Text> {
  tab = person.open_tab(address)
  texts = tab.texts(css(selector))
  tab.close()
  texts
}

// ## Time

// Returns the moment this long after a scene begins, which is at 09:00 UTC on Monday, March 1.
pub fn scene_time(offset: Duration) -> Moment {
  (time.parse("2027-03-01T09:00:00Z") else panic("that's a valid time")) + offset
}

// For a test that has no scene, and builds its rows by hand.
pub fn hour(number: Int) -> Moment { Moment.epoch() + 1h * number }

// ## Accounts

// The settings in `play` add an admin, who is `signed_in("admin")`.
pub fn signed_in(name: Str) -> TestClient {
  signing_in = Server.account.sign_in("{name}@example.com", "a-password")
  as_user(name).with_login(anonymous().post_call(signing_in))
}

// Returns someone whom the admin has invited, and their account's id.
pub fn invited(name: Str, role: Role = :firefighter) -> (TestClient, Text) {
  (admin, since) = (signed_in("admin"), checkpoint())
  admin.send(Server.people.invite(name, "{name}@example.com", role))
  anonymous().send(Server.reset.set_password(mailed_code(name, since), "a-password"))
  (signed_in(name), id_of(admin, name))
}

pub fn id_of(staff: TestClient, name: Str) -> Text {
  everyone = staff.send(Server.people.list())
  copy (everyone.first_where(it => it.email == "{name}@example.com") else panic("not listed")).id
}

// Returns the code in the newest mail to them, which starts with that or with a link that ends in
// it.
pub fn mailed_code(name: Str, since: Checkpoint) -> Text {
  to_them: Text = "MAIL {name.lower_ascii()}@example.com"
  expect becomes_true(20s, () => not since.outgoing_calls(to_them).is_empty())
  line = copy last_as_reply(since.outgoing_calls(to_them)).body.lines()[0]
  Text(line.cut('#').1 else line)
}

pub fn sign_in_by_form(tab: BrowserTab, name: Str, password: Str) {
  tab.type("Email", "{name}@example.com")
  tab.type("Password", password)
  tab.click("Sign in")
}

// Ends the session that this person has in `tab`, and signs them in there again afterward.
pub fn while_signed_out(tab: BrowserTab, name: Str, meanwhile: fn()) {
  admin = signed_in("admin")
  for is_disabled in [true, false] {
    admin.send(Server.people.set_disabled(id_of(admin, name), is_disabled))
  }

  wait(1m)
  meanwhile()
  sign_in_by_form(tab, name, "a-password")
  wait(5s)
}

// ## The department, which most scenes start from

// Olga is an officer, and Ann and Bo are firefighters. The rest are ids. Engine 1 is based at
// Harbor, and Ladder 2 at Hilltop.
pub data Department {
  olga: TestClient,
  ann: TestClient,
  bo: TestClient,
  ann_id: Text,
  bo_id: Text,
  harbor: Text,
  hilltop: Text,
  engine: Text,
  ladder: Text,
}

pub fn Department.new() -> Department {
  ((olga, _), (ann, ann_id), (bo, bo_id)) =
    (invited("olga", :officer), invited("ann"), invited("bo"))
  harbor = olga.send(Server.stations.add("Harbor"))
  hilltop = olga.send(Server.stations.add("Hilltop"))
  engine =
    olga.send(Server.vehicles.add(harbor, vehicles.Details { name: "Engine 1", kind: :engine }))
  ladder =
    olga.send(Server.vehicles.add(hilltop, vehicles.Details { name: "Ladder 2", kind: :ladder }))
  Department { olga, ann, bo, ann_id, bo_id, harbor, hilltop, engine, ladder }
}

// ## Shifts

pub fn posting(station_id: Str, vehicle_id: Text?, starts: Duration, ends: Duration) -> Posting {
  Posting { station_id, vehicle_id, starts: scene_time(starts), ends: scene_time(ends) }
}

// Has Olga record a shift, and returns it as the roster shows it.
pub fn Department.assign(self, person_id: Str, wanted: Posting) -> roster.Shift {
  @olga.send(Server.roster.add([person_id], [wanted]))
  shifts = @olga.send(Server.roster.between(wanted.starts, wanted.ends))
  copy (shifts.max_by(shift => shift.id) else panic("it has just been added"))
}

// Returns a department in which Ann has a shift at Harbor, on Engine 1.
pub fn with_ann_on_duty(from: Duration = 0h, until: Duration = 24h) -> Department {
  town = Department()
  _ = town.assign(town.ann_id, posting(town.harbor, town.engine, from, until))
  town
}

// ## Vehicles

pub fn Department.move(self, vehicle_id: Str, station_id: Str) {
  seen = Seen.of(@olga.send(Server.vehicles.one(vehicle_id)))
  @olga.send(Server.vehicles.move(seen, station_id))
}

// Has Olga add Reserve 9 at Hilltop, and returns its id.
pub fn Department.add_reserve(self) -> Text {
  @olga.send(Server.vehicles.add(@hilltop, vehicles.Details { name: "Reserve 9", kind: :engine }))
}

pub fn Department.service_seen(self, vehicle_id: Str) -> Seen<Int> {
  Seen.of(@olga.send(Server.vehicles.one(vehicle_id)).service_revision)
}

pub fn Department.take_out(self, id: Str, stand_in_id: Text?, reason: Reason = "Pump repair") {
  @olga.send(Server.service.take_out(id, @service_seen(id), reason, stand_in_id))
}

pub fn Department.set_stand_in(self, id: Str, stand_in_id: Text?) {
  @olga.send(Server.service.set_stand_in(id, @service_seen(id), stand_in_id))
}

pub fn Department.put_back(self, id: Str) {
  @olga.send(Server.service.put_back(id, @service_seen(id)))
}

// Has Ladder 2 stand in for Engine 1, or returns Engine 1 to service if it's out.
pub fn Department.toggle_swap(self) {
  is_out = @olga.send(Server.vehicles.one(@engine)).outage is not none
  if is_out { @put_back(@engine) } else { @take_out(@engine, @ladder) }
}

// ## Problems

pub fn Department.problem(self, id: Str) -> Problem { @olga.send(Server.problems.one(id)) }

pub fn Department.engine_log(self, before: Text? = none) -> Logbook {
  @ann.send(Server.problems.logbook(:vehicle(@engine), before))
}

// Has Bo report a problem with the station or the vehicle that has this id.
pub fn Department.report(
  self,
  subject_id: Str,
  title: Title,
  urgency: Urgency = :important,
) -> Text {
  is_station = subject_id == @harbor or subject_id == @hilltop
  subject: Subject = if is_station { :station(subject_id) } else { :vehicle(subject_id) }
  @bo.send(Server.problems.report(subject, problems.Report { title, details: "", urgency }))
}

// Has Bo mark a problem fixed.
pub fn Department.fix(self, problem_id: Str, revision: Int = 1) {
  @bo.send(Server.problems.mark_fixed(problem_id, Seen.of(revision), ""))
}

// `revision` is how many entries its sender was shown.
pub fn editing(id: Str, title: Title, urgency: Urgency, revision: Int = 1) -> ExportCall<()> {
  Server.problems.edit_heading(id, Seen.of(revision), Heading { title, urgency })
}

// ## Briefings

pub fn briefing_of(person: TestClient) -> Briefing {
  person.send(Server.briefings.current()) else panic("they have a shift")
}

// Returns what would be on their screen if they opened their briefing now.
pub fn reading_of(person: TestClient) -> Reading {
  Briefing { shift, items, .. } = briefing_of(person)
  receipts =
    items.map(item => Receipt { problem_id: item.problem.id, entries: item.problem.entries.size })
  Reading { shift_id: shift.id, posting: shift.posting, ridden_id: shift.ride.vehicle_id, receipts }
}

pub fn read_and_acknowledge(person: TestClient) {
  person.send(Server.acknowledgments.acknowledge(reading_of(person)))
}

// ## Forms about a problem

// The problem is "Pump slow", on Engine 1. `field` is the one that has the focus at first.
pub table Form | opener: Str                      | field: Str                  | submit: Str {
  report       | "Report a problem with Engine 1" | "What's wrong?"             | "Post"
  update       | "Add update: Pump slow"          | "What has changed?"         | "Add update"
  edit_heading | "Edit: Pump slow"                | "What's wrong?"             | "Save"
  fix          | "Mark fixed: Pump slow"          | "What was done? (optional)" | "Mark fixed"
  reopen       | "Reopen: Pump slow"              | "What's still wrong?"       | "Reopen"
}

pub fn choose(tab: BrowserTab, urgency: Urgency) { tab.click(css("[value={urgency.name}]")) }

// For a report or an edit.
pub fn form_holds(tab: BrowserTab, title: Str, urgency: Urgency) -> Bool {
  tab.value(Form.edit_heading.field) == title and tab.is_checked(css("[value={urgency.name}]"))
}

// The last is Ann's briefing as Olga sees it, and Ann has the others.
pub type Screen = log | first_screen | own_briefing | colleagues_briefing

// Ann is on duty, and Bo has reported "Pump slow" on Engine 1 and "Door sticks" at Harbor.
pub data Watch { town: Department, pump: Text, tab: BrowserTab }

// Opens a screen that has this form's button. For a reopening, Bo first marks the pump fixed.
pub fn Watch.new(form: Form, screen: Screen = :first_screen, until: Duration = 24h) -> Watch {
  town = with_ann_on_duty(from: -1h, until: until)
  pump = town.report(town.engine, "Pump slow")
  _ = town.report(town.harbor, "Door sticks")
  if form is :reopen { town.fix(pump) }
  shift_id = briefing_of(town.ann).shift.id
  tab = match screen {
    :log => town.ann.open_tab("/vehicles/{town.engine}")
    :first_screen => town.ann.open_tab("/")
    :own_briefing => town.ann.open_tab("/briefings/{shift_id}")
    :colleagues_briefing => town.olga.open_tab("/briefings/{shift_id}")
  }

  Watch { town, pump, tab }
}

// In each of these, Bo writes in the pump's history.
pub const warning: Remark = "Worse: no pressure"

pub fn Watch.warn(self) { @town.bo.send(Server.problems.add_update(@pump, warning)) }

pub fn Watch.fix_or_reopen(self) {
  Problem { is_open, entries, .. } = @town.problem(@pump)
  if is_open { return @town.fix(@pump, revision: entries.size) }
  @town.bo.send(Server.problems.reopen(@pump, Seen.of(Int(entries.size)), warning))
}

// Edits it from Important to Safety or back, if it's open.
pub fn Watch.change_urgency(self) {
  Problem { is_open, urgency, entries, .. } = @town.problem(@pump)
  other: Urgency = if urgency is :safety { :important } else { :safety }
  if is_open {
    @town.bo.send(editing(@pump, "Pump slow", other, revision: entries.size))
  }
}
