// Rule 20: neither a colleague nor the clock closes a form about a problem.
import calls { Edit, Seen }
import test_tabs { css }
import server/scenarios { wait }
import ../share/postings { Posting }
import ./helpers {
  Department, Form, Screen, Watch, choose, editing, form_holds, glance, posting, scene_time,
  warning,
}
import ./main { play }
import ./problems
import ./roster

with scenarios

const words = "Half a thought"

// ## Any form, on any screen
// For something else that can happen behind a form, add an Event.

type Event =
  | fix_or_reopen
  | change_urgency
  | fill_a_page_with_fixes
  | swap
  | shift_ends
  | shift_moves
  | shift_is_removed
  | shift_is_added

type Events = List<Event> where it.size <= 4

fn happen(watch: Watch, event: Event) {
  (town, now) = (watch.town, Clock.now())
  shifts = town.olga.send(Server.roster.between(now, now + 1h))
  match event {
    :fix_or_reopen => watch.fix_or_reopen()
    :change_urgency => watch.change_urgency()
    :fill_a_page_with_fixes => for _ in 0..20 { town.fix(town.report(town.engine, "Bulb out")) }
    :swap => town.toggle_swap()
    :shift_ends => wait(12m)
    :shift_moves => for shift in shifts {
      moved = Posting { ..shift.posting, station_id: town.hilltop, vehicle_id: none }
      _ = town.olga.send(Server.roster.update(shift.id, Edit.of(shift.posting, moved)))
    }
    :shift_is_removed => for shift in shifts {
      town.olga.send(Server.roster.remove(Seen.of(shift), false))
    }
    :shift_is_added => if shifts.is_empty() {
      starts = now - scene_time(0h)
      _ = town.assign(town.ann_id, posting(town.hilltop, none, starts, starts + 10m))
    }
  }
}

// Returns the problem in Engine 1's log that this form has written in.
fn written_in(watch: Watch, form: Form) -> problems.Problem {
  if form != :report { return watch.town.problem(watch.pump) }
  watch.town.engine_log().open.filter(it => it.id != watch.pump)[0]
}

fn check_form(form: Form, screen: Screen, events: [Event]) {
  watch = Watch(form, screen, until: 10m)
  Watch { town, pump, tab } = watch
  opened = town.problem(pump)
  tab.click(form.opener)
  tab.type(form.field, words)
  for event in events {
    happen(watch, event)
    wait(5s)
    expect tab.count(css("dialog form")) == 1
    expect tab.value(form.field) == words and tab.is_focused(form.field)
  }

  before = town.problem(pump)
  tab.click(form.submit)
  if form != :report and before.is_open == (form is :reopen) {
    expect tab.has_text(css(".form-error"), if before.is_open { "already open" } else { "fixed" })
    expect tab.value(form.field) == words and town.problem(pump) == before
    return
  }

  // The first press was stopped, as form_stops_once.tests checks.
  if form is :edit_heading | :fix | :reopen and before != opened { tab.click(form.submit) }
  expect tab.count(css("dialog form")) == 0
  saved = written_in(watch, form)
  last = saved.entries[saved.entries.size - 1]
  expect words == if form is :report | :edit_heading { saved.title } else { last.text }
  expect last.author == if screen is :colleagues_briefing { "olga" } else { "ann" }
}

test "a form keeps what it holds whatever happens, and saves where it was begun or says why not" (
  form: Form,
  screen: Screen,
  events: Events,
) with test_tabs {
  set_time_limit(5m)
  play(() => check_form(form, screen, events))
}

test "each form outlasts its card and its shift, on each screen" with test_tabs {
  set_time_limit(5m)
  play(
    () => check_form(
      each(Form.report, :update, :edit_heading, :fix, :reopen),
      each(Screen.log, :first_screen, :own_briefing),
      [:change_urgency, :shift_is_removed, :fix_or_reopen],
    )
  )
}

// ## A form's other fields, and the screen behind it
// `check_form` fills in one field, and looks only at the form.

test "each form keeps all of its fields while a swap changes the briefing" with test_tabs {
  set_time_limit(5m)
  play(() => {
    form = each(Form.report, :update, :edit_heading, :fix, :reopen)
    watch = Watch(form)
    Watch { town, tab, .. } = watch
    has_heading = form is :report | :edit_heading
    tab.click(form.opener)
    tab.type(form.field, words)
    if has_heading { choose(tab, :safety) }
    if form is :report { tab.type("Details", "The other half") }
    wait(1m)
    town.take_out(town.engine, each(some(town.ladder), none))
    wait(5s)
    expect tab.is_visible("Your briefing has changed")
    expect tab.texts(css(".problem h3")) == ["Door sticks"]

    // The problem then comes back, in another section if it's open.
    if each(false, true) { town.put_back(town.engine) }
    wait(5s)
    expect tab.value(form.field) == words
    if form is :report { expect tab.value("Details") == "The other half" }
    tab.click(form.submit)
    expect tab.count(css("dialog form")) == 0
    saved = written_in(watch, form)
    expect (saved.title, saved.urgency)
      == if has_heading { (words, :safety) } else { ("Pump slow", :important) }
    expect saved.is_open == (form != :fix)
    expect saved.entries.last()?.text == match form {
      :report => "The other half"
      :edit_heading => ""
      :update | :fix | :reopen => words
    }
  })
}

// This needs Chromium, where a dialog that's moved among the cards could lose the keyboard.
test "a dialog keeps its place and its focus through a swap" with test_tabs {
  set_time_limit(2m)
  play(() => {
    Watch { town, tab, .. } = Watch(:update)
    _ = town.report(town.harbor, "Kettle leaks", :minor)
    _ = town.report(town.ladder, "Seat torn")
    wait(5s)
    tab.click(Form.update.opener)
    tab.type(Form.update.field, words)
    box = tab.bounding_box(css("dialog:modal"))
    town.toggle_swap()
    wait(5s)
    expect tab.bounding_box(css("dialog:modal")) == box and tab.is_focused(Form.update.field)
  })
}

test "a report keeps its urgency past the end of someone's only shift, and is then posted"
    with test_tabs {
  play(() => {
    Watch { town, tab, .. } = Watch(:report, until: 10m)
    tab.click(Form.report.opener)
    tab.type(Form.report.field, "Brakes failed")
    choose(tab, :safety)
    wait(12m)
    expect tab.count(css("dialog form")) == 1 and form_holds(tab, "Brakes failed", :safety)
    tab.click("Post")
    expect tab.is_visible("You have no shift coming up") and tab.count(css("dialog form")) == 0
    expect glance(town.bo, "/vehicles/{town.engine}", ".problem-heading > *, .history small") == [
      "Brakes failed", "Safety", "Reported by ann · now",
      "Pump slow", "Important", "Reported by bo · 12 minutes ago",
    ]
  })
}

test "an edit keeps both of its fields through a colleague's update, edit or fix, and isn't saved"
    with test_tabs {
  play(() => {
    Watch { town, pump, tab } = Watch(:edit_heading, each(Screen.first_screen, :log))
    tab.click(Form.edit_heading.opener)
    tab.type(Form.edit_heading.field, words)
    choose(tab, :minor)
    town.bo.send(
      each(
        Server.problems.add_update(pump, warning),
        editing(pump, "Pump dead", :safety),
        Server.problems.mark_fixed(pump, Seen.of(1), ""),
      )
    )
    wait(5s)
    tab.click("Save")
    expect form_holds(tab, words, :minor) and town.problem(pump).entries.size == 2
  })
}

test "an update that a colleague's fix rules out can be canceled, or saved once that's reopened"
    with test_tabs {
  play(() => {
    watch = Watch(:update, each(Screen.log, :first_screen))
    Watch { town, pump, tab } = watch
    tab.click(Form.update.opener)
    tab.type(Form.update.field, words)
    watch.fix_or_reopen()
    wait(5s)
    tab.click(Form.update.submit)
    expect tab.has_text(css(".form-error"), "This has been marked fixed.")
    expect tab.value(Form.update.field) == words and town.problem(pump).entries.size == 2

    if each(true, false) {
      tab.click("Cancel")
      expect tab.count(css("dialog h2")) == 0 and tab.count(css("#problem-{pump}")) == 1
      expect tab.texts(css("#fixed h3")) == ["Pump slow"]
    } else {
      watch.fix_or_reopen()
      wait(5s)
      tab.click(Form.update.submit)
      expect tab.texts(css(":is(#open, #new) .history p")) == [warning, words]
    }
  })
}

// ## Going Back

// After Back, a screen has its last results at first, and starts over if they turn out to be old.
test "a form that's opened just after Back outlasts the news that then comes" with test_tabs {
  play(() => {
    watch = Watch(:fix)
    Watch { town, pump, tab } = watch
    tab.click("Roster")
    watch.warn()
    tab.set_network(:late_reply(1s), only: "/briefings/current")
    tab.back()
    tab.click(Form.fix.opener)
    expect tab.count(css("#problem-{pump} .history li")) == 1
    tab.type(Form.fix.field, words)
    wait(5s)
    expect tab.value(Form.fix.field) == words
    tab.click(Form.fix.submit)
    expect tab.is_visible("bo: {warning}") and town.problem(pump).is_open
  })
}

test "Back closes a form, and Forward quotes what was typed in it" with test_tabs {
  play(() => {
    town = Department()
    _ = town.report(town.engine, "Pump slow")
    form = each(Form.report, :update, :edit_heading)
    tab = town.ann.open_tab("/stations")
    tab.click("Engine 1")
    tab.click(form.opener)
    tab.type(form.field, words)
    tab.back()
    expect tab.count(css("dialog form")) == 0
    tab.forward()
    expect tab.count(css("dialog form")) == 0 and tab.has_text(css("#notices"), words)
  })
}
