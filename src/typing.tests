// Neither a colleague nor the clock closes a form about a problem.
import calls { Edit, Seen }
import test_tabs { css }
import server/scenarios { wait }
import ../share/postings { Posting }
import ../share/vocabulary { Heading }
import ./helpers { Department, briefing_of, glance, posting, scene_time, with_ann_on_duty }
import ./main { play }
import ./problems { Problem }
import ./roster

with scenarios

test "an update in a log stays open through a colleague's fix, and saves once that's reopened"
    with test_tabs {
  play(() => {
    town = Department()
    pump = town.report(town.engine, "Pump slow")
    tab = town.ann.open_tab("/vehicles/{town.engine}")
    tab.click("Add update: Pump slow")
    tab.type("What has changed?", "Still slow at 150 psi")
    town.fix(pump)
    wait(5s)
    expect tab.count(css("dialog form")) == 1
    tab.click("Add update")
    expect tab.has_text(css(".form-error"), "This has been marked fixed.")
    expect tab.value("What has changed?") == "Still slow at 150 psi"
    expect town.problem(pump).entries.size == 2

    town.bo.send(Server.problems.reopen(pump, Seen.of(2), "Slow again"))
    wait(5s)
    tab.click("Add update")
    expect tab.texts(css("#open .history p")) == ["Slow again", "Still slow at 150 psi"]
  })
}

test "a report stays open past the end of someone's only shift, and is then posted" with test_tabs {
  play(() => {
    town = with_ann_on_duty(from: -1h, until: 10m)
    tab = town.ann.open_tab("/")
    tab.click("Report a problem with Engine 1")
    tab.type("What's wrong?", "Brakes failed")
    tab.click(css("[value=safety]"))
    wait(12m)
    expect tab.count(css("dialog form")) == 1
    expect tab.value("What's wrong?") == "Brakes failed" and tab.is_checked(css("[value=safety]"))
    tab.click("Post")
    expect tab.is_visible("You have no shift coming up") and tab.count(css("dialog form")) == 0
    expect glance(town.bo, "/vehicles/{town.engine}", ".problem-heading > *, .history small")
      == ["Brakes failed", "Safety", "Reported by ann · now"]
  })
}

// ## Any form, on any screen

table Form | opener: Str                      | field: Str                  | submit: Str {
  report   | "Report a problem with Engine 1" | "What's wrong?"             | "Post"
  update   | "Add update: Pump slow"          | "What has changed?"         | "Add update"
  retitle  | "Edit: Pump slow"                | "What's wrong?"             | "Save"
  fix      | "Mark fixed: Pump slow"          | "What was done? (optional)" | "Mark fixed"
  reopen   | "Reopen: Pump slow"              | "What's still wrong?"       | "Reopen"
}

type Screen = log | first_screen | own_briefing | colleagues_briefing

type Event =
  | fix_or_reopen
  | change_urgency
  | fill_a_page_with_fixes
  | swap
  | shift_ends
  | shift_moves
  | shift_is_removed
  | shift_is_added

type Events = List<Event> where it.size <= 4

const words = "Half a thought"

fn happen(town: Department, pump: Str, event: Event) {
  Problem { is_open, urgency, entries, .. } = town.problem(pump)
  seen = Seen.of(Int(entries.size))
  now = Clock.now()
  shifts = town.olga.send(Server.roster.between(now, now + 1h))
  match event {
    :fix_or_reopen if is_open => town.fix(pump, revision: entries.size)
    :fix_or_reopen => town.bo.send(Server.problems.reopen(pump, seen, "Slow again"))
    :change_urgency => if is_open {
      heading = Heading {
        title: "Pump slow",
        urgency: if urgency is :safety { :minor } else { :safety },
      }

      town.bo.send(Server.problems.edit_heading(pump, seen, heading))
    }
    :fill_a_page_with_fixes => for _ in 0..20 { town.fix(town.report(town.engine, "Bulb out")) }
    :swap => town.toggle_swap()
    :shift_ends => wait(12m)
    :shift_moves => for shift in shifts {
      moved = Posting { ..shift.posting, station_id: town.hilltop, vehicle_id: none }
      _ = town.olga.send(Server.roster.update(shift.id, Edit.of(shift.posting, moved)))
    }
    :shift_is_removed => for shift in shifts {
      town.olga.send(Server.roster.remove(Seen.of(shift), false))
    }
    :shift_is_added => if shifts.is_empty() {
      starts = now - scene_time(0h)
      _ = town.assign(town.ann_id, posting(town.hilltop, none, starts, starts + 10m))
    }
  }
}

fn check_form(form: Form, screen: Screen, events: [Event]) {
  town = with_ann_on_duty(from: -1h, until: 10m)
  shift = briefing_of(town.ann).shift
  pump = town.report(town.engine, "Pump slow")
  if form is :reopen { town.fix(pump) }
  tab = match screen {
    :log => town.ann.open_tab("/vehicles/{town.engine}")
    :first_screen => town.ann.open_tab("/")
    :own_briefing => town.ann.open_tab("/briefings/{shift.id}")
    :colleagues_briefing => town.olga.open_tab("/briefings/{shift.id}")
  }

  opened = town.problem(pump)
  tab.click(form.opener)
  tab.type(form.field, words)
  for event in events {
    happen(town, pump, event)
    wait(5s)
    expect tab.count(css("dialog form")) == 1
    expect tab.value(form.field) == words and tab.is_focused(form.field)
  }

  before = town.problem(pump)
  tab.click(form.submit)
  if form != :report and before.is_open == (form is :reopen) {
    expect tab.has_text(css(".form-error"), if before.is_open { "already open" } else { "fixed" })
    expect tab.value(form.field) == words and town.problem(pump) == before
    return
  }

  if form is :retitle | :fix | :reopen and before != opened { tab.click(form.submit) }
  expect tab.count(css("dialog form")) == 0
  log = town.engine_log()
  saved = if form is :report { log.open.filter(it => it.id != pump)[0] } else { town.problem(pump) }

  expect words
    == if form is :report | :retitle { saved.title } else { saved.entries.last()?.text else "" }
  expect saved.entries.last()?.author == if screen is :colleagues_briefing { "olga" } else { "ann" }
}

test "a form keeps what it holds whatever happens, and saves where it was begun or says why not" (
  form: Form,
  screen: Screen,
  events: Events,
) with test_tabs {
  set_time_limit(5m)
  play(() => check_form(form, screen, events))
}

test "each form outlasts its card and its shift, on each screen" with test_tabs {
  set_time_limit(5m)
  play(
    () => check_form(
      each(Form.report, :update, :retitle, :fix, :reopen),
      each(Screen.log, :first_screen, :own_briefing),
      [:change_urgency, :shift_is_removed, :fix_or_reopen],
    )
  )
}

// After Back, a screen has its last results at first, and starts over if they turn out to be old.
test "a form that's opened just after Back outlasts the news that then comes" with test_tabs {
  play(() => {
    town = with_ann_on_duty(until: 1h)
    pump = town.report(town.engine, "Pump slow")
    tab = town.ann.open_tab("/")
    tab.click("Roster")
    town.bo.send(Server.problems.add_update(pump, "Worse: no pressure"))
    tab.set_network(:late_reply(1s), only: "/briefings/current")
    tab.back()
    tab.click(Form.fix.opener)
    expect tab.count(css(".history li")) == 1
    tab.type(Form.fix.field, words)
    wait(5s)
    expect tab.value(Form.fix.field) == words
    tab.click(Form.fix.submit)
    expect tab.is_visible("bo: Worse: no pressure")
    expect town.problem(pump).is_open
  })
}

test "Back closes a form, and Forward quotes what was typed in it" with test_tabs {
  play(() => {
    town = Department()
    _ = town.report(town.engine, "Pump slow")
    form = each(Form.report, :update, :retitle)
    tab = town.ann.open_tab("/stations")
    tab.click("Engine 1")
    tab.click(form.opener)
    tab.type(form.field, words)
    tab.back()
    expect tab.count(css("dialog form")) == 0
    tab.forward()
    expect tab.count(css("dialog form")) == 0 and tab.has_text(css("#notices"), words)
  })
}
