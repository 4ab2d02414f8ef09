// Rule 19: a colleague's entry stops the first save of an edit, a fix or a reopening that was
// already begun, and the form shows what came. The server's part is proved in problems.stet.
import test_tabs { BrowserTab, css }
import server/scenarios { kill, start, wait }
import ./helpers {
  Form, Screen, Watch, choose, editing, form_holds, glance, warning, while_signed_out,
}
import ./main { play }
import ./problems

with scenarios

// ## Whatever her connection does
// Ann is stopped exactly when the log has more than her card did as she pressed its button. For
// another way in which news can reach her, add an Event or a Trouble.

type Attempt = retitle | lower | fix | fix_with_no_words | reopen

table Attempt.form(self) -> Form {
  :retitle or :lower         => :edit_heading
  :fix or :fix_with_no_words => :fix
  :reopen                    => :reopen
}

type Trouble = no_trouble | offline | slow_acknowledgment | server_restart
type Event = note | edit_urgency | swap | pause | trouble(Trouble) | note_while_signed_out
type Events = List<Event> where it.size <= 4

type Press =
  | patient      // She lets the page catch up, and if she's stopped, waits before pressing again.
  | brisk        // She lets the page catch up, but presses again at once.
  | hasty        // She presses as soon as she's connected, before the page has caught up.
  | unconnected  // She presses just before her connection comes back.
  | overtaken    // Her save is slow enough for a note to pass it.

data Story {
  attempt: Attempt,
  is_in_log: Bool = false,
  has_earlier_note: Bool = false,
  opening: Trouble = :no_trouble,
  events: Events = [],
  press: Press = :brisk,
}

// Has Bo write in the problem, and leaves it as open or as fixed as it was.
fn write_note(watch: Watch) {
  if watch.town.problem(watch.pump).is_open { return watch.warn() }
  for _ in 0..2 { watch.fix_or_reopen() }
}

fn reconnect(tab: BrowserTab) {
  tab.set_network(:ok)
  wait(12s)
}

fn have(tab: BrowserTab, trouble: Trouble) {
  match trouble {
    :no_trouble => tab.set_network(:ok)
    :offline => tab.set_network(:offline, optional: true)
    :slow_acknowledgment => if tab.count(css("dialog form")) == 0
        and tab.count(css(".sign-off button")) == 1 {
      tab.set_network(:late_request(6s))
      tab.click("Acknowledge briefing")
    }
    :server_restart => {
      kill()
      start([])
    }
  }
}

fn happen(watch: Watch, event: Event) {
  match event {
    :note => write_note(watch)
    :edit_urgency => watch.change_urgency()
    :swap => watch.town.toggle_swap()
    :pause => wait(40s)
    :trouble(trouble) => have(watch.tab, trouble)
    :note_while_signed_out => {
      reconnect(watch.tab)
      while_signed_out(watch.tab, "ann", () => write_note(watch))
    }
  }
}

// Returns the line in which her form should repeat one of Bo's entries.
fn line_for(entry: problems.Entry) -> Text {
  match entry.kind {
    :edited(now) if now.urgency is :safety => "bo: Urgency changed from Important to Safety."
    :edited(_) => "bo: Urgency changed from Safety to Important."
    :fixed => "bo marked this fixed."
    else => "bo: {warning}"
  }
}

fn check_story(story: Story) {
  (attempt, form) = (story.attempt, story.attempt.form())
  watch = Watch(form, if story.is_in_log { :log } else { :first_screen })
  Watch { town, pump, tab } = watch
  wait(5s)
  if story.has_earlier_note {
    // She has had the form open before, and mustn't be held to what it showed then.
    tab.click(form.opener)
    tab.click("Cancel")
    write_note(watch)
  }

  wait(5s)
  have(tab, story.opening)
  shown = tab.count(css("#problem-{pump} .history li"))
  tab.click(form.opener)
  match attempt {
    :retitle => tab.type(form.field, "Pump primer slow")
    :lower => choose(tab, :minor)
    :fix | :reopen => tab.type(form.field, "Her words")
    :fix_with_no_words => {}
  }

  for event in story.events { happen(watch, event) }
  match story.press {
    :patient | :brisk | :overtaken => reconnect(tab)
    :hasty => tab.set_network(:ok)
    :unconnected => tab.set_network(:offline)
  }

  var before = town.problem(pump)
  is_overtaken = story.press is :overtaken and before.entries.size == shown
  if is_overtaken { tab.set_network(:late_request(3s)) }
  tab.click(form.submit)
  if is_overtaken {
    write_note(watch)
    before = town.problem(pump)
  }

  if story.press != :brisk {
    wait(5s)
    reconnect(tab)
  }

  if before.entries.size > shown {
    expect town.problem(pump) == before
      and tab.has_text(css(".field-error, .form-error"), "changed")
    (news, repeated) = (before.entries[shown..].map(line_for), tab.texts(css(".latest-entry")))
    expect repeated.size >= news.size and repeated[repeated.size - news.size..] == news
    expect news.all(line => tab.is_visible(line))
    is_clash = attempt is :lower and before.urgency is :safety
    expect tab.is_visible("Keep mine") == is_clash and tab.is_visible("Use theirs") == is_clash
    if is_clash { tab.click("Keep mine") }
    tab.click(form.submit)
  }

  saved = town.problem(pump)
  expect saved.entries.size == before.entries.size + 1 and saved.entries.last()?.author == "ann"
  expect saved.title == if attempt is :retitle { "Pump primer slow" } else { "Pump slow" }
  expect saved.urgency == if attempt is :lower { :minor } else { before.urgency }
  expect saved.is_open == (form != :fix)
}

test "a first save is stopped exactly when a colleague has written since its form opened" (
  story: Story,
) with test_tabs {
  set_time_limit(5m)
  play(() => check_story(story))
}

test "each form is stopped once, whatever trouble it was opened in" with test_tabs {
  set_time_limit(5m)
  play(() => check_story(Story {
    attempt: each(Attempt.retitle, :lower, :fix, :reopen),
    opening: each(Trouble.offline, :slow_acknowledgment, :server_restart),
    events: [:edit_urgency, :note],
    press: each(Press.patient, :hasty, :unconnected),
  }))
}

test "a note that was on the card stops no form, and one that passes its save stops it once"
    with test_tabs {
  set_time_limit(2m)
  play(() => check_story(Story {
    attempt: each(Attempt.retitle, :fix, :reopen),
    is_in_log: each(false, true),
    has_earlier_note: true,
    press: each(Press.patient, :overtaken),
  }))
}

test "a fix is stopped once however the news reaches her, and not if there's none" with test_tabs {
  set_time_limit(2m)
  fix = Story { attempt: :fix_with_no_words }
  play(
    () => check_story(
      each(
        Story { ..fix, is_in_log: true, events: [:note] },
        Story { ..fix, is_in_log: true, events: [:edit_urgency] },
        Story { ..fix, events: [:swap, :pause, :note] },
        Story { ..fix, events: [:note_while_signed_out] },
        Story { ..fix, opening: :offline, events: [:swap, :note] },
        Story { ..fix, opening: :slow_acknowledgment, events: [:note] },
        Story { ..fix, opening: :slow_acknowledgment },
      )
    )
  )
}

test "an edit that's begun offline is stopped once by another, and asks if they clash"
    with test_tabs {
  set_time_limit(2m)
  play(() => check_story(Story {
    attempt: each(Attempt.retitle, :lower),
    is_in_log: each(false, true),
    opening: :offline,
    events: if each(true, false) { [:edit_urgency] } else { [] },
  }))
}

// ## Two edits of one problem

const title_field = Form.edit_heading.field

type Timing = before_she_types | after_she_types | while_hers_is_sent

test "a colleague's edit stops a save once, and saving again doesn't undo it" with test_tabs {
  play(() => {
    timing = each(Timing.before_she_types, :after_she_types, :while_hers_is_sent)
    Watch { town, pump, tab: ann } = Watch(:edit_heading, each(Screen.first_screen, :log))
    bo = town.bo.open_tab("/vehicles/{town.engine}")
    for tab in [ann, bo] { tab.click(Form.edit_heading.opener) }
    choose(bo, :safety)
    if timing != :before_she_types { ann.type(title_field, "Pump primer slow") }
    if timing is :while_hers_is_sent {
      ann.set_network(:late_request(3s))
      ann.click("Save")
    }

    bo.click("Save")
    ann.set_network(:ok)
    wait(10s)
    if timing is :before_she_types { ann.type(title_field, "Pump primer slow") }
    if timing != :while_hers_is_sent { ann.click("Save") }
    expect ann.has_text(css("dialog"), "changed")
    expect ann.is_visible("bo: Urgency changed from Important to Safety.")
    expect form_holds(ann, "Pump primer slow", :safety)
    expect town.problem(pump).title == "Pump slow" and town.problem(pump).urgency is :safety

    ann.click("Save")
    expect town.problem(pump).title == "Pump primer slow"
    expect town.problem(pump).urgency is :safety
  })
}

test "when two people change the title, the second is asked which to keep" with test_tabs {
  play(() => {
    Watch { town, pump, tab } = Watch(:edit_heading)
    tab.click(Form.edit_heading.opener)
    tab.type(title_field, "Pump primer slow")
    town.bo.send(editing(pump, "Pump dead", :safety))
    wait(5s)
    tab.click("Save")
    tab.click("Keep mine")
    tab.click("Save")
    expect town.problem(pump).title == "Pump primer slow"
    expect town.problem(pump).urgency is :safety
  })
}

test "a title is corrected from a briefing, and its editor isn't then stopped from fixing it"
    with test_tabs {
  play(() => {
    Watch { town, tab, .. } = Watch(:edit_heading)
    tab.click("Edit: Door sticks")
    tab.type(title_field, "Bay 2 door sticks")
    tab.click("Save")
    expect glance(town.bo, "/stations/{town.harbor}", ".problem-heading > *")
      == ["Bay 2 door sticks", "Important"]
    tab.click("Mark fixed: Bay 2 door sticks")
    tab.click("Mark fixed")
    expect tab.texts(css("#fixed h3")) == ["Bay 2 door sticks"]
  })
}

// ## What a form repeats

test "a dialog has the last note from before it opened, and each one since" with test_tabs {
  set_time_limit(2m)
  play(() => {
    form = each(Form.fix, :update)
    Watch { town, pump, tab } = Watch(form, each(Screen.first_screen, :log))
    earlier = each(0, 2)
    for i in 0..earlier {
      town.bo.send(Server.problems.add_update(pump, "Earlier {i}"))
    }

    wait(5s)
    tab.click(form.opener)
    var notes: List<Text> = if earlier > 0 { ["bo: Earlier 1"] } else { [] }
    for i in 0..6 {
      expect tab.texts(css("dialog .latest-entry")) == notes
      town.bo.send(Server.problems.add_update(pump, "Later {i}"))
      notes.push("bo: Later {i}")
      wait(5s)
    }
  })
}

test "a warning isn't hidden by another person's note that arrives with it" with test_tabs {
  play(() => {
    watch = Watch(:fix, :log)
    Watch { town, pump, tab } = watch
    tab.click(Form.fix.opener)
    watch.warn()
    town.olga.send(Server.problems.add_update(pump, "Thanks"))
    wait(5s)
    expect tab.texts(css("dialog .latest-entry")) == ["bo: {warning}", "olga: Thanks"]
  })
}

test "a dialog follows the title and a fix with no words, and the next one starts afresh"
    with test_tabs {
  play(() => {
    Watch { town, pump, tab } = Watch(:update, :log)
    dialog = css("dialog h2, dialog .latest-entry")
    tab.click(Form.update.opener)
    town.bo.send(editing(pump, "Pump dead", :important))
    wait(5s)
    retitled = "bo: Title changed from “Pump slow” to “Pump dead”."
    expect tab.texts(dialog) == ["Pump dead", retitled]
    town.fix(pump, revision: 2)
    wait(5s)
    expect tab.texts(dialog) == ["Pump dead", retitled, "bo marked this fixed."]
    tab.click("Cancel")
    tab.click("Reopen: Pump dead")
    expect tab.texts(dialog) == ["Pump dead"]
  })
}
