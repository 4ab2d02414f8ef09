// A colleague's entry stops the first save of an edit, a fix or a reopening that was already begun.
import calls { Seen }
import test_tabs { BrowserTab, css }
import server/scenarios { kill, start, wait }
import ../share/vocabulary { Heading, Urgency }
import ./helpers { Department, while_signed_out, with_ann_on_duty }
import ./main { play }
import ./problems { Problem }

with scenarios

// Ann is on duty at Harbor on Engine 1, where Bo has reported "Pump slow". `tab` is hers.
data Watch { town: Department, pump: Text, tab: BrowserTab }

fn Watch.new(is_in_log: Bool = false) -> Watch {
  town = with_ann_on_duty()
  pump = town.report(town.engine, "Pump slow")
  tab = town.ann.open_tab(if is_in_log { "/vehicles/{town.engine}" } else { "/" })
  Watch { town, pump, tab }
}

fn Watch.heading(self) -> (Text, Urgency) {
  Problem { title, urgency, .. } = @town.problem(@pump)
  (title, urgency)
}

fn Watch.warn(self) {
  @town.bo.send(Server.problems.add_update(@pump, "Worse: no pressure"))
}

fn Watch.raise(self) {
  heading = Heading { title: "Pump slow", urgency: :safety }
  @town.bo.send(Server.problems.edit_heading(@pump, Seen.of(1), heading))
}

fn Watch.reconnect(self) {
  @tab.set_network(:ok)
  wait(12s)
}

fn Watch.while_signed_out(self, meanwhile: fn()) { while_signed_out(@tab, "ann", meanwhile) }

test "an edit that's begun offline asks which to keep if a colleague has changed the same field"
    with test_tabs {
  play(() => {
    watch = Watch(is_in_log: each(false, true))
    tab = watch.tab
    tab.set_network(:offline)
    tab.click("Edit: Pump slow")
    tab.click(css("[value=minor]"))
    watch.raise()
    watch.reconnect()
    tab.click("Save")
    expect watch.heading() == ("Pump slow", :safety)
      and watch.town.problem(watch.pump).entries.size == 2
    expect tab.is_visible("Keep mine") and tab.is_visible("Use theirs")
    tab.click("Keep mine")
    tab.click("Save")
    expect watch.heading() == ("Pump slow", :minor)
  })
}

test "an edit that's begun offline is stopped once by another, and then keeps both" with test_tabs {
  play(() => {
    watch = Watch()
    tab = watch.tab
    tab.set_network(:offline)
    tab.click("Edit: Pump slow")
    tab.type("What's wrong?", "Pump primer slow")
    is_raised = each(true, false)
    if is_raised { watch.raise() }
    watch.reconnect()
    if is_raised {
      tab.click("Save")
      expect watch.heading() == ("Pump slow", :safety)
    }

    tab.click("Save")
    expect watch.heading() == ("Pump primer slow", if is_raised { :safety } else { :important })
  })
}

fn Watch.check_fix_is_stopped_once(self) {
  @tab.click("Mark fixed")
  expect @town.problem(@pump).is_open and @tab.is_visible("bo: Worse: no pressure")
  @tab.click("Mark fixed")
  expect not @town.problem(@pump).is_open
}

test "a warning that comes during a slow acknowledgment stops a fix once" with test_tabs {
  play(() => {
    watch = Watch()
    watch.tab.set_network(:late_request(6s))
    watch.tab.click("Acknowledge briefing")
    watch.tab.click("Mark fixed: Pump slow")
    is_warned = each(true, false)
    if is_warned { watch.warn() }
    wait(10s)
    if is_warned { watch.check_fix_is_stopped_once() } else { watch.tab.click("Mark fixed") }
    expect not watch.town.problem(watch.pump).is_open
  })
}

test "a warning that comes while her session has ended stops a fix once" with test_tabs {
  play(() => {
    watch = Watch()
    watch.tab.click("Mark fixed: Pump slow")
    watch.while_signed_out(() => watch.warn())
    watch.check_fix_is_stopped_once()
  })
}

test "a warning that comes while she's offline through a swap stops a fix once" with test_tabs {
  play(() => {
    watch = Watch()
    watch.tab.set_network(:offline)
    watch.tab.click("Mark fixed: Pump slow")
    watch.town.take_out(watch.town.engine, watch.town.add_reserve())
    watch.warn()
    watch.reconnect()
    watch.check_fix_is_stopped_once()
  })
}

// ## Whatever her connection does
// She's stopped exactly when the log has more than her card did as she pressed its button.

table Form | opener: Str             | submit: Str {
  retitle  | "Edit: Pump slow"       | "Save"
  lower    | "Edit: Pump slow"       | "Save"
  fix      | "Mark fixed: Pump slow" | "Mark fixed"
  reopen   | "Reopen: Pump slow"     | "Reopen"
}

type Trouble = no_trouble | offline | slow_acknowledgment | server_restart
type Event = note | edit_urgency | swap | pause | trouble(Trouble) | note_while_signed_out
type Events = List<Event> where it.size <= 4

type Press =
  | patient
  | hasty        // She presses as soon as she's connected, before the page has caught up.
  | unconnected  // She presses just before her connection comes back.
  | overtaken    // Her save is slow enough for a note to pass it.

data Story {
  form: Form,
  is_in_log: Bool,
  has_earlier_note: Bool,
  opening: Trouble,
  events: Events,
  press: Press,
}

// Has Bo write in the problem, and leaves it as open or as fixed as it was.
fn Watch.write_note(self) {
  Problem { is_open, entries, .. } = @town.problem(@pump)
  if is_open { return @warn() }
  @town.bo.send(Server.problems.reopen(@pump, Seen.of(Int(entries.size)), "Worse: no pressure"))
  @town.fix(@pump, revision: entries.size + 1)
}

fn Watch.edit_urgency(self) {
  Problem { is_open, urgency, entries, .. } = @town.problem(@pump)
  if not is_open { return }
  heading = Heading {
    title: "Pump slow",
    urgency: if urgency is :safety { :important } else { :safety },
  }

  @town.bo.send(Server.problems.edit_heading(@pump, Seen.of(Int(entries.size)), heading))
}

fn Watch.have(self, trouble: Trouble) {
  match trouble {
    :no_trouble => @tab.set_network(:ok)
    :offline => @tab.set_network(:offline, optional: true)
    :slow_acknowledgment => if @tab.count(css("dialog form")) == 0
        and @tab.count(css(".sign-off button")) == 1 {
      @tab.set_network(:late_request(6s))
      @tab.click("Acknowledge briefing")
    }
    :server_restart => {
      kill()
      start([])
    }
  }
}

fn check_story(story: Story) {
  watch = Watch(story.is_in_log)
  (town, tab, form) = (watch.town, watch.tab, story.form)
  if form is :reopen { town.fix(watch.pump) }
  wait(5s)
  if story.has_earlier_note {
    // She has had the form open before, and mustn't be held to what it showed then.
    tab.click(form.opener)
    tab.click("Cancel")
    watch.write_note()
  }

  wait(5s)
  watch.have(story.opening)
  shown = tab.count(css(".history li"))
  tab.click(form.opener)
  match form {
    :retitle => tab.type("What's wrong?", "Pump primer slow")
    :lower => tab.click(css("[value=minor]"))
    :fix | :reopen => tab.type(css("textarea"), "Her words")
  }

  for event in story.events {
    match event {
      :note => watch.write_note()
      :edit_urgency => watch.edit_urgency()
      :swap => town.toggle_swap()
      :pause => wait(40s)
      :trouble(trouble) => watch.have(trouble)
      :note_while_signed_out => {
        watch.reconnect()
        watch.while_signed_out(() => watch.write_note())
      }
    }
  }

  match story.press {
    :patient | :overtaken => watch.reconnect()
    :hasty => tab.set_network(:ok)
    :unconnected => tab.set_network(:offline)
  }

  var before = watch.town.problem(watch.pump)
  is_overtaken = story.press is :overtaken and before.entries.size == shown
  if is_overtaken { tab.set_network(:late_request(3s)) }
  tab.click(form.submit)
  if is_overtaken {
    watch.write_note()
    before = watch.town.problem(watch.pump)
  }

  wait(5s)
  watch.reconnect()
  if before.entries.size > shown {
    expect watch.town.problem(watch.pump) == before
      and tab.has_text(css(".field-error, .form-error"), "changed")
    expect tab.count(css(".latest-entry")) >= before.entries.size - shown
    is_clash = form is :lower and before.urgency is :safety
    expect tab.is_visible("Keep mine") == is_clash
    if is_clash { tab.click("Keep mine") }
    tab.click(form.submit)
  }

  saved = watch.town.problem(watch.pump)
  expect saved.entries.size == before.entries.size + 1 and saved.entries.last()?.author == "ann"
  expect saved.title == if form is :retitle { "Pump primer slow" } else { "Pump slow" }
  expect saved.urgency == if form is :lower { :minor } else { before.urgency }
}

test "a first save is stopped exactly when a colleague has written since its form opened" (
  story: Story,
) with test_tabs {
  set_time_limit(5m)
  play(() => check_story(story))
}

test "each form is stopped once, whatever trouble it was opened in" with test_tabs {
  set_time_limit(5m)
  play(() => check_story(Story {
    form: each(Form.retitle, :lower, :fix, :reopen),
    is_in_log: false,
    has_earlier_note: false,
    opening: each(Trouble.offline, :slow_acknowledgment, :server_restart),
    events: [:edit_urgency, :note],
    press: each(Press.patient, :hasty, :unconnected),
  }))
}

test "a note that was on the card stops no form, and one that passes its save stops it once"
    with test_tabs {
  play(() => check_story(Story {
    form: each(Form.retitle, :fix, :reopen),
    is_in_log: each(false, true),
    has_earlier_note: true,
    opening: :no_trouble,
    events: [],
    press: each(Press.patient, :overtaken),
  }))
}
