// A colleague's entry stops the first save of an edit, a fix or a reopening that was already begun.
import calls { Seen }
import test_tabs { BrowserTab, css }
import server/scenarios { wait }
import ../share/vocabulary { Heading, Urgency }
import ./account { sign_in_by_form }
import ./helpers { Department, posting }
import ./main { play }
import ./people
import ./problems { Problem }

with scenarios

// Ann is on duty at Harbor on Engine 1, where Bo has reported "Pump slow". `tab` is hers.
data Watch { town: Department, pump: Text, tab: BrowserTab }

fn Watch.new(is_in_log: Bool = false) -> Watch {
  town = Department()
  _ = town.assign(town.ann_id, posting(town.harbor, town.engine, 0h, 24h))
  pump = town.report(town.engine, "Pump slow")
  tab = town.ann.open_tab(if is_in_log { "/vehicles/{town.engine}" } else { "/" })
  Watch { town, pump, tab }
}

fn Watch.problem(self) -> Problem { @town.olga.send(Server.problems.one(@pump)) }

fn Watch.heading(self) -> (Text, Urgency) {
  Problem { title, urgency, .. } = @problem()
  (title, urgency)
}

fn Watch.warn(self) {
  @town.bo.send(Server.problems.add_update(@pump, "Worse: no pressure"))
}

fn Watch.raise(self) {
  heading = Heading { title: "Pump slow", urgency: :safety }
  @town.bo.send(Server.problems.edit_heading(@pump, Seen.of(1), heading))
}

fn Watch.reconnect(self) {
  @tab.set_network(:ok)
  wait(12s)
}

fn Watch.while_signed_out(self, meanwhile: fn()) {
  for is_disabled in [true, false] {
    @town.olga.send(Server.people.set_disabled(@town.ann_id, is_disabled))
  }

  wait(1m)
  meanwhile()
  sign_in_by_form(@tab, "ann", "a-password")
  wait(5s)
}

test "an edit that's begun offline asks which to keep if a colleague has changed the same field"
    with test_tabs {
  play(() => {
    watch = Watch(is_in_log: each(false, true))
    tab = watch.tab
    tab.set_network(:offline)
    tab.click("Edit: Pump slow")
    tab.click(css("[value=minor]"))
    watch.raise()
    watch.reconnect()
    tab.click("Save")
    expect watch.heading() == ("Pump slow", :safety) and watch.problem().entries.size == 2
    expect tab.is_visible("Keep mine") and tab.is_visible("Use theirs")
    tab.click("Keep mine")
    tab.click("Save")
    expect watch.heading() == ("Pump slow", :minor)
  })
}

test "an edit that's begun offline is stopped once by another, and then keeps both" with test_tabs {
  play(() => {
    watch = Watch()
    tab = watch.tab
    tab.set_network(:offline)
    tab.click("Edit: Pump slow")
    tab.type("What's wrong?", "Pump primer slow")
    is_raised = each(true, false)
    if is_raised { watch.raise() }
    watch.reconnect()
    if is_raised {
      tab.click("Save")
      expect watch.heading() == ("Pump slow", :safety)
    }

    tab.click("Save")
    expect watch.heading() == ("Pump primer slow", if is_raised { :safety } else { :important })
  })
}

fn Watch.check_fix_is_stopped_once(self) {
  @tab.click("Mark fixed")
  expect @problem().is_open and @tab.is_visible("bo: Worse: no pressure")
  @tab.click("Mark fixed")
  expect not @problem().is_open
}

test "a warning that comes during a slow acknowledgment stops a fix once" with test_tabs {
  play(() => {
    watch = Watch()
    watch.tab.set_network(:late_request(6s))
    watch.tab.click("Acknowledge briefing")
    watch.tab.click("Mark fixed: Pump slow")
    is_warned = each(true, false)
    if is_warned { watch.warn() }
    wait(10s)
    if is_warned { watch.check_fix_is_stopped_once() } else { watch.tab.click("Mark fixed") }
    expect not watch.problem().is_open
  })
}

test "a warning that comes while her session has ended stops a fix once" with test_tabs {
  play(() => {
    watch = Watch()
    watch.tab.click("Mark fixed: Pump slow")
    watch.while_signed_out(() => watch.warn())
    watch.check_fix_is_stopped_once()
  })
}

test "a warning that comes while she's offline through a swap stops a fix once" with test_tabs {
  play(() => {
    watch = Watch()
    watch.tab.set_network(:offline)
    watch.tab.click("Mark fixed: Pump slow")
    watch.town.take_out(watch.town.engine, watch.town.add_reserve())
    watch.warn()
    watch.reconnect()
    watch.check_fix_is_stopped_once()
  })
}
