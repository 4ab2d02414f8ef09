// Neither a colleague nor the clock closes a form about a problem.
import calls { Seen }
import test_tabs { css }
import server/scenarios { wait }
import ./helpers { Department, glance, posting }
import ./main { play }
import ./problems

with scenarios

test "an update in a log stays open through a colleague's fix, and saves once that's reopened"
    with test_tabs {
  play(() => {
    town = Department()
    pump = town.report(town.engine, "Pump slow")
    tab = town.ann.open_tab("/vehicles/{town.engine}")
    tab.click("Add update: Pump slow")
    tab.type("What has changed?", "Still slow at 150 psi")
    town.fix(pump)
    wait(5s)
    expect tab.count(css("dialog form")) == 1
    tab.click("Add update")
    expect tab.has_text(css(".form-error"), "This has been marked fixed.")
    expect tab.value("What has changed?") == "Still slow at 150 psi"
    expect town.bo.send(Server.problems.one(pump)).entries.size == 2

    town.bo.send(Server.problems.reopen(pump, Seen.of(2), "Slow again"))
    wait(5s)
    tab.click("Add update")
    expect tab.texts(css("#open .history p")) == ["Slow again", "Still slow at 150 psi"]
  })
}

test "a report stays open past the end of someone's only shift, and is then posted" with test_tabs {
  play(() => {
    town = Department()
    _ = town.assign(town.ann_id, posting(town.harbor, town.engine, -1h, 10m))
    tab = town.ann.open_tab("/")
    tab.click("Report a problem with Engine 1")
    tab.type("What's wrong?", "Brakes failed")
    tab.click(css("[value=safety]"))
    wait(12m)
    expect tab.count(css("dialog form")) == 1
    expect tab.value("What's wrong?") == "Brakes failed" and tab.is_checked(css("[value=safety]"))
    tab.click("Post")
    expect tab.is_visible("You have no shift coming up") and tab.count(css("dialog form")) == 0
    expect glance(town.bo, "/vehicles/{town.engine}", ".problem-heading > *, .history small")
      == ["Brakes failed", "Safety", "Reported by ann · now"]
  })
}
