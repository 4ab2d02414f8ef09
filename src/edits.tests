// Editing a problem's title or urgency.
import calls { Seen }
import tasks
import test_tabs { css }
import server/scenarios { anonymous, kill, start, wait }
import ../share/vocabulary { Title, Urgency }
import ./acknowledgments
import ./helpers {
  Department, Form, Watch, choose, editing, form_holds, glance, posting, read_and_acknowledge,
  reading_of, refusal, with_ann_on_duty,
}
import ./main { play }
import ./problems { Problem }
import ./roll_call

with scenarios

// The rest are the ids of the problems that Bo reported.
data Monday { town: Department, brakes: Text, pump: Text, door: Text }

// Ann is on duty until Tuesday at Harbor, on Engine 1, for the first time.
fn Monday.new() -> Monday {
  town = with_ann_on_duty()
  brakes = town.report(town.engine, "Brakes squeal", :minor)
  pump = town.report(town.engine, "Pump slow")
  door = town.report(town.harbor, "Bay 1 door sticks")
  Monday { town, brakes, pump, door }
}

const headings = ".problem h3, .problem-heading > :last-child"
const sections = ".problems .count, .problem h3"
const tallies = ".station a, .station .badge"

test "a second edit lowers the urgency, and every screen goes by that one" with test_tabs {
  play(() => {
    Monday { town, brakes, .. } = Monday()
    town.bo.send(editing(brakes, "Brakes fade when hot", :safety))
    town.olga.send(editing(brakes, "Brakes fade when hot", :minor, revision: 2))
    town.bo.send(Server.problems.add_update(brakes, "Pads ordered"))
    expect glance(town.ann, "/vehicles/{town.engine}", headings)
      == ["Pump slow", "Important", "Brakes fade when hot", "Minor"]
    expect glance(town.ann, "/", "#new h3")
      == ["Bay 1 door sticks", "Pump slow", "Brakes fade when hot"]
    expect glance(town.ann, "/stations", tallies)
      == ["Harbor", "1 open", "Engine 1", "2 open", "Hilltop", "Ladder 2"]
    expect town.olga.send(Server.roll_call.current()).due[0].unread_safety == 0

    town.fix(brakes, revision: 4)
    expect glance(town.ann, "/vehicles/{town.engine}", "#fixed h3") == ["Brakes fade when hot"]
  })
}

test "an edit that changes nothing, or is a visitor's, is refused and saves nothing" {
  play(() => {
    Monday { town, pump, .. } = Monday()
    before = town.problem(pump)
    expect refusal(town.ann, editing(pump, "Pump slow", :important)) == "That would change nothing."
    expect anonymous().send(editing(pump, "Pump dead", :safety)) fails e and e.kind is :signed_out
    expect refusal(town.ann, editing("unreported", "Leak", :minor)) == "There's no such problem."
    expect town.problem(pump) == before

    // It's compared with the latest heading, and not with the report's.
    town.ann.send(editing(pump, "Pump dead", :safety))
    expect refusal(town.ann, editing(pump, "Pump dead", :safety, revision: 2))
      == "That would change nothing."
    town.ann.send(editing(pump, "Pump slow", :important, revision: 2))
  })
}

test "the server refuses a title that the form wouldn't send" {
  play(() => {
    Monday { town, pump, .. } = Monday()
    titles: List<Text> = ["   ", "{longest_title}é", longest_title]
    for title in titles {
      body = `{"id":"` + pump + `","seen":1,"heading":{"urgency":"minor","title":"` + title + `"}}`
      reply = town.ann.post("/_calls/problems/edit_heading", body)
      is_valid = title == longest_title
      expect reply.status() == if is_valid { 200 } else { 400 }
      expect town.problem(pump).title == if is_valid { title } else { "Pump slow" }
    }
  })
}

test "a screen from before an edit can't edit the problem or fix it, even if it was changed back" {
  play(() => {
    Monday { town, pump, .. } = Monday()
    town.bo.send(editing(pump, "Pump slow", :safety))
    if each(false, true) {
      town.bo.send(editing(pump, "Pump slow", :important, revision: 2))
    }

    before = town.problem(pump)
    for late in [
      editing(pump, "Pump primer slow", :important),
      Server.problems.mark_fixed(pump, Seen.of(1), ""),
    ] {
      expect refusal(town.ann, late).contains("changed since you saw it")
    }

    expect town.problem(pump) == before
  })
}

test "of an edit, another edit and a fix that race, just one is saved" {
  play(() => {
    Monday { town, pump, .. } = Monday()
    racers = [
      (town.ann, editing(pump, "Pump primer slow", :important)),
      (town.bo, editing(pump, "Pump slow", :safety)),
      (town.olga, Server.problems.mark_fixed(pump, Seen.of(1), "")),
    ]
    simulate(only: [], () => {
      _ = tasks.map_index(3, i => racers[i].0.post_call(racers[i].1))
    })

    Problem { title, urgency, is_open, entries, .. } = town.problem(pump)
    expect entries.size == 2
    expect (title, urgency, is_open) == match entries[1].author {
      "ann" => ("Pump primer slow", :important, true)
      "bo" => ("Pump slow", :safety, true)
      else => ("Pump slow", :important, false)
    }
  })
}

test "a problem that's edited during an absence still stands, and is unread" with test_tabs {
  play(() => {
    Monday { town, brakes, .. } = Monday()
    _ = town.assign(town.ann_id, posting(town.harbor, town.engine, 72h, 96h))
    read_and_acknowledge(town.ann)
    wait(48h)
    town.bo.send(editing(brakes, "Brakes squeal", :safety))
    wait(24h)
    expect glance(town.ann, "/", "{sections}, .flag")
      == ["0", "3", "Brakes squeal", "Unread", "Bay 1 door sticks", "Pump slow", "0"]
  })
}

test "an acknowledgment doesn't cover a colleague's edit that wasn't on the screen" {
  play(() => {
    Monday { town, brakes, door, .. } = Monday()
    on_screen = reading_of(town.ann)
    town.bo.send(editing(brakes, "Brakes fade when hot", :safety))
    town.ann.send(editing(door, "Bay 2 door sticks", :important))
    town.ann.send(Server.acknowledgments.acknowledge(on_screen))
    kill()
    start([])
    row = town.olga.send(Server.roll_call.current()).due[0]
    expect row.status is :behind and row.unread == 1 and row.unread_safety == 1
    read_and_acknowledge(town.ann)
    expect town.olga.send(Server.roll_call.current()).due[0].status is :done
  })
}

test "a problem that came and went during an absence is listed only for someone who edited it"
    with test_tabs {
  play(() => {
    town = Department()
    _ = town.assign(town.ann_id, posting(town.harbor, town.engine, 2h, 3h))
    pump = town.report(town.engine, "Pump slow")
    is_hers = each(false, true)
    (if is_hers { town.ann } else { town.olga }).send(editing(pump, "Pump dead", :safety))
    town.fix(pump, revision: 2)
    expect glance(town.ann, "/", "#fixed h3") == if is_hers { ["Pump dead"] } else { [] }
  })
}

// ## In the history

test "the history says what each edit changed, and who made it" with test_tabs {
  play(() => {
    Monday { town, brakes, .. } = Monday()
    town.bo.send(editing(brakes, "Brakes fade", :safety))
    town.bo.send(Server.problems.add_update(brakes, "Pads ordered"))
    wait(1h)
    town.olga.send(editing(brakes, "Brakes fade", :important, revision: 3))
    town.ann.send(editing(brakes, "Brakes fade when hot", :important, revision: 4))
    address = each("/", "/vehicles/{town.engine}")
    expect glance(town.ann, address, "#problem-{brakes} .history li > *") == [
      "Reported by bo · 1 hour ago",
      "Title changed from “Brakes squeal” to “Brakes fade”. Urgency changed from Minor to Safety.",
      "Edited by bo · 1 hour ago",
      "Pads ordered",
      "Update by bo · 1 hour ago",
      "Urgency changed from Safety to Important.",
      "Edited by olga · now",
      "Title changed from “Brakes fade” to “Brakes fade when hot”.",
      "Edited by ann · now",
    ]
  })
}

test "an edit that arrives while someone reads is just in, and isn't acknowledged with the rest"
    with test_tabs {
  play(() => {
    Monday { town, brakes, .. } = Monday()
    tab = town.ann.open_tab("/")
    town.bo.send(editing(brakes, "Brakes squeal", :safety))
    wait(5s)
    tab.click("Acknowledge briefing")
    expect tab.texts(css(".progress, .flag, .history .unread p"))
      == ["1 unread", "Just in", "Urgency changed from Minor to Safety."]
    tab.click("Show me")
    tab.click("Acknowledge briefing")
    expect tab.texts(css(".progress, .flag")) == ["Acknowledged"]
  })
}

// ## Through the form
// What happens to it while it's open is in form_stays_open.tests and form_stops_once.tests.

const title_field = Form.edit_heading.field
const longest_title: Title = "é".repeat(120)

test "a new title and urgency are on every screen at once, and after a restart" with test_tabs {
  play(() => {
    Monday { town, .. } = Monday()
    (briefing, stations) = (town.ann.open_tab("/"), town.olga.open_tab("/stations"))
    log = town.bo.open_tab("/vehicles/{town.engine}")
    log.click("Edit: Brakes squeal")
    expect form_holds(log, "Brakes squeal", :minor)
    log.type(title_field, "Brakes fade when hot")
    choose(log, :safety)
    log.click("Save")
    expect log.count(css("dialog form")) == 0
    wait(5s)
    if each(false, true) {
      kill()
      start([])
      for tab in [briefing, stations, log] { tab.reload() }
    }

    expect log.texts(css(headings)) == ["Brakes fade when hot", "Safety", "Pump slow", "Important"]
    expect briefing.texts(css(sections))
      == ["3", "Brakes fade when hot", "Bay 1 door sticks", "Pump slow", "0", "0"]
    expect briefing.texts(css(".urgency-safety h3")) == ["Brakes fade when hot"]
    expect stations.texts(css(tallies))
      == ["Harbor", "1 open", "Engine 1", "1 safety", "2 open", "Hilltop", "Ladder 2"]
  })
}

test "an officer changes only the urgency of a problem that has been edited" with test_tabs {
  play(() => {
    Monday { town, brakes, .. } = Monday()
    tab = town.olga.open_tab("/vehicles/{town.engine}")
    town.bo.send(editing(brakes, "Brakes fade when hot", :safety))
    wait(5s)
    tab.click("Edit: Brakes fade when hot")
    expect form_holds(tab, "Brakes fade when hot", :safety)
    choose(tab, :minor)
    tab.click("Save")
    expect tab.texts(css(headings)) == ["Pump slow", "Important", "Brakes fade when hot", "Minor"]
  })
}

test "the form refuses a blank title, one that's too long, and no change" with test_tabs {
  play(() => {
    Monday { town, pump, .. } = Monday()
    tab = town.ann.open_tab("/")
    tab.click("Edit: Pump slow")
    for (title, reason) in [
      ("   ", "Say what's wrong, in up to 120 characters."),
      ("Pump slow", "That would change nothing."),
      ("{longest_title}é", "Say what's wrong, in up to 120 characters."),
    ] {
      tab.type(title_field, title)
      tab.click("Save")
      expect tab.is_visible(reason) and town.problem(pump).entries.size == 1
    }

    tab.type(title_field, longest_title)
    tab.click("Save")
    expect town.problem(pump).title == longest_title
  })
}

test "a fixed problem can't be edited until it's reopened" with test_tabs {
  play(() => {
    Monday { town, pump, .. } = Monday()
    town.fix(pump)
    tab = town.bo.open_tab("/vehicles/{town.engine}")
    expect tab.texts(css("#fixed button")) == ["Reopen"]
    expect glance(town.ann, "/", "#fixed button") == ["Reopen"]
    for revision in [1, 2] {
      expect refusal(town.ann, editing(pump, "Pump slow", :safety, revision))
        == "This has been marked fixed. To edit it, reopen it."
    }

    tab.click("Reopen: Pump slow")
    tab.type("What's still wrong?", "Slow again")
    tab.click("Reopen")
    tab.click("Edit: Pump slow")
    choose(tab, :safety)
    tab.click("Save")
    expect tab.texts(css(headings)) == ["Pump slow", "Safety", "Brakes squeal", "Minor"]
  })
}

test "an edit is saved once, whatever the network does" with test_tabs {
  play(() => {
    Monday { town, pump, .. } = Monday()
    tab = town.ann.open_tab("/")
    tab.click("Edit: Pump slow")
    choose(tab, :safety)
    tab.set_network(each(:lost_request(1), :lost_reply(1), :repeat(5s)))
    tab.click("Save")
    wait(45s)
    expect tab.count(css("dialog form")) == 0 and town.problem(pump).entries.size == 2
  })
}

test "an edit that's begun and saved offline waits 30 seconds for the connection" with test_tabs {
  play(() => {
    Watch { town, pump, tab } = Watch(:edit_heading)
    tab.set_network(:offline)
    tab.click("Edit: Pump slow")
    tab.type(title_field, "Pump primer slow")
    tab.click("Save")
    is_too_long = each(false, true)
    wait(if is_too_long { 40s } else { 10s })
    expect tab.is_visible("This form hasn't finished loading. Please try again.") == is_too_long
    tab.set_network(:ok)
    wait(15s)
    if is_too_long {
      expect tab.value(title_field) == "Pump primer slow" and town.problem(pump).entries.size == 1
      tab.click("Save")
    }

    expect town.problem(pump).title == "Pump primer slow" and tab.count(css("dialog form")) == 0
  })
}

// This needs Chromium, to lay the page out.
test "a card's buttons, the longest title and its edit all fit on a small phone" with test_tabs {
  set_time_limit(2m)
  play(() => {
    Monday { town, pump, .. } = Monday()
    town.bo.send(editing(pump, longest_title, :safety))
    tab = town.ann.open_tab("/")
    tab.resize(320, 800)
    tab.click("Edit: {longest_title}")
    expect not tab.overflows_horizontally(css("html, .problem, dialog:modal"))
  })
}
