import tasks
import test_tabs { css }
import server/scenarios { anonymous, kill, start, wait }
import ./helpers { Department, refusal, with_ann_on_duty }
import ./main { play }

with scenarios

test "a problem keeps its whole history, with each entry's author" {
  play(() => {
    town = Department()
    pump = town.report(town.engine, "Pump leaks")
    town.ann.send(Server.problems.add_update(pump, "Seal ordered"))
    town.fix(pump, revision: 2)
    expect town.engine_log().open.is_empty()
    town.olga.send(Server.problems.reopen(pump, Seen.of(3), "Still drips"))

    expect town.engine_log().fixed.is_empty()
    expect town.engine_log().open[0].entries.map(it => (it.author, it.kind, it.text)) == [
      ("bo", :reported, ""),
      ("ann", :updated, "Seal ordered"),
      ("bo", :fixed, ""),
      ("olga", :reopened, "Still drips"),
    ]
  })
}

test "each mistake and each screen that's behind gets an explanation" {
  play(() => {
    town = Department()
    (ann, pump) = (town.ann, town.report(town.engine, "Pump leaks"))
    leak = Report { title: "Leak", details: "", urgency: :minor }
    expect refusal(ann, Server.problems.report(:vehicle(town.harbor), leak))
      == "There's no such vehicle."
    expect refusal(ann, Server.problems.add_update(pump, " ")) == "Say what has changed."
    expect refusal(ann, Server.problems.reopen(pump, Seen.of(1), "Drips"))
      == "This problem is already open."

    town.bo.send(Server.problems.add_update(pump, "The other side too"))
    expect refusal(ann, Server.problems.mark_fixed(pump, Seen.of(1), ""))
      .contains("changed since you saw it")

    town.fix(pump, revision: 2)
    expect refusal(ann, Server.problems.add_update(pump, "Worse")).contains("has been marked fixed")
    expect refusal(ann, Server.problems.reopen(pump, Seen.of(3), "")) == "Say what's still wrong."
    expect refusal(ann, Server.problems.reopen(pump, Seen.of(2), "Drips"))
      .contains("changed since you saw it")
    expect anonymous().send(Server.problems.tallies()) fails e and e.kind is :signed_out
  })
}

test "of three people who mark a problem fixed at once, just one does" {
  play(() => {
    town = Department()
    fixing = Server.problems.mark_fixed(town.report(town.engine, "Pump leaks"), Seen.of(1), "")
    crew = [town.ann, town.bo, town.olga]
    simulate(only: [], () => {
      replies = tasks.map_index(crew.size, i => crew[i].post_call(fixing))
      expect replies.count(reply => reply.contains("Someone has already marked this fixed.")) == 2
    })

    expect town.engine_log().fixed[0].entries.size == 2
  })
}

test "a report is saved once, even if the server crashes or its disk fails" {
  play(() => {
    town = Department()
    same_call = town.bo.with_header("idempotency-key", "first-report")
    reporting = Server.problems.report(:vehicle(town.engine), Report {
      title: "Leak",
      details: "",
      urgency: :minor,
    })

    _ = simulate(() => same_call.post_call(reporting))
    id = same_call.send(reporting)
    kill()
    start([])
    expect town.engine_log().open.map(problem => problem.id) == [id]
  })
}

test "fixed problems come a page at a time, with the latest fix first" with test_tabs {
  play(() => {
    town = Department()
    ids = List.filled_by(22, i => town.report(town.engine, "Fault {i}"))
    for id in reverse ids {
      wait(1s)
      town.fix(id)
    }

    first = town.engine_log()
    expect first.fixed.size == 20 and first.fixed[0].title == "Fault 0"
    expect town.engine_log(first.older).fixed.map(it => it.title) == ["Fault 20", "Fault 21"]

    tab = town.ann.open_tab("/vehicles/{town.engine}")
    tab.click("Older fixes")
    expect tab.texts(css("#fixed h3")) == ["Fault 20", "Fault 21"]
    tab.click("Latest fixes")
    expect tab.count(css("#fixed h3")) == 20
  })
}

// ## Through the page
// What happens to a form while it's open is in form_stays_open.tests and form_stops_once.tests.

test "a firefighter reports a problem, updates it, fixes it and reopens it" with test_tabs {
  play(() => {
    town = Department()
    tab = town.ann.open_tab("/stations/{town.harbor}")
    expect tab.is_visible("There are no open problems.")
    tab.click("Report a problem with Harbor")
    tab.type("What's wrong?", " ")
    tab.type("Details", "Use bay 2")
    tab.click("Post")
    expect tab.is_visible("Say what's wrong, in up to 120 characters.")
    tab.type("What's wrong?", "Door sticks")
    tab.click(css("[value=safety]"))
    tab.click("Post")
    expect tab.texts(css("#open .problem-heading > *")) == ["Door sticks", "Safety"]

    tab.click("Add update: Door sticks")
    tab.type("What has changed?", "Fitter called")
    tab.click("Add update")
    tab.click("Mark fixed: Door sticks")
    tab.click("Mark fixed")
    expect tab.texts(css("#fixed h3")) == ["Door sticks"] and tab.count(css("#open h3")) == 0

    tab.click("Reopen: Door sticks")
    tab.type("What's still wrong?", "Stuck again")
    tab.click("Reopen")
    expect tab.texts(css("#open .history p")) == ["Use bay 2", "Fitter called", "Stuck again"]
    expect tab.texts(css("#open .history small")) == [
      "Reported by ann · now",
      "Update by ann · now",
      "Fixed by ann · now",
      "Reopened by ann · now",
    ]
  })
}

test "a report is posted once, whatever the network does" with test_tabs {
  play(() => {
    town = Department()
    tab = town.ann.open_tab("/vehicles/{town.engine}")
    tab.click("Report a problem with Engine 1")
    tab.type("What's wrong?", "Pump leaks")
    tab.set_network(each(:lost_request(1), :lost_reply(1), :repeat(5s)))
    tab.click("Post")
    wait(45s)
    expect tab.texts(css("#open h3")) == ["Pump leaks"]
  })
}

test "on a briefing or a log, an empty box is as wide as a card" with test_tabs {
  set_time_limit(2m)
  play(() => {
    town = with_ann_on_duty(until: 1h)
    _ = town.report(town.engine, "Pump leaks")
    tab = town.ann.open_tab(each("/", "/vehicles/{town.engine}"))
    tab.resize(1280, 800)
    expect tab.bounding_box(css("#fixed .nothing")).width == tab.bounding_box(css(".problem")).width
  })
}

test "a vehicle's problems are listed by urgency, counted, and move with it" with test_tabs {
  play(() => {
    town = Department()
    _ = town.report(town.engine, "Brakes pull", :safety)
    _ = town.report(town.engine, "Torn seat", :minor)
    _ = town.report(town.engine, "Pump leaks")
    _ = town.report(town.engine, "Radio hums")
    _ = town.report(town.harbor, "Door sticks")
    town.fix(town.report(town.engine, "Flat tire", :safety))
    town.move(town.engine, town.hilltop)

    tab = town.ann.open_tab("/stations")
    expect tab.texts(css(".station a, .station .badge, .station .status")) == [
      "Harbor", "1 open", "Hilltop", "All clear", "Engine 1", "1 safety", "4 open", "Ladder 2",
      "All clear",
    ]
    tab.click("Engine 1")
    expect tab.texts(css("#open .count, #open h3"))
      == ["4", "Brakes pull", "Radio hums", "Pump leaks", "Torn seat"]
    expect tab.has_text(css("#open"), "while based at Harbor")
  })
}
