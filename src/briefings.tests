import calls { Seen }
import test_tabs { BrowserTab, css }
import server/scenarios { TestClient, anonymous, kill, start, wait }
import ./helpers {
  Department, briefing_of, glance, invited, posting, read_and_acknowledge, refusal,
  with_ann_on_duty,
}
import ./main { play }
import ./problems { Report }

with scenarios

// Returns each section's count, followed by its problems.
fn sections(tab: BrowserTab) -> List<Text> {
  ["new", "standing", "fixed"].map(id => tab.texts(css("#{id} .count, #{id} h3")).join(", "))
}

test "a briefing sorts what happened while its reader was away" with test_tabs {
  play(() => {
    town = with_ann_on_duty(until: 1h)
    _ = town.report(town.harbor, "Door sticks")
    radio = town.report(town.engine, "Radio hums")
    town.fix(town.report(town.engine, "Fixed before she left"))

    wait(2h)
    town.fix(radio)
    town.fix(town.report(town.harbor, "Came and went"))
    _ = town.report(town.engine, "Brakes pull", :safety)
    _ = town.report(town.harbor, "Kettle leaks", :minor)
    _ = town.report(town.hilltop, "Another station's")
    _ = town.report(town.ladder, "Another vehicle's")
    _ = town.assign(town.ann_id, posting(town.harbor, town.engine, 3h, 8h))

    tab = town.ann.open_tab("/")
    expect tab.texts(css("hgroup > *"))
      == ["Your briefing · Mon, Mar 1", "Engine 1 at Harbor", "Mon 12:00 PM – 5:00 PM"]
    expect sections(tab) == ["2, Brakes pull, Kettle leaks", "1, Door sticks", "1, Radio hums"]
    expect tab.texts(css("#new .subject")) == ["Engine 1", "Harbor"]
    expect not tab.received_text().contains("Came and went")
  })
}

test "a problem that's raised during an absence is listed if it's fixed after the shift begins"
    with test_tabs {
  play(() => {
    town = Department()
    has_worked_here = each(false, true)
    if has_worked_here {
      _ = town.assign(town.ann_id, posting(town.harbor, none, -8h, -1h))
    }

    _ = town.assign(town.ann_id, posting(town.harbor, none, 1h, 8h))
    door = town.report(town.harbor, "Door sticks")
    town.fix(town.report(town.harbor, "Came and went"))
    wait(2h)
    town.fix(door)
    expect sections(town.ann.open_tab("/")) == ["0", "0", "1, Door sticks"]
  })
}

test "a familiar vehicle brings its problems to an unfamiliar station" with test_tabs {
  play(() => {
    town = Department()
    _ = town.assign(town.ann_id, posting(town.harbor, town.engine, -240h, -216h))
    _ = town.assign(town.ann_id, posting(town.harbor, town.engine, 0h, 1h))
    _ = town.report(town.engine, "Pump leaks")
    _ = town.report(town.harbor, "Door sticks")
    _ = town.report(town.hilltop, "Icy ramp")

    wait(2h)
    town.move(town.engine, town.hilltop)
    _ = town.assign(town.ann_id, posting(town.hilltop, town.engine, 2h, 8h))
    _ = town.assign(town.bo_id, posting(town.harbor, town.ladder, 2h, 8h))

    (ann, bo) = (town.ann.open_tab("/"), town.bo.open_tab("/"))
    expect sections(ann) == ["1, Icy ramp", "1, Pump leaks", "0"]
    expect ann.texts(css(".place p")) == [
      "First shift here",
      "Last worked on it Mar 1, 2027, at Harbor",
      "Moved here from Harbor on Mar 1, 2027",
    ]
    expect sections(bo) == ["1, Door sticks", "0", "0"]
    expect bo.texts(css(".place p"))
      == ["First shift here", "First shift on it", "On loan from Hilltop"]
  })
}

test "a briefing lists the station's crew, and gives way to the next when its shift ends"
    with test_tabs {
  play(() => {
    town = Department()
    tab = town.ann.open_tab("/")
    expect tab.is_visible("You have no shift coming up")
    _ = town.assign(town.ann_id, posting(town.hilltop, none, 48h, 60h))
    _ = town.assign(town.ann_id, posting(town.harbor, town.engine, -1h, 5m))
    _ = town.assign(town.bo_id, posting(town.harbor, none, 0h, 1h))
    _ = town.assign(town.bo_id, posting(town.harbor, town.engine, 48h, 60h))
    wait(5s)
    expect tab.is_visible("Your briefing · On duty now")
    expect tab.texts(css("#colleagues li div > *")) == ["bo", "Station duties"]
    expect tab.texts(css("#upcoming li div > *")) == ["Wed, Mar 3", "Station duties at Hilltop"]

    wait(7m)
    expect tab.texts(css("h1")) == ["Station duties at Hilltop"]
    expect tab.is_visible("Nobody else is on the roster.")
  })
}

test "a briefing lists the next four shifts, however many follow" with test_tabs {
  play(() => {
    town = Department()
    week =
      List.filled_by(7, day => posting(town.harbor, town.engine, 24h * day - 2h, 24h * day + 10h))
    town.olga.send(Server.roster.add([town.ann_id], week))
    expect glance(town.ann, "/", "#upcoming h2, #upcoming a")
      == ["Other shifts", "Tue, Mar 2", "Wed, Mar 3", "Thu, Mar 4", "Fri, Mar 5"]
  })
}

test "a briefing is for its own reader and for officers, until its shift is over" {
  play(() => {
    town = Department()
    reading =
      Server.briefings.for_shift(town.assign(town.ann_id, posting(town.harbor, none, 0h, 1h)).id)
    expect town.ann.send(reading).is_own and not town.olga.send(reading).is_own
    expect refusal(town.bo, reading) == "That's someone else's briefing."
    expect anonymous().send(reading) fails e and e.kind is :signed_out
    wait(1h)
    expect refusal(town.ann, reading) == "That shift is over."
  })
}

test "a briefing leaves out a move that its reader was there for, and people who have gone home"
    with test_tabs {
  play(() => {
    town = Department()
    _ = town.assign(town.ann_id, posting(town.hilltop, town.engine, 0h, 1h))
    _ = town.assign(town.ann_id, posting(town.hilltop, town.engine, 2h, 8h))
    _ = town.assign(town.bo_id, posting(town.hilltop, town.engine, 2h, 3h))
    town.move(town.engine, town.hilltop)
    wait(4h)
    expect town.ann.open_tab("/").texts(css(".place p, #colleagues li"))
      == ["Last worked here Mar 1, 2027", "Last worked on it Mar 1, 2027"]
  })
}

// ## A fix reaches those who knew of the problem

fn fixed_meanwhile(person: TestClient) -> List<Text> {
  briefing_of(person).items.filter(item => item.section is :fixed).map(item => item.problem.title)
}

test "an overnight fix reaches someone who acknowledged the problem, and not one who only looked"
    with test_tabs {
  play(() => {
    (town, (cy, cy_id)) = (Department(), invited("cy"))
    for person_id in [town.ann_id, cy_id] {
      _ = town.assign(person_id, posting(town.harbor, town.engine, 22h, 46h))
    }

    _ = town.assign(town.ann_id, posting(town.harbor, town.engine, 94h, 118h))
    wait(9h)
    pump = town.report(town.engine, "Pump out")
    wait(2h)
    read_and_acknowledge(town.ann)
    glance = cy.open_tab("/")
    expect sections(glance) == ["1, Pump out", "0", "0"]
    glance.close()
    wait(3h)
    town.fix(pump)
    kill()
    start([])

    (tab, office) = (town.ann.open_tab("/"), town.olga.open_tab("/roll-call"))
    expect sections(tab) == ["0", "0", "1, Pump out"]
    expect tab.texts(css(".history .unread small")) == ["Fixed by bo · now"]
    expect office.texts(css("td a, .progress")) == ["cy", "Not acknowledged", "ann", "1 unread"]
    expect fixed_meanwhile(cy).is_empty()

    tab.click("Acknowledge briefing")
    wait(5s)
    expect tab.is_visible("You're up to date") and sections(tab) == ["0", "0", "1, Pump out"]
    expect office.texts(css(".progress")) == ["Not acknowledged", "Acknowledged"]
    tab.close()
    office.close()

    wait(33h)
    friday = town.ann.open_tab("/")
    expect friday.is_visible("Your briefing · Fri, Mar 5") and sections(friday) == ["0", "0", "0"]
  })
}

test "acknowledging a problem that was fixed after it was shown brings its fix" with test_tabs {
  play(() => {
    town = Department()
    _ = town.assign(town.ann_id, posting(town.harbor, town.engine, 5h, 8h))
    pump = town.report(town.engine, "Pump out")
    tab = town.ann.open_tab("/")
    town.fix(pump)
    wait(5s)
    tab.click("Acknowledge briefing")
    expect tab.texts(css(".progress, #fixed h3, .flag")) == ["1 unread", "Pump out", "Just in"]
  })
}

test "a fix reaches someone who wrote of the problem while away, unless they only wrote the fix" {
  play(() => {
    town = Department()
    has_worked_here = each(false, true)
    if has_worked_here {
      _ = town.assign(town.ann_id, posting(town.harbor, town.engine, -8h, -1h))
    }

    _ = town.assign(town.ann_id, posting(town.harbor, town.engine, 48h, 60h))
    report = Report { title: "Wiper split", details: "", urgency: :safety }
    wiper = town.ann.send(Server.problems.report(:vehicle(town.engine), report))
    horn = town.report(town.engine, "Horn")
    town.ann.send(Server.problems.add_update(horn, "It's silent now"))
    door = town.report(town.harbor, "Door", :minor)
    town.fix(door)
    town.ann.send(Server.problems.reopen(door, Seen.of(2), "Stuck again"))
    mirror = town.report(town.engine, "Mirror")

    wait(24h)
    town.fix(wiper)
    town.fix(horn, revision: 2)
    town.fix(door, revision: 3)
    town.ann.send(Server.problems.mark_fixed(mirror, Seen.of(1), ""))
    expect fixed_meanwhile(town.ann) == ["Wiper split", "Horn", "Door"]
  })
}

test "a problem from someone's last shift only comes back if they acknowledged its reopening" {
  play(() => {
    town = Department()
    _ = town.assign(town.ann_id, posting(town.harbor, none, 0h, 1h))
    _ = town.assign(town.ann_id, posting(town.harbor, none, 8h, 12h))
    door = town.report(town.harbor, "Door sticks")
    read_and_acknowledge(town.ann)
    town.fix(door)

    wait(2h)
    town.bo.send(Server.problems.reopen(door, Seen.of(2), "Stuck again"))
    has_acknowledged = each(false, true)
    if has_acknowledged { read_and_acknowledge(town.ann) }
    town.fix(door, revision: 3)
    expect fixed_meanwhile(town.ann) == if has_acknowledged { ["Door sticks"] } else { [] }
  })
}
