// A week in which Engine 1 goes to the shop, as its crews and their officer see it.
import calls { Seen }
import test_tabs { css }
import server/scenarios { TestClient, kill, start, wait }
import ../share/postings { Posting }
import ./acknowledgments
import ./helpers {
  Department, glance, invited, read_and_acknowledge, reading_of, refusal, scene_time,
  with_ann_on_duty,
}
import ./main { play }
import ./problems { Report }
import ./roll_call
import ./service

with scenarios

// The week begins on Monday, March 8.
type Day = monday | tuesday | wednesday | thursday | friday | saturday | sunday

fn at(day: Day, time: Duration) -> Moment { scene_time(159h + 24h * Int(day) + time) }

fn wait_until(day: Day, time: Duration) { wait(at(day, time) - Clock.now()) }

fn full_day(station_id: Str, vehicle_id: Str, starts: Moment) -> Posting {
  Posting { station_id, vehicle_id, starts, ends: starts + 24h }
}

// `reserve` and `pump` are the ids of Reserve 9 and of "Pump out".
data Week { town: Department, cy: TestClient, cy_id: Text, reserve: Text, pump: Text }

// Plays the week up to 12:50 on Monday. Ann works Monday and Thursday on Engine 1, and Cy works
// Tuesday and Friday.
fn Week.new() -> Week {
  (town, (cy, cy_id)) = (Department(), invited("cy"))
  reserve = town.add_reserve()
  _ = town.report(reserve, "Seat torn")
  for (person_id, days) in [
    (town.ann_id, [Day.monday, :thursday]),
    (cy_id, [Day.tuesday, :friday]),
  ] {
    for starts in [at(:thursday, 7h) - 168h, at(days[0], 7h), at(days[1], 7h)] {
      _ = town.assign(person_id, full_day(town.harbor, town.engine, starts))
    }
  }

  wait_until(:monday, -12h)
  _ = town.report(town.harbor, "Door sticks")
  wait_until(:monday, 7h + 5m)
  read_and_acknowledge(town.ann)
  wait_until(:monday, 12h + 50m)
  report = Report { title: "Pump out", details: "", urgency: :important }
  pump = town.ann.send(Server.problems.report(:vehicle(town.engine), report))
  Week { town, cy, cy_id, reserve, pump }
}

fn Week.swap_at_one(self) {
  wait_until(:monday, 13h)
  @town.take_out(@town.engine, @reserve)
}

// Each section's heading is followed by its problems, and each of those by its mark if it's unread.
const problem_lines = ".problems .count, .problem h3, .flag"

test "after a swap, a briefing is for the stand-in and says why" with test_tabs {
  play(() => {
    week = Week()
    town = week.town
    week.swap_at_one()
    tab = town.ann.open_tab("/")
    expect tab.texts(css("h1, #outage p > *")) == [
      "Reserve 9 for Engine 1 at Harbor",
      "Engine 1 is out of service: Pump repair",
      "Reserve 9 is standing in, so this briefing has its problems.",
    ]
    expect tab.texts(css(problem_lines)) == ["2", "Door sticks", "Seat torn", "Unread", "0", "0"]
    expect tab.texts(css(".place > a, .place > p")) == [
      "Harbor", "Last worked here Mar 5, 2027",
      "Reserve 9", "First shift on it", "On loan from Hilltop",
    ]
    tab.click(css("#outage a"))
    expect tab.address() == "/vehicles/{town.engine}"

    expect glance(town.olga, "/roll-call", ".cell > *, td:nth-child(4)")
      == ["ann", "First time", "Not acknowledged", "Reserve 9 for Engine 1"]
    expect glance(town.bo, "/roster", ".rides dt, .rides dd, .person") == [
      "Engine 1", "Mon 7:00 AM – 1:00 PM",
      "Reserve 9 for Engine 1", "Mon 1:00 PM – Tue 7:00 AM", "ann",
    ]
    expect glance(town.bo, "/roster?day=2027-03-09", ".crew > h3, .person")[2..]
      == ["Reserve 9 for Engine 1", "cy"]
  })
}

test "only time that was ridden counts as worked, and a restart changes none of it" with test_tabs {
  play(() => {
    week = Week()
    town = week.town
    week.swap_at_one()
    wait_until(:tuesday, 12h)
    town.fix(town.report(town.engine, "Hose chafed"))
    wait_until(:wednesday, 12h)
    town.fix(week.pump)
    expect glance(town.ann, "/", "h1") == ["Reserve 9 for Engine 1 at Harbor"]
    wait_until(:wednesday, 16h)
    town.put_back(town.engine)
    sunday = town.assign(week.cy_id, full_day(town.hilltop, week.reserve, at(:sunday, 7h)))

    for _ in 0..2 {
      expect glance(town.ann, "/", "h1, #outage, .place:last-child p")
        == ["Engine 1 at Harbor", "Last worked on it Mar 8, 2027, until 1:00 PM"]
      expect glance(town.ann, "/", problem_lines)
        == ["0", "1", "Door sticks", "1", "Pump out", "Unread"]
      expect glance(week.cy, "/", ".place:last-child p, .problem h3")
        == ["Last worked on it Mar 5, 2027", "Door sticks"]
      expect glance(week.cy, "/briefings/{sunday.id}", "#standing h3") == ["Seat torn"]
      expect glance(town.bo, "/roster?day=2027-03-09", ".crew > h3")
        == ["Reserve 9 for Engine 1", "Reserve 9 for Engine 1"]
      kill()
      start([])
    }
  })
}

test "with no stand-in a briefing has only the station, and each stand-in has its own hours"
    with test_tabs {
  play(() => {
    week = Week()
    town = week.town
    wait_until(:monday, 13h)
    town.take_out(town.engine, none)
    expect glance(town.ann, "/", "h1, #outage p > *, .place > a, .problem h3") == [
      "Out of service at Harbor",
      "Engine 1 is out of service: Pump repair",
      "It has no stand-in, so this briefing has only the station's problems.",
      "Harbor",
      "Door sticks",
    ]
    expect glance(town.olga, "/roll-call", ".cell > *, td:nth-child(4)")
      == ["ann", "Not acknowledged", "Out of service"]
    read_and_acknowledge(town.ann)
    expect glance(town.ann, "/", ".progress") == ["Acknowledged"]

    wait_until(:monday, 14h)
    town.set_stand_in(town.engine, week.reserve)
    expect glance(town.ann, "/", ".progress") == ["Not acknowledged"]
    wait_until(:monday, 18h)
    town.set_stand_in(town.engine, town.ladder)
    wednesday = town.assign(town.ann_id, full_day(town.hilltop, week.reserve, at(:wednesday, 7h)))
    expect glance(town.ann, "/briefings/{wednesday.id}", ".place:last-child p, #standing h3")
      == ["Last worked on it Mar 8, 2027, until 6:00 PM, at Harbor", "Seat torn"]
    expect glance(town.bo, "/vehicles/{town.engine}", "#service-history small") == [
      "olga · Mar 8, 2027, 6:00 PM",
      "olga · Mar 8, 2027, 2:00 PM",
      "olga · Mar 8, 2027, 1:00 PM",
    ]
  })
}

test "a shift that's recorded afterward counts on the vehicle that was ridden then" with test_tabs {
  play(() => {
    week = Week()
    town = week.town
    week.swap_at_one()
    wait_until(:tuesday, 8h)
    town.put_back(town.engine)
    monday = full_day(town.harbor, town.engine, at(:monday, 14h))
    _ = town.assign(town.bo_id, Posting { ..monday, ends: at(:monday, 20h) })
    for (day, vehicle_id, familiarity) in [
      (Day.wednesday, town.engine, "First shift on it"),
      (Day.friday, week.reserve, "Last worked on it Mar 8, 2027"),
    ] {
      shift = town.assign(town.bo_id, full_day(town.harbor, vehicle_id, at(day, 7h)))
      expect glance(town.bo, "/briefings/{shift.id}", ".place:last-child p")[0] == familiarity
    }
  })
}

test "a swap in someone's first shift is time away from the vehicle, and not from the station"
    with test_tabs {
  play(() => {
    town = with_ann_on_duty(from: -2h, until: 22h)
    wait(4h)
    town.take_out(town.engine, town.add_reserve())
    wait(3h)
    town.put_back(town.engine)
    expect glance(town.ann, "/", ".place > a, .place > p")
      == ["Harbor", "First shift here", "Engine 1", "Last worked on it Mar 1, 2027, until 1:00 PM"]
    expect glance(town.olga, "/roll-call", ".cell > *") == ["ann", "First time", "Not acknowledged"]
  })
}

// ## Acknowledging

test "back on her own vehicle, her acknowledgment counts again unless she has given another"
    with test_tabs {
  play(() => {
    week = Week()
    town = week.town
    week.swap_at_one()
    has_acknowledged_reserve = each(false, true)
    if has_acknowledged_reserve { read_and_acknowledge(town.ann) }
    wait_until(:monday, 15h)
    town.fix(week.pump)
    wait_until(:monday, 16h)
    town.put_back(town.engine)
    expect glance(town.ann, "/", problem_lines)
      == ["1", "Door sticks", "0", "1", "Pump out", "Unread"]
    expect glance(town.ann, "/", ".history .unread small") == ["Fixed by bo · 1 hour ago"]
    expect glance(town.olga, "/roll-call", ".cell > *")
      == ["ann", if has_acknowledged_reserve { "Not acknowledged" } else { "1 unread" }]
  })
}

test "an acknowledgment for the previous vehicle is refused, and marks nothing as read"
    with test_tabs {
  play(() => {
    week = Week()
    town = week.town
    _ = town.report(town.harbor, "Kettle leaks")

    // It's refused even if it has no receipt for the wrong log.
    var late = reading_of(town.ann)
    if each(false, true) {
      late.receipts.retain(receipt => receipt.problem_id != week.pump)
    }

    week.swap_at_one()
    expect refusal(town.ann, Server.acknowledgments.acknowledge(late))
      == "Your vehicle has changed, so read your briefing again."
    expect glance(town.ann, "/", ".progress, .problem h3, .flag")
      == ["Not acknowledged", "Kettle leaks", "Unread", "Door sticks", "Seat torn", "Unread"]
  })
}

fn missed(town: Department) -> List<Text> {
  town.olga.send(Server.roll_call.current()).missed.map(shift => shift.person)
}

test "a shift that has ended is judged by what was ridden last" {
  play(() => {
    week = Week()
    town = week.town
    week.swap_at_one()
    has_acknowledged_reserve = each(false, true)
    if has_acknowledged_reserve { read_and_acknowledge(town.ann) }
    expected: List<Text> = if has_acknowledged_reserve { [] } else { ["ann"] }
    wait_until(:tuesday, 7h)
    expect missed(town) == expected
    wait_until(:tuesday, 8h)
    town.put_back(town.engine)
    expect missed(town) == expected
  })
}

test "a swap at the very moment of a handover belongs to the shift that starts" with test_tabs {
  play(() => {
    week = Week()
    town = week.town
    wait_until(:monday, 20h)
    read_and_acknowledge(week.cy)

    // A request takes a millisecond to arrive.
    wait_until(:tuesday, 7h - 1ms)
    town.olga.send(Server.service.take_out(town.engine, Seen.of(0), "Pump repair", week.reserve))
    expect town.bo.send(Server.service.history(town.engine))[0].at == at(:tuesday, 7h)

    expect missed(town).is_empty()
    expect glance(town.bo, "/roster", ".crew > h3, .rides, .person")
      == ["Engine 1", "ann", "Reserve 9 for Engine 1", "cy"]
    expect glance(town.olga, "/roll-call", ".cell > *") == ["cy", "First time", "Not acknowledged"]
  })
}

// ## While a briefing is open

test "an open briefing says that it has changed, and has to be read again" with test_tabs {
  set_time_limit(2m)
  play(() => {
    week = Week()
    town = week.town
    tab = town.ann.open_tab("/")
    office = town.olga.open_tab("/briefings/{reading_of(town.ann).shift_id}")
    preview = week.cy.open_tab("/")
    expect tab.count(css("#swapped")) == 0
    week.swap_at_one()
    wait(5s)
    for (screen, whose) in [(tab, "Your"), (office, "This"), (preview, "Your")] {
      expect screen.texts(css("#swapped div > *"))
        == ["{whose} briefing has changed", "It's now for Reserve 9."]
    }

    expect tab.is_visible("Your vehicle has changed") and not tab.is_visible("Acknowledge briefing")
    tab.click(each("Read from the top", "Read it again"))
    expect tab.count(css("#swapped")) == 0
    tab.click("Acknowledge briefing")
    expect tab.is_visible("You're up to date")

    // Olga hasn't touched her screen, which is about to show Engine 1 again.
    town.put_back(town.engine)
    wait(5s)
    for screen in [tab, office] { expect screen.is_visible("It's now for Engine 1.") }
    office.click("Read it again")
    expect office.count(css("#swapped")) == 0
  })
}
