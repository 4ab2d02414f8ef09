import calls { Edit }
import tasks
import test_tabs { css }
import server/scenarios { TestClient, kill, start, wait }
import ./briefings { Briefing }
import ./helpers { Department, posting, refusal }
import ./main { play }
import ./problems
import ./roster

with scenarios

fn briefing_of(person: TestClient) -> Briefing {
  person.send(Server.briefings.current()) else panic("they have a shift")
}

// Returns what would be on their screen if they opened their briefing now.
pub fn reading_of(person: TestClient) -> Reading {
  Briefing { shift, items, .. } = briefing_of(person)
  receipts =
    items.map(item => Receipt { problem_id: item.problem.id, entries: item.problem.entries.size })
  Reading { shift_id: shift.id, posting: shift.posting, receipts }
}

pub fn read_and_acknowledge(person: TestClient) {
  person.send(Server.acknowledgments.acknowledge(reading_of(person)))
}

fn unread(person: TestClient) -> List<Text> {
  briefing_of(person).items
    .filter(item => item.unread.has(true))
    .map(item => item.problem.title)
    .sorted()
}

// Ann is on Engine 1 at Harbor for the next hour.
fn with_ann_on_duty() -> Department {
  town = Department()
  _ = town.assign(town.ann_id, posting(town.harbor, town.engine, 0h, 1h))
  town
}

test "a report, an update or a fix that wasn't on the screen stays unread, even after a restart" {
  play(() => {
    town = with_ann_on_duty()
    _ = town.report(town.harbor, "Door")
    (pump, radio) = (town.report(town.engine, "Pump"), town.report(town.engine, "Radio"))
    on_screen = reading_of(town.ann)
    _ = town.report(town.engine, "Brakes")
    town.bo.send(Server.problems.add_update(pump, "Worse now"))
    town.fix(radio)
    town.ann.send(Server.acknowledgments.acknowledge(on_screen))
    kill()
    start([])
    expect unread(town.ann) == ["Brakes", "Pump", "Radio"]

    // An older screen, as on another device, doesn't undo what has been read since.
    read_and_acknowledge(town.ann)
    town.ann.send(Server.acknowledgments.acknowledge(on_screen))
    town.ann.send(Server.problems.add_update(pump, "Her own words"))
    expect unread(town.ann).is_empty()
  })
}

test "an update that races with an acknowledgment stays unread, whichever is saved first" {
  play(() => {
    town = with_ann_on_duty()
    pump = town.report(town.engine, "Pump")
    racers = [
      (town.ann, Server.acknowledgments.acknowledge(reading_of(town.ann))),
      (town.bo, Server.problems.add_update(pump, "Worse now")),
    ]
    simulate(only: [], () => {
      _ = tasks.map_index(2, i => racers[i].0.post_call(racers[i].1))
    })

    expect briefing_of(town.ann).items[0].unread == [false, true]
  })
}

test "nobody acknowledges for someone else, in advance, or once the shift is over" {
  play(() => {
    town = with_ann_on_duty()
    (pump, ramp) = (town.report(town.engine, "Pump"), town.report(town.hilltop, "Ramp"))
    reading = reading_of(town.ann)
    for other in [town.bo, town.olga] {
      expect refusal(other, Server.acknowledgments.acknowledge(reading))
        == "You can only acknowledge your own briefing."
    }

    for forged in [
      Receipt { problem_id: pump, entries: 2 },
      Receipt { problem_id: ramp, entries: 1 },
    ] {
      signing = Server.acknowledgments.acknowledge(Reading { ..reading, receipts: [forged] })
      expect refusal(town.ann, signing).contains("isn't what this briefing says")
    }

    wait(1h)
    expect refusal(town.ann, Server.acknowledgments.acknowledge(reading)).contains("too late")
    _ = town.assign(town.ann_id, posting(town.harbor, none, 13h + 1m, 20h))
    expect read_and_acknowledge(town.ann) fails e and e.message.contains("12 hours before")
    wait(1m)
    read_and_acknowledge(town.ann)
  })
}

test "an acknowledgment outlasts a change to a shift's end, but to nothing else" {
  play(() => {
    town = with_ann_on_duty()
    reading = reading_of(town.ann)
    read_and_acknowledge(town.ann)
    for (changed, still_counts) in [
      (posting(town.harbor, town.engine, 0h, 2h), true),
      (posting(town.harbor, town.ladder, 0h, 1h), false),
      (posting(town.hilltop, town.engine, 0h, 1h), false),
      (posting(town.harbor, town.engine, 5h, 6h), false),
    ] {
      change = Edit.of(reading_of(town.ann).posting, changed)
      _ = town.olga.send(Server.roster.update(reading.shift_id, change))
      expect (briefing_of(town.ann).acknowledged_at is not none) == still_counts
      answer = refusal(town.ann, Server.acknowledgments.acknowledge(reading))
      expect answer.contains("An officer has changed this shift") != still_counts
    }
  })
}

test "each shift needs its own acknowledgment, and what was missed last time is still unread" {
  play(() => {
    town = with_ann_on_duty()
    _ = town.report(town.engine, "Pump")
    read_and_acknowledge(town.ann)
    _ = town.report(town.engine, "Radio")
    wait(2h)
    _ = town.assign(town.ann_id, posting(town.harbor, town.engine, 2h, 3h))
    next = briefing_of(town.ann)
    expect next.acknowledged_at is none and next.items.all(item => item.section is :standing)
    expect unread(town.ann) == ["Radio"]
  })
}

// ## Through the page

test "a note that's posted while someone reads is shown, but isn't acknowledged with the rest"
    with test_tabs {
  play(() => {
    town = with_ann_on_duty()
    _ = town.report(town.harbor, "Door")
    pump = town.report(town.engine, "Pump")
    tab = town.ann.open_tab("/")
    expect tab.texts(css(".progress, .flag")) == ["Not acknowledged", "Unread", "Unread"]

    _ = town.report(town.engine, "Brakes", :safety)
    town.bo.send(Server.problems.add_update(pump, "Worse now"))
    wait(5s)
    expect tab.is_visible("2 notes came in after you opened this, and will stay unread.")
    tab.click("Acknowledge briefing")
    expect unread(town.ann) == ["Brakes", "Pump"]
    expect tab.texts(css(".progress, .problem h3, .flag"))
      == ["2 unread", "Brakes", "Just in", "Pump", "Just in", "Door"]
    expect tab.texts(css(".history .unread p")) == ["Worse now"]

    tab.click("Show me")
    expect tab.is_focused(css(".problem.urgency-safety"))
    tab.click("Acknowledge briefing")
    expect tab.texts(css(".progress, .flag")) == ["Acknowledged"]
    expect tab.is_visible("Acknowledged Mon 9:00 AM.")
  })
}

test "an acknowledgment that's slow, or sent again, doesn't take in a later note" with test_tabs {
  play(() => {
    town = with_ann_on_duty()
    _ = town.report(town.harbor, "Door")
    tab = town.ann.open_tab("/")
    tab.set_network(each(:late_request(5s), :lost_request(1), :lost_reply(1)))
    tab.click("Acknowledge briefing")
    _ = town.report(town.engine, "Brakes")
    wait(45s)
    expect unread(town.ann) == ["Brakes"] and tab.texts(css(".progress")) == ["1 unread"]
  })
}

test "someone who is put on another vehicle while they read has to start again" with test_tabs {
  play(() => {
    town = with_ann_on_duty()
    _ = town.report(town.ladder, "Outrigger")
    (tab, reading) = (town.ann.open_tab("/"), reading_of(town.ann))
    swap = Edit.of(reading.posting, posting(town.harbor, town.ladder, 0h, 1h))
    _ = town.olga.send(Server.roster.update(reading.shift_id, swap))
    wait(5s)
    expect not tab.is_visible("Acknowledge briefing")
    tab.click("Read from the top")
    tab.click("Acknowledge briefing")
    expect tab.is_visible("You're up to date") and unread(town.ann).is_empty()
  })
}

test "there's no button on a preview, or on someone else's briefing" with test_tabs {
  play(() => {
    town = with_ann_on_duty()
    _ = town.assign(town.ann_id, posting(town.harbor, none, 48h, 60h))
    tab = town.ann.open_tab("/")
    tab.click("Wed, Mar 3")
    expect tab.texts(css(".place p, .sign-off p, .sign-off button"))
      == ["Working here now", "You can acknowledge it from Tue, Mar 2 at 9:00 PM."]

    office = town.olga.open_tab("/briefings/{reading_of(town.ann).shift_id}")
    expect office.is_visible("ann's briefing · On duty now") and office.count(css(".sign-off")) == 0
  })
}
