import test_tabs { css }
import server/scenarios { wait }
import ./helpers { Department, posting, read_and_acknowledge, refusal, scene_time, signed_in }
import ./main { play }
import ./records { Shift, Station }
import ./state { UserName }
import ./people

with scenarios

test "an officer watches people acknowledge, and sees when a later note is unread" with test_tabs {
  play(() => {
    town = Department()
    _ = town.assign(town.ann_id, posting(town.harbor, town.engine, -72h, -48h))
    _ = town.assign(town.bo_id, posting(town.hilltop, town.engine, -72h, -48h))
    _ = town.assign(town.ann_id, posting(town.harbor, town.engine, 0h, 8h))
    _ = town.assign(town.bo_id, posting(town.hilltop, town.ladder, 0h, 9h))
    _ = town.report(town.harbor, "Loose rail", :safety)
    tab = town.olga.open_tab("/roll-call")
    expect tab.texts(css(".stats dd")) == ["2", "0", "0"]

    read_and_acknowledge(town.ann)
    wait(5s)
    expect tab.texts(css(".stats dd")) == ["1", "0", "1"]
    expect tab.texts(css(".cell > *"))
      == ["bo", "First time", "Not acknowledged", "ann", "Acknowledged", "Mon 9:00 AM"]

    _ = town.report(town.engine, "Brakes", :safety)
    _ = town.report(town.harbor, "Door")
    wait(5s)
    tab.type("Station", "Harbor")
    expect tab.texts(css(".stats dd")) == ["0", "1", "0"]
    expect tab.texts(css(".cell > *")) == ["ann", "2 unread", "1 safety"]
    expect tab.texts(css("td"))[2..] == ["Harbor", "Engine 1", "Mon 9:00 AM – 5:00 PM"]
    tab.click("ann")
    expect tab.texts(css(".problem h3, .flag"))
      == ["Brakes", "Unread", "Loose rail", "Door", "Unread"]
  })
}

test "a shift joins the roll call 12 hours ahead, and stays a day if it was missed" with test_tabs {
  play(() => {
    town = Department()
    for person_id in [town.ann_id, town.bo_id] {
      _ = town.assign(person_id, posting(town.harbor, none, 13h, 14h))
    }

    expect town.olga.send(Server.roll_call.current()).due.is_empty()

    wait(2h)
    read_and_acknowledge(town.ann)
    early = town.olga.open_tab("/roll-call")
    expect early.texts(css("#starting a")) == ["bo", "ann"]
      and early.texts(css(".stats dd")) == ["0", "0", "0"]
    expect early.count(css("#missed")) == 0
    early.close()

    wait(35h)
    late = town.olga.open_tab("/roll-call")
    expect late.texts(css("#missed span, td a")) == ["bo"]
    late.type("Station", "Hilltop")
    expect late.count(css("#missed")) == 0
    late.close()
    wait(1h)
    expect town.olga.send(Server.roll_call.current()).missed.is_empty()
  })
}

test "a shift is in the roll call from the first moment that it can be acknowledged to the last" {
  var db = state.empty_state()
  db.stations.insert("harbor", Station { name: "Harbor" })
  longest = posting("harbor", none, 12h, 108h)
  db.shifts.insert("shift", Shift { person_id: "ann", series_id: "", posting: longest })
  expect [-1us, 0h, 108h - 1us, 108h].map(time => due_shifts(db, scene_time(time)).size)
    == [0, 1, 1, 0]
}

test "someone who hasn't read of a danger is listed first" {
  play(() => {
    town = Department()
    _ = town.assign(town.bo_id, posting(town.harbor, none, 0h, 8h))
    _ = town.assign(town.ann_id, posting(town.hilltop, none, 0h, 8h))
    _ = town.report(town.hilltop, "Loose rail", :safety)
    expect town.olga.send(Server.roll_call.current()).due.map(row => row.shift.person)
      == ["ann", "bo"]
  })
}

test "an officer can find everyone who hasn't acknowledged, however many there are" with test_tabs {
  set_time_limit(2m)
  play(() => {
    town = Department()
    names: List<UserName> = List.filled_by(60, i => "Recruit {i.zero_pad(2)}")
    for i, name in names {
      town.olga.send(Server.people.invite(name, "{i}@example.com", :firefighter))
    }

    shifts = [-3h, -1h, 1h].map(start => posting(town.harbor, none, start, start + 2h))
    for person in town.olga.send(Server.people.list()) {
      if person.is_invited { town.olga.send(Server.roster.add([person.id], shifts)) }
    }

    tab = town.olga.open_tab("/roll-call")
    expect tab.texts(css(".stats dd")) == ["60", "0", "0"]
    expect tab.texts(css("#missed span")).sorted() == names
    for list in ["#on-duty", "#starting"] {
      next_page = css("{list} [aria-label='Next page']")
      var listed = tab.texts(css("{list} td a"))
      while not tab.is_disabled(next_page) {
        tab.click(next_page)
        listed += tab.texts(css("{list} td a"))
      }

      expect listed.sorted() == names
    }
  })
}

test "officers see who is disabled on the roster and all through the roll call, until they're enabled"
    with test_tabs {
  play(() => {
    town = Department()
    for person_id in [town.ann_id, town.bo_id] {
      for (starts, ends) in [(-8h, -2h), (-1h, 1h), (2h, 8h)] {
        _ = town.assign(person_id, posting(town.harbor, town.engine, starts, ends))
      }
    }

    staff = if each(false, true) { signed_in("admin") } else { town.olga }
    (office, roll) = (staff.open_tab("/roster"), staff.open_tab("/roll-call"))
    kitchen = town.bo.open_tab("/roster")
    for is_disabled in [true, false] {
      town.olga.send(Server.people.set_disabled(town.ann_id, is_disabled))
      wait(5s)
      crew: List<Text> = if is_disabled { ["ann", "Disabled", "bo"] } else { ["ann", "bo"] }
      expect office.texts(css(".person, .disabled-mark")) == crew + crew + crew
      for part in ["#on-duty", "#starting"] {
        expect roll.texts(css("{part} td a, {part} .disabled-mark")) == crew
      }

      expect roll.texts(css("#missed span")) == crew
      expect kitchen.texts(css(".person, .disabled-mark"))
        == ["ann", "bo", "ann", "bo", "ann", "bo"]
      expect town.bo.send(Server.roster.disabled_between(scene_time(0h), scene_time(8h))).is_empty()
    }
  })
}

test "the roll call is only for officers" with test_tabs {
  play(() => {
    ann = Department().ann
    expect not ann.open_tab("/").is_visible("Roll call")
    expect refusal(ann, Server.roll_call.current()) == "You don't have permission to do that."
  })
}
