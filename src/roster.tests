import tasks
import test_tabs { BrowserTab, css, open_blank_tab, role }
import time
import server/scenarios { kill, move_clock, start, wait }
import ../share/vocabulary { Name }
import ./helpers {
  Department, briefing_of, posting, refusal, scene_time, sign_in_by_form, with_ann_on_duty,
}
import ./main { play }
import ./old_data { invited_namesake, play_with_old_data }
import ./people
import ./vehicles { Details }

with scenarios

fn this_week(town: Department) -> List<Shift> {
  town.ann.send(Server.roster.between(scene_time(-24h), scene_time(168h)))
}

test "nobody is given two shifts at once, though one may follow straight on from another" {
  play(() => {
    town = with_ann_on_duty()
    clash = "ann already has a shift at Harbor that overlaps this."
    for (starts, ends) in [(23h, 30h), (-5h, 1h), (2h, 3h), (-1h, 25h)] {
      adding =
        Server.roster.add([town.bo_id, town.ann_id], [posting(town.hilltop, none, starts, ends)])
      expect refusal(town.olga, adding) == clash
    }

    next = town.assign(town.ann_id, posting(town.hilltop, none, 24h, 30h))
    earlier = Edit.of(next.posting, posting(town.hilltop, none, 20h, 30h))
    expect refusal(town.olga, Server.roster.update(next.id, earlier)) == clash
    expect this_week(town).map(shift => shift.person) == ["ann", "ann"]
  })
}

test "a rotation that clashes says which of its shifts does, and saves none of them" {
  play(() => {
    town = Department()
    _ = town.assign(town.ann_id, posting(town.harbor, none, 72h, 80h))
    rotation = [0h, 72h, 144h].map(start => posting(town.hilltop, none, start, start + 24h))
    expect refusal(town.olga, Server.roster.add([town.ann_id], rotation))
      .starts_with("Shift 2 of the rotation can't be added. ann already has")
    expect this_week(town).size == 1
  })
}

test "of two stations that claim the same person at once, just one gets them" {
  play(() => {
    town = Department()
    wanted = [posting(town.harbor, none, 0h, 24h), posting(town.hilltop, none, 0h, 24h)]
    simulate(only: [], () => {
      _ = tasks.map_index(
        2,
        i => town.olga.post_call(Server.roster.add([town.ann_id], [wanted[i]])),
      )
    })

    expect this_week(town).size == 1
  })
}

test "a shift that makes no sense is refused with a reason" {
  play(() => {
    town = Department()
    for (wanted, reason) in [
      (posting(town.harbor, none, 5h, 5h), "A shift has to end after it starts."),
      (posting(town.harbor, none, 0h, 97h), "A shift can't be longer than four days."),
      (
        posting(town.harbor, none, 20_000h, 20_001h),
        "That's more than two years from today. Check the year.",
      ),
      (posting(town.engine, none, 0h, 1h), "There's no such station."),
      (posting(town.harbor, town.harbor, 0h, 1h), "There's no such vehicle."),
    ] {
      expect refusal(town.olga, Server.roster.add([town.ann_id], [wanted])) == reason
    }

    town.olga.send(Server.people.set_disabled(town.bo_id, true))
    for person_id in [town.bo_id, "nobody"] {
      adding = Server.roster.add([person_id], [posting(town.harbor, none, 0h, 1h)])
      expect refusal(town.olga, adding) == "Someone in that crew is no longer in the department."
    }
  })
}

test "the roster isn't changed by a firefighter, or from a screen that's behind" {
  play(() => {
    town = with_ann_on_duty()
    shift = briefing_of(town.ann).shift
    moving =
      Server.roster.update(shift.id, Edit.of(shift.posting, posting(town.hilltop, none, 0h, 24h)))
    removing = Server.roster.remove(Seen.of(shift), false)
    expect town.ann.send(Server.roster.add([town.bo_id], [shift.posting])) fails e
      and e.kind is :forbidden
    expect town.ann.send(moving) fails e and e.kind is :forbidden
    expect town.ann.send(removing) fails e and e.kind is :forbidden

    _ = town.olga.send(moving)
    expect town.olga.send(removing) fails e and e.code == "changed_elsewhere"
  })
}

test "a four-day shift is still on the roster in its last hour, but not once it has ended" {
  play(() => {
    town = Department()
    _ = town.assign(town.ann_id, posting(town.harbor, none, -119h, -23h))
    _ = town.assign(town.bo_id, posting(town.harbor, none, -48h, -24h))
    expect this_week(town).map(shift => shift.person) == ["ann"]
  })
}

test "withdrawing an invitation takes that person off the roster" {
  play(() => {
    town = Department()
    town.olga.send(Server.people.invite("cy", "cy@example.com", :firefighter))
    cy = town.olga.send(Server.people.list()).filter(person => person.is_invited)[0].id
    _ = town.assign(cy, posting(town.harbor, none, 0h, 24h))
    _ = town.assign(town.bo_id, posting(town.harbor, none, 0h, 24h))
    town.olga.send(Server.people.withdraw(cy))
    expect this_week(town).map(shift => shift.person) == ["bo"]
  })
}

// ## Through the page

fn roster_lines(tab: BrowserTab) -> List<Text> {
  tab.texts(css(".station h2, .crew > h3, .crew > small, .crew .person"))
}

fn start_crew(tab: BrowserTab, station: Str, names: [Str]) {
  tab.click("Add a crew to {station}")
  for name in names {
    tab.type(css("#crew"), name)
    tab.click(role(:option, name))
  }
}

test "an officer adds a crew and sends one of them elsewhere, and everyone sees it" with test_tabs {
  play(() => {
    town = Department()
    (office, kitchen) = (town.olga.open_tab("/roster"), town.ann.open_tab("/roster"))
    start_crew(office, "Harbor", [])
    office.click("Add")
    expect office.has_text(css("form"), "Choose from 1 to 20 people.")
    office.click("Cancel")
    start_crew(office, "Harbor", ["ann", "bo"])
    office.click("Add")

    office.click("Options for bo")
    office.click("Change this shift")
    office.type("Station", "Hilltop")
    office.type("Vehicle", "None (station duties)")
    office.type("Ends", "2027-03-01T19:00")
    office.click("Save")
    wait(5s)
    expect roster_lines(kitchen) == [
      "Harbor", "Engine 1", "Mon 7:00 AM – Tue 7:00 AM", "ann",
      "Hilltop", "Station duties", "Mon 7:00 AM – 7:00 PM", "bo",
    ]
    expect kitchen.count(css(".station button")) == 0

    kitchen.click("Tuesday, March 2, 2027")
    expect kitchen.texts(css(".person")) == ["ann"]
    for (link, day) in [
      ("Next week", "Tuesday, March 9"), ("Previous week", "Tuesday, March 2"),
      ("Today", "Monday, March 1"),
    ] {
      kitchen.click(link)
      expect kitchen.texts(css("hgroup p")) == ["{day}, 2027"]
    }
  })
}

test "a rotation keeps its hours when the clocks change, and can be ended partway" with test_tabs {
  play(() => {
    (_, tab) = (Department(), open_blank_tab())
    tab.set_time_zone("America/New_York")
    tab.visit("/roster?day=2027-03-10")
    sign_in_by_form(tab, "olga", "a-password")
    start_crew(tab, "Harbor", ["ann", "bo"])
    tab.click("Repeat as a rotation")
    tab.type("Shifts in all", "3")
    tab.click("Add")

    // New York's clocks go forward early on March 14.
    tab.click("Saturday, March 13, 2027")
    expect tab.texts(css(".crew > small")) == ["Sat 7:00 AM – Sun 7:00 AM"]
    tab.click("Options for ann")
    tab.click("Remove this and its repeats")
    expect tab.is_visible("Take ann off 2 shifts?")
    tab.click("Remove")
    tab.click("Options for bo")
    tab.click("Remove this shift")
    tab.click("Remove")
    expect roster_lines(tab) == ["Harbor", "Hilltop"]

    tab.visit("/roster?day=2027-03-16")
    expect tab.texts(css(".crew > small, .person")) == ["Tue 7:00 AM – Wed 7:00 AM", "bo"]
    tab.visit("/roster?day=2027-03-10")
    expect tab.texts(css(".person")) == ["ann", "bo"]
  })
}

test "a rotation starts at 10 shifts, 3 days apart, and its limits are 60 and 28" with test_tabs {
  play(() => {
    town = Department()
    tab = town.olga.open_tab("/roster")
    (days, shifts) = ("Days from one start to the next", "Shifts in all")
    start_crew(tab, "Harbor", ["bo"])
    tab.click("Repeat as a rotation")
    expect tab.value(days) == "3" and tab.value(shifts) == "10"
    tab.type(days, "29")
    tab.click("Add")
    expect tab.texts(css(".field-error")) == ["Enter a number from 1 to 28."]
    tab.type(days, "28")
    tab.type(shifts, "61")
    tab.click("Add")
    expect tab.texts(css(".field-error")) == ["Enter a number from 1 to 60."]
    expect this_week(town).is_empty()
  })
}

test "an officer can tell two people with one name apart, and give the right one a shift"
    with test_tabs {
  play_with_old_data(() => {
    town = Department()
    _ = invited_namesake(town.olga, "mistyped", "bo")
    tab = town.olga.open_tab("/roster")
    start_crew(tab, "Harbor", [])
    tab.type(css("#crew"), "bo")
    expect tab.texts(css("[role=option]")) == ["bo (bo@example.com)", "bo (mistyped@example.com)"]
    tab.click(role(:option, "bo (bo@example.com)"))
    tab.click("Add")
    expect town.bo.open_tab("/").texts(css("h1")) == ["Engine 1 at Harbor"]
  })
}

const pick_or_clear = "Pick this name from the list, or clear it."

test "a name that's typed but not picked stops a crew from being added" with test_tabs {
  play(() => {
    town = Department()
    tab = town.olga.open_tab("/roster")
    start_crew(tab, "Harbor", ["bo"])
    tab.type("Vehicle", town.ladder)
    tab.type("Ends", "2027-03-01T19:00")
    tab.type(css("#crew"), "Ann")
    tab.press("tab")
    tab.click("Add")
    expect this_week(town).is_empty()
    expect tab.texts(css(".crew-picker .field-error")) == [pick_or_clear]
    expect tab.has_text(css(".crew-picker"), "bo") and tab.value(css("#crew")) == "Ann"
    expect tab.value("Vehicle") == town.ladder and tab.value("Ends") == "2027-03-01T19:00"

    is_picked = each(true, false)
    tab.type(css("#crew"), if is_picked { "Ann" } else { "" })
    if is_picked { tab.click(role(:option, "ann")) }
    tab.press("tab")
    tab.click("Add")
    expect this_week(town).map(shift => shift.person).sorted()
      == if is_picked { ["ann", "bo"] } else { ["bo"] }
  })
}

type Typed = name | part_of_a_name | stranger | spaces | nothing

type Keystroke = write(Typed) | click_first_option | choose_by_keys | escape | backspace | tab_on

type Keystrokes = List<Keystroke> where it.size <= 6

table text_of(typed: Typed) -> Str {
  :name           => "ann"
  :part_of_a_name => "o"
  :stranger       => "Zed"
  :spaces         => "  "
  :nothing        => ""
}

test "a crew is added exactly when People holds only picked names, and has just those" (
  keystrokes: Keystrokes,
  has_bo: Bool,
) with test_tabs {
  set_time_limit(2m)
  play(() => {
    town = Department()
    (tab, field) = (town.olga.open_tab("/roster"), css("#crew"))
    start_crew(tab, "Harbor", if has_bo { ["bo"] } else { [] })
    for keystroke in keystrokes {
      is_offering = tab.is_visible(css("[role=option]"))
      match keystroke {
        :write(typed) => tab.type(field, text_of(typed))
        :click_first_option => if is_offering {
          tab.click(role(:option, tab.texts(css("[role=option]"))[0]))
        }
        :choose_by_keys => if is_offering {
          for key in ["down", "enter"] { tab.press_in(field, key) }
        }
        :escape => if is_offering { tab.press_in(field, "escape") }
        :backspace => tab.press_in(field, "backspace")
        :tab_on => tab.press_in(field, "tab")
      }
    }

    left = tab.value(field)
    picked = ["Admin", "ann", "bo", "olga"].filter(name => tab.count(css(".chip"), name) == 1)
    tab.press_in("Ends", "enter")
    expect this_week(town).map(shift => shift.person).sorted()
      == if left.is_blank() { picked.map(name => Text(name)) } else { [] }
    expect tab.is_visible(pick_or_clear) == not left.is_blank()
    if not left.is_blank() { expect tab.value(field) == left }
  })
}

test "a vehicle that arrives while a crew is being entered doesn't become theirs" with test_tabs {
  play(() => {
    town = Department()
    tab = town.olga.open_tab("/roster")
    start_crew(tab, "Hilltop", ["ann"])
    expect tab.value("Vehicle") == town.ladder
    town.move(town.engine, town.hilltop)
    wait(5s)
    tab.click("Add")
    expect this_week(town).map(shift => shift.vehicle else "") == ["Ladder 2"]
  })
}

type Meanwhile = move_engine | move_ladder | add_vehicle | add_shift | pick_engine | pick_none
type Interruptions = List<Meanwhile> where it.size <= 5

test "a crew is saved as its officer left the form, whatever others do while it's open" (
  is_at_harbor: Bool,
  interruptions: Interruptions,
) with test_tabs {
  set_time_limit(5m)
  play(() => {
    town = Department()
    tab = town.olga.open_tab("/roster")
    start_crew(tab, if is_at_harbor { "Harbor" } else { "Hilltop" }, ["ann"])
    (station, usual) = if is_at_harbor {
      (town.harbor, town.engine)
    } else {
      (town.hilltop, town.ladder)
    }

    var wanted = posting(station, usual, -2h, 22h)
    for i, step in interruptions {
      match step {
        :move_engine => send_across_town(town, town.engine)
        :move_ladder => send_across_town(town, town.ladder)
        :add_vehicle => {
          name = Name.of("Tanker {i}") else panic("that's short")
          _ = town.olga.send(Server.vehicles.add(station, Details { name, kind: :tanker }))
        }
        :add_shift => _ = town.assign(town.bo_id, posting(station, usual, 1h * i, 1h * (i + 1)))
        :pick_engine => {
          tab.type("Vehicle", town.engine)
          wanted.vehicle_id = town.engine
        }
        :pick_none => {
          tab.type("Vehicle", "None (station duties)")
          wanted.vehicle_id = none
        }
      }

      wait(5s)
    }

    tab.click("Add")
    expect this_week(town).filter(shift => shift.person == "ann").map(shift => shift.posting)
      == [wanted]
  })
}

fn send_across_town(town: Department, vehicle_id: Str) {
  base = town.olga.send(Server.vehicles.one(vehicle_id)).station_id
  town.move(vehicle_id, if base == town.harbor { town.hilltop } else { town.harbor })
}

// ## Stand-ins

test "the roster gives each vehicle's hours in a shift with a swap, and keeps them afterward"
    with test_tabs {
  play(() => {
    town = with_ann_on_duty(from: -2h, until: 22h)
    reserve = town.add_reserve()
    _ = town.assign(town.bo_id, posting(town.harbor, town.engine, 22h, 46h))
    wait(4h)
    town.take_out(town.engine, none)
    early = town.bo.open_tab("/roster")
    expect early.texts(css(".crew > h3, .rostered")) == ["Out of service", "Rostered on Engine 1"]
    early.close()
    wait(1h)
    town.set_stand_in(town.engine, reserve)
    wait(4h)
    town.set_stand_in(town.engine, town.ladder)
    wait(48h)
    town.put_back(town.engine)
    kill()
    start([])

    tab = town.bo.open_tab("/roster?day=2027-03-01")
    expect tab.texts(css(".crew > h3, .crew > small, .person"))
      == ["Ladder 2 for Engine 1", "Mon 7:00 AM – Tue 7:00 AM", "ann"]
    expect tab.texts(css(".rides dt, .rides dd")) == [
      "Engine 1", "Mon 7:00 AM – 1:00 PM",
      "Out of service", "Mon 1:00 PM – 2:00 PM",
      "Reserve 9 for Engine 1", "Mon 2:00 PM – 6:00 PM",
      "Ladder 2 for Engine 1", "Mon 6:00 PM – Tue 7:00 AM",
    ]
    tab.click("Wednesday, March 3, 2027")
    expect tab.texts(css(".crew > h3, .rides, .person")) == ["Ladder 2 for Engine 1", "bo"]
  })
}

test "the roll call and a briefing's lists name what's ridden, and a stand-in keeps its own crew"
    with test_tabs {
  play(() => {
    town = Department()
    for (starts, ends) in [(0h, 1h), (2h, 8h), (48h, 60h)] {
      _ = town.assign(town.ann_id, posting(town.harbor, town.engine, starts, ends))
    }

    _ = town.assign(town.bo_id, posting(town.harbor, town.ladder, 2h, 8h))
    has_stand_in = each(true, false)
    town.take_out(town.engine, if has_stand_in { town.ladder } else { none })
    wait(3h)
    label = if has_stand_in { "Ladder 2 for Engine 1" } else { "Out of service" }
    (ann, office) = (town.ann.open_tab("/"), town.olga.open_tab("/roll-call"))
    expect ann.texts(css("#colleagues small, #upcoming small")) == ["Ladder 2", "{label} at Harbor"]
    expect town.bo.open_tab("/").texts(css("#colleagues small")) == [label]
    expect office.texts(css("td:nth-child(4)")) == [label, "Ladder 2"]
    expect office.texts(css("#missed small")) == ["{label} at Harbor, Mon 9:00 AM – 10:00 AM"]
  })
}

// ## While a form is open

const until_three_to_midnight = 14h + 57m

fn hours_of(town: Department, name: Str) -> List<Posting> {
  this_week(town).filter(shift => shift.person == name).map(shift => shift.posting)
}

test "a crew that's being entered at midnight is saved for the day that the form had"
    with test_tabs {
  play(() => {
    town = Department()
    wait(until_three_to_midnight)
    tab = town.olga.open_tab("/roster")
    start_crew(tab, "Harbor", ["ann"])
    wait(5m)
    expect tab.is_visible("New crew at Harbor")
    expect [tab.value("Starts"), tab.value("Ends")] == ["2027-03-01T07:00", "2027-03-02T07:00"]
    tab.click("Add")
    expect hours_of(town, "ann") == [posting(town.harbor, town.engine, -2h, 22h)]
  })
}

test "a shift that's being changed at midnight keeps the end that was typed" with test_tabs {
  play(() => {
    town = with_ann_on_duty(from: -2h, until: 10h)
    wait(until_three_to_midnight)
    tab = town.olga.open_tab("/roster")
    tab.click("Options for ann")
    tab.click("Change this shift")
    tab.type("Ends", "2027-03-01T21:00")
    wait(5m)
    expect tab.is_visible("ann's shift") and tab.value("Ends") == "2027-03-01T21:00"
    tab.click("Save")
    expect hours_of(town, "ann") == [posting(town.harbor, town.engine, -2h, 12h)]
  })
}

test "a shift that's being changed stays open when a colleague puts it in another crew"
    with test_tabs {
  play(() => {
    town = with_ann_on_duty(from: -2h, until: 10h)
    shift = briefing_of(town.ann).shift
    tab = town.olga.open_tab("/roster")
    tab.click("Options for ann")
    tab.click("Change this shift")
    tab.type("Ends", "2027-03-01T21:00")
    moved = posting(town.hilltop, town.ladder, -2h, 10h)
    _ = town.olga.send(Server.roster.update(shift.id, Edit.of(shift.posting, moved)))
    wait(5s)
    expect tab.is_visible("ann's shift") and tab.value("Ends") == "2027-03-01T21:00"

    // The first press points out their change.
    tab.click("Save")
    expect hours_of(town, "ann") == [moved]
    tab.click("Save")
    expect hours_of(town, "ann") == [posting(town.hilltop, town.ladder, -2h, 12h)]
  })
}

test "a form whose shift a colleague has removed stays open, and says so" with test_tabs {
  play(() => {
    town = with_ann_on_duty(from: -2h, until: 10h)
    shift = briefing_of(town.ann).shift
    tab = town.olga.open_tab("/roster")
    tab.click("Options for ann")
    tab.click("Change this shift")
    tab.type("Ends", "2027-03-01T21:00")
    town.olga.send(Server.roster.remove(Seen.of(shift), false))
    wait(5s)
    tab.click("Save")
    expect tab.has_text(css("dialog"), "That shift is no longer on the roster.")
    expect this_week(town).is_empty()
  })
}

type RosterForm = new_crew | change

// The last two are a colleague's changes to Ann's shift.
type Upheaval = minutes_pass | day_passes | other_station | other_vehicle
type Upheavals = List<Upheaval> where it.size <= 3

test "whatever happens to the roster behind a form, it keeps what it holds and saves that" (
  form: RosterForm,
  upheavals: Upheavals,
) with test_tabs {
  set_time_limit(5m)
  play(() => {
    town = Department()
    var saved = posting(town.harbor, town.engine, -2h, 10h)
    id = town.assign(town.ann_id, saved).id
    move_clock(until_three_to_midnight)
    tab = town.olga.open_tab("/roster")
    if form is :new_crew {
      start_crew(tab, "Hilltop", ["bo"])
    } else {
      tab.click("Options for ann")
      tab.click("Change this shift")
    }

    tab.type("Ends", "2027-03-01T21:00")
    for upheaval in upheavals {
      var changed = copy saved
      match upheaval {
        :minutes_pass => move_clock(5m)
        :day_passes => move_clock(24h)
        :other_station => changed.station_id = if saved.station_id == town.harbor {
          town.hilltop
        } else {
          town.harbor
        }
        :other_vehicle => changed.vehicle_id = if saved.vehicle_id is none {
          town.engine
        } else {
          none
        }
      }

      saved = town.olga.send(Server.roster.update(id, Edit.of(saved, changed)))
      wait(61s)
      expect tab.count(css("dialog form")) == 1
      expect [tab.value("Starts"), tab.value("Ends")] == ["2027-03-01T07:00", "2027-03-01T21:00"]
    }

    if form is :new_crew {
      tab.click("Add")
      expect hours_of(town, "bo") == [posting(town.hilltop, town.ladder, -2h, 12h)]
    } else {
      tab.click("Save")

      // If a colleague has changed the shift, the first press only points that out.
      is_disturbed = upheavals.any(it => it is :other_station | :other_vehicle)
      if is_disturbed and tab.is_visible("Save") { tab.click("Save") }
      expect hours_of(town, "ann") == [Posting { ..saved, ends: scene_time(12h) }]
    }

    wait(61s)
    expect tab.attribute(css(".week [aria-current]"), "href")
      == "/roster?day={time.date(Clock.now())}"
  })
}

test "with no form open, the roster moves on to the new day" with test_tabs {
  play(() => {
    town = with_ann_on_duty(from: -2h, until: 10h)
    _ = town.assign(town.bo_id, posting(town.harbor, town.engine, 22h, 34h))
    wait(until_three_to_midnight)
    tab = town.olga.open_tab("/roster")
    if each(false, true) {
      start_crew(tab, "Harbor", [])
      tab.click("Cancel")
    }

    expect tab.texts(css("hgroup p, .person")) == ["Monday, March 1, 2027", "ann"]
    wait(5m)
    expect tab.texts(css("hgroup p, .person")) == ["Tuesday, March 2, 2027", "bo"]
  })
}
