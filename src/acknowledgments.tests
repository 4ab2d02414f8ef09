import calls { Edit, Seen }
import sim
import tasks
import test_tabs { css }
import server/scenarios { TestClient, kill, start, wait }
import ../share/vocabulary { Heading, Remark, Section, Subject, Title }
import ./helpers {
  Department, briefing_of, posting, read_and_acknowledge, reading_of, refusal, with_ann_on_duty,
}
import ./main { play }
import ./problems
import ./roster
import ./roll_call
import ./service

with scenarios

fn unread(person: TestClient) -> List<Text> {
  briefing_of(person).items
    .filter(item => item.unread.has(true))
    .map(item => item.problem.title)
    .sorted()
}

test "a report, an update or a fix that wasn't on the screen stays unread, even after a restart" {
  play(() => {
    town = with_ann_on_duty(until: 1h)
    _ = town.report(town.harbor, "Door")
    (pump, radio) = (town.report(town.engine, "Pump"), town.report(town.engine, "Radio"))
    on_screen = reading_of(town.ann)
    _ = town.report(town.engine, "Brakes")
    town.bo.send(Server.problems.add_update(pump, "Worse now"))
    town.fix(radio)
    town.ann.send(Server.acknowledgments.acknowledge(on_screen))
    kill()
    start([])
    expect unread(town.ann) == ["Brakes", "Pump", "Radio"]

    // An older screen, as on another device, doesn't undo what has been read since.
    read_and_acknowledge(town.ann)
    town.ann.send(Server.acknowledgments.acknowledge(on_screen))
    town.ann.send(Server.problems.add_update(pump, "Her own words"))
    expect unread(town.ann).is_empty()
  })
}

test "someone's own update, fix or reopening doesn't hide a colleague's note" with test_tabs {
  play(() => {
    town = with_ann_on_duty(until: 1h)
    pump = town.report(town.engine, "Pump")
    read_and_acknowledge(town.ann)
    town.bo.send(Server.problems.add_update(pump, "Worse now"))
    for writing in [
      Server.problems.add_update(pump, "Her update"),
      Server.problems.mark_fixed(pump, Seen.of(3), "Her fix"),
      Server.problems.reopen(pump, Seen.of(4), "Her reopening"),
    ] {
      town.ann.send(writing)
      expect town.ann.open_tab("/").texts(css(".progress, .flag, .history .unread p"))
        == ["1 unread", "Unread", "Worse now"]
      expect town.olga.send(Server.roll_call.current()).due.map(row => row.status) == [:behind]
    }
  })
}

test "an update that races with an acknowledgment stays unread, whichever is saved first" {
  play(() => {
    town = with_ann_on_duty(until: 1h)
    pump = town.report(town.engine, "Pump")
    racers = [
      (town.ann, Server.acknowledgments.acknowledge(reading_of(town.ann))),
      (town.bo, Server.problems.add_update(pump, "Worse now")),
    ]
    simulate(only: [], () => {
      _ = tasks.map_index(2, i => racers[i].0.post_call(racers[i].1))
    })

    expect briefing_of(town.ann).items[0].unread == [false, true]
  })
}

test "nobody acknowledges for someone else, in advance, or once the shift is over" {
  play(() => {
    town = with_ann_on_duty(until: 1h)
    (pump, ramp) = (town.report(town.engine, "Pump"), town.report(town.hilltop, "Ramp"))
    reading = reading_of(town.ann)
    for other in [town.bo, town.olga] {
      expect refusal(other, Server.acknowledgments.acknowledge(reading))
        == "You can only acknowledge your own briefing."
    }

    for forged in [
      Receipt { problem_id: pump, entries: 2 },
      Receipt { problem_id: ramp, entries: 1 },
      Receipt { problem_id: "unreported", entries: 0 },
    ] {
      signing = Server.acknowledgments.acknowledge(Reading { ..reading, receipts: [forged] })
      expect refusal(town.ann, signing).contains("isn't what this briefing says")
    }

    wait(1h)
    expect refusal(town.ann, Server.acknowledgments.acknowledge(reading)).contains("too late")
    _ = town.assign(town.ann_id, posting(town.harbor, none, 13h + 1m, 20h))
    expect read_and_acknowledge(town.ann) fails e and e.message.contains("12 hours before")
    wait(1m)
    read_and_acknowledge(town.ann)
  })
}

test "an acknowledgment outlasts a change to a shift's end, but to nothing else" {
  play(() => {
    town = with_ann_on_duty(until: 1h)
    reading = reading_of(town.ann)
    read_and_acknowledge(town.ann)
    for (changed, still_counts) in [
      (posting(town.harbor, town.engine, 0h, 2h), true),
      (posting(town.harbor, town.ladder, 0h, 1h), false),
      (posting(town.hilltop, town.engine, 0h, 1h), false),
      (posting(town.harbor, town.engine, 5h, 6h), false),
    ] {
      change = Edit.of(reading_of(town.ann).posting, changed)
      _ = town.olga.send(Server.roster.update(reading.shift_id, change))
      expect (briefing_of(town.ann).acknowledged_at is not none) == still_counts
      answer = refusal(town.ann, Server.acknowledgments.acknowledge(reading))
      expect answer.contains("An officer has changed this shift") != still_counts
    }
  })
}

test "an acknowledgment counts again if its shift is changed back, without what came meanwhile" {
  play(() => {
    town = with_ann_on_duty(until: 1h)
    Reading { shift_id, posting: usual, .. } = reading_of(town.ann)
    read_and_acknowledge(town.ann)
    elsewhere = posting(town.hilltop, none, 0h, 1h)
    _ = town.olga.send(Server.roster.update(shift_id, Edit.of(usual, elsewhere)))
    _ = town.report(town.engine, "Pump")
    _ = town.olga.send(Server.roster.update(shift_id, Edit.of(elsewhere, usual)))
    expect briefing_of(town.ann).acknowledged_at is not none and unread(town.ann) == ["Pump"]
  })
}

test "an acknowledgment that races with a swap never counts for the stand-in" {
  play(() => {
    town = with_ann_on_duty(until: 1h)
    racers = [
      (town.ann, Server.acknowledgments.acknowledge(reading_of(town.ann))),
      (town.olga, Server.service.take_out(town.engine, Seen.of(0), "Pump", town.ladder)),
    ]
    simulate(only: [], () => {
      _ = tasks.map_index(2, i => racers[i].0.post_call(racers[i].1))
    })

    briefing = briefing_of(town.ann)
    expect briefing.shift.ride.vehicle == "Ladder 2" and briefing.acknowledged_at is none
  })
}

test "each shift needs its own acknowledgment, and what was missed last time is still unread" {
  play(() => {
    town = with_ann_on_duty(until: 1h)
    _ = town.report(town.engine, "Pump")
    read_and_acknowledge(town.ann)
    _ = town.report(town.engine, "Radio")
    wait(2h)
    _ = town.assign(town.ann_id, posting(town.harbor, town.engine, 2h, 3h))
    next = briefing_of(town.ann)
    expect next.acknowledged_at is none and next.items.all(item => item.section is :standing)
    expect unread(town.ann) == ["Radio"]
  })
}

// Every other save waits for an acknowledgment, and its sender chooses how many receipts it has.
test "a receipt costs no more to check when its problem has a long history" {
  play(() => {
    town = with_ann_on_duty(until: 1h)
    (door, pump) = (town.report(town.harbor, "Door"), town.report(town.engine, "Pump"))
    for _ in 0..50 {
      town.bo.send(Server.problems.add_update(pump, longest_remark))
    }

    reading = reading_of(town.ann)
    costs = [door, pump].map(problem_id => {
      receipts = List.filled(1_000, Receipt { problem_id, entries: 1 })
      signing = Server.acknowledgments.acknowledge(Reading { ..reading, receipts })
      sim.bytes_allocated(() => town.ann.send(signing))
    })

    expect costs[1] < 2 * costs[0]
  })
}

// ## Through the page

test "a note that's posted while someone reads is shown, but isn't acknowledged with the rest"
    with test_tabs {
  play(() => {
    town = with_ann_on_duty(until: 1h)
    _ = town.report(town.harbor, "Door")
    pump = town.report(town.engine, "Pump")
    tab = town.ann.open_tab("/")
    expect tab.texts(css(".progress, .flag")) == ["Not acknowledged", "Unread", "Unread"]

    _ = town.report(town.engine, "Brakes", :safety)
    town.bo.send(Server.problems.add_update(pump, "Worse now"))
    wait(5s)
    expect tab.is_visible("2 notes came in after you opened this, and will stay unread.")
    tab.click("Acknowledge briefing")
    expect unread(town.ann) == ["Brakes", "Pump"]
    expect tab.texts(css(".progress, .problem h3, .flag"))
      == ["2 unread", "Brakes", "Just in", "Pump", "Just in", "Door"]
    expect tab.texts(css(".history .unread p")) == ["Worse now"]

    tab.click("Show me")
    expect tab.is_focused(css(".problem.urgency-safety"))
    tab.click("Acknowledge briefing")
    expect tab.texts(css(".progress, .flag")) == ["Acknowledged"]
    expect tab.is_visible("Acknowledged Mon 9:00 AM.")
  })
}

test "an acknowledgment that's slow, or sent again, doesn't take in a later note" with test_tabs {
  play(() => {
    town = with_ann_on_duty(until: 1h)
    _ = town.report(town.harbor, "Door")
    tab = town.ann.open_tab("/")
    tab.set_network(each(:late_request(5s), :lost_request(1), :lost_reply(1)))
    tab.click("Acknowledge briefing")
    _ = town.report(town.engine, "Brakes")
    wait(45s)
    expect unread(town.ann) == ["Brakes"] and tab.texts(css(".progress")) == ["1 unread"]
  })
}

test "someone who is put on another vehicle while they read has to start again" with test_tabs {
  play(() => {
    town = with_ann_on_duty(until: 1h)
    _ = town.report(town.ladder, "Outrigger")
    (tab, reading) = (town.ann.open_tab("/"), reading_of(town.ann))
    swap = Edit.of(reading.posting, posting(town.harbor, town.ladder, 0h, 1h))
    _ = town.olga.send(Server.roster.update(reading.shift_id, swap))
    wait(5s)
    expect not tab.is_visible("Acknowledge briefing")
    tab.click("Read from the top")
    tab.click("Acknowledge briefing")
    expect tab.is_visible("You're up to date") and unread(town.ann).is_empty()
  })
}

test "there's no button on a preview, or on someone else's briefing" with test_tabs {
  play(() => {
    town = with_ann_on_duty(until: 1h)
    _ = town.assign(town.ann_id, posting(town.harbor, none, 48h, 60h))
    tab = town.ann.open_tab("/")
    tab.click("Wed, Mar 3")
    expect tab.texts(css(".place p, .sign-off p, .sign-off button"))
      == ["Working here now", "You can acknowledge it from Tue, Mar 2 at 9:00 PM."]

    office = town.olga.open_tab("/briefings/{reading_of(town.ann).shift_id}")
    expect office.is_visible("ann's briefing · On duty now") and office.count(css(".sign-off")) == 0
  })
}

// ## All that's signed for is drawn
// The page signs for the briefing that it was sent, and no claim can say what it draws. So these
// read back briefings that are longer than any limit that a page is likely to set.

// Gives Ann a shift with this many problems in each section, such as "standing 0", newest first.
fn with_full_sections(count: Size) -> Department {
  town = with_ann_on_duty(until: 1h)
  _ = report_several(town, :standing, count)
  to_fix = report_several(town, :fixed, count)
  wait(2h)
  for id in to_fix {
    wait(1s)
    town.fix(id)
  }

  _ = report_several(town, :new, count)
  _ = town.assign(town.ann_id, posting(town.harbor, town.engine, 3h, 8h))
  town
}

fn report_several(town: Department, section: Section, count: Size) -> List<Text> {
  var ids = List<Text>()
  for i in reverse 0..count {
    wait(1s)
    ids.push(town.report(if i % 2 == 0 { town.harbor } else { town.engine }, "{section.name} {i}"))
  }

  ids
}

test "every problem that's signed for is on the screen, however many there are" with test_tabs {
  set_time_limit(2m)
  play(() => {
    town = with_full_sections(101)
    tab = town.ann.open_tab("/")
    for section in Section.all {
      expect tab.texts(css("#{section.name} h3")) == List.filled_by(101, i => "{section.name} {i}")
    }

    expect unread(town.ann) == tab.texts(css(".problem h3")).sorted()
    tab.click("Acknowledge briefing")
    expect unread(town.ann).is_empty()
  })
}

const longest_remark: Remark = "Leak ".repeat(399) + "ends."

test "every entry that's signed for is on the screen in full, however many there are"
    with test_tabs {
  set_time_limit(2m)
  play(() => {
    town = with_ann_on_duty(until: 1h)
    pump = town.report(town.engine, "Pump")
    notes: List<Remark> =
      List.filled_by(101, i => if i == 50 { longest_remark } else { "Note {i}" })
    for note in notes { town.bo.send(Server.problems.add_update(pump, note)) }
    is_fixed = each(false, true)
    if is_fixed { town.fix(pump, revision: 102) }

    tab = town.ann.open_tab("/")
    expect tab.texts(css(".history .unread p")) == notes
    expect tab.texts(css(".history .unread")).size == if is_fixed { 103 } else { 102 }
    tab.click("Acknowledge briefing")
    expect unread(town.ann).is_empty() and tab.texts(css(".history p")) == notes
  })
}

// This needs Chromium, since a style sheet could cut off what the markup has.
test "on a phone or a desk, no entry is cut off, and the button comes after them all"
    with test_tabs {
  set_time_limit(2m)
  play(() => {
    town = with_full_sections(1)
    id = briefing_of(town.ann).items.filter(item => item.section is :new)[0].problem.id
    for _ in 0..12 { town.bo.send(Server.problems.add_update(id, longest_remark)) }
    tab = town.ann.open_tab("/")
    for width in [390, 1280] {
      tab.resize(width, 800)
      button = tab.bounding_box("Acknowledge briefing")
      for section in Section.all {
        card = tab.bounding_box(css("#{section.name} .problem"))
        var bottom = card.y
        for entry in tab.bounding_boxes(css("#{section.name} .history li")) {
          expect bottom <= entry.y
          bottom = entry.y + entry.height
        }

        expect bottom <= card.y + card.height <= button.y
      }

      expect tab.bounding_boxes(css(".history li")).size == 16
      expect not tab.overflows_horizontally(css("html, .problem, .history p"))

      // A legible letter takes up at least 5 by 15 pixels, so a smaller box has hidden some.
      for box in tab.bounding_boxes(css("#new .history p")) {
        expect box.width * box.height >= F64(longest_remark.size * 5 * 15)
      }
    }
  })
}

// ## Against a plain model
// The model has no counts or receipts. Each note knows whether it was there when Ann last opened
// her briefing or asked to be shown more, and whether she has signed for it.

type Writer = ann | bo
type Fault = door | pump

type Action =
  | add_to(Fault, Writer)
  | toggle(Fault, Writer)
  | change_urgency(Fault, Writer)
  | press_button
  | reload
  | move_engine

type Actions = List<Action> where it.size <= 16
data Note { fault: Fault, text: Remark, is_fix: Bool, is_unread: Bool, was_shown: Bool = false }

// Reports the fault if nobody has, reopens it if it's fixed, and otherwise updates or fixes it.
fn write_note(
  town: Department,
  notes: [Note],
  fault: Fault,
  writer: Writer,
  may_fix: Bool,
) -> Note {
  client = if writer is :ann { town.ann } else { town.bo }
  text: Remark = "Note {notes.size.zero_pad(2)}"
  note = Note { fault, text, is_fix: false, is_unread: writer is :bo }
  earlier = notes.filter(it => it.fault == fault)
  last = earlier.last() else {
    subject: Subject = if fault is :door { :station(town.harbor) } else { :vehicle(town.engine) }
    title = Title.of(fault.name) else panic("a case has a short name")
    _ = client.send(Server.problems.report(subject, problems.Report {
      title,
      details: text,
      urgency: :minor,
    }))

    return note
  }

  id = id_of(town, fault)
  seen = Seen.of(Int(earlier.size))
  client.send(match (last.is_fix, may_fix) {
    (true, _) => Server.problems.reopen(id, seen, text)
    (false, true) => Server.problems.mark_fixed(id, seen, text)
    (false, false) => Server.problems.add_update(id, text)
  })

  Note { ..note, is_fix: may_fix and not last.is_fix }
}

const raised: Remark = "Urgency changed from Minor to Safety."
const lowered: Remark = "Urgency changed from Safety to Minor."

fn is_raised(notes: [Note], fault: Fault) -> Bool {
  notes.last_where(it => it.fault == fault and [raised, lowered].has(it.text))?.text == raised
}

// Edits the fault from Minor to Safety or back, if it's open.
fn edit_note(town: Department, notes: [Note], fault: Fault, writer: Writer) -> Note? {
  earlier = notes.filter(it => it.fault == fault)
  if (try earlier.last()).is_fix { return none }
  was_raised = is_raised(notes, fault)
  heading = Heading {
    title: Title.of(fault.name) else panic("a case has a short name"),
    urgency: if was_raised { :minor } else { :safety },
  }

  client = if writer is :ann { town.ann } else { town.bo }
  client.send(Server.problems.edit_heading(id_of(town, fault), Seen.of(Int(earlier.size)), heading))
  Note {
    fault,
    text: if was_raised { lowered } else { raised },
    is_fix: false,
    is_unread: writer is :bo,
  }
}

fn id_of(town: Department, fault: Fault) -> Text {
  briefing_of(town.ann).items.filter(item => item.problem.title == fault.name)[0].problem.id
}

fn button_for(notes: [Note], has_signed: Bool) -> List<Text> {
  if not has_signed or notes.any(note => note.is_unread and note.was_shown) {
    return ["Acknowledge briefing"]
  }

  if notes.any(note => note.is_unread) { ["Show me"] } else { [] }
}

test "Ann's screen and her officer's agree with a plain list of notes" (actions: Actions)
    with test_tabs {
  set_time_limit(5m)
  play(() => {
    town = with_ann_on_duty(until: 1h)
    (tab, office) = (town.ann.open_tab("/"), town.olga.open_tab("/roll-call"))
    var notes = List<Note>(), has_signed = false, is_engine_away = false
    for action in actions {
      match action {
        :add_to(fault, writer) => notes.push(write_note(town, notes, fault, writer, may_fix: false))
        :toggle(fault, writer) => notes.push(write_note(town, notes, fault, writer, may_fix: true))
        :change_urgency(fault, writer) => if edit_note(town, notes, fault, writer) is some(note) {
          notes.push(note)
        }
        :press_button => for label in button_for(notes, has_signed) {
          tab.click(label)
          has_signed = true
          for edit note in notes {
            if label == "Show me" {
              note.was_shown = true
            } else if note.was_shown {
              note.is_unread = false
            }
          }
        }
        :reload => {
          tab.reload()
          for edit note in notes { note.was_shown = true }
        }
        :move_engine => {
          is_engine_away = not is_engine_away
          town.move(town.engine, if is_engine_away { town.hilltop } else { town.harbor })
        }
      }

      wait(5s)
      unread_notes = notes.filter(note => note.is_unread)
      expect tab.texts(css(".history p")).sorted() == notes.map(note => note.text).sorted()
      expect tab.texts(css(".history .unread p")).sorted()
        == unread_notes.map(note => note.text).sorted()
      expect tab.texts(css(".urgency-safety h3")).sorted()
        == Fault.all.filter(fault => is_raised(notes, fault)).map(fault => Text(fault.name))
      expect tab.texts(css(".sign-off button")) == button_for(notes, has_signed)
      expect tab.count(css(".flag", text: "Just in")) == Fault.all.count(
        fault => unread_notes.any(note => note.fault == fault and not note.was_shown)
      )

      behind = Fault.all.count(fault => unread_notes.any(note => note.fault == fault))
      status = if not has_signed {
        "Not acknowledged"
      } else if behind > 0 {
        "{behind} unread"
      } else {
        "Acknowledged"
      }

      expect tab.texts(css(".progress")) == [status] and office.texts(css(".progress")) == [status]
    }
  })
}
