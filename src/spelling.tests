import calls { Edit }
import test_tabs { css }
import server/scenarios
import ../share/vocabulary { Name }
import ./account
import ./helpers { Department, invited, refusal }
import ./main { play }
import ./old_data { invited_namesake, play_with_old_data }
import ./people
import ./stations
import ./vehicles { Details }

with scenarios

// What a browser draws as a gap, or not at all.
table Filler       | text: Str {
  space            | " "
  tab              | "\t"
  line_break       | "\n"
  no_break_space   | "\u{a0}"
  hair_space       | "\u{200a}"
  zero_width_space | "\u{200b}"
  joiner           | "\u{200d}"
  soft_hyphen      | "\u{ad}"
  direction_mark   | "\u{200e}"
  variation        | "\u{fe0f}"
  hangul_filler    | "\u{3164}"
  empty_braille    | "\u{2800}"
  control          | "\u{1}"
}

type Disguise = insert(at: u8, filler: Filler) | capitals | close_up
type Disguises = List<Disguise> where it.size <= 8

// The name has to be ASCII.
fn disguised(name: Str, disguises: Disguises) -> Name {
  var pieces = List.filled_by(name.size, i => Text(name[i..i + 1]))
  for disguise in disguises {
    match disguise {
      :insert(at, filler) => pieces.insert(Int(at) % (pieces.size + 1), filler.text)
      :capitals => pieces = pieces.map(piece => piece.upper_ascii())
      :close_up => pieces.retain(piece => piece != " ")
    }
  }

  Name.of(pieces.join("")) else panic("it's short, and has letters")
}

test "wherever a name is chosen, one that's taken is refused however it's typed" (
  disguises: Disguises,
) {
  set_time_limit(2m)
  play(() => {
    town = Department()
    station = disguised("Harbor", disguises)
    for answer in [
      refusal(town.olga, Server.stations.add(station)),
      refusal(town.olga, Server.stations.rename(town.hilltop, Edit.of("Hilltop", station))),
    ] {
      expect answer == "There's already a station with that name."
    }

    ladder = town.olga.send(Server.vehicles.one(town.ladder)).details
    engine = Details { ..ladder, name: disguised("Engine 1", disguises) }
    for answer in [
      refusal(town.olga, Server.vehicles.add(town.hilltop, engine)),
      refusal(town.olga, Server.vehicles.update(town.ladder, Edit.of(ladder, engine))),
    ] {
      expect answer == "There's already a vehicle with that call sign."
    }

    // Cy and Dee have yet to accept, and Bo is disabled.
    town.olga.send(Server.people.invite("Cy", "cy@example.com", :firefighter))
    town.olga.send(Server.people.invite("Dee Fox", "dee@example.com", :firefighter))
    town.olga.send(Server.people.set_disabled(town.bo_id, true))
    for taken in ["olga", "Dee Fox", "bo"] {
      name = disguised(taken, disguises)
      for answer in [
        refusal(town.olga, Server.people.invite(name, "new@example.com", :firefighter)),
        refusal(town.olga, Server.people.invite(name, "cy@example.com", :firefighter)),
        refusal(town.olga, Server.people.rename(town.ann_id, Edit.of("ann", name))),
      ] {
        expect answer.starts_with("A colleague has that name")
      }
    }
  })
}

test "names that a reader can tell apart are accepted, and so is a new spelling of one's own" {
  play(() => {
    town = Department()
    names: List<Name> = [
      "Engine 11", "Engine 1-1", "Engine 1.", "José O’Neil", "Jose O’Neil", "李 明", "李 朋",
      "Ann ",
    ]
    for name in names {
      _ = town.olga.send(Server.stations.add(name))
      _ = town.olga.send(Server.vehicles.add(town.harbor, Details { name, kind: :engine }))
      current = town.ann.send(Server.account.my_name())
      _ = town.olga.send(Server.people.rename(town.ann_id, Edit.of(current, name)))
    }

    _ = town.olga.send(Server.stations.rename(town.hilltop, Edit.of("Hilltop", "Hill Top")))
  })
}

test "the crew picker gives the address of just those whose names read the same" (
  disguises: Disguises,
) with test_tabs {
  set_time_limit(2m)
  play_with_old_data(() => {
    (olga, _) = invited("olga", :officer)
    _ = olga.send(Server.stations.add("Harbor"))
    olga.send(Server.people.invite("Bo Diaz", "first@example.com", :firefighter))
    _ = invited_namesake(olga, "second", disguised("Bo Diaz", disguises))
    tab = olga.open_tab("/roster")
    tab.click("Add a crew to Harbor")
    tab.press_in(css("#crew"), "down")
    expect tab.texts(css("[role=option]")).map(label => Text(label.cut('(').1 else ""))
      == ["", "", "first@example.com)", "second@example.com)", ""]
  })
}
