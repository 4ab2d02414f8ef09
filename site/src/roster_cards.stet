// One station's crews for a day.
import avatar { Avatar }
import calls
import icons { Icon }
import widgets/dialog
import widgets/menus
import ../../src/roster { Shift }
import ../../src/stations { Station }
import ./rides
import ./symbols { DisabledBadge, SubjectIcon }
import ./times

pub view StationRoster(
  station: Station,
  shifts: List<Shift>,
  is_officer: Bool,
  disabled_ids: List<Text>,
  on.add,
  on.change: Shift,
) {
  <article class="card station">
    <div class="log-link">
      <SubjectIcon kind={none}/>
      <h2><a href="/stations/{station.id}">{station.name}</a></h2>
    </div>
    for crew in crews(shifts) key crew_key(crew[0]) {
      <div class="crew">
        <h3>{rides.label(crew[0])}</h3>
        <small class="muted">{times.hours(crew[0].posting)}</small>
        <Rides shift={crew[0]}/>
        <ul>
          for shift in crew {
            <CrewMember
              shift={shift}
              is_officer={is_officer}
              is_disabled={disabled_ids.has(shift.id)}
              on.change={on.change(shift)}
            />
          }
        </ul>
      </div>
    }
    if shifts.is_empty() { <p class="muted">"Nobody is on the roster."</p> }
    if is_officer {
      <button class="ghost small" aria-label="Add a crew to {station.name}" on.click={on.add()}>
        <Icon name={icons.plus}/>"Add a crew"
      </button>
    }
  </article>
}

// Says what the crew's heading leaves out.
view Rides(shift: Shift) {
  if shift.ride.vehicle is none and shift.vehicle is some(rostered) {
    <p class="rostered muted">"Rostered on {rostered}"</p>
  }
  if shift.earlier_rides.is_empty() { return }
  <dl class="rides">
    for ride in shift.earlier_rides + [shift.ride] key ride.starts {
      <div>
        <dt>{rides.label_during(shift, ride)}</dt>
        <dd>{times.span(ride.starts, ride.ends)}</dd>
      </div>
    }
  </dl>
}

// A crew is the people who share a vehicle and the same hours.
fn crew_key(shift: Shift) -> Text {
  "{shift.posting.starts} {shift.posting.ends} {shift.posting.vehicle_id else ""}"
}

fn crews(shifts: [Shift]) -> List<List<Shift>> {
  var found = Map<Text, List<Shift>>()
  for shift in shifts { found.get_or_insert(crew_key(shift), []).push(shift) }
  found.values()
}

view CrewMember(shift: Shift, is_officer: Bool, is_disabled: Bool, on.change) {
  // This is for a button with no form, so it needn't be `stopping_once`. stopping.stet says why.
  live decision = calls.deciding_on(shift)

  fn remove(with_repeats: Bool) {
    which = if with_repeats { "{shift.later_repeats + 1} shifts" } else { "this shift" }
    question = "Take {shift.person} off {which}?"
    if await dialog.confirm(question, accept: "Remove", is_destructive: true) {
      await Server.roster.remove(@decision.seen, with_repeats)
    }
  }

  <li>
    <Avatar name={shift.person}/>
    <span class="person">{shift.person}</span>
    if is_disabled { <DisabledBadge/> }
    if is_officer {
      <menus.Menu class="ghost icon small" aria-label="Options for {shift.person}">
        view label() { <Icon name={icons.ellipsis}/> }
        <menus.MenuItem on.click={on.change()}>"Change this shift"</menus.MenuItem>
        <menus.MenuItem on.click={await remove(false)}>"Remove this shift"</menus.MenuItem>
        if shift.later_repeats > 0 {
          <menus.MenuItem on.click={await remove(true)}>
            "Remove this and its repeats"
          </menus.MenuItem>
        }
      </menus.Menu>
    }
  </li>
}
