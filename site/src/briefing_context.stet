// What a briefing shows around its problems.
import avatar { Avatar }
import locale
import ../../src/briefings { Briefing, Place }
import ../../src/roster { Shift }
import ./report_button { ReportButton }
import ./rides
import ./symbols { SubjectIcon }
import ./times

pub view OutageNotice(briefing: Briefing) {
  reason = briefing.outage_reason else return
  (some(id), some(name)) = (briefing.shift.posting.vehicle_id, briefing.shift.vehicle) else return

  <div id="outage" class="service out">
    <p class="standing">
      <strong><a href="/vehicles/{id}">{name}</a> " is out of service: {reason}"</strong>
      <span>
        if briefing.shift.ride.vehicle is some(stand_in) {
          "{stand_in} is standing in, so this briefing has its problems."
        } else {
          "It has no stand-in, so this briefing has only the station's problems."
        }
      </span>
    </p>
  </div>
}

pub view PlaceCard(place: Place, shift: Shift) {
  <div class="card place" class.unfamiliar={place.last_worked is none}>
    <SubjectIcon kind={place.vehicle?.details.kind}/>
    match place.subject {
      :station(id) => <a href="/stations/{id}">{place.name}</a>
      :vehicle(id) => <a href="/vehicles/{id}">{place.name}</a>
    }
    <ReportButton class="small" subject={place.subject} subject_name={place.name}/>
    <p>{familiarity(place, shift)}</p>
    if whereabouts(place, shift) is some(text) { <p>{text}</p> }
  </div>
}

fn familiarity(place: Place, shift: Shift) -> Text {
  here = if place.vehicle is none { "here" } else { "on it" }
  last = place.last_worked else return "First shift {here}"
  if last.is_under_way { return "Working {here} now" }
  elsewhere = if last.station == shift.station { "" } else { ", at {last.station}" }
  until = if last.was_cut_short { ", until {locale.moment_time(last.ends)}" } else { "" }
  "Last worked {here} {locale.moment_date(last.ends)}{until}{elsewhere}"
}

// Says if a vehicle is on loan, or has changed stations since the reader was last on it.
fn whereabouts(place: Place, shift: Shift) -> Text? {
  vehicle = try place.vehicle
  if vehicle.station_id != shift.posting.station_id { return "On loan from {vehicle.station}" }
  (move, last) = (try vehicle.last_move, try place.last_worked)
  if move.at < last.ends { return none }
  "Moved here from {move.from_station} on {locale.moment_date(move.at)}"
}

pub view Colleagues(shifts: List<Shift>) {
  <div id="colleagues">
    <h2 class="eyebrow">"Also on this shift"</h2>
    if shifts.is_empty() { <p class="muted">"Nobody else is on the roster."</p> }
    <ul class="list">
      for shift in shifts {
        <li>
          <Avatar name={shift.person}/>
          <div><span>{shift.person}</span><small>{rides.label(shift)}</small></div>
        </li>
      }
    </ul>
  </div>
}

pub view UpcomingShifts(shifts: List<Shift>, current_id: Str) {
  others = shifts.filter(shift => shift.id != current_id)

  if others.is_empty() { return }
  <div id="upcoming">
    <h2 class="eyebrow">"Other shifts"</h2>
    <ul class="list">
      for shift in others {
        <li>
          <div>
            <a href="/briefings/{shift.id}">{times.short_day(shift.posting.starts)}</a>
            <small>"{rides.label(shift)} at {shift.station}"</small>
          </div>
        </li>
      }
    </ul>
  </div>
}
