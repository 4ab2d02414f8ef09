// Who works where, a day at a time.
import calls
import icons { Icon }
import locale
import time
import ../../src/account
import ../../src/roster { Shift }
import ../../src/stations { Station }
import ./layout { Shell }
import ./roster_cards { StationRoster }
import ./shift_forms { EditShiftDialog, NewCrewDialog }
import ./times

type RosterForm = new_crew(Station, time.Date) | change(Shift)

view RosterScreen(day: time.Date? = none) at "/roster" in Shell {
  live all_stations = await Server.stations.list()
  live is_officer = await Server.account.is_officer()
  var today = times.day_of(Clock.now())
  live chosen = day else @today
  live midnight = times.at_hour(@chosen, 0)
  live next_midnight = times.days_later(@midnight, 1)
  live shifts = Server.roster.between(@midnight, @next_midnight)
  live disabled_ids = Server.roster.disabled_between(@midnight, @next_midnight)

  // The cards and their rows come and go, and would take a form of their own with them.
  var open_form: RosterForm? = none

  // A station's screen may stay open overnight. It waits for a form to close, so that a shift
  // that's being changed stays among those that it follows.
  task follow_date {
    run while @open_form is none

    loop {
      @today = times.day_of(Clock.now())
      await sleep(1m)
    }
  }

  <title>"Roster"</title>
  <header>
    <hgroup><h1>"Roster"</h1><p>{locale.date(@chosen, :full)}</p></hgroup>
    if @chosen != @today { <a class="button" href="/roster">"Today"</a> }
  </header>
  <WeekStrip chosen={@chosen} today={@today}/>
  if @all_stations.is_empty() {
    <p class="empty">"The roster starts once an officer has added a station."</p>
  }
  if @shifts is some(shifts) and @disabled_ids is some(disabled_ids) {
    <div class="station-grid">
      for station in @all_stations {
        <StationRoster
          station={station}
          shifts={shifts.filter(shift => shift.posting.station_id == station.id)}
          is_officer={@is_officer}
          disabled_ids={disabled_ids}
          on.add={@open_form = :new_crew(station, @chosen)}
          on.change={@open_form = :change(value)}
        />
      }
    </div>
  }
  if @open_form is some(:new_crew(station, start_day)) {
    <NewCrewDialog station={station} day={start_day} on.close={@open_form = none}/>
  } else if @open_form is some(:change(opened)) {
    // If a colleague has taken it off this day, the form stays, and saving says what's wrong.
    latest = (@shifts else []).first_where(shift => shift.id == opened.id) else opened
    <EditShiftDialog shift={latest} on.close={@open_form = none}/>
  }
}

view WeekStrip(chosen: time.Date, today: time.Date) {
  <nav class="week" aria-label="Days">
    if chosen.plus_days(-7) is some(earlier) {
      <a href="/roster?day={earlier}" aria-label="Previous week">
        <Icon name={icons.chevron_left}/>
      </a>
    }
    for offset in 0..7 {
      day = chosen.monday().plus_days(offset) else continue
      <a
        href="/roster?day={day}"
        class.today={day == today}
        aria-label={locale.date(day, :full)}
        aria-current={if day == chosen { "date" }}
      >
        <small>{locale.date(day, :short_weekday)}</small>
        <strong>"{day.day}"</strong>
      </a>
    }
    if chosen.plus_days(7) is some(later) {
      <a href="/roster?day={later}" aria-label="Next week"><Icon name={icons.chevron_right}/></a>
    }
  </nav>
}
