// The officers' view of who has read their briefing.
import fields
import extra/data_table
import ../../share/status { Status }
import ../../src/roll_call { Row }
import ../../src/roster { Shift }
import ../../src/stations
import ./layout { Shell }
import ./rides
import ./symbols { DisabledBadge, StatusBadge }
import ./times

// The station is kept in the address, so that an officer can bookmark their own.
view RollCallScreen(edit station: Text = "") at "/roll-call" in Shell {
  live roll = await Server.roll_call.current()
  live disabled_ids = await Server.roll_call.disabled_ids()
  live all_stations = await Server.stations.list()
  live due = @roll.due.filter(row => is_at(row.shift, @station))
  live on_duty = @due.filter(row => row.has_started)
  live missed = @roll.missed.filter(shift => is_at(shift, @station))

  <title>"Roll call"</title>
  <header>
    <hgroup><h1>"Roll call"</h1><p>"Who has read their briefing, and who hasn't."</p></hgroup>
    <select class="station-choice" aria-label="Station" value={edit @station}>
      <option value="">"All stations"</option>
      for choice in @all_stations { <option value={choice.id}>{choice.name}</option> }
    </select>
  </header>
  <section id="on-duty" class="roll">
    <h2>"On duty now"</h2>
    <dl class="stats">
      for wanted in [Status.missing, Status.behind, Status.done] {
        <div class="tile-{wanted.name}">
          <dt>{wanted.label}</dt><dd>"{@on_duty.count(row => row.status == wanted)}"</dd>
        </div>
      }
    </dl>
    <RollTable
      rows={@on_duty}
      disabled_ids={@disabled_ids}
      label="On duty now"
      empty="Nobody is on duty."
    />
  </section>
  <section id="starting" class="roll">
    <h2>"Starting within 12 hours"</h2>
    <RollTable
      rows={@due.filter(row => not row.has_started)}
      disabled_ids={@disabled_ids}
      label="Starting soon"
      empty="Nobody is about to start."
    />
  </section>
  if not @missed.is_empty() {
    <MissedShifts shifts={@missed} disabled_ids={@disabled_ids}/>
  }
}

fn is_at(shift: Shift, station_id: Str) -> Bool {
  station_id.is_empty() or shift.posting.station_id == station_id
}

// What the table sorts a row by. The status is its rank as text, so that it isn't laid out as a
// number.
data Line { id: Text, person: Text, station: Text, vehicle: Text, starts: Moment, status: Text }

Line is fields.Fields

fn line_for(row: Row) -> Line {
  Shift { id, person, station, posting, .. } = row.shift
  Line {
    id,
    person,
    station,
    vehicle: rides.label(row.shift),
    starts: posting.starts,
    status: "{Int(row.status)}",
  }
}

view RollTable(rows: List<Row>, disabled_ids: List<Text>, label: Str, empty: Str) {
  live columns = [
    data_table.column("person", "Name", width: 300),
    data_table.column("status", "Briefing", width: 250),
    data_table.column("station", "Working at"),
    data_table.column("vehicle", "Vehicle"),
    data_table.column("starts", "Shift"),
  ]
  live table = data_table.table(rows.map(line_for), line => line.id, @columns)

  if rows.is_empty() {
    <p class="nothing">{empty}</p>
  } else {
    <data_table.Table table={@table} label={label}>
      view cell(line, field) {
        row = rows.first_where(it => it.shift.id == line.id) else return
        match field {
          "person" => <PersonCell row={row} is_disabled={disabled_ids.has(row.shift.id)}/>
          "status" => <StatusCell row={row}/>
          "starts" => "{times.hours(row.shift.posting)}"
          else => "{@table.cell_text(line, field)}"
        }
      }
    </data_table.Table>
    if @table.page_count > 1 { <data_table.Footer table={@table}/> }
  }
}

view PersonCell(row: Row, is_disabled: Bool) {
  <span class="cell">
    <a href="/briefings/{row.shift.id}">{row.shift.person}</a>
    if is_disabled { <DisabledBadge/> }
    if row.is_first_time { <span class="badge">"First time"</span> }
  </span>
}

view StatusCell(row: Row) {
  <span class="cell">
    <StatusBadge status={row.status} unread={row.unread}/>
    if row.unread_safety > 0 {
      <small class="danger">"{row.unread_safety} safety"</small>
    } else if row.status is :done and row.acknowledged_at is some(at) {
      <small class="muted">{times.day_and_time(at)}</small>
    }
  </span>
}

view MissedShifts(shifts: List<Shift>, disabled_ids: List<Text>) {
  <section id="missed" class="roll">
    <h2>"Ended in the last day without an acknowledgment"</h2>
    <ul class="list">
      for shift in shifts {
        <li>
          <div>
            <div class="cell">
              <span>{shift.person}</span>
              if disabled_ids.has(shift.id) { <DisabledBadge/> }
            </div>
            <small>"{rides.label(shift)} at {shift.station}, {times.hours(shift.posting)}"</small>
          </div>
        </li>
      }
    </ul>
  </section>
}
