// The icons and badges that mean the same on every screen.
import icons { Icon }
import ../../share/status { Status }
import ../../share/vocabulary { Urgency, VehicleKind }

// Draws a vehicle of this kind, or a station if there's none.
pub view SubjectIcon(kind: VehicleKind?) {
  <Icon
    name={match kind {
      none => icons.warehouse
      some(:engine) => icons.truck
      some(:ladder) => icons.waves_ladder
      some(:rescue) => icons.life_buoy
      some(:tanker) => icons.droplets
      some(:ambulance) => icons.ambulance
      some(:support) => icons.car
    }}
  />
}

pub view UrgencyBadge(urgency: Urgency) {
  <span class="badge" class.danger={urgency is :safety} class.warning={urgency is :important}>
    if urgency is :safety { <Icon name={icons.triangle_alert}/> }
    {urgency.label}
  </span>
}

pub view DisabledBadge() { <span class="badge danger disabled-mark">"Disabled"</span> }

pub view StatusBadge(status: Status, unread: Int) {
  <span
    class="badge progress"
    class.danger={status is :missing}
    class.warning={status is :behind}
    class.success={status is :done}
  >
    if status is :behind { "{unread} unread" } else { {status.label} }
  </span>
}
