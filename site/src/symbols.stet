// The icons and badges that mean the same on every screen.
import icons { Icon }
import ../../share/status { Status }
import ../../share/vocabulary { Urgency, VehicleKind }

// Draws a vehicle of this kind, or a station if there's none.
pub view SubjectIcon(kind: VehicleKind?) {
  match kind {
    none => <Icon name={icons.warehouse}/>
    some(:engine) => <Icon name={icons.truck}/>
    some(:ladder) => <LadderTruckIcon/>
    some(:rescue) => <Icon name={icons.life_buoy}/>
    some(:tanker) => <Icon name={icons.droplets}/>
    some(:ambulance) => <Icon name={icons.ambulance}/>
    some(:support) => <Icon name={icons.car}/>
  }
}

// The only ladder among Stet's icons is a swimming pool's.
view LadderTruckIcon() {
  <svg
    class="glyph ladder-truck"
    viewBox="0 0 24 24"
    width="24"
    height="24"
    fill="none"
    stroke="currentColor"
    stroke-width="2"
    stroke-linecap="round"
    stroke-linejoin="round"
    aria-hidden="true"
  >
    <path d="M5 20H2v-6h17l3 3v3h-3M9 20h6M5 14v-3"/>
    <circle cx="7" cy="20" r="2"/>
    <circle cx="17" cy="20" r="2"/>
    <path d="M2 7.5 20 1.5M3.5 11.5l18-6M6 6.2l1.4 4M11 4.5l1.4 4M16 2.8l1.4 4" stroke-width="1.5"/>
  </svg>
}

pub view UrgencyBadge(urgency: Urgency) {
  <span class="badge" class.danger={urgency is :safety} class.warning={urgency is :important}>
    if urgency is :safety { <Icon name={icons.triangle_alert}/> }
    {urgency.label}
  </span>
}

pub view DisabledBadge() { <span class="badge danger disabled-mark">"Disabled"</span> }

pub view StatusBadge(status: Status, unread: Int) {
  <span
    class="badge progress"
    class.danger={status is :missing}
    class.warning={status is :behind}
    class.success={status is :done}
  >
    if status is :behind { "{unread} unread" } else { {status.label} }
  </span>
}
