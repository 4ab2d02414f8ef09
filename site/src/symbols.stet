// The icons and badges that mean the same on every screen.
import icons { Icon }
import ../../share/vocabulary { VehicleKind }

// Draws a vehicle of this kind, or a station if there's none.
pub view SubjectIcon(kind: VehicleKind?) {
  <Icon
    name={match kind {
      none => icons.warehouse
      some(:engine) => icons.truck
      some(:ladder) => icons.waves_ladder
      some(:rescue) => icons.life_buoy
      some(:tanker) => icons.droplets
      some(:ambulance) => icons.ambulance
      some(:support) => icons.car
    }}
  />
}
