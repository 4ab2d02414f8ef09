// What every screen calls the vehicle that someone rides.
import ../../src/roster { Shift, Stretch }

// This names what they ride now, or will, or rode last.
pub fn label(shift: Shift) -> Text { label_during(shift, shift.ride) }

pub fn label_during(shift: Shift, stretch: Stretch) -> Text {
  rostered = shift.vehicle else return "Station duties"
  ridden = stretch.vehicle else return "Out of service"
  if stretch.vehicle_id == shift.posting.vehicle_id { rostered } else { "{ridden} for {rostered}" }
}
