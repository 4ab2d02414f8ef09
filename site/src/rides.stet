// What every screen calls the vehicle that someone rides.
import ../../src/roster { Ride, Shift }

// This names what they ride now, or will, or rode last.
pub fn label(shift: Shift) -> Text { label_during(shift, shift.ride) }

pub fn label_during(shift: Shift, ride: Ride) -> Text {
  rostered = shift.vehicle else return "Station duties"
  ridden = ride.vehicle else return "Out of service"
  if ride.vehicle_id == shift.posting.vehicle_id { rostered } else { "{ridden} for {rostered}" }
}
