// The small types that the server and the page both use. A form shows the message that follows
// each `where`.

pub type Name = Text
  where not it.is_blank() and it.char_count() <= 60, "Enter a name of up to 60 characters."

pub table VehicleKind | label: Str {
  engine              | "Engine"
  ladder              | "Ladder"
  rescue              | "Rescue"
  tanker              | "Tanker"
  ambulance           | "Ambulance"
  support             | "Command or support"
}
