// The small types that the server and the page both use. A form shows the message that follows
// each `where`.

pub type Name = Text
  where not it.is_blank() and it.char_count() <= 60, "Enter a name of up to 60 characters."

pub table VehicleKind | label: Str {
  engine              | "Engine"
  ladder              | "Ladder"
  rescue              | "Rescue"
  tanker              | "Tanker"
  ambulance           | "Ambulance"
  support             | "Command or support"
}

// Why a vehicle is out of service.
pub type Reason = Text
  where not it.is_blank() and it.char_count() <= 120, "Give a reason of up to 120 characters."

// What a problem is with, by its id.
pub type Subject = station(Text) | vehicle(Text)

// No station has the same id as a vehicle.
pub fn Subject.id(self) -> Text {
  match self {
    :station(id) | :vehicle(id) => id
  }
}

// These are in the order that problems are listed.
pub table Urgency | label: Str  | hint: Str {
  safety          | "Safety"    | "Could hurt someone, or stop a response"
  important       | "Important" | "Changes how the crew works"
  minor           | "Minor"     | "Good to know"
}

pub type Title = Text
  where not it.is_blank() and it.char_count() <= 120, "Say what's wrong, in up to 120 characters."

// The part of a problem that can be edited.
pub data Heading { title: Title, urgency: Urgency }

// An edit holds the whole heading as it left it, even if it changed only one part.
pub type EntryKind = reported | updated | fixed | reopened | edited(Heading)

pub type Remark = Text where it.char_count() <= 2_000, "Keep it to 2,000 characters."

// The parts of a briefing, in order.
pub table Section | title: Str {
  new             | "New"
  standing        | "Still stands"
  fixed           | "Fixed meanwhile"
}

// Says that a problem was on someone's screen, with this many of its entries.
pub data Receipt { problem_id: Text, entries: Size }
