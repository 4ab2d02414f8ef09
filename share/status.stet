// How far someone has got with a briefing.

// These are in the order that an officer should look at them.
pub table Status | label: Str {
  missing        | "Not acknowledged"
  behind         | "Has unread notes"
  done           | "Acknowledged"
  not_due        | "Not due yet"
}

pub fn status_of(is_due: Bool, is_acknowledged: Bool, unread: Size) -> Status {
  claim (result == :done) == (is_acknowledged and unread == 0)

  if is_acknowledged {
    if unread > 0 { :behind } else { :done }
  } else {
    if is_due { :missing } else { :not_due }
  }
}
