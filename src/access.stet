// Who may see and do what. Queries and mutations get their rows from these functions, and don't
// test the caller themselves. An export that's only for officers takes `Staff`.
part of state

// ## What the whole department shares

pub fn State.station(self, id: Str) -> Station {
  @stations.get(id) else fail calls.not_found("There's no such station.")
}

pub fn State.vehicle(self, id: Str) -> Vehicle {
  @vehicles.get(id) else fail calls.not_found("There's no such vehicle.")
}

pub fn State.problem(self, id: Str) -> Problem {
  @problems.get(id) else fail calls.not_found("There's no such problem.")
}

pub fn State.shift(self, id: Str) -> Shift {
  @shifts.get(id) else fail calls.not_found("That shift is no longer on the roster.")
}

// ## Briefings

fn may_follow(user: User, person_id: Str) -> Bool {
  claim if user.role < Role.officer.rank() { result == (user.id == person_id) }

  user.id == person_id or user.role >= Role.officer.rank()
}

// Returns the shift if `user` may read its briefing.
pub fn State.shift_to_brief(self, user: User, id: Str) -> Shift {
  shift = @shift(id)
  if not may_follow(user, shift.person_id) {
    fail calls.forbidden("That's someone else's briefing.")
  }

  shift
}
