// Who may see and do what. Queries and mutations get their rows from these functions, and don't
// test the caller themselves. An export that's only for officers takes `Staff`.
part of state

// ## What the whole department shares

pub fn State.station(self, id: Str) -> Station {
  @stations.get(id) else fail calls.not_found("There's no such station.")
}

pub fn State.vehicle(self, id: Str) -> Vehicle {
  @vehicles.get(id) else fail calls.not_found("There's no such vehicle.")
}

pub fn State.problem(self, id: Str) -> Problem {
  @problems.get(id) else fail calls.not_found("There's no such problem.")
}

pub fn State.shift(self, id: Str) -> Shift {
  @shifts.get(id) else fail calls.not_found("That shift is no longer on the roster.")
}
