// Who may see and do what. Queries and mutations look up a row by these functions, and don't
// test the caller themselves. An export that's only for officers takes `Staff`.
part of state

// ## What the whole department shares

pub fn State.station(self, id: Str) -> Station {
  @stations.get(id) else fail calls.not_found("There's no such station.")
}

pub fn State.vehicle(self, id: Str) -> Vehicle {
  @vehicles.get(id) else fail calls.not_found("There's no such vehicle.")
}

pub fn State.problem(self, id: Str) -> Problem {
  @problems.get(id) else fail calls.not_found("There's no such problem.")
}

pub fn State.shift(self, id: Str) -> Shift {
  @shifts.get(id) else fail calls.not_found("That shift is no longer on the roster.")
}

// ## People

// Takes the ranks of the caller and of the person who would be renamed, who may be the same.
pub fn may_rename(rank: Int, their_rank: Int) -> Bool {
  rank >= Role.admin.rank() or their_rank < Role.officer.rank() <= rank
}

pub fn State.name_to_change(self, tx: saved_state.Tx, id: Str) -> UserName {
  member = tx.members.get(id) else fail calls.not_found("There's no such person.")
  if not may_rename(tx.role, member.role) {
    fail calls.forbidden("Only an admin can rename an officer or an admin.")
  }

  @names.get(id) else panic("every account has a name")
}

// Returns the ids of those whom this user may know to be disabled.
pub fn disabled_among(user: User, everyone: [members.Member]) -> List<Text> {
  claim every id: Text {
    result.has(id)
      == (user.role >= Role.officer.rank()
        and any member in everyone { member.id == id and member.disabled })
  }

  if user.role < Role.officer.rank() { return [] }
  everyone.filter(member => member.disabled).map(member => member.id)
}

// ## Briefings

// Permission to see one person's briefings, and what they've read and acknowledged. Only this
// module can make one, so a query can't skip the check.
pub check ReadingPass { pub readonly person_id: Text }

pub fn reading_pass(user: User, person_id: Str) -> ReadingPass {
  claim succeeds == (user.id == person_id or user.role >= Role.officer.rank())
  claim if succeeds { result.person_id == person_id }

  if user.id != person_id and user.role < Role.officer.rank() {
    fail calls.forbidden("That's someone else's briefing.")
  }

  ReadingPass { person_id }
}

pub fn State.shift_to_acknowledge(self, user: User, id: Str) -> Shift {
  shift = @shift(id)
  if shift.person_id != user.id {
    fail calls.forbidden("You can only acknowledge your own briefing.")
  }

  shift
}
