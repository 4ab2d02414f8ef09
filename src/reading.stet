// What each person has read and acknowledged. Those tables are private to this module, and looking
// in them takes a ReadingPass.
part of state

// These two let other modules' claims speak of the tables. No code that runs can call them.
pub spec fn State.saved_count(self, person_id: Str, problem_id: Str) -> Int {
  @entries_seen.row((person_id, problem_id)) else 0
}

pub spec fn State.saved_acknowledgment(self, person_id: Str, shift_id: Str) -> Acknowledgment? {
  @acknowledgments.row((person_id, shift_id))
}

fn State.entries_read(self, person_id: Str, problem_id: Str) -> Size {
  claim result == @saved_count(person_id, problem_id)

  @entries_seen.get((person_id, problem_id)) else 0
}

// Returns the ids of the problems in which they've acknowledged any entry.
pub fn State.problems_read(self, pass: ReadingPass) -> List<Text> {
  claim every id: Text { result.has(id) == (@saved_count(pass.person_id, id) > 0) }
  claim result.strictly_sorted((a, b) => a < b)

  ids = @entries_seen.keys_in(:under(pass.person_id)).map(((_, id)) => id)
  prove every j in 0..ids.size {
    every i in 0..j { ids[i] < ids[j] }
  }

  // No row holds 0, but a proof can't assume that.
  ids.filter(id => @entries_read(pass.person_id, id) > 0)
}

// For privacy.stet: what others have read changes neither that list nor its order.
pub proof fn same_problems_read(one: State, other: State, pass: ReadingPass) {
  require promises.have_read_alike(one, other, pass.person_id)
  claim identical(one.problems_read(pass), other.problems_read(pass))

  same_members_sorted(one.problems_read(pass), other.problems_read(pass), (a, b) => a < b)
}

// Says of each of a problem's entries whether it's unread. Someone's own never are.
pub fn State.unread_entries(
  self,
  pass: ReadingPass,
  problem_id: Str,
  problem: Problem,
) -> List<Bool> {
  claim result.size == problem.entries.size
  claim every i, entry in problem.entries {
    result[i]
      == (i >= @entries_read(pass.person_id, problem_id) and entry.author_id != pass.person_id)
  }

  count = @entries_read(pass.person_id, problem_id)
  List.filled_by(
    problem.entries.size,
    i => i >= count and problem.entries[i].author_id != pass.person_id,
  )
}

// Returns when they last acknowledged this shift's briefing, unless it has become another since.
pub fn State.acknowledged_at(self, pass: ReadingPass, shift_id: Str) -> Moment? {
  claim if @shifts.row(shift_id)?.person_id == pass.person_id {
    result == promises.acknowledged_at(self, shift_id)
  }

  (saved, shift) = (try @acknowledgments.get((pass.person_id, shift_id)), try @shifts.get(shift_id))
  is_same_ride = saved.ridden_id() == riding.last_ridden(@service, shift.posting)
  if saved.posting.has_same_briefing(shift.posting) and is_same_ride { saved.at } else { none }
}

pub fn State.acknowledge(
  edit self,
  tx: saved_state.Tx,
  shift_id: Str,
  posting: Posting,
  ridden_id: Text?,
  shown: [Receipt],
) {
  // All that was on their screen is read.
  claim every receipt in shown {
    @entries_read(tx.user_id, receipt.problem_id) >= receipt.entries
  }

  // Nothing else is, for them or for anyone else, and nothing that was read becomes unread.
  claim every person_id: Text {
    every problem_id: Text {
      count = @entries_read(person_id, problem_id)
      count == old @entries_read(person_id, problem_id)
        or (person_id == tx.user_id
          and count > old @entries_read(person_id, problem_id)
          and any receipt in shown {
            receipt.problem_id == problem_id and receipt.entries == count
          })
    }
  }

  claim @saved_acknowledgment(tx.user_id, shift_id) is some(saved)
    and saved.posting == posting
    and saved.at == tx.now
    and promises.vehicle_signed_for(saved) == ridden_id
  claim @acknowledgments.differs_only_at(old @acknowledgments, (tx.user_id, shift_id))

  swap: Swap? = if ridden_id == posting.vehicle_id { none } else { Swap { stand_in_id: ridden_id } }
  @acknowledgments.put((tx.user_id, shift_id), Acknowledgment { posting, at: tx.now, swap })
  for receipt in shown {
    if receipt.entries > @entries_read(tx.user_id, receipt.problem_id) {
      @entries_seen.put((tx.user_id, receipt.problem_id), receipt.entries)
    }
  }
}

// Its acknowledgment goes with it, but what its person has read stays read.
pub fn State.remove_shift(edit self, id: Str) {
  shift = @shifts.get(id) else return
  @acknowledgments.remove((shift.person_id, id))
  @shifts.remove(id)
}
