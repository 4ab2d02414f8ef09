// Acknowledging a briefing.
import calls
import server/backend { Tx, User }
import ../share/postings { Posting, acknowledging_opens }
import ../share/vocabulary { Receipt, Subject }
import ./promises
import ./riding
import ./state { State }

// A briefing as it was on its reader's screen. `ridden_id` is the vehicle that it was about.
pub data Reading { shift_id: Text, posting: Posting, ridden_id: Text?, receipts: List<Receipt> }

// This marks what the page says that it showed, and never looks at the briefing as it is by now.
// So it succeeds even if a colleague has just posted something, which stays unread.
export mutation acknowledge(user: User, edit db: State, edit tx: Tx, reading: Reading) {
  // Nothing that has been posted since can get an honest acknowledgment refused.
  claim succeeds == is_valid(old db, user.id, reading, old tx.now)

  // The shift is then acknowledged as of now, and no other is. Stet gives a mutation's `user` and
  // `tx` the same id, though a proof doesn't know that.
  claim if succeeds and user.id == tx.user_id {
    promises.acknowledged_at(db, reading.shift_id) == tx.now
  }

  claim every id: Text {
    id == reading.shift_id
      or promises.acknowledged_at(db, id) == promises.acknowledged_at(old db, id)
  }

  // An entry is then read just if it was before, or if the caller has sent a receipt for it.
  claim every person_id: Text {
    every problem_id: Text {
      every i: Size {
        is_signed_for = succeeds and person_id == tx.user_id and any receipt in reading.receipts {
          receipt.problem_id == problem_id and i < receipt.entries
        }

        (i < db.saved_count(person_id, problem_id))
          == (i < (old db).saved_count(person_id, problem_id) or is_signed_for)
      }
    }
  }

  posting = db.shift_to_acknowledge(user, reading.shift_id).posting
  if not posting.has_same_briefing(reading.posting) {
    fail calls.invalid("An officer has changed this shift, so read its briefing again.")
  }

  if posting.ends <= tx.now {
    fail calls.invalid("That shift is over, so it's too late to acknowledge its briefing.")
  }

  if tx.now < posting.starts - acknowledging_opens {
    fail calls.invalid("You can acknowledge a briefing from 12 hours before its shift.")
  }

  ridden_id = riding.last_ridden(db.service, posting)
  if ridden_id != reading.ridden_id {
    fail calls.invalid("Your vehicle has changed, so read your briefing again.")
  }

  subjects = riding.subjects(db.service, posting)
  for receipt in reading.receipts { check_receipt(db, subjects, receipt) }
  db.acknowledge(tx, reading.shift_id, posting, ridden_id, reading.receipts)
}

spec fn is_valid(db: State, user_id: Str, reading: Reading, now: Moment) -> Bool {
  db.shifts.row(reading.shift_id) is some(shift)
    and shift.person_id == user_id
    and promises.differ_only_in_end(shift.posting, reading.posting)
    and reading.ridden_id == promises.last_ridden(db.service, shift.posting)
    and promises.is_due(shift.posting, now)
    and every receipt in reading.receipts {
      db.problems.row(receipt.problem_id) is some(problem)
        and promises.is_with(db.service, shift.posting, problem.subject)
        and receipt.entries <= problem.entries.size
    }
}

// Keeps anyone from signing in advance for what hasn't been written yet.
fn check_receipt(db: State, subjects: [Subject], receipt: Receipt) {
  // `get` would copy the problem's whole history for each receipt, while every other save waits.
  is_in_log = db.problems.read(receipt.problem_id, problem => {
    subjects.has(problem.subject) and receipt.entries <= problem.entries.size
  })

  if is_in_log != true {
    fail calls.invalid("That isn't what this briefing says. Reload it, and try again.")
  }
}
