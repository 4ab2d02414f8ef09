// Acknowledging a briefing.
import calls
import server/backend { Tx, User }
import ../share/postings { Posting, acknowledging_opens }
import ../share/vocabulary { Receipt }
import ./state { State }

// A briefing as it was on its reader's screen.
pub data Reading { shift_id: Text, posting: Posting, receipts: List<Receipt> }

// This marks what the page says that it showed, and never looks at the briefing as it is by now.
// So it succeeds even if a colleague has just posted something, which stays unread.
export mutation acknowledge(user: User, edit db: State, edit tx: Tx, reading: Reading) {
  posting = db.shift_to_acknowledge(user, reading.shift_id).posting
  if not posting.has_same_briefing(reading.posting) {
    fail calls.invalid("An officer has changed this shift, so read its briefing again.")
  }

  if posting.ends <= tx.now {
    fail calls.invalid("That shift is over, so it's too late to acknowledge its briefing.")
  }

  if tx.now < posting.starts - acknowledging_opens {
    fail calls.invalid("You can acknowledge a briefing from 12 hours before its shift.")
  }

  for receipt in reading.receipts { check_receipt(db, posting, receipt) }
  db.acknowledge(tx, reading.shift_id, posting, reading.receipts)
}

// Keeps anyone from signing in advance for what hasn't been written yet.
fn check_receipt(db: State, posting: Posting, receipt: Receipt) {
  problem = db.problem(receipt.problem_id)
  if not posting.involves(problem.subject) or receipt.entries > problem.entries.size {
    fail calls.invalid("That isn't what this briefing says. Reload it, and try again.")
  }
}
