// What the page signs for, and what has arrived since. sign_off.stet draws it.
import ../../share/postings { Posting }
import ../../share/vocabulary { Receipt }
import ../../src/acknowledgments { Reading }
import ../../src/briefings { Briefing, Item }

pub fn reading_of(briefing: Briefing) -> Reading {
  claim result.shift_id == briefing.shift.id and result.posting == briefing.shift.posting
  claim result.ridden_id == briefing.shift.ride.vehicle_id

  // It signs for each entry of this briefing, and for no other.
  claim every problem_id: Text {
    every i: Size {
      signs_for(result, problem_id, i) == any item in briefing.items {
        item.problem.id == problem_id and i < item.problem.entries.size
      }
    }
  }

  receipts = briefing.items.map(item => Receipt {
    problem_id: item.problem.id,
    entries: item.problem.entries.size,
  })

  shift = briefing.shift
  Reading { shift_id: shift.id, posting: shift.posting, ridden_id: shift.ride.vehicle_id, receipts }
}

spec fn signs_for(reading: Reading, problem_id: Str, position: Int) -> Bool {
  any receipt in reading.receipts {
    receipt.problem_id == problem_id and position < receipt.entries
  }
}

fn entries_covered(opened: Reading, item: Item) -> Size {
  receipt = opened.receipts.first_where(it => it.problem_id == item.problem.id) else return 0
  min(receipt.entries, item.unread.size)
}

pub fn has_just_arrived(opened: Reading, item: Item) -> Bool {
  // A note that acknowledging would leave unread is always pointed out.
  claim every i, is_unread in item.unread {
    if is_unread and not signs_for(opened, item.problem.id, i) { result }
  }

  item.unread[entries_covered(opened, item)..].has(true)
}

pub type Stage = too_early | replaced | swapped | ready | has_arrivals | finished(Moment)

pub fn stage_of(briefing: Briefing, opened: Reading) -> Stage {
  spec is_what_they_opened = opened.shift_id == briefing.shift.id
    and opened.posting == Posting { ..briefing.shift.posting, ends: opened.posting.ends }
    and opened.ridden_id == briefing.shift.ride.vehicle_id
  spec has_unread = any item in briefing.items { item.unread.has(true) }

  // Nobody is told that they're up to date while a note is unread.
  claim (result is :finished(_))
    == (briefing.is_due
      and is_what_they_opened
      and briefing.acknowledged_at is not none
      and not has_unread)

  // The button never signs for another briefing, and is there for one that has yet to be signed.
  claim if result is :ready { briefing.is_due and is_what_they_opened }
  claim if briefing.is_due and is_what_they_opened and briefing.acknowledged_at is none {
    result is :ready
  }

  if not briefing.is_due { return :too_early }
  if opened.shift_id != briefing.shift.id
      or not opened.posting.has_same_briefing(briefing.shift.posting) {
    return :replaced
  }

  if opened.ridden_id != briefing.shift.ride.vehicle_id { return :swapped }

  acknowledged_at = briefing.acknowledged_at else return :ready
  if briefing.items.any(item => item.unread[..entries_covered(opened, item)].has(true)) {
    return :ready
  }

  if briefing.items.any(item => has_just_arrived(opened, item)) { return :has_arrivals }
  :finished(acknowledged_at)
}
