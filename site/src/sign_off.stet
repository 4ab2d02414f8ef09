// Acknowledging a briefing. A colleague's post shows up at once, but perhaps in a part that the
// reader has already scrolled past. So the page acknowledges the briefing as it was when they
// opened it, and only takes in what has arrived since when they ask to be shown it.
import icons { Icon }
import locale
import ../../share/postings { acknowledging_opens }
import ../../share/vocabulary { Receipt }
import ../../src/acknowledgments { Reading }
import ../../src/briefings { Briefing, Item }
import ./times

pub fn reading_of(briefing: Briefing) -> Reading {
  receipts = briefing.items.map(item => Receipt {
    problem_id: item.problem.id,
    entries: item.problem.entries.size,
  })

  Reading { shift_id: briefing.shift.id, posting: briefing.shift.posting, receipts }
}

fn entries_covered(opened: Reading, item: Item) -> Size {
  receipt = opened.receipts.first_where(it => it.problem_id == item.problem.id) else return 0
  min(receipt.entries, item.unread.size)
}

pub fn has_just_arrived(opened: Reading, item: Item) -> Bool {
  item.unread[entries_covered(opened, item)..].has(true)
}

type Stage = too_early | replaced | ready | has_arrivals | finished(Moment)

fn stage_of(briefing: Briefing, opened: Reading) -> Stage {
  if not briefing.is_due { return :too_early }
  if opened.shift_id != briefing.shift.id
      or not opened.posting.has_same_briefing(briefing.shift.posting) {
    return :replaced
  }

  acknowledged_at = briefing.acknowledged_at else return :ready
  if briefing.items.any(item => item.unread[..entries_covered(opened, item)].has(true)) {
    return :ready
  }

  if briefing.items.any(item => has_just_arrived(opened, item)) { return :has_arrivals }
  :finished(acknowledged_at)
}

// This comes after the last problem, so that the reader has passed them all on the way to it.
pub view SignOff(briefing: Briefing, edit opened: Reading) {
  live stage = stage_of(briefing, @opened)
  live arrivals = briefing.items.filter(item => has_just_arrived(@opened, item))
  live came_in = "{@arrivals.size.with_noun("note", "notes")} came in after you opened this"

  fn show_arrivals() {
    if @arrivals.min_by(item => Int(item.section)) is some(first) {
      Window.focus("problem-{first.problem.id}")
    }

    @opened = reading_of(briefing)
  }

  fn start_again() {
    Window.focus("briefing-top")
    @opened = reading_of(briefing)
  }

  <div
    class="sign-off"
    class.finished={@stage is :finished(_)}
    class.interrupted={@stage is :replaced | :has_arrivals}
    role="status"
  >
    match @stage {
      :too_early => <Prompt title="This is a preview">
        opens = briefing.shift.posting.starts - acknowledging_opens
        "You can acknowledge it from {times.short_day(opens)} at {locale.moment_time(opens)}."
      </Prompt>
      :replaced => {
        <Prompt title="Your shift has changed">"This isn't the briefing that you opened."</Prompt>
        <button class="primary" on.click={start_again()}>"Read from the top"</button>
      }
      :ready => {
        <Prompt title="Read everything above?">
          if @arrivals.is_empty() {
            "Your officer will see that you have."
          } else {
            "{@came_in}, and will stay unread."
          }
        </Prompt>
        <button class="primary" on.click={await Server.acknowledgments.acknowledge(@opened)}>
          <Icon name={icons.check}/>"Acknowledge briefing"
        </button>
      }
      :has_arrivals => {
        <Prompt title="There's more to read">"{@came_in}."</Prompt>
        <button class="primary" on.click={show_arrivals()}>"Show me"</button>
      }
      :finished(at) => {
        <Icon name={icons.circle_check}/>
        <Prompt title="You're up to date">"Acknowledged {times.day_and_time(at)}."</Prompt>
      }
    }
  </div>
}

view Prompt(title: Str, children: view()) { <div><strong>{title}</strong><p>children()</p></div> }
