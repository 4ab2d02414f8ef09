// Acknowledging a briefing. A colleague's post shows up at once, but perhaps in a part that the
// reader has already scrolled past. So the page acknowledges the briefing as it was when they
// opened it, and only takes in what has arrived since when they ask to be shown it.
import icons { Icon }
import locale
import ../../share/postings { acknowledging_opens }
import ../../src/acknowledgments { Reading }
import ../../src/briefings { Briefing }
import ./receipts { has_just_arrived, reading_of, stage_of }
import ./times

// This comes after the last problem, so that the reader has passed them all on the way to it.
pub view SignOff(briefing: Briefing, edit opened: Reading) {
  live stage = stage_of(briefing, @opened)
  live arrivals = briefing.items.filter(item => has_just_arrived(@opened, item))
  live came_in = "{@arrivals.size.with_noun("note", "notes")} came in after you opened this"

  fn show_arrivals() {
    if @arrivals.min_by(item => Int(item.section)) is some(first) {
      Window.focus("problem-{first.problem.id}")
    }

    @opened = reading_of(briefing)
  }

  fn start_again() {
    Window.focus("briefing-top")
    @opened = reading_of(briefing)
  }

  <div
    class="sign-off"
    class.finished={@stage is :finished(_)}
    class.interrupted={@stage is :replaced | :swapped | :has_arrivals}
    role="status"
  >
    match @stage {
      :too_early => <Prompt title="This is a preview">
        opens = briefing.shift.posting.starts - acknowledging_opens
        "You can acknowledge it from {times.short_day(opens)} at {locale.moment_time(opens)}."
      </Prompt>
      :replaced | :swapped => {
        <Prompt title="Your {if @stage is :swapped { "vehicle" } else { "shift" }} has changed">
          "This isn't the briefing that you opened."
        </Prompt>
        <button class="primary" on.click={start_again()}>"Read from the top"</button>
      }
      :ready => {
        <Prompt title="Read everything above?">
          if @arrivals.is_empty() {
            "Your officer will see that you have."
          } else {
            "{@came_in}, and will stay unread."
          }
        </Prompt>
        <button class="primary" on.click={await Server.acknowledgments.acknowledge(@opened)}>
          <Icon name={icons.check}/>"Acknowledge briefing"
        </button>
      }
      :has_arrivals => {
        <Prompt title="There's more to read">"{@came_in}."</Prompt>
        <button class="primary" on.click={show_arrivals()}>"Show me"</button>
      }
      :finished(at) => {
        <Icon name={icons.circle_check}/>
        <Prompt title="You're up to date">"Acknowledged {times.day_and_time(at)}."</Prompt>
      }
    }
  </div>
}

view Prompt(title: Str, children: view()) { <div><strong>{title}</strong><p>children()</p></div> }
