// A problem with its history, as it's shown in a log or a briefing.
import icons { Icon }
import widgets/relative_time { RelativeTime }
import ../../share/vocabulary { EntryKind }
import ../../src/problems { Entry, Problem }
import ./entries
import ./open_form
import ./step_dialog { Step }
import ./symbols { UrgencyBadge }

// Only a briefing passes the parameters that have defaults.
pub view ProblemCard(
  problem: Problem,
  subject_name: Text? = none,
  unread: List<Bool> = [],
  has_just_arrived: Bool = false,
) {
  live steps: List<Step> = if problem.is_open { [:update, :fix] } else { [:reopen] }

  <article
    id="problem-{problem.id}"
    tabindex="-1"
    class="card problem urgency-{problem.urgency.name}"
    class.is-fixed={not problem.is_open}
  >
    <div class="problem-heading">
      <h3>{problem.title}</h3>
      if unread.has(true) {
        <span class="badge flag">
          if has_just_arrived { "Just in" } else { "Unread" }
        </span>
      }
      if subject_name is some(name) { <span class="badge subject">{name}</span> }
      if problem.is_open {
        <UrgencyBadge urgency={problem.urgency}/>
      } else {
        <span class="badge success"><Icon name={icons.check}/>"Fixed"</span>
      }
    </div>
    <ol class="history">
      for i, entry in problem.entries key i {
        <HistoryEntry
          entry={entry}
          text={entries.text_of(problem, i)}
          is_unread={unread.get(i) == true}
          earlier_station={if i == 0 { problem.earlier_station } else { none }}
        />
      }
    </ol>
    <div class="problem-steps">
      if problem.is_open {
        <button
          class="ghost small"
          aria-label="Edit: {problem.title}"
          on.click={open_form.begin(:heading(problem))}
        >
          <Icon name={icons.pencil}/>"Edit"
        </button>
      }
      for step in @steps {
        <button
          class="ghost small"
          aria-label="{step.label}: {problem.title}"
          on.click={open_form.begin(:step(step, problem))}
        >
          <StepIcon step={step}/>{step.label}
        </button>
      }
    </div>
  </article>
}

view HistoryEntry(entry: Entry, text: Str, is_unread: Bool, earlier_station: Text?) {
  <li class.unread={is_unread}>
    if not text.is_blank() { <p>{text.trim()}</p> }
    <small class="muted">
      "{verb(entry.kind)} by {entry.author} · "
      <RelativeTime at={entry.at} is_past={true}/>
      if earlier_station is some(station) { ", while based at {station}" }
    </small>
  </li>
}

table verb(kind: EntryKind) -> Str {
  :reported  => "Reported"
  :updated   => "Update"
  :fixed     => "Fixed"
  :reopened  => "Reopened"
  :edited(_) => "Edited"
}

view StepIcon(step: Step) {
  <Icon
    name={match step {
      :update => icons.message_square_plus
      :fix => icons.wrench
      :reopen => icons.rotate_ccw
    }}
  />
}
