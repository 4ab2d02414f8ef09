// The button that opens a report, on a briefing or in a log.
import icons { Icon }
import ../../share/vocabulary { Subject }
import ./open_form

pub view ReportButton(subject: Subject, subject_name: Str, ...button) {
  <button
    aria-label="Report a problem with {subject_name}"
    on.click={open_form.begin(:report(subject, subject_name))}
    ...
  >
    <Icon name={icons.plus}/>"Report a problem"
  </button>
}
