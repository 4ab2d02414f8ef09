// The page's one open form about a problem. Each kind has a dialog in a file of its own.
import router
import ../../share/vocabulary { Subject }
import ../../src/problems { Problem }
import ./edit_dialog { EditDialog }
import ./report_dialog { ReportDialog }
import ./step_dialog { Step, StepDialog }

// Each case has what the screen showed as its form was opened.
pub type Writing =
  | report(subject: Subject, subject_name: Text)
  | heading(Problem)
  | step(Step, Problem)

var writing: Writing? = none

pub fn begin(take chosen: Writing) { @writing = chosen }

fn close() { @writing = none }

// The layout draws this, since a colleague or the clock can take away a card, a briefing or a whole
// screen. Only its writer closes a form, as they also do by going to another screen.
pub view OpenProblemForm() {
  live path = Text(router.shown_url().cut('#').0.cut('?').0)

  task close_on_leaving {
    restart on @path

    close()
  }

  begun = @writing else return

  match begun {
    :report(subject, subject_name) => <ReportDialog
      subject={subject}
      subject_name={subject_name}
      on.close={close()}
    />
    :heading(problem) => <EditDialog opened={problem} key={problem.id} on.close={close()}/>
    :step(step, problem) => <StepDialog
      step={step}
      opened={problem}
      key={(problem.id, step)}
      on.close={close()}
    />
  }
}
