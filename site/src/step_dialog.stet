// Adding an update to a problem, marking it fixed, or reopening it.
import ../../share/vocabulary { Remark }
import ../../src/problems { Problem }
import ./forms { FormButtons }
import ./problem_dialog { ProblemDialog, following }
import ./stopping { stopping_once }

// What can be done next with a problem that has been reported.
pub table Step | label: Str   | question: Str {
  update       | "Add update" | "What has changed?"
  fix          | "Mark fixed" | "What was done? (optional)"
  reopen       | "Reopen"     | "What's still wrong?"
}

pub view StepDialog(step: Step, opened: Problem, on.close) {
  live followed = following(opened)
  live problem = @followed.problem
  live stop = stopping_once(@problem.entries.size)

  fn save(text: Remark) {
    match step {
      :update => await Server.problems.add_update(opened.id, text)
      :fix => await @stop.send(seen => await Server.problems.mark_fixed(opened.id, seen, text))
      :reopen => await @stop.send(seen => await Server.problems.reopen(opened.id, seen, text))
    }

    on.close()
  }

  <ProblemDialog problem={@problem} key={opened.id} on.close={on.close()}>
    <form key={(opened.id, step)} on.submit={await save(form)}>
      <label>
        {step.question} <textarea name="text" rows="3" required={step != :fix}></textarea>
      </label>
      <FormButtons submit={step.label} on.cancel={on.close()}/>
    </form>
  </ProblemDialog>
}
