// What the dialogs share that write in a problem that has already been reported.
import calls
import ../../src/problems { Problem }
import ./entries
import ./forms { FormDialog }

// The card that had `opened` may have gone, so a dialog follows its problem by itself.
pub helper following(opened: Problem) {
  live answer = Server.problems.one(opened.id)
  live latest = calls.keep_previous(@answer)
  pub live problem = @latest.value else opened
  pub live has_loaded = @answer is not none
}

// This repeats the latest entry and each that arrives while it's open, since it may cover them.
pub view ProblemDialog(problem: Problem, on.close, children: view()) {
  var first_repeated = problem.entries.size - 1

  <FormDialog title={problem.title} on.close={on.close()}>
    for i, entry in problem.entries key i {
      if i < @first_repeated { continue }
      text = entries.text_of(problem, i)
      if not text.is_blank() {
        <p class="muted latest-entry">"{entry.author}: {text}"</p>
      } else if i > @first_repeated and entry.kind is :fixed {
        <p class="muted latest-entry">"{entry.author} marked this fixed."</p>
      }
    }
    children()
  </FormDialog>
}
