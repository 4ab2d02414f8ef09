// Reporting a new problem.
import widgets/toasts
import ../../share/vocabulary { Subject, Urgency }
import ../../src/problems
import ./forms { Field, FormButtons, FormDialog, UrgencyChoice }

pub view ReportDialog(subject: Subject, subject_name: Str, on.close) {
  <FormDialog title="New problem with {subject_name}" on.close={on.close()}>
    <form
      key={subject.id()}
      on.submit={
        // allow(unchecked-edit): this only suggests an urgency for a new problem.
        _ = await Server.problems.report(subject, form)
        toasts.show("Posted. It's in the crew's briefings now.", kind: :success)
        on.close()
      }
    >
      <Field label="What's wrong?" name="title" required autocomplete="off"/>
      <label>
        "Details"
        <textarea
          name="details"
          rows="3"
          placeholder="What should the next crew know, or do about it?"
        ></textarea>
      </label>
      <fieldset class="urgencies" name="urgency">
        <legend>"How much does it matter?"</legend>
        for urgency in Urgency.all {
          <UrgencyChoice urgency={urgency}>
            <input
              type="radio"
              name="urgency"
              value={urgency.name}
              checked={urgency is :important}
            />
          </UrgencyChoice>
        }
      </fieldset>
      <FormButtons submit="Post" on.cancel={on.close()}/>
    </form>
  </FormDialog>
}
