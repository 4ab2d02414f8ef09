// Editing a problem's title or urgency.
import editing { Draft }
import ../../share/vocabulary { Heading, Urgency }
import ../../src/problems { Problem }
import ./forms { Field, FormButtons, UrgencyChoice }
import ./problem_dialog { ProblemDialog, following }
import ./stopping { stopping_by_hand }

pub view EditDialog(opened: Problem, on.close) {
  live followed = following(opened)
  live problem = @followed.problem
  live stop = stopping_by_hand(@problem.entries.size)

  // A field that they haven't touched takes a colleague's change, so saving doesn't undo it.
  // allow(unchecked-edit): the call takes a Seen, which a colleague's edit or update stops.
  var draft = Draft.of(Heading { title: @problem.title, urgency: @problem.urgency })

  <ProblemDialog problem={@problem} key={opened.id} on.close={on.close()}>
    <form
      edits={edit @draft}
      key={opened.id}
      on.submit={
        // Stet won't send a draft before its query is answered, so wait as long as a save would.
        await race(() => await until @followed.has_loaded, () => await sleep(30s))
        await Server.problems.edit_heading(opened.id, @stop.seen, form) catch error {
          @stop.pass_on(error)
        }
        on.close()
      }
    >
      <Field label="What's wrong?" value={edit @draft.title} required autocomplete="off"/>
      <fieldset class="urgencies">
        <legend>"How much does it matter?"</legend>
        for urgency in Urgency.all {
          <UrgencyChoice urgency={urgency}>
            <input type="radio" value={urgency.name} checked={edit @draft.urgency}/>
          </UrgencyChoice>
        }
      </fieldset>
      <FormButtons submit="Save" on.cancel={on.close()}/>
    </form>
  </ProblemDialog>
}
