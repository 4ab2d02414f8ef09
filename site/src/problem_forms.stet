// The forms that write in a log.
import calls
import editing { Draft }
import icons { Icon }
import router
import widgets/toasts
import ../../share/vocabulary { Heading, Remark, Subject, Urgency }
import ../../src/problems { Problem }
import ./entries
import ./forms { Field, FormButtons, FormDialog }
import ./stopping { stopping_by_hand, stopping_once }

// Each case has what the screen showed as its form was opened.
pub type Writing =
  | report(subject: Subject, subject_name: Text)
  | heading(Problem)
  | step(Step, Problem)

var writing: Writing? = none

pub fn begin(take chosen: Writing) { @writing = chosen }

fn close() { @writing = none }

// The layout draws this, since a colleague or the clock can take away a card, a briefing or a whole
// screen. Only its writer closes a form, as they also do by going to another screen.
pub view OpenProblemForm() {
  live path = Text(router.shown_url().cut('#').0.cut('?').0)

  task close_on_leaving {
    restart on @path

    close()
  }

  begun = @writing else return

  match begun {
    :report(subject, subject_name) => <ReportDialog
      subject={subject}
      subject_name={subject_name}
      on.close={close()}
    />
    :heading(problem) => <EditDialog opened={problem} key={problem.id} on.close={close()}/>
    :step(step, problem) => <StepDialog
      step={step}
      opened={problem}
      key={(problem.id, step)}
      on.close={close()}
    />
  }
}

pub view ReportButton(subject: Subject, subject_name: Str, ...button) {
  <button
    aria-label="Report a problem with {subject_name}"
    on.click={begin(:report(subject, subject_name))}
    ...
  >
    <Icon name={icons.plus}/>"Report a problem"
  </button>
}

view ReportDialog(subject: Subject, subject_name: Str, on.close) {
  <FormDialog title="New problem with {subject_name}" on.close={on.close()}>
    <ReportForm subject={subject} on.close={on.close()}/>
  </FormDialog>
}

view ReportForm(subject: Subject, on.close) {
  <form
    key={subject.id()}
    on.submit={
      // allow(unchecked-edit): this only suggests an urgency for a new problem.
      _ = await Server.problems.report(subject, form)
      toasts.show("Posted. It's in the crew's briefings now.", kind: :success)
      on.close()
    }
  >
    <Field label="What's wrong?" name="title" required autocomplete="off"/>
    <label>
      "Details"
      <textarea
        name="details"
        rows="3"
        placeholder="What should the next crew know, or do about it?"
      ></textarea>
    </label>
    <fieldset class="urgencies" name="urgency">
      <legend>"How much does it matter?"</legend>
      for urgency in Urgency.all {
        <UrgencyChoice urgency={urgency}>
          <input type="radio" name="urgency" value={urgency.name} checked={urgency is :important}/>
        </UrgencyChoice>
      }
    </fieldset>
    <FormButtons submit="Post" on.cancel={on.close()}/>
  </form>
}

view UrgencyChoice(urgency: Urgency, children: view()) {
  <label>
    children()
    <strong>{urgency.label}</strong>
    <span class="muted">{urgency.hint}</span>
  </label>
}

// The card that had `opened` may have gone, so a dialog follows its problem by itself.
helper following(opened: Problem) {
  live answer = Server.problems.one(opened.id)
  live latest = calls.keep_previous(@answer)
  pub live problem = @latest.value else opened
  pub live has_loaded = @answer is not none
}

view EditDialog(opened: Problem, on.close) {
  live followed = following(opened)
  live problem = @followed.problem
  live stop = stopping_by_hand(@problem.entries.size)

  // A field that they haven't touched takes a colleague's change, so saving doesn't undo it.
  // allow(unchecked-edit): the call takes a Seen, which a colleague's edit or update stops.
  var draft = Draft.of(Heading { title: @problem.title, urgency: @problem.urgency })

  <ProblemDialog problem={@problem} key={opened.id} on.close={on.close()}>
    <form
      edits={edit @draft}
      key={opened.id}
      on.submit={
        // Stet won't send a draft before its query is answered, so wait as long as a save would.
        await race(() => await until @followed.has_loaded, () => await sleep(30s))
        await Server.problems.edit_heading(opened.id, @stop.seen, form) catch error {
          @stop.pass_on(error)
        }
        on.close()
      }
    >
      <Field label="What's wrong?" value={edit @draft.title} required autocomplete="off"/>
      <fieldset class="urgencies">
        <legend>"How much does it matter?"</legend>
        for urgency in Urgency.all {
          <UrgencyChoice urgency={urgency}>
            <input type="radio" value={urgency.name} checked={edit @draft.urgency}/>
          </UrgencyChoice>
        }
      </fieldset>
      <FormButtons submit="Save" on.cancel={on.close()}/>
    </form>
  </ProblemDialog>
}

// What can be done next with a problem that has been reported.
pub table Step | label: Str   | question: Str {
  update       | "Add update" | "What has changed?"
  fix          | "Mark fixed" | "What was done? (optional)"
  reopen       | "Reopen"     | "What's still wrong?"
}

view StepDialog(step: Step, opened: Problem, on.close) {
  live followed = following(opened)

  <ProblemDialog problem={@followed.problem} key={opened.id} on.close={on.close()}>
    <StepForm
      step={step}
      problem={@followed.problem}
      key={(opened.id, step)}
      on.close={on.close()}
    />
  </ProblemDialog>
}

// This repeats the latest entry and each that arrives while it's open, since it may cover them.
view ProblemDialog(problem: Problem, on.close, children: view()) {
  var first_repeated = problem.entries.size - 1

  <FormDialog title={problem.title} on.close={on.close()}>
    for i, entry in problem.entries key i {
      if i < @first_repeated { continue }
      text = entries.text_of(problem, i)
      if not text.is_blank() {
        <p class="muted latest-entry">"{entry.author}: {text}"</p>
      } else if i > @first_repeated and entry.kind is :fixed {
        <p class="muted latest-entry">"{entry.author} marked this fixed."</p>
      }
    }
    children()
  </FormDialog>
}

view StepForm(step: Step, problem: Problem, on.close) {
  live stop = stopping_once(problem.entries.size)

  fn send(text: Remark) {
    match step {
      :update => await Server.problems.add_update(problem.id, text)
      :fix => await @stop.send(seen => await Server.problems.mark_fixed(problem.id, seen, text))
      :reopen => await @stop.send(seen => await Server.problems.reopen(problem.id, seen, text))
    }

    on.close()
  }

  <form on.submit={await send(form)}>
    <label>
      {step.question} <textarea name="text" rows="3" required={step != :fix}></textarea>
    </label>
    <FormButtons submit={step.label} on.cancel={on.close()}/>
  </form>
}
