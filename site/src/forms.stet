// The pieces that the forms share.
import calls { CallError, Seen }
import widgets/dialog

// An input and its label. If what's typed is refused, Stet puts the reason after the label, inside
// the div.
pub view Field(label: Str, ...input) {<div><label>{label} <input .../></label></div>}

pub view FormDialog(title: Str, on.close, children: view()) {
  <dialog.Dialog class="form-dialog" aria-label={title} on.close={on.close()}>
    <h2>{title}</h2>
    children()
  </dialog.Dialog>
}

pub view FormButtons(submit: Str, on.cancel) {
  <footer>
    <button type="button" on.click={on.cancel()}>"Cancel"</button>
    <button class="primary">{submit}</button>
  </footer>
}

// Has the server stop a form's save once, if its record has changed since the form appeared. Each
// change to the record adds to its `revision`. `calls.deciding_on` won't do for this, since it lets
// by a change that comes with a query's first result, a sign-in or the answer to another save.
pub helper stopping_once(revision: Int) {
  var known = revision
  var was_stopped = false

  // allow(unchecked-edit): a refresh doesn't change `known` until they've been stopped.
  pub live seen = Seen.of(@known)

  pub fn note_refusal(error: CallError) {
    if error.code == "changed_elsewhere" { @was_stopped = true }
  }

  // Once they've been stopped and shown what came, they go by that.
  task catch_up {
    run while @was_stopped and revision > @known

    @known = revision
    @was_stopped = false
  }
}
