// The pieces that the forms share.
import widgets/dialog
import ../../share/vocabulary { Urgency }

// An input and its label. If what's typed is refused, Stet puts the reason after the label, inside
// the div.
pub view Field(label: Str, ...input) {<div><label>{label} <input .../></label></div>}

pub view FormDialog(title: Str, on.close, children: view()) {
  <dialog.Dialog class="form-dialog" aria-label={title} on.close={on.close()}>
    <h2>{title}</h2>
    children()
  </dialog.Dialog>
}

pub view FormButtons(submit: Str, on.cancel) {
  <footer>
    <button type="button" on.click={on.cancel()}>"Cancel"</button>
    <button class="primary">{submit}</button>
  </footer>
}

// One urgency in a report or an edit, around its radio button.
pub view UrgencyChoice(urgency: Urgency, children: view()) {
  <label>
    children()
    <strong>{urgency.label}</strong>
    <span class="muted">{urgency.hint}</span>
  </label>
}
