// Stopping a form's save once, if a colleague has changed its record since the form opened.
//
// A form covers its record and may be open for long, so any change since then has to stop it.
// `calls.deciding_on` won't do for that, since it lets by a change that comes with a query's first
// result, a sign-in or the answer to another save.
//
// A button with no form is different, and does use `deciding_on`. It goes by the record that's
// shown beside it, and the server still refuses it if that's behind. It's also there for as long
// as its screen, so `stopping_once` would stop it for its own user's earlier changes.
import calls { CallError, Seen }

// Each change to the record adds to its `revision`.
pub helper stopping_once(revision: Int) {
  live stop = stopping_by_hand(revision)

  // Has `call` send the save, with the Seen that the server checks. It fails if that's refused.
  pub fn send(call: fn(Seen<Int>) fails CallError) {
    await call(@stop.seen) catch error { @stop.pass_on(error) }
  }
}

// This is only for a form that edits a Draft, which can't use `send`. Stet asks which change to
// keep only if `form` goes straight to the mutation, and a closure can't take `form`. So that form
// sends `seen` itself, and has to give each refusal to `pass_on`, or it's stopped for good.
pub helper stopping_by_hand(revision: Int) {
  var known = revision
  var was_stopped = false

  // allow(unchecked-edit): a refresh doesn't change `known` until they've been stopped.
  pub live seen = Seen.of(@known)

  pub fn pass_on(error: CallError) {
    if error.code == "changed_elsewhere" { @was_stopped = true }
    fail error
  }

  // Once they've been stopped and shown what came, they go by that.
  task catch_up {
    run while @was_stopped and revision > @known

    @known = revision
    @was_stopped = false
  }
}
