// Starts a briefing at its top, however it's reached (rule 18). The router and the browser each
// return someone to where they left a screen, and Stet has no setting that stops them.
//
// Each part is needed by some way of returning, and src/returning.tests fails without any of those
// in this file. The styles are in style.css, under "Starting a briefing at its top".
// - Back or Forward within the app, or a reload: `scroll_to_top`.
// - The same, from one visit to this briefing to another: its loop.
// - The same, if the briefing has become shorter: its `room-to-scroll`.
// - Back from another page, or a reload whose script is slow to come: `leave_at_top`.
// - A link to a section, such as #fixed: the rule for `:target` in style.css.
// An ordinary link needs none of them.
import browser

pub view StartAtTop() {
  <AfterRouterScrolls/>
  <BeforePageUnloads/>
}

view AfterRouterScrolls() {
  var is_arriving = false

  task scroll_to_top {
    loop {
      // The router scrolls just after it has drawn the screen, so this lets it go first.
      @is_arriving = true
      await next_draw()
      await sleep(0s)
      @is_arriving = false
      window.scroll_to(0, 0)

      // Another visit to this same briefing isn't drawn afresh, so the task wouldn't start again.
      await Window.wait_for(["popstate"])
    }
  }

  // The router goes on trying for a place that the page is too short to reach. This makes the page
  // tall enough for a moment, so that it finishes.
  if @is_arriving { <div class="room-to-scroll"></div> }
}

// The browser returns to where a page was left, before any task can start or with none starting at
// all. So the page is left at its top.
view BeforePageUnloads() {
  task leave_at_top { window.on_pagehide(_ => window.scroll_to(0, 0)) }
}
