// The browser and the router each return someone to where they left a screen.
import browser

// Draws nothing, and has its screen start at the top instead, however it's reached.
pub view StartAtTop() {
  task scroll_to_top {
    // After a reload, the browser goes back to this place before the page's script has come.
    window.on_pagehide(_ => window.scroll_to(0, 0))

    loop {
      // The router scrolls just after it has drawn the screen. If that's now too short, it goes on
      // trying until the reader scrolls, so this has to seem to be their doing.
      await sleep(0s)
      _ = await window.dispatch_event(WheelEvent("wheel"))
      window.scroll_to(0, 0)

      // Back or Forward may lead to another visit to this same screen, which isn't drawn afresh.
      await Window.wait_for(["popstate"])
    }
  }
}
