// The browser and the router each return someone to where they left a screen.
import browser

// Has its screen start at the top instead, however it's reached.
pub view StartAtTop() {
  var is_arriving = false

  task scroll_to_top {
    // After a reload, the browser goes back to this place before the page's script has come.
    window.on_pagehide(_ => window.scroll_to(0, 0))

    loop {
      // The router scrolls just after it has drawn the screen, so this lets it go first.
      @is_arriving = true
      await next_draw()
      await sleep(0s)
      @is_arriving = false
      window.scroll_to(0, 0)

      // Back or Forward may lead to another visit to this same screen, which isn't drawn afresh.
      await Window.wait_for(["popstate"])
    }
  }

  // If the screen is now too short for its old place, the router goes on trying. This lets it
  // finish.
  if @is_arriving {
    <div style.position="absolute" style.width="1px" style.height="10000000px"></div>
  }
}
