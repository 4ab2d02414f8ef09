// Opening a briefing again. These need Chromium, to scroll.
import test_tabs { BrowserTab, css }
import server/scenarios { wait }
import ./helpers { Department, glance, posting }
import ./main { play }

with scenarios

const window_height = 800

// Ann is on duty on Engine 1 at Harbor, whose eight problems are more than fit on her phone.
fn with_long_briefing() -> Department {
  town = Department()
  _ = town.assign(town.ann_id, posting(town.harbor, town.engine, 0h, 24h))
  for i in 0..8 { _ = town.report(town.harbor, "Fault {i}") }
  town
}

fn open_on_phone(town: Department) -> BrowserTab {
  tab = town.ann.open_tab("/")
  tab.resize(390, window_height)
  tab
}

fn scroll_to_end(tab: BrowserTab) { tab.hover("Acknowledge briefing") }

fn is_in_view(tab: BrowserTab, target: Str) -> Bool {
  box = tab.bounding_box(target)
  box.y >= 0.0 and box.y + box.height <= F64(window_height)
}

fn is_at_top(tab: BrowserTab) -> Bool {
  is_in_view(tab, css("h1")) and not is_in_view(tab, "Acknowledge briefing")
}

fn roll_call(town: Department) -> List<Text> { glance(town.olga, "/roll-call", ".cell > *") }

test "after Back or a reload, a briefing is at its top, above a note that came meanwhile"
    with test_tabs {
  set_time_limit(2m)
  play(() => {
    town = with_long_briefing()
    tab = open_on_phone(town)
    scroll_to_end(tab)
    has_left = each(true, false)
    if has_left { tab.click("Roster") }
    _ = town.report(town.engine, "Brakes failed", :safety)
    wait(5s)
    if has_left { tab.back() } else { tab.reload() }
    wait(5s)
    expect is_at_top(tab)
    expect tab.texts(css("#new .problem:first-of-type :is(h3, .flag)"))
      == ["Brakes failed", "Unread"]
  })
}

test "after a swap, Back and a reload each lead to the top of the stand-in's briefing"
    with test_tabs {
  set_time_limit(2m)
  play(() => {
    town = with_long_briefing()
    reserve = town.add_reserve()
    _ = town.report(reserve, "Brakes failed", :safety)
    tab = open_on_phone(town)
    scroll_to_end(tab)
    tab.click("Roster")
    town.take_out(town.engine, reserve)
    tab.back()
    wait(5s)
    expect is_at_top(tab) and tab.texts(css("h1")) == ["Reserve 9 for Engine 1 at Harbor"]
    scroll_to_end(tab)
    tab.reload()
    wait(5s)
    expect is_at_top(tab) and tab.texts(css("h1")) == ["Reserve 9 for Engine 1 at Harbor"]
    expect roll_call(town).has("Not acknowledged")
  })
}

test "someone who stays on their briefing isn't moved, and a new note stays unread" with test_tabs {
  set_time_limit(2m)
  play(() => {
    town = with_long_briefing()
    tab = open_on_phone(town)
    scroll_to_end(tab)
    _ = town.report(town.engine, "Brakes failed", :safety)
    wait(2m)
    expect is_in_view(tab, "Acknowledge briefing")
    tab.click("Acknowledge briefing")
    expect roll_call(town) == ["ann", "First time", "1 unread", "1 safety"]
  })
}
