// Rule 18: opening a briefing again, which site/src/start_at_top.stet handles. These need Chromium,
// to scroll.
import test_tabs { BrowserTab, css }
import server/scenarios { wait }
import ./helpers { Department, glance, posting, reading_of, with_ann_on_duty }
import ./main { play }

with scenarios

const window_height = 800
const sign_off = css(".briefing-sections > .sign-off")

// Ann is on duty on Engine 1 at Harbor, whose eight problems are more than fit on her phone.
fn with_long_briefing() -> Department {
  town = with_ann_on_duty()
  for i in 0..8 { _ = town.report(town.harbor, "Fault {i}") }
  town
}

fn open_on_phone(town: Department) -> BrowserTab {
  tab = town.ann.open_tab("/")
  tab.resize(390, window_height)
  tab
}

// On a phone, the list of colleagues is just below the button.
fn scroll_to_end(tab: BrowserTab) { tab.hover(css("#colleagues p")) }

fn is_in_view(tab: BrowserTab, target: Str) -> Bool {
  box = tab.bounding_box(target)
  box.y >= 0.0 and box.y + box.height <= F64(window_height)
}

fn is_at_top(tab: BrowserTab) -> Bool {
  is_in_view(tab, css("h1")) and not is_in_view(tab, sign_off)
}

fn roll_call(town: Department) -> List<Text> { glance(town.olga, "/roll-call", ".cell > *") }

test "after Back or a reload, a briefing is at its top, above a note that came meanwhile"
    with test_tabs {
  set_time_limit(2m)
  play(() => {
    town = with_long_briefing()
    tab = open_on_phone(town)
    scroll_to_end(tab)
    has_left = each(true, false)
    if has_left { tab.click("Roster") }
    _ = town.report(town.engine, "Brakes failed", :safety)
    wait(5s)
    if has_left { tab.back() } else { tab.reload() }
    expect is_at_top(tab)
    expect tab.texts(css("#new .problem:first-of-type :is(h3, .flag)"))
      == ["Brakes failed", "Unread"]
  })
}

test "after a swap, Back and a reload each lead to the top of the stand-in's briefing"
    with test_tabs {
  set_time_limit(2m)
  play(() => {
    town = with_long_briefing()
    reserve = town.add_reserve()
    _ = town.report(reserve, "Brakes failed", :safety)
    tab = open_on_phone(town)
    scroll_to_end(tab)
    tab.click("Roster")
    town.take_out(town.engine, reserve)
    tab.back()
    expect is_at_top(tab) and tab.texts(css("h1")) == ["Reserve 9 for Engine 1 at Harbor"]
    scroll_to_end(tab)
    tab.reload()
    expect is_at_top(tab) and tab.texts(css("h1")) == ["Reserve 9 for Engine 1 at Harbor"]
    expect roll_call(town).has("Not acknowledged")
  })
}

test "someone who stays on their briefing isn't moved, and a new note stays unread" with test_tabs {
  set_time_limit(2m)
  play(() => {
    town = with_long_briefing()
    tab = open_on_phone(town)
    scroll_to_end(tab)
    _ = town.report(town.engine, "Brakes failed", :safety)
    wait(2m)
    expect is_in_view(tab, "Acknowledge briefing")
    tab.click("Acknowledge briefing")
    expect roll_call(town) == ["ann", "First time", "1 unread", "1 safety"]
  })
}

// ## Every way of returning
// Opening a briefing takes in all that it then holds, so that has to be ahead of the reader.

type Way =
  | stay
  | back
  | forward
  | reload
  | link
  | link_to_a_section
  | back_from_another_page
  | back_from_another_briefing
  | back_while_offline

type News = nothing | report | swap
data Trip { way: Way, news: News }
type Trips = List<Trip> where 1 <= it.size <= 3

// Goes from the end of a briefing, and back to it. `meanwhile` runs while she's away.
fn travel(tab: BrowserTab, way: Way, meanwhile: fn()) {
  path = Text(tab.address().cut('#').0)
  if way is :forward {
    tab.click("Roster")
    tab.click("Briefing")
  }

  scroll_to_end(tab)
  match way {
    :stay | :reload => {}
    :back | :link | :back_while_offline => tab.click("Roster")
    :forward => tab.back()
    :link_to_a_section | :back_from_another_page => tab.visit("/stations")
    :back_from_another_briefing => tab.click(css("#upcoming a"))
  }

  if way is :back_while_offline { tab.set_network(:offline) }
  meanwhile()
  wait(5s)
  match way {
    :stay => {}
    :back | :back_from_another_page | :back_from_another_briefing => tab.back()
    :forward => tab.forward()
    :reload => tab.reload()
    :link => tab.click("Briefing")
    :link_to_a_section => tab.visit("{path}#fixed")
    :back_while_offline => {
      tab.back()
      wait(5s)
      tab.set_network(:ok)
    }
  }

  wait(10s)
}

fn check_trips(trips: [Trip], is_by_its_own_address: Bool) {
  town = with_long_briefing()
  _ = town.assign(town.ann_id, posting(town.harbor, none, 48h, 60h))
  tab = open_on_phone(town)
  if is_by_its_own_address { tab.visit("/briefings/{reading_of(town.ann).shift_id}") }
  for Trip { way, news } in trips {
    travel(tab, way, () => match news {
      :nothing => {}
      :report => _ = town.report(town.harbor, "Smell of gas", :safety)
      :swap => town.toggle_swap()
    })

    expect is_at_top(tab) == (way != :stay)
    expect is_in_view(tab, sign_off) == (way is :stay)
  }
}

test "each way of returning to a briefing leads to its top" with test_tabs {
  set_time_limit(5m)
  play(() => {
    check_trips(Way.all.map(way => Trip { way, news: :report }), each(false, true))
  })
}

test "whatever has happened meanwhile, returning leads to the top, and staying moves nobody" (
  trips: Trips,
  is_by_its_own_address: Bool,
) with test_tabs {
  set_time_limit(5m)
  play(() => check_trips(trips, is_by_its_own_address))
}

// The router goes on trying for a place that the page is too short to reach.
test "a briefing that has shrunk is at its top too, and stays there as it grows" with test_tabs {
  set_time_limit(2m)
  play(() => {
    town = with_long_briefing()
    for i in 0..4 { _ = town.report(town.engine, "Leak {i}") }
    tab = open_on_phone(town)
    travel(tab, each(Way.back, :reload), () => town.take_out(town.engine, town.ladder))
    expect is_at_top(tab)
    town.put_back(town.engine)
    wait(5s)
    expect is_at_top(tab)
  })
}

// The briefing stays on the screen throughout, since the roster can't be fetched.
test "going back from a briefing to an earlier visit to it leads to its top" with test_tabs {
  set_time_limit(2m)
  play(() => {
    town = with_long_briefing()
    for i in 0..4 { _ = town.report(town.engine, "Leak {i}") }
    tab = open_on_phone(town)
    scroll_to_end(tab)
    tab.click("Roster")
    _ = town.report(town.harbor, "Smell of gas", :safety)
    has_shrunk = each(false, true)
    if has_shrunk { town.take_out(town.engine, town.ladder) }
    tab.click("Briefing")
    tab.set_network(:offline)
    wait(6m)
    for _ in 0..2 { tab.back() }
    tab.set_network(:ok)
    wait(10s)
    expect is_at_top(tab)
  })
}

test "Back from a briefing still returns someone to their place in a log" with test_tabs {
  set_time_limit(2m)
  play(() => {
    town = with_long_briefing()
    tab = open_on_phone(town)
    tab.click("Harbor")
    tab.hover(css("#fixed p"))
    tab.click("Briefing")

    // After five minutes, the briefing stays on the screen until the log has been fetched.
    wait(each(1s, 6m))
    tab.back()
    wait(5s)
    expect is_in_view(tab, css("#fixed p")) and not is_in_view(tab, css("h1"))
  })
}
