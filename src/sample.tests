import test_tabs { css, wait }
import server/scenarios
import ./helpers/scene { Scene }
import ./helpers/screens { copied, range_on, tap_pattern }
import ./helpers/team { signed_in }
import ./main { play }

// This is README.md's example.
test "one more reading settles the practice rally's claim" with scenarios, test_tabs {
  set_time_limit(2m)
  play(() => {
    tab = signed_in("editor").open_tab("/")
    tab.click("Load a practice event")
    expect range_on(tab) == "8,500–25,200" and tab.is_visible("Plausible.")
    tab.click("Record South Lawn")
    tap_pattern(tab, "Loose")
    expect range_on(tab) == "10,300–19,800" and tab.is_visible("Implausible.")
    wait(2m)
    tab.click("Report")
    expect copied(tab, :minute)
      == "At 9:02 AM (UTC) on Mar 1, 2027, our checkers put the crowd at Harbor Square, Port Alder between 10,000 and 19,800 people. The figure of 20,000 given by the Riders' Alliance lies above that whole range, so it's implausible for that time. We allowed for anything from empty to packed in 1 of 7 zones, which had no reading in the previous 20 minutes."
  })
}

test "the list of events doesn't keep a stale verdict with no signal" with scenarios, test_tabs {
  set_time_limit(2m)
  play(() => {
    tab = signed_in("editor").open_tab("/")
    tab.click("Load a practice event")
    tab.click("Record South Lawn")
    tap_pattern(tab, "Loose")
    tab.click("Events")
    tab.set_network(:offline)
    wait(19m)
    expect range_on(tab) == "10,300–19,800" and tab.is_visible("Implausible.")
    wait(6m)
    expect range_on(tab) == "0–33,500" and tab.is_visible("Plausible.")
  })
}

test "every screen fits a phone, which shows all six patterns at once" with scenarios, test_tabs {
  set_time_limit(2m)
  play(() => {
    tab = Scene.practice().open_screen(:field)
    tab.resize(360, 680)
    for screen in ["Log", "Report", "Set up", "Field"] {
      tab.click(screen)
      expect not tab.overflows_horizontally(css("html"))
    }

    tab.click("Record South Lawn")
    bottom_bar = tab.bounding_box(css(".shell > header nav"))
    buttons = tab.bounding_boxes(css(".patterns button"))
    expect buttons.count(it => it.height >= 100.0 and it.y + it.height <= bottom_bar.y) == 6
  })
}
