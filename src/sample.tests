import test_tabs
import server/scenarios
import ./account { signed_in }
import ./main { play }
import ./range { range_on }
import ./recording { tap_pattern }

test "one more reading settles the practice rally's claim" with scenarios, test_tabs {
  play(() => {
    tab = signed_in("editor").open_tab("/")
    tab.click("Load a practice event")
    expect range_on(tab) == "8,500–25,200" and tab.is_visible("Plausible.")
    tab.click("Record South Lawn")
    tap_pattern(tab, "Loose")
    expect range_on(tab) == "10,300–19,800" and tab.is_visible("Implausible.")
  })
}
