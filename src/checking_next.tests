// Where the page sends checkers.
import test_tabs { BrowserTab, css, wait }
import server/scenarios
import ./events
import ./main { play }
import ./recording { tap_pattern }
import ./scene { Scene }

with scenarios, test_tabs

fn advice_on(tab: BrowserTab) -> List<Text> { tab.texts(css(".suggestion h2, .suggestion p")) }

test "the page names the largest unknown zone, and then the one that goes stale first" {
  play(() => {
    scene = Scene()
    tab = scene.editor.open_tab("/events/{scene.id}")
    expect advice_on(tab)
      == ["Check next: Lawn", "A reading would narrow the range by at least 4,000."]
    tab.click("Record Lawn")
    tap_pattern(tab, "Dense")
    expect advice_on(tab)
      == ["Check next: Gate", "A reading would narrow the range by at least 2,800."]

    wait(10s)
    scene.record(scene.steps, :packed)
    scene.record(scene.gate, :empty)
    wait(5m + 10s)
    expect advice_on(tab) == [
      "Refresh next: Lawn",
      "Every zone has a recent reading. This one goes stale first, in 15 min.",
    ]

    scene.editor.send(Server.events.close(scene.id))
    wait(3s)
    expect advice_on(tab).is_empty() and tab.count(css(".zones a")) == 0
  })
}
