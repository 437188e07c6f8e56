// Every screen ages a reading by the server's time.
import test_tabs { css, wait }
import server/scenarios { move_clock }
import ../share/period { Period }
import ./helpers/scene { Scene, Screen }
import ./helpers/screens { cuts_it_short, keeps_the_peak, range_on, waiting }
import ./main { play, play_with_skew }

with scenarios, test_tabs

test "with no signal and a wrong clock, each screen still counts a reading for twenty minutes" {
  set_time_limit(5m)
  (screen, target, recent, stale) = each(
    (Screen.list, ".range", "1,000–7,000", "0–10,000"),
    (Screen.field, ".range", "1,000–7,000", "0–10,000"),
    (Screen.log, "tbody .badge", "Counting", "Stale"),
    (Screen.report, ".statement p", "1,000 and 7,000", "between 0 and 10,000"),
  )
  skew = each(3h, -3h)
  play_with_skew(skew, () => {
    scene = Scene()
    expect skew - 1s < scene.now() - Clock.now() <= skew
    scene.record("Lawn", :loose)
    wait(19m)
    tab = scene.open_screen(screen)
    tab.set_network(:offline)
    wait(55s)
    expect tab.has_text(css(target), recent)
    wait(10s)
    expect tab.has_text(css(target), stale)
  })
}

test "putting a phone's clock back while it has no signal doesn't keep a reading young" {
  set_time_limit(2m)
  play(() => {
    scene = Scene()
    scene.record("Lawn", :loose)
    wait(19m)
    tab = scene.open_screen(:field)
    tab.set_network(:offline)
    move_clock(-10m)
    wait(55s)
    expect tab.is_visible("Loose · Editor, 19 min ago")
    wait(10s)
    expect range_on(tab) == "0–10,000"
  })
}

test "an open screen follows the server's clock when that's put right" {
  play(() => {
    scene = Scene()
    scene.record("Lawn", :loose)
    tab = scene.open_screen(:field)
    move_clock(30m)
    wait(5s)
    expect tab.is_visible("Stale · was Loose 30 min ago")
    move_clock(-20m)
    wait(5s)
    expect tab.is_visible("Loose · Editor, 10 min ago")
  })
}

test "a late reply doesn't make a stale reading count again" {
  set_time_limit(2m)
  play(() => {
    scene = Scene()
    scene.record("Lawn", :loose)
    wait(19m + 50s)
    tab = scene.open_screen(:field)
    wait(3s)
    tab.set_network(:late_reply(20s), only: "/_calls/live")
    wait(10s)
    for _ in 0..60 {
      expect range_on(tab) == "0–10,000"
      wait(500ms)
    }
  })
}

test "a screen that opens after the server's clock is put back goes by the new time" {
  play(() => {
    scene = Scene()
    tab = scene.open_screen(:field)
    tab.click("Account")
    move_clock(-30m)
    scene.record("Lawn", :loose)
    tab.click("Events")
    tab.set_network(:offline)
    wait(5s)
    expect range_on(tab) == "1,000–7,000"
  })
}

test "going Back with no signal doesn't make a reading younger" {
  set_time_limit(2m)
  play(() => {
    scene = Scene()
    scene.record("Lawn", :loose)
    wait(18m)
    tab = scene.open_screen(:list)
    expect range_on(tab) == "1,000–7,000"
    tab.click("Rally")
    tab.set_network(:offline)
    wait(3m)
    tab.back()
    expect tab.texts(css("h1")) == ["Events"] and range_on(tab) == "0–10,000"
  })
}

test "a closed log's readings stay as old as they were, and have their real age once it reopens" {
  play(() => {
    scene = Scene()
    scene.record("Lawn", :loose)
    wait(7m + 5s)
    scene.close()
    wait(1h)
    tab = scene.open_screen(:field)
    expect tab.is_visible("Loose · Editor, 7 min ago") and range_on(tab) == "1,000–7,000"
    scene.reopen()
    wait(3s)
    expect tab.is_visible("Stale · was Loose 67 min ago") and range_on(tab) == "0–10,000"
  })
}

test "with no signal, the sketch, the tiles and the advice go stale along with the bar" {
  set_time_limit(2m)
  play(() => {
    practice = Scene.practice()
    practice.record("South Lawn", :loose)
    wait(19m)
    tab = practice.open_screen(:field)
    tab.set_network(:offline)
    expect tab.count(css(".crowd-unknown")) == 1 and tab.is_visible("Check next: Tram Stop")
    wait(65s)
    expect tab.count(css(".crowd-unknown")) == 7 and tab.is_visible("Check next: South Lawn")
    expect tab.count(css(".zones .unknown")) == 7
    expect tab.texts(css(".entries .badge")) == List.filled(6, Text("Stale"))
  })
}

test "with no signal and a wrong clock, each screen knows just when the period ends" {
  set_time_limit(5m)
  (screen, skew) = (each(Screen.list, :field, :report), each(3h, -3h))
  play_with_skew(skew, () => {
    scene = Scene()
    scene.record("Lawn", :tight)
    start = scene.now().round_up(1m)
    scene.set_period(Period { start, end: start + 5m })
    wait(2m)
    scene.record("Lawn", :loose)
    wait(start + 4m + 50s - scene.now())
    tab = scene.open_screen(screen)
    tab.set_network(:offline)
    wait(8s)
    expect not tab.screen().contains("Plausible.") and not tab.screen().contains(waiting)
    wait(4s)
    expect tab.screen().contains(waiting) and tab.screen().contains("3,000–9,000")
    tab.set_network(:ok)
    wait(5s)
    expect tab.screen().contains("Plausible.") and tab.screen().contains("3,000–9,000")
  })
}

test "with no signal and a wrong clock, Set up changes its advice just as the period ends" {
  set_time_limit(3m)
  play_with_skew(each(3h, -3h), () => {
    scene = Scene()
    start = scene.now()
    scene.set_period(Period { start, end: start + 1m })
    tab = scene.open_screen(:set_up)
    tab.set_network(:offline)
    wait(58s)
    expect tab.is_visible(cuts_it_short)
    wait(4s)
    expect tab.is_visible(keeps_the_peak)
  })
}
